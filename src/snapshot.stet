// What a question is answered from. A handler loads one of these inside `db.snapshot`, so that it's
// all from one moment, and reasons once that has ended.
import server/db { Tx }
import ./cabinet { Example }
import ./logic/theory { Theory }
import ./objects { Object }
import ./wording { Wording }

// The examples are in order of name.
pub data AllObjects { examples: List<Example>, theory: Theory, words: Wording }

pub fn AllObjects.load(edit tx: Tx) -> AllObjects {
  AllObjects {
    examples: cabinet.all_examples(edit tx),
    theory: cabinet.standing_theory(edit tx),
    words: Wording.load(edit tx),
  }
}

pub data OneObject { object: Object, example: Example, theory: Theory, words: Wording }

pub fn OneObject.load(edit tx: Tx, object: Object) -> OneObject {
  OneObject {
    object,
    example: cabinet.example(edit tx, object),
    theory: cabinet.standing_theory(edit tx),
    words: Wording.load(edit tx),
  }
}
