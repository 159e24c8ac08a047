// A theorem as a reply gives it, with names in place of ids.
import json { Json }
import ./theorem_rows { Recorded }
import ./wording { Wording }

pub data TheoremView {
  number: Int,
  statement: Text,
  premises: List<Text>,
  lacks: List<Text>,
  conclusion: Text,
  holds: Bool,
  source: Text,
  recorded_by: Text,
  withdrawn_by: Text?,
}

pub TheoremView is Json { writes_null = true }

pub fn TheoremView.of(recorded: Recorded, words: Wording) -> TheoremView {
  Recorded { theorem, source, recorded_by, withdrawn_by } = recorded
  TheoremView {
    number: theorem.number,
    statement: words.implication(theorem.premises(), theorem.conclusion()),
    premises: words.names(theorem.has),
    lacks: words.names(theorem.lacks),
    conclusion: words.name(theorem.conclusion_id),
    holds: theorem.holds,
    source,
    recorded_by,
    withdrawn_by,
  }
}

pub fn TheoremView.sentence(self) -> Text {
  "{wording.heading("Theorem", @number, @withdrawn_by)} {@statement}"
}
