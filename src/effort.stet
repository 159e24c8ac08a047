// Gives a request's reasoning its budget, and says so when that isn't enough.
import error
import server/http { Request }
import ./logic/budget { Budget, TooHard, max_steps }
import ./reply

// A change can't pause in the middle of its reasoning. So neither the server nor the database may
// cut it off before it has used up its budget, which takes well under this long. A rename
// needs the time too, to go through the names in every waiting suggestion.
pub const longest_stretch = 20s
pub const for_changes = http.Options { cpu: longest_stretch }

// Reasons for a read, while other requests go on.
pub fn reason<R: Copy + Owned>(
  request: Request,
  work: pure fn(edit Budget) -> R fails error.Error | TooHard,
) -> R {
  request.compute(() => {
    var budget = Budget {}
    work(edit budget) catch TooHard(limit) { fail giving_up(limit) }
  })
}

pub fn giving_up(limit: TooHard) -> error.Error {
  reply.refuse(:too_hard, match limit {
    :too_much_work => "The cabinet gave up, because that takes more work than it allows."
    :too_many_steps =>
      "The cabinet gave up, because its reasoning by cases grew longer than {max_steps} steps."
  })
}
