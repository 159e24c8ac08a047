// How much the cabinet holds. Every answer is deduced afresh, so these bound a request's work.
import ./reply

pub table Quota | most: Int | what: Str {
  properties    | 1_000     | "properties"
  objects       | 2_000     | "objects"
  theorems      | 5_000     | "theorems"
  facts         | 100_000   | "facts"
  suggestions   | 100       | "suggestions of yours waiting"
}

pub fn Quota.check_room(self, used: Int) {
  if used >= @most {
    fail reply.refuse(:quota_reached, "There are already {@most} {@what}, which is the limit.")
  }
}
