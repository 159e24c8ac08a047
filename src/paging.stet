// Where a page of a long answer begins. An `after` names a place in the answer's order, and not a
// position, so it means the same whatever has been recorded or removed since.
import error
import server/db
import server/http
import ./names
import ./reply

pub fn wrong_form(wanted: Str) -> error.Error {
  reply.refuse(:invalid_after, "The value of after must be {wanted}.")
}

// Only compare the key in SQL. Names are sorted by the database's collation, which may not be the
// order of their bytes.
pub fn key_of(after: Str, wanted: Str = "a name") -> Text {
  if not names.is_speakable(after) { fail wrong_form(wanted) }
  names.key(after)
}

pub type PageSize = Int where 1 <= it <= 100

// A list narrows its rows to those past `after_key` or `after_number`, and takes their first page.
pub data Paging { after: Text? = none, limit: PageSize = 100 }
pub Paging is http.Query { null_is_none = false }

pub fn Paging.after_key(self) -> Text { key_of(@after else return "") }

// A number that's too large to read is past the end, as the largest Size is.
pub fn Paging.after_number(self) -> Size {
  wanted = "a whole number, in digits"
  key_of(@after else return 0, wanted).parse_size_clamped() else fail wrong_form(wanted)
}

pub fn Paging.first_page(self) -> db.PageRequest { db.PageRequest { limit: @limit } }
