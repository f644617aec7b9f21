// The part of a query that asks for one page of a long list.
import crc
import server/http
import ./refusals { bad_field }

pub type PageSize = Int where 1 <= it <= 1_000

// `from` is the `next` of the page before.
pub data Paging is http.Query { from: Text = "", limit: PageSize = 100 }

// Fails with 400 unless this is empty, or is a cursor that goes past the list's first row. The
// store starts again from that row if it can't read a cursor, and doesn't say so. `first_id`
// returns the id of the first row after a cursor, with no filter.
pub fn check_cursor(cursor: Str, first_id: fn(Str) -> Text?) {
  if cursor.is_empty() { return }

  // The store skips a line break, though none of its cursors needs escaping in a URL.
  if cursor.percent_encode() != cursor or first_id(cursor) == first_id("") {
    fail bad_field("from", "isn't the `next` of a page", "bad_cursor")
  }
}

// If a list's rows can be removed, a real cursor may come to lead to the first. So such a list
// gives out its cursors with a checksum, which shows that they're real.
pub fn with_checksum(cursor: Str) -> Text { "{crc.crc32(0, cursor).hex(8)}.{cursor}" }

// Returns the cursor, if `from` is one that has its checksum.
pub fn without_checksum(from: Str) -> Str? {
  cursor = try from.cut('.').1
  if with_checksum(cursor) == from { cursor } else { none }
}
