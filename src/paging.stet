// The part of a query that asks for one page of a long list.
import crc
import server/http
import server/store { Page }
import ./refusals { bad_field }

pub type PageSize = Int where 1 <= it <= 1_000

// `from` is the `next` of the page before.
pub data Paging is http.Query { from: Text = "", limit: PageSize = 100 }

// Returns `from`, or fails with 400 unless it's empty or goes past the list's first row. The store
// starts again from that row if it can't read a cursor, and doesn't say so. `first_id` returns the
// id of the first row after a cursor, with no filter.
pub fn Paging.checked_cursor(self, first_id: fn(Str) -> Text?) -> Str {
  if @from.is_empty() { return "" }

  // The store skips a line break, though none of its cursors needs escaping in a URL.
  if @from.percent_encode() != @from or first_id(@from) == first_id("") {
    fail bad_field("from", "isn't the `next` of a page", "bad_cursor")
  }

  @from
}

// Reads this page of a list whose rows can be removed. There a real cursor may come to lead to the
// first row, so each `next` is given a checksum, which shows that it's real.
pub fn Paging.read_with_checksum<T: Copy + Owned>(
  self,
  id_of: fn(T) -> Text,
  read_page: fn(Str, Int) -> Page<T>,
) -> Page<T> {
  // A `next` from an older build has no checksum.
  cursor = without_checksum(@from)
    else @checked_cursor(from => read_page(from, 1).items.first().map(row => id_of(row)))
  var page = read_page(cursor, @limit)
  page.next = page.next.map(next => with_checksum(next))
  page
}

fn with_checksum(cursor: Str) -> Text { "{crc.crc32(0, cursor).hex(8)}.{cursor}" }

// Returns the cursor, if `from` is one that has its checksum.
fn without_checksum(from: Str) -> Str? {
  cursor = try from.cut('.').1
  if with_checksum(cursor) == from { cursor } else { none }
}
