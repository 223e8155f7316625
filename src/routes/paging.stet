// Lists are sent a page at a time.
import crc
import json { Json }
import server/http
import server/store

pub type PageSize = Int where 1 <= it <= 200

// Where a page begins, which is empty for the first. Any other ends in a checksum, so that a date
// or a name that was meant as a filter is refused.
pub type Cursor = Text
  where it.is_empty() or it == cursor_at(position(it)), "must be the next of the page before"

pub fn cursor_at(position: Str) -> Text { "{position}.{crc.crc32(0, position)}" }

pub fn position(cursor: Str) -> Str { cursor.cut_last('.').0 }

pub data Wanted is http.Query { from: Cursor = "", limit: PageSize = 50 }
pub const parameters = ["from", "limit"]

pub fn Wanted.start(self) -> Str { position(@from) }

pub data Listing<T> { items: List<T>, next: Text? }
pub Listing<T: Json> is Json { writes_null = true }

pub fn listing<T: Owned>(take page: store.Page<T>) -> Listing<T> {
  Listing { items: page.items, next: page.next.map(next => cursor_at(next)) }
}
