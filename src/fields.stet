// Types that several requests and replies have in common.
import json { Json }
import sql { Row }
import time { Date }
import server/db { Page }
import server/owned

// Postgres can't keep a NUL in a text.
fn is_storable(text: Str) -> Bool { not text.is_blank() and not text.has(0) }

pub type Name = Text
  where is_storable(it) and it.char_count() <= 200, "must have 1 to 200 characters, and no NUL"

pub type Prose = Text
  where is_storable(it) and it.char_count() <= 4000, "must have 1 to 4,000 characters, and no NUL"

// A year such as 0027 is a typing mistake, which would put the cut outside every window.
pub type WorkDay = Date where it.year >= 1900, "must be in 1900 or later"

// The reply to a request that adds a record.
pub data Added is Json, Row { id: Int }

// Reads a list's `after` and `limit` from the query string.
pub type Paging = owned.Wanted<100>

// A list is paged by a column of the rows that it reads, so this adds an id to an item that's shown
// without one.
pub data Numbered<T> { id: Int, item: T }
pub Numbered<T: Row> is Row

pub fn without_ids<T: Copy>(page: Page<Numbered<T>>) -> Page<T> {
  Page { items: page.items.map(row => row.item), next: page.next }
}
