// Types that several requests and replies have in common.
import json { Json }
import sql { Row }
import server/owned

pub type Name = Text
  where not it.is_blank() and it.char_count() <= 200, "must have 1 to 200 characters"

pub type Prose = Text
  where not it.is_blank() and it.char_count() <= 4000, "must have 1 to 4,000 characters"

// The reply to a request that adds a record.
pub data Added is Json, Row { id: Int }

// Reads a list's `after` and `limit` from the query string.
pub type Paging = owned.Wanted<100>
