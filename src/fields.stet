// Types that several requests and replies have in common.
import json { Json }
import sql { Row }

pub type Name = Text
  where not it.is_blank() and it.char_count() <= 200, "must have 1 to 200 characters"

// The reply to a request that adds a record.
pub data Added is Json, Row { id: Int }
