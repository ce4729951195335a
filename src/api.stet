// What the requests and replies of several routes have in common.
import json { Json }
import sql { Row }

pub type Name = Text where 1 <= it.char_count() <= 100

// The reply to a request that adds something.
pub data Added { id: Int }
pub Added is Json, Row
