// What the requests and replies of several routes have in common.
import error
import json { Json }
import sql { Row }
import server/db { Tx }
import server/http { Created }
import server/owned
import server/row

pub type Name = Text where 1 <= it.char_count() <= 100

// Reads a list's `after` and `limit` from the query string.
pub type Paging = owned.Wanted<100>

pub data Named { id: Int, name: Text }
pub Named is Json, Row

// The reply to a request that adds something.
pub data Added { id: Int }
pub Added is Json, Row

// Runs an insert that ends in `returning id`. If a unique or foreign key refuses it, that's a 409.
pub fn insert(edit tx: Tx, statement: sql.Statement<sql.Returning<Added>>) -> Created<Added> {
  Created(row.required(tx.execute_one<Added>(statement)))
}

// Fails with 409 if the rows that `count` counts have used up their quota.
pub fn check_room(edit tx: Tx, count: sql.Statement<Int>, quota: Int) {
  if row.required(tx.one<Int>(count)) >= quota {
    fail error.conflict("There's no room for another of these.", code: "over_quota")
  }
}

pub fn invalid(field: Str, reason: error.Sentence) -> error.Error {
  error.with_field(error.bad_request(reason), field)
}
