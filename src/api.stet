// What the requests and replies of several routes have in common.
import error
import json { Json }
import sql { Row }
import server/db { Tx }
import server/http { Created }
import server/owned
import server/row
import ./spans { Span }

pub const max_entries_a_month = 100     // for each tank or pipe
pub const max_deliveries_a_month = 300  // for each building
pub const max_shutoffs_a_month = 100    // for each building

pub type Name = Text where 1 <= it.char_count() <= 100

// Reads a list's `after` and `limit` from the query string.
pub type Paging = owned.Wanted<100>

pub data Named { id: Int, name: Text }
pub Named is Json, Row

// The reply to a request that adds something.
pub data Added { id: Int }
pub Added is Json, Row

// Runs an insert that ends in `returning id`. If a unique or foreign key refuses it, that's a 409.
pub fn insert(edit tx: Tx, statement: sql.Statement<sql.Returning<Added>>) -> Created<Added> {
  Created(row.required(tx.execute_one<Added>(statement)))
}

// Fails with 409 if the rows that `count` counts have used up their quota.
pub fn check_room(edit tx: Tx, count: sql.Statement<Int>, quota: Int) {
  if row.required(tx.one<Int>(count)) >= quota { fail over_quota() }
}

pub fn over_quota() -> error.Error {
  error.conflict("There's no room for another of these.", code: "over_quota")
}

pub fn invalid(field: Str, reason: error.Sentence) -> error.Error {
  error.with_field(error.bad_request(reason), field)
}

// Reads an entry's time. It may end later today, and a phone's clock may run a little fast.
pub fn entry_time(text: Str, field: Str = "at") -> Span {
  at = spans.parse(text) else fail invalid(field, "must be a day, an RFC 3339 time, or time/time")
  now = Clock.now()
  if at.earliest > now + 10m or at.latest > now + 25h { fail invalid(field, "is in the future") }
  at
}

// The calendar month that an entry belongs to.
pub fn month_of(at: Span) -> Span {
  spans.month(spans.date_at(at.earliest).year_month()) else panic("an entry's year is in range")
}
