// What a tank's days may be, and that its entries always fit it: each level within its capacity or
// its depth, and each level and truck within its days. That's checked whichever of the two changes.
import error
import sql { Row }
import time { Date }
import server/db { Tx }
import ./access { Records }
import ./api
import ./entries { Figure }
import ./plumbing { Tank }
import ./spans { Span }

// ## A tank's days

pub fn check_days(from: Date?, until: Date?) {
  if from is some(first) { check_day(first, "from") }
  if until is some(last) {
    check_day(last, "until")
    if last < (from else last) { fail api.invalid("until", "is before from") }
  }
}

fn check_day(day: Date, field: Str) {
  if day > spans.date_at(Clock.now()) { fail api.invalid(field, "is in the future") }
  if spans.days(day, day) is none { fail api.invalid(field, "is out of range") }
}

// ## A new entry

pub fn check_fits(figure: Figure, tank: Tank) {
  match figure {
    :liters(liters) => {
      if liters > tank.capacity_liters { fail api.invalid("liters", "is more than the tank holds") }
    }
    :cm(cm) => {
      depth = tank.depth_cm else fail api.invalid("cm", "is only for a tank that has a depth_cm")
      if cm > depth { fail api.invalid("cm", "is deeper than the tank") }
    }
  }
}

// The midnight that ends a tank's last day is in the next, so only a range may reach it.
pub fn check_within_days(at: Span, tank: Tank) {
  days = tank.days()
  if not (days.has(at.earliest) and days.contains(at)) {
    fail error.conflict("The tank wasn't in use for all of that time.", "outside_days")
  }
}

// ## A corrected tank

// A correction holds for the past too. A level in centimeters only needs the depth, since its
// liters follow the capacity.
pub fn check_stored_entries(edit tx: Tx, records: Records, tank: Tank) {
  levels = records.levels().where("tank_id = {tank.id}")
  if has_any(edit tx, levels.where("liters > {tank.capacity_liters}")) {
    fail error.conflict("The tank has had a higher level than that.", "level_too_high")
  }

  if tank.depth_cm is none and has_any(edit tx, levels.where("cm is not null")) {
    fail error.conflict("The tank's levels in centimeters need a depth_cm.", "depth_needed")
  }

  if tank.depth_cm is some(depth) and has_any(edit tx, levels.where("cm > {depth}")) {
    fail error.conflict("The tank has had a deeper level than that.", "level_too_high")
  }

  if has_any(edit tx, outside_days(records, tank)) {
    fail error.conflict("The tank has a level or a truck outside those days.", "outside_days")
  }
}

data EntryId is Row { id: Int }

// The tank's levels and trucks that `check_within_days` would refuse.
fn outside_days(records: Records, tank: Tank) -> sql.Rows<EntryId> {
  days = tank.days()
  """
    select id from (
      select id, tank_id, earliest, latest from {records.levels()}
      union all select id, tank_id, earliest, latest from {records.deliveries()}) entry
    where tank_id = {tank.id}
      and (earliest < {days.earliest} or earliest >= {days.latest} or latest > {days.latest})
    """
}

fn has_any<T: sql.Named>(edit tx: Tx, rows: sql.Rows<T>) -> Bool {
  tx.one<Int>("select id from {rows} limit 1") is not none
}
