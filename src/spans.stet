// Stretches of time. A logbook often has only the day, so an entry's time is a span too: all that's
// known is that it happened somewhere in there.
import json { Json }
import sql { Row }
import time { Date, YearMonth }
import tzdata

pub data Span { earliest: Moment, latest: Moment } where earliest <= latest
pub Span is Json, Row

// From the year 1653 to 9892, which is past both ends of the calendar, and fits in the database.
pub const all_time = Span {
  earliest: Moment.from_seconds(-10_000_000_000),
  latest: Moment.from_seconds(250_000_000_000),
}

pub fn instant(at: Moment) -> Span { Span { earliest: at, latest: at } }

pub fn Span.is_instant(self) -> Bool { @earliest == @latest }

// Returns true if the order is certain. It isn't for two entries at the very same instant.
pub fn Span.is_before(self, other: Span) -> Bool { @latest <= other.earliest and self != other }

pub fn Span.has(self, at: Moment) -> Bool { @earliest <= at < @latest }

pub fn Span.contains(self, other: Span) -> Bool {
  @earliest <= other.earliest and other.latest <= @latest
}

// It isn't enough that they touch.
pub fn Span.overlaps(self, other: Span) -> Bool {
  @earliest < other.latest and other.earliest < @latest
}

pub fn Span.middle(self) -> Moment { @earliest + (@latest - @earliest) / 2 }

// ## The calendar, which is Mexico City's

const mexico_city = tzdata.load("America/Mexico_City") else panic("tzdata has Mexico City")

pub fn date_at(at: Moment) -> Date { mexico_city.to_local(at).date }

// Keeps well clear of the years that a Date or the database can't hold.
fn is_in_calendar(date: Date) -> Bool { 1900 <= date.year <= 9000 }

// From the start of `first` to the end of `last`. It's none if they're the wrong way round.
pub fn days(first: Date, last: Date) -> Span? {
  if last < first or not is_in_calendar(first) or not is_in_calendar(last) { return none }
  Span {
    earliest: mexico_city.start_of_day(first),
    latest: mexico_city.start_of_day(try last.plus_days(1)),
  }
}

pub fn month(which: YearMonth) -> Span? { days(which.first_day(), which.last_day()) }

// Reads a day, an RFC 3339 time, or two such times with a slash between them.
pub fn parse(text: Str) -> Span? {
  if Date.parse(text) is some(date) { return days(date, date) }
  (first, second) = text.cut('/')
  (earliest, latest) = (try time.parse(first), try time.parse(second else first))
  if latest < earliest or not is_in_calendar(date_at(earliest)) { return none }
  Span { earliest, latest }
}
