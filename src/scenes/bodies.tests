// The times and the bodies that the scenes send. Nothing here calls the server.
import json { Json }
import time
import /src/entries { Figure, Pesos, Tolerance }
import /src/meters { Reading }
import /src/spans { Span }

// ## Times

// The midnight that begins a day of 2026.
pub fn start_of(day: Str) -> Text { "2026-{day}T00:00:00-06:00" }

pub fn in_june(day_and_time: Str) -> Text { "2026-06-{day_and_time}:00-06:00" }

// A night is from 22:00 on a day of 2026 to 06:00 on the next.
pub fn dusk(day: Str = "06-10") -> Text { "2026-{day}T22:00:00-06:00" }

pub fn dawn(after: Str = "06-10") -> Text {
  time.format((time.parse(dusk(after)) else panic("it's a day")) + 8h)
}

pub fn written(at: Span) -> Text { "{time.format(at.earliest)}/{time.format(at.latest)}" }

// ## Parts of a building

pub fn id_of(path: Str) -> Int {
  path.cut_last('/').1?.to_int() else panic("a path ends in its id")
}

pub fn named(name: Str) -> Text { json.object().put("name", name).finish() }

// A field that's none is left out. Only a new tank has a section.
pub data TankBody is Json {
  name: Text,
  section_id: Int? = none,
  capacity_liters: Int,
  tolerance_liters: Int,
  depth_cm: Int? = none,
  from: Text? = none,
  until: Text? = none,
}

pub fn tank_body(name: Str, capacity: Int, tolerance: Int, depth: Int? = none) -> TankBody {
  TankBody { name, capacity_liters: capacity, tolerance_liters: tolerance, depth_cm: depth }
}

pub fn TankBody.with_days(take self, from: Str?, until: Str?) -> TankBody {
  TankBody { ..self, from, until }
}

// ## Entries

// A reading, or a level in liters.
pub fn entry(at: Str, liters: Int) -> Text {
  json.object().put("at", at).put("liters", liters).finish()
}

pub fn level_body(at: Str, figure: Figure) -> Text {
  match figure {
    :liters(liters) => entry(at, liters)
    :cm(cm) => json.object().put("at", at).put("cm", cm).finish()
  }
}

// A field that's none is left out.
pub data TruckBody is Json {
  at: Text,
  liters: Int = 10_000,
  bill: Pesos = 1_800,
  tolerance_percent: Tolerance? = none,
  receipt: Text? = none,
}

// The meter's dial holds 10,000 cubic meters. A tolerance of none is left out, for the usual one.
pub fn fitting(
  at: Str,
  liters: Int,
  old_liters: Int? = none,
  resolution: Int = 1,
  tolerance: Int? = 2,
) -> Text {
  var meter = json.object()
    .put("serial", "M-1")
    .put("rolls_over_at_liters", 10_000_000)
    .put("resolution_liters", resolution)
  if tolerance is some(percent) { meter = meter.put("tolerance_percent", percent) }
  json.object()
    .put("at", at)
    .put("liters", liters)
    .object("fitting", json.object().object("meter", meter).put("old_meter_liters", old_liters))
    .finish()
}

data ReadingBody is Json { at: Text, liters: Int, fitting: meters.Fitting?, rolled_over: Bool }

pub fn reading_body(reading: Reading, rolled_over: Bool) -> Text {
  at = written(reading.at)
  json.encode(ReadingBody { at, liters: reading.liters, fitting: reading.fitting, rolled_over })
}

pub fn shutoff_body(pipes: [Text], from: Str?, until: Str?) -> Text {
  json.object()
    .put("pipe_ids", pipes.map(pipe => id_of(pipe)))
    .put("from", from)
    .put("until", until)
    .finish()
}
