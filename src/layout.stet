// The routes by which the installer lays out a building's plumbing.
import error
import json { Json }
import time { Date }
import server/db { Tx }
import server/http { Created }
import server/row
import server/verbs { Verbs }
import ./access { Caretaker, Installer, Records }
import ./api { Added, Name }
import ./plumbing { Apartment, Depth, Liters, Pipe, Plumbing, Section, Tank }
import ./tank_rules

const max_sections = 50
const max_tanks = 50
const max_pipes = 500

// A foreign key refuses to remove a part while an entry or another part refers to it.
pub fn add_routes(edit router: http.Router<Text>) {
  router.query("GET /buildings/:building", show_plumbing)
  router.change("POST /buildings/:building/sections", add_section)
  router.change("DELETE /buildings/:building/sections/:id", remove_section)
  router.change("POST /buildings/:building/tanks", add_tank)
  router.change("PUT /buildings/:building/tanks/:id", correct_tank)
  router.change("DELETE /buildings/:building/tanks/:id", remove_tank)
  router.change("POST /buildings/:building/pipes", add_pipe)
  router.change("DELETE /buildings/:building/pipes/:id", remove_pipe)
}

pub fn load(edit tx: Tx, records: Records) -> Plumbing {
  Plumbing {
    sections: tx.all<Section>("select * from {records.sections()} order by id"),
    tanks: tx.all<Tank>("select * from {records.tanks()} order by id"),
    pipes: tx.all<Pipe>("select * from {records.pipes()} order by id"),
    apartments: tx.all<Apartment>("select * from {records.apartments()} order by id"),
  }
}

fn show_plumbing(caretaker: Caretaker, edit tx: Tx) -> Plumbing {
  load(edit tx, caretaker.records())
}

data NewSection is Json { name: Name }

fn add_section(installer: Installer, edit tx: Tx, new: NewSection) -> Created<Added> {
  sections = installer.sections()
  api.check_room(edit tx, "select count(*) from {sections}", max_sections)
  api.insert(edit tx, "insert into {sections} (name) values ({new.name}) returning id")
}

fn remove_section(installer: Installer, edit tx: Tx, id: Int) {
  tx.must_change("delete from {installer.sections()} where id = {id}")
}

type Capacity = Liters where it >= 1

data TankDetails is Json {
  name: Name,
  capacity_liters: Capacity,
  tolerance_liters: Liters,
  depth_cm: Depth?,
  from: Date?,
  until: Date?,
}

// The details, and a section. They're repeated because a `format.Flat<TankDetails>` is read in
// another order, so a body with two faults would be refused for the other one.
data NewTank is Json {
  name: Name,
  section_id: Int,
  capacity_liters: Capacity,
  tolerance_liters: Liters,
  depth_cm: Depth?,
  from: Date?,
  until: Date?,
}

fn add_tank(installer: Installer, edit tx: Tx, new: NewTank) -> Created<Added> {
  tank_rules.check_days(new.from, new.until)
  tanks = installer.tanks()
  api.check_room(edit tx, "select count(*) from {tanks}", max_tanks)
  api.insert(edit tx, """
    insert into {tanks} (name, section_id, capacity_liters, tolerance_liters, depth_cm, first_day,
      last_day)
    values ({new.name}, {new.section_id}, {new.capacity_liters}, {new.tolerance_liters},
      {new.depth_cm}, {new.from}, {new.until})
    returning id
    """)
}

fn correct_tank(installer: Installer, edit tx: Tx, id: Int, new: TankDetails) {
  tank = error.found(tx.find<Tank>(installer.tanks(), id))
  tank_rules.check_days(new.from, new.until)
  corrected = Tank {
    ..copy tank,
    name: new.name,
    capacity_liters: new.capacity_liters,
    tolerance_liters: new.tolerance_liters,
    depth_cm: new.depth_cm,
    first_day: new.from,
    last_day: new.until,
  }

  tank_rules.check_stored_entries(edit tx, installer.records(), corrected)
  tx.save(installer.tanks(), tank, corrected)
}

fn remove_tank(installer: Installer, edit tx: Tx, id: Int, removal: Removal) {
  tx.must_change("delete from {installer.tanks()} where id = {id}")
  check_had_no_water(edit tx, installer.records(), removal)
}

data NewPipe is Json {
  name: Name,
  from_section_id: Int?,
  to_section_id: Int?,
  to_apartment_id: Int?,
}

fn add_pipe(installer: Installer, edit tx: Tx, new: NewPipe) -> Created<Added> {
  if new.to_section_id is not none and new.to_apartment_id is not none {
    fail api.invalid("to_apartment_id", "can't be given along with to_section_id")
  }

  if new.from_section_id == new.to_section_id {
    fail api.invalid("to_section_id", "a pipe has to enter or leave a section")
  }

  pipes = installer.pipes()
  api.check_room(edit tx, "select count(*) from {pipes}", max_pipes)
  api.insert(edit tx, """
    insert into {pipes} (name, from_section_id, to_section_id, to_apartment_id)
    values ({new.name}, {new.from_section_id}, {new.to_section_id}, {new.to_apartment_id})
    returning id
    """)
}

fn remove_pipe(installer: Installer, edit tx: Tx, id: Int, removal: Removal) {
  tx.must_change("delete from {installer.pipes()} where id = {id}")
  check_had_no_water(edit tx, installer.records(), removal)
}

data Removal is http.Query { never_existed: Bool = false }

// A part is removed from the past too, so its water could be listed as a leak. Call this after
// the delete, so that its refusals come first. Failing undoes it.
fn check_had_no_water(edit tx: Tx, records: Records, removal: Removal) {
  if not removal.never_existed and has_entries(edit tx, records) {
    fail error.conflict(
      "It may have had water, which would show as a leak. If it was entered by mistake, send never_existed=true.",
      "may_have_had_water",
    )
  }
}

fn has_entries(edit tx: Tx, records: Records) -> Bool {
  row.required(tx.one<Bool>("""
    select exists (select 1 from {records.levels()})
      or exists (select 1 from {records.deliveries()})
      or exists (select 1 from {records.readings()})
    """))
}
