// The buildings that the installer looks after, with their apartments, caretakers and residents.
import json { Json }
import sql { Row }
import server/auth
import server/db { Page, Tx }
import server/http { Created, MaybeStaff, Staff }
import server/verbs { Verbs }
import ./access { Installer, Role }
import ./api { Added, Name, Paging }

const max_apartments = 500

pub fn add_routes(edit router: http.Router<Text>) {
  router.read("GET /buildings", list_buildings)
  router.change("POST /buildings", add_building)
  router.change("POST /buildings/:building/apartments", add_apartment)
  router.change("DELETE /buildings/:building/apartments/:id", remove_apartment)
  router.query("GET /buildings/:building/people", list_people)
  router.change("POST /buildings/:building/people", add_person)
  router.change("DELETE /buildings/:building/people/:id", remove_person)

  // A token is never stored, so a retry can't be sent the same one. It gets a new one.
  router.change("POST /buildings/:building/people/:id/token", replace_token, key: :ignored)
}

fn list_buildings(user: MaybeStaff<Text>, paging: Paging) -> Page<api.Named> {
  db.page<api.Named>(access.visible_buildings(user), "id", paging.page())
}

data NewName is Json { name: Name }

fn add_building(installer: Staff<Text>, edit tx: Tx, new: NewName) -> Created<Added> {
  buildings = access.all_buildings(installer)
  api.insert(edit tx, "insert into {buildings} (name) values ({new.name}) returning id")
}

fn add_apartment(installer: Installer, edit tx: Tx, new: NewName) -> Created<Added> {
  apartments = installer.apartments()
  api.check_room(edit tx, "select count(*) from {apartments}", max_apartments)
  api.insert(edit tx, "insert into {apartments} (name) values ({new.name}) returning id")
}

// A foreign key refuses this while anything refers to the apartment.
fn remove_apartment(installer: Installer, edit tx: Tx, id: Int) {
  tx.must_change("delete from {installer.apartments()} where id = {id}")
}

data Person is Json, Row { id: Int, name: Text, role: Role, apartment_id: Int? }

fn list_people(installer: Installer, edit tx: Tx, paging: Paging) -> Page<Person> {
  tx.page<Person>(installer.people(), "id", paging.page())
}

data NewPerson is Json { name: Name, role: Role, apartment_id: Int? }

fn add_person(installer: Installer, edit tx: Tx, new: NewPerson) -> Created<Added> {
  if (new.role is :resident) != (new.apartment_id is not none) {
    fail api.invalid("apartment_id", "is needed for a resident, and only for a resident")
  }

  api.insert(edit tx, """
    insert into {installer.people()} (name, role, apartment_id)
    values ({new.name}, {new.role}, {new.apartment_id}) returning id
    """)
}

fn remove_person(installer: Installer, edit tx: Tx, id: Int) {
  tx.must_change("delete from {installer.people()} where id = {id}")
}

// The person's last token stops working.
fn replace_token(installer: Installer, edit tx: Tx, id: Int) -> http.Response {
  token = auth.new_token()
  tx.must_change("update {installer.people()} set token_hash = {token.hash} where id = {id}")
  http.json_with_token(201, "token", token)
}
