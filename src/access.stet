// Who is calling, and which rows they may reach. A statement takes each table from one of these
// functions, and the library adds the building's condition, so a handler can't forget it.

import error
import json { Json }
import keys
import sql { Row }
import server/auth
import server/db { Tx }
import server/http { MaybeStaff, Staff }
import server/owned
import server/tables { Admits }
import server/verbs

// ## Signing in

// The installer is the server's only staff.
pub const installer_role = 1

data TokenOwner is Row { id: Int }

// The installer's token is a setting. Every other is stored, as its hash.
pub fn sign_in(request: http.SignInRequest, installer_token: keys.Key) -> auth.SignIn<Text> {
  proof = auth.verify_key("INSTALLER_TOKEN", request.bearer(), installer_token) catch e {
    return auth.key_unavailable(e)
  }

  if proof is not none {
    return auth.by_proof_lookup(proof, _ => :found("installer", installer_role))
  }

  auth.by_hash(request.bearer(), hash => {
    owner = People.whole().find_by_token<TokenOwner>("token_hash", hash) else return :unknown
    :found("{owner.id}", 0)
  })
}

// ## Tables

pub type Building {}
pub Building is auth.TenantKind { name = "building" }
type Tenant = owned.TenantOf<Building>

pub type Buildings {}

Buildings is tables.OfTenant {
  Tenant = Building
  name = "building"
  tenant_column = "id"
}

pub type Apartments {}

Apartments is tables.OfTenant {
  Tenant = Building
  name = "apartment"
  tenant_column = "building_id"
}

pub type Role = caretaker | resident
pub Role is Json, Row

// Only a resident has an apartment.
data Membership is Row { role: Role, apartment_id: Int? }

pub type People {}

People is tables.OfTenant {
  Tenant = Building
  name = "person"
  tenant_column = "building_id"
}

People is tables.Admits {
  Row = Membership
  member_column = "id"
}

pub type Sections {}

Sections is tables.OfTenant {
  Tenant = Building
  name = "section"
  tenant_column = "building_id"
}

pub type Tanks {}

Tanks is tables.OfTenant {
  Tenant = Building
  name = "tank"
  tenant_column = "building_id"
}

pub type Pipes {}

Pipes is tables.OfTenant {
  Tenant = Building
  name = "pipe"
  tenant_column = "building_id"
}

pub type Levels {}

Levels is tables.OfTenant {
  Tenant = Building
  name = "level"
  tenant_column = "building_id"
}

pub type Deliveries {}

Deliveries is tables.OfTenant {
  Tenant = Building
  name = "delivery"
  tenant_column = "building_id"
}

pub type Readings {}

Readings is tables.OfTenant {
  Tenant = Building
  name = "reading"
  tenant_column = "building_id"
}

pub type Shutoffs {}

Shutoffs is tables.OfTenant {
  Tenant = Building
  name = "shutoff"
  tenant_column = "building_id"
}

// Which pipes are in each shutoff.
pub type ShutPipes {}

ShutPipes is tables.OfTenant {
  Tenant = Building
  name = "shut_pipe"
  tenant_column = "building_id"
}

pub fn all_buildings(installer: Staff<Text>) -> sql.Writable<Buildings, sql.Everyone> {
  Buildings.whole().for_staff(installer)
}

// The installer looks after every building, and anyone else belongs to one.
pub fn visible_buildings(user: MaybeStaff<Text>) -> sql.Rows<Buildings> {
  if user.staff is some(installer) { return all_buildings(installer).read_only() }
  Buildings.readable_in(People.tenants_of(user.caller.owner()))
}

// All that's known of one building's water, to read.
pub type Records { building: Tenant }

pub fn Records.apartments(self) -> sql.Rows<Apartments> { Apartments.readable(@building) }
pub fn Records.sections(self) -> sql.Rows<Sections> { Sections.readable(@building) }
pub fn Records.tanks(self) -> sql.Rows<Tanks> { Tanks.readable(@building) }
pub fn Records.pipes(self) -> sql.Rows<Pipes> { Pipes.readable(@building) }
pub fn Records.levels(self) -> sql.Rows<Levels> { Levels.readable(@building) }
pub fn Records.deliveries(self) -> sql.Rows<Deliveries> { Deliveries.readable(@building) }
pub fn Records.readings(self) -> sql.Rows<Readings> { Readings.readable(@building) }
pub fn Records.shutoffs(self) -> sql.Rows<Shutoffs> { Shutoffs.readable(@building) }
pub fn Records.shut_pipes(self) -> sql.Rows<ShutPipes> { ShutPipes.readable(@building) }

// ## Callers
// Each is admitted to the building in the request's path. To an outsider, that doesn't exist.

pub data InBuilding { building: Int }

fn open_as_installer(installer: Staff<Text>, edit tx: Tx, building_id: Int) -> Tenant {
  id = error.found(
    tx.one<Int>("select id from {all_buildings(installer)} where id = {building_id}")
  )
  owned.any_tenant<Building>("{id}")
}

pub fn records_of(installer: Staff<Text>, edit tx: Tx, building_id: Int) -> Records {
  Records { building: open_as_installer(installer, edit tx, building_id) }
}

// The installer, who sets a building up.
pub check Installer { building: Tenant }

pub Installer is verbs.Caller<Text> {
  checks = ["installer"]
  fn admit(take by: Staff<Text>, given: InBuilding, edit tx: Tx) -> Installer {
    Installer { building: open_as_installer(by, edit tx, given.building) }
  }
}

pub fn Installer.records(self) -> Records { Records { building: @building } }
pub fn Installer.apartments(self) -> sql.Writable<Apartments> { Apartments.writable(@building) }
pub fn Installer.people(self) -> sql.Writable<People> { People.writable(@building) }
pub fn Installer.sections(self) -> sql.Writable<Sections> { Sections.writable(@building) }
pub fn Installer.tanks(self) -> sql.Writable<Tanks> { Tanks.writable(@building) }
pub fn Installer.pipes(self) -> sql.Writable<Pipes> { Pipes.writable(@building) }

// A caretaker of the building, or the installer, who may do all that they do.
pub check Caretaker { building: Tenant }

pub Caretaker is verbs.Caller<Text> {
  checks = ["member", "not a resident"]
  fn admit(take by: MaybeStaff<Text>, given: InBuilding, edit tx: Tx) -> Caretaker {
    if by.staff is some(installer) {
      return Caretaker { building: open_as_installer(installer, edit tx, given.building) }
    }

    (building, membership) = People.admit_in(edit tx, by.caller.owner(), "{given.building}")
    if membership.role is not :caretaker { fail error.forbidden() }
    Caretaker { building }
  }
}

pub fn Caretaker.records(self) -> Records { Records { building: @building } }
pub fn Caretaker.levels(self) -> sql.Writable<Levels> { Levels.writable(@building) }
pub fn Caretaker.deliveries(self) -> sql.Writable<Deliveries> { Deliveries.writable(@building) }
pub fn Caretaker.readings(self) -> sql.Writable<Readings> { Readings.writable(@building) }
pub fn Caretaker.shutoffs(self) -> sql.Writable<Shutoffs> { Shutoffs.writable(@building) }
pub fn Caretaker.shut_pipes(self) -> sql.Writable<ShutPipes> { ShutPipes.writable(@building) }

pub check Resident { building: Tenant, pub readonly apartment_id: Int }

pub Resident is verbs.Caller<Text> {
  checks = ["member", "resident"]
  fn admit(take by: MaybeStaff<Text>, given: InBuilding, edit tx: Tx) -> Resident {
    if by.staff is not none { fail error.forbidden() }
    (building, membership) = People.admit_in(edit tx, by.caller.owner(), "{given.building}")
    Resident { building, apartment_id: membership.apartment_id else fail error.forbidden() }
  }
}

// A share depends on the neighbors' readings, which a resident mustn't see. package.stet lets only
// billing.stet call this.
pub fn Resident.records_for_share(self) -> Records { Records { building: @building } }
