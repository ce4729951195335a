// Who is calling, and which rows they may reach. A statement takes each table from one of these
// functions, and the library adds the building's condition, so a handler can't forget it.

import keys
import sql
import server/auth
import server/http { Staff }
import server/tables

// ## Signing in

// The installer is the server's only staff.
pub const installer_role = 1

// The installer's token is a setting.
pub fn sign_in(request: http.SignInRequest, installer_token: keys.Key) -> auth.SignIn<Text> {
  proof = auth.verify_key("INSTALLER_TOKEN", request.bearer(), installer_token) catch e {
    return auth.key_unavailable(e)
  }

  auth.by_proof_lookup(proof, _ => :found("installer", installer_role))
}

// ## Tables

pub type Building {}
pub Building is auth.TenantKind { name = "building" }

pub type Buildings {}

Buildings is tables.OfTenant {
  Tenant = Building
  name = "building"
  tenant_column = "id"
}

pub fn all_buildings(installer: Staff<Text>) -> sql.Writable<Buildings, sql.Everyone> {
  Buildings.whole().for_staff(installer)
}
