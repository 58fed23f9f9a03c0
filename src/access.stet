// Who is calling, and which rows they may reach. A statement can only name a table through one of
// these functions.

import sql
import server/auth
import server/http { Staff }
import server/members_sql
import server/row_ids
import server/tables
import ./database

// ## Callers

// A technician has role 0.
pub const installer_role = 1

pub type Installer = Staff<Text>

pub fn sign_in(request: http.SignInRequest) -> auth.SignIn<Text> {
  members_sql.identify_caller(request, database.accounts)
}

// ## Tables

pub type Devices {}

Devices is tables.Shared {
  name = "device"
  fixed = ["kind"]
}

pub Devices is row_ids.Table {
  Key = Int
  fn column() -> row_ids.Column { Devices.whole().ids_in("id") }
}

pub fn devices_to_manage(_: Installer) -> sql.Writable<Devices, sql.Everyone> { Devices.rows() }
