// Who is calling, and which rows they may reach. A statement can only name a table through one of
// these functions.

import sql
import server/api_keys_sql
import server/auth
import server/db { Tx }
import server/http { SignedIn, Staff }
import server/members_sql
import server/row_ids
import server/tables
import ./database

// ## Callers

pub const technician_role = 0
pub const installer_role = 1

pub type Installer = Staff<Text>

// Any person, including the installer. A device's key only works on routes under `for_devices`.
pub type Technician = SignedIn<Text>

pub const for_devices: http.Options = http.Options { caller_kinds: ["device"] }

pub fn sign_in(request: http.SignInRequest) -> auth.SignIn<Text> {
  match members_sql.identify_caller(request, database.accounts) {
    :unknown => api_keys_sql.by_api_key(request.bearer(), members_sql.account_of)
    person => person
  }
}

// ## Tables

pub type Devices {}

Devices is tables.Shared {
  name = "device"
  fixed = ["kind"]
}

pub Devices is row_ids.Table {
  Key = Int
  fn column() -> row_ids.Column { Devices.whole().ids_in("id") }
}

pub fn devices_to_manage(_: Installer) -> sql.Writable<Devices, sql.Everyone> { Devices.rows() }

pub fn devices(_: Technician) -> sql.Rows<Devices> { Devices.rows().read_only() }

pub type CapabilitySets {}

CapabilitySets is tables.Shared {
  name = "capability_set"
  fixed = ["device_id"]
}

pub fn capability_sets(_: Technician) -> sql.Rows<CapabilitySets> {
  CapabilitySets.rows().read_only()
}

// The device whose key signed the request, and its capability set.
pub check OwnDevice {
  pub readonly id: Int,
  pub readonly capability_set: sql.Writable<CapabilitySets, sql.Everyone>,
}

// This is the only way to write a set. The key can't be revoked until the transaction ends.
pub fn own_device(edit tx: Tx, caller: SignedIn<Text>) -> OwnDevice {
  id = api_keys_sql.lock_device(edit tx, caller).to_int()
    else panic("keys are issued to a row's id")
  OwnDevice { id, capability_set: CapabilitySets.rows().restrict_to("device_id = {id}") }
}

pub type Feeds {}

Feeds is tables.Shared { name = "feed" }

pub fn feeds_to_manage(_: Installer) -> sql.Writable<Feeds, sql.Everyone> { Feeds.rows() }

pub fn feeds(_: Technician) -> sql.Rows<Feeds> { Feeds.rows().read_only() }

pub type FeedMonitors {}

FeedMonitors is tables.Shared { name = "feed_monitor" }

pub fn feed_monitors_to_manage(_: Installer) -> sql.Writable<FeedMonitors, sql.Everyone> {
  FeedMonitors.rows()
}

pub fn feed_monitors(_: Technician) -> sql.Rows<FeedMonitors> { FeedMonitors.rows().read_only() }

pub type EarlierPatches {}

EarlierPatches is tables.Shared { name = "earlier_patch" }

pub fn earlier_patches(_: Installer) -> sql.Writable<EarlierPatches, sql.Everyone> {
  EarlierPatches.rows()
}

pub type SavedSearches {}

SavedSearches is tables.OfMember {
  name = "saved_search"
  member_column = "member_id"
}

pub fn own_searches(technician: Technician) -> sql.Writable<SavedSearches> {
  SavedSearches.writable(technician.owner())
}
