// The installer enrolls the venue's sources and monitors.
import error
import format
import json { Json }
import sql { Row }
import server/db { Tx }
import server/http { Created }
import server/row
import server/row_ids { Id }
import server/verbs { Verbs }
import ./access { Devices, Installer, Technician }
import ./device_keys
import ./errors
import ./offers { Entry }
import ./stored_feeds

pub fn add_routes(edit router: http.Router<Text>) {
  router.change("POST /devices", enroll)
  router.query("GET /devices/:id", show)
  router.change("DELETE /devices/:id", remove)
}

pub const max_of_each_kind = 2_000

pub type Kind = source | monitor
pub Kind is Json
pub Kind is Row

type Name = Text where 1 <= it.char_count() <= 100

data NewDevice is Json { name: Name, kind: Kind }
data Enrolled is Json, Row { id: Id<Devices>, name: Text, kind: Kind }

fn enroll(installer: Installer, edit tx: Tx, new: NewDevice) -> Created<Enrolled> {
  devices = access.devices_to_manage(installer)
  count = row.required(tx.one<Int>("select count(*) from {devices} where kind = {new.kind}"))
  if count >= max_of_each_kind {
    fail error.conflict(
      "a venue can have {max_of_each_kind} of each kind",
      code: "too_many_devices",
    )
  }

  Created(
    tx.execute_one<Enrolled>("""
      insert into {devices} (name, kind) values ({new.name}, {new.kind})
      on conflict (name) do nothing returning *
      """)
      else fail error.conflict("another device has that name", code: "name_taken")
  )
}

// Its capability set goes with it.
fn remove(installer: Installer, edit tx: Tx, id: Int) {
  if stored_feeds.name_of_oldest_with(installer, edit tx, id) is some(feed_name) {
    fail errors.in_feed(feed_name)
  }

  device_keys.revoke(installer, edit tx, id)
  tx.must_change("delete from {access.devices_to_manage(installer)} where id = {id}")
}

// The fields after `kind` are none until the device has registered.
pub data Device is Json, Row {
  id: Int,
  name: Text,
  kind: Kind,
  accepts_reduced_blanking: Bool?,
  max_pixel_clock_khz: Int?,
  registered_at: Moment?,
}

pub fn all(technician: Technician) -> sql.Rows<Device> {
  """
    select id, name, kind, accepts_reduced_blanking, max_pixel_clock_khz, registered_at
    from {access.devices(technician)} left join {access.capability_sets(technician)} on device_id = id
    """
}

data WithModes is Json { device: format.Flat<Device>, modes: List<Entry>? }

fn show(technician: Technician, edit tx: Tx, id: Int) -> WithModes {
  device = error.found(tx.find<Device>(all(technician), id))
  modes = tx.one<json.AsText<List<Entry>>>(
    "select modes from {access.capability_sets(technician)} where device_id = {id}"
  )
  WithModes { device: format.Flat(device), modes: modes?.value }
}
