// Technicians ask which mode a pairing will use. It's worked out from the sets as they are now.
import error
import json
import sql { Row }
import server/db { Tx }
import server/http
import server/verbs { Verbs }
import ./access { Technician }
import ./devices { Device, Kind }
import ./negotiation { Capabilities, Kilohertz }
import ./pairing { Label, Pairing, Side }
import ./timing { Mode }

pub fn add_routes(edit router: http.Router<Text>) {
  router.query("GET /pairings/:source_id/:monitor_id", show)
}

fn show(technician: Technician, edit tx: Tx, source_id: Int, monitor_id: Int) -> Pairing {
  source = find_side(edit tx, technician, :source, source_id)
  monitor = find_side(edit tx, technician, :monitor, monitor_id)
  pairing.pair(source, monitor)
}

fn find_side(edit tx: Tx, technician: Technician, kind: Kind, id: Int) -> Side {
  _ = tx.find<Device>(devices.all(technician).where("kind = {kind}"), id)
    else fail error.not_found("there's no such {kind}")
  found = tx.find<Registered>(registered(technician), id) else fail error.conflict(
    "the {kind} hasn't registered its capabilities",
    code: "not_registered",
  )
  found.side()
}

data Registered is Row {
  id: Int,
  name: Text,
  modes: json.AsText<List<Mode>>,
  accepts_reduced_blanking: Bool,
  max_pixel_clock_khz: Kilohertz,
}

fn registered(technician: Technician) -> sql.Rows<Registered> {
  """
    select id, name, modes, accepts_reduced_blanking, max_pixel_clock_khz
    from {access.devices(technician)} join {access.capability_sets(technician)} on device_id = id
    """
}

fn Registered.side(self) -> Side {
  Side {
    label: Label { id: @id, name: @name },
    capabilities: Capabilities {
      modes: Set.of(@modes.value),
      accepts_reduced_blanking: @accepts_reduced_blanking,
      max_pixel_clock_khz: @max_pixel_clock_khz,
    },
  }
}
