// Reads the capability sets that devices have registered.
import json
import sql { Row }
import ./access { Technician }
import ./negotiation { Capabilities, Kilohertz }
import ./offers { Entry, Offers }
import ./pairing { Label, Side }

pub data Registered is Row {
  id: Int,
  name: Text,
  // Decoding thousands of these would hold up other requests, so `capabilities` does it later.
  modes: Text,
  accepts_reduced_blanking: Bool,
  max_pixel_clock_khz: Kilohertz,
}

pub fn registered(technician: Technician) -> sql.Rows<Registered> {
  """
    select id, name, modes, accepts_reduced_blanking, max_pixel_clock_khz
    from {access.devices(technician)} join {access.capability_sets(technician)} on device_id = id
    """
}

pub fn Registered.capabilities(self) -> Capabilities {
  entries = json.try_decode<List<Entry>>(@modes) else panic("registration only saves valid modes")
  Capabilities {
    offers: Offers(entries) catch _ { panic("registration only saves valid clocks") },
    accepts_reduced_blanking: @accepts_reduced_blanking,
    max_pixel_clock_khz: @max_pixel_clock_khz,
  }
}

pub fn Registered.side(self) -> Side {
  Side { label: Label { id: @id, name: @name }, capabilities: @capabilities() }
}
