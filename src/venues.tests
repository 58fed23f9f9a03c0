// The venues that scenes start from. No two have a device of the same name, so an id's name says
// which device it is, and this file says what it has registered.
import server/scenarios { TestClient }
import ./main { TestDevice, register }

pub data Venue { installer: TestClient, devices: List<TestDevice> = [] }

pub fn Venue.device(self, id: Int) -> TestDevice { @devices[id - 1] }

// Enrolls a device and issues its key. The server has to give it this id.
pub fn Venue.add(edit self, id: Int, name: Str, kind: Str) -> TestDevice {
  device = main.add_device(@installer, name, kind)
  expect device.id == id
  @devices.push(device)
  device
}

// ## The lecture hall
// The smallest, for a scene that only needs a source and two monitors that differ.

pub const stage_id = 1
pub const wall_id = 2
pub const lectern_id = 3

pub fn lecture_hall(installer_name: Str = "installer") -> Venue {
  var venue = Venue { installer: main.log_in(installer_name) }
  modes: [Str] = ["3840x2160@60", "1920x1080@60", "1280x720@60"]
  _ = register(venue.add(stage_id, "Stage", "source"), modes, 600_000, true)
  _ = register(venue.add(wall_id, "Wall", "monitor"), ["3840x2160@60", "1920x1080@60"], 600_000)
  _ = register(venue.add(lectern_id, "Lectern", "monitor"), ["1280x720@60"], 110_000)
  venue
}

// ## The hotel
// For searches and lists. Bar has no mode in common with either source, and Spare hasn't
// registered.

pub const player_id = 1
pub const laptop_id = 2
pub const terrace_id = 3
pub const foyer_id = 4
pub const bar_id = 5
pub const spare_id = 6

pub fn hotel() -> Venue {
  var venue = Venue { installer: main.log_in("installer") }
  hd: [Str] = ["1280x720@120", "1920x1080@60"]
  uhd: [Str] = ["1920x1080@60", "3840x2160@30", "3840x2160@60"]
  _ = register(venue.add(player_id, "Player", "source"), uhd, 600_000, true)
  _ = register(venue.add(laptop_id, "Laptop", "source"), hd, 165_000)
  _ = register(venue.add(terrace_id, "Terrace", "monitor"), uhd, 600_000)
  _ = register(venue.add(foyer_id, "Foyer", "monitor"), uhd, 340_000, true)
  _ = register(venue.add(bar_id, "Bar", "monitor"), ["1920x1080@59.94"], 165_000)
  _ = venue.add(spare_id, "Spare", "monitor")
  venue
}

// ## The theatre
// For feeds. Each monitor has a different best mode, and each that's added to a feed lowers its
// mode.

pub const mixer_id = 1
pub const backdrop_id = 2
pub const projector_id = 3
pub const prompter_id = 4

pub const backdrop_modes: [Str] = ["3840x2160@60", "3840x2160@30", "1920x1080@60", "1280x720@60"]
const projector_modes: [Str] = ["1920x1200@60", "1920x1080@60", "1280x800@60", "1280x720@60"]
const prompter_modes: [Str] = ["1280x800@60", "1280x720@60"]

const mixer_modes: [Str] = [
  "3840x2160@60", "3840x2160@30", "1920x1200@60", "1920x1080@60", "1280x800@60", "1280x720@60",
]

pub fn theatre() -> Venue {
  var venue = Venue { installer: main.log_in("installer") }
  _ = register(venue.add(mixer_id, "Mixer", "source"), mixer_modes, 600_000, true)
  _ = register(venue.add(backdrop_id, "Backdrop", "monitor"), backdrop_modes, 600_000)
  _ = register(venue.add(projector_id, "Projector", "monitor"), projector_modes, 165_000, true)
  _ = register(venue.add(prompter_id, "Prompter", "monitor"), prompter_modes, 110_000, true)
  venue
}
