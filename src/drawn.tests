// Draws venues and filters, and keeps a plain copy of each, for the routes to be compared with.
import random { Rng }
import time
import server/scenarios { Reply, TestClient, wait }
import ./main
import ./timing { Blanking, Mode, mode }

pub data GivenClock { mode: Mode, blanking: Blanking, khz: Int }

// A mode may be repeated, and so may its clocks.
pub data Offer {
  modes: List<Mode>,
  clocks: List<GivenClock>,
  accepts_reduced: Bool,
  ceiling: Int,
  registered_at: Moment,
}

pub data Device { id: Int, name: Text, kind: Text, offer: Offer? = none }

pub fn pick<T: Copy>(edit rng: Rng, choices: [T]) -> T { copy choices[rng.below(choices.size)] }

// There are few, so that sets overlap. Some tie on area, and the smallest is slower with standard
// blanking.
pub const modes: List<Mode> = [
  mode(320, 240, 60),
  mode(1200, 1600, 60),
  mode(1600, 1200, 60),
  mode(1600, 1200, 75),
  mode(1920, 1080, 24),
  mode(1920, 1080, 59.94),
  mode(1920, 1080, 60),
  mode(3840, 2160, 30),
]

const names: [Str] = ["Bar", "bar", "Écran", "100%", "a_b", "axb", `O'Neil "2"`, `a\b`, "Zoo"]

pub fn written(given: Mode) -> Text { "{given.width}x{given.height}@{given.refresh_hz}" }

// There are few for each mode, on both sides of the calculated one, so that they meet the ceilings.
fn clock_near(edit rng: Rng, near: Mode, blanking: Blanking) -> Int {
  near.pixel_clock_khz(blanking) + pick(edit rng, [-1_000, 0, 0, 1_000])
}

// It just allows some mode, or just doesn't.
pub fn tight_ceiling(edit rng: Rng) -> Int {
  clock_near(edit rng, pick(edit rng, modes), pick(edit rng, Blanking.all)) - rng.below(2)
}

fn register(edit rng: Rng, installer: TestClient, device: main.TestDevice) -> Offer {
  offered = List.filled_by(pick(edit rng, [0, 1, 3, 6, 12, 12]), _ => pick(edit rng, modes))
  accepts_reduced = rng.chance(0.6)

  ceiling = tight_ceiling(edit rng)
  share_given = pick(edit rng, [0.0, 0.0, 0.3, 0.8])
  var texts = List<Text>(), clocks = List<GivenClock>()
  for listed in offered {
    var text = written(listed)
    for blanking in Blanking.all {
      if not rng.chance(share_given) { continue }
      khz = clock_near(edit rng, listed, blanking)
      clocks.push(GivenClock { mode: listed, blanking, khz })
      text.add(" {blanking.name}={khz}")
    }

    texts.push(text)
  }

  expect main.register(device, texts.map(text => text[..]), ceiling, accepts_reduced).status()
    == 204

  shown = installer.get("/devices/{device.id}").text_at("registered_at")
  registered_at = time.parse(shown) else panic("registered_at isn't a time")
  Offer { modes: offered, clocks, accepts_reduced, ceiling, registered_at }
}

// Sets one up through the routes, and returns its devices in order of id. Some never register, some
// register twice, and some are removed.
pub fn venue(edit rng: Rng, installer: TestClient, min_size: Int = 1) -> List<Device> {
  var devices = List<Device>()
  for i in 0..rng.between(min_size, 14) {
    (name, kind) = ("{pick(edit rng, names)} {i}", pick(edit rng, ["source", "monitor"]))
    added = main.add_device(installer, name, kind)
    var device = Device { id: added.id, name, kind }
    for _ in 0..pick(edit rng, [0, 1, 1, 1, 1, 2]) {
      device.offer = register(edit rng, installer, added)
    }

    if i > 0 and rng.chance(0.1) {
      expect installer.delete("/devices/{device.id}").status() == 204
    } else {
      devices.push(device)
    }
  }

  devices
}

// ## Filters

pub table Field | path: Str                  | is_of_modes: Bool {
  id            | "id"                       | false
  device_name   | "name"                     | false
  kind          | "kind"                     | false
  reduced       | "accepts_reduced_blanking" | false
  ceiling       | "max_pixel_clock_khz"      | false
  registered_at | "registered_at"            | false
  width         | "modes.width"              | true
  height        | "modes.height"             | true
  refresh       | "modes.refresh_hz"         | true
}

// Values of one field compare as their keys do.
pub data Value { key: (Int, Text), written: Text }

fn number(n: Int) -> Value { Value { key: (n, ""), written: "{n}" } }

fn quoted(text: Str) -> Text { `"` + text.replace(`\`, `\\`).replace(`"`, `\"`) + `"` }

fn words(text: Str) -> Value { Value { key: (0, text), written: quoted(text) } }

// A null has no values, and a field of the modes has one for each mode.
pub fn Device.values(self, field: Field) -> List<Value> {
  if field == :id { return [number(@id)] }
  if field == :device_name { return [words(@name)] }
  if field == :kind { return [words(@kind)] }

  offer = @offer else return []
  match field {
    :reduced => [
      Value {
        key: (if offer.accepts_reduced { 1 } else { 0 }, ""),
        written: "{offer.accepts_reduced}",
      },
    ]
    :ceiling => [number(offer.ceiling)]
    :registered_at => [
      Value { key: (offer.registered_at.micros(), ""), written: "{offer.registered_at}" },
    ]
    :width => offer.modes.map(given => number(given.width))
    :height => offer.modes.map(given => number(given.height))
    else => offer.modes.map(given => Value {
      key: (given.refresh_hz.units, ""),
      written: "{given.refresh_hz}",
    })
  }
}

// A filter's text, with the ids of the devices that should pass it.
pub data Filter { text: Text, ids: Set<Int> }

fn passed_by(text: Str, devices: [Device], passes: fn(Device) -> Bool) -> Filter {
  Filter { text, ids: Set.of(devices.filter(passes).map(device => device.id)) }
}

pub fn no_filter(devices: [Device]) -> Filter { passed_by("", devices, _ => true) }

pub fn filter(edit rng: Rng, devices: [Device], depth: Int = 2) -> Filter {
  if depth == 0 or rng.chance(0.4) { return condition(edit rng, devices) }

  (a, b) = (filter(edit rng, devices, depth - 1), filter(edit rng, devices, depth - 1))
  match rng.below(3) {
    0 => passed_by("not ({a.text})", devices, device => not a.ids.has(device.id))
    1 => Filter { text: "({a.text}) and ({b.text})", ids: a.ids.intersection(b.ids) }
    else => Filter { text: "({a.text}) or ({b.text})", ids: a.ids.union(b.ids) }
  }
}

fn condition(edit rng: Rng, devices: [Device]) -> Filter {
  match rng.below(10) {
    0 => {
      part = pick(edit rng, ["BAR", "%", "a_b", "'", `"`, `\`, "cran", " 1"])
      passed_by("name contains {quoted(part)}", devices, device => {
        device.name.lower_ascii().contains(part.lower_ascii())
      })
    }
    1 => {
      least = pick(edit rng, modes)
      passed_by(
        "modes.any(width >= {least.width} and refresh_hz >= {least.refresh_hz})",
        devices,
        device => {
          device.offer is some(offer)
            and offer.modes.any(
              given => given.width >= least.width and given.refresh_hz >= least.refresh_hz
            )
        },
      )
    }
    2 => passed_by("registered_at = null", devices, device => device.offer is none)
    else => comparison(edit rng, devices)
  }
}

// Compares a field with a value that some device has, so that there are ties.
fn comparison(edit rng: Rng, devices: [Device]) -> Filter {
  field = pick(edit rng, Field.all)
  known = devices.flat_map(device => device.values(field))
  if known.is_empty() { return passed_by("false", devices, _ => false) }

  (a, b) = (pick(edit rng, known), pick(edit rng, known))
  operator = pick(edit rng, ["=", "!=", "<", "<=", ">", ">=", "in"])
  operand = if operator == "in" { "({a.written}, {b.written})" } else { a.written }
  passed_by("{field.path} {operator} {operand}", devices, device => {
    keys = device.values(field).map(value => value.key)

    // A null differs from everything, but a test of the modes needs a mode that passes it.
    if operator == "!=" and not field.is_of_modes { return not keys.has(a.key) }
    keys.any(key => match operator {
      "=" => key == a.key
      "!=" => key != a.key
      "<" => key < a.key
      "<=" => key <= a.key
      ">" => key > a.key
      ">=" => key >= a.key
      else => key == a.key or key == b.key
    })
  })
}

// Returns a query that has a filter, a saved search, both or neither, with the ids that should
// pass. `prefix` goes before each parameter's name.
pub fn narrowing(
  edit rng: Rng,
  technician: TestClient,
  devices: [Device],
  prefix: Str = "",
) -> Filter {
  var query = no_filter(devices)
  if rng.chance(0.5) {
    given = filter(edit rng, devices)
    query = Filter { text: "&{prefix}filter={given.text.percent_encode()}", ids: given.ids }
  }

  if rng.chance(0.25) {
    saved = filter(edit rng, devices)
    expect main.save_search(technician, "{prefix}drawn", saved.text).status() == 204
    query.text.add("&{prefix}search={prefix}drawn")
    query.ids = query.ids.intersection(saved.ids)
  }

  query
}
