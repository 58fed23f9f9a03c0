import concurrency_check
import random { Rng }
import sim
import tasks
import server/scenarios { Reply, TestClient, anonymous, kill, start }
import server/test_db
import ./main { TestDevice, add_device, capabilities, log_in, register, with_server }
import ./venues { lectern_id, stage_id }

with scenarios

test "registering again replaces the whole set, which outlasts a restart" {
  with_server(() => {
    installer = log_in("installer")
    stage = add_device(installer, "Stage", "source")
    expect installer.get("/devices/1").body == `{"id":1,"name":"Stage","kind":"source"}`
    expect register(stage, ["3840x2160@30", "1920x1080@60"], 300_000, true).status() == 204
    expect register(stage, ["1280x720@59.94", "1280x720@59.940"], 165_000).status() == 204

    kill()
    start([])
    shown = installer.get("/devices/1")
    expect shown.json_at("modes") == `[{"width":1280,"height":720,"refresh_hz":59.940}]`
    expect shown.int_at("max_pixel_clock_khz") == 165_000
    expect shown.json_at("accepts_reduced_blanking") == "false"
    expect installer.get("/devices/2").status() == 404
  })
}

test "a key replaces its own set, and nobody else can" {
  with_server(() => {
    installer = log_in("installer")
    (stage, foyer) =
      (add_device(installer, "Stage", "source"), add_device(installer, "Foyer", "monitor"))
    _ = register(foyer, ["1920x1080@60"], 165_000)
    before = installer.get("/devices/{foyer.id}").body

    body = capabilities(["640x480@60"], 25_000)
    expect stage.client.put("/capabilities?id={foyer.id}&device_id={foyer.id}", body).status()
      == 204
    expect stage.client.put("/capabilities", `{"device_id":2,` + body[1..]).status() == 400
    for person in [installer, main.add_technician(installer, "ann"), anonymous()] {
      expect person.put("/capabilities", body).status() == 401
    }

    expect installer.get("/devices/{foyer.id}").body == before
    expect installer.get("/devices/{stage.id}").int_at("max_pixel_clock_khz") == 25_000
  })
}

test "a key is refused by every other route, and changes nothing there" {
  with_server(() => {
    installer = venues.hotel().installer
    ann = main.add_technician(installer, "ann")
    ann_id = installer.get("/technicians").text_at("items.0.id")
    extra = add_device(installer, "Extra", "source")
    before = test_db.rows("select * from capability_set order by device_id")
    open_to_devices: [Str] = ["PUT /capabilities", "POST /login", "GET /healthz"]
    routes = scenarios.served_routes()
      .filter(((method, pattern)) => not open_to_devices.has("{method} {pattern}"))
    expect routes.size >= 21
    for (method, pattern) in routes {
      for path in scenarios.fill_in_path(pattern, ["1", "3", ann_id]) {
        expect extra.client.call(method, path, "").status() == 401
      }
    }

    expect test_db.rows("select * from capability_set order by device_id") == before
    expect ann.get("/searches").status() == 200 and register(extra, [], 1).status() == 204
  })
}

// Boxes of one model may well send the same idempotency key, with the same set.
test "one device's idempotency key doesn't answer for another's, or undo a later set" {
  with_server(() => {
    installer = log_in("installer")
    devices = [add_device(installer, "Stage", "source"), add_device(installer, "Spare", "source")]
    body = capabilities(["640x480@60"], 25_000)
    for device in devices {
      booting = device.client.with_header("idempotency-key", "first-boot")
      expect booting.put("/capabilities", body).status() == 204
      expect installer.get("/devices/{device.id}").int_at("max_pixel_clock_khz") == 25_000

      expect register(device, [], 1).status() == 204
      expect booting.put("/capabilities", body).status() == 204
      expect installer.get("/devices/{device.id}").int_at("max_pixel_clock_khz") == 1
    }
  })
}

fn register_under(device: main.TestDevice, key: Str, body: Str) -> Reply {
  device.client.with_header("idempotency-key", key).put("/capabilities", body)
}

fn was_stored(reply: Reply) -> Bool {
  expect reply.status() == 204
  not reply.contains("x-already-done")
}

test "going back to an earlier set takes a new idempotency key, or none, or a day" {
  with_server(() => {
    venue = venues.lecture_hall()
    (installer, lectern) = (venue.installer, venue.device(lectern_id))
    first = capabilities(["1280x720@60"], 110_000)
    second = capabilities(["1920x1080@60"], 165_000)
    (by_first, by_second) = ("1280x720@60 standard 74250", "1920x1080@60 standard 148500")
    expect was_stored(register_under(lectern, "one", first))
    expect was_stored(register_under(lectern, "two", second))

    repeat = register_under(lectern, "one", first)
    expect repeat.status() == 204 and repeat.header("x-already-done") == "1"
    expect register_under(lectern, "two", first).text_at("code") == "key_reused"
    expect main.pairing_summary(installer, stage_id, lectern_id) == by_second

    expect was_stored(register_under(lectern, "three", first))
    expect main.pairing_summary(installer, stage_id, lectern_id) == by_first
    expect was_stored(lectern.client.put("/capabilities", second))
    expect main.pairing_summary(installer, stage_id, lectern_id) == by_second

    // The day counts from a key's first use.
    scenarios.move_clock(23h + 59m)
    expect not was_stored(register_under(lectern, "one", first))
    expect main.pairing_summary(installer, stage_id, lectern_id) == by_second
    scenarios.move_clock(2m)
    expect was_stored(register_under(lectern, "one", first))
    expect main.pairing_summary(installer, stage_id, lectern_id) == by_first
  })
}

test "a set that's refused leaves the last one" {
  with_server(() => {
    installer = log_in("installer")
    stage = add_device(installer, "Stage", "source")
    many = List.filled_by(257, i => "{i + 1}x65535@1000")
    expect register(stage, many[..256].map(mode => mode[..]), Int.max_value()).status() == 204
    expect register(stage, many.map(mode => mode[..]), 1).status() == 400
    for mode in ["0x480@60", "640x65536@60", "640x480@0", "640x480@1000.001", "640x480@59.9401"] {
      expect register(stage, [mode], 1).status() == 400
    }

    expect register(stage, ["640x480@60"], 0).status() == 400
    expect stage.client.put("/capabilities", `{"modes":[],"max_pixel_clock_khz":1}`).status() == 400
    expect installer.get("/devices/1").int_at("modes.size") == 256
  })
}

test "a given clock is a whole number that carries the visible pixels, or the set is refused" {
  (word, name) = each(("standard", "pixel_clock_khz"), ("reduced", "reduced_pixel_clock_khz"))
  with_server(() => {
    installer = log_in("installer")
    stage = add_device(installer, "Stage", "source")
    _ = register(stage, ["1280x720@60 standard=74250"], 165_000)
    before = installer.get("/devices/1").body
    for clock in ["124291", "148351.5", "0", "-1", `"148352"`, "9223372036854775808"] {
      refused = register(stage, ["1920x1080@59.94 {word}={clock}"], 100_000)
      expect refused.status() == 400 and refused.text_at("field") == "modes[0].{name}"
    }

    // The field's number is its place as it was sent, with repeats.
    repeated = ["148352", "null", "124291"].map(clock => "1920x1080@59.94 {word}={clock}")
    expect register(stage, repeated.map(mode => mode[..]), 100_000).text_at("field")
      == "modes[2].{name}"
    expect installer.get("/devices/1").body == before

    // Both are above the device's own ceiling.
    for clock in [124_292, Int.max_value()] {
      expect register(stage, ["1920x1080@59.94 {word}={clock}"], 100_000).status() == 204
      expect installer.get("/devices/1").int_at("modes.0.{name}") == clock
    }

    expect register(stage, ["1920x1080@59.94 {word}=null"], 100_000).status() == 204
    expect installer.get("/devices/1").json_at("modes")
      == `[{"width":1920,"height":1080,"refresh_hz":59.940}]`
  })
}

test "a repeated mode is shown once, with each blanking's highest clock" {
  with_server(() => {
    installer = log_in("installer")
    foyer = add_device(installer, "Foyer", "monitor")
    wide: [Str] = [
      "2560x1080@60 standard=198000",
      "2560x1080@60",
      "2560x1080@60 standard=185580 reduced=181250",
    ]
    for (a, b, c) in [(0, 1, 2), (0, 2, 1), (1, 0, 2), (1, 2, 0), (2, 0, 1), (2, 1, 0)] {
      expect register(foyer, [wide[a], wide[b], "1920x1080@60", wide[c]], 200_000).status() == 204
      expect installer.get("/devices/1").json_at("modes")
        == `[{"width":2560,"height":1080,"refresh_hz":60.000,`
          + `"pixel_clock_khz":198000,"reduced_pixel_clock_khz":181250},`
          + `{"width":1920,"height":1080,"refresh_hz":60.000}]`
    }
  })
}

// Each seed runs the tasks in another order.
test "while devices register at once, nobody sees a mix of two sets" (_seed: sim.Seed) {
  with_server(() => {
    installer = log_in("installer")
    devices = [add_device(installer, "Stage", "source"), add_device(installer, "Foyer", "monitor")]
    for device in devices { _ = register(device, ["1x1@60"], 1) }
    simulate(only: [], () => {
      _ = tasks.map_index(6, i => {
        device = devices[i % 2]
        expect register(device, ["{i + 2}x1@60"], i + 2).status() == 204
        shown = installer.get("/devices/{device.id}")
        expect shown.int_at("modes.size") == 1
        expect shown.int_at("modes.0.width") == shown.int_at("max_pixel_clock_khz")
        expect shown.int_at("modes.0.width") % 2 == i % 2
        0
      })
    })
  })
}

// ## Races

// Each field of a set shows its version, so a mix of two sets is like no set at all. No mode fits
// its ceiling, so a pairing names both sides' versions.
fn versioned(version: Int) -> Text {
  capabilities(["{version}x1000@1000 standard={version}500"], version, version % 2 == 0)
}

fn version_shown(shown: Reply) -> Int {
  version = shown.int_at("max_pixel_clock_khz")
  expect shown.json_at("modes")
    == `[{"width":`
      + "{version}"
      + `,"height":1000,"refresh_hz":1000.000,"pixel_clock_khz":`
      + "{version}500}]"
  expect shown.json_at("accepts_reduced_blanking") == "{version % 2 == 0}"
  version
}

// Device 0 is a source, and device 1 is a monitor.
type Step = register(Int, Int) | revoke(Int) | remove(Int) | show(Int) | ask | list

// A reply's status, and the versions that it shows.
data Seen { status: Int, versions: List<Int> = [] }

fn versions_in(reply: Reply, pairing_at: Str) -> List<Int> {
  ["source", "monitor"].map(side => reply.int_at("{pairing_at}result.{side}_max_pixel_clock_khz"))
}

fn send(step: Step, installer: TestClient, devices: [TestDevice]) -> Seen {
  reply = match step {
    :register(at, version) => devices[at].client.put("/capabilities", versioned(version))
    :revoke(at) => installer.delete("/devices/{devices[at].id}/key")
    :remove(at) => installer.delete("/devices/{devices[at].id}")
    :show(at) => installer.get("/devices/{devices[at].id}")
    :ask => installer.get("/pairings/{devices[0].id}/{devices[1].id}")
    :list => installer.get("/pairings")
  }

  if reply.status() != 200 { return Seen { status: reply.status() } }
  versions: List<Int> = match step {
    :show(_) => [version_shown(reply)]
    :list => if reply.int_at("items.size") == 0 { [] } else { versions_in(reply, "items.0.") }
    else => versions_in(reply, "")
  }

  Seen { status: 200, versions }
}

// The venue, if requests were handled one at a time. A device that's removed has no version.
data OneAtATime { versions: [Int?; 2] = [some(1), some(2)], has_key: [Bool; 2] = [true, true] }

fn OneAtATime.handle(edit self, step: Step) -> Seen {
  match step {
    :register(at, version) => {
      if not @has_key[at] { return Seen { status: 401 } }
      @versions[at] = version
      Seen { status: 204 }
    }
    :revoke(at) | :remove(at) => {
      if @versions[at] is none { return Seen { status: 404 } }
      @has_key[at] = false
      if step is :remove(_) { @versions[at] = none }
      Seen { status: 204 }
    }
    :show(at) => Seen { status: 200, versions: [@versions[at] else return Seen { status: 404 }] }
    :ask | :list => {
      [some(source), some(monitor)] = @versions
        else return Seen { status: if step is :ask { 404 } else { 200 } }

      Seen { status: 200, versions: [source, monitor] }
    }
  }
}

// Two callers register, one reads, and the last may end a key.
fn draw_callers(edit rng: Rng) -> List<List<Step>> {
  var callers = List.filled(4, List<Step>())
  for i in 0..6 { callers[i % 2].push(:register(rng.below(2), i + 3)) }
  reads: [Step] = [:show(0), :show(1), :ask, :list]
  for _ in 0..6 { callers[2].push(reads[rng.below(reads.size)]) }
  endings: [Step] = [:revoke(0), :remove(1), :ask]
  callers[3] = [:show(rng.below(2)), :show(rng.below(2)), endings[rng.below(endings.size)]]
  callers
}

test "requests that overlap act as if they came one at a time" (seed: sim.Seed) {
  set_time_limit(2m)
  var rng = random.new(seed)
  callers = draw_callers(edit rng)
  with_server(() => {
    installer = log_in("installer")
    devices = [add_device(installer, "Stage", "source"), add_device(installer, "Foyer", "monitor")]
    for at in 0..2 {
      expect send(:register(at, at + 1), installer, devices).status == 204
    }

    pace = concurrency_check.Timing { gaps: [0s, 1ms, 2ms] }
    var calls = simulate(only: [], () => tasks.map_index(callers.size, i => {
      callers[i].map(
        step => concurrency_check.call(step, pace, sent => send(sent, installer, devices))
      )
    }))

    // Only these last reads would show a registration that was lost.
    last: [Step] = [:show(0), :show(1)]
    calls.push(
      last.map(step => concurrency_check.call(step, pace, sent => send(sent, installer, devices)))
    )
    history = concurrency_check.merge(calls)
    expect history.all(call => call.result is not none)
    expect concurrency_check.find_violation(OneAtATime {}, history, (venue, call) => {
      call.result == venue.handle(call.request)
    }) is none
  })
}

test "whatever fails, a device has all of its old set or all of its new one" {
  set_time_limit(2m)
  with_server(() => {
    installer = log_in("installer")
    stage = add_device(installer, "Stage", "source")
    expect stage.client.put("/capabilities", versioned(1)).status() == 204

    reply = simulate(() => stage.client.put("/capabilities", versioned(2)))
    version = version_shown(installer.get("/devices/{stage.id}"))
    expect version == 2 or (version == 1 and reply.end is not :status(204))

    expect stage.client.put("/capabilities", versioned(3)).status() == 204
    expect version_shown(installer.get("/devices/{stage.id}")) == 3
  })
}
