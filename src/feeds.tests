import json
import random { Rng }
import sim
import sql
import server/scenarios { Reply, TestClient, kill, start }
import ./drawn { Device }
import ./main { TestDevice, add_device, feed_body, register, summary, with_server }
import ./pairings { Choice }
import ./timing { Blanking }
import ./venues { backdrop_id, mixer_id, projector_id, prompter_id, stage_id, wall_id }

with scenarios

// A feed from Mixer, with no ceilings of its own.
pub fn plain_feed(name: Str, monitor_ids: [Int]) -> Text {
  feed_body(name, mixer_id, monitor_ids.map(id => (id, none)))
}

// The reply has to be the feed as it's then shown.
pub fn add_feed(installer: TestClient, body: Str) -> Reply {
  added = installer.post("/feeds", body)
  expect added.status() == 201
  expect installer.get("/feeds/{added.int_at("id")}").body == added.body
  added
}

fn each_alone(shown: Reply) -> List<Text> {
  List.filled_by(shown.int_at("monitors.size"), i => summary(shown, "monitors.{i}.alone"))
}

// ## A feed's mode

test "a feed has the best mode that its monitors share, and outlasts a restart" {
  with_server(() => {
    installer = venues.theatre().installer
    hall = add_feed(installer, plain_feed("Hall", [backdrop_id, projector_id]))
    expect summary(hall) == "1920x1080@60 standard 148500"
    expect each_alone(hall) == ["3840x2160@60 standard 594000", "1920x1200@60 reduced 154000"]

    kill()
    start([])
    expect installer.get("/feeds/1").body == hall.body
    expect installer.get("/feeds/2").status() == 404
  })
}

test "a feed to one monitor is their pairing, until a cable or the splitter holds it back" {
  with_server(() => {
    installer = venues.theatre().installer
    pairing = installer.get("/pairings/{mixer_id}/{backdrop_id}")
    expect add_feed(installer, plain_feed("Hall", [backdrop_id])).json_at("result")
      == pairing.json_at("result")

    cases: [(Int, Str)] = [
      (297_000, "3840x2160@30 standard 297000"),
      (296_999, "1920x1080@60 standard 148500"),
    ]
    for (khz, expected) in cases {
      by_cable = feed_body("Cable {khz}", mixer_id, [(backdrop_id, khz)])
      by_splitter = feed_body("Splitter {khz}", mixer_id, [(backdrop_id, none)], khz)
      for body in [by_cable, by_splitter] {
        shown = add_feed(installer, body)
        expect summary(shown) == expected and each_alone(shown) == [expected]
      }
    }

    expect installer.get("/pairings/{mixer_id}/{backdrop_id}").body == pairing.body
    expect summary(pairing) == "3840x2160@60 standard 594000"
  })
}

test "a feed falls back to standard blanking if its cable only carries that" {
  with_server(() => {
    venue = venues.lecture_hall()
    installer = venue.installer
    for device in [venue.device(stage_id), venue.device(wall_id)] {
      _ = register(device, ["320x240@60"], 600_000, true)
    }

    for (khz, expected) in [
      (7_250, "320x240@60 reduced 7250"),
      (7_249, "320x240@60 standard 6000"),
    ] {
      body = feed_body("Cable {khz}", stage_id, [(wall_id, khz)])
      expect summary(add_feed(installer, body)) == expected
    }
  })
}

test "a feed with no mode says why, and names the lowest ceiling at each end" {
  with_server(() => {
    venue = venues.theatre()
    installer = venue.installer
    body = feed_body("Hall", mixer_id, [(backdrop_id, 74_249), (projector_id, none)], 300_000)
    hall = add_feed(installer, body)
    expect summary(hall) == "over_ceiling 300000 74249"
    expect each_alone(hall) == ["over_ceiling 300000 74249", "1920x1200@60 reduced 154000"]
    expect hall.json_at("max_pixel_clock_khz") == "300000"
    expect hall.json_at("monitors.0.max_pixel_clock_khz") == "74249"
    expect hall.json_at("monitors.1.max_pixel_clock_khz") == "null"

    expect summary(add_feed(installer, plain_feed("Side", [backdrop_id, prompter_id])))
      == "1280x720@60 standard 74250"
    _ = register(venue.device(prompter_id), ["1280x800@60"], 110_000, true)
    expect summary(installer.get("/feeds/2")) == "nothing_in_common 600000 110000"
  })
}

test "one monitor's given clock doesn't stand in for another's calculated one" {
  with_server(() => {
    installer = main.log_in("installer")
    source = add_device(installer, "Source", "source")
    (first, second) = (add_device(installer, "A", "monitor"), add_device(installer, "B", "monitor"))
    for device in [source, second] {
      _ = register(device, ["2560x1080@60", "1920x1080@60"], 340_000)
    }

    _ = register(first, ["2560x1080@60 standard=198000", "1920x1080@60"], 200_000)
    shown = add_feed(installer, feed_body("Bar", source.id, [(first.id, none), (second.id, none)]))
    expect summary(shown) == "1920x1080@60 standard 148500"
    expect each_alone(shown) == ["2560x1080@60 standard 198000", "2560x1080@60 standard 230000"]

    _ = register(second, ["2560x1080@60 standard=185580", "1920x1080@60"], 340_000)
    expect summary(installer.get("/feeds/1")) == "2560x1080@60 standard 198000"
  })
}

test "a feed can be planned before its devices have registered" {
  with_server(() => {
    installer = venues.theatre().installer
    foyer = add_device(installer, "Foyer", "monitor")
    shown = add_feed(installer, plain_feed("Hall", [foyer.id, backdrop_id]))
    waiting = `{"outcome":"not_registered","device_ids":[5]}`
    expect shown.json_at("result") == waiting
    expect each_alone(shown) == [waiting, "3840x2160@60 standard 594000"]

    _ = register(foyer, venues.backdrop_modes, 600_000)
    expect summary(installer.get("/feeds/1")) == "3840x2160@60 standard 594000"
  })
}

// ## Listing

fn listed_ids(client: TestClient, below: Str, limit: Int) -> List<Int> {
  main.all_items(client, "/feeds?below={below}", limit)
    .map(item => json.parse(item).at("id").int() catch _ { panic("a feed has no id") })
}

test "the feeds below a target are listed once each, whatever the page size" {
  with_server(() => {
    installer = venues.theatre().installer
    ann = main.add_technician(installer, "ann")
    expect ann.get("/feeds").body == `{"items":[]}`

    spare_id = main.enroll(installer, "Spare", "monitor").int_at("id")
    outputs: [List<Int>] = [[backdrop_id], [backdrop_id, projector_id], [prompter_id], [spare_id]]
    bodies = List.filled_by(4, i => add_feed(installer, plain_feed("Feed {i}", outputs[i])).body)
    cases: [(Str, List<Int>)] = [
      ("", [1, 2, 3, 4]),
      ("3840x2160", [2, 3, 4]),
      ("1920x1080@60.001", [2, 3, 4]),
      ("1920x1080@60", [3, 4]),
      ("1x1", [4]),
    ]
    for (target, expected) in cases {
      for limit in [1, 2, 3, 100] { expect listed_ids(ann, target, limit) == expected }
    }

    expect main.all_items(ann, "/feeds?below=", 3) == bodies
    _ = add_feed(installer, feed_body("Too slow", mixer_id, [(backdrop_id, 1)]))
    expect listed_ids(ann, "1x1", 1) == [4, 5]
    for field in ["below", "after", "limit"] {
      expect ann.get("/feeds?{field}=4K").text_at("field") == field
    }
  })
}

// A request looks at 500 feeds. The few with no mode are on both sides of those edges, and the
// third request finds none.
const full_venue: [Sql] = [
  "insert into device (name, kind) values ('Mixer', 'source'), ('Backdrop', 'monitor')",
  """
    insert into capability_set
    select id, '[\{"width": 640, "height": 480, "refresh_hz": 60}]', false, 165000, now() from device
    """,
  """
    insert into feed (id, name, source_id, max_pixel_clock_khz)
    select n, n, 1, case when n in (1, 500, 501, 999, 2000) then 1 end from generate_series(1, 2000) n
    """,
  "insert into feed_monitor select id, 0, 2 from feed",
]

test "no feed is lost between the requests that a full venue needs" {
  main.run_scene(inserts: full_venue, () => {
    installer = main.log_in("installer")
    expect installer.get("/feeds?below=1x1&after=1000").body == `{"items":[],"next":"1500"}`
    for limit in [1, 2, 100] {
      expect listed_ids(installer, "1x1", limit) == [1, 500, 501, 999, 2_000]
    }

    first = installer.get("/feeds")
    expect first.int_at("items.size") == 100 and first.text_at("next") == "100"
    expect installer.get("/feeds?limit=101").status() == 400
  })
}

// ## Against a plain answer
// It follows what README.md says of a feed's mode, and shares only the calculated clock with the
// server.

data DrawnFeed { source: Device, splitter: Int?, outputs: List<(Device, Int?)> }

fn draw_feed(edit rng: Rng, sources: [Device], monitors: [Device]) -> DrawnFeed {
  source = drawn.pick(edit rng, sources)
  choices = favoring_shared_mode(edit rng, source, monitors)
  outputs = rng.sample(choices, min(choices.size, drawn.pick(edit rng, [1, 2, 2, 3, 3, 5])))
    .map(monitor => (monitor, draw_ceiling(edit rng)))
  DrawnFeed { source, splitter: draw_ceiling(edit rng), outputs }
}

// Monitors that are drawn freely seldom share a mode, so their clocks would seldom be compared.
fn favoring_shared_mode(edit rng: Rng, source: Device, monitors: [Device]) -> List<Device> {
  offer = source.offer else return monitors
  if offer.modes.is_empty() or rng.chance(0.2) { return monitors }
  mode = drawn.pick(edit rng, offer.modes)
  sharing = monitors.filter(monitor => monitor.offer is some(own) and own.modes.has(mode))
  if sharing.is_empty() { monitors } else { sharing }
}

fn draw_ceiling(edit rng: Rng) -> Int? {
  if rng.chance(0.3) { drawn.tight_ceiling(edit rng) } else { none }
}

data PlainResult { choice: Choice?, body: Text }

fn DrawnFeed.plain_result(self) -> PlainResult {
  named = [@source] + @outputs.map(output => output.0)
  waiting = named.filter(device => device.offer is none).map(device => device.id).sorted()
  if not waiting.is_empty() {
    body = json.object().put("outcome", "not_registered").put("device_ids", waiting).finish()
    return PlainResult { choice: none, body }
  }

  offers = named.filter_map(device => device.offer)
  (source, monitors) = (offers[0], offers[1..])
  before_split = [source.ceiling] + [@splitter].filter_map(khz => khz)
  after_split = monitors.map(offer => offer.ceiling) + @outputs.filter_map(output => output.1)
  common = drawn.modes.filter(mode => offers.all(offer => offer.modes.has(mode)))

  var usable = List<Choice>()
  for mode in common {
    for blanking in Blanking.all {
      if blanking == :reduced and offers.any(offer => not offer.accepts_reduced) { continue }
      clocks =
        monitors.map(monitor => pairings.plain_clock(source, monitor, mode, blanking)).sorted()
      clock = clocks[clocks.size - 1]
      if (before_split + after_split).all(ceiling => clock <= ceiling) {
        usable.push(Choice { mode, blanking, clock })
      }
    }
  }

  choice = pairings.best_of(usable)
  (source_khz, monitor_khz) = (before_split.sorted()[0], after_split.sorted()[0])
  PlainResult {
    choice,
    body: pairings.write_result(choice, common.size > 0, source_khz, monitor_khz),
  }
}

fn DrawnFeed.check_shown(self, shown: Reply) {
  expect shown.int_at("source_id") == @source.id
  expect shown.json_at("max_pixel_clock_khz") == json.encode(@splitter)
  expect shown.json_at("result") == @plain_result().body
  expect shown.int_at("monitors.size") == @outputs.size
  for i, output in @outputs {
    expect shown.int_at("monitors.{i}.monitor_id") == output.0.id
    expect shown.json_at("monitors.{i}.max_pixel_clock_khz") == json.encode(output.1)
    expect shown.json_at("monitors.{i}.alone")
      == DrawnFeed { ..self, outputs: [output] }.plain_result().body
  }
}

test "in a drawn venue, each feed and each list of them is the plain answer" (seed: sim.Seed) {
  set_time_limit(2m)
  with_server(() => {
    var rng = random.new(seed)
    installer = main.log_in("installer")
    venue = drawn.venue(edit rng, installer, min_size: 10)
    sources = venue.filter(device => device.kind == "source")
    monitors = venue.filter(device => device.kind == "monitor")
    if sources.is_empty() or monitors.is_empty() { return }

    // Later ones replace the first, so that rows aren't stored in order of id.
    var latest = Map<Int, PlainResult>()
    for i in 0..16 {
      planned = draw_feed(edit rng, sources, monitors)
      outputs = planned.outputs.map(((monitor, cable)) => (monitor.id, cable))
      body = feed_body("Feed {i}", planned.source.id, outputs, planned.splitter)
      id = i % 12 + 1
      reply = if i < 12 {
        installer.post("/feeds", body)
      } else {
        installer.put("/feeds/{id}", body)
      }

      expect reply.status() == if i < 12 { 201 } else { 204 }
      shown = installer.get("/feeds/{id}")
      planned.check_shown(shown)
      latest[id] = PlainResult { choice: planned.plain_result().choice, body: shown.body }
    }

    expect main.all_items(installer, "/feeds?below=", 5) == latest.map((_, plain) => plain.body)
    for _ in 0..3 {
      (target, counts_refresh) = (drawn.pick(edit rng, drawn.modes), rng.chance(0.7))
      below = if counts_refresh { drawn.written(target) } else { "{target.width}x{target.height}" }
      expected =
        latest.values().filter(plain => pairings.falls_short(plain.choice, target, counts_refresh))
      expect main.all_items(installer, "/feeds?below={below}", drawn.pick(edit rng, [2, 3, 100]))
        == expected.map(plain => plain.body)
    }
  })
}
