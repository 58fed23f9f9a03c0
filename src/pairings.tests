import json
import random
import sim
import server/scenarios { TestClient }
import ./drawn { Offer }
import ./main { TestDevice, add_device, log_in, pairing_summary, register, with_server }
import ./timing { Blanking, Mode }
import ./venues { foyer_id, player_id }

with scenarios

test "a pairing's mode follows each side's latest set" {
  with_server(() => {
    installer = log_in("installer")
    ann = main.add_technician(installer, "ann")
    (stage, foyer) =
      (add_device(installer, "Stage", "source"), add_device(installer, "Foyer", "monitor"))
    modes: [Str] = ["1920x1080@60", "3840x2160@30", "3840x2160@60"]
    _ = register(stage, modes, 600_000, true)
    _ = register(foyer, modes, 340_000)
    expect ann.get("/pairings/1/2").body
      == `{"source":{"id":1,"name":"Stage"},"monitor":{"id":2,"name":"Foyer"},"result":`
        + `{"outcome":"agreed","mode":{"width":3840,"height":2160,"refresh_hz":30.000},`
        + `"blanking":"standard","pixel_clock_khz":297000}}`

    _ = register(foyer, modes, 540_000, true)
    expect ann.get("/pairings/1/2").json_at("result")
      == `{"outcome":"agreed","mode":{"width":3840,"height":2160,"refresh_hz":60.000},`
        + `"blanking":"reduced","pixel_clock_khz":533250}`

    _ = register(stage, modes, 100_000, true)
    expect ann.get("/pairings/1/2").json_at("result")
      == `{"outcome":"no_mode","reason":"over_ceiling",`
        + `"source_max_pixel_clock_khz":100000,"monitor_max_pixel_clock_khz":540000}`

    _ = register(stage, ["1280x720@60"], 100_000)
    expect ann.get("/pairings/1/2").text_at("result.reason") == "nothing_in_common"
  })
}

test "a pairing is a source and then a monitor, which have both registered" {
  with_server(() => {
    installer = log_in("installer")
    (stage, foyer) =
      (add_device(installer, "Stage", "source"), add_device(installer, "Foyer", "monitor"))
    expect installer.get("/pairings/1/2").contains("the source hasn't registered")
    _ = register(stage, ["1920x1080@60"], 165_000)
    expect installer.get("/pairings/1/2").status() == 409
    expect installer.get("/pairings/1/2").contains("the monitor hasn't registered")

    _ = register(foyer, ["1920x1080@60"], 165_000)
    expect installer.get("/pairings/1/2").status() == 200
    expect stage.client.get("/pairings/1/2").status() == 401
    for ids in ["2/1", "1/1", "2/2", "1/3", "3/2"] {
      expect installer.get("/pairings/{ids}").status() == 404
    }
  })
}

// Returns the pairings on every page, each as "source>monitor".
fn listed_pairs(client: TestClient, query: Str) -> List<Text> {
  main.all_items(client, "/pairings?{query}").map(item => {
    shown = json.try_decode<Pairing>(item) else panic("an item isn't a pairing")
    "{shown.source.name}>{shown.monitor.name}"
  })
}

// Player gets 2160p60 on Terrace and 2160p30 on Foyer, Laptop gets 1080p60 on both, and Bar has no
// mode.
test "the pairings below a target are listed once each, whatever the page size" {
  with_server(() => {
    ann = main.add_technician(venues.hotel().installer, "ann")
    cases: [(Str, Str)] = [
      ("", "Player>Terrace Player>Foyer Player>Bar Laptop>Terrace Laptop>Foyer Laptop>Bar"),
      ("3840x2160@60", "Player>Foyer Player>Bar Laptop>Terrace Laptop>Foyer Laptop>Bar"),
      ("3840x2160", "Player>Bar Laptop>Terrace Laptop>Foyer Laptop>Bar"),
      ("1920x1080@60.001", "Player>Bar Laptop>Terrace Laptop>Foyer Laptop>Bar"),
      ("1920x1080@60", "Player>Bar Laptop>Bar"),
      ("1x1", "Player>Bar Laptop>Bar"),
    ]
    for (target, expected) in cases {
      for limit in [1, 2, 3, 1_000] {
        expect listed_pairs(ann, "below={target}&limit={limit}").join(" ") == expected
      }
    }

    expect ann.get("/pairings?below=3840x2160@60").json_at("items.0")
      == ann.get("/pairings/{player_id}/{foyer_id}").body
  })
}

test "each side of the list is narrowed by a filter or a saved search" {
  with_server(() => {
    ann = main.add_technician(venues.hotel().installer, "ann")
    _ = main.save_search(ann, "uhd", "modes.height = 2160")
    slow = "max_pixel_clock_khz < 400000".percent_encode()
    expect listed_pairs(ann, "source_search=uhd&monitor_filter={slow}")
      == ["Player>Foyer", "Player>Bar"]
    expect listed_pairs(ann, "source_filter={slow}&monitor_search=uhd&monitor_filter={slow}")
      == ["Laptop>Foyer"]
    expect listed_pairs(ann, "source_filter=false").is_empty()
    expect listed_pairs(ann, "monitor_filter=false").is_empty()
    expect ann.get("/pairings?monitor_search=other").status() == 404
    for query in [
      "below=4K", "below=0x1", "below=1x1@", "below=1x1@0", "after=1",
      "source_filter=colour&monitor_filter=false",
    ] {
      expect ann.get("/pairings?{query}").status() == 400
    }
  })
}

// ## Given clocks

// Returns the installer, with a source whose id is 1 and a monitor whose id is 2.
fn set_up_pair() -> (TestClient, TestDevice, TestDevice) {
  installer = log_in("installer")
  (installer, add_device(installer, "Stage", "source"), add_device(installer, "Foyer", "monitor"))
}

test "a given clock rules out a mode, until the device registers without it" {
  with_server(() => {
    (installer, stage, foyer) = set_up_pair()
    _ = register(stage, ["1600x900@60", "1280x720@60"], 165_000, true)
    _ = register(foyer, ["1600x900@60 reduced=108000", "1280x720@60"], 100_000, true)
    expect pairing_summary(installer, stage.id, foyer.id) == "1280x720@60 reduced 64000"

    _ = register(foyer, ["1600x900@60", "1280x720@60"], 100_000, true)
    expect pairing_summary(installer, stage.id, foyer.id) == "1600x900@60 reduced 97750"
  })
}

test "either side's clock can bring a mode within the ceilings, for its own pairings alone" {
  with_server(() => {
    (installer, stage, foyer) = set_up_pair()
    plain: [Str] = ["2560x1080@60", "1920x1080@60"]
    timed: [Str] = ["2560x1080@60 standard=198000", "1920x1080@60"]
    for (sent, shown) in [(timed, plain), (plain, timed)] {
      _ = register(stage, sent, 340_000)
      _ = register(foyer, shown, 200_000)
      expect pairing_summary(installer, stage.id, foyer.id) == "2560x1080@60 standard 198000"
      expect listed_pairs(installer, "below=2560x1080@60").is_empty()
    }

    bar = add_device(installer, "Bar", "monitor")
    _ = register(bar, plain, 200_000)
    expect pairing_summary(installer, stage.id, bar.id) == "1920x1080@60 standard 148500"
    expect listed_pairs(installer, "below=2560x1080@60") == ["Stage>Bar"]
  })
}

test "if both sides give a clock, the higher counts" {
  with_server(() => {
    (installer, stage, foyer) = set_up_pair()
    _ = register(foyer, ["2560x1080@60 standard=198000", "1920x1080@60"], 200_000)
    _ = register(stage, ["2560x1080@60 standard=190000", "1920x1080@60"], 340_000)
    expect pairing_summary(installer, stage.id, foyer.id) == "2560x1080@60 standard 198000"

    _ = register(stage, ["2560x1080@60 standard=201000", "1920x1080@60"], 340_000)
    expect pairing_summary(installer, stage.id, foyer.id) == "1920x1080@60 standard 148500"
    expect listed_pairs(installer, "below=2560x1080@60") == ["Stage>Foyer"]
  })
}

test "a clock for one blanking says nothing about the other" {
  with_server(() => {
    (installer, stage, foyer) = set_up_pair()
    _ = register(stage, ["1600x900@60"], 110_000, true)
    _ = register(foyer, ["1600x900@60 standard=108000"], 110_000, true)
    expect pairing_summary(installer, stage.id, foyer.id) == "1600x900@60 reduced 97750"

    _ = register(foyer, ["1600x900@60 standard=108000 reduced=112000"], 110_000, true)
    expect pairing_summary(installer, stage.id, foyer.id) == "1600x900@60 standard 108000"
  })
}

test "a given clock may equal the ceiling, but not pass it" {
  with_server(() => {
    (installer, stage, foyer) = set_up_pair()
    _ = register(foyer, ["640x480@59.94"], 165_000)
    _ = register(stage, ["640x480@59.94 standard=25175"], 25_174)
    expect installer.get("/pairings/1/2").json_at("result")
      == `{"outcome":"no_mode","reason":"over_ceiling",`
        + `"source_max_pixel_clock_khz":25174,"monitor_max_pixel_clock_khz":165000}`

    _ = register(stage, ["640x480@59.94 standard=25175"], 25_175)
    expect pairing_summary(installer, stage.id, foyer.id) == "640x480@59.940 standard 25175"
  })
}

// ## A large venue

// With 1,000 monitors, a request looks at 100 sources. The few that can't reach the last monitor
// are on both sides of those edges, and the third request finds none.
const large_venue: [Sql] = [
  """
    insert into device (id, name, kind)
    select n, n, case when n <= 400 then 'source' else 'monitor' end from generate_series(1, 1400) n
    """,
  """
    insert into capability_set
    select id,
      (select jsonb_agg(mode) from (
        select 640 as width, 480 as height, 60 as refresh_hz where id <> 1400
        union select 800, 600, 60 where id not in (1, 100, 101, 199, 400)) mode),
      false, 165000, now()
    from device
    """,
]

test "no pairing is lost between the requests that a large venue needs" {
  main.run_scene(inserts: large_venue, () => {
    installer = log_in("installer")
    expect installer.get("/pairings?below=1x1&after=199-1400").int_at("items.size") == 0
    expect listed_pairs(installer, "below=1x1")
      == ["1>1400", "100>1400", "101>1400", "199>1400", "400>1400"]
  })
}

test "a page that fills up at the edge of its window is followed by the rest" {
  main.run_scene(inserts: large_venue, () => {
    installer = log_in("installer")

    // Each of the first two pages ends on the last pairing that its request looks at.
    expect listed_pairs(installer, "below=1x1&limit=2")
      == ["1>1400", "100>1400", "101>1400", "199>1400", "400>1400"]

    // With no target, a page fills before the end of a source, at its end, and just past it.
    for (limit, next) in [(1, "100-1399"), (2, "100-1400"), (3, "101-401")] {
      expect installer.get("/pairings?after=100-1398&limit={limit}").text_at("next") == next
    }

    // The window that starts at 301 holds the last source, and the one before it is one short.
    expect installer.get("/pairings?below=1x1&after=300-0").text_at("next") == "399-1400"
    last = installer.get("/pairings?below=1x1&after=301-0")
    expect main.listed(last, "source.name") == ["400"] and not last.body.contains(`"next"`)
  })
}

expect max_pairings_per_request / devices.max_of_each_kind >= pairing.min_room

// ## Against a plain answer
// It's written from the spec, and shares only the calculated clock with the server.

pub data Choice { mode: Mode, blanking: Blanking, clock: Int }

pub fn plain_clock(source: Offer, monitor: Offer, mode: Mode, blanking: Blanking) -> Int {
  given =
    (source.clocks + monitor.clocks).filter(each => each.mode == mode and each.blanking == blanking)
  given.map(each => each.khz).max() else mode.pixel_clock_khz(blanking)
}

fn plain_choice(source: Offer, monitor: Offer) -> Choice? {
  var usable = List<Choice>()
  for mode in source.modes.filter(mode => monitor.modes.has(mode)) {
    for blanking in Blanking.all {
      clock = plain_clock(source, monitor, mode, blanking)
      is_accepted = blanking == :standard or (source.accepts_reduced and monitor.accepts_reduced)
      if is_accepted and clock <= source.ceiling and clock <= monitor.ceiling {
        usable.push(Choice { mode, blanking, clock })
      }
    }
  }

  best_of(usable)
}

pub fn best_of(take usable: List<Choice>) -> Choice? {
  usable.sort_by(choice => choice.mode.width)
  usable.sort_by(choice => choice.blanking == :reduced)
  usable.sort_by(choice => choice.mode.refresh_hz.units)
  usable.sort_by(choice => choice.mode.width * choice.mode.height)
  usable.last()
}

fn plain_result(source: Offer, monitor: Offer) -> Text {
  is_any_common = source.modes.any(mode => monitor.modes.has(mode))
  write_result(plain_choice(source, monitor), is_any_common, source.ceiling, monitor.ceiling)
}

pub fn write_result(best: Choice?, is_any_common: Bool, source_khz: Int, monitor_khz: Int) -> Text {
  choice = best
    else return json.object()
      .put("outcome", "no_mode")
      .put("reason", if is_any_common { "over_ceiling" } else { "nothing_in_common" })
      .put("source_max_pixel_clock_khz", source_khz)
      .put("monitor_max_pixel_clock_khz", monitor_khz)
      .finish()

  json.object()
    .put("outcome", "agreed")
    .put("mode", choice.mode)
    .put("blanking", choice.blanking.name)
    .put("pixel_clock_khz", choice.clock)
    .finish()
}

data PlainPairing { source_id: Int, monitor_id: Int, choice: Choice?, body: Text }

fn plain_pairings(venue: [drawn.Device]) -> List<PlainPairing> {
  var all = List<PlainPairing>()
  for source in venue.filter(device => device.kind == "source") {
    for monitor in venue.filter(device => device.kind == "monitor") {
      (some(sent), some(shown)) = (source.offer, monitor.offer) else continue
      body = `{"source":`
        + plain_label(source)
        + `,"monitor":`
        + plain_label(monitor)
        + `,"result":`
        + plain_result(sent, shown)
        + "}"
      all.push(PlainPairing {
        source_id: source.id,
        monitor_id: monitor.id,
        choice: plain_choice(sent, shown),
        body,
      })
    }
  }

  all
}

fn plain_label(device: drawn.Device) -> Text {
  json.object().put("id", device.id).put("name", device.name).finish()
}

pub fn falls_short(choice: Choice?, target: Mode, counts_refresh: Bool) -> Bool {
  got = choice?.mode else return true
  spare_pixels = got.width * got.height - target.width * target.height
  spare_pixels < 0 or (spare_pixels == 0 and counts_refresh and got.refresh_hz < target.refresh_hz)
}

test "in a drawn venue, each pairing and each list of them is the plain answer" (seed: sim.Seed) {
  set_time_limit(2m)
  with_server(() => {
    var rng = random.new(seed)
    installer = log_in("installer")
    ann = main.add_technician(installer, "ann")
    venue = drawn.venue(edit rng, installer)
    all = plain_pairings(venue)
    for plain in all {
      expect ann.get("/pairings/{plain.source_id}/{plain.monitor_id}").body == plain.body
    }

    expect main.all_items(ann, "/pairings?below=", 7) == all.map(plain => plain.body)
    for _ in 0..10 {
      sources = drawn.narrowing(edit rng, ann, venue, "source_")
      monitors = drawn.narrowing(edit rng, ann, venue, "monitor_")
      (target, counts_refresh) = (drawn.pick(edit rng, drawn.modes), rng.chance(0.7))
      below = if counts_refresh { drawn.written(target) } else { "{target.width}x{target.height}" }
      expected = all.filter(plain => {
        sources.ids.has(plain.source_id)
          and monitors.ids.has(plain.monitor_id)
          and falls_short(plain.choice, target, counts_refresh)
      })

      limit = drawn.pick(edit rng, [1, 2, 3, 1_000])
      expect main.all_items(ann, "/pairings?below={below}{sources.text}{monitors.text}", limit)
        == expected.map(plain => plain.body)
    }
  })
}
