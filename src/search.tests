import json
import random { Rng }
import sim
import tasks
import server/scenarios { Reply, TestClient }
import ./drawn
import ./main { listed, with_server }
import ./venues { wall_id }

with scenarios

fn search_for(client: TestClient, filter: Str) -> Reply {
  client.get("/devices?filter={filter.percent_encode()}")
}

fn mentions_of_modes(count: Size) -> Text { List.filled(count, "modes.any()").join(" or ") }

test "devices are found by their ceiling, their blanking and their modes" {
  with_server(() => {
    ann = main.add_technician(venues.hotel().installer, "ann")
    cases: [(Str, Str)] = [
      ("", "Player Laptop Terrace Foyer Bar Spare"),
      ("max_pixel_clock_khz >= 340000", "Player Terrace Foyer"),
      (`kind = "monitor" and accepts_reduced_blanking`, "Foyer"),
      ("modes.refresh_hz = 59.94", "Bar"),
      ("modes.refresh_hz > 60", "Laptop"),
      ("modes.any(width >= 1920 and refresh_hz > 60)", ""),
      ("not modes.height = 2160 and registered_at != null", "Laptop Bar"),
      ("registered_at = null", "Spare"),
      (`name = "'; drop table device; --"`, ""),
    ]
    for (filter, names) in cases {
      expect listed(search_for(ann, filter), "name").join(" ") == names
    }
  })
}

test "two tests of the modes may be met by different ones, unless they're in one `any`" {
  with_server(() => {
    venue = venues.lecture_hall()
    installer = venue.installer
    _ = main.register(venue.device(wall_id), ["3840x2160@30", "1920x1080@120"], 600_000)
    apart = search_for(installer, "modes.width >= 3840 and modes.refresh_hz >= 120")
    together = search_for(installer, "modes.any(width >= 3840 and refresh_hz >= 120)")
    expect listed(apart, "name") == ["Wall"] and listed(together, "name").is_empty()
  })
}

test "a filter that makes no sense is refused" {
  with_server(() => {
    installer = main.log_in("installer")
    for filter in [
      "colour = 1",
      "modes.depth > 8",
      "modes.pixel_clock_khz > 1",
      `max_pixel_clock_khz > "fast"`,
      "id >",
    ] {
      expect search_for(installer, filter).status() == 400
    }

    expect search_for(installer, mentions_of_modes(20)).status() == 200
    expect search_for(installer, mentions_of_modes(21)).status() == 400
    expect installer.get("/devices?sort=colour").status() == 400
  })
}

test "a filter that would try every mode against every other is refused" {
  with_server(() => {
    installer = venues.hotel().installer
    for filter in [
      "modes.width < modes.height",
      "modes.any(^modes.any(^^modes.any(width < ^width and ^width < ^^width)))",
    ] {
      expect search_for(installer, filter).status() == 400
    }

    expect search_for(installer, "modes.any(width < height)").int_at("items.size") == 0
  })
}

test "results are sorted and paged" {
  with_server(() => {
    installer = venues.hotel().installer
    path = "/devices?sort=max_pixel_clock_khz,-name&limit=4"
    first = installer.get(path)
    expect listed(first, "name") == ["Laptop", "Bar", "Foyer", "Terrace"]
    last = installer.get("{path}&after={first.text_at("next")}")
    expect listed(last, "name") == ["Player", "Spare"] and not last.body.contains("next")
    expect listed(installer.get("/devices?sort=modes.height&limit=1"), "name") == ["Laptop"]
  })
}

test "a device that moves behind a sorted page is on no page, until the list is started again" {
  with_server(() => {
    venue = venues.lecture_hall()
    installer = venue.installer
    path = "/devices?sort=max_pixel_clock_khz"
    first = installer.get("{path}&limit=1")
    expect listed(first, "name") == ["Lectern"]

    _ = main.register(venue.device(wall_id), ["3840x2160@60", "1920x1080@60"], 100_000)
    last = installer.get("{path}&limit=1&after={first.text_at("next")}")
    expect listed(last, "name") == ["Stage"] and not last.body.contains("next")
    expect listed(installer.get(path), "name") == ["Wall", "Lectern", "Stage"]
  })
}

test "a sort by the modes counts as one of the 20 mentions" {
  with_server(() => {
    installer = venues.lecture_hall().installer
    twenty = "/devices?filter={mentions_of_modes(20).percent_encode()}"
    expect listed(installer.get("{twenty}&sort=name"), "name") == ["Lectern", "Stage", "Wall"]
    expect installer.get("{twenty}&sort=modes.width").status() == 400

    nineteen = "/devices?filter={mentions_of_modes(19).percent_encode()}"
    expect listed(installer.get("{nineteen}&sort=modes.width"), "name")
      == ["Stage", "Lectern", "Wall"]
  })
}

data SortKey { field: drawn.Field, is_descending: Bool }

// Of a device's modes, the one that would come first counts. A null is larger than any value.
fn sort_value(device: drawn.Device, key: SortKey) -> (Bool, (Int, Text)) {
  values = device.values(key.field).map(value => value.key).sorted()
  if key.is_descending and values.last() is some(largest) { return (false, largest) }
  (false, values.first() else return (true, (0, "")))
}

fn comes_before(a: drawn.Device, b: drawn.Device, keys: [SortKey]) -> Bool {
  for key in keys {
    (ours, theirs) = (sort_value(a, key), sort_value(b, key))
    if ours != theirs { return (ours < theirs) != key.is_descending }
  }

  if keys.last() is some(last) and last.is_descending { a.id > b.id } else { a.id < b.id }
}

fn plain_item(device: drawn.Device) -> Text {
  item = json.object().put("id", device.id).put("name", device.name).put("kind", device.kind)
  offer = device.offer else return item.finish()
  item
    .put("accepts_reduced_blanking", offer.accepts_reduced)
    .put("max_pixel_clock_khz", offer.ceiling)
    .put("registered_at", offer.registered_at)
    .finish()
}

test "in a drawn venue, the pages of a search add up to a plain list" (seed: sim.Seed) {
  set_time_limit(2m)
  with_server(() => {
    var rng = random.new(seed)
    installer = main.log_in("installer")
    ann = main.add_technician(installer, "ann")
    devices = drawn.venue(edit rng, installer)
    for _ in 0..20 {
      query = drawn.narrowing(edit rng, ann, devices)
      keys = rng.sample(drawn.Field.all, rng.below(4))
        .map(field => SortKey { field, is_descending: rng.chance(0.5) })
      sort = keys.map(key => "{if key.is_descending { "-" } else { "" }}{key.field.path}").join(",")

      var expected = devices.filter(device => query.ids.has(device.id))
      expected.sort_with((a, b) => comes_before(a, b, keys))
      limit = drawn.pick(edit rng, [1, 2, 3, 100])
      expect main.all_items(ann, "/devices?sort={sort}{query.text}", limit)
        == expected.map(device => plain_item(device))
    }
  })
}

// A filter's text. For a device with n modes, it may take n to the power of `degree` steps.
data Costed { text: Text, degree: Int }

// `levels` is how many `any(…)` it's inside.
fn draw_costed(edit rng: Rng, depth: Int, levels: Int = 0) -> Costed {
  device = "^".repeat(levels)
  if depth == 0 {
    operands = [
      Costed { text: if levels > 0 { "width" } else { "id" }, degree: 0 },
      Costed { text: "{device}max_pixel_clock_khz", degree: 0 },
      Costed { text: "{device}modes.height", degree: 1 },
    ]
    (a, b) = (drawn.pick(edit rng, operands), drawn.pick(edit rng, operands))
    return Costed { text: "{a.text} < {b.text}", degree: a.degree + b.degree }
  }

  form = drawn.pick(edit rng, ["any", "not", "and", "or"])
  if form == "any" {
    inner = draw_costed(edit rng, depth - 1, levels + 1)
    return Costed { text: "{device}modes.any({inner.text})", degree: inner.degree + 1 }
  }

  a = draw_costed(edit rng, depth - 1, levels)
  if form == "not" { return Costed { text: "not ({a.text})", degree: a.degree } }
  b = draw_costed(edit rng, depth - 1, levels)
  Costed { text: "({a.text}) {form} ({b.text})", degree: max(a.degree, b.degree) }
}

test "a filter is accepted just when its work grows no faster than the modes" (seed: sim.Seed) {
  set_time_limit(2m)
  with_server(() => {
    var rng = random.new(seed)
    installer = main.log_in("installer")
    for _ in 0..10 {
      filter = draw_costed(edit rng, rng.below(4))
      (to_run, to_save) = if filter.degree <= 1 { (200, 204) } else { (400, 400) }
      for path in ["/devices?filter", "/pairings?source_filter", "/pairings?monitor_filter"] {
        expect installer.get("{path}={filter.text.percent_encode()}").status() == to_run
      }

      expect main.save_search(installer, "drawn", filter.text).status() == to_save
    }
  })
}

// ## Kinds

fn is_refused_for_its_kind(reply: Reply) -> Bool {
  reply.status() == 400 and reply.text_at("error") == `kind must be "source" or "monitor"`
}

const filter_paths: [Str] = ["/devices?", "/pairings?source_", "/pairings?monitor_"]

test "a misspelt kind is refused, and other tests of text aren't" {
  with_server(() => {
    installer = venues.lecture_hall().installer
    _ = main.save_search(installer, "mine", "id = 1")
    for filter in [
      `kind = "Monitor"`,
      `kind != "monitors"`,
      `id > 0 and not (kind in ("source", "screen"))`,
    ] {
      for path in filter_paths {
        expect is_refused_for_its_kind(installer.get("{path}filter={filter.percent_encode()}"))
      }

      expect is_refused_for_its_kind(main.save_search(installer, "mine", filter))
      expect listed(installer.get("/searches"), "filter") == ["id = 1"]
    }

    for filter in [`kind = "monitor"`, `kind contains "mon"`] {
      expect listed(search_for(installer, filter), "name") == ["Wall", "Lectern"]
    }

    expect search_for(installer, `name = "Monitor"`).int_at("items.size") == 0
    expect search_for(installer, `modes.kind = "x"`).text_at("error")
      == "there's no field named kind"
  })
}

test "a misspelt kind is reported before an unknown field, and that before comparing two modes" {
  with_server(() => {
    installer = main.log_in("installer")
    expect is_refused_for_its_kind(search_for(installer, `colour = 1 and kind = "screen"`))
    expect search_for(installer, "modes.width < modes.depth").text_at("error")
      == "there's no field named depth"
    expect search_for(installer, "a.b.c = 1").text_at("error") == "there's no relation named a"
  })
}

test "a misspelt kind that an older build saved is refused when it's run, and can be put right" {
  with_server(() => {
    installer = venues.lecture_hall().installer
    filter = `kind = "screen"`
    for name in ["screens", "spare"] {
      main.run_sql(["insert into saved_search select id, {name}, {filter} from st_member"])
    }

    expect listed(installer.get("/searches"), "filter") == [filter, filter]
    for path in filter_paths {
      expect is_refused_for_its_kind(installer.get("{path}search=screens"))
    }

    expect installer.delete("/searches/spare").status() == 204
    expect main.save_search(installer, "screens", `kind = "monitor"`).status() == 204
    expect listed(installer.get("/devices?search=screens"), "name") == ["Wall", "Lectern"]
  })
}

// A filter's text, and whether it matches `kind` exactly against a text that no device can have.
data KindTest { text: Text, is_misspelt: Bool }

// `device` is what reaches the device's own fields from here.
fn draw_text_test(edit rng: Rng, device: Str) -> KindTest {
  texts: [Str] = ["source", "monitor", "source", "monitor", "Monitor", "sources", " source", ""]
  field = drawn.pick(edit rng, ["kind", "kind", "`kind`", "name"])
  operator = drawn.pick(edit rng, ["=", "!=", "in", "not in", "<", ">=", "contains", "like"])
  is_list = operator is "in" | "not in"
  values =
    List.filled_by(if is_list { rng.between(1, 3) } else { 1 }, _ => drawn.pick(edit rng, texts))
  written = values.map(value => json.quote(value)).join(", ")
  text = if is_list {
    "{device}{field} {operator} ({written})"
  } else if rng.chance(0.3) {
    "{written} {operator} {device}{field}"
  } else {
    "{device}{field} {operator} {written}"
  }

  is_exact = is_list or operator is "=" | "!="
  is_misspelt =
    field != "name" and is_exact and values.any(value => value is not "source" | "monitor")
  KindTest { text, is_misspelt }
}

fn draw_kind_test(edit rng: Rng, depth: Int, device: Str = "") -> KindTest {
  if depth == 0 {
    if rng.chance(0.8) { return draw_text_test(edit rng, device) }
    other = drawn.pick(edit rng, ["= null", "!= null", "= {device}name"])
    return KindTest { text: "{device}kind {other}", is_misspelt: false }
  }

  form = drawn.pick(edit rng, ["any", "not", "and", "or"])
  if form == "any" and device.is_empty() {
    inner = draw_kind_test(edit rng, depth - 1, "^")
    return KindTest { ..inner, text: "modes.any({inner.text})" }
  }

  a = draw_kind_test(edit rng, depth - 1, device)
  if form is "any" | "not" { return KindTest { ..a, text: "not ({a.text})" } }
  b = draw_kind_test(edit rng, depth - 1, device)
  KindTest { text: "({a.text}) {form} ({b.text})", is_misspelt: a.is_misspelt or b.is_misspelt }
}

test "a filter is refused just when it has a kind that doesn't exist, anywhere" (seed: sim.Seed) {
  set_time_limit(2m)
  with_server(() => {
    var rng = random.new(seed)
    installer = main.log_in("installer")
    for _ in 0..15 {
      filter = draw_kind_test(edit rng, rng.below(4))
      runs = filter_paths.map(path => installer.get("{path}filter={filter.text.percent_encode()}"))
      saving = main.save_search(installer, "drawn", filter.text)
      if filter.is_misspelt {
        expect (runs + [saving]).all(reply => is_refused_for_its_kind(reply))
      } else {
        expect runs.all(reply => reply.status() == 200) and saving.status() == 204
      }
    }
  })
}
