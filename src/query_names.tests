import random { Rng }
import sim
import server/scenarios
import ./drawn { pick }
import ./main { listed, log_in, with_server }

with scenarios

test "a misspelt query name is refused, and an empty value for a known one isn't" {
  with_server(() => {
    installer = log_in("installer")
    _ = main.set_up_lecture_hall(installer)
    _ = main.save_search(installer, "mine", "id = 1")
    expect installer.get("/pairings?below=1920x1080@60").json_at("items")
      == `[{"source":{"id":1,"name":"Stage"},"monitor":{"id":3,"name":"Lectern"},"result":`
        + `{"outcome":"agreed","mode":{"width":1280,"height":720,"refresh_hz":60.000},`
        + `"blanking":"standard","pixel_clock_khz":74250}}]`
    expect listed(installer.get("/pairings?below="), "monitor.name") == ["Wall", "Lectern"]

    for (path, field) in [
      ("/pairings?belw=1920x1080@60", "belw"),
      ("/pairings?limit=1&search=mine&filter=", "search"),
      ("/feeds?source_filter=", "source_filter"),
      ("/devices?kind=source", "kind"),
      ("/searches?sort=name", "sort"),
      ("/technicians?limit=1", "limit"),
      ("/devices?limit=0&fitler=", "fitler"),
    ] {
      refused = installer.get(path)
      expect refused.status() == 400 and refused.text_at("field") == field
    }

    expect scenarios.anonymous().get("/pairings?belw=1x1").status() == 401
  })
}

test "a bad limit is reported before a bad target, and that before a bad `after`" {
  with_server(() => {
    installer = log_in("installer")
    for path in ["/pairings", "/feeds"] {
      for (query, field) in [("after=x&below=4K&limit=0", "limit"), ("after=x&below=4K", "below")] {
        refused = installer.get("{path}?{query}")
        expect refused.status() == 400 and refused.text_at("field") == field
      }
    }
  })
}

// The names that README.md gives for each list.
const lists: [(Str, Str)] = [
  ("/pairings", "below source_filter source_search monitor_filter monitor_search limit after"),
  ("/feeds", "below limit after"),
  ("/devices", "filter search sort limit after"),
  ("/searches", "limit after"),
  ("/technicians", ""),
]

// It's one of some list's names, or a slip in one.
fn draw_name(edit rng: Rng) -> Text {
  name = pick(edit rng, lists.flat_map(list => list.1.words().list()))
  match rng.below(12) {
    0 => name[1..]
    1 => name.upper_ascii()
    2 => name + pick(edit rng, ["s", " ", "[]", ".x", "=", "&", "é"])
    3 => ""
    else => name
  }
}

// Any of a name's bytes may be escaped, and an empty value needn't have its `=`.
fn draw_pair(edit rng: Rng, name: Str, value: Str) -> Text {
  if name.is_empty() { return "={value}" }
  written = if rng.chance(0.2) {
    name.bytes.map(byte => "%{Int(byte).hex(2)}").join("")
  } else {
    name.percent_encode()
  }

  if value.is_empty() and rng.chance(0.5) { written } else { "{written}={value}" }
}

test "each list refuses the first name that it doesn't take" (seed: sim.Seed) {
  set_time_limit(2m)
  with_server(() => {
    var rng = random.new(seed)
    installer = log_in("installer")
    for (path, taken) in lists {
      for _ in 0..10 {
        names = Set.of(List.filled_by(rng.below(4), _ => draw_name(edit rng))).keys()
        unknown = names.first_where(name => not taken.words().has(name))

        // An unknown name comes before any complaint about a value.
        values: [Str] = if unknown is none { [""] } else { ["", "1", "!"] }
        pairs = names.map(name => draw_pair(edit rng, name, pick(edit rng, values)))
        reply = installer.get("{path}?{pairs.join("&")}")
        if unknown is some("") {
          expect reply.status() == 400 and reply.body == `{"error":"this list takes no such name"}`
        } else if unknown is some(name) {
          expect reply.status() == 400 and reply.text_at("field") == name
        } else if names.has("limit") {
          expect reply.status() == 400 and reply.text_at("field") == "limit"
        } else {
          expect reply.status() == 200 and reply.body == installer.get(path).body
        }
      }
    }
  })
}

test "each list reads every name that it takes, and refuses one that's sent twice" {
  with_server(() => {
    installer = log_in("installer")
    for (path, taken) in lists {
      for name in taken.words() {
        expect installer.get("{path}?{name}=!").status()
          == if name.ends_with("search") { 404 } else { 400 }
        for query in ["{name}=1&{name}=2", "{name}=&{name}=1"] {
          expect installer.get("{path}?{query}").text_at("field") == name
        }
      }
    }
  })
}
