import random { Rng }
import sim
import sql
import tasks
import server/db
import server/scenarios
import server/test_db
import ./drawn { pick }
import ./main { listed, log_in, with_server }
import ./venues { player_id, terrace_id }

with scenarios

// ## Query names

test "a misspelt query name is refused, and an empty value for a known one isn't" {
  with_server(() => {
    installer = venues.lecture_hall().installer
    _ = main.save_search(installer, "mine", "id = 1")
    expect installer.get("/pairings?below=1920x1080@60").json_at("items")
      == `[{"source":{"id":1,"name":"Stage"},"monitor":{"id":3,"name":"Lectern"},"result":`
        + `{"outcome":"agreed","mode":{"width":1280,"height":720,"refresh_hz":60.000},`
        + `"blanking":"standard","pixel_clock_khz":74250}}]`
    expect listed(installer.get("/pairings?below="), "monitor.name") == ["Wall", "Lectern"]

    for (path, field) in [
      ("/pairings?belw=1920x1080@60", "belw"),
      ("/pairings?limit=1&search=mine&filter=", "search"),
      ("/feeds?source_filter=", "source_filter"),
      ("/devices?kind=source", "kind"),
      ("/searches?sort=name", "sort"),
      ("/technicians?limit=1", "limit"),
      ("/devices?limit=0&fitler=", "fitler"),
    ] {
      refused = installer.get(path)
      expect refused.status() == 400 and refused.text_at("field") == field
    }

    expect scenarios.anonymous().get("/pairings?belw=1x1").status() == 401
  })
}

test "a bad limit is reported before a bad target, and that before a bad `after`" {
  with_server(() => {
    installer = log_in("installer")
    for path in ["/pairings", "/feeds"] {
      for (query, field) in [("after=x&below=4K&limit=0", "limit"), ("after=x&below=4K", "below")] {
        refused = installer.get("{path}?{query}")
        expect refused.status() == 400 and refused.text_at("field") == field
      }
    }
  })
}

// The names that README.md gives for each list.
const lists: [(Str, Str)] = [
  ("/pairings", "below source_filter source_search monitor_filter monitor_search limit after"),
  ("/feeds", "below limit after"),
  ("/devices", "filter search sort limit after"),
  ("/searches", "limit after"),
  ("/technicians", ""),
]

// It's one of some list's names, or a slip in one.
fn draw_name(edit rng: Rng) -> Text {
  name = pick(edit rng, lists.flat_map(list => list.1.words().list()))
  match rng.below(12) {
    0 => name[1..]
    1 => name.upper_ascii()
    2 => name + pick(edit rng, ["s", " ", "[]", ".x", "=", "&", "é"])
    3 => ""
    else => name
  }
}

// Any of a name's bytes may be escaped, and an empty value needn't have its `=`.
fn draw_pair(edit rng: Rng, name: Str, value: Str) -> Text {
  if name.is_empty() { return "={value}" }
  written = if rng.chance(0.2) {
    name.bytes.map(byte => "%{Int(byte).hex(2)}").join("")
  } else {
    name.percent_encode()
  }

  if value.is_empty() and rng.chance(0.5) { written } else { "{written}={value}" }
}

test "each list refuses the first name that it doesn't take" (seed: sim.Seed) {
  set_time_limit(2m)
  with_server(() => {
    var rng = random.new(seed)
    installer = log_in("installer")
    for (path, taken) in lists {
      for _ in 0..10 {
        names = Set.of(List.filled_by(rng.below(4), _ => draw_name(edit rng))).keys()
        unknown = names.first_where(name => not taken.words().has(name))

        // An unknown name comes before any complaint about a value.
        values: [Str] = if unknown is none { [""] } else { ["", "1", "!"] }
        pairs = names.map(name => draw_pair(edit rng, name, pick(edit rng, values)))
        reply = installer.get("{path}?{pairs.join("&")}")
        if unknown is some("") {
          expect reply.status() == 400 and reply.body == `{"error":"this list takes no such name"}`
        } else if unknown is some(name) {
          expect reply.status() == 400 and reply.text_at("field") == name
        } else if names.has("limit") {
          expect reply.status() == 400 and reply.text_at("field") == "limit"
        } else {
          expect reply.status() == 200 and reply.body == installer.get(path).body
        }
      }
    }
  })
}

test "each list reads every name that it takes, and refuses one that's sent twice" {
  with_server(() => {
    installer = log_in("installer")
    for (path, taken) in lists {
      for name in taken.words() {
        expect installer.get("{path}?{name}=!").status()
          == if name.ends_with("search") { 404 } else { 400 }
        for query in ["{name}=1&{name}=2", "{name}=&{name}=1"] {
          expect installer.get("{path}?{query}").text_at("field") == name
        }
      }
    }
  })
}

// ## Taking turns

type TableName {}

// Statements take none of a scene's time, so a lock stands in for a slow one: for this long, a
// request that reads the table waits in the database.
fn hold_up(table_name: sql.Fragment<TableName>, time: Duration) {
  main.run_sql([
    "alter table {table_name} rename to held_up",
    "create view {table_name} as select held_up.* from held_up, pg_advisory_xact_lock_shared(7)",
    // The pool would close a connection that it saw take this lock.
    "create view take_lock as select pg_advisory_lock(7)::text",
  ])

  // The lock belongs to a connection, which `run_sql` wouldn't keep open.
  with db.Pool = db.new_pool(), db.Db = test_db.of_scene() {
    _ = db.execute("select * from take_lock")
    _ = tasks.sleep(time)
    _ = db.execute("select pg_advisory_unlock(7)")
  }
}

test "one technician's slow searches don't hold up anyone else" {
  path = each("/devices?search=slow", "/pairings?source_search=slow")
  with_server(() => {
    installer = venues.hotel().installer
    ann = main.add_technician(installer, "ann")
    camera = main.add_device(installer, "Camera", "source")
    _ = main.save_search(ann, "slow", "modes.height = 2160")
    tasks.all(
      () => hold_up("saved_search", 10s),
      () => {
        _ = tasks.sleep(1s)
        began = Clock.monotonic()
        expect tasks.map_index(40, _ => ann.get(path).status()) == List.filled(40, 200)
        expect Clock.monotonic() - began > 8s
      },
      () => {
        _ = tasks.sleep(2s)
        began = Clock.monotonic()
        expect main.register(camera, [], 1).status() == 204
        expect installer.get("/pairings").status() == 200
        expect Clock.monotonic() - began < 1s
      },
    )
  })
}

test "a list of feeds waits for its turn with the other lists, but one feed doesn't" {
  with_server(() => {
    installer = venues.hotel().installer
    _ = installer.post("/feeds", main.feed_body("Hall", player_id, [(terrace_id, none)]))
    ann = main.add_technician(installer, "ann")
    _ = main.save_search(ann, "slow", "")
    tasks.all(
      () => hold_up("saved_search", 25s),
      () => {
        _ = tasks.sleep(1s)
        expect tasks.map_index(3, _ => ann.get("/devices?search=slow").status()) == [200, 200, 200]
      },
      () => {
        _ = tasks.sleep(2s)
        expect ann.get("/feeds/1").status() == 200 and installer.get("/feeds").status() == 200
        expect ann.get("/feeds").text_at("code") == "busy"
      },
    )
  })
}

test "however many technicians are searching, a device can register, and those who wait get 429" {
  with_server(() => {
    installer = venues.hotel().installer
    camera = main.add_device(installer, "Camera", "source")
    technicians = List.filled_by(10, i => main.add_technician(installer, "technician{i}"))
    for technician in technicians { _ = main.save_search(technician, "slow", "") }
    tasks.all(
      () => hold_up("saved_search", 25s),
      () => {
        _ = tasks.sleep(1s)
        statuses =
          tasks.map_index(30, i => technicians[i % 10].get("/devices?search=slow").status())
        expect statuses.count(status => status == 200) == 8
        expect statuses.count(status => status == 429) == 22
      },
      () => {
        _ = tasks.sleep(2s)
        began = Clock.monotonic()
        expect main.register(camera, [], 1).status() == 204
        expect installer.get("/pairings/{player_id}/{terrace_id}").status() == 200
        expect Clock.monotonic() - began < 1s
      },
    )

    expect technicians[0].get("/devices?search=slow").status() == 200
  })
}

// The costliest searches take about 15 s alone, and several times that beside each other.
test "a list that others slow down still gets its page, or 429 after its wait" {
  path = each("/devices", "/pairings", "/feeds")
  slowed_by = each(15s, 90s)
  with_server(() => {
    installer = venues.hotel().installer
    _ = installer.post("/feeds", main.feed_body("Hall", player_id, [(terrace_id, none)]))
    technicians = List.filled_by(4, i => main.add_technician(installer, "technician{i}"))
    alone = installer.get(path)
    tasks.all(
      () => hold_up("capability_set", slowed_by),
      () => {
        _ = tasks.sleep(1s)
        replies = tasks.map_index(12, i => technicians[i % 4].with_timeout(3m).get(path))
        pages = replies.count(reply => reply.status() == 200 and reply.body == alone.body)
        busy = replies.count(reply => reply.status() == 429 and reply.text_at("code") == "busy")
        expect (pages, busy) == if slowed_by < 20s { (12, 0) } else { (8, 4) }
      },
    )
  })
}
