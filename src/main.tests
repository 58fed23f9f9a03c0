// Scenes run the real server beside an empty database, on a simulated network and clock. This file
// has the steps that every module's scenes share.
import json
import sql
import server/db { Schema }
import server/scenarios { Reply, TestClient, anonymous, as_user }
import server/test_db

pub const password: Str = "a password for tests"

pub fn with_server(scene: fn()) { run_scene(scene) }

// The database has had `migrations`, and then `inserts`, before the server starts.
pub fn run_scene(
  installer_name: Str = "installer",
  migrations: [db.Step] = database.Migrations.steps,
  inserts: [Sql] = [],
  scene: fn(),
) {
  settings: [Str] = ["INSTALLER_NAME={installer_name}", "INSTALLER_PASSWORD={password}"]
  test_db.run(main, migrations, settings: settings, inserts: inserts, scene)
}

// Runs a test's own statements on the scene's database, as one transaction.
pub fn run_sql(statements: [sql.Statement]) {
  with db.Pool = db.new_pool(), db.Db = test_db.of_scene() {
    db.transaction(tx => {
      for statement in statements { tx.execute(statement) }
    })
  }
}

pub fn try_log_in(name: Str, guess: Str) -> Reply {
  anonymous().post("/login", json.object().put("name", name).put("password", guess).finish())
}

pub fn log_in(name: Str) -> TestClient { as_user(name).with_login(try_log_in(name, password)) }

pub fn enroll(installer: TestClient, name: Str, kind: Str) -> Reply {
  installer.post("/devices", json.object().put("name", name).put("kind", kind).finish())
}

pub fn add_technician(installer: TestClient, name: Str) -> TestClient {
  body = json.object().put("name", name).put("password", password).finish()
  expect installer.post("/technicians", body).status() == 201
  log_in(name)
}

// A device as a scene knows it. Its client signs in with its key.
pub data TestDevice { id: Int, client: TestClient }

pub fn request_key(installer: TestClient, id: Int) -> Reply {
  installer.post("/devices/{id}/key", json.object().put("password", password).finish())
}

pub fn with_key(issued: Reply, name: Str = "device") -> TestClient {
  as_user(name).with_header("authorization", "Bearer {issued.text_at("key")}")
}

pub fn add_device(installer: TestClient, name: Str, kind: Str) -> TestDevice {
  id = enroll(installer, name, kind).int_at("id")
  TestDevice { id, client: with_key(request_key(installer, id), name) }
}

// Each mode is written like "1920x1080@59.94", or with clocks like "1600x900@60 standard=118250
// reduced=108000". It's not checked, so that a test can send a bad one.
pub fn capabilities(modes: [Str], ceiling: Int, accepts_reduced: Bool = false) -> Text {
  objects = modes.map(mode => {
    members = mode
      .replace("x", `,"height":`)
      .replace("@", `,"refresh_hz":`)
      .replace(" standard=", `,"pixel_clock_khz":`)
      .replace(" reduced=", `,"reduced_pixel_clock_khz":`)
    `{"width":` + members + "}"
  })

  """
    \{"modes": [{objects.join(",")}], "accepts_reduced_blanking": {accepts_reduced},
      "max_pixel_clock_khz": {ceiling}}
    """
}

pub fn register(
  device: TestDevice,
  modes: [Str],
  ceiling: Int,
  accepts_reduced: Bool = false,
) -> Reply {
  device.client.put("/capabilities", capabilities(modes, ceiling, accepts_reduced))
}

// Returns the text at `field` in each item of a page.
pub fn listed(page: Reply, field: Str) -> List<Text> {
  List.filled_by(page.int_at("items.size"), i => page.text_at("items.{i}.{field}"))
}

// Follows `next` to the end, and returns each item's JSON. `path` has to have a query already.
pub fn all_items(client: TestClient, path: Str, limit: Int? = none) -> List<Text> {
  limited = if limit is some(most) { "{path}&limit={most}" } else { "{path}" }
  var items = List<Text>(), after = ""
  for _ in 0..100 {
    page = client.get("{limited}&after={after}")
    if limit is some(most) { expect page.int_at("items.size") <= most }
    for i in 0..page.int_at("items.size") { items.push(page.json_at("items.{i}")) }
    if not page.body.contains(`"next"`) { return items }
    after = page.text_at("next")
  }

  panic("the pages of {path} don't end")
}

// Writes a pairing's or a feed's result like "1920x1080@60 standard 148500", which ends with its
// clock, or "over_ceiling 300000 74249", which has the source's ceiling and the monitor's.
pub fn summary(shown: Reply, at: Str = "result") -> Text {
  match shown.text_at("{at}.outcome") {
    "agreed" => {
      size = "{shown.int_at("{at}.mode.width")}x{shown.int_at("{at}.mode.height")}"
      refresh = shown.json_at("{at}.mode.refresh_hz").replace(".000", "")
      "{size}@{refresh} {shown.text_at("{at}.blanking")} {shown.int_at("{at}.pixel_clock_khz")}"
    }
    "no_mode" => {
      ceilings = ["source", "monitor"].map(side => shown.json_at("{at}.{side}_max_pixel_clock_khz"))
      "{shown.text_at("{at}.reason")} {ceilings.join(" ")}"
    }
    else => shown.json_at(at)
  }
}

// The summary of a pairing, which has to be the same in the list.
pub fn pairing_summary(client: TestClient, source_id: Int, monitor_id: Int) -> Text {
  shown = client.get("/pairings/{source_id}/{monitor_id}")
  expect client.get("/pairings?after={source_id}-{monitor_id - 1}").json_at("items.0") == shown.body
  summary(shown)
}

pub fn save_search(technician: TestClient, name: Str, filter: Str) -> Reply {
  technician.put("/searches/{name}", json.object().put("filter", filter).finish())
}

// Each monitor comes with its cable's ceiling. A ceiling that's none is left out.
pub fn feed_body(
  name: Str,
  source_id: Int,
  monitors: [(Int, Int?)],
  splitter: Int? = none,
) -> Text {
  outputs = monitors.map(((id, cable)) => with_ceiling(`"monitor_id":` + "{id}", cable))
  members = `"name":` + json.quote(name) + `,"source_id":` + "{source_id}"
  with_ceiling(members + `,"monitors":[` + outputs.join(",") + "]", splitter)
}

fn with_ceiling(members: Str, ceiling: Int?) -> Text {
  khz = ceiling else return "\{{members}}"
  "\{{members}," + `"max_pixel_clock_khz":` + "{khz}}"
}
