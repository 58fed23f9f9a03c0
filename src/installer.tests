// Replacing the installer, by starting the server with another name.
import sql
import server/db { Schema }
import server/scenarios { TestClient, start }
import server/test_db
import ./database
import ./main { listed, log_in, password, try_log_in }

with scenarios

fn with_ann_as_installer(scene: fn()) {
  settings: [Str] = ["INSTALLER_NAME=ann", "INSTALLER_PASSWORD={password}"]
  test_db.run(main.main, database.Migrations.steps, settings: settings, scene)
}

fn restart_as(name: Str, first_password: Str = password) {
  start(["INSTALLER_NAME={name}", "INSTALLER_PASSWORD={first_password}"])
}

fn installers() -> List<Text> {
  test_db.rows("select name from st_member where role > 0 order by name").filter_map(row => row[0])
}

fn venue_as_shown(client: TestClient) -> List<Text> {
  ["/devices", "/devices/3", "/pairings", "/feeds"].map(path => copy client.get(path).body)
}

test "an installer who is replaced becomes a technician, and can then be removed" {
  with_ann_as_installer(() => {
    earlier = log_in("ann")
    lectern = main.set_up_lecture_hall(earlier)
    _ = main.save_search(earlier, "screens", `kind = "monitor"`)
    expect earlier.post("/feeds", main.feed_body("Hall", 1, [(2, none)])).status() == 201
    venue = venue_as_shown(earlier)

    restart_as("bea")
    sessions = [earlier, log_in("ann")]
    for ann in sessions {
      expect main.request_key(ann, 3).status() == 403
      expect main.enroll(ann, "Camera", "source").status() == 403
      expect ann.delete("/feeds/1").status() == 403
      expect listed(ann.get("/devices?search=screens"), "name") == ["Wall", "Lectern"]
      expect ann.get("/pairings/1/2").json_at("result")
        == `{"outcome":"agreed","mode":{"width":3840,"height":2160,"refresh_hz":60.000},`
          + `"blanking":"standard","pixel_clock_khz":594000}`
    }

    bea = log_in("bea")
    technicians = bea.get("/technicians")
    expect listed(technicians, "name") == ["ann"] and venue_as_shown(bea) == venue

    expect bea.delete("/technicians/{technicians.text_at("items.0.id")}").status() == 204
    expect try_log_in("ann", password).status() == 401
    for ann in sessions { expect ann.get("/devices").status() == 401 }
    expect venue_as_shown(bea) == venue
    expect main.register(lectern, ["1280x720@60"], 110_000).status() == 204
  })
}

test "a start that adds nobody changes nothing" {
  with_ann_as_installer(() => {
    restart_as("bea")
    _ = main.add_technician(log_in("bea"), "cy")
    for name in ["ann", "ANN", "cy", "bea", ""] {
      restart_as(name, "another password")
      expect installers() == ["bea"]
      expect listed(log_in("bea").get("/technicians"), "name") == ["ann", "cy"]
      expect try_log_in(name, "another password").status() != 200
    }

    // The password is too short.
    restart_as("di", "x")
    expect installers() == ["bea"]
  })
}

// A build from before this rule added an installer, and left the earlier ones as they were.
fn add_installer_as_older_build(name: Str) {
  _ = main.add_technician(log_in("ann"), name)
  with db.Pool = db.new_pool(), db.Db = test_db.of_scene() {
    _ = db.execute("update st_member set role = 1 where name = {name}")
  }
}

test "two installers that an older build left both become technicians" {
  with_ann_as_installer(() => {
    add_installer_as_older_build("bea")
    restart_as("ann")
    expect installers() == ["ann", "bea"]

    restart_as("cy")
    expect installers() == ["cy"]
    expect listed(log_in("cy").get("/technicians"), "name") == ["ann", "bea"]
  })
}
