// Replacing the installer, by starting the server with another name.
import json
import net
import server/scenarios { TestClient, start }
import server/test_db
import ./main { listed, log_in, password, try_log_in }
import ./venues { lectern_id, stage_id, wall_id }

with scenarios

fn with_ann_as_installer(scene: fn()) { main.run_scene(installer_name: "ann", scene) }

fn restart_as(name: Str, first_password: Str = password) {
  start(["INSTALLER_NAME={name}", "INSTALLER_PASSWORD={first_password}"])
}

fn installers() -> List<Text> {
  test_db.rows("select name from st_member where role > 0 order by name").filter_map(row => row[0])
}

fn venue_as_shown(client: TestClient) -> List<Text> {
  ["/devices", "/devices/{lectern_id}", "/pairings", "/feeds"].map(
    path => copy client.get(path).body
  )
}

test "an installer who is replaced becomes a technician, and can then be removed" {
  with_ann_as_installer(() => {
    hall = venues.lecture_hall("ann")
    (earlier, lectern) = (hall.installer, hall.device(lectern_id))
    _ = main.save_search(earlier, "screens", `kind = "monitor"`)
    expect earlier.post("/feeds", main.feed_body("Hall", stage_id, [(wall_id, none)])).status()
      == 201
    venue = venue_as_shown(earlier)

    restart_as("bea")
    sessions = [earlier, log_in("ann")]
    for ann in sessions {
      expect main.request_key(ann, lectern_id).status() == 403
      expect main.enroll(ann, "Camera", "source").status() == 403
      expect ann.delete("/feeds/1").status() == 403
      expect listed(ann.get("/devices?search=screens"), "name") == ["Wall", "Lectern"]
      expect ann.get("/pairings/{stage_id}/{wall_id}").json_at("result")
        == `{"outcome":"agreed","mode":{"width":3840,"height":2160,"refresh_hz":60.000},`
          + `"blanking":"standard","pixel_clock_khz":594000}`
    }

    bea = log_in("bea")
    technicians = bea.get("/technicians")
    expect listed(technicians, "name") == ["ann"] and venue_as_shown(bea) == venue

    expect bea.delete("/technicians/{technicians.text_at("items.0.id")}").status() == 204
    expect try_log_in("ann", password).status() == 401
    for ann in sessions { expect ann.get("/devices").status() == 401 }
    expect venue_as_shown(bea) == venue
    expect main.register(lectern, ["1280x720@60"], 110_000).status() == 204
  })
}

test "a start that adds nobody changes nothing" {
  with_ann_as_installer(() => {
    restart_as("bea")
    _ = main.add_technician(log_in("bea"), "cy")
    for name in ["ann", "ANN", "cy", "bea"] {
      restart_as(name, "another password")
      expect installers() == ["bea"]
      expect listed(log_in("bea").get("/technicians"), "name") == ["ann", "cy"]
      expect try_log_in(name, "another password").status() == 401
    }

    for (name, first_password) in [("", password), ("di", "short")] {
      restart_as(name, first_password)
      expect installers() == ["bea"]
    }
  })
}

test "old settings add nobody, even once the person whom they name has been removed" {
  with_ann_as_installer(() => {
    restart_as("bea")
    bea = log_in("bea")
    for name in ["cy", "di"] { _ = main.add_technician(bea, name) }
    since = scenarios.checkpoint()
    restart_as("cy")
    expect since.was_logged("WARNING")
    for id in listed(bea.get("/technicians"), "id") { _ = bea.delete("/technicians/{id}") }

    for name in ["ann", "cy"] {
      restart_as(name)
      expect installers() == ["bea"] and try_log_in(name, password).status() == 401
    }

    // Neither having been a technician's nor a refused password uses a name up.
    restart_as("di", "short")
    restart_as("di")
    expect installers() == ["di"]
  })
}

// Before installers could be replaced, a build added one and left the earlier ones as they were.
fn add_installer_as_older_build(name: Str) {
  _ = main.add_technician(log_in("ann"), name)
  main.run_sql(["update st_member set role = 1 where name = {name}"])
}

test "two installers that an older build left both become technicians" {
  with_ann_as_installer(() => {
    add_installer_as_older_build("bea")
    restart_as("ann")
    expect installers() == ["ann", "bea"]

    restart_as("cy")
    expect installers() == ["cy"]
    expect listed(log_in("cy").get("/technicians"), "name") == ["ann", "bea"]
  })
}

// ## There's only one

type Person = ann | bea | cy | di
type Step = start_as(Person) | add_technician(Person) | remove(Person)
type Steps = List<Step> where it.size <= 8

data Staffing { installer: Person, technicians: Set<Person>, used_names: Set<Person> }

fn Staffing.apply(edit self, step: Step) {
  match step {
    :start_as(person) => {
      if not @technicians.has(person) and not @used_names.has(person) {
        @technicians.add(@installer)
        @installer = person
      }

      @used_names.add(person)
    }
    :add_technician(person) => if person != @installer { @technicians.add(person) }
    :remove(person) => _ = @technicians.swap_remove(person)
  }
}

fn perform(step: Step, installer: TestClient) {
  match step {
    :start_as(person) => restart_as(person.name)
    :add_technician(person) => {
      body = json.object().put("name", person.name).put("password", password).finish()
      _ = installer.post("/technicians", body)
    }
    :remove(person) => {
      account = try_log_in(person.name, password)
      if account.status() == 200 { _ = installer.delete("/technicians/{account.text_at("id")}") }
    }
  }
}

test "after any starts, only the newest installer has an installer's powers" (steps: Steps) {
  set_time_limit(2m)
  with_ann_as_installer(() => {
    var model = Staffing { installer: :ann, technicians: Set(), used_names: Set.of([:ann]) }

    var installer = log_in("ann")
    for step in steps {
      perform(step, installer)
      model.apply(step)

      installer = log_in(model.installer.name)
      technicians = model.technicians.map(person => copy person.name).sorted()
      expect listed(installer.get("/technicians"), "name").sorted() == technicians
      for name in technicians {
        expect main.enroll(log_in(name), "Camera", "source").status() == 403
      }
    }
  })
}

// Starts another copy of the server, beside the one that's running.
fn start_beside(name: Str, port: Int) -> scenarios.HostProcess {
  scenarios.start_command("PORT={port} INSTALLER_NAME={name}")
}

fn is_serving(port: net.Port) -> Bool {
  scenarios.anonymous().with_port(port).get("/healthz").end is :status(200)
}

test "a request that was opened before its installer was replaced is refused" {
  (route, body) = each(
    ("POST /devices/{lectern_id}/key", json.object().put("password", password).finish()),
    ("POST /devices", `{"name":"Camera","kind":"source"}`),
    ("POST /technicians", `{"name":"ann again","password":"only ann knows"}`),
    ("POST /feeds", main.feed_body("Gala", stage_id, [(lectern_id, none)])),
    ("PUT /feeds/1", main.feed_body("Gala", stage_id, [(lectern_id, none)])),
  )
  with_ann_as_installer(() => {
    hall = venues.lecture_hall("ann")
    (ann, lectern) = (hall.installer, hall.device(lectern_id))
    _ = ann.post("/feeds", main.feed_body("Hall", stage_id, [(wall_id, none)]))
    venue = venue_as_shown(ann)

    // She has been told to go on, and holds back the body.
    head = "{route} HTTP/1.1\r\nhost: localhost\r\nexpect: 100-continue\r\n"
      + "authorization: Bearer {try_log_in("ann", password).text_at("token")}\r\n"
      + "content-type: application/json\r\ncontent-length: {body.size}\r\n\r\n"
    expect scenarios.write("ann", head, 1s)[0].status() == 100

    _ = start_beside("bea", 9001)
    expect scenarios.becomes_true(5s, () => is_serving(9001))
    expect scenarios.write("ann", body, 5s)[0].status() == 403

    bea = log_in("bea")
    expect venue_as_shown(bea) == venue and listed(bea.get("/technicians"), "name") == ["ann"]
    expect main.register(lectern, [], 1).status() == 204
  })
}

test "two servers that each add an installer at once leave just one" {
  set_time_limit(2m)
  with_ann_as_installer(() => {
    simulate(only: [], () => {
      _ = (start_beside("bea", 9001), start_beside("cy", 9002))
      expect scenarios.becomes_true(30s, () => is_serving(9001) and is_serving(9002))
    })

    expect installers() is ["bea"] | ["cy"]
  })
}

test "whatever fails in a start, the installer is replaced all at once or not at all" {
  set_time_limit(2m)
  with_ann_as_installer(() => {
    simulate(() => restart_as("bea"))
    has_bea = try_log_in("bea", password).status() == 200
    expect installers() == [if has_bea { "bea" } else { "ann" }]
  })
}
