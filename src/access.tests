import server/access_test { Customer }
import server/request_search
import server/scenarios
import server/test_db
import ./main { with_server }

with scenarios

fn set_up_technician(name: Str) -> Customer {
  installer = main.log_in("installer")
  technician = main.add_technician(installer, name)
  source = main.add_device(installer, "{name}'s source", "source")
  monitor = main.add_device(installer, "{name}'s monitor", "monitor")
  for device in [source, monitor] { _ = main.register(device, ["1920x1080@60"], 165_000) }
  for search in ["first", "second"] {
    _ = main.save_search(technician, "{name}-{search}", `name != "` + name + `"`)
  }

  _ = technician.get("/searches?after={technician.get("/searches?limit=1").text_at("next")}")
  _ = technician.get("/devices?search={name}-first&filter=modes.width%3E1&sort=name")
  _ = technician.get("/pairings/{source.id}/{monitor.id}")
  _ = technician.get("/pairings?below=3840x2160@60&source_search={name}-first&after=0-0")
  feed = main.feed_body("{name}'s hall", source.id, [(monitor.id, 165_000)], 340_000)
  feed_id = installer.post("/feeds", feed).int_at("id")
  planned = main.enroll(installer, "{name}'s planned", "monitor").int_at("id")
  wider = main.feed_body("{name}'s hall", source.id, [(monitor.id, 165_000), (planned, none)])
  _ = installer.put("/feeds/{feed_id}", wider)
  for _ in 0..2 { _ = installer.post("/feeds/{feed_id}/undo", "") }
  _ = technician.get("/feeds/{feed_id}")
  _ = technician.get("/feeds?below=3840x2160@60&after=0")
  Customer {
    people: [technician],
    staff: [installer],
    staff_only: [
      "/technicians/*",
      "POST /devices",
      "DELETE /devices/:id",
      "/devices/:id/key",
      "POST PUT DELETE /feeds/*",
    ],
  }
}

fn set_up_technician_and_device(name: Str) -> Customer {
  var customer = set_up_technician(name)
  device = main.add_device(customer.staff[0], "{name}'s spare", "monitor")
  _ = main.register(
    device,
    ["1920x1080@60 standard=148500 reduced=138500", "1280x720@59.94"],
    165_000,
  )
  customer.people.push(device.client)
  customer
}

// The access test can't tell that a device is signed in, since it may read nothing. So these rules
// can't be about a working key, and registration.tests has those.
fn set_up_with_rules(name: Str) -> Customer {
  var customer = set_up_technician_and_device(name)
  (technician, installer) = (copy customer.people[0], copy customer.staff[0])
  retired = main.add_device(installer, "{name}'s retired", "source")
  _ = main.register(retired, ["1280x720@60"], 165_000)
  _ = installer.delete("/devices/{retired.id}/key")
  customer.refused = [
    (technician, "PUT /capabilities"),
    (installer, "PUT /capabilities"),
    (retired.client, "/* except /login /healthz"),
  ]
  customer.never_changes = [
    ([technician], "select * from capability_set order by device_id"),
    ([technician], "select * from device order by id"),
    ([technician], "select * from feed order by id"),
    ([technician], "select * from feed_monitor order by feed_id, place"),
    ([technician], "select * from earlier_patch order by feed_id"),
  ]
  customer
}

// This finds each route by itself, including any that's added later.
test "technicians and devices are kept apart, and out of the installer's routes" {
  set_time_limit(5m)
  access_test.run(
    with_server,
    set_up_with_rules,
    [:shared("GET /devices/*"), :shared("GET /pairings/*"), :shared("GET /feeds/*")],
    read_rows: test_db.rows,
  )
}

test "no request gets a 500" (seed: request_search.Seed) {
  set_time_limit(5m)
  request_search.run(with_server, seed, set_up_technician_and_device, requests: 400)
}
