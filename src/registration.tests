import tasks
import server/scenarios { anonymous, kill, start }
import server/test_db
import ./main { add_device, capabilities, log_in, register, with_server }

with scenarios

test "registering again replaces the whole set, which outlasts a restart" {
  with_server(() => {
    installer = log_in("installer")
    stage = add_device(installer, "Stage", "source")
    expect installer.get("/devices/1").body == `{"id":1,"name":"Stage","kind":"source"}`
    expect register(stage, ["3840x2160@30", "1920x1080@60"], 300_000, true).status() == 204
    expect register(stage, ["1280x720@59.94", "1280x720@59.940"], 165_000).status() == 204

    kill()
    start([])
    shown = installer.get("/devices/1")
    expect shown.json_at("modes") == `[{"width":1280,"height":720,"refresh_hz":59.940}]`
    expect shown.int_at("max_pixel_clock_khz") == 165_000
    expect shown.json_at("accepts_reduced_blanking") == "false"
    expect installer.get("/devices/2").status() == 404
  })
}

test "a key replaces its own set, and nobody else can" {
  with_server(() => {
    installer = log_in("installer")
    (stage, foyer) =
      (add_device(installer, "Stage", "source"), add_device(installer, "Foyer", "monitor"))
    _ = register(foyer, ["1920x1080@60"], 165_000)
    before = installer.get("/devices/{foyer.id}").body

    body = capabilities(["640x480@60"], 25_000)
    expect stage.client.put("/capabilities?id={foyer.id}&device_id={foyer.id}", body).status()
      == 204
    expect stage.client.put("/capabilities", `{"device_id":2,` + body[1..]).status() == 400
    for person in [installer, main.add_technician(installer, "ann"), anonymous()] {
      expect person.put("/capabilities", body).status() == 401
    }

    expect installer.get("/devices/{foyer.id}").body == before
    expect installer.get("/devices/{stage.id}").int_at("max_pixel_clock_khz") == 25_000
  })
}

test "a key is refused by every other route, and changes nothing there" {
  with_server(() => {
    installer = main.set_up_venue()
    ann = main.add_technician(installer, "ann")
    ann_id = installer.get("/technicians").text_at("items.0.id")
    extra = add_device(installer, "Extra", "source")
    before = test_db.rows("select * from capability_set order by device_id")
    for route in [
      "GET /devices",
      "POST /devices",
      "GET /devices/1",
      "DELETE /devices/1",
      "POST /devices/1/key",
      "DELETE /devices/1/key",
      "GET /pairings",
      "GET /pairings/1/3",
      "GET /searches",
      "PUT /searches/a",
      "DELETE /searches/a",
      "GET /technicians",
      "POST /technicians",
      "DELETE /technicians/ANN",
      "POST /password",
      "POST /logout",
    ] {
      (method, path) = route.cut(' ')
      expect extra.client.call(method, (path else "").replace("ANN", ann_id), "").status() == 401
    }

    expect test_db.rows("select * from capability_set order by device_id") == before
    expect ann.get("/searches").status() == 200 and register(extra, [], 1).status() == 204
  })
}

// Boxes of one model may well send the same idempotency key, with the same set.
test "one device's idempotency key doesn't answer for another's, or undo a later set" {
  with_server(() => {
    installer = log_in("installer")
    devices = [add_device(installer, "Stage", "source"), add_device(installer, "Spare", "source")]
    body = capabilities(["640x480@60"], 25_000)
    for device in devices {
      booting = device.client.with_header("idempotency-key", "first-boot")
      expect booting.put("/capabilities", body).status() == 204
      expect installer.get("/devices/{device.id}").int_at("max_pixel_clock_khz") == 25_000

      expect register(device, [], 1).status() == 204
      expect booting.put("/capabilities", body).status() == 204
      expect installer.get("/devices/{device.id}").int_at("max_pixel_clock_khz") == 1
    }
  })
}

test "a set that's refused leaves the last one" {
  with_server(() => {
    installer = log_in("installer")
    stage = add_device(installer, "Stage", "source")
    many = List.filled_by(257, i => "{i + 1}x65535@1000")
    expect register(stage, many[..256].map(mode => mode[..]), Int.max_value()).status() == 204
    expect register(stage, many.map(mode => mode[..]), 1).status() == 400
    for mode in ["0x480@60", "640x65536@60", "640x480@0", "640x480@1000.001", "640x480@59.9401"] {
      expect register(stage, [mode], 1).status() == 400
    }

    expect register(stage, ["640x480@60"], 0).status() == 400
    expect stage.client.put("/capabilities", `{"modes":[],"max_pixel_clock_khz":1}`).status() == 400
    expect installer.get("/devices/1").int_at("modes.size") == 256
  })
}

test "while devices register at once, nobody sees a mix of two sets" {
  with_server(() => {
    installer = log_in("installer")
    devices = [add_device(installer, "Stage", "source"), add_device(installer, "Foyer", "monitor")]
    for device in devices { _ = register(device, ["1x1@60"], 1) }
    simulate(only: [], () => {
      _ = tasks.map_index(6, i => {
        device = devices[i % 2]
        expect register(device, ["{i + 2}x1@60"], i + 2).status() == 204
        shown = installer.get("/devices/{device.id}")
        expect shown.int_at("modes.size") == 1
        expect shown.int_at("modes.0.width") == shown.int_at("max_pixel_clock_khz")
        expect shown.int_at("modes.0.width") % 2 == i % 2
        0
      })
    })
  })
}
