import json
import tasks
import server/scenarios { TestClient }
import ./main { add_device, log_in, request_key, with_key, with_server }

with scenarios

fn can_register(client: TestClient) -> Bool {
  status = client.put("/capabilities", main.capabilities([], 1)).status()
  expect status is 204 | 401
  status == 204
}

test "a key needs the installer's password, and does nothing but register" {
  with_server(() => {
    installer = log_in("installer")
    stage = add_device(installer, "Stage", "source")
    expect installer.post("/devices/1/key", `{"password":"a wrong guess"}`).status() == 403
    expect request_key(installer, 2).status() == 404
    expect request_key(main.add_technician(installer, "ann"), 1).status() == 403
    expect request_key(stage.client, 1).status() == 401
    expect stage.client.get("/devices/1").status() == 401
    expect can_register(stage.client)
  })
}

test "a key ends when it's replaced or revoked, and other devices keep theirs" {
  with_server(() => {
    installer = log_in("installer")
    (stage, foyer) =
      (add_device(installer, "Stage", "source"), add_device(installer, "Foyer", "monitor"))
    renewed = with_key(request_key(installer, stage.id))
    expect can_register(renewed) and not can_register(stage.client)
    expect installer.delete("/devices/{stage.id}/key").status() == 204
    expect can_register(foyer.client) and not can_register(renewed)
  })
}

test "a key outlasts the session and the password that made it" {
  with_server(() => {
    installer = log_in("installer")
    stage = add_device(installer, "Stage", "source")
    body = json.object().put("password", main.password).put("new_password", "a newer one").finish()
    expect installer.post("/password", body).status() == 200
    scenarios.move_clock(400 * 24h)
    expect can_register(stage.client)
  })
}

test "of the keys that are issued at once for a device, one works" {
  with_server(() => {
    installer = log_in("installer")
    id = main.enroll(installer, "Stage", "source").int_at("id")
    clients = tasks.map_index(3, _ => with_key(request_key(installer, id)))
    expect clients.count(client => can_register(client)) == 1
  })
}
