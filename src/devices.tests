import sim
import tasks
import server/scenarios { anonymous }
import ./main { log_in, with_server }
import ./venues

with scenarios

test "the installer enrolls devices, each under a name of its own" {
  with_server(() => {
    installer = log_in("installer")
    expect main.enroll(installer, "Stage", "source").body
      == `{"id":1,"name":"Stage","kind":"source"}`
    expect main.enroll(installer, "Stage", "monitor").contains("name_taken")
    expect main.enroll(installer, "", "monitor").status() == 400
    expect main.enroll(installer, "Foyer", "toaster").status() == 400
    expect main.enroll(anonymous(), "Foyer", "monitor").status() == 401
  })
}

test "of three enrollments at once, only one gets the last place" {
  inserts: [Sql] = [
    "insert into device (name, kind) select n, 'source' from generate_series(1, 1999) n",
  ]
  main.run_scene(inserts: inserts, () => {
    installer = log_in("installer")
    replies = tasks.map_index(3, i => main.enroll(installer, "Camera {i}", "source"))
    expect replies.count(reply => reply.status() == 201) == 1
    expect replies.count(reply => reply.contains("too_many_devices")) == 2
    expect main.enroll(installer, "Foyer", "monitor").status() == 201
  })
}

// Each seed runs the tasks in another order.
test "a device that's removed loses its key and its pairings, even while it registers" (
  _seed: sim.Seed,
) {
  with_server(() => {
    installer = venues.hotel().installer
    old = main.add_device(installer, "Old", "source")
    _ = main.register(old, [], 1)
    expect installer.get("/pairings").int_at("items.size") == 9
    expect main.add_technician(installer, "ann").delete("/devices/{old.id}").status() == 403

    statuses = simulate(only: [], () => tasks.map_index(2, i => {
      if i == 0 {
        main.register(old, [], 2).status()
      } else {
        installer.delete("/devices/{old.id}").status()
      }
    }))

    expect statuses[0] is 204 | 401 and statuses[1] == 204
    expect main.register(old, [], 1).status() == 401
    expect installer.get("/pairings").int_at("items.size") == 6
    expect installer.delete("/devices/{old.id}").status() == 404
  })
}
