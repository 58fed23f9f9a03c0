import sim
import sql
import tasks
import server/scenarios { Reply }
import ./feeds { add_feed, plain_feed }
import ./main { add_device, feed_body, register, summary, with_server }
import ./venues { backdrop_id, lectern_id, mixer_id, projector_id, prompter_id, stage_id, wall_id }

with scenarios

// ## Replacing and removing

test "a feed that's replaced keeps its id and nothing else" {
  with_server(() => {
    installer = venues.theatre().installer
    laptop = add_device(installer, "Laptop", "source")
    old_body =
      feed_body("Old", laptop.id, [(backdrop_id, 1), (projector_id, 2), (prompter_id, 3)], 4)
    _ = add_feed(installer, old_body)
    side = add_feed(installer, plain_feed("Side", [backdrop_id]))

    expect installer.put("/feeds/1", plain_feed("Hall", [prompter_id, projector_id])).status()
      == 204
    hall = installer.get("/feeds/1")
    expect hall.body.starts_with(`{"id":1,"name":"Hall","source_id":1,"max_pixel_clock_khz":null,`)
    expect hall.int_at("monitors.size") == 2
    expect hall.int_at("monitors.0.monitor_id") == prompter_id
    expect hall.int_at("monitors.1.monitor_id") == projector_id
    expect summary(hall) == "1280x800@60 reduced 71000"

    // It may keep its own name.
    all_three = plain_feed("Hall", [backdrop_id, projector_id, prompter_id])
    expect installer.put("/feeds/1", all_three).status() == 204
    expect summary(installer.get("/feeds/1")) == "1280x720@60 standard 74250"
    expect installer.get("/feeds/2").body == side.body
  })
}

test "a feed that's removed is unknown, and frees its name" {
  with_server(() => {
    installer = venues.theatre().installer
    body = plain_feed("Hall", [backdrop_id])
    _ = add_feed(installer, body)
    side = add_feed(installer, plain_feed("Side", [backdrop_id]))
    expect installer.delete("/feeds/1").status() == 204
    for method in ["GET", "PUT", "DELETE"] {
      expect installer.call(method, "/feeds/1", if method == "PUT" { body } else { "" }).status()
        == 404
    }

    expect installer.get("/feeds/2").body == side.body
    expect add_feed(installer, body).int_at("id") == 3
  })
}

test "a repeated request makes one feed, and shows it as it is now" {
  with_server(() => {
    installer = venues.theatre().installer
    (retrying, body) =
      (installer.with_header("idempotency-key", "a"), plain_feed("Hall", [backdrop_id]))
    expect add_feed(retrying, body).body == add_feed(retrying, body).body

    _ = installer.put("/feeds/1", plain_feed("Hall", [prompter_id]))
    expect add_feed(retrying, body).int_at("monitors.0.monitor_id") == prompter_id

    _ = installer.delete("/feeds/1")
    expect retrying.post("/feeds", body).text_at("code") == "already_done"
  })
}

// ## Removing a device

test "a device can't be removed while it's in a feed, and keeps its set and its key" {
  with_server(() => {
    venue = venues.theatre()
    installer = venue.installer
    _ = add_feed(installer, plain_feed("Hall", [projector_id, backdrop_id]))
    for device in [venue.device(backdrop_id), venue.device(mixer_id)] {
      before = installer.get("/devices/{device.id}").body
      refused = installer.delete("/devices/{device.id}")
      expect refused.status() == 409
      expect refused.body == `{"error":"the device is in the feed \"Hall\"","code":"in_feed"}`
      expect installer.get("/devices/{device.id}").body == before
      expect register(device, venues.backdrop_modes, 600_000).status() == 204
    }

    _ = installer.put("/feeds/1", plain_feed("Hall", [projector_id]))
    expect installer.delete("/devices/{backdrop_id}").status() == 204
    expect installer.delete("/devices/{mixer_id}").status() == 409
    _ = installer.delete("/feeds/1")
    for id in [mixer_id, projector_id] { expect installer.delete("/devices/{id}").status() == 204 }
  })
}

test "the refusal names a feed that has the device, whatever its name" {
  with_server(() => {
    installer = venues.theatre().installer
    _ = add_feed(installer, plain_feed("Hall", [backdrop_id]))
    for name in [`Écran "2" \ {name}`, "a\nb", "字".repeat(100)] {
      id = add_feed(installer, plain_feed(name, [prompter_id])).int_at("id")
      expect installer.delete("/devices/{prompter_id}").text_at("error").contains(name)
      _ = installer.delete("/feeds/{id}")
    }
  })
}

test "the refusal names the feed that was made first, though it got the device last" {
  with_server(() => {
    installer = venues.lecture_hall().installer
    _ = add_feed(installer, feed_body("Zoo", stage_id, [(lectern_id, none)]))
    _ = add_feed(installer, feed_body("Atrium", stage_id, [(wall_id, none)]))
    expect installer.put("/feeds/1", feed_body("Zoo", stage_id, [(wall_id, none)])).status() == 204
    for (feed_id, name) in [(1, "Zoo"), (2, "Atrium")] {
      refused = installer.delete("/devices/{wall_id}")
      expect refused.status() == 409 and refused.text_at("code") == "in_feed"
      expect refused.text_at("error") == `the device is in the feed "` + name + `"`
      expect installer.delete("/feeds/{feed_id}").status() == 204
    }
  })
}

test "the key of a device that's in a feed can be revoked, and the feed keeps its mode" {
  with_server(() => {
    venue = venues.theatre()
    installer = venue.installer
    hall = add_feed(installer, plain_feed("Hall", [backdrop_id]))
    expect installer.delete("/devices/{backdrop_id}/key").status() == 204
    expect register(venue.device(backdrop_id), [], 1).status() == 401
    expect installer.get("/feeds/1").body == hall.body
  })
}

// ## Refusals

test "a technician may only read a feed" {
  with_server(() => {
    installer = venues.theatre().installer
    ann = main.add_technician(installer, "ann")
    hall = add_feed(installer, plain_feed("Hall", [backdrop_id]))
    body = plain_feed("Side", [prompter_id])
    for refused in [ann.post("/feeds", body), ann.put("/feeds/1", body), ann.delete("/feeds/1")] {
      expect refused.status() == 403 and refused.body == main.enroll(ann, "Foyer", "monitor").body
    }

    expect ann.get("/feeds/1").body == hall.body
  })
}

// Each comes with the field that's at fault.
fn bad_feeds() -> List<(Text, Text)> {
  good = feed_body("Side", mixer_id, [(backdrop_id, 165_000)], 340_000)
  [
    (feed_body("Side", backdrop_id, [(backdrop_id, none)]), "source_id"),
    (feed_body("Side", Int.max_value(), [(backdrop_id, none)]), "source_id"),
    (plain_feed("Side", []), "monitors"),
    (plain_feed("Side", List.filled_by(65, i => i + 2)), "monitors"),
    (plain_feed("Side", [backdrop_id, backdrop_id]), "monitors[1].monitor_id"),
    (plain_feed("Side", [backdrop_id, mixer_id]), "monitors[1].monitor_id"),
    (plain_feed("Side", [backdrop_id, 99]), "monitors[1].monitor_id"),
    (good.replace("165000", "0"), "monitors[0].max_pixel_clock_khz"),
    (good.replace("165000", "1.5"), "monitors[0].max_pixel_clock_khz"),
    (good.replace("340000", "0"), "max_pixel_clock_khz"),
    (good.replace("Side", ""), "name"),
    (good.replace("Side", "é".repeat(101)), "name"),
    (good.replace("Side", `a\u0000b`), "name"),
  ]
}

test "a bad feed is refused by the field that's at fault, and isn't saved" {
  with_server(() => {
    installer = venues.theatre().installer
    for (body, field) in bad_feeds() {
      refused = installer.post("/feeds", body)
      expect refused.status() == 400 and refused.text_at("field") == field
    }

    name = "é".repeat(100)
    nulls = feed_body(name, mixer_id, [(backdrop_id, 7)], 7).replace(":7", ":null")
    expect add_feed(installer, nulls).int_at("id") == 1

    taken = installer.post("/feeds", plain_feed(name, [prompter_id]))
    expect taken.status() == 409 and taken.text_at("code") == "name_taken"
    expect installer.get("/feeds/2").status() == 404
  })
}

test "a replacement that's refused leaves the feed as it was" {
  with_server(() => {
    installer = venues.theatre().installer
    hall = add_feed(installer, feed_body("Hall", mixer_id, [(projector_id, 160_000)], 300_000))
    for (body, field) in bad_feeds() {
      refused = installer.put("/feeds/1", body)
      expect refused.status() == 400 and refused.text_at("field") == field
    }

    _ = add_feed(installer, plain_feed("Side", [backdrop_id]))
    taken = installer.put("/feeds/1", plain_feed("Side", [backdrop_id]))
    expect taken.status() == 409 and taken.text_at("code") == "name_taken"
    expect installer.get("/feeds/1").body == hall.body
  })
}

test "an unknown feed is reported first, then its devices in order, and then its name" {
  with_server(() => {
    installer = venues.lecture_hall().installer
    _ = add_feed(installer, feed_body("Atrium", stage_id, [(wall_id, none)]))
    backwards = feed_body("Atrium", wall_id, [(stage_id, none)])
    expect installer.put("/feeds/2", backwards).status() == 404

    repeated = feed_body("Atrium", stage_id, [(wall_id, none), (wall_id, none), (stage_id, none)])
    for (body, field) in [(backwards, "source_id"), (repeated, "monitors[1].monitor_id")] {
      refused = installer.post("/feeds", body)
      expect refused.status() == 400 and refused.text_at("field") == field
    }
  })
}

const all_but_one_feed: [Sql] = [
  "insert into device (name, kind) values ('Mixer', 'source'), ('Backdrop', 'monitor')",
  "insert into feed (name, source_id) select n, 1 from generate_series(1, 1999) n",
  "insert into feed_monitor select id, 0, 2 from feed",
]

test "of three feeds added at once, only one gets the last place" {
  main.run_scene(inserts: all_but_one_feed, () => {
    installer = main.log_in("installer")
    replies =
      tasks.map_index(3, i => installer.post("/feeds", plain_feed("Hall {i}", [backdrop_id])))
    expect replies.map(reply => reply.status()).sorted() == [201, 409, 409]
    expect replies.count(reply => reply.contains("too_many_feeds")) == 2

    expect installer.put("/feeds/1", plain_feed("Side", [backdrop_id])).status() == 204
    expect installer.delete("/feeds/2").status() == 204
    expect installer.post("/feeds", plain_feed("Bar", [backdrop_id])).status() == 201
  })
}

// ## Races
// Each seed runs the tasks in another order.

test "a device is put in a feed or is removed, and never both" (_seed: sim.Seed) {
  (is_new, device_id) = (each(true, false), each(mixer_id, backdrop_id))
  with_server(() => {
    installer = venues.theatre().installer
    laptop_id = main.enroll(installer, "Laptop", "source").int_at("id")
    _ = add_feed(installer, feed_body("Side", laptop_id, [(prompter_id, none)]))
    body = plain_feed("Hall", [projector_id, backdrop_id])
    replies = simulate(only: [], () => tasks.map_index(2, i => {
      if i == 0 { return installer.delete("/devices/{device_id}") }
      if is_new { installer.post("/feeds", body) } else { installer.put("/feeds/1", body) }
    }))

    (removal, saving) = (replies[0], replies[1])
    is_saved = main.listed(installer.get("/feeds"), "name").has("Hall")
    expect installer.get("/devices/{device_id}").status() == if is_saved { 200 } else { 404 }
    if is_saved {
      expect saving.status() == if is_new { 201 } else { 204 }
      expect removal.text_at("code") == "in_feed" and removal.contains("Hall")
    } else {
      expect removal.status() == 204 and saving.status() == 400
      expect saving.text_at("field")
        == if device_id == mixer_id { "source_id" } else { "monitors[1].monitor_id" }
    }
  })
}

test "of three feeds given one name at once, only one gets it" (_seed: sim.Seed) {
  with_server(() => {
    installer = venues.theatre().installer
    for name in ["A", "B"] { _ = add_feed(installer, plain_feed(name, [backdrop_id])) }
    body = plain_feed("Hall", [backdrop_id])
    replies = simulate(only: [], () => tasks.map_index(3, i => {
      if i == 0 { installer.post("/feeds", body) } else { installer.put("/feeds/{i}", body) }
    }))

    expect replies.count(reply => reply.status() is 201 | 204) == 1
    expect replies.count(reply => reply.contains("name_taken")) == 2
    expect main.listed(installer.get("/feeds"), "name").count(name => name == "Hall") == 1
  })
}

// Each part of a feed shows its version, so a mix of two feeds is like no feed at all.
fn versioned(version: Int) -> Text {
  outputs: List<(Int, Int?)> = List.filled_by(version % 3 + 1, i => (backdrop_id + i, version))
  feed_body("Hall {version}", mixer_id, outputs, version)
}

fn version_shown(shown: Reply, at: Str = "") -> Int {
  version = shown.int_at("{at}max_pixel_clock_khz")
  expect shown.text_at("{at}name") == "Hall {version}"
  expect shown.int_at("{at}monitors.size") == version % 3 + 1
  for i in 0..version % 3 + 1 {
    expect shown.int_at("{at}monitors.{i}.max_pixel_clock_khz") == version
  }

  expect summary(shown, "{at}result") == "over_ceiling {version} {version}"
  version
}

test "while a feed is replaced by several at once, nobody sees a mix of two" (_seed: sim.Seed) {
  with_server(() => {
    installer = venues.theatre().installer
    _ = add_feed(installer, versioned(1))
    simulate(only: [], () => {
      _ = tasks.map_index(4, i => {
        expect installer.put("/feeds/1", versioned(i + 2)).status() == 204
        expect version_shown(installer.get("/feeds/1")) > 1
        expect version_shown(installer.get("/feeds"), "items.0.") > 1
        0
      })
    })
  })
}

test "whatever fails, a feed is all of the old one or all of the new" {
  set_time_limit(2m)
  with_server(() => {
    installer = venues.theatre().installer
    _ = add_feed(installer, versioned(1))
    reply = simulate(() => installer.put("/feeds/1", versioned(2)))
    version = version_shown(installer.get("/feeds/1"))
    expect version == 2 or (version == 1 and reply.end is not :status(204))
  })
}
