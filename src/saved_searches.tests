import tasks
import server/scenarios
import server/test_db
import server/two_worlds
import ./main { add_technician, listed, log_in, save_search, with_server }
import ./venues { player_id, spare_id }

with scenarios

test "a saved search is run, narrowed, replaced and deleted" {
  with_server(() => {
    ann = add_technician(venues.hotel().installer, "ann")
    expect save_search(ann, "sharp", "modes.height = 2160 or id = {spare_id}").status() == 204
    expect listed(ann.get("/devices?search=sharp"), "name")
      == ["Player", "Terrace", "Foyer", "Spare"]
    expect listed(ann.get("/devices?search=sharp&filter=accepts_reduced_blanking"), "name")
      == ["Player", "Foyer"]

    expect save_search(ann, "sharp", "modes.height = 720").status() == 204
    expect save_search(ann, "sharp", "colour = 1").status() == 400
    expect save_search(ann, "x".repeat(101), "id = 1").status() == 400
    expect ann.get("/searches").json_at("items")
      == `[{"name":"sharp","filter":"modes.height = 720"}]`
    expect listed(ann.get("/devices?search=sharp"), "name") == ["Laptop"]

    expect ann.delete("/searches/sharp").status() == 204
    expect ann.get("/devices?search=sharp").status() == 404
  })
}

test "a search's name may have a slash, and other characters that are escaped in a path" {
  with_server(() => {
    ann = add_technician(venues.hotel().installer, "ann")
    for name in ["4K/60", "/", "100% of 50%2F", "Écran? #1 & 2+", `a\b`] {
      escaped = name.percent_encode()
      expect save_search(ann, escaped, "id = {player_id}").status() == 204
      expect listed(ann.get("/searches"), "name") == [name]
      expect listed(ann.get("/devices?search={escaped}"), "name") == ["Player"]
      expect ann.delete("/searches/{escaped}").status() == 204
      expect ann.get("/devices?search={escaped}").status() == 404
    }

    // A proxy might take these for another path.
    for name in ["..", "a/../b", "a\nb"] {
      expect save_search(ann, name.percent_encode(), "id = 1").contains("odd_path")
    }
  })
}

test "a saved filter may have 4,000 characters, however many bytes they take" {
  with_server(() => {
    installer = venues.lecture_hall().installer
    expect save_search(installer, "long", `name = "` + "é".repeat(3_991) + `"`).status() == 204
    expect installer.get("/devices?search=long").body == `{"items":[]}`

    refused = save_search(installer, "long", `name = "` + "é".repeat(3_992) + `"`)
    expect refused.status() == 400 and refused.text_at("field") == "filter"
  })
}

test "a technician's searches are their own, and go when they do" {
  with_server(() => {
    installer = log_in("installer")
    (ann, bo) = (add_technician(installer, "ann"), add_technician(installer, "bo"))
    _ = save_search(ann, "mine", "id = 1")
    expect bo.get("/devices?search=mine").status() == 404
    expect bo.delete("/searches/mine").status() == 404
    _ = save_search(bo, "mine", "id = 2")
    expect listed(ann.get("/searches"), "filter") == ["id = 1"]

    _ = installer.delete("/technicians/{main.try_log_in("ann", main.password).text_at("id")}")
    expect test_db.rows("select filter_text from saved_search").size == 1
    expect listed(bo.get("/searches"), "filter") == ["id = 2"]
  })
}

test "of three searches saved at once, only one gets the last place" {
  with_server(() => {
    installer = log_in("installer")
    main.run_sql([
      "insert into saved_search select id, n, '' from st_member, generate_series(1, 999) n",
    ])

    statuses = tasks.map_index(3, i => save_search(installer, "last{i}", "").status())
    expect statuses.sorted() == [204, 409, 409]
    expect save_search(installer, "1", "id = 1").status() == 204
  })
}

test "nobody else can tell what a technician has saved" {
  set_time_limit(5m)
  two_worlds.run(with_server, worlds => {
    installer = venues.hotel().installer
    (ann, bo) = (add_technician(installer, "ann"), add_technician(installer, "bo"))
    _ = save_search(bo, "mine", "id = 2")
    _ = worlds.secretly(owner: ann, outsiders: [bo, scenarios.anonymous()], () => {
      save_search(ann, "rigging", "id = 1")
    })

    worlds.also_get([
      "/searches?limit=1", "/devices?search=rigging", "/pairings?source_search=rigging",
      "/pairings?monitor_search=rigging",
    ])
  })
}
