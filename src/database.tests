import sql
import server/scenarios { as_user }
import ./main { TestDevice }

with scenarios

// The program wrote these rows before a device could give its own clocks. The installer's is left
// out and made afresh, because a real password hash doesn't match in a scene.
const rows_without_clocks: [Sql] = [
  "insert into device (name, kind) values ('Stage', 'source'), ('Foyer', 'monitor'), ('Bar', 'monitor')",
  """
    insert into st_key (id, sum, holder, maker, scopes, name, made, kind)
    values ('12953447b618b3e4', decode('4d872e50dd80d0b9e11869bb1477e9dbe21bf185294b87088bea1a8ac2dc4aa4', 'hex'),
      'tenant:device:2', 'm06647a82c73a1904b67fc34e115c1524', '', 'device 2', '2027-01-07 13:06:43.293506+00', 'device')
    """,
  """
    insert into capability_set values
      (1, '[\{"width": 1600, "height": 900, "refresh_hz": 60.000}, \{"width": 1280, "height": 720, "refresh_hz": 60.000},
        \{"width": 1920, "height": 1080, "refresh_hz": 59.940}]', true, 165000, '2027-01-07 13:06:43.264115+00'),
      (2, '[\{"width": 1280, "height": 720, "refresh_hz": 60.000}, \{"width": 1600, "height": 900, "refresh_hz": 60.000}]',
        true, 100000, '2027-01-07 13:06:43.298262+00'),
      (3, '[\{"width": 1920, "height": 1080, "refresh_hz": 59.940}]', false, 140000, '2027-01-07 13:06:43.327314+00')
    """,
]

// The replies are the ones that that program gave.
test "a database from before given clocks keeps its devices, keys and answers" {
  main.run_scene(migrations: Migrations.steps[..8], inserts: rows_without_clocks, () => {
    installer = main.log_in("installer")
    expect installer.get("/devices/1").body
      == `{"id":1,"name":"Stage","kind":"source","accepts_reduced_blanking":true,`
        + `"max_pixel_clock_khz":165000,"registered_at":"2027-01-07T13:06:43.264115Z","modes":[`
        + `{"width":1600,"height":900,"refresh_hz":60.000},`
        + `{"width":1280,"height":720,"refresh_hz":60.000},`
        + `{"width":1920,"height":1080,"refresh_hz":59.940}]}`
    expect installer.get("/pairings").body
      == `{"items":[{"source":{"id":1,"name":"Stage"},"monitor":{"id":2,"name":"Foyer"},"result":`
        + `{"outcome":"agreed","mode":{"width":1600,"height":900,"refresh_hz":60.000},`
        + `"blanking":"reduced","pixel_clock_khz":97750}},`
        + `{"source":{"id":1,"name":"Stage"},"monitor":{"id":3,"name":"Bar"},"result":`
        + `{"outcome":"no_mode","reason":"over_ceiling",`
        + `"source_max_pixel_clock_khz":165000,"monitor_max_pixel_clock_khz":140000}}]}`

    key = "device_7ff437ac10e756cb101851d0b832cc53"
    foyer = TestDevice {
      id: 2,
      client: as_user("Foyer").with_header("authorization", "Bearer {key}"),
    }

    expect main.register(foyer, ["1280x720@60"], 100_000, true).status() == 204
    expect installer.get("/pairings/1/2").int_at("result.pixel_clock_khz") == 64_000

    // It's from before feeds too.
    hall = installer.post("/feeds", main.feed_body("Hall", 1, [(2, none)]))
    expect hall.json_at("result") == installer.get("/pairings/1/2").json_at("result")
  })
}

const rows_without_undo: [Sql] = [
  "insert into device (name, kind) values ('Stage', 'source'), ('Foyer', 'monitor'), ('Bar', 'monitor')",
  "insert into feed (name, source_id, max_pixel_clock_khz) values ('Hall', 1, 340000)",
  "insert into feed_monitor values (1, 0, 3, 297000), (1, 1, 2, null)",
]

fn with_feed_from_before_undo(scene: fn()) {
  main.run_scene(migrations: Migrations.steps[..9], inserts: rows_without_undo, scene)
}

test "a feed from before undo has nothing to undo, until it's replaced" {
  with_feed_from_before_undo(() => {
    installer = main.log_in("installer")
    hall = installer.get("/feeds/1")
    expect installer.post("/feeds/1/undo", "").text_at("code") == "nothing_to_undo"

    expect installer.put("/feeds/1", main.feed_body("Gala", 1, [(2, none)])).status() == 204
    expect installer.post("/feeds/1/undo", "").status() == 204
    expect installer.get("/feeds/1").body == hall.body
  })
}

// The statements are the ones that that build sends.
test "a replacement by a build from before undo leaves no outdated patch to go back to" {
  with_feed_from_before_undo(() => {
    installer = main.log_in("installer")
    expect installer.put("/feeds/1", main.feed_body("Gala", 1, [(2, none)])).status() == 204
    main.run_sql([
      "update feed set name = 'Talk', source_id = 1, max_pixel_clock_khz = null where id = 1",
      "delete from feed_monitor where feed_id = 1",
      "insert into feed_monitor values (1, 0, 3, null)",
    ])

    expect installer.post("/feeds/1/undo", "").text_at("code") == "nothing_to_undo"
    expect installer.get("/feeds/1").text_at("name") == "Talk"
  })
}
