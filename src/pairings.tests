import server/scenarios
import ./main { add_device, log_in, register, with_server }

with scenarios

test "a pairing's mode follows each side's latest set" {
  with_server(() => {
    installer = log_in("installer")
    ann = main.add_technician(installer, "ann")
    (stage, foyer) =
      (add_device(installer, "Stage", "source"), add_device(installer, "Foyer", "monitor"))
    modes: [Str] = ["1920x1080@60", "3840x2160@30", "3840x2160@60"]
    _ = register(stage, modes, 600_000, true)
    _ = register(foyer, modes, 340_000)
    expect ann.get("/pairings/1/2").body
      == `{"source":{"id":1,"name":"Stage"},"monitor":{"id":2,"name":"Foyer"},"result":`
        + `{"outcome":"agreed","mode":{"width":3840,"height":2160,"refresh_hz":30.000},`
        + `"blanking":"standard","pixel_clock_khz":297000}}`

    _ = register(foyer, modes, 540_000, true)
    expect ann.get("/pairings/1/2").json_at("result")
      == `{"outcome":"agreed","mode":{"width":3840,"height":2160,"refresh_hz":60.000},`
        + `"blanking":"reduced","pixel_clock_khz":533250}`

    _ = register(stage, modes, 100_000, true)
    expect ann.get("/pairings/1/2").json_at("result")
      == `{"outcome":"no_mode","reason":"over_ceiling",`
        + `"source_max_pixel_clock_khz":100000,"monitor_max_pixel_clock_khz":540000}`

    _ = register(stage, ["1280x720@60"], 100_000)
    expect ann.get("/pairings/1/2").text_at("result.reason") == "nothing_in_common"
  })
}

test "a pairing is a source and then a monitor, which have both registered" {
  with_server(() => {
    installer = log_in("installer")
    (stage, foyer) =
      (add_device(installer, "Stage", "source"), add_device(installer, "Foyer", "monitor"))
    expect installer.get("/pairings/1/2").contains("the source hasn't registered")
    _ = register(stage, ["1920x1080@60"], 165_000)
    expect installer.get("/pairings/1/2").status() == 409
    expect installer.get("/pairings/1/2").contains("the monitor hasn't registered")

    _ = register(foyer, ["1920x1080@60"], 165_000)
    expect installer.get("/pairings/1/2").status() == 200
    expect stage.client.get("/pairings/1/2").status() == 401
    for ids in ["2/1", "1/1", "2/2", "1/3", "3/2"] {
      expect installer.get("/pairings/{ids}").status() == 404
    }
  })
}
