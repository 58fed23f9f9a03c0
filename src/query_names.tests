import server/scenarios
import ./main { listed, log_in, with_server }

with scenarios

test "a misspelt query name is refused, and an empty value for a known one isn't" {
  with_server(() => {
    installer = log_in("installer")
    _ = main.set_up_lecture_hall(installer)
    _ = main.save_search(installer, "mine", "id = 1")
    expect installer.get("/pairings?below=1920x1080@60").json_at("items")
      == `[{"source":{"id":1,"name":"Stage"},"monitor":{"id":3,"name":"Lectern"},"result":`
        + `{"outcome":"agreed","mode":{"width":1280,"height":720,"refresh_hz":60.000},`
        + `"blanking":"standard","pixel_clock_khz":74250}}]`
    expect listed(installer.get("/pairings?below="), "monitor.name") == ["Wall", "Lectern"]

    for (path, field) in [
      ("/pairings?belw=1920x1080@60", "belw"),
      ("/pairings?limit=1&search=mine&filter=", "search"),
      ("/feeds?source_filter=", "source_filter"),
      ("/devices?kind=source", "kind"),
      ("/searches?sort=name", "sort"),
    ] {
      refused = installer.get(path)
      expect refused.status() == 400 and refused.text_at("field") == field
    }

    expect scenarios.anonymous().get("/pairings?belw=1x1").status() == 401
  })
}
