import server/scenarios { Reply, TestClient }
import ./main { listed, set_up_venue, with_server }

with scenarios

fn search_for(client: TestClient, filter: Str) -> Reply {
  client.get("/devices?filter={filter.percent_encode()}")
}

test "devices are found by their ceiling, their blanking and their modes" {
  with_server(() => {
    ann = main.add_technician(set_up_venue(), "ann")
    cases: [(Str, Str)] = [
      ("", "Stage Laptop Wall Foyer Bar Spare"),
      ("max_pixel_clock_khz >= 340000", "Stage Wall Foyer"),
      (`kind = "monitor" and accepts_reduced_blanking`, "Foyer"),
      ("modes.refresh_hz = 59.94", "Bar"),
      ("modes.refresh_hz > 60", "Laptop"),
      ("modes.any(width >= 1920 and refresh_hz > 60)", ""),
      ("not modes.height = 2160 and registered_at != null", "Laptop Bar"),
      ("registered_at = null", "Spare"),
      (`name = "'; drop table device; --"`, ""),
    ]
    for (filter, names) in cases {
      expect listed(search_for(ann, filter), "name").join(" ") == names
    }
  })
}

test "a filter that makes no sense is refused" {
  with_server(() => {
    installer = main.log_in("installer")
    for filter in ["colour = 1", "modes.depth > 8", `max_pixel_clock_khz > "fast"`, "id >"] {
      expect search_for(installer, filter).status() == 400
    }

    expect search_for(installer, List.filled(20, "modes.any()").join(" or ")).status() == 200
    expect search_for(installer, List.filled(21, "modes.any()").join(" or ")).status() == 400
    expect installer.get("/devices?sort=colour").status() == 400
  })
}

test "results are sorted and paged" {
  with_server(() => {
    installer = set_up_venue()
    path = "/devices?sort=max_pixel_clock_khz,-name&limit=4"
    first = installer.get(path)
    expect listed(first, "name") == ["Laptop", "Bar", "Foyer", "Wall"]
    last = installer.get("{path}&after={first.text_at("next")}")
    expect listed(last, "name") == ["Stage", "Spare"] and not last.body.contains("next")
    expect listed(installer.get("/devices?sort=modes.height&limit=1"), "name") == ["Laptop"]
  })
}
