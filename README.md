# Display Mode Negotiator
An HTTP service on Postgres that says which display mode each source and monitor will agree on. Devices register what they can do, and it picks the best common mode by area, then refresh, then blanking, within both pixel-clock ceilings. [NOTES.md](NOTES.md) has the choices that the spec left open.

## Running it
Build it with `stet build`, and give it an empty database in Postgres 14 or later. The installer's account is made the first time. `HOST`, `PORT` and `HOSTS` say where it listens and which names it answers to.

    export DATABASE_URL=postgres://app@localhost/venue INSTALLER_NAME=installer INSTALLER_PASSWORD='choose a password'
    tmp/main

In another shell, enroll a source and a monitor, have each register, and ask about them:

    api=http://127.0.0.1:8080
    me="Authorization: Bearer $(curl -s $api/login --json '{"name":"installer","password":"choose a password"}' | jq -r .token)"

    for kind in source monitor; do
      id=$(curl -s $api/devices -H "$me" --json "{\"name\":\"First $kind\",\"kind\":\"$kind\"}" | jq .id)
      key=$(curl -s $api/devices/$id/key -H "$me" --json '{"password":"choose a password"}' | jq -r .key)
      curl -s -X PUT $api/capabilities -H "Authorization: Bearer $key" --json '{
        "modes": [{"width":1920,"height":1080,"refresh_hz":59.94}, {"width":3840,"height":2160,"refresh_hz":60}],
        "accepts_reduced_blanking": false, "max_pixel_clock_khz": 340000}'
    done

    curl -s $api/pairings/1/2 -H "$me"
    curl -s "$api/pairings?below=3840x2160@60" -H "$me"
    curl -sG $api/devices -H "$me" --data-urlencode 'filter=kind = "monitor" and modes.refresh_hz >= 60'

A pairing has its `source`, its `monitor` and a `result`, which is one of these:

    {"outcome":"agreed","mode":{"width":1920,"height":1080,"refresh_hz":59.940},"blanking":"standard","pixel_clock_khz":148352}
    {"outcome":"no_mode","reason":"over_ceiling","source_max_pixel_clock_khz":100000,"monitor_max_pixel_clock_khz":340000}

The other `reason` is `nothing_in_common`.

## Routes
| Who | Route | What it does |
|-|-|-|
| Anyone | `POST /login` `{name, password}` | Returns a `token` |
| | `GET /healthz` | Says whether it's ready |
| A device | `PUT /capabilities` | Replaces its own set |
| A technician or the installer | `GET /pairings/:source_id/:monitor_id` | The mode that they'll use |
| | `GET /pairings` | Every pairing, or those `below` a target such as `3840x2160` or `3840x2160@60`. Narrow it with `source_filter`, `source_search`, `monitor_filter` and `monitor_search` |
| | `GET /devices` | Takes a `filter`, the name of a saved `search`, and a `sort` such as `-max_pixel_clock_khz,name` |
| | `GET /devices/:id` | One device, with its modes |
| | `PUT /searches/:name` `{filter}`, `DELETE /searches/:name`, `GET /searches` | Their own saved searches |
| | `POST /password` `{password, new_password}`, `POST /logout` | Their own account |
| The installer | `POST /devices` `{name, kind}`, `DELETE /devices/:id` | Enrolls or removes a `source` or a `monitor` |
| | `POST /devices/:id/key` `{password}`, `DELETE /devices/:id/key` | Issues a key, which is shown once and ends the last, or revokes it |
| | `POST /technicians` `{name, password}`, `DELETE /technicians/:id`, `GET /technicians` | The technicians' accounts |

**Pages.** Lists of pairings, devices and searches take a `limit`, and return `items` and a `next` to send as `after`. Go on until there's no `next`, because a page of pairings may be short or empty before the end.

**Filters** compare `id`, `name`, `kind`, `max_pixel_clock_khz`, `accepts_reduced_blanking` and `registered_at`, by `=`, `!=`, `<`, `<=`, `>`, `>=`, `in` and `contains`, joined by `and`, `or` and `not`. `modes.any(width >= 3840 and height >= 2160 and refresh_hz >= 60)` asks for one mode that meets all three.

## What's proved, and what's tested
Proved for any two capability sets (src/negotiation.stet):
- The chosen mode and blanking are offered by both sides, and its pixel clock is within both ceilings.
- No common mode that fits has a larger area, or the same area and a higher refresh. Remaining ties go to reduced blanking, and then to the wider mode.
- There's no mode only if none fits. The result then has each side's ceiling, and the right reason.
- Neither side is sent more visible pixels a second than its ceiling.

Proved for any lists of sources and monitors in order of id (src/pairing.stet): a page has only their pairings that are below the target, and skips none before its end.

Only tested:
- The pixel clocks that those proofs rely on. They're compared with well-known CVT and CTA-861 figures, but not with real hardware.
- That a key replaces only its own set, and replaces all of it at once, and every other rule about who may do what.
- Searches, reading sets from the database, writing replies, and carrying a list on from one page to the next.
- The largest venue, of 4,000 devices with 256 modes each, where a page of pairings takes about a second (test/largest_venue.py).
