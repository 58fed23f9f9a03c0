# Display Mode Negotiator
An HTTP service on Postgres that says which display mode each source and monitor will agree on. Devices register what they can do, and it picks the best common mode by area, then refresh, then blanking, within both pixel-clock ceilings. It does the same for a source that feeds several monitors at once. [NOTES.md](NOTES.md) has the choices that the spec left open.

## Running it
Build it with `stet build`, and give it an empty database in Postgres 14 or later. The installer's account is made the first time. `HOST`, `PORT` and `HOSTS` say where it listens and which names it answers to.

    export DATABASE_URL=postgres://app@localhost/venue INSTALLER_NAME=installer INSTALLER_PASSWORD='choose a password'
    tmp/main

In another shell, enroll a source and a monitor, have each register, and ask about them:

    api=http://127.0.0.1:8080
    me="Authorization: Bearer $(curl -s $api/login --json '{"name":"installer","password":"choose a password"}' | jq -r .token)"

    for kind in source monitor; do
      id=$(curl -s $api/devices -H "$me" --json "{\"name\":\"First $kind\",\"kind\":\"$kind\"}" | jq .id)
      key=$(curl -s $api/devices/$id/key -H "$me" --json '{"password":"choose a password"}' | jq -r .key)
      curl -s -X PUT $api/capabilities -H "Authorization: Bearer $key" --json '{
        "modes": [{"width":1920,"height":1080,"refresh_hz":59.94}, {"width":3840,"height":2160,"refresh_hz":60}],
        "accepts_reduced_blanking": false, "max_pixel_clock_khz": 340000}'
    done

    curl -s $api/pairings/1/2 -H "$me"
    curl -s "$api/pairings?below=3840x2160@60" -H "$me"
    curl -sG $api/devices -H "$me" --data-urlencode 'filter=kind = "monitor" and modes.refresh_hz >= 60'

A pairing has its `source`, its `monitor` and a `result`, which is one of these:

    {"outcome":"agreed","mode":{"width":1920,"height":1080,"refresh_hz":59.940},"blanking":"standard","pixel_clock_khz":148352}
    {"outcome":"no_mode","reason":"over_ceiling","source_max_pixel_clock_khz":100000,"monitor_max_pixel_clock_khz":340000}

The other `reason` is `nothing_in_common`.

## Replacing the installer
If the installer has left or lost the password:
1. Restart with an `INSTALLER_NAME` that no earlier start has used and no technician has, and an `INSTALLER_PASSWORD` for it. That adds the new installer, and at the same moment makes every earlier one a technician, even in sessions that are already open.
2. Log in under the new name, to be sure that it worked. If a technician has the name or the password is refused, the server logs a warning and goes on with the installer that it had.
3. Find the earlier installer in `GET /technicians`, and remove them with `DELETE /technicians/:id` if they should have no access.

Devices, sets, feeds and device keys stay as they are throughout, and so do the technicians. So if the earlier installer may have kept a device's key, issue a new one.

**A start that adds nobody changes nothing.** Old settings can't bring an installer back, and a new `INSTALLER_PASSWORD` alone does nothing. An installer who knows their password changes it with `POST /password`.

## Registering again
A device may send an `idempotency-key` with `PUT /capabilities`, so that a late retry can't undo a newer set. **Each new registration needs a new key or none, and never one made from the set,** such as its hash. Send a key again only to retry that same registration.

For a day after a key's first use, the same request under it is a repeat, and **a repeat stores nothing.** So if a device registers set A, then B, and then A with the first key again, its pairings still go by B. The server can't tell that from a late retry. A repeat gets 204 too, and differs only in having the header `x-already-done: 1`. A different set under a used key gets 409 `key_reused`. After the day, the key counts as new.

## Pixel clocks
Unless a device gives a mode's clock, it's calculated from CTA-861 or VESA CVT, and **that's only an estimate.** Against VESA's DMT timings, ours are from 21% too low to 4% too high, and against other timings they can be higher still. 1600x900 at 60 Hz with reduced blanking is reckoned at 97,750 kHz where DMT has 108,000, so it may be agreed when it won't fit. 2560x1080 at 60 Hz is reckoned at 230,000, which is 16% too high for a monitor that runs it at 198,000, so it may be passed over.

**So a device that runs near its ceiling should give its own.** A mode may have `pixel_clock_khz` for standard blanking, `reduced_pixel_clock_khz` for reduced blanking, both or neither, and null means not given:

    {"width":2560,"height":1080,"refresh_hz":60,"pixel_clock_khz":198000,"reduced_pixel_clock_khz":181250}

Each has to be a whole number, and at least width × height × refresh ÷ 1,000. For each blanking, a pair's clock is the highest that either side gives, and is only calculated if neither gives one. That's the clock that's held against both ceilings and reported.

## Feeds
A splitter or a matrix sends all of its monitors one signal, whose mode may be one that none of their pairings has. Save such a run as a feed, and the reply has its mode:

    curl -s $api/feeds -H "$me" --json '{"name":"Hall","source_id":1,"max_pixel_clock_khz":340000,
      "monitors":[{"monitor_id":2,"max_pixel_clock_khz":165000}]}'

The outer ceiling is the splitter's, and the one beside a monitor is its cable's. Each is a whole number from 1, and sets no limit if it's left out or null. A feed is shown with its `id`, what was saved, and a `result` in a pairing's form, from the sets as they are now:
- The source and every monitor offer the mode, and reduced blanking is only used if they all accept it. Its clock is the highest that the source has with each monitor as a pair, and is within every device's ceiling, the splitter's and every cable's. The order of choice is a pairing's.
- With no mode, `source_max_pixel_clock_khz` is the lower of the source's and the splitter's, and `monitor_max_pixel_clock_khz` is the lowest of the monitors' and the cables'. The `reason` is `nothing_in_common` if no mode is offered by all.
- Until all of its devices have registered, it's `{"outcome":"not_registered","device_ids":[2,5]}`, with the ids of those that haven't.

Each monitor also has `alone`, the result if it were the only one, with the same splitter and cable. That shows which screen to swap.

**After a show,** put a feed back as it was just before its last replacement:

    curl -s -X POST $api/feeds/1/undo -H "$me"

That restores its name, source, monitors and ceilings. A second undo brings the show's patch back. Saving just what the feed already has doesn't count as a replacement. An undo that gets 409 changes nothing, and its `code` says why:
- `nothing_to_undo`: the feed has no earlier patch.
- `device_removed`: a device of the earlier patch has since been removed.
- `name_taken`: another feed has the earlier name. Try again once it's free.

## Routes
| Who | Route | What it does |
|-|-|-|
| Anyone | `POST /login` `{name, password}` | Returns a `token` |
| | `GET /healthz` | Says whether the server is taking requests. It doesn't try the database |
| A device | `PUT /capabilities` | Replaces its own set |
| A technician or the installer | `GET /pairings/:source_id/:monitor_id` | The mode that they'll use |
| | `GET /pairings` | Every pairing, or those `below` a target such as `3840x2160` or `3840x2160@60`. Narrow it with `source_filter`, `source_search`, `monitor_filter` and `monitor_search` |
| | `GET /feeds/:id` | One feed, with its mode |
| | `GET /feeds` | Every feed, or those `below` a target |
| | `GET /devices` | Takes a `filter`, the name of a saved `search`, and a `sort` such as `-max_pixel_clock_khz,name` |
| | `GET /devices/:id` | One device, with its modes and any clocks that it gave |
| | `PUT /searches/:name` `{filter}`, `DELETE /searches/:name`, `GET /searches` | Their own saved searches |
| | `POST /password` `{password, new_password}`, `POST /logout` | Their own account |
| The installer | `POST /devices` `{name, kind}`, `DELETE /devices/:id` | Enrolls or removes a `source` or a `monitor`. One that's in a feed can't be removed |
| | `POST /feeds` `{name, source_id, max_pixel_clock_khz, monitors}`, `PUT /feeds/:id`, `DELETE /feeds/:id` | Makes a feed, replaces all of it, or removes it |
| | `POST /feeds/:id/undo` | Puts a feed back as it was before its last replacement |
| | `POST /devices/:id/key` `{password}`, `DELETE /devices/:id/key` | Issues a key, which is shown once and ends the last, or revokes it |
| | `POST /technicians` `{name, password}`, `DELETE /technicians/:id`, `GET /technicians` | The technicians' accounts |

**Pages.** Lists of pairings, feeds, devices and searches take a `limit`, and return `items` and a `next` to send as `after`. Go on until there's no `next`, because a page of pairings or feeds may be short or empty before the end. A query name that a list doesn't take gets 400, even with an empty value, and the reply's `field` is the first such name.

**Filters** compare `id`, `name`, `kind`, `max_pixel_clock_khz`, `accepts_reduced_blanking` and `registered_at`, by `=`, `!=`, `<`, `<=`, `>`, `>=`, `in` and `contains`, joined by `and`, `or` and `not`. `modes.any(width >= 3840 and height >= 2160 and refresh_hz >= 60)` asks for one mode that meets all three. Testing `kind` by `=`, `!=` or `in` against any text but `source` or `monitor` gets 400.

## What's proved, and what's tested
The proofs are about what the program works out from the data that it has read, and which calls it makes. Reading a request, including its `below` target, writing the reply, and all that the SQL and the server library do are only tested.

Proved for any two capability sets (src/negotiation.stet):
- The chosen mode and blanking are offered by both sides, and the clock that's reported is the pair's, and within both ceilings.
- Neither device gave that mode and blanking a clock above either ceiling, in any of its entries.
- No common mode that fits has a larger area, or the same area and a higher refresh. Remaining ties go to reduced blanking, and then to the wider mode.
- There's no mode only if none fits. The result then has each side's ceiling, and the right reason.
- Neither side is sent more visible pixels a second than its ceiling.
- If neither side gives a clock, the choice goes by the calculated ones alone.

Proved for any list of modes that has been read (src/offers.stet): it's refused just when a given clock is too slow for its visible pixels. Otherwise the set has just the listed modes, each with the highest clock that's given for each blanking. That the same set is stored and shown is only tested, and so is which field a refusal names.

Proved of the calculated clock (src/timing.stet): reduced blanking adds the fewest lines that hold the sync and the porches and last over 460 µs. The length of that sync, and the clock itself, are only tested.

Proved of lists of pairings, for any target and page size, and any sources and monitors in order of id from 1 (src/pairing.stet, src/pairing_proofs.stet):
- A page has just the pairings below the target from its `after` to its `next`, in order and once each. `next` always moves on, never passes a source that wasn't looked at, and reads back as it was written.
- A page that has a `next` is full, or has covered all the sources that a request has room for.
- Following `next` comes to an end. If no set changes meanwhile, it lists every pairing below the target once, and no others.

All three rely on the queries to find the right devices, which is only tested. That the devices come in order is checked on every call.

Proved for any source, splitter, monitors and cables (src/splitter.stet, src/splitter_proofs.stet):
- A feed's mode and blanking are offered by all of its devices. Its clock is the highest of the pairs', and within every ceiling on the way.
- No mode that fits is better, in a pairing's order of choice. There's no mode only if none fits, and the result then has the right reason, and the lowest ceiling on each side of the split.
- No monitor or cable is sent more visible pixels a second than its ceiling.
- Adding monitors or lowering any ceilings never gives a larger area, or the same area at a higher refresh, or a mode where there was none.
- With one monitor and no splitter or cable ceiling, the result is exactly that pairing's.

Proved for any feeds and sets that have been read (src/feed.stet):
- A feed's result, and each monitor's `alone`, are worked out from the right sets and ceilings. Each is `not_registered` just when one of its devices has no set, and then names just those, in order.
- Given feeds in order of id, a page has just those below the target up to its `next`, in order and once each. A page that has a `next` is full, or has covered all the feeds that a request has room for.

That a feed is shown with the name, source and ceilings that were saved is only tested, and so is following `next` from one page of feeds to another.

Proved of the calls that a replacement and an undo make (src/patching.stet, src/undo.stet, src/stored_feeds.stet):
- An undo that succeeds asks once to save a patch, and it's the earlier patch that it read for that feed. First it passes all of that patch's devices to the check for removed ones.
- Whenever an undo or a replacement saves a patch, it asks to remember the one that it read as the feed's current patch.
- A replacement only asks to save a patch that differs from the current one.

It's only tested that a replacement saves what you sent, that it does so whenever that's a change, and that the check finds a removed device.

Proved of every route (src/main.stet, src/registration.stet, src/device_keys.stet):
- A set is only saved for the device that the caller's key belongs to, and that key is locked in the same transaction. A registration that succeeds makes one call to save all that it sent.
- A key is only made after the caller's password is confirmed, for the device in the path, and in the transaction that revokes that device's earlier keys.
- A filter is only made into a query during a search's turn, or to check it as it's saved.

These rely on src/access.stet to give out no other way to write a set. Each write of a set is also checked as it runs, and refused if its row is another device's.

Only tested:
- The calculated clocks that the proofs rely on. They're compared with well-known CVT and CTA-861 figures, with CVT modes that Linux lists, and with CVT's formulas for both blankings, but not with real hardware or the standards' own text.
- That the SQL replaces the right set, and all of it at once. Registrations race with reads, revocations and removals, and meet crashes and lost replies (src/registration.tests).
- That a repeat of a registration stores nothing for a day, and says so (src/registration.tests).
- That no feed names a removed device, which the database's foreign keys also enforce, and that a feed is replaced all at once. Feeds race with removals and with each other, and meet crashes and lost replies (src/patching.tests).
- That an undo gives back exactly the earlier patch, all at once, and changes no other feed, and that one that's refused changes nothing. Drawn steps are compared with a plain model, and undos race with each other, replacements, removals and new feeds, and meet crashes and lost replies (src/undo.tests).
- That a database from before given clocks and feeds keeps its devices, keys and answers, and that a feed which an older build saved or replaced has nothing to undo (src/database.tests).
- That only the newest installer has an installer's powers. Drawn starts are compared with a plain model, and starts race with each other and with an open request, and meet crashes (src/installer.tests).
- Who may call each route (src/access.tests), and that no reply to another technician depends on a saved search (src/saved_searches.tests). A device's key is tried on every other route that needs a caller (src/registration.tests).
- Searches, sorts and their pages, and the pairings and feeds that the routes return. They're compared with plain answers on drawn venues of up to 14 devices, and the edges of a request's 100,000 pairings are tried on one venue of 1,400, and those of its 500 feeds on one with 2,000 feeds.
- That a misspelt `kind` is refused anywhere in a filter, and that other tests of `kind` aren't, which is tried on drawn filters (src/search.tests).
- That each list refuses the query names that it doesn't take, and reads the others (src/lists.tests).
- That taking turns leaves room for other requests (src/lists.tests), and that a filter whose cost multiplies is refused (src/search.tests).
- That a list gets the page that it gets alone, or 429 `busy` after its wait, while others are listing too. Twelve callers at once try that on slowed lists (src/lists.tests), and in the largest venue (test/crowded_lists.py).
- The largest venue, of 4,000 devices with 256 modes each and 2,000 feeds of 64 monitors, with and without given clocks, where a page of pairings or feeds takes up to about four seconds (test/largest_venue.py). That's for one list at a time, with a simple filter or none. Each mention of `modes` in a filter can add over half a second.
