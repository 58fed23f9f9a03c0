# Display Mode Negotiator
This is an HTTP service for people who wire a venue's video. It tells them which display mode a source and a monitor will agree on, before anyone connects the two. It does the same for a source that feeds several monitors at once. It keeps its data in Postgres.

The **installer** enrolls the venue's devices, and gives each a key. Each device uses its key to register what it can do. **Technicians** then ask which modes will be used, and find the screens that fall short. The installer can do all that a technician can.

These words are used throughout:
- A **mode** is a resolution at one refresh rate, such as 1920x1080 at 60 Hz.
- **Blanking** is the pause in a video signal between lines and between frames. It's either standard or reduced, and only some devices accept reduced blanking.
- A mode's **clock**, or pixel clock, is how fast its pixels are sent, in kHz. It counts the blanking too, so reduced blanking usually lowers it.
- A **ceiling** is the highest clock that a device, a splitter or a cable can carry.
- A device's **set**, or capability set, is its modes, its ceiling and whether it accepts reduced blanking.
- A **pairing** is one source with one monitor.
- A **feed** is one source that sends the same signal to one or more monitors, through a splitter or a matrix.
- A feed's **patch** is all that the installer saves for it: its name, source, monitors and ceilings.

Of the modes that all of the devices offer within every ceiling, the service picks the one with the largest area, and then the highest refresh. A tie goes to reduced blanking, and then to the wider mode. [NOTES.md](NOTES.md) has the rules that must always hold, and the limits and smaller rules that aren't here.

## Running it
You need an empty database in Postgres 14 or later. Build the server, and start it with that database's address. The first start makes the tables and the installer's account.

    stet build
    export DATABASE_URL=postgres://app@localhost/venue
    export INSTALLER_NAME=installer INSTALLER_PASSWORD='choose a password'
    tmp/main

It listens on 127.0.0.1:8080, unless you set `HOST` or `PORT`. `HOSTS` lists the names that it answers to.

Run the examples below in order, in another shell. They need jq, and curl 7.82 or later. Each line that begins with `#` is the reply to the command above it.

### Logging in
Log in as the installer, and define `send`, which makes a request and prints the reply's body and then its status.

```sh
api=http://127.0.0.1:8080
token=$(curl -s $api/login --json '{"name":"installer","password":"choose a password"}' | jq -r .token)
send() { curl -s -H "Authorization: Bearer $token" -w ' (%{http_code})\n' -X "$@"; }
```

### Enrolling and registering devices
Enroll a source and two monitors.

```sh
send POST $api/devices --json '{"name":"Stage","kind":"source"}'
# {"id":1,"name":"Stage","kind":"source"} (201)
send POST $api/devices --json '{"name":"Wall","kind":"monitor"}'
# {"id":2,"name":"Wall","kind":"monitor"} (201)
send POST $api/devices --json '{"name":"Lectern","kind":"monitor"}'
# {"id":3,"name":"Lectern","kind":"monitor"} (201)
```

In a real venue you give each device its key, and it registers its own set. Here `register` plays both parts: it issues a key for the device with that id, and sends a set under that key.

```sh
register() {
  key=$(curl -s $api/devices/$1/key -H "Authorization: Bearer $token" --json '{"password":"choose a password"}' | jq -r .key)
  curl -s -X PUT $api/capabilities -H "Authorization: Bearer $key" -w ' (%{http_code})\n' --json "$2"
}

register 1 '{"accepts_reduced_blanking":true,"max_pixel_clock_khz":600000,"modes":[
  {"width":3840,"height":2160,"refresh_hz":60},
  {"width":1920,"height":1080,"refresh_hz":60},
  {"width":1280,"height":720,"refresh_hz":60}]}'
# (204)
register 2 '{"accepts_reduced_blanking":false,"max_pixel_clock_khz":600000,"modes":[
  {"width":3840,"height":2160,"refresh_hz":60},
  {"width":1920,"height":1080,"refresh_hz":60}]}'
# (204)
register 3 '{"accepts_reduced_blanking":false,"max_pixel_clock_khz":110000,"modes":[
  {"width":1280,"height":720,"refresh_hz":60}]}'
# (204)
```

### Asking about pairings
Ask which mode Stage and Wall will use. Then list every pairing whose mode falls below a target.

```sh
send GET $api/pairings/1/2
# {"source":{"id":1,"name":"Stage"},"monitor":{"id":2,"name":"Wall"},
#   "result":{"outcome":"agreed","mode":{"width":3840,"height":2160,"refresh_hz":60.000},"blanking":"standard","pixel_clock_khz":594000}} (200)
send GET "$api/pairings?below=1920x1080@60"
# {"items":[{"source":{"id":1,"name":"Stage"},"monitor":{"id":3,"name":"Lectern"},
#   "result":{"outcome":"agreed","mode":{"width":1280,"height":720,"refresh_hz":60.000},"blanking":"standard","pixel_clock_khz":74250}}]} (200)
```

If no mode fits, the `outcome` is `no_mode`, and the result names each side's ceiling. Its `reason` is `nothing_in_common` if no mode is offered by all of the devices, and otherwise `over_ceiling`. The next section has an example.

### Saving a feed
A splitter sends all of its monitors one signal, whose mode may be one that none of their pairings has. A feed's own `max_pixel_clock_khz` is the splitter's ceiling, and the one beside a monitor is its cable's. Each is a whole number from 1, and sets no limit if it's left out or null. In this feed, the splitter and the cable hold Wall back to 1920x1080.

```sh
send POST $api/feeds --json '{"name":"Hall","source_id":1,"max_pixel_clock_khz":340000,
  "monitors":[{"monitor_id":2,"max_pixel_clock_khz":165000}]}'
# {"id":1,"name":"Hall","source_id":1,"max_pixel_clock_khz":340000,"monitors":[
#   {"monitor_id":2,"max_pixel_clock_khz":165000,"alone":{"outcome":"agreed","mode":{"width":1920,"height":1080,"refresh_hz":60.000},"blanking":"standard","pixel_clock_khz":148500}}],
#   "result":{"outcome":"agreed","mode":{"width":1920,"height":1080,"refresh_hz":60.000},"blanking":"standard","pixel_clock_khz":148500}} (201)
```

For a show, replace its patch with one that has both monitors. They have no mode in common. Each monitor's `alone` is the result if it were the only one, with the same splitter and cable, so it shows which screen to swap.

```sh
send PUT $api/feeds/1 --json '{"name":"Gala","source_id":1,"monitors":[{"monitor_id":2},{"monitor_id":3}]}'
# (204)
send GET $api/feeds/1
# {"id":1,"name":"Gala","source_id":1,"max_pixel_clock_khz":null,"monitors":[
#   {"monitor_id":2,"max_pixel_clock_khz":null,"alone":{"outcome":"agreed","mode":{"width":3840,"height":2160,"refresh_hz":60.000},"blanking":"standard","pixel_clock_khz":594000}},
#   {"monitor_id":3,"max_pixel_clock_khz":null,"alone":{"outcome":"agreed","mode":{"width":1280,"height":720,"refresh_hz":60.000},"blanking":"standard","pixel_clock_khz":74250}}],
#   "result":{"outcome":"no_mode","reason":"nothing_in_common","source_max_pixel_clock_khz":600000,"monitor_max_pixel_clock_khz":110000}} (200)
```

A feed's `result` is worked out from the sets as they are now.
- Reduced blanking is only used if all of its devices accept it. The feed's clock is the highest that the source has with each monitor as a pair.
- With no mode, `source_max_pixel_clock_khz` is the lower of the source's ceiling and the splitter's, and `monitor_max_pixel_clock_khz` is the lowest of the monitors' and the cables'.
- Until all of its devices have registered, the `outcome` is `not_registered`, and `device_ids` lists those that haven't.

### Undoing a replacement
After the show, an undo puts back the patch that the feed had just before its last replacement. Saving just what the feed already has doesn't count as a replacement. An undo does, so a second undo brings the show's patch back.

**An undo that's retried without an `idempotency-key` undoes again.** So send that header with a new value for each undo, and with the same value for its retries. Here the retry changes nothing, and the feed is Hall again.

```sh
send POST $api/feeds/1/undo -H 'idempotency-key: after-the-gala'
# (204)
send POST $api/feeds/1/undo -H 'idempotency-key: after-the-gala'
# (204)
curl -s $api/feeds/1 -H "Authorization: Bearer $token" | jq .name
# "Hall"
```

An undo that gets 409 changes nothing, and its `code` says why:
- `nothing_to_undo` means that the feed has no earlier patch.
- `device_removed` means that a device of the earlier patch has since been removed.
- `name_taken` means that another feed has the earlier name. Try again once it's free.

### Searching the devices
A filter compares `id`, `name`, `kind`, `max_pixel_clock_khz`, `accepts_reduced_blanking`, `registered_at`, `modes.width`, `modes.height` or `modes.refresh_hz`. Its tests are `=`, `!=`, `<`, `<=`, `>`, `>=`, `in` and `contains`, joined by `and`, `or` and `not`. Testing `kind` by `=`, `!=` or `in` against any text but `source` or `monitor` gets 400. You can save a filter under a name of your own. Here `names` prints just the names that a search finds.

```sh
names() { curl -sG $api/devices -H "Authorization: Bearer $token" --data-urlencode "$1" | jq -c '[.items[].name]'; }

names 'filter=kind = "monitor" and modes.width >= 3840'
# ["Wall"]
names 'sort=max_pixel_clock_khz,-name'
# ["Lectern","Wall","Stage"]
send PUT $api/searches/slow --json '{"filter":"max_pixel_clock_khz < 165000"}'
# (204)
names 'search=slow'
# ["Lectern"]
```

**A different mode may meet each test of `modes`.** To ask for one mode that meets them all, put the tests inside `modes.any(…)`. Here Wall registers a wide mode and a fast one, but none that's both.

```sh
register 2 '{"accepts_reduced_blanking":false,"max_pixel_clock_khz":600000,"modes":[
  {"width":3840,"height":2160,"refresh_hz":30},
  {"width":1920,"height":1080,"refresh_hz":120}]}'
# (204)
names 'filter=modes.width >= 3840 and modes.refresh_hz >= 120'
# ["Wall"]
names 'filter=modes.any(width >= 3840 and refresh_hz >= 120)'
# []
```

**A sorted list can miss a device that registers while you page through it.** Say that you sort by `max_pixel_clock_khz`, and your first page ends with Lectern, at 110,000. If Wall then lowers its ceiling to 100,000, it moves ahead of Lectern, and is on no later page. Start the list again to see it.

**A sort by a field of `modes` counts as one of the 20 mentions of `modes` that a search may have.** So a filter with 20 works with `sort=name`, and gets 400 with `sort=modes.width`.

### Paging through a list
Lists of pairings, feeds, devices and searches take a `limit`, and return `items` and a `next` to send as `after`. Go on until there's no `next`, because a page of pairings or feeds may be short or empty before the end. A query name that a list doesn't take gets 400, even with an empty value, and the reply's `field` is the first such name.

### Giving a device's own clocks
Unless a device gives a mode's clock, it's calculated from the standards CTA-861 or VESA CVT, and **that's only an estimate.** Against VESA's DMT timings, ours are from 21% too low to 4% too high, and against other timings they can be higher still. 1600x900 at 60 Hz with reduced blanking is reckoned at 97,750 kHz where DMT has 108,000, so it may be agreed when it won't fit. 2560x1080 at 60 Hz is reckoned at 230,000, which is 16% too high for a monitor that runs it at 198,000, so it may be passed over.

**So a device that runs near its ceiling should give its own.** A mode may have `pixel_clock_khz` for standard blanking, `reduced_pixel_clock_khz` for reduced blanking, both or neither, and null means not given.

```sh
register 3 '{"accepts_reduced_blanking":true,"max_pixel_clock_khz":200000,"modes":[
  {"width":2560,"height":1080,"refresh_hz":60,"pixel_clock_khz":198000,"reduced_pixel_clock_khz":181250}]}'
# (204)
```

Each has to be a whole number, and at least width × height × refresh ÷ 1,000. For each blanking by itself, a pair's clock is the highest that either side gives, and is only calculated if neither gives one. That's the clock that's held against both ceilings and reported.

### Registering again
A device that registers again replaces its whole set. It may send an `idempotency-key` with `PUT /capabilities`, so that a late retry can't undo a newer set. **Each new registration needs a new `idempotency-key` or none, and never one made from the set,** such as its hash. Send a key again only to retry that same registration.

For a day after a key's first use, the same request under it is a repeat, and **a repeat stores nothing.** So if a device registers set A, then B, and then A with the first key again, its pairings still go by B. The server can't tell that from a late retry. A repeat gets 204 too, and differs only in having the header `x-already-done: 1`. A different set under a used key gets 409 `key_reused`. After the day, the key counts as new.

### Replacing the installer
If the installer has left or lost the password:
1. Restart with an `INSTALLER_NAME` that no earlier start has used and no technician has, and an `INSTALLER_PASSWORD` for it. That adds the new installer, and at the same moment makes every earlier one a technician, even in sessions that are already open.
2. Log in under the new name, to be sure that it worked. If a technician has the name or the password is refused, the server logs a warning and goes on with the installer that it had.
3. Find the earlier installer in `GET /technicians`, and remove them with `DELETE /technicians/:id` if they should have no access.

Devices, sets, feeds and device keys stay as they are throughout, and so do the technicians. So if the earlier installer may have kept a device's key, issue a new one.

**A start that adds nobody changes nothing.** Old settings can't bring an installer back, and a new `INSTALLER_PASSWORD` alone does nothing. An installer who knows their password changes it with `POST /password`.

### All of the routes
| Who | Route | What it does |
|-|-|-|
| Anyone | `POST /login` `{name, password}` | It returns a `token`. |
| | `GET /healthz` | It says whether the server is taking requests, and doesn't try the database. |
| A device | `PUT /capabilities` | It replaces that device's own set. |
| A technician or the installer | `GET /pairings/:source_id/:monitor_id` | It shows the mode that the two will use. |
| | `GET /pairings` | It lists every pairing, or those `below` a target such as `3840x2160` or `3840x2160@60`. Narrow it with `source_filter`, `source_search`, `monitor_filter` and `monitor_search`. |
| | `GET /feeds/:id` | It shows one feed, with its mode. |
| | `GET /feeds` | It lists every feed, or those `below` a target. |
| | `GET /devices` | It lists devices, and takes a `filter`, the name of a saved `search`, and a `sort`, in which `-` means descending. |
| | `GET /devices/:id` | It shows one device, with its modes and any clocks that it gave. |
| | `PUT /searches/:name` `{filter}`, `DELETE /searches/:name`, `GET /searches` | These save, delete and list the caller's own searches. |
| | `POST /password` `{password, new_password}`, `POST /logout` | These change the caller's password, and end their session. |
| The installer | `POST /devices` `{name, kind}`, `DELETE /devices/:id` | These enroll and remove a `source` or a `monitor`. One that's in a feed can't be removed. |
| | `POST /feeds` `{name, source_id, max_pixel_clock_khz, monitors}`, `PUT /feeds/:id`, `DELETE /feeds/:id` | These make a feed, replace its whole patch, and remove it. |
| | `POST /feeds/:id/undo` | It puts a feed back as it was before its last replacement. |
| | `POST /devices/:id/key` `{password}`, `DELETE /devices/:id/key` | These issue and revoke a key. A new key is shown once, and ends the last. |
| | `POST /technicians` `{name, password}`, `DELETE /technicians/:id`, `GET /technicians` | These add, remove and list the technicians' accounts. |

## What's proved, and what's only tested
A rule that's proved holds for every input, which `stet prove --thorough` checks. A rule that's only tested has been tried on some inputs, by `stet test --thorough --scripts`.

The proofs are about what the program works out from the data that it has read, and which calls it makes. Reading a request, including its `below` target, writing the reply, and all that the SQL and the server library do are only tested. In the tables, a test with a *model* compares the server with a plain version of the rule, on random inputs. A test with *faults* adds crashes and lost replies. A file is in src/ unless its folder is given.

### Choosing a mode
The first five rules are proved both of pairings, in negotiation.stet, and of feeds, in splitter.stet.

| Rule | How it's checked |
|-|-|
| Every device offers the chosen mode and blanking. | It's **proved**. |
| The reported clock is the pair's, or for a feed the highest of the pairs', and is within every ceiling on the way. | It's **proved**. |
| No mode that fits has a larger area, or the same area and a higher refresh. Remaining ties go to reduced blanking, and then to the wider mode. | It's **proved**. |
| There's no mode only if none fits. The result then has the right reason, and the lowest ceiling on each side. | It's **proved**. |
| Neither side of a pairing, and no monitor or cable of a feed, is sent more visible pixels a second than its ceiling. | It's **proved**. |
| Adding monitors to a feed or lowering any ceilings never gives a larger area, or the same area at a higher refresh, or a mode where there was none. | It's **proved** in splitter_proofs.stet. |
| A feed with one monitor and no splitter or cable ceiling has exactly that pairing's result. | It's **proved** in splitter_proofs.stet. |
| A feed's result, and each monitor's `alone`, are worked out from the right sets and ceilings. Each is `not_registered` just when one of its devices has no set, and then names just those, in order. | It's **proved** in feed.stet. |
| The routes return those results, and show a feed with the patch that was saved. | It's only tested, with models, on venues of up to 14 devices, in pairings.tests and feeds.tests. |

### Clocks
| Rule | How it's checked |
|-|-|
| A list of modes that has been read is refused just when a given clock is too slow for its visible pixels. Otherwise the set has just those modes, each with the highest clock that's given for each blanking. | It's **proved** in offers.stet. |
| Neither device of a pairing gave the chosen mode and blanking a clock above either ceiling, in any of its entries. | It's **proved** in negotiation.stet. |
| If neither device of a pairing gives a clock, the choice goes by the calculated ones alone. | It's **proved** in negotiation.stet. |
| A calculated reduced blanking adds the fewest lines that hold the sync and the porches and last over 460 µs, as CVT asks. | It's **proved** in timing.stet. |
| The length of that sync is right, and so are the calculated clocks that the proofs rely on. | It's only tested, in timing.tests. They're compared with well-known CVT and CTA-861 figures, with CVT modes that Linux lists, and with CVT's formulas, but not with real hardware or the standards' own text. |

### Registering a set
| Rule | How it's checked |
|-|-|
| A set is only saved for the device that the caller's key belongs to, and that key is locked in the same transaction. | It's **proved** in main.stet and registration.stet, which rely on access.stet to give out no other way to write a set. Each write is also checked as it runs, and refused if its row is another device's. |
| A registration that succeeds makes one call to save all that it sent. | It's **proved** in registration.stet. |
| That call replaces the right set, all at once, and the same set is then shown. A refusal names the right field. | It's only tested, with races and faults, in registration.tests. |
| A repeat of a registration stores nothing for a day, and says so. | It's only tested, in registration.tests. |

### Changing a feed
| Rule | How it's checked |
|-|-|
| An undo that succeeds asks once to save a patch, and it's the earlier patch that it read for that feed. First it passes all of that patch's devices to the check for removed ones. | It's **proved** in undo.stet. |
| Whenever an undo or a replacement saves a patch, it asks to remember the one that it read as the feed's current patch. | It's **proved** in undo.stet, patching.stet and stored_feeds.stet. |
| A replacement only asks to save a patch that differs from the current one. | It's **proved** in patching.stet. |
| A replacement saves what you sent whenever that's a change, and all at once. | It's only tested, with races and faults, in patching.tests and undo.tests. |
| An undo gives back exactly the earlier patch, all at once, and changes no other feed. One that's refused changes nothing. | It's only tested, with a model, races and faults, in undo.tests. |
| No feed names a removed device. | It's only tested, with races, in patching.tests and undo.tests. The database's foreign keys also enforce it. |

### Lists and searches
| Rule | How it's checked |
|-|-|
| A page has just the pairings below the target from its `after` to its `next`, in order and once each. `next` always moves on, never passes a source that wasn't looked at, and reads back as it was written. | It's **proved** in pairing.stet and pairings.stet, for devices in order of id from 1. That they come in order is checked on every call. |
| Following `next` through the pairings comes to an end. If no set changes meanwhile, it lists every pairing below the target once, and no others. | It's **proved** in pairing_proofs.stet, for such devices. |
| A page has just the feeds below the target up to its `next`, in order and once each. | It's **proved** in feed.stet, for feeds in order of id. |
| A page of pairings or feeds that has a `next` is full, or has covered all that a request has room for. | It's **proved** in pairing.stet and feed.stet. |
| A filter is only made into a query during a list's turn, or to check it as it's saved. | It's **proved** in main.stet. |
| The queries find the right devices and feeds for a page, and `next` leads from one page of feeds to another. | It's only tested, in pairings.tests and feeds.tests, with models, and on venues of 1,400 devices and of 2,000 feeds. |
| A search finds the right devices, and sorts and pages them. | It's only tested, with a model, in search.tests. |
| A filter is refused if it has a misspelt `kind`, or if its cost multiplies. Other tests of `kind` are accepted. | It's only tested, on random filters, in search.tests. |
| Each list refuses the query names that it doesn't take, and reads the others. | It's only tested, in lists.tests. |
| Lists take turns, which leaves room for other requests. While others are listing too, a list gets the page that it gets alone, or 429 `busy` after its wait. | It's only tested, with twelve or more callers at once, in lists.tests and test/crowded_lists.py. |

### Keys and accounts
| Rule | How it's checked |
|-|-|
| A key is only made after the caller's password is confirmed, for the device in the path, and in the transaction that revokes that device's earlier keys. | It's **proved** in main.stet and device_keys.stet. |
| Only the callers in the table of routes may use each route. | It's only tested, in access.tests, and for a device's key in registration.tests. |
| No reply to another technician depends on your saved searches. | It's only tested, in saved_searches.tests. |
| Only the newest installer has an installer's powers. | It's only tested, with a model, races and faults, in installer.tests. |

### The whole server
| Rule | How it's checked |
|-|-|
| A database from an older build keeps its devices, keys and answers. A feed that a build without undo saved or replaced has nothing to undo. | It's only tested, in database.tests. |
| In the largest venue, a page of pairings or feeds takes up to about four seconds. That's for one list at a time, with a simple filter or none, and each mention of `modes` can add over half a second. | It's only tested, on 4,000 devices with 256 modes each and 2,000 feeds of 64 monitors, by test/largest_venue.py, which prints the times. |
| The examples on this page get the replies that are shown. | It's only tested, by test/readme_examples.py. |
