# Notes

## What must always hold
1. The mode I'm told, for a pairing or a feed, is one that all of its devices offer, and its clock is
   within every ceiling on the way.
2. It's the best such mode: none has a larger area, or the same area and a higher refresh, and a
   remaining tie goes to the blanking that the devices prefer.
3. I'm told that there's no mode only when none fits, and then I'm told each side's lowest ceiling.
4. I'm never told a mode and blanking for which one of the devices has given a clock above any of those
   ceilings. Where none gives a clock, the answer goes by the calculated figures alone.
5. Adding a monitor or lowering a ceiling never gives a feed a larger area, or the same area at a
   higher refresh. With one monitor and no splitter or cable ceiling, it has exactly that pairing's
   result, once both have registered.
6. A device's key replaces its own capability set and nobody else's.
7. Registering again replaces the whole set at once. Nobody sees a mix of the old and the new.
8. No feed ever names a device that has been removed.
9. An undo gives back exactly what the feed had before its last replacement, all at once, or else it's
   refused and changes nothing. No undo changes another feed.
10. When I page through the pairings below a target, I get every one of them, once, and no others.
11. No list answers 200 while ignoring one of my query names.
12. Searches, however slow, leave room for a device to register and for me to ask about a pairing.
    Within the venue's limits, a list never gets 500 because others are listing too.
13. No other technician can see my saved searches, or tell that I have one.
14. Once a new installer has been added, no earlier one can do anything that a technician can't.

## Other rules that a user would notice
These are the ones that neither SPEC.md nor README.md gives.

### Modes and clocks
- A width or a height is 1 to 65,535, and a refresh is 1 to 1,000 Hz with up to three decimal places.
  Modes match by those three alone, and exactly, so 59.94 Hz and 60 Hz are different.
- A set has up to 256 modes, and may have none. A mode that's listed more than once counts once. A set
  that's refused leaves the last in place.
- A device's given clock for a mode and blanking is the highest in any of its entries. If any entry's
  is too slow or isn't a whole number, the registration gets 400, which names the first such field. A
  clock above the device's own ceiling is accepted, and doesn't fit. Giving a reduced clock doesn't
  count as accepting reduced blanking.
- A calculated clock is CTA-861's for the HD, 4K and 8K television formats and VESA CVT's for the rest,
  including those formats at 48 Hz. With reduced blanking it's CVT-RB's (version 1), where a mode that's
  only nearly of a standard aspect ratio has a custom one's 10-line sync. Every mode is taken to be
  progressive, and colour depth doesn't count.

### Devices and accounts
- A device that hasn't registered is in no list of pairings, and asking about its pairing gets 409
  `not_registered`. The filter `registered_at = null` finds such devices.
- A device's key doesn't expire, and goes on working when the installer changes their password.
- Revoking or replacing a device's key keeps its set. Removing the device doesn't.
- A write that the database has already begun when its installer is replaced counts as coming first.
- A technician's saved searches are deleted with their account.

### Feeds
- A feed has a source and 1 to 64 monitors, none twice, and a device may be in many feeds. A bad value
  gets 400, which names the field, and a refusal changes nothing.
- An unknown feed gets 404 before its devices are checked. The source is checked next, then each monitor
  in order, and last whether the name is free.
- Removing a device that's in a feed gets 409 `in_feed`, which names the feed that was made first, and
  the device keeps its set and its key.
- A feed remembers one earlier patch, which goes when the feed is removed.
- An earlier patch reserves neither its name nor its devices, so a device that's only there can be
  removed. An undo then gets `device_removed`, even if a new device has its name or another feed has
  the patch's.
- A feed that was last replaced by a build without undo gets 409 `nothing_to_undo`, even if that build
  ran beside this one or after it.

### Repeats
- A repeat of `POST /feeds` under the same `idempotency-key` shows that feed as it is now, or gets 409
  `already_done` if it has been removed. To recognize repeats, the server keeps about 600 bytes for a
  day for each registration with a new key.

### Lists
- "Below a target" means a smaller area, or the same area at a lower refresh. So 3840x2160 at 30 Hz is
  *not* below 1920x1080 at 60 Hz. A target with no refresh only compares areas. A pairing or a feed with
  no mode is below every target, and so is a feed with a device that hasn't registered.
- Pairings are listed by source id and then monitor id, and feeds by id. Each page uses the sets as they
  are when it's asked for.
- A page has up to 1,000 pairings, or 100 devices, feeds or searches. It looks at up to 100,000 pairings
  or 500 feeds.
- Lists of devices, pairings and feeds take turns: each server works on 8 at once, and on 3 of one
  technician's. One that has waited 20 s gets 429 `busy`, and one that's unfinished after 2 minutes
  gets 504. The 8 are half of the default `SQL_POOL`, so don't lower that.
- A list reports an unknown query name first, then a bad or empty `limit`, then `below`, and then
  `after`. A value with no name, as in `?=1`, gets 400 with no `field`. `GET /technicians` refuses every
  query name, even `limit`.

### Searches
- A filter is checked when it's saved, and can then have up to 4,000 characters. If a request has both
  a filter and a saved search, a device has to pass both.
- A filter can't compare one mode with another, so `modes.width < modes.height` gets 400, and so does
  `modes` inside `modes.any(…)`. `modes.any(width < height)` tests each mode by itself.
- A sort puts a missing value after any other, or before if it's descending. By a field of `modes`,
  a device's smallest counts, or its largest if descending. Ties go by id, in the last key's direction.
- A search that an older build saved with a misspelt `kind` is listed, and can be replaced or deleted,
  but gets 400 when it's run.

### Names and limits
- A device's, a feed's or a search's name has 1 to 100 characters. No two devices have the same one, and
  nor do two feeds (409 `name_taken`).
- A search's name is sent in a path, where a slash is `%2F`. It can't have a control character, and
  neither it nor a part of it between slashes can be `.` or `..`.
- A venue has up to 2,000 sources, 2,000 monitors and 2,000 feeds, and a technician up to 1,000 saved
  searches. One feed more gets 409 `too_many_feeds`.
- Registrations have no rate limit, since a device's newest set must never be turned away for coming
  too soon.
