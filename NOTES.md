# Notes

## Open questions about the spec
- Should `GET /technicians` refuse query names? The ticket's fault names four other lists, but its rule
  (18 below) covers every list. So it does, and as it takes no names, even `?limit=1` gets 400.

## What must always hold
1. The mode I'm told is one that both devices offer, and the pair's clock for it is within both ceilings.
2. It's the best such mode: none has a larger area, or the same area and a higher refresh, and a
   remaining tie goes to the blanking that the pair prefers.
3. I'm told that there's no mode only when none fits, and then I'm told both ceilings.
4. A device's key replaces its own capability set and nobody else's.
5. Registering again replaces the whole set at once. Nobody sees a mix of the old and the new.
6. When I page through the pairings below a target, I get every one of them, once, and no others.
7. No other technician can see my saved searches, or tell that I have one.
8. Searches, however slow, leave room for a device to register and for me to ask about a pairing.
9. I'm never told a mode and blanking for which either device has given a clock above either ceiling.
10. Where neither device gives a clock, the answer goes by the calculated figures alone.
11. A feed's mode is the best that all of its devices offer within every ceiling on the way, and
    `no_mode` means that none fits.
12. Adding a monitor or lowering a ceiling never gives a feed a larger area, or the same area at a
    higher refresh. With one monitor and no splitter or cable ceiling, it has exactly that pairing's
    result, once both have registered.
13. No feed ever names a device that has been removed.
14. An undo that succeeds gives back exactly what the feed had before its last replacement, all at once.
15. An undo that's refused changes nothing, and no undo changes another feed.
16. Once a new installer has been added, no earlier one can do anything that a technician can't.
17. Within the venue's limits, a list never gets 500 because others are listing too.
18. No list answers 200 while ignoring one of my query names.

## Other rules that a user would notice
- Modes match by width, height and refresh alone, and exactly, so 59.94 Hz and 60 Hz are different.
- A mode that's listed more than once counts once. For each blanking it has the highest clock that any
  of its entries gives.
- A given clock is a whole number of kHz, and at least width × height × refresh ÷ 1,000. If any entry's
  isn't, the registration gets 400, which names the first such field. A clock above the device's own
  ceiling is accepted, and doesn't fit.
- A pair has one clock for each blanking of a common mode: the higher if both sides give one, the given
  one if one side does, even if it's below the calculated figure, and otherwise the calculated figure.
  A clock for one blanking says nothing about the other.
- A calculated clock is CTA-861's for the HD, 4K and 8K television formats and VESA CVT's for the rest,
  including those formats at 48 Hz. With reduced blanking it's CVT-RB's (version 1).
- A mode that's only nearly of a standard aspect ratio is calculated with a custom one's 10-line sync.
- A pair prefers reduced blanking when both sides accept it. If either doesn't, it's never used, even
  if they give a reduced clock.
- "Below a target" means a smaller area, or the same area at a lower refresh. So 3840x2160 at 30 Hz is
  *not* below 1920x1080 at 60 Hz. A pairing or a feed with no mode is below every target, and so is
  a feed with a device that hasn't registered.
- A width or a height is 1 to 65,535, and a refresh is 1 to 1,000 Hz with up to three decimal places.
  Every mode is progressive, and colour depth doesn't change its calculated clock.
- A set has up to 256 modes, and may have none. One that's refused leaves the last in place.
- Registrations have no rate limit, since a device's newest set must never be turned away for coming
  too soon. Each one with a new `idempotency-key` keeps about 600 bytes for a day.
- For a day after a device first uses an `idempotency-key`, the same request under it stores nothing,
  even if another set has come between. It gets 204 with `x-already-done: 1`, which a stored set's reply
  lacks. So each new registration needs a new key or none, and never one made from the set.
- A device that hasn't registered is in no list of pairings, and asking about its pairing gets 409
  `not_registered`. The filter `registered_at = null` finds such devices.
- Only the installer hands out keys, since whoever can get a device's key can replace its set.
- A device's key doesn't expire, and goes on working when the installer changes their password.
- A write that the database has already begun when its installer is replaced counts as coming first.
- A start with a technician's name adds nobody, and nor does a later one after they've been removed.
- If an older build left several installers, they all stay until a start adds another.
- Revoking or replacing a device's key keeps its set. Removing the device doesn't.
- Removing a device that's in a feed gets 409 `in_feed`, which names the oldest such feed, and the
  device keeps its set and its key. Its key can still be revoked.
- Pairings are listed by source id and then monitor id. Each page uses the sets as they are when it's
  asked for, and looks at up to 100,000 pairings. A target with no refresh only compares areas.
- Feeds are listed by id, from the sets as they are then. A page looks at up to 500 feeds.
- Lists of devices, pairings and feeds take turns: each server works on 8 at once, and on 3 of one
  technician's. One that has waited 20 s gets 429 `busy`, and one that's unfinished after 2 minutes
  gets 504. The 8 are half of the default `SQL_POOL`, so don't lower that.
- A list's unknown query name is reported before a bad value, and an empty `limit` is a bad value.
  A value with no name, as in `?=1`, gets 400 with no `field`.
- A page has up to 1,000 pairings, or 100 devices, feeds or searches.
- A venue has up to 2,000 sources, 2,000 monitors and 2,000 feeds, and a technician up to 1,000 saved
  searches. One feed more gets 409 `too_many_feeds`.
- A device's, a feed's or a search's name has 1 to 100 characters. No two devices have the same one, and
  nor do two feeds (409 `name_taken`).
- A feed has a source and 1 to 64 monitors, none twice, and a device may be in many feeds. A bad value
  gets 400, which names the field, and a refusal changes nothing. Replacing a feed gets 204.
- For each mode and blanking, a feed's clock is the highest that its source has with each monitor as a
  pair. So if neither the source nor one monitor gives a clock, the calculated figure counts too.
- A repeat of `POST /feeds` under the same `idempotency-key` shows that feed as it is now, or gets 409
  `already_done` if it has been removed.
- A feed remembers one earlier patch, which goes when the feed is removed. An undo counts as a
  replacement. One that's refused, or that saves just what the feed has, doesn't.
- An earlier patch reserves neither its name nor its devices, so a device that's only there can be
  removed. An undo then gets 409 `device_removed`, even if a new device has its name. Otherwise it gets
  `name_taken` if the patch's name is in use.
- A feed that was last replaced by a build without undo gets 409 `nothing_to_undo`, even if that build
  ran beside this one or after it.
- A repeat of an undo under the same `idempotency-key` gets 204, and doesn't undo again.
- A search's name is sent in a path, where a slash is `%2F`. It can't have a control character, and
  neither it nor a part of it between slashes can be `.` or `..`.
- A filter is checked when it's saved, and can then have up to 4,000 characters. A search may mention
  `modes` up to 20 times. If a request has both a filter and a saved search, a device has to pass both.
- A search that an older build saved with a misspelt `kind` is listed, and can be replaced or deleted,
  but gets 400 when it's run. Other tests of `kind`, such as `contains` and `<`, take any text.
- A filter can't compare one mode with another, so `modes.width < modes.height` gets 400, and so does
  `modes` inside `modes.any(…)`. `modes.any(width < height)` tests each mode by itself.
- A sort puts a missing value after any other, or before if it's descending. By a field of `modes`,
  a device's smallest counts, or its largest if descending. Ties go by id, in the last key's direction.
- A technician's saved searches are deleted with their account.
