# Reviews

## 2027-01-07, at 6ded933
No new bug. I looked where the review below didn't. The code hasn't changed since, so its bug is still open.

### For the owner to decide
I saw each of these. None breaks a written rule, but each could hurt a user.
1. **An installer can't be replaced.** Restart with another `INSTALLER_NAME` and password, as when the
   installer leaves. That adds a second installer, and the first still logs in and issues device keys.
   `GET /technicians` shows neither, and `DELETE /technicians/:id` on the first gets 403 `outranked`.
   Restarting with just a new `INSTALLER_PASSWORD` changes nothing: the old one works, and the new doesn't.
2. **A device that goes back to an earlier set can be ignored.** It registers set A with an
   `idempotency-key`, then set B, and then A with the first key again, as firmware would if its key were
   a hash of the set. All three get 204, and the stored set is B. The third looks just like a late retry.
3. **A sorted list of devices can miss one that registers meanwhile.** Get the first page of
   `/devices?sort=-registered_at`, have a device from a later page register the same set again, and follow
   `next`. It's on no page. So too with `sort=max_pixel_clock_khz`, if it lowers its ceiling.
4. **Two easy slips in a filter get 200 and a misleading list.** `kind = "Monitor"` finds nothing, and
   `kind != "monitors"` finds everything. `modes.width >= 3840 and modes.refresh_hz >= 120` finds a device
   with no such mode, since each test may be met by a different one. README.md gives `modes.any(…)` for
   that, but doesn't warn of the other form.
5. **One mention of `modes` can cost as much as 20.** In the largest venue,
   `modes.any(refresh_hz=100 or refresh_hz=101 or …)` takes 8 s with 200 comparisons, and 17 s with 499.
   A list of 50 exact modes takes 1 s.

Two smaller things: a technician has `disabled` in the reply to `POST /technicians`, but `shut` in
`GET /technicians`. And a saved search with 20 mentions of `modes` gets 400 if it's sorted by a field of `modes`.

### What I tried
All of it was on the built server, over HTTP, with Postgres 15.
- **Crashes in the middle of writes:** 40 of `kill -9`, then database connections cut at random, then an
  8 s outage, during about 14,000 replacements, undos and registrations. Each was read back. None was
  torn, none was lost after a 204, and none that was retried with its key was done twice.
- **Older builds:** a database made by 3a7d17d, with 444556e running beside this build and after it.
- **Accounts:** odd names and passwords, 40 wrong guesses, logging out across two servers, removing a
  technician while they save searches and then reusing the name, and 24 keys for one device, 8 at a time.
- **Limits under races:** 16 to 64 callers at once across the 2,000 devices of a kind, the 2,000 feeds and
  the 1,000 searches. Each stopped exactly at its limit.
- **Paging to the end:** 231,360 pairings of 1,000 varied devices against a model of my own, with and
  without targets, filters and saved searches. Nine sorts, removing a cursor's own devices, the longest
  saved searches, and a database with a language's collation, another time zone and another date style.
- **Input:** other ways to write a number, a repeated field, the largest set indented, times in filters,
  and the largest filter of eight shapes, each saved and then run.
- **The largest venue,** with copied sets: before and after `analyze`, filters with `^`, sorts by `modes`,
  and each of 2,000 feeds, 32 at a time. With 8 lists of pairings at once, the server peaked at about 940 MB.

## 2027-01-07, at ce8a94b
One small bug. I saw no wrong mode, no lost write, and nobody reaching what isn't theirs.

### Bug: a page of feeds sometimes gets 500 when several technicians list them at once
- **Input.** The largest venue: 2,000 sources and 2,000 monitors, each with 256 modes (widths 1000,
  1008 and so on, height 1000, 59.94 Hz, reduced blanking, a ceiling of 600,000), and 2,000 feeds, each
  with 64 monitors drawn at random. Four technicians send `GET /feeds` 400 times in all, 12 at a time,
  so that each has 3 under way. It also happens 8 at a time, and with `below=3840x2160@60`.
- **Right answer.** 200 and the page. NOTES.md allows that venue and a page of 100 feeds, and says that
  lists take turns, 8 at once, and get 429 `busy` after waiting 20 s. The same request gets 200 alone.
- **What it did.** 5 of the 400 got 500, `this needs more CPU time than a request's limit of 250 ms:
  ask for less at a time`. None had waited over 3 s. The log has `task stopped: it used its 250 ms of
  processor time`. Over all such runs, on two cores and on four, it was 15 of about 2,200 requests.
  I didn't see it with 4 at a time, `limit=20`, 128 modes a device, or on `GET /pairings`.

### For the owner to decide
I saw each of these. The first five are as README.md or NOTES.md says, but could hurt a user.
1. **Removing a screen during a show loses the house patch.** Replace a feed, and remove a monitor that
   only its earlier patch has. That gets 204, with no warning. Every undo then gets `device_removed`, and
   no route shows the earlier patch, so its other monitors and cables can't even be typed in again.
   This is NOTES.md's open question.
2. **An undo that's sent twice puts the show's patch back,** and both get 204. That's the ticket's rule,
   but a retry after a lost reply does it too, unless it has an `idempotency-key`. README.md's example
   has none.
3. **A mode that won't fit can be agreed, and the reply doesn't say that its clock is an estimate.**
   - Both sides offer 1600x900@60 and accept reduced blanking, and the monitor's ceiling is 100,000.
     It's agreed at 97,750, where DMT needs 108,000. That's so even if the monitor gives
     `pixel_clock_khz` 108,000, since that says nothing about reduced blanking.
   - 1920x1080@23.976 with standard blanking is reckoned at 74,176, but at 63,000 if it's written 23.98.
4. **One side's low clock is believed for both.** A source gives 124,416 for 1920x1080@60. A monitor
   with a ceiling of 130,000 gives none. It's agreed at 124,416, though the usual timing needs 148,500.
5. **`/healthz` says `ok` with the database down,** while asking about a pairing gets 503.
6. **The costliest searches that are allowed can't all finish.** In the largest venue, one with 20
   mentions of `modes` takes 13 s alone. With 24 sent at a time on four cores, every one got 504 or 429.
   Registrations and single pairings still took under 0.1 s.
7. **An unknown query parameter is ignored,** though an unknown field in a body gets 400. So
   `GET /pairings?search=mine` and `?filter=id=1`, which is how `/devices` spells them, list every pairing.

### What I tried
All of it was on the built server, over HTTP, with Postgres 15.
- **Answers:** 144 pairings and 300 feeds, with repeated modes, given clocks and cables, against a model
  of my own that took only the calculated clocks from the server. The edges of sizes, refreshes and clocks.
- **Text:** odd names for devices, feeds and searches, about 50 odd filters, the longest and deepest
  filters, odd sorts, targets and cursors, and paging one item at a time.
- **Strangers and repeats:** a technician, a device's key and nobody on an undo, a device's key on
  people's routes, a replaced key, another's saved search, and idempotency keys that were reused on the
  same request, another feed and another device.
- **At once:** over 400 undos of one feed through two servers, with reads among them, and 150 races of an undo
  against a removal and a new feed with the earlier name.
- **The largest venue,** all made through the routes: 4,000 keys, 400 registrations at a time, slow
  searches, callers who hang up, and a restart after `kill -9` while it was idle.
