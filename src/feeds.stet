// The installer saves feeds, and technicians ask for their modes, from the sets as they are now.
import error
import server/db { Page, Tx }
import server/http { Created, Request, Response }
import server/owned
import server/verbs { Verbs }
import ./access { Installer, Technician }
import ./devices { Kind }
import ./feed { Feed, Output, Patch, Sets, ShownFeed }
import ./pairings
import ./query_names { Only }
import ./search
import ./stored_feeds { find_earlier, lock_and_read, repatch }
import ./stored_sets { Registered }

pub fn add_routes(edit router: http.Router<Text>) {
  // A repeat's reply is made afresh, since the first may name a device that has been removed.
  router.change_then("POST /feeds", add, show_added)
  router.query("GET /feeds/:id", show)
  router.change("PUT /feeds/:id", replace_feed)
  router.change("POST /feeds/:id/undo", undo)
  router.change("DELETE /feeds/:id", stored_feeds.remove)
  router.with(search.taking_turns, group => group.read("GET /feeds", list))
}

// ## Saving

fn add(installer: Installer, edit tx: Tx, new: Patch) -> http.Noted<db.NoNote, Int> {
  check_devices(installer, edit tx, new)
  http.Noted { note: (), reply: stored_feeds.add(installer, edit tx, new) }
}

fn replace_feed(installer: Installer, edit tx: Tx, id: Int, wanted: Patch) {
  // The patch that's set aside is the one that this feed had, and only if the new one differs.
  claim before repatch(_, _, changed, had, saving) {
    changed == id
      and had != saving
      and any lock_and_read(_, _, locked) returned found { locked == id and found == had }
  }

  current = lock_and_read(installer, edit tx, id)
  check_devices(installer, edit tx, wanted)
  if wanted != current { repatch(installer, edit tx, id, current, wanted) }
}

fn check_devices(installer: Installer, edit tx: Tx, new: Patch) {
  if ids_of_kind(installer, edit tx, :source, [new.source_id]).is_empty() {
    fail error.with_field(error.bad_request("must be a source's id"), "source_id")
  }

  ids = new.monitors.value.map(output => output.monitor_id)
  known = ids_of_kind(installer, edit tx, :monitor, ids)
  for i, id in ids {
    field = "monitors[{i}].monitor_id"
    if not known.has(id) {
      fail error.with_field(error.bad_request("must be a monitor's id"), field)
    }

    if ids[..i].has(id) {
      fail error.with_field(error.bad_request("is listed twice"), field)
    }
  }
}

fn ids_of_kind(installer: Installer, edit tx: Tx, kind: Kind, ids: [Int]) -> List<Int> {
  tx.all<Int>(
    "select id from {access.devices_to_manage(installer)} where id = any({ids}) and kind = {kind}"
  )
}

// ## Undoing

fn undo(installer: Installer, edit tx: Tx, id: Int) {
  // This feed's two patches change places, whole and once.
  claim if succeeds { repatch.calls.size == 1 }
  claim before repatch(_, _, changed, had, saving) {
    changed == id
      and (any lock_and_read(_, _, locked) returned found { locked == id and found == had })
      and any find_earlier(_, _, asked) returned found { asked == id and found == some(saving) }
  }

  // No device is put back without being looked for.
  claim before repatch(_, _, _, _, saving) {
    any check_none_removed(_, _, ids) returned _ {
      ids.has(saving.source_id)
        and every output in saving.monitors.value { ids.has(output.monitor_id) }
    }
  }

  current = lock_and_read(installer, edit tx, id)
  earlier = find_earlier(installer, edit tx, id)
    else fail error.conflict("the feed has no earlier patch", code: "nothing_to_undo")
  check_none_removed(installer, edit tx, earlier.device_ids())
  repatch(installer, edit tx, id, current, earlier)
}

// An id is never used again and a kind never changes, so a device that's found is the same one.
fn check_none_removed(installer: Installer, edit tx: Tx, ids: [Int]) {
  known = tx.all<Int>("select id from {access.devices_to_manage(installer)} where id = any({ids})")
  for id in ids {
    if not known.has(id) {
      fail error.conflict("the earlier patch's device {id} was removed", code: "device_removed")
    }
  }
}

// ## Showing

fn show(technician: Technician, edit tx: Tx, id: Int) -> ShownFeed {
  error.found(find(technician, edit tx, id))
}

fn show_added(installer: Installer, edit tx: Tx, id: Int) -> Created<ShownFeed>? {
  Created(try find(http.caller_of_staff(installer), edit tx, id))
}

fn find(technician: Technician, edit tx: Tx, id: Int) -> ShownFeed? {
  found = try tx.find<Feed>(stored_feeds.all(technician), id)
  found.show(decode(load_sets(technician, edit tx, found.patch.device_ids())))
}

// ## Listing

// This keeps the sets that a request holds to about as many as a page of pairings has. So here too,
// a page may be short and still have a `next`.
const max_feeds_per_request = 500

data Survey is http.Query { below: Text? = none }

fn list(
  technician: Technician,
  request: Request,
  _: Only<Survey, owned.Wanted<100>>,
  wanted: Survey,
  paging: owned.Wanted<100>,
) -> Page<ShownFeed> {
  page = paging.page()
  target = pairings.check_target(wanted.below)
  after = error.check_field("after", (page.after else "0").to_int(), "must be a page's next")
  room = if target is none { page.limit } else { max_feeds_per_request }
  found = search.take_turn(() => {
    // One feed more shows whether there's a next page.
    (feeds, rows) = db.snapshot(tx => load_after(technician, edit tx, after, room + 1))
    request.compute(() => feed.page(feeds, decode(rows), target, room, page.limit))
  })

  Page { items: found.items, next: found.next.map(id => "{id}") }
}

fn load_after(
  technician: Technician,
  edit tx: Tx,
  after: Int,
  count: Int,
) -> (List<Feed>, List<Registered>) {
  feeds = tx.all<Feed>(
    "select * from {stored_feeds.all(technician)} found where id > {after} order by id limit {count}"
  )
  ids = Set.of(feeds.flat_map(each => each.patch.device_ids()))
  (feeds, load_sets(technician, edit tx, ids.keys()))
}

// ## Their sets

fn load_sets(technician: Technician, edit tx: Tx, ids: [Int]) -> List<Registered> {
  tx.all<Registered>(
    "select * from {stored_sets.registered(technician)} found where id = any({ids})"
  )
}

fn decode(rows: [Registered]) -> Sets {
  Map.of(rows, device => (device.id, Frozen.of(device.capabilities())))
}
