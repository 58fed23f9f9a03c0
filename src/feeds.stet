// The installer saves feeds, and technicians ask for their modes, from the sets as they are now.
import error
import json { Json }
import sql { Row }
import server/db { Page, Tx }
import server/http { Created, Request, Response }
import server/owned
import server/row
import server/verbs { Verbs }
import ./access { Installer, Technician }
import ./devices { Kind }
import ./feed { Feed, Output, Patch, Sets, ShownFeed }
import ./pairings
import ./query_names { Only }
import ./search
import ./stored_sets { Registered }

pub fn add_routes(edit router: http.Router<Text>) {
  // A repeat's reply is made afresh, since the first may name a device that has been removed.
  router.change_then("POST /feeds", add, show_added)
  router.query("GET /feeds/:id", show)
  router.change("PUT /feeds/:id", replace_feed)
  router.change("POST /feeds/:id/undo", undo)
  router.change("DELETE /feeds/:id", remove)
  router.with(search.taking_turns, group => group.read("GET /feeds", list))
}

// ## Saving

const max_feeds = 2_000

fn add(installer: Installer, edit tx: Tx, new: Patch) -> http.Noted<db.NoNote, Int> {
  check_devices(installer, edit tx, new)
  feeds = access.feeds_to_manage(installer)
  if row.required(tx.one<Int>("select count(*) from {feeds}")) >= max_feeds {
    fail error.conflict("a venue can have {max_feeds} feeds", code: "too_many_feeds")
  }

  if find_named(installer, edit tx, new.name) is not none { fail name_taken() }
  id = row.required(tx.execute_one<Int>("""
    insert into {feeds} (name, source_id, max_pixel_clock_khz)
    values ({new.name}, {new.source_id}, {new.max_pixel_clock_khz}) returning id
    """))
  add_outputs(installer, edit tx, id, new.monitors.value)
  http.Noted { note: (), reply: id }
}

fn replace_feed(installer: Installer, edit tx: Tx, id: Int, wanted: Patch) {
  // The patch that's set aside is the one that this feed had, and only if the new one differs.
  claim before repatch(_, _, changed, had, saving) {
    changed == id
      and had != saving
      and any lock_and_read(_, _, locked) returned found { locked == id and found == had }
  }

  current = lock_and_read(installer, edit tx, id)
  check_devices(installer, edit tx, wanted)
  if wanted != current { repatch(installer, edit tx, id, current, wanted) }
}

// Fails with 404 if there's no such feed.
fn lock_and_read(installer: Installer, edit tx: Tx, id: Int) -> Patch {
  _ = tx.one<Int>("select id from {access.feeds_to_manage(installer)} where id = {id} for update")
  error.found(tx.find<Feed>(saved(http.caller_of_staff(installer)), id)).patch
}

fn repatch(installer: Installer, edit tx: Tx, id: Int, current: Patch, wanted: Patch) {
  claim before remember(_, _, feed_id, kept) { feed_id == id and kept == current }
  claim if succeeds { remember.calls.size == 1 }

  // A new field won't compile until it's listed here.
  Patch { name, source_id, max_pixel_clock_khz, monitors } = wanted
  if find_named(installer, edit tx, name) is some(holder) and holder != id { fail name_taken() }

  tx.execute("""
    update {access.feeds_to_manage(installer)}
    set name = {name}, source_id = {source_id}, max_pixel_clock_khz = {max_pixel_clock_khz}
    where id = {id}
    """)

  // Any earlier patch goes with the outputs.
  tx.execute("delete from {access.feed_monitors_to_manage(installer)} where feed_id = {id}")
  add_outputs(installer, edit tx, id, monitors.value)
  remember(installer, edit tx, id, current)
}

// Its outputs and its earlier patch go with it.
fn remove(installer: Installer, edit tx: Tx, id: Int) {
  tx.must_change("delete from {access.feeds_to_manage(installer)} where id = {id}")
}

fn check_devices(installer: Installer, edit tx: Tx, new: Patch) {
  if ids_of_kind(installer, edit tx, :source, [new.source_id]).is_empty() {
    fail error.with_field(error.bad_request("must be a source's id"), "source_id")
  }

  ids = new.monitors.value.map(output => output.monitor_id)
  known = ids_of_kind(installer, edit tx, :monitor, ids)
  for i, id in ids {
    field = "monitors[{i}].monitor_id"
    if not known.has(id) {
      fail error.with_field(error.bad_request("must be a monitor's id"), field)
    }

    if ids[..i].has(id) {
      fail error.with_field(error.bad_request("is listed twice"), field)
    }
  }
}

fn ids_of_kind(installer: Installer, edit tx: Tx, kind: Kind, ids: [Int]) -> List<Int> {
  tx.all<Int>(
    "select id from {access.devices_to_manage(installer)} where id = any({ids}) and kind = {kind}"
  )
}

fn find_named(installer: Installer, edit tx: Tx, name: Str) -> Int? {
  tx.one<Int>("select id from {access.feeds_to_manage(installer)} where name = {name}")
}

fn name_taken() -> error.Error {
  error.conflict("another feed has that name", code: "name_taken")
}

data OutputRow is Row { feed_id: Int, place: Int, monitor_id: Int, max_pixel_clock_khz: Int? }

fn add_outputs(installer: Installer, edit tx: Tx, feed_id: Int, outputs: [Output]) {
  rows = List.filled_by(outputs.size, place => {
    Output { monitor_id, max_pixel_clock_khz } = outputs[place]
    OutputRow { feed_id, place, monitor_id, max_pixel_clock_khz }
  })

  _ = tx.insert_all(access.feed_monitors_to_manage(installer), rows)
}

// ## Undoing

fn undo(installer: Installer, edit tx: Tx, id: Int) {
  // This feed's two patches change places, whole and once.
  claim if succeeds { repatch.calls.size == 1 }
  claim before repatch(_, _, changed, had, saving) {
    changed == id
      and (any lock_and_read(_, _, locked) returned found { locked == id and found == had })
      and any find_earlier(_, _, asked) returned found { asked == id and found == some(saving) }
  }

  // No device is put back without being looked for.
  claim before repatch(_, _, _, _, saving) {
    any check_none_removed(_, _, ids) returned _ {
      ids.has(saving.source_id)
        and every output in saving.monitors.value { ids.has(output.monitor_id) }
    }
  }

  current = lock_and_read(installer, edit tx, id)
  earlier = find_earlier(installer, edit tx, id)
    else fail error.conflict("the feed has no earlier patch", code: "nothing_to_undo")
  check_none_removed(installer, edit tx, earlier.device_ids())
  repatch(installer, edit tx, id, current, earlier)
}

// An id is never used again and a kind never changes, so a device that's found is the same one.
fn check_none_removed(installer: Installer, edit tx: Tx, ids: [Int]) {
  known = tx.all<Int>("select id from {access.devices_to_manage(installer)} where id = any({ids})")
  for id in ids {
    if not known.has(id) {
      fail error.conflict("the earlier patch's device {id} was removed", code: "device_removed")
    }
  }
}

fn remember(installer: Installer, edit tx: Tx, id: Int, earlier: Patch) {
  Patch { name, source_id, max_pixel_clock_khz, monitors } = earlier
  tx.execute("""
    insert into {access.earlier_patches(installer)}
      (feed_id, name, source_id, max_pixel_clock_khz, monitors)
    values ({id}, {name}, {source_id}, {max_pixel_clock_khz}, {monitors})
    """)
}

fn find_earlier(installer: Installer, edit tx: Tx, id: Int) -> Patch? {
  tx.one<Patch>("""
    select name, source_id, max_pixel_clock_khz, monitors
    from {access.earlier_patches(installer)} where feed_id = {id}
    """)
}

// ## Keeping a feed's devices

// An error's own message is logged, so it can't hold a feed's name. `render_error` puts that in.
pub fn check_not_in_feed(installer: Installer, edit tx: Tx, device_id: Int) {
  name = tx.one<Text>("""
    select name from {access.feeds_to_manage(installer)}
    where id in (
      select sourced.id from {access.feeds_to_manage(installer)} sourced
      where sourced.source_id = {device_id}
      union all
      select output.feed_id from {access.feed_monitors_to_manage(installer)} output
      where output.monitor_id = {device_id})
    order by id limit 1
    """)
    else return

  refusal = error.conflict("the device is in a feed", code: "in_feed")
  fail error.with_sentence(refusal, `the device is in the feed "{name}"`, [("name", name)])
}

// Like http.json_errors, but an `in_feed` names its feed.
pub fn render_error(request: Request, e: error.Error) -> Response {
  if e.client_code() == "in_feed" and e.sentence() is some((sentence, [(_, name)])) {
    body = json.object().put("error", sentence.replace(`{name}`, name)).put("code", "in_feed")
    return http.json(e.status, body.finish())
  }

  http.json_errors(request, e)
}

// ## Showing

fn show(technician: Technician, edit tx: Tx, id: Int) -> ShownFeed {
  error.found(find(technician, edit tx, id))
}

fn show_added(installer: Installer, edit tx: Tx, id: Int) -> Created<ShownFeed>? {
  Created(try find(http.caller_of_staff(installer), edit tx, id))
}

fn find(technician: Technician, edit tx: Tx, id: Int) -> ShownFeed? {
  found = try tx.find<Feed>(saved(technician), id)
  found.show(decode(load_sets(technician, edit tx, found.patch.device_ids())))
}

// ## Listing

// This keeps the sets that a request holds to about as many as a page of pairings has. So here too,
// a page may be short and still have a `next`.
const max_feeds_per_request = 500

data Survey is http.Query { below: Text? = none }

fn list(
  technician: Technician,
  request: Request,
  _: Only<Survey, owned.Wanted<100>>,
  wanted: Survey,
  paging: owned.Wanted<100>,
) -> Page<ShownFeed> {
  page = paging.page()
  target = pairings.check_target(wanted.below)
  after = error.check_field("after", (page.after else "0").to_int(), "must be a page's next")
  room = if target is none { page.limit } else { max_feeds_per_request }
  found = search.take_turn(() => {
    // One feed more shows whether there's a next page.
    (feeds, rows) = db.snapshot(tx => load_after(technician, edit tx, after, room + 1))
    request.compute(() => feed.page(feeds, decode(rows), target, room, page.limit))
  })

  Page { items: found.items, next: found.next.map(id => "{id}") }
}

fn load_after(
  technician: Technician,
  edit tx: Tx,
  after: Int,
  count: Int,
) -> (List<Feed>, List<Registered>) {
  feeds = tx.all<Feed>(
    "select * from {saved(technician)} found where id > {after} order by id limit {count}"
  )
  ids = Set.of(feeds.flat_map(each => each.patch.device_ids()))
  (feeds, load_sets(technician, edit tx, ids.keys()))
}

// ## Reading

fn saved(technician: Technician) -> sql.Rows<Feed> {
  """
    select id, name, source_id, max_pixel_clock_khz,
      to_json(array(
        select json_build_object('monitor_id', monitor_id, 'max_pixel_clock_khz', output.max_pixel_clock_khz)
        from {access.feed_monitors(technician)} output where output.feed_id = feed.id
        order by place)) as monitors
    from {access.feeds(technician)}
    """
}

fn load_sets(technician: Technician, edit tx: Tx, ids: [Int]) -> List<Registered> {
  tx.all<Registered>(
    "select * from {stored_sets.registered(technician)} found where id = any({ids})"
  )
}

fn decode(rows: [Registered]) -> Sets {
  Map.of(rows, device => (device.id, Frozen.of(device.capabilities())))
}
