// Reads and writes the rows that make up a feed: its own, its outputs' and its earlier patch's.
import error
import sql { Row }
import server/db { Tx }
import server/http
import server/row
import ./access { Installer, Technician }
import ./feed { Feed, Output, Patch }

// ## Reading

pub fn all(technician: Technician) -> sql.Rows<Feed> {
  """
    select id, name, source_id, max_pixel_clock_khz,
      to_json(array(
        select json_build_object('monitor_id', monitor_id, 'max_pixel_clock_khz', output.max_pixel_clock_khz)
        from {access.feed_monitors(technician)} output where output.feed_id = feed.id
        order by place)) as monitors
    from {access.feeds(technician)}
    """
}

// Fails with 404 if there's no such feed.
pub fn lock_and_read(installer: Installer, edit tx: Tx, id: Int) -> Patch {
  _ = tx.one<Int>("select id from {access.feeds_to_manage(installer)} where id = {id} for update")
  error.found(tx.find<Feed>(all(http.caller_of_staff(installer)), id)).patch
}

pub fn find_earlier(installer: Installer, edit tx: Tx, id: Int) -> Patch? {
  tx.one<Patch>("""
    select name, source_id, max_pixel_clock_khz, monitors
    from {access.earlier_patches(installer)} where feed_id = {id}
    """)
}

// Returns none if the device is in no feed. An earlier patch doesn't count.
pub fn name_of_oldest_with(installer: Installer, edit tx: Tx, device_id: Int) -> Text? {
  tx.one<Text>("""
    select name from {access.feeds_to_manage(installer)}
    where id in (
      select sourced.id from {access.feeds_to_manage(installer)} sourced
      where sourced.source_id = {device_id}
      union all
      select output.feed_id from {access.feed_monitors_to_manage(installer)} output
      where output.monitor_id = {device_id})
    order by id limit 1
    """)
}

// ## Writing

const max_feeds = 2_000

// Returns the new feed's id.
pub fn add(installer: Installer, edit tx: Tx, new: Patch) -> Int {
  // A new field won't compile until it's listed here, and in `repatch` and `remember`.
  Patch { name, source_id, max_pixel_clock_khz, monitors } = new
  feeds = access.feeds_to_manage(installer)
  if row.required(tx.one<Int>("select count(*) from {feeds}")) >= max_feeds {
    fail error.conflict("a venue can have {max_feeds} feeds", code: "too_many_feeds")
  }

  if find_named(installer, edit tx, name) is not none { fail name_taken() }
  id = row.required(tx.execute_one<Int>("""
    insert into {feeds} (name, source_id, max_pixel_clock_khz)
    values ({name}, {source_id}, {max_pixel_clock_khz}) returning id
    """))
  add_outputs(installer, edit tx, id, monitors.value)
  id
}

// Gives the feed the `wanted` patch, and keeps `current` as its earlier one.
pub fn repatch(installer: Installer, edit tx: Tx, id: Int, current: Patch, wanted: Patch) {
  claim before remember(_, _, feed_id, kept) { feed_id == id and kept == current }
  claim if succeeds { remember.calls.size == 1 }

  Patch { name, source_id, max_pixel_clock_khz, monitors } = wanted
  if find_named(installer, edit tx, name) is some(holder) and holder != id { fail name_taken() }

  tx.execute("""
    update {access.feeds_to_manage(installer)}
    set name = {name}, source_id = {source_id}, max_pixel_clock_khz = {max_pixel_clock_khz}
    where id = {id}
    """)

  // Any earlier patch goes with the outputs.
  tx.execute("delete from {access.feed_monitors_to_manage(installer)} where feed_id = {id}")
  add_outputs(installer, edit tx, id, monitors.value)
  remember(installer, edit tx, id, current)
}

fn remember(installer: Installer, edit tx: Tx, id: Int, earlier: Patch) {
  Patch { name, source_id, max_pixel_clock_khz, monitors } = earlier
  tx.execute("""
    insert into {access.earlier_patches(installer)}
      (feed_id, name, source_id, max_pixel_clock_khz, monitors)
    values ({id}, {name}, {source_id}, {max_pixel_clock_khz}, {monitors})
    """)
}

// Its outputs and its earlier patch go with it. Fails with 404 if there's no such feed.
pub fn remove(installer: Installer, edit tx: Tx, id: Int) {
  tx.must_change("delete from {access.feeds_to_manage(installer)} where id = {id}")
}

fn find_named(installer: Installer, edit tx: Tx, name: Str) -> Int? {
  tx.one<Int>("select id from {access.feeds_to_manage(installer)} where name = {name}")
}

fn name_taken() -> error.Error {
  error.conflict("another feed has that name", code: "name_taken")
}

data OutputRow is Row { feed_id: Int, place: Int, monitor_id: Int, max_pixel_clock_khz: Int? }

fn add_outputs(installer: Installer, edit tx: Tx, feed_id: Int, outputs: [Output]) {
  rows = List.filled_by(outputs.size, place => {
    Output { monitor_id, max_pixel_clock_khz } = outputs[place]
    OutputRow { feed_id, place, monitor_id, max_pixel_clock_khz }
  })

  _ = tx.insert_all(access.feed_monitors_to_manage(installer), rows)
}
