// The installer makes a feed, replaces its patch, or removes it.
import error
import server/db { Tx }
import server/http { Created }
import server/verbs { Verbs }
import ./access { Installer }
import ./devices { Kind }
import ./feed { Patch, ShownFeed }
import ./feeds
import ./stored_feeds { lock_and_read, repatch }

pub fn add_routes(edit router: http.Router<Text>) {
  // A repeat's reply is made afresh, since the first may name a device that has been removed.
  router.change_then("POST /feeds", add, show_added)
  router.change("PUT /feeds/:id", replace_feed)
  router.change("DELETE /feeds/:id", stored_feeds.remove)
}

fn add(installer: Installer, edit tx: Tx, new: Patch) -> http.Noted<db.NoNote, Int> {
  check_devices(installer, edit tx, new)
  http.Noted { note: (), reply: stored_feeds.add(installer, edit tx, new) }
}

fn show_added(installer: Installer, edit tx: Tx, id: Int) -> Created<ShownFeed>? {
  Created(try feeds.find(http.caller_of_staff(installer), edit tx, id))
}

fn replace_feed(installer: Installer, edit tx: Tx, id: Int, wanted: Patch) {
  // The patch that's set aside is the one that this feed had, and only if the new one differs.
  claim before repatch(_, _, changed, had, saving) {
    changed == id
      and had != saving
      and any lock_and_read(_, _, locked) returned found { locked == id and found == had }
  }

  current = lock_and_read(installer, edit tx, id)
  check_devices(installer, edit tx, wanted)
  if wanted != current { repatch(installer, edit tx, id, current, wanted) }
}

fn check_devices(installer: Installer, edit tx: Tx, new: Patch) {
  if ids_of_kind(installer, edit tx, :source, [new.source_id]).is_empty() {
    fail error.with_field(error.bad_request("must be a source's id"), "source_id")
  }

  ids = new.monitors.value.map(output => output.monitor_id)
  known = ids_of_kind(installer, edit tx, :monitor, ids)
  for i, id in ids {
    field = "monitors[{i}].monitor_id"
    if not known.has(id) {
      fail error.with_field(error.bad_request("must be a monitor's id"), field)
    }

    if ids[..i].has(id) {
      fail error.with_field(error.bad_request("is listed twice"), field)
    }
  }
}

fn ids_of_kind(installer: Installer, edit tx: Tx, kind: Kind, ids: [Int]) -> List<Int> {
  tx.all<Int>(
    "select id from {access.devices_to_manage(installer)} where id = any({ids}) and kind = {kind}"
  )
}
