// The installer puts a feed back as it was before its last replacement.
import error
import server/db { Tx }
import server/http
import server/verbs { Verbs }
import ./access { Installer }
import ./stored_feeds { find_earlier, lock_and_read, repatch }

pub fn add_routes(edit router: http.Router<Text>) {
  router.change("POST /feeds/:id/undo", put_back)
}

fn put_back(installer: Installer, edit tx: Tx, id: Int) {
  // This feed's two patches change places, whole and once.
  claim if succeeds { repatch.calls.size == 1 }
  claim before repatch(_, _, changed, had, saving) {
    changed == id
      and (any lock_and_read(_, _, locked) returned found { locked == id and found == had })
      and any find_earlier(_, _, asked) returned found { asked == id and found == some(saving) }
  }

  // No device is put back without being looked for.
  claim before repatch(_, _, _, _, saving) {
    any check_none_removed(_, _, ids) returned _ {
      ids.has(saving.source_id)
        and every output in saving.monitors.value { ids.has(output.monitor_id) }
    }
  }

  current = lock_and_read(installer, edit tx, id)
  earlier = find_earlier(installer, edit tx, id)
    else fail error.conflict("the feed has no earlier patch", code: "nothing_to_undo")
  check_none_removed(installer, edit tx, earlier.device_ids())
  repatch(installer, edit tx, id, current, earlier)
}

// An id is never used again and a kind never changes, so a device that's found is the same one.
fn check_none_removed(installer: Installer, edit tx: Tx, ids: [Int]) {
  known = tx.all<Int>("select id from {access.devices_to_manage(installer)} where id = any({ids})")
  for id in ids {
    if not known.has(id) {
      fail error.conflict("the earlier patch's device {id} was removed", code: "device_removed")
    }
  }
}
