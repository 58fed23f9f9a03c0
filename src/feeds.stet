// Technicians ask which mode a feed will use. It's worked out from the sets as they are now.
import error
import server/db { Page, Tx }
import server/http { Request }
import server/owned
import server/verbs { Verbs }
import ./access { Technician }
import ./feed { Feed, Sets, ShownFeed }
import ./lists { OnlyQueryNamesOf }
import ./stored_feeds
import ./stored_sets { Registered }

pub fn add_routes(edit router: http.Router<Text>) {
  router.query("GET /feeds/:id", show)
  router.with(lists.taking_turns, group => group.read("GET /feeds", list))
}

fn show(technician: Technician, edit tx: Tx, id: Int) -> ShownFeed {
  error.found(find(technician, edit tx, id))
}

pub fn find(technician: Technician, edit tx: Tx, id: Int) -> ShownFeed? {
  found = try tx.find<Feed>(stored_feeds.all(technician), id)
  found.show(decode(load_sets(technician, edit tx, found.patch.device_ids())))
}

// ## Listing feeds

// This keeps the sets that a request holds to about as many as a page of pairings has. So here too,
// a page may be short and still have a `next`.
const max_feeds_per_request = 500

data FeedsQuery is http.Query { below: Text? = none }

fn list(
  technician: Technician,
  request: Request,
  _: OnlyQueryNamesOf<FeedsQuery, owned.Wanted<100>>,
  wanted: FeedsQuery,
  paging: owned.Wanted<100>,
) -> Page<ShownFeed> {
  page = paging.page()
  target = lists.check_target(wanted.below)
  after = error.check_field("after", (page.after else "0").to_int(), "must be a page's next")
  room = if target is none { page.limit } else { max_feeds_per_request }
  found = lists.take_turn(() => {
    // One feed more shows whether there's a next page.
    (feeds, rows) = db.snapshot(tx => load_after(technician, edit tx, after, room + 1))
    request.compute(() => feed.page(feeds, decode(rows), target, room, page.limit))
  })

  Page { items: found.items, next: found.next.map(id => "{id}") }
}

fn load_after(
  technician: Technician,
  edit tx: Tx,
  after: Int,
  count: Int,
) -> (List<Feed>, List<Registered>) {
  feeds = tx.all<Feed>(
    "select * from {stored_feeds.all(technician)} found where id > {after} order by id limit {count}"
  )
  ids = Set.of(feeds.flat_map(each => each.patch.device_ids()))
  (feeds, load_sets(technician, edit tx, ids.keys()))
}

// ## The sets of a feed's devices

fn load_sets(technician: Technician, edit tx: Tx, ids: [Int]) -> List<Registered> {
  tx.all<Registered>(
    "select * from {stored_sets.registered(technician)} found where id = any({ids})"
  )
}

fn decode(rows: [Registered]) -> Sets {
  Map.of(rows, device => (device.id, Frozen.of(device.capabilities())))
}
