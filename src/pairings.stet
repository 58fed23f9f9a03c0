// Technicians ask which mode a pairing will use. It's worked out from the sets as they are now.
import error
import filters { Filter }
import sql
import server/db { Page, Tx }
import server/http { Request }
import server/owned
import server/verbs { Verbs }
import ./access { Technician }
import ./devices { Device, Kind }
import ./lists { OnlyQueryNamesOf }
import ./pairing { Pairing, Position, Room, Side, Window }
import ./search
import ./stored_sets { Registered, registered }

pub fn add_routes(edit router: http.Router<Text>) {
  router.query("GET /pairings/:source_id/:monitor_id", show)
  router.with(lists.taking_turns, group => group.read("GET /pairings", list))
}

fn show(technician: Technician, edit tx: Tx, source_id: Int, monitor_id: Int) -> Pairing {
  source = find_side(edit tx, technician, :source, source_id)
  monitor = find_side(edit tx, technician, :monitor, monitor_id)
  pairing.pair(source, monitor)
}

fn find_side(edit tx: Tx, technician: Technician, kind: Kind, id: Int) -> Side {
  _ = tx.find<Device>(devices.all(technician).where("kind = {kind}"), id)
    else fail error.not_found("there's no such {kind}")
  found = tx.find<Registered>(registered(technician), id) else fail error.conflict(
    "the {kind} hasn't registered its capabilities",
    code: "not_registered",
  )
  found.side()
}

// ## Listing pairings

// A request looks at no more than this many pairings, so its page may be short and still have a
// `next`.
const max_pairings_per_request = 100_000

data PairingsQuery is http.Query {
  below: Text? = none,
  source_filter: Text = "",
  source_search: Text? = none,
  monitor_filter: Text = "",
  monitor_search: Text? = none,
}

fn list(
  technician: Technician,
  request: Request,
  _: OnlyQueryNamesOf<PairingsQuery, owned.Wanted<1_000>>,
  wanted: PairingsQuery,
  paging: owned.Wanted<1_000>,
) -> Page<Pairing> {
  page = paging.page()
  target = lists.check_target(wanted.below)
  after = if page.after is some(text) {
    error.check_field("after", read_position(text), "must be a page's next")
  } else {
    pairing.start
  }

  found = lists.take_turn(() => {
    loaded = db.snapshot(tx => load_window(edit tx, technician, wanted, after))
    request.compute(() => loaded.decode().page(target, after, page.limit))
  })

  Page { items: found.items, next: found.next.map(at => write_position(at)) }
}

fn write_position(at: Position) -> Text {
  claim if at.source_id >= 0 { read_position(result) == at }

  "{at.source_id}-{at.monitor_id}"
}

fn read_position(text: Str) -> Position? {
  (source_id, monitor_id) = text.cut('-')
  Position { source_id: try source_id.to_int(), monitor_id: try (try monitor_id).to_int() }
}

data WindowRows { sources: List<Registered>, monitors: List<Registered>, room: Room }

fn WindowRows.decode(self) -> Window {
  Window(@sources.map(each => each.side()), @monitors.map(each => each.side()), @room)
}

fn load_window(
  edit tx: Tx,
  technician: Technician,
  wanted: PairingsQuery,
  after: Position,
) -> WindowRows {
  source_filter = search.combine(edit tx, technician, wanted.source_filter, wanted.source_search)
  monitor_filter = search.combine(edit tx, technician, wanted.monitor_filter, wanted.monitor_search)
  source_rows = registered_matching(technician, :source, source_filter)
  monitor_rows = registered_matching(technician, :monitor, monitor_filter)

  monitors = tx.all<Registered>("select * from {monitor_rows} order by id")
  if monitors.is_empty() {
    return WindowRows { sources: [], monitors, room: pairing.min_room }
  }

  room = max_pairings_per_request / monitors.size
  sources = tx.all<Registered>(
    "select * from {source_rows} where id >= {after.source_id} order by id limit {room + 1}"
  )
  WindowRows { sources, monitors, room }
}

fn registered_matching(technician: Technician, kind: Kind, filter: Filter) -> sql.Rows<Registered> {
  matches = search.matching(technician, filter).rows<Device>()
  registered(technician)
    .where("id in (select found.id from {matches} found where found.kind = {kind})")
}
