// What a technician gets by following `next` from the first page to the last, while no set changes.
// The server doesn't call this. It's here to prove that the pages fit together.
part of pairing

// Stands for the queries in pairings.load_window.
fn window_at(sources: [Side], monitors: [Side], room: Room, after: Position) -> Window {
  proved require in_order(sources) and in_order(monitors)

  first = sources.partition_point(source => source.label.id < after.source_id)
  Window { sources: sources[first..min(first + room + 1, sources.size)], monitors, room }
}

pub fn page_through(
  sources: [Side],
  monitors: [Side],
  target: Mode?,
  room: Room,
  limit: Size,
) -> List<Pairing> {
  proved require in_order(sources) and in_order(monitors)
  require limit >= 1
  claim terminates
  claim lists_exactly(result, sources, monitors, target, start, none)

  var found = List<Pairing>(), after = start
  loop {
    decreases (Int.max_value() - after.source_id, Int.max_value() - after.monitor_id)
    invariant start <= after and lists_exactly(found, sources, monitors, target, start, after)

    page = window_at(sources, monitors, room, after).page(target, after, limit)
    found.extend(page.items)
    after = page.next else return found
  }
}
