// A source and a monitor, with what they'd agree on if they were patched together.
must not panic

part pairing_proofs

import json { Json }
import ./negotiation { Capabilities, Outcome }
import ./timing { Mode }

pub data Label { id: Int, name: Text }

// A device that has registered.
pub data Side { label: Label, capabilities: Capabilities }

pub data Pairing is Json { source: Label, monitor: Label, result: Outcome }

pub fn pair(source: Side, monitor: Side) -> Pairing {
  // The claims about lists of pairings rely on this, so that the two sides can't be swapped.
  claim result.source == source.label and result.monitor == monitor.label
  claim result.result == negotiation.negotiate(source.capabilities, monitor.capabilities)

  Pairing {
    source: source.label,
    monitor: monitor.label,
    result: negotiation.negotiate(source.capabilities, monitor.capabilities),
  }
}

// A place in the list of all pairings, which is in order of source and then of monitor.
pub data Position { source_id: Int, monitor_id: Int }
pub Position is Ordered

// Ids begin at 1, so every pairing is past this.
pub const start: Position = Position { source_id: 0, monitor_id: 0 }

pub fn position(source: Label, monitor: Label) -> Position {
  Position { source_id: source.id, monitor_id: monitor.id }
}

fn Pairing.position(self) -> Position { position(@source, @monitor) }

spec fn in_order(sides: [Side]) -> Bool {
  every j in 0..sides.size {
    every i in 0..j { sides[i].label.id < sides[j].label.id }
  }
}

spec fn in_order_and_once_each(page: [Pairing]) -> Bool {
  every j in 0..page.size {
    every i in 0..j { page[i].position() < page[j].position() }
  }
}

spec fn all_before(page: [Pairing], source_id: Int, monitor_id: Int) -> Bool {
  every listed in page {
    listed.source.id < source_id
      or (listed.source.id == source_id and listed.monitor.id < monitor_id)
  }
}

// Returns the first `limit` pairings past `after` that are below the target, if there is one. Both
// lists have to be in order of id.
fn first_wanted(
  sources: [Side],
  monitors: [Side],
  target: Mode?,
  after: Position,
  limit: Size,
) -> List<Pairing> {
  claim result.size <= limit
  claim if in_order(sources) and in_order(monitors) { in_order_and_once_each(result) }
  claim every listed in result {
    position(listed.source, listed.monitor) > after
      and (if target is some(mode) { listed.result.is_below(mode) })
      and any source in sources {
        any monitor in monitors { listed == pair(source, monitor) }
      }
  }

  // A pairing is only left out if the page is full, and then it's past the page's end.
  claim every i in 0..sources.size {
    every j in 0..monitors.size {
      if position(sources[i].label, monitors[j].label) > after
          and (if target is some(mode) { pair(sources[i], monitors[j]).result.is_below(mode) })
          and not result.has(pair(sources[i], monitors[j])) {
        result.size == limit
          and if in_order(sources) and in_order(monitors) {
            all_before(result, sources[i].label.id, monitors[j].label.id)
          }
      }
    }
  }

  var found = List<Pairing>()
  for i, source in sources {
    invariant if in_order(sources) {
      every later in i..sources.size {
        every listed in found { listed.source.id < sources[later].label.id }
      }
    }

    for j, monitor in monitors {
      invariant if in_order(sources) and in_order(monitors) {
        every later in j..monitors.size {
          all_before(found, source.label.id, monitors[later].label.id)
        }
      }

      if found.size == limit { return found }
      if position(source.label, monitor.label) <= after { continue }
      pairing = pair(source, monitor)
      if target is some(mode) and not pairing.result.is_below(mode) { continue }
      found.push(pairing)
    }
  }

  found
}

// ## Pages

// `next` is the `after` of the following page, or none if this is the last.
pub data Page { items: List<Pairing>, next: Position? }

// What one request reads: every monitor, and the first sources whose ids are at least that of its
// `after`. It looks at `room` of those sources, and there's one more if the venue has any beyond.
pub type Window { sources: List<Side>, monitors: List<Side>, room: Room }
  claim in_order(@sources) and in_order(@monitors)

// The first source may have no pairings left, so it takes two to be sure of making progress.
pub const min_room = 2
pub type Room = Size where it >= min_room

pub fn Window.new(take sources: List<Side>, take monitors: List<Side>, room: Room) -> Window {
  // A proof can't see what a query returns, so this is checked on every call.
  require ids_rise(sources), ids_rise(monitors)
  claim result.sources == old sources and result.monitors == old monitors and result.room == room

  Window { sources, monitors, room }
}

fn ids_rise(sides: [Side]) -> Bool {
  claim result == in_order(sides)

  for j in 1..sides.size {
    if sides[j - 1].label.id >= sides[j].label.id { return false }
  }

  true
}

spec fn is_wanted(pairing: Pairing, target: Mode?) -> Bool {
  if target is some(mode) { pairing.result.is_below(mode) }
}

// Whether `listed` has just the wanted pairings that are past `after`, up to and including `end` if
// there is one, in order and once each.
spec fn lists_exactly(
  listed: [Pairing],
  sources: [Side],
  monitors: [Side],
  target: Mode?,
  after: Position,
  end: Position?,
) -> Bool {
  in_order_and_once_each(listed)
    and (every item in listed {
      is_between(after, item.position(), end)
        and is_wanted(item, target)
        and any source in sources {
          any monitor in monitors { item == pair(source, monitor) }
        }
    })
    and every source in sources {
      every monitor in monitors {
        if is_between(after, position(source.label, monitor.label), end)
            and is_wanted(pair(source, monitor), target) {
          listed.has(pair(source, monitor))
        }
      }
    }
}

spec fn is_between(after: Position, at: Position, end: Position?) -> Bool {
  after < at and if end is some(last) { at <= last }
}

pub fn Window.page(self, target: Mode?, after: Position, limit: Size) -> Page {
  require @sources.is_empty() or @sources[0].label.id >= after.source_id
  require limit >= 1
  claim result.items.size <= limit
  claim lists_exactly(result.items, @sources, @monitors, target, after, result.next)

  // Paging always moves on, and never passes a source that this request didn't look at.
  claim if result.next is some(next) { after < next }
  claim if @sources.size > @room and @monitors.size > 0 {
    result.next is some(next) and next.source_id < @sources[@room].label.id
  }

  // Nor does it creep: a page that has a `next` is full, or has covered `room` sources to the end.
  claim if result.next is some(next) and result.items.size < limit {
    @sources.size > @room
      and next.source_id >= @sources[@room - 1].label.id
      and every monitor in @monitors { next.monitor_id >= monitor.label.id }
  }

  items = first_wanted(@sources.first_items(@room), @monitors, target, after, limit)
  next = if items.size == limit { some(items[limit - 1].position()) } else { @end() }
  Page { items, next }
}

// The last pairing that's looked at, if there are more beyond it.
fn Window.end(self) -> Position? {
  if @sources.size <= @room { return none }
  position(@sources[@room - 1].label, (try @monitors.last()).label)
}
