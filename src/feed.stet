// A source that feeds several monitors, with the mode that they'd all get.
must not panic

import format
import json { Json }
import sql { Row }
import ./negotiation { Capabilities, Kilohertz, Outcome }
import ./splitter { Branch, Run }
import ./timing { Mode }

// One of the splitter's outputs: a monitor, and its cable's ceiling.
pub data Output is Json { monitor_id: Int, max_pixel_clock_khz: Kilohertz? = none }

pub const max_monitors = 64

pub type Outputs = List<Output> where 1 <= it.size <= max_monitors, "must have 1 to 64 monitors"

// The database would refuse a NUL too, but without naming the field.
pub type Name = Text where 1 <= it.char_count() <= 100, not it.contains("\0"), "can't have a NUL"

// All that the installer says about a feed, as it's sent, stored and put back by an undo. Its own
// ceiling is the splitter's.
pub data Patch is Json, Row {
  name: Name,
  source_id: Int,
  max_pixel_clock_khz: Kilohertz? = none,
  monitors: json.AsText<Outputs>,
}

pub fn Patch.device_ids(self) -> List<Int> {
  [@source_id] + @monitors.value.map(output => output.monitor_id)
}

pub data Feed is Row { id: Int, patch: Patch }

// Capability sets by device id. A device that hasn't registered has none.
pub type Sets = Map<Int, Frozen<Capabilities>>

// `outcome` is here so that this is written in the same form as a pairing's Outcome.
pub data Unregistered is Json { outcome: Literal = "not_registered", device_ids: List<Int> }

// A feed only has an outcome once all of its devices have registered.
pub type FeedResult = negotiated(Outcome) | not_registered(Unregistered)

// Each case is written as the object that it holds. `tag = :untagged` refuses two objects, since a
// reader couldn't tell them apart, but a result is never read.
pub FeedResult is Json {
  fn put_to(self, edit out: json.Out, depth: format.Levels) {
    match self {
      :negotiated(outcome) => Json.put_to(outcome, edit out, depth)
      :not_registered(waiting) => Json.put_to(waiting, edit out, depth)
    }
  }

  fn get_from<I: format.Reader of json.In>(edit _input: I, _depth: format.Levels) -> FeedResult? {
    none
  }
}

pub data ShownOutput { monitor_id: Int, max_pixel_clock_khz: Kilohertz?, alone: FeedResult }
pub ShownOutput is Json { writes_null = true }

pub data ShownFeed {
  id: Int,
  name: Text,
  source_id: Int,
  max_pixel_clock_khz: Kilohertz?,
  monitors: List<ShownOutput>,
  result: FeedResult,
}

pub ShownFeed is Json { writes_null = true }

pub fn Feed.show(self, sets: Sets) -> ShownFeed {
  claim result.id == @id and result.result == @patch.result_for(@patch.monitors.value, sets)
  claim result.monitors.size == @patch.monitors.value.size
    and every i, output in @patch.monitors.value {
      result.monitors[i].monitor_id == output.monitor_id
        and result.monitors[i].alone == @patch.result_for([output], sets)
    }

  Patch { name, source_id, max_pixel_clock_khz, monitors } = @patch
  ShownFeed {
    id: @id,
    name,
    source_id,
    max_pixel_clock_khz,
    monitors: monitors.value.map(output => ShownOutput {
      monitor_id: output.monitor_id,
      max_pixel_clock_khz: output.max_pixel_clock_khz,
      alone: @patch.result_for([output], sets),
    }),
    result: @result(sets),
  }
}

fn Feed.result(self, sets: Sets) -> FeedResult { @patch.result_for(@patch.monitors.value, sets) }

spec fn is_missing(id: Int, source_id: Int, outputs: [Output], sets: Sets) -> Bool {
  not sets.has(id) and (id == source_id or any output in outputs { output.monitor_id == id })
}

// The result if the feed's source and splitter had just these outputs.
fn Patch.result_for(self, outputs: Outputs, sets: Sets) -> FeedResult {
  claim match result {
    :negotiated(outcome) => @run(outputs, sets) is some(run) and splitter.negotiate(run) == outcome
    :not_registered(waiting) => waiting.device_ids.size > 0
      and waiting.device_ids.is_sorted()
      and every id: Int {
        waiting.device_ids.has(id) == is_missing(id, @source_id, outputs, sets)
      }
  }

  run = @run(outputs, sets) else {
    ids = [@source_id] + outputs.map(output => output.monitor_id)
    return :not_registered(Unregistered { device_ids: ids.filter(id => not sets.has(id)).sorted() })
  }

  :negotiated(splitter.negotiate(run))
}

// Returns none if any of the devices hasn't registered.
fn Patch.run(self, outputs: Outputs, sets: Sets) -> Run? {
  claim (result is not none)
    == (sets.has(@source_id) and every output in outputs { sets.has(output.monitor_id) })

  // Each device has its own set, and each cable its own ceiling.
  claim if result is some(run) {
    sets.get(@source_id) is some(source)
      and identical(run.source, source)
      and run.splitter_khz == @max_pixel_clock_khz
      and run.branches.size == outputs.size
      and every i, output in outputs {
        sets.get(output.monitor_id) is some(monitor)
          and identical(run.branches[i].monitor, monitor)
          and run.branches[i].cable_khz == output.max_pixel_clock_khz
      }
  }

  var branches = List<Branch>()
  for output in outputs {
    monitor = try sets.get(output.monitor_id)
    branches.push(Branch { monitor, cable_khz: output.max_pixel_clock_khz })
  }

  Run { source: try sets.get(@source_id), splitter_khz: @max_pixel_clock_khz, branches }
}

// ## Pages

fn FeedResult.is_below(self, target: Mode) -> Bool {
  match self {
    :negotiated(outcome) => outcome.is_below(target)
    :not_registered(_) => true
  }
}

// `next` is the id of the last feed that was looked at, or none if there are no more.
pub data Page { items: List<ShownFeed>, next: Int? }

spec fn ids_rise(feeds: [Feed]) -> Bool {
  every j in 0..feeds.size {
    every i in 0..j { feeds[i].id < feeds[j].id }
  }
}

// A feed with a device that hasn't registered is wanted whatever the target.
spec fn is_wanted(result: FeedResult, target: Mode?) -> Bool {
  if target is some(mode) and result is :negotiated(outcome) { outcome.is_below(mode) }
}

// Looks at up to `room` of the feeds, for the first `limit` that are below the target if there is
// one.
pub fn page(feeds: [Feed], sets: Sets, target: Mode?, room: Size, limit: Size) -> Page {
  require room >= 1, limit >= 1
  claim result.items.size <= limit

  // It has just the wanted feeds up to `next`, in order and once each.
  claim every listed in result.items {
    is_wanted(listed.result, target) and any feed in feeds { listed == feed.show(sets) }
  }

  claim if ids_rise(feeds) {
    (every j in 0..result.items.size {
      every i in 0..j { result.items[i].id < result.items[j].id }
    })
      and (every listed in result.items {
        if result.next is some(last) { listed.id <= last }
      })
      and every feed in feeds {
        if is_wanted(feed.result(sets), target)
            and (if result.next is some(last) { feed.id <= last }) {
          any listed in result.items { listed.id == feed.id }
        }
      }
  }

  // It only stops when it's full or out of room, and says so if any feed is past its room.
  claim if result.next is some(last) {
    (result.items.size == limit and last == result.items[limit - 1].id)
      or (feeds.size > room and last == feeds[room - 1].id)
  }

  claim if feeds.size > room {
    any i in 0..room { result.next == feeds[i].id }
  }

  var items = List<ShownFeed>()
  for i, feed in feeds {
    if i == room or items.size == limit { return Page { items, next: feeds[i - 1].id } }
    if target is some(mode) and not feed.result(sets).is_below(mode) { continue }
    items.push(feed.show(sets))
  }

  Page { items, next: none }
}
