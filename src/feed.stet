// A source that feeds several monitors, with the mode that they'd all get.
must not panic

import json { Json }
import sql { Row }
import ./negotiation { Capabilities, Kilohertz, Mismatch, Signal }
import ./splitter { Branch, Run }
import ./timing { Mode }

// One of the splitter's outputs: a monitor, and its cable's ceiling.
pub data Output is Json { monitor_id: Int, max_pixel_clock_khz: Kilohertz? = none }

pub const max_monitors = 64

pub type Outputs = List<Output> where 1 <= it.size <= max_monitors, "must have 1 to 64 monitors"

// The database would refuse a NUL too, but without naming the field.
pub type Name = Text where 1 <= it.char_count() <= 100, not it.contains("\0"), "can't have a NUL"

// All that the installer says about a feed, as it's sent, stored and put back by an undo. Its own
// ceiling is the splitter's.
pub data Patch is Json, Row {
  name: Name,
  source_id: Int,
  max_pixel_clock_khz: Kilohertz? = none,
  monitors: json.AsText<Outputs>,
}

pub fn Patch.device_ids(self) -> List<Int> {
  [@source_id] + @monitors.value.map(output => output.monitor_id)
}

pub data Feed is Row { id: Int, patch: Patch }

// Capability sets by device id. A device that hasn't registered has none.
pub type Sets = Map<Int, Frozen<Capabilities>>

pub data Unregistered { device_ids: List<Int> }

// The first two cases are written just as a pairing's are.
pub type Outcome = agreed(Signal) | no_mode(Mismatch) | not_registered(Unregistered)
pub Outcome is Json { tag = :member("outcome") }

pub data ShownOutput { monitor_id: Int, max_pixel_clock_khz: Kilohertz?, alone: Outcome }
pub ShownOutput is Json { writes_null = true }

pub data ShownFeed {
  id: Int,
  name: Text,
  source_id: Int,
  max_pixel_clock_khz: Kilohertz?,
  monitors: List<ShownOutput>,
  result: Outcome,
}

pub ShownFeed is Json { writes_null = true }

pub fn Feed.show(self, sets: Sets) -> ShownFeed {
  claim result.id == @id and result.result == @patch.outcome(@patch.monitors.value, sets)
  claim result.monitors.size == @patch.monitors.value.size
    and every i, output in @patch.monitors.value {
      result.monitors[i].monitor_id == output.monitor_id
        and result.monitors[i].alone == @patch.outcome([output], sets)
    }

  Patch { name, source_id, max_pixel_clock_khz, monitors } = @patch
  ShownFeed {
    id: @id,
    name,
    source_id,
    max_pixel_clock_khz,
    monitors: monitors.value.map(output => ShownOutput {
      monitor_id: output.monitor_id,
      max_pixel_clock_khz: output.max_pixel_clock_khz,
      alone: @patch.outcome([output], sets),
    }),
    result: @outcome(sets),
  }
}

fn Feed.outcome(self, sets: Sets) -> Outcome { @patch.outcome(@patch.monitors.value, sets) }

spec fn is_missing(id: Int, source_id: Int, outputs: [Output], sets: Sets) -> Bool {
  not sets.has(id) and (id == source_id or any output in outputs { output.monitor_id == id })
}

// The result if the feed's source and splitter had just these outputs.
fn Patch.outcome(self, outputs: Outputs, sets: Sets) -> Outcome {
  claim match result {
    :agreed(signal) =>
      @run(outputs, sets) is some(run) and splitter.negotiate(run) == :agreed(signal)
    :no_mode(mismatch) =>
      @run(outputs, sets) is some(run) and splitter.negotiate(run) == :no_mode(mismatch)
    :not_registered(waiting) => waiting.device_ids.size > 0
      and waiting.device_ids.is_sorted()
      and every id: Int {
        waiting.device_ids.has(id) == is_missing(id, @source_id, outputs, sets)
      }
  }

  run = @run(outputs, sets) else {
    ids = [@source_id] + outputs.map(output => output.monitor_id)
    return :not_registered(Unregistered { device_ids: ids.filter(id => not sets.has(id)).sorted() })
  }

  match splitter.negotiate(run) {
    :agreed(signal) => :agreed(signal)
    :no_mode(mismatch) => :no_mode(mismatch)
  }
}

// Returns none if any of the devices hasn't registered.
fn Patch.run(self, outputs: Outputs, sets: Sets) -> Run? {
  claim (result is not none)
    == (sets.has(@source_id) and every output in outputs { sets.has(output.monitor_id) })

  // Each device has its own set, and each cable its own ceiling.
  claim if result is some(run) {
    sets.get(@source_id) is some(source)
      and identical(run.source, source)
      and run.splitter_khz == @max_pixel_clock_khz
      and run.branches.size == outputs.size
      and every i, output in outputs {
        sets.get(output.monitor_id) is some(monitor)
          and identical(run.branches[i].monitor, monitor)
          and run.branches[i].cable_khz == output.max_pixel_clock_khz
      }
  }

  var branches = List<Branch>()
  for output in outputs {
    monitor = try sets.get(output.monitor_id)
    branches.push(Branch { monitor, cable_khz: output.max_pixel_clock_khz })
  }

  Run { source: try sets.get(@source_id), splitter_khz: @max_pixel_clock_khz, branches }
}

// ## Pages

// A feed with no mode, or with a device that hasn't registered, is below every target.
fn Outcome.is_below(self, target: Mode) -> Bool {
  claim result
    == not (self is :agreed(signal)
      and signal.mode.width * signal.mode.height >= target.width * target.height
      and (signal.mode.width * signal.mode.height > target.width * target.height
        or signal.mode.refresh_hz >= target.refresh_hz))

  :agreed(signal) = self else return true
  signal.is_below(target)
}

// `next` is the id of the last feed that was looked at, or none if there are no more.
pub data Page { items: List<ShownFeed>, next: Int? }

spec fn ids_rise(feeds: [Feed]) -> Bool {
  every j in 0..feeds.size {
    every i in 0..j { feeds[i].id < feeds[j].id }
  }
}

spec fn is_wanted(result: Outcome, target: Mode?) -> Bool {
  if target is some(mode) { result.is_below(mode) }
}

// Looks at up to `room` of the feeds, for the first `limit` that are below the target if there is
// one.
pub fn page(feeds: [Feed], sets: Sets, target: Mode?, room: Size, limit: Size) -> Page {
  require room >= 1, limit >= 1
  claim result.items.size <= limit

  // It has just the wanted feeds up to `next`, in order and once each.
  claim every listed in result.items {
    is_wanted(listed.result, target) and any feed in feeds { listed == feed.show(sets) }
  }

  claim if ids_rise(feeds) {
    (every j in 0..result.items.size {
      every i in 0..j { result.items[i].id < result.items[j].id }
    })
      and (every listed in result.items {
        if result.next is some(last) { listed.id <= last }
      })
      and every feed in feeds {
        if is_wanted(feed.outcome(sets), target)
            and (if result.next is some(last) { feed.id <= last }) {
          any listed in result.items { listed.id == feed.id }
        }
      }
  }

  // It only stops when it's full or out of room, and says so if any feed is past its room.
  claim if result.next is some(last) {
    (result.items.size == limit and last == result.items[limit - 1].id)
      or (feeds.size > room and last == feeds[room - 1].id)
  }

  claim if feeds.size > room {
    any i in 0..room { result.next == feeds[i].id }
  }

  var items = List<ShownFeed>()
  for i, feed in feeds {
    if i == room or items.size == limit { return Page { items, next: feeds[i - 1].id } }
    if target is some(mode) and not feed.outcome(sets).is_below(mode) { continue }
    items.push(feed.show(sets))
  }

  Page { items, next: none }
}
