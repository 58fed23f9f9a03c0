// A source that feeds several monitors, with the mode that they'd all get.
must not panic

import json { Json }
import ./negotiation { Capabilities, Kilohertz, Mismatch, Signal }
import ./splitter { Branch, Run }
import ./timing { Mode }

// One of the splitter's outputs: a monitor, and its cable's ceiling.
pub data Output is Json { monitor_id: Int, max_pixel_clock_khz: Kilohertz? = none }

pub const max_monitors = 64

pub type Outputs = List<Output> where 1 <= it.size <= max_monitors, "must have 1 to 64 monitors"

// A feed as it's saved. Its own ceiling is the splitter's.
pub data Plan {
  id: Int,
  name: Text,
  source_id: Int,
  max_pixel_clock_khz: Kilohertz?,
  monitors: Outputs,
}

pub fn Plan.device_ids(self) -> List<Int> {
  [@source_id] + @monitors.map(output => output.monitor_id)
}

// Capability sets by device id. A device that hasn't registered has none.
pub type Sets = Map<Int, Frozen<Capabilities>>

pub data Unregistered { device_ids: List<Int> }

// The first two cases are written just as a pairing's are.
pub type Outcome = agreed(Signal) | no_mode(Mismatch) | not_registered(Unregistered)
pub Outcome is Json { tag = :member("outcome") }

pub data ShownOutput { monitor_id: Int, max_pixel_clock_khz: Kilohertz?, alone: Outcome }
pub ShownOutput is Json { writes_null = true }

pub data Feed {
  id: Int,
  name: Text,
  source_id: Int,
  max_pixel_clock_khz: Kilohertz?,
  monitors: List<ShownOutput>,
  result: Outcome,
}

pub Feed is Json { writes_null = true }

pub fn Plan.show(self, sets: Sets) -> Feed {
  Feed {
    id: @id,
    name: @name,
    source_id: @source_id,
    max_pixel_clock_khz: @max_pixel_clock_khz,
    monitors: @monitors.map(output => ShownOutput {
      monitor_id: output.monitor_id,
      max_pixel_clock_khz: output.max_pixel_clock_khz,
      alone: @outcome([output], sets),
    }),
    result: @outcome(@monitors, sets),
  }
}

// The result if the feed's source and splitter had just these outputs.
fn Plan.outcome(self, outputs: Outputs, sets: Sets) -> Outcome {
  run = @run(outputs, sets) else {
    ids = [@source_id] + outputs.map(output => output.monitor_id)
    return :not_registered(Unregistered { device_ids: ids.filter(id => not sets.has(id)).sorted() })
  }

  match splitter.negotiate(run) {
    :agreed(signal) => :agreed(signal)
    :no_mode(mismatch) => :no_mode(mismatch)
  }
}

// Returns none if any of the devices hasn't registered.
fn Plan.run(self, outputs: Outputs, sets: Sets) -> Run? {
  var branches = List<Branch>()
  for output in outputs {
    monitor = try sets.get(output.monitor_id)
    branches.push(Branch { monitor, cable_khz: output.max_pixel_clock_khz })
  }

  Run { source: try sets.get(@source_id), splitter_khz: @max_pixel_clock_khz, branches }
}

// ## Pages

// A feed with no mode, or with a device that hasn't registered, is below every target.
fn Outcome.is_below(self, target: Mode) -> Bool {
  :agreed(signal) = self else return true
  signal.is_below(target)
}

// `next` is the id of the last feed that was looked at, or none if there are no more.
pub data Page { items: List<Feed>, next: Int? }

// Looks at up to `room` of the plans, for the first `limit` that are below the target if there is
// one.
pub fn page(plans: [Plan], sets: Sets, target: Mode?, room: Size, limit: Size) -> Page {
  require room >= 1, limit >= 1

  var items = List<Feed>()
  for i, plan in plans {
    if i == room or items.size == limit { return Page { items, next: plans[i - 1].id } }
    if target is some(mode) and not plan.outcome(plan.monitors, sets).is_below(mode) { continue }
    items.push(plan.show(sets))
  }

  Page { items, next: none }
}
