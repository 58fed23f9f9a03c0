// Chooses the one signal that a source sends to several monitors, through a splitter or a matrix.
must not panic

import ./negotiation { Capabilities, Kilohertz, Mismatch, Outcome, Signal }
import ./offers { GivenClocks }
import ./timing { Blanking, Mode }

// A monitor and its cable. Sets are shared, since one device may be in thousands of feeds.
pub data Branch { monitor: Frozen<Capabilities>, cable_khz: Kilohertz? = none }

pub type Branches = List<Branch> where it.size >= 1

// A source, its splitter's ceiling, and all that the splitter feeds.
pub data Run { source: Frozen<Capabilities>, splitter_khz: Kilohertz? = none, branches: Branches }

pub fn negotiate(run: Run) -> Outcome {
  source_ceiling = lowered(run.source.max_pixel_clock_khz, run.splitter_khz)
  monitor_ceiling = lowest_ceiling(run.branches)
  ceiling = min(source_ceiling, monitor_ceiling)
  may_reduce = run.source.accepts_reduced_blanking
    and run.branches.all(branch => branch.monitor.accepts_reduced_blanking)

  var best: Signal? = none
  for mode, given in run.source.offers.clocks {
    signal = fit(run.branches, mode, given, may_reduce, ceiling) else continue
    if best is some(leader) and not signal.outranks(leader) { continue }
    best = signal
  }

  if best is some(chosen) { return :agreed(chosen) }
  has_common_mode = run.source.offers.clocks.any((mode, _) => {
    run.branches.all(branch => branch.monitor.offers.clocks.has(mode))
  })

  :no_mode(Mismatch {
    reason: if has_common_mode { :over_ceiling } else { :nothing_in_common },
    source_max_pixel_clock_khz: source_ceiling,
    monitor_max_pixel_clock_khz: monitor_ceiling,
  })
}

fn lowered(ceiling: Kilohertz, limit: Kilohertz?) -> Kilohertz { min(ceiling, limit else ceiling) }

fn lowest_ceiling(branches: [Branch]) -> Kilohertz {
  var lowest: Kilohertz = Int.max_value()
  for branch in branches {
    lowest = min(lowest, lowered(branch.monitor.max_pixel_clock_khz, branch.cable_khz))
  }

  lowest
}

// Returns the mode with the most preferred blanking that fits. `given` is the source's clocks for
// it.
fn fit(
  branches: [Branch],
  mode: Mode,
  given: GivenClocks,
  may_reduce: Bool,
  ceiling: Kilohertz,
) -> Signal? {
  if may_reduce and fit_blanking(branches, mode, given, :reduced, ceiling) is some(signal) {
    return signal
  }

  fit_blanking(branches, mode, given, :standard, ceiling)
}

// Each pair's clock is found by itself. Merging all of the given clocks first would let one
// monitor's stand in for the calculated clock of another that gives none.
fn fit_blanking(
  branches: [Branch],
  mode: Mode,
  given: GivenClocks,
  blanking: Blanking,
  ceiling: Kilohertz,
) -> Signal? {
  calculated = mode.pixel_clock_khz(blanking)
  var highest = 0
  for branch in branches {
    monitor_clocks = try branch.monitor.offers.clocks.get(mode)
    highest = max(highest, given.merge(monitor_clocks).khz(blanking) else calculated)
  }

  if highest <= ceiling { Signal { mode, blanking, pixel_clock_khz: highest } } else { none }
}
