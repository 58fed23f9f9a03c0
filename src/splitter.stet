// Chooses the one signal that a source sends to several monitors, through a splitter or a matrix.
must not panic

part splitter_proofs

import ./negotiation {
  Capabilities, Kilohertz, Limits, Outcome, Signal, beats, can_use, pair_clock,
}
import ./timing { Blanking, Mode }

// A monitor and its cable. Sets are shared, since one device may be in thousands of feeds.
pub data Branch { monitor: Frozen<Capabilities>, cable_khz: Kilohertz? = none }

pub type Branches = List<Branch> where it.size >= 1

// A source, its splitter's ceiling, and all that the splitter feeds.
pub data Run { source: Frozen<Capabilities>, splitter_khz: Kilohertz? = none, branches: Branches }

spec fn is_within(khz: Int, ceiling: Kilohertz?) -> Bool {
  if ceiling is some(limit) { khz <= limit }
}

// Whether every device offers the mode and its blanking, and every ceiling on the way allows the
// clock.
spec fn carries(run: Run, mode: Mode, blanking: Blanking, khz: Int) -> Bool {
  can_use(run.source, mode, blanking, khz)
    and is_within(khz, run.splitter_khz)
    and every branch in run.branches {
      can_use(branch.monitor, mode, blanking, khz) and is_within(khz, branch.cable_khz)
    }
}

// Whether the whole run carries each pair's clock, and so the highest of them.
spec fn fits(run: Run, mode: Mode, blanking: Blanking) -> Bool {
  every branch in run.branches {
    carries(run, mode, blanking, pair_clock(run.source, branch.monitor, mode, blanking))
  }
}

spec fn is_common(run: Run, mode: Mode) -> Bool {
  run.source.offers.clocks.has(mode)
    and every branch in run.branches { branch.monitor.offers.clocks.has(mode) }
}

spec fn is_highest_clock(
  khz: Int,
  source: Capabilities,
  branches: [Branch],
  mode: Mode,
  blanking: Blanking,
) -> Bool {
  (every branch in branches { pair_clock(source, branch.monitor, mode, blanking) <= khz })
    and any branch in branches { pair_clock(source, branch.monitor, mode, blanking) == khz }
}

spec fn is_lower_of(khz: Int, own: Int, ceiling: Kilohertz?) -> Bool {
  khz <= own and is_within(khz, ceiling) and (khz == own or ceiling is some(limit) and khz == limit)
}

spec fn is_lowest_after_split(khz: Int, branches: [Branch]) -> Bool {
  (every branch in branches {
    khz <= branch.monitor.max_pixel_clock_khz and is_within(khz, branch.cable_khz)
  })
    and any branch in branches {
      is_lower_of(khz, branch.monitor.max_pixel_clock_khz, branch.cable_khz)
    }
}

pub fn negotiate(run: Run) -> Outcome {
  claim if result is :agreed(chosen) {
    carries(run, chosen.mode, chosen.blanking, chosen.pixel_clock_khz)
      and is_highest_clock(
        chosen.pixel_clock_khz, run.source, run.branches, chosen.mode, chosen.blanking,
      )
  }

  // If anything would work, there's an answer, and nothing that would work is better.
  claim every mode, _ in run.source.offers.clocks {
    every blanking: Blanking {
      if fits(run, mode, blanking) {
        result is :agreed(chosen) and not beats(mode, blanking, chosen)
      }
    }
  }

  claim if result is :no_mode(mismatch) {
    is_lower_of(
      mismatch.source_max_pixel_clock_khz, run.source.max_pixel_clock_khz, run.splitter_khz,
    )
      and is_lowest_after_split(mismatch.monitor_max_pixel_clock_khz, run.branches)
      and (mismatch.reason == :over_ceiling)
        == any mode, _ in run.source.offers.clocks { is_common(run, mode) }
  }

  // However the clock is worked out, no cable or screen is sent more pixels than it can carry.
  claim if result is :agreed(chosen) {
    pixel_rate = chosen.mode.width * chosen.mode.height * chosen.mode.refresh_hz.units
    every branch in run.branches {
      pixel_rate <= 1_000_000 * branch.monitor.max_pixel_clock_khz
        and if branch.cable_khz is some(cable) { pixel_rate <= 1_000_000 * cable }
    }
  }

  limits = Limits {
    source_khz: lowered(run.source.max_pixel_clock_khz, run.splitter_khz),
    monitor_khz: lowest_ceiling(run.branches),
    may_reduce: run.source.accepts_reduced_blanking
      and run.branches.all(branch => branch.monitor.accepts_reduced_blanking),
  }

  best = negotiation.best_signal(run.source.offers, (mode, _) => {
    limits.fit(mode, blanking => highest_clock(run, mode, blanking))
  })

  if best is some(chosen) { return :agreed(chosen) }
  :no_mode(limits.mismatch(run.source.offers, mode => {
    run.branches.all(branch => branch.monitor.offers.clocks.has(mode))
  }))
}

fn lowered(ceiling: Kilohertz, limit: Kilohertz?) -> Kilohertz { min(ceiling, limit else ceiling) }

fn lowest_ceiling(branches: Branches) -> Kilohertz {
  claim is_lowest_after_split(result, branches)

  var lowest: Kilohertz = Int.max_value()
  for at, branch in branches {
    invariant if at == 0 {
      lowest == Int.max_value()
    } else {
      is_lowest_after_split(lowest, branches[..at])
    }

    lowest = min(lowest, lowered(branch.monitor.max_pixel_clock_khz, branch.cable_khz))
  }

  lowest
}

// Returns none unless every device offers the mode. Each pair's clock is found by itself. Merging
// all of the given clocks first would let one monitor's stand in for another's calculated clock.
fn highest_clock(run: Run, mode: Mode, blanking: Blanking) -> Int? {
  claim (result is not none) == is_common(run, mode)
  claim if result is some(khz) {
    is_highest_clock(khz, run.source, run.branches, mode, blanking)
  }

  source_clocks = try run.source.offers.clocks.get(mode)
  calculated = mode.pixel_clock_khz(blanking)
  var highest = 0
  for at, branch in run.branches {
    invariant if at == 0 {
      highest == 0
    } else {
      is_highest_clock(highest, run.source, run.branches[..at], mode, blanking)
    }

    monitor_clocks = try branch.monitor.offers.clocks.get(mode)
    highest = max(highest, source_clocks.merge(monitor_clocks).khz(blanking) else calculated)
  }

  highest
}
