// Chooses the mode that a source and a monitor agree on.
must not panic

import json { Json }
import ./offers { Entry, GivenClocks, Offers }
import ./timing { Blanking, Mode }

pub type Kilohertz = Int where 1 <= it

pub data Capabilities {
  offers: Offers,
  accepts_reduced_blanking: Bool,
  max_pixel_clock_khz: Kilohertz,
}

// What goes down the cable.
pub data Signal { mode: Mode, blanking: Blanking, pixel_clock_khz: Int }

// The reason tells an installer whether a higher ceiling would help.
pub type Reason = over_ceiling | nothing_in_common

pub data Mismatch {
  reason: Reason,
  source_max_pixel_clock_khz: Int,
  monitor_max_pixel_clock_khz: Int,
}

pub type Outcome = agreed(Signal) | no_mode(Mismatch)
pub Outcome is Json { tag = :member("outcome") }

spec fn given_clock(device: Capabilities, mode: Mode, blanking: Blanking) -> Int? {
  given = try device.offers.clocks.get(mode)
  if blanking == :standard { given.standard } else { given.reduced }
}

pub spec fn pair_clock(
  source: Capabilities,
  monitor: Capabilities,
  mode: Mode,
  blanking: Blanking,
) -> Int {
  match (given_clock(source, mode, blanking), given_clock(monitor, mode, blanking)) {
    (some(a), some(b)) => max(a, b)
    (some(only), none) | (none, some(only)) => only
    (none, none) => mode.pixel_clock_khz(blanking)
  }
}

pub spec fn can_use(device: Capabilities, mode: Mode, blanking: Blanking, clock_khz: Int) -> Bool {
  device.offers.clocks.has(mode)
    and (blanking == :standard or device.accepts_reduced_blanking)
    and clock_khz <= device.max_pixel_clock_khz
}

spec fn gives_no_clocks(device: Capabilities) -> Bool {
  every _, given in device.offers.clocks { given.standard is none and given.reduced is none }
}

// Whether a mode that both can use should have been chosen over `chosen`.
pub spec fn beats(mode: Mode, blanking: Blanking, chosen: Signal) -> Bool {
  area = mode.width * mode.height
  chosen_area = chosen.mode.width * chosen.mode.height
  if area != chosen_area { return area > chosen_area }
  if mode.refresh_hz != chosen.mode.refresh_hz { return mode.refresh_hz > chosen.mode.refresh_hz }
  if blanking != chosen.blanking { return blanking == :reduced }
  mode.width > chosen.mode.width
}

pub fn negotiate(source: Capabilities, monitor: Capabilities) -> Outcome {
  // Both sides offer the mode and its blanking, and the clock that's reported is the pair's,
  // and within both ceilings.
  claim if result is :agreed(chosen) {
    can_use(source, chosen.mode, chosen.blanking, chosen.pixel_clock_khz)
      and can_use(monitor, chosen.mode, chosen.blanking, chosen.pixel_clock_khz)
      and chosen.pixel_clock_khz == pair_clock(source, monitor, chosen.mode, chosen.blanking)
  }

  // If anything would work, there's an answer, and nothing that would work is better.
  claim every mode, _ in source.offers.clocks {
    every blanking: Blanking {
      clock = pair_clock(source, monitor, mode, blanking)
      if can_use(source, mode, blanking, clock) and can_use(monitor, mode, blanking, clock) {
        result is :agreed(chosen) and not beats(mode, blanking, chosen)
      }
    }
  }

  claim if result is :no_mode(mismatch) {
    mismatch.source_max_pixel_clock_khz == source.max_pixel_clock_khz
      and mismatch.monitor_max_pixel_clock_khz == monitor.max_pixel_clock_khz
      and (mismatch.reason == :over_ceiling)
        == any mode, _ in source.offers.clocks { monitor.offers.clocks.has(mode) }
  }

  // However the clock is worked out, neither side is sent more pixels than it can carry.
  claim if result is :agreed(chosen) {
    chosen.mode.width * chosen.mode.height * chosen.mode.refresh_hz.units
      <= 1_000_000 * min(source.max_pixel_clock_khz, monitor.max_pixel_clock_khz)
  }

  // A pair that gives no clocks is judged by the calculated ones alone.
  claim if gives_no_clocks(source) and gives_no_clocks(monitor) {
    (if result is :agreed(chosen) {
      chosen.pixel_clock_khz == chosen.mode.pixel_clock_khz(chosen.blanking)
    })
      and every mode, _ in source.offers.clocks {
        every blanking: Blanking {
          clock = mode.pixel_clock_khz(blanking)
          if can_use(source, mode, blanking, clock) and can_use(monitor, mode, blanking, clock) {
            result is :agreed(chosen) and not beats(mode, blanking, chosen)
          }
        }
      }
  }

  limits = Limits {
    source_khz: source.max_pixel_clock_khz,
    monitor_khz: monitor.max_pixel_clock_khz,
    may_reduce: source.accepts_reduced_blanking and monitor.accepts_reduced_blanking,
  }

  best = best_signal(source.offers, (mode, source_clocks) => {
    given = source_clocks.merge(try monitor.offers.clocks.get(mode))
    limits.fit(mode, blanking => given.khz(blanking) else mode.pixel_clock_khz(blanking))
  })

  if best is some(chosen) { return :agreed(chosen) }
  :no_mode(limits.mismatch(source.offers, mode => monitor.offers.clocks.has(mode)))
}

// However its modes are repeated, no entry that either device sent gives the chosen mode and
// blanking a clock above either ceiling.
pub proof fn heeds_every_entry(
  source: Capabilities,
  monitor: Capabilities,
  source_entries: [Entry],
  monitor_entries: [Entry],
) {
  require (identical(source.offers, Offers(source_entries)) catch _ { false })
  require (identical(monitor.offers, Offers(monitor_entries)) catch _ { false })
  claim if negotiate(source, monitor) is :agreed(chosen) {
    every entry in source_entries + monitor_entries {
      every khz: Int {
        if offers.gives(entry, chosen.mode, chosen.blanking, khz) {
          khz <= source.max_pixel_clock_khz and khz <= monitor.max_pixel_clock_khz
        }
      }
    }
  }
}

// ## The steps of a choice
// splitter.negotiate takes the same ones, and differs in how it finds its limits and its clocks.
// Without `inline`, the longest list of pairings is about 15% slower.

// The lowest ceiling at each end, and whether every device accepts reduced blanking.
pub data Limits { source_khz: Kilohertz, monitor_khz: Kilohertz, may_reduce: Bool }

// Returns the mode with the most preferred blanking that fits. Reduced blanking is the slower of
// the two for most modes, but not for the narrowest, so standard blanking may fit where it doesn't.
// `clock_khz` returns none if some device doesn't offer the mode.
pub inline fn Limits.fit(self, mode: Mode, clock_khz: fn(Blanking) -> Int?) -> Signal? {
  if @may_reduce and @fit_blanking(mode, :reduced, try clock_khz(:reduced)) is some(signal) {
    return signal
  }

  @fit_blanking(mode, :standard, try clock_khz(:standard))
}

inline fn Limits.fit_blanking(
  self,
  mode: Mode,
  blanking: Blanking,
  pixel_clock_khz: Int,
) -> Signal? {
  if pixel_clock_khz > min(@source_khz, @monitor_khz) { return none }
  Signal { mode, blanking, pixel_clock_khz }
}

// Tries each of the source's modes. `signal_for` returns none for one that can't be used.
pub inline fn best_signal(source: Offers, signal_for: fn(Mode, GivenClocks) -> Signal?) -> Signal? {
  claim if result is some(chosen) {
    any mode, given in source.clocks { signal_for(mode, given) == chosen }
  }

  claim every mode, given in source.clocks {
    if signal_for(mode, given) is some(signal) {
      result is some(chosen) and not beats(signal.mode, signal.blanking, chosen)
    }
  }

  var best: Signal? = none
  for mode, source_clocks in source.clocks {
    signal = signal_for(mode, source_clocks) else continue
    if best is some(leader) and not signal.outranks(leader) { continue }
    best = signal
  }

  best
}

// Says why none of the source's modes can be used.
pub fn Limits.mismatch(self, source: Offers, monitors_offer: fn(Mode) -> Bool) -> Mismatch {
  has_common_mode = source.clocks.any((mode, _) => monitors_offer(mode))
  Mismatch {
    reason: if has_common_mode { :over_ceiling } else { :nothing_in_common },
    source_max_pixel_clock_khz: @source_khz,
    monitor_max_pixel_clock_khz: @monitor_khz,
  }
}

// The width settles the last ties, so that the order in which a device lists its modes never
// matters.
fn Signal.outranks(self, other: Signal) -> Bool { @rank() > other.rank() }

fn Signal.rank(self) -> (Int, Int, Bool, Int) {
  (@mode.area(), @mode.refresh_hz.units, @blanking == :reduced, @mode.width)
}

// ## Targets

// Modes are ranked as they are when one is chosen, but only by area and refresh. Having no mode is
// below every target.
pub fn Outcome.is_below(self, target: Mode) -> Bool {
  claim result
    == not (self is :agreed(signal)
      and signal.mode.width * signal.mode.height >= target.width * target.height
      and (signal.mode.width * signal.mode.height > target.width * target.height
        or signal.mode.refresh_hz >= target.refresh_hz))

  :agreed(Signal { mode, .. }) = self else return true
  (mode.area(), mode.refresh_hz.units) < (target.area(), target.refresh_hz.units)
}
