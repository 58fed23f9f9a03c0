// The modes that a device offers, with any pixel clocks that it gives for them.
must not panic

import json { Json }
import ./timing { Blanking, Hertz, Mode, Pixels }

// A mode as it's registered, stored and shown.
pub data Entry is Json {
  width: Pixels,
  height: Pixels,
  refresh_hz: Hertz,
  pixel_clock_khz: Int? = none,
  reduced_pixel_clock_khz: Int? = none,
}

pub fn Entry.mode(self) -> Mode {
  Mode { width: @width, height: @height, refresh_hz: @refresh_hz }
}

// Whether an entry gives this clock for this mode and blanking.
pub spec fn gives(entry: Entry, mode: Mode, blanking: Blanking, khz: Int) -> Bool {
  entry.mode() == mode
    and khz
      == if blanking == :standard { entry.pixel_clock_khz } else { entry.reduced_pixel_clock_khz }
}

pub data GivenClocks { standard: Int? = none, reduced: Int? = none }

pub fn GivenClocks.khz(self, blanking: Blanking) -> Int? {
  match blanking {
    :standard => @standard
    :reduced => @reduced
  }
}

// For each blanking, a clock that's given counts over one that isn't, and the higher of two counts.
pub fn GivenClocks.merge(self, other: GivenClocks) -> GivenClocks {
  GivenClocks {
    standard: higher(@standard, other.standard),
    reduced: higher(@reduced, other.reduced),
  }
}

fn higher(a: Int?, b: Int?) -> Int? {
  first = a else return b
  second = b else return a
  max(first, second)
}

spec fn carries(khz: Int?, mode: Mode) -> Bool {
  if khz is some(given) {
    given * 1_000_000 >= mode.width * mode.height * mode.refresh_hz.units
  }
}

pub type Offers { pub readonly clocks: Map<Mode, GivenClocks> }
  claim every mode, given in @clocks {
    carries(given.standard, mode) and carries(given.reduced, mode)
  }

// The entry at `index` has a clock that's too slow for its visible pixels.
pub data ClockTooLow { index: Int, blanking: Blanking }

pub fn Offers.new(entries: [Entry]) -> Offers {
  claim succeeds == every entry in entries {
    carries(entry.pixel_clock_khz, entry.mode())
      and carries(entry.reduced_pixel_clock_khz, entry.mode())
  }

  claim if succeeds {
    every mode: Mode {
      result.clocks.has(mode) == any entry in entries { entry.mode() == mode }
    }
  }

  // Each clock is one that an entry gave, and no entry gave a higher one.
  claim if succeeds {
    every mode, given in result.clocks {
      every blanking: Blanking {
        if given.khz(blanking) is some(khz) {
          any entry in entries { gives(entry, mode, blanking, khz) }
        }
      }
    }
  }

  claim if succeeds {
    every entry in entries {
      result.clocks.get(entry.mode()) is some(kept)
        and (if entry.pixel_clock_khz is some(khz) { kept.standard is some(top) and top >= khz })
        and (if entry.reduced_pixel_clock_khz is some(khz) {
          kept.reduced is some(top) and top >= khz
        })
    }
  }

  var clocks = Map<Mode, GivenClocks>()
  for index, entry in entries {
    mode = entry.mode()
    given = GivenClocks { standard: entry.pixel_clock_khz, reduced: entry.reduced_pixel_clock_khz }
    for blanking in Blanking.all {
      if given.khz(blanking) is some(khz) and khz < mode.min_clock_khz() {
        fail ClockTooLow { index, blanking }
      }
    }

    edit kept = clocks.get_or_insert(mode, given)
    kept = kept.merge(given)
  }

  Offers { clocks }
}

// Lists each mode once, where it first came.
pub fn Offers.entries(self) -> List<Entry> {
  @clocks.map((mode, given) => Entry {
    width: mode.width,
    height: mode.height,
    refresh_hz: mode.refresh_hz,
    pixel_clock_khz: given.standard,
    reduced_pixel_clock_khz: given.reduced,
  })
}
