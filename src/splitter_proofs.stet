// How a feed's result compares with a pairing's, and with another feed's.
part of splitter

pub proof fn one_monitor_is_a_pairing(run: Run) {
  require run.branches.size == 1, run.splitter_khz is none, run.branches[0].cable_khz is none
  claim negotiate(run) == negotiation.negotiate(run.source, run.branches[0].monitor)
}

// Whether a device is as it was, except that its ceiling may be lower.
spec fn is_no_faster(device: Capabilities, was: Capabilities) -> Bool {
  identical(device.offers, was.offers)
    and device.accepts_reduced_blanking == was.accepts_reduced_blanking
    and device.max_pixel_clock_khz <= was.max_pixel_clock_khz
}

spec fn is_no_higher(ceiling: Kilohertz?, was: Kilohertz?) -> Bool {
  if was is some(limit) { ceiling is some(khz) and khz <= limit }
}

// `tighter` has all of `run`'s monitors, in any order, and perhaps more. Any ceiling may be lower.
pub proof fn tightening_never_helps(run: Run, tighter: Run) {
  require is_no_faster(tighter.source, run.source)
  require is_no_higher(tighter.splitter_khz, run.splitter_khz)
  require every was in run.branches {
    any branch in tighter.branches {
      is_no_faster(branch.monitor, was.monitor) and is_no_higher(branch.cable_khz, was.cable_khz)
    }
  }

  claim if negotiate(tighter) is :agreed(after) {
    negotiate(run) is :agreed(before)
      and after.mode.width * after.mode.height <= before.mode.width * before.mode.height
      and if after.mode.width * after.mode.height == before.mode.width * before.mode.height {
        after.mode.refresh_hz <= before.mode.refresh_hz
      }
  }

  // The old run carries the tighter one's signal, and its own pairs need no higher a clock.
  if negotiate(tighter) is :agreed(Signal { mode, blanking, pixel_clock_khz: khz }) {
    prove carries(run, mode, blanking, khz)
    prove every was in run.branches { pair_clock(run.source, was.monitor, mode, blanking) <= khz }
    prove fits(run, mode, blanking)
  }
}
