import ./offers { Entry, entry }
import ./timing { mode }

pub fn offering(modes: [Mode], ceiling: Kilohertz, accepts_reduced: Bool = false) -> Capabilities {
  listing(modes.map(each => entry(each)), ceiling, accepts_reduced)
}

pub fn listing(
  entries: [Entry],
  ceiling: Kilohertz,
  accepts_reduced: Bool = false,
) -> Capabilities {
  Capabilities {
    offers: Offers(entries) catch _ { panic("a test gave a clock that's too low") },
    accepts_reduced_blanking: accepts_reduced,
    max_pixel_clock_khz: ceiling,
  }
}

pub fn describe(outcome: Outcome) -> Text {
  match outcome {
    :agreed(Signal { mode: chosen, blanking, .. }) => "{chosen.width}x{chosen.height}@{chosen.refresh_hz.text().without_trailing_zeros()} {blanking.name}"
    :no_mode(mismatch) => "{mismatch.reason.name} {mismatch.source_max_pixel_clock_khz} and {mismatch.monitor_max_pixel_clock_khz}"
  }
}

fn between_twins(modes: [Mode], ceiling: Kilohertz, accepts_reduced: Bool = false) -> Text {
  device = offering(modes, ceiling, accepts_reduced)
  describe(negotiate(device, device))
}

test "area comes before refresh, and a clock may equal the ceiling" {
  modes = [mode(1920, 1080, 60), mode(3840, 2160, 30), mode(1920, 1080, 120), mode(3840, 2160, 60)]
  expect between_twins(modes, 594_000) == "3840x2160@60 standard"
  expect between_twins(modes, 593_999) == "3840x2160@30 standard"
  expect between_twins(modes, 296_999) == "1920x1080@60 standard"
  expect between_twins(modes, 148_499) == "over_ceiling 148499 and 148499"
}

test "reduced blanking needs both sides, and can bring a larger mode within the ceiling" {
  modes = [mode(1920, 1200, 60), mode(1920, 1080, 60)]
  (plain, reducing) = (offering(modes, 165_000), offering(modes, 165_000, true))
  expect describe(negotiate(reducing, reducing)) == "1920x1200@60 reduced"
  expect describe(negotiate(reducing, plain)) == "1920x1080@60 standard"
  expect describe(negotiate(plain, reducing)) == "1920x1080@60 standard"
}

test "a pair that prefers reduced blanking falls back if only standard fits" {
  expect between_twins([mode(320, 240, 60)], 7_250, true) == "320x240@60 reduced"
  expect between_twins([mode(320, 240, 60)], 7_249, true) == "320x240@60 standard"
}

test "of two shapes with one area, the wider wins" {
  expect between_twins([mode(1200, 1600, 60), mode(1600, 1200, 60)], 600_000)
    == "1600x1200@60 standard"
  expect between_twins([mode(1600, 1200, 60), mode(1200, 1600, 60)], 600_000)
    == "1600x1200@60 standard"
}

test "with nothing in common, each side's ceiling is named" {
  monitor = offering([mode(1920, 1080, 60)], 165_000)
  source = offering(each([mode(1920, 1080, 59.94)], List<Mode>()), 600_000)
  expect describe(negotiate(source, monitor)) == "nothing_in_common 600000 and 165000"
}

test "neither the order of the modes nor the side matters" (modes: List<Mode>, ceiling: Kilohertz) {
  (forward, backward) = (offering(modes, ceiling, true), offering(modes.reversed(), ceiling, true))
  expect negotiate(forward, backward) == negotiate(backward, forward)
}

test "a pair's clock is the higher that's given, and is only calculated if none is" {
  wide = mode(2560, 1080, 60)
  cases: [(Int?, Int?, Int)] = [
    (none, none, 230_000),
    (198_000, none, 198_000),
    (240_000, none, 240_000),
    (198_000, 190_000, 198_000),
    (198_000, 198_000, 198_000),
  ]
  for (first, second, expected) in cases {
    (a, b) = (listing([entry(wide, first)], 340_000), listing([entry(wide, second)], 340_000))
    signal = Signal { mode: wide, blanking: :standard, pixel_clock_khz: expected }
    expect negotiate(a, b) == :agreed(signal) and negotiate(b, a) == :agreed(signal)
  }
}

test "a reduced clock doesn't accept reduced blanking, or stand for the standard clock" {
  entries = [entry(mode(1600, 900, 60), reduced: 108_000)]
  (plain, reducing) = (listing(entries, 110_000), listing(entries, 110_000, true))
  expect describe(negotiate(reducing, reducing)) == "1600x900@60 reduced"
  expect describe(negotiate(reducing, plain)) == "over_ceiling 110000 and 110000"
}
