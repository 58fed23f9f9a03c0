pub fn mode(width: Pixels, height: Pixels, refresh_hz: Hertz) -> Mode {
  Mode { width, height, refresh_hz }
}

test "computer modes have the clocks that VESA publishes" {
  (width, height, standard, reduced) = each(
    (640, 480, 23_750, 23_500),
    (1280, 768, 79_500, 68_250),
    (1280, 800, 83_500, 71_000),
    (1400, 1050, 121_750, 101_000),
    (1440, 900, 106_500, 88_750),
    (1680, 1050, 146_250, 119_000),
    (1920, 1200, 193_250, 154_000),
    (2560, 1440, 312_250, 241_500),
    (2560, 1600, 348_500, 268_500),
  )
  expect mode(width, height, 60).pixel_clock_khz(:standard) == standard
  expect mode(width, height, 60).pixel_clock_khz(:reduced) == reduced
}

expect mode(1920, 1200, 75).pixel_clock_khz(:standard) == 245_250
expect mode(1024, 768, 120).pixel_clock_khz(:reduced) == 115_500
expect mode(1920, 1080, 60).pixel_clock_khz(:reduced) == 138_500
expect mode(3840, 2160, 60).pixel_clock_khz(:reduced) == 533_250

// These figures are from Linux's v4l2-dv-timings.h.
test "CVT modes at other rates have their published clocks" {
  published: [(Pixels, Pixels, Hertz, Blanking, Int)] = [
    (800, 600, 120, :reduced, 73_250),
    (1280, 768, 75, :standard, 102_250),
    (1280, 768, 85, :standard, 117_500),
    (1280, 768, 120, :reduced, 140_250),
    (1280, 800, 75, :standard, 106_500),
    (1280, 800, 85, :standard, 122_500),
    (1280, 800, 120, :reduced, 146_250),
    (1280, 960, 120, :reduced, 175_500),
    (1280, 1024, 120, :reduced, 187_250),
    (1360, 768, 120, :reduced, 148_250),
    (1400, 1050, 75, :standard, 156_000),
    (1400, 1050, 85, :standard, 179_500),
    (1400, 1050, 120, :reduced, 208_000),
    (1440, 900, 75, :standard, 136_750),
    (1440, 900, 85, :standard, 157_000),
    (1440, 900, 120, :reduced, 182_750),
    (1600, 1200, 120, :reduced, 268_250),
    (1680, 1050, 75, :standard, 187_000),
    (1680, 1050, 85, :standard, 214_750),
    (1680, 1050, 120, :reduced, 245_500),
    (1792, 1344, 120, :reduced, 333_250),
    (1856, 1392, 120, :reduced, 356_500),
    (1920, 1200, 85, :standard, 281_250),
    (1920, 1200, 120, :reduced, 317_000),
    (1920, 1440, 120, :reduced, 380_500),
    (2560, 1600, 75, :standard, 443_250),
    (2560, 1600, 85, :standard, 505_250),
    (2560, 1600, 120, :reduced, 552_750),
  ]
  for (width, height, rate, blanking, clock) in published {
    expect mode(width, height, rate).pixel_clock_khz(blanking) == clock
  }
}

// With so few lines, the porches and the sync set the blanking: 240 + 9 + 4 lines of 480 pixels.
expect mode(320, 240, 60).pixel_clock_khz(:reduced) == 7_250

// So they do at a low refresh: 1080 + 9 + 5 lines of 2080 pixels.
expect mode(1920, 1080, 24).pixel_clock_khz(:reduced) == 54_500

test sync_lines {
  1024, 768  => 4
  1920, 1080 => 5
  1920, 1200 => 6
  1280, 1024 => 7
  1280, 768  => 7
  4096, 2160 => 10
  1080, 1920 => 10
  1360, 768  => 10  // It's only nearly 16:9, so it counts as a custom ratio.
}

test "television formats have the clocks that CTA-861 gives" {
  (width, height, at_60_hz) = each(
    (1280, 720, 74_250),
    (1920, 1080, 148_500),
    (3840, 2160, 594_000),
    (4096, 2160, 594_000),
    (7680, 4320, 2_376_000),
  )
  at_30_hz = max(at_60_hz / 2, 74_250)
  rates: [(Hertz, Int)] = [
    (24, if height == 720 { 59_400 } else { at_30_hz }),
    (25, at_30_hz),
    (30, at_30_hz),
    (50, at_60_hz),
    (60, at_60_hz),
    (100, 2 * at_60_hz),
    (120, 2 * at_60_hz),
  ]
  for (rate, clock) in rates {
    expect mode(width, height, rate).pixel_clock_khz(:standard) == clock
  }
}

expect mode(1920, 1080, 23.976).pixel_clock_khz(:standard) == 74_176
expect mode(1920, 1080, 29.97).pixel_clock_khz(:standard) == 74_176
expect mode(1920, 1080, 59.94).pixel_clock_khz(:standard) == 148_352
expect mode(1920, 1080, 119.88).pixel_clock_khz(:standard) == 296_703
expect mode(1920, 1080, 144).pixel_clock_khz(:standard) == 452_500

test "the smallest and the largest modes have a clock" {
  blanking = each(Blanking.all)
  expect mode(1, 1, 1).pixel_clock_khz(blanking) == 1
  expect mode(65_535, 65_535, 1_000).pixel_clock_khz(blanking) > 65_535 * 65_535
}

// CVT's steps for standard blanking, in floating point as the standard has them, before the last
// rounding. It's none if the blanking is so near a boundary that floats could fall on either side.
fn plain_cvt_khz(given: Mode) -> F64? {
  width = (F64(given.width) / 8.0).ceil() * 8.0
  line_us = (1e9 / F64(given.refresh_hz.units) - 550.0) / (F64(given.height) + 3.0)
  duty = max(30.0 - 300.0 * line_us / 1000.0, 20.0)
  cells = width * duty / (100.0 - duty) / 16.0
  if duty > 20.0 and (cells - cells.round()).abs() < 1e-9 { return none }
  (width + cells.floor() * 16.0) / line_us * 1000.0
}

test "whole numbers give CVT's answer" (given: Mode) {
  exact = plain_cvt_khz(given) else return
  expect -0.001 < exact - F64(cvt_clock_khz(given)) < 250.001
}

// CVT's aspect ratios, each with the lines of vertical sync that stand for it.
const aspect_ratios: [(Int, Int, Int)] = [(4, 3, 4), (16, 9, 5), (16, 10, 6), (5, 4, 7), (15, 9, 7)]

// CVT's steps for reduced blanking, in floating point as the standard has them.
fn plain_reduced_khz(given: Mode) -> F64 {
  (width, height) = ((F64(given.width) / 8.0).ceil() * 8.0, F64(given.height))
  ratio = aspect_ratios.first_where(
    ((across, down, _)) => (height * F64(across) / F64(down)).floor() == width
  )
  sync = if ratio is some((_, _, lines)) { F64(lines) } else { 10.0 }
  line_us = (1e9 / F64(given.refresh_hz.units) - 460.0) / height

  // Without the 1e-10, a float could fall just short of a whole number of lines.
  blank_lines = max((460.0 / line_us + 1e-10).floor() + 1.0, 3.0 + sync + 6.0)
  millihertz = (width + 160.0) * (height + blank_lines) * F64(given.refresh_hz.units)
  (millihertz / 250e6).floor() * 250.0
}

// A tiny mode gets the clock that its visible pixels need, where CVT would round below that.
fn at_least_visible(given: Mode, khz: F64) -> F64 {
  max(khz, (F64(given.width) * F64(given.height) * F64(given.refresh_hz.units) / 1e6).ceil())
}

fn has_plain_reduced_clock(given: Mode) -> Bool {
  F64(given.pixel_clock_khz(:reduced)) == at_least_visible(given, plain_reduced_khz(given))
}

test "whole numbers give CVT's answer for reduced blanking" (given: Mode) {
  expect has_plain_reduced_clock(given)
}

// A drawn mode seldom has one of the aspect ratios, and one line more or less is often lost when
// the clock is rounded. So this tries each ratio at every height, and the widths on either side of
// it.
test "every aspect ratio has CVT's reduced clock, at low and high rates" {
  rates: [Hertz] = [23.976, 24, 30, 60, 144]
  (across, down, _) = each(aspect_ratios)
  for height in 100..=4320 {
    for offset in [-8, -1, 0, 1] {
      for rate in rates {
        given = mode(height * across / down + offset, height, rate)
        expect has_plain_reduced_clock(given)
      }
    }
  }
}

test "a mode that's next to a television format has CVT's standard clock" {
  (width, height) = each((1280, 720), (1920, 1080), (3840, 2160), (4096, 2160), (7680, 4320))
  neighbours = [
    mode(width + 8, height, 60),
    mode(width, height + 1, 60),
    mode(width, height, 48),
    mode(width, height, 59.95),
    mode(width, height, 60.001),
    mode(width, height, 240),
  ]
  for given in neighbours {
    exact = plain_cvt_khz(given) else continue
    expect F64(given.pixel_clock_khz(:standard)) == (exact / 250.0).floor() * 250.0
  }
}
