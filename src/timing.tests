pub fn mode(width: Pixels, height: Pixels, refresh_hz: Hertz) -> Mode {
  Mode { width, height, refresh_hz }
}

test "computer modes have the clocks that VESA publishes" {
  (width, height, standard, reduced) = each(
    (640, 480, 23_750, 23_500),
    (1280, 768, 79_500, 68_250),
    (1280, 800, 83_500, 71_000),
    (1400, 1050, 121_750, 101_000),
    (1440, 900, 106_500, 88_750),
    (1680, 1050, 146_250, 119_000),
    (1920, 1200, 193_250, 154_000),
    (2560, 1440, 312_250, 241_500),
    (2560, 1600, 348_500, 268_500),
  )
  expect mode(width, height, 60).pixel_clock_khz(:standard) == standard
  expect mode(width, height, 60).pixel_clock_khz(:reduced) == reduced
}

expect mode(1920, 1200, 75).pixel_clock_khz(:standard) == 245_250
expect mode(1024, 768, 120).pixel_clock_khz(:reduced) == 115_500
expect mode(1920, 1080, 60).pixel_clock_khz(:reduced) == 138_500
expect mode(3840, 2160, 60).pixel_clock_khz(:reduced) == 533_250

// With so few lines, the porches and the sync set the blanking: 240 + 9 + 4 lines of 480 pixels.
expect mode(320, 240, 60).pixel_clock_khz(:reduced) == 7_250

test "television formats have the clocks that CTA-861 gives" {
  (width, height, at_60_hz) = each(
    (1280, 720, 74_250),
    (1920, 1080, 148_500),
    (3840, 2160, 594_000),
    (4096, 2160, 594_000),
    (7680, 4320, 2_376_000),
  )
  at_30_hz = max(at_60_hz / 2, 74_250)
  rates: [(Hertz, Int)] = [
    (24, if height == 720 { 59_400 } else { at_30_hz }),
    (25, at_30_hz),
    (30, at_30_hz),
    (50, at_60_hz),
    (60, at_60_hz),
    (100, 2 * at_60_hz),
    (120, 2 * at_60_hz),
  ]
  for (rate, clock) in rates {
    expect mode(width, height, rate).pixel_clock_khz(:standard) == clock
  }
}

expect mode(1920, 1080, 23.976).pixel_clock_khz(:standard) == 74_176
expect mode(1920, 1080, 29.97).pixel_clock_khz(:standard) == 74_176
expect mode(1920, 1080, 59.94).pixel_clock_khz(:standard) == 148_352
expect mode(1920, 1080, 119.88).pixel_clock_khz(:standard) == 296_703
expect mode(1920, 1080, 144).pixel_clock_khz(:standard) == 452_500

test "the smallest and the largest modes have a clock" {
  blanking = each(Blanking.all)
  expect mode(1, 1, 1).pixel_clock_khz(blanking) == 1
  expect mode(65_535, 65_535, 1_000).pixel_clock_khz(blanking) > 65_535 * 65_535
}

// CVT's steps for standard blanking, in floating point as the standard has them, before the last
// rounding. It's none if the blanking is so near a boundary that floats could fall on either side.
fn plain_cvt_khz(given: Mode) -> F64? {
  width = (F64(given.width) / 8.0).ceil() * 8.0
  line_us = (1e9 / F64(given.refresh_hz.units) - 550.0) / (F64(given.height) + 3.0)
  duty = max(30.0 - 300.0 * line_us / 1000.0, 20.0)
  cells = width * duty / (100.0 - duty) / 16.0
  if duty > 20.0 and (cells - cells.round()).abs() < 1e-9 { return none }
  (width + cells.floor() * 16.0) / line_us * 1000.0
}

test "whole numbers give CVT's answer" (given: Mode) {
  exact = plain_cvt_khz(given) else return
  expect -0.001 < exact - F64(cvt_clock_khz(given)) < 250.001
}
