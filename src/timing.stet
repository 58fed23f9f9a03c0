// Display modes, and the pixel clock that each needs.
must not panic

import json { Json }

pub type Pixels = Int where 1 <= it <= 65_535
pub type Thousandths = Decimal(3)
pub type Hertz = Thousandths where 1 <= it <= 1_000

// A resolution at one refresh rate.
pub data Mode is Json { width: Pixels, height: Pixels, refresh_hz: Hertz }

pub type Blanking = standard | reduced
pub Blanking is Json

pub fn Mode.area(self) -> Int { @width * @height }

// The slowest clock that carries the visible pixels, with no blanking at all.
pub fn Mode.min_clock_khz(self) -> Int { (@area() * @refresh_hz.units).ceil_div(1_000_000) }

pub fn Mode.pixel_clock_khz(self, blanking: Blanking) -> Int {
  // The clock is never too slow to carry the picture.
  claim result * 1_000_000 >= @width * @height * @refresh_hz.units

  timed = match blanking {
    :standard => television_clock_khz(self) else cvt_clock_khz(self)
    :reduced => cvt_reduced_clock_khz(self)
  }

  // CVT rounds down, which would leave a tiny mode with no clock at all.
  max(timed, @min_clock_khz())
}

// ## Television formats (CTA-861)

// A frame's size with its blanking.
data Raster { width: Pixels, height: Pixels }

fn television_clock_khz(mode: Mode) -> Int? {
  raster =
    try television_raster(mode.width, mode.height, try television_rate(mode.refresh_hz.units))
  (raster.width * raster.height * mode.refresh_hz.units).ceil_div(1_000_000)
}

// A rate such as 59.94 Hz has the raster of the whole number above it.
table television_rate(millihertz: Int) -> Int? {
  23_976 or 24_000   => 24
  25_000             => 25
  29_970 or 30_000   => 30
  50_000             => 50
  59_940 or 60_000   => 60
  100_000            => 100
  119_880 or 120_000 => 120
  else               => none
}

table television_raster(width: Int, height: Int, rate: Int) -> Raster? {
  1280         | 720  | 24 or 30        => Raster { width: 3300, height: 750 }
  1280         | 720  | 25              => Raster { width: 3960, height: 750 }
  1280         | 720  | 50 or 100       => Raster { width: 1980, height: 750 }
  1280         | 720  | 60 or 120       => Raster { width: 1650, height: 750 }
  1920         | 1080 | 24              => Raster { width: 2750, height: 1125 }
  1920         | 1080 | 25 or 50 or 100 => Raster { width: 2640, height: 1125 }
  1920         | 1080 | 30 or 60 or 120 => Raster { width: 2200, height: 1125 }
  3840 or 4096 | 2160 | 24              => Raster { width: 5500, height: 2250 }
  3840 or 4096 | 2160 | 25 or 50 or 100 => Raster { width: 5280, height: 2250 }
  3840 or 4096 | 2160 | 30 or 60 or 120 => Raster { width: 4400, height: 2250 }
  7680         | 4320 | 24              => Raster { width: 11_000, height: 4500 }
  7680         | 4320 | 25 or 50        => Raster { width: 10_800, height: 4400 }
  7680         | 4320 | 30 or 60        => Raster { width: 9000, height: 4400 }
  7680         | 4320 | 100             => Raster { width: 10_560, height: 4500 }
  7680         | 4320 | 120             => Raster { width: 8800, height: 4500 }
  _            | _    | _               => none
}

// ## Every other mode (VESA Coordinated Video Timings)
// The standard's formulas are in floating point. Here their fractions are multiplied out, so that
// nothing is rounded except where it says.

const clock_step_khz = 250
const cell_width = 8

// A refresh in millihertz times a frame's length in microseconds.
const whole_frame = 1_000_000_000

fn cvt_clock_khz(mode: Mode) -> Int {
  width = mode.width.round_up(cell_width)

  // A line lasts `drawing / lines` microseconds: a frame less 550 µs of sync and back porch, shared
  // among the picture's lines and a front porch of 3.
  drawing = whole_frame - 550 * mode.refresh_hz.units
  lines = mode.refresh_hz.units * (mode.height + 3)

  // Blanking takes 30% of a line, less 0.3% for each microsecond that it lasts, but at least 20%.
  // This is that share times `1_000 * lines`.
  share = max(300 * lines - 3 * drawing, 200 * lines)
  blank_width = width * share / (1_000 * lines - share) / (2 * cell_width) * (2 * cell_width)

  (width + blank_width) * lines * (1_000 / clock_step_khz) / drawing * clock_step_khz
}

// Version 1 of reduced blanking adds 160 pixels to a line, and at least 460 µs to a frame.
fn cvt_reduced_clock_khz(mode: Mode) -> Int {
  width = mode.width.round_up(cell_width)
  blank_lines = reduced_blank_lines(mode, sync_lines(width, mode.height))
  frame_pixels = (width + 160) * (mode.height + blank_lines)
  frame_pixels * mode.refresh_hz.units / (1_000_000 * clock_step_khz) * clock_step_khz
}

// Whether this many blank lines hold the sync and porches of 3 and 6, and take over 460 µs of the
// frame.
spec fn is_enough_blanking(lines: Int, mode: Mode, sync: Int) -> Bool {
  lines >= 3 + sync + 6
    and lines * 1_000_000_000 > 460 * mode.refresh_hz.units * (mode.height + lines)
}

fn reduced_blank_lines(mode: Mode, sync: SyncLines) -> Int {
  claim is_enough_blanking(result, mode, sync) and not is_enough_blanking(result - 1, mode, sync)

  blank_time = 460 * mode.refresh_hz.units
  porch_lines = 9
  max(blank_time * mode.height / (whole_frame - blank_time) + 1, porch_lines + sync)
}

type SyncLines = Int where 4 <= it <= 10

// The length of the vertical sync tells the monitor the aspect ratio.
fn sync_lines(width: Int, height: Pixels) -> SyncLines {
  if width == height * 4 / 3 { return 4 }
  if width == height * 16 / 9 { return 5 }
  if width == height * 16 / 10 { return 6 }
  if width == height * 5 / 4 or width == height * 15 / 9 { return 7 }
  10
}
