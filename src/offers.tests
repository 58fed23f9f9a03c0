import ./timing { mode }

pub fn entry(of: Mode, standard: Int? = none, reduced: Int? = none) -> Entry {
  Entry {
    width: of.width,
    height: of.height,
    refresh_hz: of.refresh_hz,
    pixel_clock_khz: standard,
    reduced_pixel_clock_khz: reduced,
  }
}

test "a clock may be just enough for the visible pixels" {
  (whole, fractional) = (mode(1920, 1080, 60), mode(1920, 1080, 59.94))
  enough = [entry(whole, 124_416, 124_416), entry(fractional, 124_292, 124_292)]
  expect Offers(enough).entries() == enough
  expect Offers([entry(whole, 124_415)]) fails ClockTooLow { index: 0, blanking: :standard }
  expect Offers([entry(whole), entry(fractional, reduced: 124_291)]) fails ClockTooLow {
    index: 1,
    blanking: :reduced,
  }

  expect Offers([entry(mode(1, 1, 1), each(0, -1, Int.min_value()))]) fails ClockTooLow { .. }
}

test "a higher clock for the same mode doesn't excuse one that's too low" {
  hd = mode(1920, 1080, 60)
  expect Offers([entry(hd, 148_500), entry(hd, 1)]) fails ClockTooLow { index: 1, .. }
}

test "a repeated mode keeps its first place, and each blanking's highest clock" {
  (wide, hd) = (mode(2560, 1080, 60), mode(1920, 1080, 60))
  listed = [entry(wide, 185_580, 181_250), entry(hd), entry(wide, 198_000), entry(wide)]
  expect Offers(listed).entries() == [entry(wide, 198_000, 181_250), entry(hd)]
}
