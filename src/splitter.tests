import ./negotiation { describe, listing, offering }
import ./offers { entry }
import ./timing { mode }

fn run_to(source: Capabilities, monitors: [Capabilities]) -> Run {
  Run {
    source: Frozen.of(source),
    branches: monitors.map(monitor => Branch { monitor: Frozen.of(monitor) }),
  }
}

test "monitors meet at a mode that neither pairing has" {
  (uhd, wuxga, hd) = (mode(3840, 2160, 60), mode(1920, 1200, 60), mode(1920, 1080, 60))
  source = offering([uhd, wuxga, hd], 600_000, true)
  (wall, projector) = (offering([uhd, hd], 600_000), offering([wuxga, hd], 165_000, true))
  expect describe(negotiate(run_to(source, [wall]))) == "3840x2160@60 standard"
  expect describe(negotiate(run_to(source, [projector]))) == "1920x1200@60 reduced"
  expect describe(negotiate(run_to(source, [wall, projector]))) == "1920x1080@60 standard"
}

test "the lowest ceiling counts wherever it is, and each end's is named" {
  device = offering([mode(1920, 1080, 60)], 165_000)
  cases: [(Kilohertz?, Kilohertz?, Str)] = [
    (148_500, 148_500, "1920x1080@60 standard"),
    (148_499, none, "over_ceiling 148499 and 165000"),
    (600_000, 148_499, "over_ceiling 165000 and 148499"),
    (1, Int.max_value(), "over_ceiling 1 and 165000"),
  ]
  at = each(0..3)
  for (splitter_khz, cable_khz, expected) in cases {
    var run = run_to(device, [device, device, device])
    run.splitter_khz = splitter_khz
    run.branches[at].cable_khz = cable_khz
    expect describe(negotiate(run)) == expected
  }
}

test "a mode is only in common if every device offers it" {
  (a, b) = (mode(1280, 720, 60), mode(1280, 800, 60))
  source = offering([a, b], 600_000)
  monitors = [offering([a], 165_000), offering(each([b], List<Mode>()), 110_000)]
  expect describe(negotiate(run_to(source, monitors))) == "nothing_in_common 600000 and 110000"
}

test "the clock is the highest of the pairs', each of which may be given or calculated" {
  wide = mode(2560, 1080, 60)
  cases: [(Int?, Int?, Int?, Int)] = [
    (none, none, none, 230_000),
    (none, 198_000, none, 230_000),
    (none, 240_000, none, 240_000),
    (none, 198_000, 185_580, 198_000),
    (190_000, none, none, 190_000),
    (190_000, 198_000, none, 198_000),
  ]
  for (sent, first, second, expected) in cases {
    devices = [sent, first, second].map(khz => listing([entry(wide, khz)], 340_000))
    signal = Signal { mode: wide, blanking: :standard, pixel_clock_khz: expected }
    expect negotiate(run_to(devices[0], devices[1..])) == :agreed(signal)
    expect negotiate(run_to(devices[0], devices[1..].reversed())) == :agreed(signal)
  }
}

test "standard blanking is used if one monitor's reduced clock doesn't fit another" {
  shared_mode = mode(1600, 900, 60)
  plain = offering([shared_mode], 120_000, true)
  fast = listing([entry(shared_mode, reduced: 125_000)], 165_000, true)
  expect describe(negotiate(run_to(plain, [plain]))) == "1600x900@60 reduced"
  expect describe(negotiate(run_to(plain, [plain, fast]))) == "1600x900@60 standard"
}
