// A signal at the end of the range, or at the pin's clamp, is never a good reading.

import ../chip { Adc, Chip }
import ../scanner { Flags, Rig, Wire }
import ../simulated { Flaws, steady }
import ./helpers/sensors { step }

test "a jump clips one sample, and the next is good" {
  level = each(1_000_000.0, -1_000_000.0)
  var rig = Rig([Wire { rate_hz: 1_000, signal: step(50.0, level, 0.05, _) }])
  samples = rig.samples(100)
  at = samples.find_where(sample => not sample.is_good()) else panic("the jump clips")
  expect samples[at].flags == Flags { is_clipped: true } and samples[at].gain == :x128
  expect samples[at + 1..].all(sample => sample.is_good() and F64(sample.microvolts) == level)
}

test "a signal at the pin's clamp is clipped, even where its code is in range" {
  chip = Chip { full_scale_uv: each(3_300_000, 6_144_000), bits: each(8, 16) }
  sign = each(1.0, -1.0)
  wires = [5e6, 2.85e6].map(level => Wire { rate_hz: 100, signal: steady(sign * level, _) })
  var rig = Rig(wires, Flaws { gain_errors: [-0.03; 8] }, chip)
  for sample in rig.samples(40) { expect sample.is_good() == (sample.channel == 1) }
}

test "a reference that's a little high doesn't hide the clamp" {
  chip = Chip { full_scale_uv: 4_096_000, clamp_uv: 3_300_000 }
  sign = each(1.0, -1.0)
  wires = [5e6, 2.9e6].map(level => Wire { rate_hz: 100, signal: steady(sign * level, _) })

  // With the gain as low as the reference is high, the references read as if nothing were wrong.
  flaws = Flaws {
    reference_share: each(1.01, 1.02, 1.08),
    gain_errors: [each(0.0, -0.02, -0.08); 8],
  }

  var rig = Rig(wires, flaws, chip)
  for sample in rig.samples(40) {
    expect sample.flags == Flags { is_clipped: sample.channel == 0 }
  }
}

test "a low gain and a reference that's a little high don't hide the clamp together" {
  chip = Chip { full_scale_uv: 4_096_000, clamp_uv: 3_300_000 }
  flaws = Flaws { gain_errors: [-0.11; 8], reference_share: 1.04 }
  var rig = Rig([Wire { rate_hz: 100, signal: steady(each(5e6, -5e6), _) }], flaws, chip)
  for sample in rig.samples(20) { expect sample.flags == Flags { is_clipped: true } }
}

test "the clamp is found at any gain, if either the chip's gain or its reference is sound" {
  chip = Chip {
    full_scale_uv: 4_096_000,
    clamp_uv: each(4_200_000, 3_300_000, 200_000),
    bits: each(8, 24),
  }

  (gain_error, reference_share) =
    each((-0.083, 1.0), (-0.083, 1.17), (0.0, 1.15), (0.08, 0.9), (-0.15, 1.0), (-0.15, 1.083))
  flaws = Flaws {
    reference_share,
    gain_errors: [gain_error; 8],
    offset_codes: F64(chip.half_range()) * each(-0.055, 0.0, 0.055),
  }

  // The gain has risen by the time that the signal jumps.
  signal = step(F64(chip.clamp_uv) / 2.0, each(9e6, -9e6), 0.5, _)
  var rig = Rig([Wire { rate_hz: 100, signal }], flaws, chip)
  for _ in 0..70 {
    sample = with Adc = edit rig.adc { rig.scanner.next() }
    expect rig.adc.has_clipped == (sample.time_ns >= 500_000_000)
    if rig.adc.has_clipped { expect not sample.is_good() }
  }
}
