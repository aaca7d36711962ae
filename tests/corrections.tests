// The references correct offset and scale, and samples are flagged when they can't.

import ../chip { Adc, Chip, Gain, Input }
import ../plan { Hertz }
import ../scanner { Flags, Rig, Wire }
import ../simulated { Flaws, steady }
import ./helpers/faulty_chips { GlitchingAdc, StallingAdc }
import ./helpers/sensors { one_volt_rig }

test "offset, gain errors and drift are corrected" {
  flaws = Flaws {
    offset_uv: 300.0,
    offset_uv_per_second: 0.5,
    offset_codes: -200.0,
    gain_errors: [0.01, -0.01, 0.02, -0.02, 0.005, -0.005, 0.015, -0.015],
    gain_error_per_second: 0.000_05,
  }

  levels = [1_500_000.0, -600_000.0, 300_000.0, -150_000.0, 70_000.0, -30_000.0, 15_000.0, -8_000.0]
  var rig = Rig(levels.map(level => Wire { rate_hz: 5, signal: steady(level, _) }), flaws)

  // A round's drift is up to 1.5 codes, and over these 30 seconds it comes to more than 30.
  samples = rig.samples(1_200)
  for sample in samples { expect sample.is_good() and rig.error_codes(sample) <= 3.0 }
  expect samples.last_items(8).map(sample => sample.gain).sorted_by(gain => gain.factor) == Gain.all
}

test "each round reads each reference 8 times at every gain, however they're grouped" {
  var rig = one_volt_rig([each(Hertz(1), 4, 100, 1_000)])
  _ = rig.next()
  readings = rig.references_in(3_000_000_000)
  expect readings.size == 3 * 128
  for gain in Gain.all {
    for input in [Input.zero, :reference] {
      expect readings.count(entry => entry.gain == gain and entry.input == input) == 3 * 8
    }
  }
}

test "a correction is trusted for three rounds, and no longer" {
  var rig = Rig([Wire { rate_hz: 1_000, signal: steady(1_000_000.0, _) }], Flaws {}, Chip {}, 2)
  _ = rig.next()

  // Gain 1 was measured in the first 3 ms.
  stall_ms = each(1_490, 1_500)
  adc = StallingAdc { adc: rig.adc, stall_ns: stall_ms * 1_000_000 }
  sample = with Adc = take adc { rig.scanner.next() }
  expect sample.flags.is_uncalibrated == (stall_ms == 1_500)
}

test "a reference that breaks is flagged within a round, and isn't used" {
  var rig =
    Rig([Wire { rate_hz: 100, signal: steady(1_000_000.0, _) }], Flaws { offset_codes: 50.0 })
  expect rig.samples(50).all(sample => sample.is_good())

  rig.adc.flaws.reference_share = each(0.0, 0.9, 1.1, 2.0, -1.0)
  broken = rig.samples(200)
  expect broken.all(sample => sample.microvolts == 1_000_000)
  expect broken[100..].all(sample => sample.flags == Flags { is_uncalibrated: true })

  rig.adc.flaws.reference_share = 1.0
  expect rig.samples(150)[120..].all(sample => sample.is_good())
}

test "with no working reference, samples have the datasheet's scale and aren't good" {
  var rig =
    Rig([Wire { rate_hz: 100, signal: steady(1_000_000.0, _) }], Flaws { reference_share: 0.0 })
  expect rig.samples(20).all(sample => sample.microvolts == 1_000_000 and not sample.is_good())
}

test "a reference that's 8% low is believed, and one that's 9% low isn't" {
  (reference_share, microvolts, is_uncalibrated) =
    each((0.92, 1_086_953, false), (0.91, 1_000_000, true))
  var rig = one_volt_rig([10], 100)
  rig.adc.flaws.reference_share = reference_share
  for sample in rig.samples(50) {
    expect sample.microvolts == microvolts and sample.flags == Flags { is_uncalibrated }
  }
}

test "an offset doesn't hide a reference that's far from its level" {
  (offset_codes, reference_share) = each((-2_000.0, 1.16), (2_000.0, 0.84))
  flaws = Flaws { offset_codes, reference_share }
  var rig = Rig([Wire { rate_hz: 100, signal: steady(1_000_000.0, _) }], flaws)
  for sample in rig.samples(200) { expect sample.flags == Flags { is_uncalibrated: true } }
}

test "a fault at one gain flags the samples at that gain alone" {
  var flaws = Flaws {}
  broken = each(Gain.x1, :x8, :x128)
  flaws.gain_errors[Int(broken)] = -0.2
  wires =
    [1_500_000.0, -100_000.0, 1_234.0].map(level => Wire { rate_hz: 100, signal: steady(level, _) })
  var rig = Rig(wires, flaws)
  samples = rig.samples(450)

  // Only the lowest gain has no other to fall back on.
  expect samples.any(sample => sample.gain == broken) == (broken == :x1)
  for sample in samples {
    expect sample.flags == Flags { is_uncalibrated: sample.gain == broken }
  }
}

test "one glitch in the short or the reference doesn't show in any sample" {
  var rig = one_volt_rig([100], 100)

  // It's in the first calibration, or in the batch after that.
  var adc = GlitchingAdc { adc: rig.adc, readings_before: each(0..32), error: each(2_000, -2_000) }
  for _ in 0..250 {
    sample = with Adc = edit adc { rig.scanner.next() }
    expect sample.is_good() and sample.microvolts == 1_000_000
  }
}

test "a wild reading makes samples uncalibrated until a whole later batch is good" {
  var rig = one_volt_rig([100], 100)
  wild = 16 + each(0..16)
  var adc = GlitchingAdc { adc: rig.adc, readings_before: wild, error: 2_049 }
  samples = with Adc = edit adc { List.filled_by(250, _ => rig.scanner.next()) }
  for sample in samples {
    is_uncalibrated = adc.times_ns[wild] < sample.time_ns < adc.times_ns[47]
    expect sample.flags == Flags { is_uncalibrated } and sample.microvolts == 1_000_000
  }
}
