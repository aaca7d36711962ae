// When a channel's gain rises and falls, and which gain it settles on.

import random

import ../chip { Gain }
import ../plan { Hertz }
import ../ranging
import ../scanner { Flags, Rig, Wire }
import ../simulated { Flaws, sine, steady }
import ./helpers/random_rigs { random_steady_hum_rig }
import ./helpers/sensors { Hum, hum, ten_by_ten }

test "steady sensors read true, each at the gain that suits it" {
  var rig = Rig([
    Wire { rate_hz: 1_000, signal: steady(1_500_000.0, _) },
    Wire { rate_hz: 1_000, signal: steady(-100_000.0, _) },
    Wire { rate_hz: 1_000, signal: steady(1_234.0, _) },
  ])

  latest = rig.samples(60).last_items(3).sorted_by(sample => sample.channel)
  expect latest.map(s => (s.microvolts, s.gain))
    == [(1_500_000, Gain.x1), (-100_000, :x8), (1_234, :x128)]
  expect latest.all(sample => sample.flags == Flags {})
}

test "a wave is followed through its gains, and never clips" {
  signal = sine(each(1_900_000.0, 40_000.0), each(1.0, 5.0, 17.0, 130.0), _)
  var rig = Rig([Wire { rate_hz: 1_000, signal }])
  for sample in rig.samples(1_000) { expect sample.is_good() and rig.error_codes(sample) <= 1.0 }
}

test "a wave that's slower than the wait clips, unless it has a ceiling or retakes" {
  signal = hum(Hum { level_uv: 14_000.0, peak_uv: 20_000.0, hertz: 25.0 }, _)
  wire = Wire { rate_hz: 1_000, ohms: 100, signal }
  var plain = Rig([wire]), capped = Rig([Wire { ..wire, max_gain: :x32 }])
  expect plain.samples(10_000).any(sample => sample.flags.is_clipped)
  expect capped.samples(10_000).all(sample => sample.is_good())

  var retaking = Rig([Wire { ..wire, wants_retakes: true }])
  samples = retaking.samples(10_000)
  expect samples.all(sample => sample.is_good()) and samples.any(sample => sample.flags.is_retaken)
}

test "the gain rises after a whole sample's conversions, or 16 if that's more" {
  (averaging, wait) = each((256, 256), (32, 32), (17, 17), (16, 16), (4, 16), (1, 16))
  var rig = Rig([Wire { ..ten_by_ten(), averaging }])
  expect rig.next_gains(wait + 1) == List.filled(wait, Gain.x1) + [Gain.x128]
}

test "the gain can change within a sample, which then has the lowest" {
  var rig = Rig([ten_by_ten()]), twin = copy rig
  expect twin.next_gains(20)[10..] == List.filled(6, Gain.x1) + List.filled(4, Gain.x128)

  samples = rig.samples(3)
  expect samples.map(sample => sample.gain) == [Gain.x1, :x1, :x128]
  expect samples.all(sample => sample.flags == Flags {} and sample.microvolts == 4_000)
}

test "a small signal with steady hum gives good samples, at one gain" {
  (rate_hz, level_uv) = each((Hertz(0.2), 12_000), (10, 10_000))
  wire = Wire {
    rate_hz,
    ohms: 100,
    signal: hum(Hum { level_uv: F64(level_uv), peak_uv: 20_000.0, hertz: 50.0 }, _),
    averaging: 256,
    mains_hz: 50,
    wants_retakes: each(false, true),
  }

  var rig = Rig([wire])
  for number, sample in rig.samples(100) {
    expect sample.flags == Flags {} and sample.microvolts == level_uv
    expect sample.gain == if number == 0 { Gain.x1 } else { Gain.x32 }
  }
}

test "a steady level with steady hum never clips while the caller keeps up" (seed: u32) {
  set_time_limit(120s)
  var rng = random.new(seed)
  for _ in 0..10 {
    var rig = random_steady_hum_rig(edit rng)

    // That's time for the gain to rise twice, and then to meet every phase of the hum.
    for sample in rig.samples(3 * 16.ceil_div(rig.scanner.scan.channels[0].averaging)) {
      expect sample.flags == Flags {}
    }
  }
}

test "an offset that cancels the signal doesn't send the gain hunting" {
  var rig =
    Rig([Wire { rate_hz: 100, signal: steady(-100_000.0, _) }], Flaws { offset_codes: 1_600.0 })
  expect rig.samples(100).all(sample => sample.is_good())
}

test "a small signal stays good on a chip whose offset is too much for the highest gain" {
  flaws = Flaws { offset_uv: each(1_100.0, -5_000.0, 20_000.0) }
  var rig = Rig([Wire { rate_hz: 100, signal: steady(2_000.0, _) }], flaws)
  for sample in rig.samples(200) { expect sample.is_good() and rig.error_codes(sample) <= 3.0 }
}

test "the highest gain is lost at an offset of 1 mV" {
  (offset_uv, gain) = each((990.0, Gain.x128), (1_010.0, Gain.x64))
  var rig = Rig([Wire { rate_hz: 100, ohms: 100, signal: steady(4_000.0, _) }], Flaws { offset_uv })
  for sample in rig.samples(300)[16..] {
    expect sample.is_good() and sample.microvolts == 4_000 and sample.gain == gain
  }
}

test "a gain that couldn't be calibrated is tried again after just as long" {
  (averaging, wait) = each((256, 256), (32, 32), (4, 16))
  var flaws = Flaws {}
  flaws.gain_errors[7] = -0.2

  // The fault clears after the first wait, and the references show that during the second.
  rate_hz = Hertz(if averaging == 4 { 4 } else { 1 })
  var rig = Rig([Wire { ..ten_by_ten(), rate_hz, averaging }], flaws, calibration_hz: 4)
  expect rig.next_gains(wait) == List.filled(wait, Gain.x1)
  rig.adc.flaws = Flaws {}
  expect rig.next_gains(wait + 1) == List.filled(wait, Gain.x64) + [Gain.x128]
}

test "each signal is read at the highest gain that suits it and works" (seed: u32) {
  var rng = random.new(seed)

  // Each of these signals suits one gain, and all those below it.
  wires = Gain.all.map(gain => Wire { rate_hz: 50, signal: steady(1e6 / F64(gain.factor), _) })
  var rig = Rig(wires, calibration_hz: 10)

  // Faults come and go, at any gain but the lowest.
  for _ in 0..3 {
    works = Gain.all.map(gain => gain == :x1 or rng.chance(0.5))
    for at, is_working in works {
      rig.adc.flaws.gain_errors[at] = if is_working { 0.0 } else { [-0.2, 0.2][rng.below(2)] }
    }

    // This is time for a round of the references, and then for the gains to rise.
    _ = rig.samples(8 * (10 + ranging.shortest_wait))
    for sample in rig.samples(8 * 20) {
      expect sample.is_good() and rig.error_codes(sample) <= 3.0
      expect Int(sample.gain) == works[..=sample.channel].find_last_where(it_works => it_works)
    }
  }
}
