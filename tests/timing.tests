// A caller that keeps up gets each channel at its rate, and on time.

import random

import ../chip { Chip }
import ../plan { Hertz }
import ../scanner { Flags, Rig, Wire, max_error_codes }
import ../simulated { Flaws, steady }
import ./helpers/random_rigs {
  random_averaging_rig, random_humming_rig, random_rig, random_round_robin_rig, with_retakes,
}

test "each channel gets exactly its rate" {
  rates: List<Hertz> = [500, 97, 60, 7, 2.5]
  var rig = Rig(rates.map(rate_hz => Wire { rate_hz, signal: steady(0.0, _) }))
  samples = rig.samples(1_340)
  expect samples.map(sample => sample.time_ns).is_sorted()
  for channel, rate in rates {
    times = samples.filter(sample => sample.channel == channel).map(sample => sample.time_ns)
    in_two_seconds = 2 * rate.units / 1_000_000
    expect times[in_two_seconds] - times[0] >= 2_000_000_000 > times[in_two_seconds - 1] - times[0]
    for number, time in times {
      // Timestamps and the jitter are each rounded down to a nanosecond.
      behind = time - times[0] - number * 1_000_000_000_000_000 / rate.units
      expect 0 <= behind <= rig.scanner.scan.jitter_ns(channel) + 2
    }
  }
}

test "the slowest rate runs on the fastest and the slowest clock" {
  chip = Chip { clock_hz: each(1, 1_000_000_000) }
  var rig = Rig([Wire { rate_hz: 0.000001, signal: steady(5_000.0, _) }], Flaws {}, chip, 0.000001)
  samples = rig.samples(20)
  expect samples.all(sample => sample.flags == Flags {} and sample.microvolts == 5_000)
  expect samples[19].time_ns - samples[0].time_ns == 19 * 1_000_000_000_000_000
}

test "twelve channels whose frame needs 6 reference readings are scanned, evenly" {
  wires = List.filled(12, Wire { rate_hz: 25, signal: steady(4_000.0, _) })
  var rig = Rig(wires, chip: Chip { conversion_ns: 2_000_000 })
  expect 12.all_below(channel => rig.scanner.scan.jitter_ns(channel) == 0)
  for sample in rig.samples(3_000) {
    expect sample.flags == Flags {} and sample.microvolts == 4_000
  }

  rig.pause(10.0)
  expect rig.samples(3_000).all(sample => sample.is_good())
}

// A batch can take three turns, which come to 3.3 rounds if a frame is skipped between them.
test "a round robin with 14 readings at gain 1 alone stays on time" {
  wire = Wire { rate_hz: 12.2, ohms: 176_000_000, signal: steady(70_000.0, _) }
  var rig = Rig([wire], Flaws {}, Chip { conversion_ns: 1_000_000, max_gain: :x1 }, 10)
  expect rig.scanner.scan.rows[1].conversions == 14
  expect rig.samples(500).all(sample => sample.flags == Flags {})
}

test "any table that's accepted runs on time and reads true" (seed: u32) {
  var rng = random.new(seed), rig = random_rig(edit rng)
  for sample in rig.samples(300) {
    expect sample.flags == Flags { is_clipped: sample.flags.is_clipped }
    if sample.is_good() { expect rig.error_codes(sample) <= max_error_codes }
  }
}

test "any round robin is on time and calibrated while its caller keeps up" (seed: u32) {
  set_time_limit(120s)
  var rng = random.new(seed), rig = random_round_robin_rig(edit rng)
  for sample in rig.samples(300) {
    expect sample.flags == Flags { is_clipped: sample.flags.is_clipped }
  }
}

test "a caller that keeps up is never late, whatever its channels ask for" (seed: u32) {
  set_time_limit(120s)
  var rng = random.new(seed)
  first = if rng.chance(0.5) {
    random_humming_rig(edit rng)
  } else {
    random_averaging_rig(edit rng)
  }

  var rig = with_retakes(first, edit rng)
  for sample in rig.samples(40) {
    Flags { is_clipped, is_retaken, .. } = sample.flags
    expect sample.flags == Flags { is_clipped, is_retaken }
  }
}
