// A scan carries on after a bus error. Those in a retake are in retakes.tests.

import random

import ../chip { BusError }
import ../scanner { Rig, Sample, Wire, max_error_codes }
import ../simulated { steady }
import ./helpers/random_rigs { log_between, random_rig }
import ./helpers/sensors { one_volt_rig, ten_by_ten }

test "a bus error at any call loses nothing but time" {
  var rig = Rig([
    Wire { rate_hz: 100, signal: steady(1_000_000.0, _) },
    Wire { rate_hz: 100, signal: steady(1_000.0, _) },
  ])

  // This reaches the first calibration, the channels and the references' turns.
  calls_between_errors = each(2..9)
  var samples = List<Sample>()
  while samples.size < 100 {
    rig.adc.fail_after(calls_between_errors)
    loop {
      samples.push(rig.next() catch BusError {} { break })
    }
  }

  expect samples.all(s => s.is_good() and s.microvolts == [1_000_000, 1_000][s.channel])
  expect samples.all(sample => not sample.flags.follows_gap)
}

test "a bus error in the middle of a sample loses none of its conversions" {
  var rig = Rig([ten_by_ten()])
  _ = rig.samples(3)
  rig.adc.fail_after(each(0..20))
  expect rig.next() fails BusError {}
  sample = rig.next()
  expect sample.number == 3 and sample.conversions == 10 and not sample.flags.is_partial
  expect sample.is_good() and sample.microvolts == 4_000
}

test "a pause after a bus error doesn't leave a sample uncalibrated" {
  var rig = one_volt_rig([100])

  // The error is in the first calibration, or while the references catch up.
  if each(false, true) {
    _ = rig.next()
    rig.pause(5.0)
  }

  rig.adc.fail_after(each(1, 9, 40, 255))
  expect rig.next() fails BusError {}
  rig.pause(each(2.9, 60.0))
  expect rig.samples(120).all(sample => sample.is_good())
}

test "whatever the stalls and bus errors, the flags tell the truth" (seed: u32) {
  var rng = random.new(seed), rig = random_rig(edit rng)
  scan = rig.scanner.scan
  var numbers = List.filled(scan.channels.size, -1), last_time = -1
  for _ in 0..200 {
    if rng.chance(0.1) {
      rig.adc.wait(log_between(edit rng, 1e2, 1e9).to_int_clamped(0, 1 << 40))
    }

    if rng.chance(0.1) { rig.adc.fail_after(rng.below(6)) }
    sample = rig.next() catch BusError {} { continue }

    expect sample.time_ns > replace(edit last_time, sample.time_ns)
    earlier = replace(edit numbers[sample.channel], sample.number)
    expect sample.number > earlier and sample.flags.follows_gap == (sample.number > earlier + 1)
    expect sample.flags.is_late == (sample.time_ns > rig.place_ns(sample.channel, sample.number))
    expect sample.time_ns >= rig.place_ns(sample.channel, sample.number)
    if sample.is_good() { expect rig.error_codes(sample) <= max_error_codes }
  }
}
