// A conversion that clips is made again at gain 1, if its channel asks for that.

import random

import ../chip { BusError, Chip, Gain, Input }
import ../ranging
import ../scanner {
  Entry, Flags, Rig, Wire, count_readings, in_seconds, max_error_codes, pin_gains,
}
import ../simulated { Flaws, steady }
import ./helpers/random_rigs { random_calibration_rig, random_rig, with_retakes }
import ./helpers/sensors { Pulses, pulses, quiet_wire, step, ten_by_ten }

// Returns a rig whose first wire has a pulse at its conversions 40, 80 and so on.
fn pulsed_rig(wires: [Wire], loud_uv: F64 = 1e6, width: F64 = 0.000_5) -> Rig {
  var rig = Rig(wires)
  first = in_seconds(rig.place_ns(0, 40))
  rig.adc.sensors[0].signal = pulses(Pulses { loud_uv, first, width, period: 0.04 }, _)
  rig
}

// Returns a rig whose signal steps to this level just before sample 40, which is the next.
fn stepped_rig(level_uv: F64, chip: Chip = Chip {}) -> Rig {
  var rig = Rig([quiet_wire()], Flaws {}, chip)
  rig.adc.sensors[0].signal = step(4_000.0, level_uv, in_seconds(rig.place_ns(0, 40)) - 0.000_1, _)
  _ = rig.samples(40)
  rig
}

// Has the bus fail in the next call's retake, at its selection or its conversion.
fn Rig.fail_in_retake(edit self, fails_to_convert: Bool) {
  var trial = copy self
  log = trial.next_with_log().1
  first_try = log.find_where(entry => @calls_for_retake(entry)) else panic("a conversion clips")
  @adc.fail_after(2 * (first_try + 1) + Int(fails_to_convert))
  expect @next() fails BusError {}
  expect @adc.input == :pin(0) and @adc.gain == :x1
}

// Says that a conversion should be retaken, going by its code alone.
fn Rig.calls_for_retake(self, entry: Entry) -> Bool {
  :pin(pin) = entry.input else return false
  top = (1 << (@scanner.scan.chip.bits - 1)) - 1
  @scanner.scan.channels[pin].wants_retakes
    and entry.gain != :x1
    and (entry.code == top or entry.code == -top - 1)
}

test "each pulse on a quiet line is retaken at gain 1, and is a good reading" {
  level_uv = each(1_000_000, -1_000_000)
  var rig = pulsed_rig([quiet_wire()], F64(level_uv))
  for number in 0..=3_000 {
    (sample, log) = rig.next_with_log()
    expect sample.number == number and sample.is_good()
    if number == 0 or number % 40 != 0 {
      expect sample.microvolts == 4_000 and sample.flags == Flags {}
      continue
    }

    expect sample.microvolts == level_uv and sample.flags == Flags { is_retaken: true }
    expect sample.gain == :x1 and pin_gains(log) == [Gain.x128, :x1]
    times_ns = log.last_items(2).map(entry => rig.nanoseconds(entry.taken_at))
    expect times_ns[0] == rig.place_ns(sample.channel, sample.number)
      and times_ns[1] == sample.time_ns
    expect 6_000 <= times_ns[1] - times_ns[0] <= 25_000
  }
}

test "each pulse clips if the channel doesn't ask for retakes" {
  var rig = pulsed_rig([Wire { ..quiet_wire(), wants_retakes: false }])
  flagged = rig.samples(3_001).filter(sample => sample.flags != Flags {})
  expect flagged.map(s => (s.number, s.microvolts, s.gain, s.flags))
    == List.filled_by(75, at => (40 * (at + 1), 16_000, Gain.x128, Flags { is_clipped: true }))
}

test "a retake counts toward the next gain like any conversion at gain 1" {
  var rig = pulsed_rig([quiet_wire()])
  expect rig.samples(80)[16..].map(sample => sample.gain)
    == List.filled(24, Gain.x128) + List.filled(32, Gain.x1) + List.filled(8, Gain.x128)
}

test "a retake that clips isn't good, and nothing is retaken at gain 1" {
  var rig = stepped_rig(2_500_000.0)
  for number in 40..=42 {
    (sample, log) = rig.next_with_log()
    expect (sample.number, sample.microvolts, sample.gain) == (number, 2_047_938, Gain.x1)
    expect sample.flags == Flags { is_clipped: true, is_retaken: number == 40 }
    expect not sample.is_good() and pin_gains(log).size == if number == 40 { 2 } else { 1 }
  }
}

test "a spike that's gone by the retake doesn't show" {
  var rig = pulsed_rig([quiet_wire()], 1e6, 0.000_002)
  sample = rig.samples(41)[40]
  expect (sample.microvolts, sample.gain) == (4_000, Gain.x1)
  expect sample.flags == Flags { is_retaken: true }
}

test "a code that's short of the end of the range isn't retaken" {
  var rig = stepped_rig(15_000.0)
  expect rig.samples(2).map(s => (s.number, s.microvolts, s.gain, s.flags))
    == [(40, 15_000, Gain.x128, Flags {}), (41, 15_000, :x64, Flags {})]
}

test "nothing is retaken only for being near the pin's clamp" {
  var rig = stepped_rig(1e6, Chip { clamp_uv: 12_000 })
  (sample, log) = rig.next_with_log()
  expect sample.flags == Flags { is_clipped: true } and pin_gains(log) == [Gain.x128]
}

test "a retake is uncalibrated if gain 1 is, whatever the first try was" {
  var rig = pulsed_rig([quiet_wire()])
  rig.adc.flaws.gain_errors[0] = -0.2
  expect rig.samples(41)[39..].map(sample => sample.flags)
    == [Flags {}, Flags { is_uncalibrated: true, is_retaken: true }]
}

test "a retake doesn't make the channel in the next slot late" {
  var rig = pulsed_rig([quiet_wire(), Wire { ..quiet_wire(), wants_retakes: false }])
  rows = rig.scanner.scan.rows
  expect rows[1].slot.start == rows[0].slot.start + rows[0].slot.length
  expect rig.samples(200).filter(s => s.flags != Flags {}).map(s => (s.channel, s.number, s.flags))
    == [(0, 40, Flags { is_retaken: true }), (0, 80, Flags { is_retaken: true })]
}

test "a retake alone doesn't make a sample late, even if its channel names the mains" {
  var rig = Rig([Wire { ..ten_by_ten(), averaging: 32, mains_hz: 50, wants_retakes: true }])
  _ = rig.samples(10)
  step_ns = (rig.place_ns(0, 10 * 32 + 15) + rig.place_ns(0, 10 * 32 + 16)) / 2
  rig.adc.sensors[0].signal = step(4_000.0, 1e6, in_seconds(step_ns), _)

  // A caller that pauses has the sample's first conversion made 1 ms after its place.
  is_late = each(false, true)
  if is_late { rig.hold_up(0, 10 * 32, 1_000_000) }

  expect rig.samples(2).map(s => (s.number, s.microvolts, s.gain, s.conversions, s.flags)) == [
    (10, 502_000, Gain.x1, 32, Flags { is_retaken: true, is_late }),
    (11, 1_000_000, Gain.x1, 32, Flags {}),
  ]
}

test "a late first try is retaken at once, even if another turn has begun, and stays late" {
  // Some of these first tries run into the references' turn, and the last into the channel's next.
  var rig = Rig([quiet_wire()])
  number = each(32..48)
  _ = rig.samples(number)
  rig.adc.sensors[0].signal = steady(1e6, _)
  delay_ns = each(-14_000, 0, 10_000, 975_000)
  rig.adc.wait(rig.place_ns(0, number) + delay_ns - rig.now_ns())

  // If a reference is owed a reading first, the last is dropped before it's tried at all.
  (sample, log) = rig.next_with_log()
  follows_gap = delay_ns == 975_000 and not log[0].is_pin()
  expect sample.number == number + Int(follows_gap)
  expect sample.flags == Flags { is_late: true, is_retaken: true, follows_gap }
  expect pin_gains(log.last_items(2)) == [Gain.x128, :x1]
}

// Here a gain can go 2.3 rounds between batches, and the two tries take another 0.75 to settle.
test "gain 1's correction doesn't expire while a late sample and its retake settle" {
  wire = Wire { rate_hz: 13, ohms: 90_000_000, signal: steady(70_000.0, _), wants_retakes: true }
  var rig = Rig([wire], Flaws {}, Chip { max_gain: :x16 }, 10)
  expect rig.scanner.scan.rows[1].conversions == 64

  _ = rig.samples(ranging.shortest_wait)
  for _ in 0..150 {
    var paused = copy rig
    paused.pause(1.09)
    paused.adc.sensors[0].signal = steady(1e6, _)
    samples = paused.samples(2)
    expect samples[0].flags.is_retaken and samples.all(sample => sample.is_good())
    expect rig.next().flags == Flags {}
  }
}

test "after a bus error in a retake, the next call makes it" {
  var rig = pulsed_rig([quiet_wire()])
  _ = rig.samples(40)

  // The first try takes two calls. A conversion that fails uses up the retake's place.
  fails_to_convert = each(false, true)
  rig.adc.fail_after(2 + Int(fails_to_convert))
  expect rig.next() fails BusError {}
  expect rig.adc.input == :pin(0) and rig.adc.gain == :x1

  (sample, log) = rig.next_with_log()
  expect (sample.number, sample.microvolts, sample.gain) == (40, 1_000_000, Gain.x1)
  expect sample.flags == Flags { is_retaken: true, is_late: fails_to_convert } and log.size == 1

  next = rig.next()
  expect next.number == 41
    and next.flags == Flags {}
    and next.time_ns == rig.place_ns(next.channel, next.number)
}

test "a retake that was held up comes before the references, until its sample is dropped" {
  var rig = Rig([quiet_wire()])
  number = each(32..48)
  _ = rig.samples(number)
  rig.adc.sensors[0].signal = steady(1e6, _)
  rig.fail_in_retake(each(false, true))

  // The caller comes back on the last tick before the next turn, or on the first of that turn.
  is_dropped = each(false, true)
  ticks = rig.scanner.origin + (number + 1) * 72_000 - Int(not is_dropped) - rig.adc.now
  rig.adc.wait(rig.nanoseconds(ticks))

  (sample, log) = rig.next_with_log()
  expect (sample.microvolts, sample.gain) == (1_000_000, Gain.x1) and pin_gains(log).size == 1
  expect sample.number == number + Int(is_dropped) and sample.flags.follows_gap == is_dropped
  expect sample.flags.is_retaken != is_dropped and (is_dropped or log.size == 1)
  expect not rig.next().flags.is_retaken
}

test "an average whose retake is dropped is partial, and isn't flagged as retaken" {
  var rig = Rig([Wire { ..ten_by_ten(), wants_retakes: true }])
  step_ns = (rig.place_ns(0, 53) + rig.place_ns(0, 54)) / 2
  rig.adc.sensors[0].signal = step(4_000.0, 1e6, in_seconds(step_ns), _)
  _ = rig.samples(5)
  rig.fail_in_retake(false)
  rig.adc.wait(15_000_000)

  expect rig.samples(2).map(s => (s.number, s.microvolts, s.gain, s.conversions, s.flags)) == [
    (5, 557_333, Gain.x1, 9, Flags { is_late: true, is_partial: true }),
    (6, 1_000_000, Gain.x1, 10, Flags {}),
  ]
}

test "a retake that was held up for many rounds is still flagged, and calibrated" {
  var rig = Rig([Wire { ..quiet_wire(), rate_hz: 1 }], calibration_hz: 10)
  _ = rig.samples(ranging.shortest_wait)
  rig.adc.sensors[0].signal = steady(1e6, _)
  rig.fail_in_retake(each(false, true))
  rig.pause(each(2.0, 2.9, 3.0, 9.0))

  (sample, log) = rig.next_with_log()
  expect (sample.number, sample.microvolts, sample.gain) == (16, 1_000_000, Gain.x1)
  expect sample.flags == Flags { is_retaken: true, is_late: true }
    and count_readings(log) <= 2 * 128
  expect rig.next().flags == Flags {}
}

test "any table with retakes runs on time, and retakes just what clipped, at once" (seed: u32) {
  set_time_limit(120s)
  var rng = random.new(seed), rig = with_retakes(random_rig(edit rng), edit rng)
  for _ in 0..400 {
    (sample, log) = rig.next_with_log()
    first = log.find_where(Entry.is_pin) else panic("a pin was converted")
    is_retaken = rig.calls_for_retake(log[first])
    expect log[first..].map(entry => entry.input)
      == List.filled(1 + Int(is_retaken), Input.pin(u8(sample.channel)))

    last = log[log.size - 1]
    expect sample.gain == last.gain and (not is_retaken or last.gain == :x1)
    expect sample.time_ns == rig.nanoseconds(last.taken_at)
    expect sample.flags == Flags { is_clipped: sample.flags.is_clipped, is_retaken }
    if sample.is_good() { expect rig.error_codes(sample) <= max_error_codes }
  }
}

test "whatever the pauses and bus errors, retakes are flagged, single and calibrated" (seed: u32) {
  set_time_limit(120s)
  var rng = random.new(seed), rig = with_retakes(random_calibration_rig(edit rng), edit rng)
  var log = List<Entry>(), numbers = List.filled(rig.adc.sensors.size, -1)
  for _ in 0..300 {
    // A first try takes two calls, so these errors are often in a retake.
    if rng.chance(0.5) { rig.adc.fail_after(rng.between(2, 3)) }
    returned = some(rig.next()) catch BusError {} { none }
    log.extend(rig.logger.log)
    is_retaking = log.last() is some(entry) and rig.calls_for_retake(entry)
    if rng.chance(if is_retaking { 0.7 } else { 0.05 }) {
      rig.pause([0.01, 0.3, 4.0][rng.below(3)] * rng.float())
    }

    sample = returned else continue

    // These are all the pins that have been converted since the last sample.
    made = replace(edit log, []).filter(Entry.is_pin)
    has_clipped = rig.calls_for_retake(made[0])
    expect made.size == 1 + Int(has_clipped)
    expect made.all(entry => entry.input == :pin(u8(sample.channel)))
    expect sample.time_ns == rig.nanoseconds(made[made.size - 1].taken_at)
    if has_clipped { expect sample.gain == :x1 }

    // Only a first try that was dropped goes without the flag.
    first_ns = rig.nanoseconds(made[0].taken_at)
    earlier = replace(edit numbers[sample.channel], sample.number)
    if not has_clipped { expect not sample.flags.is_retaken }
    if has_clipped and not sample.flags.is_retaken { expect sample.flags.follows_gap }
    if sample.flags.is_retaken {
      expect first_ns >= rig.place_ns(sample.channel, sample.number)
    }

    expect sample.number > earlier and sample.flags.follows_gap == (sample.number > earlier + 1)

    expect not sample.flags.is_uncalibrated
    if sample.is_good() { expect rig.error_codes(sample) <= max_error_codes }
  }
}
