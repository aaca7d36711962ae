// What a caller that pauses loses, and how the scan gets back in step.

import random

import ../calibration { readings_per_gain }
import ../chip { BusError, Chip }
import ../plan { Hertz, ScanTable }
import ../scanner { Flags, Rig, Wire, count_readings }
import ../simulated { Flaws, steady }
import ./helpers/random_rigs {
  log_between, random_averaging_rig, random_calibration_rig, random_rig, random_round_robin_rig,
}
import ./helpers/sensors { one_volt_rig, ten_by_ten }

// README.md gives this, and the estimates that the last two tests make from it.
fn idle_share(scan: ScanTable) -> F64 {
  1.0 - scan.rows.sum(row => F64(row.slot.length) * F64(row.rate.samples) / F64(row.rate.ticks))
}

test "a short stall makes one sample late, and it has its true time" {
  var rig = one_volt_rig([1_000])
  first = rig.next()
  rig.adc.wait(1_300_000)
  late = rig.next()
  expect late.number == 1 and late.flags == Flags { is_late: true } and late.is_good()
  expect late.time_ns - first.time_ns > 1_300_000

  next = rig.next()
  expect next.number == 2 and next.flags == Flags {} and next.time_ns - first.time_ns == 2_000_000
}

test "a long stall drops the missed samples, and the scan goes on in step" {
  var rig = one_volt_rig([1_000])
  first = rig.next()
  rig.adc.wait(10_300_000)
  late = rig.next()
  expect late.number == 10 and late.flags == Flags { is_late: true, follows_gap: true }

  next = rig.next()
  expect next.number == 11 and next.flags == Flags {} and next.time_ns - first.time_ns == 11_000_000
}

test "a caller that's always behind still hears from every channel" {
  var rig = one_volt_rig([1_000, 100, 10]), counts = [0; 3]
  for _ in 0..60 {
    counts[rig.next().channel] += 1
    rig.adc.wait(250_000_000)
  }

  expect counts.all(count => count >= 19)
}

test "a caller that's always behind still hears from every channel that averages" {
  var rig = Rig([
    ten_by_ten(),
    Wire { ..ten_by_ten(), averaging: 256 },
    Wire { ..ten_by_ten(), rate_hz: 1_000, averaging: 1 },
  ])
  var counts = [0; 3]
  busy_ms = each(250, 10_000)
  for _ in 0..60 {
    sample = rig.next()
    expect sample.is_good() and sample.microvolts == 4_000
    counts[sample.channel] += 1
    rig.adc.wait(busy_ms * 1_000_000)
  }

  expect counts.all(count => count >= 15)
}

test "after a day's stall, the references are read again before the first sample" {
  var rig = one_volt_rig([100])
  _ = rig.samples(each(1, 5, 11))
  rig.adc.wait(86_400_000_000_000)
  rig.adc.flaws.offset_uv = 500.0

  expect rig.samples(150).all(sample => sample.is_good() and sample.microvolts == 1_000_000)
}

test "a caller that's busy after each sample still gets good ones" {
  var rig = one_volt_rig([1_000], 100)
  busy_ms = each(20, 100, 10_000)
  for _ in 0..1_500 {
    sample = rig.next()
    expect sample.is_good() and sample.microvolts == 1_000_000
    rig.adc.wait(busy_ms * 1_000_000)
  }
}

test "the first sample after a pause comes quickly, and is good unless the reference broke" {
  var rig = one_volt_rig([1_000], 100)
  _ = rig.samples(100)
  rig.adc.wait(each(5, 3_600) * 1_000_000_000)
  is_broken = each(false, true)
  if is_broken { rig.adc.flaws.reference_share = 0.5 }

  called_at = rig.adc.now
  first = rig.next()
  expect rig.nanoseconds(rig.adc.now - called_at) < 10_000_000 and first.flags.follows_gap
  for sample in [first] + rig.samples(2_000) {
    expect sample.is_good() != is_broken and sample.flags.is_uncalibrated == is_broken
    expect sample.microvolts == 1_000_000
  }
}

test "the references' missed turns are made up" {
  var rig = one_volt_rig([each(Hertz(1), 4, 100, 1_000)])
  _ = rig.next()
  rig.pause(1.0)
  expect rig.references_in(2_000_000_000).size == 3 * 128
}

test "one call makes up two rounds, and the rest are dropped, even if the references are broken" {
  var rig = one_volt_rig([1_000])
  _ = rig.next()
  rig.pause(10.0)
  rig.adc.flaws.reference_share = each(1.0, 0.0)
  expect count_readings(rig.next_with_log().1) == 2 * 128
  expect rig.references_in(500_000_000).size == 64
}

// Here a gain can go 2.3 rounds between batches, and the channel takes another 0.76 to settle.
test "a correction doesn't expire while a late sample settles" {
  wire = Wire { rate_hz: 13, ohms: 166_000_000, signal: steady(70_000.0, _) }
  var rig = Rig([wire], Flaws {}, Chip { max_gain: :x16 }, 10)
  expect rig.scanner.scan.rows[1].conversions == 64

  for _ in 0..150 {
    var paused = copy rig
    paused.pause(0.74)
    expect paused.samples(2).all(sample => sample.is_good())
    expect rig.next().flags == Flags {}
  }
}

// Two rounds hold two whole turns, which are 22 readings, and a gain can need 31 after a pause.
test "a round robin with 11 readings at gain 1 alone is calibrated after a pause" {
  wire = Wire { rate_hz: 15, ohms: 143_000_000, signal: steady(70_000.0, _) }
  var rig = Rig([wire], Flaws {}, Chip { conversion_ns: 1_000_000, max_gain: :x1 }, 10)
  expect rig.scanner.scan.rows[1].conversions == 11

  _ = rig.samples(each(1..20))
  rig.pause(10.0)
  expect rig.samples(5).all(sample => sample.is_good())
}

test "however a caller falls behind, its samples are calibrated, at a bounded cost" (seed: u32) {
  var rng = random.new(seed), rig = random_calibration_rig(edit rng)
  round = readings_per_gain * (Int(rig.scanner.scan.chip.max_gain) + 1)
  _ = rig.next()

  pause_chance = [0.1, 0.5, 1.0][rng.below(3)]
  for _ in 0..30 {
    if rng.chance(pause_chance) { rig.pause([0.3, 3.0, 3.0, 1e4][rng.below(4)] * rng.float()) }

    called_at_ns = rig.now_ns()
    (sample, log) = rig.next_with_log()
    expect not sample.flags.is_uncalibrated

    // A call that has to wait for its sample makes the table's own readings as well.
    if rig.place_ns(sample.channel, sample.number) <= called_at_ns {
      expect count_readings(log) <= 2 * round
    }
  }
}

test "however a caller falls behind a round robin, its samples are calibrated" (seed: u32) {
  set_time_limit(120s)
  var rng = random.new(seed), rig = random_round_robin_rig(edit rng)
  for _ in 0..60 {
    if rng.chance(0.5) { rig.pause([0.3, 3.0, 10.0][rng.below(3)] * rng.float()) }
    if rng.chance(0.2) { rig.adc.fail_after(rng.below(60)) }
    sample = rig.next() catch BusError {} { continue }
    expect not sample.flags.is_uncalibrated
  }
}

test "however a caller falls behind, its averages are calibrated" (seed: u32) {
  var rng = random.new(seed), rig = random_averaging_rig(edit rng)
  for _ in 0..20 {
    expect not rig.next().flags.is_uncalibrated
    if rng.chance(0.5) { rig.pause([0.3, 3.0, 1e4][rng.below(3)] * rng.float()) }
  }
}

test "after a pause, the scan gets back in step" (seed: u32) {
  var rng = random.new(seed), rig = one_volt_rig([1_000, 100, 7])
  _ = rig.samples(rng.between(1, 50))
  rig.pause(4.0 * rng.float())
  _ = rig.samples(10)
  expect rig.samples(50).all(sample => sample.flags == Flags {})
}

test "a short pause is made up from the table's idle time, and a full table has none" {
  chip = Chip { clock_hz: 2_000, hold_picofarads: 0, max_gain: :x1 }
  wires = [Hertz(500), 250].map(rate_hz => Wire { rate_hz, ohms: 0, signal: steady(4_000.0, _) })
  (calibration_hz, idle) = each((Hertz(15), 0.01), (15.624, 0.000_016), (15.625, 0.0))
  var rig = Rig(wires, Flaws {}, chip, calibration_hz)
  expect (idle_share(rig.scanner.scan) - idle).abs() < 1e-9

  _ = rig.samples(100)
  rig.adc.wait(1_000_000)
  resumed_ns = rig.now_ns()
  for at, sample in rig.samples(10_000) {
    expect sample.is_good() and not sample.flags.follows_gap
    if sample.flags.is_late {
      expect F64(sample.time_ns - resumed_ns) * idle <= 1e6 and (calibration_hz != 15 or at < 100)
    }
  }
}

test "after any pause, a scan is back in step as soon as its idle time allows" (seed: u32) {
  set_time_limit(120s)
  var rng = random.new(seed)
  var rig = match rng.below(3) {
    0 => random_rig(edit rng)
    1 => random_calibration_rig(edit rng)
    else => random_round_robin_rig(edit rng)
  }

  _ = rig.samples(rng.between(1, 50))
  paused_at = rig.adc.now
  rig.pause(log_between(edit rng, 1e-4, 10.0))

  scan = rig.scanner.scan
  references = scan.rows[scan.channels.size]
  readings = 2 * readings_per_gain * (Int(references.max_gain) + 1)
  slots = scan.rows.sum(row => row.slot.length)
  owed =
    min(rig.adc.now - paused_at, slots + readings * references.slot.length / references.conversions)
  until = F64(rig.adc.now) + F64(owed + 2 * slots) / idle_share(scan)

  var on_time = 0
  while on_time < 50 {
    is_late = rig.next().flags.is_late
    expect not is_late or F64(rig.adc.now) <= until
    on_time = if is_late { 0 } else { on_time + 1 }
  }
}
