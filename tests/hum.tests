// Mains hum cancels, and how much is left when it doesn't.

import random

import ../chip { BusError, Chip }
import ../plan { Hertz }
import ../scanner { Entry, Flags, Rig, Sample, Wire, in_seconds }
import ../simulated { sine, steady }
import ./helpers/random_rigs { log_between, random_humming_rig }
import ./helpers/sensors { Hum, hum, humming_wire, quiet_wire }

// Checks the first samples of a humming wire. Sample 0 is at gain 1, whose codes are too coarse.
fn expect_no_hum(samples: [Sample]) {
  expect samples.size >= 10
  for number, sample in samples {
    expect sample.flags == Flags {} and sample.conversions == 16
    expect sample.time_ns == samples[0].time_ns + number * 100_000_000
    expect number == 0 or (sample.microvolts - 4_000).abs() <= 1
  }
}

test "hum cancels at the mains frequency, and at twice and three times it" {
  var rig = Rig([humming_wire(each(50, 60))])
  expect_no_hum(rig.samples(30))
}

test "a lone channel is refused as adding up exactly when its hum would show" {
  (mains_hz, rate_hz) = each((50, Hertz(50)), (50, 12.5), (50, 10), (60, 20), (60, 10), (60, 5))
  wire = Wire {
    ..humming_wire(mains_hz),
    rate_hz,
    averaging: each(1, 2, 3, 4, 5, 6, 8, 9, 10, 12, 15, 16, 18, 24),
  }

  adds_up = (Rig([wire]).scanner.scan.rows.is_empty()) catch plan.Refusal(refusal) {
    expect refusal is :hum(plan.HumRefusal { reason: :adds_up, .. })
    true
  }

  var rig = Rig([Wire { ..wire, mains_hz: none }])
  _ = rig.samples(16.ceil_div(wire.averaging))
  expect adds_up == ((rig.next().microvolts - 4_000).abs() > 1)
}

test "hum still cancels beside channels that would take the even places" {
  count = each(1, 8)
  rates: List<Hertz> = if count == 1 { [2_500, 2_500] } else { [997] }
  plain = rates.map(rate_hz => Wire { rate_hz, ohms: 100, signal: steady(1_000_000.0, _) })
  var rig = Rig(plain + List.filled(count, humming_wire(50)))
  var samples = List<Sample>(), log = List<Entry>()
  while rig.adc.now < 80_000_000 {
    (sample, entries) = rig.next_with_log()
    samples.push(sample)
    log.append(entries)
  }

  expect samples.all(sample => sample.flags == Flags {})
  for channel in plain.size..plain.size + count {
    expect_no_hum(samples.filter(sample => sample.channel == channel))
    made = log.filter(entry => entry.input == :pin(u8(channel)))
    for number, entry in made { expect entry.taken_at == made[0].taken_at + number * 450_000 }
  }

  // The others keep their rates, however uneven they are.
  for channel, rate_hz in rates {
    own = samples.filter(sample => sample.channel == channel)
    in_a_second = rate_hz.units / 1_000_000
    expect own[in_a_second].time_ns - own[0].time_ns >= 1_000_000_000
    expect own[in_a_second - 1].time_ns - own[0].time_ns < 1_000_000_000
  }
}

test "in any set that's accepted, hum cancels unless a sample is late or partial" (seed: u32) {
  set_time_limit(120s)
  var rng = random.new(seed), rig = random_humming_rig(edit rng), checked = 0
  if rig.scanner.scan.channels.all(channel => channel.mains_hz is none) { return }
  while checked < 10 {
    sample = rig.next()
    expect sample.is_good()
    if rig.scanner.scan.channels[sample.channel].mains_hz is none { continue }
    if rng.chance(0.2) {
      rig.adc.wait(log_between(edit rng, 1e4, 1e9).to_int_clamped(0, 1 << 40))
    }

    if sample.flags.is_late or sample.flags.is_partial { continue }

    expect (sample.microvolts - 4_000).abs() <= 1
    checked += 1
  }
}

test "a higher harmonic shows in full if N divides its cycles in a period" {
  (averaging, microvolts) = each((25, 4_500), (32, 4_000))
  var rig = Rig([Wire { ..humming_wire(50), averaging }])

  // The hum is at its peak at conversion 0, a quarter of a cycle after it rises through zero.
  rises_at = in_seconds(rig.place_ns(0, 0)) - 0.001
  rig.adc.sensors[0].signal =
    hum(Hum { level_uv: 4_000.0, peak_uv: 500.0, hertz: 250.0, rises_at }, _)
  expect rig.samples(11)[1..].all(sample => sample.is_good() and sample.microvolts == microvolts)
}

// README.md gives the figures in this test and the next.
test "a little hum is left if the mains is 0.1% off its frequency" {
  (averaging, harmonic, percent) = each(
    (16, 1.0, 0.12),
    (16, 2.0, 0.21),
    (16, 3.0, 1.5),
    (32, 1.0, 0.10),
    (32, 2.0, 0.12),
    (32, 3.0, 0.15),
  )
  signal = sine(1_000_000.0, harmonic * 50.05, _)
  var rig =
    Rig([Wire { ..humming_wire(50), signal, averaging }], chip: Chip { bits: 24, max_gain: :x1 })

  // That's long enough for the hum to slip by half a cycle.
  worst_uv =
    rig.samples(100).map(sample => sample.microvolts.abs()).max() else panic("there are some")
  expect (F64(worst_uv) / 10_000.0 / percent - 1.0).abs() < 0.05
}

test "one late conversion lets in no more hum than its delay explains" {
  (delay_us, most_uv) = each((100, 1), (6_000, 51))
  var rig = Rig([Wire { ..humming_wire(50), signal: sine(500.0, 50.0, _) }])
  _ = rig.samples(2)

  // A bus error hands control back just before one of sample 2's conversions.
  number = each(32..48)
  while rig.now_ns() < rig.place_ns(0, number - 1) {
    rig.adc.fail_after(2)
    expect rig.next() fails BusError {}
  }

  rig.hold_up(0, number, delay_us * 1_000)
  sample = rig.next()
  expect sample.flags == Flags { is_late: true } and sample.microvolts.abs() <= most_uv
}

test "a retake lets hum through, and is flagged alike whether or not its channel names the mains" {
  // The gain has risen by the time that the hum begins.
  wire = Wire {
    ..humming_wire(50),
    signal: hum(Hum { peak_uv: 1e6, hertz: 150.0, begins_at: 0.2 }, _),
    ohms: each(100, 100_000),
    wants_retakes: true,
  }

  var rig = Rig([wire, Wire { ..wire, mains_hz: none }], chip: Chip { bits: 24 })
  samples = rig.samples(12)
  for sample in samples {
    is_retaken = sample.number == 2
    expect sample.flags == Flags { is_retaken }
    expect sample.is_good() and (sample.microvolts.abs() > 1) == is_retaken
  }
}

// README.md gives these figures.
test "a retake lets in no more hum than its delay explains" {
  (ohms, most_uv) = each((100, 70), (1_000_000, 3_750))
  wire = Wire { ..quiet_wire(), rate_hz: 10, ohms, averaging: 32, mains_hz: 50 }
  var rig = Rig([wire])
  _ = rig.samples(2)

  // Sample 2's first conversion clips. The hum is steepest in the first of these.
  start = in_seconds(rig.place_ns(0, 64))
  errors_uv = [1.0, 45.0, 90.0, 170.0, 260.0].map(degrees => {
    rises_at = start - degrees / (360.0 * 50.0)
    var humming = copy rig
    humming.adc.sensors[0].signal =
      hum(Hum { peak_uv: 1e6, hertz: 50.0, begins_at: start - 0.001, rises_at }, _)
    sample = humming.next()
    expect sample.flags == Flags { is_retaken: true }
    sample.microvolts.abs()
  })

  // The conversions' rounding adds a microvolt.
  expect errors_uv.all(error_uv => error_uv <= most_uv + 1) and errors_uv[0] >= most_uv * 99 / 100
}
