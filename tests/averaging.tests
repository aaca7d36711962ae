// How a channel's conversions become its samples.

import random

import ../chip { Adc, BusError, Chip }
import ../scanner { Entry, Flags, Rig, Sample, Wire, in_seconds }
import ../simulated { Flaws, steady }
import ./helpers/faulty_chips { GlitchingAdc, TroubledAdc }
import ./helpers/random_rigs { random_averaging_rig, with_retakes }
import ./helpers/sensors { Pulses, pulses, ten_by_ten }

// A signal that has each of these codes at gain 1 in turn, for a quarter of a second.
fn quarters(codes: [Int; 4], seconds: F64) -> F64 {
  62.5 * F64(codes[(4.0 * seconds).floor().to_int_clamped(0, 1_000) % 4])
}

// The plain way to average is to scan each channel N times as fast, and then group its samples.
fn plain_averages(conversions: [Sample], size: Int) -> List<Sample> {
  var samples = List<Sample>()
  for group in conversions.chunks_by(conversion => conversion.number / size) {
    number = group[0].number / size
    mean_uv = F64(group.sum(conversion => conversion.microvolts)) / F64(group.size)
    samples.push(Sample {
      channel: group[0].channel,
      number,
      time_ns: group.sum(conversion => conversion.time_ns) / group.size,
      microvolts: (mean_uv + 0.5).floor().to_int() else panic("it fits"),
      gain: group.sorted_by(conversion => conversion.gain.factor)[0].gain,
      flags: Flags {
        is_clipped: group.any(conversion => conversion.flags.is_clipped),
        is_uncalibrated: group.any(conversion => conversion.flags.is_uncalibrated),
        is_late: group.any(conversion => conversion.flags.is_late),
        follows_gap: number > (samples.last()?.number else -1) + 1,
        is_partial: group.size < size,
        is_retaken: group.any(conversion => conversion.flags.is_retaken),
      },
      conversions: group.size,
    })
  }

  samples
}

fn expect_averages_like_a_twin(edit rng: random.Rng, take first: Rig) {
  var rig = first, twin = rig.unaveraged()
  pause_chance = [0.0, 0.003, 0.03][rng.below(3)]
  var adc = TroubledAdc { adc: rig.adc, rng, pause_chance }, twins_adc = copy adc
  var samples = List<Sample>(), conversions = List<Sample>()
  while samples.size < 25 {
    samples.push(with Adc = edit adc { rig.scanner.next() } catch BusError {} { continue })
    while twins_adc.calls < adc.calls {
      conversions.push(with Adc = edit twins_adc { twin.scanner.next() } catch BusError {} {
        continue
      })
    }

    // A sample comes out as soon as it's finished, or its channel has a conversion of a later one.
    expect twins_adc.calls == adc.calls and twins_adc.adc.now == adc.adc.now
    sample = samples[samples.size - 1]
    last = conversions[conversions.size - 1]
    size = rig.scanner.scan.channels[sample.channel].averaging
    expect last.channel == sample.channel and last.number >= (sample.number + 1) * size - 1
    expect conversions.count(
      c => c.channel == last.channel and c.number >= (sample.number + 1) * size
    ) <= 1
  }

  for at, channel in rig.scanner.scan.channels {
    own = conversions.filter(conversion => conversion.channel == at)
    wanted = plain_averages(own, channel.averaging)
    got = samples.filter(sample => sample.channel == at)

    // Only the last can still be to come.
    expect got == wanted.first_items(got.size) and got.size >= wanted.size - 1
  }
}

test "a sample has the mean of its conversions' microvolts, and of their times" {
  (codes, mean_uv) =
    each(([16_000, 16_000, 16_016, 16_016], 1_000_500), ([0, 0, 0, 4], 63), ([0, 0, 0, -4], -62))
  var rig =
    Rig([Wire { rate_hz: 1, ohms: 100, signal: quarters(codes, _), max_gain: :x1, averaging: 4 }])
  for number in 0..3 {
    (sample, log) = rig.next_with_log()
    made = log.filter(Entry.is_pin)
    expect made.size == 4
    expect sample == Sample {
      channel: 0,
      number,
      time_ns: rig.nanoseconds(made[0].taken_at) + 375_000_000,
      microvolts: mean_uv,
      gain: :x1,
      flags: Flags {},
      conversions: 4,
    }
  }
}

test "one clipped conversion makes its sample clipped, however small the mean is" {
  var rig = Rig([ten_by_ten()])
  _ = rig.samples(4)
  first = in_seconds(rig.place_ns(0, each(50..60)))
  rig.adc.sensors[0].signal = pulses(Pulses { first }, _)
  expect rig.samples(3).map(s => (s.number, s.microvolts, s.flags, s.is_good())) == [
    (4, 4_000, Flags {}, true),
    (5, 5_200, Flags { is_clipped: true }, false),
    (6, 4_000, Flags {}, true),
  ]
}

test "one uncalibrated conversion makes its sample uncalibrated" {
  var rig = Rig([Wire { ..ten_by_ten(), max_gain: :x1 }])
  wild = 16 + each(0..16)
  var adc = GlitchingAdc { adc: rig.adc, readings_before: wild, error: 2_049 }
  samples = with Adc = edit adc { List.filled_by(30, _ => rig.scanner.next()) }
  for number, sample in samples {
    is_uncalibrated =
      10.any_below(at => adc.times_ns[wild] < rig.place_ns(0, 10 * number + at) < adc.times_ns[47])
    expect sample.flags == Flags { is_uncalibrated } and sample.microvolts == 4_000
  }
}

test "averaging 256 conversions takes most of the noise out" {
  wire = Wire { rate_hz: 1, ohms: 100, signal: steady(4_000.0, _), max_gain: :x1, averaging: 256 }
  var rig = Rig([wire], Flaws { noise_codes: 3.0 }, Chip {}, 16)

  // One conversion has 188 uV rms. A sample has a sixteenth of that, and some from its corrections.
  squares = rig.samples(20).sum(sample => (sample.microvolts - 4_000).pow(2))
  expect squares / 20 < 35 * 35
}

test "a sample that lost some conversions is partial, and one that lost all is skipped" {
  var rig = Rig([ten_by_ten()])
  _ = rig.samples(3)
  (busy_ms, number) = each((45, 3), (245, 5))
  rig.adc.wait(busy_ms * 1_000_000)

  samples = rig.samples(2)
  expect samples.map(s => (s.number, s.conversions, s.flags)) == [
    (number, 7, Flags { is_late: true, is_partial: true, follows_gap: number == 5 }),
    (number + 1, 10, Flags {}),
  ]

  expect samples.all(sample => sample.is_good() and sample.microvolts == 4_000)
}

test "conversions from before a pause make a sample of their own" {
  var rig = Rig([ten_by_ten(), Wire { rate_hz: 1_000, ohms: 100, signal: steady(0.0, _) }])
  while rig.next().time_ns < rig.place_ns(0, 33) {}

  // The scan resumes at each conversion of a period, including the last.
  rig.adc.wait(3_600_000_000_000 + each(0..10) * 10_000_000)
  resumed_ns = rig.now_ns()
  rig.adc.sensors[0].signal = steady(5_000.0, _)
  expect rig.next_of(0) == Sample {
    channel: 0,
    number: 3,
    time_ns: rig.place_ns(0, 30) + 15_000_000,
    microvolts: 4_000,
    gain: :x128,
    flags: Flags { is_partial: true },
    conversions: 4,
  }

  next = rig.next_of(0)
  expect next.flags.follows_gap and next.is_good()
  expect next.microvolts == 5_000 and next.time_ns > resumed_ns
}

test "after ten years' pause, samples of 256 conversions are whole and a second apart" {
  var rig = Rig([Wire { ..ten_by_ten(), rate_hz: 1, averaging: 256 }])
  _ = rig.next()
  for _ in 0..10 { rig.adc.wait(31_557_600_000_000_000) }
  _ = rig.next()

  samples = rig.samples(3)
  for at, sample in samples {
    expect sample.conversions == 256 and sample.flags == Flags {} and sample.microvolts == 4_000
    expect sample.time_ns == samples[0].time_ns + at * 1_000_000_000
  }

  expect samples[0].time_ns > 315_576_000_000_000_000
}

test "in an average, a retake counts as the conversion that it replaces" {
  var rig = Rig([Wire { ..ten_by_ten(), wants_retakes: true }])
  _ = rig.samples(4)
  first = in_seconds(rig.place_ns(0, each(50..60)))
  rig.adc.sensors[0].signal = pulses(Pulses { first }, _)
  samples = rig.samples(3)
  expect samples.map(s => (s.number, s.microvolts, s.conversions, s.flags)) == [
    (4, 4_000, 10, Flags {}),
    (5, 103_600, 10, Flags { is_retaken: true }),
    (6, 4_000, 10, Flags {}),
  ]

  expect samples[1].gain == :x1 and samples[1].is_good()
}

test "whatever the pauses and faults, each conversion counts once, in its own sample" (seed: u32) {
  set_time_limit(120s)
  var rng = random.new(seed), rig = random_averaging_rig(edit rng)
  expect_averages_like_a_twin(edit rng, rig)
}

test "whatever the pauses and faults, each retake counts once, in its own sample" (seed: u32) {
  set_time_limit(120s)
  var rng = random.new(seed), rig = with_retakes(random_averaging_rig(edit rng), edit rng)
  expect_averages_like_a_twin(edit rng, rig)
}
