import random

import ./chip { Chip, Ohms }
import ./plan { Channel, Hertz, MainsHertz }
import ./simulated { Flaws, Sensor, SimulatedAdc, sine, steady }

// A scanner, wired to a simulated chip.
type Rig { scanner: Scanner, adc: SimulatedAdc, logger: Logger = Logger {} }

// One conversion, and what was selected for it.
data Entry { input: Input, gain: Gain, code: i32, taken_at: Ticks }

fn Entry.is_pin(self) -> Bool { @input is :pin(_) }

// Passes each call on to the chip, and notes what was converted.
type Logger { input: Input = :zero, gain: Gain = :x1, log: List<Entry> = [] }

Logger is Adc {
  fn select(edit self, input: Input, gain: Gain) -> Ticks fails BusError {
    (@input, @gain) = (input, gain)
    Adc.select(input, gain)
  }

  fn convert(edit self, not_before: Ticks) -> Conversion fails BusError {
    conversion = Adc.convert(not_before)
    Conversion { code, taken_at } = conversion
    @log.push(Entry { input: @input, gain: @gain, code, taken_at })
    conversion
  }
}

// A sensor, and how often to sample it. Each goes on the next pin.
data Wire {
  rate_hz: Hertz,
  ohms: Ohms = 1_000,
  signal: fn(F64) -> F64,
  max_gain: Gain = :x128,
  averaging: Averaging = 1,
  mains_hz: MainsHertz? = none,
  wants_retakes: Bool = false,
}

fn Rig.new(
  wires: [Wire],
  flaws: Flaws = Flaws {},
  chip: Chip = Chip {},
  calibration_hz: Hertz = 1,
) -> Rig {
  channels = List.filled_by(wires.size, at => Channel {
    pin: u8(at),
    rate_hz: wires[at].rate_hz,
    source_ohms: wires[at].ohms,
    max_gain: wires[at].max_gain,
    averaging: wires[at].averaging,
    mains_hz: wires[at].mains_hz,
    wants_retakes: wires[at].wants_retakes,
  })

  sensors = wires.map(wire => Sensor { source_ohms: wire.ohms, signal: wire.signal })
  Rig {
    scanner: Scanner(plan.build(chip, channels, calibration_hz)),
    adc: SimulatedAdc(chip, sensors, flaws),
  }
}

// Takes a sample, and returns it with all that the call converted. If the call fails, that's left
// in the logger.
fn Rig.next_with_log(edit self) -> (Sample, List<Entry>) {
  @logger.log.clear()
  sample = with Adc = edit @adc {
    with Adc = edit @logger { @scanner.next() }
  }

  // The chip only knows about its last conversion, so it can't check an average.
  if @scanner.scan.channels[sample.channel].averaging == 1 {
    expect @adc.input == :pin(u8(sample.channel)) and @adc.gain == sample.gain
    if @adc.has_clipped { expect sample.flags.is_clipped and not sample.is_good() }
  }

  (sample, @logger.log)
}

fn Rig.next(edit self) -> Sample { @next_with_log().0 }

fn Rig.samples(edit self, count: Size) -> List<Sample> { List.filled_by(count, _ => @next()) }

// Works out from the table when one of a channel's conversions should be made.
fn Rig.place_ns(self, channel: Size, number: Int) -> Int {
  // The table's time 0 isn't known until the first calibration is over.
  if @scanner.first_readings_left > 0 {
    var started = copy self
    _ = started.next()
    return started.place_ns(channel, number)
  }

  plan.Row { slot, rate, settling, .. } = @scanner.scan.rows[channel]
  turn = number.mul_div(rate.ticks, slot.stride * rate.samples, :up) else panic("it fits")
  @nanoseconds(@scanner.origin + slot.start + turn * slot.stride + settling)
}

fn Rig.nanoseconds(self, ticks: Ticks) -> Int { @scanner.scan.chip.nanoseconds(ticks) }

fn Rig.now_ns(self) -> Int { @nanoseconds(@adc.now) }

// Keeps the caller busy, so that a conversion that's next is made this long after its place. Its
// pin is only selected once the caller is back, and then has to settle.
fn Rig.hold_up(edit self, channel: Size, number: Int, delay_ns: Int) {
  settling_ns = @nanoseconds(@scanner.scan.rows[channel].settling)
  @adc.wait(@place_ns(channel, number) + delay_ns - settling_ns - @now_ns())
}

fn in_seconds(nanoseconds: Int) -> F64 { F64(nanoseconds) * 1e-9 }

// Returns how far a sample is from the true signal at its timestamp, in codes at its gain.
fn Rig.error_codes(self, sample: Sample) -> F64 {
  chip = @scanner.scan.chip
  true_uv = @adc.sensors[sample.channel].signal(in_seconds(sample.time_ns))
  code_uv = F64(chip.full_scale_uv) / F64(chip.half_range() * sample.gain.factor)

  // Rounding to a whole microvolt isn't counted.
  max((F64(sample.microvolts) - true_uv).abs() - 0.5, 0.0) / code_uv
}

fn step(first_uv: F64, then_uv: F64, at: F64, seconds: F64) -> F64 {
  if seconds < at { first_uv } else { then_uv }
}

// A quiet level with pulses, of which the first is centred on `first`. The times are in seconds.
data Pulses {
  quiet_uv: F64 = 4_000.0,
  loud_uv: F64 = 1_000_000.0,
  first: F64,
  width: F64 = 0.002,

  // With none, there's just one pulse.
  period: F64? = none,
}

fn pulses(shape: Pulses, seconds: F64) -> F64 {
  var from_centre = seconds - shape.first
  if shape.period is some(period) {
    from_centre -= period * max((from_centre / period).round(), 0.0)
  }

  if from_centre.abs() < shape.width / 2.0 { shape.loud_uv } else { shape.quiet_uv }
}

// A level with a sine wave on it, and with as much again at each of that wave's harmonics.
data Hum {
  level_uv: F64 = 0.0,
  peak_uv: F64,
  hertz: F64,
  harmonics: Size = 1,

  // When the hum is switched on, and a time at which it rises through zero, in seconds.
  begins_at: F64 = 0.0,
  rises_at: F64 = 0.0,
}

fn hum(shape: Hum, seconds: F64) -> F64 {
  var microvolts = shape.level_uv
  if seconds < shape.begins_at { return microvolts }
  for harmonic in 1..=shape.harmonics {
    microvolts += sine(shape.peak_uv, F64(harmonic) * shape.hertz, seconds - shape.rises_at)
  }

  microvolts
}

test "steady sensors read true, each at the gain that suits it" {
  var rig = Rig([
    Wire { rate_hz: 1_000, signal: steady(1_500_000.0, _) },
    Wire { rate_hz: 1_000, signal: steady(-100_000.0, _) },
    Wire { rate_hz: 1_000, signal: steady(1_234.0, _) },
  ])

  latest = rig.samples(60).last_items(3).sorted_by(sample => sample.channel)
  expect latest.map(s => (s.microvolts, s.gain))
    == [(1_500_000, Gain.x1), (-100_000, :x8), (1_234, :x128)]
  expect latest.all(sample => sample.flags == Flags {})
}

test "each channel gets exactly its rate" {
  rates: List<Hertz> = [500, 97, 60, 7, 2.5]
  var rig = Rig(rates.map(rate_hz => Wire { rate_hz, signal: steady(0.0, _) }))
  samples = rig.samples(1_340)
  expect samples.map(sample => sample.time_ns).is_sorted()
  for channel, rate in rates {
    times = samples.filter(sample => sample.channel == channel).map(sample => sample.time_ns)
    in_two_seconds = 2 * rate.units / 1_000_000
    expect times[in_two_seconds] - times[0] >= 2_000_000_000 > times[in_two_seconds - 1] - times[0]
    for number, time in times {
      // Timestamps and the jitter are each rounded down to a nanosecond.
      behind = time - times[0] - number * 1_000_000_000_000_000 / rate.units
      expect 0 <= behind <= rig.scanner.scan.jitter_ns(channel) + 2
    }
  }
}

test "a sensor at the clamp doesn't show in a weak one that follows it at once" {
  var rig = Rig([
    Wire { rate_hz: 500, ohms: 2_000_000, signal: steady(each(9e6, -9e6), _) },
    Wire { rate_hz: 500, ohms: 1_000_000, signal: steady(100.0, _) },
  ])

  // The table has to put them back to back, or this would show nothing.
  rows = rig.scanner.scan.rows
  expect rows[1].slot.start == rows[0].slot.start + rows[0].slot.length
  for sample in rig.samples(100) {
    if sample.channel == 0 {
      expect sample.flags.is_clipped
    } else {
      expect rig.error_codes(sample) <= 1.0
    }
  }
}

test "a jump clips one sample, and the next is good" {
  level = each(1_000_000.0, -1_000_000.0)
  var rig = Rig([Wire { rate_hz: 1_000, signal: step(50.0, level, 0.05, _) }])
  samples = rig.samples(100)
  at = samples.find_where(sample => not sample.is_good()) else panic("the jump clips")
  expect samples[at].flags == Flags { is_clipped: true } and samples[at].gain == :x128
  expect samples[at + 1..].all(sample => sample.is_good() and F64(sample.microvolts) == level)
}

test "a signal at the pin's clamp is clipped, even where its code is in range" {
  chip = Chip { full_scale_uv: each(3_300_000, 6_144_000), bits: each(8, 16) }
  sign = each(1.0, -1.0)
  wires = [5e6, 2.85e6].map(level => Wire { rate_hz: 100, signal: steady(sign * level, _) })
  var rig = Rig(wires, Flaws { gain_errors: [-0.03; 8] }, chip)
  for sample in rig.samples(40) { expect sample.is_good() == (sample.channel == 1) }
}

test "a reference that's a little high doesn't hide the clamp" {
  chip = Chip { full_scale_uv: 4_096_000, clamp_uv: 3_300_000 }
  sign = each(1.0, -1.0)
  wires = [5e6, 2.9e6].map(level => Wire { rate_hz: 100, signal: steady(sign * level, _) })

  // With the gain as low as the reference is high, the references read as if nothing were wrong.
  flaws = Flaws {
    reference_share: each(1.01, 1.02, 1.08),
    gain_errors: [each(0.0, -0.02, -0.08); 8],
  }

  var rig = Rig(wires, flaws, chip)
  for sample in rig.samples(40) {
    expect sample.flags == Flags { is_clipped: sample.channel == 0 }
  }
}

test "a low gain and a reference that's a little high don't hide the clamp together" {
  chip = Chip { full_scale_uv: 4_096_000, clamp_uv: 3_300_000 }
  flaws = Flaws { gain_errors: [-0.11; 8], reference_share: 1.04 }
  var rig = Rig([Wire { rate_hz: 100, signal: steady(each(5e6, -5e6), _) }], flaws, chip)
  for sample in rig.samples(20) { expect sample.flags == Flags { is_clipped: true } }
}

test "the clamp is found at any gain, if either the chip's gain or its reference is sound" {
  chip = Chip {
    full_scale_uv: 4_096_000,
    clamp_uv: each(4_200_000, 3_300_000, 200_000),
    bits: each(8, 24),
  }

  (gain_error, reference_share) =
    each((-0.083, 1.0), (-0.083, 1.17), (0.0, 1.15), (0.08, 0.9), (-0.15, 1.0), (-0.15, 1.083))
  flaws = Flaws {
    reference_share,
    gain_errors: [gain_error; 8],
    offset_codes: F64(chip.half_range()) * each(-0.055, 0.0, 0.055),
  }

  // The gain has risen by the time that the signal jumps.
  signal = step(F64(chip.clamp_uv) / 2.0, each(9e6, -9e6), 0.5, _)
  var rig = Rig([Wire { rate_hz: 100, signal }], flaws, chip)
  for _ in 0..70 {
    sample = with Adc = edit rig.adc { rig.scanner.next() }
    expect rig.adc.has_clipped == (sample.time_ns >= 500_000_000)
    if rig.adc.has_clipped { expect not sample.is_good() }
  }
}

test "a wave is followed through its gains, and never clips" {
  signal = sine(each(1_900_000.0, 40_000.0), each(1.0, 5.0, 17.0, 130.0), _)
  var rig = Rig([Wire { rate_hz: 1_000, signal }])
  for sample in rig.samples(1_000) { expect sample.is_good() and rig.error_codes(sample) <= 1.0 }
}

test "offset, gain errors and drift are corrected" {
  flaws = Flaws {
    offset_uv: 300.0,
    offset_uv_per_second: 0.5,
    offset_codes: -200.0,
    gain_errors: [0.01, -0.01, 0.02, -0.02, 0.005, -0.005, 0.015, -0.015],
    gain_error_per_second: 0.000_05,
  }

  levels = [1_500_000.0, -600_000.0, 300_000.0, -150_000.0, 70_000.0, -30_000.0, 15_000.0, -8_000.0]
  var rig = Rig(levels.map(level => Wire { rate_hz: 5, signal: steady(level, _) }), flaws)

  // A round's drift is up to 1.5 codes, and over these 30 seconds it comes to more than 30.
  samples = rig.samples(1_200)
  for sample in samples { expect sample.is_good() and rig.error_codes(sample) <= 3.0 }
  expect samples.last_items(8).map(sample => sample.gain).sorted_by(gain => gain.factor) == Gain.all
}

test "an offset that cancels the signal doesn't send the gain hunting" {
  var rig =
    Rig([Wire { rate_hz: 100, signal: steady(-100_000.0, _) }], Flaws { offset_codes: 1_600.0 })
  expect rig.samples(100).all(sample => sample.is_good())
}

test "a small signal stays good on a chip whose offset is too much for the highest gain" {
  flaws = Flaws { offset_uv: each(1_100.0, -5_000.0, 20_000.0) }
  var rig = Rig([Wire { rate_hz: 100, signal: steady(2_000.0, _) }], flaws)
  for sample in rig.samples(200) { expect sample.is_good() and rig.error_codes(sample) <= 3.0 }
}

test "a reference that breaks is flagged within a round, and isn't used" {
  var rig =
    Rig([Wire { rate_hz: 100, signal: steady(1_000_000.0, _) }], Flaws { offset_codes: 50.0 })
  expect rig.samples(50).all(sample => sample.is_good())

  rig.adc.flaws.reference_share = each(0.0, 0.9, 1.1, 2.0, -1.0)
  broken = rig.samples(200)
  expect broken.all(sample => sample.microvolts == 1_000_000)
  expect broken[100..].all(sample => sample.flags == Flags { is_uncalibrated: true })

  rig.adc.flaws.reference_share = 1.0
  expect rig.samples(150)[120..].all(sample => sample.is_good())
}

test "with no working reference, samples have the datasheet's scale and aren't good" {
  var rig =
    Rig([Wire { rate_hz: 100, signal: steady(1_000_000.0, _) }], Flaws { reference_share: 0.0 })
  expect rig.samples(20).all(sample => sample.microvolts == 1_000_000 and not sample.is_good())
}

test "an offset doesn't hide a reference that's far from its level" {
  (offset_codes, reference_share) = each((-2_000.0, 1.16), (2_000.0, 0.84))
  flaws = Flaws { offset_codes, reference_share }
  var rig = Rig([Wire { rate_hz: 100, signal: steady(1_000_000.0, _) }], flaws)
  for sample in rig.samples(200) { expect sample.flags == Flags { is_uncalibrated: true } }
}

// A chip on which one reading of the short or the reference at gain 1 is out by `error` codes.
type GlitchingAdc {
  adc: SimulatedAdc,
  readings_before: Int,
  error: i32,

  // When each of the readings at gain 1 was taken.
  times_ns: List<Int> = [],
}

GlitchingAdc is Adc {
  fn select(edit self, input: Input, gain: Gain) -> Ticks fails BusError {
    with Adc = edit @adc { Adc.select(input, gain) }
  }

  fn convert(edit self, not_before: Ticks) -> Conversion fails BusError {
    var conversion = with Adc = edit @adc { Adc.convert(not_before) }
    if @adc.input is not :pin(_) and @adc.gain == :x1 {
      if @times_ns.size == @readings_before { conversion.code += @error }
      @times_ns.push(Chip {}.nanoseconds(conversion.taken_at))
    }

    conversion
  }
}

test "one glitch in the short or the reference doesn't show in any sample" {
  var rig = one_volt_rig([100], 100)

  // It's in the first calibration, or in the batch after that.
  var adc = GlitchingAdc { adc: rig.adc, readings_before: each(0..32), error: each(2_000, -2_000) }
  for _ in 0..250 {
    sample = with Adc = edit adc { rig.scanner.next() }
    expect sample.is_good() and sample.microvolts == 1_000_000
  }
}

test "a wild reading makes samples uncalibrated until a whole later batch is good" {
  var rig = one_volt_rig([100], 100)
  wild = 16 + each(0..16)
  var adc = GlitchingAdc { adc: rig.adc, readings_before: wild, error: 2_049 }
  samples = with Adc = edit adc { List.filled_by(250, _ => rig.scanner.next()) }
  for sample in samples {
    is_uncalibrated = adc.times_ns[wild] < sample.time_ns < adc.times_ns[47]
    expect sample.flags == Flags { is_uncalibrated } and sample.microvolts == 1_000_000
  }
}

// Returns a rig with a steady 1 V at each of these rates.
fn one_volt_rig(rates: List<Hertz>, ohms: Ohms = 1_000) -> Rig {
  Rig(rates.map(rate_hz => Wire { rate_hz, ohms, signal: steady(1_000_000.0, _) }))
}

test "a short stall makes one sample late, and it has its true time" {
  var rig = one_volt_rig([1_000])
  first = rig.next()
  rig.adc.wait(1_300_000)
  late = rig.next()
  expect late.number == 1 and late.flags == Flags { is_late: true } and late.is_good()
  expect late.time_ns - first.time_ns > 1_300_000

  next = rig.next()
  expect next.number == 2 and next.flags == Flags {} and next.time_ns - first.time_ns == 2_000_000
}

test "a long stall drops the missed samples, and the scan goes on in step" {
  var rig = one_volt_rig([1_000])
  first = rig.next()
  rig.adc.wait(10_300_000)
  late = rig.next()
  expect late.number == 10 and late.flags == Flags { is_late: true, follows_gap: true }

  next = rig.next()
  expect next.number == 11 and next.flags == Flags {} and next.time_ns - first.time_ns == 11_000_000
}

test "after a day's stall, the references are read again before the first sample" {
  var rig = one_volt_rig([100])
  _ = rig.samples(each(1, 5, 11))
  rig.adc.wait(86_400_000_000_000)
  rig.adc.flaws.offset_uv = 500.0

  expect rig.samples(150).all(sample => sample.is_good() and sample.microvolts == 1_000_000)
}

test "a caller that's always behind still hears from every channel" {
  var rig = one_volt_rig([1_000, 100, 10]), counts = [0; 3]
  for _ in 0..60 {
    counts[rig.next().channel] += 1
    rig.adc.wait(250_000_000)
  }

  expect counts.all(count => count >= 19)
}

test "a caller that's busy after each sample still gets good ones" {
  var rig = one_volt_rig([1_000], 100)
  busy_ms = each(20, 100, 10_000)
  for _ in 0..1_500 {
    sample = rig.next()
    expect sample.is_good() and sample.microvolts == 1_000_000
    rig.adc.wait(busy_ms * 1_000_000)
  }
}

test "the first sample after a pause comes quickly, and is good unless the reference broke" {
  var rig = one_volt_rig([1_000], 100)
  _ = rig.samples(100)
  rig.adc.wait(each(5, 3_600) * 1_000_000_000)
  is_broken = each(false, true)
  if is_broken { rig.adc.flaws.reference_share = 0.5 }

  called_at = rig.adc.now
  first = rig.next()
  expect rig.nanoseconds(rig.adc.now - called_at) < 10_000_000 and first.flags.follows_gap
  for sample in [first] + rig.samples(2_000) {
    expect sample.is_good() != is_broken and sample.flags.is_uncalibrated == is_broken
    expect sample.microvolts == 1_000_000
  }
}

// Runs the scan for a while, and returns the reference readings that were made in that time.
fn Rig.references_in(edit self, nanoseconds: Size) -> List<Entry> {
  until = @adc.now + @scanner.scan.chip.ticks_for(nanoseconds)
  var log = List<Entry>()
  while @adc.now < until { log.append(@next_with_log().1) }
  log.filter(entry => not entry.is_pin() and entry.taken_at < until)
}

// Lets this many rounds of the references go by.
fn Rig.pause(edit self, rounds: F64) {
  @adc.wait((rounds * 1e15 / F64(@scanner.scan.calibration_hz.units)).to_int_clamped(0, 1 << 50))
}

fn count_readings(log: [Entry]) -> Size { log.count(entry => not entry.is_pin()) }

test "each round reads each reference 8 times at every gain, however they're grouped" {
  var rig = one_volt_rig([each(Hertz(1), 4, 100, 1_000)])
  _ = rig.next()
  readings = rig.references_in(3_000_000_000)
  expect readings.size == 3 * 128
  for gain in Gain.all {
    for input in [Input.zero, :reference] {
      expect readings.count(entry => entry.gain == gain and entry.input == input) == 3 * 8
    }
  }
}

test "the references' missed turns are made up" {
  var rig = one_volt_rig([each(Hertz(1), 4, 100, 1_000)])
  _ = rig.next()
  rig.pause(1.0)
  expect rig.references_in(2_000_000_000).size == 3 * 128
}

test "one call makes up two rounds, and the rest are dropped, even if the references are broken" {
  var rig = one_volt_rig([1_000])
  _ = rig.next()
  rig.pause(10.0)
  rig.adc.flaws.reference_share = each(1.0, 0.0)
  expect count_readings(rig.next_with_log().1) == 2 * 128
  expect rig.references_in(500_000_000).size == 64
}

test "after a pause, the scan gets back in step" (seed: u32) {
  var rng = random.new(seed), rig = one_volt_rig([1_000, 100, 7])
  _ = rig.samples(rng.between(1, 50))
  rig.pause(4.0 * rng.float())
  _ = rig.samples(10)
  expect rig.samples(50).all(sample => sample.flags == Flags {})
}

test "a slow reference gets its own settling time" {
  chip = Chip { reference_ohms: 1_000_000 }
  wires =
    [1_500_000.0, -8_000.0].map(level => Wire { rate_hz: 50, ohms: 0, signal: steady(level, _) })
  var rig = Rig(wires, Flaws {}, chip)
  for sample in rig.samples(300) { expect sample.is_good() and rig.error_codes(sample) <= 1.0 }
}

// A chip that stalls before it converts a pin, when it's too late to read the references first.
type StallingAdc { adc: SimulatedAdc, stall_ns: Size }

StallingAdc is Adc {
  fn select(edit self, input: Input, gain: Gain) -> Ticks fails BusError {
    with Adc = edit @adc { Adc.select(input, gain) }
  }

  fn convert(edit self, not_before: Ticks) -> Conversion fails BusError {
    if @adc.input is :pin(_) { @adc.wait(@stall_ns) }
    with Adc = edit @adc { Adc.convert(not_before) }
  }
}

test "a correction is trusted for three rounds, and no longer" {
  var rig = Rig([Wire { rate_hz: 1_000, signal: steady(1_000_000.0, _) }], Flaws {}, Chip {}, 2)
  _ = rig.next()

  // Gain 1 was measured in the first 3 ms.
  stall_ms = each(1_490, 1_500)
  adc = StallingAdc { adc: rig.adc, stall_ns: stall_ms * 1_000_000 }
  sample = with Adc = take adc { rig.scanner.next() }
  expect sample.flags.is_uncalibrated == (stall_ms == 1_500)
}

test "a fault at one gain flags the samples at that gain alone" {
  var flaws = Flaws {}
  broken = each(Gain.x1, :x8, :x128)
  flaws.gain_errors[Int(broken)] = -0.2
  wires =
    [1_500_000.0, -100_000.0, 1_234.0].map(level => Wire { rate_hz: 100, signal: steady(level, _) })
  var rig = Rig(wires, flaws)
  samples = rig.samples(450)

  // Only the lowest gain has no other to fall back on.
  expect samples.any(sample => sample.gain == broken) == (broken == :x1)
  for sample in samples {
    expect sample.flags == Flags { is_uncalibrated: sample.gain == broken }
  }
}

test "each signal is read at the highest gain that suits it and works" (seed: u32) {
  var rng = random.new(seed)

  // Each of these signals suits one gain, and all those below it.
  wires = Gain.all.map(gain => Wire { rate_hz: 50, signal: steady(1e6 / F64(gain.factor), _) })
  var rig = Rig(wires, calibration_hz: 10)

  // Faults come and go, at any gain but the lowest.
  for _ in 0..3 {
    works = Gain.all.map(gain => gain == :x1 or rng.chance(0.5))
    for at, is_working in works {
      rig.adc.flaws.gain_errors[at] = if is_working { 0.0 } else { [-0.2, 0.2][rng.below(2)] }
    }

    // This is time for a round of the references, and then for the gains to rise.
    _ = rig.samples(8 * (10 + ranging.window))
    for sample in rig.samples(8 * 20) {
      expect sample.is_good() and rig.error_codes(sample) <= 3.0
      expect Int(sample.gain) == works[..=sample.channel].find_last_where(it_works => it_works)
    }
  }
}

test "a bus error at any call loses nothing but time" {
  var rig = Rig([
    Wire { rate_hz: 100, signal: steady(1_000_000.0, _) },
    Wire { rate_hz: 100, signal: steady(1_000.0, _) },
  ])

  // This reaches the first calibration, the channels and the references' turns.
  calls_between_errors = each(2..9)
  var samples = List<Sample>()
  while samples.size < 100 {
    rig.adc.fail_after(calls_between_errors)
    loop {
      samples.push(rig.next() catch BusError {} { break })
    }
  }

  expect samples.all(s => s.is_good() and s.microvolts == [1_000_000, 1_000][s.channel])
  expect samples.all(sample => not sample.flags.follows_gap)
}

// Without noise or drift, a sample can be half a code out from rounding and half from settling.
// Each reference can be half a code out too, and at negative full scale those count 7/3 and 4/3
// times. That makes 2.84, and a gain that's 2% low makes each code worth a little more.
const max_error_codes = 2.9

// Returns a number whose logarithm is evenly spread.
fn log_between(edit rng: random.Rng, low: F64, high: F64) -> F64 {
  low * (high / low).pow(rng.float())
}

fn random_chip(edit rng: random.Rng) -> Chip {
  Chip {
    bits: rng.between(8, 24),
    full_scale_uv: rng.between(500_000, 6_000_000),
    clock_hz: [1_000_000, 32_768_000, 72_000_000, 1_000_000_000][rng.below(4)],
    hold_picofarads: rng.between(0, 100),
    max_gain: Gain.all[rng.below(8)],
  }
}

// Steady levels and jumps, since a wave's slope adds an error of its own behind a slow source.
fn random_wire(edit rng: random.Rng, top_hz: F64) -> Wire {
  millihertz = log_between(edit rng, top_hz * 50.0, top_hz * 1_000.0).to_int_clamped(1, 1 << 40)
  levels = List.filled_by(2, _ => log_between(edit rng, 10.0, 9e6) * [1.0, -1.0][rng.below(2)])
  Wire {
    rate_hz: plan.SixPlaces.units(millihertz * 1_000),
    ohms: log_between(edit rng, 10.0, 3e6).to_int_clamped(0, 3_000_000),
    signal: step(levels[0], levels[1], rng.float() * 60.0 / top_hz, _),
  }
}

// Returns a rig with its rates as high as are accepted, to within a half, so that slots are close.
fn random_rig(edit rng: random.Rng) -> Rig {
  chip = random_chip(edit rng)
  count = rng.between(1, 12)
  var top_hz = 50_000.0
  loop {
    wires = List.filled_by(count, _ => random_wire(edit rng, top_hz))
    calibration_hz = plan.SixPlaces.units(
      log_between(edit rng, 3e3 * top_hz, 1e6 * top_hz).to_int_clamped(1, 1 << 50)
    )
    flaws = Flaws { offset_uv: 100.0 * rng.float(), gain_errors: [0.04 * rng.float() - 0.02; 8] }
    return Rig(wires, flaws, chip, calibration_hz) catch _ {
      top_hz *= 0.7
      continue
    }
  }
}

test "any table that's accepted runs on time and reads true" (seed: u32) {
  var rng = random.new(seed), rig = random_rig(edit rng)
  for sample in rig.samples(300) {
    expect sample.flags == Flags { is_clipped: sample.flags.is_clipped }
    if sample.is_good() { expect rig.error_codes(sample) <= max_error_codes }
  }
}

test "whatever the stalls and bus errors, the flags tell the truth" (seed: u32) {
  var rng = random.new(seed), rig = random_rig(edit rng)
  scan = rig.scanner.scan
  var numbers = List.filled(scan.channels.size, -1), last_time = -1
  for _ in 0..200 {
    if rng.chance(0.1) {
      rig.adc.wait(log_between(edit rng, 1e2, 1e9).to_int_clamped(0, 1 << 40))
    }

    if rng.chance(0.1) { rig.adc.fail_after(rng.below(6)) }
    sample = rig.next() catch BusError {} { continue }

    expect sample.time_ns > replace(edit last_time, sample.time_ns)
    earlier = replace(edit numbers[sample.channel], sample.number)
    expect sample.number > earlier and sample.flags.follows_gap == (sample.number > earlier + 1)
    expect sample.flags.is_late == (sample.time_ns > rig.place_ns(sample.channel, sample.number))
    expect sample.time_ns >= rig.place_ns(sample.channel, sample.number)
    if sample.is_good() { expect rig.error_codes(sample) <= max_error_codes }
  }
}

test "the slowest rate runs on the fastest and the slowest clock" {
  chip = Chip { clock_hz: each(1, 1_000_000_000) }
  var rig = Rig([Wire { rate_hz: 0.000001, signal: steady(5_000.0, _) }], Flaws {}, chip, 0.000001)
  samples = rig.samples(20)
  expect samples.all(sample => sample.flags == Flags {} and sample.microvolts == 5_000)
  expect samples[19].time_ns - samples[0].time_ns == 19 * 1_000_000_000_000_000
}

// Returns a rig with a healthy chip, whose references take up to nearly all of its time. Its
// sources are from quick to very slow, and its rates from far below the references' to far above.
fn random_calibration_rig(edit rng: random.Rng) -> Rig {
  chip = Chip { max_gain: Gain.all[rng.below(8)] }
  loop {
    round_hz = log_between(edit rng, 100.0, 9_000.0) / F64(Int(chip.max_gain) + 1)
    top_hz = round_hz * log_between(edit rng, 0.5, 200.0)
    wires = List.filled_by(rng.between(1, 3), _ => random_wire(edit rng, top_hz))
    calibration_hz = plan.SixPlaces.units((round_hz * 1e6).to_int_clamped(1, 1 << 50))
    return Rig(wires, Flaws {}, chip, calibration_hz) catch _ { continue }
  }
}

test "however a caller falls behind, its samples are calibrated, at a bounded cost" (seed: u32) {
  var rng = random.new(seed), rig = random_calibration_rig(edit rng)
  round = readings_per_gain * (Int(rig.scanner.scan.chip.max_gain) + 1)
  _ = rig.next()

  pause_chance = [0.1, 0.5, 1.0][rng.below(3)]
  for _ in 0..30 {
    if rng.chance(pause_chance) { rig.pause([0.3, 3.0, 3.0, 1e4][rng.below(4)] * rng.float()) }

    called_at_ns = rig.now_ns()
    (sample, log) = rig.next_with_log()
    expect not sample.flags.is_uncalibrated

    // A call that has to wait for its sample makes the table's own readings as well.
    if rig.place_ns(sample.channel, sample.number) <= called_at_ns {
      expect count_readings(log) <= 2 * round
    }
  }
}

// Here a gain can go 2.3 rounds between batches, and the channel takes another 0.76 to settle.
test "a correction doesn't expire while a late sample settles" {
  wire = Wire { rate_hz: 13, ohms: 166_000_000, signal: steady(70_000.0, _) }
  var rig = Rig([wire], Flaws {}, Chip { max_gain: :x16 }, 10)
  expect rig.scanner.scan.rows[1].conversions == 64

  for _ in 0..150 {
    var paused = copy rig
    paused.pause(0.74)
    expect paused.samples(2).all(sample => sample.is_good())
    expect rig.next().flags == Flags {}
  }
}

test "a pause after a bus error doesn't leave a sample uncalibrated" {
  var rig = one_volt_rig([100])

  // The error is in the first calibration, or while the references catch up.
  if each(false, true) {
    _ = rig.next()
    rig.pause(5.0)
  }

  rig.adc.fail_after(each(1, 9, 40, 255))
  expect rig.next() fails BusError {}
  rig.pause(each(2.9, 60.0))
  expect rig.samples(120).all(sample => sample.is_good())
}

// 4,000 uV at 10 Hz, with a conversion every 10 ms.
fn ten_by_ten() -> Wire {
  Wire { rate_hz: 10, ohms: 100, signal: steady(4_000.0, _), averaging: 10 }
}

// A signal that has each of these codes at gain 1 in turn, for a quarter of a second.
fn quarters(codes: [Int; 4], seconds: F64) -> F64 {
  62.5 * F64(codes[(4.0 * seconds).floor().to_int_clamped(0, 1_000) % 4])
}

test "a sample has the mean of its conversions' microvolts, and of their times" {
  (codes, mean_uv) =
    each(([16_000, 16_000, 16_016, 16_016], 1_000_500), ([0, 0, 0, 4], 63), ([0, 0, 0, -4], -62))
  var rig =
    Rig([Wire { rate_hz: 1, ohms: 100, signal: quarters(codes, _), max_gain: :x1, averaging: 4 }])
  for number in 0..3 {
    (sample, log) = rig.next_with_log()
    made = log.filter(Entry.is_pin)
    expect made.size == 4
    expect sample == Sample {
      channel: 0,
      number,
      time_ns: rig.nanoseconds(made[0].taken_at) + 375_000_000,
      microvolts: mean_uv,
      gain: :x1,
      flags: Flags {},
      conversions: 4,
    }
  }
}

test "the gain can change within a sample, which then has the lowest" {
  var rig = Rig([ten_by_ten()]), twin = copy rig
  expect twin.next_gains(20)[10..] == List.filled(6, Gain.x1) + List.filled(4, Gain.x128)

  samples = rig.samples(3)
  expect samples.map(sample => sample.gain) == [Gain.x1, :x1, :x128]
  expect samples.all(sample => sample.flags == Flags {} and sample.microvolts == 4_000)
}

test "one clipped conversion makes its sample clipped, however small the mean is" {
  var rig = Rig([ten_by_ten()])
  _ = rig.samples(4)
  first = in_seconds(rig.place_ns(0, each(50..60)))
  rig.adc.sensors[0].signal = pulses(Pulses { first }, _)
  expect rig.samples(3).map(s => (s.number, s.microvolts, s.flags, s.is_good())) == [
    (4, 4_000, Flags {}, true),
    (5, 5_200, Flags { is_clipped: true }, false),
    (6, 4_000, Flags {}, true),
  ]
}

test "one uncalibrated conversion makes its sample uncalibrated" {
  var rig = Rig([Wire { ..ten_by_ten(), max_gain: :x1 }])
  wild = 16 + each(0..16)
  var adc = GlitchingAdc { adc: rig.adc, readings_before: wild, error: 2_049 }
  samples = with Adc = edit adc { List.filled_by(30, _ => rig.scanner.next()) }
  for number, sample in samples {
    is_uncalibrated =
      10.any_below(at => adc.times_ns[wild] < rig.place_ns(0, 10 * number + at) < adc.times_ns[47])
    expect sample.flags == Flags { is_uncalibrated } and sample.microvolts == 4_000
  }
}

test "averaging 256 conversions takes most of the noise out" {
  wire = Wire { rate_hz: 1, ohms: 100, signal: steady(4_000.0, _), max_gain: :x1, averaging: 256 }
  var rig = Rig([wire], Flaws { noise_codes: 3.0 }, Chip {}, 16)

  // One conversion has 188 uV rms. A sample has a sixteenth of that, and some from its corrections.
  squares = rig.samples(20).sum(sample => (sample.microvolts - 4_000).pow(2))
  expect squares / 20 < 35 * 35
}

test "a sample that lost some conversions is partial, and one that lost all is skipped" {
  var rig = Rig([ten_by_ten()])
  _ = rig.samples(3)
  (busy_ms, number) = each((45, 3), (245, 5))
  rig.adc.wait(busy_ms * 1_000_000)

  samples = rig.samples(2)
  expect samples.map(s => (s.number, s.conversions, s.flags)) == [
    (number, 7, Flags { is_late: true, is_partial: true, follows_gap: number == 5 }),
    (number + 1, 10, Flags {}),
  ]

  expect samples.all(sample => sample.is_good() and sample.microvolts == 4_000)
}

test "a bus error in the middle of a sample loses none of its conversions" {
  var rig = Rig([ten_by_ten()])
  _ = rig.samples(3)
  rig.adc.fail_after(each(0..20))
  expect rig.next() fails BusError {}
  sample = rig.next()
  expect sample.number == 3 and sample.conversions == 10 and not sample.flags.is_partial
  expect sample.is_good() and sample.microvolts == 4_000
}

// Returns a channel's next sample, and passes over the others'.
fn Rig.next_of(edit self, channel: Size) -> Sample {
  loop {
    sample = @next()
    if sample.channel == channel { return sample }
  }
}

test "conversions from before a pause make a sample of their own" {
  var rig = Rig([ten_by_ten(), Wire { rate_hz: 1_000, ohms: 100, signal: steady(0.0, _) }])
  while rig.next().time_ns < rig.place_ns(0, 33) {}

  // The scan resumes at each conversion of a period, including the last.
  rig.adc.wait(3_600_000_000_000 + each(0..10) * 10_000_000)
  resumed_ns = rig.now_ns()
  rig.adc.sensors[0].signal = steady(5_000.0, _)
  expect rig.next_of(0) == Sample {
    channel: 0,
    number: 3,
    time_ns: rig.place_ns(0, 30) + 15_000_000,
    microvolts: 4_000,
    gain: :x128,
    flags: Flags { is_partial: true },
    conversions: 4,
  }

  next = rig.next_of(0)
  expect next.flags.follows_gap and next.is_good()
  expect next.microvolts == 5_000 and next.time_ns > resumed_ns
}

test "after ten years' pause, samples of 256 conversions are whole and a second apart" {
  var rig = Rig([Wire { ..ten_by_ten(), rate_hz: 1, averaging: 256 }])
  _ = rig.next()
  for _ in 0..10 { rig.adc.wait(31_557_600_000_000_000) }
  _ = rig.next()

  samples = rig.samples(3)
  for at, sample in samples {
    expect sample.conversions == 256 and sample.flags == Flags {} and sample.microvolts == 4_000
    expect sample.time_ns == samples[0].time_ns + at * 1_000_000_000
  }

  expect samples[0].time_ns > 315_576_000_000_000_000
}

// The plain way to average is to scan each channel N times as fast, and then group its samples.
fn plain_averages(conversions: [Sample], size: Int) -> List<Sample> {
  var samples = List<Sample>()
  for group in conversions.chunks_by(conversion => conversion.number / size) {
    number = group[0].number / size
    mean_uv = F64(group.sum(conversion => conversion.microvolts)) / F64(group.size)
    samples.push(Sample {
      channel: group[0].channel,
      number,
      time_ns: group.sum(conversion => conversion.time_ns) / group.size,
      microvolts: (mean_uv + 0.5).floor().to_int() else panic("it fits"),
      gain: group.sorted_by(conversion => conversion.gain.factor)[0].gain,
      flags: Flags {
        is_clipped: group.any(conversion => conversion.flags.is_clipped),
        is_uncalibrated: group.any(conversion => conversion.flags.is_uncalibrated),
        is_late: group.any(conversion => conversion.flags.is_late),
        follows_gap: number > (samples.last()?.number else -1) + 1,
        is_partial: group.size < size,
        is_retaken: group.any(conversion => conversion.flags.is_retaken),
      },
      conversions: group.size,
    })
  }

  samples
}

// Returns the rig's twin, whose channels are converted as often and wait as long before their gains
// rise, but don't average.
fn Rig.unaveraged(self) -> Rig {
  scan = @scanner.scan
  channels = scan.channels.map(channel => Channel {
    ..channel,
    rate_hz: channel.rate_hz * channel.averaging,
    averaging: 1,
  })

  twin = Scanner(plan.build(scan.chip, channels, scan.calibration_hz))
  Rig { scanner: Scanner { ..twin, rangers: @scanner.rangers }, adc: @adc }
}

// Returns a rig like a random one, but most of whose channels average.
fn random_averaging_rig(edit rng: random.Rng) -> Rig {
  rig = if rng.chance(0.5) { random_rig(edit rng) } else { random_calibration_rig(edit rng) }
  scan = rig.scanner.scan
  channels = scan.channels.map(channel => {
    averaging = [1, 2, 4, 5, 10, 25][rng.below(6)]
    Channel {
      ..channel,
      rate_hz: plan.SixPlaces.units(channel.rate_hz.units / averaging),
      averaging,
    }
  })

  Rig { scanner: Scanner(plan.build(scan.chip, channels, scan.calibration_hz)), adc: rig.adc }
}

// A chip whose pauses, bus errors and wild readings depend only on how many calls it has had. To
// the driver, a pause before a selection is the same as a caller that was busy.
type TroubledAdc { adc: SimulatedAdc, rng: random.Rng, pause_chance: F64, calls: Size = 0 }

TroubledAdc is Adc {
  fn select(edit self, input: Input, gain: Gain) -> Ticks fails BusError {
    @calls += 1
    if @rng.chance(@pause_chance) {
      @adc.wait(log_between(edit @rng, 1e3, 1e9).to_int_clamped(0, 1 << 40))
    }

    if @rng.chance(0.02) { @adc.fail_after(@rng.below(4)) }
    @adc.flaws.reference_share = if @rng.chance(0.01) { 0.5 } else { 1.0 }
    with Adc = edit @adc { Adc.select(input, gain) }
  }

  fn convert(edit self, not_before: Ticks) -> Conversion fails BusError {
    @calls += 1
    with Adc = edit @adc { Adc.convert(not_before) }
  }
}

test "whatever the pauses and faults, each conversion counts once, in its own sample" (seed: u32) {
  set_time_limit(120s)
  var rng = random.new(seed), rig = random_averaging_rig(edit rng)
  expect_averages_like_a_twin(edit rng, rig)
}

fn expect_averages_like_a_twin(edit rng: random.Rng, take first: Rig) {
  var rig = first, twin = rig.unaveraged()
  pause_chance = [0.0, 0.003, 0.03][rng.below(3)]
  var adc = TroubledAdc { adc: rig.adc, rng, pause_chance }, twins_adc = copy adc
  var samples = List<Sample>(), conversions = List<Sample>()
  while samples.size < 25 {
    samples.push(with Adc = edit adc { rig.scanner.next() } catch BusError {} { continue })
    while twins_adc.calls < adc.calls {
      conversions.push(with Adc = edit twins_adc { twin.scanner.next() } catch BusError {} {
        continue
      })
    }

    // A sample comes out as soon as it's finished, or its channel has a conversion of a later one.
    expect twins_adc.calls == adc.calls and twins_adc.adc.now == adc.adc.now
    sample = samples[samples.size - 1]
    last = conversions[conversions.size - 1]
    size = rig.scanner.scan.channels[sample.channel].averaging
    expect last.channel == sample.channel and last.number >= (sample.number + 1) * size - 1
    expect conversions.count(
      c => c.channel == last.channel and c.number >= (sample.number + 1) * size
    ) <= 1
  }

  for at, channel in rig.scanner.scan.channels {
    own = conversions.filter(conversion => conversion.channel == at)
    wanted = plain_averages(own, channel.averaging)
    got = samples.filter(sample => sample.channel == at)

    // Only the last can still be to come.
    expect got == wanted.first_items(got.size) and got.size >= wanted.size - 1
  }
}

test "however a caller falls behind, its averages are calibrated" (seed: u32) {
  var rng = random.new(seed), rig = random_averaging_rig(edit rng)
  for _ in 0..20 {
    expect not rig.next().flags.is_uncalibrated
    if rng.chance(0.5) { rig.pause([0.3, 3.0, 1e4][rng.below(3)] * rng.float()) }
  }
}

test "a caller that's always behind still hears from every channel that averages" {
  var rig = Rig([
    ten_by_ten(),
    Wire { ..ten_by_ten(), averaging: 256 },
    Wire { ..ten_by_ten(), rate_hz: 1_000, averaging: 1 },
  ])
  var counts = [0; 3]
  busy_ms = each(250, 10_000)
  for _ in 0..60 {
    sample = rig.next()
    expect sample.is_good() and sample.microvolts == 4_000
    counts[sample.channel] += 1
    rig.adc.wait(busy_ms * 1_000_000)
  }

  expect counts.all(count => count >= 15)
}

// 4,000 uV, with 500 uV of hum at the mains frequency and at twice and three times it.
fn humming_wire(mains_hz: MainsHertz) -> Wire {
  signal = hum(Hum { level_uv: 4_000.0, peak_uv: 500.0, hertz: F64(mains_hz), harmonics: 3 }, _)
  Wire { rate_hz: 10, ohms: 100, signal, averaging: 16, mains_hz }
}

// Checks the first samples of a humming wire. Sample 0 is at gain 1, whose codes are too coarse.
fn expect_no_hum(samples: [Sample]) {
  expect samples.size >= 10
  for number, sample in samples {
    expect sample.flags == Flags {} and sample.conversions == 16
    expect sample.time_ns == samples[0].time_ns + number * 100_000_000
    expect number == 0 or (sample.microvolts - 4_000).abs() <= 1
  }
}

test "hum cancels at the mains frequency, and at twice and three times it" {
  var rig = Rig([humming_wire(each(50, 60))])
  expect_no_hum(rig.samples(30))
}

test "a lone channel is refused as adding up exactly when its hum would show" {
  (mains_hz, rate_hz) = each((50, Hertz(50)), (50, 12.5), (50, 10), (60, 20), (60, 10), (60, 5))
  wire = Wire {
    ..humming_wire(mains_hz),
    rate_hz,
    averaging: each(1, 2, 3, 4, 5, 6, 8, 9, 10, 12, 15, 16, 18, 24),
  }

  adds_up = (Rig([wire]).scanner.scan.rows.is_empty()) catch plan.Refusal(refusal) {
    expect refusal is :hum(plan.HumRefusal { reason: :adds_up, .. })
    true
  }

  var rig = Rig([Wire { ..wire, mains_hz: none }])
  _ = rig.samples(16.ceil_div(wire.averaging))
  expect adds_up == ((rig.next().microvolts - 4_000).abs() > 1)
}

test "hum still cancels beside channels that would take the even places" {
  count = each(1, 8)
  rates: List<Hertz> = if count == 1 { [2_500, 2_500] } else { [997] }
  plain = rates.map(rate_hz => Wire { rate_hz, ohms: 100, signal: steady(1_000_000.0, _) })
  var rig = Rig(plain + List.filled(count, humming_wire(50)))
  var samples = List<Sample>(), log = List<Entry>()
  while rig.adc.now < 80_000_000 {
    (sample, entries) = rig.next_with_log()
    samples.push(sample)
    log.append(entries)
  }

  expect samples.all(sample => sample.flags == Flags {})
  for channel in plain.size..plain.size + count {
    expect_no_hum(samples.filter(sample => sample.channel == channel))
    made = log.filter(entry => entry.input == :pin(u8(channel)))
    for number, entry in made { expect entry.taken_at == made[0].taken_at + number * 450_000 }
  }

  // The others keep their rates, however uneven they are.
  for channel, rate_hz in rates {
    own = samples.filter(sample => sample.channel == channel)
    in_a_second = rate_hz.units / 1_000_000
    expect own[in_a_second].time_ns - own[0].time_ns >= 1_000_000_000
    expect own[in_a_second - 1].time_ns - own[0].time_ns < 1_000_000_000
  }
}

// Returns a rig of three channels, most of which name the mains. The chip has 24 bits, so that
// rounding can't hide any hum.
fn random_humming_rig(edit rng: random.Rng) -> Rig {
  chip = Chip { clock_hz: [1_000_000, 32_768_000, 72_000_000][rng.below(3)], bits: 24 }
  var wires = List<Wire>(), rig: Rig? = none
  while wires.size < 3 {
    mains_hz = [MainsHertz(50), 60][rng.below(2)]
    wire = Wire {
      ..humming_wire(mains_hz),
      rate_hz: [Hertz(5), 7, 10, 12, 12.5, 20, 25, 30, 50, 60][rng.below(10)],
      averaging: rng.between(1, 40),
    }

    plain = Wire {
      rate_hz: plan.SixPlaces.units(rng.between(1_000_000, 500_000_000)),
      signal: wire.signal,
    }

    more = wires + [if rng.chance(0.03) { plain } else { wire }]
    rig = Rig(more, Flaws {}, chip) catch _ { continue }
    wires = more
  }

  rig else panic("it has three channels")
}

test "in any set that's accepted, hum cancels unless a sample is late or partial" (seed: u32) {
  set_time_limit(120s)
  var rng = random.new(seed), rig = random_humming_rig(edit rng), checked = 0
  if rig.scanner.scan.channels.all(channel => channel.mains_hz is none) { return }
  while checked < 10 {
    sample = rig.next()
    expect sample.is_good()
    if rig.scanner.scan.channels[sample.channel].mains_hz is none { continue }
    if rng.chance(0.2) {
      rig.adc.wait(log_between(edit rng, 1e4, 1e9).to_int_clamped(0, 1 << 40))
    }

    if sample.flags.is_late or sample.flags.is_partial { continue }

    expect (sample.microvolts - 4_000).abs() <= 1
    checked += 1
  }
}

// README.md gives the figures in these two tests.
test "a little hum is left if the mains is 0.1% off its frequency" {
  (averaging, harmonic, percent) = each(
    (16, 1.0, 0.12),
    (16, 2.0, 0.21),
    (16, 3.0, 1.5),
    (32, 1.0, 0.10),
    (32, 2.0, 0.12),
    (32, 3.0, 0.15),
  )
  signal = sine(1_000_000.0, harmonic * 50.05, _)
  var rig =
    Rig([Wire { ..humming_wire(50), signal, averaging }], chip: Chip { bits: 24, max_gain: :x1 })

  // That's long enough for the hum to slip by half a cycle.
  worst_uv =
    rig.samples(100).map(sample => sample.microvolts.abs()).max() else panic("there are some")
  expect (F64(worst_uv) / 10_000.0 / percent - 1.0).abs() < 0.05
}

test "one late conversion lets in no more hum than its delay explains" {
  (delay_us, most_uv) = each((100, 1), (6_000, 51))
  var rig = Rig([Wire { ..humming_wire(50), signal: sine(500.0, 50.0, _) }])
  _ = rig.samples(2)

  // A bus error hands control back just before one of sample 2's conversions.
  number = each(32..48)
  while rig.now_ns() < rig.place_ns(0, number - 1) {
    rig.adc.fail_after(2)
    expect rig.next() fails BusError {}
  }

  rig.hold_up(0, number, delay_us * 1_000)
  sample = rig.next()
  expect sample.flags == Flags { is_late: true } and sample.microvolts.abs() <= most_uv
}

// 4,000 uV at 1 kHz, which is at gain 128 from sample 16.
fn quiet_wire() -> Wire {
  Wire { rate_hz: 1_000, ohms: 100, signal: steady(4_000.0, _), wants_retakes: true }
}

// Returns a rig whose first wire has a pulse at its conversions 40, 80 and so on.
fn pulsed_rig(wires: [Wire], loud_uv: F64 = 1e6, width: F64 = 0.000_5) -> Rig {
  var rig = Rig(wires)
  first = in_seconds(rig.place_ns(0, 40))
  rig.adc.sensors[0].signal = pulses(Pulses { loud_uv, first, width, period: 0.04 }, _)
  rig
}

fn pin_gains(log: [Entry]) -> List<Gain> { log.filter(Entry.is_pin).map(entry => entry.gain) }

test "each pulse on a quiet line is retaken at gain 1, and is a good reading" {
  level_uv = each(1_000_000, -1_000_000)
  var rig = pulsed_rig([quiet_wire()], F64(level_uv))
  for number in 0..=3_000 {
    (sample, log) = rig.next_with_log()
    expect sample.number == number and sample.is_good()
    if number == 0 or number % 40 != 0 {
      expect sample.microvolts == 4_000 and sample.flags == Flags {}
      continue
    }

    expect sample.microvolts == level_uv and sample.flags == Flags { is_retaken: true }
    expect sample.gain == :x1 and pin_gains(log) == [Gain.x128, :x1]
    times_ns = log.last_items(2).map(entry => rig.nanoseconds(entry.taken_at))
    expect times_ns[0] == rig.place_ns(sample.channel, sample.number)
      and times_ns[1] == sample.time_ns
    expect 6_000 <= times_ns[1] - times_ns[0] <= 25_000
  }
}

test "each pulse clips if the channel doesn't ask for retakes" {
  var rig = pulsed_rig([Wire { ..quiet_wire(), wants_retakes: false }])
  flagged = rig.samples(3_001).filter(sample => sample.flags != Flags {})
  expect flagged.map(s => (s.number, s.microvolts, s.gain, s.flags))
    == List.filled_by(75, at => (40 * (at + 1), 16_000, Gain.x128, Flags { is_clipped: true }))
}

test "a retake counts toward the next gain like any conversion at gain 1" {
  var rig = pulsed_rig([quiet_wire()])
  expect rig.samples(80)[16..].map(sample => sample.gain)
    == List.filled(24, Gain.x128) + List.filled(32, Gain.x1) + List.filled(8, Gain.x128)
}

// Returns a rig whose signal steps to this level just before sample 40, which is the next.
fn stepped_rig(level_uv: F64, chip: Chip = Chip {}) -> Rig {
  var rig = Rig([quiet_wire()], Flaws {}, chip)
  rig.adc.sensors[0].signal = step(4_000.0, level_uv, in_seconds(rig.place_ns(0, 40)) - 0.000_1, _)
  _ = rig.samples(40)
  rig
}

test "a retake that clips isn't good, and nothing is retaken at gain 1" {
  var rig = stepped_rig(2_500_000.0)
  for number in 40..=42 {
    (sample, log) = rig.next_with_log()
    expect (sample.number, sample.microvolts, sample.gain) == (number, 2_047_938, Gain.x1)
    expect sample.flags == Flags { is_clipped: true, is_retaken: number == 40 }
    expect not sample.is_good() and pin_gains(log).size == if number == 40 { 2 } else { 1 }
  }
}

test "a spike that's gone by the retake doesn't show" {
  var rig = pulsed_rig([quiet_wire()], 1e6, 0.000_002)
  sample = rig.samples(41)[40]
  expect (sample.microvolts, sample.gain) == (4_000, Gain.x1)
  expect sample.flags == Flags { is_retaken: true }
}

test "a code that's short of the end of the range isn't retaken" {
  var rig = stepped_rig(15_000.0)
  expect rig.samples(2).map(s => (s.number, s.microvolts, s.gain, s.flags))
    == [(40, 15_000, Gain.x128, Flags {}), (41, 15_000, :x64, Flags {})]
}

test "nothing is retaken only for being near the pin's clamp" {
  var rig = stepped_rig(1e6, Chip { clamp_uv: 12_000 })
  (sample, log) = rig.next_with_log()
  expect sample.flags == Flags { is_clipped: true } and pin_gains(log) == [Gain.x128]
}

test "a retake is uncalibrated if gain 1 is, whatever the first try was" {
  var rig = pulsed_rig([quiet_wire()])
  rig.adc.flaws.gain_errors[0] = -0.2
  expect rig.samples(41)[39..].map(sample => sample.flags)
    == [Flags {}, Flags { is_uncalibrated: true, is_retaken: true }]
}

test "a retake doesn't make the channel in the next slot late" {
  var rig = pulsed_rig([quiet_wire(), Wire { ..quiet_wire(), wants_retakes: false }])
  rows = rig.scanner.scan.rows
  expect rows[1].slot.start == rows[0].slot.start + rows[0].slot.length
  expect rig.samples(200).filter(s => s.flags != Flags {}).map(s => (s.channel, s.number, s.flags))
    == [(0, 40, Flags { is_retaken: true }), (0, 80, Flags { is_retaken: true })]
}

test "a late first try is retaken at once, even if another turn has begun, and stays late" {
  // Some of these first tries run into the references' turn, and the last into the channel's next.
  var rig = Rig([quiet_wire()])
  number = each(32..48)
  _ = rig.samples(number)
  rig.adc.sensors[0].signal = steady(1e6, _)
  delay_ns = each(-14_000, 0, 10_000, 975_000)
  rig.adc.wait(rig.place_ns(0, number) + delay_ns - rig.now_ns())

  // If a reference is owed a reading first, the last is dropped before it's tried at all.
  (sample, log) = rig.next_with_log()
  follows_gap = delay_ns == 975_000 and not log[0].is_pin()
  expect sample.number == number + Int(follows_gap)
  expect sample.flags == Flags { is_late: true, is_retaken: true, follows_gap }
  expect pin_gains(log.last_items(2)) == [Gain.x128, :x1]
}

test "in an average, a retake counts as the conversion that it replaces" {
  var rig = Rig([Wire { ..ten_by_ten(), wants_retakes: true }])
  _ = rig.samples(4)
  first = in_seconds(rig.place_ns(0, each(50..60)))
  rig.adc.sensors[0].signal = pulses(Pulses { first }, _)
  samples = rig.samples(3)
  expect samples.map(s => (s.number, s.microvolts, s.conversions, s.flags)) == [
    (4, 4_000, 10, Flags {}),
    (5, 103_600, 10, Flags { is_retaken: true }),
    (6, 4_000, 10, Flags {}),
  ]

  expect samples[1].gain == :x1 and samples[1].is_good()
}

test "a retake lets hum through, and is flagged alike whether or not its channel names the mains" {
  // The gain has risen by the time that the hum begins.
  wire = Wire {
    ..humming_wire(50),
    signal: hum(Hum { peak_uv: 1e6, hertz: 150.0, begins_at: 0.2 }, _),
    ohms: each(100, 100_000),
    wants_retakes: true,
  }

  var rig = Rig([wire, Wire { ..wire, mains_hz: none }], chip: Chip { bits: 24 })
  samples = rig.samples(12)
  for sample in samples {
    is_retaken = sample.number == 2
    expect sample.flags == Flags { is_retaken }
    expect sample.is_good() and (sample.microvolts.abs() > 1) == is_retaken
  }
}

// README.md gives these figures.
test "a retake lets in no more hum than its delay explains" {
  (ohms, most_uv) = each((100, 70), (1_000_000, 3_750))
  wire = Wire { ..quiet_wire(), rate_hz: 10, ohms, averaging: 32, mains_hz: 50 }
  var rig = Rig([wire])
  _ = rig.samples(2)

  // Sample 2's first conversion clips. The hum is steepest in the first of these.
  start = in_seconds(rig.place_ns(0, 64))
  errors_uv = [1.0, 45.0, 90.0, 170.0, 260.0].map(degrees => {
    rises_at = start - degrees / (360.0 * 50.0)
    var humming = copy rig
    humming.adc.sensors[0].signal =
      hum(Hum { peak_uv: 1e6, hertz: 50.0, begins_at: start - 0.001, rises_at }, _)
    sample = humming.next()
    expect sample.flags == Flags { is_retaken: true }
    sample.microvolts.abs()
  })

  // The conversions' rounding adds a microvolt.
  expect errors_uv.all(error_uv => error_uv <= most_uv + 1) and errors_uv[0] >= most_uv * 99 / 100
}

// Here a gain can go 2.3 rounds between batches, and the two tries take another 0.75 to settle.
test "gain 1's correction doesn't expire while a late sample and its retake settle" {
  wire = Wire { rate_hz: 13, ohms: 90_000_000, signal: steady(70_000.0, _), wants_retakes: true }
  var rig = Rig([wire], Flaws {}, Chip { max_gain: :x16 }, 10)
  expect rig.scanner.scan.rows[1].conversions == 64

  _ = rig.samples(ranging.window)
  for _ in 0..150 {
    var paused = copy rig
    paused.pause(1.09)
    paused.adc.sensors[0].signal = steady(1e6, _)
    samples = paused.samples(2)
    expect samples[0].flags.is_retaken and samples.all(sample => sample.is_good())
    expect rig.next().flags == Flags {}
  }
}

// Steps channel 0 to 1 V, and has the bus fail in the retake, at its selection or its conversion.
fn Rig.fail_in_retake(edit self, fails_to_convert: Bool) {
  @adc.sensors[0].signal = steady(1e6, _)
  var trial = copy self
  first_try = trial.next_with_log().1.size - 2
  @adc.fail_after(2 * (first_try + 1) + Int(fails_to_convert))
  expect @next() fails BusError {}
  expect @adc.input == :pin(0) and @adc.gain == :x1
}

test "after a bus error in a retake, the next call makes it" {
  var rig = pulsed_rig([quiet_wire()])
  _ = rig.samples(40)

  // The first try takes two calls. A conversion that fails uses up the retake's place.
  fails_to_convert = each(false, true)
  rig.adc.fail_after(2 + Int(fails_to_convert))
  expect rig.next() fails BusError {}
  expect rig.adc.input == :pin(0) and rig.adc.gain == :x1

  (sample, log) = rig.next_with_log()
  expect (sample.number, sample.microvolts, sample.gain) == (40, 1_000_000, Gain.x1)
  expect sample.flags == Flags { is_retaken: true, is_late: fails_to_convert } and log.size == 1

  next = rig.next()
  expect next.number == 41
    and next.flags == Flags {}
    and next.time_ns == rig.place_ns(next.channel, next.number)
}

test "a retake that was held up comes before the references, until its sample is dropped" {
  var rig = Rig([quiet_wire()])
  number = each(32..48)
  _ = rig.samples(number)
  rig.fail_in_retake(each(false, true))

  // The caller comes back on the last tick before the next turn, or on the first of that turn.
  is_dropped = each(false, true)
  ticks = rig.scanner.origin + (number + 1) * 72_000 - Int(not is_dropped) - rig.adc.now
  rig.adc.wait(rig.nanoseconds(ticks))

  (sample, log) = rig.next_with_log()
  expect (sample.microvolts, sample.gain) == (1_000_000, Gain.x1) and pin_gains(log).size == 1
  expect sample.number == number + Int(is_dropped) and sample.flags.follows_gap == is_dropped
  expect sample.flags.is_retaken != is_dropped and (is_dropped or log.size == 1)
  expect not rig.next().flags.is_retaken
}

test "a retake that was held up for many rounds is still flagged, and calibrated" {
  var rig = Rig([Wire { ..quiet_wire(), rate_hz: 1 }], calibration_hz: 10)
  _ = rig.samples(ranging.window)
  rig.fail_in_retake(each(false, true))
  rig.pause(each(2.0, 2.9, 3.0, 9.0))

  (sample, log) = rig.next_with_log()
  expect (sample.number, sample.microvolts, sample.gain) == (16, 1_000_000, Gain.x1)
  expect sample.flags == Flags { is_retaken: true, is_late: true }
    and count_readings(log) <= 2 * 128
  expect rig.next().flags == Flags {}
}

// Returns a rig like this one, but with pulses on every pin, and with most channels asking for
// retakes. Its rates are lowered until those fit, and then no longer suit the mains.
fn Rig.with_retakes(self, edit rng: random.Rng) -> Rig {
  scan = @scanner.scan
  var channels = scan.channels.map(channel => Channel { ..channel, wants_retakes: rng.chance(0.8) })
  var calibration_hz = scan.calibration_hz, adc = copy @adc
  loop {
    table = plan.build(scan.chip, channels, calibration_hz) catch _ {
      for edit channel in channels {
        channel.rate_hz = a_tenth_less(channel.rate_hz)
        channel.mains_hz = none
      }

      calibration_hz = a_tenth_less(calibration_hz)
      continue
    }

    for at, channel in channels {
      period = F64(rng.between(20, 60)) * 1e6 / F64(channel.rate_hz.units * channel.averaging)
      loud_uv = log_between(edit rng, 1e5, 9e6) * [1.0, -1.0][rng.below(2)]
      quiet_uv = log_between(edit rng, 10.0, 1e5)

      // It's loud for the last twentieth of each period.
      shape = Pulses { quiet_uv, loud_uv, first: 0.975 * period, width: 0.05 * period, period }
      adc.sensors[at].signal = pulses(shape, _)
    }

    return Rig { scanner: Scanner(table), adc }
  }
}

fn a_tenth_less(rate_hz: Hertz) -> Hertz { plan.SixPlaces.units(rate_hz.units * 9 / 10) }

// Says that a conversion should be retaken, going by its code alone.
fn Rig.calls_for_retake(self, entry: Entry) -> Bool {
  :pin(pin) = entry.input else return false
  top = (1 << (@scanner.scan.chip.bits - 1)) - 1
  @scanner.scan.channels[pin].wants_retakes
    and entry.gain != :x1
    and (entry.code == top or entry.code == -top - 1)
}

test "any table with retakes runs on time, and retakes just what clipped, at once" (seed: u32) {
  set_time_limit(120s)
  var rng = random.new(seed), rig = random_rig(edit rng).with_retakes(edit rng)
  for _ in 0..400 {
    (sample, log) = rig.next_with_log()
    first = log.find_where(Entry.is_pin) else panic("a pin was converted")
    is_retaken = rig.calls_for_retake(log[first])
    expect log[first..].map(entry => entry.input)
      == List.filled(1 + Int(is_retaken), Input.pin(u8(sample.channel)))

    last = log[log.size - 1]
    expect sample.gain == last.gain and (not is_retaken or last.gain == :x1)
    expect sample.time_ns == rig.nanoseconds(last.taken_at)
    expect sample.flags == Flags { is_clipped: sample.flags.is_clipped, is_retaken }
    if sample.is_good() { expect rig.error_codes(sample) <= max_error_codes }
  }
}

test "whatever the pauses and bus errors, retakes are flagged, single and calibrated" (seed: u32) {
  set_time_limit(120s)
  var rng = random.new(seed), rig = random_calibration_rig(edit rng).with_retakes(edit rng)
  var log = List<Entry>(), numbers = List.filled(rig.adc.sensors.size, -1)
  for _ in 0..300 {
    // A first try takes two calls, so these errors are often in a retake.
    if rng.chance(0.5) { rig.adc.fail_after(rng.between(2, 3)) }
    returned = some(rig.next()) catch BusError {} { none }
    log.extend(rig.logger.log)
    is_retaking = log.last() is some(entry) and rig.calls_for_retake(entry)
    if rng.chance(if is_retaking { 0.7 } else { 0.05 }) {
      rig.pause([0.01, 0.3, 4.0][rng.below(3)] * rng.float())
    }

    sample = returned else continue

    // These are all the pins that have been converted since the last sample.
    made = replace(edit log, []).filter(Entry.is_pin)
    has_clipped = rig.calls_for_retake(made[0])
    expect made.size == 1 + Int(has_clipped)
    expect made.all(entry => entry.input == :pin(u8(sample.channel)))
    expect sample.time_ns == rig.nanoseconds(made[made.size - 1].taken_at)
    if has_clipped { expect sample.gain == :x1 }

    // Only a first try that was dropped goes without the flag.
    first_ns = rig.nanoseconds(made[0].taken_at)
    earlier = replace(edit numbers[sample.channel], sample.number)
    if not has_clipped { expect not sample.flags.is_retaken }
    if has_clipped and not sample.flags.is_retaken { expect sample.flags.follows_gap }
    if sample.flags.is_retaken {
      expect first_ns >= rig.place_ns(sample.channel, sample.number)
    }

    expect sample.number > earlier and sample.flags.follows_gap == (sample.number > earlier + 1)

    expect not sample.flags.is_uncalibrated
    if sample.is_good() { expect rig.error_codes(sample) <= max_error_codes }
  }
}

test "whatever the pauses and faults, each retake counts once, in its own sample" (seed: u32) {
  set_time_limit(120s)
  var rng = random.new(seed), rig = random_averaging_rig(edit rng).with_retakes(edit rng)
  expect_averages_like_a_twin(edit rng, rig)
}

test "a small signal with steady hum gives good samples, at one gain" {
  (rate_hz, level_uv) = each((Hertz(0.2), 12_000), (10, 10_000))
  wire = Wire {
    rate_hz,
    ohms: 100,
    signal: hum(Hum { level_uv: F64(level_uv), peak_uv: 20_000.0, hertz: 50.0 }, _),
    averaging: 256,
    mains_hz: 50,
    wants_retakes: each(false, true),
  }

  var rig = Rig([wire])
  for number, sample in rig.samples(100) {
    expect sample.flags == Flags {} and sample.microvolts == level_uv
    expect sample.gain == if number == 0 { Gain.x1 } else { Gain.x32 }
  }
}

// Returns the gains of a lone channel's next few conversions.
fn Rig.next_gains(edit self, count: Size) -> List<Gain> {
  var gains = List<Gain>()
  while gains.size < count { gains.append(pin_gains(@next_with_log().1)) }
  gains.first_items(count)
}

test "the gain rises after a whole sample's conversions, or 16 if that's more" {
  (averaging, wait) = each((256, 256), (32, 32), (17, 17), (16, 16), (4, 16), (1, 16))
  var rig = Rig([Wire { ..ten_by_ten(), averaging }])
  expect rig.next_gains(wait + 1) == List.filled(wait, Gain.x1) + [Gain.x128]
}

test "a gain that couldn't be calibrated is tried again after just as long" {
  (averaging, wait) = each((256, 256), (32, 32), (4, 16))
  var flaws = Flaws {}
  flaws.gain_errors[7] = -0.2

  // The fault clears after the first wait, and the references show that during the second.
  rate_hz = Hertz(if averaging == 4 { 4 } else { 1 })
  var rig = Rig([Wire { ..ten_by_ten(), rate_hz, averaging }], flaws, calibration_hz: 4)
  expect rig.next_gains(wait) == List.filled(wait, Gain.x1)
  rig.adc.flaws = Flaws {}
  expect rig.next_gains(wait + 1) == List.filled(wait, Gain.x64) + [Gain.x128]
}

// Returns a rig of one channel that names the mains, with any rate and N that are accepted. Its
// signal is within 4/5 of gain 1's range, and its hum, which has any phase, takes it through zero.
fn random_steady_hum_rig(edit rng: random.Rng) -> Rig {
  chip = Chip { bits: rng.between(8, 24), max_gain: Gain.all[rng.between(4, 7)] }
  var flaws = Flaws {
    offset_uv: 2_000.0 * rng.float(),
    gain_errors: [0.04 * rng.float() - 0.02; 8],
  }

  if rng.chance(0.3) { flaws.gain_errors[rng.between(1, 7)] = -0.2 }

  mains_hz = [MainsHertz(50), 60][rng.below(2)]
  peak_uv = log_between(edit rng, 5_000.0, 800_000.0)
  level_uv = peak_uv * (1.0 - rng.float().powi(2)) * [1.0, -1.0][rng.below(2)]
  signal = hum(Hum { level_uv, peak_uv, hertz: F64(mains_hz) }, _)
  loop {
    wire = Wire {
      rate_hz: [Hertz(0.1), 0.2, 0.5, 1, 2, 5, 10, 12, 12.5, 20, 25, 30, 50, 60][rng.below(14)],
      ohms: 100,
      signal,
      averaging: rng.between(1, 256),
      mains_hz,
      wants_retakes: rng.chance(0.3),
    }

    var rig = Rig([wire], flaws, chip) catch _ { continue }
    rig.adc.wait(rng.below(20_000_000))
    return rig
  }
}

test "a steady level with steady hum never clips while the caller keeps up" (seed: u32) {
  set_time_limit(120s)
  var rng = random.new(seed)
  for _ in 0..10 {
    var rig = random_steady_hum_rig(edit rng)

    // That's time for the gain to rise twice, and then to meet every phase of the hum.
    for sample in rig.samples(3 * 16.ceil_div(rig.scanner.scan.channels[0].averaging)) {
      expect sample.flags == Flags {}
    }
  }
}

test "a retake alone doesn't make a sample late, even if its channel names the mains" {
  var rig = Rig([Wire { ..ten_by_ten(), averaging: 32, mains_hz: 50, wants_retakes: true }])
  _ = rig.samples(10)
  step_ns = (rig.place_ns(0, 10 * 32 + 15) + rig.place_ns(0, 10 * 32 + 16)) / 2
  rig.adc.sensors[0].signal = step(4_000.0, 1e6, in_seconds(step_ns), _)

  // A caller that pauses has the sample's first conversion made 1 ms after its place.
  is_late = each(false, true)
  if is_late { rig.hold_up(0, 10 * 32, 1_000_000) }

  expect rig.samples(2).map(s => (s.number, s.microvolts, s.gain, s.conversions, s.flags)) == [
    (10, 502_000, Gain.x1, 32, Flags { is_retaken: true, is_late }),
    (11, 1_000_000, Gain.x1, 32, Flags {}),
  ]
}

test "a caller that keeps up is never late, whatever its channels ask for" (seed: u32) {
  set_time_limit(120s)
  var rng = random.new(seed)
  first = if rng.chance(0.5) {
    random_humming_rig(edit rng)
  } else {
    random_averaging_rig(edit rng)
  }

  var rig = first.with_retakes(edit rng)
  for sample in rig.samples(40) {
    Flags { is_clipped, is_retaken, .. } = sample.flags
    expect sample.flags == Flags { is_clipped, is_retaken }
  }
}

test "twelve channels whose frame needs 6 reference readings are scanned, evenly" {
  wires = List.filled(12, Wire { rate_hz: 25, signal: steady(4_000.0, _) })
  var rig = Rig(wires, chip: Chip { conversion_ns: 2_000_000 })
  expect 12.all_below(channel => rig.scanner.scan.jitter_ns(channel) == 0)
  for sample in rig.samples(3_000) {
    expect sample.flags == Flags {} and sample.microvolts == 4_000
  }

  rig.pause(10.0)
  expect rig.samples(3_000).all(sample => sample.is_good())
}

// Returns a rig that a plain round robin serves with 1% to spare, with any number of reference
// readings in its frame. Most have few gains, since a turn is then a large part of a round.
fn random_round_robin_rig(edit rng: random.Rng) -> Rig {
  max_gain = Gain.all[[0, 0, 1, rng.below(8)][rng.below(4)]]
  chip = Chip { conversion_ns: rng.between(2_000, [20_000, 200_000][rng.below(2)]), max_gain }
  readings = readings_per_gain * (Int(max_gain) + 1)
  group = readings - rng.below([4, readings][rng.below(2)])

  var wires = List.filled_by(rng.between(1, 3), _ => random_wire(edit rng, 100.0))
  sources = wires.map(wire => wire.ohms) + List.filled(group, chip.reference_ohms)
  busy = sources.sum(ohms => chip.ticks_for(chip.settling_ns(ohms, max_gain)) + chip.busy_ticks())
  frames_microhertz = chip.clock_hz * 990_000 / busy
  for edit wire in wires { wire.rate_hz = plan.SixPlaces.units(frames_microhertz) }

  readings_microhertz = group * frames_microhertz - rng.below(frames_microhertz * 9 / 10)
  Rig(wires, Flaws {}, chip, plan.SixPlaces.units(readings_microhertz / readings))
}

test "any round robin is on time and calibrated while its caller keeps up" (seed: u32) {
  set_time_limit(120s)
  var rng = random.new(seed), rig = random_round_robin_rig(edit rng)
  for sample in rig.samples(300) {
    expect sample.flags == Flags { is_clipped: sample.flags.is_clipped }
  }
}

test "however a caller falls behind a round robin, its samples are calibrated" (seed: u32) {
  set_time_limit(120s)
  var rng = random.new(seed), rig = random_round_robin_rig(edit rng)
  for _ in 0..60 {
    if rng.chance(0.5) { rig.pause([0.3, 3.0, 10.0][rng.below(3)] * rng.float()) }
    if rng.chance(0.2) { rig.adc.fail_after(rng.below(60)) }
    sample = rig.next() catch BusError {} { continue }
    expect not sample.flags.is_uncalibrated
  }
}

// A batch can take three turns, which come to 3.3 rounds if a frame is skipped between them.
test "a round robin with 14 readings at gain 1 alone stays on time" {
  wire = Wire { rate_hz: 12.2, ohms: 176_000_000, signal: steady(70_000.0, _) }
  var rig = Rig([wire], Flaws {}, Chip { conversion_ns: 1_000_000, max_gain: :x1 }, 10)
  expect rig.scanner.scan.rows[1].conversions == 14
  expect rig.samples(500).all(sample => sample.flags == Flags {})
}

// Two rounds hold two whole turns, which are 22 readings, and a gain can need 31 after a pause.
test "a round robin with 11 readings at gain 1 alone is calibrated after a pause" {
  wire = Wire { rate_hz: 15, ohms: 143_000_000, signal: steady(70_000.0, _) }
  var rig = Rig([wire], Flaws {}, Chip { conversion_ns: 1_000_000, max_gain: :x1 }, 10)
  expect rig.scanner.scan.rows[1].conversions == 11

  _ = rig.samples(each(1..20))
  rig.pause(10.0)
  expect rig.samples(5).all(sample => sample.is_good())
}

// README.md gives this, and the estimates that the next two tests make from it.
fn idle_share(scan: ScanTable) -> F64 {
  1.0 - scan.rows.sum(row => F64(row.slot.length) * F64(row.rate.samples) / F64(row.rate.ticks))
}

test "a short pause is made up from the table's idle time, and a full table has none" {
  chip = Chip { clock_hz: 2_000, hold_picofarads: 0, max_gain: :x1 }
  wires = [Hertz(500), 250].map(rate_hz => Wire { rate_hz, ohms: 0, signal: steady(4_000.0, _) })
  (calibration_hz, idle) = each((Hertz(15), 0.01), (15.624, 0.000_016), (15.625, 0.0))
  var rig = Rig(wires, Flaws {}, chip, calibration_hz)
  expect (idle_share(rig.scanner.scan) - idle).abs() < 1e-9

  _ = rig.samples(100)
  rig.adc.wait(1_000_000)
  resumed_ns = rig.now_ns()
  for at, sample in rig.samples(10_000) {
    expect sample.is_good() and not sample.flags.follows_gap
    if sample.flags.is_late {
      expect F64(sample.time_ns - resumed_ns) * idle <= 1e6 and (calibration_hz != 15 or at < 100)
    }
  }
}

test "after any pause, a scan is back in step as soon as its idle time allows" (seed: u32) {
  set_time_limit(120s)
  var rng = random.new(seed)
  var rig = match rng.below(3) {
    0 => random_rig(edit rng)
    1 => random_calibration_rig(edit rng)
    else => random_round_robin_rig(edit rng)
  }

  _ = rig.samples(rng.between(1, 50))
  paused_at = rig.adc.now
  rig.pause(log_between(edit rng, 1e-4, 10.0))

  scan = rig.scanner.scan
  references = scan.rows[scan.channels.size]
  readings = 2 * readings_per_gain * (Int(references.max_gain) + 1)
  slots = scan.rows.sum(row => row.slot.length)
  owed =
    min(rig.adc.now - paused_at, slots + readings * references.slot.length / references.conversions)
  until = F64(rig.adc.now) + F64(owed + 2 * slots) / idle_share(scan)

  var on_time = 0
  while on_time < 50 {
    is_late = rig.next().flags.is_late
    expect not is_late or F64(rig.adc.now) <= until
    on_time = if is_late { 0 } else { on_time + 1 }
  }
}
