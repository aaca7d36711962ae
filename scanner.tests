// The rig that a whole scan is tested on, which is here because it reads a Scanner's private
// fields. The tests are in tests/, with a file for each subject.

import ./chip { Chip, Ohms }
import ./plan { Averaging, Channel, Hertz, MainsHertz }
import ./simulated { Flaws, Sensor, SimulatedAdc }

// A scanner, wired to a simulated chip.
pub data Rig { scanner: Scanner, adc: SimulatedAdc, logger: Logger = Logger {} }

// A sensor, and how often to sample it. Each goes on the next pin.
pub data Wire {
  rate_hz: Hertz,
  ohms: Ohms = 1_000,
  signal: fn(F64) -> F64,
  max_gain: Gain = :x128,
  averaging: Averaging = 1,
  mains_hz: MainsHertz? = none,
  wants_retakes: Bool = false,
}

pub fn Rig.new(
  wires: [Wire],
  flaws: Flaws = Flaws {},
  chip: Chip = Chip {},
  calibration_hz: Hertz = 1,
) -> Rig fails plan.Refusal {
  channels = List.filled_by(wires.size, at => Channel {
    pin: u8(at),
    rate_hz: wires[at].rate_hz,
    source_ohms: wires[at].ohms,
    max_gain: wires[at].max_gain,
    averaging: wires[at].averaging,
    mains_hz: wires[at].mains_hz,
    wants_retakes: wires[at].wants_retakes,
  })

  sensors = wires.map(wire => Sensor { source_ohms: wire.ohms, signal: wire.signal })
  Rig {
    scanner: Scanner(plan.build(chip, channels, calibration_hz)),
    adc: SimulatedAdc(chip, sensors, flaws),
  }
}

// One conversion, and what was selected for it.
pub data Entry { input: Input, gain: Gain, code: i32, taken_at: Ticks }

pub fn Entry.is_pin(self) -> Bool { @input is :pin(_) }

// Passes each call on to the chip, and notes what was converted.
pub type Logger { input: Input = :zero, gain: Gain = :x1, pub log: List<Entry> = [] }

Logger is Adc {
  fn select(edit self, input: Input, gain: Gain) -> Ticks fails BusError {
    (@input, @gain) = (input, gain)
    Adc.select(input, gain)
  }

  fn convert(edit self, not_before: Ticks) -> Conversion fails BusError {
    conversion = Adc.convert(not_before)
    Conversion { code, taken_at } = conversion
    @log.push(Entry { input: @input, gain: @gain, code, taken_at })
    conversion
  }
}

// Takes a sample, and returns it with all that the call converted. If the call fails, that's left
// in the logger.
pub fn Rig.next_with_log(edit self) -> (Sample, List<Entry>) fails BusError {
  @logger.log.clear()
  sample = with Adc = edit @adc {
    with Adc = edit @logger { @scanner.next() }
  }

  // The chip only knows about its last conversion, so it can't check an average.
  if @scanner.scan.channels[sample.channel].averaging == 1 {
    expect @adc.input == :pin(u8(sample.channel)) and @adc.gain == sample.gain
    if @adc.has_clipped { expect sample.flags.is_clipped and not sample.is_good() }
  }

  (sample, @logger.log)
}

pub fn Rig.next(edit self) -> Sample fails BusError { @next_with_log().0 }

pub fn Rig.samples(edit self, count: Size) -> List<Sample> fails BusError {
  List.filled_by(count, _ => @next())
}

// Returns a channel's next sample, and passes over the others'.
pub fn Rig.next_of(edit self, channel: Size) -> Sample fails BusError {
  loop {
    sample = @next()
    if sample.channel == channel { return sample }
  }
}

// Returns the gains of a lone channel's next few conversions.
pub fn Rig.next_gains(edit self, count: Size) -> List<Gain> fails BusError {
  var gains = List<Gain>()
  while gains.size < count { gains.append(pin_gains(@next_with_log().1)) }
  gains.first_items(count)
}

// Runs the scan for a while, and returns the reference readings that were made in that time.
pub fn Rig.references_in(edit self, nanoseconds: Size) -> List<Entry> fails BusError {
  until = @adc.now + @scanner.scan.chip.ticks_for(nanoseconds)
  var log = List<Entry>()
  while @adc.now < until { log.append(@next_with_log().1) }
  log.filter(entry => not entry.is_pin() and entry.taken_at < until)
}

pub fn pin_gains(log: [Entry]) -> List<Gain> { log.filter(Entry.is_pin).map(entry => entry.gain) }

pub fn count_readings(log: [Entry]) -> Size { log.count(entry => not entry.is_pin()) }

// Lets this many rounds of the references go by.
pub fn Rig.pause(edit self, rounds: F64) {
  @adc.wait((rounds * 1e15 / F64(@scanner.scan.calibration_hz.units)).to_int_clamped(0, 1 << 50))
}

// Keeps the caller busy, so that a conversion that's next is made this long after its place. Its
// pin is only selected once the caller is back, and then has to settle.
pub fn Rig.hold_up(edit self, channel: Size, number: Int, delay_ns: Int) fails BusError {
  settling_ns = @nanoseconds(@scanner.scan.rows[channel].settling)
  @adc.wait(@place_ns(channel, number) + delay_ns - settling_ns - @now_ns())
}

// Works out from the table when one of a channel's conversions should be made.
pub fn Rig.place_ns(self, channel: Size, number: Int) -> Int fails BusError {
  // The table's time 0 isn't known until the first calibration is over.
  if @scanner.first_readings_left > 0 {
    var started = copy self
    _ = started.next()
    return started.place_ns(channel, number)
  }

  plan.Row { slot, rate, settling, .. } = @scanner.scan.rows[channel]
  turn = number.mul_div(rate.ticks, slot.stride * rate.samples, :up) else panic("it fits")
  @nanoseconds(@scanner.origin + slot.start + turn * slot.stride + settling)
}

pub fn Rig.nanoseconds(self, ticks: Ticks) -> Int { @scanner.scan.chip.nanoseconds(ticks) }

pub fn Rig.now_ns(self) -> Int { @nanoseconds(@adc.now) }

pub fn in_seconds(nanoseconds: Int) -> F64 { F64(nanoseconds) * 1e-9 }

// Without noise or drift, a sample can be half a code out from rounding and half from settling.
// Each reference can be half a code out too, and at negative full scale those count 7/3 and 4/3
// times. That makes 2.84, and a gain that's 2% low makes each code worth a little more.
pub const max_error_codes = 2.9

// Returns how far a sample is from the true signal at its timestamp, in codes at its gain.
pub fn Rig.error_codes(self, sample: Sample) -> F64 {
  chip = @scanner.scan.chip
  true_uv = @adc.sensors[sample.channel].signal(in_seconds(sample.time_ns))
  code_uv = F64(chip.full_scale_uv) / F64(chip.half_range() * sample.gain.factor)

  // Rounding to a whole microvolt isn't counted.
  max((F64(sample.microvolts) - true_uv).abs() - 0.5, 0.0) / code_uv
}

// Returns the rig's twin, whose channels are converted as often and wait as long before their gains
// rise, but don't average.
pub fn Rig.unaveraged(self) -> Rig fails plan.Refusal {
  scan = @scanner.scan
  channels = scan.channels.map(channel => Channel {
    ..channel,
    rate_hz: channel.rate_hz * channel.averaging,
    averaging: 1,
  })

  twin = Scanner(plan.build(scan.chip, channels, scan.calibration_hz))
  Rig { scanner: Scanner { ..twin, rangers: @scanner.rangers }, adc: @adc }
}
