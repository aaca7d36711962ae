// A simulated converter, with the faults of a real one: charge left by the previous input, a slow
// amplifier, clipping, noise, and an offset and a scale that drift.
//
// It has a clock of its own, so it runs as fast as it can. It works from the physics, in floats,
// and doesn't use the driver's settling times or scaling, so that it can show up a mistake in them.

pub module

import random

import ./chip { Adc, BusError, Chip, Conversion, Gain, Input, Ticks }

// A source on one of the pins. `signal` gives its microvolts at a time in seconds.
pub data Sensor { source_ohms: chip.Ohms, signal: fn(F64) -> F64 }

// Signals for a Sensor. Leave the time open, as in `signal: steady(1500.0, _)`.
pub fn steady(microvolts: F64, _seconds: F64) -> F64 { microvolts }

pub fn sine(peak_uv: F64, hertz: F64, seconds: F64) -> F64 {
  peak_uv * (360.0 * hertz * seconds).to_radians().sin()
}

// The ways in which the chip differs from its datasheet. By default there are none.
pub data Flaws {
  // This is added before the amplifier, and so grows with the gain.
  offset_uv: F64 = 0.0,
  offset_uv_per_second: F64 = 0.0,

  // This is added after the amplifier.
  offset_codes: F64 = 0.0,

  // How far each gain is from what it should be, where 0.01 is 1% too high.
  gain_errors: [F64; 8] = [0.0; 8],
  gain_error_per_second: F64 = 0.0,

  // The standard deviation of the noise in each conversion.
  noise_codes: F64 = 0.0,

  // What the reference gives, as a share of what it should.
  reference_share: F64 = 1.0,
}

pub type SimulatedAdc {
  chip: Chip,

  // The sensor on each pin, in order. The pins after the last one are grounded.
  pub sensors: List<Sensor>,
  pub flaws: Flaws,
  pub readonly now: Ticks = 0,

  // What's selected and since when, and what the capacitor and the amplifier had at that time.
  pub readonly input: Input = :zero,
  pub readonly gain: Gain = :x1,
  selected_at: Ticks = 0,
  earlier_uv: F64 = 0.0,
  earlier_factor: F64 = 1.0,

  // Whether the latest conversion was beyond the range of the codes, or the pin's clamp.
  pub readonly has_clipped: Bool = false,
  calls_until_error: Size? = none,
  noise: random.Rng,
}

// The same seed gives the same noise.
pub fn SimulatedAdc.new(
  chip: Chip,
  take sensors: List<Sensor>,
  flaws: Flaws = Flaws {},
  seed: Int = 0,
) -> SimulatedAdc {
  SimulatedAdc { chip, sensors, flaws, noise: random.new(seed) }
}

// Lets time pass, as it would while the driver's caller was busy.
pub fn SimulatedAdc.wait(edit self, nanoseconds: Size) { @now += @chip.ticks_for(nanoseconds) }

// Makes one call fail with a BusError, after this many more have succeeded. The call that fails
// still takes effect, as it does when only the chip's reply is lost.
pub fn SimulatedAdc.fail_after(edit self, calls: Size) { @calls_until_error = calls }

pub SimulatedAdc is Adc {
  fn select(edit self, input: Input, gain: Gain) -> Ticks fails BusError {
    if input is :pin(pin) and pin >= @chip.pins { panic("the chip has no such pin") }
    if gain.factor > @chip.max_gain.factor { panic("the chip has no such gain") }

    @earlier_uv = @held_uv()
    @earlier_factor = @amplifier_factor()
    @input = input
    @gain = gain
    @selected_at = @now
    @reply()
    @now
  }

  fn convert(edit self, not_before: Ticks) -> Conversion fails BusError {
    @now = max(@now, not_before)
    taken_at = @now

    half_range = @chip.half_range()
    exact = (@exact_code() + @flaws.noise_codes * @noise.normal()).round()
    code = exact.to_int_clamped(-half_range, half_range - 1)
    @has_clipped = F64(code) != exact or @is_clamped()

    // The whole allowance for overhead is used, which is the worst that a scan table has to bear.
    @wait(@chip.conversion_ns + @chip.overhead_ns)
    @reply()
    Conversion { code: i32(code), taken_at }
  }
}

fn SimulatedAdc.reply(edit self) fails BusError {
  calls = @calls_until_error else return
  @calls_until_error = Size.of(calls - 1)
  if calls == 0 { fail BusError {} }
}

fn SimulatedAdc.seconds(self, ticks: Int) -> F64 { F64(ticks) / F64(@chip.clock_hz) }

fn SimulatedAdc.sensor(self) -> read Sensor? {
  :pin(pin) = @input else return none
  @sensors.get(pin)
}

fn SimulatedAdc.source_uv(self, at: Ticks) -> F64 {
  if @input is :reference {
    return 0.75 * F64(@chip.full_scale_uv) / F64(@gain.factor) * @flaws.reference_share
  }

  sensor = @sensor() else return 0.0
  sensor.signal(@seconds(at)).clamp(-F64(@chip.clamp_uv), F64(@chip.clamp_uv))
}

fn SimulatedAdc.is_clamped(self) -> Bool {
  @input is :pin(_) and @source_uv(@now).abs() == F64(@chip.clamp_uv)
}

// Returns the share of a step that's left since the last selection.
fn SimulatedAdc.unsettled_share(self, time_constant_seconds: F64) -> F64 {
  if time_constant_seconds == 0.0 { return 0.0 }
  (-@seconds(@now - @selected_at) / time_constant_seconds).exp()
}

fn SimulatedAdc.held_uv(self) -> F64 {
  source_ohms = if @input is :pin(_) { @sensor()?.source_ohms else 0 } else { @chip.reference_ohms }
  ohms = source_ohms + @chip.switch_ohms
  share = @unsettled_share(F64(ohms) * F64(@chip.hold_picofarads) * 1e-12)
  @source_uv(@now) + (@earlier_uv - @source_uv(@selected_at)) * share
}

// The datasheet's settling time is taken to be 25 time constants, which is enough for 24 bits.
fn SimulatedAdc.amplifier_factor(self) -> F64 {
  factor = F64(@gain.factor)
  share = @unsettled_share(F64(@chip.amplifier_ns[Int(@gain)]) * 1e-9 / 25.0)
  factor + (@earlier_factor - factor) * share
}

fn SimulatedAdc.exact_code(self) -> F64 {
  seconds = @seconds(@now)
  input_uv = @held_uv() + @flaws.offset_uv + @flaws.offset_uv_per_second * seconds
  gain_error = @flaws.gain_errors[Int(@gain)] + @flaws.gain_error_per_second * seconds
  output_uv = input_uv * @amplifier_factor() * (1.0 + gain_error)
  output_uv / F64(@chip.full_scale_uv) * F64(@chip.half_range()) + @flaws.offset_codes
}
