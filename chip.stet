// What the driver knows about a converter: the port that it's reached through, the figures from its
// datasheet, and how long its inputs take to settle.

pub module

pub const nanoseconds_per_second = 1_000_000_000

// The amplifier's settings. Each is twice the one before it.
pub table Gain | factor: Int {
  x1           | 1
  x2           | 2
  x4           | 4
  x8           | 8
  x16          | 16
  x32          | 32
  x64          | 64
  x128         | 128
}

// A time on the chip's clock, or a length of time, in periods of that clock. The clock must never
// go back, so a provider has to extend a timer that wraps, and carry on counting if the chip is
// reset.
pub type Ticks = Int where it >= 0

pub type Pin = u8

// What the selector switch can connect to the amplifier. `zero` is a short, and `reference` is
// three quarters of the full scale at the selected gain.
pub type Input = pin(Pin) | zero | reference

// `taken_at` is when the chip sampled its input. The code is in two's complement.
pub data Conversion { code: i32, taken_at: Ticks }

// The chip didn't answer, so nothing is known about what it has selected.
pub data BusError {}

BusError is Shown {
  fn text(self) -> Text { "the converter didn't answer" }
}

// The converter. Provide this for your own hardware, or use the one in simulated.stet.
pub port Adc {
  // Sets the switch and the gain, and returns the time at which both took effect, rounded up.
  select(input: Input, gain: Gain) -> Ticks fails BusError

  // Converts at the given time, or at once if that has passed, and returns when it has the code.
  convert(not_before: Ticks) -> Conversion fails BusError
    guarded claim if succeeds { result.taken_at >= not_before }
}

// These ranges are wider than any real part needs, and keep the arithmetic inside its integers.
pub type Bits = Int where 8 <= it <= 24
pub type Level = Int where 1_000 <= it <= 100_000_000  // Microvolts, from 1 mV to 100 V.
pub type ClockRate = Int where 1 <= it <= nanoseconds_per_second
pub type Delay = Int where 0 <= it <= nanoseconds_per_second
pub type Ohms = Int where 0 <= it <= 1_000_000_000_000
pub type Picofarads = Int where 0 <= it <= 1_000_000
pub type PinCount = Int where 1 <= it <= 256

// A converter's datasheet. The defaults describe a typical 16-bit part.
pub data Chip {
  pins: PinCount = 16,
  bits: Bits = 16,

  // At gain 1, the codes cover this many microvolts on each side of zero.
  full_scale_uv: Level = 2_048_000,

  // The pins are clamped at this level, usually by the supply. It may be less than the full scale.
  clamp_uv: Level = 3_300_000,

  // The timer that starts conversions. Only a rate that divides it can be evenly spaced.
  clock_hz: ClockRate = 72_000_000,
  conversion_ns: Delay where it > 0 = 4_000,

  // The time to allow after each conversion, for the bus, the driver and the driver's caller.
  overhead_ns: Delay = 2_000,

  // The selector switch's own resistance, and the capacitance that a source charges through it.
  switch_ohms: Ohms = 200,
  hold_picofarads: Picofarads = 30,
  reference_ohms: Ohms = 1_000,

  // The amplifier's highest gain, and how long it takes to settle at each gain from 1 to 128.
  max_gain: Gain = :x128,
  amplifier_ns: [Delay; 8] = [1_000, 1_000, 1_500, 2_000, 3_000, 5_000, 8_000, 14_000],
}

// The codes run from minus this number to one below it.
pub fn Chip.half_range(self) -> Int { 1 << (@bits - 1) }

// A code at either end stands for every voltage beyond it too, so it can't be believed.
pub fn Chip.is_clipped(self, code: i32) -> Bool {
  claim result == not (-(1 << (@bits - 1)) < code < (1 << (@bits - 1)) - 1)

  code <= -@half_range() or code >= @half_range() - 1
}

// Returns the fewest ticks that last at least this long.
pub fn Chip.ticks_for(self, nanoseconds: Size) -> Ticks {
  claim (result - 1) * nanoseconds_per_second < nanoseconds * @clock_hz
  claim nanoseconds * @clock_hz <= result * nanoseconds_per_second

  Int((i128(nanoseconds) * @clock_hz + (nanoseconds_per_second - 1)) / nanoseconds_per_second)
}

// Returns the time from the start of a conversion until the next input can have been selected.
pub fn Chip.busy_ticks(self) -> Ticks { @ticks_for(@conversion_ns + @overhead_ns) }

// Converts ticks to nanoseconds, rounding down.
pub fn Chip.nanoseconds(self, ticks: Ticks) -> Int {
  claim result == ticks * nanoseconds_per_second / @clock_hz

  // Whole seconds are taken out first, since the plain product would overflow within minutes.
  seconds = ticks / @clock_hz
  seconds * nanoseconds_per_second + ticks % @clock_hz * nanoseconds_per_second / @clock_hz
}

// Returns how long to wait between selecting a source and converting it, at any gain up to
// `max_gain`. By then, whatever was selected before is worth at most half a code.
pub fn Chip.settling_ns(self, source_ohms: Ohms, max_gain: Gain) -> Size {
  claim every gain: Gain {
    if gain.factor <= max_gain.factor { @settles_within(result, source_ohms, gain) }
  }

  // The worst step is from one extreme to the other, and the reference isn't behind the clamp.
  step_uv = 2 * max(@clamp_uv, @full_scale_uv)

  // Half a code is full_scale_uv / (2^bits * gain).
  half_codes = (step_uv * (1 << @bits) * max_gain.factor).ceil_div(@full_scale_uv)
  halvings = (half_codes - 1).bit_width()

  // The charge halves every ln 2 time constants, and ln 2 is just under 0.6932.
  time_constant_ps = i128(source_ohms + @switch_ohms) * @hold_picofarads
  fading_ns = Int((time_constant_ps * halvings * 6_932 + 9_999_999) / 10_000_000)
  wait_ns =
    fading_ns + (@amplifier_ns[..=Int(max_gain)].max() else panic("there's always a gain of 1"))

  // The halvings that do for the highest gain do for each lower one too.
  prove 0 <= halvings < 63 and half_codes <= 1 << halvings
  prove every gain: Gain {
    if gain.factor <= max_gain.factor { @settles_within(wait_ns, source_ohms, gain) }
  } by {
    prove @fades_within(wait_ns - @amplifier_ns[Int(gain)], source_ohms, halvings)
  }

  wait_ns
}

// Says that there's time for the amplifier to settle, and for the last charge to fade as well.
pub spec fn Chip.settles_within(self, nanoseconds: Int, source_ohms: Int, gain: Gain) -> Bool {
  any halvings in 0..63 {
    @fades_within(nanoseconds - @amplifier_ns[Int(gain)], source_ohms, halvings)
      and @leaves_half_a_code(halvings, gain)
  }
}

// Says that there are 0.6932 time constants for each halving of the charge.
spec fn Chip.fades_within(self, nanoseconds: Int, source_ohms: Int, halvings: Int) -> Bool {
  time_constant_ps = (source_ohms + @switch_ohms) * @hold_picofarads
  10_000 * 1_000 * nanoseconds >= 6_932 * time_constant_ps * halvings
}

// Says that a step from one extreme to the other, halved so many times, is at most half a code.
spec fn Chip.leaves_half_a_code(self, halvings: Int, gain: Gain) -> Bool {
  step_uv = 2 * max(@clamp_uv, @full_scale_uv)
  0 <= halvings and step_uv * (1 << @bits) * gain.factor <= @full_scale_uv * (1 << halvings)
}
