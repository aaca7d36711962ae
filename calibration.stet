// Turns codes into microvolts, and keeps that right by measuring the references at each gain.

import ./chip { Chip, Conversion, Gain, Input, Level, Ticks }

// Each reference is read this many times, since its noise would otherwise be in every sample.
const repeats = 8
pub const readings_per_gain = 2 * repeats

// The line through the two references at one gain. Both numbers are sums of `repeats` codes: `zero`
// for the short, and `span` for how far the reference is above it.
pub data Scale { zero: i32, span: i32 } where span > 0

// Says that `microvolts` is the nearest whole number to where a code falls on that line, given that
// the reference is 3/4 of full_scale_uv / gain.
pub spec fn Scale.gives(self, microvolts: Int, code: Int, gain: Gain, full_scale_uv: Int) -> Bool {
  error = microvolts * (4 * gain.factor * @span) - (8 * code - @zero) * 3 * full_scale_uv
  -2 * gain.factor * @span <= error <= 2 * gain.factor * @span
}

pub fn Scale.microvolts(self, code: i32, gain: Gain, full_scale_uv: Level) -> Int {
  claim @gives(result, code, gain, full_scale_uv)

  half_divisor = 2 * gain.factor * @span
  ((repeats * Int(code) - @zero) * 3 * full_scale_uv + half_divisor).floor_div(2 * half_divisor)
}

// Says whether a code could have come from a pin at its clamp, going by the datasheet's gain and
// the short alone. A reference that's high makes every corrected reading low, so it can't be asked.
pub fn Scale.may_be_clamped(self, chip: Chip, code: i32, gain: Gain) -> Bool {
  claim if not result { @rules_out_clamp(chip, code, gain) }

  // One code is added, for the rounding of the sample and the short.
  distance = (repeats * Int(code) - @zero).abs() + repeats
  uncorrected_uv = (distance * chip.full_scale_uv / repeats) >> (chip.bits - 1 + Int(gain))

  // The chip's gain may be 1/12 low and still be believed, and the clamp itself may be 1/64 low.
  uncorrected_uv >= chip.clamp_uv * (11 * 63) / (12 * 64)
}

// Says that a code is more than one code short of 11/12 of 63/64 of the clamp.
pub spec fn Scale.rules_out_clamp(self, chip: Chip, code: Int, gain: Gain) -> Bool {
  ((8 * code - @zero).abs() + 8) * chip.full_scale_uv * 12 * 64
    < 11 * 63 * chip.clamp_uv * 8 * (1 << (chip.bits - 1)) * gain.factor
}

// Such a code never comes from a pin at its clamp, whatever the reference gives. Here the chip has
// any offset, and a gain that's `gain_ppm` millionths of the datasheet's.
pub proof fn a_clamp_is_never_ruled_out(
  chip: Chip,
  scale: Scale,
  code: i32,
  gain: Gain,
  pin_uv: Int,
  gain_ppm: Int,
  offset: Int,
) {
  // The offset and the signal are counted in parts of a code, so that they needn't be whole codes.
  spec parts = chip.full_scale_uv * 1_000_000
  spec signal = pin_uv * gain_ppm * gain.factor * (1 << (chip.bits - 1))

  require 64 * pin_uv.abs() >= 63 * chip.clamp_uv and 12 * gain_ppm >= 11 * 1_000_000
  require 2 * (code * parts - (offset + signal)).abs() <= parts
  require 2 * (scale.zero * parts - 8 * offset).abs() <= 8 * parts

  claim not scale.rules_out_clamp(chip, code, gain)
}

// The readings so far at one gain. They alternate, so that drift affects both references alike.
data Batch {
  gain: Gain,
  count: Size = 0,
  begun_at: Ticks = 0,
  zero_sum: Int = 0,
  reference_sum: Int = 0,
  is_spoiled: Bool = false,
}

// Measures the gains from 1 to `top_gain` in turn, for ever.
pub type Calibrator {
  half_range: Int,
  top_gain: Gain,
  lifetime: Ticks,
  batch: Batch = Batch { gain: :x1 },

  // A gain keeps its last believable scale even when that has expired, as the best guess there is.
  scales: [Scale; 8],
  expiries: [Ticks; 8] = [0; 8],
}

// Starts with the datasheet's scale, which isn't trusted. A measured one is, for `lifetime` ticks.
pub fn Calibrator.new(chip: Chip, top_gain: Gain, lifetime: Ticks) -> Calibrator {
  half_range = chip.half_range()
  ideal = Scale { zero: 0, span: i32(repeats * ideal_code(:reference, half_range)) }
  Calibrator { half_range, top_gain, lifetime, scales: [ideal; 8] }
}

pub fn Calibrator.scale(self, gain: Gain) -> Scale { @scales[Int(gain)] }

pub fn Calibrator.is_trusted(self, gain: Gain, now: Ticks) -> Bool { now < @expiries[Int(gain)] }

// Returns what to convert next, for `record`.
pub fn Calibrator.wanted(self) -> (Input, Gain) {
  (if @batch.count % 2 == 0 { :zero } else { :reference }, @batch.gain)
}

pub fn Calibrator.record(edit self, conversion: Conversion) {
  (input, gain) = @wanted()
  if @batch.count == 0 { @batch.begun_at = conversion.taken_at }
  @batch.count += 1

  // Drift is far less than a sixteenth of full scale. A reading that's further out, as a clipped
  // one is, comes from a fault, and correcting by it would spoil every sample.
  if (conversion.code - ideal_code(input, @half_range)).abs() > @half_range / 16 {
    @batch.is_spoiled = true
    @expiries[Int(gain)] = 0
  } else if input is :zero {
    @batch.zero_sum += conversion.code
  } else {
    @batch.reference_sum += conversion.code
  }

  if @batch.count == readings_per_gain { @finish_batch() }
}

fn Calibrator.finish_batch(edit self) {
  Batch { gain, begun_at, zero_sum, reference_sum, is_spoiled, .. } = @batch
  if not is_spoiled {
    @scales[Int(gain)] = Scale { zero: i32(zero_sum), span: i32(reference_sum - zero_sum) }
    @expiries[Int(gain)] = begun_at + @lifetime
  }

  @batch = Batch { gain: if gain == @top_gain { :x1 } else { Gain.all[Int(gain) + 1] } }
}

fn ideal_code(input: Input, half_range: Int) -> Int {
  if input is :reference { half_range / 4 * 3 } else { 0 }
}
