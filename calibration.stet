// Turns codes into microvolts, and keeps that right by measuring the references at each gain.

import ./chip { Chip, Conversion, Gain, Input, Level, Ticks }

// Each reference is read this many times, since its noise would otherwise be in every conversion.
const repeats = 8
pub const readings_per_gain = 2 * repeats

// Of those, the highest and the lowest are left out, since either may be a glitch.
const kept = repeats - 2

// The line through the two references at one gain. Both numbers are sums of `kept` codes: `zero`
// for the short, and `span` for how far the reference is above it.
pub data Scale { zero: i32, span: i32 } where span > 0

// Says that `microvolts` is the nearest whole number to where a code falls on that line, given that
// the reference is 3/4 of full_scale_uv / gain.
pub spec fn Scale.gives(self, microvolts: Int, code: Int, gain: Gain, full_scale_uv: Int) -> Bool {
  opaque
  error = microvolts * (4 * gain.factor * @span) - (6 * code - @zero) * 3 * full_scale_uv
  -2 * gain.factor * @span <= error <= 2 * gain.factor * @span
}

pub fn Scale.microvolts(self, code: i32, gain: Gain, full_scale_uv: Level) -> Int {
  claim @gives(result, code, gain, full_scale_uv)

  half_divisor = 2 * gain.factor * @span
  ((kept * Int(code) - @zero) * 3 * full_scale_uv + half_divisor).floor_div(2 * half_divisor)
}

// Says whether a code could have come from a pin at its clamp. A low gain and a high reference hide
// each other, so this goes by the lowest gain that the chip can have if either of them is sound.
pub fn Scale.may_be_clamped(self, chip: Chip, code: i32, gain: Gain) -> Bool {
  claim if not result { @rules_out_clamp(chip, code, gain) }
  claim result or 64 * @microvolts(code, gain, chip.full_scale_uv).abs() < 63 * chip.clamp_uv

  // One code is allowed in each difference, for the rounding of its two ends.
  distance = (kept * Int(code) - @zero).abs() + kept
  span_if_gain_is_low = kept * ideal_code(:reference, chip.half_range()) * 11 / 12
  span_if_reference_is_high = (Int(@span) - kept) * 12 / 13
  lowest_span = min(span_if_gain_is_low, span_if_reference_is_high)

  // A span stands for 3/4 of full_scale_uv / gain, and the clamp itself may be 1/64 low.
  i128(distance) * (64 * 3 * chip.full_scale_uv)
    >= i128(lowest_span) * (63 * 4 * chip.clamp_uv * gain.factor)
}

// Says that a code is short of 63/64 of the clamp, both if the gain is 11/12 of the datasheet's and
// if the reference is 13/12 of its level.
pub spec fn Scale.rules_out_clamp(self, chip: Chip, code: Int, gain: Gain) -> Bool {
  opaque
  signal = ((6 * code - @zero).abs() + 6) * chip.full_scale_uv * 64
  clamp = 63 * chip.clamp_uv * gain.factor
  12 * signal < 11 * clamp * 6 * (1 << (chip.bits - 1))
    and 13 * 3 * signal < 12 * 4 * clamp * (@span - 6)
}

// Such a code never comes from a pin at its clamp, unless the gain is more than 1/12 low and the
// reference is also more than 1/12 high. Here the chip has any offset, and a gain that's `gain_ppm`
// millionths of the datasheet's.
pub proof fn a_clamp_is_never_ruled_out(
  chip: Chip,
  scale: Scale,
  code: i32,
  gain: Gain,
  pin_uv: Int,
  gain_ppm: Int,
  offset: Int,
  reference: Int,
) {
  // The offset, the reference and the signal are counted in parts of a code, so that they needn't
  // be whole codes. A reference that's right gives 3/4 of `full_scale`.
  spec parts = chip.full_scale_uv * 1_000_000
  spec signal = pin_uv * gain_ppm * gain.factor * (1 << (chip.bits - 1))
  spec full_scale = chip.full_scale_uv * gain_ppm * (1 << (chip.bits - 1))

  require 64 * pin_uv.abs() >= 63 * chip.clamp_uv and gain_ppm > 0
  require 12 * gain_ppm >= 11 * 1_000_000 or 16 * reference <= 13 * full_scale
  require 2 * (code * parts - (offset + signal)).abs() <= parts
  require 2 * (scale.zero * parts - 6 * offset).abs() <= 6 * parts
  require 2 * ((scale.zero + scale.span) * parts - 6 * (offset + reference)).abs() <= 6 * parts

  claim not scale.rules_out_clamp(chip, code, gain)

  // The code is at least as far from the short as the signal is, which is as far as the clamp.
  prove ((6 * Int(code) - scale.zero).abs() + 6) * parts >= 6 * signal.abs()
  clamp = 63 * chip.clamp_uv * gain.factor
  true_range = gain_ppm * (1 << (chip.bits - 1))
  prove 64 * signal.abs() >= clamp * true_range

  // If the reference isn't high, the span shows how low the gain can be.
  if 16 * reference <= 13 * full_scale {
    prove 8_000_000 * (scale.span - 6) <= 39 * true_range
    prove clamp * 8_000_000 * (scale.span - 6) <= clamp * 39 * true_range
  }
}

// A conversion of a reference, and what was selected for it. Only claims keep these.
pub data Reading { input: Input, gain: Gain, conversion: Conversion }

// Says that a reading is of a reference, and is within a sixteenth of full scale of its level.
spec fn Reading.is_believable(self, half_range: Int) -> Bool {
  match @input {
    :zero => -half_range <= 16 * @conversion.code <= half_range
    :reference => 11 * half_range <= 16 * @conversion.code <= 13 * half_range
    :pin(_) => false
  }
}

// The codes of every second reading in a batch, which are those of one reference.
spec fn codes_from(first: Int, readings: [Reading]) -> [i32] {
  range_list(0, 8).map(at => readings.get(first + 2 * at)?.conversion.code else 0)
}

// Says that `sum` is of all the codes but two: one that's the lowest, and one that's the highest.
spec fn is_middle_sum(sum: Int, codes: [i32]) -> Bool {
  opaque
  any low in 0..codes.size {
    any high in 0..codes.size {
      low != high
        and every code in codes { codes[low] <= code <= codes[high] }
        and sum == codes.sum() - codes[low] - codes[high]
    }
  }
}

// Says that the readings are all at this gain, and are of the short and the reference by turns.
spec fn alternate_at(gain: Gain, readings: [Reading]) -> Bool {
  every at, reading in readings {
    reading.gain == gain
      and if at % 2 == 0 { reading.input is :zero } else { reading.input is :reference }
  }
}

// Says that a scale is the one that 16 believable readings at this gain give.
spec fn Scale.comes_from(self, readings: [Reading], gain: Gain, half_range: Int) -> Bool {
  readings.size == 16
    and alternate_at(gain, readings)
    and every reading in readings { reading.is_believable(half_range) }
    and is_middle_sum(@zero, codes_from(0, readings))
    and is_middle_sum(@zero + @span, codes_from(1, readings))
}

// One odd reading never takes a reference's average outside what its other seven readings showed.
pub proof fn one_odd_reading_is_outvoted(
  scale: Scale,
  readings: [Reading],
  gain: Gain,
  half_range: Int,
  odd: Int,
) {
  require scale.comes_from(readings, gain, half_range)

  claim is_within_the_others(scale.zero, codes_from(0, readings), odd)
  claim is_within_the_others(scale.zero + scale.span, codes_from(1, readings), odd)

  // The same reason holds for the short and for the reference.
  middle_is_within_the_others(scale.zero, codes_from(0, readings), odd)
  middle_is_within_the_others(scale.zero + scale.span, codes_from(1, readings), odd)
}

proof fn middle_is_within_the_others(sum: Int, codes: [i32], odd: Int) {
  require codes.size == 8 and is_middle_sum(sum, codes)
  claim is_within_the_others(sum, codes, odd)

  prove codes.sum()
    == codes[0] + codes[1] + codes[2] + codes[3] + codes[4] + codes[5] + codes[6] + codes[7]
}

// Says that an average, given as a scale keeps it, is between two codes other than the odd one.
spec fn is_within_the_others(sum: Int, codes: [i32], odd: Int) -> Bool {
  (any at, code in codes { at != odd and 6 * code <= sum })
    and (any at, code in codes { at != odd and sum <= 6 * code })
}

// The readings so far at one gain. They alternate, so that drift affects both references alike.
data Batch {
  gain: Gain,
  count: Size = 0,
  begun_at: Ticks = 0,
  zeros: [i32; repeats] = [0; repeats],
  references: [i32; repeats] = [0; repeats],
  is_spoiled: Bool = false,
}

spec fn Batch.tallies(self, readings: [Reading], half_range: Int) -> Bool {
  readings.size == @count <= 16
    and alternate_at(@gain, readings)
    and if @count > 0 { @begun_at == readings[0].conversion.taken_at }
    and if not @is_spoiled {
      every reading in readings { reading.is_believable(half_range) }
    }
    and every at, reading in readings {
      reading.conversion.code == if at % 2 == 0 { @zeros[at / 2] } else { @references[at / 2] }
    }
}

// Measures the gains from 1 to `top_gain` in turn, for ever.
pub type Calibrator {
  pub readonly half_range: Int,
  pub readonly top_gain: Gain,
  pub readonly lifetime: Ticks,
  batch: Batch = Batch { gain: :x1 },

  // A gain keeps its last believable scale even when that has expired, as the best guess there is.
  scales: [Scale; 8],
  expiries: [Ticks; 8] = [0; 8],

  // Everything that `record` has been given, and where in that each gain's scale comes from.
  pub readonly history: ProofOnly<List<Reading>> = proof_only([]),
  sources: ProofOnly<List<Source>> = proof_only(range_list(0, 8).map(_ => Source { at: 0 })),
}
  claim @half_range > 0 and @half_range % 16 == 0
  claim @batch.gain.factor <= @top_gain.factor
  claim @batch.count < readings_per_gain and @batch.count <= @history.size
  claim @batch.tallies(@history[@history.size - @batch.count..], @half_range)

  // Whatever the chip's offset, no scale is more than 1/12 from the datasheet's.
  claim every gain: Gain {
    33 * @half_range <= 8 * @scale(gain).span <= 39 * @half_range
  }

  claim @sources.size == 8
  claim every gain: Gain { @is_from_datasheet(gain) or @was_measured(gain) }
  claim every gain: Gain {
    if @expiries[Int(gain)] > 0 { @is_recent(gain, @expiries[Int(gain)] - 1) }
  }

// Where a batch begins in the history.
spec data Source { at: Int }

pub spec fn Calibrator.is_from_datasheet(self, gain: Gain) -> Bool {
  @scale(gain).zero == 0 and 2 * @scale(gain).span == 9 * @half_range
}

// Says that a gain's scale comes from a run of readings in the history.
pub spec fn Calibrator.was_measured(self, gain: Gain) -> Bool {
  at = @sources[Int(gain)].at
  0 <= at <= @history.size - 16
    and @scale(gain).comes_from(@history[at..at + 16], gain, @half_range)
}

// Says that a gain's scale was measured less than a lifetime ago, counting from its first reading,
// and that every reading at that gain has been believable since.
pub spec fn Calibrator.is_recent(self, gain: Gain, now: Int) -> Bool {
  at = @sources[Int(gain)].at
  @was_measured(gain)
    and now - @history[at].conversion.taken_at < @lifetime
    and every later in at..@history.size {
      if @history[later].gain == gain { @history[later].is_believable(@half_range) }
    }
}

// Starts with the datasheet's scale, which isn't trusted. A measured one is, for `lifetime` ticks.
pub fn Calibrator.new(chip: Chip, top_gain: Gain, lifetime: Ticks) -> Calibrator {
  claim result.half_range == 1 << (chip.bits - 1) and result.history.size == 0
  claim result.top_gain == top_gain and result.lifetime == lifetime

  half_range = chip.half_range()
  ideal = Scale { zero: 0, span: i32(kept * ideal_code(:reference, half_range)) }
  Calibrator { half_range, top_gain, lifetime, scales: [ideal; 8] }
}

pub fn Calibrator.scale(self, gain: Gain) -> Scale { @scales[Int(gain)] }

pub fn Calibrator.is_trusted(self, gain: Gain, now: Ticks) -> Bool {
  claim if result { @is_recent(gain, now) }

  now < @expiries[Int(gain)]
}

// Says that a gain's references last read right, but too long ago to be trusted.
pub fn Calibrator.has_expired(self, gain: Gain, now: Ticks) -> Bool {
  0 < @expiries[Int(gain)] <= now
}

// Returns the highest gain up to `wanted` whose references last read right, or else `wanted`.
pub fn Calibrator.working_gain(self, wanted: Gain) -> Gain {
  claim result.factor <= wanted.factor

  Gain.all[@expiries[..=Int(wanted)].find_last_where(expiry => expiry > 0) else return wanted]
}

// Returns what to convert next, for `record`.
pub fn Calibrator.wanted(self) -> (Input, Gain) {
  claim result.0 is not :pin(_) and result.1.factor <= @top_gain.factor

  (if @batch.count % 2 == 0 { :zero } else { :reference }, @batch.gain)
}

pub fn Calibrator.record(edit self, conversion: Conversion) {
  spec asked = (old self).wanted()

  claim @history == old @history + [Reading { input: asked.0, gain: asked.1, conversion }]
  claim @half_range == old @half_range and @top_gain == old @top_gain and @lifetime == old @lifetime

  (input, gain) = @wanted()
  @history = proof_only(@history + [Reading { input, gain, conversion }])
  @batch.add(input, conversion, @half_range)
  if @batch.is_spoiled { @expiries[Int(gain)] = 0 }
  if @batch.count < readings_per_gain { return }

  if @batch.scale(@half_range) is some(scale) {
    spec readings = @history[@history.size - 16..]
    prove codes_from(0, readings) == @batch.zeros and codes_from(1, readings) == @batch.references
    prove scale.comes_from(readings, gain, @half_range)

    @scales[Int(gain)] = scale
    @expiries[Int(gain)] = @batch.begun_at + @lifetime
    @sources = proof_only(@sources.with_item_at(Int(gain), Source { at: @history.size - 16 }))
  } else {
    @expiries[Int(gain)] = 0
  }

  @batch = Batch { gain: if gain == @top_gain { :x1 } else { Gain.all[Int(gain) + 1] } }
}

fn Batch.add(edit self, input: Input, conversion: Conversion, half_range: Int) {
  if @count == 0 { @begun_at = conversion.taken_at }
  edit codes = if input is :zero { @zeros } else { @references }
  codes[@count / 2] = conversion.code
  @count += 1

  // Drift is far less than a sixteenth of full scale. A reading that's further out, as a clipped
  // one is, comes from a fault, so the others aren't believed either.
  if (conversion.code - ideal_code(input, half_range)).abs() > half_range / 16 {
    @is_spoiled = true
  }
}

// Returns the scale that a whole batch gives, if it's believable.
fn Batch.scale(self, half_range: Int) -> Scale? {
  claim if result is some(scale) {
    is_middle_sum(scale.zero, @zeros) and is_middle_sum(scale.zero + scale.span, @references)
  }

  if @is_spoiled { return none }

  zero = middle_sum(@zeros)
  span = middle_sum(@references) - zero

  // An offset can make a wrong reference read right, so it's measured from the short too.
  span_error = span - kept * ideal_code(:reference, half_range)
  if span_error.abs() > kept * half_range / 16 { return none }
  Scale { zero: i32(zero), span: i32(span) }
}

fn middle_sum(codes: [i32; repeats]) -> Int {
  claim is_middle_sum(result, codes)

  // These start apart, so that two different readings are left out even if all are equal.
  var low = 0, high = 1, sum = 0
  for at, code in codes {
    invariant sum == codes[..at].sum()
    invariant every earlier in codes[..at] { codes[low] <= earlier <= codes[high] }

    // Each only moves to a code beyond the one that it started at, so they never meet.
    invariant codes[low] < codes[0] or low == 0

    // The same goes for the highest.
    invariant codes[high] > codes[1] or high == 1

    sum += code
    if code < codes[low] { low = at }
    if code > codes[high] { high = at }
  }

  sum - codes[low] - codes[high]
}

fn ideal_code(input: Input, half_range: Int) -> Int {
  if input is :reference { half_range / 4 * 3 } else { 0 }
}
