// Chooses a channel's gain from what it has been reading.
//
// The gain comes down as soon as a code nears the end of its range, but only goes up after a whole
// wait of small conversions, so that a wave isn't mistaken for a small signal as it crosses zero.

import ./chip { Chip, Gain }

// A rise leaves the peak within 5/8 of full scale. A ramp that stayed within that for this many
// conversions moves too slowly to jump the last eighth of the range, where the gain comes down.
pub const shortest_wait = 16

pub type Ranger {
  pub readonly gain: Gain = :x1,
  pub readonly max_gain: Gain,

  // A rise goes by the peak of this many conversions at one gain.
  wait: Int,
  count: Int = 0,
  peak_uv: Int = 0,
}

// Starts at gain 1, since nothing is known about the signal. Its wait is long enough for all the
// conversions of one sample, since those meet steady hum at every phase that later ones will.
pub fn Ranger.new(max_gain: Gain, averaging: Int = 1) -> Ranger {
  Ranger { max_gain, wait: max(shortest_wait, averaging) }
}

// Takes in a conversion that was made at the current gain, and sets the gain for the next.
// A scan runs about 4% more instructions if this is called and not inlined.
pub inline fn Ranger.observe(edit self, chip: Chip, code: i32, microvolts: Int) {
  claim @max_gain == old @max_gain
  claim if old @gain.factor <= @max_gain.factor { @gain.factor <= @max_gain.factor }
  claim if chip.is_clipped(code) { @gain == :x1 }

  // A clipped code doesn't say how large the signal is, so no gain but the lowest is safe.
  if chip.is_clipped(code) { return @restart(:x1) }
  if Int(code).abs() > chip.half_range() / 8 * 7 {
    return @restart(Gain.all[max(Int(@gain) - 1, 0)])
  }

  // A rise goes by microvolts and not by codes, in which the chip's offset can hide a signal.
  @peak_uv = max(@peak_uv, microvolts.abs())
  @count += 1
  if @count == @wait { @restart(@highest_safe_gain(chip)) }
}

// Brings the gain down, if it's above this one. It can rise again after a whole wait.
pub fn Ranger.lower_to(edit self, gain: Gain) {
  claim @max_gain == old @max_gain and @gain.factor == min(old @gain.factor, gain.factor)

  if gain.factor < @gain.factor { @restart(gain) }
}

fn Ranger.restart(edit self, gain: Gain) {
  self = Ranger { gain, max_gain: @max_gain, wait: @wait }
}

fn Ranger.highest_safe_gain(self, chip: Chip) -> Gain {
  // The signal may be a code larger than it read, which is a lot at a far higher gain.
  bound_uv = @peak_uv + chip.full_scale_uv.ceil_div(chip.half_range() * @gain.factor)
  var best = @gain
  for gain in Gain.all {
    is_safe = 8 * bound_uv * gain.factor <= 5 * chip.full_scale_uv
    if is_safe and best.factor < gain.factor <= @max_gain.factor { best = gain }
  }

  best
}
