// Gathers one channel's conversions into samples.
//
// A conversion is given as a Sample of its own, whose number counts the channel's conversions.

import ./chip { Gain }
import ./plan { Averaging }
import ./scanner { Flags, Sample }

pub type Averager {
  pub readonly channel: Size,
  pub readonly size: Averaging,

  // The number of the last sample that was finished, and that of the last conversion.
  pub readonly finished: Int = -1,
  pub readonly latest: Int = -1,

  // These are of the conversions since then. The sum of their times would overflow an Int once the
  // chip's clock had run for about a year.
  pub readonly count: Size = 0,
  total_uv: Int = 0,
  total_ns: i128 = 0,
  lowest_gain: Gain = :x128,
  is_clipped: Bool = false,
  is_uncalibrated: Bool = false,
  is_late: Bool = false,
}

pub fn Averager.new(channel: Size, size: Averaging) -> Averager { Averager { channel, size } }

// Says that a conversion is from a later period than the sample that's being gathered.
pub fn Averager.is_cut_short_by(self, conversion: Sample) -> Bool {
  @count > 0 and conversion.number / @size != @latest / @size
}

// Takes in a conversion, and returns its sample if it's the last of its period.
pub fn Averager.add(edit self, conversion: Sample) -> Sample? {
  require conversion.channel == @channel and conversion.number > @latest
  require conversion.number / @size > @finished and not @is_cut_short_by(conversion)

  @latest = conversion.number
  @count += 1
  @total_uv += conversion.microvolts
  @total_ns += conversion.time_ns
  if conversion.gain.factor < @lowest_gain.factor { @lowest_gain = conversion.gain }
  if conversion.flags.is_clipped { @is_clipped = true }
  if conversion.flags.is_uncalibrated { @is_uncalibrated = true }
  if conversion.flags.is_late { @is_late = true }

  if @latest % @size == @size - 1 { @finish() } else { none }
}

// Returns the sample of the conversions so far, and starts on the next.
pub fn Averager.finish(edit self) -> Sample {
  require @count > 0

  number = @latest / @size
  sample = Sample {
    channel: @channel,
    number,
    time_ns: Int(@total_ns / @count),
    microvolts: (2 * @total_uv + @count).floor_div(2 * @count),
    gain: @lowest_gain,
    flags: Flags {
      is_clipped: @is_clipped,
      is_uncalibrated: @is_uncalibrated,
      is_late: @is_late,
      follows_gap: number > @finished + 1,
      is_partial: @count < @size,
    },
    conversions: @count,
  }

  self = Averager { channel: @channel, size: @size, finished: number, latest: @latest }
  sample
}
