// A sample is what the caller gets: one for each period of a channel. It's made from that period's
// conversions, of which there's one unless the channel averages.

import ./chip { Gain }
import ./plan { Averaging }

// A sample is clipped, uncalibrated, late or retaken if any of its conversions was.
pub data Flags {
  // The signal reached the end of its gain's range or the pin's clamp, and may be far beyond it.
  is_clipped: Bool = false,

  // The references at this gain read wrong, or haven't been read lately, so drift may show.
  is_uncalibrated: Bool = false,

  // It was taken after its place in the table, because the caller or the chip was slow.
  is_late: Bool = false,

  // The samples just before it on this channel were never taken. `number` says how many.
  follows_gap: Bool = false,

  // Some of its conversions were missed, so it's the mean of the rest, and hum may show.
  is_partial: Bool = false,

  // It clipped at a higher gain, and was converted again at gain 1, or one of its conversions was.
  // A retake misses its evenly spaced place, so some hum may show.
  is_retaken: Bool = false,
}

pub data Sample {
  // The channel's position in the list that the table was built from.
  channel: Size,

  // Counts the channel's periods from 0, including those that were missed.
  number: Int,

  // These are the means of its conversions. The time is by the chip's own clock.
  time_ns: Int,
  microvolts: Int,

  // The lowest of its conversions' gains.
  gain: Gain,
  flags: Flags,
  conversions: Averaging = 1,
}

// Says whether `microvolts` is what the sensor gave while the sample was taken. A late, partial or
// retaken sample can still be good.
pub fn Sample.is_good(self) -> Bool { not @flags.is_clipped and not @flags.is_uncalibrated }

// A conversion of a channel's pin, with the microvolts that its code stands for. Callers never see
// one. Its flags mean what a sample's do.
pub data ScaledConversion {
  channel: Size,

  // Counts the channel's conversions from 0, including those that were missed.
  number: Int,
  time_ns: Int,
  code: i32,
  microvolts: Int,
  gain: Gain,
  is_clipped: Bool = false,
  is_uncalibrated: Bool = false,
  is_late: Bool = false,
  follows_gap: Bool = false,
  is_retaken: Bool = false,
}

pub fn ScaledConversion.is_good(self) -> Bool { not @is_clipped and not @is_uncalibrated }

// Returns the sample of a channel that doesn't average.
pub fn ScaledConversion.to_sample(self) -> Sample {
  Sample {
    channel: @channel,
    number: @number,
    time_ns: @time_ns,
    microvolts: @microvolts,
    gain: @gain,
    flags: Flags {
      is_clipped: @is_clipped,
      is_uncalibrated: @is_uncalibrated,
      is_late: @is_late,
      follows_gap: @follows_gap,
      is_retaken: @is_retaken,
    },
  }
}

// Says that a sample is whole with this one conversion, and says all that the conversion does.
pub spec fn is_only_conversion_of(sample: Sample, only: ScaledConversion) -> Bool {
  sample.conversions == 1
    and not sample.flags.is_partial
    and sample.channel == only.channel
    and sample.number == only.number
    and sample.time_ns == only.time_ns
    and sample.microvolts == only.microvolts
    and sample.gain == only.gain
    and sample.flags.is_clipped == only.is_clipped
    and sample.flags.is_uncalibrated == only.is_uncalibrated
    and sample.flags.is_late == only.is_late
    and sample.flags.follows_gap == only.follows_gap
    and sample.flags.is_retaken == only.is_retaken
    and sample.is_good() == only.is_good()
}
