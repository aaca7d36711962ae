// Gathers one channel's conversions into samples.

import ./chip { Gain }
import ./plan { Averaging }
import ./samples { Flags, Sample, ScaledConversion }

pub type Averager {
  pub readonly channel: Size,
  pub readonly size: Averaging,

  // The number of the last sample that was finished, and that of the last conversion.
  pub readonly finished: Int = -1,
  pub readonly latest: Int = -1,

  // These are of the conversions since then. The sum of their times would overflow an Int once the
  // chip's clock had run for about a year.
  pub readonly count: Size = 0,
  total_uv: Int = 0,
  total_ns: i128 = 0,
  lowest_gain: Gain = :x128,
  is_clipped: Bool = false,
  is_uncalibrated: Bool = false,
  is_late: Bool = false,
  is_retaken: Bool = false,

  // Every conversion that `add` has been given.
  pub readonly history: ProofOnly<List<ScaledConversion>> = proof_only([]),
}
  claim @finished >= -1 and @latest >= -1
  claim every conversion in @history {
    conversion.channel == @channel and 0 <= conversion.number <= @latest
  }

  // No conversion is given twice.
  claim every j in 0..@history.size {
    every i in 0..j { @history[i].number < @history[j].number }
  }

  // Those that aren't in a sample yet are all of one period, and the other fields sum them up.
  claim @count == @pending().size and @count <= @size
  claim every conversion in @history {
    conversion.number / @size <= @finished or conversion.number / @size == @latest / @size
  }

  claim if @count > 0 {
    @latest >= 0 and @latest / @size > @finished and @count <= @latest % @size + 1
  }
  claim @total_uv == @pending().sum(conversion => conversion.microvolts)
  claim @total_ns == @pending().sum(conversion => conversion.time_ns)
  claim if @count == 0 { @lowest_gain == :x128 } else { is_lowest(@lowest_gain, @pending()) }
  claim @is_clipped == any conversion in @pending() { conversion.is_clipped }
  claim @is_uncalibrated == any conversion in @pending() { conversion.is_uncalibrated }
  claim @is_late == any conversion in @pending() { conversion.is_late }
  claim @is_retaken == any conversion in @pending() { conversion.is_retaken }

spec fn Averager.pending(self) -> [ScaledConversion] {
  @history.filter(conversion => conversion.number / @size > @finished)
}

spec fn is_lowest(gain: Gain, conversions: [ScaledConversion]) -> Bool {
  (every conversion in conversions { gain.factor <= conversion.gain.factor })
    and (any conversion in conversions { gain == conversion.gain })
}

// Says that a sample has these conversions' means, their lowest gain, their flags and their count.
spec fn is_average_of(sample: Sample, conversions: [ScaledConversion], size: Int) -> Bool {
  count = conversions.size
  error_uv = count * sample.microvolts - conversions.sum(conversion => conversion.microvolts)
  error_ns = count * sample.time_ns - conversions.sum(conversion => conversion.time_ns)
  sample.conversions == count
    and -count < 2 * error_uv <= count
    and -count < error_ns <= 0
    and is_lowest(sample.gain, conversions)
    and sample.flags.is_clipped == (any one in conversions { one.is_clipped })
    and sample.flags.is_uncalibrated == (any one in conversions { one.is_uncalibrated })
    and sample.flags.is_late == (any one in conversions { one.is_late })
    and sample.flags.is_retaken == (any one in conversions { one.is_retaken })
    and sample.flags.is_partial == (count < size)
}

// Says that a sample has just been finished, and that the one before it had the number `previous`.
// It's the average of every conversion of its own period, and none is left out between the two.
pub spec fn Averager.has_finished(self, sample: Sample, previous: Int) -> Bool {
  opaque
  sample.channel == @channel
    and sample.number == @finished
    and sample.number > previous
    and sample.flags.follows_gap == (sample.number > previous + 1)
    and is_average_of(sample, @history.filter(one => one.number / @size == sample.number), @size)
    and every one in @history {
      one.number / @size <= previous or one.number / @size == sample.number
    }
}

// Averaging never passes off a conversion that was clipped or uncalibrated as part of a good
// sample.
pub proof fn hides_nothing(averager: Averager, sample: Sample, previous: Int) {
  require averager.has_finished(sample, previous) and sample.is_good()
  claim every one in averager.history {
    if sample.number * averager.size <= one.number < (sample.number + 1) * averager.size {
      one.is_good()
    }
  }
}

pub fn Averager.new(channel: Size, size: Averaging) -> Averager {
  claim result.channel == channel and result.size == size
  claim result.finished == -1 and result.history.size == 0

  Averager { channel, size }
}

// Says that a conversion is from a later period than the sample that's being gathered.
pub fn Averager.is_cut_short_by(self, conversion: ScaledConversion) -> Bool {
  @count > 0 and conversion.number / @size != @latest / @size
}

// Takes in a conversion, and returns its sample if it's the last of its period.
pub fn Averager.add(edit self, conversion: ScaledConversion) -> Sample? {
  require conversion.channel == @channel and conversion.number > @latest
  require conversion.number / @size > @finished and not @is_cut_short_by(conversion)

  claim @channel == old @channel and @size == old @size and @history == old @history + [conversion]
  claim (result is not none) == ((conversion.number + 1) % @size == 0)
  claim if result is some(sample) {
    @has_finished(sample, old @finished)
  } else {
    @finished == old @finished
  }

  @history = proof_only(@history + [conversion])
  @latest = conversion.number
  @count += 1
  @total_uv += conversion.microvolts
  @total_ns += conversion.time_ns
  if conversion.gain.factor < @lowest_gain.factor { @lowest_gain = conversion.gain }
  if conversion.is_clipped { @is_clipped = true }
  if conversion.is_uncalibrated { @is_uncalibrated = true }
  if conversion.is_late { @is_late = true }
  if conversion.is_retaken { @is_retaken = true }

  if @latest % @size == @size - 1 { @finish() } else { none }
}

// Returns the sample of the conversions so far, and starts on the next.
pub fn Averager.finish(edit self) -> Sample {
  require @count > 0
  claim @channel == old @channel and @size == old @size and @history == old @history
  claim @has_finished(result, old @finished)

  number = @latest / @size
  sample = Sample {
    channel: @channel,
    number,
    time_ns: Int(@total_ns.floor_div(@count)),
    microvolts: (2 * @total_uv + @count).floor_div(2 * @count),
    gain: @lowest_gain,
    flags: Flags {
      is_clipped: @is_clipped,
      is_uncalibrated: @is_uncalibrated,
      is_late: @is_late,
      follows_gap: number > @finished + 1,
      is_partial: @count < @size,
      is_retaken: @is_retaken,
    },
    conversions: @count,
  }

  self = Averager {
    channel: @channel,
    size: @size,
    finished: number,
    latest: @latest,
    history: @history,
  }

  sample
}
