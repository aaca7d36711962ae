// Gets an exact rate out of a slot that may come round more often than it's needed.
//
// Sample n belongs n periods after the slot's start, and takes the first turn that isn't before
// that. So it's less than a stride out, and the error never adds up.

import ./chip { Ticks }
import ./slots { Slot, Span }

// A rate of `samples` in every `ticks`, since a period needn't be a whole number of ticks.
pub data Rate { samples: Span, ticks: Span }

// Returns the longest stride that comes round often enough.
pub fn Rate.longest_stride(self) -> Ticks { @ticks / @samples }

pub fn Rate.whole_period(self) -> Span? {
  if @ticks % @samples == 0 { @ticks / @samples } else { none }
}

// Returns the most that a sample can be behind an even spacing, rounded up to a tick.
pub fn Rate.jitter(self, stride: Span) -> Ticks {
  require stride <= @longest_stride()

  step = stride * @samples
  (step - step.gcd(@ticks)).ceil_div(@samples)
}

// The next sample of one slot. Its fractions count in 1 / rate.samples of a tick, so that a period
// is exactly rate.ticks of them.
pub type Pacer {
  slot: Slot,
  period: Span,
  step: Span,

  // A period is this many ticks of whole strides, and then this fraction.
  whole: Ticks,
  remainder: Ticks,

  pub readonly number: Int = 0,
  pub readonly start: Ticks,

  // How far `start` is behind an even spacing, as a fraction.
  lag: Ticks = 0,
}

pub fn Pacer.new(slot: Slot, rate: Rate) -> Pacer {
  require slot.stride <= rate.longest_stride()

  step = slot.stride * rate.samples
  Pacer {
    slot,
    period: rate.ticks,
    step,
    whole: rate.ticks / step * slot.stride,
    remainder: rate.ticks % step,
    start: slot.start,
  }
}

// Moves on to the next sample, without dividing.
pub fn Pacer.advance(edit self) {
  @number += 1
  if @lag >= @remainder {
    @start += @whole
    @lag -= @remainder
  } else {
    @start += @whole + @slot.stride
    @lag += @step - @remainder
  }
}

// Skips to the latest sample whose turn has begun by `now`, however many that leaves out.
pub fn Pacer.catch_up(edit self, now: Int) {
  if now - @start < @whole { return }

  turns_begun = (now - @slot.start) / @slot.stride
  @number = Int(i128(turns_begun) * @step / @period)

  even = i128(@number) * @period
  turn = (even + (@step - 1)) / @step
  @start = @slot.start + Int(turn) * @slot.stride
  @lag = Int(turn * @step - even)
}
