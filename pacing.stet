// Gets an exact rate out of a slot that may come round more often than it's needed.
//
// Conversion n belongs n periods after the slot's start, and takes the first turn that isn't
// before that. So it's less than a stride out, and the error never adds up. The references are
// paced in the same way, with a group of readings in place of a conversion.

import ./chip { Ticks }
import ./slots { Slot, Span }

// A row takes `samples` turns in every `ticks`, since a period needn't be a whole number of ticks.
// Despite its name, that field counts a channel's conversions. Importers use it, so the name stays.
pub data Rate { samples: Span, ticks: Span }

// Returns the longest stride that comes round often enough.
pub fn Rate.longest_stride(self) -> Ticks { @ticks / @samples }

pub fn Rate.whole_period(self) -> Span? {
  if @ticks % @samples == 0 { @ticks / @samples } else { none }
}

// Says that a period is a whole number of these strides.
pub fn Rate.is_even_at(self, stride: Span) -> Bool { @ticks % (stride * @samples) == 0 }

// Returns the most that a conversion can be behind an even spacing, rounded up to a tick.
pub fn Rate.jitter(self, stride: Span) -> Ticks {
  require stride <= @longest_stride()

  step = stride * @samples
  (step - step.gcd(@ticks)).ceil_div(@samples)
}

// Counts the turns before the one that a conversion takes.
pub spec fn turn_of(number: Int, slot: Slot, rate: Rate) -> Int {
  (number * rate.ticks).ceil_div(slot.stride * rate.samples)
}

pub spec fn start_of(number: Int, slot: Slot, rate: Rate) -> Int {
  opaque
  slot.start + turn_of(number, slot, rate) * slot.stride
}

// Each conversion has a turn of its own, and is less than a stride behind an even spacing.
pub proof fn never_drifts(number: Int, slot: Slot, rate: Rate) {
  require slot.stride * rate.samples <= rate.ticks

  spec behind = (start_of(number, slot, rate) - slot.start) * rate.samples - number * rate.ticks

  claim 0 <= behind < slot.stride * rate.samples
  claim turn_of(number, slot, rate) < turn_of(number + 1, slot, rate)
}

// If a period is a whole number of strides, no conversion is behind an even spacing at all.
pub proof fn is_even(number: Int, slot: Slot, rate: Rate) {
  require rate.ticks % (slot.stride * rate.samples) == 0
  claim (start_of(number, slot, rate) - slot.start) * rate.samples == number * rate.ticks

  is_turn_of(number * (rate.ticks / (slot.stride * rate.samples)), number, slot, rate)
}

proof fn is_turn_of(turn: Int, number: Int, slot: Slot, rate: Rate) {
  spec step = slot.stride * rate.samples

  require 0 <= turn * step - number * rate.ticks < step

  claim turn == turn_of(number, slot, rate)
}

// The next conversion of one slot. Its fractions count in 1 / rate.samples of a tick, so that a
// period is exactly rate.ticks of them.
pub type Pacer {
  pub readonly slot: Slot,
  pub readonly rate: Rate,
  step: Span,

  // A period is this many ticks of whole strides, and then this fraction.
  whole: Ticks,
  remainder: Ticks,

  pub readonly number: Int = 0,
  pub readonly start: Ticks,

  // How far `start` is behind an even spacing, as a fraction.
  lag: Ticks = 0,
}
  claim @number >= 0 and @start == start_of(@number, @slot, @rate)
  claim @step == @slot.stride * @rate.samples and @step <= @rate.ticks
  claim @whole == @rate.ticks / @step * @slot.stride and @remainder == @rate.ticks % @step
  claim @lag == turn_of(@number, @slot, @rate) * @step - @number * @rate.ticks

pub fn Pacer.new(slot: Slot, rate: Rate) -> Pacer {
  require slot.stride <= rate.longest_stride()
  claim result.slot == slot and result.rate == rate and result.number == 0

  step = slot.stride * rate.samples
  Pacer {
    slot,
    rate,
    step,
    whole: rate.ticks / step * slot.stride,
    remainder: rate.ticks % step,
    start: slot.start,
  }
}

// Moves on to the next conversion, without dividing.
pub fn Pacer.advance(edit self) {
  claim @number == old @number + 1 and @slot == old @slot and @rate == old @rate

  // The next turn is a period's whole strides on, and one more unless the lag covers it.
  spec turn = turn_of(@number, @slot, @rate) + @rate.ticks / @step + Int(@lag < @remainder)
  proof is_turn_of(turn, @number + 1, @slot, @rate)

  @number += 1
  if @lag >= @remainder {
    @start += @whole
    @lag -= @remainder
  } else {
    @start += @whole + @slot.stride
    @lag += @step - @remainder
  }
}

// When the turn of the conversion after this one begins.
pub fn Pacer.next_start(self) -> Ticks {
  claim result == start_of(@number + 1, @slot, @rate)

  var next = self
  next.advance()
  next.start
}

// Skips to the latest conversion whose turn has begun by `now`, however many that leaves out.
pub inline fn Pacer.catch_up(edit self, now: Int) {
  claim @slot == old @slot and @rate == old @rate
  claim @number == old @number or (@number > old @number and @start <= now)
  claim now < start_of(@number + 1, @slot, @rate)

  if now - @start < @whole { return }

  turns_begun = (now - @slot.start) / @slot.stride
  @number = Int(i128(turns_begun) * @step / @rate.ticks)

  even = i128(@number) * @rate.ticks
  turn = (even + (@step - 1)) / @step
  @start = @slot.start + Int(turn) * @slot.stride
  @lag = Int(turn * @step - even)
}
