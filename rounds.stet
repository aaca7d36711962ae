// The references' timing. A round is one period of `calibration_hz`, and has a batch of 16 readings
// at each gain that's in use. The table makes those in turns, whose size the planner chooses.
//
// Most turns hold whole batches, or divide one evenly. But a round robin can need any size, and its
// turns then split batches, whose corrections are already old when they're finished. That's the
// reason for both of the special cases here, in `turn_rate` and in `readings_to_make_up`.

import ./calibration { readings_per_gain }
import ./chip { Chip, Gain, Ticks }
import ./pacing { Rate }
import ./slots { Span }

// A gain's correction is renewed once in each round, give or take the spacing of the references'
// slot. So one that's this many rounds old has been missed.
const lifetime_rounds = 3

// At most this many rounds of missed readings are made up before each conversion. One wouldn't do,
// since a batch that was begun before a pause is as old as its first reading.
const catch_up_rounds = 2

pub fn readings_per_round(top_gain: Gain) -> Span { (Int(top_gain) + 1) * readings_per_gain }

// Returns how long a correction is trusted for.
pub fn lifetime(chip: Chip, calibration_microhertz: Span) -> Ticks {
  lifetime_rounds * (chip.clock_hz * 1_000_000).ceil_div(calibration_microhertz)
}

// Returns the most readings that are made up before one conversion.
pub fn catch_up_limit(top_gain: Gain) -> Span { catch_up_rounds * readings_per_round(top_gain) }

// Returns the rate of the references' turns, in a slot with this stride. That's the rate that they
// need, unless keeping to it by skipping a stride now and then could let a correction expire.
pub fn turn_rate(needed: Rate, stride: Span, turn_size: Span, top_gain: Gain) -> Rate {
  if needs_every_stride(turn_size, top_gain) { Rate { samples: 1, ticks: stride } } else { needed }
}

fn needs_every_stride(turn_size: Span, top_gain: Gain) -> Bool {
  require turn_size <= readings_per_round(top_gain)
  claim if result { top_gain == :x1 and 8 < turn_size < 16 }

  // A correction dates from its batch's first reading, and the gain's next batch ends a round after
  // its last. That's up to this many turns later, and a skipped stride can add nearly one more.
  round = readings_per_round(top_gain)
  turns = (round + readings_per_gain - 1).ceil_div(turn_size)
  (turns + 1) * turn_size > lifetime_rounds * round
}

// Returns how many readings to make for these missed turns, if there's only room for `spare`.
//
// Turns are made up or dropped whole, since a batch that was left split between two would stay that
// way. But if turns split batches anyway, a correction can need all the room that there is, so the
// last turn may be cut short.
pub fn readings_to_make_up(turns: Size, turn_size: Span, spare: Size) -> Size {
  claim result <= spare

  whole_turns = spare / turn_size
  if turns > whole_turns and splits_batches(turn_size) {
    spare
  } else {
    min(turns, whole_turns) * turn_size
  }
}

fn splits_batches(turn_size: Span) -> Bool {
  turn_size % readings_per_gain != 0 and readings_per_gain % turn_size != 0
}
