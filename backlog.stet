// Decides when the references are read. Their missed turns are made up, unlike a channel's, but
// only so many in one call of `Scanner.next_conversion`, as rounds.stet says.

import ./chip { Ticks }
import ./pacing { Pacer }
import ./rounds { readings_to_make_up }

pub type Backlog {
  // The first turn that hasn't been begun, owed or dropped.
  pacer: Pacer,

  // These all count readings. `owed` are to be made at once, and a bus error doesn't lose them.
  // `spare` is how many more the current call may take on, out of its `limit`.
  pub readonly turn_size: Size,
  pub readonly limit: Size,
  pub readonly owed: Size = 0,
  pub readonly spare: Size = 0,
}
  claim 0 < @turn_size <= @limit and @owed <= @limit and @spare <= @limit

pub fn Backlog.new(pacer: Pacer, turn_size: Size, limit: Size) -> Backlog {
  require 0 < turn_size <= limit
  claim result.turn_size == turn_size and result.limit == limit

  Backlog { pacer, turn_size, limit }
}

pub fn Backlog.begin_call(edit self) { @spare = @limit - @owed }

// When the next reading is due, counting from the table's time 0.
pub fn Backlog.start(self) -> Ticks {
  if @owed > 0 { 0 } else { @pacer.start }
}

// Once nothing else is owed, takes on the turns that began before `now`, and drops those that the
// call has no room for.
pub fn Backlog.add_missed(edit self, now: Int) {
  claim @owed + @spare == old @owed + old @spare and @limit == old @limit
  claim @owed > 0 or now <= @start()

  if @owed > 0 or now <= @pacer.start { return }

  first = @pacer.number
  @pacer.catch_up(now - 1)
  @pacer.advance()
  @add(@pacer.number - first)
}

// Takes on as many of these turns as the call has room for, unless some are owed already.
pub fn Backlog.add(edit self, turns: Size) {
  claim @owed + @spare == old @owed + old @spare and @limit == old @limit

  if @owed > 0 { return }

  @owed = readings_to_make_up(turns, @turn_size, @spare)
  @spare -= @owed
}

// Counts a reading. If none was owed, it's the first of a turn that's on time.
pub fn Backlog.count_reading(edit self) {
  if @owed == 0 {
    @pacer.advance()
    @owed = @turn_size
  }

  @owed -= 1
}
