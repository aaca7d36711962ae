// The order in which the channels' rows get the converter.

import ./chip { Ticks }

data Turn { start: Ticks, row: Size }

fn is_earlier(a: Turn, b: Turn) -> Bool { a.start < b.start }

// A queue that always has one turn for each row. In claims, `starts[row]` is when that turn begins.
pub type Turns { queue: Heap<Turn>, pub readonly starts: ProofOnly<List<Ticks>> }
  claim is_heap(@queue.items(), is_earlier) and @queue.size > 0
  claim every row in 0..@starts.size { count_of(row, @queue.items()) == 1 }
  claim every turn in @queue.items() { turn.row < @starts.size and turn.start == @starts[turn.row] }

pub fn Turns.new(starts: [Ticks]) -> Turns {
  require not starts.is_empty()
  claim result.starts == starts

  turns = List.filled_by(starts.size, row => Turn { start: starts[row], row })
  Turns { queue: Heap.of(turns, is_earlier), starts: proof_only(starts) }
}

// Returns the row whose turn is the earliest.
pub fn Turns.first(self) -> Size {
  claim result < @starts.size and every start in @starts { @starts[result] <= start }

  // No turn in a heap is earlier than its root.
  proof heap_root_is_minimum(@queue.items(), is_earlier)
  (@queue.peek() else panic("every row always has a next turn")).row
}

// Ends the earliest turn, and gives its row another.
pub fn Turns.move_first(edit self, start: Ticks) {
  claim @starts == (old @starts).with_item_at((old self).first(), start)

  row = @first()
  proof only_the_first_is_of(row, @queue.items())
  @queue.replace_first(Turn { start, row }, is_earlier)
  @starts = proof_only(@starts.with_item_at(row, start))
}

spec fn count_of(row: Int, turns: [Turn]) -> Int { turns.count(turn => turn.row == row) }

proof fn only_the_first_is_of(row: Size, turns: [Turn]) {
  require turns.size > 0 and turns[0].row == row and count_of(row, turns) == 1
  claim every at in 1..turns.size { turns[at].row != row }
}
