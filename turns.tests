test "the first turn is the one that a plain list has as its earliest" (
  first: u8,
  others: List<u8>,
  moves: List<u8>,
) {
  var starts = ([first] + others).map(start => Ticks(start)), turns = Turns(starts)
  for start in moves {
    row = turns.first()
    expect starts[row] == starts.min()
    turns.move_first(start)
    starts[row] = start
  }
}
