// Every one of these strides divides 120 ticks.
const strides = [4, 6, 8, 10, 12, 20, 24, 30, 40, 60, 120]

data Shape { stride_index: Int where 0 <= it < 11, length: Int where 1 <= it <= 4 }

fn Shape.at(self, start: Ticks) -> Slot {
  Slot { start, stride: strides[@stride_index], length: @length }
}

// The plain way to compare two slots is to look at every tick.
fn share_a_tick(a: Slot, b: Slot) -> Bool {
  120.any_below(
    tick => [a, b].all(slot => (tick - slot.start).floor_mod(slot.stride) < slot.length)
  )
}

test "slots are apart exactly when they share no tick" (a: Shape, b: Shape, start: u8, other: u8) {
  expect are_apart(a.at(start), b.at(other)) != share_a_tick(a.at(start), b.at(other))
}

test "the first fit is the one that trying every start finds" (wanted: List<(Shape, u8)>) {
  var placed = List<Slot>()
  for (shape, preferred) in wanted.first_items(12) {
    stride = strides[shape.stride_index]
    free = List
      .filled_by(stride, start => shape.at(start))
      .filter(slot => not placed.any(other => share_a_tick(slot, other)))
    expect first_fit(placed, stride, shape.length) == free.first()

    // Any free start will do, so that later slots meet gaps of all sizes.
    if not free.is_empty() { placed.push(free[preferred % free.size]) }
  }
}

test "a slot can't be longer than its stride" {
  expect first_fit([], 10, 11) is none
  expect first_fit([], 10, 10) == Slot { start: 0, stride: 10, length: 10 }
}

test "a very slow slot with no room is refused at once" {
  slow = 1_000_000_000_000_000
  others = [
    Slot { start: 3, stride: slow, length: 1 },
    Slot { start: 0, stride: 10, length: 3 },
    Slot { start: 5, stride: 10, length: 3 },
  ]

  expect first_fit(others, slow, 3) is none
  expect first_fit(others, slow, 2)?.start == 8
}
