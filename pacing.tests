type Small = Int where 1 <= it <= 40

// A slot, and a rate that it's fast enough for.
data Case { start: u8, stride: Small, samples: Small, spare: u8 }

fn Case.slot(self) -> Slot { Slot { start: @start, stride: @stride, length: 1 } }

fn Case.rate(self) -> Rate {
  Rate { samples: @samples, ticks: @stride * @samples + @spare }
}

// The plain way to find a conversion's turn is to count turns until one isn't early.
fn Case.start_of(self, number: Int) -> Int {
  var offset = 0
  while offset * @samples < number * @rate().ticks { offset += @stride }
  @start + offset
}

test "each conversion takes the first turn that isn't early" (case: Case) {
  var pacer = Pacer(case.slot(), case.rate())
  for number in 0..30 {
    expect pacer.number == number and pacer.start == case.start_of(number)
    pacer.advance()
  }
}

test "the jitter is the worst that any conversion has" (case: Case) {
  var pacer = Pacer(case.slot(), case.rate()), worst = 0
  for number in 0..case.stride * case.samples {
    behind = (pacer.start - case.start) * case.samples - number * case.rate().ticks
    worst = max(worst, behind.ceil_div(case.samples))
    pacer.advance()
  }

  expect case.rate().jitter(case.stride) == worst
}

test "catching up is the same as advancing one at a time" (case: Case, times: List<u8>) {
  var fast = Pacer(case.slot(), case.rate()), plain = Pacer(case.slot(), case.rate()), now = 0
  for time in times.first_items(8) {
    now += time
    fast.catch_up(now)
    while case.start_of(plain.number + 1) <= now { plain.advance() }
    expect fast == plain
  }
}

test "7 Hz is still 7 Hz after a century" {
  seconds = 100 * 365 * 86_400
  slot = Slot { start: 0, stride: 1_000_000, length: 1 }
  var pacer = Pacer(slot, Rate { samples: 7_000_000, ticks: 1_000_000_000_000_000 })
  pacer.catch_up(seconds * 1_000_000_000)
  expect pacer.number == 7 * seconds and pacer.start == seconds * 1_000_000_000
}
