import random

type Hertz = Int where 1 <= it <= 3_000

// A demand for some samples in every second, on a clock of 72 MHz.
fn demand(hertz: Span, length_us: Span) -> Demand {
  Demand { rate: Rate { samples: hertz, ticks: 72_000_000 }, length: length_us * 72 }
}

fn checked_pack(demands: [Demand]) -> List<Slot>? {
  placed = try pack(demands)
  expect placed.size == demands.size
  for at, slot in placed {
    expect slot.length == demands[at].length
    expect slot.stride * demands[at].rate.samples <= demands[at].rate.ticks
    expect placed[..at].all(other => slots.are_apart(other, slot))
  }

  placed
}

fn jitters_us(demands: [Demand]) -> List<Int> {
  placed = checked_pack(demands) else panic("these fit")
  List.filled_by(placed.size, at => demands[at].rate.jitter(placed[at].stride).ceil_div(72))
}

test "round rates are evenly spaced" {
  demands = [1, 1_000, 60, 250, 50, 10, 360].map(hertz => demand(hertz, 20))
  expect jitters_us(demands) == [0, 0, 0, 0, 0, 0, 0]
}

test "rates that are multiples of each other can fill every tick" {
  full = [demand(250, 500), demand(1_000, 500), demand(500, 500), demand(250, 500)]
  expect jitters_us(full) == [0, 0, 0, 0]
  expect checked_pack(full + [demand(1, 1)]) is none
}

test "awkward rates get a little jitter, and leave the round ones even" {
  jitters = jitters_us([demand(997, 20), demand(7, 20), demand(100, 20)])
  expect jitters[0] < 200 and jitters[1] < 200 and jitters[2] == 0
}

test "periods that would collide are fitted with jitter" {
  // The two periods' common divisor is 250 us, which can't hold both slots.
  jitters = jitters_us([demand(1_000, 200), demand(800, 200)])
  expect jitters[0] == 0 and 0 < jitters[1] < 500
}

test "whatever is packed is sound" (wanted: List<(Hertz, u8)>) {
  _ = checked_pack(wanted.first_items(12).map(((hertz, length)) => demand(hertz, 1 + Int(length))))
}

// The search can miss, so this keeps it from becoming one that refuses too much.
test "a dozen odd rates that need 60% of the time are packed" {
  var rng = random.new(each(0..20))
  wanted = List.filled_by(12, _ => (rng.between(100, 1_000), rng.between(20, 60)))
  needed_us = wanted.sum(((hertz, length)) => hertz * length)
  demands = wanted.map(((hertz, length)) => demand(hertz * 600_000 / needed_us, length))
  expect checked_pack(demands) is not none
}

test "divisors are those that trying every number finds" {
  number = each(1..200)
  expect divisors(number) == List.filled_by(number, at => at + 1).filter(at => number % at == 0)
}

test "the divisors of the longest period on a prime clock are found quickly" {
  expect divisors(999_999_937 * 1_000_000).size == 2 * 7 * 7
}
