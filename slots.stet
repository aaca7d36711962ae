// Slots that repeat for ever, and how to find room for one among others.

import ./chip { Ticks }

pub type Span = Ticks where it > 0

// A slot has the converter for `length` ticks, from `start` and from every `stride` after that.
pub data Slot { start: Ticks, stride: Span, length: Span } where length <= stride

// Over time, the distance from one slot to the other takes every value that differs from the first
// by a multiple of the strides' greatest common divisor. So it's enough to look within that.
pub fn are_apart(a: Slot, b: Slot) -> Bool {
  common = a.stride.gcd(b.stride)
  a.length <= (b.start - a.start).floor_mod(common) <= common - b.length
}

// Says that the m'th turn of one slot and the n'th turn of another don't overlap.
pub spec fn turns_are_apart(a: Slot, m: Int, b: Slot, n: Int) -> Bool {
  a.start + m * a.stride + a.length <= b.start + n * b.stride
    or b.start + n * b.stride + b.length <= a.start + m * a.stride
}

pub proof fn apart_for_ever(a: Slot, m: Int, b: Slot, n: Int) {
  require are_apart(a, b)
  claim turns_are_apart(a, m, b, n)

  common = a.stride.gcd(b.stride)
  gap = (b.start - a.start).floor_mod(common)
  first_steps = (b.start - a.start).floor_div(common)
  steps = first_steps + n * (b.stride / common) - m * (a.stride / common)

  // The two turns are `gap` apart, give or take a whole number of common divisors.
  prove (b.start + n * b.stride) - (a.start + m * a.stride) == steps * common + gap
  prove steps * common >= 0 or steps * common <= -common
}

// A slot as it looks to a new one, which meets it every `period` ticks.
data Obstacle { period: Span, start: Ticks, length: Span }

// Returns the earliest slot of this stride and length that's apart from all the others.
pub fn first_fit(others: [Slot], stride: Span, length: Span) -> Slot? {
  if length > stride { return none }

  var obstacles = List<Obstacle>()
  for other in others {
    period = stride.gcd(other.stride)
    if other.length > period - length { return none }
    obstacles.push(Obstacle { period, start: other.start % period, length: other.length })
  }

  // The most frequent obstacles are tried alone first. If they leave no room, that's found after
  // one short repeat of their pattern, and not after a stride that may be millions of times longer.
  obstacles.sort_by(obstacle => (obstacle.period, obstacle.start))
  var start: Ticks = 0, repeat = 1
  for at, obstacle in obstacles {
    if obstacles.get(at + 1)?.period == obstacle.period { continue }
    repeat = repeat / repeat.gcd(obstacle.period) * obstacle.period
    start = try first_gap(obstacles[..=at], length, start, repeat)
  }

  Slot { start, stride, length }
}

// Returns the first start in `from..until` that misses every obstacle.
fn first_gap(obstacles: [Obstacle], length: Span, from: Ticks, until: Ticks) -> Ticks? {
  var start = from
  while start < until {
    decreases until - start

    tried = start
    for obstacle in obstacles {
      past = (start - obstacle.start).floor_mod(obstacle.period)
      if past < obstacle.length {
        start += obstacle.length - past
      } else if past > obstacle.period - length {
        start += obstacle.period - past + obstacle.length
      }
    }

    if start == tried { return start }
  }

  none
}
