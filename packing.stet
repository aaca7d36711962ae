// Chooses a stride and a start for each of several rates, so that no two slots overlap.
//
// This is NP-hard, so it's a search that can miss. Slots pack best when each stride is a multiple
// of the faster ones, so it tries ladders of such strides, each built on a frame that suits one of
// the rates. Room that's left over is spent on making samples more even.

import ./pacing { Rate }
import ./slots { Slot, Span, first_fit }

// A need for the converter. One that doesn't want even samples gives way to those that do.
pub data Demand { rate: Rate, length: Span, wants_even: Bool = true }

// How each stride is chosen. `even` uses a demand's own period where that fits, and is otherwise
// like `multiples`, which takes any multiple of the stride before.
type Ladder = even | multiples | doubling

data Packing { frame: Span, slots: List<Slot> }

// Returns a slot for each demand, in the same order.
pub fn pack(demands: [Demand]) -> List<Slot>? {
  if demands.any(demand => demand.length > demand.rate.longest_stride()) { return none }

  // The fastest go first, and the longest among equals, since they have the least choice.
  order = List
    .filled_by(demands.size, at => at)
    .sorted_by(at => (demands[at].rate.longest_stride(), -demands[at].length))
  sorted = order.map(at => demands[at])

  var packing = try most_even_packing(sorted)
  reduce_jitter(edit packing, sorted)

  var placed = copy packing.slots
  for rank, at in order { placed[at] = packing.slots[rank] }
  placed
}

fn Demand.even_stride(self) -> Span? {
  if @wants_even { @rate.whole_period() } else { none }
}

fn most_even_packing(demands: [Demand]) -> Packing? {
  possible = demands.count(demand => demand.even_stride() is not none)
  var best: Packing? = none, best_count = -1
  for ladder in Ladder.all {
    for frame in frames(demands) {
      placed = place_all(demands, frame, ladder) else continue
      var count = 0
      for at, slot in placed { count += Int(demands[at].even_stride() == slot.stride) }
      if count > best_count {
        (best, best_count) = (Packing { frame, slots: placed }, count)
      }

      if count == possible { return best }
    }
  }

  best
}

// Returns each period, divided until it's short enough for the fastest demand. The longest frames
// come first, since they waste the least on that demand.
fn frames(demands: [Demand]) -> List<Span> {
  limit = (demands.first() else return [1]).rate.longest_stride()
  var found = List<Span>()
  for demand in demands {
    var frame: Span = demand.even_stride() else rounded(demand.rate.longest_stride())
    while frame > limit { frame = fractions(frame).first() else rounded(frame / 2) }
    found.push_unique(frame)
  }

  found.sorted_by(frame => -frame)
}

// Keeps the top eight bits, which costs under 1% and gives a stride that can be halved many times.
fn rounded(stride: Span) -> Span { stride.round_down(1 << max(stride.bit_width() - 8, 0)) }

// Returns a half, a third and a fifth of a stride, where they're whole.
fn fractions(stride: Span) -> List<Span> {
  [2, 3, 5].filter_map(parts => if stride % parts == 0 { Span.of(stride / parts) } else { none })
}

fn place_all(demands: [Demand], frame: Span, ladder: Ladder) -> List<Slot>? {
  var placed = List<Slot>(), rung = frame
  for demand in demands {
    multiple = demand.rate.longest_stride() / rung
    rung *= if ladder is :doubling { 1 << (multiple.bit_width() - 1) } else { multiple }

    var slot: Slot? = none
    if ladder is :even and demand.even_stride() is some(period) {
      slot = first_fit(placed, period, demand.length)
    }

    placed.push(try (slot else first_fit(placed, rung, demand.length)))
  }

  placed
}

// A sample is less than a stride out, so this shortens the strides of uneven slots while there's
// room. Each gets one step at a time, so that the first doesn't take it all.
fn reduce_jitter(edit packing: Packing, demands: [Demand]) {
  var has_changed = true
  while has_changed {
    has_changed = false
    for at, demand in demands {
      slot = packing.slots[at]
      if not demand.wants_even or demand.rate.jitter(slot.stride) == 0 { continue }

      others = packing.slots[..at] + packing.slots[at + 1..]
      for stride in shorter_strides(slot.stride, demand, packing.frame) {
        packing.slots[at] = first_fit(others, stride, demand.length) else continue
        has_changed = true
        break
      }
    }
  }
}

// Returns some divisors of a stride, starting with one that has no jitter if there is one. Whole
// numbers of frames come next, since a stride that leaves the frames can seldom shrink much more.
fn shorter_strides(stride: Span, demand: Demand, frame: Span) -> List<Span> {
  var strides = List<Span>()
  if demand.even_stride() is some(period) { strides.push(stride.gcd(period)) }
  strides.append(fractions(stride).filter(fraction => fraction % frame == 0))
  strides.push(stride.gcd(frame))
  strides.append(fractions(stride).filter(fraction => fraction % frame != 0))
  strides.filter(shorter => shorter < stride)
}
