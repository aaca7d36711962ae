// Searches for a table's slots: a stride and a start for each row, so that no two overlap.
//
// This is NP-hard, so the search can miss. Slots pack best when each stride is a multiple of the
// faster ones, so it tries ladders of such strides, each built on a frame that suits one of the
// rates. Tables are tried in this order, where each level is a loop inside the one before:
//
// 1. `search` first asks for every channel that names the mains to be even. That favors the fastest
//    of them, so if it leaves several uneven, a few sets of them are made to give way in turn.
// 2. `layout` tries each number of readings in the references' turn: powers of two from the largest
//    that helps down to 1, and then the numbers that a round robin would need.
// 3. `most_even_packing` tries each Ladder, on each frame from the longest, with each Precedence.
//
// At each level, the table that leaves the fewest channels that name the mains uneven wins. Level 3
// leaves out those that are giving way, and breaks a tie by how many channels have their own
// periods as strides. Any other tie goes to the table that was found first. Each winner of level 3
// spends its spare room on reducing jitter, before level 2 compares it. Those two levels stop early
// at a table that's as even as they asked for.

import ./chip { Ticks }
import ./pacing { Rate }
import ./slots { Slot, Span, first_fit }

// A row's need for the converter. One that doesn't want even spacing gives way to those that do,
// and they all give way to those that name the mains.
pub data Demand { rate: Rate, length: Span, wants_even: Bool = true, names_mains: Bool = false }

// How each stride is chosen. `even` uses a demand's own period where that fits, and is otherwise
// like `multiples`, which takes any multiple of the stride before.
type Ladder = even | multiples | doubling

// When the demands that name the mains are offered their own periods. Ahead of the rest they have
// the most choice, but they sit together there, and may leave no gap for a faster demand. If
// they're treated like the rest, it at least shows whether their periods are what's in the way.
type Precedence = in_turn | ahead | like_the_rest

// A slot for each channel, and one for `group` readings of the references. `uneven` counts the
// channels that name the mains and aren't evenly spaced.
pub data Layout { group: Span, placed: List<Slot>, uneven: Size }

// `uneven` is as in a Layout, but is counted before any jitter is reduced.
data Packing { frame: Span, slots: List<Slot>, uneven: Size }

// Returns the demand with `count` of its turns made into one.
pub fn Demand.grouped(self, count: Span) -> Demand {
  Demand { ..self, rate: Rate { ..@rate, ticks: @rate.ticks * count }, length: @length * count }
}

// Returns the best layout that's found for the channels and the references. `reading` is what the
// references need if they're read one at a time, and a turn can have up to `most_readings`.
pub fn search(channels: [Demand], reading: Demand, most_readings: Span) -> Layout? {
  var best = try layout(channels, reading, most_readings, [])
  if best.uneven <= 1 { return best }

  // Each try can take as long as the first, so a large set gets fewer.
  for giving_way in concessions(channels, 32.ceil_div(channels.size)) {
    if giving_way.size >= best.uneven { continue }
    other = layout(channels, reading, most_readings, giving_way) else continue
    if other.uneven < best.uneven { best = other }
  }

  best
}

// Returns up to `count` sets of demands that could give way, so that no two others that name the
// mains clash. Each set starts from a different demand, with those that clash most taken first.
fn concessions(demands: [Demand], count: Size) -> List<List<Size>> {
  var at_mains = List<Size>()
  for at, demand in demands {
    if demand.names_mains { at_mains.push(at) }
  }

  clashes = List.filled_by(
    demands.size,
    at => at_mains.count(other => other != at and demands[at].clashes_with(demands[other])),
  )
  at_mains.sort_by(at => clashes[at])

  var found = List<List<Size>>()
  for first in reverse at_mains.last_items(count) {
    var kept = List<Size>()
    for at in at_mains {
      if at != first and not kept.any(other => demands[at].clashes_with(demands[other])) {
        kept.push(at)
      }
    }

    found.push_unique(at_mains.filter(at => not kept.has(at)))
  }

  found
}

// Says that two demands that name the mains can't both be even, wherever their slots are.
fn Demand.clashes_with(self, other: Demand) -> Bool {
  period = @mains_period() else return false
  period.gcd(other.mains_period() else return false) < @length + other.length
}

// Searches for a layout in which every channel that names the mains is even, apart from those that
// are giving way, which are packed as if they didn't name it. Failing that, it returns the nearest.
fn layout(channels: [Demand], reading: Demand, most_readings: Span, giving_way: [Size]) -> Layout? {
  var demands = copy channels, best: Layout? = none
  for at in giving_way { demands[at].names_mains = false }
  for group in group_sizes(demands, reading, most_readings) {
    placed = pack((copy demands) + [reading.grouped(group)]) else continue
    uneven = count_uneven(channels, placed)
    if best is none or (best is some(earlier) and uneven < earlier.uneven) {
      best = Layout { group, placed, uneven }
    }

    if uneven <= giving_way.size { break }
  }

  best
}

// Returns the numbers of readings to try in each of the references' turns, with the best first.
// That's the one that takes no more turns than the fastest channel has, and so doesn't chop up the
// long gaps that slow sources need. But a smaller group can fit where that one doesn't, and a tight
// round robin may need one that isn't a power of two.
fn group_sizes(channels: [Demand], reading: Demand, most_readings: Span) -> List<Span> {
  var sizes: List<Span> = [1]
  while sizes[0] < most_readings {
    stride = reading.grouped(sizes[0]).rate.longest_stride()
    if channels.any(channel => channel.rate.longest_stride() <= stride) { break }
    sizes.insert(0, min(2 * sizes[0], most_readings))
  }

  // A frame keeps the channels that name the mains even if it divides their periods. Any other at
  // least shows that they're what's in the way.
  if common_mains_period(channels) is some(period) {
    even_frames = divisors(period)
    even = round_robin_size(
      channels,
      reading,
      most_readings,
      limit => even_frames.last_where(frame => frame <= limit) else 1,
    )
    if even is some(size) { sizes.push_unique(size) }
  }

  if round_robin_size(channels, reading, most_readings, rounded) is some(size) {
    sizes.push_unique(size)
  }

  sizes
}

// Returns how many readings the references need in the longest frame that has room for those and
// for one turn of each channel. `frame_within` gives a frame that `pack` is sure to manage with.
fn round_robin_size(
  channels: [Demand],
  reading: Demand,
  most_readings: Span,
  frame_within: fn(Span) -> Span,
) -> Span? {
  fastest = try channels.map(channel => channel.rate.longest_stride()).min()
  busy = channels.sum(channel => channel.length)
  var best: Span? = none, longest = 0
  for size in 1..=most_readings {
    Demand { rate, length, .. } = reading.grouped(size)
    frame = frame_within(min(fastest, rate.longest_stride()))
    if frame > longest and busy + length <= frame { (best, longest) = (size, frame) }
    if rate.longest_stride() >= fastest { break }
  }

  best
}

// Returns a slot for each demand, in the same order.
fn pack(demands: [Demand]) -> List<Slot>? {
  if demands.any(demand => demand.length > demand.rate.longest_stride()) { return none }

  // The fastest go first, and the longest among equals, since they have the least choice.
  order = List
    .filled_by(demands.size, at => at)
    .sorted_by(at => (demands[at].rate.longest_stride(), -demands[at].length))
  sorted = order.map(at => demands[at])

  var packing = try most_even_packing(sorted)
  reduce_jitter(edit packing, sorted)

  var placed = copy packing.slots
  for rank, at in order { placed[at] = packing.slots[rank] }
  placed
}

fn Demand.even_stride(self) -> Span? {
  if @wants_even { @rate.whole_period() } else { none }
}

// Says that a demand names the mains, and wouldn't be evenly spaced in this slot.
fn Demand.lets_hum_in(self, slot: Slot) -> Bool {
  @names_mains and not @rate.is_even_at(slot.stride)
}

fn count_uneven(demands: [Demand], placed: [Slot]) -> Size {
  var uneven = 0
  for at, demand in demands { uneven += Int(demand.lets_hum_in(placed[at])) }
  uneven
}

fn most_even_packing(demands: [Demand]) -> Packing? {
  could_have_periods = demands.count(demand => demand.even_stride() is not none)
  does_any_name_mains = demands.any(demand => demand.names_mains)
  precedences = Precedence.all.filter(next => does_any_name_mains or next is :like_the_rest)
  all_frames = frames(demands)
  var best: Packing? = none, fewest_uneven = demands.size, most_periods = -1
  for ladder in Ladder.all {
    for frame in all_frames {
      for precedence in precedences {
        packing = place_all(demands, frame, ladder, precedence, fewest_uneven) else continue
        periods = count_own_periods(demands, packing.slots)
        if packing.uneven == 0 and periods == could_have_periods { return packing }

        // `place_all` gives up on any that has more uneven than the best.
        if packing.uneven < fewest_uneven or periods > most_periods {
          (fewest_uneven, most_periods) = (packing.uneven, periods)
          best = packing
        }
      }
    }
  }

  best
}

// Counts the demands that want even spacing, and have their own periods as strides.
fn count_own_periods(demands: [Demand], placed: [Slot]) -> Size {
  var count = 0
  for at, demand in demands { count += Int(demand.even_stride() == placed[at].stride) }
  count
}

// Returns each period, divided until it's short enough for the fastest demand. The longest frames
// come first, since they waste the least on that demand.
fn frames(demands: [Demand]) -> List<Span> {
  limit = (demands.first() else return [1]).rate.longest_stride()
  var found = List<Span>()
  for demand in demands {
    var frame: Span = demand.even_stride() else rounded(demand.rate.longest_stride())
    while frame > limit { frame = fractions(frame).first() else rounded(frame / 2) }
    found.push_unique(frame)
  }

  for frame in mains_frames(demands, limit) { found.push_unique(frame) }
  found.sorted_by(frame => -frame)
}

// The period of a demand that names the mains can't be rounded to suit a frame, so this returns
// frames that suit those periods: the longest few that divide them all, and the same for each one.
fn mains_frames(demands: [Demand], limit: Ticks) -> List<Span> {
  var periods = List<Span>()
  for demand in demands {
    if demand.mains_period() is some(period) { periods.push_unique(period) }
  }

  if common_mains_period(demands) is some(common) { periods.push_unique(common) }
  periods.flat_map(period => divisors(period).filter(frame => frame <= limit).last_items(3))
}

fn Demand.mains_period(self) -> Span? {
  if @names_mains { @even_stride() } else { none }
}

// Returns the greatest common divisor of the periods of the demands that name the mains.
fn common_mains_period(demands: [Demand]) -> Span? {
  var common = 0
  for period in demands.filter_map(demand => demand.mains_period()) { common = common.gcd(period) }

  Span.of(common)
}

// Returns a period's divisors, from the smallest. Its prime factors are those of a clock's rate and
// of a million, so they're found quickly.
fn divisors(period: Span) -> List<Span> {
  var found: List<Span> = [1], rest = period, prime = 2
  while rest > 1 {
    if prime * prime > rest { prime = rest }
    var multiples = copy found
    while rest % prime == 0 {
      rest /= prime
      multiples = multiples.map(divisor => divisor * prime)
      found.extend(multiples)
    }

    prime += 1
  }

  found.sorted()
}

// Keeps the top eight bits, which costs under 1% and gives a stride that can be halved many times.
fn rounded(stride: Span) -> Span { stride.round_down(1 << max(stride.bit_width() - 8, 0)) }

// Returns a half, a third and a fifth of a stride, where they're whole.
fn fractions(stride: Span) -> List<Span> {
  [2, 3, 5].filter_map(parts => if stride % parts == 0 { Span.of(stride / parts) } else { none })
}

// Gives up as soon as more than `most_uneven` of the demands that name the mains are uneven.
fn place_all(
  demands: [Demand],
  frame: Span,
  ladder: Ladder,
  precedence: Precedence,
  most_uneven: Size,
) -> Packing? {
  // `taken` has every slot so far, in the order that they were found.
  var taken = List<Slot>(), reserved = Map<Int, Slot>()
  if precedence is :ahead {
    for at, demand in demands {
      if demand.names_mains and demand.even_fit(taken) is some(slot) {
        taken.push(slot)
        reserved[at] = slot
      }
    }
  }

  var placed = List<Slot>(), rung = frame, uneven = 0
  for at, demand in demands {
    multiple = demand.rate.longest_stride() / rung
    rung *= if ladder is :doubling { 1 << (multiple.bit_width() - 1) } else { multiple }
    if reserved.get(at) is some(slot) {
      placed.push(slot)
      continue
    }

    is_offered = ladder is :even or (demand.names_mains and precedence is :in_turn)
    even = if is_offered { demand.even_fit(taken) } else { none }
    slot = try (even else first_fit(taken, rung, demand.length))
    uneven += Int(demand.lets_hum_in(slot))
    if uneven > most_uneven { return none }

    taken.push(slot)
    placed.push(slot)
  }

  Packing { frame, slots: placed, uneven }
}

fn Demand.even_fit(self, others: [Slot]) -> Slot? { first_fit(others, try @even_stride(), @length) }

// A conversion is less than a stride out, so this shortens the strides of uneven slots while
// there's room. Each gets one step at a time, so that the first doesn't take it all.
fn reduce_jitter(edit packing: Packing, demands: [Demand]) {
  var has_changed = true
  while has_changed {
    has_changed = false
    for at, demand in demands {
      slot = packing.slots[at]
      if not demand.wants_even or demand.rate.jitter(slot.stride) == 0 { continue }

      others = packing.slots[..at] + packing.slots[at + 1..]
      for stride in shorter_strides(slot.stride, demand, packing.frame) {
        packing.slots[at] = first_fit(others, stride, demand.length) else continue
        has_changed = true
        break
      }
    }
  }
}

// Returns some divisors of a stride, starting with one that has no jitter if there is one. Whole
// numbers of frames come next, since a stride that leaves the frames can seldom shrink much more.
fn shorter_strides(stride: Span, demand: Demand, frame: Span) -> List<Span> {
  var strides = List<Span>()
  if demand.even_stride() is some(period) { strides.push(stride.gcd(period)) }
  strides.append(fractions(stride).filter(fraction => fraction % frame == 0))
  strides.push(stride.gcd(frame))
  strides.append(fractions(stride).filter(fraction => fraction % frame != 0))
  strides.filter(shorter => shorter < stride)
}
