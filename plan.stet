// Builds the scan table: one repeating row for each channel, and one for the references.

pub module

import ./chip { Chip, Gain, Ohms, Pin, Ticks }
import ./pacing
import ./packing { Demand, Layout }
import ./rounds { readings_per_round }
import ./slots { are_apart }

// A rate in hertz, to six decimal places.
pub type SixPlaces = Decimal(6)
pub type Hertz = SixPlaces where 0 < it <= 1_000_000_000

// A number of conversions in one sample.
pub type Averaging = Int where 1 <= it <= 256
pub type MainsHertz = Int where it == 50 or it == 60
pub type Rate = pacing.Rate
pub type Slot = slots.Slot
pub type Span = slots.Span

pub data Channel {
  pin: Pin,
  rate_hz: Hertz,
  source_ohms: Ohms,

  // A lower ceiling gives a shorter slot, and leaves room for a signal that jumps.
  max_gain: Gain = :x128,

  // Each sample is the mean of this many conversions, which are spread over its whole period.
  averaging: Averaging = 1,

  // The set is refused unless hum at this frequency, and at twice and three times it, will cancel.
  mains_hz: MainsHertz? = none,

  // A conversion that clips at a gain above 1 is made again at gain 1. Each turn has room for it.
  wants_retakes: Bool = false,
}

// Each turn of the slot holds `conversions`, and each of those comes after `settling` ticks. `rate`
// counts turns, and a channel has one for each conversion that it averages.
pub data Row {
  slot: Slot,
  rate: Rate,
  max_gain: Gain,
  settling: Ticks,
  conversions: Size,
  retake: Retake? = none,
}

// When a turn has its retake, whose place is `delay` ticks after that of the first try. The last
// `settling` of those are for the pin to settle at gain 1.
pub data Retake { delay: Ticks, settling: Ticks }

// Row i is for channel i, and the last row is for the references. Only `build` makes a table.
pub type ScanTable {
  pub readonly chip: Chip,
  pub readonly channels: List<Channel>,
  pub readonly calibration_hz: Hertz,
  pub readonly rows: List<Row>,
}
  claim @rows.size == @channels.size + 1
  claim every at, channel in @channels { @rows[at].serves(channel, @chip) }
  claim @rows[@channels.size].serves_references(@calibration_hz, @chip)

  // Every gain that a channel can use is calibrated.
  claim every row in @rows { row.max_gain.factor <= @rows[@channels.size].max_gain.factor }

  // Between them, these two make the hum that a channel names cancel.
  claim every channel in @channels { suits_its_mains(channel) }
  claim every at, channel in @channels { channel.mains_hz is none or @rows[at].is_even() }

  claim have_own_pins(@channels, @chip)
  claim every j in 0..@rows.size {
    every i in 0..j { are_apart(@rows[i].slot, @rows[j].slot) }
  }

pub type Refusal =
  | no_channels
  | no_such_pin(Pin)
  | pin_used_twice(Pin)
  | overloaded(F64)  // The share of the converter's time that would be needed, which is over 1.
  | blocked(Blockage)
  | no_room  // There's time enough in all, but no table was found.
  | hum(HumRefusal)

// The hum that a channel names wouldn't cancel. `channel` is its position in the list.
pub data HumRefusal { channel: Size, reason: HumReason }

pub type HumReason =
  | part_cycle     // Its period isn't a whole number of mains cycles.
  | adds_up        // Its conversions would all meet the hum, or a harmonic, at the same phase.
  | part_tick      // The time between its conversions isn't a whole number of the chip's ticks.
  | no_even_table  // Tables were found, but none that spaces its conversions evenly.

// A channel is named by its position in the list.
pub type Source = channel(Size) | references

// One source's slot is longer than the gap between another's conversions.
pub data Blockage { long: Source, fast: Source }

Source is Shown {
  fn text(self) -> Text {
    match self {
      :channel(at) => "channel {at}"
      :references => "the references"
    }
  }
}

Refusal is Shown {
  fn text(self) -> Text {
    match self {
      :no_channels => "there are no channels to scan"
      :no_such_pin(pin) => "the chip has no pin {pin}"
      :pin_used_twice(pin) => "two channels are on pin {pin}"
      :overloaded(load) => "these rates need {(load * 100.0).ceil()}% of the converter's time"
      :blocked(b) => "there's no time to settle {b.long} between two samples of {b.fast}"
      :no_room => "no scan table was found for these rates: try lower ones, or multiples of one"
      :hum(h) => "channel {h.channel} can't cancel the mains, since {h.reason}"
    }
  }
}

HumReason is Shown {
  fn text(self) -> Text {
    match self {
      :part_cycle =>
        "its period isn't a whole number of cycles: try a rate that divides the mains frequency"
      :adds_up =>
        "the hum would add up: average a number that divides neither twice nor three times "
          + "the cycles in its period"
      :part_tick => "its conversions wouldn't be a whole number of ticks apart: "
        + "average a number that divides the ticks in its period"
      :no_even_table => "no table was found that spaces its conversions evenly: "
        + "average another number, or lower the other rates"
    }
  }
}

// Builds a table that samples each channel at its rate, and measures the references at every gain
// `calibration_hz` times a second.
pub fn build(chip: Chip, channels: [Channel], calibration_hz: Hertz = 1) -> ScanTable
    fails Refusal {
  claim if succeeds { result.chip == chip and result.channels == channels }
  claim if succeeds { result.calibration_hz == calibration_hz }

  check_pins(chip, channels)
  check_mains(chip, channels)
  channel_needs = channels.map(channel => channel_need(chip, channel))
  reading = reference_need(chip, channel_needs, calibration_hz)
  check_time(channel_needs, reading)

  demands = channel_needs.map(need => need.demand)
  Layout { group, placed, .. } =
    packing.search(demands, reading.demand, readings_per_round(reading.max_gain)) else fail :no_room
  needs = channel_needs + [reading.grouped(group)]

  // The search isn't proved, so its answer is checked.
  if not is_sound(placed, needs) { panic("the search made a table that doesn't work") }
  references = needs[channels.size].references_row(placed[channels.size])
  prove needs[channels.size].fits_in(placed[channels.size])
  prove references.serves_references(calibration_hz, chip)

  rows = List.filled_by(channels.size, at => needs[at].channel_row(placed[at])) + [references]
  if first_uneven(channels, rows) is some(channel) {
    fail :hum(HumRefusal { channel, reason: :no_even_table })
  }

  ScanTable { chip, channels, calibration_hz, rows }
}

// Returns the most that a channel's conversions can be behind an even spacing. It's 0 if none is.
pub fn ScanTable.jitter_ns(self, channel: Size) -> Int {
  require channel < @channels.size

  row = @rows[channel]
  @chip.nanoseconds(row.rate.jitter(row.slot.stride))
}

// The converter is never needed for two things at once, however long a table runs.
pub proof fn rows_never_overlap(
  scan: ScanTable,
  row: Size,
  turn: Int,
  other: Size,
  other_turn: Int,
) {
  require row < other < scan.rows.size
  claim slots.turns_are_apart(scan.rows[row].slot, turn, scan.rows[other].slot, other_turn)

  slots.apart_for_ever(scan.rows[row].slot, turn, scan.rows[other].slot, other_turn)
}

// The conversions of a channel that names the mains are exactly an N'th of its period apart.
pub proof fn mains_channels_are_even(scan: ScanTable, channel: Size, number: Int) {
  require channel < scan.channels.size and scan.channels[channel].mains_hz is not none

  spec row = scan.rows[channel]
  spec wanted = scan.channels[channel]
  spec gap =
    pacing.start_of(number + 1, row.slot, row.rate) - pacing.start_of(number, row.slot, row.rate)

  claim gap * wanted.averaging * wanted.rate_hz.units == scan.chip.clock_hz * 1_000_000

  // Neither of the two conversions is behind an even spacing.
  pacing.is_even(number, row.slot, row.rate)
  pacing.is_even(number + 1, row.slot, row.rate)
}

// Says that each channel has a pin of its own, which the chip has.
spec fn have_own_pins(channels: [Channel], chip: Chip) -> Bool {
  every at, channel in channels {
    channel.pin < chip.pins and every earlier in 0..at { channels[earlier].pin != channel.pin }
  }
}

// Says that a row has a turn for each conversion of each of a channel's samples, and the lower of
// its ceiling and the chip's.
spec fn Row.serves(self, channel: Channel, chip: Chip) -> Bool {
  @rate.samples == channel.rate_hz.units * channel.averaging
    and @rate.ticks == chip.clock_hz * 1_000_000
    and @max_gain.factor == min(channel.max_gain.factor, chip.max_gain.factor)
    and @conversions == 1
    and @has_time_for(channel.source_ohms, chip)
    and (@retake is not none) == (channel.wants_retakes and @max_gain != :x1)
    and @has_time_to_retake(channel.source_ohms, chip)
}

// Says that any retake has its place once the first try is over and the pin has settled at gain 1,
// and is itself over by the end of the slot.
spec fn Row.has_time_to_retake(self, source_ohms: Ohms, chip: Chip) -> Bool {
  busy = chip.ticks_for(chip.conversion_ns + chip.overhead_ns)
  if @retake is some(retake) {
    retake.settling >= chip.ticks_for(chip.settling_ns(source_ohms, :x1))
      and retake.delay == busy + retake.settling
      and @slot.length >= @settling + retake.delay + busy
  } else {
    true
  }
}

// Says that the time between a row's turns is a whole number of its slot's strides.
spec fn Row.is_even(self) -> Bool {
  opaque
  @rate.ticks % (@slot.stride * @rate.samples) == 0
}

// Says that if a channel names the mains, its period is a whole number of cycles, and none of the
// first three harmonics goes through a whole number of its own from one conversion to the next.
spec fn suits_its_mains(channel: Channel) -> Bool {
  opaque
  if channel.mains_hz is some(hertz) {
    cycles = hertz * 1_000_000 / channel.rate_hz.units
    cycles * channel.rate_hz.units == hertz * 1_000_000
      and every harmonic in 1..=3 { harmonic * cycles % channel.averaging != 0 }
  } else {
    true
  }
}

// Says that a row makes 16 readings at each of its gains, `calibration_hz` times a second. At gain
// 1 alone, one with 9 to 15 in a turn may make more, by using every stride of its slot.
spec fn Row.serves_references(self, calibration_hz: Hertz, chip: Chip) -> Bool {
  samples = 16 * (Int(@max_gain) + 1) * calibration_hz.units
  ticks = chip.clock_hz * 1_000_000 * @conversions
  is_exact = @rate.samples == samples and @rate.ticks == ticks
  uses_every_stride = @rate.samples == 1 and @rate.ticks == @slot.stride
  @slot.stride * samples <= ticks
    and (is_exact or (uses_every_stride and @max_gain == :x1 and 8 < @conversions < 16))
    and @max_gain.factor <= chip.max_gain.factor
    and @has_time_for(chip.reference_ohms, chip)
}

// Says that a row's slot comes round often enough, and can settle and make each of its conversions.
spec fn Row.has_time_for(self, source_ohms: Ohms, chip: Chip) -> Bool {
  busy = chip.ticks_for(chip.conversion_ns + chip.overhead_ns)
  @slot.stride * @rate.samples <= @rate.ticks
    and @settling >= chip.ticks_for(chip.settling_ns(source_ohms, @max_gain))
    and @slot.length >= @conversions * (@settling + busy)
}

// A row that hasn't been given its slot yet.
data Need {
  demand: Demand,
  max_gain: Gain,
  settling: Ticks,
  conversions: Span,
  retake: Retake? = none,
}

fn Need.new(chip: Chip, rate: Rate, source_ohms: Ohms, max_gain: Gain) -> Need {
  settling = chip.ticks_for(chip.settling_ns(source_ohms, max_gain))
  length = settling + chip.busy_ticks()
  Need { demand: Demand { rate, length }, max_gain, settling, conversions: 1 }
}

fn Need.fits_in(self, slot: Slot) -> Bool {
  slot.length >= @demand.length and slot.stride <= @demand.rate.longest_stride()
}

fn Need.channel_row(self, slot: Slot) -> Row {
  Row {
    slot,
    rate: @demand.rate,
    max_gain: @max_gain,
    settling: @settling,
    conversions: @conversions,
    retake: @retake,
  }
}

fn Need.references_row(self, slot: Slot) -> Row {
  rate = rounds.turn_rate(@demand.rate, slot.stride, @conversions, @max_gain)
  Row { slot, rate, max_gain: @max_gain, settling: @settling, conversions: @conversions }
}

fn Channel.conversion_rate(self, chip: Chip) -> Rate {
  Rate { samples: @rate_hz.units * @averaging, ticks: chip.clock_hz * 1_000_000 }
}

fn channel_need(chip: Chip, channel: Channel) -> Need {
  max_gain = Gain.all[min(Int(channel.max_gain), Int(chip.max_gain))]
  var need = Need(chip, channel.conversion_rate(chip), channel.source_ohms, max_gain)
  need.demand.names_mains = channel.mains_hz is not none
  if channel.wants_retakes and max_gain != :x1 {
    settling = chip.ticks_for(chip.settling_ns(channel.source_ohms, :x1))
    delay = chip.busy_ticks() + settling
    need.retake = Retake { delay, settling }
    need.demand.length += delay
  }

  need
}

// Returns what the references need if they're read one at a time.
fn reference_need(chip: Chip, channels: [Need], calibration_hz: Hertz) -> Need {
  claim every channel in channels { channel.max_gain.factor <= result.max_gain.factor }
  claim result.max_gain == :x1 or any channel in channels { channel.max_gain == result.max_gain }
  claim result.demand.rate.samples == 16 * (Int(result.max_gain) + 1) * calibration_hz.units
  claim result.demand.rate.ticks == chip.clock_hz * 1_000_000 and result.conversions == 1
  claim result.settling == chip.ticks_for(chip.settling_ns(chip.reference_ohms, result.max_gain))
  claim result.demand.length == result.settling + chip.busy_ticks()

  var top_gain = Gain.x1
  for channel in channels {
    if channel.max_gain.factor > top_gain.factor { top_gain = channel.max_gain }
  }

  samples = readings_per_round(top_gain) * calibration_hz.units
  rate = Rate { samples, ticks: chip.clock_hz * 1_000_000 }
  var need = Need(chip, rate, chip.reference_ohms, top_gain)
  need.demand.wants_even = false
  need
}

// Returns the need with `count` of its turns made into one.
fn Need.grouped(self, count: Span) -> Need {
  Need { ..self, demand: @demand.grouped(count), conversions: @conversions * count }
}

fn check_pins(chip: Chip, channels: [Channel]) fails Refusal {
  claim succeeds == (channels.size > 0 and have_own_pins(channels, chip))

  if channels.is_empty() { fail :no_channels }
  for at, channel in channels {
    if channel.pin >= chip.pins { fail :no_such_pin(channel.pin) }
    if channels[..at].any(other => other.pin == channel.pin) { fail :pin_used_twice(channel.pin) }
  }
}

// Refuses a set whose hum no table could cancel. The reasons are given in their own order, and not
// in that of the channels.
fn check_mains(chip: Chip, channels: [Channel]) fails Refusal {
  claim succeeds == every channel in channels { channel.hum_problem(chip) is none }
  claim if succeeds {
    every channel in channels { suits_its_mains(channel) }
  }

  for reason in HumReason.all {
    channel = channels.find_where(channel => channel.hum_problem(chip) == reason) else continue
    fail :hum(HumRefusal { channel, reason })
  }
}

fn Channel.hum_problem(self, chip: Chip) -> HumReason? {
  claim (result is some(:part_cycle | :adds_up)) == not suits_its_mains(self)

  microhertz = (try @mains_hz) * 1_000_000
  if microhertz % @rate_hz.units != 0 { return :part_cycle }

  // Whatever divides the number of cycles divides twice that too.
  cycles = microhertz / @rate_hz.units
  if 2 * cycles % @averaging == 0 or 3 * cycles % @averaging == 0 { return :adds_up }
  if @conversion_rate(chip).whole_period() is none { :part_tick } else { none }
}

// Refuses the sets for which there's a plainer reason than that the search failed. Each reason
// holds however the references are grouped.
fn check_time(channels: [Need], reading: Need) fails Refusal {
  needs = channels + [reading]
  var load = 0.0
  for Need { demand, .. } in needs {
    load += F64(demand.length) * F64(demand.rate.samples) / F64(demand.rate.ticks)
  }

  // The margin keeps rounding from refusing a table that's exactly full.
  if load > 1.0 + 1e-12 { fail :overloaded(load) }

  // The references' slot is shortest with one reading, and their gap is longest with a whole round.
  whole_round = reading.grouped(readings_per_round(reading.max_gain))
  for fast, Need { demand, .. } in channels + [whole_round] {
    gap = demand.rate.longest_stride() - demand.length
    for long, other in needs {
      if long != fast and other.demand.length > gap {
        fail :blocked(Blockage { long: source_at(long, needs), fast: source_at(fast, needs) })
      }
    }
  }
}

fn source_at(at: Size, needs: [Need]) -> Source {
  if at == needs.size - 1 { :references } else { :channel(at) }
}

// This and `first_uneven` are the final check of a table. The table's claims rest on them, so they
// take nothing from the search but its slots.
fn is_sound(placed: [Slot], needs: [Need]) -> Bool {
  needs.size.all_below(at => needs[at].fits_in(placed[at]))
    and needs.size.all_below(j => j.all_below(i => are_apart(placed[i], placed[j])))
}

// Returns the first channel that names the mains, and whose conversions aren't evenly spaced.
fn first_uneven(channels: [Channel], rows: [Row]) -> Size? {
  proved require channels.size <= rows.size
  claim result is not none
    or every at, channel in channels { channel.mains_hz is none or rows[at].is_even() }

  for at, channel in channels {
    if channel.mains_hz is not none and not rows[at].rate.is_even_at(rows[at].slot.stride) {
      return at
    }
  }

  none
}
