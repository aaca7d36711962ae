import random

fn channel(pin: Pin, rate_hz: Hertz, source_ohms: Ohms = 1_000) -> Channel {
  Channel { pin, rate_hz, source_ohms }
}

fn refusal_of(channels: [Channel], calibration_hz: Hertz = 1, chip: Chip = Chip {}) -> Text {
  _ = build(chip, channels, calibration_hz) catch e { return "{e}" }
  "accepted"
}

test "a table has a row for each channel, however far apart their rates are" {
  scan = build(Chip {}, [channel(3, 0.001, 10_000), channel(0, 10_000), channel(9, 50)])
  expect scan.rows.size == 4
  expect scan.rows[..3].map(row => row.slot.stride) == [72_000_000_000, 7_200, 1_440_000]
  expect scan.jitter_ns(each(0..3)) == 0

  // 19,303 ns to settle, and then 6,000 to convert and hand over.
  expect scan.rows[0].settling == 1_390 and scan.rows[0].slot.length == 1_390 + 432
}

test "a rate that doesn't divide the clock has jitter, and the table says how much" {
  expect 0 < build(Chip {}, [channel(0, 7)]).jitter_ns(0) < 5_000_000
}

test "60 Hz is even beside 1 kHz, but 10 kHz leaves it no even place" {
  expect build(Chip {}, [channel(0, 1_000), channel(1, 60)]).jitter_ns(1) == 0

  // These periods' common divisor is 33 us, and the two slots need 41.
  expect build(Chip {}, [channel(0, 10_000), channel(1, 60)]).jitter_ns(1) == 66_666
}

test "a channel's gain is limited by the chip and by its own ceiling" {
  channels = [channel(0, 1_000), Channel { ..channel(1, 1_000), max_gain: :x2 }]
  scan = build(Chip { max_gain: :x16 }, channels)
  expect scan.rows.map(row => row.max_gain) == [Gain.x16, :x2, :x16]
  expect scan.rows[1].settling < scan.rows[0].settling
}

test "bad pins are refused" {
  expect refusal_of([]) == "there are no channels to scan"
  expect refusal_of([channel(15, 1), channel(16, 1)]) == "the chip has no pin 16"
  expect refusal_of([channel(2, 1), channel(1, 1), channel(2, 5)]) == "two channels are on pin 2"
}

test "rates that fit with quick sources are refused with slow ones" {
  expect refusal_of([channel(0, 1_000), channel(1, 1_000)]) == "accepted"
  expect refusal_of([channel(0, 1_000, 1_000_000), channel(1, 1_000, 1_000_000)])
    == "these rates need 109% of the converter's time"
}

test "a set has to fit with all of its conversions" {
  expect build(Chip {}, [Channel { ..channel(0, 10), averaging: 16 }]).rows[0].slot.stride
    == 450_000

  fast = Channel { ..channel(0, each(Hertz(1_000), 1_000_000_000), 100), averaging: 256 }
  expect build(Chip {}, [fast]) fails :overloaded(_)
}

test "a slot that's longer than another channel's period is refused" {
  expect refusal_of([channel(0, 1, 1_000_000), channel(1, 2_000)])
    == "there's no time to settle channel 0 between two samples of channel 1"
}

test "the references need their time too" {
  expect refusal_of([channel(0, 24_000)]) == "accepted"
  expect refusal_of([channel(0, 25_000)])
    == "there's no time to settle the references between two samples of channel 0"
  expect refusal_of([channel(0, 0.1, 2_000_000_000)])
    == "there's no time to settle channel 0 between two samples of the references"
  expect build(Chip {}, [channel(0, 1)], 1_000) fails :overloaded(_)
}

test "a table that needs every tick is accepted, and one that needs more isn't" {
  // Each slot is one tick of 1 ms, and the references need 16 of them in each round.
  chip = Chip { clock_hz: 1_000, hold_picofarads: 0, max_gain: :x1, amplifier_ns: [0; 8] }
  channels = [channel(0, 500), channel(1, 250)]
  expect build(chip, channels, 15.625).rows.map(row => row.slot.stride) == [2, 4, 4]
  expect build(chip, channels, 15.626) fails :overloaded(_)
}

test "three slots that fit in pairs, but not together, are refused" {
  // The first two take 2 x 384 us of every 1,000, and the third needs as long again.
  channels = [channel(0, 1_000, 700_000), channel(1, 1_000, 700_000), channel(2, 1, 700_000)]
  expect build(Chip {}, channels) fails :no_room
  expect refusal_of(channels)
    == "no scan table was found for these rates: try lower ones, or multiples of one"
}

test "reference readings are grouped to leave room for a very slow source" {
  expect build(Chip {}, [channel(0, 1_000)]).rows[1].conversions == 1

  // This takes half a second to settle.
  expect build(Chip {}, [channel(0, 1, 1_000_000_000)]).rows[1].conversions == 128
}

test "a very slow source has to fit between two whole rounds of the references" {
  chip = Chip { conversion_ns: 1_000_000, max_gain: :x1 }
  channels = [channel(0, 5, 300_000_000)]
  expect refusal_of(channels, 10, chip)
    == "there's no time to settle channel 0 between two samples of the references"

  scan = build(chip, channels, 5)
  expect scan.jitter_ns(0) == 0 and scan.rows[1].conversions == 16
}

test "rates that fit on a slow chip still fit when they're lower" {
  chip = Chip { conversion_ns: 3_500_000 }
  expect build(chip, [channel(0, each(Hertz(128), 100))]).rows[1].conversions == 1

  rate_hz = each(Hertz(8), 7)
  expect build(chip, List.filled_by(12, pin => channel(u8(pin), rate_hz))).rows[12].conversions
    == 16
}

test "the references' row has their own settling time, and 16 readings a gain in each round" {
  chip = Chip { reference_ohms: 10_000 }
  row = build(chip, [channel(0, 1_000, 0)], 2).rows[1]
  expect row.settling == 1_390 and row.slot.length == 1_390 + 432
  expect row.rate.whole_period() == 72_000_000 / (2 * 128)

  grouped = build(chip, [channel(0, 40, 0)], 2).rows[1]
  expect grouped.conversions == 8 and grouped.slot.length == 8 * (1_390 + 432)
  expect grouped.rate.whole_period() == 8 * 72_000_000 / (2 * 128)
}

test "the check refuses a slot that's short, too rare or in another's way" {
  need = channel_need(Chip {}, channel(0, 1_000))
  first = Slot { start: 0, stride: 72_000, length: need.demand.length }
  second = Slot { ..first, start: first.length }
  expect is_sound([first, second], [need, need])
  expect not is_sound([first, Slot { ..second, length: second.length - 1 }], [need, need])
  expect not is_sound([first, Slot { ..second, stride: 144_000 }], [need, need])
  expect not is_sound([first, Slot { ..second, start: second.start - 1 }], [need, need])
}

test "the widest figures are refused, and don't overflow" {
  chip = Chip {
    bits: 24,
    full_scale_uv: 1_000,
    clamp_uv: 100_000_000,
    clock_hz: each(1, 1_000_000_000),
    switch_ohms: 1_000_000_000_000,
    hold_picofarads: 1_000_000,
    reference_ohms: 1_000_000_000_000,
  }

  rates: List<Hertz> = [0.000001, 1_000_000_000]
  channels = [channel(0, each(rates), 1_000_000_000_000)]
  expect build(chip, channels, each(rates)) fails :overloaded(_)
}

test "any request gets a table or a refusal" (chip: Chip, channels: List<Channel>, rate: Hertz) {
  distinct =
    List.filled_by(min(channels.size, chip.pins), at => Channel { ..channels[at], pin: u8(at) })

  // Fewer are refused if they don't average or name the mains.
  plain = distinct.map(wanted => Channel { ..wanted, averaging: 1, mains_hz: none })
  scan = build(chip, each(distinct, plain), rate) catch _ { return }
  expect scan.rows.all(row => row.slot.stride <= row.rate.longest_stride())
}

fn at_mains(pin: Pin, rate_hz: Hertz, averaging: Averaging, mains_hz: MainsHertz = 50) -> Channel {
  Channel { pin, rate_hz, source_ohms: 100, averaging, mains_hz }
}

// Returns the channel whose hum wouldn't cancel and why, or none if the set is accepted.
fn hum_refusal(channels: [Channel]) -> (Size, HumReason)? {
  _ = build(Chip {}, channels) catch :hum(refusal) { return (refusal.channel, refusal.reason) }
  none
}

test "a channel whose hum wouldn't cancel is refused, for the first reason that applies" {
  expect hum_refusal([at_mains(0, each(Hertz(12), 100), 16)]) == (0, HumReason.part_cycle)
  expect hum_refusal([at_mains(0, 10, each(1, 5, 10, 15))]) == (0, HumReason.adds_up)
  expect hum_refusal([at_mains(0, 10, 7)]) == (0, HumReason.part_tick)
  expect hum_refusal([Channel { ..at_mains(0, 10, 7), mains_hz: none }]) is none
  expect hum_refusal([at_mains(0, 10, 8)]) is none
  expect hum_refusal([at_mains(0, 50, 4)]) is none
}

test "the reasons keep their order across channels, and come before a lack of time" {
  channels = [channel(0, 7), at_mains(1, 10, 7), at_mains(2, 10, 5), at_mains(3, 1_000, 256)]
  expect hum_refusal(channels) == (3, HumReason.part_cycle)
  expect hum_refusal(channels[..3]) == (2, HumReason.adds_up)
  expect hum_refusal(channels[..2]) == (1, HumReason.part_tick)
}

test "a set with no even table is refused, and the channel is named" {
  // These two periods' common divisor is 17 us, and their slots need 40.
  channels = [channel(0, 1), at_mains(1, 10, 128), at_mains(2, 10, 90)]
  expect hum_refusal(channels) == (2, HumReason.no_even_table)
  expect hum_refusal(channels[..2] + [Channel { ..channels[2], mains_hz: none }]) is none
}

test "a set with no table at all isn't blamed on the mains" {
  slow = [channel(0, 1_000, 700_000), channel(1, 1_000, 700_000), channel(2, 1, 700_000)]
  expect build(Chip {}, slow + [at_mains(3, 10, 4)]) fails :no_room
}

test "a refusal for hum says what to change" {
  expect refusal_of([channel(0, 1), at_mains(1, 12, 16)])
    == "channel 1 can't cancel the mains, since its period isn't a whole number of cycles: "
      + "try a rate that divides the mains frequency"

  expect refusal_of([at_mains(0, 10, 5)])
    == "channel 0 can't cancel the mains, since the hum would add up: "
      + "average a number that divides neither twice nor three times the cycles in its period"

  expect refusal_of([at_mains(0, 10, 7)])
    == "channel 0 can't cancel the mains, since its conversions wouldn't be a whole number of "
      + "ticks apart: average a number that divides the ticks in its period"

  expect refusal_of([at_mains(0, 10, 128), at_mains(1, 10, 90)])
    == "channel 1 can't cancel the mains, since no table was found that spaces its conversions "
      + "evenly: average another number, or lower the other rates"
}

test "a bad pin is reported before the mains, and too little time before an uneven table" {
  expect refusal_of([at_mains(0, 12, 16), channel(16, 1, 100)]) == "the chip has no pin 16"
  expect refusal_of([at_mains(0, 10, 128), at_mains(1, 10, 90), channel(2, 50_000, 100)])
    == "these rates need 106% of the converter's time"
}

test "a channel that names the mains is even, and another gives way" {
  // The two periods' common divisor is 25 us, and their slots need 40.
  channels = [channel(0, 10_000, 100), at_mains(1, 10, 64)]
  without = build(Chip {}, [channels[0], Channel { ..channels[1], mains_hz: none }])
  expect without.jitter_ns(0) == 0 and without.jitter_ns(1) > 0

  scan = build(Chip {}, channels)
  expect scan.jitter_ns(0) > 0 and scan.jitter_ns(1) == 0
}

test "the channel that's named is the one that can't be even, and not one that could" {
  // A stride for channel 0 can't be over 100 us, and has to share 82 with each even period.
  channels = [channel(0, 10_000, 80_000), at_mains(1, 10, 9), at_mains(2, 10, 256)]
  expect hum_refusal(channels[..2]) is none
  expect hum_refusal(channels) == (2, HumReason.no_even_table)
}

test "a channel that can't be even with either of two others is the one that's named" {
  var channels = [
    Channel { ..at_mains(0, 2, 16), source_ohms: 100_000 },
    Channel { ..at_mains(1, 25, 9), source_ohms: 470_000 },
    Channel { ..at_mains(2, 0.1, 256), source_ohms: 100_000 },
  ]

  expect hum_refusal(channels) == (1, HumReason.no_even_table)

  channels[1].mains_hz = none
  scan = build(Chip {}, channels)
  expect scan.jitter_ns(0) == 0 and scan.jitter_ns(2) == 0
}

// Returns a channel that names the mains, and that's accepted by itself.
fn random_at_mains(edit rng: random.Rng) -> Channel {
  loop {
    next = Channel {
      pin: 0,
      rate_hz: [Hertz(0.1), 0.5, 1, 2, 5, 10, 12, 20, 25, 30][rng.below(10)],
      source_ohms: [100, 10_000, 100_000, 470_000][rng.below(4)],
      averaging: [4, 8, 9, 12, 16, 18, 25, 32, 45, 64, 128, 256][rng.below(12)],
      mains_hz: [MainsHertz(50), 60][rng.below(2)],
    }

    _ = build(Chip {}, [next]) catch _ { continue }
    return next
  }
}

// Says that two channels' slots would overlap wherever they were, if both were evenly spaced.
fn must_collide(a: Channel, b: Channel) -> Bool {
  rows = [a, b].map(alone => build(Chip {}, [alone]).rows[0])
  periods = rows.map(row => row.rate.longest_stride())
  periods[0].gcd(periods[1]) < rows[0].slot.length + rows[1].slot.length
}

// Most of these channels are even together, and each of the rest collides with all of those. So
// it's just the rest that are uneven when as many as possible are even.
test "a refusal names the first channel that's in the way of the most" (seed: u32) {
  set_time_limit(120s)
  var rng = random.new(seed)
  loop {
    most = List.filled_by(rng.between(2, 4), _ => random_at_mains(edit rng))
    rest = List
      .filled_by(12, _ => random_at_mains(edit rng))
      .filter(other => most.all(one => must_collide(one, other)))
    if rest.is_empty() { continue }

    var channels = most + rest.first_items(rng.between(1, most.size - 1))
    for at, edit wanted in channels { wanted.pin = u8(at) }
    rng.shuffle(edit channels)

    without = channels.map(wanted => if wanted.pin < most.size {
      wanted
    } else {
      Channel { ..wanted, mains_hz: none }
    })

    _ = build(Chip {}, without) catch _ { continue }
    first = channels.find_where(wanted => wanted.pin >= most.size) else panic("there's one")
    expect hum_refusal(channels) == (first, HumReason.no_even_table)
    return
  }
}

fn retaking(pin: Pin, rate_hz: Hertz, source_ohms: Ohms = 1_000) -> Channel {
  Channel { pin, rate_hz, source_ohms, wants_retakes: true }
}

test "a channel that asks for retakes has room for one in every turn" {
  rows = build(Chip {}, [retaking(0, 1_000, 10_000), channel(1, 1_000, 10_000)]).rows

  // At gain 1, this source takes 4,818 ns to settle.
  expect rows[0].retake == Retake { delay: 432 + 347, settling: 347 }
  expect rows[0].settling == 1_390 and rows[0].slot.length == 1_390 + 432 + 347 + 432
  expect rows[1].retake is none and rows[1].slot.length == 1_390 + 432
  expect rows[2].retake is none
}

test "a set that only fits without its retakes is refused" {
  expect refusal_of([channel(0, 1_500, 1_000_000)]) == "accepted"
  expect build(Chip {}, [retaking(0, 1_500, 1_000_000)]) fails :overloaded(_)

  expect refusal_of([channel(0, 1, 1_000_000), channel(1, 1_500)]) == "accepted"
  expect refusal_of([retaking(0, 1, 1_000_000), channel(1, 1_500)])
    == "there's no time to settle channel 0 between two samples of channel 1"
}

test "a channel that can only have gain 1 needs no room for retakes" {
  (chip, max_gain) = each((Chip {}, Gain.x1), (Chip { max_gain: :x1 }, Gain.x128))
  expect build(chip, [Channel { ..retaking(0, 1_000), max_gain }]).rows
    == build(chip, [Channel { ..channel(0, 1_000), max_gain }]).rows
}

// The plainest table repeats one frame of `frame` ticks. That has a turn for each channel, whose
// sources have these resistances, and then `group` readings of the references.
data RoundRobin { chip: Chip, frame: Span, ohms: List<Ohms>, group: Span }

// Each of these divides the time between the conversions of many channels that name the mains.
const mains_frames: List<Span> = [
  10_000, 12_500, 18_750, 28_125, 37_500, 56_250, 112_500,
  281_250, 375_000, 450_000, 562_500, 750_000, 900_000,
]

// A frame that suits the mains needs nothing to spare. The planner may round any other down by 1%.
fn random_round_robin(edit rng: random.Rng, suits_mains: Bool, is_full: Bool) -> RoundRobin {
  loop {
    var chip = Chip {
      max_gain: Gain.all[[7, rng.below(8), rng.below(8)][rng.below(3)]],
      conversion_ns: [1, 4_000][rng.below(2)],
      reference_ohms: [100, 1_000][rng.below(2)],
    }

    readings = 16 * (Int(chip.max_gain) + 1)
    group = [1 << rng.below(5), rng.between(1, 8), rng.between(1, readings)][rng.below(3)]
    frame = if suits_mains {
      mains_frames[rng.below(mains_frames.size)]
    } else {
      rng.between(300, [250_000, 15_000_000, 15_000_000][rng.below(3)])
    }

    // Channels are added while there's room.
    var ohms = List<Ohms>(), room = if suits_mains { frame } else { frame * 99 / 100 }
    room -= group * turn_ticks(chip, chip.reference_ohms)
    most_ohms = [100, 60_000, 10_000_000][rng.below(3)]
    for _ in 0..rng.between(1, 16) {
      source_ohms = rng.between(0, most_ohms)
      if turn_ticks(chip, source_ohms) > room { break }
      room -= turn_ticks(chip, source_ohms)
      ohms.push(source_ohms)
    }

    if ohms.is_empty() { continue }

    // Slower conversions can take up the rest.
    if is_full or rng.chance(0.7) {
      busy = chip.busy_ticks() + room / (ohms.size + group)
      chip.conversion_ns = chip.nanoseconds(busy) - chip.overhead_ns
    }

    return RoundRobin { chip, frame, ohms, group }
  }
}

fn turn_ticks(chip: Chip, source_ohms: Ohms) -> Ticks {
  chip.ticks_for(chip.settling_ns(source_ohms, chip.max_gain)) + chip.busy_ticks()
}

// Returns a channel that names the mains, and has a conversion in every so many of these frames.
fn random_mains_member(edit rng: random.Rng, pin: Pin, frame: Span) -> Channel {
  loop {
    rate_hz = [Hertz(0.5), 1, 2, 5, 10][rng.below(5)]
    next = at_mains(pin, rate_hz, 8 * rng.between(1, 32), [MainsHertz(50), 60][rng.below(2)])
    period = next.conversion_rate(Chip {}).whole_period() else continue
    if period % frame == 0 and next.hum_problem(Chip {}) is none { return next }
  }
}

// Draws a round robin and rates that it would serve, which have to get a table. If it's full, most
// channels need every frame, and one reading fewer in each wouldn't do for the references.
fn expect_round_robin_accepted(edit rng: random.Rng, suits_mains: Bool, is_full: Bool) {
  RoundRobin { chip, frame, ohms, group } = random_round_robin(edit rng, suits_mains, is_full)
  frames_microhertz = chip.clock_hz * 1_000_000 / frame
  most_halvings = [1, 7][rng.below(2)]
  channels = List.filled_by(ohms.size, pin => {
    if suits_mains and (pin == 0 or rng.chance(0.5)) {
      return Channel { ..random_mains_member(edit rng, u8(pin), frame), source_ohms: ohms[pin] }
    }

    microhertz = if is_full {
      frames_microhertz / [1, 1, 1, 2, 3][rng.below(5)]
    } else {
      rng.between(frames_microhertz >> rng.between(0, most_halvings), frames_microhertz)
    }

    channel(u8(pin), SixPlaces.units(microhertz), ohms[pin])
  })

  // Each reading in a frame is worth this many microhertz of calibration.
  per_reading = frames_microhertz / (16 * (Int(chip.max_gain) + 1))
  least = if is_full {
    (group - 1) * per_reading + group
  } else {
    (group * per_reading) >> [1, rng.below(12)][rng.below(2)]
  }

  most = if is_full { group * per_reading } else { min(2 * least, group * per_reading) }
  scan = build(chip, channels, SixPlaces.units(rng.between(least, most)))
  expect scan.rows.size == channels.size + 1
  for at, wanted in channels { expect wanted.mains_hz is none or scan.jitter_ns(at) == 0 }
}

test "whatever fits in one repeating frame is accepted" (seed: u32) {
  var rng = random.new(seed)
  for _ in 0..5 {
    expect_round_robin_accepted(edit rng, suits_mains: false, is_full: false)
  }
}

test "whatever fits in one frame that suits the mains is accepted" (seed: u32) {
  var rng = random.new(seed)
  for _ in 0..5 {
    expect_round_robin_accepted(edit rng, suits_mains: true, is_full: false)
  }
}

test "a full round robin is accepted, however many reference readings it needs" (seed: u32) {
  var rng = random.new(seed)
  for _ in 0..5 {
    expect_round_robin_accepted(edit rng, rng.chance(0.5), is_full: true)
  }
}

test "a channel that names the mains is even in a frame that needs 5 reference readings" {
  wanted = Channel { ..at_mains(0, 2, 128), source_ohms: 1_000 }
  expect build(Chip { conversion_ns: 500_000 }, [wanted], 10).jitter_ns(0) == 0
}
