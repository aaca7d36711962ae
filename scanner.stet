// Shares one analog converter among many sensors. Build a table with plan.stet, provide the Adc
// port of chip.stet, and call `Scanner.next` for each sample.

pub module

import ./averaging { Averager }
import ./backlog { Backlog }
import ./calibration { Calibrator }
import ./chip { Adc, BusError, Conversion, Gain, Input, Ohms, Ticks }
import ./pacing { Pacer }
import ./plan { Retake, ScanTable }
import ./ranging { Ranger }
import ./rounds
import ./samples { ScaledConversion, is_only_conversion_of }
import ./turns { Turns }

// What `next` returns. samples.stet describes their fields.
pub type Sample = samples.Sample
pub type Flags = samples.Flags

// A conversion that clipped, and when its turn has the retake.
data OwedRetake { first_try: ScaledConversion, retake: Retake }

pub type Scanner {
  pub readonly scan: ScanTable,
  calibrator: Calibrator,
  backlog: Backlog,

  // These have an item for each channel, and their numbers count conversions. A pacer is beyond its
  // next number if it has dropped turns.
  rangers: List<Ranger>,
  next_numbers: List<Int>,
  pacers: List<Pacer>,
  turns: Turns,
  averagers: List<Averager>,
  does_any_average: Bool,

  // A conversion that cut its channel's last sample short, and has yet to be averaged.
  held_over: ScaledConversion? = none,

  // This is for the channel whose turn is first, and only a bus error leaves one between calls.
  owed_retake: OwedRetake? = none,

  // The table's time 0 on the chip's clock, which is set as the first calibration ends.
  origin: Ticks = 0,
  first_readings_left: Size,
}
  claim @rangers.size == @scan.channels.size
  claim every channel, ranger in @rangers {
    ranger.gain.factor <= ranger.max_gain.factor and ranger.max_gain == @scan.rows[channel].max_gain
  }

  claim @pacers.size == @scan.channels.size and @next_numbers.size == @scan.channels.size
  claim every row, pacer in @pacers {
    pacer.slot == @scan.rows[row].slot
      and pacer.rate == @scan.rows[row].rate
      and pacer.number >= @next_numbers[row]
  }

  // The calibrator is for this chip and these gains, and trusts a correction for three rounds.
  claim @calibrator.half_range == 1 << (@scan.chip.bits - 1)
  claim @calibrator.top_gain == @scan.rows[@scan.channels.size].max_gain
  claim @calibrator.lifetime
    == 3 * (@scan.chip.clock_hz * 1_000_000).ceil_div(@scan.calibration_hz.units)

  claim @backlog.limit == 2 * 16 * (Int(@calibrator.top_gain) + 1)

  claim @does_any_average == any channel in @scan.channels { channel.averaging > 1 }
  claim @averagers.size == @scan.channels.size
  claim every at, averager in @averagers {
    averager.channel == at and averager.size == @scan.channels[at].averaging
  }

  // Each channel waits in the queue at the turn of the first conversion that it's owed.
  claim @turns.starts.size == @scan.channels.size
  claim every row, start in @turns.starts { start == @start_of(row, @next_numbers[row]) }

  claim if @owed_retake is some(owed) { @can_retake(owed) }

// Says that a first try was for the turn that's first, which has room for a retake at gain 1.
spec fn Scanner.can_retake(self, owed: OwedRetake) -> Bool {
  channel = owed.first_try.channel
  @first_readings_left == 0
    and channel == @turns.first()
    and owed.first_try.number == @pacers[channel].number
    and @scan.rows[channel].retake == owed.retake
    and @rangers[channel].gain == :x1
}

// This doesn't touch the chip. The first call of `next` begins by calibrating every gain.
pub fn Scanner.new(take scan: ScanTable) -> Scanner {
  claim result.scan == old scan and every number in result.next_numbers { number == 0 }
  claim result.held_over is none and result.owed_retake is none
  claim every averager in result.averagers {
    averager.finished == -1 and averager.history.size == 0
  }

  channel_rows = scan.rows[..scan.channels.size]
  references = scan.rows[scan.channels.size]
  top_gain = references.max_gain
  lifetime = rounds.lifetime(scan.chip, scan.calibration_hz.units)
  Scanner {
    calibrator: Calibrator(scan.chip, top_gain, lifetime),
    backlog: Backlog(
      Pacer(references.slot, references.rate),
      references.conversions,
      rounds.catch_up_limit(top_gain),
    ),
    rangers: List.filled_by(
      scan.channels.size,
      at => Ranger(scan.rows[at].max_gain, scan.channels[at].averaging),
    ),
    next_numbers: List.filled(scan.channels.size, 0),
    pacers: channel_rows.map(row => Pacer(row.slot, row.rate)),
    turns: Turns(channel_rows.map(row => row.slot.start)),
    averagers: List.filled_by(scan.channels.size, at => Averager(at, scan.channels[at].averaging)),
    does_any_average: scan.channels.any(channel => channel.averaging > 1),
    first_readings_left: rounds.readings_per_round(top_gain),
    scan,
  }
}

// Runs the table until a sample of any channel is finished, and returns that. After a BusError,
// call it again to carry on from the same place.
pub inline fn Scanner.next(edit self) -> Sample fails BusError uses Adc {
  claim @scan == old @scan
  claim never uses Adc except [Scanner.next_conversion]

  // If no channel averages, a sample is just one conversion.
  claim if not old @does_any_average {
    Scanner.next_conversion.calls.size == 1
      and if succeeds {
        last Scanner.next_conversion returned scaled and is_only_conversion_of(result, scaled)
      }
  }

  // Otherwise it's the average of all the conversions of its period, and no other sample is lost.
  claim if @does_any_average {
    every at in 0..@scan.channels.size {
      previous = (old @averagers)[at].finished
      if succeeds and result.channel == at {
        @averagers[at].has_finished(result, previous)
      } else {
        @averagers[at].finished == previous
      }
    }
  }

  // An averager is given each conversion of its channel once, and nothing else, even if this fails.
  claim if @does_any_average { @has_kept_each_conversion(old self) }

  // The averagers would give the same samples, but a scan that doesn't need them is faster without.
  if @does_any_average { @next_average() } else { @next_conversion().to_sample() }
}

fn Scanner.next_average(edit self) -> Sample fails BusError {
  claim @scan == old @scan and @has_kept_each_conversion(old self)
  claim every at in 0..@scan.channels.size {
    previous = (old @averagers)[at].finished
    if succeeds and result.channel == at {
      @averagers[at].has_finished(result, previous)
    } else {
      @averagers[at].finished == previous
    }
  }

  loop {
    invariant @scan == old @scan and @has_kept_each_conversion(old self)
    invariant every at in 0..@scan.channels.size {
      @averagers[at].finished == (old @averagers)[at].finished
    }

    // `@held_over.take()` would copy the field each time, which slows the scan by about 3%.
    conversion = if @held_over is some(held) {
      @held_over = none
      held
    } else {
      @next_conversion()
    }

    edit averager = @averagers[conversion.channel]
    if averager.is_cut_short_by(conversion) {
      @held_over = conversion
      return averager.finish()
    }

    if averager.add(conversion) is some(sample) { return sample }
  }
}

// The conversions of a channel that have been averaged or held over, in order.
spec fn Scanner.kept(self, channel: Size) -> [ScaledConversion] {
  @averagers[channel].history
    + if @held_over is some(held) and held.channel == channel { [held] } else { [] }
}

spec fn Scanner.has_kept_each_conversion(self, earlier: Scanner) -> Bool {
  every channel in 0..@scan.channels.size {
    @kept(channel)
      == earlier.kept(channel)
        + Scanner.next_conversion.calls
          .filter_map(call => call.result)
          .filter(made => made.channel == channel)
  }
}

// Runs the table up to the next conversion of any channel, and returns that.
//
// A scan that doesn't average runs about 10% more instructions if this is called and not inlined.
inline fn Scanner.next_conversion(edit self) -> ScaledConversion fails BusError uses Adc {
  claim @scan == old @scan

  // The result is the chip's last conversion, and nothing was selected after that began.
  claim if succeeds {
    after Adc.select(_, _) returned _ { Adc.convert returned _ }
  }

  // A code at either end of the range is never a good reading.
  claim if succeeds and result.is_good() {
    last Adc.convert returned conversion
      and -(1 << (@scan.chip.bits - 1)) < conversion.code < (1 << (@scan.chip.bits - 1)) - 1
  }

  // Nor is one that's near the pin's clamp, either before or after it's corrected.
  claim if succeeds and result.is_good() {
    last Adc.convert returned conversion
      and @calibrator.scale(result.gain).rules_out_clamp(@scan.chip, conversion.code, result.gain)
      and 64 * result.microvolts.abs() < 63 * @scan.chip.clamp_uv
  }

  // It's from its own channel's pin, and is scaled for the gain that the chip was set to.
  claim if succeeds {
    last Adc.select(input, gain) returned _
      and input == :pin(@scan.channels[result.channel].pin)
      and gain == result.gain
  }

  claim if succeeds {
    last Adc.convert returned conversion
      and @calibrator.scale(result.gain)
        .gives(result.microvolts, conversion.code, result.gain, @scan.chip.full_scale_uv)
      and result.time_ns == @scan.chip.nanoseconds(conversion.taken_at)
  }

  // It had the settling time of its source, for a gain at least as high as its own.
  claim if succeeds {
    last Adc.select returned selected_at
      and last Adc.convert returned conversion
      and has_settled(
        @scan,
        if result.is_retaken { :x1 } else { @scan.rows[result.channel].max_gain },
        @scan.channels[result.channel].source_ohms,
        result.gain,
        conversion.taken_at - selected_at,
      )
  }

  // That scale was measured at that gain, or else is the datasheet's. A good reading's is recent.
  claim if succeeds {
    last Adc.convert returned conversion
      and (@calibrator.was_measured(result.gain) or @calibrator.is_from_datasheet(result.gain))
      and if result.is_good() { @calibrator.is_recent(result.gain, conversion.taken_at) }
  }

  // The calibrator is only given a real conversion, of what it asked for, once that had settled.
  claim before Calibrator.record(calibrator, recorded) {
    last Adc.select(input, gain) returned selected_at
      and last Adc.convert returned conversion
      and after Adc.select(_, _) returned _ { Adc.convert returned _ }
      and (input, gain) == calibrator.wanted()
      and conversion == recorded
      and has_settled(
        old @scan,
        (old @scan).rows[(old @scan).channels.size].max_gain,
        (old @scan).chip.reference_ohms,
        gain,
        conversion.taken_at - selected_at,
      )
  }

  // The gain is within the channel's ceiling, and the chip is only asked for what it has.
  claim if succeeds {
    result.gain.factor <= @scan.channels[result.channel].max_gain.factor
  }

  claim before Adc.select(input, gain) {
    gain.factor <= (old @scan).chip.max_gain.factor
      and if input is :pin(pin) { pin < (old @scan).chip.pins }
  }

  // Once the table has started, its time 0 never moves.
  claim if succeeds { @first_readings_left == 0 }
  claim if old @first_readings_left == 0 { @first_readings_left == 0 and @origin == old @origin }

  // A conversion is never early, and is flagged exactly when it's late. The chip is asked to
  // convert at its place in the table, unless it was selected too late for that.
  claim if succeeds and not result.is_retaken {
    start = @origin + @start_of(result.channel, result.number)
    settling = @scan.rows[result.channel].settling
    last Adc.select returned selected_at
      and last Adc.convert(not_before) returned conversion
      and not_before == max(start, selected_at) + settling
      and conversion.taken_at >= start + settling
      and result.is_late == (conversion.taken_at > start + settling)
  }

  // A retake is made as soon as it has settled. It's flagged if it misses its own place.
  claim if succeeds and result.is_retaken {
    row = @scan.rows[result.channel]
    place = @origin + @start_of(result.channel, result.number) + row.settling
    row.retake is some(retake)
      and last Adc.select returned selected_at
      and last Adc.convert(not_before) returned conversion
      and not_before == max(place, selected_at) + retake.settling
      and conversion.taken_at >= place
      and if not result.is_late { conversion.taken_at <= place + retake.delay }
  }

  // Only a channel that asks gets a retake, which is at gain 1. It never gets a code at either end
  // at a higher gain instead.
  claim if succeeds and result.is_retaken {
    @scan.channels[result.channel].wants_retakes and result.gain == :x1
  }

  claim if succeeds and @scan.channels[result.channel].wants_retakes and result.gain != :x1 {
    last Adc.convert returned conversion and not @scan.chip.is_clipped(conversion.code)
  }

  // No conversion is retaken twice, or without the flag. A call converts a pin twice just if it
  // makes a whole retake. If it fails after converting a pin, that was a first try, and is noted.
  claim @pins_converted_since(old self)
    == if succeeds {
      1 + Int(result.is_retaken and old @owed_retake is none)
    } else {
      Int(old @owed_retake is none and @owed_retake is not none)
    }

  // That note lasts until its conversion is retaken or dropped, and no longer.
  claim if succeeds { @owed_retake is none }
  claim if old @owed_retake is some(owed) {
    if succeeds { stands_in_for(result, owed.first_try) } else { @keeps_or_has_dropped(owed) }
  }

  // A channel's numbers go up by one from each conversion to the next, or else there's a flag.
  claim if succeeds {
    expected = (old @next_numbers)[result.channel]
    result.number >= expected and result.follows_gap == (result.number > expected)
  }

  claim every channel in 0..@scan.channels.size {
    if succeeds and result.channel == channel {
      @next_numbers[channel] == result.number + 1
    } else {
      @next_numbers[channel] == (old @next_numbers)[channel]
    }
  }

  // No channel is passed over: the one that's converted is the one that has been owed the longest.
  claim if succeeds {
    every other in 0..@scan.channels.size {
      (old @turns).starts[result.channel] <= (old @turns).starts[other]
    }
  }

  // A conversion is only dropped once the turn of a later one has begun.
  claim every channel in 0..@scan.channels.size {
    number = if succeeds and result.channel == channel {
      result.number
    } else {
      @pacers[channel].number
    }

    number == (old @pacers)[channel].number or has_reached(@origin + @start_of(channel, number))
  }

  // A call whose conversion is overdue makes at most two rounds of reference readings.
  spec due = old @origin + (old @pacers)[(old @turns).first()].start
  claim if old @first_readings_left == 0 and is_past(due) {
    @readings_since(old self) <= 2 * 16 * (Int(@calibrator.top_gain) + 1)
  }

  while @first_readings_left > 0 {
    invariant @has_paced_no_channel(old self)
    invariant if old @first_readings_left == 0 { identical(self, old self) }
    invariant @pins_converted_since(old self) == 0

    conversion = @read_reference(@select_reference())
    @first_readings_left -= 1
    @origin = conversion.taken_at + @scan.chip.busy_ticks()
  }

  @backlog.begin_call()
  channel = @turns.first()
  loop {
    invariant @has_paced_no_channel(old self)
    invariant if old @first_readings_left == 0 and is_past(due) {
      @readings_since(old self) + @backlog.owed + @backlog.spare <= @backlog.limit
    }

    invariant @pins_converted_since(old self) == 0 and @owed_retake == old @owed_retake
    invariant if old @first_readings_left == 0 { due == @origin + @pacers[channel].start }

    if @references_go_before(channel) {
      @serve_references(channel)
    } else if @read_channel(channel) is some(scaled) {
      @end_turn(channel)
      return scaled
    }
  }
}

spec fn has_settled(scan: ScanTable, max_gain: Gain, ohms: Ohms, gain: Gain, ticks: Int) -> Bool {
  needed_ns = scan.chip.settling_ns(ohms, max_gain)
  gain.factor <= max_gain.factor and ticks >= scan.chip.ticks_for(needed_ns)
}

// When the turn for one of a row's conversions begins, counting from the table's time 0.
spec fn Scanner.start_of(self, row: Size, number: Int) -> Int {
  pacing.start_of(number, @scan.rows[row].slot, @scan.rows[row].rate)
}

spec fn Scanner.has_paced_no_channel(self, earlier: Scanner) -> Bool {
  @pacers.size == earlier.pacers.size and every channel in 0..@scan.channels.size {
    @pacers[channel].number == earlier.pacers[channel].number
  }
}

// Says that the chip's clock was beyond this time at each selection so far.
spec fn is_past(time: Int) -> Bool {
  every Adc.select(_, _) returned selected_at { selected_at > time }
}

// Says that the chip's clock had reached this time at one of the selections so far.
spec fn has_reached(time: Int) -> Bool {
  any Adc.select(_, _) returned selected_at { selected_at >= time }
}

// Says that a conversion is for a channel's current turn, at a gain that it may have.
spec fn Scanner.is_for_turn(self, scaled: ScaledConversion, channel: Size) -> Bool {
  scaled.channel == channel
    and scaled.number == @pacers[channel].number
    and scaled.follows_gap == (scaled.number != @next_numbers[channel])
    and scaled.gain.factor <= @scan.rows[channel].max_gain.factor
    and if scaled.is_retaken { @scan.channels[channel].wants_retakes and scaled.gain == :x1 }
}

// These two carry what `next_conversion` claims of the last conversion up from `read_channel`.
spec fn Scanner.has_last_value(self, scaled: ScaledConversion) -> Bool {
  chip = @scan.chip
  wanted = @scan.channels[scaled.channel]
  scale = @calibrator.scale(scaled.gain)
  last Adc.select(input, gain) returned _
    and last Adc.convert returned conversion
    and input == :pin(wanted.pin)
    and gain == scaled.gain
    and scale.gives(scaled.microvolts, conversion.code, gain, chip.full_scale_uv)
    and if chip.is_clipped(conversion.code) {
      not scaled.is_good() and (gain == :x1 or not wanted.wants_retakes)
    }
    and if scaled.is_good() {
      scale.rules_out_clamp(chip, conversion.code, gain)
        and 64 * scaled.microvolts.abs() < 63 * chip.clamp_uv
        and @calibrator.is_recent(gain, conversion.taken_at)
    }
}

spec fn Scanner.has_last_time(self, scaled: ScaledConversion) -> Bool {
  row = @scan.rows[scaled.channel]
  start = @origin + @start_of(scaled.channel, scaled.number)
  place = start + row.settling
  last Adc.select returned selected_at
    and last Adc.convert(not_before) returned conversion
    and scaled.time_ns == @scan.chip.nanoseconds(conversion.taken_at)
    and conversion.taken_at >= not_before
    and if scaled.is_retaken {
      row.retake is some(retake)
        and not_before == max(place, selected_at) + retake.settling
        and if not scaled.is_late { conversion.taken_at <= place + retake.delay }
    } else {
      not_before == max(start, selected_at) + row.settling
        and scaled.is_late == (conversion.taken_at > place)
    }
}

spec fn Scanner.readings_since(self, earlier: Scanner) -> Int {
  @calibrator.history.size - earlier.calibrator.history.size
}

// Counts the conversions that the chip has returned, apart from the references' readings.
spec fn Scanner.pins_converted_since(self, earlier: Scanner) -> Int {
  Adc.convert.calls.count(call => call.result is not none) - @readings_since(earlier)
}

// Says that a conversion is a first try's retake and is flagged, or is for a later turn and isn't.
spec fn stands_in_for(scaled: ScaledConversion, first_try: ScaledConversion) -> Bool {
  scaled.channel == first_try.channel
    and scaled.gain == :x1
    and scaled.number >= first_try.number
    and scaled.is_retaken == (scaled.number == first_try.number)
}

spec fn Scanner.keeps_or_has_dropped(self, owed: OwedRetake) -> Bool {
  @owed_retake == owed
    or (@owed_retake is none and @pacers[owed.first_try.channel].number > owed.first_try.number)
}

fn Scanner.references_go_before(self, channel: Size) -> Bool {
  @backlog.start() <= @pacers[channel].start
}

inline fn Scanner.end_turn(edit self, channel: Size) {
  proved require channel == @turns.first() and @owed_retake is none
  claim @next_numbers
    == (old @next_numbers).with_item_at(channel, (old @pacers)[channel].number + 1)
  claim every other in 0..@scan.channels.size {
    other == channel or @pacers[other].number == (old @pacers)[other].number
  }

  @pacers[channel].advance()
  @next_numbers[channel] = @pacers[channel].number
  @turns.move_first(@pacers[channel].start)
}

// Selects a channel's pin, and converts it in one of three ways. Each returns none if the
// references have to be read first. That isn't known before the selection, since only the chip can
// tell the time.
//
// This and most of its helpers are `inline`, since calling them slows a scan by several percent.
inline fn Scanner.read_channel(edit self, channel: Size) -> ScaledConversion? fails BusError {
  proved require channel == @turns.first() and @first_readings_left == 0
  claim @backlog.owed + @backlog.spare == (old @backlog).owed + (old @backlog).spare
  claim if succeeds and result is some(scaled) {
    @is_for_turn(scaled, channel) and @owed_retake is none
  }

  claim if succeeds and result is some(scaled) { @has_last_value(scaled) }
  claim if succeeds and result is some(scaled) { @has_last_time(scaled) }
  claim if succeeds and result is not none {
    after Adc.select(_, _) returned _ { Adc.convert returned _ }
  }

  claim @pins_converted_since(old self)
    == if succeeds {
      if result is some(scaled) {
        1 + Int(scaled.is_retaken and old @owed_retake is none)
      } else {
        0
      }
    } else {
      Int(old @owed_retake is none and @owed_retake is not none)
    }

  claim if old @owed_retake is some(owed) {
    if succeeds {
      result is none or (result is some(scaled) and stands_in_for(scaled, owed.first_try))
    } else {
      @keeps_or_has_dropped(owed)
    }
  }

  claim if succeeds and result is none {
    @has_paced_no_channel(old self) and @owed_retake == old @owed_retake
  }

  claim every other in 0..@scan.channels.size {
    number = @pacers[other].number
    number == (old @pacers)[other].number
      or (other == channel and has_reached(@origin + @start_of(other, number)))
  }

  gain = @choose_gain(channel)
  selected_at = @select_channel(channel, gain)
  if @owed_retake is some(owed) and selected_at < @origin + @pacers[channel].next_start() {
    return @resume_retake(owed, selected_at)
  }

  @backlog.add_missed(selected_at - @origin)
  if @scan.rows[channel].retake is some(retake) and gain != :x1 {
    @convert_with_retake(channel, gain, selected_at, retake)
  } else {
    @convert_once(channel, gain, selected_at)
  }
}

// A plain conversion, of a pin that has been selected.
inline fn Scanner.convert_once(
  edit self,
  channel: Size,
  gain: Gain,
  selected_at: Ticks,
) -> ScaledConversion? fails BusError {
  settled_at = @settled_at(channel, selected_at)
  @renew_if_expired(gain, settled_at)
  if @backlog.owed > 0 { return none }

  @drop_missed_turns(channel, selected_at)

  // That only moves the channel to a turn that has begun, so the time to convert still stands.
  spec start = @origin + @start_of(channel, @pacers[channel].number)
  prove start == @origin + @pacers[channel].start
  prove settled_at == max(start, selected_at) + @scan.rows[channel].settling

  conversion = Adc.convert(settled_at)
  is_late = conversion.taken_at > @place_of(channel)
  @take_in(channel, gain, conversion, is_late, is_retaken: false)
}

// A plain conversion as a first try, and then a retake if its code is at either end of the range.
inline fn Scanner.convert_with_retake(
  edit self,
  channel: Size,
  gain: Gain,
  selected_at: Ticks,
  retake: Retake,
) -> ScaledConversion? fails BusError {
  proved require channel == @turns.first() and @first_readings_left == 0
  proved require @scan.rows[channel].retake == retake

  // Nothing can be read between the two, so gain 1's correction has to last until the retake.
  @renew_if_expired(:x1, @settled_at(channel, selected_at) + retake.delay)
  first_try = try @convert_once(channel, gain, selected_at)
  if not @scan.chip.is_clipped(first_try.code) { return first_try }

  // If the bus fails from here on, the next call finds this and resumes the retake.
  owed = OwedRetake { first_try, retake }
  @owed_retake = owed
  @make_retake(owed, @select_channel(channel, :x1))
}

// A retake that a bus error held up, and whose turn isn't over. The references' missed turns wait
// for it, unless the caller was away so long that gain 1 has to be calibrated again first.
fn Scanner.resume_retake(edit self, owed: OwedRetake, selected_at: Ticks) -> ScaledConversion?
    fails BusError {
  proved require @owed_retake == owed

  @renew_if_expired(:x1, selected_at + owed.retake.settling)
  if @backlog.owed > 0 { none } else { @make_retake(owed, selected_at) }
}

// Converts a pin that has been selected again at gain 1, to stand in for its first try.
fn Scanner.make_retake(edit self, owed: OwedRetake, selected_at: Ticks) -> ScaledConversion
    fails BusError {
  proved require @owed_retake == owed
  claim @has_paced_no_channel(old self)
  claim if succeeds {
    @is_for_turn(result, owed.first_try.channel) and @owed_retake is none
  }

  OwedRetake { first_try, retake } = owed
  place = @place_of(first_try.channel)
  conversion = Adc.convert(max(selected_at, place) + retake.settling)
  @owed_retake = none

  // A retake has a place of its own.
  is_late = first_try.is_late or conversion.taken_at > place + retake.delay
  @take_in(first_try.channel, :x1, conversion, is_late, is_retaken: true)
}

// The chip's offset grows with the gain, so a lower gain may work where a high one doesn't.
inline fn Scanner.choose_gain(edit self, channel: Size) -> Gain {
  @rangers[channel].lower_to(@calibrator.working_gain(@rangers[channel].gain))
  @rangers[channel].gain
}

// Every conversion selects its input and gain afresh, so none depends on what the chip was left
// with.
fn Scanner.select_channel(self, channel: Size, gain: Gain) -> Ticks fails BusError {
  Adc.select(:pin(@scan.channels[channel].pin), gain)
}

// When the table has a channel's current conversion, on the chip's clock.
inline fn Scanner.place_of(self, channel: Size) -> Int {
  @origin + @pacers[channel].start + @scan.rows[channel].settling
}

// When a channel's pin can be converted. One that's behind still gets its whole settling time.
inline fn Scanner.settled_at(self, channel: Size, selected_at: Ticks) -> Ticks {
  max(selected_at, @origin + @pacers[channel].start) + @scan.rows[channel].settling
}

// A correction can expire with no turn missed, if a late conversion is slow to settle or the first
// calibration was held up. The references are then owed a turn that isn't in the table.
inline fn Scanner.renew_if_expired(edit self, gain: Gain, needed_at: Ticks) {
  if @calibrator.has_expired(gain, needed_at) { @backlog.add(1) }
}

// Missed turns are dropped, with any retake that's still owed for one. But the channel keeps its
// place in the queue, or a caller that's always behind would never hear from some channels.
inline fn Scanner.drop_missed_turns(edit self, channel: Size, now: Ticks) {
  @pacers[channel].catch_up(now - @origin)
  @owed_retake = none
}

// Scales a conversion of a channel's pin, and lets it choose the next gain.
inline fn Scanner.take_in(
  edit self,
  channel: Size,
  gain: Gain,
  conversion: Conversion,
  is_late: Bool,
  is_retaken: Bool,
) -> ScaledConversion {
  proved require @owed_retake is none

  Conversion { code, taken_at } = conversion
  scale = @calibrator.scale(gain)
  microvolts = scale.microvolts(code, gain, @scan.chip.full_scale_uv)
  @rangers[channel].observe(@scan.chip, code, microvolts)

  number = @pacers[channel].number
  ScaledConversion {
    channel,
    number,
    time_ns: @scan.chip.nanoseconds(taken_at),
    code,
    microvolts,
    gain,
    is_clipped: @scan.chip.is_clipped(code) or scale.may_be_clamped(@scan.chip, code, gain),
    is_uncalibrated: not @calibrator.is_trusted(gain, taken_at),
    is_late,
    follows_gap: number != @next_numbers[channel],
    is_retaken,
  }
}

// Makes the references' next reading, unless it's dropped and the channel then comes first.
fn Scanner.serve_references(edit self, channel: Size) fails BusError {
  proved require channel < @pacers.size
  claim @has_paced_no_channel(old self) and @pins_converted_since(old self) == 0

  // Once the channel's turn has begun, any reading comes out of the call's allowance.
  claim if is_past(old @origin + (old @pacers)[channel].start) {
    @readings_since(old self) + @backlog.owed + @backlog.spare
      == (old @backlog).owed + (old @backlog).spare
  }

  selected_at = @select_reference()
  @backlog.add_missed(selected_at - @origin)
  if not @references_go_before(channel) { return }

  _ = @read_reference(max(selected_at, @origin + @backlog.start()))
  @backlog.count_reading()
}

fn Scanner.select_reference(self) -> Ticks fails BusError {
  (input, gain) = @calibrator.wanted()
  Adc.select(input, gain)
}

// Converts the reference that's selected, once it has settled from `start`.
fn Scanner.read_reference(edit self, start: Ticks) -> Conversion fails BusError {
  claim @has_paced_no_channel(old self) and @pins_converted_since(old self) == 0

  conversion = Adc.convert(start + @scan.rows[@scan.channels.size].settling)
  @calibrator.record(conversion)
  conversion
}
