// Shares one analog converter among many sensors. Build a table with plan.stet, provide the Adc
// port of chip.stet, and call `Scanner.next` for each sample.

pub module

import ./calibration { Calibrator, readings_per_gain }
import ./chip { Adc, BusError, Conversion, Gain, Ticks }
import ./pacing { Pacer }
import ./plan { ScanTable }
import ./ranging { Ranger }

// A gain's correction is renewed once in each round of the references, give or take the spacing of
// their slot. So one that's this many rounds old has been missed.
const calibration_lifetime_rounds = 3

pub data Flags {
  // The signal was beyond the range of its gain, so `microvolts` is only the end of that range.
  is_clipped: Bool = false,

  // The references at this gain read wrong, or haven't been read lately, so drift may show.
  is_uncalibrated: Bool = false,
}

pub data Sample {
  // The channel's position in the list that the table was built from.
  channel: Size,

  // When the chip took the sample, by its own clock.
  time_ns: Int,
  microvolts: Int,
  gain: Gain,
  flags: Flags,
}

// Says whether `microvolts` is what the sensor gave at `time_ns`.
pub fn Sample.is_good(self) -> Bool { not @flags.is_clipped and not @flags.is_uncalibrated }

// The next turn of one of the table's rows.
data Turn { start: Ticks, row: Size }

fn is_earlier(a: Turn, b: Turn) -> Bool { a.start < b.start }

pub type Scanner {
  pub readonly scan: ScanTable,
  calibrator: Calibrator,
  rangers: List<Ranger>,  // One for each channel.
  pacers: List<Pacer>,    // One for each row.
  turns: Heap<Turn>,

  // The table's time 0 on the chip's clock, which is set as the first calibration ends.
  origin: Ticks = 0,
  first_readings_left: Size,
}

// This doesn't touch the chip. The first call of `next` begins by calibrating every gain.
pub fn Scanner.new(take scan: ScanTable) -> Scanner {
  top_gain = scan.rows[scan.channels.size].max_gain
  round = (scan.chip.clock_hz * 1_000_000).ceil_div(scan.calibration_hz.units)
  turns = List.filled_by(scan.rows.size, row => Turn { start: scan.rows[row].slot.start, row })
  Scanner {
    calibrator: Calibrator(scan.chip, top_gain, calibration_lifetime_rounds * round),
    rangers: List.filled_by(scan.channels.size, channel => Ranger(scan.rows[channel].max_gain)),
    pacers: scan.rows.map(row => Pacer(row.slot, row.rate)),
    turns: Heap.of(turns, is_earlier),
    first_readings_left: (Int(top_gain) + 1) * readings_per_gain,
    scan,
  }
}

// Runs the table up to the next sample of any channel, and returns that.
pub fn Scanner.next(edit self) -> Sample fails BusError uses Adc {
  while @first_readings_left > 0 {
    conversion = @read_reference(0)
    @first_readings_left -= 1
    @origin = conversion.taken_at + @scan.chip.busy_ticks()
  }

  loop {
    row = (@turns.peek() else panic("every row always has a next turn")).row
    if row < @scan.channels.size {
      sample = @read_channel(row)
      @end_turn(row)
      return sample
    }

    for _ in 0..@scan.rows[row].conversions { _ = @read_reference(@origin + @pacers[row].start) }
    @end_turn(row)
  }
}

fn Scanner.end_turn(edit self, row: Size) {
  @pacers[row].advance()
  @turns.replace_first(Turn { start: @pacers[row].start, row }, is_earlier)
}

fn Scanner.read_channel(edit self, channel: Size) -> Sample fails BusError {
  gain = @rangers[channel].gain
  selected_at = Adc.select(:pin(@scan.channels[channel].pin), gain)
  start = @origin + @pacers[channel].start
  Conversion { code, taken_at } =
    Adc.convert(max(start, selected_at) + @scan.rows[channel].settling)

  microvolts = @calibrator.scale(gain).microvolts(code, gain, @scan.chip.full_scale_uv)
  @rangers[channel].observe(@scan.chip, code, microvolts)
  flags = Flags {
    is_clipped: @scan.chip.is_clipped(code),
    is_uncalibrated: not @calibrator.is_trusted(gain, taken_at),
  }

  Sample { channel, time_ns: @scan.chip.nanoseconds(taken_at), microvolts, gain, flags }
}

fn Scanner.read_reference(edit self, start: Ticks) -> Conversion fails BusError {
  (input, gain) = @calibrator.wanted()
  selected_at = Adc.select(input, gain)
  conversion = Adc.convert(max(start, selected_at) + @scan.rows[@scan.channels.size].settling)
  @calibrator.record(conversion)
  conversion
}
