const full_scale_uv = 2_048_000

// Gives the calibrator one gain's readings, a tick apart. They repeat if there are too few.
fn Calibrator.feed(edit self, codes: [i32], from: Ticks = 0) {
  for at in 0..readings_per_gain {
    @record(Conversion { code: codes[at % codes.size], taken_at: from + at })
  }
}

fn Calibrator.read(self, code: i32, gain: Gain = :x1) -> Int {
  @scale(gain).microvolts(code, gain, full_scale_uv)
}

test "until it's measured, a gain has the datasheet's scale and isn't trusted" {
  calibrator = Calibrator(Chip {}, :x128, 1_000)
  expect calibrator.read(16_384) == 1_024_000
  expect calibrator.read(-16_384, :x128) == -8_000
  expect calibrator.read(3, :x128) == 1 and calibrator.read(-4, :x128) == -2
  expect not calibrator.is_trusted(each(Gain.all), 0)
}

test "the references correct the offset and the scale of their own gain" {
  var calibrator = Calibrator(Chip {}, :x2, 1_000)
  calibrator.feed([100, 25_100])
  expect calibrator.read(100) == 0 and calibrator.read(25_100) == 1_536_000
  expect calibrator.read(-12_400) == -768_000
  expect calibrator.is_trusted(:x1, 16) and not calibrator.is_trusted(:x2, 16)
  expect calibrator.read(16_384, :x2) == 512_000
}

test "noise in the references is averaged, to less than a code" {
  var calibrator = Calibrator(Chip {}, :x1, 1_000)
  calibrator.feed([-3, 24_580, 4, 24_573])
  expect calibrator.read(0) == -31 and calibrator.read(1) == 31
}

// Gives the calibrator a batch, as the readings of the short and those of the reference.
fn Calibrator.feed_both(edit self, zeros: [i32], references: [i32]) {
  @feed(List.filled_by(readings_per_gain, at => [zeros, references][at % 2][at / 2]))
}

test "the highest and the lowest reading are left out" {
  var calibrator = Calibrator(Chip {}, :x1, 1_000)
  calibrator.feed_both([6, -50, 0, 6, 900, 0, 0, 6], [24_579; 8])
  expect calibrator.read(16_003) == 1_000_000 and calibrator.is_trusted(:x1, 16)
}

test "of two readings that tie for highest, only one is left out" {
  var calibrator = Calibrator(Chip {}, :x1, 1_000)
  calibrator.feed_both([0; 8], [25_176, 25_176, 24_576, 24_576, 24_576, 24_576, 24_576, 24_576])
  expect calibrator.read(16_000) == 995_947 and calibrator.is_trusted(:x1, 16)
}

// How far a reading is from its level. It's believable, but a batch of them needn't be.
type Slip = i32 where -2_048 <= it <= 2_048

test "a correction goes by the middle six readings of each reference" (
  zeros: [Slip; 8],
  slips: [Slip; 8],
) {
  references = slips.map(slip => 24_576 + slip)
  var calibrator = Calibrator(Chip {}, :x1, 1_000)
  calibrator.feed_both(zeros.map(slip => i32(slip)), references)

  zero = zeros.sorted()[1..7].sum(code => F64(code)) / 6.0
  span = references.sorted()[1..7].sum(code => F64(code)) / 6.0 - zero
  is_believable = (span - 24_576.0).abs() <= 2_048.001
  expect calibrator.is_trusted(:x1, 16) == is_believable

  code = each(i32(0), 24_576)
  exact = if is_believable { (F64(code) - zero) / span * 1_536_000.0 } else { F64(code) * 62.5 }
  expect (F64(calibrator.read(code)) - exact).abs() <= 0.501
}

test "the gains are measured in turn, and both references at each" {
  var calibrator = Calibrator(Chip {}, :x4, 1_000)
  for gain in [Gain.x1, :x2, :x4, :x1] {
    for at in 0..readings_per_gain {
      expect calibrator.wanted() == ([Input.zero, :reference][at % 2], gain)
      calibrator.record(Conversion { code: 0, taken_at: 0 })
    }
  }
}

test "a scale expires, counting from its oldest reading" {
  var calibrator = Calibrator(Chip {}, :x1, 1_000)
  calibrator.feed([0, 24_576], from: 500)
  expect calibrator.is_trusted(:x1, 1_499) and not calibrator.is_trusted(:x1, 1_500)
}

test "one wild reading keeps the old scale, and withdraws trust until a good batch" {
  var calibrator = Calibrator(Chip {}, :x1, 1_000)
  calibrator.feed([100, 25_100])

  var codes = List.filled_by(readings_per_gain, at => i32(at % 2 * 24_576))
  codes[each(0..readings_per_gain)] += each(i32(2_049), -2_049, 32_767, -2_000_000_000)
  calibrator.feed(codes)
  expect calibrator.read(100) == 0 and not calibrator.is_trusted(:x1, 16)

  calibrator.feed([2_048, 24_576])
  expect calibrator.read(2_048) == 0 and calibrator.is_trusted(:x1, 16)
}

test "the reference has to be within a sixteenth of full scale from the short as well" {
  var calibrator = Calibrator(Chip {}, :x1, 1_000)
  sign = each(i32(1), -1)
  calibrator.feed([0, 24_576 + sign * 2_048])
  expect calibrator.is_trusted(:x1, 16)

  calibrator.feed([-sign, 24_576 + sign * 2_048])
  expect calibrator.read(0) == 0 and not calibrator.is_trusted(:x1, 16)
}

test "the distance from the short goes by the averages, without the readings that are left out" {
  var calibrator = Calibrator(Chip {}, :x1, 1_000)
  calibrator.feed_both([0, 0, 0, -2_000, 0, 0, 0, 0], [24_576 + 2_048; 8])
  expect calibrator.is_trusted(:x1, 16)

  calibrator.feed_both([-1, -1, -1, 2_000, -1, -1, -1, -1], [24_576 + 2_048; 8])
  expect not calibrator.is_trusted(:x1, 16)
}

test "a wild reading withdraws trust at once, and only from its own gain" {
  var calibrator = Calibrator(Chip {}, :x2, 1_000)
  for _ in 0..2 { calibrator.feed([0, 24_576]) }
  calibrator.record(Conversion { code: 2_049, taken_at: 16 })
  expect not calibrator.is_trusted(:x1, 17) and calibrator.is_trusted(:x2, 17)
}

test "a code may be clamped from nine tenths of the clamp, measured from the short" {
  chip = Chip { full_scale_uv: 4_096_000, clamp_uv: 3_300_000 }
  scale = Scale { zero: 6 * 100, span: each(i32(6 * 24_576), 6 * 26_250) }

  // 23,821 codes are 2,977,625 uV.
  sign = each(i32(1), -1)
  expect scale.may_be_clamped(chip, 100 + sign * 23_821, :x1)
  expect not scale.may_be_clamped(chip, 100 + sign * 23_820, :x1)
  expect not scale.may_be_clamped(chip, 100 + sign * 23_821, :x2)
}

test "where the span is low, a code may be clamped from ten elevenths of the corrected clamp" {
  chip = Chip { full_scale_uv: 4_096_000, clamp_uv: 3_300_000 }
  scale = Scale { zero: 6 * 100, span: 6 * 22_751 }

  // 22,205 codes are 2,998,275 uV.
  sign = each(i32(1), -1)
  expect scale.may_be_clamped(chip, 100 + sign * 22_206, :x1)
  expect not scale.may_be_clamped(chip, 100 + sign * 22_205, :x1)
}

test "the code of any chip can be compared with its clamp" (chip: Chip, code: i32, gain: Gain) {
  exact = F64(code) * F64(chip.full_scale_uv) / F64(chip.half_range() * gain.factor)
  is_flagged = Calibrator(chip, :x128, 1).scale(gain).may_be_clamped(chip, code, gain)
  if exact.abs() >= 0.91 * F64(chip.clamp_uv) { expect is_flagged }
}

test "any code can be scaled on any chip" (chip: Chip, code: i32, gain: Gain) {
  scale = Calibrator(chip, :x128, 1).scale(gain)
  exact = F64(code) * F64(chip.full_scale_uv) / F64(chip.half_range() * gain.factor)
  expect (F64(scale.microvolts(code, gain, chip.full_scale_uv)) - exact).abs() <= 0.5
}
