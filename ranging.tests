// Shows the ranger what an ideal chip would read, and returns whether it clipped.
fn Ranger.show(edit self, microvolts: Int, chip: Chip = Chip {}) -> Bool {
  codes_per_range = chip.half_range() * @gain.factor
  code = (microvolts * codes_per_range / chip.full_scale_uv).clamp(
    -chip.half_range(),
    chip.half_range() - 1,
  )
  @observe(chip, i32(code), code * chip.full_scale_uv / codes_per_range)
  chip.is_clipped(i32(code))
}

fn ranged_for(microvolts: Int, max_gain: Gain = :x128) -> Ranger {
  var ranger = Ranger(max_gain)
  for _ in 0..shortest_wait { _ = ranger.show(microvolts) }
  ranger
}

test "after a wait, the gain goes straight to the best one" {
  var ranger = Ranger(:x128)
  for _ in 0..16 {
    expect ranger.gain == :x1
    _ = ranger.show(30_000)
  }

  expect ranger.gain == :x32
  expect ranged_for(-30_000).gain == :x32
  expect ranged_for(700_000).gain == :x1
  expect ranged_for(0).gain == :x128
  expect ranged_for(0, :x4).gain == :x4
}

test "a large code takes the gain down a step, and a clipped one takes it to 1" {
  sign = each(1, -1)
  var ranger = ranged_for(30_000)
  expect not ranger.show(sign * 56_000) and ranger.gain == :x32
  expect not ranger.show(sign * 56_100) and ranger.gain == :x16
  expect ranger.show(sign * 200_000) and ranger.gain == :x1
}

test "one peak in a wait holds the gain down" {
  var ranger = Ranger(:x128)
  peak_at = each(0..shortest_wait)
  for at in 0..shortest_wait {
    _ = ranger.show(if at == peak_at { 500_000 } else { 10 })
  }

  expect ranger.gain == :x2
}

type Signal = Int where -2_000_000 <= it <= 2_000_000

test "a steady signal never clips, and its gain only rises" (level: Signal, bits: chip.Bits) {
  var ranger = Ranger(:x128)
  for _ in 0..10 * shortest_wait {
    earlier = ranger.gain
    expect not ranger.show(level, Chip { bits })
    expect ranger.gain.factor >= earlier.factor
  }
}

test "a ramp through zero never clips" (step: u16, start: u8) {
  var ranger = Ranger(:x128)
  for at in 0..400 {
    level = (at - start) * step
    if level.abs() < 2_000_000 { expect not ranger.show(level) }
  }
}
