test "settling takes longer for a weaker source and for a higher gain" {
  chip = Chip {}

  // 10.2 kilohms and 30 pF make 306 ns. The charge has to halve 18 times, or 25 at gain 128.
  expect chip.settling_ns(10_000, :x1) == 3_819 + 1_000
  expect chip.settling_ns(10_000, :x128) == 5_303 + 14_000
  expect chip.settling_ns(1_000_000, :x1) == 374_403 + 1_000
}

test "the worst step fades to half a code in the settling time" (
  chip: Chip,
  ohms: Ohms,
  gain: Gain,
) {
  time_constant_ns = F64(ohms + chip.switch_ohms) * F64(chip.hold_picofarads) / 1000.0
  fading_ns = F64(chip.settling_ns(ohms, gain) - chip.amplifier_ns[Int(gain)])
  expect fading_ns >= 0.0
  if time_constant_ns == 0.0 { return }

  left_uv =
    2.0 * F64(max(chip.clamp_uv, chip.full_scale_uv)) * (-fading_ns / time_constant_ns).exp()
  code_uv = F64(chip.full_scale_uv) / F64(chip.half_range() * gain.factor)
  expect left_uv <= code_uv / 2.0
}

test "the wait covers a lower gain that settles more slowly" {
  chip = Chip { hold_picofarads: 0, amplifier_ns: [5, 90, 7, 8, 9, 10, 11, 12] }
  expect chip.settling_ns(0, :x1) == 5
  expect chip.settling_ns(0, :x8) == 90
}

test "waits round up, and times round down" {
  chip = Chip {}
  expect chip.ticks_for(1_000) == 72 and chip.ticks_for(1_001) == 73
  expect chip.nanoseconds(73) == 1_013

  century = 100 * 365 * 86_400
  expect chip.nanoseconds(century * 72_000_000 + 72) == century * 1_000_000_000 + 1_000
}
