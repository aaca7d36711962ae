fn adc_with(levels_uv: [F64], source_ohms: chip.Ohms = 0, flaws: Flaws = Flaws {}) -> SimulatedAdc {
  sensors = levels_uv.map(level => Sensor { source_ohms, signal: steady(level, _) })
  SimulatedAdc(Chip {}, sensors, flaws)
}

// Selects an input, and converts it after this many microseconds.
fn code_of(input: Input, gain: Gain, wait_us: Size = 1_000) -> Int {
  Adc.convert(Adc.select(input, gain) + wait_us * 72).code
}

test "a settled input gives the ideal code" with Adc = adc_with([1_000.0, -1_024_000.0]) {
  expect code_of(:pin(0), :x1) == 16
  expect code_of(:pin(0), :x128) == 2_048
  expect code_of(:pin(1), :x1) == -16_384
  expect code_of(:pin(2), :x1) == 0
  expect code_of(:zero, :x4) == 0
  expect code_of(:reference, each(Gain.all)) == 24_576
}

test "a large input clips" with Adc = adc_with([1_100_000.0, -1_100_000.0]) {
  expect code_of(:pin(0), :x2) == 32_767 and Adc.has_clipped
  expect code_of(:pin(1), :x2) == -32_768 and Adc.has_clipped
  expect code_of(:pin(1), :x1) == -17_600 and not Adc.has_clipped
}

test "the last input's charge fades slowly" with Adc = adc_with([1_000_000.0, 0.0], 999_800) {
  expect code_of(:pin(0), :x1) == 16_000

  // After one time constant, 1/e is left.
  expect code_of(:pin(1), :x1, wait_us: 30) == 5_886
}

test "a new gain takes time" with Adc = adc_with([10_000.0]) {
  expect code_of(:pin(0), :x1) == 160
  expect code_of(:pin(0), :x128, wait_us: 0) == 160
  expect code_of(:pin(0), :x128, wait_us: 14) == 20_480
}

test "the offset and the scale drift" {
  flaws = Flaws { offset_uv_per_second: 125.0, offset_codes: 7.0, gain_error_per_second: 0.001 }
  var adc = adc_with([], flaws: flaws)
  adc.wait(10_000_000_000)
  with Adc = edit adc {
    expect code_of(:zero, :x1) == 20 + 7
    expect code_of(:reference, :x1) == 24_842 + 7
  }
}

test "a call that fails still takes effect" {
  var adc = adc_with([])
  adc.fail_after(2)
  with Adc = edit adc {
    _ = code_of(:zero, :x1)
    expect code_of(:zero, :x8) fails BusError {}
  }

  expect adc.gain == :x8
  with Adc = edit adc { expect code_of(:zero, :x1) == 0 }
}
