// Simulated chips with faults that `Flaws` doesn't have.

import random

import ../../chip { Adc, BusError, Chip, Conversion, Gain, Input, Ticks }
import ../../simulated { SimulatedAdc }
import ./random_rigs { log_between }

// A chip on which one reading of the short or the reference at gain 1 is out by `error` codes.
pub data GlitchingAdc {
  adc: SimulatedAdc,
  readings_before: Int,
  error: i32,

  // When each of the readings at gain 1 was taken.
  times_ns: List<Int> = [],
}

pub GlitchingAdc is Adc {
  fn select(edit self, input: Input, gain: Gain) -> Ticks fails BusError {
    with Adc = edit @adc { Adc.select(input, gain) }
  }

  fn convert(edit self, not_before: Ticks) -> Conversion fails BusError {
    var conversion = with Adc = edit @adc { Adc.convert(not_before) }
    if @adc.input is not :pin(_) and @adc.gain == :x1 {
      if @times_ns.size == @readings_before { conversion.code += @error }
      @times_ns.push(Chip {}.nanoseconds(conversion.taken_at))
    }

    conversion
  }
}

// A chip that stalls before it converts a pin, when it's too late to read the references first.
pub data StallingAdc { adc: SimulatedAdc, stall_ns: Size }

pub StallingAdc is Adc {
  fn select(edit self, input: Input, gain: Gain) -> Ticks fails BusError {
    with Adc = edit @adc { Adc.select(input, gain) }
  }

  fn convert(edit self, not_before: Ticks) -> Conversion fails BusError {
    if @adc.input is :pin(_) { @adc.wait(@stall_ns) }
    with Adc = edit @adc { Adc.convert(not_before) }
  }
}

// A chip whose pauses, bus errors and wild readings depend only on how many calls it has had. To
// the driver, a pause before a selection is the same as a caller that was busy.
pub data TroubledAdc { adc: SimulatedAdc, rng: random.Rng, pause_chance: F64, calls: Size = 0 }

pub TroubledAdc is Adc {
  fn select(edit self, input: Input, gain: Gain) -> Ticks fails BusError {
    @calls += 1
    if @rng.chance(@pause_chance) {
      @adc.wait(log_between(edit @rng, 1e3, 1e9).to_int_clamped(0, 1 << 40))
    }

    if @rng.chance(0.02) { @adc.fail_after(@rng.below(4)) }
    @adc.flaws.reference_share = if @rng.chance(0.01) { 0.5 } else { 1.0 }
    with Adc = edit @adc { Adc.select(input, gain) }
  }

  fn convert(edit self, not_before: Ticks) -> Conversion fails BusError {
    @calls += 1
    with Adc = edit @adc { Adc.convert(not_before) }
  }
}
