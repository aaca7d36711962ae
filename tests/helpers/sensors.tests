// The signals and the sensors that tests share.

import ../../chip { Ohms }
import ../../plan { Hertz, MainsHertz }
import ../../scanner { Rig, Wire }
import ../../simulated { sine, steady }

pub fn step(first_uv: F64, then_uv: F64, at: F64, seconds: F64) -> F64 {
  if seconds < at { first_uv } else { then_uv }
}

// A quiet level with pulses, of which the first is centred on `first`. The times are in seconds.
pub data Pulses {
  quiet_uv: F64 = 4_000.0,
  loud_uv: F64 = 1_000_000.0,
  first: F64,
  width: F64 = 0.002,

  // With none, there's just one pulse.
  period: F64? = none,
}

pub fn pulses(shape: Pulses, seconds: F64) -> F64 {
  var from_centre = seconds - shape.first
  if shape.period is some(period) {
    from_centre -= period * max((from_centre / period).round(), 0.0)
  }

  if from_centre.abs() < shape.width / 2.0 { shape.loud_uv } else { shape.quiet_uv }
}

// A level with a sine wave on it, and with as much again at each of that wave's harmonics.
pub data Hum {
  level_uv: F64 = 0.0,
  peak_uv: F64,
  hertz: F64,
  harmonics: Size = 1,

  // When the hum is switched on, and a time at which it rises through zero, in seconds.
  begins_at: F64 = 0.0,
  rises_at: F64 = 0.0,
}

pub fn hum(shape: Hum, seconds: F64) -> F64 {
  var microvolts = shape.level_uv
  if seconds < shape.begins_at { return microvolts }
  for harmonic in 1..=shape.harmonics {
    microvolts += sine(shape.peak_uv, F64(harmonic) * shape.hertz, seconds - shape.rises_at)
  }

  microvolts
}

// 4,000 uV at 10 Hz, with a conversion every 10 ms.
pub fn ten_by_ten() -> Wire {
  Wire { rate_hz: 10, ohms: 100, signal: steady(4_000.0, _), averaging: 10 }
}

// 4,000 uV at 1 kHz, which is at gain 128 from sample 16.
pub fn quiet_wire() -> Wire {
  Wire { rate_hz: 1_000, ohms: 100, signal: steady(4_000.0, _), wants_retakes: true }
}

// 4,000 uV, with 500 uV of hum at the mains frequency and at twice and three times it.
pub fn humming_wire(mains_hz: MainsHertz) -> Wire {
  signal = hum(Hum { level_uv: 4_000.0, peak_uv: 500.0, hertz: F64(mains_hz), harmonics: 3 }, _)
  Wire { rate_hz: 10, ohms: 100, signal, averaging: 16, mains_hz }
}

// Returns a rig with a steady 1 V at each of these rates.
pub fn one_volt_rig(rates: List<Hertz>, ohms: Ohms = 1_000) -> Rig {
  Rig(rates.map(rate_hz => Wire { rate_hz, ohms, signal: steady(1_000_000.0, _) }))
}
