// Rigs that are drawn at random. Each kind leans toward a different sort of table.

import random

import ../../calibration { readings_per_gain }
import ../../chip { Chip, Gain }
import ../../plan { Channel, Hertz, MainsHertz }
import ../../scanner { Rig, Scanner, Wire }
import ../../simulated { Flaws }
import ./sensors { Hum, Pulses, hum, humming_wire, pulses, step }

// Returns a number whose logarithm is evenly spread.
pub fn log_between(edit rng: random.Rng, low: F64, high: F64) -> F64 {
  low * (high / low).pow(rng.float())
}

fn random_chip(edit rng: random.Rng) -> Chip {
  Chip {
    bits: rng.between(8, 24),
    full_scale_uv: rng.between(500_000, 6_000_000),
    clock_hz: [1_000_000, 32_768_000, 72_000_000, 1_000_000_000][rng.below(4)],
    hold_picofarads: rng.between(0, 100),
    max_gain: Gain.all[rng.below(8)],
  }
}

// Steady levels and jumps, since a wave's slope adds an error of its own behind a slow source.
fn random_wire(edit rng: random.Rng, top_hz: F64) -> Wire {
  millihertz = log_between(edit rng, top_hz * 50.0, top_hz * 1_000.0).to_int_clamped(1, 1 << 40)
  levels = List.filled_by(2, _ => log_between(edit rng, 10.0, 9e6) * [1.0, -1.0][rng.below(2)])
  Wire {
    rate_hz: plan.SixPlaces.units(millihertz * 1_000),
    ohms: log_between(edit rng, 10.0, 3e6).to_int_clamped(0, 3_000_000),
    signal: step(levels[0], levels[1], rng.float() * 60.0 / top_hz, _),
  }
}

// Returns a rig with its rates as high as are accepted, to within a half, so that slots are close.
pub fn random_rig(edit rng: random.Rng) -> Rig {
  chip = random_chip(edit rng)
  count = rng.between(1, 12)
  var top_hz = 50_000.0
  loop {
    wires = List.filled_by(count, _ => random_wire(edit rng, top_hz))
    calibration_hz = plan.SixPlaces.units(
      log_between(edit rng, 3e3 * top_hz, 1e6 * top_hz).to_int_clamped(1, 1 << 50)
    )
    flaws = Flaws { offset_uv: 100.0 * rng.float(), gain_errors: [0.04 * rng.float() - 0.02; 8] }
    return Rig(wires, flaws, chip, calibration_hz) catch _ {
      top_hz *= 0.7
      continue
    }
  }
}

// Returns a rig with a healthy chip, whose references take up to nearly all of its time. Its
// sources are from quick to very slow, and its rates from far below the references' to far above.
pub fn random_calibration_rig(edit rng: random.Rng) -> Rig {
  chip = Chip { max_gain: Gain.all[rng.below(8)] }
  loop {
    round_hz = log_between(edit rng, 100.0, 9_000.0) / F64(Int(chip.max_gain) + 1)
    top_hz = round_hz * log_between(edit rng, 0.5, 200.0)
    wires = List.filled_by(rng.between(1, 3), _ => random_wire(edit rng, top_hz))
    calibration_hz = plan.SixPlaces.units((round_hz * 1e6).to_int_clamped(1, 1 << 50))
    return Rig(wires, Flaws {}, chip, calibration_hz) catch _ { continue }
  }
}

// Returns a rig that a plain round robin serves with 1% to spare, with any number of reference
// readings in its frame. Most have few gains, since a turn is then a large part of a round.
pub fn random_round_robin_rig(edit rng: random.Rng) -> Rig {
  max_gain = Gain.all[[0, 0, 1, rng.below(8)][rng.below(4)]]
  chip = Chip { conversion_ns: rng.between(2_000, [20_000, 200_000][rng.below(2)]), max_gain }
  readings = readings_per_gain * (Int(max_gain) + 1)
  group = readings - rng.below([4, readings][rng.below(2)])

  var wires = List.filled_by(rng.between(1, 3), _ => random_wire(edit rng, 100.0))
  sources = wires.map(wire => wire.ohms) + List.filled(group, chip.reference_ohms)
  busy = sources.sum(ohms => chip.ticks_for(chip.settling_ns(ohms, max_gain)) + chip.busy_ticks())
  frames_microhertz = chip.clock_hz * 990_000 / busy
  for edit wire in wires { wire.rate_hz = plan.SixPlaces.units(frames_microhertz) }

  readings_microhertz = group * frames_microhertz - rng.below(frames_microhertz * 9 / 10)
  Rig(wires, Flaws {}, chip, plan.SixPlaces.units(readings_microhertz / readings))
}

// Returns a rig like a random one, but most of whose channels average.
pub fn random_averaging_rig(edit rng: random.Rng) -> Rig {
  rig = if rng.chance(0.5) { random_rig(edit rng) } else { random_calibration_rig(edit rng) }
  scan = rig.scanner.scan
  channels = scan.channels.map(channel => {
    averaging = [1, 2, 4, 5, 10, 25][rng.below(6)]
    Channel {
      ..channel,
      rate_hz: plan.SixPlaces.units(channel.rate_hz.units / averaging),
      averaging,
    }
  })

  Rig { scanner: Scanner(plan.build(scan.chip, channels, scan.calibration_hz)), adc: rig.adc }
}

// Returns a rig of three channels, most of which name the mains. The chip has 24 bits, so that
// rounding can't hide any hum.
pub fn random_humming_rig(edit rng: random.Rng) -> Rig {
  chip = Chip { clock_hz: [1_000_000, 32_768_000, 72_000_000][rng.below(3)], bits: 24 }
  var wires = List<Wire>(), rig: Rig? = none
  while wires.size < 3 {
    mains_hz = [MainsHertz(50), 60][rng.below(2)]
    wire = Wire {
      ..humming_wire(mains_hz),
      rate_hz: [Hertz(5), 7, 10, 12, 12.5, 20, 25, 30, 50, 60][rng.below(10)],
      averaging: rng.between(1, 40),
    }

    plain = Wire {
      rate_hz: plan.SixPlaces.units(rng.between(1_000_000, 500_000_000)),
      signal: wire.signal,
    }

    more = wires + [if rng.chance(0.03) { plain } else { wire }]
    rig = Rig(more, Flaws {}, chip) catch _ { continue }
    wires = more
  }

  rig else panic("it has three channels")
}

// Returns a rig of one channel that names the mains, with any rate and N that are accepted. Its
// signal is within 4/5 of gain 1's range, and its hum, which has any phase, takes it through zero.
pub fn random_steady_hum_rig(edit rng: random.Rng) -> Rig {
  chip = Chip { bits: rng.between(8, 24), max_gain: Gain.all[rng.between(4, 7)] }
  var flaws = Flaws {
    offset_uv: 2_000.0 * rng.float(),
    gain_errors: [0.04 * rng.float() - 0.02; 8],
  }

  if rng.chance(0.3) { flaws.gain_errors[rng.between(1, 7)] = -0.2 }

  mains_hz = [MainsHertz(50), 60][rng.below(2)]
  peak_uv = log_between(edit rng, 5_000.0, 800_000.0)
  level_uv = peak_uv * (1.0 - rng.float().powi(2)) * [1.0, -1.0][rng.below(2)]
  signal = hum(Hum { level_uv, peak_uv, hertz: F64(mains_hz) }, _)
  loop {
    wire = Wire {
      rate_hz: [Hertz(0.1), 0.2, 0.5, 1, 2, 5, 10, 12, 12.5, 20, 25, 30, 50, 60][rng.below(14)],
      ohms: 100,
      signal,
      averaging: rng.between(1, 256),
      mains_hz,
      wants_retakes: rng.chance(0.3),
    }

    var rig = Rig([wire], flaws, chip) catch _ { continue }
    rig.adc.wait(rng.below(20_000_000))
    return rig
  }
}

// Returns a rig like this one, but with pulses on every pin, and with most channels asking for
// retakes. Its rates are lowered until those fit, and then no longer suit the mains.
pub fn with_retakes(rig: Rig, edit rng: random.Rng) -> Rig {
  scan = rig.scanner.scan
  var channels = scan.channels.map(channel => Channel { ..channel, wants_retakes: rng.chance(0.8) })
  var calibration_hz = scan.calibration_hz, adc = copy rig.adc
  loop {
    table = plan.build(scan.chip, channels, calibration_hz) catch _ {
      for edit channel in channels {
        channel.rate_hz = a_tenth_less(channel.rate_hz)
        channel.mains_hz = none
      }

      calibration_hz = a_tenth_less(calibration_hz)
      continue
    }

    for at, channel in channels {
      period = F64(rng.between(20, 60)) * 1e6 / F64(channel.rate_hz.units * channel.averaging)
      loud_uv = log_between(edit rng, 1e5, 9e6) * [1.0, -1.0][rng.below(2)]
      quiet_uv = log_between(edit rng, 10.0, 1e5)

      // It's loud for the last twentieth of each period.
      shape = Pulses { quiet_uv, loud_uv, first: 0.975 * period, width: 0.05 * period, period }
      adc.sensors[at].signal = pulses(shape, _)
    }

    return Rig { scanner: Scanner(table), adc }
  }
}

fn a_tenth_less(rate_hz: Hertz) -> Hertz { plan.SixPlaces.units(rate_hz.units * 9 / 10) }
