// Scans an oven's sensors for ten simulated seconds, on a chip that drifts as it warms up.

import ../chip { Adc, Chip, Ohms }
import ../plan { Averaging, Channel, Hertz, MainsHertz, ScanTable }
import ../scanner { Sample, Scanner }
import ../simulated { Flaws, Sensor, SimulatedAdc, sine, steady }

const run_ns = 10_000_000_000

// The probe's wires add `hum_uv` of 50 Hz to its signal.
data Probe {
  name: Text,
  rate_hz: Hertz,
  ohms: Ohms,
  signal: fn(F64) -> F64,
  hum_uv: F64 = 0.0,
  averaging: Averaging = 1,
  mains_hz: MainsHertz? = none,
}

fn voltage_at_pin(probe: Probe, seconds: F64) -> F64 {
  probe.signal(seconds) + sine(probe.hum_uv, 50.0, seconds)
}

fn heating(seconds: F64) -> F64 { 1_000.0 + 4_000.0 * seconds }

fn door_opening(seconds: F64) -> F64 {
  if seconds < 6.0 { 2_000.0 } else { 1_800_000.0 }
}

fn probes() -> List<Probe> {
  [
    Probe { name: "fan current", rate_hz: 1_000, ohms: 100, signal: sine(400_000.0, 50.0, _) },
    Probe { name: "load cell", rate_hz: 60, ohms: 350, signal: steady(-7_250.0, _) },
    Probe {
      name: "thermocouple",
      rate_hz: 10,
      ohms: 2_000,
      signal: heating,
      hum_uv: 500.0,
      averaging: 32,
      mains_hz: 50,
    },
    Probe { name: "door light", rate_hz: 7, ohms: 47_000, signal: door_opening },
    Probe { name: "humidity", rate_hz: 0.5, ohms: 1_000_000, signal: steady(1_250_000.0, _) },
  ]
}

fn print_line(name: Str, cells: [Text]) {
  Console.print(name.pad_end(13) + cells.map(cell => cell.pad_start(13)).join(""))
}

fn print_table(scan: ScanTable, probes: [Probe]) {
  print_line("Scan table", ["start us", "every us", "settling us", "jitter us"])
  for at, row in scan.rows {
    times = [row.slot.start, row.slot.stride, row.settling, row.rate.jitter(row.slot.stride)]
    cells = times.map(ticks => (F64(scan.chip.nanoseconds(ticks)) / 1_000.0).to_fixed(1))
    if probes.get(at) is some(probe) {
      print_line(probe.name, cells)
    } else {
      print_line("references", cells[..3])
    }
  }
}

fn print_results(samples: [Sample], probes: [Probe]) {
  print_line("Results", ["samples", "not good", "last uV", "last gain", "worst err uV"])
  for channel, probe in probes {
    own = samples.filter(sample => sample.channel == channel)
    good = own.filter(sample => sample.is_good())
    last = good.last() else panic("every probe has a good sample")

    var worst_uv = 0.0
    for sample in good {
      true_uv = probe.signal(F64(sample.time_ns) * 1e-9)
      worst_uv = max(worst_uv, (F64(sample.microvolts) - true_uv).abs())
    }

    print_line(probe.name, [
      "{own.size}",
      "{own.size - good.size}",
      "{last.microvolts}",
      last.gain.name,
      worst_uv.to_fixed(0),
    ])
  }
}

fn main() {
  chip = Chip {}
  oven = probes()
  var channels = List.filled_by(oven.size, pin => Channel {
    pin: u8(pin),
    rate_hz: oven[pin].rate_hz,
    source_ohms: oven[pin].ohms,
    averaging: oven[pin].averaging,
    mains_hz: oven[pin].mains_hz,
  })

  scan = plan.build(chip, channels)
  print_table(scan, oven)

  // Left alone, these would put the humidity reading out by more than 12,000 uV.
  flaws = Flaws {
    offset_uv: 250.0,
    offset_uv_per_second: 1.0,
    gain_errors: [0.01; 8],
    gain_error_per_second: 0.000_02,
    noise_codes: 0.3,
  }

  sensors = oven.map(probe => Sensor { source_ohms: probe.ohms, signal: voltage_at_pin(probe, _) })
  var running = Scanner(scan), samples = List<Sample>()
  with Adc = SimulatedAdc(chip, sensors, flaws) {
    // The scan begins once every gain has been calibrated.
    var sample = running.next()
    end_ns = sample.time_ns + run_ns
    while sample.time_ns < end_ns {
      samples.push(sample)
      sample = running.next()
    }
  }

  Console.print("")
  print_results(samples, oven)

  channels[0].rate_hz = 5_000
  _ = plan.build(chip, channels) catch refusal {
    Console.print("\nWith the fan current at 5 kHz, {refusal}.")
  }
}
