// Scans the most pins that a chip can have, at odd rates over three decades, for ten simulated
// seconds. Every sample has to be on time, good and true. Then the caller falls far behind, and
// every sample still has to be good.

import random

import ../chip { Adc, Chip }
import ../plan { Channel, SixPlaces }
import ../scanner { Flags, Scanner }
import ../simulated { Flaws, Sensor, SimulatedAdc, steady }
import ./slow_caller { fall_behind }

const seconds = 10

fn main() {
  chip = Chip { pins: 256 }
  var rng = random.new(1), channels = List<Channel>(), sensors = List<Sensor>()
  for pin in 0..chip.pins {
    millihertz = (500.0 * F64(1_000).pow(rng.float())).to_int_clamped(500, 500_000)
    source_ohms = rng.between(0, 20_000)
    channels.push(Channel {
      pin: u8(pin),
      rate_hz: SixPlaces.units(millihertz * 1_000),
      source_ohms,
    })

    sensors.push(Sensor {
      source_ohms,
      signal: steady(F64(rng.between(-1_900_000, 1_900_000) >> (pin % 10)), _),
    })
  }

  var running = Scanner(plan.build(chip, channels)), counts = List.filled(channels.size, 0)
  var adc = SimulatedAdc(chip, sensors, Flaws { offset_uv: 200.0, gain_errors: [0.01; 8] })
  with Adc = edit adc {
    loop {
      sample = running.next()
      if sample.time_ns > seconds * 1_000_000_000 { break }
      error_uv = (F64(sample.microvolts) - sensors[sample.channel].signal(0.0)).abs()
      if sample.flags != Flags {} or error_uv > 0.5 + 2.9 * 62.5 / F64(sample.gain.factor) {
        panic("a sample is flagged or wrong")
      }

      counts[sample.channel] += 1
    }
  }

  // A channel can be short by the first calibration's 3 ms, a period of offset and one of jitter.
  for at, channel in channels {
    wanted = F64(channel.rate_hz.units) * 1e-6 * F64(seconds)
    if not (wanted * 0.9997 - 2.0 <= F64(counts[at]) <= wanted + 1.0) { panic("a rate is wrong") }
  }

  slowest = fall_behind(edit running, edit adc, edit rng, 20_000)
  if chip.nanoseconds(slowest) >= 10_000_000 { panic("catching up took too long") }

  Console.print("{counts.sum()} samples from {channels.size} channels")
}
