// Scans the most pins that a chip can have, all asking for retakes, with pulses on every one. Half
// of them average the most conversions. Every sample has to be on time, whole and good. Then the
// caller falls far behind and the bus fails, and every sample still has to be good.

import random

import ../chip { Adc, Chip }
import ../plan { Channel, SixPlaces }
import ../scanner { Flags, Scanner }
import ../simulated { Sensor, SimulatedAdc }
import ./slow_caller { fall_behind }

// 4,000 uV, and 1 V for the last 20 ms of each period.
fn pulses(period: F64, seconds: F64) -> F64 {
  if period * (seconds / period).ceil() - seconds > 0.02 { 4_000.0 } else { 1_000_000.0 }
}

fn main() {
  chip = Chip { pins: 256 }
  var rng = random.new(1)
  channels = List.filled_by(chip.pins, pin => {
    averaging = if pin % 2 == 0 { 1 } else { 256 }
    rate_hz = SixPlaces.units(rng.between(80_000_000, 120_000_000) / averaging)
    Channel { pin: u8(pin), rate_hz, source_ohms: 100, averaging, wants_retakes: true }
  })

  var running = Scanner(plan.build(chip, channels)), retaken = List.filled(channels.size, 0)

  // A gain takes two waits to rise after a pulse, which is up to 6.4 s if the channel averages.
  sensors = channels.map(channel => Sensor {
    source_ohms: 100,
    signal: pulses(if channel.averaging == 1 { 1.0 } else { 7.0 }, _),
  })

  var adc = SimulatedAdc(chip, sensors)
  loop {
    sample = with Adc = edit adc { running.next() }
    if sample.time_ns > 24_500_000_000 { break }
    if sample.flags != Flags { is_retaken: sample.flags.is_retaken } {
      panic("a sample is flagged")
    }

    if sample.conversions == 1
        and F64(sample.microvolts) != pulses(1.0, F64(sample.time_ns) * 1e-9) {
      panic("a sample is wrong")
    }

    retaken[sample.channel] += Int(sample.flags.is_retaken)
  }

  // A channel that averages sees three pulses, and one that doesn't sees 24.
  for at, count in retaken {
    if count < if at % 2 == 0 { 24 } else { 3 } { panic("a pulse wasn't retaken") }
  }

  _ = fall_behind(
    edit running,
    edit adc,
    edit rng,
    20_000,
    shortest_pause_ns: 1e3,
    has_bus_errors: true,
  )

  Console.print("{retaken.sum()} retaken samples from {channels.size} channels")
}
