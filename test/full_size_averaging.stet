// Scans the most pins that a chip can have, each averaging the most conversions, and half of them
// naming the mains. Every sample has to be whole, on time and free of hum. Then the caller falls
// far behind, and every sample still has to be good.

import random

import ../chip { Adc, Chip }
import ../plan { Channel, SixPlaces }
import ../scanner { Flags, Scanner }
import ../simulated { Sensor, SimulatedAdc, sine }
import ./slow_caller { fall_behind }

fn level_uv(pin: Int) -> Int { 50 * pin - 6_000 }

fn humming(pin: Int, mains_hz: F64, seconds: F64) -> F64 {
  F64(level_uv(pin)) + [1.0, 2.0, 3.0].sum(harmonic => sine(500.0, harmonic * mains_hz, seconds))
}

fn main() {
  chip = Chip { pins: 256 }
  var rng = random.new(1), channels = List<Channel>(), sensors = List<Sensor>()
  for pin in 0..chip.pins {
    var channel = Channel { pin: u8(pin), rate_hz: 0.5, source_ohms: 100, averaging: 256 }
    if pin % 2 == 0 {
      channel.mains_hz = if pin % 4 == 0 { 50 } else { 60 }
    } else {
      channel.rate_hz = SixPlaces.units(rng.between(250_000, 500_000))
    }

    channels.push(channel)
    sensors.push(Sensor { source_ohms: 100, signal: humming(pin, F64(channel.mains_hz else 0), _) })
  }

  var running = Scanner(plan.build(chip, channels)), adc = SimulatedAdc(chip, sensors)
  var counts = List.filled(channels.size, 0)
  for _ in 0..2_000 {
    sample = with Adc = edit adc { running.next() }
    if sample.flags != Flags {} or sample.conversions != 256 { panic("a sample isn't whole") }
    if sample.number != counts[sample.channel] { panic("a sample is missing") }
    counts[sample.channel] += 1

    // Sample 0 is all at gain 1, where half a code is 31.25 uV.
    if (sample.gain == :x1) != (sample.number == 0) { panic("a sample has the wrong gain") }
    error_uv = (sample.microvolts - level_uv(sample.channel)).abs()
    if error_uv > if sample.number == 0 { 31 } else { 1 } { panic("a sample is wrong") }
  }

  if counts.any(count => count < 4) { panic("a channel was left out") }

  _ = fall_behind(edit running, edit adc, edit rng, 2_000)
  Console.print("{counts.sum()} whole samples from {channels.size} channels")
}
