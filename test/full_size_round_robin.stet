// Scans the most pins that a chip can have, in a round robin that has 1% to spare and needs 100
// reference readings in each frame. Every sample has to be on time and true. Then the caller falls
// far behind, and every sample still has to be good.

import random

import ../chip { Adc, Chip }
import ../plan { Channel }
import ../scanner { Flags, Scanner }
import ../simulated { Sensor, SimulatedAdc, steady }
import ./slow_caller { fall_behind }

fn main() {
  // A 40 ms frame holds 356 slots of 111 us.
  chip = Chip { pins: 256, conversion_ns: 94_000 }
  channels =
    List.filled_by(chip.pins, pin => Channel { pin: u8(pin), rate_hz: 25, source_ohms: 1_000 })
  var running = Scanner(plan.build(chip, channels, 19.5)), rng = random.new(1)
  if running.scan.rows[chip.pins].conversions != 100 { panic("it isn't the round robin") }

  sensors = channels.map(_ => Sensor { source_ohms: 1_000, signal: steady(4_000.0, _) })
  var adc = SimulatedAdc(chip, sensors)
  for _ in 0..200_000 {
    sample = with Adc = edit adc { running.next() }
    if sample.flags != Flags {} or sample.microvolts != 4_000 {
      panic("a sample is flagged or wrong")
    }
  }

  _ = fall_behind(edit running, edit adc, edit rng, 5_000)
  Console.print("a round robin of {channels.size} channels")
}
