// Times the planner, and the driver on a chip that takes no time of its own.

import ../chip { Adc, Chip, Conversion, Gain, Input, Ticks }
import ../plan { Channel, SixPlaces }
import ../scanner { Scanner }

const sample_count = 20_000_000

type InstantAdc { now: Ticks = 0, input: Input = :zero }

InstantAdc is Adc {
  fn select(edit self, input: Input, _gain: Gain) -> Ticks {
    @input = input
    @now
  }

  fn convert(edit self, not_before: Ticks) -> Conversion {
    @now = not_before
    code = match @input {
      :zero => 0
      :reference => 24_576
      :pin(_) => @now % 4_096
    }

    Conversion { code: i32(code), taken_at: @now }
  }
}

// The rates have nothing in common, which is the slowest case for the planner.
fn time_scan(count: chip.PinCount) {
  channels = List.filled_by(count, pin => Channel {
    pin: u8(pin),
    rate_hz: SixPlaces.units(1_000_000_000 / (pin + 1) + 1_000),
    source_ohms: 10_000,
  })

  began = Clock.monotonic()
  var running = Scanner(plan.build(Chip { pins: count }, channels)), total = 0
  planned = Clock.monotonic()
  with Adc = InstantAdc {} {
    for _ in 0..sample_count {
      sample = running.next()
      total += sample.microvolts + sample.time_ns % 2 + Int(sample.is_good())
    }
  }

  each_ns = F64((Clock.monotonic() - planned).micros()) * 1_000.0 / F64(sample_count)
  Console.print(
    "{count} channels: planned in {planned - began}, {each_ns.to_fixed(1)} ns a sample (sum {total})"
  )
}

fn main() {
  time_scan(12)
  time_scan(256)
}
