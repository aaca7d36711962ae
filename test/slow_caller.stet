// The slow caller that each script ends with. This has no main, so it isn't a script itself.

import random

import ../chip { Adc, BusError, Ticks }
import ../scanner { Scanner }
import ../simulated { SimulatedAdc }

const hour_ns = 3.6e12

// Pauses for up to an hour before each call, and panics unless every sample is good. Returns how
// long the slowest call took.
pub fn fall_behind(
  edit running: Scanner,
  edit adc: SimulatedAdc,
  edit rng: random.Rng,
  calls: Size,
  shortest_pause_ns: F64 = 1e6,
  has_bus_errors: Bool = false,
) -> Ticks {
  var slowest = 0
  for _ in 0..calls {
    pause_ns = shortest_pause_ns * (hour_ns / shortest_pause_ns).pow(rng.float())
    adc.wait(pause_ns.to_int_clamped(0, 1 << 48))
    if has_bus_errors and rng.chance(0.3) { adc.fail_after(rng.below(4)) }

    called_at = adc.now
    sample = with Adc = edit adc { running.next() } catch BusError {} {
      if not has_bus_errors { panic("a call failed on a sound bus") }
      continue
    }

    if not sample.is_good() { panic("a slow caller's sample isn't good") }
    slowest = max(slowest, adc.now - called_at)
  }

  slowest
}
