// One input's charge doesn't show in the next one's conversion.

import ../chip { Chip }
import ../scanner { Rig, Wire }
import ../simulated { Flaws, steady }

test "a sensor at the clamp doesn't show in a weak one that follows it at once" {
  var rig = Rig([
    Wire { rate_hz: 500, ohms: 2_000_000, signal: steady(each(9e6, -9e6), _) },
    Wire { rate_hz: 500, ohms: 1_000_000, signal: steady(100.0, _) },
  ])

  // The table has to put them back to back, or this would show nothing.
  rows = rig.scanner.scan.rows
  expect rows[1].slot.start == rows[0].slot.start + rows[0].slot.length
  for sample in rig.samples(100) {
    if sample.channel == 0 {
      expect sample.flags.is_clipped
    } else {
      expect rig.error_codes(sample) <= 1.0
    }
  }
}

test "a slow reference gets its own settling time" {
  chip = Chip { reference_ohms: 1_000_000 }
  wires =
    [1_500_000.0, -8_000.0].map(level => Wire { rate_hz: 50, ohms: 0, signal: steady(level, _) })
  var rig = Rig(wires, Flaws {}, chip)
  for sample in rig.samples(300) { expect sample.is_good() and rig.error_codes(sample) <= 1.0 }
}
