# scanner
A driver that shares one analog converter among many sensors. Give it each channel's sampling rate and source resistance, and it builds a repeating scan table with one row for each. As it runs the table, it waits for the previous channel's charge to fade, changes gain as signals grow or shrink, and slips in reference readings to correct offset and scale. Out come timestamped integer microvolts with quality flags.

## Using it
Add the package with `stet add PATH/TO/THIS/FOLDER lab/scanner`. This program scans two sensors on the simulated chip:

```stet
import lab/scanner { Scanner }
import lab/scanner/chip { Adc, Chip }
import lab/scanner/plan { Channel }
import lab/scanner/simulated { Flaws, Sensor, SimulatedAdc, sine, steady }

fn main() {
  datasheet = Chip {}  // A typical 16-bit part. Put your own figures here.
  channels = [
    Channel { pin: 0, rate_hz: 100, source_ohms: 350 },
    Channel { pin: 1, rate_hz: 12.5, source_ohms: 1_000_000 },
  ]

  // This fails, and says why, if the rates don't fit.
  var running = Scanner(plan.build(datasheet, channels))

  sensors = [
    Sensor { source_ohms: 350, signal: sine(20_000.0, 2.0, _) },
    Sensor { source_ohms: 1_000_000, signal: steady(1_250_000.0, _) },
  ]

  with Adc = SimulatedAdc(datasheet, sensors, Flaws { offset_uv: 500.0 }) {
    for _ in 0..30 {
      sample = running.next()
      if sample.is_good() {
        Console.print("{sample.time_ns} ns: channel {sample.channel} is {sample.microvolts} uV")
      }
    }
  }
}
```

For real hardware, provide the two operations of `Adc` in chip.stet, `select` and `convert`. If one fails, `next` fails with a `BusError`, and calling it again carries on.

demo/ scans an oven's sensors on a chip that drifts, and prints its table: `stet build demo/main.stet -o tmp/demo && tmp/demo`.

| Flag | What it means | Still good? |
|-|-|-|
| `is_clipped` | The signal reached the end of its gain's range, or came within about a tenth of the pin's clamp. | No |
| `is_uncalibrated` | The references at this gain read wrong, or haven't been read lately. | No |
| `is_late` | It was taken after its place in the table. Its timestamp is the true one. | Yes |
| `follows_gap` | The caller fell a whole period behind, and samples were dropped. `number` says how many. | Yes |

## What to expect
- **Rates are exact,** and samples are evenly spaced where the period is a whole number of the chip's ticks and there's room. Otherwise each is less than a period behind an even spacing, and `ScanTable.jitter_ns` says how far at most. Rates that are multiples of each other pack best.
- **The planner can miss a table that exists.** With a dozen unrelated rates within a decade of each other, expect it to fill about 70% of the converter's time. Every slot, including the references', also has to fit between two samples of the fastest channel.
- **Corrections are renewed once a second,** or at the `calibration_hz` that you give `plan.build`. Drift since the last one still shows, and so does a reference that's wrong by less than a sixteenth of full scale.
- **The driver takes about 60 ns a sample** for 12 channels on one x86-64 core, and 80 ns for 256 (bench/). Planning a dozen channels takes under a millisecond, and 256 unrelated rates can take a few seconds.

## How far it's checked
These are proved of every sample that `next` returns, whatever the chip answers:
- A code at either end of the range is never a good reading.
- The sample comes from its channel's pin, and has the gain that the chip was last set to before that conversion. Its microvolts are the nearest whole number to the code on the scale that's held for that gain, and its timestamp is the conversion's.
- The conversion came at least `Chip.settling_ns` after the selection, for that source and a gain at least as high.

Each table is checked as it's built: every channel's slot comes round often enough for its rate, it's long enough to settle and convert, and it's apart from every other slot. It's proved that no table skips that check, and that slots which pass it never overlap, however long the scan runs. So a set of rates that can't fit never gets a table.

The rest is only tested, mostly against the simulated chip, which models the physics without the driver's formulas:
- that the settling time leaves at most half a code, and that the references give the right scale
- that a signal at the pin's clamp is flagged, and that the other three flags are right
- the choice of gain, the pacing of samples and recovery from stalls and bus errors
- that the planner accepts sets that do fit, and that nothing panics

It hasn't been run on real hardware.
