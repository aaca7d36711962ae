# scanner
Many instruments measure a dozen voltages through one analog converter behind a selector switch. This package is a driver for such a converter. You give it each channel's sampling rate and source resistance, and it gives you timestamped integer microvolts with quality flags.

It builds a repeating scan table, and refuses rates that don't fit. As it runs the table, it waits for the previous channel's charge to fade, changes gain as signals grow or shrink, and reads the chip's references to correct offset and scale. It can also average a slow channel, cancel mains hum, and retake a conversion that clipped. It comes with a simulated chip, and hasn't been run on real hardware.

## Running a scan
Make a program, and add this package to it:

```sh
stet new sensors tool empty
cd sensors
stet add PATH/TO/THIS/FOLDER lab/scanner
```

Put this in src/main.stet. It scans two sensors on the simulated chip.

```stet
import lab/scanner { Scanner }
import lab/scanner/chip { Adc, Chip }
import lab/scanner/plan { Channel }
import lab/scanner/simulated { Flaws, Sensor, SimulatedAdc, sine, steady }

fn main() {
  datasheet = Chip {}  // A typical 16-bit part. Put your own figures here.
  channels = [
    Channel { pin: 0, rate_hz: 100, source_ohms: 350 },
    Channel { pin: 1, rate_hz: 12.5, source_ohms: 1_000_000 },
  ]

  // This fails, and says why, if the rates don't fit.
  var running = Scanner(plan.build(datasheet, channels))

  sensors = [
    Sensor { source_ohms: 350, signal: sine(20_000.0, 2.0, _) },
    Sensor { source_ohms: 1_000_000, signal: steady(1_250_000.0, _) },
  ]

  with Adc = SimulatedAdc(datasheet, sensors, Flaws { offset_uv: 500.0 }) {
    for _ in 0..30 {
      sample = running.next()
      if sample.is_good() {
        Console.print("{sample.time_ns} ns: channel {sample.channel} is {sample.microvolts} uV")
      }
    }
  }
}
```

`stet run` prints 30 lines, which begin:

```text
2654291 ns: channel 0 is 688 uV
3235555 ns: channel 1 is 1250000 uV
12654291 ns: channel 0 is 3188 uV
22654291 ns: channel 0 is 5625 uV
```

The times are on the chip's clock. They don't start at 0, since the first call of `next` calibrates every gain in use before the table starts.

For real hardware, provide the two operations of `Adc` in chip.stet, `select` and `convert`. If one fails, `next` fails with a `BusError`, and calling it again carries on. Their times must never go back, so extend a 32-bit timer, which wraps within a minute at 72 MHz.

### What a sample tells you
A *conversion* is one measurement by the chip. A *sample* is what `next` returns, and a channel has one in each of its periods. It's made from one conversion, or from N if the channel averages. `is_good` says whether you can use its microvolts, and its flags say more:

| Flag | What it means | Still good? |
|-|-|-|
| `is_clipped` | The signal reached the end of its gain's range, or came within about a tenth of the pin's clamp. | No |
| `is_uncalibrated` | The references at this gain read wrong, or a chip that stalled has left their readings too old. | No |
| `is_late` | It was taken after its place in the table, because your program or the chip fell behind. Its timestamp is the true one. | Yes |
| `is_partial` | Some of its conversions were missed, so it's the mean of the rest. `conversions` says how many it has. | Yes |
| `follows_gap` | Your program fell a whole period behind, and samples were dropped. `number` says how many. | Yes |
| `is_retaken` | A conversion clipped at a higher gain, and was made again at gain 1. | Yes |

## What's proved
These rules hold whatever codes and times the chip answers with, and across bus errors. The proofs take the datasheet and the source resistances as given, and assume that your `select` and `convert` don't call `Adc` themselves. They say nothing of a call that panics or never finishes.

A *round* is the time in which the references are read at every gain. It's one period of the `calibration_hz` that you give `plan.build`, which is a second by default.

- **A clipped conversion is never good.** That covers a code at either end of the range, and microvolts that are within 1/64 of the pin's clamp or beyond it. It also covers a pin that's at its clamp, on a chip that meets the conditions under "Accuracy".
- **A conversion is scaled for the gain that it was taken at,** to the nearest microvolt. It comes from its channel's pin, and its gain is never above the channel's ceiling. The chip is never asked for a gain or a pin that it doesn't have.
- **Rates that can't fit never get a table.** In a table, each channel has its own pin and exactly its rate, and each round has room for 16 reference readings at each gain. Every slot has time to settle, convert and make any retake, and slots never overlap. A conversion's place is less than a period behind an even spacing, and the channel that has waited longest goes first.
- **Nothing is converted until it has settled.** The wait allows for the amplifier, and for the worst step to fade to half a code through a resistor and a capacitor.
- **A good conversion has a recent correction,** which was begun less than three rounds earlier. A scale is the datasheet's, or else comes from 8 readings of each reference at that gain, without their highest and lowest. So one odd reading never takes an average outside what the other seven showed.
- **A reference that's far out is never used.** No scale is more than 1/12 from the datasheet's, or uses a reading that's out by more than 1/16 of full scale. Once the calibrator is given such a reading, nothing at that gain is good until it has had 16 believable ones.
- **Times and gaps are reported truly.** A conversion has the chip's timestamp and is never early. It's flagged as late exactly when it's after its place, and a retake is always flagged if it misses its own, later place. `follows_gap` is set exactly when a channel's numbers skip, and a conversion is only dropped once a later one's turn has begun.
- **Catching up is bounded.** After the first calibration, a conversion that's already overdue waits for at most two rounds of reference readings in one call.
- **Each conversion counts once, in its own sample.** Sample k is made from just its channel's conversions kN to kN + N - 1, even if `next` fails on the way. It has their mean microvolts and time, their lowest gain and their count. It's clipped, uncalibrated, late or retaken exactly when one of them was, and partial exactly when it has fewer than N. A channel's numbers rise, and no period that has a conversion is skipped.
- **A channel that names the mains is spaced exactly evenly.** Its period is a whole number of cycles, C, and N divides none of C, 2C and 3C.
- **A retake has its own value and time, at gain 1,** and isn't good if it clipped. Only a channel that asks gets retakes, and above gain 1 it never keeps a code at either end. No conversion is retaken twice or without the flag, though an attempt that fails on the bus doesn't count. After such a failure, the next conversion is that channel's, at gain 1, and is the retake unless its turn has been dropped.

The search for a table isn't proved, so `plan.build` checks its answer on every call. It panics if the slots are unsound, and refuses the set if a channel that names the mains is uneven. The scanner also checks as it runs that the chip doesn't convert early, that conversions are averaged in order, and that some indexes and sums are in range.

## What's only tested
The proofs say when a sample has to be flagged and how it's worked out, so they would allow a driver that flagged them all. The rest is tested, mostly against the simulated chip, which models the physics without the driver's formulas.

- Samples from a healthy chip are good, and true to within 3 codes. The charge fades as the settling time assumes.
- The planner accepts the sets that are promised below, gives the right reason for a refusal, and reports the right jitter.
- The table starts as the first calibration ends, and a program and a chip that keep up get no late or dropped samples.
- The gain is chosen as described below, and a steady level with steady hum never clips while your program keeps up.
- The driver makes all the reference readings that the table allows for, makes up missed ones, and gives every one to the calibrator. A batch that would give a scale more than 1/12 out makes its gain uncalibrated.
- The scan recovers from pauses and bus errors, and a healthy chip's samples stay calibrated meanwhile. It gets back in step within the time that's given below. A call that has to wait makes up no more than two rounds either.
- Only a code at either end is retaken, and no other input comes between the two tries. The retake keeps its number and counts toward the next gain. It makes no sample late or partial, but is late if its first try was.
- Averaging lowers noise, hum cancels, and the examples of the hum that's left are right.
- A sample comes out with its last conversion, or else with its channel's next. A scan that averages uses the chip exactly as one at N times the rate would, given the same wait before its gain rises.

## Choosing rates
Conversions are evenly spaced where the period is a whole number of the chip's ticks and the planner finds room. Otherwise `ScanTable.jitter_ns` says how far behind they can be. Rates that are multiples of each other pack best.

The planner accepts any set that a plain round robin would serve with 1% to spare. That's one repeating frame, no longer than a round, with a turn for each channel and as many reference readings as it needs. If channels name the mains, the frame has to divide the time between each one's conversions, and needs nothing to spare.

It can miss other tables that exist. With a dozen unrelated rates within a decade of each other, expect it to fill about 70% of the converter's time. Every channel's slot, and one reading of a reference, also has to fit between two conversions of the fastest channel.

Planning a dozen channels takes under a millisecond, or a few if no even table is found. Planning 256 can take about a minute, as it has with 1.6 ms conversions and up to 20 channels that name the mains. Scanning takes about 70 ns a sample for 12 channels on one x86-64 core, and 85 ns for 256, if none averages.

## Gain
A channel starts at gain 1. It waits for 16 conversions at one gain, or for N if it averages more than that, and then rises as far as their peak allows. The gain comes down as soon as a code nears the end of its range. The wait covers a whole sample, so steady hum at the frequency that the channel names doesn't make it clip, if the signal is well within gain 1's range.

A wave that's slower than the wait can still clip, since the gain may rise during its quiet part. The wait is 16 ms for a plain 1 kHz channel, and one period for a channel that averages 16 or more. If you expect such a wave, ask for retakes, or set `max_gain` so that its peak is within 7/8 of the full scale at that gain. On the default chip, that's 14 mV at gain 128 and 28 mV at 64.

A gain that can't be calibrated is avoided if a lower one can be, so a large offset only costs resolution. The default chip loses gain 128 at an offset of 1 mV.

## Retakes
A quiet channel rises to gain 128, so a sudden pulse clips. With `wants_retakes`, a code at either end of the range is thrown away if the gain is above 1, and the pin is converted again at gain 1:

```stet
Channel { pin: 3, rate_hz: 1_000, source_ohms: 100, wants_retakes: true }
```

The retake comes one conversion later, plus the source's settling time at gain 1. On the default chip, that's 7 us for a 100 ohm source and 0.38 ms for 1 megohm. It can be clipped or uncalibrated itself, so ask `is_good` as usual.

Ask for retakes if a signal is usually small, and its rare jumps matter and last that long. Do without them in these cases:
- You need to see shorter spikes. One that's gone by the retake leaves a good reading of the quiet level, and only `is_retaken` shows that it happened. A lower `max_gain` reads the spike itself.
- The converter is short of time. Every turn of the channel has room for a retake, used or not, so a set that fitted may be refused. A 100 ohm source's slot grows from 20 to 27 us, and a 1 megohm source's from 0.54 to 0.92 ms.
- The signal goes beyond gain 1's range or reaches the pin's clamp, which a retake can't read either.

## Averaging and mains hum
This channel gives 10 samples a second. Each is the mean of 32 conversions, and has no hum at 50, 100 or 150 Hz:

```stet
Channel { pin: 2, rate_hz: 10, source_ohms: 100, averaging: 32, mains_hz: 50 }
```

`averaging` is N, from 1 to 256, and the channel takes N times as much of the converter's time. Noise falls with the square root of N, so 16 leaves a quarter. Noise in a correction only averages out if you raise `calibration_hz` too. Samples come out as they're finished, so times rise within a channel, but needn't between channels.

To cancel hum, set `mains_hz` to 50 or 60. `plan.build` then fails with `:hum`, which has the channel and the reason, unless all of these hold:

| What has to hold | At 10 Hz, with 50 Hz mains and a 72 MHz clock | Reason |
|-|-|-|
| The period is a whole number of mains cycles, C. | C is 5. A rate of 12 or 100 Hz wouldn't do. | `part_cycle` |
| N divides neither 2C nor 3C. | That rules out 1, 2, 3, 5, 10 and 15. | `adds_up` |
| N divides the number of ticks in the period. | There are 7,200,000, so 4, 8, 16 and 32 do, but 7 doesn't. | `part_tick` |
| A table is found that spaces the conversions evenly. | Other channels become uneven to make room. Give those that name the mains the same rate and N, or multiples. | `no_even_table` |

For `no_even_table`, the refusal names the first channel that was uneven in the most even table that was found. Other channels may be in the way too, so changing that one may not be enough.

A good N is the first power of two above 6C, which is 32 here, or 64 with 60 Hz mains. If that's more than 256, as it is at 1 Hz, take 256. A smaller N cancels just as exactly, but can let in more when the mains is off its frequency.

### The hum that's left
In a sample that isn't late, partial, clipped or retaken, steady hum at the named frequency and at twice and three times it leaves only the conversions' rounding. A higher harmonic cancels too, unless N divides its number times C, and then it shows in full.

- **If the mains is off** by a small fraction e, harmonic h keeps about πhCe / (N |sin(πhC/N)|) of its amplitude. With N above 6C, that's from e to 1.6e. The table is for 10 Hz samples, with 50 Hz mains that's 0.1% off, at 50.05 Hz. So 500 uV of hum leaves about 0.5 uV.

  | N | 50 Hz | 100 Hz | 150 Hz |
  |-|-|-|-|
  | 16 | 0.12% | 0.21% | 1.5% |
  | 32 | 0.10% | 0.12% | 0.15% |

  An error in the chip's clock counts in the same way.
- **If a conversion is late** by d seconds, hum of amplitude A at f Hz leaves up to 2A |sin(πfd)| / N, which is never more than 2A / N. For 500 uV at 50 Hz and an N of 16, that's 1 uV if it's 100 us late, and 51 uV at 6 ms. Each late conversion can add as much again.
- **If a conversion is retaken,** it leaves as much as one that's late by the retake's delay, and a sample has at most one retake. For 1 V at 50 Hz and an N of 32, that's up to 70 uV from a 100 ohm source and 3,750 uV from 1 megohm, besides the rounding at gain 1.
- **If conversions are missed,** each can leave A divided by the number that the sample still has. So a partial sample with few conversions can show the hum in full.

## Catching up after a pause
A program that falls behind loses samples. Missed reference readings are made up before the next conversion that isn't a retake, which can make that later still. However long the pause was, that's at most two rounds of readings, or about 5 ms on the default chip, and the rest are dropped.

A scan only has its table's idle time to catch up in, so one whose table is full may stay late for good. This is the idle share of a table, `scan`:

```stet
idle = 1.0 - scan.rows.sum(row => F64(row.slot.length) * F64(row.rate.samples) / F64(row.rate.ticks))
```

Getting back in step takes about the pause divided by the idle share. After a 1 ms pause, that's 100 ms if 1% is idle, and a minute if 0.0016% is. Missed conversions are dropped, so count a long pause as no more than those two rounds plus one slot of each row. A slot is `row.slot.length` ticks of the chip's clock.

For a time that you can rely on, add two slots of each row to the pause before you divide, since idle time comes in pieces. If a channel averages, its last late sample can come out up to a period after that.

## Accuracy
Corrections are renewed in every round, and sooner in a few tight tables that only use gain 1. Drift since the last one still shows. So does a reference that's wrong by less than 1/16 of full scale, or by more if an error in the gain hides it.

One small glitch among a reference's 8 readings doesn't show, but two in the same direction can. A sixth of the smaller one goes into the average, which can move it by 1% of full scale, and samples are still reported as good.

The top tenth below the pin's clamp is flagged as clipped, since a low gain and a high reference together can make a clamped pin read there. That costs nothing if the full scale is under nine tenths of the clamp, as the default chip's is. The proof that a clamped pin is never good needs a chip whose gain is at most 1/12 low, or else whose reference is at most 1/12 high. Its clamp has to be at most 1/64 low, its short really at zero, and its codes linear to half a code. The proof leaves out noise, leftover charge and drift since the correction.

## Updating an older program
Every field that averaging and retakes added has a default. But a pattern that lists all the fields of a `Channel`, `Row`, `Sample` or `Flags` needs a `..`, and a `match` on `Refusal` with no `else` needs an arm for `:hum`.

## Finding your way around
Programs import scanner.stet, plan.stet, chip.stet and simulated.stet. The search for a table is in packing.stet, and the references' timing is in rounds.stet. NOTES.md has the rules that must always hold, and the finer ones that this page leaves out.

Each module's tests are beside it, and those of whole scans are in tests/, by subject. The scripts in test/ scan 256 channels, and bench/ times the driver. demo/ scans an oven's sensors on a chip that drifts, and prints its table: `stet build demo/main.stet -o tmp/demo && tmp/demo`.
