# scanner
A driver that shares one analog converter among many sensors. Give it each channel's sampling rate and source resistance, and it builds a repeating scan table with one row for each. As it runs the table, it waits for the previous channel's charge to fade, changes gain as signals grow or shrink, and slips in reference readings to correct offset and scale. It can average a slow channel, cancel mains hum, and retake a conversion that clipped. Out come timestamped integer microvolts with quality flags.

## Using it
Add the package with `stet add PATH/TO/THIS/FOLDER lab/scanner`. This program scans two sensors on the simulated chip:

```stet
import lab/scanner { Scanner }
import lab/scanner/chip { Adc, Chip }
import lab/scanner/plan { Channel }
import lab/scanner/simulated { Flaws, Sensor, SimulatedAdc, sine, steady }

fn main() {
  datasheet = Chip {}  // A typical 16-bit part. Put your own figures here.
  channels = [
    Channel { pin: 0, rate_hz: 100, source_ohms: 350 },
    Channel { pin: 1, rate_hz: 12.5, source_ohms: 1_000_000 },
  ]

  // This fails, and says why, if the rates don't fit.
  var running = Scanner(plan.build(datasheet, channels))

  sensors = [
    Sensor { source_ohms: 350, signal: sine(20_000.0, 2.0, _) },
    Sensor { source_ohms: 1_000_000, signal: steady(1_250_000.0, _) },
  ]

  with Adc = SimulatedAdc(datasheet, sensors, Flaws { offset_uv: 500.0 }) {
    for _ in 0..30 {
      sample = running.next()
      if sample.is_good() {
        Console.print("{sample.time_ns} ns: channel {sample.channel} is {sample.microvolts} uV")
      }
    }
  }
}
```

The first call of `next` calibrates every gain in use before the table starts. Timestamps are on the chip's clock, so the first isn't 0.

For real hardware, provide the two operations of `Adc` in chip.stet, `select` and `convert`. If one fails, `next` fails with a `BusError`, and calling it again carries on. Their times must never go back, so extend a 32-bit timer, which wraps within a minute at 72 MHz.

demo/ scans an oven's sensors on a chip that drifts, and prints its table: `stet build demo/main.stet -o tmp/demo && tmp/demo`.

| Flag | What it means | Still good? |
|-|-|-|
| `is_clipped` | The signal reached the end of its gain's range, or came within about a tenth of the pin's clamp. | No |
| `is_uncalibrated` | The references at this gain read wrong, or a chip that stalled has left their readings three rounds old. | No |
| `is_late` | It was taken after its place in the table, because your program or the chip fell behind. Its timestamp is the true one. | Yes |
| `is_partial` | Some of its conversions were missed, so it's the mean of the rest. `conversions` says how many it has. | Yes |
| `follows_gap` | The caller fell a whole period behind, and samples were dropped. `number` says how many. | Yes |
| `is_retaken` | It clipped at a higher gain and was converted again at gain 1, or one of its conversions was. | Yes |

## Gain
A channel starts at gain 1. It waits for 16 conversions at one gain, or for N if it averages more than that, and then rises as far as their peak allows. The gain comes down as soon as a code nears the end of its range. The wait covers a whole sample, so a steady level with steady hum at the frequency that the channel names doesn't clip while your program keeps up, if the two are well within gain 1's range.

**A wave that's slower than the wait can still clip,** since the gain may rise during its quiet part. The wait is 16 ms for a plain 1 kHz channel, and one period for a channel that averages 16 or more. If you expect such a wave, set `max_gain` so that its peak is within 7/8 of the full scale at that gain, which is 14 mV at gain 128 on the default chip, and 28 mV at 64. Or ask for retakes.

## Retakes
A quiet channel rises to gain 128, so a sudden pulse clips. With `wants_retakes`, a code at either end of the range, at a gain above 1, is thrown away. The pin is then converted again at gain 1, before any other input:

```stet
Channel { pin: 3, rate_hz: 1_000, source_ohms: 100, wants_retakes: true }
```

The retake keeps the first try's number, and has its own microvolts, gain and time. It's 7 us later here. It can be clipped or uncalibrated itself, so ask `is_good` as usual. If the bus fails during one, the next call makes it, unless the channel's next turn has begun.

**Ask for retakes** if a signal is usually small, and its rare jumps matter and last until the retake. That's one conversion later, plus the source's settling time at gain 1.

**Do without them** in these cases:
- **You need to see spikes that are shorter than that.** One that's gone by the retake leaves a good reading of the quiet level, and only `is_retaken` shows that it happened. A lower `max_gain` reads the spike itself.
- **The converter is short of time.** Every turn of the channel has room for a retake, used or not, so that it never makes another sample late. On the default chip, that takes a 100 ohm source's slot from 20 to 27 us, and a 1 megohm source's from 0.54 to 0.92 ms. A set that fitted may then be refused.
- **The signal goes beyond gain 1's range, or reaches the pin's clamp.** A retake can't read that either.

A retake alone never makes a sample late. But it misses its evenly spaced place, so hum needn't cancel in a sample that has `is_retaken`. "The hum that's left" says how much gets in.

## Averaging, and mains hum
This channel gives 10 samples a second. Each is the mean of 32 conversions, and has no hum at 50, 100 or 150 Hz:

```stet
Channel { pin: 2, rate_hz: 10, source_ohms: 100, averaging: 32, mains_hz: 50 }
```

A sample has the mean of its conversions' microvolts and of their times, and the lowest of their gains. It's clipped, uncalibrated, late or retaken if any of them was. Samples come out as they're finished, so times rise within a channel, but needn't between channels.

### Choosing N
`averaging` is N, from 1 to 256. The conversions' noise falls with its square root, so 16 leaves a quarter. Noise in a correction is shared by all the conversions that use it, so that only averages out if you raise `calibration_hz` too. The channel takes N times as much of the converter's time.

To cancel hum, set `mains_hz` to 50 or 60. `plan.build` then fails with `:hum`, which has the channel and the reason, unless all of these hold:

| What has to hold | At 10 Hz, with 50 Hz mains and a 72 MHz clock | Reason |
|-|-|-|
| The period is a whole number of mains cycles, C. | C is 5. A rate of 12 or 100 Hz wouldn't do. | `part_cycle` |
| N divides neither 2C nor 3C. | That rules out 1, 2, 3, 5, 10 and 15. | `adds_up` |
| N divides the number of ticks in the period. | There are 7,200,000, so 4, 8, 16 and 32 do, but 7 doesn't. | `part_tick` |
| A table is found that spaces the conversions evenly. | Other channels become uneven to make room. Give those that name the mains the same rate and N, or multiples. | `no_even_table` |

For `no_even_table`, the channel is the first that was left uneven in the table that had the most even. The search can miss a table, and other channels may be in the way too, so changing that one may not be enough.

A good choice is the first power of two above 6C, which is 32 here, or 64 with 60 Hz mains. If that's more than 256, as it is at 1 Hz, take 256. A smaller N cancels just as exactly, but can let in more when the mains is off its frequency.

### The hum that's left
In a sample that's not late, partial, clipped or retaken, steady hum at the named frequency and at twice and three times it leaves only the conversions' rounding. Higher harmonics cancel too, apart from those for which N divides the harmonic's number times C. They show in full.

- **If the mains is off** by a small fraction e, harmonic h keeps about πhCe / (N |sin(πhC/N)|) of its amplitude. With N above 6C, that's from e to 1.6e. The table is for 10 Hz samples, with 50 Hz mains that's 0.1% off, at 50.05 Hz. So 500 uV of hum leaves about 0.5 uV.

  | N | 50 Hz | 100 Hz | 150 Hz |
  |-|-|-|-|
  | 16 | 0.12% | 0.21% | 1.5% |
  | 32 | 0.10% | 0.12% | 0.15% |

  An error in the chip's clock counts in the same way.
- **If a conversion is late** by d seconds, hum of amplitude A at f Hz leaves up to 2A |sin(πfd)| / N, which is never more than 2A / N. For 500 uV at 50 Hz and an N of 16, that's 1 uV if it's 100 us late, and 51 uV at 6 ms. Each late conversion can add as much again.
- **If a conversion is retaken,** it leaves as much as one that's late by the retake's delay, and a sample has at most one retake. On the default chip, d is 7 us for a 100 ohm source and 0.38 ms for 1 megohm. For 1 V at 50 Hz and an N of 32, that's up to 70 uV and 3,750 uV, besides the rounding at gain 1.
- **If conversions are missed,** each can leave A divided by the number that the sample still has. So a partial sample with few conversions can show the hum in full.

## Catching up after a pause
A scan can only count on its table's idle time to catch up, so **one whose table is full may stay late for good.** Its samples are still good, and have their true times. Leave some idle time if you need them to be on time again. This is the idle share of a table, `scan`:

```stet
idle = 1.0 - scan.rows.sum(row => F64(row.slot.length) * F64(row.rate.samples) / F64(row.rate.ticks))
```

Getting back in step takes about **the pause divided by the idle share.** After a 1 ms pause, that's 100 ms if 1% is idle, a minute if 0.0016% is, and for ever if none is.
- **A long pause costs less,** since missed conversions are dropped. Count it as no longer than two rounds of reference readings, which take about 5 ms on the default chip, plus one slot of each row.
- **Idle time comes in pieces,** so for a time that you can rely on, add two slots of each row to the pause before you divide. A slot is `row.slot.length` ticks of the chip's clock.
- **A sample that averages** is late if any of its conversions was, so the last such sample can come out up to a period after that.

## Programs from before averaging or retakes
Every new field has a default. But a pattern that lists all the fields of a `Channel`, `Row`, `Sample` or `Flags` needs a `..`, and a `match` on `Refusal` with no `else` needs an arm for `:hum`.

## What to expect
- **Rates are exact,** and conversions are evenly spaced where the period is a whole number of the chip's ticks and the planner finds room. Otherwise each is less than a period behind an even spacing, and `ScanTable.jitter_ns` says how far at most. Rates that are multiples of each other pack best.
- **A set that a plain round robin would serve with 1% to spare is accepted.** That's one repeating frame, no longer than a period of `calibration_hz`, with a turn for each channel and as many reference readings as it needs. If channels name the mains, the frame has to divide the time between each one's conversions, and needs nothing to spare.
- **The planner can miss other tables that exist.** With a dozen unrelated rates within a decade of each other, expect it to fill about 70% of the converter's time. Every channel's slot, and one reading of a reference, also has to fit between two conversions of the fastest channel. It can miss a table that keeps the channels which name the mains even, too.
- **Corrections are renewed once a second,** or at the `calibration_hz` that you give `plan.build`, and sooner in a few tight tables that only use gain 1. Drift since the last one still shows, and so does a reference that's wrong by less than a sixteenth of full scale, or by more if an error in the gain hides it.
- **One glitch in a reference doesn't show,** since a correction leaves out the highest and the lowest of each reference's 8 readings. Two in the same direction among those 8 can: a sixth of the smaller one goes into the average, which can move it by 1% of full scale, and samples are still reported as good. A glitch of more than a sixteenth of full scale makes its gain uncalibrated until a whole later batch is good.
- **A slow caller loses samples, but the ones that it gets are still calibrated.** Missed reference readings are made up before the next conversion that isn't a retake, which can make that later still. However long the caller was away, at most two rounds are made up before each conversion, and the rest are dropped. That takes about 5 ms on the default chip.
- **A gain that can't be calibrated is avoided,** if a lower one can be. So a large offset costs resolution, and not good readings. On the default chip, gain 128 is lost at an offset of 1 mV.
- **The top tenth below the pin's clamp is flagged as clipped,** since a low gain and a high reference together can make a clamped pin read there. That costs nothing if the full scale is under nine tenths of the clamp, as the default chip's is.
- **The driver takes about 70 ns a sample** for 12 channels on one x86-64 core, and 85 ns for 256, if none averages (bench/). Planning a dozen channels takes under a millisecond, or a few if it ends in `no_even_table`, and 256 unrelated rates can take a few seconds.

## How far it's checked
The numbers are those of the rules in NOTES.md.

### Proved
These hold whatever codes and times the chip answers with, and across bus errors. They share three limits:
- They say when a sample has to be flagged and how it's worked out. That a good one is close to the true voltage is only tested.
- They take the datasheet and the source resistances as given, and assume that your provider's methods don't call `Adc` themselves.
- They say nothing of a call that panics or never finishes.

Outside 9, a *sample* is one conversion of a channel, or its retake, and a *call* is the work that leads up to it. If no channel averages, that's proved to be one call of `next`. Otherwise 9 says how conversions become the samples that you get. A *round* is one period of `calibration_hz`, which is a second by default.

1. **Clipping.** A code at either end of the range is never a good reading. Nor is one whose microvolts are within 1/64 of the clamp, or beyond it.
   - A pin at its clamp never gives a good reading either, on a chip that meets these conditions. Its gain is at most 1/12 low, or else its reference is at most 1/12 high. Its clamp is at most 1/64 low, its short is really at zero, and it's linear to half a code. Noise, leftover charge and drift since the correction was measured are left out.
2. **Gain.** A sample comes from its channel's pin, and is scaled for the gain that the chip had at that conversion, to the nearest microvolt. The gain is never above the channel's ceiling, and the chip is never asked for a gain or a pin that it doesn't have.
   - The scale is the datasheet's, or else comes from 8 readings of the short and 8 of the reference at that gain. Each 8 are averaged without their highest and lowest.
3. **Rates.** A set that can't fit never gets a table. In a table, each channel has its own pin and exactly its rate, and each round has room for 16 reference readings at each gain. Every slot has time to settle and convert, and for any retake, and slots never overlap.
   - A sample's place is less than a period behind an even spacing, so the error never adds up. The channel that has been owed a sample the longest always goes first.
   - The search for slots isn't proved. Its answer is checked on every call of `build`, which panics if it's wrong.
4. **Settling.** No sample or reference reading is taken until `Chip.settling_ns` after its selection. That allows for the amplifier, and for the worst step to fade to half a code, if charge fades as a resistor and a capacitor would.
5. **Correction.** A good sample's scale was measured, starting less than three rounds earlier. No scale is more than 1/12 from the datasheet's, or uses a reading that's out by more than 1/16 of full scale.
   - Once the calibrator is given such a reading, no sample at that gain is good until it has had 16 believable ones. That it's given every reading is only tested.
6. **Time.** A sample has its conversion's timestamp, and is never before its place in the table. `is_late` is set exactly when it's after that place. A retake has a later place of its own, and is always flagged if it misses that.
   - `follows_gap` is set exactly when a channel's numbers skip. A sample is only dropped once the turn of a later one has begun.
7. **Glitches.** One odd reading never takes the average of the short, or of the reference, outside what its other seven readings showed.
8. **Catching up.** After the first calibration, a sample that's already overdue waits for at most two rounds of reference readings in one call. That this keeps samples calibrated is only tested.
9. **Averaging.** Sample k is made from just its channel's conversions kN to kN + N - 1, and each that was made counts once, even if `next` fails on the way. It has their mean microvolts and time, their lowest gain and their count.
   - It's clipped, uncalibrated, late or retaken exactly when one of them was. It's partial exactly when it has fewer than N, and follows a gap exactly when a number was skipped.
   - A channel's numbers rise, and no period that has a conversion is skipped. How soon a sample comes out is only tested.
10. **Mains.** If a channel names the mains, the table spaces its conversions exactly evenly. Its period is a whole number of cycles, C, and N divides none of C, 2C and 3C. That hum then cancels is only tested.
    - Even spacing is checked on every call of `build`, which refuses the set if no table passes.
11. **Retakes.** A retaken sample has the retake's own value, gain and time. That gain is 1, and the sample isn't good if the retake clipped. Only a channel that asks gets retakes, and above gain 1 its samples never come from a code at either end.
12. **Once, and flagged.** No conversion is retaken twice, or without the flag. An attempt that fails on the bus doesn't count.
    - After a bus error in a retake, the next sample is that channel's, at gain 1. It's flagged as retaken, unless the first try's turn has been dropped and it's a later one.

### Checked at run time
- The slots that the search finds, as above.
- That a channel's conversions are averaged in order, and that none comes after its own sample.
- That the chip doesn't convert before the time that it's asked to.
- Some indexes and sums, which panic if they're out of range. It isn't proved that nothing panics, or that `next` and `build` always finish.

### Only tested
These are mostly tested against the simulated chip, which models the physics without the driver's formulas.
- That samples from a healthy chip are good, and true to within 3 codes. The proofs would allow a driver that flagged them all.
- That the table starts as the first calibration ends, and that a caller and a chip that keep up get no late or dropped samples.
- That the driver makes as many reference readings as the table allows for, makes up those that were missed, and gives every one to the calibrator.
- That a caller that's slow or that pauses never gets an uncalibrated sample from a healthy chip, and that the scan then gets back in step within the time that its idle share gives.
- That a call which waits for its sample keeps to the same two rounds, beyond the readings that it makes on time.
- That the charge really fades as the settling formula assumes.
- That a batch of readings which would give a scale more than 1/12 out makes its gain uncalibrated.
- The choice of gain, including the fall back from one that can't be calibrated, `jitter_ns`, and recovery from stalls and bus errors.
- That only a code at either end is retaken, that no other input comes between the two tries, and that the retake keeps its number and counts toward the next gain.
- That a retake makes no sample late or partial, and that one whose first try was late is late too.
- That a steady level with steady hum never clips while the caller keeps up.
- That hum cancels, that averaging lowers noise, and the examples of the hum that's left.
- That a sample comes out with its last conversion, or else with its channel's next, and that a scan which averages uses the chip exactly as one at N times the rate would, given the same wait before its gain rises.
- That the planner accepts sets that do fit, including the round robins that are promised above, and gives the right reason for those that it refuses.

It hasn't been run on real hardware.
