# Reviews

## 2027-01-07, after retakes (1747d60)
One small bug, in the planner. I saw no wrong sample that README.md doesn't warn of.

### What I tried
- 40,000 random, nearly full tables, on a chip of my own whose selections take time, whose bus fails before or after a call takes effect, and whose clock can start at today's date. They mixed retakes, averaging, jumping signals, and pauses of up to 20 rounds. No sample was uncalibrated, none was late while the caller kept up, every gap was flagged, and every scan got back in step. Good samples that weren't averaged were within 4 codes.
- Hum of 500 uV to 1 V at 50 and 60 Hz, on a 10 Hz channel with every N that's accepted. At most 21 uV was left in a good sample that wasn't late, which is a third of a code at gain 1.
- Over 400,000 random plans of up to 256 channels, for panics and for time, and sets built from a round robin that's known to fit.
- README.md's example from a project of its own, the demo, the benchmark, and the gaps below.

### Bug
**1. Some sets that a plain round robin would serve are refused.**
- **Input:** `plan.build(Chip { conversion_ns: 2_000_000 }, channels)`, with 12 channels on pins 0 to 11, each with `rate_hz: 25` and `source_ohms: 1_000`.
- **Right answer:** a table. README.md says that the planner accepts any set "that a plain round robin would serve with 1% to spare". A 40 ms frame with one turn for each channel and 6 reference readings makes 150 readings a second, where 128 are needed. It takes 18 x 145,197 of the frame's 2,880,000 ticks, so 9% is spare, and its slots pass `are_apart`.
- **What it did:** it failed with `:no_room`, "no scan table was found for these rates: try lower ones, or multiples of one", though the rates are all the same. 24 Hz is accepted.
- **With the mains too:** take `Chip { conversion_ns: 500_000 }`, a `calibration_hz` of 10, and one channel, `Channel { pin: 0, rate_hz: 2, source_ohms: 1_000, averaging: 128, mains_hz: 50 }`. A frame of 1/256 s with that channel and 5 readings is even, and has 20% to spare. It failed with `:hum`, for `no_even_table`.
- **Extent:** A search of random sets like these met 276 refusals, well under 1% of them. None of those needed 1, 2, 4 or another power of two readings in a frame. It's a refusal, so no reading is wrong.

### For the owner to decide
README.md or NOTES.md names each of these, so I don't count them as bugs. They're on the default chip, unless they say otherwise.
1. **A retake alone makes a sample late, if its channel names the mains.** The ticket says that it mustn't. At 10 Hz, averaging 32, a step from 4,000 uV to 1 V gives a sample with `is_late`, though the caller kept up. This is the open question in NOTES.md.
2. **A pulse that clipped can vanish from a good sample.** With a 1 megohm source that asks for retakes, a 0.5 ms pulse of 1 V reads as a good 4,000 uV, and only `is_retaken` shows it. At 10 Hz, averaging 10, a bus error in the retake and a 10 ms pause give a good 4,000 uV that's late and partial, but neither retaken nor clipped. Nothing then says that the driver saw a clip.
3. **A wrong reference gives good readings that are wrong.** With the reference 8% low, 1 V reads as a good 1,086,953 uV. If it's 13% low and the gain is 10% high, 1 V reads as 1,149,437 uV.
4. **So do two glitches in one batch.** If two readings of the short are 2,000 codes high at gain 1, 4,000 uV reads as a good -17,065 uV.
5. **A clamped pin can read as good,** if the gain and the reference are both far out. With a full scale of 4.096 V, the gain 11% low and the reference 12% high, 5 V reads as a good 2,946,471 uV. That's an exception to SPEC.md's rule on clipping.
6. **A partial sample is good, however much hum it has.** After a 102 ms pause, a 10 Hz channel that averages 32 gave a good 270 uV from one conversion of pure hum. README.md's example only asks `is_good`.
7. **Planning can take far more than README.md's "a few seconds".** The worst that I saw was 47 s, for 256 channels with 1.6 ms conversions, a 7.3728 MHz clock, rates from 0.0002 to 2.4 Hz, and about 20 channels that name the mains. That's rare, and sets of up to 32 channels took under 30 ms.

## 2027-01-07, a second look at the same code (f50218b)
Three bugs, of which the first matters most. None gives a wrong reading that's called good.

### What I tried
I looked where the review above didn't, and didn't repeat its cases.
- How many samples are good, and not just whether the good ones are right, for a steady level with 10 mV to 1 V of hum, at 0.1 to 60 Hz with N from 16 to 256.
- 60,000 nearly full scans on odd chips, each with a pause: 8 to 24 bits, 1 mV to 100 V, clamps far above and below the full scale, and clocks from 1 Hz to 1 GHz. Nothing panicked, no sample was uncalibrated, no clamped pin was good, and good samples were within 2.1 codes and 1 uV.
- 10,000 random sets with no retakes, through pauses, bus errors and broken references, here and at f16a366, from before retakes. The tables, refusals and samples were the same, and the benchmark is as fast. It runs 40 million samples in under 1 MB.
- 300,000 plans of 2 to 7 channels. I reversed those for which no table was found, took each channel out of those that were accepted, and took each `mains_hz` off those with no even table. Reversing never got a set accepted.
- A ten-minute search for a slow plan of 12 channels, with rates down to 0.00001 Hz. The worst took 17 ms.
- A table that's exactly full, and the gaps below.

### Bugs
All are on the simulated chip with no flaws, and it's the default one in 1 and 2.

**1. A small, steady signal with steady hum never gives a good sample.**
- **Input:** `Channel { pin: 0, rate_hz: 0.2, source_ohms: 100, averaging: 256, mains_hz: 50 }`, which has the N that README.md advises. The signal is `12_000.0 + sine(20_000.0, 50.0, seconds)`, and the caller keeps up.
- **Right answer:** good samples of 12,000 uV. The signal never changes its shape, its peak is under 2% of gain 1's range, and this is the hum that the channel asked to have cancelled. With `max_gain: :x64`, all of 1,000 samples are a good 12,000 uV.
- **What it did:** all of 1,000 samples, which is 83 minutes' worth, were clipped and not good. Noise of 3 codes, or mains at 50.02 Hz, made no difference. With `wants_retakes`, all were good but late.
- **At 10 Hz too:** with `rate_hz: 10` and a level of 10,000 uV, only the first of 1,000 samples was good. With an N of 32, all were.
- **Extent:** 23 of the 206 mixes of level and hum that I tried at 0.2 Hz settled into giving no good sample, and so did 24 at 10 Hz with 60 Hz mains and an N of 256. It took hum of 20 mV or more, on a level of 0.4 to 1 times that in the cases that I looked at, and never showed with an N of 16 or 32. A plain 1 kHz channel loses 83 of 10,000 samples of a 20 mV wave at 25 Hz on a level of 14 mV.
- The flags tell the truth, and NOTES.md's rules for the gain allow it. I count it because the channel is useless for good, and nothing warns of that.

**2. `no_even_table` can blame the wrong channel.**
- **Input:** these channels, on pins 0 to 2, each with `mains_hz: 50`.

  | Channel | `rate_hz` | `source_ohms` | `averaging` |
  |-|-|-|-|
  | 0 | 2 | 100,000 | 16 |
  | 1 | 25 | 470,000 | 9 |
  | 2 | 0.1 | 100,000 | 256 |
- **Right answer:** a refusal that names channel 1. NOTES.md says that it names the first channel "that was left uneven when as many as possible were even". Channels 0 and 2 can be even together, and channel 1 can't be with either. If channel 1 names no mains, the set is accepted, with no jitter on 0 or 2.
- **What it did:** it said "channel 0 can't cancel the mains", and to average another number. But the set is still refused if channel 0 names no mains, or is taken out altogether.
- **Extent:** in 731 of 18,437 such refusals, taking `mains_hz` off the named channel didn't help, and taking it off one other did.

**3. A table that's exactly full may never get back in step.** Few users could meet this.
- **Input:** the table of the test "a table that needs every tick is accepted, and one that needs more isn't". The caller pauses once, for 1 ms after 100 samples, and then keeps up.
- **Right answer:** samples that are soon on time again. README.md says that after a pause "the scan then gets back in step", and makes no exception.
- **What it did:** all of the next 10,000 samples were late, though good. Pauses of 2, 7 and 5,001 ms did the same, and those of 3 and 100 ms didn't.

### For the owner to decide
README.md or NOTES.md names each of these too, and they're in addition to the seven above.
1. **An understated source resistance gives good readings that are wrong.** A 100 kilohm source that's given as 10 kilohms reads a steady 4,000 uV as a good 7,250 uV, at 10 Hz beside a 2 V channel. At 50 kilohms it was only 5 uV out.
2. **So does a short that isn't at zero.** If it's at 500 uV, 4,000 uV reads as a good 3,652 uV. At 100 mV, it reads as a good -102,685 uV.
3. **A clock that's reset makes a gap with no flag.** With a provider whose clock went back to 0 after 30 s, the next call waited for 30 s. Its sample was good, neither late nor after a gap, and timed 100 ms after the one before. A 32-bit timer that isn't extended ends the program with a panic after 59.7 s.
4. **An N that's accepted can let a higher harmonic through.** At 10 Hz, averaging 25 and naming 50 Hz, 500 uV at 250 Hz makes 4,000 uV read as a good 3,570 uV.
5. **The planner can miss an even table that it finds when it's asked for less.** Take 0.1 Hz at 470 kilohms averaging 9, and two channels at 5 Hz averaging 64, at 10 and 100 kilohms. If all name 50 Hz, it fails with `no_even_table`. If the 10 kilohm one names none, it's accepted, and all three are exactly even. About 1% of those refusals were like that. Taking a channel out of a set that's accepted can get it refused, too.
