# Reviews

## 2027-01-07, after retakes (1747d60)
One small bug, in the planner. I saw no wrong sample that README.md doesn't warn of.

### What I tried
- 40,000 random, nearly full tables, on a chip of my own whose selections take time, whose bus fails before or after a call takes effect, and whose clock can start at today's date. They mixed retakes, averaging, jumping signals, and pauses of up to 20 rounds. No sample was uncalibrated, none was late while the caller kept up, every gap was flagged, and every scan got back in step. Good samples that weren't averaged were within 4 codes.
- Hum of 500 uV to 1 V at 50 and 60 Hz, on a 10 Hz channel with every N that's accepted. At most 21 uV was left in a good sample that wasn't late, which is a third of a code at gain 1.
- Over 400,000 random plans of up to 256 channels, for panics and for time, and sets built from a round robin that's known to fit.
- README.md's example from a project of its own, the demo, the benchmark, and the gaps below.

### Bug
**1. Some sets that a plain round robin would serve are refused.**
- **Input:** `plan.build(Chip { conversion_ns: 2_000_000 }, channels)`, with 12 channels on pins 0 to 11, each with `rate_hz: 25` and `source_ohms: 1_000`.
- **Right answer:** a table. README.md says that the planner accepts any set "that a plain round robin would serve with 1% to spare". A 40 ms frame with one turn for each channel and 6 reference readings makes 150 readings a second, where 128 are needed. It takes 18 x 145,197 of the frame's 2,880,000 ticks, so 9% is spare, and its slots pass `are_apart`.
- **What it did:** it failed with `:no_room`, "no scan table was found for these rates: try lower ones, or multiples of one", though the rates are all the same. 24 Hz is accepted.
- **With the mains too:** take `Chip { conversion_ns: 500_000 }`, a `calibration_hz` of 10, and one channel, `Channel { pin: 0, rate_hz: 2, source_ohms: 1_000, averaging: 128, mains_hz: 50 }`. A frame of 1/256 s with that channel and 5 readings is even, and has 20% to spare. It failed with `:hum`, for `no_even_table`.
- **Extent:** A search of random sets like these met 276 refusals, well under 1% of them. None of those needed 1, 2, 4 or another power of two readings in a frame. It's a refusal, so no reading is wrong.

### For the owner to decide
README.md or NOTES.md names each of these, so I don't count them as bugs. They're on the default chip, unless they say otherwise.
1. **A retake alone makes a sample late, if its channel names the mains.** The ticket says that it mustn't. At 10 Hz, averaging 32, a step from 4,000 uV to 1 V gives a sample with `is_late`, though the caller kept up. This is the open question in NOTES.md.
2. **A pulse that clipped can vanish from a good sample.** With a 1 megohm source that asks for retakes, a 0.5 ms pulse of 1 V reads as a good 4,000 uV, and only `is_retaken` shows it. At 10 Hz, averaging 10, a bus error in the retake and a 10 ms pause give a good 4,000 uV that's late and partial, but neither retaken nor clipped. Nothing then says that the driver saw a clip.
3. **A wrong reference gives good readings that are wrong.** With the reference 8% low, 1 V reads as a good 1,086,953 uV. If it's 13% low and the gain is 10% high, 1 V reads as 1,149,437 uV.
4. **So do two glitches in one batch.** If two readings of the short are 2,000 codes high at gain 1, 4,000 uV reads as a good -17,065 uV.
5. **A clamped pin can read as good,** if the gain and the reference are both far out. With a full scale of 4.096 V, the gain 11% low and the reference 12% high, 5 V reads as a good 2,946,471 uV. That's an exception to SPEC.md's rule on clipping.
6. **A partial sample is good, however much hum it has.** After a 102 ms pause, a 10 Hz channel that averages 32 gave a good 270 uV from one conversion of pure hum. README.md's example only asks `is_good`.
7. **Planning can take far more than README.md's "a few seconds".** The worst that I saw was 47 s, for 256 channels with 1.6 ms conversions, a 7.3728 MHz clock, rates from 0.0002 to 2.4 Hz, and about 20 channels that name the mains. That's rare, and sets of up to 32 channels took under 30 ms.
