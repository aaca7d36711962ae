# Notes

## Rules that must always hold
1. A clipped conversion is never reported as a good reading.
2. Every conversion is scaled with the gain that was in force when it was taken.
3. A set of rates that can't fit with all of its conversions and their settling times is refused. One that's accepted gives each channel exactly its rate, and never needs the converter for two things at once.
4. One sensor's voltage doesn't show in another's reading: nothing is converted until the previous charge has faded.
5. A sample is only good if its correction is recent and came from believable readings. A reference that reads far from its level never becomes a correction.
6. A sample says when it was really taken, and none is late, partial or lost without a flag that says so.
7. One odd reading never takes a reference's average outside what its other seven readings showed.
8. On a healthy chip that keeps time, falling behind loses samples, and never makes the ones that are taken uncalibrated.
9. Every conversion of a channel counts in exactly one sample, the one for its own period, and averaging never hides one that was clipped or uncalibrated. A retake stands in for its first try, which doesn't count.
10. If a set is accepted, the hum that a channel names cancels in each of its samples that isn't late, partial, clipped or retaken.
11. A retaken conversion is reported with the retake's own value, gain and time, and is never good if the retake clipped.
12. No conversion is retaken twice, or without the flag.
13. A steady level with steady hum at the named frequency, well within gain 1's range, never clips while the caller keeps up.
14. On a chip that keeps time, a caller that keeps up never gets a late sample.

## Other rules that a user would notice
These are the ones that neither SPEC.md nor README.md gives.

### The chip
- The chip is bipolar, has gains from 1 to 128 in powers of two, and has two references: a short, and a level at three quarters of each gain's range.
- A conversion counts as at the pin's clamp if it's within one code of a limit, or beyond. Measured from the short at the datasheet's gain, that limit is 11/12 of 63/64 of the clamp. Once corrected, it's about 12/13 of 63/64.

### Tables and refusals
- A set of rates fits only if each channel can have a slot of its own that repeats at a fixed stride, and is never interrupted. A set that would only fit if its slots were moved about from one period to the next is refused.
- A channel's `max_gain` is a ceiling, so one that's above the chip's means the chip's. Its settling time is the one for that gain, so a change of gain never moves its conversions. A channel that can only have gain 1 needs no room for retakes.
- The references have a power of two readings in a turn, or a whole round's, if a table is found that way. Otherwise they have as many as the longest round robin that fits needs. If that's 10, 13, 14 or 15 and gain 1 is the only gain in use, they use every stride of their slot, since skipping one could let a correction expire.
- A refusal gives the first of these reasons that applies:
  1. The list of channels is empty, has a pin that the chip doesn't have, or has two channels on one pin.
  2. Hum wouldn't cancel, for `part_cycle`, `adds_up` or `part_tick`, in that order. The first channel that has that reason is named.
  3. There's too little time.
  4. No table is found, even with uneven spacing. That's `no_room`, which names no channel.
  5. No even table is found.

### Gain
- After a whole wait at one gain, a channel rises to the highest gain that keeps the peak of all those conversions within 5/8 of full scale. A code beyond 7/8 of full scale lowers the gain a step, and one at either end lowers it to 1.
- A channel that avoids a gain whose references last read wrong takes the highest lower one that read right, and tries to rise again after every wait.

### Corrections
- Where several of a reference's readings tie for highest or lowest, only one of them is left out.
- A reading that's out by more than 1/16 of full scale makes its gain uncalibrated at once, even if it would have been left out. So does a batch in which the distance from the short's average to the reference's is out by that much. Conversions meanwhile use the last good correction, or the datasheet's scale.

### Falling behind
- A caller that's behind gets each channel's latest conversion in turn, and not a burst of the missed ones.
- The two rounds of readings that can be made up before a conversion include the turns that fall due while catching up, but not those that are made on time while waiting for it. Turns are made up whole, but the last may be cut short if its size neither divides 16 nor is a multiple of it. After a bus error, the next call carries on with the readings that were owed, and has two rounds of its own.
- If a correction would expire before a conversion was made, the references get extra turns first, out of those same two rounds. That only happens to a late conversion of a very slow source, or after a bus error held up the first calibration or a retake. If a conversion could be retaken, that goes for gain 1's correction too, before the first try.

### Averaging
- A sample's mean microvolts are rounded with a half going up, and its mean time is rounded down to a nanosecond.
- A sample whose last conversion was dropped comes out as soon as its channel's next conversion has been made. If that conversion finishes a sample too, the next call returns that one without using the chip.

### Retakes
- Being near the pin's clamp isn't enough for a retake. A retake is the first conversion of the wait that chooses the next gain.
- A retake is late if its first try was, or if it came after its own place in the table.
- A retake that a bus error held up comes before any other input, unless gain 1's correction has to be renewed first. If it's dropped with its turn, the conversion that's made instead is at gain 1, and isn't a retake. So an average that loses a retake in that way is partial, and isn't flagged as retaken for it.
