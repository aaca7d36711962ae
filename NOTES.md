# Notes

## Open questions
1. May a round robin's frame be longer than a round of the references? A frame may have any number of reference readings up to a whole round's, which is 128 on the default chip. A longer one wouldn't renew the corrections at `calibration_hz`, and could let them expire, so the promise to accept a round robin leaves it out. Such a set is accepted at a lower `calibration_hz`.

## Rules that must always hold
1. A clipped conversion is never reported as a good reading.
2. Every conversion is scaled with the gain that was in force when it was taken.
3. A set of rates that can't fit with all of its conversions and their settling times is refused. One that's accepted gives each channel exactly its rate, and never needs the converter for two things at once.
4. One sensor's voltage doesn't show in another's reading: nothing is converted until the previous charge has faded.
5. A sample is only good if its correction is recent and came from believable readings. A reference that reads far from its level never becomes a correction.
6. A sample says when it was really taken, and none is late, partial or lost without a flag that says so.
7. One odd reading never takes a reference's average outside what its other seven readings showed.
8. On a healthy chip that keeps time, falling behind loses samples, and never makes the ones that are taken uncalibrated.
9. Every conversion of a channel counts in exactly one sample, the one for its own period, and averaging never hides one that was clipped or uncalibrated. A first try that's thrown away for a retake doesn't count.
10. If a set is accepted, the hum that a channel names cancels in each of its samples that isn't late, partial or retaken.
11. A retaken conversion is reported with the retake's own value, gain and time, and is never good if the retake clipped.
12. No conversion is retaken twice, or without the flag.
13. A steady level with steady hum at the named frequency, well within gain 1's range, never clips while the caller keeps up.
14. On a chip that keeps time, a caller that keeps up never gets a late sample.

## Other rules that a user would notice
- The chip is bipolar, has gains from 1 to 128 in powers of two, and has two references: a short, and a level at three quarters of each gain's range.
- A set of rates fits only if each channel can have a slot of its own that repeats at a fixed stride, and is never interrupted. A set that would only fit if its slots were moved about from one period to the next is refused.
- The references have a power of two readings in a turn, or a whole round's, if a table is found that way. Otherwise they have as many as the longest round robin that fits needs.
- If gain 1 is the only gain in use and a turn has 10, 13, 14 or 15 readings, the references use every stride of their slot. So they're read more often than `calibration_hz` asks, since skipping a stride could let a correction expire.
- A channel's settling time is the one for its highest allowed gain, so a change of gain never moves its conversions. A retake has the whole settling time of its source at gain 1.
- A channel starts at gain 1. Its *wait* is N conversions if it averages N, or 16 if that's more. After a whole wait at one gain, it rises to the highest gain that keeps the peak of all those conversions within 5/8 of full scale.
- A code beyond 7/8 of full scale lowers the gain a step. One at either end lowers it to 1.
- A channel doesn't use a gain whose references last read wrong, if a lower gain's read right. It takes the highest of those, and tries to rise again after every wait.
- A channel's `max_gain` is a ceiling, so one that's above the chip's means the chip's.
- Near the pin's clamp, the allowance is for a gain that's at most 1/12 low, or else a reference that's at most 1/12 high. So signals from about 90% of the clamp are flagged. A clamp can be missed if both are further out than that, or if the short isn't really at zero, since no reading can show either.
- A conversion counts as at the pin's clamp if it's within one code of a limit, or beyond. Measured from the short at the datasheet's gain, that limit is 11/12 of 63/64 of the clamp. Once corrected, it's about 12/13 of 63/64.
- The first call of `next` calibrates every gain in use before the table starts. Timestamps are on the chip's clock, so the first isn't 0.
- A correction takes 8 readings of each reference, leaves out the highest and the lowest, and averages the other 6. Where several tie for highest or lowest, only one of them is left out. It's trusted for three rounds from its first reading.
- One reference reading that's out by more than 1/16 of full scale makes its gain uncalibrated at once, even if it would have been left out, until a whole batch is good. So does a batch in which the distance from the short's average to the reference's is out by that much. Samples meanwhile use the last good correction, or the datasheet's scale.
- Nothing is refused or dropped just to get a scan back in step, so one whose table has no idle time may stay late.
- A caller that's behind gets each channel's latest conversion in turn, and not a burst of the missed ones.
- Reference readings whose turn has begun are made before any conversion of a channel but a retake, even if that delays or drops more of those. At most two rounds' worth are made up before each conversion, and the rest are dropped. That counts the turns that fall due while catching up, but not those that are made on time while waiting for the conversion. Turns are made up whole, but the last may be cut short if its size neither divides 16 nor is a multiple of it.
- If a correction would expire before a conversion was made, the references get extra turns first, out of those same two rounds. That only happens to a late conversion of a very slow source, or after a bus error held up the first calibration or a retake. If a conversion could be retaken, that goes for gain 1's correction too, before the first try.
- After a bus error, the next call carries on with the readings that were owed, and has two rounds of its own.
- An empty list of channels, a pin that the chip doesn't have, and two channels on one pin are refused.
- A channel that averages N is converted N times as often as its rate. Counting from 0, and including those that were missed, sample k has conversions kN to kN + N - 1.
- A sample has the mean of its conversions' microvolts, with a half going up, the mean of their times in nanoseconds, rounded down, and the lowest of their gains. It's clipped, uncalibrated, late or retaken if any of them was.
- A sample that lost some conversions is made from the rest and is partial, which doesn't make it follow a gap. One that lost all is skipped.
- A sample whose last conversion was dropped comes out as soon as its channel's next conversion has been made. If that conversion finishes a sample too, the next call returns that one without using the chip.
- A channel that names the mains is refused if its period isn't a whole number of cycles, if N divides one, two or three times that number, or if its conversions can't be exactly evenly spaced. The refusal gives the earliest of those reasons that any channel has, and the first channel that has it. If no even table is found, it names the first such channel that was left uneven when as many as possible were even. That's among the tables that the search finds, and it can miss one.
- Bad pins are reported before the mains. Too little time is reported after what the mains' arithmetic rules out, and before a search that found no even table. If there's no table even with uneven spacing, the refusal is `no_room`, and names no channel.
- Channels that name the mains have first call on even spacing, and others become uneven to make room.
- Clipping distorts hum, so it needn't cancel in a sample that's flagged as clipped.
- If a channel asks for retakes and gets a code at either end at a gain above 1, its pin is converted again at gain 1, straight away and before any other input. Being near the pin's clamp isn't enough.
- A retake keeps its first try's number, and stands in for it in an average. The first try is thrown away, and the retake is the first conversion of the wait that chooses the next gain.
- Every turn of a channel that asks for retakes has room for one, so that it delays nothing else, and a set that has no such room is refused. A channel that can only have gain 1 needs none.
- A retaken conversion is late if its first try was, or if the retake came after its own place in the table.
- After a bus error in a retake, the next call makes that retake before any other input, unless gain 1's correction has to be renewed first. If the channel's next turn has begun by then, the conversion is dropped like any other. The one that's made instead is at gain 1, and isn't a retake. So an average that loses a retake in that way is partial, and isn't flagged as retaken for it.
- A new field has a default. An older program may need a one-line edit, to a pattern that lists every field or a `match` that has no `else`.
