# Notes

## Open questions
- The spec doesn't say when a set of rates "fits". Here it fits if each channel can have a slot of its own that repeats at a fixed stride, and is never interrupted. A set that would only fit if its slots were moved about from one period to the next is refused.
- The spec names no chip. The one assumed here is bipolar, has gains from 1 to 128 in powers of two, and has two references: a short, and a level at three quarters of each gain's range.

## Rules that must always hold
1. A clipped conversion is never reported as a good reading.
2. Every sample is scaled with the gain that was in force when it was taken.
3. A set of rates that can't fit with its settling times is refused. One that's accepted gives each channel exactly its rate, and never needs the converter for two things at once.
4. One sensor's voltage doesn't show in another's reading: nothing is converted until the previous charge has faded.
5. A good reading has been corrected by recent reference readings, and a reference that reads far from its level never becomes a correction.
6. A sample says when it was really taken, and none is late or lost without a flag that says so.
