# Notes

## Open questions about the spec
- **How are the detectors reached?** The spec names no instrument. The program speaks a small line protocol of its own over TCP, so a real counter needs an adapter.
- **Does a time cap include the sample's background counts?** It does here. It covers the preset seconds of every recorded count. Aborted counts use none of it.
- **Are the detectors equally efficient?** The spec gives no efficiencies, so a sample that a failure moves to another detector keeps its counts, and its net rates are averaged. If the detectors differ, that average is wrong.
- **What are the listed background rates for?** They only steer the split. What's subtracted from a sample is always the background that was measured for it, on the same detector.
- **At what confidence is the target?** One standard deviation, from counting statistics alone.

## Rules that must always hold
1. Every count that was started is recorded with its live time and total counts, or aborted and discarded. Nothing is half-recorded.
2. A detector runs at most one count at a time.
3. A sample is on at most one detector.
4. A slice's sample and background seconds are never negative, and add up exactly to the slice.
5. A sample's recorded counts never run past its time cap.
6. A sample is counted until it reaches its target or its cap, and no further, unless the run is stopped or no detector can count it. The report says which.
