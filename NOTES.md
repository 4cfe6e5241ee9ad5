# Notes

## Open questions about the spec
None.

## Rules that must always hold
1. Every count that was started is recorded with its live time and total counts, or aborted and discarded. Nothing is half-recorded.
2. A detector runs at most one count at a time.
3. A sample is on at most one detector.
4. A slice's sample and background seconds are never negative, and add up exactly to the slice.
5. A sample's recorded counts never run past its time cap, even to make up `--min-live`.
6. A sample is counted until it reaches its target or its cap, or is found below its limit, and no further, unless the run is stopped or no detector can count it. The report says which.
7. Exit code 0 means that every sample has a net rate.
8. With the default rests, once counting has begun, a single outage that fails every count for under half an hour puts no detector out of service, and leaves no sample short of its target, its cap and a result of "below limit".
9. A run ends by itself, whatever fails.
10. A sample is "below limit" only if it isn't detected and its detection limit is at most its `limit_cps`. It gets no further count.
11. A detector that counts nothing, and whose listed background is above 0, never passes a sample as "below limit".
12. Without `--limits`, `limit_cps` is ignored, and detection changes no answer.
13. No sample is reported as "reached target" or "below limit" with less sample live time than `--min-live`.
14. Without `--min-live`, or with 0, the least counting time changes no answer.
15. A sample with a silent turn in its net rate is never "reached target" or "below limit", and its run never has exit code 0.
16. No run drops a sample or detector that's listed on its own line.
17. `--log` never changes a file that holds anything but a log.

## Other rules
- A detector takes the first queued sample, in the list's order, that has used no turn on it, or else the first that has used one. Unless that detector fails, the sample stays there until it's done.
- A slice counts the background first. The first slice of a turn is split evenly. Later ones bring its totals toward the best ratio, so one side may get a whole slice.
- A cap covers the preset seconds of every recorded count, including a failed detector's background. Aborted counts use none of it.
- In the split, the listed background rate weighs as much as ten minutes of measurement, and dead time is allowed for.
- Once a sample has its `--min-live`, the target is tested after every count. A net rate of zero or less never reaches it. A total of zero counts is taken to be as uncertain as one count.
- An exact tie reaches the target, and so does a miss by up to half a part in a billion. That covers the rounding for totals of up to 10¹¹ counts.
- A sample's turn on a detector always begins with a background count, even with only one second of its cap left.
- A sample that uses up its cap without a net rate gets no further count, and is reported as unfinished.
- The report's live times cover every recorded count, including any that's left out of the net rate because its turn didn't count both the sample and the background.
- A slice and a cap are whole seconds, and at least 2. A target is above 0% and at most 100%.
- A line break in a cell is an LF or a CR, and headings are cells too. The refusal names the first line that has such a cell or an unclosed quote, ahead of any fault in the list's rows or columns.
- An empty list is refused, and so is a name or an address that's listed twice, whatever its case. A real run also looks up each address once, at the start, and is refused if two lead to the same IP address and port. A name that can't be looked up then isn't compared.
- No sample is started until every detector has been cleared, or has been put out of service.
- A count is aborted if the detector reports a fault, hangs up, sends a bad reply, reports no live time or more than the preset, or is two minutes late. After a pause of ten seconds the detector is cleared, and the count is made again. So a fault that passes within twenty seconds costs no sample its turn.
- After three aborts in a row, the detector is cleared, its sample goes back in the queue, and it rests. It does so even if there's nothing left for it to take, and the end of the run waits for that rest.
- A sample may use two turns on each detector. A turn is used if it ends in three aborted sample counts, but not if it ends in three aborted backgrounds. A sample with no turn left on any working detector is reported as unfinished.
- Coming back to a detector is like any move: a new slice, split evenly, with its own background. The report's Detector column names a detector once.
- A detector gets three attempts at clearing, ten seconds apart and of up to two minutes each. If they all fail, it rests, keeps its sample, and then makes three more. At the start of a run it goes out of service instead.
- A rest lasts 60 s, and is announced by one warning that names the detector. A detector may take as many as `--rests` says, 30 by default, with no count of its own recorded between them. When it's due one more, it's out of service for the rest of the run.
- If a detector goes out of service without confirming that it's empty, its sample may still be inside. So no other detector gets it, and the report names it.
- The report lists the unfinished samples as "when the run was stopped" if it was, and otherwise as "after detector failures".
- SIGTERM and SIGHUP stop a run as Ctrl-C does. No count or rest is started after that, and a rest is cut short. Each detector that isn't known to be empty then gets one attempt at clearing, which may be one that's under way, and the program ends by the signal. A second Ctrl-C ends it at once.
- An existing log is added to, by replacing the whole file for each row, so that it never holds half of one. If a row can't be saved, counting goes on. A log can't be one of the lists or the file that the report or the warnings go to, or be used with `--simulate`.
- A file is taken for a log by its first line alone, which has to be exactly the header, with no byte-order mark, ended by LF, CRLF or nothing. That's checked for every row, so a file that takes the log's place during a run is left alone, and the row is missing from the log.
- A run can't be resumed. After a crash, the log has the counts that had ended.

## Silent turns
README.md says what makes a turn silent, and what follows.
- A stretch that was due exactly 30 makes its turn silent, however the arithmetic rounds.
- A silent turn that counted only backgrounds isn't in the net rate, and has no effect.
- A silent detector stays in service, keeps its sample and gets no warning.
- "Detector went silent" comes after the place of "Background too low", and names its samples in the list's order, whatever their results. A sample can be in both lines. One with a silent turn in its net rate is never under "Limit not met".

## With `--limits`
README.md gives the two figures, what makes a turn low, and when a sample is judged.
- Every comparison uses unrounded values, and only the target has a margin for ties. A tie with `limit_cps` gets none, so rounding can make a sample miss it. A background of exactly a tenth of its prediction isn't low.
- Only a turn that's in the net rate can be low, and it's held to its own detector's listed rate, even after the sample has moved.
- Spaces and tabs around the heading `limit_cps` are allowed. The refusal of a misspelled one names every heading that contains "limit".
- A `limit_cps` that's neither blank nor a finite number above 0 is refused.
- A sample may be judged after a background count as well as a sample count, and is "below limit" even if that count used up its cap.
- A sample that was judged to be detected is never judged again, on any detector. Its Detected column still follows all of its counting, so it may end as "no".
- A low turn makes Detected "?" only if it has a prediction of 10 counts or more by itself. "Background too low" lists every such sample, whatever its result.
- A sample with no net rate has "-" for its decision level, its detection limit and Detected.

## With `--min-live`
README.md says what counts toward the time, and what waits for it.
- A value that isn't a whole number, 0 or more, is refused, and so is one above 2⁶³ − 1.
- A sample that hits its cap short of that time is listed under "Limit not met" only if its detection limit is above its `limit_cps`, like any other.
