# Notes

## Open questions about the spec
There are none.

## Rules that must always hold
README.md explains the terms.
1. Every count that was started is recorded with its live time and total counts, or aborted and discarded. Nothing is half-recorded.
2. A detector runs at most one count at a time, and a sample is on at most one detector.
3. A slice's sample and background seconds are never negative, and add up exactly to the slice.
4. A sample is counted until it reaches its target or its cap, or is found below its limit, unless the run is stopped or no detector can count it. The report says which. It's counted no further, and never past its cap, even to make up `--min-live`.
5. No sample is "reached target" or "below limit" with less sample live time than `--min-live`, or with a silent turn in its net rate.
6. A sample is "below limit" only with `--limits`, and only if it isn't detected and its detection limit is at most its `limit_cps`. A detector that counts nothing, and is listed above 0, never passes one that way.
7. Exit code 0 means that every sample has a net rate, with no silent turn in it.
8. A run ends by itself, whatever fails.
9. With the default rests, once counting has begun, a single outage that fails every count for under half an hour puts no detector out of service, and leaves no sample short of its target, its cap and a result of "below limit".
10. No run drops a sample or detector that's listed on its own line.
11. `--log` never changes a file that holds anything but a log.

## Other rules
### Lists and options
- A slice and a cap are whole seconds, and at least 2. A target is above 0% and at most 100%. `--min-live` and `--rests` are whole numbers from 0 to 2⁶³ − 1. With `--limits`, a `limit_cps` is blank or a finite number above 0.
- Spaces and tabs around a heading or a cell are dropped.
- An LF or a CR in any cell or heading, or an unclosed quote, is refused at the first line that has one, ahead of any other fault in the list's rows or columns.
- An empty list is refused, and so is a name or an address that's listed twice, whatever its case. A real run also looks up each address once, at the start, and is refused if two lead to the same IP address and port. A name that can't be looked up isn't compared.
- With `--limits`, a sample list with no `limit_cps` is refused if any heading contains "limit", in any case. The refusal names each one.

### Slices and the queue
- No sample is started until every detector has been cleared, or is out of service.
- A detector takes the first queued sample, in the list's order, that has used no turn on it, or else the first that has used one.
- A slice counts the background first, and each share is one count. Every turn starts afresh with an even slice and its own background, even on a detector that had the sample before, or with one second of the cap left. Later slices bring its totals toward the best ratio, so one side may get a whole slice.
- In the split, the listed rate weighs as much as ten minutes of measurement, and dead time is allowed for.
- A cap covers the preset seconds of every recorded count, and none of an aborted one. It cuts the last slice short, but `--min-live` shortens no count.

### Figures and results
- A turn is in the net rate only if it counted both the sample and the background. One that isn't can't make a sample low or silent, but its time is in the report's live times and counts toward `--min-live`.
- A total of zero counts is taken to be as uncertain as one count.
- Once a sample has its `--min-live`, exactly or more, it's tested for its target and its judgment after every count of either kind, including the one that uses up its cap. Having met either earlier counts for nothing. A net rate of zero or less never reaches a target.
- Every comparison uses unrounded values. An exact tie reaches the target, and so does a miss by up to half a part in a billion, which covers the rounding for totals of up to 10¹¹ counts. A tie with `limit_cps` gets no margin, so rounding can make a sample miss it.
- The decision level is (0.4 (R − 1) + 0.677 (R + 1) + 1.645 √V) / S, and the detection limit is (2.71 (R + 1) + 3.29 √V) / S, over the turns in the net rate. S is the sample's live seconds, and R is S over the background's. V adds up (n + 0.4) r (1 + r) for each turn, where n is its background counts, and r is its sample live time over its background live time.
- A sample that was judged to be detected is never judged again, on any detector. Its Detected column still follows all of its counting, so it may end as "no".

### Low and silent turns
- Each turn is held to its own detector's listed rate, even after the sample has moved. A background of exactly a tenth of its prediction isn't low. The 10 counts that bring a "?" have to be predicted for that turn alone.
- A stretch is a turn's recorded counts of 0 in a row, and aborted counts don't break it. Each was due its live time times a rate. That's the turn's rate for its own kind, sample or background, before the stretch, if that kind had 30 counts or more. Otherwise it's the listed rate.
- Once a stretch was due 30 or more, however the arithmetic rounds, the turn is silent for good, with or without `--limits`. Its detector stays in service, keeps its sample and gets no warning.

### Failures and stops
- A count is aborted if the detector reports a fault, hangs up, sends a bad reply, reports no live time or more than the preset, or is two minutes late. After ten seconds the detector is cleared, and the count is made again. So a fault that passes within twenty seconds costs no sample its turn.
- After three aborts in a row, a detector is cleared and rests even if there's nothing left for it to take, and the end of the run waits for that. Each rest is announced by one warning that names the detector.
- A detector gets three attempts at clearing, ten seconds apart and of up to two minutes each, and three more after each rest.
- SIGTERM and SIGHUP stop a run as Ctrl-C does, and cut a rest short. Each detector that isn't known to be empty then gets one attempt at clearing, which may be one that's under way, and the program ends by the signal. A second Ctrl-C ends it at once.
- A run can't be resumed. After a crash, the log has the counts that had ended.

### The report
- A sample with no net rate is unfinished, even if its cap is used up, and has "-" for the figures that need one. The Detector column names each detector once.
- "Background too low" and then "Detector went silent" name their samples in the list's order, whatever their results, and one can be in both. With `--limits`, either makes Detected "?".
- "Limit not met" lists just the samples that hit their caps with "no" and a detection limit above their `limit_cps`, whether or not they have their `--min-live`.
- The unfinished samples are listed as "when the run was stopped" if it was, and otherwise as "after detector failures".
- A detector that went out of service without confirming that it's empty is named with the sample that it may still hold.

### The log
- The log never holds half a row. If a row can't be saved, counting goes on.
- A log can't be one of the lists, or the file that the report or the warnings go to, or be used with `--simulate`.
- A file is taken for a log by its first line alone, which has to be exactly the header, with no byte-order mark, ended by LF, CRLF or nothing. That's checked for every row, so a file that takes the log's place during a run is left alone, and the row is missing.
