# Reviews

## 2027-01-07, at 5a213ca
**No bug found.** The cases below follow the rules as they're written, but could hurt a user.

### What was tried
All of it used the built program, with detectors on real sockets or `--simulate`.
- The 21 given cases, and 200 random runs with faults and dead time, with and without `--limits` and `--min-live`. A separate model, replayed over each log, agreed on every result, net rate, uncertainty, limit and exit code, for 1,466 samples, of which 106 had more than one turn.
- Three real outages of 29.5 minutes, with faults, no replies and dropped connections. Every sample reached its target.
- Bad, overlong and stray replies, a bad vial among good ones, and a detector that's down at the start.
- Each signal, once and twice, `nohup`, a closed terminal, `kill -9` and a full disk for the report.
- Lists with odd names, headers, quotes and line ends, or read from pipes and links. One address in many spellings. The edges of `--min-live`, `--slice` and caps.
- A log that's a link, a pipe, a list, locked, removed during the run, or shared by two runs.
- Rehearsals of 2,000 samples at backgrounds from 0 to 5 cps. At most 5% of the samples at their `limit_cps` passed as "below limit". 10,000 samples on 100 detectors took 45 s.

### For the owner to decide, worst first
1. **With `--min-live`, a silent detector can turn a good result into a wrong "reached target".** Its zeros add live time and lower the net rate, but hardly change the relative uncertainty. Should it be warned of, or get "?"?
   - The sample is `std,5,3600`, at a true 42 cps. The detector, listed at 0.5 cps, answers two counts properly and then gives full live times with 0 counts. Without `--min-live`, that's 42.0 ± 1.2. With `--min-live 600 --limits`, it's **1.951 ± 0.058, "yes", "reached target"**, with exit code 0 and no warning.
   - If the first detector fails after those two counts, and the sample moves to one that's listed at 0.002 cps and counts nothing at all, it's 2.026 ± 0.058, and passes likewise. README.md said that such a detector "passes no sample", which holds only for "below limit", as in rule 11.
2. **A dead detector can report an active sample as clean, with exit code 0.** README.md names these gaps. Each sample here is a true 42 cps.
   - It's listed at 0.5 cps and goes silent after its first background: `std,1,3600` with a limit of 0.2 is "below limit". So it is on a detector that's listed at 0 and counts nothing.
   - It's listed at 0.002 cps and counts nothing for a cap of 7200 s: Detected is "no", with a detection limit of 0.0023, and "hit cap".
   - Without `--limits`, nothing is checked: 0.0000 ± 0.0021 and "hit cap", after 3,108 s with no background count where 0.5 cps is listed.
3. **A background that's far too high isn't checked.** With 5 cps measured where 0.5 is listed, and 2 cps gross, a sample is −3.00 ± 0.12 and "below limit", with exit code 0. Should a net rate that's 25 standard deviations below zero pass?
4. **A cap can end a sample short of `--min-live`, with exit code 0.** This is the open question in NOTES.md. `std,1,600` with `--min-live 600` could never have passed, yet it's counted, and ends as "hit cap" with 521 s and 0.73%. A cap of three times `--min-live` can fall short too: a blank got 337 s of 1,800, where 0.5 cps was listed as 30, its counts per minute.
5. **A moved sample mixes the detectors' efficiencies.** 40 cps on one and 20 on the next gave 20.97 ± 0.21 and "reached target", with exit code 0. The owner has settled this.
6. **Loose targets pass blanks.** With `--limits`, 0.5 cps of background and a cap of 7200 s, 19% of blanks were detected at a 50% target, and 6% at 30%. Without `--limits`, and with a cap of 3600 s, 58% "reached" a 100% target.
7. **A log that's removed during a run is begun again without a warning.** It had two of the run's four counts, and the exit code was 0, though README.md gives 1 for a log that's missing a count. That suits a log that's been rotated, and hides one that's been lost.
8. **A changer that jams for a few minutes can leave a sample unfinished,** since backgrounds still work and each turn is then used. With one detector and one sample, a jam of 150 s did it. The exit code is 1.
9. **A short fault can keep a blank from ever being judged.** At 0.01 cps, a first background of 30 s usually has no counts, so a turn that ends there stays low. Three aborts made a blank take its cap of 7,200 s, where it otherwise took 584 s.
10. **Two runs can give one detector two counts at once,** and neither warns. The owner has settled this.
11. **Smaller things.** With `--limits`, a column headed `Limit_cps` is ignored without a warning, so no sample has a limit. The log writes `-20C blank` as `'-20C blank`, and likewise for `+` and `=`, so those names don't match the list.

## 2027-01-07, at c543d6d
**One small bug.** It gives a wrong Result or an extra count, and no wrong figure.

### What was tried
All of it used the built program, and looked where the review above didn't.
- Counts in real time, of up to 660 s, with another detector waiting throughout. Replies that are 115 s late, sent a byte at a time or ended by CRLF. IPv6, an adapter that drops idle connections, and a run that's suspended for 200 s.
- 1,000 runs on six faulty detectors, with a signal at a random moment, from start-up on. In the 801 that got as far as a report, it agreed with the log, and every detector was last told to clear. The rest had sent no command. Also stops during a slow clearing and a hung one.
- 22 rehearsals of 2,000 samples, with slices from 2 to 1,200 s and backgrounds from 0.001 to 50 cps. At most 5.5% of blanks were detected, and at most 3.4% of samples at their limit passed as "below limit".
- 239 pairs of counts that land exactly on a target. The largest counts, and the smallest live times.
- Lists with ditto marks, repeated columns, spreadsheet numbers and lookalike names, or that are cut short or changed during the run.
- A log that's cut short, is some other file or can't grow. Closed and full outputs, `tee`, and too few file descriptors.
- 300 detectors on sockets. A rehearsal of 96 samples on 16 detectors, with caps of 60,000 s, took 21 s. One of 3,000 samples on 2,000 detectors took 147 s.

### Bugs
1. **A sample that's exactly at its target can be reported as "hit cap", or counted further.**
   - **Input:** the sample `a,10,60`, on one detector that's listed at 2.4 cps. It answers `BACKGROUND 30` with `DONE 30 72`, and `SAMPLE 30 a` with `DONE 30 252`.
   - **Right answer:** "reached target". The net is 252 − 72 = 180 counts, and its uncertainty is √324 = 18, which is exactly 10%. SPEC.md stops a sample when its uncertainty reaches the target, and rule 6 counts it no further. With 100 and 300 counts, also exactly 10%, the program does say "reached target".
   - **What it did:** it printed 6.00 ± 0.60, "10.00" against a target of 10, "hit cap", and "Hit the time cap: a", with or without `--limits`. With a cap of 3600, it ordered another count.
   - **How often:** 59 of the 239 exact ties were missed, such as 288 and 1,008 counts at 5%. Ties are rare, but do come by chance: a rehearsal of 10,000 such samples, with an `expected_cps` of 6, printed that row 18 times.

### For the owner to decide, worst first
These are in addition to those above.
1. **Ditto marks in a list drop samples, with exit code 0 and no warning.** In a hand-typed list with a `note` column, the rows `b,5,600,"` and `c,5,600,"` are valid CSV for one row with a note of two lines. So `c` was never counted, and the report doesn't name it. Should a cell that spans lines be refused?
2. **Ctrl-C loses the report of `countq … | tee report.txt`,** since it ends `tee` too. The file was empty, though a sample had finished. With `2>&1`, nothing says so. The detectors were cleared and the log was whole, but without `--log` nothing of the night is left. `tee -i` keeps the report. README.md could say so.
3. **A detector that dies for good holds back a sample that it was never asked to load.** It answered the first `CLEAR`, and then hung up on everything, so its only count was a background. With `--rests 2`, its sample ended as unfinished while a working detector stood idle, and the report said that it "may still hold" it. The exit code is 1. That's as NOTES.md says.
4. **The report doesn't name a detector that never finished a count,** if the others finish before its rests run out. One that answered every count with `FAULT` left only "3 aborted", its warnings and exit code 0. One that fails only sample counts also spends other samples' caps on its backgrounds: `s0,5,90` hit its cap, where five like it reached their targets.
5. **One wild count passes as activity.** A blank at 0.5 cps had one count of 30,000 in 30 s, as from electrical noise, and then 572 s at background. With `--limits --min-live 600`, it was 49.79 ± 0.30, "yes" and "reached target". A sample's counts aren't compared with each other.
6. **`--log` adds to any file that isn't in use by the run.** Given an old sample list by mistake, it added its rows to that, with no header and no warning.
