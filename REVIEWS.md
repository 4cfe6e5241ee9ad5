# Reviews

## 2027-01-07, at 5a213ca
**No bug found.** The cases below follow the rules as they're written, but could hurt a user.

### What was tried
All of it used the built program, with detectors on real sockets or `--simulate`.
- The 21 given cases, and 200 random runs with faults and dead time, with and without `--limits` and `--min-live`. A separate model, replayed over each log, agreed on every result, net rate, uncertainty, limit and exit code, for 1,466 samples, of which 106 had more than one turn.
- Three real outages of 29.5 minutes, with faults, no replies and dropped connections. Every sample reached its target.
- Bad, overlong and stray replies, a bad vial among good ones, and a detector that's down at the start.
- Each signal, once and twice, `nohup`, a closed terminal, `kill -9` and a full disk for the report.
- Lists with odd names, headers, quotes and line ends, or read from pipes and links. One address in many spellings. The edges of `--min-live`, `--slice` and caps.
- A log that's a link, a pipe, a list, locked, removed during the run, or shared by two runs.
- Rehearsals of 2,000 samples at backgrounds from 0 to 5 cps. At most 5% of the samples at their `limit_cps` passed as "below limit". 10,000 samples on 100 detectors took 45 s.

### For the owner to decide, worst first
1. **With `--min-live`, a silent detector can turn a good result into a wrong "reached target".** Its zeros add live time and lower the net rate, but hardly change the relative uncertainty. Should it be warned of, or get "?"?
   - The sample is `std,5,3600`, at a true 42 cps. The detector, listed at 0.5 cps, answers two counts properly and then gives full live times with 0 counts. Without `--min-live`, that's 42.0 ± 1.2. With `--min-live 600 --limits`, it's **1.951 ± 0.058, "yes", "reached target"**, with exit code 0 and no warning.
   - If the first detector fails after those two counts, and the sample moves to one that's listed at 0.002 cps and counts nothing at all, it's 2.026 ± 0.058, and passes likewise. README.md said that such a detector "passes no sample", which holds only for "below limit", as in rule 11.
2. **A dead detector can report an active sample as clean, with exit code 0.** README.md names these gaps. Each sample here is a true 42 cps.
   - It's listed at 0.5 cps and goes silent after its first background: `std,1,3600` with a limit of 0.2 is "below limit". So it is on a detector that's listed at 0 and counts nothing.
   - It's listed at 0.002 cps and counts nothing for a cap of 7200 s: Detected is "no", with a detection limit of 0.0023, and "hit cap".
   - Without `--limits`, nothing is checked: 0.0000 ± 0.0021 and "hit cap", after 3,108 s with no background count where 0.5 cps is listed.
3. **A background that's far too high isn't checked.** With 5 cps measured where 0.5 is listed, and 2 cps gross, a sample is −3.00 ± 0.12 and "below limit", with exit code 0. Should a net rate that's 25 standard deviations below zero pass?
4. **A cap can end a sample short of `--min-live`, with exit code 0.** This is the open question in NOTES.md. `std,1,600` with `--min-live 600` could never have passed, yet it's counted, and ends as "hit cap" with 521 s and 0.73%. A cap of three times `--min-live` can fall short too: a blank got 337 s of 1,800, where 0.5 cps was listed as 30, its counts per minute.
5. **A moved sample mixes the detectors' efficiencies.** 40 cps on one and 20 on the next gave 20.97 ± 0.21 and "reached target", with exit code 0. The owner has settled this.
6. **Loose targets pass blanks.** With `--limits`, 0.5 cps of background and a cap of 7200 s, 19% of blanks were detected at a 50% target, and 6% at 30%. Without `--limits`, and with a cap of 3600 s, 58% "reached" a 100% target.
7. **A log that's removed during a run is begun again without a warning.** It had two of the run's four counts, and the exit code was 0, though README.md gives 1 for a log that's missing a count. That suits a log that's been rotated, and hides one that's been lost.
8. **A changer that jams for a few minutes can leave a sample unfinished,** since backgrounds still work and each turn is then used. With one detector and one sample, a jam of 150 s did it. The exit code is 1.
9. **A short fault can keep a blank from ever being judged.** At 0.01 cps, a first background of 30 s usually has no counts, so a turn that ends there stays low. Three aborts made a blank take its cap of 7,200 s, where it otherwise took 584 s.
10. **Two runs can give one detector two counts at once,** and neither warns. The owner has settled this.
11. **Smaller things.** With `--limits`, a column headed `Limit_cps` is ignored without a warning, so no sample has a limit. The log writes `-20C blank` as `'-20C blank`, and likewise for `+` and `=`, so those names don't match the list.
