# Notes

## Rules that must always hold
1. A half hour is never reported as measured if its air is still, in all or along the wind, or if its
   wind is light.
2. A half hour with too few sound samples is never reported as measured. A sample that's stuck,
   wild or a spike counts as missing.
3. A filled-in half hour is labeled wherever it appears, and every total says how much was filled in.
   EXPORT has no labels, so it carries no estimates.
4. Samples are paired by their corrected times, so a lost, repeated or overtaken packet never shifts
   the rest.
5. A total is exactly the sum of its half hours, and a gap is never counted as zero.
6. Once a half hour is closed, what was measured in it never changes, and no crash loses it.
7. Short of a crash, or a stop while it can't save, every sample that the collector reads ends up in
   a count of STATUS. One that's counted as kept belongs to one of the half hours that PERIODS
   lists, however its time is written, and a kept profile reading belongs to one of their marks.
8. A sample that's wild, or stuck within its half hour, has no part in any friction velocity, tilt,
   delay or flux. For gas past a half hour's end, it's that 30 s which says what's wild.
9. With the same samples kept, a steady drift in the gas changes neither flux nor grade, beyond
   rounding.
10. A poor half hour's own flux is never part of a total or an estimate.
11. Neighboring half hours share one set of levels at their mark, which never changes once it's
    closed. So over any unbroken run of storages, gas that builds up and leaves again adds to zero,
    beyond rounding.
12. A net flux is reported as measured only if both its flux and its storage were. Unknown storage is
    never counted as zero.
13. With the same samples kept, profile readings never change an answer to plain PERIODS, DAYS or
    TOTAL.
14. In EXPORT, every half hour of the dates has exactly one row, and each row ends where the next
    begins. No cell is ever empty, and an absent value is never written as zero.
15. With 128 MB of memory or more, no backlog ends the collector, or stops half hours from closing.

## Other rules
### Samples
- The gas reading is a dry mole fraction, as from a closed-path analyzer at the end of a tube. So
  there's no correction for water vapor or for the air's expansion.
- The 200,000 samples that can wait for the disk include any that were sent twice. A count of those
  that couldn't wait reaches STATUS and the log with the next save. Requests may wait for the disk.
- Only a sample or a reading that would have been kept is `dropped` for lack of memory, and it
  doesn't start `--settle` again. As memory fills, readings are dropped first, then samples that
  would open a half hour, and last those for one that's open.
- Samples and readings share the memory, so readings that were kept leave a backlog less room.
- A half hour that has 90% of its samples closes as usual, even if the rest were dropped. Those are
  then `late` if they're sent again. The same goes for a mark that has every height.
- If a failed save turns out to have worked, what was in it is counted twice in STATUS. Its samples
  are saved only once.
- A spike is a run of up to 3 samples that's over 7 robust standard deviations from its neighbors,
  and over 0.5 m/s, 1 °C or 1 µmol/mol. Within each five minutes, the first to go are those that are
  that far from its median and from the samples on both sides of their run. Each of the rest is then
  compared with the median of the 7 samples around it.
- A value is stuck if the first and last samples of its run are at least 10 s apart, even if some
  between them were lost.
- A run goes on through a jump of over 0.5 m/s or 1 µmol/mol, if the value is back within 10 s and
  the jump has fewer samples than the two parts around it. If the run is stuck, its jumps go too.
- The five minutes for a median or a deviation go by the clock, from :00, :05 and so on. Of two
  middle values, the median is the larger.
- Gas from a half hour's first 30 s also goes to the one before, since it may have been in the tube.
  There it's held only to a median and a deviation of its own, and counts in `faulty_samples` if
  it's removed. It's counted as kept if either half hour takes it, unless the other had no room.

### Half hours
- The flux leaves out fast eddies that the tube smooths away.
- Air is also still if the standard deviation of the sensor's own w is under `--still-below`. If that
  or its friction velocity along the wind is what's under, `ustar` is the lesser of those two.
  Friction along the wind counts by its size, whatever its sign.
- A gap of over 1.5 times the time between samples counts as a loss, even if it's only jitter. So
  stamps that jitter by 0.4 of that time cost about a tenth of the coverage.
- A half hour that an older release closed as good or fair keeps its flux and grade, even if today's
  rules would refuse it, and still feeds totals and estimates.
- A sample that came in time and is waiting for the disk keeps its half hour open, and a reading does
  the same for its mark.
- A half hour that had no samples can still become measured if a logger sends its backlog.
- A pair's corrected times may differ by 0.6 of the time between samples.
- No delay is found if the best one's correlation is no more than 0.15. Whenever none is found,
  `--tube-delay` is used.
- The search uses only gas that's from this half hour at every delay that's tried. The straight
  line that fits that gas best is taken out for the search. A drift that's large and far from
  straight can still hide the delay.
- The flux's drift is fitted by the gas's own stamps, and a sample that's in two pairs counts twice.
- If samples are too few and the air is still, the reason given is `too_few_samples`.

### Profile readings and marks
- A height goes by its value, so `40.5`, `40.50` and `40.500` are the same, in a reading or in
  `--profile-heights`. Without that option, every reading is `implausible`.
- A reading is a repeat if it has the same time and height as another, and all heights share one
  second's 100 places.
- A reading with several faults is counted under the first of `implausible`, `too_old` or
  `in_future`, `between_marks`, `late`, `repeated` and `crowded`.
- A mark that lacks a height stays open until a day passes with no new reading, and one with no
  readings stays open for a logger's backlog. Marks and half hours close independently.
- A mark is closed under the heights and `--pressure` of that moment, and keeps them. Its readings
  at heights that are no longer listed aren't used. If none are listed, it lacks a height.
- A net row is `pending` until a mark that has every height is closed. For a mark that lacks one, it's
  pending only for the 5 minutes and `--settle`, which each new reading starts again.
- The limit of ±100 applies to the storage as it's shown, and not to the net flux.

### Estimates and export
- A half hour before the tower's first day is filled in too, if it has an estimate.
- A net estimate has the same windows as a plain one, but finds its own nearest. So its window and
  its `days_used` can differ from those in PERIODS.
- In EXPORT, the last half hour of 9999-12-31 ends at `1000001010000`, the only stamp with 13 digits.
