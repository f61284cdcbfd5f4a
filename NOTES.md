# Notes

## Open questions
SPEC.md is a short brief, so these were decided without the owner.

1. **What do the instruments send?** No format is given. The collector reads lines of text, each
   stamped by the instrument's own clock, so a real tower needs a logger that writes them.
2. **Is the gas reading a dry mole fraction?** It's taken to be, as from a closed-path analyzer at
   the end of a tube. So there's no correction for water vapor or for the air's expansion.
3. **Should the exchange include gas that builds up under the canopy, or fast eddies that the tube
   smooths away?** It includes neither. The first needs sensors below the top of the tower, and the
   second needs the tube's measured response.
4. **How still is still, and how many missing samples are too many?** A friction velocity under
   0.2 m/s, by day or night, which a site can change. More than a tenth of the samples.
5. **Should raw samples be kept for later study?** They're removed once their half hour is closed,
   so a changed setting applies only to half hours that are closed afterward.

## Rules that must always hold
1. A half hour with still air is never reported as measured.
2. A half hour with too many missing samples is never reported as measured.
3. A filled-in half hour is labeled wherever it appears, and every total says how much was filled in.
4. Samples are paired by their corrected times, so a lost, repeated or overtaken packet never shifts
   the rest.
5. A total is exactly the sum of its half hours, and a gap is never counted as zero.
6. Once a half hour is closed, what was measured in it never changes, and no crash loses it.
