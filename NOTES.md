# Notes

## Rules that must always hold
1. No part of my signal is counted twice, and the areas of a cluster's peaks add up exactly to its
   area, in whole counts. Skimming only moves area from riders to their parent, and changes no other
   peak.
2. A peak that hit the detector's ceiling is always reported and flagged, however long the signal
   takes to settle, and no other peak is flagged.
3. A reported peak that fits two expected names is ambiguous, and never named as just one of them. A
   saturated peak fits every name that's expected under its flat top.
4. Peaks are told from the baseline and its noise. Drift, steps, corners and noise aren't reported
   as peaks, and drift doesn't add to an area. So a peak with clear baseline on both sides has the
   same area, within 3%, whatever the baseline did earlier. Within the filter limits, at most one
   blank run in 100 has a false peak, and at least 19 in 20 peaks of twelve times the true noise are
   found.
5. I get a peak once its cluster is over, without waiting for the run to end.
6. My results depend only on my own run, and not on how it was split into lines or who else is
   connected.
7. A peak that isn't saturated has a height and an area above zero.
8. I can work every area out again from my signal and the reply: no sample in a peak is changed
   unless its time is in `glitches`.
9. `footing` tells me whether the baseline shifted. A cluster is never `steady` if a jump or another
   shift could move one of its areas by about 3%, however small that peak is beside its neighbors. A
   right peak on a flat baseline is seldom `shifted`, whatever peaks came before it.
10. On a tail that halves in half a width to four widths, take one rider that's up to 1.5 widths
    wide and 500 times the noise high. If it has a valley and meets RATIO, its area is within 10% in
    at least 19 runs of 20.
11. `least` never hides a peak whose area is AREA or more, or changes its time, height, area or
    names.
12. A tall peak on a flat baseline is never silently lost, alone or in a row.
13. A run that keeps to the protocol gets all of its peaks and then `done`. If the server hasn't the
    memory or the time that README.md gives, I get an `error` that says so.

Rules 4, 9, 10 and 12 hold within what README.md gives under "Limits".

## Other rules
- Two peaks may get the same name, since each is named by its own time or flat top.
- A peak must stand 8 times the noise above the baseline, or more on a curving drift, unless it hit
  the ceiling. A valley must be 8 times the noise deep on both sides, and at least 1% as deep as the
  signal there is high.
- The noise is never taken as less than half a count. That's also its value until about three widths
  of baseline have been seen, so a shorter run may report noise as peaks, marked `cut_short`.
- If the sample at a valley has an odd count to share, the later peak gets it.
- A peak that touches a dip has only what's above the baseline. The peaks in a hollow with a level
  bottom stand on that bottom.
- An unsaturated peak's time is the center of its top quarter, to the nearest sample, or that of its
  highest sample if the center isn't above the baseline.
- An unsaturated peak whose area would be zero or less joins the one before it in its cluster, or
  else the next. If nothing above zero is left, the cluster isn't reported. Two neighbors that would
  have the same time are one peak.
- A rider starts only once its parent is halfway down to their valley, and ends before the valley
  with the next peak. Where that's a main peak, it keeps whatever of the rider lies beyond.
- A glitch whose neighbors' mean reaches the ceiling counts as being there, so it flags any peak
  that it's in.
- A cluster is known to be over after about three widths of quiet baseline. If the baseline has
  shifted, it takes about eight, or up to twenty if the shift is small or the baseline curves, unless
  the signal comes back to the new baseline after another peak. After a corner up, it takes up to
  sixteen either way. Clusters with less quiet between them are reported together, after the last.
- A peak across the cut at 250,000 unsettled samples is reported in two parts, and `least` judges
  each part by itself.
- A run that's interrupted gets no `done`, and no sample of a bad or unfinished line is used.
