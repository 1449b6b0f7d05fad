# Notes

## Open questions
- Should a small peak that touches a far taller one's tail be marked, in a run without `skim`? The
  straight drop gives it the tail beneath it, which can nearly double its area. The baseline didn't
  move, so it's `steady`, and rule 17 is read as being about shifts.

## Rules that must always hold
1. The areas of divided peaks add up exactly to their cluster's area, in whole counts.
2. A peak that hit the detector's ceiling is always reported and flagged, and no other peak is.
3. A peak that fits two expected names is reported as ambiguous, and never as just one of them.
   Names don't keep `least` from leaving it out.
4. No part of my signal is counted twice.
5. Drift, steps, corners and noise aren't reported as peaks, and drift doesn't add to a peak's area.
6. I get a peak once its cluster is over, without waiting for the run to end.
7. My results depend only on my own run, and not on how it was split into lines or who else is
   connected.
8. A peak with clear baseline on both sides has the same area, within 3%, whatever the baseline did
   earlier in the run.
9. A peak that isn't saturated has a height and an area above zero.
10. I can work every area out again from my signal and the reply: no sample in a peak is changed
    unless its time is in `glitches`.
11. A cluster with a jump in it is never `steady`, unless the jump is too small to move an area by
    about 3%.
12. Within the filter limits, at least 19 in 20 peaks of twelve times the true noise are found, and
    at most one blank run in 100 has a false peak.
13. Skimming only moves area from riders to their parent. Together they have exactly the area that
    they'd have without `skim`, and every other peak is unchanged.
14. On a tail that halves in half a width to four widths, take one rider that's up to 1.5 widths
    wide and 500 times the noise high. If it has a valley and meets RATIO, its area is within 10% in
    at least 19 runs of 20.
15. `least` never hides a peak whose area is AREA or more, or changes its time, height, area or
    names. Without `least`, nothing is left out.
16. A tall peak on a flat baseline is never silently lost, alone or in a row.
17. A tall neighbor never makes a small peak's wrong area pass for `steady`.
18. A saturated peak is never named as one substance when another is expected under its flat top.
19. A right peak on a flat baseline is seldom marked `shifted`, whatever peaks came before it.

README.md gives the limits of rules 5, 8, 11, 12, 14, 16, 17 and 19, from "Overloaded peaks and
close rows" to "Skimming".

## Other rules
- Two peaks may get the same name, since each is named by its own time or flat top.
- A peak must stand 8 times the noise above the baseline, or more on a curving drift, unless it hit
  the ceiling. A valley must be 8 times the noise deep on both sides, and at least 1% as deep as the
  signal there is high. So a shoulder with no valley is part of its neighbor.
- The noise is never taken as less than half a count. That's also its value until about three widths
  of baseline have been seen, so a shorter run may report noise as peaks, marked `cut_short`.
- Two main peaks each get half of the sample at their valley, and the later one gets an odd count.
- A sample below the baseline takes away from its peak's area. Dips aren't reported, and a peak that
  touches one has only what's above the baseline. A hollow with a level bottom isn't a dip but a
  lower baseline, and the peaks in it stand on that.
- A peak's time is the center of its top quarter, to the nearest sample, or that of its highest
  sample if the center isn't above the baseline. A saturated peak's is the middle of its samples at
  the ceiling, and its height and area are only what was recorded.
- An unsaturated peak whose area would be zero or less joins the one before it in its cluster, or
  else the next. If nothing above zero is left, the cluster isn't reported. Two neighbors that would
  have the same time are one peak.
- A rider starts only once its parent is halfway down to their valley, and ends before the valley
  with the next peak. Where that's a main peak, it keeps whatever of the rider lies beyond.
- A glitch at a valley is listed in both peaks, and one outside any peak isn't reported. One whose
  neighbors' mean reaches the ceiling counts as being there, so it flags any peak that it's in.
- A cluster is known to be over after about three widths of quiet baseline. If the baseline has
  shifted, it takes about eight, or up to twenty if the shift is small or the baseline curves, unless
  the signal comes back to the new baseline after another peak. After a corner up, it takes up to
  sixteen either way. Clusters with less quiet between them are reported together, after the last.
- A signal that hasn't settled in 250,000 samples is reported as `cut_short`, and the run goes on. A
  peak across that cut is reported in two parts, and `least` judges each part by itself.
- If a run is interrupted by a bad line, silence, a shutdown or the client closing its side, the
  peaks so far are still sent, but `done` isn't. No sample of a bad or unfinished line is used.
