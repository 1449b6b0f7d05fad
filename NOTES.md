# Notes

## Open questions
- **How wide is a peak?** The spec doesn't say how to tell a peak from drift or noise, and only
  their widths differ. So each run states the width of its narrowest peaks, as other integrators ask.
- **May two peaks have the same name?** Here they may. Each is named by its own time, since a peak
  has been sent before a later and closer one is known.
- **Who may connect?** The spec has no accounts, so anyone who can reach the port may. Nothing is
  saved, and no connection can see another's data.

## Rules that must always hold
1. The areas of divided peaks add up exactly to their cluster's area, in whole counts.
2. A peak that hit the detector's ceiling is always reported and flagged, and no other peak is.
3. A peak that fits two expected names is reported as ambiguous, and never as just one of them.
4. No part of my signal is counted twice.
5. Drift and noise aren't reported as peaks, and drift doesn't add to a peak's area.
6. I get a peak once its cluster is over, without waiting for the run to end.
7. My results depend only on my own run, and not on how it was split into lines or who else is
   connected.

## Other rules
- A peak must stand 8 times the noise above the baseline, unless it hit the ceiling. A valley must be
  that deep on both sides, and at least 1% as deep as the signal there is high. So a shoulder with no
  valley is part of its neighbor.
- The noise is never taken as less than half a count. That's also its value until about three widths
  of baseline have been seen, so a shorter run may report noise as peaks, marked `cut_short`.
- Two peaks each get half of the sample at their valley, and the later one gets an odd count.
- A sample below the baseline takes away from its peak's area. Dips aren't reported.
- A peak's time is the center of its top quarter, to the nearest sample. A saturated peak's is the
  middle of its samples at the ceiling, and its height and area are only what was recorded.
- A cluster is known to be over after about three widths of quiet baseline, or up to about twenty if
  the baseline has shifted. Clusters with less quiet between them are reported together, after the
  last.
- A signal that hasn't settled in 250,000 samples is reported as `cut_short`, and the run goes on. A
  peak across that cut is reported in two parts.
- If a run is interrupted by a bad line, silence, a shutdown or the client closing its side, the
  peaks so far are still sent, but `done` isn't. No sample of a bad or unfinished line is used.
