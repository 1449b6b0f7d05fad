# Notes

## Open questions
- **How wide is a peak?** The spec doesn't say how to tell a peak from drift or noise, and only
  their widths differ. So each run states the width of its narrowest peaks, as other integrators ask.
- **May two peaks have the same name?** Here they may. Each is named by its own time, since a peak
  has been sent before a later and closer one is known.
- **Who may connect?** The spec has no accounts, so anyone who can reach the port may. Nothing is
  saved, and no connection can see another's data.

## Rules that must always hold
1. The areas of divided peaks add up exactly to their cluster's area, in whole counts.
2. A peak that hit the detector's ceiling is always reported and flagged, and no other peak is.
3. A peak that fits two expected names is reported as ambiguous, and never as just one of them.
4. No part of my signal is counted twice.
5. Drift and noise aren't reported as peaks, and drift doesn't add to a peak's area.
6. I get a peak once its cluster is over, without waiting for the run to end.
7. My results depend only on my own run, and not on how it was split into lines or who else is
   connected.
