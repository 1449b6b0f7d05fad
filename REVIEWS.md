# Reviews

## 2027-01-07, at 02f5654

Two bugs were found, both in judging the baseline. Each gives a wrong area that's marked `steady`.

Unless said, a run is `run 10 10000000 6`, 9,000 samples with no noise, and `end`. Sample n is at
t = n / 10, and is rounded once. A peak (c, H) adds H × 2^(−(t − c)² / 9), and a dip takes that away.

### Bugs

**1. A tall peak hides a shift in the baseline under a small one.**
- Input: the peaks (300, 100,000) and (318, 2,000). The baseline is 10,000 until t = 322, falls in a
  straight line to 9,000 at t = 328, and stays there.
- Right answer: the cluster is `shifted`, or else the small peak's area is within about 3% of
  127,732. README.md says that a step or a corner within four WIDTHs marks a cluster unless it's too
  small to matter, and that `footing` says how far to trust a cluster's areas.
- What it did: the small peak has **231,696, which is 81% high, and the cluster is `steady`**. With
  no tall peak, or with one only 2,000 high, the same step gives `shifted`.
- The peaks needn't touch. With the small one at 335 and the fall from 339 to 345, it has 194,588,
  which is 52% high, and is `steady`.
- A corner does it too. Take the peaks (300, 1,000,000) and (318, 2,000), on a baseline of 100,000
  that falls by 100 a second from t = 318. The small peak has 224,399, which is 76% high, and is
  `steady`. Without the tall peak it's `shifted`.
- It isn't rare. With noise of 5 counts, all of 18 runs were `steady`, with steps of 300, 1,000 or
  −1,000 at three times, beside a peak of 100,000 or 1,000,000. In 11 the area was over 10% out.

**2. Two dips that overlap make a false peak, and add to a true one.**
- Input: `expect 294 0.5 caffeine`, a flat baseline of 10,000, the dips (280, 5,000) and
  (286, 5,000), and the peak (315, 2,000).
- Right answer: one peak, at 315.000, with an area of 127,732. README.md says that dips aren't
  reported and don't add to a peak beside them. That's the reply if the second dip is at 285 or 287.
- What it did: one `steady` cluster, with a `baseline_start` of 5,516. It has **a peak named caffeine
  at 293.800, with an area of 601,591**, though the signal there is below the baseline. The true
  peak is at 314.600 with **290,172, which is 127% high**.
- The two dips by themselves give a `steady` peak at 283.000, with an area of 5,606.
- README.md allows about one such failure in a thousand runs on a straight baseline. With two dips
  3 to 12 s apart, the second 70 to 100% as deep, and noise of 5 counts, 5 runs in 300 had a false
  peak. With a true peak 24 to 42 s after them, 7 in 300 were wrong.

### For the owner to decide

README.md or NOTES.md names each of these gaps, so they aren't counted as bugs. Each could hurt.

| Input | What happened |
|-|-|
| `least 20000`, the peak (300, 10,000), and the run ends at 295 s | Only `ready` and `done`. Without `least` there's a `cut_short` peak of 15,155, the only sign of one whose whole area is 638,674. Should `least` keep what's cut short? |
| `least 20000`, and the peak (300, 200) fits two names | It's left out, as the ticket asks, though SPEC.md says that such a peak is reported as ambiguous. |
| `skim 10` and `least 1000000`, with the parent and rider of the ticket's case 5 | The rider, of 635,721, is still sent, though the ticket asks to leave it out. |
| `least 20000`, a ceiling of 1,100, and the peak (300, 200) on 1,000 | It's sent as saturated with an area of 9,044. That seems the safer choice. |
| The peak (300, 2,000) on a plateau 1,000 high, which rises from 280 to 286 s and falls from 314 to 320 s | 467,732 for a true 127,732, marked `steady`. |
| A peak 1,000 high and 90 s wide, at 450 s | 939,998 for a true 5.75 million, marked `steady`. |
| A flat top 10,000 high and 60 s long, with sides of 6 s | Nothing is reported. |
| Twelve peaks 1,000 high, 12 s apart from 950 s, on README.md's gradient with noise of 5 | The fifth is 30% high, marked `steady`. |
| Noise that goes from 5 to 200 counts for a minute | 40 false peaks, with `steady` ones among them. |
| Counts in steps of 100 with noise of 20, in 900 samples of `run 1 10000000 6` | 5 false peaks, marked `steady`. |
| A ripple of 100 counts, with a period of 10 s | 91 false peaks. |

### What else was tried, with no bug found

- About 230,000 drawn runs of peaks, tails, dips, steps, spikes and bursts, at WIDTHs of 2 to 30
  samples, with and without `skim` and a low ceiling. None panicked. Each cluster's area, the sum of
  its peaks and every flag were worked out again from the signal, and agreed.
- 2,500 lone peaks of one to six WIDTHs were all within 3%, and 300 quiet blank runs had no peak. In
  2,500 runs of mixed peaks, two resolved ones were over 3% out. Both were 5.8 WIDTHs wide with a
  narrow peak at their foot, and were 5% low.
- Rows of 40 peaks, peaks near a run's ends, a solvent front, drift into the ceiling, and single
  dips that are broad or have a tail.
- CRLF, odd names, the largest numbers, bad UTF-8, long and unfinished lines, an HTTP request, and a
  bad line with 25 MB after it.
- One run split into lines in 200 ways by 40 clients at once, a second run on a connection, a full
  server, a shutdown while idle, busy or in mid-line, and a restart.
- Runs of up to a million samples, at WIDTHs of 2 to 2,500, some of which never settle. The slowest
  took under 3 s.
