# Reviews

## 2027-01-07, at 02f5654

Two bugs were found, both in judging the baseline. Each gives a wrong area that's marked `steady`.

Unless said, a run is `run 10 10000000 6`, 9,000 samples with no noise, and `end`. Sample n is at
t = n / 10, and is rounded once. A peak (c, H) adds H × 2^(−(t − c)² / 9), and a dip takes that away.

### Bugs

**1. A tall peak hides a shift in the baseline under a small one.**
- Input: the peaks (300, 100,000) and (318, 2,000). The baseline is 10,000 until t = 322, falls in a
  straight line to 9,000 at t = 328, and stays there.
- Right answer: the cluster is `shifted`, or else the small peak's area is within about 3% of
  127,732. README.md says that a step or a corner within four WIDTHs marks a cluster unless it's too
  small to matter, and that `footing` says how far to trust a cluster's areas.
- What it did: the small peak has **231,696, which is 81% high, and the cluster is `steady`**. With
  no tall peak, or with one only 2,000 high, the same step gives `shifted`.
- The peaks needn't touch. With the small one at 335 and the fall from 339 to 345, it has 194,588,
  which is 52% high, and is `steady`.
- A corner does it too. Take the peaks (300, 1,000,000) and (318, 2,000), on a baseline of 100,000
  that falls by 100 a second from t = 318. The small peak has 224,399, which is 76% high, and is
  `steady`. Without the tall peak it's `shifted`.
- It isn't rare. With noise of 5 counts, all of 18 runs were `steady`, with steps of 300, 1,000 or
  −1,000 at three times, beside a peak of 100,000 or 1,000,000. In 11 the area was over 10% out.

**2. Two dips that overlap make a false peak, and add to a true one.**
- Input: `expect 294 0.5 caffeine`, a flat baseline of 10,000, the dips (280, 5,000) and
  (286, 5,000), and the peak (315, 2,000).
- Right answer: one peak, at 315.000, with an area of 127,732. README.md says that dips aren't
  reported and don't add to a peak beside them. That's the reply if the second dip is at 285 or 287.
- What it did: one `steady` cluster, with a `baseline_start` of 5,516. It has **a peak named caffeine
  at 293.800, with an area of 601,591**, though the signal there is below the baseline. The true
  peak is at 314.600 with **290,172, which is 127% high**.
- The two dips by themselves give a `steady` peak at 283.000, with an area of 5,606.
- README.md allows about one such failure in a thousand runs on a straight baseline. With two dips
  3 to 12 s apart, the second 70 to 100% as deep, and noise of 5 counts, 5 runs in 300 had a false
  peak. With a true peak 24 to 42 s after them, 7 in 300 were wrong.

### For the owner to decide

README.md or NOTES.md names each of these gaps, so they aren't counted as bugs. Each could hurt.

| Input | What happened |
|-|-|
| `least 20000`, the peak (300, 10,000), and the run ends at 295 s | Only `ready` and `done`. Without `least` there's a `cut_short` peak of 15,155, the only sign of one whose whole area is 638,674. Should `least` keep what's cut short? |
| `least 20000`, and the peak (300, 200) fits two names | It's left out, as the ticket asks, though SPEC.md says that such a peak is reported as ambiguous. |
| `skim 10` and `least 1000000`, with the parent and rider of the ticket's case 5 | The rider, of 635,721, is still sent, though the ticket asks to leave it out. |
| `least 20000`, a ceiling of 1,100, and the peak (300, 200) on 1,000 | It's sent as saturated with an area of 9,044. That seems the safer choice. |
| The peak (300, 2,000) on a plateau 1,000 high, which rises from 280 to 286 s and falls from 314 to 320 s | 467,732 for a true 127,732, marked `steady`. |
| A peak 1,000 high and 90 s wide, at 450 s | 939,998 for a true 5.75 million, marked `steady`. |
| A flat top 10,000 high and 60 s long, with sides of 6 s | Nothing is reported. |
| Twelve peaks 1,000 high, 12 s apart from 950 s, on README.md's gradient with noise of 5 | The fifth is 30% high, marked `steady`. |
| Noise that goes from 5 to 200 counts for a minute | 40 false peaks, with `steady` ones among them. |
| Counts in steps of 100 with noise of 20, in 900 samples of `run 1 10000000 6` | 5 false peaks, marked `steady`. |
| A ripple of 100 counts, with a period of 10 s | 91 false peaks. |

### What else was tried, with no bug found

- About 230,000 drawn runs of peaks, tails, dips, steps, spikes and bursts, at WIDTHs of 2 to 30
  samples, with and without `skim` and a low ceiling. None panicked. Each cluster's area, the sum of
  its peaks and every flag were worked out again from the signal, and agreed.
- 2,500 lone peaks of one to six WIDTHs were all within 3%, and 300 quiet blank runs had no peak. In
  2,500 runs of mixed peaks, two resolved ones were over 3% out. Both were 5.8 WIDTHs wide with a
  narrow peak at their foot, and were 5% low.
- Rows of 40 peaks, peaks near a run's ends, a solvent front, drift into the ceiling, and single
  dips that are broad or have a tail.
- CRLF, odd names, the largest numbers, bad UTF-8, long and unfinished lines, an HTTP request, and a
  bad line with 25 MB after it.
- One run split into lines in 200 ways by 40 clients at once, a second run on a connection, a full
  server, a shutdown while idle, busy or in mid-line, and a restart.
- Runs of up to a million samples, at WIDTHs of 2 to 2,500, some of which never settle. The slowest
  took under 3 s.

## 2027-01-07, at 4377cb4

This second look went where the first didn't: peaks that aren't bells, crowded runs, and what came
earlier in a run. It found two more bugs. In each, large peaks are lost with no warning. The code
hasn't changed, so the two above are still open. Runs and peaks are written as above, and the
baseline is 1,000.

### Bugs

**3. An overloaded peak, shaped like a shark's fin, isn't reported at all.**
- Input: `expect 300 6 caffeine`, and one peak that rises in a straight line from 0 at t = 297 to
  100,000 at t = 300, and falls in a straight line to 0 at t = 351. Too much of a substance in a
  column gives a peak of about that shape.
- Right answer: one peak named caffeine, with an area of 27,000,000. It's 4.5 WIDTHs wide at half
  its height, and README.md allows about six. It isn't low, and its top isn't flat.
- What it did: **only `ready` and `done`**, as for a blank run. It was the same in all of 20 runs with
  noise of 5 counts, and with the peak turned back to front.
- If the fall ends at t = 345, the peak is found, with its exact area. So is a bell of the same
  height and width.
- Of 385 drawn fins that were four to six WIDTHs wide, 309 were lost, and no narrower one was. It's
  rarer with the rounded Haarhoff–Van der Linde shape: 8 of 252 were lost, all over five WIDTHs wide.

**4. A close row of tall peaks is lost, and so is a lone peak after it.**
- Input: the twenty peaks (60, 80,000), (67, 80,000) and so on to (193, 80,000), and then the peak
  (270, 2,000). Each is one WIDTH wide, and the valleys are a quarter as deep as the peaks are high.
- Right answer: a cluster of twenty peaks, with an area of about 102,189,000, and then a peak of
  127,732. The run starts with over seven WIDTHs of flat baseline, and the lone peak has about nine
  before it, so rule 8 in NOTES.md covers it. README.md's limit on rows is only for low peaks.
- What it did: **only `ready` and `done`**. It was the same in all of 20 runs with noise of 5 counts.
- All 21 peaks are found if they come 40 s later, or if the row's are 8 s apart. A later start isn't
  always enough, since a row of fifty that were 7.2 s apart was lost from t = 300.
- A shorter row can be lost in part. Ten such peaks, 7 s apart from t = 40, give just the last five,
  marked `shifted`, with areas of 1.1 to 4.1 million for a true 5.1 million each.
- In 1,000 drawn rows of 8 to 40 equal peaks, 6.6 to 9 s apart and starting at 40 to 200 s, 112 gave
  no peak at all. So did 61 when heights varied by 10% and gaps by 5%, and 75 when the heights rose
  and fell along the row. No row with widely varied heights and gaps was lost, in 1,000.

### For the owner to decide

README.md or NOTES.md names each of these gaps, so they aren't counted as bugs. Each could hurt.

| Input | What happened |
|-|-|
| The parent of the ticket's case 5, cut off at a ceiling of 20,000, with `expect 200 3 caffeine` and `expect 211 3 catechin` | It's flagged, but its time moves from 200.400 to 211.500, so it's `named` catechin. Should a saturated peak be ambiguous among the names under its flat top? |
| The peaks (300, 10,000) and (305, 10,000), with names expected within 1 s of 300, 302.5 and 305 | One `steady` peak with both areas, which is given only the name at 302.5. |
| The peak (300, 1,000), and one bad sample at t = 304 that's at a ceiling of 20,000 | The peak is 10% low, and a false saturated one of 24,945 follows it. Both are `shifted`. |
| A peak with long wings, 1,000 / (1 + (t − 450)² / 9) | 81,473 for a true 93,848, which is 13% low, marked `steady`. |
| A baseline that's still settling from above when the run starts | Often a large `cut_short` peak at 0.000. The peaks after it were right. |

### What else was tried, with no bug found

- 9,000 drawn runs with a lone peak after a dip, a saturated peak, a ripple, a hump, a valve's kick,
  a long tail or a row, or on a steep, very slow or very high baseline. One found bug 4, one was 3.3%
  low and marked `shifted`, and the rest were within 3%.
- 11,000 with a peak near a tall one, a single dip, a dropout, a sudden step or an end of the run, or
  between two dips, and 3,000 clusters of broad and narrow peaks. Every lone peak's area and every
  cluster's was within 3%.
- 3,600 riders on exponential tails, with a drift, a bleed, a dip, an earlier peak or a saturated
  parent. Those with a clear valley were within 10%, except for 14 on the bleed, all `shifted`.
- Peaks with a long front, noise that grows with the signal, a silent start, and repeated samples.
- Rows of up to 40,000 peaks that end on a new baseline, each done in about a second or less.
- A run of 45 million samples, 20,000 runs on one connection, 300 connections reset in mid-line, and
  a slow reader of 30 MB of names. The server stayed under 30 MB. A client that reads nothing for a
  minute while replies wait is dropped, which is the server library's way.
- Lines of 65,535 to 65,537 bytes, tabs, a blank line, a byte order mark, and odd forms of numbers.
