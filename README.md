# Peaks as They Emerge

This server measures the peaks in a chromatography detector's signal while the run is still going
on. You stream the detector's counts to it over TCP, along with the times at which you expect each
substance. It follows the drifting baseline, divides peaks that touch, and sends back each peak's
time, area and likely name.

Start with [a first run](#a-first-run), [the terms](#terms) and [the protocol](#the-protocol), and
then see [what's proved](#whats-proved) and [what's only tested](#whats-only-tested). If a result
surprises you, look up what your signal shows under [Limits](#limits).

## A first run

Build the server and start it. It has no accounts and no TLS, so listen only where you trust the
callers.

    stet build
    tmp/main --listen 127.0.0.1:9000

Then paste this into bash in another terminal. It starts a run of 2 samples a second, on a detector
that tops out at 100 counts, with peaks that are at least 1 second wide. It names three substances,
sends the signal and ends the run.

```bash
exec 3<>/dev/tcp/127.0.0.1/9000
cat >&3 <<'END'
run 2 100 1
expect 11 0.5 caffeine
expect 13.2 0.5 catechin
expect 13.6 0.5 gallic acid
signal 10 10 10 10 10 10 10 10 10 10 10 10 10 10 10 10 10 10 10 10
signal 15 50 80 50 31 60 100 100 100 40 12
signal 10 10 10 10 10 10 10 10 10 10 10 10 10 10 10 10 10 10 10 10
end
END
head -n 5 <&3
```

The server replies:

```json
{"type":"ready"}
{"type":"cluster","start":10.000,"end":15.000,"area":528,"peaks":2,"baseline_start":10,"baseline_end":10,"baseline_sag":0,"noise":0.5,"footing":"steady"}
{"type":"peak","time":11.000,"start":10.000,"end":12.000,"height":70,"area":165,"saturated":false,"identity":"named","names":["caffeine"],"glitches":[],"parent":null,"tail":[]}
{"type":"peak","time":13.500,"start":12.000,"end":15.000,"height":90,"area":363,"saturated":true,"identity":"ambiguous","names":["catechin","gallic acid"],"glitches":[],"parent":null,"tail":[]}
{"type":"done","samples":51}
```

It found two peaks that touch, whose areas of 165 and 363 add up to their cluster's 528. The first
is caffeine. The second hit the detector's ceiling, so it's flagged as saturated, and it could be
either of two substances, so it's ambiguous.

## Terms

- A **sample** is one reading of the detector, in whole counts. A **run** is the signal of one
  injection.
- **WIDTH** is the width of your narrowest peaks at half their height, in seconds. You give it when
  you start a run, and it sets the scale for everything else, so this page gives lengths in WIDTHs.
  If WIDTH is 6 s, then "four WIDTHs" is 24 s.
- **`noise`** is the standard deviation of the signal when it's averaged over a fifth of WIDTH. The
  server measures it and reports it with each cluster. This page gives heights as multiples of it.
- The **baseline** is what the detector would read with no peak. It may **drift** slowly, **step**
  to another level, or change its slope at a **corner**. A step or a corner is a **shift**.
- A **cluster** is a single peak, or a group of peaks that touch. It's divided by a straight
  **drop** at each **valley** between them, and is reported once it's over.
- A peak is **saturated** if it hit the detector's ceiling.
- A **rider** is a small peak that has been **skimmed** off the tail of a big one, its **parent**.
  It has only what stands above that tail. There are riders only if you ask for `skim`, and every
  other peak is a **main** peak.
- A **glitch** is a single bad sample, which the server mends. A **jump** is a change that's too
  sudden to be part of a peak.

## The protocol

A client sends lines of text, of up to 64 KiB. A connection carries any number of runs, in turn.
Times are in seconds from a run's first sample, with up to three decimals. Counts are whole numbers
from -10^12 to 10^12.

| Line | Meaning |
|-|-|
| `run RATE CEILING WIDTH` | Starts a run. RATE is in samples per second, from 0.001 to 1000. A count of CEILING or more is saturated, and is measured as it was sent. WIDTH is rounded to the nearest sample, with a half going up, and must come to between 2 and 2,500 samples. |
| `expect TIME TOLERANCE NAME` | Adds a name to this run's table, before any signal. It fits a peak whose `time` is within TOLERANCE of TIME, inclusive, or a saturated one as below. A table holds up to 1,000 different names of up to 200 bytes. |
| `skim RATIO` | Skims small peaks off a big one's tail in this run, as [Skimming](#skimming) says. It may come once, before any signal. RATIO is a whole number from 2 to 1000. |
| `least AREA` | Leaves out small peaks in this run, as [Leaving out small peaks](#leaving-out-small-peaks) says. It may come once, before any signal. AREA is in the same counts as a peak's `area`, and is a whole number from 1 to 10^15. |
| `signal COUNT …` | The next samples, as many to a line as you like. |
| `end` | Ends the run. |

The server sends one JSON object to a line. Read them while you send, since a client that leaves
the server unable to write for a minute is dropped.

| `type` | When, and what it has |
|-|-|
| `ready` | After `run`. |
| `cluster` | A group of touching peaks, or a single one. As many `peak` lines follow as its `peaks` says. Its `area` is the sum of its samples' heights above its baseline, in counts; divide by RATE for count-seconds. The baseline is a parabola from `baseline_start` to `baseline_end`, whose middle is `baseline_sag` below the straight line between them. It also has the `noise` and a `footing`. |
| `peak` | Its `time` and `height` at the apex, its `start`, `end` and `area`, and whether it's `saturated`. `names` has every name that fits, and `identity` is `unknown`, `named` or `ambiguous` for none, one or several. `glitches` has the times of the bad samples that were mended, from its `start` to its `end` inclusive, in order. `parent` and `tail` are `null` and `[]` unless it was skimmed. |
| `done` | After `end` and the last peaks, with the number of `samples`. |
| `error` | With a `reason`, after a bad line, ten minutes of silence or a shutdown, or if [the server can't go on](#memory-and-time). The connection then closes. |

A **saturated** peak's true apex can't be known, and its `time` is just the middle of its flat top.
So it fits a name if any moment from its first sample at the ceiling to its last is within TOLERANCE
of TIME, inclusive. Those samples' times are taken to the nearest millisecond, as all times are.

### How far to trust an area

Each cluster has a `footing`, which says how well the baseline under it is known.
- `steady` means that the signal came back to the baseline that it left, or too near it to matter.
  That's about the baseline alone. A small peak that touches a taller one's tail gets the tail
  beneath it, which can nearly double its area, and it's still `steady`. The remedy is
  [`skim`](#skimming).
- `shifted` means that the baseline's course under the peaks is a guess. It stepped or turned under
  the cluster or close beside it, or the signal jumped there, or the baseline was lost for a while.
- `cut_short` means that the baseline wasn't seen on both sides, as at either end of a run. Part of
  a peak may be missing, and drift may have passed for one.

For good results, sample at least five times in a WIDTH, and leave four WIDTHs of baseline at each
end of a run.

## What's proved

The compiler proves that each area agrees with your samples and the baseline that's reported, that a
cluster's peaks add up to it, that every sample at the ceiling is flagged, and that a peak which
fits two names is ambiguous. It doesn't prove that a baseline, a tail or a `footing` is right, that
a peak below the ceiling is found, or that one is divided or skimmed where it should be.

In full, these hold of what's measured, for any signal and over a whole run:
- A peak's `glitches` lists just the samples in it that were changed, in order. Each is taken as the
  mean of its neighbors, rounded down, and the rules below use that value.
- A sample is changed only if it's above both of its neighbors or below both. It's never changed if
  it's at the ceiling or at either end of its run, or if WIDTH is under ten samples.
- A cluster's area is the sum of its own samples' heights above the baseline that it reports, which
  is rounded to a whole count at each sample.
- A main peak's area is the sum of its own samples' heights, with half of each valley that it
  shares, less its riders' areas. Its height is that of the sample at its `time`. Both are above
  zero, unless it's saturated.
- A rider's area and height are those of its own samples, less its `tail`, and are above zero. It
  starts after its parent's `time` and ends before its parent's `end`. None of its samples is at the
  ceiling, or in another rider. Its place, and that its size is above zero, are checked each time a
  peak is skimmed, and a peak that fails stays main.
- The areas of a cluster's peaks add up exactly to the cluster's area. The main peaks cover it, and
  each starts where the last one ends. No two of a cluster's main peaks have the same `time`.
- The skimming step only moves area from riders to their parent, which keeps its `start`, `time`,
  `height` and flat top. Any other peak is unchanged. Before that step, each rider was unsaturated,
  and its parent was at least RATIO times as high. It's only tested that the step gets your run's
  RATIO, and starts from the peaks that you'd get without `skim`.
- A run without `skim` has no riders.
- Every sample at the ceiling is in a `saturated` peak by the time that its run ends. A peak is
  `saturated` only if it has such a sample.
- A peak is given exactly the names that fit its reported time, or if it's saturated, any moment
  from its first sample at the ceiling to its last. It's ambiguous just when there are two or more,
  and it's never named as one substance when another fits too. The table refuses a name only if it's
  full or has that name, and can't be added to once the signal has begun.

These hold of what's sent, unless a write to the client fails:
- Each cluster that's found is sent once and in order, followed by all of its peaks, before the next
  line is read, unless `least` leaves it out. Riders follow their parent, and have its `time`. No
  other `cluster` or `peak` line is sent. Each is a line of JSON with the values above.
- A cluster is left out just if its run has `least`, and each of its peaks, riders too, is
  unsaturated and under AREA. So a peak that's found with AREA or more is always sent, with the
  time, height and area that were measured and the names that fit, and so is every saturated peak.
- Each `time`, `start` and `end` is its sample's, to the nearest millisecond, and no two samples
  have the same time. So each cluster starts after the last one's `end`, and no sample is in two.
- A run gets just the method, ratio, least area, names and samples that its commands give. `done` is
  sent only after all of its results, and has its number of samples.
- A well-formed command is refused only if it's out of turn, or the table refuses its name.
- After a bad line, silence, a shutdown or the client closing its side, the samples so far are
  measured, and their clusters are sent as above.

The proofs begin once a line has been parsed, and end where a reply is handed to the network
library. If that library reports that a connection was stopped by a panic, or by a limit on time or
memory, it's proved that it's handed an `error`. Nothing else is proved of such a connection, and
it's only tested that runs stay within those limits.

The compiler also checks that finding and measuring peaks reads no clock, and nothing that's shared
with another client. That an apex lies between its valleys is checked each time a cluster is
divided.

## What's only tested

Everything that takes judgment is only tested, on made-up signals whose true peaks are known. No
real detector's data has been tried. Nothing under [Limits](#limits) is proved, and the finer rates
and limits there were measured or worked out by hand.

- **Finding peaks.** Tests cover the noise and the baseline, each peak's ends, valleys and apex, a
  cluster's `footing`, and how soon it's found. Areas come within 2 or 3% for peaks that are well
  above the noise.
- **A moving baseline.** Steps, corners and curves are drawn at random, alone and together, at
  WIDTHs of 5 to 60 samples and heights of up to ten million times the noise. A few runs have WIDTHs
  of up to 2,500. Tests count the faults in a thousand runs of each kind, of dips on a straight
  baseline, and of small peaks that a shift spoils beside tall ones.
- **Filtered noise.** Within the filter limits, tests ask for 19 low peaks in 20, and a false one in
  at most 1 blank run in 100.
- **Tails.** Tests count the right peaks that are marked in trains of up to forty, the small ones
  that tails put out, and those that a shift spoils with no mark.
- **Overloaded peaks and close rows.** Triangles of any lean are drawn alone, after a shift and in
  crowds, and corners are drawn twelve WIDTHs before another change. Rows of up to fifty are drawn
  from 0.8 WIDTHs apart.
- **Glitches and jumps.** Bad samples are drawn anywhere in a run, and must give just what the good
  signal does. Plateaus and troughs are drawn around peaks, and each cluster must be right or
  marked.
- **Skimming.** Tests cover which parents have a tail, how it's drawn, and a rider's feet and apex.
  They count the riders that are over 10% out, on tails of two shapes that halve in half a WIDTH to
  four. Drawn signals must give the same clusters just as soon with and without `skim`.
- **Leaving out small peaks.** On drawn signals, a reply with `least` must be the one without it,
  less the clusters that are left out. The code that finds and measures peaks is never given AREA.
- **The protocol.** Tests cover parsing commands, passing them on and delivering each reply. One
  works out every area, height and flag again from the signal that it sent. Others check that a
  run's results don't depend on how it's split into lines, or on other clients.
- **Long unsettled signals.** Swings are drawn after any tail, up to the cut and past it, and sent
  to a real server of 100 MB. Each run must get `done`, and a flag on every sample at the ceiling. A
  server that has too little memory must say so. slow/slowest.stet has the runs that take longest.

`stet prove` checks the proofs, and `stet test --scripts` runs the tests. AGENTS.md has a map of the
code.

## Skimming

The straight drop at a valley gives a small peak all of a big one's tail beneath it. With `skim
RATIO`, clusters are found and divided as usual, and then their peaks are taken in order. The first
is a *main* peak. A later one is a *rider* on the nearest main peak before it, its *parent*, if all
of these hold, and otherwise it's main:
- The parent is at least RATIO times as high, by their heights without `skim`.
- It isn't saturated, though its parent may be.
- The parent has a tail.
- Skimming leaves it a height and an area above zero, and an unsaturated parent too.

A peak **has a tail** if its back is over a tenth longer than its front, and one sample more. Those
are the numbers of its samples after and before its `time` that are above a bar, when the signal is
averaged over a fifth of WIDTH. The bar is twice as high as the peak's higher edge, or a third of
the way from there to its top if that's lower. An edge counts as at least eight times the `noise`.

Riders follow their parent in the reply, and count in `peaks`.
- A rider's `parent` is its parent's `time`. Its `tail` is the tail's height above the baseline at
  each sample from its `start` to its `end` inclusive, in whole counts that are never below zero.
- Its `area` is the sum of those samples' heights above the baseline, less the sum of `tail`. Its
  `time` and `height` are taken above the tail too, and it's named by that `time`.
- Its `start` and `end` are its feet, where it's down to a thousandth of its height, and may be
  before the valley. Riders that touch are divided at their valley above the tail, whose sample goes
  to the later one.
- A parent ends where its last rider would without `skim`. Its `area` is that of all its samples, as
  for any main peak, less its riders'. Its `glitches` include theirs.

The tail is a curve that touches the signal on both sides of a rider. It's exponential, with as much
of the parent's rounding as is left there. A shoulder with no valley is still part of its neighbor,
and nothing is skimmed off a peak's front.

[A small peak on a tail](#a-small-peak-on-a-tail) says how exact a rider's area is.

## Leaving out small peaks

With `least AREA`, peaks are found, divided and skimmed as usual. Then a cluster is left out, with
all of its peaks, if each of them has an area under AREA and none is saturated. It makes no
difference whether names fit them, or what they add up to. This also goes for what's sent when a run
is interrupted, where a peak that's cut short is judged by the part that was seen. Every other line
is the same as without `least`, and arrives as soon.

So you still get a peak that's under AREA in two cases:
- **It's saturated.** Its `area` is only what was recorded, and the true one may be far larger.
- **Another peak in its cluster is saturated, or has AREA or more.** A cluster is sent whole, so
  that its peaks add up to its `area`, and a parent's can be worked out from its riders' lines. So a
  small rider on a large peak is still reported.

## Limits

| What you see in the signal | What may go wrong |
|-|-|
| [A broad, low or flat-topped peak](#broad-or-flat-topped-peaks) | It's measured low or missed. |
| [A peak like a shark's fin](#overloaded-peaks) | One with a very long front is missed. |
| [Many peaks close together](#close-rows-of-peaks) | They're missed, or less exact on a curve. |
| [Peaks that tail](#tailing-peaks) | They're a little low, or the next one is `shifted` though it's right. |
| [A small peak on a big one's tail](#a-small-peak-on-a-tail) | It gets the tail beneath it, or is skimmed inexactly. |
| [A baseline that drifts, steps or turns](#a-moving-baseline), as with a gradient or column bleed | Areas are out, clusters are late or `shifted`, or peaks are false. |
| [A shift near a small peak with a tall neighbor](#a-shift-beside-a-tall-peak) | The small peak's area is out, with no mark. |
| [Dips below the baseline](#dips) | They leave a false peak, or add to a true one. |
| [A spike or a dropout](#glitches) | It isn't mended, or a very narrow peak is taken for one. |
| [A sudden step or a plateau](#jumps) | It isn't marked, or a very narrow peak is. |
| [Smooth, wandering noise](#filtered-noise), or peaks barely above the noise | Peaks are false or missed. |
| [Flicker, bursts of noise, a pump's ripple or a baseline clipped at zero](#other-noise) | Peaks are false. |
| [No baseline for a very long time](#memory-and-time) | It's cut short, or a small server ends the run with an `error`. |

### Broad or flat-topped peaks

Peaks may be up to about six times WIDTH. A broader one may be taken for drift, so it's measured low
or missed. So may a broad peak that's under 100 times the `noise`, above all if WIDTH is 8 or 9
samples or another peak rides on it, or a top that's flat for more than four WIDTHs below the
ceiling.

### Overloaded peaks

An overloaded peak is like a shark's fin, with one long, straight side that looks like a new
baseline. So a straight stretch that's above the baseline, and slopes so as to meet it within
**twelve WIDTHs**, is taken for a peak's side. A back is followed down to the baseline. A front is a
corner unless the signal falls again in that time. So a fin of up to six WIDTHs is found whichever
way it leans, and a rise that never falls is no peak. The limits of that rule are:
- A straight front of over **eleven WIDTHs** needs four WIDTHs of clear baseline after its peak, and
  no rider near its top. Otherwise it can't be told from a corner and a step, and may be missed.
- A fin that's under about 2,000 times the `noise` may be missed if it's within four WIDTHs of a
  much taller peak. That happened in about one made-up crowd in a thousand.
- A step up and a corner down at the same time are a peak, if the signal is back on its old baseline
  within twelve WIDTHs and stays there.

### Close rows of peaks

A close row of peaks is as rough as noise. So where the signal gets over three times as rough while
it's off its baseline, that counts as noise only if it's also rough from each fifth of WIDTH to the
next. A long row of tall peaks is then found, so long as it has valleys, which takes a gap of about
**0.8 WIDTHs**. Without them it's a flat top. The limits of that rule are:
- A row that's under about 1.8 WIDTHs apart may still be missed if its peaks have sharp corners, as
  triangles do, or are narrower than WIDTH.
- A long row that grows slowly out of the noise may be measured low, as a broad peak is.
- Noise that grows suddenly at a step may give false peaks for up to 200 WIDTHs.

Under peaks that touch, the baseline is judged from the two ends, so on a curve a longer cluster is
less exact. On the bleed in [A moving baseline](#a-moving-baseline), with peaks 3,000 counts high,
areas are within about 3% in a cluster of eight, and can be out by 10% in one of twelve. Just past a
gradient's middle, six can be out by 20%, though that's rare. Lower peaks and sharper curves do
worse, and are usually still `steady`.

### Tailing peaks

A tail that takes more than about 1.5 WIDTHs to fall to a third is measured a few percent low, or
more if it's much longer. A peak under about 5,000 times the `noise` can be 3 to 5% low with a tail
of one to 1.5 WIDTHs too. Among tails of one WIDTH, about one lone peak in fifty that's 1,000 times
the `noise` high is 4 to 8% out, and still `steady`.

The end of a tail looks like a falling baseline. So the next peak is judged by the straight baseline
that lies **under the tail**, if it starts within about twenty WIDTHs of the tail's end. It's
`steady` if the signal comes back to that line, and a step or a corner is weighed from there. A lone
peak is also measured from that line, where it would otherwise lose part of its own tail.

Take a flat or straight baseline, and peaks that are at least **twelve WIDTHs** apart and **500
times the `noise`** high, with tails that fall to a third in up to **1.5 WIDTHs**. At most about one
right peak in fifty is marked `shifted`. If the line can't be followed from one peak's foot to the
next, the tail is taken for the baseline, and the warning wins. That's so after a shift, on a curve,
and where the run began too late to show its slope. A peak that starts over 30 times the `noise`
above the line is marked if that could matter. These are the rates in made-up runs:

| In the signal | Right peaks that are marked |
|-|-|
| Peaks 12 to 18 WIDTHs apart, with any allowed tail | About 1 in 500 |
| The longest tails, twelve WIDTHs apart | About 1 in 100, or 1 in 50 if the first peak is under seven WIDTHs into the run |
| Tailing peaks up to four WIDTHs wide, or six | About 1 in 100, or 1 in 50 |
| Tails of up to four WIDTHs | About 1 in 25 |
| A dip that tails, before the peak | About 1 in 13 |
| Tailing peaks on a curve | Up to 1 in 10 |

### A small peak on a tail

Without `skim`, a small peak that touches a far taller one's tail gets what's beneath it. With a
thousand times the height, that can be so twelve WIDTHs later. The rest of this section is about
runs with `skim`.

Take a tail that halves in **half a WIDTH to four WIDTHs**, and one rider with a valley that's up to
**1.5 WIDTHs** wide and at least **500 times the `noise`** high. Its area is within 10% in over 99
made-up runs of 100, and usually within 1%. On the fastest tail, it's 96 in 100 for the lowest and
broadest riders. These do worse, and are still marked `steady`:

| In the signal | Runs within 10% | What the others get |
|-|-|-|
| The fastest tail, if the parent is only four times as high, or is three WIDTHs wide | 9 in 10 | The parent passes for a bell, so the drop is kept. |
| A tail that halves in a quarter of WIDTH | 17 in 20 | The same, or about 15% low |
| A tail that halves in eight WIDTHs | 99 in 100 | |
| A tail that keeps slowing, or a low one after a sharp drop | 17 in 20 | It may be missed, or drawn too low, so the area can be several times too high. |
| A rider of 30 to 100 times the `noise` | 17 in 20 | About 20% out |
| A rider three WIDTHs wide, or six | 9 in 10, or half | About 15% low, or 35% |
| A rider that tails as its parent does, halving in up to a WIDTH, or in two | 9 in 10, or 2 in 3 | About 15% low, or 20% |
| A main peak three WIDTHs after the rider, or 2.2 | 99 in 100, or 1 in 3 | Up to a third low, since the rider ends at their valley |

On a slight tail, which halves in about **a seventh of WIDTH**, the drop is the better choice. In
147 made-up runs, the small peak was over 10% out in 25 with `skim 10`, by up to 27% low, and in 4
without it.

One curve is drawn under a whole row of riders that are under about three of their widths apart, so
a long row is less exact. Rows of up to a dozen were within about 8%. A tail may be missed if the
run begins at the parent's top. About one bell in 150 passes for having a tail, mostly where WIDTH
is ten samples or fewer, and the small peak after it may then be over 50% low.

### A moving baseline

Within these limits, drift, steps and corners aren't reported as peaks. A peak with four WIDTHs of
clear baseline on each side has its area within 3%, and arrives within twenty WIDTHs of its end.
That's for peaks at least 500 times the `noise` high, or 2,000 times on a drift that curves. On the
sharpest curves, one of 600 times can be out by 15%, or a few WIDTHs late. One that's lower still
can be out by half, or missed altogether.

| Limit | What you get beyond it |
|-|-|
| A step or a corner is at least **four WIDTHs** from a cluster's `start` and `end`. | The cluster is marked `shifted`, unless the change is too small to move any of its peaks' areas by more than about 3%. Its areas are a guess, and it may wait for the next cluster to end. A change under it may also move a peak's time, or divide a peak in two. |
| Steps and corners are at least **twelve WIDTHs** apart, or twenty if they move the baseline by less than 30 times the `noise`. | A rise and then a fall may be reported as a peak, and so may a step and a corner at the same time. Nearby clusters may be late. |
| Between a step and the step back, there are **four WIDTHs** of clear baseline. | The plateau adds to the areas of the peaks on it. They're marked `shifted` if a step is a jump, as below, but `steady` if both are gradual or WIDTH is under ten samples. |
| They're at least four WIDTHs from either end of the run. | One may be reported as a peak, marked `cut_short`. |
| From one WIDTH to the next, the drift's rise per WIDTH changes by at most **80 times the `noise`**, which is 40 counts on a clean signal. Its shape changes over **25 WIDTHs** or more, as a time constant. | Up to about twice as sharp, or twice as fast, results are nearly always still right. Past that, areas can be out by more than 3%, even if they're marked `steady`. Far past it, the baseline is lost: clusters come late, marked `shifted` or `cut_short`, and peaks may be false or missed. |

For example, with a WIDTH of 6 s, a bleed of 30,000 × e^((t − 1800)/220) reaches about half of that
limit at 1800 s, and a gradient of 20,000 / (1 + e^((900 − t)/150)) is well inside it.

A step or a corner on a drift that's also curving is the hardest case. In made-up runs of that kind,
about one in a hundred had a fault, most often a false peak. For either alone, fewer than one in a
thousand had any fault. The worst fault is that the ledge beside a step joins the next peak, which
can multiply a low one's area or hide it. On a curve, that's under one run in a thousand, and the
cluster is usually marked `shifted`, but not always.

### A shift beside a tall peak

Each peak and rider is weighed by its own area, however tall its neighbors are. But a change can't
be told from drift if it's under about **five times the `noise`, and half of it more for each
WIDTH** that the signal is off its baseline. A neighbor's tail can hide up to about 100 times the
`noise`, and a curve several hundred. For a small peak of at least 500 times the `noise` with a
change nearby, that left an area over 3.5% out and `steady` in about 1 made-up run in 1,000 beside a
bell, 1 in 150 beside a broad peak, a row or a tail, and 1 in 40 on a curve. A curve may also pass
for a corner, and mark a low peak that's right.

### Dips

Dips aren't reported, and don't add to a peak beside them, even if they overlap. On a straight
baseline, that fails in about one made-up run in a thousand. A hollow is a lower baseline only if
the signal stays level down there, to within eight times the `noise`, for about **1.3 WIDTHs** (or
as little as 0.8, if WIDTH is under 25 samples). Shallow dips can pass for that if they're broad or
there are several together, in about three runs in a thousand. On a sharp curve, several dips in a
row often leave a false peak.

### Glitches

Glitches and jumps are looked for only where WIDTH is **ten samples** or more. Both are measured
against the *roughness*, which is the median size of the third differences of 64 nearby samples
below the ceiling, plus two counts. In white noise, that's about three times the standard deviation
of a sample.

A **glitch** is a sample that's above both of its neighbors, or below both, by more than
- three times the roughness, and
- twice the size of the second difference at each neighbor, if the sample were mended.

It's mended by taking it as the mean of its neighbors, rounded down, for every purpose. To work an
area out again, do the same at each time in `glitches`. A run's first and last samples are never
glitches, and nor is a sample at the ceiling. The limits of that test are:
- In white noise, a glitch is caught if it's out by about 20 deviations of a sample and a few
  counts. No sample of made-up noise passed for one, in 300 million.
- On a peak, it must also clear the slope and the curve. At the apex, that takes a sixth of the
  height if WIDTH is ten samples, and 0.5% at sixty.
- Two bad samples need two good ones between them, unless one is several times worse, and then that
  one is mended. They may be missed in a run of under twelve samples, or where more than about one
  sample in eight is bad.
- A peak that's under two samples wide may be a glitch, and so may a step's overshoot that's larger
  than the step.
- A sample is judged when two more have arrived, and a run's first ones when 64 have.

### Jumps

A **jump** is a change from one sample to the next, once glitches are mended, that's
- at least eight times the `noise`, and over four times the [roughness](#glitches), and
- over three times as large as most of the changes within a fifth of WIDTH of it, or within four
  samples if that's more. If one of those samples is at the ceiling, it must also be over twelve
  times as large as either change next to it that goes the same way.

A cluster that would be `steady` is `shifted` if it has a jump in it. So it is if one is within four
WIDTHs, or if it lies between a jump and the jump back, unless the baseline settled in between.
Jumps are too small to count if their height, added to every sample of a peak, would change none of
the cluster's areas by more than 2.5%, with or without skimming. Areas aren't corrected. The
limits of that test are:
- A step that's spread over more than a fifth of WIDTH, and over more than four samples, is no jump.
  Nor is one that's under about 13 deviations of white noise, or under 9 counts.
- On a flank or a steep drift, a step must be two to four times the signal's own change per sample.
- A peak that's under about a fifth of WIDTH wide may be marked, and so may saturated peaks whose
  valley only just comes down from the ceiling. Noise passes for a jump in about one short run in
  100,000.

### Filtered noise

A detector's filter makes its noise smooth, and so more like a peak. The server measures how smooth
it is, and allows for that in `noise`, which is then rougher: it's nearly always between two thirds
of the truth and a fifth above it.

The filter's time constant may be up to **a third of WIDTH**. With a WIDTH of 60 samples, that's a
correlation of 0.95 from one sample to the next. If it has several stages, their time constants may
add up to **a quarter of WIDTH**.

Within those limits, about 99 in 100 peaks of **twelve times the true noise** are found. With or
without a filter, it's about 9 in 10 in a run's first fifteen WIDTHs, while the noise is still being
learned, or in a long row of such low peaks that are under ten WIDTHs apart, since they raise the
`noise`. These are the false peaks in made-up blank runs of 300 WIDTHs:

| Filter | Runs with a false peak |
|-|-|
| At either limit | About 1 in 1,000, and up to 1 in 400 if WIDTH is 7 to 9 samples |
| One stage of two thirds of WIDTH | About 1 in 250 |
| One stage of 1.7 WIDTHs, which is a correlation of 0.99 at 60 samples | About 1 in 11 |
| Two stages of a third of WIDTH each | About 1 in 4 |
| Two stages of a WIDTH each, or four of a third | Nearly all. That noise has the shape of peaks, so give a larger WIDTH or filter less. |

### Other noise

The server takes noise to be even, and to change slowly. It doesn't recognize these, and what they
give is usually marked `steady`:

| In the signal | What you get |
|-|-|
| Counts that move in steps of more than one, with noise of under half a step | A flicker of one step may be a peak. Divide the counts by the step before you send them. |
| A baseline that's clipped at zero | The noise that shows above it may be peaks. |
| A spike or a dropout that isn't a glitch | A spike is a peak, and a dropout divides the peak that it's in. They're marked `shifted` if they have a jump. |
| A burst of noise, of up to about twenty WIDTHs | False peaks. After a longer one, `noise` stays high for up to fifty WIDTHs, and low peaks are missed. |
| A pump's ripple, with a period of a WIDTH or more | Each wave may be a peak, and the baseline may never be found, so that all are `cut_short`. |

### Memory and time

A signal that hasn't settled in **250,000 samples** is reported as `cut_short`, and the run goes on.
That bounds what a run needs, however long it is and whatever its options are.

Give the server at least **100 MB**. It uses the machine's or the container's memory, or
`STET_MEMORY` if that's set, and takes one connection for each 80 MB. The most that any made-up run
has needed is 58 MB, and the longest that one took to measure is about 45 seconds, for swings that
taper between two very steep drifts. Other clients wait for that long too. The longest signals
usually take under a second.

A run that the server can't go on with ends with an `error`:

| `reason` | When |
|-|-|
| `the server ran out of memory` | The server has too little, or the connection took over 256 MB. |
| `the signal took too long to measure` | One stretch of signal took over three minutes. |
| `the server hit a bug` | One of the server's own checks failed. |

The samples that were still held are then lost. So may be the last 64 KiB of replies, which can
leave the last cluster without all of its peaks. A shutdown waits only a few seconds for a stretch
that's being measured, and then resets the connection with no `error`.
