# Peaks as They Emerge

A TCP server that turns a chromatography detector's streaming signal into measured peaks. It
estimates the noise, follows a drifting baseline, divides touching peaks at their valleys, and names
them from a table of expected times. Each cluster is reported once it's over, while the run goes on.

## Running it

    stet build
    tmp/main --listen 127.0.0.1:9000

It has no accounts and no TLS, so listen only where you trust the callers. To try it, in bash:

```bash
exec 3<>/dev/tcp/127.0.0.1/9000
cat >&3 <<'END'
run 2 100 1
expect 11 0.5 caffeine
expect 13.2 0.5 catechin
expect 13.6 0.5 gallic acid
signal 10 10 10 10 10 10 10 10 10 10 10 10 10 10 10 10 10 10 10 10
signal 15 50 80 50 31 60 100 100 100 40 12
signal 10 10 10 10 10 10 10 10 10 10 10 10 10 10 10 10 10 10 10 10
end
END
head -n 5 <&3
```

```json
{"type":"ready"}
{"type":"cluster","start":10.000,"end":15.000,"area":528,"peaks":2,"baseline_start":10,"baseline_end":10,"noise":0.5,"footing":"steady"}
{"type":"peak","time":11.000,"start":10.000,"end":12.000,"height":70,"area":165,"saturated":false,"identity":"named","names":["caffeine"]}
{"type":"peak","time":13.500,"start":12.000,"end":15.000,"height":90,"area":363,"saturated":true,"identity":"ambiguous","names":["catechin","gallic acid"]}
{"type":"done","samples":51}
```

## The protocol

A client sends lines of text, of up to 64 KiB. A connection carries any number of runs, in turn.
Times are in seconds from a run's first sample, with up to three decimals. Counts are whole numbers
from -10^12 to 10^12.

| Line | Meaning |
|-|-|
| `run RATE CEILING WIDTH` | Starts a run. RATE is in samples per second, up to 1000. A count of CEILING or more is saturated. WIDTH is the width of the narrowest peaks at half their height, in seconds, and must come to between 2 and 2,500 samples. |
| `expect TIME TOLERANCE NAME` | Adds a name to this run's table, before any signal. It fits a peak within TOLERANCE of TIME, inclusive. A table holds up to 1,000 different names of up to 200 bytes. |
| `signal COUNT …` | The next samples, as many to a line as you like. |
| `end` | Ends the run. |

The server sends one JSON object to a line. Read them while you send.

| `type` | When, and what it has |
|-|-|
| `ready` | After `run`. |
| `cluster` | A group of touching peaks, or a single one. As many `peak` lines follow as its `peaks` says. Its `area` is the sum of its samples' heights above a straight line from `baseline_start` to `baseline_end`, in counts; divide by RATE for count-seconds. `noise` is the standard deviation of the signal when it's averaged over a fifth of WIDTH. |
| `peak` | Its `time` and `height` at the apex, its `start`, `end` and `area`, and whether it's `saturated`. `names` has every name that fits, and `identity` is `unknown`, `named` or `ambiguous` for none, one or several. |
| `done` | After `end` and the last peaks, with the number of `samples`. |
| `error` | With a `reason`, after a bad line, ten minutes of silence or a shutdown. The connection then closes. |

A cluster's `footing` says how far to trust its areas:
- `steady`: the signal came back to the baseline that it left.
- `shifted`: the baseline had stepped or turned, so its course under the peaks is a guess.
- `cut_short`: the baseline wasn't seen on both sides, as at either end of a run. Part of a peak may
  be missing, and drift may have passed for one.

For good results, sample at least five times in a WIDTH, and leave four WIDTHs of baseline at each
end of a run. Peaks may be up to about six times WIDTH. A broader one may be taken for drift, so
it's measured low or missed. Drift that curves sharply under crowded peaks can add to their areas.

## What's proved

For any signal, wherever the baseline is judged to be:
- The areas of a cluster's peaks add up exactly to the cluster's area, and the peaks cover it with
  no gap or overlap.
- A sample at the ceiling is never let go except as part of a flagged peak, and none is still held
  once a run ends. A peak is flagged only if it has such a sample.
- No sample is in two clusters.
- A peak is given exactly the names that fit its reported time. It's ambiguous just when there are
  two or more, and it's never named as one substance when another fits too.

## What's only tested

- Estimating noise and baseline, finding peaks, valleys and apexes, each peak's share of its
  cluster's area, and how soon it's reported. The tests use made-up signals with known peaks, on
  straight and curved drift, where areas come within 2 or 3% for peaks well above the noise. No real
  detector's data has been tried.
- Parsing commands, turning sample numbers into times, and writing each result to the client.
- That a run's results don't depend on how it's split into lines, or on other clients.

That an apex lies between its valleys is checked at run time.
