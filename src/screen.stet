// Mends glitches as the samples arrive, and remembers where they were.
import ./abrupt
import ./method { Count, Method, Rate, Time, is_time_of }

// `signal` is every sample of the run so far, and `mended` is those that have been handed out.
// `marks` says which of those were glitches.
pub type Screen {
  pub readonly method: Method,
  pub readonly signal: ProofOnly<List<Count>> = proof_only([]),
  pub readonly mended: ProofOnly<List<Count>> = proof_only([]),
  pub readonly marks: ProofOnly<List<Bool>> = proof_only([]),
  pub readonly count: Int = 0,
  pub readonly first: Int = 0,  // the number of the sample that kept_marks[0] is for
  kept_marks: List<Bool> = [],
  recent: List<Count> = [],
  unclipped: List<Count> = [],  // the latest that were below the ceiling
}
  claim @count == @signal.size
    and @recent.size <= @count
    and @recent == @signal[@count - @recent.size..]
  claim 0 <= @first <= @marks.size and @kept_marks == @marks[@first..]
  // No sample is changed unless it's marked.
  claim @marks.size == @mended.size <= @signal.size and every at, is_marked in @marks {
    if is_marked {
      is_mending(@mended[at], @signal, at, @method)
    } else {
      @mended[at] == @signal[at]
    }
  }

// Whether the sample at `at` is one that may be a glitch, and `level` is what it's then taken as.
pub spec fn is_mending(level: Int, signal: [Count], at: Int, method: Method) -> Bool {
  if not (method.width >= 10 and 0 < at < signal.size - 1) { return false }
  (before, sent, after) = (signal[at - 1], signal[at], signal[at + 1])
  sent < method.ceiling
    and (sent < min(before, after) or sent > max(before, after))
    and 0 <= before + after - 2 * level <= 1
}

// Whether these are just the times of the marked samples from `start` to `end`, in order.
pub spec fn are_marked_times(
  times: [Time],
  marks: [Bool],
  start: Int,
  end: Int,
  rate: Rate,
) -> Bool {
  0 <= start
    and end < marks.size
    and (every at in start..end + 1 {
      if marks[at] {
        any time in times { is_time_of(time, at, rate) }
      }
    })
    and (every time in times {
      any at in start..end + 1 { marks[at] and is_time_of(time, at, rate) }
    })
    and every at in 1..times.size { times[at - 1] < times[at] }
}

pub fn Screen.new(method: Method) -> Screen {
  claim result.method == method and result.signal == [] and result.first == 0

  Screen { method }
}

// `next` must have returned none since the last sample.
pub fn Screen.push(edit self, sample: Count) uses nothing {
  claim @method == old @method and @first == old @first and @signal == old @signal + [sample]
  claim @mended == old @mended and @marks == old @marks

  keep_latest(edit @recent, sample)
  if sample < @method.ceiling { keep_latest(edit @unclipped, sample) }
  @signal = proof_only(@signal + [sample])
  @count += 1
}

// Adds a sample, and now and then drops those that are no longer needed.
fn keep_latest(edit samples: List<Count>, sample: Count) {
  if samples.size == 2 * abrupt.span { samples.remove_range(0, abrupt.span) }
  samples.push(sample)
}

// Hands out the next sample, unless more must arrive before it can be judged.
pub fn Screen.next(edit self, is_over: Bool) -> Count? uses nothing {
  claim @method == old @method and @first == old @first and @signal == old @signal
  claim if result is some(sample) {
    @mended == old @mended + [sample] and @marks[..@marks.size - 1] == old @marks
  } else {
    @mended == old @mended and @marks == old @marks
  }

  claim if result is none and is_over { @mended.size == @signal.size }

  // A sample waits for only two more, except at the start of a run.
  claim if result is none and @signal.size >= 64 { @mended.size >= @signal.size - 2 }

  waiting = @count - @first - @kept_marks.size
  is_looking = abrupt.is_looked_for(@method)
  if waiting == 0 or (is_looking and not is_over and (waiting <= 2 or @count < abrupt.span)) {
    return none
  }

  at = @recent.size - waiting
  unclipped = @unclipped.last_items(abrupt.span)
  is_glitch = is_looking and abrupt.is_glitch(@recent, at, unclipped, @method.ceiling)
  sample = if is_glitch { abrupt.mean_of_neighbors(@recent, at) } else { @recent[at] }
  @kept_marks.push(is_glitch)
  @marks = proof_only(@marks + [is_glitch])
  @mended = proof_only(@mended + [sample])
  sample
}

// Returns the times of the glitches from sample number `start` to `end`, inclusive.
pub fn Screen.glitch_times(self, start: Int, end: Int) -> List<Time> {
  proved require @first <= start <= end < @marks.size
  claim are_marked_times(result, @marks, start, end, @method.rate)

  var times = List<Time>()
  for at in start..end + 1 {
    invariant are_marked_times(times, @marks, start, at - 1, @method.rate)

    if @kept_marks[at - @first] { times.push(@method.time_of(at)) }
  }

  times
}

// Forgets the glitches before sample number `first`.
pub fn Screen.forget(edit self, first: Int) {
  proved require @first <= first <= @marks.size
  claim @method == old @method and @first == first and @signal == old @signal
  claim @mended == old @mended and @marks == old @marks

  @kept_marks.remove_range(0, first - @first)
  @first = first
}
