// Turns a stream of samples into clusters, holding each sample only until its cluster is over.
// The scout proposes where the baseline lies. The claims here hold whatever it proposes.
import ./cluster { Cluster }
import ./method { Count, Method, max_count }
import ./passage { Footing, Passage }
import ./scout { Scout }
import ./stretch { accounts_for }

// A signal that hasn't settled in this many samples is cut short, to bound a connection's memory.
const max_held = 250_000

// The clusters that have just come to an end, which is usually none.
pub data Findings { clusters: List<Cluster> = [], noise: F64 = 0.0, footing: Footing = :steady }

pub type Tracker {
  pub readonly method: Method,
  held: List<Count> = [],
  first: Int = 0,  // the number of held[0]
  scout: Scout = Scout(),
}

pub fn Tracker.new(method: Method) -> Tracker { Tracker { method } }

pub fn Tracker.sample_count(self) -> Int { @first + @held.size }

// Whether each of these samples is either still held or accounted for by the findings.
spec fn Tracker.has_kept_track(self, samples: [Count], first: Int, findings: Findings) -> Bool {
  released = @first - first
  0 <= released <= samples.size
    and @held == samples[released..]
    and accounts_for(findings.clusters, samples[..released], first, @method.ceiling)
}

pub fn Tracker.push(edit self, sample: Count) -> Findings {
  claim @method == old @method
  claim @has_kept_track(old @held + [sample], old @first, result)

  @held.push(sample)
  if @held.size % @method.bunch_size() != 0 { return Findings {} }

  bunch = @held.last_items(@method.bunch_size())
  over = @scout.add(mean(bunch), @has_clipping(bunch))
  if over is some(passed) {
    return @release(passed.end * @method.bunch_size() - @first, passed)
  }

  if @held.size >= max_held { @flush() } else { Findings {} }
}

// Measures whatever is held, without waiting for it to end.
pub fn Tracker.flush(edit self) -> Findings {
  claim @method == old @method and @held.is_empty()
  claim @has_kept_track(old @held, old @first, result)

  if @held.is_empty() { return Findings {} }
  unfinished = @held.last_items(@held.size % @method.bunch_size())
  passed = @scout.cut(if unfinished.is_empty() { none } else { mean(unfinished) })
  @release(@held.size, passed)
}

// Measures the first `size` samples, which make up the passage, and lets go of them.
fn Tracker.release(edit self, size: Int, passed: Passage) -> Findings {
  claim @method == old @method and @first == old @first + size
  claim @has_kept_track(old @held, old @first, result)

  samples = @held[..size]
  var clusters = List<Cluster>()
  if passed.has_peak or @has_clipping(samples) {
    floor = List.filled_by(size, at => @baseline_at(@first + at, passed))
    clusters = stretch.find_clusters(samples, @first, floor, @scout.noise(), @method)
  }

  @held.remove_range(0, size)
  @first += size
  Findings { clusters, noise: @scout.noise(), footing: passed.footing }
}

fn Tracker.has_clipping(self, samples: [Count]) -> Bool {
  samples.any(sample => sample >= @method.ceiling)
}

// A fitted curve can pass outside the range of the signal, where no baseline can be.
fn Tracker.baseline_at(self, sample_number: Int, passed: Passage) -> Count {
  position = (F64(sample_number) + 0.5) / F64(@method.bunch_size()) - 0.5
  passed.baseline.level_at(position).round().to_int_clamped(-max_count, max_count)
}

fn mean(samples: [Count]) -> F64 { F64(samples.sum()) / F64(samples.size) }
