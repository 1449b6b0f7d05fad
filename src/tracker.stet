// Turns a stream of samples into clusters, holding each sample only until its cluster is over.
// The scout proposes where the baseline lies. The claims here hold whatever it proposes.
import ./abrupt
import ./cluster { Cluster }
import ./footing { Footing, judge }
import ./method { Count, Method, max_count }
import ./passage { Passage }
import ./scout { Scout }
import ./stretch { accounts_for }

// A signal that hasn't settled in this many samples is cut short, to bound a connection's memory.
pub const max_held = 250_000

// A cluster that has come to an end, and the noise at that time.
pub data Finding { cluster: Cluster, footing: Footing, noise: F64 }

pub spec fn clusters_of(findings: [Finding]) -> [Cluster] {
  findings.map(finding => finding.cluster)
}

// `signal` is every sample of the run so far, and `found` is every cluster that's been handed out.
pub type Tracker {
  pub readonly method: Method,
  pub readonly signal: ProofOnly<List<Count>> = proof_only([]),
  pub readonly found: ProofOnly<List<Cluster>> = proof_only([]),
  held: List<Count> = [],
  pub readonly first: Int = 0,  // the number of held[0]
  scout: Scout,
}
  // Each sample of the run is either still held or accounted for by what's been handed out.
  claim 0 <= @first <= @signal.size
    and @held == @signal[@first..]
    and accounts_for(@found, @signal[..@first], 0, @method.ceiling)
  // Nothing is skimmed unless the run asks for it.
  claim @method.skim is not none or every each in @found { cluster.has_no_riders(each) }

pub fn Tracker.new(method: Method) -> Tracker {
  claim result.method == method and result.signal == [] and result.found == []

  Tracker { method, scout: Scout(F64(method.width) / F64(method.bunch_size())) }
}

// Whether each of these samples is either still held or accounted for by the findings.
spec fn Tracker.has_kept_track(self, samples: [Count], first: Int, findings: [Finding]) -> Bool {
  released = @first - first
  0 <= released <= samples.size
    and @held == samples[released..]
    and accounts_for(clusters_of(findings), samples[..released], first, @method.ceiling)
}

// Returns the clusters that this sample brings to an end, which is usually none. Results can't
// depend on the time or on another client, since this and `flush` can reach neither.
pub fn Tracker.push(edit self, sample: Count) -> List<Finding> uses nothing {
  claim @method == old @method
  claim @has_kept_track(old @held + [sample], old @first, result)
  claim @signal == old @signal + [sample] and @found == old @found + clusters_of(result)

  @signal = proof_only(@signal + [sample])
  @held.push(sample)
  if @held.size % @method.bunch_size() != 0 { return [] }

  bunch = @held.last_items(@method.bunch_size())
  over = @scout.add(mean(bunch), @has_clipping(bunch))
  if over.last() is some(passed) { return @release(@end_of(passed), over) }

  if @held.size >= max_held { @flush() } else { [] }
}

// Measures whatever is held, without waiting for it to end.
pub fn Tracker.flush(edit self) -> List<Finding> uses nothing {
  claim @method == old @method and @held.is_empty()
  claim @has_kept_track(old @held, old @first, result)
  claim @signal == old @signal and @found == old @found + clusters_of(result)
  claim accounts_for(@found, @signal, 0, @method.ceiling)

  if @held.is_empty() { return [] }
  unfinished = @held.last_items(@held.size % @method.bunch_size())
  over = @scout.cut(if unfinished.is_empty() { none } else { mean(unfinished) })
  @release(@held.size, over)
}

// Measures the first `size` samples, which make up the passages, and lets go of them.
fn Tracker.release(edit self, size: Int, over: [Passage]) -> List<Finding> {
  claim @method == old @method and @first == old @first + size
  claim @has_kept_track(old @held, old @first, result)
  claim @signal == old @signal and @found == old @found + clusters_of(result)

  samples = @held[..size]
  var findings = List<Finding>()
  if over.any(passed => passed.has_peak) or @has_clipping(samples) {
    findings = @measure(samples, over)
  }

  spec clusters = clusters_of(findings)
  proof stretch.accounts_join(@found, @signal[..@first], clusters, samples, @method.ceiling)
  @found = proof_only(@found + clusters)
  @held.remove_range(0, size)
  @first += size
  findings
}

// Finds, skims and judges the clusters in some passages, whose samples are the first that are held.
fn Tracker.measure(self, samples: [Count], over: [Passage]) -> List<Finding> {
  claim accounts_for(clusters_of(result), samples, @first, @method.ceiling)
  claim @method.skim is not none or every each in result { cluster.has_no_riders(each.cluster) }

  noise = @scout.noise()
  clusters = stretch.find_clusters(samples, @first, @floor_of(over), noise, @method)
  if clusters.is_empty() { return [] }

  jumps = abrupt.find_jumps(@held, noise, @method)
  var findings = List<Finding>()
  findings.reserve(clusters.size)
  for divided in take clusters {
    skimmed = stretch.skim(divided, samples, @first, noise, @method)
    evidence = @passage_at(divided.peaks[0].apex - @first, over).evidence
    jump = abrupt.jump_around(divided, jumps, @first, @method)
    footing = judge(divided, skimmed, evidence, jump, @method)
    findings.push(Finding { cluster: skimmed else divided, footing, noise })
  }

  findings
}

// Returns how many held samples come before a passage's end. A run's last bunch may be unfinished.
fn Tracker.end_of(self, passed: Passage) -> Int {
  min(passed.end * @method.bunch_size() - @first, @held.size)
}

fn Tracker.passage_at(self, at: Int, over: [Passage]) -> Passage {
  over[over.partition_point(passed => @end_of(passed) <= at)]
}

// Returns the baseline under each sample. Where there's no peak, it's too high for any to be found.
fn Tracker.floor_of(self, over: [Passage]) -> List<Count> {
  var floor = List<Count>()
  for passed in over {
    (start, end) = (floor.size, @end_of(passed))
    if passed.has_peak or @has_clipping(@held[start..end]) {
      for at in start..end { floor.push(@baseline_at(@first + at, passed)) }
    } else {
      floor.grow_to(end, max_count)
    }
  }

  floor
}

fn Tracker.has_clipping(self, samples: [Count]) -> Bool {
  samples.any(sample => sample >= @method.ceiling)
}

// A fitted curve can pass outside the range of the signal, where no baseline can be.
fn Tracker.baseline_at(self, sample_number: Int, passed: Passage) -> Count {
  level = passed.baseline.level_at(@method.position_of(sample_number))
  level.round().to_int_clamped(-max_count, max_count)
}

fn mean(samples: [Count]) -> F64 { F64(samples.sum()) / F64(samples.size) }
