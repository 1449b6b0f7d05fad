// Estimates the noise of a signal as it arrives, without being told where its peaks are.
import ./trend { Point, Trend }

pub const block_size = 16
const blocks_kept = 32

// A signal comes in whole counts, so it's never known more finely than this.
const least_noise = 0.5

// The least height of a peak, and the least depth of a valley.
pub fn least_height(noise: F64) -> F64 { 8.0 * noise }

// What a block that held only noise showed.
data Reading { scatter: F64, correlation: F64 }

pub type Gauge {
  block: List<Point> = [],
  readings: List<Reading> = [],           // the latest
  pub readonly noise: F64 = least_noise,  // the standard deviation of a point
  pub readonly sway: F64 = least_noise,   // and that of white noise which would bend a fit as much
}

pub fn Gauge.new() -> Gauge { Gauge {} }

// Whether `noise` has been measured yet.
pub fn Gauge.is_ready(self) -> Bool { not @readings.is_empty() }

// `baseline` is the latest that was known.
pub fn Gauge.add(edit self, point: Point, baseline: Trend? = none) {
  @block.push(point)
  if @block.size < block_size { return }

  rough = max(roughness(@block.map(each => each.level)), least_noise)
  straight = trend.fit(@block).scatter(@block)
  curved = trend.fit_curve(@block, rough).scatter(@block)

  // A drift's bend isn't noise. The foot of a peak bends too, but leaves more than roughness over.
  is_bend = straight > 2.0 * curved and (curved <= 1.2 * rough or not @is_ready())
  scatter = if is_bend { curved } else { straight }

  // Noise is rough and peaks are smooth, so a block that strays far more than its roughness
  // explains has part of a peak in it.
  if scatter <= 3.0 * rough and not @is_row(scatter, baseline) {
    if @readings.size == blocks_kept { @readings.remove(0) }
    @readings.push(Reading { scatter, correlation: correlation(@block) })
    @estimate()
  }

  @block.clear()
}

// Whether the block is part of a close row of peaks, which is as rough as noise. But louder noise
// would lie on both sides of the baseline, and even after a step it would have more grain.
fn Gauge.is_row(self, scatter: F64, baseline: Trend?) -> Bool {
  if not @is_ready() or scatter <= 3.0 * @noise { return false }
  is_centered = baseline is some(known)
    and @block.sum(point => known.height(point)).abs() < F64(block_size) * scatter
  not is_centered and grain(@block.map(point => point.level)) < 2.0 * @noise + scatter / 8.0
}

// Drops the unfinished block. The ceiling flattens the signal, which would make it seem quiet.
pub fn Gauge.skip_block(edit self) { @block.clear() }

fn Gauge.estimate(edit self) {
  count = F64(@readings.size)
  scatter = median(@readings.map(reading => reading.scatter))

  // An estimate from few blocks errs on the high side, since a low one would invent peaks.
  caution = 1.0 + 0.5 / count

  // White noise is left as it is, since its correlation around a fitted curve is about -0.2, though
  // a few blocks may show more by chance.
  shared = max((@readings.sum(reading => reading.correlation) - 0.15) / count, 0.0)

  // Filtered noise wanders farther than one block shows. Low peaks add to the correlation too, so
  // allowing for more than a fifth would lose them. But a bend that's only noise leads the baseline
  // astray, so a fit allows for it all.
  @noise = max(scatter * max(caution, 1.0 + min(shared, 0.2)), least_noise)
  @sway = max(scatter * caution * (1.0 + 4.0 * shared), least_noise)
}

// Returns how much each point's noise follows the last one's, from -1 to 1. A drift isn't counted,
// and rounding to whole counts hardly is.
fn correlation(points: [Point]) -> F64 {
  drift = trend.fit_curve(points, 0.0)
  errors = points.map(point => drift.height(point))
  var shared = 0.0
  for at in 1..errors.size { shared += errors[at - 1] * errors[at] }
  shared / errors.sum(error => error.powi(2) + least_noise.powi(2))
}

// Estimates the standard deviation of white noise from third differences, whose median size is 3
// deviations. Second differences would let a crowd of narrow peaks pass for noise.
fn roughness(points: [F64]) -> F64 {
  kinks = List.filled_by(points.size - 3, at => {
    (points[at + 3] - points[at] - 3.0 * (points[at + 2] - points[at + 1])).abs()
  })

  median(kinks) / 3.0
}

// Estimates the standard deviation of white noise from tenth differences, which are 430 times as
// large. They show only what changes from each point to the next, and hardly any of a wave that's
// four points long or more.
fn grain(points: [F64]) -> F64 {
  var changes = copy points
  for _ in 0..10 {
    for at in 1..changes.size { changes[at - 1] -= changes[at] }
    changes.pop()
  }

  (changes.sum(change => change.powi(2)) / F64(changes.size)).sqrt() / 430.0
}

// Of two middle values, this returns the lower.
fn median(values: [F64]) -> F64 { values.sorted_by(value => value)[(values.size - 1) / 2] }
