// Finds where the peaks stand in an excursion, from the heights of its points above the bridge
// that was drawn across it. A step or a corner in the baseline can stand above the bridge too, but
// only a peak both rises from the drift before it and falls to the drift after it.
import ./hull { above_hull }
import ./noise { least_height }

// Peaks that are this many points long have feet so gentle that they may pass for drift.
const broad = 48

// The signal is level for this many points on a baseline, but not at the bottom of dips.
const shortest_floor = 7

// The points from `start` to `end`, inclusive, which hold one or more peaks. `from` and `to` say
// how far the baseline is above the bridge at those two.
pub data Footprint { start: Int, end: Int, from: F64 = 0.0, to: F64 = 0.0 }

pub data Relief {
  heights: List<F64>,
  are_clipped: List<Bool>,
  drift_in: F64?,   // the slope of the baseline before, less the bridge's, if it was seen
  drift_out: F64?,  // and of the one after
  has_shifted: Bool,
  noise: F64,
}

// Fills in each dip. Otherwise its bottom would pass for a peak's foot, and the baseline between
// two dips for a peak.
pub fn Relief.without_dips(self) -> Relief {
  (some(drift_in), some(drift_out)) = (@drift_in, @drift_out) else return self

  // A baseline that sags stays above both of the drifts, if they're carried on. One that steps or
  // twists stays above at least one, so only a point that's below both is surely in a dip.
  var depths = List<F64>(), are_sunk = List<Bool>()
  for at, height in @heights {
    (onward, backward) = (drift_in * F64(at), drift_out * F64(at - @heights.size))
    (low, high) = (min(min(onward, backward), 0.0), min(max(onward, backward), 0.0))
    depths.push((if @has_shifted { low } else { high }) - height)
    are_sunk.push(height <= low - least_height(@noise) / 2.0)
  }

  floor = deepest_floor(depths, @noise)
  var heights = @heights, start = 0
  for hollow in depths.chunks_by(depth => depth > 0.0) {
    if are_sunk[start..start + hollow.size].has(true) and not is_trough(hollow, floor) {
      for at, depth in hollow { heights[start + at] += depth }
    }

    start += hollow.size
  }

  Relief { ..self, heights }
}

// Returns the greatest depth at which the signal stays level, or zero.
fn deepest_floor(depths: [F64], noise: F64) -> F64 {
  var floor = 0.0
  for end in shortest_floor..=depths.size {
    part = depths[end - shortest_floor..end]
    deepest = part.max() else panic("a floor has a point")
    if part.all(depth => deepest - depth < least_height(noise)) { floor = max(floor, deepest) }
  }

  floor
}

// Whether a hollow isn't a dip, but a lower baseline between two steps. A bell has only 40% of its
// body within a tenth of its bottom. Dips that overlap have more, but they don't reach a `floor`.
fn is_trough(depths: [F64], floor: F64) -> Bool {
  deepest = depths.max() else panic("a hollow has a point")
  bottom = depths.count(depth => depth >= 0.9 * deepest)
  body = depths.count(depth => depth >= 0.5 * deepest)
  floor >= 0.9 * deepest and bottom >= 5 and F64(bottom) >= 0.55 * F64(body)
}

// Returns them in order.
pub fn Relief.find_footprints(self) -> List<Footprint> {
  least = least_height(@noise)
  flat = @without_corner()
  var sizes = flat.sizes()

  // The ceiling hides a peak's top, which must not then pass for a ledge.
  for at in 1..sizes.size - 1 {
    if @are_clipped[at] { sizes[at] = max(sizes[at], @heights[at]) }
  }

  last = sizes.find_last_where(size => size >= least) else return []
  (some(drift_in), some(drift_out)) =
    (flat.drift_in, flat.drift_out) else return [Footprint { start: 0, end: sizes.size - 1 }]

  var footprints = List<Footprint>(), free = 0
  while sizes[free..].find_where(size => size >= least) is some(offset) {
    // Only a shift can leave a ledge between two peaks.
    var start = free + offset, end = if @has_shifted { start } else { last }
    while start > free and sizes[start - 1] > @noise { start -= 1 }
    while sizes[end + 1] > @noise { end += 1 }

    // A shift under a peak hides the bottom of one flank from `sizes`.
    tallest = sizes[start..end + 1].max() else panic("a peak has a point")
    left = flat.heights[max(free, 1)..start + 2].reversed()
    right = flat.heights[end - 1..sizes.size - 1]
    start -= @descend(left, max(drift_in, drift_out), tallest)
    end += @descend(right, -min(drift_in, drift_out), tallest)

    from = @heights[start] - sizes[start]
    to = @heights[end] - sizes[end]
    found = Footprint { start, end, from, to }
    footprints.push(@on_bridge(found, free) else found)
    free = footprints[footprints.size - 1].end + 1
  }

  footprints
}

// If the baseline turned down, this takes the corner out. Otherwise a peak on one slope of it would
// have to be steeper than the other.
fn Relief.without_corner(self) -> Relief {
  (some(rise), some(fall)) = (@drift_in, @drift_out) else return self
  if not (@has_shifted and rise > 0.0 > fall) { return self }

  heights = List.filled_by(@heights.size, at => {
    @heights[at] - min(rise * F64(at), fall * F64(at - @heights.size))
  })

  Relief { ..self, heights, drift_in: 0.0, drift_out: 0.0 }
}

// Returns how much of each point's height belongs to a peak. That's none at an end whose drift was
// seen.
fn Relief.sizes(self) -> List<F64> {
  // A drift's slope is known only roughly, which would make a long ledge seem to rise or fall.
  doubt = if @has_shifted { 0.3 * @noise } else { 0.0 }
  rises = climbs(@heights, @drift_in.map(drift => doubt + drift))
  falls = climbs(@heights.reversed(), @drift_out.map(drift => doubt - drift)).reversed()
  if not @has_shifted {
    return List.filled_by(@heights.size, at => min(rises[at], falls[at]))
  }

  // A rounded corner that turns up rises and falls too, but doesn't bulge.
  bulges = above_hull(@heights)
  List.filled_by(@heights.size, at => min(min(rises[at], falls[at]), bulges[at]))
}

// Returns how many points lie between `flank[1]` and the foot of a flank that's listed from the top
// down. A foot flattens out, so where the signal gets steeper again, that's a step beside the peak.
fn Relief.descend(self, flank: [F64], drift: F64, most: F64) -> Int {
  var gentlest = flank[0] - flank[1] - drift - @noise, total = 0.0, foot = 1
  for at in 2..flank.size {
    drop = flank[at - 1] - flank[at] - drift - @noise
    total += drop
    if drop <= 0.0 or drop > 2.0 * gentlest + 4.0 * @noise or total > most { break }
    if drop <= gentlest + 4.0 * @noise { foot = at }
    gentlest = min(gentlest, drop)
  }

  foot - 1
}

// The bridge was fitted to many points, so it's a better baseline than two feet are, if the peaks
// come down to it. This widens a footprint until they do, but not to before point `free`.
fn Relief.on_bridge(self, found: Footprint, free: Int) -> Footprint? {
  least = least_height(@noise)
  if min(found.from, found.to) <= -least { return none }
  if max(found.from, found.to) >= least and found.end - found.start <= broad { return none }

  Footprint {
    start: found.start - (try @find_landing(@heights[free..found.start + 1].reversed())),
    end: found.end + (try @find_landing(@heights[found.end..])),
  }
}

// Returns where the heights reach the bridge, or none if they first climb to what could pass for
// another peak.
fn Relief.find_landing(self, heights: [F64]) -> Int? {
  var lowest = heights[0]
  for at, height in heights {
    if height <= 0.0 { return at }
    if height - lowest >= 0.75 * least_height(@noise) { return none }
    lowest = min(lowest, height)
  }

  heights.size - 1
}

// Returns how far each level is above the lowest before it, apart from the drift. On a side that
// wasn't seen, the signal may have climbed any amount.
fn climbs(levels: [F64], drift: F64?) -> List<F64> {
  slope = drift else return List.filled(levels.size, F64.infinity())
  var lowest = F64.infinity(), sizes = List<F64>()
  for at, level in levels {
    corrected = level - slope * F64(at)
    lowest = min(lowest, corrected)
    sizes.push(corrected - lowest)
  }

  sizes
}
