// Decides each cluster's footing. Other modules only measure, so every reason for a mark is here.
//
// It takes two steps. When an excursion ends, `weigh` sums up what was seen of the baseline under
// it. Once its peaks are measured, `judge` sets that against their areas.
import ./cluster { Cluster, Peak }
import ./doubt { Doubt }
import ./landing { Landing }
import ./method { Method }

// The share of an area that a shift may move without a mark. README.md promises about 3%, and this
// is a little less, since a shift's effect is only estimated.
const tolerance = 0.025

// How well the baseline under a cluster is known.
pub type Footing =
  | steady     // The signal returned to the baseline that it left, or too near it to matter.
  | shifted    // It settled on a different one or jumped, so the course between is a guess.
  | cut_short  // The baseline wasn't seen on both sides, so part of a peak may be missing too.

// What speaks against the baseline that was drawn under a passage.
pub type Evidence =
  | clear                // Nothing does.
  | one_sided            // It wasn't seen on both sides.
  | plain_shift          // It moved enough to matter to any peak.
  | slight_shift(Doubt)  // It moved a little, which may matter to a small peak.
  | high_tail(F64)       // It starts high on an earlier tail, and is this far from the ground.

// An excursion `is_on_ground` if it left the line under an earlier peak's tail and came back to it.
// That outranks its landing, which was measured from the tail itself.
pub fn weigh(landing: Landing, doubt: Doubt? = none, is_on_ground: Bool = false) -> Evidence {
  if landing is :unseen { return :one_sided }
  if is_on_ground { return :clear }
  if landing is :far | :elsewhere { return :plain_shift }
  :slight_shift(doubt else return :clear)
}

// A shift counts if it could move an area either as it was `divided` or as it was then `skimmed`.
// `jump` is how far the signal jumped in the cluster or around it. The evidence can't show a step
// that another undoes, since it comes from the two ends of an excursion.
pub fn judge(
  divided: Cluster,
  skimmed: Cluster?,
  evidence: Evidence,
  jump: F64?,
  method: Method,
) -> Footing {
  if evidence is :one_sided { return :cut_short }
  is_shifted = is_spoiled(divided, evidence, jump, method)
    or (skimmed is some(found) and is_spoiled(found, evidence, jump, method))
  if is_shifted { :shifted } else { :steady }
}

fn is_spoiled(found: Cluster, evidence: Evidence, jump: F64?, method: Method) -> Bool {
  if jump is some(size) and has_moved_area(found, _ => size) { return true }
  match evidence {
    :clear | :one_sided => false
    :plain_shift => true
    :slight_shift(unsure) => has_moved_area(found, at => unsure.at(method.position_of(at)))
    :high_tail(lift) => has_moved_area(found, _ => lift)
  }
}

// Whether any peak's or rider's area would move by more than the tolerance, if the baseline were
// out by so many counts at its apex, and so under all of it.
fn has_moved_area(found: Cluster, error_at: fn(Int) -> F64) -> Bool {
  found.peaks.any(peak => {
    is_moved_by(peak, error_at(peak.apex))
      or peak.riders.any(rider => is_moved_by(rider.as_peak(), error_at(rider.apex)))
  })
}

fn is_moved_by(peak: Peak, error: F64) -> Bool {
  error * F64(peak.end - peak.start + 1) > tolerance * F64(peak.area)
}
