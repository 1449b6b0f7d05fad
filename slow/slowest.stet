// Sends the built server the signals that take longest to measure. Each swing is a peak of its own,
// and the search for its foot passes over all the later ones.
//
//     stet build && PROGRAM=tmp/main PORT=9000 stet run slow/slowest.stet
import net
import random
import /src/method { max_count }
import /test/helpers/built { check_answered, send_run, with_server }

const swings = 124_000

fn check(port: net.Port, name: Str, samples: [Int], ceiling: Int) {
  check_answered(name, send_run(port, "run 10 {ceiling} 0.5\n", samples), samples, ceiling)
}

// Swings that are each `taper` less deep than the last, high above two steep drifts.
fn tapering(slope: Int, taper: Int) -> List<Int> {
  before = List.filled_by(100, at => max_count / 100 * (at - 100))
  teeth = List.filled_by(2 * swings, at => max_count - at % 2 * (10 + taper * (swings - at / 2)))
  before + teeth + List.filled_by(200, at => slope * (100 + at))
}

// Swings that stay just above a baseline which is near the ceiling, and then turns down.
fn rippling(ceiling: Int, fall: Int) -> List<Int> {
  teeth = [ceiling, ceiling - 2].repeat(swings)
  List.filled(100, 0) + teeth + [100] + List.filled_by(200, at => -fall * at)
}

fn main() {
  with_server(port => {
    check(port, "the slowest run", tapering(2_000_000, 3), max_count)
    for seed in 0..8 {
      var rng = random.new(seed)
      check(port, "taper {seed}", tapering(rng.between(1000, 8_000_000), rng.below(8)), max_count)

      ceiling = rng.between(4, 6)
      check(port, "ripple {seed}", rippling(ceiling, rng.between(1, 10)), ceiling)
    }
  })
}
