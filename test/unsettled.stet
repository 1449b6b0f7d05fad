// Sends the built server signals that stay off their baseline for about as long as it holds them.
import net
import random
import tasks
import /src/reply { Reply }
import ./helpers/built { check_answered, insist, is_done, peaks_in, send_run, with_server }

const quiet: List<Int> = List.filled(100, 0)

// A tailing peak and the baseline after it, with that peak's area.
data Lead { samples: List<Int>, area: Int }

const tall = Lead {
  samples: [400, 2000, 4000, 2866, 2054, 1472, 1054, 756, 541, 388, 278, 199, 143, 102, 73, 52, 38]
    + [27, 19, 14, 10, 7, 5, 4, 3, 2, 1, 1, 1]
    + List.filled(18, 0),
  area: 16_508,
}

const low = Lead {
  samples: [100, 500, 1000, 717, 513, 368, 264, 189, 135, 97, 69, 50, 36, 26, 18, 13, 9, 7, 5, 3]
    + [2, 2, 1, 1, 1]
    + List.filled(12, 0),
  area: 4123,
}

fn send_swings(port: net.Port, lead: Lead, swings: Int, option: Str = "") -> List<Reply> {
  samples = quiet + lead.samples + [5000, -20].repeat(swings) + quiet
  send_run(port, "run 10 5000 0.5\n{option}", samples)
}

// Expects the lead's peak, and then a saturated one for each swing. Returns the reply.
fn check_swings(port: net.Port, lead: Lead, swings: Int, samples: Int) -> List<Reply> {
  replies = send_swings(port, lead, swings)
  peaks = peaks_in(replies)
  insist(is_done(replies, samples) and peaks.size == 1 + swings, "{swings} swings are answered")
  insist(
    peaks[0].time == 10.2 and peaks[0].area == lead.area and not peaks[0].saturated,
    "the tailing peak comes first",
  )

  for at, peak in peaks[1..] {
    milliseconds = 100 * (quiet.size + lead.samples.size + 2 * at)
    is_right = peak.saturated and peak.time.units == milliseconds and 4950 <= peak.area <= 5050
    insist(is_right, "each swing is a saturated peak")
  }

  replies
}

fn check_swings_after_tails(port: net.Port) {
  plain = check_swings(port, tall, 110_000, samples: 220_247)
  _ = check_swings(port, tall, 100_000, samples: 200_247)
  _ = check_swings(port, tall, 120_000, samples: 240_247)
  _ = check_swings(port, low, 110_000, samples: 220_237)

  insist(send_swings(port, tall, 110_000, "skim 2\n") == plain, "skim changes nothing")
  insist(
    send_swings(port, tall, 110_000, "least 1000000000000000\n") == plain[..1] + plain[3..],
    "least leaves out just the first cluster",
  )
}

// The client may have sent everything by the time that its run is stopped, or have much more to
// send.
fn check_lack_of_memory(port: net.Port) {
  for swings in [110_000, 3_000_000] {
    replies = send_swings(port, tall, swings)
    insist(replies.last() == reply.error("the server ran out of memory"), "a stop has a reason")
  }

  _ = check_swings(port, tall, 1000, samples: 2247)
}

const ceiling = 5000

// A run that has a tailing peak or none, a long stretch of swings, and then a baseline that may
// have stepped or turned. Returns the lines before its signal, and its samples.
fn draw_run(seed: Int) -> (Text, List<Int>) {
  var rng = random.new(seed)
  width = [2, 3, 5, 5, 5, 7, 9, 14][rng.below(8)]
  height = if rng.chance(0.9) { rng.between(300, 4900) } else { 0 }
  decay = F64(width) * (0.4 + 0.8 * rng.float())
  tail = List.filled_by(whole(decay * (9.0 + 7.0 * rng.float())), at => {
    whole(F64(height) * (-F64(at) / decay).exp())
  })

  // The shortest swing makes the most clusters, and one that stays high makes the largest.
  bottom = [-3000, -100, -20, -20, -5, 0, 20][rng.below(7)]
  swing: List<Int> = match rng.below(6) {
    0 => [ceiling, bottom, ceiling / 2, bottom]
    1 => [ceiling] + List.filled_by(rng.between(2, 12), _ => rng.between(bottom, 900))
    else => [ceiling, bottom]
  }

  // The signal is cut at 250,000 samples.
  length = if rng.chance(0.7) { 249_500 } else { rng.between(130_000, 260_000) }
  (step, slope) = [(0, 0), (0, 0), (0, 0), (-500, 0), (500, 0), (-3, -1), (0, 5)][rng.below(7)]
  after = List.filled_by(200, at => step + slope * at)
  options = ["", "skim 2\n", "least 1000000\n", "skim 10\nleast 100\n"][rng.below(4)]
  (
    "run 10 {ceiling} {width / 10}.{width % 10}\n{options}",
    quiet + [height / 10, height / 2] + tail + swing.repeat(length / swing.size) + after,
  )
}

fn whole(number: F64) -> Int { number.round().to_int() else panic("it's finite") }

fn check_drawn_run(port: net.Port, seed: Int) {
  (start, samples) = draw_run(seed)
  check_answered("run {seed}", send_run(port, start, samples), samples, ceiling)
}

fn main() {
  with_server(check_swings_after_tails)

  // This is the least memory that README.md asks for.
  with_server("100M", port => {
    for seed in 0..40 { check_drawn_run(port, seed) }
  })

  // This is the least with which the listener takes four connections.
  with_server("320M", port => {
    _ = tasks.map_index(4, _ => check_swings(port, tall, 124_900, samples: 250_047))
  })

  with_server("24M", check_lack_of_memory)
}
