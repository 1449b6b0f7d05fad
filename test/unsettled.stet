// Sends the built server signals that stay off their baseline for about as long as it holds them.
import net
import /src/reply { Reply }
import ./helpers/built { insist, is_done, peaks_in, send_run, with_server }

const quiet: List<Int> = List.filled(100, 0)

// A tailing peak and the baseline after it, with that peak's area.
data Lead { samples: List<Int>, area: Int }

const tall = Lead {
  samples: [400, 2000, 4000, 2866, 2054, 1472, 1054, 756, 541, 388, 278, 199, 143, 102, 73, 52, 38]
    + [27, 19, 14, 10, 7, 5, 4, 3, 2, 1, 1, 1]
    + List.filled(18, 0),
  area: 16_508,
}

const low = Lead {
  samples: [100, 500, 1000, 717, 513, 368, 264, 189, 135, 97, 69, 50, 36, 26, 18, 13, 9, 7, 5, 3]
    + [2, 2, 1, 1, 1]
    + List.filled(12, 0),
  area: 4123,
}

fn send_swings(port: net.Port, lead: Lead, swings: Int, option: Str = "") -> List<Reply> {
  samples = quiet + lead.samples + [5000, -20].repeat(swings) + quiet
  send_run(port, "run 10 5000 0.5\n{option}", samples)
}

// Expects the lead's peak, and then a saturated one for each swing. Returns the reply.
fn check_swings(port: net.Port, lead: Lead, swings: Int, samples: Int) -> List<Reply> {
  replies = send_swings(port, lead, swings)
  peaks = peaks_in(replies)
  insist(is_done(replies, samples) and peaks.size == 1 + swings, "{swings} swings are answered")
  insist(
    peaks[0].time == 10.2 and peaks[0].area == lead.area and not peaks[0].saturated,
    "the tailing peak comes first",
  )

  for at, peak in peaks[1..] {
    milliseconds = 100 * (quiet.size + lead.samples.size + 2 * at)
    is_right = peak.saturated and peak.time.units == milliseconds and 4950 <= peak.area <= 5050
    insist(is_right, "each swing is a saturated peak")
  }

  replies
}

fn check_swings_after_tails(port: net.Port) {
  plain = check_swings(port, tall, 110_000, samples: 220_247)
  _ = check_swings(port, tall, 100_000, samples: 200_247)
  _ = check_swings(port, tall, 120_000, samples: 240_247)
  _ = check_swings(port, low, 110_000, samples: 220_237)

  insist(send_swings(port, tall, 110_000, "skim 2\n") == plain, "skim changes nothing")
  insist(
    send_swings(port, tall, 110_000, "least 1000000000000000\n") == plain[..1] + plain[3..],
    "least leaves out just the first cluster",
  )
}

fn main() { with_server(check_swings_after_tails) }
