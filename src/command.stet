// Parses the lines that a client sends.
import ./method { Count, Hertz, Method, Rate, Ratio, Seconds, Threshold, Time }
import ./names { Expected, Name }

pub type Command =
  | run(Method)
  | expected(Expected)
  | skim(Ratio)
  | least(Threshold)
  | signal(List<Count>)
  | end

// Why a line was refused, in words for the client.
pub data Refusal { reason: Text }

pub fn parse(line: [u8]) -> Command {
  text = line.utf8() else fail Refusal { reason: "a line must be UTF-8" }
  (verb, rest) = first_word(text)
  match verb {
    "run" => :run(parse_method(rest))
    "expect" => :expected(parse_expected(rest))
    "skim" => :skim(parse_ratio(rest))
    "least" => :least(parse_threshold(rest))
    "signal" => :signal(rest.words().map(word => parse_count(word)))
    "end" if rest.is_empty() => :end
    else => fail Refusal { reason: "unknown command" }
  }
}

// Returns the first word and what follows it, both without the spaces around them.
fn first_word(text: Str) -> (Str, Str) {
  word = text.words().first() else ""
  (word, text.trim().trim_prefix(word).trim())
}

fn parse_method(text: Str) -> Method {
  [rate_text, ceiling_text, width_text] = text.words().list()
    else fail Refusal { reason: "usage: run RATE CEILING WIDTH" }
  rate = parse_rate(rate_text)
    else fail Refusal { reason: "the rate must be from 0.001 to 1000, with up to 3 decimals" }
  width = method.width_in_samples(parse_seconds(width_text), rate)
    else fail Refusal { reason: "the width must come to between 2 and {method.max_width} samples" }
  Method { rate, ceiling: parse_count(ceiling_text), width }
}

// The name comes last, so that it may have spaces.
fn parse_expected(text: Str) -> Expected {
  (time, after_time) = first_word(text)
  (tolerance, name) = first_word(after_time)
  if name.is_empty() { fail Refusal { reason: "usage: expect TIME TOLERANCE NAME" } }
  Expected {
    name: Name.of(name)
      else fail Refusal { reason: "a name may have at most {names.max_name_size} bytes" },
    time: parse_seconds(time),
    tolerance: parse_seconds(tolerance),
  }
}

fn parse_rate(word: Str) -> Rate? { Rate.of(try Hertz.read(word)) }

fn parse_ratio(text: Str) -> Ratio {
  if text.to_int() is some(number) and Ratio.of(number) is some(ratio) { return ratio }
  fail Refusal { reason: "the ratio must be a whole number from 2 to 1000" }
}

fn parse_threshold(text: Str) -> Threshold {
  if text.to_int() is some(number) and Threshold.of(number) is some(area) { return area }
  fail Refusal { reason: "the area must be a whole number from 1 to 10^15" }
}

fn parse_count(word: Str) -> Count {
  if word.to_int() is some(number) and Count.of(number) is some(count) { return count }
  fail Refusal { reason: "a count must be a whole number from -10^12 to 10^12" }
}

fn parse_seconds(word: Str) -> Time {
  if Seconds.read(word) is some(seconds) and seconds >= 0 { return seconds }
  fail Refusal { reason: "a time must be 0 or more seconds, with up to 3 decimals" }
}
