// What a chemist says about a run before sending its signal, and the units that it's measured in.

pub const max_count = 1_000_000_000_000
pub const max_width = 2_500

// A level of the detector's signal.
pub type Count = Int where -max_count <= it <= max_count
pub type Seconds = Decimal(3)
pub type Time = Seconds where it >= 0
pub type Hertz = Decimal(3)

// Samples per second. At this rate or less, no two samples are in the same millisecond.
pub type Rate = Hertz where 0.001 <= it <= 1000

// A peak's width at half of its height, in samples.
pub type Width = Int where 2 <= it <= max_width

// How many times as high as a peak another must be, for it to be skimmed off that one's tail.
pub type Ratio = Int where 2 <= it <= 1000

// The area that a peak needs to be worth reporting, in counts.
pub type Threshold = Int where 1 <= it <= 1_000_000_000_000_000

pub data Method {
  rate: Rate,
  ceiling: Count,  // the highest level that the detector can report
  width: Width,    // of the narrowest peaks
  skim: Ratio? = none,
}

// How many samples are averaged to look for peaks. This leaves five to nine such bunches in the
// width of any but the narrowest peaks, so that the search needn't know the rate.
pub fn Method.bunch_size(self) -> Size { max(@width / 5, 1) }

// Returns where a sample is among the bunches, whose middles are at 0, 1 and so on.
pub fn Method.position_of(self, sample_number: Int) -> F64 {
  (F64(sample_number) + 0.5) / F64(@bunch_size()) - 0.5
}

// How many samples on each side of one are averaged with it, so that its window is about a bunch.
pub fn Method.smoothing_radius(self) -> Size { @bunch_size() / 2 }

// Whether `time` is when a sample was taken, to the nearest millisecond, with a tie going to the
// later one. The first sample is at 0. Times and rates are both counted in thousandths.
pub spec fn is_time_of(time: Time, sample_number: Int, rate: Rate) -> Bool {
  -rate.units < 2 * (time.units * rate.units - 1_000_000 * sample_number) <= rate.units
}

// A later sample always has a later time, so a time stands for just one sample.
pub proof fn times_keep_order(a: Time, a_number: Int, b: Time, b_number: Int, rate: Rate) {
  require is_time_of(a, a_number, rate), is_time_of(b, b_number, rate)
  claim (a < b) == (a_number < b_number)
  claim (a == b) == (a_number == b_number)
}

pub fn Method.time_of(self, sample_number: Int) -> Time {
  claim is_time_of(result, sample_number, @rate)

  milliseconds = sample_number.mul_div(1_000_000, @rate.units, :half_up)
    else panic("a run has fewer than nine trillion samples")
  Seconds.units(milliseconds)
}

expect Method { rate: 3, ceiling: 0, width: 5 }.time_of(200) == 66.667
expect Method { rate: 400, ceiling: 0, width: 5 }.time_of(1) == 0.003
expect Method { rate: 0.001, ceiling: 0, width: 5 }.time_of(9_000_000_000) == 9_000_000_000_000

// Returns the nearest whole number of samples, or none if that isn't a Width.
pub fn width_in_samples(width: Seconds, rate: Rate) -> Width? {
  Width.of(try width.units.mul_div(rate.units, 1_000_000, :half_up))
}

expect width_in_samples(2.5, 10) == 25
expect width_in_samples(0.2, 12.5) == 3
expect width_in_samples(0.1, 10) is none
expect width_in_samples(250.1, 10) is none
expect width_in_samples(9_000_000_000_000_000, 1000) is none
