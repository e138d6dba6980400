// A chart's axis, which runs between round numbers.

pub data Axis { low: Int, high: Int, step: Int } where low < high and step >= 1

const max_intervals = 6

// Returns an axis that has zero and both of these values on it.
pub fn covering(lowest: Int, highest: Int) -> Axis {
  claim result.low <= min(lowest, 0) and result.high >= max(highest, 0)

  (low, high) = (min(lowest, 0), max(highest, 1))
  step = round_up((high - low).ceil_div(max_intervals))
  Axis { low: low.floor_div(step) * step, high: high.ceil_div(step) * step, step }
}

// Returns the first of 1, 2, 5, 10, 20, 50 and so on that's at least `least`.
fn round_up(least: Int) -> Int {
  claim result >= 1

  var power = 1
  while 5 * power < least { power *= 10 }
  if least <= power { power } else if least <= 2 * power { 2 * power } else { 5 * power }
}

pub fn Axis.ticks(self) -> List<Int> {
  List.filled_by((@high - @low) / @step + 1, i => @low + i * @step)
}

// How far a value is from the left of a chart, from 0 to 100.
pub fn Axis.across(self, value: Int) -> F64 { @percent(value - @low) }

// How far a value is from the top of a chart, from 0 to 100.
pub fn Axis.down(self, value: Int) -> F64 { @percent(@high - value) }

fn Axis.percent(self, length: Int) -> F64 {
  (F64(length) * 10_000.0 / F64(@high - @low)).round() / 100.0
}
