// Exact arithmetic on a recorded line and a simulated one. Differences are multiplied by both
// lines' lengths, so that nothing has to be rounded until it's reported.
import ./traces { Line }

pub fn scaled_difference(recorded: Line, simulated: Line, at: Int) -> i128 {
  claim result == apart(recorded, simulated, at)

  simulated.scaled_value(at) * recorded.length() - recorded.scaled_value(at) * simulated.length()
}

// Rounds away from 0, so that a difference is never understated and always has a side.
pub fn unscaled(difference: i128, scale: i128) -> Int {
  require scale > 0
  claim result.sign() == difference.sign()
  claim 0 <= difference <= result * scale or result * scale <= difference <= 0
  claim rounds_to(difference, scale, result)

  Int(difference.div_round(scale, :up) else panic("a line has a length"))
}

// The terms of the claims.

// A line's value at a time is `height / width`. This is the simulated one less the recorded one,
// multiplied by both widths.
pub spec fn apart(recorded: Line, simulated: Line, at: Int) -> Int {
  simulated.height(at) * recorded.width() - recorded.height(at) * simulated.width()
}

pub spec fn is_in_band(recorded: Line, simulated: Line, at: Int, tolerance: Int) -> Bool {
  limit = tolerance * recorded.width() * simulated.width()
  -limit <= apart(recorded, simulated, at) <= limit
}

pub spec fn is_within(recorded: Line, simulated: Line, at: Int, worst: Int) -> Bool {
  limit = worst * (recorded.width() * simulated.width())
  0 <= apart(recorded, simulated, at) <= limit or limit <= apart(recorded, simulated, at) <= 0
}

pub spec fn differ_by(recorded: Line, simulated: Line, at: Int, difference: Int) -> Bool {
  scale = recorded.width() * simulated.width()
  (difference > 0 and apart(recorded, simulated, at) > (difference - 1) * scale)
    or (difference < 0 and apart(recorded, simulated, at) < (difference + 1) * scale)
}

pub spec fn cross_at(recorded: Line, simulated: Line, at: Int) -> Bool {
  (now, next) = (apart(recorded, simulated, at), apart(recorded, simulated, at + 1))
  now <= 0 < next or next < 0 <= now
}

pub spec fn meet_at(line: Line, other: Line, at: Int) -> Bool {
  line.width() > 0 and other.width() > 0 and apart(line, other, at) == 0
}

pub spec fn includes(worst: Int, difference: Int) -> Bool {
  0 < difference <= worst or worst <= difference < 0
}

// The fraction `scaled / scale`, rounded away from 0, is `rounded`.
pub spec fn rounds_to(scaled: Int, scale: Int, rounded: Int) -> Bool {
  if rounded > 0 { return (rounded - 1) * scale < scaled <= rounded * scale }
  if rounded < 0 { rounded * scale <= scaled < (rounded + 1) * scale } else { scaled == 0 }
}

pub proof fn ends_decide(
  recorded: Line,
  simulated: Line,
  from: Int,
  at: Int,
  to: Int,
  tolerance: Int,
) {
  require from <= at <= to
  require is_in_band(recorded, simulated, from, tolerance)
  require is_in_band(recorded, simulated, to, tolerance)
  claim is_in_band(recorded, simulated, at, tolerance)

  is_straight(recorded, simulated, from, at, to)
}

pub proof fn is_straight(recorded: Line, simulated: Line, from: Int, at: Int, to: Int) {
  require from <= at <= to
  claim apart(recorded, simulated, from)
      <= apart(recorded, simulated, at)
      <= apart(recorded, simulated, to)
    or apart(recorded, simulated, from)
      >= apart(recorded, simulated, at)
      >= apart(recorded, simulated, to)

  slope = apart(recorded, simulated, 1) - apart(recorded, simulated, 0)
  prove apart(recorded, simulated, at) == apart(recorded, simulated, from) + slope * (at - from)
  prove apart(recorded, simulated, to) == apart(recorded, simulated, at) + slope * (to - at)
}

pub proof fn rounding_hides_nothing(
  recorded: Line,
  simulated: Line,
  at: Int,
  tolerance: Int,
  worst: Int,
  difference: Int,
) {
  require recorded.width() > 0 and simulated.width() > 0
  require difference.abs() > tolerance and differ_by(recorded, simulated, at, difference)
  claim not is_in_band(recorded, simulated, at, tolerance)
  claim if is_within(recorded, simulated, at, worst) { includes(worst, difference) }
}

pub proof fn same_difference(line: Line, other: Line, third: Line, at: Int, difference: Int) {
  require meet_at(line, other, at) and differ_by(other, third, at, difference)
  claim differ_by(line, third, at, difference)

  limit = (difference - difference.sign()) * third.width()
  same_side(apart(line, third, at), line.width(), apart(other, third, at), other.width(), limit)
}

// Two equal fractions are on the same side of any limit.
proof fn same_side(a: Int, a_width: Int, b: Int, b_width: Int, limit: Int) {
  require a_width > 0 and b_width > 0 and a * b_width == b * a_width
  claim (a > limit * a_width) == (b > limit * b_width)
  claim (a < limit * a_width) == (b < limit * b_width)
}
