// Finds the stretches of time in which a simulated channel can't be said to agree with a recorded
// one. Both are already aligned, and use the units of traces.stet.
import json { Json }
import ./lines {
  apart, cross_at, ends_decide, includes, is_in_band, is_straight, is_within,
  rounding_hides_nothing, scaled_difference, unscaled,
}
import ./pairs {
  Pair, agrees, any_lines_will_do, is_crossing, is_edge, is_out_by, is_outside_at, is_recorded,
  is_simulated, no_line_ends_in_dropout, only_line, starts_in_band,
}
import ./traces { Line }

// If both traces are missing, it's a `gap`, since a new simulation wouldn't mend it.
// `outside_average` stretches are found by averages.stet.
pub type Kind = outside_band | gap | not_simulated | outside_average
pub Kind is Json

// The other kinds are missing data, which nobody can accept.
pub fn Kind.needs_ruling(self) -> Bool { self is :outside_band | :outside_average }

// `worst` is the simulated value less the recorded one where they differ most, rounded away from 0.
// For `outside_average` it's a mean, and where data is missing it's unknown.
pub data Stretch { kind: Kind, from: Int, to: Int, worst: Int? = none }

pub fn find(pair: Pair) -> List<Stretch> {
  require pair.end >= 0

  // Every microsecond that isn't in a stretch was recorded, simulated and inside the band.
  claim every at in 0..pair.end { is_listed(result, at) or agrees(pair, at) }

  // Every microsecond that wasn't recorded is listed as a gap, and so not as something to rule on.
  claim every at in 0..pair.end { is_recorded(pair, at) or is_listed_as_gap(result, at) }

  // However the other samples lie, a dropout is never passed over.
  claim every sample in pair.recorded.samples {
    if sample.value is none and 0 <= sample.at < pair.end { is_listed_as_gap(result, sample.at) }
  }

  // Nor is the time that leads up to one, so that holds at the window's very end too.
  claim every sample in pair.recorded.samples {
    if sample.value is none and 0 < sample.at <= pair.end {
      is_listed_as_gap(result, sample.at - 1)
    }
  } by {
    no_line_ends_in_dropout(pair, sample)
  }

  // Nothing is hidden from whoever rules, whatever is missing around it. Each moment outside the
  // band is in a stretch that shows a difference on the same side, and at least as large.
  claim every moment in 0..=pair.end { is_shown(pair, result, moment) }

  // The stretches are inside the window and in order, and don't overlap.
  claim is_in_order(result, pair.end)

  // A time that both traces have is never passed off as missing, which would spare it a ruling.
  claim every stretch in result { has_right_kind(pair, stretch) }

  // A stretch starts and ends at a sample, at an end of the window or where the traces cross.
  claim every stretch in result { may_cut(pair, stretch.from) and may_cut(pair, stretch.to) }

  // A stretch that's said to be outside the band does leave it, if only at a lone moment,
  claim every stretch in result {
    stretch.kind is not :outside_band or leaves_band(pair, stretch)
  }

  // and ends at the first sample that's back inside.
  claim every stretch in result { stays_out(pair, stretch) }

  // Only such a sample, or a change of kind or of side, splits a stretch in two.
  claim every i in 1..result.size { are_separate(pair, result[i - 1], result[i]) }

  // With no band, nothing is outside it.
  claim pair.tolerance is not none or every stretch in result { stretch.kind is not :outside_band }

  var found = List<Stretch>(), from = 0, was_compared = false
  while from < pair.end {
    invariant 0 <= from <= pair.end
    invariant was_compared == (from > 0 and kind_at(pair, from - 1) is :outside_band)
    invariant is_edge(pair, from) and every stretch in found { stretch.from < from }
    invariant are_right_until(pair, found, from)
    invariant not was_compared or is_shown(pair, found, from)

    step = step_from(pair, from)
    if not was_compared and not step.is_compared() { add_lone_moment(edit found, pair, from) }
    prove are_right_until(pair, found, from)
    if step.mismatch is some(mismatch) {
      add(edit found, from, mismatch.swing?.at else step.to, mismatch)

      // Without this step, the invariant takes a long search.
      prove every i in 1..found.size { are_separate(pair, found[i - 1], found[i]) }
      if mismatch.swing is some(swing) {
        add(edit found, swing.at, step.to, Mismatch { kind: :outside_band, worst: swing.worst })
      }
    }

    from = step.to
    was_compared = step.is_compared()

    // The prover finds the invariant only a part at a time.
    prove is_in_order(found, from)
    prove every at in 0..from { is_listed(found, at) or agrees(pair, at) }
    prove every at in 0..from { is_recorded(pair, at) or is_listed_as_gap(found, at) }
    prove every stretch in found { has_right_kind(pair, stretch) }
    prove every stretch in found { may_cut(pair, stretch.from) and may_cut(pair, stretch.to) }
    prove every stretch in found {
      stretch.kind is not :outside_band or leaves_band(pair, stretch)
    }

    prove every stretch in found { stays_out(pair, stretch) }
    prove every i in 1..found.size { are_separate(pair, found[i - 1], found[i]) }
    prove every moment in 0..from { is_shown(pair, found, moment) }
  }

  if not was_compared { add_lone_moment(edit found, pair, pair.end) }
  found
}

// How the traces fail to agree during one step, which `add` turns into a stretch or a part of one.
// `follows_agreement` says that the step starts inside the band. It then begins a stretch of its
// own, even if one has just ended, so that two excursions never share a ruling.
data Mismatch {
  kind: Kind,
  worst: Int? = none,
  follows_agreement: Bool = false,
  swing: Swing? = none,
}

// The part of a step that's on the far side of the band from its start, with its own `worst`.
data Swing { at: Int, worst: Int }

// The time up to the next sample of either trace. Both are straight during it.
data Step { to: Int, mismatch: Mismatch? }

// Whether both traces have it.
fn Step.is_compared(self) -> Bool { (@mismatch?.kind else :outside_band) is :outside_band }

fn step_from(pair: Pair, from: Int) -> Step {
  require 0 <= from < pair.end
  claim from < result.to <= pair.end
  claim if result.mismatch is none {
    every at in from..result.to { agrees(pair, at) }
  }

  claim every at in from..result.to {
    kind_at(pair, at) == (result.mismatch?.kind else :outside_band)
  }

  claim is_edge(pair, result.to) and every at in from + 1..result.to { not is_edge(pair, at) }
  claim if result.mismatch is some(mismatch) {
    mismatch.follows_agreement == starts_in_band(pair, from)
  }

  claim result.mismatch is none or not agrees(pair, from) or not agrees(pair, result.to - 1)
  claim if result.mismatch is some(mismatch) and mismatch.swing is some(swing) {
    from <= swing.at < result.to
      and mismatch.kind is :outside_band
      and mismatch.worst?.sign() != swing.worst.sign()
      and is_crossing(pair, swing.at)
      and not agrees(pair, from)
      and not agrees(pair, result.to - 1)
  }

  claim every moment in from..=result.to {
    every difference: Int {
      if is_out_by(pair, moment, difference)
          and (result.is_compared() or from < moment < result.to) {
        result.mismatch is some(mismatch) and includes(mismatch.worst_at(moment), difference)
      }
    }
  }

  next_recorded = pair.recorded.samples.partition_point(sample => sample.at <= from)
  next_simulated = pair.simulated.samples.partition_point(sample => sample.at <= from)
  var to = pair.end
  if pair.recorded.samples.get(next_recorded) is some(sample) { to = min(to, sample.at) }
  if pair.simulated.samples.get(next_simulated) is some(sample) { to = min(to, sample.at) }

  proof only_line(pair.recorded, next_recorded, from, to, pair.max_step)
  proof only_line(pair.simulated, next_simulated, from, to, pair.max_step)
  recorded = pair.recorded.line_to(next_recorded, pair.max_step)
    else return Step { to, mismatch: Mismatch { kind: :gap } }
  simulated = pair.simulated.line_to(next_simulated, pair.max_step)
    else return Step { to, mismatch: Mismatch { kind: :not_simulated } }
  tolerance = pair.tolerance else return Step { to, mismatch: none }
  mismatch = excursion(recorded, simulated, from, to, tolerance)
  prove every moment in from..=to {
    every difference: Int {
      if is_out_by(pair, moment, difference) {
        includes(mismatch?.worst_at(moment) else 0, difference)
      }
    }
  } by {
    any_lines_will_do(pair, recorded, simulated, moment, difference)
    rounding_hides_nothing(
      recorded,
      simulated,
      moment,
      tolerance,
      mismatch?.worst_at(moment) else 0,
      difference,
    )
  }

  Step { to, mismatch }
}

// No compared step reaches this moment, so it needs a stretch of its own if it's outside the band.
fn add_lone_moment(edit found: List<Stretch>, pair: Pair, at: Int) {
  proved require 0 <= at <= pair.end and is_edge(pair, at) and stands_alone(pair, at)
  proved require are_right_until(pair, found, at) and every stretch in found { stretch.from < at }
  claim are_right_until(pair, found, at) and is_shown(pair, found, at)

  if lone_excursion(pair, at) is some(lone) { found.push(lone) }
}

fn lone_excursion(pair: Pair, at: Int) -> Stretch? {
  claim if result is some(lone) {
    lone.kind is :outside_band and lone.from == at and lone.to == at and is_outside_at(pair, at)
  }

  claim every difference: Int {
    if is_out_by(pair, at, difference) { result is some(lone) and lone.shows(at, difference) }
  }

  tolerance = try pair.tolerance
  recorded = try pair.recorded.line_through(at, pair.max_step)
  simulated = try pair.simulated.line_through(at, pair.max_step)
  scale = recorded.length() * simulated.length()
  scaled = scaled_difference(recorded, simulated, at)
  worst = unscaled(scaled, scale)
  prove every difference: Int {
    if is_out_by(pair, at, difference) {
      not is_in_band(recorded, simulated, at, tolerance) and includes(worst, difference)
    }
  } by {
    any_lines_will_do(pair, recorded, simulated, at, difference)
    rounding_hides_nothing(recorded, simulated, at, tolerance, worst, difference)
  }

  if scaled.abs() <= scale * tolerance { return none }
  Stretch { kind: :outside_band, from: at, to: at, worst }
}

// Two lines are farthest apart at one end of a step, so only the ends need testing.
fn excursion(recorded: Line, simulated: Line, from: Int, to: Int, tolerance: Int) -> Mismatch? {
  require recorded.from <= from < to <= recorded.to, simulated.from <= from < to <= simulated.to
  claim if result is none {
    every at in from..=to { is_in_band(recorded, simulated, at, tolerance) }
  }

  claim if result is some(mismatch) {
    mismatch.kind is :outside_band
      and mismatch.follows_agreement == is_in_band(recorded, simulated, from, tolerance)
      and not (mismatch.follows_agreement and is_in_band(recorded, simulated, to, tolerance))
  }

  claim if result is some(mismatch) and mismatch.swing is some(swing) {
    from <= swing.at < to
      and mismatch.worst?.sign() != swing.worst.sign()
      and cross_at(recorded, simulated, swing.at)
      and not is_in_band(recorded, simulated, from, tolerance)
      and not is_in_band(recorded, simulated, to, tolerance)
  }

  claim every at in from..=to {
    is_in_band(recorded, simulated, at, tolerance)
      or (result is some(mismatch) and is_within(recorded, simulated, at, mismatch.worst_at(at)))
  } by {
    is_straight(recorded, simulated, from, at, to)
  }

  // Differences are multiplied by both lines' lengths, so that nothing has to be rounded.
  scale = recorded.length() * simulated.length()
  at_start = scaled_difference(recorded, simulated, from)
  at_end = scaled_difference(recorded, simulated, to)
  starts_inside = at_start.abs() <= scale * tolerance
  ends_inside = at_end.abs() <= scale * tolerance
  if starts_inside and ends_inside {
    prove every at in from..=to { is_in_band(recorded, simulated, at, tolerance) } by {
      ends_decide(recorded, simulated, from, at, to, tolerance)
    }

    return none
  }

  if starts_inside or ends_inside or not (at_start < 0 < at_end or at_end < 0 < at_start) {
    worst = unscaled(if at_start.abs() >= at_end.abs() { at_start } else { at_end }, scale)
    return Mismatch { kind: :outside_band, worst, follows_agreement: starts_inside }
  }

  // It's above the band at one end and below it at the other, so it's cut where the lines cross.
  slope = scaled_difference(recorded, simulated, from + 1) - at_start
  crossing = from + Int(at_start.abs() / slope.abs())

  // The difference shrinks steadily up to the crossing, and grows on the other side after it.
  prove at_end == at_start + slope * (to - from)
  prove apart(recorded, simulated, crossing) == at_start + slope * (crossing - from)
  prove apart(recorded, simulated, crossing + 1) == apart(recorded, simulated, crossing) + slope
  prove from <= crossing < to and cross_at(recorded, simulated, crossing)
  prove every at in from..=crossing {
    0 <= apart(recorded, simulated, at) <= at_start
      or at_start <= apart(recorded, simulated, at) <= 0
  } by {
    is_straight(recorded, simulated, from, at, crossing)
  }

  prove every at in crossing + 1..=to {
    0 <= apart(recorded, simulated, at) <= at_end or at_end <= apart(recorded, simulated, at) <= 0
  } by {
    is_straight(recorded, simulated, crossing + 1, at, to)
    is_straight(recorded, simulated, crossing, crossing + 1, to)
  }

  swing = Swing { at: crossing, worst: unscaled(at_end, scale) }
  Mismatch { kind: :outside_band, worst: unscaled(at_start, scale), swing }
}

// Lengthens the last stretch if this step continues it, and otherwise starts a new one.
fn add(edit found: List<Stretch>, from: Int, to: Int, mismatch: Mismatch) {
  if edit found.last() is some(last)
      and last.to == from
      and last.kind == mismatch.kind
      and last.worst?.sign() == mismatch.worst?.sign()
      and not mismatch.follows_agreement {
    last.to = to
    if mismatch.worst is some(new) and last.worst is some(known) and new.abs() > known.abs() {
      last.worst = new
    }

    return
  }

  found.push(Stretch { kind: mismatch.kind, from, to, worst: mismatch.worst })
}

// The terms of the claims. In most, `at` stands for the microsecond from `at` to `at + 1`.

// What `find` claims, of the part of the window that it has been through.
spec fn are_right_until(pair: Pair, found: [Stretch], end: Int) -> Bool {
  is_in_order(found, end)
    and (every at in 0..end { is_listed(found, at) or agrees(pair, at) })
    and (every at in 0..end { is_recorded(pair, at) or is_listed_as_gap(found, at) })
    and (every moment in 0..end { is_shown(pair, found, moment) })
    and (every stretch in found { has_right_kind(pair, stretch) })
    and (every stretch in found { may_cut(pair, stretch.from) and may_cut(pair, stretch.to) })
    and (every stretch in found {
      stretch.kind is not :outside_band or leaves_band(pair, stretch)
    })
    and (every stretch in found { stays_out(pair, stretch) })
    and every i in 1..found.size { are_separate(pair, found[i - 1], found[i]) }
}

spec fn is_listed(found: [Stretch], at: Int) -> Bool {
  any stretch in found { stretch.from <= at < stretch.to }
}

spec fn is_listed_as_gap(found: [Stretch], at: Int) -> Bool {
  any stretch in found { stretch.kind is :gap and stretch.from <= at < stretch.to }
}

// The only kind of stretch that it may be in.
spec fn kind_at(pair: Pair, at: Int) -> Kind {
  if not is_recorded(pair, at) { return :gap }
  if is_simulated(pair, at) { :outside_band } else { :not_simulated }
}

spec fn has_right_kind(pair: Pair, stretch: Stretch) -> Bool {
  every at in stretch.from..stretch.to { kind_at(pair, at) == stretch.kind }
}

spec fn is_shown(pair: Pair, found: [Stretch], moment: Int) -> Bool {
  every difference: Int {
    if is_out_by(pair, moment, difference) {
      any stretch in found { stretch.shows(moment, difference) }
    }
  }
}

pub spec fn Stretch.shows(self, moment: Int, difference: Int) -> Bool {
  @kind is :outside_band and @from <= moment <= @to and includes(@worst else 0, difference)
}

spec fn Mismatch.worst_at(self, moment: Int) -> Int {
  if @swing is some(swing) and moment > swing.at { swing.worst } else { @worst else 0 }
}

spec fn is_in_order(found: [Stretch], end: Int) -> Bool {
  (every stretch in found {
    0 <= stretch.from <= stretch.to <= end and has_length(stretch)
  }) and every i in 1..found.size { found[i - 1].to <= found[i].from }
}

// One that's outside the band may be just a moment, if it stands alone or the traces cross in the
// next microsecond.
spec fn has_length(stretch: Stretch) -> Bool {
  stretch.from < stretch.to or stretch.kind is :outside_band
}

spec fn may_cut(pair: Pair, at: Int) -> Bool { is_edge(pair, at) or is_crossing(pair, at) }

spec fn leaves_band(pair: Pair, stretch: Stretch) -> Bool {
  (any at in stretch.from..max(stretch.to, stretch.from + 1) {
    kind_at(pair, at) is :outside_band and not agrees(pair, at)
  })
    or (stretch.from == stretch.to
      and stands_alone(pair, stretch.from)
      and is_outside_at(pair, stretch.from))
}

// On each side of this moment, data is missing or the window has ended.
spec fn stands_alone(pair: Pair, moment: Int) -> Bool {
  (moment == 0 or kind_at(pair, moment - 1) is not :outside_band)
    and (moment == pair.end or kind_at(pair, moment) is not :outside_band)
}

spec fn stays_out(pair: Pair, stretch: Stretch) -> Bool {
  every at in stretch.from + 1..stretch.to { not (is_edge(pair, at) and starts_in_band(pair, at)) }
}

spec fn are_separate(pair: Pair, earlier: Stretch, later: Stretch) -> Bool {
  earlier.to < later.from
    or earlier.kind != later.kind
    or earlier.worst?.sign() != later.worst?.sign()
    or starts_in_band(pair, later.from)
}
