// Finds the stretches in which two runs differ too much on average. It uses the units of
// traces.stet.
import ./lines { rounds_to, unscaled }
import ./stretches { Stretch }
import ./traces { Line, Trace }

// The difference between two runs, with a sample at each point of the window. Its mean over each
// span, which is `over` long and starts or ends at a point, has to be within `tolerance`.
pub data Averaging { difference: Trace, over: Int, tolerance: Int, max_step: Int }

pub fn find(averaging: Averaging) -> List<Stretch> {
  require averaging.over > 0, averaging.tolerance >= 0

  // Each span that's out is inside a stretch whose `worst` is on its side, and at least as large.
  claim every span: Stretch {
    if averaging.is_out(span) {
      any stretch in result { takes_in(stretch, span) }
    }
  }

  // A stretch has nothing but such spans, and its `worst` is one of their means.
  claim every stretch in result { averaging.explains(stretch) }

  // Two on the same side neither overlap nor touch.
  claim every j, later in result {
    every i in 0..j { are_apart(result[i], later) }
  }

  // The stretches are in the order of their starts.
  claim every i in 1..result.size { result[i - 1].from <= result[i].from }

  spans = out_spans(averaging)
  var found = joined(spans, 1) + joined(spans, -1)
  prove every stretch in found { averaging.explains(stretch) } by {
    spans_explain(averaging, spans, stretch)
  }

  found.sort_by_int(stretch => stretch.from)
  found
}

// Each span that's out, with its mean as `worst`, in the order of their starts.
fn out_spans(averaging: Averaging) -> List<Stretch> {
  require averaging.over > 0, averaging.tolerance >= 0
  claim every span: Stretch { result.has(span) == averaging.is_out(span) }
  claim are_in_order(result)

  totals = running_totals(averaging)
  var spans = List<Stretch>()
  for done, point in averaging.difference.samples {
    invariant every span in spans { averaging.is_out(span) }
    invariant every span: Stretch {
      every i in 0..done {
        if averaging.is_out(span) and has_end(span, averaging.difference.samples[i].at) {
          spans.has(span)
        }
      }
    }

    add_if_out(edit spans, averaging, totals, point.at - averaging.over)
    add_if_out(edit spans, averaging, totals, point.at)
  }

  spans.sort_by_int(span => span.from)
  spans
}

fn add_if_out(edit spans: List<Stretch>, averaging: Averaging, totals: [Total], from: Int) {
  proved require averaging.over > 0 and averaging.has_totals(totals) and averaging.meets_point(from)
  claim every span: Stretch {
    spans.has(span) == ((old spans).has(span) or (span.from == from and averaging.is_out(span)))
  }

  // The tolerance is whole, so rounding away from 0 takes no mean across it.
  if mean_from(averaging, totals, from) is some(mean) and mean.abs() > averaging.tolerance {
    spans.push(Stretch { kind: :outside_average, from, to: from + averaging.over, worst: mean })
  }
}

// Joins the spans on one side that overlap or touch.
fn joined(spans: [Stretch], side: Int) -> List<Stretch> {
  proved require side != 0 and are_in_order(spans)
  claim every span in spans {
    span.worst?.sign() != side or any stretch in result { takes_in(stretch, span) }
  }

  claim every stretch in result { stretch.worst?.sign() == side and is_made_of(stretch, spans) }
  claim every j, later in result {
    every i in 0..j { result[i].to < later.from }
  }

  var found = List<Stretch>()
  for done, span in spans {
    // Each span so far on this side is in a stretch.
    invariant every i in 0..done {
      spans[i].worst?.sign() != side or any stretch in found { takes_in(stretch, spans[i]) }
    }

    invariant every stretch in found {
      stretch.worst?.sign() == side and is_made_of(stretch, spans)
    }

    invariant if found.last() is some(last) {
      every i in done..spans.size { last.from <= spans[i].from and last.to <= spans[i].to }
    }

    mean = span.worst else panic("a span has a mean")
    if mean.sign() != side { continue }

    if edit found.last() is some(last) and span.from <= last.to {
      last.to = span.to
      if last.worst is some(known) and mean.abs() > known.abs() { last.worst = mean }
    } else {
      found.push(span)
    }
  }

  found
}

// What comes before a point. With these, a long span is no more work than a short one.
data Total { twice_area: i128, gap_count: Int }

fn running_totals(averaging: Averaging) -> List<Total> {
  claim averaging.has_totals(result)

  var totals = List<Total>(), total = Total { twice_area: 0, gap_count: 0 }
  for index in 0..averaging.difference.samples.size {
    invariant totals.size == index and averaging.is_total(total, index)
    invariant every i in 0..index { averaging.is_total(totals[i], i + 1) }

    match averaging.difference.line_to(index, averaging.max_step) {
      some(line) => total.twice_area += (i128(line.first) + line.last) * (line.to - line.from)
      none => total.gap_count += 1
    }

    totals.push(total)
  }

  totals
}

// The mean of the span that starts at `from`, rounded away from 0. It's none if the span has a gap
// or leaves the window.
fn mean_from(averaging: Averaging, totals: [Total], from: Int) -> Int? {
  proved require averaging.over > 0 and averaging.has_totals(totals) and averaging.meets_point(from)
  claim if result is some(mean) { averaging.has_mean(from, mean) }
  claim every mean: Int {
    if averaging.has_mean(from, mean) { result == mean }
  }

  (difference, to) = (averaging.difference, from + averaging.over)
  first = difference.samples.partition_point(point => point.at <= from)
  last = difference.samples.partition_point(point => point.at < to)
  proof only_lines(averaging, from, first, last)
  proof totals_between(averaging, totals, first, last)
  head = try difference.line_to(first, averaging.max_step)
  tail = try difference.line_to(last, averaging.max_step)
  if totals[last].gap_count != totals[first].gap_count { return none }

  // One end of the span is a point, so at most one line sticks out of it. Areas are multiplied by
  // that line's length, so that nothing has to be rounded.
  scale = if head.from < from { head.length() } else { tail.length() }
  whole = (totals[last].twice_area - totals[first - 1].twice_area) * scale
  area = whole - scaled_area(head, head.from, from) - scaled_area(tail, to, tail.to)
  prove head == averaging.line(first) and tail == averaging.line(last)
  prove first <= last and averaging.lies_on(from, first, last)
  prove head.from == from or tail.to == to
  mean = unscaled(area, 2 * scale * averaging.over)
  prove every other: Int {
    averaging.has_mean_on(from, first, last, other) == (other == mean)
  } by {
    one_line_is_cut(averaging, from, first, last, scale, area, other)
    rounds_one_way(area, 2 * scale * averaging.over, mean, other)
  }

  prove averaging.has_mean_on(from, first, last, mean)
  mean
}

// Twice the area under a part of a line, multiplied by the line's length.
fn scaled_area(line: Line, from: Int, to: Int) -> i128 {
  claim result == trapezoid(line, from, to)

  (line.scaled_value(from) + line.scaled_value(to)) * (to - from)
}

// The terms of the claims. A span that's out is given as a stretch, with its mean as `worst`.

pub spec fn Averaging.is_out(self, span: Stretch) -> Bool {
  span.kind is :outside_average
    and span.to == span.from + @over
    and span.worst is some(mean)
    and mean.abs() > @tolerance
    and @meets_point(span.from)
    and @has_mean(span.from, mean)
}

spec fn Averaging.meets_point(self, from: Int) -> Bool {
  any point in @difference.samples { point.at == from or point.at == from + @over }
}

// The span is in the window and has no gap, and this is its exact mean, rounded away from 0.
spec fn Averaging.has_mean(self, from: Int, mean: Int) -> Bool {
  opaque
  any first in 1..@difference.samples.size {
    any last in first..@difference.samples.size {
      @lies_on(from, first, last) and @has_mean_on(from, first, last, mean)
    }
  }
}

// The span starts on the line to the point `first`, ends on the one to `last`, and has no gap.
spec fn Averaging.lies_on(self, from: Int, first: Int, last: Int) -> Bool {
  @line(first).from <= from < @line(first).to
    and @line(last).from < from + @over <= @line(last).to
    and every i in first..=last { @is_whole(i) }
}

// Its area is that of those lines, less what sticks out at either end. That's doubled, and
// multiplied by the widths of both end lines.
spec fn Averaging.has_mean_on(self, from: Int, first: Int, last: Int, mean: Int) -> Bool {
  (head, tail) = (@line(first), @line(last))
  area = @twice_area(first, last + 1) * head.width() * tail.width()
    - trapezoid(head, head.from, from) * tail.width()
    - trapezoid(tail, from + @over, tail.to) * head.width()
  rounds_to(area, 2 * @over * head.width() * tail.width(), mean)
}

spec fn trapezoid(line: Line, from: Int, to: Int) -> Int {
  (line.height(from) + line.height(to)) * (to - from)
}

// Of the lines to the points in `first..end`.
spec fn Averaging.twice_area(self, first: Int, end: Int) -> Int {
  range_list(first, end).sum(i => @twice_area_of(i))
}

spec fn Averaging.twice_area_of(self, index: Int) -> Int {
  line = @line(index)
  if @is_whole(index) { (line.first + line.last) * line.width() } else { 0 }
}

// The line to a point. Its values only mean something if it's whole.
spec fn Averaging.line(self, index: Int) -> Line {
  (earlier, later) = (@difference.samples.get(index - 1), @difference.samples.get(index))
  Line {
    from: earlier?.at else 0,
    to: later?.at else 0,
    first: earlier?.value else 0,
    last: later?.value else 0,
  }
}

spec fn Averaging.is_whole(self, index: Int) -> Bool {
  @difference.has_line(index, @line(index), @max_step)
}

spec fn Averaging.has_totals(self, totals: [Total]) -> Bool {
  totals.size == @difference.samples.size and every i, total in totals { @is_total(total, i + 1) }
}

spec fn Averaging.is_total(self, total: Total, end: Int) -> Bool {
  total.twice_area == @twice_area(0, end)
    and total.gap_count == range_list(0, end).count(i => not @is_whole(i))
}

spec fn Averaging.explains(self, stretch: Stretch) -> Bool {
  opaque
  (any span: Stretch {
    @is_out(span) and takes_in(stretch, span) and span.worst == stretch.worst
  })
    and every at in stretch.from..stretch.to {
      any span: Stretch {
        @is_out(span) and takes_in(stretch, span) and span.from <= at < span.to
      }
    }
}

spec fn is_made_of(stretch: Stretch, spans: [Stretch]) -> Bool {
  (any span in spans { takes_in(stretch, span) and span.worst == stretch.worst })
    and every at in stretch.from..stretch.to {
      any span in spans { takes_in(stretch, span) and span.from <= at < span.to }
    }
}

pub spec fn takes_in(stretch: Stretch, span: Stretch) -> Bool {
  stretch.kind is :outside_average
    and stretch.from <= span.from
    and span.to <= stretch.to
    and stretch.worst is some(worst)
    and span.worst is some(mean)
    and (0 < mean <= worst or worst <= mean < 0)
}

spec fn are_apart(one: Stretch, other: Stretch) -> Bool {
  one.worst?.sign() != other.worst?.sign() or one.to < other.from or other.to < one.from
}

spec fn has_end(stretch: Stretch, at: Int) -> Bool { stretch.from == at or stretch.to == at }

spec fn are_in_order(spans: [Stretch]) -> Bool {
  every j, span in spans {
    span.kind is :outside_average
      and every i in 0..j { spans[i].from <= span.from and spans[i].to <= span.to }
  }
}

proof fn spans_explain(averaging: Averaging, spans: [Stretch], stretch: Stretch) {
  require is_made_of(stretch, spans) and every span in spans { averaging.is_out(span) }
  claim averaging.explains(stretch)
}

// A span starts on just one line, and ends on just one.
proof fn only_lines(averaging: Averaging, from: Int, first: Int, last: Int) {
  require every i, point in averaging.difference.samples {
    (i < first) == (point.at <= from) and (i < last) == (point.at < from + averaging.over)
  }

  require 0 <= first <= averaging.difference.samples.size
    and 0 <= last <= averaging.difference.samples.size
  claim every mean: Int {
    if averaging.has_mean(from, mean) {
      1 <= first <= last < averaging.difference.samples.size
        and averaging.lies_on(from, first, last)
        and averaging.has_mean_on(from, first, last, mean)
    }
  }
}

proof fn totals_between(averaging: Averaging, totals: [Total], first: Int, last: Int) {
  require averaging.has_totals(totals)
  claim if 1 <= first <= last < totals.size {
    totals[last].twice_area - totals[first - 1].twice_area == averaging.twice_area(first, last + 1)
  }

  claim if 1 <= first <= last < totals.size {
    (totals[last].gap_count == totals[first].gap_count)
      == every i in first + 1..=last { averaging.is_whole(i) }
  }
}

// So the other end line's width cancels out.
proof fn one_line_is_cut(
  averaging: Averaging,
  from: Int,
  first: Int,
  last: Int,
  scale: Int,
  area: i128,
  mean: Int,
) {
  spec head = averaging.line(first)
  spec tail = averaging.line(last)
  spec to = from + averaging.over

  require head.width() > 0 and tail.width() > 0
  require (head.from == from and scale == tail.width()) or (tail.to == to and scale == head.width())
  require area
    == averaging.twice_area(first, last + 1) * scale
      - trapezoid(head, head.from, from)
      - trapezoid(tail, to, tail.to)

  claim averaging.has_mean_on(from, first, last, mean)
    == rounds_to(area, 2 * scale * averaging.over, mean)

  if head.from == from and scale == tail.width() {
    same_fraction(area, 2 * scale * averaging.over, head.width(), mean)
  } else {
    same_fraction(area, 2 * scale * averaging.over, tail.width(), mean)
  }
}

proof fn same_fraction(scaled: Int, scale: Int, factor: Int, rounded: Int) {
  require factor > 0
  claim rounds_to(scaled * factor, scale * factor, rounded) == rounds_to(scaled, scale, rounded)
}

proof fn rounds_one_way(scaled: Int, scale: Int, rounded: Int, other: Int) {
  require scale > 0 and rounds_to(scaled, scale, rounded)
  claim rounds_to(scaled, scale, other) == (other == rounded)
}
