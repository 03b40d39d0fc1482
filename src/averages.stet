// Finds the stretches in which two runs differ too much on average. It uses the units of
// traces.stet.
import ./stretches { Stretch }
import ./traces { Line, Trace }

// The difference between two runs, with a sample at each point of the window. Its mean over each
// span, which is `over` long and starts or ends at a point, has to be within `tolerance`.
pub data Averaging { difference: Trace, over: Int, tolerance: Int, max_step: Int }

// The stretches are in the order of their starts.
pub fn find(averaging: Averaging) -> List<Stretch> {
  require averaging.over > 0

  spans = out_spans(averaging)
  var found = joined(spans, 1) + joined(spans, -1)
  found.sort_by_int(stretch => stretch.from)
  found
}

// Each span that's out, with its mean as `worst`, in the order of their starts.
fn out_spans(averaging: Averaging) -> List<Stretch> {
  totals = running_totals(averaging)
  var spans = List<Stretch>()
  for point in averaging.difference.samples {
    add_if_out(edit spans, averaging, totals, point.at - averaging.over)
    add_if_out(edit spans, averaging, totals, point.at)
  }

  spans.sort_by_int(span => span.from)
  spans
}

fn add_if_out(edit spans: List<Stretch>, averaging: Averaging, totals: [Total], from: Int) {
  // The tolerance is whole, so rounding away from 0 takes no mean across it.
  if mean_from(averaging, totals, from) is some(mean) and mean.abs() > averaging.tolerance {
    spans.push(Stretch { kind: :outside_average, from, to: from + averaging.over, worst: mean })
  }
}

// Joins the spans on one side that overlap or touch.
fn joined(spans: [Stretch], side: Int) -> List<Stretch> {
  var found = List<Stretch>()
  for span in spans {
    mean = span.worst else panic("a span has a mean")
    if mean.sign() != side { continue }

    if edit found.last() is some(last) and span.from <= last.to {
      last.to = span.to
      if last.worst is some(known) and mean.abs() > known.abs() { last.worst = mean }
    } else {
      found.push(span)
    }
  }

  found
}

// What comes before a point. With these, a long span is no more work than a short one.
data Total { twice_area: i128, gap_count: Int }

fn running_totals(averaging: Averaging) -> List<Total> {
  var totals = List<Total>(), total = Total { twice_area: 0, gap_count: 0 }
  for index in 0..averaging.difference.samples.size {
    match averaging.difference.line_to(index, averaging.max_step) {
      some(line) => total.twice_area += (i128(line.first) + line.last) * (line.to - line.from)
      none => total.gap_count += 1
    }

    totals.push(total)
  }

  totals
}

// The mean of the span that starts at `from`, rounded away from 0. It's none if the span has a gap
// or leaves the window.
fn mean_from(averaging: Averaging, totals: [Total], from: Int) -> Int? {
  (difference, to) = (averaging.difference, from + averaging.over)
  first = difference.samples.partition_point(point => point.at <= from)
  last = difference.samples.partition_point(point => point.at < to)
  head = try difference.line_to(first, averaging.max_step)
  tail = try difference.line_to(last, averaging.max_step)
  if totals[last].gap_count != totals[first].gap_count { return none }

  // One end of the span is a point, so at most one line sticks out of it. Areas are multiplied by
  // that line's length, so that nothing has to be rounded.
  scale = if head.from < from { head.length() } else { tail.length() }
  whole = (totals[last].twice_area - totals[first - 1].twice_area) * scale
  area = whole - scaled_area(head, head.from, from) - scaled_area(tail, to, tail.to)
  stretches.unscaled(area, 2 * scale * averaging.over)
}

// Twice the area under a part of a line, multiplied by the line's length.
fn scaled_area(line: Line, from: Int, to: Int) -> i128 {
  (line.scaled_value(from) + line.scaled_value(to)) * (to - from)
}
