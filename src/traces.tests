// A sample every 10 µs from time 100.
fn trace_of(values: [Int?]) -> Trace {
  Trace { samples: List.filled_by(values.size, i => Sample { at: 100 + 10 * i, value: values[i] }) }
}

test "the onset is where the line between two samples reaches the threshold" {
  expect trace_of([0, 0, 10, 0, 10]).onset(4, 10) == 114
  expect trace_of([0, 4]).onset(4, 10) == 110
  expect trace_of([2, -8]).onset(4, 10) == 106
  expect trace_of([0, 3]).onset(2, 10) == 106
}

test "an onset that nobody saw isn't guessed" {
  expect trace_of([]).onset(4, 10) is none
  expect trace_of([0, 3, -3]).onset(4, 10) is none
  expect trace_of([5, 0, 5]).onset(4, 10) is none
  expect trace_of([0, none, 5]).onset(4, 10) is none
  expect trace_of([0, 5]).onset(4, 9) is none
}

test "a dropout well before the onset doesn't matter" {
  expect trace_of([none, 0, 8]).onset(4, 10) == 115
}
