fn read(times: Str, values: Str) -> Series {
  Series(json.decode<Upload>("\{\"times_s\": {times}, \"channels\": \{\"a\": {values}}}"))
}

test "numbers are rounded to six places, and a null stays a dropout" {
  series = read("[-1, 0.30000000000000004, 1800000000.000001]", "[1e-9, null, -1e9]")
  expect series.trace("a", origin: 300_000)?.samples == [
    Sample { at: -1_300_000, value: 0 },
    Sample { at: 0, value: none },
    Sample { at: 1_799_999_999_700_001, value: -1_000_000_000_000_000 },
  ]

  expect series.trace("b") is none
}

test "times have to rise, even after rounding" {
  times = each("[1, 0]", "[1, 1]", "[1, 1.0000001]", "[0, 1e300]", "[-5e9, 0]")
  expect read(times, "[0, 0]") fails error.Error { status: 400, .. }
}

test "a channel needs one value in range for each time" {
  values = each("[]", "[0]", "[0, 0, 0]", "[0, 1.1e9]", "[-1e300, 0]")
  expect read("[0, 1]", values) fails error.Error { status: 400, .. }
}

test "a series needs two times and a channel" {
  expect read("[0]", "[0]") fails error.Error { status: 400, .. }
  expect Series(Upload { times_s: [0.0, 1.0], channels: Map() }) fails error.Error { .. }
}

// The claims take the JSON reader and `rounded` as they find them, so these tests cover both.

type Millionths = Int where -999_999_999_999_999 <= it <= 999_999_999_999_999

test "numbers of six places and nulls reach the trace as they were written" (
  drawn: List<(u32, Millionths?)>,
  start: Millionths,
) {
  var samples: List<Sample> = [Sample { at: -1, value: none }, Sample { at: 0, value: 1 }], at = 0
  for (wait, value) in drawn {
    at += 1 + Int(wait)
    samples.push(Sample { at, value })
  }

  times = json.encode(samples.map(sample => Fixed.units(start + sample.at)))
  values = json.encode(samples.map(sample => sample.value.map(value => Fixed.units(value))))
  expect read(times, values).trace("a", origin: start)?.samples == samples
}

test "a number goes to the nearest millionth, and a tie to the even one" {
  series = read("[0, 1, 2, 3, 4]", "[1.4e-6, 1.6e-6, -1.6e-6, 1.5e-6, 2.5e-6]")
  expect series.trace("a")?.samples.filter_map(sample => sample.value) == [1, 2, -2, 2, 2]
}

test "the ranges end exactly at their limits" {
  expect read("[-4e9, 4e9]", "[-1e9, 1e9]") succeeds
  expect read("[0, 4000000000.000001]", "[0, 0]") fails error.Error { status: 400, .. }
  expect read("[0, 1]", "[0, -1000000000.000001]") fails error.Error { status: 400, .. }
}
