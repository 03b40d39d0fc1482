fn read(times: Str, values: Str) -> Series {
  Series(json.decode<Upload>("\{\"times_s\": {times}, \"channels\": \{\"a\": {values}}}"))
}

test "numbers are rounded to six places, and a null stays a dropout" {
  series = read("[-1, 0.30000000000000004, 1800000000.000001]", "[1e-9, null, -1e9]")
  expect series.trace("a", origin: 300_000)?.samples == [
    Sample { at: -1_300_000, value: 0 },
    Sample { at: 0, value: none },
    Sample { at: 1_799_999_999_700_001, value: -1_000_000_000_000_000 },
  ]

  expect series.trace("b") is none
}

test "times have to rise, even after rounding" {
  times = each("[1, 0]", "[1, 1]", "[1, 1.0000001]", "[0, 1e300]", "[-5e9, 0]")
  expect read(times, "[0, 0]") fails error.Error { status: 400, .. }
}

test "a channel needs one value in range for each time" {
  values = each("[]", "[0]", "[0, 0, 0]", "[0, 1.1e9]", "[-1e300, 0]")
  expect read("[0, 1]", values) fails error.Error { status: 400, .. }
}

test "a series needs two times and a channel" {
  expect read("[0]", "[0]") fails error.Error { status: 400, .. }
  expect Series(Upload { times_s: [0.0, 1.0], channels: Map() }) fails error.Error { .. }
}
