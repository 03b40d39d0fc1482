// The samples of one run, whether recorded or simulated.
import error
import json { Json }
import server/http
import ./traces { Sample, Trace }
import ./units { Fixed, Name, max_channels, max_value }

const max_samples = 100_000
const max_time = 4_000_000_000  // This leaves room for a logger that counts from 1970.

// The limits for a route that takes or sends a whole series.
pub const large_requests = http.Options { max_body: 40 << 20, memory: 1 << 30, cpu: 10s }

// Numbers arrive as floats, since loggers and simulators write more places than are kept.
pub data Upload { times_s: List<F64>, channels: Map<Name, List<F64?>> }
pub Upload is Json

// Each channel has a value for each time, or none where it dropped out.
pub data Series { times_s: List<Fixed>, channels: Map<Name, List<Fixed?>> }
pub Series is Json

pub fn Series.new(upload: Upload) -> Series {
  claim succeeds == upload.is_valid()
  claim if succeeds { result.is_read_from(upload) }

  size = upload.times_s.size
  error.check(2 <= size <= max_samples, "a series has 2 to {max_samples} times")
  error.check(
    1 <= upload.channels.size <= max_channels,
    "a series has 1 to {max_channels} channels",
  )

  var times_s = List<Fixed>()
  for index, seconds in upload.times_s {
    // No time has been skipped.
    invariant times_s.size == index

    // Each time so far is the one that was sent in its place.
    invariant every i in 0..index { rounded(upload.times_s[i], max_time) == times_s[i] }

    time =
      rounded(seconds, max_time) else fail error.bad_request("time {index} is beyond {max_time} s")
    if times_s.last() is some(previous) and time <= previous {
      fail error.bad_request("time {index} isn't a microsecond or more after the one before it")
    }

    times_s.push(time)
  }

  var channels = Map<Name, List<Fixed?>>()
  for name, values in upload.channels {
    channels[name] = read_channel(values, size) catch e {
      fail error.with_field(e, "series.channels.{name}")
    }
  }

  Series { times_s, channels }
}

fn read_channel(sent: [F64?], size: Int) -> List<Fixed?> {
  claim succeeds == is_valid_channel(sent, size)
  claim if succeeds { are_read_from(result, sent) }

  error.check(sent.size == size, "a channel needs a number or null for each of the {size} times")

  var values = List<Fixed?>()
  for index, number in sent {
    value = number.map(n => {
      rounded(n, max_value) else fail error.bad_request("value {index} is beyond {max_value}")
    })

    values.push(value)
  }

  values
}

fn rounded(number: F64, limit: Int) -> Fixed? {
  if number.abs() <= F64(limit) { Fixed.from_float(number, :half_even) } else { none }
}

// One channel, with its times counted from `origin`. It's none if there's no such channel.
pub fn Series.trace(self, channel: Str, origin: Int = 0) -> Trace? {
  claim (result is not none) == @channels.has(channel)
  claim if result is some(trace) { @has_trace(channel, origin, trace) }

  values = try @channels.get(channel)
  samples = List.filled_by(values.size, index => {
    Sample { at: @times_s[index].units - origin, value: values[index]?.units }
  })

  Trace { samples }
}

// The terms of the claims.

// The trace has each of the channel's samples, dropouts included, and no others.
pub spec fn Series.has_trace(self, channel: Str, origin: Int, trace: Trace) -> Bool {
  @channels.get(channel) is some(values)
    and trace.samples.size == values.size <= @times_s.size
    and every i, sample in trace.samples {
      sample.at == @times_s[i].units - origin and sample.value == values[i]?.units
    }
}

// Every time, channel and value is in its place, and nothing but rounding has changed it.
pub spec fn Series.is_read_from(self, upload: Upload) -> Bool {
  @times_s.size == upload.times_s.size
    and (every i, time in @times_s { rounded(upload.times_s[i], max_time) == time })
    and (every name, _ in @channels { upload.channels.has(name) })
    and every name, sent in upload.channels {
      @channels.get(name) is some(values) and are_read_from(values, sent)
    }
}

// A null stays a dropout, and a number never becomes one.
spec fn are_read_from(values: [Fixed?], sent: [F64?]) -> Bool {
  values.size == sent.size and every i, value in values {
    match sent[i] {
      some(number) => value is not none and value == rounded(number, max_value)
      none => value is none
    }
  }
}

pub spec fn Upload.is_valid(self) -> Bool {
  2 <= @times_s.size <= 100_000
    and 1 <= @channels.size <= 16
    and (every seconds in @times_s { rounded(seconds, max_time) is not none })
    and (every i in 1..@times_s.size { is_before(@times_s[i - 1], @times_s[i]) })
    and every _, sent in @channels { is_valid_channel(sent, @times_s.size) }
}

spec fn is_before(earlier: F64, later: F64) -> Bool {
  rounded(earlier, max_time) is some(a) and rounded(later, max_time) is some(b) and a < b
}

spec fn is_valid_channel(sent: [F64?], size: Int) -> Bool {
  sent.size == size and every value in sent {
    if value is some(number) { rounded(number, max_value) is not none }
  }
}
