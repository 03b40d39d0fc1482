// The samples of one run, whether recorded or simulated.
import error
import json { Json }
import server/http
import ./traces { Sample, Trace }
import ./units { Fixed, Name, max_channels, max_value }

const max_samples = 100_000
const max_time = 4_000_000_000  // This leaves room for a logger that counts from 1970.

// The limits for a route that takes or sends a whole series.
pub const large_requests = http.Options { max_body: 40 << 20, memory: 1 << 30, cpu: 10s }

// Numbers arrive as floats, since loggers and simulators write more places than are kept.
pub data Upload { times_s: List<F64>, channels: Map<Name, List<F64?>> }
pub Upload is Json

// Each channel has a value for each time, or none where it dropped out.
pub data Series { times_s: List<Fixed>, channels: Map<Name, List<Fixed?>> }
pub Series is Json

pub fn Series.new(upload: Upload) -> Series {
  size = upload.times_s.size
  error.check(2 <= size <= max_samples, "a series has 2 to {max_samples} times")
  error.check(
    1 <= upload.channels.size <= max_channels,
    "a series has 1 to {max_channels} channels",
  )

  var times_s = List<Fixed>()
  for index, seconds in upload.times_s {
    time =
      rounded(seconds, max_time) else fail error.bad_request("time {index} is beyond {max_time} s")
    if times_s.last() is some(previous) and time <= previous {
      fail error.bad_request("time {index} isn't a microsecond or more after the one before it")
    }

    times_s.push(time)
  }

  var channels = Map<Name, List<Fixed?>>()
  for name, values in upload.channels {
    channels[name] = read_channel(values, size) catch e {
      fail error.with_field(e, "series.channels.{name}")
    }
  }

  Series { times_s, channels }
}

fn read_channel(sent: [F64?], size: Int) -> List<Fixed?> {
  error.check(sent.size == size, "a channel needs a number or null for each of the {size} times")

  var values = List<Fixed?>()
  for index, number in sent {
    value = number.map(n => {
      rounded(n, max_value) else fail error.bad_request("value {index} is beyond {max_value}")
    })

    values.push(value)
  }

  values
}

fn rounded(number: F64, limit: Int) -> Fixed? {
  if number.abs() <= F64(limit) { Fixed.from_float(number, :half_even) } else { none }
}

// One channel, with its times counted from `origin`. It's none if there's no such channel.
pub fn Series.trace(self, channel: Str, origin: Int = 0) -> Trace? {
  values = try @channels.get(channel)
  samples = List.filled_by(values.size, index => {
    Sample { at: @times_s[index].units - origin, value: values[index]?.units }
  })

  Trace { samples }
}
