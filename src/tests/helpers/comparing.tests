// For tests that compare two runs directly, with no server.
import error
import /src/criteria { Average, Band, Criteria }
import /src/findings { Finding, Findings }
import /src/series { Series, Upload }
import /src/stretches { Kind, Stretch }
import /src/units { Fixed }
import ./runs { usual_criteria }

pub const one_second = 1_000_000

pub fn compared(
  recorded: Upload,
  simulated: Upload,
  criteria: Criteria = usual_criteria,
) -> Findings {
  findings.compare(Series(recorded), Series(simulated), criteria)
}

// It's "none" if the runs can be compared.
pub fn refusal_code(
  recorded: Upload,
  simulated: Upload,
  criteria: Criteria = usual_criteria,
) -> Text {
  _ = compared(recorded, simulated, criteria) catch error.Error(e) { return copy e.client_code() }
  "none"
}

pub fn in_decel(kind: Kind, from: Int, to: Int, worst: Int? = none) -> Finding {
  Finding {
    channel: "decel",
    stretch: Stretch { kind, from: from * one_second, to: to * one_second, worst },
  }
}

// Rows that are missing take the driver's input with them.
pub fn in_both(kind: Kind, from: Int, to: Int) -> List<Finding> {
  missing = in_decel(kind, from, to)
  [missing, Finding { ..missing, channel: "pedal" }]
}

pub fn averaged_band(channel: Str, tolerance: Int = 1) -> Band {
  Band {
    channel,
    tolerance: Fixed.units(tolerance * one_second),
    average: Average { over_s: 2, tolerance: 0.5 },
  }
}

pub type Level = Int where -2 <= it <= 3  // 3 stands for a null.
pub type Few = Int where 1 <= it <= 8
pub type Rows = List<[Level; 3]> where 1 <= it.size <= 10

// A generated run, with a sample each second in the channels c0 to c2.
// `rows` start at the trigger, which comes `lead_in` seconds after `start`.
pub data DrawnRun { start: i16, lead_in: Few, rows: Rows }

pub fn DrawnRun.level(self, channel: Int, at: Int) -> Int? {
  level = (try @rows.get(at))[channel]
  if level == 3 { none } else { level }
}

pub fn DrawnRun.upload(self) -> Upload {
  times = List.filled_by(@lead_in + @rows.size, i => i - @lead_in)
  var upload = Upload { times_s: times.map(at => F64(@lead_in + at + @start)), channels: Map() }
  upload.channels["pedal"] = times.map(at => some(F64(at.sign() + 1) / 2.0))
  for channel in 0..3 {
    upload.channels["c{channel}"] = times.map(at => @level(channel, at).map(level => F64(level)))
  }

  upload
}

// The run with its pedal lost wherever its first channel is, from 1 s after the trigger.
pub fn DrawnRun.with_lost_pedal(self) -> Upload {
  var upload = @upload()
  edit pedal = upload.channels.get("pedal") else panic("a run has a pedal")
  for at in 1..@rows.size {
    pedal[@lead_in + at] = @level(0, at).map(level => F64(level))
  }

  upload
}
