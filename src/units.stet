// The numbers and names that uploads and criteria share.

// Its `units` are what traces.stet counts in.
pub type Fixed = Decimal(6)

// These ranges keep the exact arithmetic in lines.stet within an i128.
pub const max_value = 1_000_000_000
pub type Magnitude = Fixed where 0 <= it.units <= max_value * 1_000_000, "must be 0 to 1000000000"
pub type Seconds = Fixed where 0 < it <= 3_600

// A channel or a surface. There's one way to spell each, so "Ice" can't pass as new beside "ice".
pub type Name = Text
  where 1 <= it.size <= 64 and it.bytes.all(byte => byte is 'a'..='z' | '0'..='9' | '_'),
    "must be 1 to 64 lower-case letters, digits or underscores"

pub const max_channels = 16

pub type Label = Text where it.size <= 200 and not it.is_blank(), "must be 1 to 200 bytes of text"

pub type Reason = Text
  where it.size <= 2_000 and not it.is_blank(), "must be 1 to 2000 bytes of text"
