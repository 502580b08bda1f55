// Simulated time, in milliseconds. A time of day is counted from the midnight that begins the
// first day, so 25:10 is ten past one on the next.
import ./inexact

pub const second = 1000
pub const minute = 60 * second
pub const hour = 60 * minute

// Scripts do their arithmetic in floats, which count every millisecond up to here.
pub const latest = 1 << 53

// Rounds a script's time or duration to the clock's step. Returns none if it's out of range.
pub fn from_float(milliseconds: F64) -> Int? { inexact.round(milliseconds).to_int(0, latest) }

// Formats a time as 06:40.
pub fn to_minute(time: Int) -> Text {
  "{(time / hour).zero_pad(2)}:{(time / minute % 60).zero_pad(2)}"
}

// Formats a time as 06:40:15.
pub fn to_second(time: Int) -> Text { "{to_minute(time)}:{(time / second % 60).zero_pad(2)}" }

// Formats a duration to the nearest second, as a script would write it.
pub fn duration_text(duration: Int) -> Text {
  seconds = (duration + second / 2) / second
  if seconds < 60 { return "{seconds}s" }

  tail = if seconds % 60 == 0 { "" } else { "{(seconds % 60).zero_pad(2)}s" }
  minutes = seconds / 60
  if minutes < 60 { return "{minutes}m{tail}" }
  if seconds % 3600 == 0 { return "{minutes / 60}h" }

  "{minutes / 60}h{(minutes % 60).zero_pad(2)}m{tail}"
}

test from_float {
  1.5    => 2
  -0.4   => 0
  -1.0   => none
  1.0e16 => none
}

test to_second {
  0                              => "00:00:00"
  6 * hour + 40 * minute + 5_999 => "06:40:05"
  25 * hour                      => "25:00:00"
}

test duration_text {
  499           => "0s"
  59_499        => "59s"
  59_500        => "1m"
  65 * second   => "1m05s"
  2 * hour      => "2h"
  hour + minute => "1h01m"
  hour + second => "1h00m01s"
}
