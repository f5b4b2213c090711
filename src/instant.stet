// Points in time, as exact as the kernel keeps them, and how a report words them.
import system
import zone { Zone }

const limit: i128 = 10_000_000_000_000_000_000_000_000_000

// Nanoseconds since 1970. An Int won't do, since anyone can date a file past the year 2262.
pub type Instant = i128 where -limit <= it <= limit

pub const second = 1_000_000_000
pub const minute = 60 * second
pub const hour = 60 * minute
pub const day = 24 * hour

// The calendar covers the years 0 to 9999. These leave a day's room for a time zone's offset.
const first_shown: i128 = i128(-62_167_132_800) * second
const last_shown: i128 = i128(253_402_214_400) * second

pub fn of_file_time(time: system.FileTime) -> Instant {
  i128(time.seconds) * second + time.subsecond_nanos
}

pub fn of_moment(moment: Moment) -> Instant { i128(moment.micros()) * 1000 }

pub fn is_whole_second(time: Instant) -> Bool { time % second == 0 }

pub fn show(time: Instant, local: Zone) -> Text {
  if time < first_shown { return "a date in the distant past" }
  if time > last_shown { return "a date in the distant future" }
  local.format("%Y-%m-%d %H:%M:%S %Z", Moment.from_seconds(Int(time.floor_div(second))))
}

// Rounds down to the largest unit of which there are at least two, so it never overstates.
fn show_span(nanos: i128) -> Text {
  if nanos < second { return "less than a second" }
  if nanos < 2 * minute { return Int(nanos / second).with_noun("second") }
  if nanos < 2 * hour { return Int(nanos / minute).with_noun("minute") }
  if nanos < 2 * day { return Int(nanos / hour).with_noun("hour") }
  Int(nanos / day).with_noun("day")
}

// Says where `time` lies from the deadline, as in "3 hours after the deadline".
pub fn show_offset(time: Instant, deadline: Instant) -> Text {
  if time == deadline { return "exactly at the deadline" }
  if time < deadline { return "{show_span(deadline - time)} before the deadline" }
  "{show_span(time - deadline)} after the deadline"
}

test "any time that a disk can hold is shown" (seconds: Int) {
  time = of_file_time(system.FileTime.from_seconds(seconds, 999_999_999))
  expect not show(time, Zone.new_utc()).is_empty()
  expect show_offset(time, 0).ends_with(" the deadline")
}

expect show(1_800_000_000 * second + 999, Zone.new_utc()) == "2027-01-15 08:00:00 UTC"
expect show(-1, Zone.new_utc()) == "1969-12-31 23:59:59 UTC"
expect show(limit, Zone.new_utc()) == "a date in the distant future"
expect show(-limit, Zone.new_utc()) == "a date in the distant past"
expect show_offset(7, 7) == "exactly at the deadline"
expect show_offset(1, 0) == "less than a second after the deadline"
expect show_offset(0, 119 * second) == "119 seconds before the deadline"
expect show_offset(2 * hour - 1, 0) == "119 minutes after the deadline"
expect show_offset(2 * hour, 0) == "2 hours after the deadline"
expect show_offset(3 * day, 0) == "3 days after the deadline"
