const eight_utc: Instant = 1_800_000_000 * instant.second  // 2027-01-15 08:00 UTC

fn berlin() -> Zone {
  zone.parse_posix("CET-1CEST,M3.5.0,M10.5.0/3") else panic("a valid rule")
}

test "a time is local unless it has an offset" {
  text = each("2027-01-15 09:00", "2027-01-15T09:00:00", "2027-01-15 08:00Z", "2027-01-15 03:00-05")
  expect parse_time(text, berlin()) == eight_utc
}

test "a time may have a fraction of a second" {
  expect parse_time("2027-01-15 09:00:00.25", berlin()) == eight_utc + 250_000_000
}

test "a time that could mean two things is refused" {
  expect parse_time(each("2027-01-15", "17:00", "", "2027-02-30 17:00"), berlin()) fails Mistake {
    problem: :not_a_time,
    ..,
  }

  expect parse_time(each("2027-03-28 02:30", "2027-10-31 02:30"), berlin()) fails Mistake {
    problem: :clock_change,
    ..,
  }

  expect parse_time("2027-10-31 02:30+01:00", berlin()) succeeds
}

test "each group has its own deadline" {
  deadlines = parse("2027-01-15 09:00", ["a=b=2027-01-15 10:00", "c/=2027-01-16 09:00"], berlin())
  expect deadlines.for_group("a") == eight_utc
  expect deadlines.for_group("a=b") == eight_utc + instant.hour
  expect deadlines.for_group("c") == eight_utc + instant.day
  expect deadlines.check_groups(["a", "a=b", "c"]) succeeds
  expect deadlines.check_groups(["a=b", "C"]) fails Mistake { about: "c", problem: :unknown_group }
}

test "an extension names one group, once" {
  expect parse("2027-01-15 09:00", [each("a", "=2027-01-16 09:00")], berlin()) fails Mistake {
    problem: :no_group,
    ..,
  }

  expect parse(
    "2027-01-15 09:00",
    ["a=2027-01-16 09:00", "a=2027-01-17 09:00"],
    berlin(),
  ) fails Mistake { problem: :repeated, .. }
}

type Minutes = Int where -90 <= it <= 90
type Offset = Int where -2 <= it <= 2

// Writes the moment that's `minutes` after 08:00 UTC, as a clock that's `offset` hours ahead shows
// it.
fn typed(minutes: Minutes, offset: Offset) -> Text {
  shown = (8 + offset) * 60 + minutes
  sign = if offset < 0 { "-" } else { "+" }
  "2027-01-15 {(shown / 60).zero_pad(2)}:{(shown % 60).zero_pad(2)}{sign}{offset.abs().zero_pad(2)}:00"
}

test "extensions are accepted exactly if none ends before the deadline" (
  offset: Offset,
  ends: List<(Minutes, Offset)>,
) {
  extensions = List.filled_by(ends.size, at => "{at}={typed(ends[at].0, ends[at].1)}")
  if ends.find_where(end => end.0 < 0) is some(first) {
    expect parse(typed(0, offset), extensions, berlin()) fails Mistake { about, .. }
      and about == extensions[first]
  } else {
    expect parse(typed(0, offset), extensions, berlin()) succeeds
  }
}
