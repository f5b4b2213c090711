// The class's deadline and the groups' extensions, as the teacher types them.
import zone { Zone }
import ./instant { Instant }

pub data Extension { group: Text, until: Instant }

pub data Deadlines { common: Instant, extensions: List<Extension> = [] }
  where every extension in extensions { extension.until >= common }

pub data Mistake { about: Text, problem: Problem }

pub table Problem | message: Str {
  not_a_time      | "expected a date and a time of day, such as 2027-01-08 17:00"
  clock_change    | "the clocks change at that time, so add an offset, such as +01:00"
  no_group        | "expected GROUP=TIME"
  repeated        | "that group already has an extension"
  listed_twice    | "that group is already on the roster"
  too_early       | "that extension ends before the class's deadline"
  unknown_group   | "there's an extension for this group, but no folder of that name"
}

// A date alone is refused, since it could mean either end of that day.
fn parse_time(text: Str, local: Zone) -> Instant {
  not_a_time = Mistake { about: text, problem: :not_a_time }
  if not text.has(':') { fail not_a_time }
  parsed = zone.parse_iso8601(text) else fail not_a_time
  :unique(moment) = parsed.moment_in(local)
    else fail Mistake { about: text, problem: :clock_change }
  instant.of_moment(moment)
}

// A shell adds a slash when it completes a folder's name.
pub fn parse_group(text: Str) -> Str? {
  group = text.trim_suffix("/")
  if group.is_empty() { none } else { group }
}

pub fn parse(common: Str, extensions: [Text], local: Zone) -> Deadlines {
  var deadlines = Deadlines { common: parse_time(common, local) }
  for text in extensions { deadlines.extend(text, local) }
  deadlines
}

// An extension is GROUP=TIME. A time has no equals sign, so a group's name may have one.
pub fn Deadlines.extend(edit self, text: Str, local: Zone) {
  (name, some(time)) = text.cut_last('=') else fail Mistake { about: text, problem: :no_group }
  group = parse_group(name) else fail Mistake { about: text, problem: :no_group }
  if @extension_for(group) is not none { fail Mistake { about: text, problem: :repeated } }
  until = parse_time(time, local)
  if until < @common { fail Mistake { about: text, problem: :too_early } }
  @extensions.push(Extension { group, until })
}

pub fn Deadlines.extension_for(self, group: Str) -> Instant? {
  @extensions.first_where(extension => extension.group == group)?.until
}

pub fn Deadlines.for_group(self, group: Str) -> Instant {
  // A group gets an extension of its own if it has one, and never another group's.
  claim if @extensions.any(extension => extension.group == group) {
    @extensions.any(extension => extension.group == group and extension.until == result)
  } else {
    result == @common
  }

  @extension_for(group) else @common
}

// A misspelled name would leave its group to be judged against the wrong deadline.
pub fn Deadlines.check_groups(self, groups: [Text]) {
  claim succeeds == @extensions.all(extension => groups.has(extension.group))

  if @extensions.first_where(extension => not groups.has(extension.group)) is some(stray) {
    fail Mistake { about: stray.group, problem: :unknown_group }
  }
}
