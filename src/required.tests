import ./deadlines { Deadlines }
import ./instant { Instant, day }
import ./samples { deadline, early, group_with, late, later, survey_at, written }
import ./stories { Contents, Name, Step, Story }
import ./survey { File, Gap }

fn cell_for(
  text: Str,
  take now: Group,
  earlier: [Survey] = [],
  at: Instant = deadline + day,
) -> Cell {
  seen = survey_at(at, [now])
  deadlines = Deadlines { common: deadline }
  found = findings.judge_class(seen, earlier, deadlines)[0]
  wanted = pattern.parse(text) else panic("a valid pattern")
  cell(wanted, found, Case(seen.groups[0], seen, earlier, deadlines))
}

fn work(path: Str) -> File { written(path, path, early) }
fn link(path: Str) -> File { File { ..work(path), kind: :link, sha256: none } }

// A group whose names haven't changed since the deadline, and one whose names may have.
fn quiet(files: [File]) -> Group { group_with("ash", 1, files) }

fn busy(files: [File]) -> Group {
  var group = quiet(files)
  group.folders[0].status.changed = later
  group
}

fn with_gap(path: Str, take group: Group) -> Group {
  Group { ..group, gaps: [Gap { path, reason: "access is denied" }] }
}

test "a cell has the worst verdict of the files that match, and of no others" {
  var locked = work("b.h")
  locked.status.changed = late
  group = quiet([work("a.c"), locked, written("b.o", "built", late)])
  expect cell_for("*.c", group) == :on_time
  expect cell_for("*.h", group) == :unsettled
  expect cell_for(each("b.*", "*"), group) == :changed_later
}

test "a link or a gap unsettles only a pattern whose match it could hide" {
  group = each(quiet([work("a"), link("src")]), with_gap("src", quiet([work("a")])))
  expect cell_for(each("src/*.c", "src", "*", "*/a"), group) == :unsettled
  expect cell_for("a", group) == :on_time
  expect cell_for("*", with_gap(".git", quiet([work("a"), link(".cache")]))) == :on_time
  expect cell_for("a", with_gap("", Group { name: "ash" }), at: each(early, late)) == :unsettled
}

test "work is absent only if the times or a survey show that it didn't stand" {
  expect cell_for("a", quiet([])) == :absent
  expect cell_for("a", busy([]), [survey_at(late, [quiet([work("b")])])]) == :absent
  expect cell_for("a", each(busy([]), Group { ..quiet([]), file_system: "vfat" })) == :unsettled
  expect cell_for("a", with_gap("b", quiet([]))) == :unsettled

  of_no_use = each(
    survey_at(early, [quiet([])]),
    survey_at(later + 1, [busy([])]),
    survey_at(late, [group_with("elm", 2, [])]),
  )
  expect cell_for("a", busy([]), [of_no_use]) == :unsettled
}

test "work isn't absent if it was renamed, or lay behind a link that has gone" {
  saved = survey_at(late, [quiet([work("a"), link("src")])])
  now = busy([File { ..work("a"), path: "b" }])
  expect cell_for(each("a", "src/*.c"), now, [saved]) == :unsettled
}

test "work that hasn't come yet is absent, unless the deadline passes during the run" {
  expect cell_for("a", Group { ..quiet([]), file_system: "vfat" }, at: early) == :absent
  expect cell_for("a", quiet([]), at: each(deadline - 1, deadline)) == :unsettled
}

test "work that has gone or been replaced changed later, if the report can tell" {
  saved = survey_at(late, [quiet([work("a.c"), work("b.c")])])
  expect cell_for("*.c", busy([work("a.c")]), [saved]) == :changed_later
  expect cell_for("a.c", busy([work("a.c")]), [saved]) == :on_time
  expect cell_for("*.c", with_gap("src", busy([work("a.c")])), [saved]) == :unsettled

  renamed = busy([File { ..work("a.c"), path: "b.c" }])
  expect cell_for("b.c", each(renamed, with_gap("src", renamed)), [saved]) == :changed_later
}

// The cell for *.c at the end of the story.
fn cell_after(story: Story, surveys: [Survey]) -> Cell {
  seen = story.seen()
  cell_for("*.c", seen.groups[0], surveys, at: seen.taken.began)
}

const sources: [Name] = [:a, :b, :c]

// How a name is given back its contents, or left free again.
type Undoing = afresh | by_renaming | by_linking

test "work that's back as the first survey saw it is on time, whatever later ones saw" (
  work: [Contents?; 5],
  steps: List<Step>,
  undoing: [Undoing; 3],
  is_copied: Bool,
) {
  var story = stories.handed_in(work)
  story.play([:save_survey])
  story.play(steps)
  story.play([:save_survey])
  for at, name in sources {
    contents = work[at] else {
      story.play([if undoing[at] is :afresh { :remove(name) } else { :rename(name, :y) }])
      continue
    }

    if story.at(name)?.sha256 == contents.name { continue }
    if story.at(:x)?.sha256 != contents.name { story.play([:put(:x, contents)]) }
    story.play(match undoing[at] {
      :afresh => [:put(name, contents)]
      :by_renaming => [:rename(:x, name)]
      :by_linking => [:hard_link(:x, name)]
    })
  }

  if is_copied { story.copy_files() }
  has_work = sources.any(name => work[Int(name)] is not none)
  expect cell_after(story, story.surveys) == if has_work { :on_time } else { :unsettled }
}

test "a survey that saw only one more file, which has left its name, changes no cell" (
  work: [Contents?; 5],
  contents: Contents,
  linked_to: Name?,
  steps: List<Step>,
  is_copied: Bool,
) {
  var start = work
  start[Int(Name.a)] = none
  var story = stories.handed_in(start)
  story.play([:save_survey, :put(:a, contents)])
  if linked_to is some(name) { story.play([:hard_link(name, :a)]) }
  story.play([:save_survey, :remove(:a)])
  story.play(steps)
  story.play([:remove(:a)])
  if is_copied { story.copy_files() }
  expect cell_after(story, story.surveys[..2]) == cell_after(story, story.surveys[..1])
}

test "a file that has gone still counts unless the first survey shows that its name was free" {
  second = survey_at(later + 1, [busy([work("a.c"), written("try.c", "try", later)])])
  first = each(
    survey_at(late, [with_gap("src", quiet([work("a.c")]))]),
    survey_at(late, [busy([work("a.c")])]),
    survey_at(late, [group_with("elm", 2, [])]),
    survey_at(early, [quiet([work("a.c")])]),
  )
  expect cell_for("*.c", busy([work("a.c")]), [first, second]) == :changed_later
}

fn is_source(file: File) -> Bool { file.path.ends_with(".c") }

test "a cell is on time only if all that the first survey read still has a matching name" (
  work: [Contents?; 5],
  before: List<Step>,
  after: List<Step>,
  is_copied: Bool,
) {
  var story = stories.handed_in(work)
  story.play(before.first_items(2))
  story.play([:save_survey])
  for step in after {
    story.play([step])
    var now = copy story
    if is_copied { now.copy_files() }
    if cell_after(now, now.surveys) is not :on_time { continue }
    for then in now.surveys[0].groups[0].files.filter(is_source) {
      expect now.files.any(file => is_source(file) and file.sha256 == then.sha256)
    }
  }
}

test "a file counts for its cell wherever it's renamed to, and is on time only if it still matches" (
  are_twins: Bool,
  edited: Name?,
  renames: List<(Name, Name, Bool)>,
) {
  var story = stories.handed_in([:one, if are_twins { :one } else { :two }, none, :two, none])
  if edited is some(name) { story.play([:edit_in_place(name, :three)]) }
  story.play([:save_survey])
  first = copy story.files
  for (from, to, is_surveyed) in renames {
    // Taking a name that a survey saw would be a replacement.
    if story.surveys.any(saved => saved.groups[0].files.any(file => file.path == to.path)) {
      continue
    }

    if story.at(to) is none { story.play([:rename(from, to)]) }
    if is_surveyed { story.play([:save_survey]) }
  }

  var expected = Cell.on_time
  for then in first {
    now = story.files.first_where(file => file.status.inode == then.status.inode)
      else panic("nothing is removed")
    if not is_source(then) and not is_source(now) { continue }
    if then.status.modified > deadline { expected = :changed_later }
    if not is_source(now) and expected is :on_time { expected = :unsettled }
  }

  expect cell_after(story, story.surveys) == expected
}

test "a late edit that's renamed out still counts if a link takes its name" {
  edited = written("b.c", "late", late - 1)
  saved = survey_at(late, [quiet([edited])])
  var stand_in = link("b.c")
  stand_in.status.inode = 1
  expect cell_for("*.c", busy([File { ..edited, path: ".b" }, stand_in]), [saved]) == :changed_later
}

test "a file that was renamed during a survey counts under both of its names" {
  var twice = work("b.c")
  twice.status.inode = 1
  (path, expected) = each(("c.c", Cell.on_time), (".b", Cell.unsettled))
  files: List<File> = [work("a.c"), File { ..twice, path }]
  expect cell_for("*.c", busy(files), [survey_at(late, [quiet([twice] + files)])]) == expected
}

test "in a copy of the class, twins have left a pattern only if fewer match than did" {
  var story = stories.handed_in([:one, :one, none, :one, none])
  (twin, expected) = each((Name.x, Cell.on_time), (Name.a, Cell.unsettled))
  story.play([:save_survey, :rename(:b, :c), :rename(twin, :y)])
  story.copy_files()
  expect cell_after(story, story.surveys) == expected
}
