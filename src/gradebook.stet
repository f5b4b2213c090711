// Gives each group one standing on the required work, and lays those out as CSV.
import csv
import system
import zone { Zone }
import ./deadlines { Deadlines }
import ./findings { GroupFindings }
import ./grading
import ./history { Case }
import ./instant { Instant }
import ./pattern { Pattern }
import ./required { Cell }
import ./roster { Roster }
import ./survey { Group, Survey }
import ./wording

type Standing = no_folder | not_on_roster | not_due | worst_cell(Cell)

// A group with no folder has no cells.
data Row { group: Text, deadline: Instant, standing: Standing, cells: List<Cell> }

pub data Gradebook {
  now: read Survey,
  earlier: [Survey],
  deadlines: read Deadlines,
  roster: Roster?,
  patterns: [Pattern],
}

fn Gradebook.rows(self) -> List<Row> {
  // Every group, listed or found, has exactly one row, and nothing else has any.
  claim result.all_distinct(row => row.group)
  claim every name: Text {
    (any row in result { row.group == name }) == @is_group(name)
  }

  claim every row in result {
    @is_right(row, findings.judge_class(@now, @earlier, @deadlines))
  }

  found = findings.judge_class(@now, @earlier, @deadlines)
  @names().map(name => @row(name, found))
}

spec fn Gradebook.is_group(self, name: Text) -> Bool {
  (name != survey.loose_files and any group in @now.groups { group.name == name })
    or (@roster is some(listed) and listed.groups.has(name))
}

// A row has its own group's deadline, and the cells for its own group's findings.
spec fn Gradebook.is_right(self, row: Row, found: [GroupFindings]) -> Bool {
  opaque

  row.deadline == @deadlines.for_group(row.group)
    and if row.standing == :no_folder {
      row.cells.is_empty() and every group in @now.groups { group.name != row.group }
    } else {
      any at, group in @now.groups {
        group.name == row.group and at < found.size and @is_graded(row, group, found[at])
      }
    }
}

spec fn Gradebook.is_graded(self, row: Row, group: Group, found: GroupFindings) -> Bool {
  case = Case(group, @now, @earlier, @deadlines)
  is_unlisted = @roster is some(listed) and not listed.groups.has(group.name)
  row.cells.size == @patterns.size
    and (every at, wanted in @patterns { grading.is_right(row.cells[at], wanted, found, case) })
    and (row.standing == :not_on_roster) == is_unlisted
    and (row.standing == :not_due) == (not is_unlisted and @now.taken.began <= row.deadline)
    and (if row.standing is :worst_cell(worst) {
      row.cells.has(worst) and every cell in row.cells { Int(worst) <= Int(cell) }
    })
    and (if row.standing == :worst_cell(:on_time) {
      every wanted in @patterns { grading.is_all_on_time(wanted, found) }
    })
}

fn Gradebook.names(self) -> List<Text> {
  claim result.all_distinct(name => name)
  claim every name: Text { result.has(name) == @is_group(name) }

  var names = Set.of(@now.folder_names())
  if @roster is some(listed) { names.add_all(listed.groups) }
  names.keys().sorted_by(name => system.raw_name_bytes(name))
}

fn Gradebook.row(self, name: Str, found: [GroupFindings]) -> Row {
  require found.size == @now.groups.size
  claim result.group == name and @is_right(result, found)

  deadline = @deadlines.for_group(name)
  at = @now.groups.find_where(group => group.name == name)
    else return Row { group: name, deadline, standing: :no_folder, cells: [] }
  case = Case(@now.groups[at], @now, @earlier, @deadlines)
  cells = @patterns.map(wanted => required.cell(wanted, found[at], case))
  row = Row { group: name, deadline, standing: @standing(name, deadline, cells), cells }
  prove every index, wanted in @patterns {
    grading.is_right(row.cells[index], wanted, found[at], case)
  }

  prove if row.standing == :worst_cell(:on_time) {
    every index in 0..@patterns.size { row.cells[index] == :on_time }
  }

  prove @is_graded(row, @now.groups[at], found[at])
  row
}

fn Gradebook.standing(self, name: Str, deadline: Instant, cells: [Cell]) -> Standing {
  if @roster is some(listed) and not listed.groups.has(name) { return :not_on_roster }
  if @now.taken.began <= deadline { return :not_due }
  :worst_cell(cells.min_by(cell => Int(cell)) else panic("a gradebook has a pattern"))
}

fn Standing.label(self) -> Str {
  match self {
    :no_folder => "no folder"
    :not_on_roster => "not on roster"
    :not_due => "not due"
    :worst_cell(cell) => cell.label
  }
}

pub fn Gradebook.write(self, local: Zone) -> Text {
  var text = ""
  add_line(edit text, ["group", "deadline", "standing"] + @patterns.map(wanted => wanted.text))
  for row in @rows() {
    var fields: List<Text> = [
      wording.name(row.group),
      instant.show(row.deadline, local),
      row.standing.label(),
    ]
    for cell in row.cells { fields.push(cell.label) }
    fields.grow_to(3 + @patterns.size, "")
    add_line(edit text, fields)
  }

  text
}

fn add_line(edit text: Text, fields: [Text]) {
  csv.add_exact_row(edit text, fields.map(field => defused(field)), ',', line_ending: :lf)
}

// Groups choose their folders' names, and a spreadsheet would run one that looks like a formula.
fn defused(field: Str) -> Text {
  if field.get(0) is some('=' | '+' | '-' | '@' | '\'') { "'{field}" } else { field }
}
