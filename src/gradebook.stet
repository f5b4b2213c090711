// Gives each group one standing on the required work, and lays those out as CSV.
import csv
import system
import zone { Zone }
import ./deadlines { Deadlines }
import ./findings { GroupFindings }
import ./history { Case }
import ./instant { Instant }
import ./pattern { Pattern }
import ./required { Cell }
import ./roster { Roster }
import ./survey { Survey }
import ./wording

type Standing = no_folder | not_on_roster | not_due | worst_cell(Cell)

// A group with no folder has no cells.
data Row { group: Text, deadline: Instant, standing: Standing, cells: List<Cell> }

pub data Gradebook {
  now: read Survey,
  earlier: [Survey],
  deadlines: read Deadlines,
  roster: Roster?,
  patterns: [Pattern],
}

fn Gradebook.rows(self) -> List<Row> {
  found = findings.judge_class(@now, @earlier, @deadlines)
  @names().map(name => @row(name, found))
}

fn Gradebook.names(self) -> List<Text> {
  var names = Set.of(@now.folder_names())
  if @roster is some(listed) { names.add_all(listed.groups) }
  names.keys().sorted_by(name => system.raw_name_bytes(name))
}

fn Gradebook.row(self, name: Str, found: [GroupFindings]) -> Row {
  deadline = @deadlines.for_group(name)
  at = @now.groups.find_where(group => group.name == name)
    else return Row { group: name, deadline, standing: :no_folder, cells: [] }
  case = Case {
    group: @now.groups[at],
    now: @now,
    earlier: @earlier,
    deadlines: @deadlines,
    deadline,
  }

  cells = @patterns.map(wanted => required.cell(wanted, found[at], case))
  Row { group: name, deadline, standing: @standing(name, deadline, cells), cells }
}

fn Gradebook.standing(self, name: Str, deadline: Instant, cells: [Cell]) -> Standing {
  if @roster is some(listed) and not listed.groups.has(name) { return :not_on_roster }
  if @now.taken.began <= deadline { return :not_due }
  :worst_cell(cells.min_by(cell => Int(cell)) else panic("a gradebook has a pattern"))
}

fn Standing.label(self) -> Str {
  match self {
    :no_folder => "no folder"
    :not_on_roster => "not on roster"
    :not_due => "not due"
    :worst_cell(cell) => cell.label
  }
}

pub fn Gradebook.write(self, local: Zone) -> Text {
  var text = ""
  add_line(edit text, ["group", "deadline", "standing"] + @patterns.map(wanted => wanted.text))
  for row in @rows() {
    var fields: List<Text> = [
      wording.name(row.group),
      instant.show(row.deadline, local),
      row.standing.label(),
    ]
    for cell in row.cells { fields.push(cell.label) }
    fields.grow_to(3 + @patterns.size, "")
    add_line(edit text, fields)
  }

  text
}

fn add_line(edit text: Text, fields: [Text]) {
  csv.add_exact_row(edit text, fields.map(field => defused(field)), ',', line_ending: :lf)
}

// Groups choose their folders' names, and a spreadsheet would run one that looks like a formula.
fn defused(field: Str) -> Text {
  if field.get(0) is some('=' | '+' | '-' | '@' | '\'') { "'{field}" } else { field }
}
