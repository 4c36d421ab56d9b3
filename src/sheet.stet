// Reads the rows of HR's sheet, which is a CSV file as a spreadsheet saves it.
import csv
import email { Email }
import unicode
import ./team_path { TeamPath }

pub const max_people = 10_000

// `number` is the one that a spreadsheet shows beside the row. The cells are trimmed.
pub data Row { number: Int, name: Text, email: Text, team: TeamPath, manages: Text }

// Each row may list thousands of these, so they're read a row at a time and aren't kept.
pub fn Row.managed_paths(self) -> List<TeamPath> {
  var paths = List<TeamPath>()
  for written in @manages.split(';') {
    path = TeamPath(written)
    if not path.is_blank() { paths.push(path) }
  }

  paths
}

// A formula that joins level columns may run on past the last person.
fn Row.is_blank(self) -> Bool {
  @name == "" and @email == "" and @team.is_blank() and @managed_paths().is_empty()
}

// What's wrong with the file as a whole.
pub data BadFile { message: Text }

// Refuses a file that's unreadable, has the wrong headings or lists too many people.
pub fn rows(file: Str) -> List<Row> {
  separator = separators.max_by(it => fit(file, it)) else panic("there are some")
  text = strict_csv(file, separator)
  var reader = csv.reader(text, separator), found = List<Row>()
  names = heading_keys(edit reader)
  (name, address) = (column(names, "Name"), column(names, "Email"))
  (team, manages) = (column(names, "Team"), column(names, "Manages"))

  while next_row(edit reader) {
    row = Row {
      number: reader.row_number,
      name: cell(reader.row, name),
      email: cell(reader.row, address),
      team: TeamPath(cell(reader.row, team)),
      manages: cell(reader.row, manages),
    }

    if row.is_blank() { continue }
    if found.size == max_people {
      fail BadFile { message: "The sheet lists over {max_people.with_commas()} people." }
    }

    found.push(row)
  }

  found
}

// A spreadsheet writes semicolons in countries that have a decimal comma. Each is tried, since
// another column's heading would mislead `csv.guess_separator`.
const separators: [csv.Separator] = [',', ';', '\t', '|']

// Whether this separator finds an address under Email, and how many of the four headings it finds.
// Those alone aren't enough, since another heading could list them with another separator.
fn fit(file: Str, separator: csv.Separator) -> (Bool, Int) {
  text = strict_csv(file, separator)
  var reader = csv.reader(text, separator)
  names = heading_keys(edit reader) catch _ { return (false, -1) }
  found = ["name", "email", "team", "manages"].count(key => names.has(key))
  first = next_filled_row(edit reader) catch _ { return (false, found) }
  (names.find("email") is some(at) and Email.read(cell(first, at)) is not none, found)
}

fn strict_csv(file: Str, separator: csv.Separator) -> Text {
  csv.repair(file, separator, csv.Leniency { trim_around_quotes: true })
}

fn heading_keys(edit reader: csv.Reader) -> List<Text> {
  next_filled_row(edit reader).map(heading => unicode.name_key(heading))
}

fn next_filled_row(edit reader: csv.Reader) -> List<Text> {
  while next_row(edit reader) {
    if reader.row.any(cell => not unicode.trim(cell).is_empty()) { return reader.row }
  }

  []
}

fn next_row(edit reader: csv.Reader) -> Bool {
  reader.next() catch e {
    fail BadFile { message: "The file can't be read as CSV: on line {e.line}, {e.kind.message()}." }
  }
}

fn column(names: [Text], heading: Str) -> Size {
  wanted = unicode.name_key(heading)
  if names.count(name => name == wanted) > 1 {
    fail BadFile { message: "The sheet repeats the heading {heading}." }
  }

  names.find(wanted) else fail BadFile { message: "The sheet lacks the heading {heading}." }
}

// A spreadsheet may leave the blank cells off the end of a row.
fn cell(cells: [Text], column_number: Size) -> Text {
  unicode.trim(cells.get(column_number) else "")
}
