// Reads the rows of HR's sheet, which is a CSV file as a spreadsheet saves it.
import csv
import email { Email }
import unicode
import ./team_path { TeamPath }

pub const max_people = 10_000

table Heading | title: Str {
  person      | "Name"
  address     | "Email"
  team        | "Team"
  manages     | "Manages"
}

// `number` is the one that a spreadsheet shows beside the row. The cells are trimmed.
pub data Row { number: Int, name: Text, email: Text, team: TeamPath, manages: Text }

// Each row may list thousands of these, so they're read a row at a time and aren't kept.
pub fn Row.managed_paths(self) -> List<TeamPath> {
  var paths = List<TeamPath>()
  for written in @manages.split(';') {
    path = TeamPath(written)
    if not path.is_blank() { paths.push(path) }
  }

  paths
}

// A formula that joins level columns may run on past the last person.
fn Row.is_blank(self) -> Bool {
  @name == "" and @email == "" and @team.is_blank() and @managed_paths().is_empty()
}

// What's wrong with the file as a whole.
pub data BadFile { message: Text }

// Refuses a file that's unreadable, has the wrong headings or lists too many people.
pub fn rows(file: Str) -> List<Row> {
  separator = separators.max_by(it => fit(file, it)) else panic("there are some")
  read_with(file, separator, (edit reader, top) => rows_under(top, edit reader))
}

fn rows_under(top: TopRow, edit reader: csv.Reader) -> List<Row> {
  (name, address) = (top.only_column(:person), top.only_column(:address))
  (team, manages) = (top.only_column(:team), top.only_column(:manages))

  var found = List<Row>()
  while next_row(edit reader) {
    row = Row {
      number: reader.row_number,
      name: cell(reader.row, name),
      email: cell(reader.row, address),
      team: TeamPath(cell(reader.row, team)),
      manages: cell(reader.row, manages),
    }

    if row.is_blank() { continue }
    if found.size == max_people {
      fail BadFile { message: "The sheet lists over {max_people.with_commas()} people." }
    }

    found.push(row)
  }

  found
}

// ## Choosing the separator

// A spreadsheet writes semicolons in countries that have a decimal comma. Each is tried, since
// another column's heading would mislead `csv.guess_separator`.
const separators: [csv.Separator] = [',', ';', '\t', '|']

// How well a separator suits a file. An earlier field outweighs the later ones.
data Fit {
  can_read_top_row: Bool,

  // The headings alone aren't enough, since another could list them with another separator.
  finds_address: Bool = false,
  headings_found: Int = 0,
}

Fit is Ordered

fn fit(file: Str, separator: csv.Separator) -> Fit {
  read_with(file, separator, (edit reader, top) => {
    first = next_filled_row(edit reader) catch _ { [] }
    Fit {
      can_read_top_row: true,
      finds_address: top.column(:address) is some(at) and Email.read(cell(first, at)) is not none,
      headings_found: Heading.all.count(heading => top.column(heading) is not none),
    }
  }) catch _ {
    Fit { can_read_top_row: false }
  }
}

// ## Reading CSV

// The first row that isn't blank, with each cell in the form that headings are compared in.
type TopRow { keys: List<Text> }

fn TopRow.column(self, heading: Heading) -> Size? { @keys.find(unicode.name_key(heading.title)) }

fn TopRow.only_column(self, heading: Heading) -> Size {
  at = @column(heading)
    else fail BadFile { message: "The sheet lacks the heading {heading.title}." }
  if @keys[at + 1..].has(@keys[at]) {
    fail BadFile { message: "The sheet repeats the heading {heading.title}." }
  }

  at
}

// Reads the top row, and gives `read_rest` the reader for those below it.
fn read_with<T: Owned>(
  file: Str,
  separator: csv.Separator,
  read_rest: fn(edit csv.Reader, TopRow) -> T fails BadFile,
) -> T {
  text = csv.repair(file, separator, csv.Leniency { trim_around_quotes: true })
  var reader = csv.reader(text, separator)
  top = TopRow { keys: next_filled_row(edit reader).map(heading => unicode.name_key(heading)) }
  read_rest(edit reader, top)
}

fn next_filled_row(edit reader: csv.Reader) -> List<Text> {
  while next_row(edit reader) {
    if reader.row.any(cell => not unicode.trim(cell).is_empty()) { return reader.row }
  }

  []
}

fn next_row(edit reader: csv.Reader) -> Bool {
  reader.next() catch e {
    fail BadFile { message: "The file can't be read as CSV: on line {e.line}, {e.kind.message()}." }
  }
}

// A spreadsheet may leave the blank cells off the end of a row.
fn cell(cells: [Text], column_number: Size) -> Text {
  unicode.trim(cells.get(column_number) else "")
}
