// Reads the rows of HR's sheet, which is a CSV file as a spreadsheet saves it.
import csv
import unicode

pub const max_people = 10_000

// `number` is the one that a spreadsheet shows beside the row. The cells are trimmed.
pub data Row { number: Int, name: Text, email: Text, team: Text, manages: Text }

// What's wrong with the file as a whole.
pub data BadFile { message: Text }

// Refuses a file that's unreadable, has the wrong headings or lists too many people.
pub fn rows(file: Str) -> List<Row> {
  // A spreadsheet writes semicolons in countries that have a decimal comma.
  separator = csv.guess_separator(unicode.trim(file).cut('\n').0)
  text = csv.repair(file, separator, csv.Leniency { trim_around_quotes: true })
  var reader = csv.reader(text, separator), found = List<Row>()
  while next_row(edit reader) and reader.row.all(cell => unicode.trim(cell).is_empty()) {}
  (name, email) = (column(reader.row, "Name"), column(reader.row, "Email"))
  (team, manages) = (column(reader.row, "Team"), column(reader.row, "Manages"))

  while next_row(edit reader) {
    row = Row {
      number: reader.row_number,
      name: cell(reader.row, name),
      email: cell(reader.row, email),
      team: cell(reader.row, team),
      manages: cell(reader.row, manages),
    }

    if row.is_blank() { continue }
    if found.size == max_people {
      fail BadFile { message: "The sheet lists over {max_people.with_commas()} people." }
    }

    found.push(row)
  }

  found
}

fn next_row(edit reader: csv.Reader) -> Bool {
  reader.next() catch e {
    fail BadFile { message: "The file can't be read as CSV: on line {e.line}, {e.kind.message()}." }
  }
}

fn column(headings: [Text], heading: Str) -> Size {
  names = headings.map(it => unicode.name_key(it))
  wanted = unicode.name_key(heading)
  if names.count(name => name == wanted) > 1 {
    fail BadFile { message: "The sheet repeats the heading {heading}." }
  }

  names.find(wanted) else fail BadFile { message: "The sheet lacks the heading {heading}." }
}

// A spreadsheet may leave the blank cells off the end of a row.
fn cell(cells: [Text], column_number: Size) -> Text {
  unicode.trim(cells.get(column_number) else "")
}

// A formula that joins level columns may run on past the last person.
fn Row.is_blank(self) -> Bool {
  @name == ""
    and @email == ""
    and names_on(@team).is_empty()
    and @managed_paths().all(path => names_on(path).is_empty())
}

const hard_spaces: [Str] = ["\u{a0}", "\u{2007}", "\u{202f}"]

// The names on a path, from the top down to the last that isn't blank. Only a slash with a space on
// each side divides them.
pub fn names_on(path: Str) -> List<Text> {
  var spaced = " {path} "  // Trimming took the outer space from a slash at either end.
  for space in hard_spaces {
    spaced = spaced.replace("{space}/", " /").replace("/{space}", "/ ")
  }

  var names = List<Text>(), rest: Str = spaced
  while rest.cut_text(" / ") is (name, some(after)) {
    names.push(unicode.trim(name))
    rest = after

    // Two slashes may share the space between them.
    while rest.strip_prefix("/ ") is some(later) {
      names.push("")
      rest = later
    }
  }

  names.push(unicode.trim(rest))
  while names.last() == "" { _ = names.pop() }
  names
}

pub fn Row.managed_paths(self) -> List<Text> {
  @manages.split(';').list().map(path => Text(unicode.trim(path))).filter(path => path != "")
}
