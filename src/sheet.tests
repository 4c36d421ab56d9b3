import ./helpers { headings }

fn flos_row() -> Row {
  Row {
    number: 2,
    name: "Fox, Flo",
    email: "flo@example.com",
    team: TeamPath("A"),
    manages: "A; B",
  }
}

test "a row is read the same however a spreadsheet saves it" {
  file = each(
    "Name,Email,Team,Manages\n\"Fox, Flo\",flo@example.com,A,A; B",
    "\u{feff}\"EMAIL\",manages,Start date,Team, Name \r\nflo@example.com,A; B,2020,A,\"Fox, Flo\"\r\n",
    "Name,Email,Team,Manages\r\"Fox, Flo\",flo@example.com,A,A; B\r",
    "Name;Email;Team;Manages\nFox, Flo;flo@example.com;A;\"A; B\"\n",
    "Name\tEmail\tTeam\tManages\nFox, Flo\tflo@example.com\tA\tA; B\n",
    "Name|Email|Team|Manages\nFox, Flo|flo@example.com|A|A; B\n",
    "Name,Email,Team,Manages,Note,Note,,\n \"Fox, Flo\" ,\u{a0}flo@example.com, A ,A; B ,x,y,,,z\n",
  )
  expect rows(file) == [flos_row()]
}

test "rows are numbered as in a spreadsheet, and blank ones are skipped" {
  file = "\n,,\nName,Email,Team,Manages,Note\nAnn,,,,\"two\nlines\"\n\n , ,,\n,,,,a note\nBo\n,,,A"
  expect rows(file).map(row => (row.number, copy row.name)) == [(4, "Ann"), (8, "Bo"), (9, "")]
}

test "a file that's unreadable, or lacks or repeats a heading, is refused" {
  (file, reason) = each(
    ("", "The sheet lacks the heading Name."),
    ("\"Vorname\";\"Abteilung\"\n", "The sheet lacks the heading Name."),
    ("Name,Email,Team\n", "The sheet lacks the heading Manages."),
    ("Name,Email,Team,Manages,TEAM \n", "The sheet repeats the heading Team."),
    (
      "Name,Email,Team,Manages\n\"Ann,a,,\n",
      "The file can't be read as CSV: on line 2, a quote isn't closed.",
    ),
    (
      "Name;Email;Team;Manages;a,b,c,d,e,f\n\"Ann;a;;\n",
      "The file can't be read as CSV: on line 2, a quote isn't closed.",
    ),
  )
  expect rows(file) fails e and e.message == reason
}

test "a sheet may list 10,000 people, and no more" {
  full = headings + "Ann,,,\n,,,\n".repeat(10_000)
  expect rows(full).size == 10_000
  expect rows("{full}Bo") fails e and e.message == "The sheet lists over 10,000 people."
}

test "semicolons divide the paths under Manages, and blank ones are skipped" {
  expect rows("{headings}Ann,,,A / B ;; C; / ;")[0].managed_paths().map(path => copy path.text)
    == ["A / B", "C"]
}

// ## Other columns

table Piece  | text: Str {
  word       | "Site"
  space      | " "
  commas     | "a,b,c,d,e,f"
  semicolons | "a;b;c;d;e;f"
  tabs       | "a\tb\tc\td\te\tf"
  bars       | "a|b|c|d|e|f"
  quote      | "\""
  new_line   | "\n"
  crlf       | "\r\n"
  by_commas  | ",Name,Email,Team,Manages,"
  by_semis   | ";Manages;Team;Email;Name;"
  by_tabs    | "\tName\tEmail\tTeam\tManages\t"
}

type Pieces = List<Piece> where it.size <= 3

data OtherColumn { place: u8, heading: Pieces, cell: Pieces }

type OtherColumns = List<OtherColumn> where it.size <= 3

// As a spreadsheet saves it, with quotes only where they're needed.
fn saved_row(cells: [Text], separator: Str) -> Text {
  cells
    .map(cell => {
      needs_quotes = [separator, "\"", "\n"].any(it => cell.contains(it))
      if needs_quotes { "\"{cell.replace("\"", "\"\"")}\"" } else { copy cell }
    })
    .join(separator)
}

test "no other column changes what's read, or which heading is missed" (others: OtherColumns) {
  (separator, line_end) = (each(",", ";", "\t"), each("\n", "\r\n", "\r"))
  var top: List<Text> = ["Name", "Email", "Team", "Manages"]
  var flo: List<Text> = ["Fox, Flo", "flo@example.com", "A", "A; B"]
  for other in others {
    at = Int(other.place) % (top.size + 1)
    top.insert(at, other.heading.map(it => Text(it.text)).join(""))
    flo.insert(at, other.cell.map(it => Text(it.text)).join(""))
  }

  file = [saved_row(top, separator), saved_row(flo, separator)].join(line_end)
  expect rows(file) == [flos_row()]

  without_team = top.map(heading => if heading == "Team" { "Tame" } else { copy heading })
  expect rows(
    [saved_row(without_team, separator), saved_row(flo, separator)].join(line_end)
  ) fails e and e.message == "The sheet lacks the heading Team."
}
