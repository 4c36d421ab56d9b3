pub const headings = "Name,Email,Team,Manages\n"

// The ticket's sheet A.
pub const sheet_a = """
  Name,Email,Team,Manages
  Ann,ann@example.com,Acme,Acme
  Bo,bo@example.com,Acme / Tech,Acme / Tech
  Cy,cy@example.com,Acme / Tech / Web,Acme / Tech / Web
  Di,di@example.com,Acme / Tech / Web,
  Ed,ed@example.com,acme / tech / web,
  "Fox, Flo",flo@example.com,Acme / Sales,Acme / Sales; Acme / Sales / UI/UX
  Gus,gus@example.com,Acme / Sales / UI/UX,

  """

test "a row is read the same however a spreadsheet saves it" {
  file = each(
    "Name,Email,Team,Manages\n\"Fox, Flo\",flo@example.com,A,A; B",
    "\u{feff}\"EMAIL\",manages,Start date,Team, Name \r\nflo@example.com,A; B,2020,A,\"Fox, Flo\"\r\n",
    "Name,Email,Team,Manages\r\"Fox, Flo\",flo@example.com,A,A; B\r",
    "Name;Email;Team;Manages\nFox, Flo;flo@example.com;A;\"A; B\"\n",
    "Name\tEmail\tTeam\tManages\nFox, Flo\tflo@example.com\tA\tA; B\n",
    "Name,Email,Team,Manages,Note,Note,,\n \"Fox, Flo\" ,\u{a0}flo@example.com, A ,A; B ,x,y,,,z\n",
  )
  expect rows(file)
    == [Row { number: 2, name: "Fox, Flo", email: "flo@example.com", team: "A", manages: "A; B" }]
}

test "rows are numbered as in a spreadsheet, and blank ones are skipped" {
  file = "\n,,\nName,Email,Team,Manages,Note\nAnn,,,,\"two\nlines\"\n\n , ,,\n,,,,a note\nBo\n,,,A"
  expect rows(file).map(row => (row.number, copy row.name)) == [(4, "Ann"), (8, "Bo"), (9, "")]
}

test "a file that's unreadable, or lacks or repeats a heading, is refused" {
  (file, reason) = each(
    ("", "The sheet lacks the heading Name."),
    ("Name,Email,Team\n", "The sheet lacks the heading Manages."),
    ("Name,Email,Team,Manages,TEAM \n", "The sheet repeats the heading Team."),
    (
      "Name,Email,Team,Manages\n\"Ann,a,,\n",
      "The file can't be read as CSV: on line 2, a quote isn't closed.",
    ),
  )
  expect rows(file) fails e and e.message == reason
}

test "a sheet may list 10,000 people, and no more" {
  full = headings + "Ann,,,\n,,,\n".repeat(10_000)
  expect rows(full).size == 10_000
  expect rows("{full}Bo") fails e and e.message == "The sheet lists over 10,000 people."
}

test "only a slash with a space on each side divides a path" {
  expect names_on("Acme  /  UI/UX / R /D / A/ B") == ["Acme", "UI/UX", "R /D", "A/ B"]
  expect names_on(each("Acme / / Web", "Acme /  / Web")) == ["Acme", "", "Web"]
  expect names_on("A/ / R\u{a0}/D / B//") == ["A/", "R /D", "B//"]
  expect rows("{headings}Ann,,,A / B ;; C;")[0].managed_paths() == ["A / B", "C"]
}
