// Reads a list of people that was pasted from a spreadsheet or a mail program.
import calls
import email { Email }
import unicode
import ../../src/people { Invitee }
import ../../src/state { UserName }

pub fn parse(text: Str) -> List<Invitee> {
  var invitees = List<Invitee>()
  for index, line in text.lines() {
    if line.is_blank() { continue }
    invitee = parse_line(line)
      else fail calls.invalid("Line {index + 1} needs a name and one email address.", field: "list")
    invitees.push(invitee)
  }

  invitees
}

// The address is the word with an @ in it, and the name is all the rest.
fn parse_line(line: Str) -> Invitee? {
  var plain = Text(line)
  for mark in [",", ";", "\t", "<", ">", "\""] { plain = plain.replace(mark, " ") }
  words = plain.split(' ').list().map(word => Text(unicode.trim(word))).filter(word => word != "")
  [address] = words.filter(word => word.has('@')) else return none
  _ = try Email.read(address)
  Invitee { name: try UserName.of(words.filter(word => word != address).join(" ")), email: address }
}

test "a name and an address are found in each usual layout" {
  line = each(
    "Ann Lee, ann@example.com",
    "ann@example.com\tAnn\tLee\r\n\r\n",
    `"Ann Lee" <ann@example.com>;`,
  )
  expect parse(line) == [Invitee { name: "Ann Lee", email: "ann@example.com" }]
}

test "a line that can't be read is named" {
  line = each("Bo", "bo@example.com", "Bo @", "Bo bo@example.com, Cy cy@example.com")
  expect parse("Ann ann@example.com\n\n{line}") fails e and e.message.starts_with("Line 3 ")
}
