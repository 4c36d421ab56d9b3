// The numbered tests are the ticket's cases.
import server/scenarios { TestClient, anonymous, checkpoint, wait }
import ./account { mailed_code, signed_in }
import ./main { play }
import ./reset
import ./sheet { headings, sheet_a }

// Returns a line for each change, and their fingerprint.
fn previewed_by(admin: TestClient, file: Str) -> (List<Text>, Text) {
  :sound(found, fingerprint) = admin.send(Server.loading.preview(file)) else panic("it's faulty")
  (changes.lines(found), fingerprint)
}

// Applies a sheet, checks that it would then change nothing, and returns what it did change.
pub fn load(admin: TestClient, file: Str) -> List<Text> {
  (lines, fingerprint) = previewed_by(admin, file)
  admin.send(Server.loading.apply(file, fingerprint))
  expect previewed_by(admin, file).0.is_empty()
  lines
}

const everyone_in_a: [Str] = ["ann", "bo", "cy", "di", "ed", "flo", "gus"]

test "1 and 2. a first sheet sets up everything, and saving it another way changes nothing"
    with scenarios {
  play(() => {
    (admin, since) = (signed_in("admin"), checkpoint())
    (lines, _) = previewed_by(admin, sheet_a)
    wait(1m)
    expect teams.lines(admin).is_empty() and since.outgoing_calls("MAIL").is_empty()

    expect load(admin, sheet_a) == lines
    wait(1m)
    for name in everyone_in_a {
      expect since.outgoing_calls("MAIL {name}@example.com").size == 1
    }

    expect teams.lines(admin) == ["Acme 7", "-Sales 2", "--UI/UX 1", "-Tech 4", "--Web 3"]

    resaved = [
      "\u{feff}EMAIL,manages,Team,Name,Start date",
      "ann@example.com,Acme,Acme,Ann,2020-01-06",
      "BO@example.com,Acme / Tech,Acme / Tech,Bo,",
      ",,,,",
      "cy@example.com,Acme / Tech / Web,Acme / Tech / Web,Cy,",
      "di@example.com,,Acme / Tech / Web,Di,",
      "ed@example.com,,acme / tech / web,Ed,",
      `flo@example.com,Acme / Sales; Acme / Sales / UI/UX,Acme / Sales,"Fox, Flo",`,
      "gus@example.com,,Acme / Sales / UI/UX,Gus,",
    ]
    expect load(admin, resaved.join("\r\n")).is_empty()
    wait(1m)
    expect since.outgoing_calls("MAIL").size == 7
  })
}
