// Where an administrator previews HR's sheet, and applies it.
import calls
import icons { Icon }
import router
import uploads
import widgets/toasts
import ../../src/loading { Preview }
import ../../src/teams
import ./layout { Shell }
import ./sheet_tables { ChangeTable, FaultTable }

// The preview isn't a live value, since it mustn't change while it's being read.
data Chosen { name: Text, text: Text, preview: Preview, is_second_look: Bool = false }

view SheetScreen() at "/chart/sheet" in Shell {
  live chart = await Server.teams.list()  // This is refused for anyone but an administrator.
  var chosen: Chosen? = none

  action choose(file: File) {
    restart if running

    @chosen = none
    name = Files.name(file)
    @chosen = if await Files.read_text(file) is some(text) {
      Chosen { name, text, preview: await Server.loading.preview(text) }
    } else {
      Chosen {
        name,
        text: "",
        preview: :bad_file("The file can't be read. Save it as CSV in UTF-8."),
      }
    }
  }

  fn apply(seen: Chosen, fingerprint: Text) {
    await Server.loading.apply(seen.text, fingerprint) catch e {
      if e.code != "preview_outdated" { fail e }
      preview = await Server.loading.preview(seen.text)
      @chosen = Chosen { ..seen, preview, is_second_look: true }
      return
    }

    toasts.show("Applied {seen.name}.", kind: :success)
    router.push("/chart")
  }

  <title>"Load an HR sheet"</title>
  <hgroup>
    <h1>"Load an HR sheet"</h1>
    <p>"It lists the whole organization. You'll see what it changes before anything is saved."</p>
  </hgroup>
  <uploads.DropZone class="card stack" on.files={if value.first() is some(file) { choose(file) }}>
    if @chosen is none { <SheetGuide top={@chart.first()?.unit.name else "Acme"}/> }
    <div class="row">
      <uploads.FileButton
        accept=".csv,text/csv"
        multiple={false}
        on.files={if value.first() is some(file) { choose(file) }}
      >
        <Icon name={icons.file_up}/>"Choose a CSV file"
      </uploads.FileButton>
      <span class="muted" role="status">
        if choose.running { "Reading the sheet…" } else { {@chosen?.name else "Or drop one here."} }
      </span>
    </div>
  </uploads.DropZone>
  if @chosen is some(chosen) {
    if chosen.is_second_look {
      <p class="alert warning" role="alert">
        "Nothing was applied, because the people or the chart have changed. This is the new preview."
      </p>
    }
    <SheetPreview preview={chosen.preview} on.apply={await apply(chosen, value)}/>
  }
}

view SheetGuide(top: Str) {
  <ul>
    <li>"Its headings are Name, Email, Team and Manages. Other columns are ignored."</li>
    <li>"Team is a path such as “{top} / Tech / Web”, or blank for no team."</li>
    <li>"Manages is blank, or such paths divided by semicolons."</li>
    <li>"Anyone who isn't listed loses their access, unless they're an administrator."</li>
  </ul>
}

view SheetPreview(preview: Preview, on.apply: Text) {
  match preview {
    :bad_file(message) => <p class="alert danger" role="alert">{message}</p>
    :faulty(faults) => {
      <p class="alert danger" role="alert">
        "This sheet can't be loaded. Mend {faults.size.with_noun("row", "rows")}, and choose it again."
      </p>
      <FaultTable faults={faults}/>
    }
    :sound(changes, fingerprint) => {
      <ChangeTable key={fingerprint} changes={changes} on.apply={await on.apply(fingerprint)}/>
    }
  }
}
