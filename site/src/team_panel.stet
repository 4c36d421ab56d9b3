// One team on the chart: its people, its managers and its place.
import editing { Draft }
import icons { Icon }
import text_search
import widgets/combobox { Option }
import widgets/dialog
import ../../src/chart { Unit }
import ../../src/people { Person }
import ../../src/teams { ChartTeam }
import ./layout { Field }
import ./team_names { TeamOptions, trail }

pub view TeamPanel(team: ChartTeam, chart: [ChartTeam], everyone: [Person]) {
  live id = team.unit.id

  <article class="card stack team-panel">
    <TeamHeader unit={team.unit} units={chart.map(it => copy it.unit)}/>
    <PeoplePicker
      label="Managers"
      hint="They see the results of this team and of every team under it."
      chosen={everyone.filter(person => team.managers.has(person.id))}
      everyone={everyone}
      on.add={Server.teams.set_manager(@id, value, true)}
      on.remove={Server.teams.set_manager(@id, value, false)}
    />
    <PeoplePicker
      label="Members"
      hint="Their replies count toward this team. Adding someone moves them out of their old one."
      chosen={everyone.filter(person => person.team == @id)}
      everyone={everyone}
      on.add={Server.teams.place([value], @id)}
      on.remove={Server.teams.place([value], none)}
    />
    <form
      class="inline-form"
      on.submit={
        _ = await Server.teams.add(@id, form)
        form.reset()
      }
    >
      <Field label="New team under {team.unit.name}" name="name" required autocomplete="off"/>
      <button><Icon name={icons.plus}/>"Add team"</button>
    </form>
  </article>
}

type OpenForm = rename | move

view TeamHeader(unit: Unit, units: [Unit]) {
  var open_form: OpenForm? = none

  <header class="row">
    <hgroup>
      <h2>{unit.name}</h2>
      <p>
        if unit.above.is_empty() { "The whole organization" } else { "In {trail(unit, units)}" }
      </p>
    </hgroup>
    <button class="ghost end" on.click={@open_form = :rename}>"Rename"</button>
    if not unit.above.is_empty() {
      <button class="ghost" on.click={@open_form = :move}>"Move"</button>
    }
    <button
      class="ghost"
      on.click={
        if await dialog.confirm(
          "Delete {unit.name}?",
          accept: "Delete team",
          is_destructive: true,
        ) {
          await Server.teams.remove(unit.id)
        }
      }
    >
      "Delete"
    </button>
  </header>
  match @open_form {
    some(:rename) => <RenameForm unit={unit} on.close={@open_form = none}/>
    some(:move) => <MoveForm unit={unit} units={units} on.close={@open_form = none}/>
    none => {}
  }
}

view RenameForm(unit: Unit, on.close) {
  var draft = Draft.of(unit.name)

  <form
    class="inline-form"
    edits={edit @draft}
    key={unit.id}
    on.submit={
      await Server.teams.rename(unit.id, form)
      on.close()
    }
  >
    <Field label="Name" value={edit @draft} required autofocus/>
    <button class="primary">"Save"</button>
    <button type="button" on.click={on.close()}>"Cancel"</button>
  </form>
}

view MoveForm(unit: Unit, units: [Unit], on.close) {
  // allow(unchecked-edit): as with a drag, the latest move wins, and nothing else is saved.
  <form
    class="inline-form"
    on.submit={
      await Server.teams.move(unit.id, form)
      on.close()
    }
  >
    <div>
      <label>
        "Move under"
        <select name="parent" value={unit.above.last() else ""} autofocus>
          <TeamOptions units={units.filter(it => it.id != unit.id and not it.above.has(unit.id))}/>
        </select>
      </label>
    </div>
    <button class="primary">"Move team"</button>
    <button type="button" on.click={on.close()}>"Cancel"</button>
  </form>
}

// Each change is sent by itself, so two administrators can't undo each other's.
view PeoplePicker(
  label: Str,
  hint: Str,
  chosen: [Person],
  everyone: [Person],
  on.add: Text,
  on.remove: Text,
) {
  var search = ""
  live before = chosen.map(option_for)
  live matches =
    everyone.filter(it => not it.is_disabled and text_search.contains(it.name, @search))

  fn send_changes(after: [Option]) {
    for option in after {
      if not @before.has(option) { on.add(option.value) }
    }

    for option in @before {
      if not after.has(option) { on.remove(option.value) }
    }
  }

  <div class="picker">
    <h3>{label}</h3>
    <combobox.MultiSelect
      aria-label={label}
      placeholder="Add someone…"
      chosen={@before}
      options={@matches[..min(@matches.size, 100)].map(option_for)}
      on.search={@search = value}
      on.change={send_changes(value)}
    >
      view row(option) {
        <span>{option.label}</span>
        <small class="muted">
          {everyone.first_where(it => it.id == option.value)?.email else ""}
        </small>
      }
    </combobox.MultiSelect>
    <small class="muted">{hint}</small>
  </div>
}

fn option_for(person: Person) -> Option { Option { value: person.id, label: person.name } }
