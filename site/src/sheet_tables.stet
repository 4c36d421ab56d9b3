// What a sheet would change, or what's wrong with its rows.
import fields
import extra/data_table { DataTable, FilterOption }
import ../../src/changes { Changes, Manager, Member, Place, Who }
import ../../src/roster { Fault }

// Those that take access away come first. A team that moves or goes takes its results along.
table Kind        | heading: Str             | label: Str             | takes_access: Bool {
  disabled        | "People disabled"        | "Disabled"             | true
  withdrawn       | "Invitations withdrawn"  | "Invitation withdrawn" | true
  removed_manager | "Managers removed"       | "Manager removed"      | true
  deleted_team    | "Teams deleted"          | "Team deleted"         | true
  moved_team      | "Teams moved"            | "Team moved"           | true
  left_teamless   | "People left in no team" | "Left in no team"      | true
  moved           | "People moved"           | "Moved"                | false
  renamed         | "People renamed"         | "Renamed"              | false
  enabled         | "People enabled"         | "Enabled"              | false
  invited         | "People invited"         | "Invited"              | false
  added_team      | "Teams added"            | "Team added"           | false
  added_manager   | "Managers appointed"     | "Manager appointed"    | false
}

data ChangeRow { number: Int = 0, kind: Kind, subject: Text, email: Text = "", detail: Text = "" }

ChangeRow is fields.Fields

pub view ChangeTable(changes: Changes, on.apply) {
  live rows = rows_for(changes)
  live columns = [
    data_table.column("kind", "Change", options: Kind.all.map(option_for)),
    data_table.column("subject", "Person or team", cell_class: "wrap", also_shows: ["email"]),
    data_table.column("detail", "Details", cell_class: "wrap"),
  ]
  live table = data_table.table(@rows, row => "{row.number}", @columns)

  if @rows.is_empty() {
    <p class="empty" role="status">"There are no changes. The app already matches this sheet."</p>
  } else {
    <header>
      <h2>"Preview"</h2>
      <button class="primary" on.click={await on.apply()}>
        "Apply {@rows.size.with_noun("change", "changes")}"
      </button>
    </header>
    <dl class="stats">
      for kind in Kind.all {
        count = @rows.count(row => row.kind == kind)
        if count > 0 {
          <div>
            <dt>{kind.heading}</dt><dd class.danger={kind.takes_access}>{count.with_commas()}</dd>
          </div>
        }
      }
    </dl>
    if not changes.deleted_teams.is_empty() {
      <p class="muted">
        "A team that's renamed in the sheet is deleted and starts afresh. To keep its past results, rename it on the chart first."
      </p>
    }
    <DataTable table={@table} label="Changes">
      view cell(row, field) {
        match field {
          "kind" => <span class.danger={row.kind.takes_access}>{row.kind.label}</span>
          "subject" => <div class="subject">
            <b>{row.subject}</b><small class="muted">{row.email}</small>
          </div>
          else => "{row.detail}"
        }
      }
    </DataTable>
  }
}

fn option_for(kind: Kind) -> FilterOption { FilterOption { value: kind.name, label: kind.heading } }

fn rows_for(changes: Changes) -> List<ChangeRow> {
  rows = Kind.all.flat_map(kind => rows_of(kind, changes))
  List.filled_by(rows.size, number => ChangeRow { ..rows[number], number })
}

fn rows_of(kind: Kind, changes: Changes) -> List<ChangeRow> {
  match kind {
    :disabled => changes.disabled.map(it => about(kind, it.who, "Was in {path_of(it.team)}"))
    :withdrawn => changes.withdrawn.map(it => about(kind, it.who, "Was in {path_of(it.team)}"))
    :removed_manager =>
      changes.removed_managers.map(it => about(kind, it.who, "No longer manages {it.team.path}"))
    :deleted_team => changes.deleted_teams.map(it => ChangeRow { kind, subject: it.path })
    :moved_team => changes.moved_teams.map(it => ChangeRow {
      kind,
      subject: it.old_path,
      detail: "Becomes {it.place.path}",
    })
    :left_teamless => changes.moved
      .filter(it => it.to is none)
      .map(it => about(kind, it.who, "Was in {path_of(it.from)}"))
    :moved => changes.moved
      .filter(it => it.to is not none)
      .map(it => about(kind, it.who, "From {path_of(it.from)} to {path_of(it.to)}"))
    :renamed => changes.renamed.map(it => about(kind, it.who, "Was {it.old_name}"))
    :enabled => changes.enabled.map(who => about(kind, who, ""))
    :invited => changes.invited.map(it => about(kind, it.who, "Joins {path_of(it.team)}"))
    :added_team => changes.added_teams.map(it => ChangeRow { kind, subject: it.place.path })
    :added_manager =>
      changes.added_managers.map(it => about(kind, it.who, "Manages {it.team.path}"))
  }
}

fn about(kind: Kind, who: Who, detail: Str) -> ChangeRow {
  ChangeRow { kind, subject: who.name, email: who.email, detail }
}

fn path_of(team: Place?) -> Text { team?.path else "no team" }

data FaultRow { row: Int, reasons: Text }

FaultRow is fields.Fields

pub view FaultTable(faults: [Fault]) {
  live rows = faults.map(fault => FaultRow { row: fault.row, reasons: fault.reasons.join(" ") })
  live columns = [
    data_table.column("row", "Row", width: 96),
    data_table.column("reasons", "What's wrong", cell_class: "wrap"),
  ]
  live table = data_table.table(@rows, fault => "{fault.row}", @columns)

  <DataTable table={@table} label="Faulty rows"/>
}
