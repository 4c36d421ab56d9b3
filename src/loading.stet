// An administrator previews HR's sheet, and then applies it.
import calls
import codec
import json
import sha256
import server/backend { After, Request, Staff, Tx }
import server/members
import server/password_reset
import ./account_mail
import ./changes { Changes, Manager, TeamId, Who }
import ./chart { Team }
import ./people
import ./roles
import ./roll
import ./roster { Fault, FaultyRows, Organization }
import ./sheet { BadFile }
import ./state { database, State }
import ./survey_mail
import ./teams

// `fingerprint` stands for the changes, so that the page needn't send them all back.
pub type Preview =
  | bad_file(message: Text)
  | faulty(List<Fault>)
  | sound(changes: Changes, fingerprint: Text)

export query preview(staff: Staff, request: Request, file: Text) -> Preview {
  today = organization(database.state(), database.members().list().items, staff.id)
  request.compute(() => preview_of(file, today))
}

pub fn organization(db: State, accounts: [members.Member], caller_id: Str) -> Organization {
  Organization { people: people.everyone(db, accounts, caller_id), teams: db.teams.all().to_map() }
}

fn preview_of(file: Str, today: Organization) -> Preview {
  wanted = roster.from_rows(sheet.rows(file), today) catch e {
    return match e {
      BadFile(refusal) => :bad_file(refusal.message)
      FaultyRows(refusal) => :faulty(refusal.faults)
    }
  }

  found = changes.between(today, wanted)
  fingerprint = fingerprint_of(found)
  :sound(found, fingerprint)
}

fn fingerprint_of(found: Changes) -> Text { codec.hex(sha256.sha256(json.encode(found))) }

// As in `people.invite`, the mail settings can't be checked in the transaction.
export mutation apply(_: Staff, file: Text, fingerprint: Text) -> After<Load, ()> {
  After(Load { file, fingerprint, can_send_mail: account_mail.can_send() })
}

data Load { file: Text, fingerprint: Text, can_send_mail: Bool }

Load is backend.Change {
  fn save(self, staff: Staff, edit db: State, edit tx: Tx) {
    claim leaves_surveys_alone(old db, db)
    claim strands_nobody(old db, db)
    claim never uses members.set_role
    claim never uses survey_mail.queue
    claim before carry_out(found, _, _, _) { fingerprint_of(found) == @fingerprint }

    accounts = tx.members.list().items
    found = previewed(@file, organization(db, accounts, staff.id), @fingerprint)
    if not found.invited.is_empty() and not @can_send_mail { fail account_mail.cannot_send() }
    carry_out(found, staff, edit db, edit tx)

    // A slip in working out the changes or in making them then saves nothing.
    accounts_now = tx.members.list().items
    if admins(accounts_now) != admins(accounts) {
      panic("no sheet changes an administrator's account")
    }

    again = preview_of(@file, organization(db, accounts_now, staff.id))
    if not (again is :sound(left, _) and left == Changes {}) {
      panic("a sheet that's applied has no more to change")
    }
  }
}

fn admins(accounts: [members.Member]) -> List<members.Member> {
  accounts.filter(member => roles.with_rank(member.role) is :admin)
}

fn previewed(file: Str, today: Organization, seen: Str) -> Changes {
  match take preview_of(file, today) {
    :sound(found, fingerprint) if fingerprint == seen => found
    else => fail calls.invalid(
      "The people or the chart have changed since that preview, so nothing was applied."
    ).with_code("preview_outdated")
  }
}

// Only the end result has to be one tree with no two neighbors of one name, so this doesn't move
// teams by `teams.move`. That would also walk the whole chart for each.
fn carry_out(found: Changes, staff: Staff, edit db: State, edit tx: Tx) {
  claim leaves_surveys_alone(old db, db)
  claim strands_nobody(old db, db)

  var new_ids = Map<Size, Text>()
  for team in found.added_teams {
    :added(at) = team.place.id else panic("a new team has no id yet")
    parent = team.parent.map(id => saved_id(id, new_ids))
    new_ids[at] = tx.new_id()
    db.teams.insert(new_ids[at], Team { name: team.name, parent })
  }

  for team in found.moved_teams {
    parent = saved_id(team.parent, new_ids)
    edit_team(edit db, saved_id(team.place.id, new_ids), it => it.parent = parent)
  }

  // Each team is saved once for all of its managers, of whom it may have thousands.
  for id, leaving in by_team(found.removed_managers, new_ids, tx) {
    edit_team(edit db, id, it => it.managers.retain(person => not leaving.has(person)))
  }

  change_accounts(found, staff, edit db, edit tx)
  for member in found.invited { place(edit db, tx, member.who, member.team?.id, new_ids) }
  for move in found.moved { place(edit db, tx, move.who, move.to?.id, new_ids) }
  for id, joining in by_team(found.added_managers, new_ids, tx) {
    edit_team(edit db, id, it => it.managers.append(joining.keys()))
  }

  for team in found.deleted_teams { delete_team(edit db, saved_id(team.id, new_ids)) }
}

fn delete_team(edit db: State, id: Str) {
  claim strands_nobody(old db, db)

  if db.member_count(id) > 0 { panic("a deleted team's people have left it") }
  db.teams.remove(id)
}

fn change_accounts(found: Changes, staff: Staff, edit db: State, edit tx: Tx) {
  claim leaves_surveys_alone(old db, db)
  claim strands_nobody(old db, db)

  for it in found.disabled {
    people.set_disabled(staff, edit db, edit tx, account_id(it.who, tx), true)
  }

  for it in found.withdrawn {
    people.withdraw(staff, edit db, edit tx, account_id(it.who, tx))
  }

  for who in found.enabled {
    people.set_disabled(staff, edit db, edit tx, account_id(who, tx), false)
  }

  for it in found.renamed { db.names.put(account_id(it.who, tx), it.who.name) }
  for it in found.invited {
    member = password_reset.invite(edit tx, it.who.email, members.as_staff(staff), database)
    db.names.put(member.id, it.who.name)
  }
}

fn place(edit db: State, tx: Tx, who: Who, team: TeamId?, new_ids: Map<Size, Text>) {
  if team is some(id) {
    teams.put_in_team(edit db, tx, account_id(who, tx), saved_id(id, new_ids))
  } else {
    db.placements.remove(account_id(who, tx))
  }
}

fn edit_team(edit db: State, id: Str, change: fn(edit Team)) {
  if not db.teams.update(id, change) { panic("a team that changes is on the chart") }
}

// The managers' ids, by their team's.
fn by_team(managers: [Manager], new_ids: Map<Size, Text>, tx: Tx) -> Map<Text, Set<Text>> {
  var groups = Map<Text, Set<Text>>()
  for it in managers {
    _ = groups.get_or_insert(saved_id(it.team.id, new_ids), Set()).add(account_id(it.who, tx))
  }

  groups
}

fn account_id(who: Who, tx: Tx) -> Text {
  tx.members.by_name(who.email)?.id else panic("someone who changes has an account")
}

fn saved_id(team: TeamId, new_ids: Map<Size, Text>) -> Text {
  match team {
    :saved(id) => id
    :added(at) => new_ids[at]
  }
}

// ## What the claims mean

spec fn leaves_surveys_alone(before: State, after: State) -> Bool {
  identical(after.surveys, before.surveys)
    and identical(after.charts, before.charts)
    and identical(after.tallies, before.tallies)
    and identical(after.reports, before.reports)
    and roll.only_lets_off(before, after)
}

// Nobody is put in a team that doesn't exist, or left in one that goes.
spec fn strands_nobody(before: State, after: State) -> Bool {
  every person: Text {
    if after.placements.row(person) is some(team) and after.teams.row(team) is none {
      before.placements.row(person) == team and before.teams.row(team) is none
    }
  }
}
