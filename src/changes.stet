// Works out what a sheet would change. A preview shows this, and applying it does just this.
import json { Json }
import unicode
import ./chart { Team, TeamName }
import ./people { Person }
import ./roster { ListedPerson, ListedTeam, Organization, Roster }
import ./state { UserName }

// A person goes by their address, since one who is about to be invited has no id.
pub data Who { name: UserName, email: Text }

// A team that's about to be added goes by its position in the roster.
pub type TeamId = saved(Text) | added(Size)

// `path` is for the reader, as in "Acme / Tech / Web".
pub data Place { id: TeamId, path: Text }

pub data Member { who: Who, team: Place? }
pub data Manager { who: Who, team: Place }
pub data Move { who: Who, from: Place?, to: Place? }
pub data Renaming { who: Who, old_name: Text }
pub data NewTeam { place: Place, name: TeamName, parent: TeamId? }
pub data MovedTeam { place: Place, old_path: Text, parent: TeamId }

pub data Changes {
  disabled: List<Member> = [],
  withdrawn: List<Member> = [],
  removed_managers: List<Manager> = [],
  moved_teams: List<MovedTeam> = [],
  deleted_teams: List<Place> = [],
  moved: List<Move> = [],
  renamed: List<Renaming> = [],
  enabled: List<Who> = [],
  invited: List<Member> = [],
  added_teams: List<NewTeam> = [],  // Each comes after its parent.
  added_managers: List<Manager> = [],
}

pub Changes is Json

pub fn between(today: Organization, wanted: Roster) -> Changes {
  claim every it in result.disabled { is_leaver(it.who, today, wanted, false) }
  claim every it in result.withdrawn { is_leaver(it.who, today, wanted, true) }

  var changes = Changes {}
  old_places = saved_places(today.teams)
  new_places = changes.add_teams(today.teams, old_places, wanted.teams)

  var managed = Map<Text, List<Place>>()
  for id, place in old_places {
    for person in today.teams[id].managers { managed.get_or_insert(person, []).push(place) }
  }

  listed_ids = Set.of(wanted.people.filter_map(listed => listed.account?.id))
  for person in today.people {
    if listed_ids.has(person.id) { continue }
    who = Who { name: person.name, email: person.email }
    changes.add_unlisted(who, person, person.team.map(id => copy old_places[id]))
    changes.add_managers(who, managed.get(person.id) else [], [])
  }

  for listed in wanted.people {
    who = Who { name: listed.name, email: listed.account?.email else listed.email }
    team = listed.team.map(at => copy new_places[at])
    manages = listed.manages.keys().map(at => copy new_places[at])
    if listed.account is some(person) {
      changes.add_listed(who, person, person.team.map(id => copy old_places[id]), team)
      changes.add_managers(who, managed.get(person.id) else [], manages)
    } else {
      changes.invited.push(Member { who, team })
      changes.add_managers(who, [], manages)
    }
  }

  changes
}

// ## People

fn Changes.add_unlisted(edit self, who: Who, person: Person, team: Place?) {
  if person.role is :admin {
    if team is not none { @moved.push(Move { who, from: team, to: none }) }
  } else if person.is_invited {
    @withdrawn.push(Member { who, team })
  } else if not person.is_disabled {
    @disabled.push(Member { who, team })
  }
}

fn Changes.add_listed(edit self, who: Who, person: Person, from: Place?, to: Place?) {
  if person.is_disabled { @enabled.push(who) }
  if person.name != who.name { @renamed.push(Renaming { who, old_name: person.name }) }
  if from?.id != to?.id { @moved.push(Move { who, from, to }) }
}

fn Changes.add_managers(edit self, who: Who, was: [Place], now: [Place]) {
  for team in not_among(was, now) { @removed_managers.push(Manager { who, team }) }
  for team in not_among(now, was) { @added_managers.push(Manager { who, team }) }
}

fn not_among(places: [Place], others: [Place]) -> List<Place> {
  ids = Set.of(others.map(place => copy place.id))
  places.filter(place => not ids.has(place.id))
}

// ## Teams

// By id, in the chart's order.
fn saved_places(teams: Map<Text, Team>) -> Map<Text, Place> {
  var places = Map<Text, Place>()
  for unit in chart.outline(teams) {
    parent = unit.above.last().map(id => copy places[id])
    places[unit.id] = Place { id: :saved(unit.id), path: path_under(parent, unit.name) }
  }

  places
}

fn path_under(parent: Place?, name: Str) -> Text {
  if parent is some(above) { "{above.path} / {name}" } else { name }
}

// Returns the place that each listed team will have.
fn Changes.add_teams(
  edit self,
  saved: Map<Text, Team>,
  old_places: Map<Text, Place>,
  listed: [ListedTeam],
) -> List<Place> {
  ids = with_moves(same_paths(saved, listed), saved, listed)
  var places = List<Place>()
  for at, team in listed {
    parent = team.parent.map(above => copy places[above])
    if ids[at] is some(id) {
      place = Place { id: :saved(id), path: path_under(parent, saved[id].name) }
      if parent is some(above) and saved[id].parent.map(it => TeamId.saved(it)) != above.id {
        @moved_teams.push(MovedTeam { place, old_path: old_places[id].path, parent: above.id })
      }

      places.push(place)
    } else {
      place = Place { id: :added(at), path: path_under(parent, team.name) }
      @added_teams.push(NewTeam { place, name: team.name, parent: parent?.id })
      places.push(place)
    }
  }

  @deleted_teams = not_among(old_places.values(), places)
  places
}

// For each listed team, this gives the id of the saved one that has its path.
fn same_paths(saved: Map<Text, Team>, listed: [ListedTeam]) -> List<Text?> {
  var by_place = Map<(Text?, Text), Text>(), ids = List<Text?>()
  for id, team in saved { by_place[(team.parent, unicode.name_key(team.name))] = id }
  for team in listed {
    parent = if team.parent is some(above) { copy ids[above] } else { none }
    is_under_new_path = team.parent is not none and parent is none
    ids.push(
      if is_under_new_path { none } else { by_place.get((parent, unicode.name_key(team.name))) }
    )
  }

  ids
}

// Adds each team whose name belongs to just one that would go and just one that would be added.
fn with_moves(take ids: List<Text?>, saved: Map<Text, Team>, listed: [ListedTeam]) -> List<Text?> {
  staying = Set.of(ids.filter_map(id => copy id))
  var going = Map<Text, List<Text>>(), coming = Map<Text, List<Size>>()
  for id, team in saved {
    if not staying.has(id) {
      going.get_or_insert(unicode.name_key(team.name), []).push(id)
    }
  }

  for at, team in listed {
    if ids[at] is none {
      coming.get_or_insert(unicode.name_key(team.name), []).push(at)
    }
  }

  for name, positions in coming {
    if positions is [at] and going.get(name) is some([id]) { ids[at] = id }
  }

  ids
}

// ## What the claims mean

// They aren't an administrator, and no row was matched with their account.
spec fn is_leaver(who: Who, today: Organization, wanted: Roster, is_invited: Bool) -> Bool {
  any person in today.people {
    person.email == who.email
      and person.role is :employee
      and person.is_invited == is_invited
      and every listed in wanted.people { listed.account?.id != person.id }
  }
}
