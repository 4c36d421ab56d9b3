// Who is held back from a survey. Someone who was asked it and has left the chart may be back with
// a new address, and could then reply twice. The app can't tell them from a namesake, so it holds
// back anyone of their name.
import unicode
import ./state { State, UserName }

// Those of `people` who are held back.
pub fn held_back_among(db: State, survey_id: Str, people: [Text]) -> Set<Text> {
  claim every person: Text {
    result.has(person) == (people.has(person) and is_held_back(db, survey_id, person))
  }

  barred = barred_names(db, survey_id)
  Set.of(people.filter(person => name_key(db.names.get(person)) is some(name) and barred.has(name)))
}

fn barred_names(db: State, survey_id: Str) -> Set<Text> {
  claim every name: Text { result.has(name) == is_name_barred(db, survey_id, name) }

  var names = Set<Text>()
  keys = db.seats.keys_in(:under(survey_id))
  for at, key in keys {
    invariant every name: Text {
      names.has(name) == any done in keys[..at] {
        db.placements.row(done.1) is none and name_key(db.names.row(done.1)) == name
      }
    }

    if not db.placements.has(key.1) and name_key(db.names.get(key.1)) is some(name) {
      _ = names.add(name)
    }
  }

  names
}

// Two people are namesakes if this is the same for both. It ignores letter case.
pub fn name_key(name: UserName?) -> Text? { unicode.name_key(try name) }

// ## What the claims mean

pub spec fn is_held_back(db: State, survey_id: Str, person: Str) -> Bool {
  name_key(db.names.row(person)) is some(name) and is_name_barred(db, survey_id, name)
}

// Someone of this name was asked the survey, and is now in no team.
spec fn is_name_barred(db: State, survey_id: Str, name: Text) -> Bool {
  any key, _ in db.seats.contents() {
    key.0 == survey_id
      and db.placements.row(key.1) is none
      and name_key(db.names.row(key.1)) == name
  }
}
