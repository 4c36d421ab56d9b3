// What an employee or a manager may see and do. Their queries and mutations get rows from these
// functions, and don't test the user themselves. An administrator's take `Staff`.
import calls
import server/backend { User }
import ./state { State }
import ./survey { Seat, Survey }

// A survey that the user was asked, and their own place in it.
pub data Asked { id: Text, survey: Survey, seat: Seat }

// The newest come first.
pub fn surveys_asked(db: State, user: User) -> List<Asked> {
  db.surveys.all().reversed().keys().filter_map(id => find_asked(db, user, id))
}

pub fn survey_asked(db: State, user: User, id: Str) -> Asked {
  find_asked(db, user, id) else fail calls.not_found("You haven't been asked to take this survey.")
}

fn find_asked(db: State, user: User, id: Str) -> Asked? {
  Asked { id, seat: try db.seats.get((id, user.id)), survey: try db.surveys.get(id) }
}
