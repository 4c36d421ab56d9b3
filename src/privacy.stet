// Proves that a manager's results depend only on the surveys and on their own branch of each
// report. So neither a reply nor a refusal can give away a tally, another branch, or who replied.
// It also proves that what a sheet is compared with has nothing from a survey, and that holding
// someone back doesn't depend on any reply.
// Nothing calls this code. Add any new query of results.stet here.
import server/backend { User }
import server/members { Member }
import ./access
import ./loading
import ./results
import ./roll
import ./state { State }

// The two may differ in every other way.
spec fn look_alike(one: State, other: State, user: User) -> Bool {
  identical(one.surveys, other.surveys) and every id: Text {
    access.branch_of(one, user.id, id) == access.branch_of(other, user.id, id)
  }
}

pub fn one_keeps_secrets(db: State, other: State, user: User, id: Text) -> ProofOnly<Bool>
    fails nothing {
  claim result

  first = outcome(() => results.one(user, db, id))
  second = outcome(() => results.one(user, other, id))
  proof_only(not look_alike(db, other, user) or identical(first, second))
}

pub fn previous_keeps_secrets(db: State, other: State, user: User, id: Text) -> ProofOnly<Bool>
    fails nothing {
  claim result

  first = outcome(() => results.previous(user, db, id))
  second = outcome(() => results.previous(user, other, id))
  proof_only(not look_alike(db, other, user) or identical(first, second))
}

pub fn mine_keeps_secrets(db: State, other: State, user: User) -> ProofOnly<Bool> fails nothing {
  claim result

  first = outcome(() => results.mine(user, db))
  second = outcome(() => results.mine(user, other))
  proof_only(not look_alike(db, other, user) or identical(first, second))
}

// A sheet is only compared with this, so neither its preview nor its refusal can show who replied.
pub fn sheets_keep_secrets(
  db: State,
  other: State,
  accounts: [Member],
  caller_id: Text,
) -> ProofOnly<Bool> fails nothing {
  claim result

  first = loading.organization(db, accounts, caller_id)
  second = loading.organization(other, accounts, caller_id)
  proof_only(not have_same_names_and_chart(db, other) or identical(first, second))
}

// Who is held back from a survey, and who can be asked, is the same whoever has replied.
pub fn unasked_keeps_secrets(db: State, other: State, id: Text, person: Text) -> ProofOnly<Bool>
    fails nothing {
  claim result

  (first, second) = (roll.unasked(db, id), roll.unasked(other, id))
  is_same = first.held_back.has(person) == second.held_back.has(person)
    and first.newcomers.has(person) == second.newcomers.has(person)
  proof_only(
    not (have_same_names_and_chart(db, other)
        and has_seats_of(db, other)
        and has_seats_of(other, db))
      or is_same
  )
}

spec fn has_seats_of(one: State, other: State) -> Bool {
  every key, _ in other.seats.contents() { one.seats.contents().has(key) }
}

spec fn have_same_names_and_chart(one: State, other: State) -> Bool {
  identical(one.names, other.names)
    and identical(one.teams, other.teams)
    and identical(one.placements, other.placements)
}

type Outcome<T, E> = replied(T) | refused(E)

fn outcome<T, E>(query: fn() -> T fails E) -> Outcome<T, E> {
  :replied(query() catch refusal { return :refused(refusal) })
}
