// The surveys that an employee has been asked, and their one reply to each.
import calls
import server/backend { Now, Tx, User }
import ./access { Asked }
import ./ballot_box
import ./state { State }
import ./survey { Plan, Seat, Stage }
import ./tally { Rating }

// `team` is the name of the one that their reply counts toward.
pub data MySurvey {
  key id: Text,
  plan: Plan,
  stage: Stage,
  team: Text,
  takes_replies: Bool,
  has_replied: Bool,
}

export query mine(user: User, db: State, now: Now) -> List<MySurvey> {
  access.surveys_asked(db, user).map(asked => shown(db, asked, now))
}

export query one(user: User, db: State, now: Now, id: Text) -> MySurvey {
  shown(db, access.survey_asked(db, user, id), now)
}

// `ratings` has an item for each question, which is none for one that's skipped.
export mutation send(user: User, edit db: State, edit tx: Tx, id: Text, ratings: List<Rating?>) {
  spec seat = (old db).seats.row((id, user.id))
  claim succeeds
    == (seat?.has_replied == false
      and (old db).surveys.row(id) is some(asked)
      and asked.takes_replies(tx.now)
      and ratings.size == asked.plan.questions.size
      and any rating in ratings { rating is not none })
  claim if succeeds {
    seat is some(own) and ballot_box.has_added(old db, db, id, own.team, ratings)
  }

  asked = access.survey_asked(db, user, id)
  check_reply(asked, ratings, tx.now)
  db.seats.put((id, user.id), Seat { ..asked.seat, has_replied: true })
  ballot_box.add(edit db, id, asked.seat.team, ratings)
}

fn check_reply(asked: Asked, ratings: [Rating?], now: Moment) {
  if asked.seat.has_replied { fail calls.invalid("You've already replied to this survey.") }
  if not asked.survey.takes_replies(now) {
    fail calls.invalid("This survey has closed, so your ratings weren't counted.")
  }

  if ratings.size != asked.survey.plan.questions.size {
    fail calls.invalid("Those ratings don't match this survey's questions.")
  }

  if ratings.all(rating => rating is none) { fail calls.invalid("Rate at least one statement.") }
}

fn shown(db: State, asked: Asked, now: Moment) -> MySurvey {
  MySurvey {
    id: asked.id,
    plan: asked.survey.plan,
    stage: asked.survey.stage,
    team: db.chart_of(asked.id).first_where(unit => unit.id == asked.seat.team)?.name
      else panic("a seat's team is on its survey's chart"),
    takes_replies: asked.survey.takes_replies(now),
    has_replied: asked.seat.has_replied,
  }
}
