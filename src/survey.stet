// A survey, as plain values.
import ../share/limits { lowest_minimum, max_questions }

pub type Title = Text
  where not it.is_blank() and it.char_count() <= 80, "Enter a title of up to 80 characters."

pub type Intro = Text where it.char_count() <= 1_000, "Keep the message to 1,000 characters."

pub type Statement = Text
  where not it.is_blank() and it.char_count() <= 200, "Enter a statement of up to 200 characters."

// The fewest replies that a figure may cover.
pub type Minimum = Int where lowest_minimum <= it <= 1_000, "Choose a minimum from 3 to 1,000."

// The id only tells the rows of a draft apart. Ratings and figures go by position.
pub data Question { key id: Int, text: Statement }

pub type Questions = List<Question>
  where 1 <= it.size <= max_questions, "Ask from 1 to 20 questions."

// What an administrator writes.
pub data Plan { title: Title, intro: Intro = "", minimum: Minimum = 5, questions: Questions }

pub type Stage = draft | open(deadline: Moment?) | closed(at: Moment)

pub data Survey { plan: Plan, stage: Stage = :draft }

pub fn Survey.takes_replies(self, now: Moment) -> Bool {
  // The rules and the mutations both call this, so only this claim would notice a mistake in it.
  claim result == (@stage is :open(due) and not (due is some(end) and end <= now))

  match @stage {
    :open(some(deadline)) => now < deadline
    :open(none) => true
    :draft | :closed(_) => false
  }
}

// One person's place in a survey. It says whether they've replied, and not what they said.
pub data Seat { team: Text, has_replied: Bool = false }
