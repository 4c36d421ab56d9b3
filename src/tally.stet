// Running totals. A reply is added to its team's, and isn't kept as a row of its own.

pub type Rating = Int where 1 <= it <= 5, "A rating is from 1 to 5."

// How many people rated one question, and what their ratings add up to.
pub data Tally { replies: Size = 0, points: Size = 0 } where replies <= points <= 5 * replies

// A question that was skipped has no rating.
pub fn with_reply(tallies: [Tally], ratings: [Rating?]) -> List<Tally> {
  require tallies.size == ratings.size
  claim adds_ratings(tallies, result, ratings)

  List.filled_by(tallies.size, at => {
    rating = ratings[at] else return tallies[at]
    Tally { replies: tallies[at].replies + 1, points: tallies[at].points + rating }
  })
}

pub spec fn adds_ratings(was: [Tally], now: [Tally], ratings: [Rating?]) -> Bool {
  was.size == ratings.size and now.size == ratings.size and every at in 0..ratings.size {
    now[at].replies == was[at].replies + (if ratings[at] is none { 0 } else { 1 })
      and now[at].points
        == was[at].points + (if ratings[at] is some(rating) { Int(rating) } else { 0 })
  }
}
