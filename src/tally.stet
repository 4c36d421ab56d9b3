// Running totals. A reply is added to its team's, and isn't kept as a row of its own.

pub type Rating = Int where 1 <= it <= 5, "A rating is from 1 to 5."

// How many people rated one question, and what their ratings add up to.
pub data Tally { replies: Size = 0, points: Size = 0 } where replies <= points <= 5 * replies

// A question that was skipped has no rating.
pub fn with_reply(tallies: [Tally], ratings: [Rating?]) -> List<Tally> {
  require tallies.size == ratings.size
  claim result.size == tallies.size
  claim every at in 0..ratings.size {
    result[at].replies == tallies[at].replies + (if ratings[at] is none { 0 } else { 1 })
      and result[at].points
        == tallies[at].points + (if ratings[at] is some(rating) { Int(rating) } else { 0 })
  }

  List.filled_by(tallies.size, at => {
    rating = ratings[at] else return tallies[at]
    Tally { replies: tallies[at].replies + 1, points: tallies[at].points + rating }
  })
}
