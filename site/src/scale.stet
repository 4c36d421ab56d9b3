// What each rating means.
import ../../src/tally { Rating }

pub table Answer    | rating: Rating | label: Str {
  strongly_disagree | 1              | "Strongly disagree"
  disagree          | 2              | "Disagree"
  neutral           | 3              | "Neutral"
  agree             | 4              | "Agree"
  strongly_agree    | 5              | "Strongly agree"
}
