// What each rating means, and how an average is drawn.
import ../../src/report { Average }
import ../../src/tally { Rating }

pub table Answer    | rating: Rating | label: Str {
  strongly_disagree | 1              | "Strongly disagree"
  disagree          | 2              | "Disagree"
  neutral           | 3              | "Neutral"
  agree             | 4              | "Agree"
  strongly_agree    | 5              | "Strongly agree"
}

// How far an average is from 1 toward 5.
pub fn percent_along(average: Average) -> F64 { F64(average.units - 10) * 2.5 }

// The class that colors an average.
pub fn tone(average: Average) -> Literal {
  match average.units {
    10..=24 => "lowest"
    25..=29 => "low"
    30..=34 => "middle"
    35..=41 => "high"
    else => "highest"
  }
}
