// What an applicant bought.
import time { Date }
import ./rate_table { Premium }
import ./review { Answers }

pub type PriceWas = guaranteed | current

// `quote` and `rate_table` are ids, and `applicant` is the account's name. `ends_on` is the first
// day without cover. The questions aren't kept with `answers`, since their table never changes.
pub data Policy {
  quote: Text,
  applicant: Text,
  amount: Premium,
  price_was: PriceWas,
  rate_table: Text,
  bought_on: Date,
  starts_on: Date,
  ends_on: Date,
  cancelled_on: Date? = none,
  answers: Answers,
}
