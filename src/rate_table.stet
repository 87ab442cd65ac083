// What underwriters supply: the questions, how long each answer lasts, what it does to the price,
// and how long a price is guaranteed. A table that contradicts itself can't be made or read.
import json { Json }
import time { Date }

pub type Dollars = Decimal(2)
pub type Premium = Dollars where 0.01 <= it <= 1_000_000

// What an answer multiplies the premium by.
pub type Ratio = Decimal(4)
pub type Factor = Ratio where 0 < it <= 100

pub type Days = Int where 1 <= it <= 36_500
pub type Months = Int where 1 <= it <= 1_200
pub type Amount = Int where 0 <= it <= 1_000_000_000
pub type Prompt = Text where 1 <= it.size <= 500

// The id of a question or an option.
pub type Name = Text where is_name(it), "must be 1 to 40 lower-case letters, digits and underscores"

fn is_name(text: Str) -> Bool {
  1 <= text.size <= 40 and text.bytes.all(byte => byte is 'a'..='z' | '0'..='9' | '_')
}

// Both ends are included. With no `to`, there's no upper end.
pub data Range { from: Amount = 0, to: Amount? = none }
  where to is not some(last) or from <= last, "can't end before it begins"

pub fn Range.has(self, amount: Int) -> Bool {
  @from <= amount and (@to is not some(last) or amount <= last)
}

// The next larger amount that's inside the range if this one is outside, or the other way round.
pub fn Range.edge_above(self, amount: Int) -> Int? {
  if amount < @from { return @from }
  if @to is some(last) and amount <= last { last + 1 } else { none }
}

pub data Band { from: Amount = 0, to: Amount? = none, factor: Factor }
  where to is not some(last) or from <= last, "can't end before it begins"

pub fn Band.range(self) -> Range { Range { from: @from, to: @to } }

// An amount that's in no band is declined.
pub type Bands = List<Band>
  where 1 <= it.size <= 200, "must have 1 to 200 bands",
    are_ascending(it), "must be in ascending order, with no overlap"

fn are_ascending(bands: [Band]) -> Bool {
  every at in 1..bands.size { bands[at - 1].to is some(last) and last < bands[at].from }
}

// An option that has no factor is declined.
pub type Options = Map<Name, Factor?> where 1 <= it.size <= 200, "must have 1 to 200 options"

pub data Choice { options: Options }
pub data Banded { bands: Bands }
pub data Recent { months: Months, bands: Bands }

// What sort of answer a question takes, and how it's rated.
pub type Kind =
  | choice(Choice)
  | number(Banded)
  | years_since(Banded)  // A date, such as a birthday, rated by the whole years since then.
  | events(Recent)       // Dates, such as those of claims, rated by how many are recent.
  | text                 // It's kept, and never affects the price.

pub Kind is Json { tag = :member("type") }

pub fn Kind.bands(self) -> [Band] {
  match self {
    :number(banded) | :years_since(banded) => banded.bands
    :events(recent) => recent.bands
    :choice(_) | :text => []
  }
}

// A range applies to what's rated: the number, the years, or the count of recent events.
pub type Test = one_of(List<Name>) | range(Range)
pub data Condition { question: Name, matches: Test }

pub data Question {
  id: Name,
  prompt: Prompt,
  life_days: Days,
  answer: Kind,
  only_if: Condition? = none,
}

pub type Questions = List<Question>
  where 1 <= it.size <= 100, "must have 1 to 100 questions",
    have_distinct_ids(it), "can't have two questions with the same id",
    have_sound_conditions(it), "must have each only_if name an earlier question that can match it"

fn have_distinct_ids(questions: [Question]) -> Bool {
  questions.all(question => questions.count(other => other.id == question.id) == 1)
}

fn have_sound_conditions(questions: [Question]) -> Bool {
  every at, question in questions {
    question.only_if is not some(condition)
      or questions[..at].any(
        earlier => earlier.id == condition.question and earlier.answer.suits(condition.matches)
      )
  }
}

fn Kind.suits(self, test: Test) -> Bool {
  match self {
    :choice(choice) => test is :one_of(names)
      and not names.is_empty()
      and names.all(name => choice.options.has(name))
    :number(_) | :years_since(_) | :events(_) => test is :range(_)
    :text => false
  }
}

// A price under `min_premium` is raised to it, and one over `max_premium` is declined.
pub data RateTable {
  effective_from: Date,
  base_premium: Premium,
  min_premium: Premium,
  max_premium: Premium,
  guarantee_days: Days,
  questions: Questions,
} where min_premium <= max_premium, "can't have a min_premium over its max_premium"

pub RateTable is Json

pub fn RateTable.question(self, id: Str) -> read Question? {
  claim (result is not none) == any question in @questions { question.id == id }
  claim if result is some(found) {
    found.id == id and any question in @questions { identical(question, found) }
  }

  @questions.first_where(question => question.id == id)
}
