// What an applicant is told about their quote. It shows the questions, but none of the rates.
import json { Json, RawJson }
import time { Date }
import ./answer_json
import ./forecast { NextChange }
import ./policy { Policy }
import ./pricing
import ./quote { Guarantee, Quote }
import ./rate_table { Kind, Months, Name, Premium, Question, RateTable }
import ./review { Answers, Status }
import ./terms

// `rate_table` is the id of the table that puts its questions, and `policy` is that of the policy
// that it's been sold as, unless that's cancelled.
pub data Report {
  id: Text,
  on: Date,
  rate_table: Text,
  policy: Text?,
  price: Price,
  guarantee: Promise?,
  next_change: NextChange?,
  ask: List<Entry>,
  standing: List<Entry>,
  changed_by_time: List<Drift>,
}

pub Report is Json { writes_null = true }

pub type PriceStatus = guaranteed | current | needs_answers | declined | sold
pub data Price { status: PriceStatus, amount: Premium? = none }
pub Price is Json { writes_null = true }

// The quote's guarantee, which may have expired.
pub data Promise { amount: Premium, issued_on: Date, expires_on: Date, relied_on: List<Name> }

// An age, or a count of recent events, as it was when the quote was last saved and as it is now.
pub data Drift { question: Name, was: Int, now: Int }

pub type AskReason = unanswered | stale | question_changed

// A relevant question, with the saved answer if there is one.
pub data Entry {
  question: Name,
  reason: AskReason?,
  prompt: Text,
  takes: Format,
  answer: RawJson?,
  confirmed_on: Date?,
  stale_on: Date?,
}

pub Entry is Json

pub type Format = choice(OptionNames) | number | date | dates(Period) | text
pub data OptionNames { options: List<Name> }
pub data Period { months: Months }
pub Format is Json { tag = :member("type") }

pub fn on_day(
  id: Str,
  quote: Quote,
  rates_id: Str,
  rates: RateTable,
  new_rates_on: Date?,
  day: Date,
) -> Report {
  // Until a guarantee expires, its price is the one shown, whatever the rates and the answers'
  // ages.
  claim if quote.guarantee is some(held) and day < held.expires_on {
    result.price == Price { status: :guaranteed, amount: held.price }
  } else {
    result.price.status is not :guaranteed
  }

  // Any other price comes from the right factor of a fresh answer to each relevant question.
  claim if quote.guarantee is not some(held) or held.expires_on <= day {
    terms.is_right_price(result.price, rates, quote.answers, day)
  }

  // The questions that are due are asked once each, in the table's order, and no others are.
  claim result.ask.map(entry => (entry.question, entry.reason))
    == range_list(0, rates.questions.size)
      .filter(at => terms.is_due(rates.questions, at, quote.answers, day))
      .map(at => terms.asking(rates.questions[at], quote.answers))

  // The other relevant answers are listed as standing.
  claim result.standing.map(entry => entry.question)
    == range_list(0, rates.questions.size)
      .filter(at => terms.stands(rates.questions, at, quote.answers, day))
      .map(at => rates.questions[at].id)

  claim result.rate_table == rates_id
  claim result.next_change == forecast.next_change(quote, rates, new_rates_on, day)

  var ask = List<Entry>(), standing = List<Entry>(), changed_by_time = List<Drift>()
  for at, status in review.statuses(rates.questions, quote.answers, day) {
    // The prover can find these by itself, but only in its longer search.
    invariant ask.map(entry => (entry.question, entry.reason))
      == range_list(0, at)
        .filter(done => terms.is_due(rates.questions, done, quote.answers, day))
        .map(done => terms.asking(rates.questions[done], quote.answers))

    invariant standing.map(entry => entry.question)
      == range_list(0, at)
        .filter(done => terms.stands(rates.questions, done, quote.answers, day))
        .map(done => rates.questions[done].id)

    question = rates.questions[at]
    if status is not :irrelevant and drift(quote, question, day) is some(change) {
      changed_by_time.push(change)
    }

    match status {
      :irrelevant => {}
      :unanswered => ask.push(entry(quote.answers, question, :unanswered))
      :question_changed => ask.push(entry(quote.answers, question, :question_changed))
      :stale(_) => ask.push(entry(quote.answers, question, :stale))
      :stands(_) => standing.push(entry(quote.answers, question, none))
    }
  }

  Report {
    id,
    on: day,
    rate_table: rates_id,
    policy: none,
    price: price_on(quote, rates, day),
    guarantee: quote.guarantee.map(held => promise_of(held)),
    next_change: forecast.next_change(quote, rates, new_rates_on, day),
    ask,
    standing,
    changed_by_time,
  }
}

// Time does nothing to a quote that's sold. `rates` is its policy's table.
pub fn once_sold(
  id: Str,
  quote: Quote,
  policy_id: Str,
  policy: Policy,
  rates: RateTable,
  day: Date,
) -> Report {
  Report {
    id,
    on: day,
    rate_table: policy.rate_table,
    policy: policy_id,
    price: Price { status: :sold, amount: policy.amount },
    guarantee: quote.guarantee.map(held => promise_of(held)),
    next_change: none,
    ask: [],
    standing: answers_in(policy, rates),
    changed_by_time: [],
  }
}

pub fn price_on(quote: Quote, rates: RateTable, day: Date) -> Price {
  if quote.guarantee_on(day) is some(held) {
    return Price { status: :guaranteed, amount: held.price }
  }

  match pricing.rate(rates, quote.answers, day) {
    :needs_answers => Price { status: :needs_answers }
    :declined => Price { status: :declined }
    :priced(amount) => Price { status: :current, amount }
  }
}

fn promise_of(held: Guarantee) -> Promise {
  Promise {
    amount: held.price,
    issued_on: held.issued_on,
    expires_on: held.expires_on,
    relied_on: held.relied_on,
  }
}

fn drift(quote: Quote, question: Question, day: Date) -> Drift? {
  saved = try quote.answers.get(question.id)
  :amount(was) = try saved.fact_on(question.answer, quote.saved_on) else return none
  :amount(now) = try saved.fact_on(question.answer, day) else return none
  if was == now { none } else { Drift { question: question.id, was, now } }
}

// A policy's answers, in the order of `rates`, which is the table that it was sold under.
pub fn answers_in(policy: Policy, rates: RateTable) -> List<Entry> {
  rates.questions
    .filter(question => policy.answers.has(question.id))
    .map(question => entry(policy.answers, question, none))
}

fn entry(answers: Answers, question: Question, reason: AskReason?) -> Entry {
  saved = answers.get(question.id)
  Entry {
    question: question.id,
    reason,
    prompt: question.prompt,
    takes: format_of(question.answer),
    answer: saved.map(it => answer_json.write(it.value)),
    confirmed_on: saved?.confirmed_on,
    stale_on: saved?.stale_on(question),
  }
}

pub fn format_of(kind: Kind) -> Format {
  match kind {
    :choice(choice) => :choice(OptionNames { options: choice.options.keys() })
    :number(_) => :number
    :years_since(_) => :date
    :events(recent) => :dates(Period { months: recent.months })
    :text => :text
  }
}
