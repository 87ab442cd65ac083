// Finds the next date on which a quote's price could change if nobody does anything.
import time { Date }
import ./answer { Answer }
import ./calendar { is_before }
import ./pricing
import ./quote { Quote }
import ./rate_table { Factor, Kind, Name, Question, Range, RateTable }
import ./report
import ./review { Answers }
import ./terms

pub type Cause = guarantee_expires | new_rates | answer_goes_stale | anniversary | event_drops_out
pub data Reason { cause: Cause, question: Name? = none }
pub data NextChange { on: Date, reasons: List<Reason> }

data Upcoming { on: Date, reason: Reason }

// `new_rates_on` is the next date after `day` on which a table takes effect.
pub fn next_change(quote: Quote, rates: RateTable, new_rates_on: Date?, day: Date) -> NextChange? {
  // The date is always still to come, and is no later than new rates that would apply.
  claim if is_before(day, new_rates_on) { is_before(day, result?.on) }
  claim if quote.guarantee_on(day) is some(held) {
    result?.on == some(held.expires_on)
  } else {
    new_rates_on is not some(start) or result is some(next) and next.on <= start
  }

  claim if quote.guarantee_on(day) is none {
    every change in changes_to_relevant(rates.questions, quote.answers, day) {
      result is some(next) and next.on <= change.on
    }
  }

  if quote.guarantee_on(day) is some(held) {
    return NextChange { on: held.expires_on, reasons: [Reason { cause: :guarantee_expires }] }
  }

  var changes = changes_to_relevant(rates.questions, quote.answers, day)
  if new_rates_on is some(on) {
    changes.insert(0, Upcoming { on, reason: Reason { cause: :new_rates } })
  }

  // The price is tried at each turn that comes before all of those. One that leaves it alone is
  // passed over, but may bring in answers whose factors then count.
  turns = rates.questions.map(question => turns_of(question, rates.questions, quote.answers, day))
  var from = day
  while next_turn(turns, rates.questions, quote.answers, from) is some(turn)
      and changes.all(change => turn.on < change.on) {
    if pricing.rate(rates, quote.answers, turn.on) != pricing.rate(rates, quote.answers, day) {
      return turn
    }

    changes.append(changes_to_newly_relevant(rates.questions, quote.answers, from, turn.on))
    from = turn.on
  }

  earliest(changes)
}

fn earliest(changes: [Upcoming]) -> NextChange? {
  first = (try changes.min_by(change => change.on)).on
  NextChange {
    on: first,
    reasons: changes.filter(change => change.on == first).map(change => change.reason),
  }
}

// The next day on which each relevant answer goes stale, and the next on which its factor changes.
fn changes_to_relevant(questions: [Question], answers: Answers, day: Date) -> List<Upcoming> {
  var changes = List<Upcoming>()
  for at, status in review.statuses(questions, answers, day) {
    if status is :irrelevant { continue }
    if going_stale(questions[at], answers, day) is some(change) { changes.push(change) }
    if factor_change(questions[at], answers, day) is some(change) { changes.push(change) }
  }

  changes
}

// The next change to the factor of each answer that's relevant on `day`, and wasn't on `earlier`.
fn changes_to_newly_relevant(
  questions: [Question],
  answers: Answers,
  earlier: Date,
  day: Date,
) -> List<Upcoming> {
  was = review.statuses(questions, answers, earlier)
  var changes = List<Upcoming>()
  for at, status in review.statuses(questions, answers, day) {
    if status is :irrelevant or was[at] is not :irrelevant { continue }
    if factor_change(questions[at], answers, day) is some(change) { changes.push(change) }
  }

  changes
}

fn going_stale(question: Question, answers: Answers, day: Date) -> Upcoming? {
  saved = try answers.get(question.id)
  if saved.fact_on(question.answer, day) is none { return none }
  on = try saved.stale_on(question)
  if on <= day { return none }
  Upcoming { on, reason: Reason { cause: :answer_goes_stale, question: question.id } }
}

// A birthday, or a day on which an event drops out.
fn aging(question: Question, on: Date) -> Upcoming {
  cause: Cause = if question.answer is :events(_) { :event_drops_out } else { :anniversary }
  Upcoming { on, reason: Reason { cause, question: question.id } }
}

// The first day after `day` on which the answer gets another factor. Being in no band counts as
// one.
fn factor_change(question: Question, answers: Answers, day: Date) -> Upcoming? {
  saved = try answers.get(question.id)
  ranges = question.answer.bands().map(band => band.range())
  factor = factor_on(saved, question.answer, day)
  var from = day
  loop {
    from = try saved.next_crossing(question.answer, ranges, from)
    if factor_on(saved, question.answer, from) != factor { return aging(question, from) }
  }
}

fn factor_on(saved: Answer, kind: Kind, day: Date) -> Factor? {
  pricing.factor_for(kind, try saved.fact_on(kind, day))
}

// A turn is a day on which an answer could change the price and yet keep its factor, as it goes
// stale or one of its follow-ups comes or goes. This lists all those after `day`.
fn turns_of(
  question: Question,
  questions: [Question],
  answers: Answers,
  day: Date,
) -> List<Upcoming> {
  var turns = List<Upcoming>()
  saved = answers.get(question.id) else return turns
  if going_stale(question, answers, day) is some(turn) { turns.push(turn) }

  ranges = follow_up_ranges(question, questions)
  var from = day
  while saved.next_crossing(question.answer, ranges, from) is some(on) {
    if ranges.any(
      range => saved.is_in(range, question.answer, on) != saved.is_in(range, question.answer, from)
    ) {
      turns.push(aging(question, on))
    }

    from = on
  }

  turns
}

// The amounts for which each of this question's follow-ups applies.
fn follow_up_ranges(question: Question, questions: [Question]) -> List<Range> {
  questions.filter_map(other => {
    condition = try other.only_if
    if condition.question == question.id and condition.matches is :range(range) {
      range
    } else {
      none
    }
  })
}

// The first turn after `day` of the answers that are then relevant. `turns` has each question's.
fn next_turn(
  turns: [List<Upcoming>],
  questions: [Question],
  answers: Answers,
  day: Date,
) -> NextChange? {
  require turns.size == questions.size

  var upcoming = List<Upcoming>()
  for at, status in review.statuses(questions, answers, day) {
    if status is not :irrelevant { upcoming.append(turns[at].filter(turn => day < turn.on)) }
  }

  earliest(upcoming)
}

// Left alone under the same table, a quote keeps its price on every day before the date that's
// given.
pub proof fn price_holds_until_next_change(
  quote: Quote,
  rates: RateTable,
  new_rates_on: Date?,
  day: Date,
  later: Date,
) {
  require day <= later, is_before(later, next_change(quote, rates, new_rates_on, day)?.on)
  claim if report.price_on(quote, rates, day) returns price {
    report.price_on(quote, rates, later) == price
  }

  claim if quote.guarantee_on(day) is none {
    terms.premium_on(rates, quote.answers, later) == terms.premium_on(rates, quote.answers, day)
      and terms.needs_answers(rates.questions, quote.answers, later)
        == terms.needs_answers(rates.questions, quote.answers, day)
  }

  if quote.guarantee_on(day) is none {
    prove every at, status in review.statuses(rates.questions, quote.answers, day) {
      status is :irrelevant
        or status == review.status_if_relevant(rates.questions[at], quote.answers, later)
    } by {
      if status is not :irrelevant {
        status_holds_until_a_change(rates.questions[at], rates.questions, quote.answers, day, later)
      }
    }

    review.same_statuses(rates.questions, quote.answers, day, later, rates.questions.size)
    same_premium(rates, quote.answers, day, later)
  }
}

proof fn same_premium(rates: RateTable, answers: Answers, day: Date, later: Date) {
  require review.statuses(rates.questions, answers, later)
    == review.statuses(rates.questions, answers, day)
  claim terms.needs_answers(rates.questions, answers, later)
    == terms.needs_answers(rates.questions, answers, day)
  claim terms.premium_on(rates, answers, later) == terms.premium_on(rates, answers, day)

  prove every at in 0..rates.questions.size {
    terms.applies(rates.questions, at, answers, later)
      == terms.applies(rates.questions, at, answers, day)
  }

  prove every at in 0..rates.questions.size {
    terms.is_due(rates.questions, at, answers, later)
      == terms.is_due(rates.questions, at, answers, day)
  }

  prove every at in 0..rates.questions.size {
    if terms.applies(rates.questions, at, answers, day) {
      terms.factor_of(rates.questions[at], answers, later)
        == terms.factor_of(rates.questions[at], answers, day)
    }
  }

  prove terms.factors(rates.questions, answers, later)
    == terms.factors(rates.questions, answers, day)
}

proof fn status_holds_until_a_change(
  question: Question,
  questions: [Question],
  answers: Answers,
  day: Date,
  later: Date,
) {
  require day <= later,
    every change in turns_of(question, questions, answers, day) { later < change.on }
  claim review.status_if_relevant(question, answers, later)
    == review.status_if_relevant(question, answers, day)

  if answers.get(question.id) is some(saved) and saved.fact_on(question.answer, day) is not none {
    answer.stale_from_its_date(saved, question, day)
  }
}
