// Finds the next date on which a quote's price could change if nobody does anything.
part forecast_proofs

import time { Date }
import ./answer { Answer }
import ./calendar { is_before }
import ./pricing { Rating }
import ./quote { Quote }
import ./rate_table { Factor, Kind, Name, Question, Range, RateTable }
import ./review { Answers }
import ./terms

pub type Cause = guarantee_expires | new_rates | answer_goes_stale | anniversary | event_drops_out
pub data Reason { cause: Cause, question: Name? = none }
pub data NextChange { on: Date, reasons: List<Reason> }

data Upcoming { on: Date, reason: Reason }

// `new_rates_on` is the next date after `day` on which a table takes effect.
pub fn next_change(quote: Quote, rates: RateTable, new_rates_on: Date?, day: Date) -> NextChange? {
  // The date is always still to come, and is no later than new rates that would apply.
  claim if is_before(day, new_rates_on) { is_before(day, result?.on) }
  claim if quote.guarantee_on(day) is some(held) {
    result?.on == some(held.expires_on)
  } else {
    new_rates_on is not some(start) or result is some(next) and next.on <= start
  }

  claim if quote.guarantee_on(day) is none {
    every change in changes_to_relevant(rates.questions, quote.answers, day) {
      result is some(next) and next.on <= change.on
    }
  }

  // Left alone, the quote has the same price on every day before that date.
  claim if quote.guarantee_on(day) is none {
    every later: Date {
      if day <= later and is_before(later, result?.on) {
        terms.has_same_price(rates, quote.answers, day, later)
      }
    }
  }

  // Once an answer is relevant, a change to its factor is never passed over, or left out of the
  // reasons.
  claim if quote.guarantee_on(day) is none {
    every since: Date {
      every at, question in rates.questions {
        if day <= since and terms.applies(rates.questions, at, quote.answers, since) {
          every later: Date {
            if since <= later
                and is_before(since, result?.on)
                and terms.changes_factor(question, quote.answers, since, later) {
              result is some(next)
                and (next.on < later
                  or next.on == later
                    and any reason in next.reasons { terms.is_aging_of(reason, question) })
            }
          }
        }
      }
    }
  }

  // No other birthday or dropped event is given, unless the price does change on that date.
  claim if result is some(next) and terms.has_same_price(rates, quote.answers, day, next.on) {
    every reason in next.reasons {
      is_warranted(reason, next.on, rates.questions, quote.answers, day)
    }
  }

  if quote.guarantee_on(day) is some(held) {
    return NextChange { on: held.expires_on, reasons: [Reason { cause: :guarantee_expires }] }
  }

  var changes = changes_to_relevant(rates.questions, quote.answers, day)
  if new_rates_on is some(on) {
    changes.insert(0, Upcoming { on, reason: Reason { cause: :new_rates } })
  }

  // The price is tried at each turn that comes before all of those. One that leaves it alone is
  // passed over, but may bring in answers whose factors then count.
  turns = rates.questions.map(question => turns_of(question, rates.questions, quote.answers, day))
  var from = day
  while next_turn(turns, rates.questions, quote.answers, from) is some(turn)
      and changes.all(change => turn.on < change.on) {
    invariant day <= from
    invariant every change in changes {
      (day < change.on or not is_before(day, new_rates_on))
        and is_warranted(change.reason, change.on, rates.questions, quote.answers, day)
    }

    // So far the price hasn't changed, and no relevant answer's next factor has been missed.
    invariant is_settled(changes, rates, quote.answers, day, from)

    proof settles_until(changes, turns, rates, quote.answers, day, from, turn.on)
    if pricing.rate(rates, quote.answers, turn.on) != pricing.rate(rates, quote.answers, day) {
      // If no one thing decides the price, as when either of two would do, all of them are given.
      reasons = deciding(turn, rates, quote.answers, from)
      return if reasons.is_empty() { turn } else { NextChange { on: turn.on, reasons } }
    }

    spec before = changes
    changes.append(changes_to_relevant(rates.questions, quote.answers, turn.on, earlier: from))
    proof settles_a_turn(before, changes, rates, quote.answers, day, from, turn.on)
    from = turn.on
  }

  proof settles_until(changes, turns, rates, quote.answers, day, from, earliest(changes)?.on)
  var next = try earliest(changes)

  // A turn that shares that date is given too, if it helps to change the price.
  if next_turn(turns, rates.questions, quote.answers, from) is some(turn)
      and turn.on == next.on
      and pricing.rate(rates, quote.answers, turn.on) != pricing.rate(rates, quote.answers, day) {
    next.add_reasons(deciding(turn, rates, quote.answers, from))
  }

  prove every change in changes {
    next.on < change.on or next.on == change.on and next.reasons.has(change.reason)
  }

  next
}

fn NextChange.add_reasons(edit self, reasons: [Reason]) {
  claim @on == old @on and every reason in old @reasons { @reasons.has(reason) }

  for reason in reasons { _ = @reasons.push_unique(reason) }
}

// Those of a turn's reasons without which its date would have another price. Nothing that matters
// to the price happens between `from` and that date.
fn deciding(turn: NextChange, rates: RateTable, answers: Answers, from: Date) -> List<Reason> {
  rating = pricing.rate(rates, answers, turn.on)
  turn.reasons.filter(reason => rate_without(reason, rates, answers, from, turn.on) != rating)
}

// The price on `day` if this one thing hadn't happened since `from`, and all the rest had.
fn rate_without(
  reason: Reason,
  rates: RateTable,
  answers: Answers,
  from: Date,
  day: Date,
) -> Rating {
  statuses = review.statuses_by(rates.questions, question => {
    if reason.question != some(question.id) {
      review.status_if_relevant(question, answers, day)
    } else if reason.cause is :answer_goes_stale {
      review.status_as_of(question, answers, fact_on: day, fresh_on: from)
    } else {
      review.status_as_of(question, answers, fact_on: from, fresh_on: day)
    }
  })

  pricing.rate_statuses(rates, statuses)
}

fn earliest(changes: [Upcoming]) -> NextChange? {
  claim every change in changes {
    result is some(next)
      and (next.on < change.on or next.on == change.on and next.reasons.has(change.reason))
  }

  claim if result is some(next) {
    (any change in changes { change.on == next.on }) and every reason in next.reasons {
      any change in changes { change.on == next.on and change.reason == reason }
    }
  }

  first = (try changes.min_by(change => change.on)).on
  NextChange {
    on: first,
    reasons: changes.filter(change => change.on == first).map(change => change.reason),
  }
}

// The next day on which each relevant answer goes stale, and the next on which its factor changes.
// With an `earlier` day, it's just the factors of those that have become relevant since, as their
// going stale is only a turn.
fn changes_to_relevant(
  questions: [Question],
  answers: Answers,
  day: Date,
  earlier: Date? = none,
) -> List<Upcoming> {
  claim every change in result {
    day < change.on and is_warranted(change.reason, change.on, questions, answers, day)
  }

  claim every at in 0..questions.size {
    has_changes_to(result, questions, at, answers, day, earlier)
  }

  was = earlier.map(since => review.statuses(questions, answers, since))
  var changes = List<Upcoming>()
  for at, status in review.statuses(questions, answers, day) {
    invariant every done in 0..at {
      has_changes_to(changes, questions, done, answers, day, earlier)
    }

    if status is :irrelevant or was is some(statuses) and statuses[at] is not :irrelevant {
      continue
    }

    if earlier is none and going_stale(questions[at], answers, day) is some(change) {
      changes.push(change)
    }

    if factor_change(questions[at], answers, day) is some(change) { changes.push(change) }
  }

  changes
}

fn going_stale(question: Question, answers: Answers, day: Date) -> Upcoming? {
  claim if result is some(change) {
    day < change.on and change.reason.cause is :answer_goes_stale
  }

  claim every later: Date {
    if day <= later {
      terms.has_fresh_answer(question, answers, later)
        == (terms.has_fresh_answer(question, answers, day) and is_before(later, result?.on))
    }
  }

  saved = try answers.get(question.id)
  if saved.fact_on(question.answer, day) is none { return none }
  on = try saved.stale_on(question)
  if on <= day { return none }
  Upcoming { on, reason: Reason { cause: :answer_goes_stale, question: question.id } }
}

// A birthday, or a day on which an event drops out.
fn aging(question: Question, on: Date) -> Upcoming {
  cause: Cause = if question.answer is :events(_) { :event_drops_out } else { :anniversary }
  Upcoming { on, reason: Reason { cause, question: question.id } }
}

// The first day after `day` on which the answer gets another factor. Being in no band counts as
// one.
fn factor_change(question: Question, answers: Answers, day: Date) -> Upcoming? {
  claim if result is some(change) {
    day < change.on
      and terms.is_aging_of(change.reason, question)
      and terms.changes_factor(question, answers, day, change.on)
  }

  claim every later: Date {
    if day <= later and is_before(later, result?.on) {
      not terms.changes_factor(question, answers, day, later)
    }
  }

  saved = try answers.get(question.id)
  ranges = question.answer.bands().map(band => band.range())
  factor = factor_on(saved, question.answer, day)
  var from = day
  loop {
    invariant day <= from and every later: Date {
      if day <= later <= from { not terms.changes_factor(question, answers, day, later) }
    }

    from = try saved.next_crossing(question.answer, ranges, from)
    if factor_on(saved, question.answer, from) != factor { return aging(question, from) }
  }
}

fn factor_on(saved: Answer, kind: Kind, day: Date) -> Factor? {
  pricing.factor_for(kind, try saved.fact_on(kind, day))
}

// A turn is a day on which an answer could change the price and yet keep its factor, as it goes
// stale or one of its follow-ups comes or goes. This lists all those after `day`.
fn turns_of(
  question: Question,
  questions: [Question],
  answers: Answers,
  day: Date,
) -> List<Upcoming> {
  claim has_every_turn(result, question, questions, answers, day)

  var turns = List<Upcoming>()
  saved = answers.get(question.id) else return turns
  if going_stale(question, answers, day) is some(turn) { turns.push(turn) }
  for on in crossings(saved, question.answer, follow_up_ranges(question, questions), day) {
    turns.push(aging(question, on))
  }

  turns
}

// Each day after `day` on which the answer enters or leaves one of these ranges.
fn crossings(saved: Answer, kind: Kind, ranges: [Range], day: Date) -> List<Date> {
  claim every start: Date {
    every end: Date {
      if day <= start <= end and crosses(saved, kind, ranges, start, end) {
        any on in result { start < on <= end }
      }
    }
  }

  var days = List<Date>(), from = day
  while saved.next_crossing(kind, ranges, from) is some(next) {
    invariant day <= from and every start: Date {
      every end: Date {
        if day <= start <= end <= from and crosses(saved, kind, ranges, start, end) {
          any on in days { start < on <= end }
        }
      }
    }

    if crosses(saved, kind, ranges, from, next) { days.push(next) }
    from = next
  }

  days
}

fn crosses(saved: Answer, kind: Kind, ranges: [Range], day: Date, later: Date) -> Bool {
  ranges.any(range => saved.is_in(range, kind, later) != saved.is_in(range, kind, day))
}

// The amounts for which each of this question's follow-ups applies.
fn follow_up_ranges(question: Question, questions: [Question]) -> List<Range> {
  claim every other in questions {
    if other.only_if is some(condition)
        and condition.question == question.id
        and condition.matches is :range(range) {
      result.has(range)
    }
  }

  questions.filter_map(other => {
    condition = try other.only_if
    if condition.question == question.id and condition.matches is :range(range) {
      range
    } else {
      none
    }
  })
}

// The first turn after `day` of the answers that are then relevant. `turns` has each question's.
fn next_turn(
  turns: [List<Upcoming>],
  questions: [Question],
  answers: Answers,
  day: Date,
) -> NextChange? {
  require turns.size == questions.size
  claim is_before(day, result?.on)
  claim has_no_turn(turns, questions, answers, day, result?.on)

  var upcoming = List<Upcoming>()
  for at, status in review.statuses(questions, answers, day) {
    invariant every turn in upcoming { day < turn.on }
    invariant every done in 0..at {
      if terms.applies(questions, done, answers, day) {
        every turn in turns[done] { turn.on <= day or upcoming.has(turn) }
      }
    }

    if status is not :irrelevant { upcoming.append(turns[at].filter(turn => day < turn.on)) }
  }

  earliest(upcoming)
}
