// Finds the next date on which a quote's price could change if nobody does anything.
part forecast_dates, forecast_proofs

import time { Date }
import ./answer { Answer }
import ./calendar { is_before }
import ./pricing { Rating }
import ./quote { Quote }
import ./rate_table { Factor, Kind, Name, Question, Range, RateTable }
import ./review { Answers }
import ./terms

pub type Cause = guarantee_expires | new_rates | answer_goes_stale | anniversary | event_drops_out
pub data Reason { cause: Cause, question: Name? = none }
pub data NextChange { on: Date, reasons: List<Reason> }

// `new_rates_on` is the next date after `day` on which a table takes effect.
pub fn next_change(quote: Quote, rates: RateTable, new_rates_on: Date?, day: Date) -> NextChange? {
  // The date is always still to come, and is no later than new rates that would apply.
  claim if is_before(day, new_rates_on) { is_before(day, result?.on) }
  claim if quote.guarantee_on(day) is some(held) {
    result?.on == some(held.expires_on)
  } else {
    new_rates_on is not some(start) or result is some(next) and next.on <= start
  }

  claim if quote.guarantee_on(day) is none {
    every change in changes_to_relevant(rates.questions, quote.answers, day) {
      result is some(next) and next.on <= change.on
    }
  }

  // Left alone, the quote has the same price on every day before that date.
  claim if quote.guarantee_on(day) is none {
    every later: Date {
      if day <= later and is_before(later, result?.on) {
        terms.has_same_price(rates, quote.answers, day, later)
      }
    }
  }

  // Once an answer is relevant, a change to its factor is never passed over, or left out of the
  // reasons.
  claim if quote.guarantee_on(day) is none {
    every since: Date {
      every at, question in rates.questions {
        if day <= since and terms.applies(rates.questions, at, quote.answers, since) {
          every later: Date {
            if since <= later
                and is_before(since, result?.on)
                and terms.changes_factor(question, quote.answers, since, later) {
              result is some(next)
                and (next.on < later
                  or next.on == later
                    and any reason in next.reasons { terms.is_aging_of(reason, question) })
            }
          }
        }
      }
    }
  }

  // No other birthday or dropped event is given, unless the price does change on that date.
  claim if result is some(next) and terms.has_same_price(rates, quote.answers, day, next.on) {
    every reason in next.reasons {
      is_warranted(reason, next.on, rates.questions, quote.answers, day)
    }
  }

  if quote.guarantee_on(day) is some(held) {
    return NextChange { on: held.expires_on, reasons: [Reason { cause: :guarantee_expires }] }
  }

  var changes = changes_to_relevant(rates.questions, quote.answers, day)
  if new_rates_on is some(on) {
    changes.insert(0, Upcoming { on, reason: Reason { cause: :new_rates } })
  }

  // The price is tried at each turn that comes before all of those. One that leaves it alone is
  // passed over, but may bring in answers whose factors then count.
  turns = rates.questions.map(question => turns_of(question, rates.questions, quote.answers, day))
  var from = day
  while next_turn(turns, rates.questions, quote.answers, from) is some(turn)
      and changes.all(change => turn.on < change.on) {
    invariant day <= from
    invariant every change in changes {
      (day < change.on or not is_before(day, new_rates_on))
        and is_warranted(change.reason, change.on, rates.questions, quote.answers, day)
    }

    // So far the price hasn't changed, and no relevant answer's next factor has been missed.
    invariant is_settled(changes, rates, quote.answers, day, from)

    proof settles_until(changes, turns, rates, quote.answers, day, from, turn.on)
    if pricing.rate(rates, quote.answers, turn.on) != pricing.rate(rates, quote.answers, day) {
      // If no one thing decides the price, as when either of two would do, all of them are given.
      reasons = deciding(turn, rates, quote.answers, from)
      return if reasons.is_empty() { turn } else { NextChange { on: turn.on, reasons } }
    }

    spec before = changes
    changes.append(changes_to_relevant(rates.questions, quote.answers, turn.on, earlier: from))
    proof settles_a_turn(before, changes, rates, quote.answers, day, from, turn.on)
    from = turn.on
  }

  proof settles_until(changes, turns, rates, quote.answers, day, from, earliest(changes)?.on)
  var next = try earliest(changes)

  // A turn that shares that date is given too, if it helps to change the price.
  if next_turn(turns, rates.questions, quote.answers, from) is some(turn)
      and turn.on == next.on
      and pricing.rate(rates, quote.answers, turn.on) != pricing.rate(rates, quote.answers, day) {
    next.add_reasons(deciding(turn, rates, quote.answers, from))
  }

  prove every change in changes {
    next.on < change.on or next.on == change.on and next.reasons.has(change.reason)
  }

  next
}

fn NextChange.add_reasons(edit self, reasons: [Reason]) {
  claim @on == old @on and every reason in old @reasons { @reasons.has(reason) }

  for reason in reasons { _ = @reasons.push_unique(reason) }
}

// Those of a turn's reasons without which its date would have another price. Nothing that matters
// to the price happens between `from` and that date.
fn deciding(turn: NextChange, rates: RateTable, answers: Answers, from: Date) -> List<Reason> {
  rating = pricing.rate(rates, answers, turn.on)
  turn.reasons.filter(reason => rate_without(reason, rates, answers, from, turn.on) != rating)
}

// The price on `day` if this one thing hadn't happened since `from`, and all the rest had.
fn rate_without(
  reason: Reason,
  rates: RateTable,
  answers: Answers,
  from: Date,
  day: Date,
) -> Rating {
  statuses = review.statuses_by(rates.questions, question => {
    if reason.question != some(question.id) {
      review.status_if_relevant(question, answers, day)
    } else if reason.cause is :answer_goes_stale {
      review.status_as_of(question, answers, fact_on: day, fresh_on: from)
    } else {
      review.status_as_of(question, answers, fact_on: from, fresh_on: day)
    }
  })

  pricing.rate_statuses(rates, statuses)
}

fn earliest(changes: [Upcoming]) -> NextChange? {
  claim every change in changes {
    result is some(next)
      and (next.on < change.on or next.on == change.on and next.reasons.has(change.reason))
  }

  claim if result is some(next) {
    (any change in changes { change.on == next.on }) and every reason in next.reasons {
      any change in changes { change.on == next.on and change.reason == reason }
    }
  }

  first = (try changes.min_by(change => change.on)).on
  NextChange {
    on: first,
    reasons: changes.filter(change => change.on == first).map(change => change.reason),
  }
}
