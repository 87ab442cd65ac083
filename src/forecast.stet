// Finds the next date on which a quote's price could change if nobody does anything.
part forecast_dates, forecast_proofs

import time { Date }
import ./answer { Answer }
import ./calendar { is_before }
import ./pricing { Rating }
import ./quote { Quote }
import ./rate_table { Factor, Kind, Name, Question, Range, RateTable }
import ./review { Answers }
import ./terms

pub type Cause = guarantee_expires | new_rates | answer_goes_stale | anniversary | event_drops_out
pub data Reason { cause: Cause, question: Name? = none }
pub data NextChange { on: Date, reasons: List<Reason> }

// `new_rates_on` is the next date after `day` on which a table takes effect.
pub fn next_change(quote: Quote, rates: RateTable, new_rates_on: Date?, day: Date) -> NextChange? {
  // The date is always still to come.
  claim if is_before(day, new_rates_on) { is_before(day, result?.on) }
  claim if quote.guarantee_on(day) is some(held) {
    result?.on == some(held.expires_on)
  } else {
    is_soon_enough(result?.on, rates.questions, quote.answers, new_rates_on, day)
      and terms.keeps_price_until(result?.on, rates, quote.answers, day)
      and terms.passes_over_no_factor(result, rates.questions, quote.answers, day)
  }

  // No other birthday or dropped event is given, unless the price does change on that date.
  claim if result is some(next) and terms.has_same_price(rates, quote.answers, day, next.on) {
    every reason in next.reasons {
      is_warranted(reason, next.on, rates.questions, quote.answers, day)
    }
  }

  if quote.guarantee_on(day) is some(held) {
    return NextChange { on: held.expires_on, reasons: [Reason { cause: :guarantee_expires }] }
  }

  found = try search(rates, quote.answers, new_rates_on, day)
  NextChange { on: found.next.on, reasons: all_reasons(found, rates, quote.answers) }
}

// `next` has only the reasons of that date's changes. `turning` has those of its turns, if the
// price moves then. Nothing that matters to the price happens between `quiet_from` and that date.
data Found { next: NextChange, turning: List<Reason>, quiet_from: Date }

// Goes from turn to turn, until it comes to a change or the price moves. A turn that leaves the
// price alone is passed over, but may bring in answers whose changes then count.
fn search(rates: RateTable, answers: Answers, new_rates_on: Date?, day: Date) -> Found? {
  claim if is_before(day, new_rates_on) { is_before(day, result?.next.on) }
  claim is_soon_enough(result?.next.on, rates.questions, answers, new_rates_on, day)
  claim terms.keeps_price_until(result?.next.on, rates, answers, day)
  claim terms.passes_over_no_factor(result?.next, rates.questions, answers, day)
  claim if result is some(found) {
    (found.turning.is_empty() or not terms.has_same_price(rates, answers, day, found.next.on))
      and every reason in found.next.reasons {
        is_warranted(reason, found.next.on, rates.questions, answers, day)
      }
  }

  var changes = changes_to_relevant(rates.questions, answers, day)
  if new_rates_on is some(on) {
    changes.insert(0, Upcoming { on, reason: Reason { cause: :new_rates } })
  }

  all_turns = rates.questions.map(question => turns_of(question, rates.questions, answers, day))
  var from = day
  loop {
    invariant day <= from
    invariant every change in changes {
      (day < change.on or not is_before(day, new_rates_on))
        and is_warranted(change.reason, change.on, rates.questions, answers, day)
    }

    // So far the price hasn't changed, and no relevant answer's next factor has been missed.
    invariant is_settled(changes, rates, answers, day, from)

    turns = turns_after(all_turns, rates.questions, answers, from)
    first = first_date(changes, turns)
    proof settles_until(changes, all_turns, rates, answers, day, from, first)

    on = try first
    next = NextChange { on, reasons: reasons_on(changes, on) }
    prove every change in changes {
      on < change.on or on == change.on and next.reasons.has(change.reason)
    }

    turning = reasons_on(turns, on)
    if not turning.is_empty()
        and pricing.rate(rates, answers, on) != pricing.rate(rates, answers, day) {
      return Found { next, turning, quiet_from: from }
    }

    if not next.reasons.is_empty() { return Found { next, turning: [], quiet_from: from } }

    spec before = changes
    changes.append(changes_to_relevant(rates.questions, answers, on, earlier: from))
    proof settles_a_turn(before, changes, rates, answers, day, from, on)
    from = on
  }
}

// The reasons of the date's changes, and then of each turn without which it would have another
// price.
fn all_reasons(found: Found, rates: RateTable, answers: Answers) -> List<Reason> {
  claim every reason in found.next.reasons { result.has(reason) }
  claim if found.turning.is_empty() { result == found.next.reasons }

  var reasons = copy found.next.reasons
  if found.turning.is_empty() { return reasons }
  rating = pricing.rate(rates, answers, found.next.on)
  for reason in found.turning {
    if rate_without(reason, rates, answers, found.quiet_from, found.next.on) != rating {
      _ = reasons.push_unique(reason)
    }
  }

  // If no one thing decides the price, as when either of two would do, all of them are given.
  if reasons.is_empty() { found.turning } else { reasons }
}

// The price on `day` if this one thing hadn't happened since `from`, and all the rest had.
fn rate_without(
  reason: Reason,
  rates: RateTable,
  answers: Answers,
  from: Date,
  day: Date,
) -> Rating {
  statuses = review.statuses_by(rates.questions, question => {
    if reason.question != some(question.id) {
      review.status_if_relevant(question, answers, day)
    } else if reason.cause is :answer_goes_stale {
      review.status_as_of(question, answers, fact_on: day, fresh_on: from)
    } else {
      review.status_as_of(question, answers, fact_on: from, fresh_on: day)
    }
  })

  pricing.rate_statuses(rates, statuses)
}
