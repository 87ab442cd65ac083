// Finds the next date on which a quote's price could change if nobody does anything.
import time { Date }
import ./quote { Quote }
import ./rate_table { Name, Question, RateTable }
import ./review { Answers }

pub type Cause = guarantee_expires | new_rates | answer_goes_stale | anniversary | event_drops_out
pub data Reason { cause: Cause, question: Name? = none }
pub data NextChange { on: Date, reasons: List<Reason> }

data Upcoming { on: Date, reason: Reason }

// `new_rates_on` is the next date after `day` on which a table takes effect.
pub fn next_change(quote: Quote, rates: RateTable, new_rates_on: Date?, day: Date) -> NextChange? {
  if quote.guarantee_on(day) is some(held) {
    return NextChange { on: held.expires_on, reasons: [Reason { cause: :guarantee_expires }] }
  }

  var changes = List<Upcoming>()
  if new_rates_on is some(on) {
    changes.push(Upcoming { on, reason: Reason { cause: :new_rates } })
  }

  for at, status in review.statuses(rates.questions, quote.answers, day) {
    if status is not :irrelevant {
      changes.append(changes_to(rates.questions[at], quote.answers, day))
    }
  }

  first = (try changes.min_by(change => change.on)).on
  NextChange {
    on: first,
    reasons: changes.filter(change => change.on == first).map(change => change.reason),
  }
}

// The next day on which a question's answer goes stale, and the next on which its fact changes.
fn changes_to(question: Question, answers: Answers, day: Date) -> List<Upcoming> {
  var changes = List<Upcoming>()
  saved = answers.get(question.id) else return changes
  if saved.fact_on(question.answer, day) is none { return changes }

  if saved.stale_on(question) is some(on) and day < on {
    changes.push(Upcoming {
      on,
      reason: Reason { cause: :answer_goes_stale, question: question.id },
    })
  }

  if saved.fact_changes_on(question.answer, day) is some(on) {
    cause: Cause = if question.answer is :events(_) { :event_drops_out } else { :anniversary }
    changes.push(Upcoming { on, reason: Reason { cause, question: question.id } })
  }

  changes
}
