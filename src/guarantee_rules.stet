// What any write may do to a quote's guarantee, judged only by the quote before and after it.
import time { Date }
import ./pricing
import ./quote { Guarantee, Quote, lists_in, rated_questions }
import ./rate_table { RateTable }
import ./review { Answers }
import ./schedule { Schedule }
import ./terms

// While a guarantee holds, it stays exactly as it was unless a fact that it relied on changes. One
// that has expired can only be renewed, and not by a write that saves or reconfirms an answer. It
// can't be dropped, since the next save would then bring another.
pub fn honors_guarantee(was: Quote, now: Quote, tables: Schedule, today: Date) -> Bool {
  held = was.guarantee else return true
  if now.guarantee == some(held) { return true }
  if held.holds_on(today) {
    has_changed_fact(was, now, tables, today)
  } else {
    now.guarantee is not none and now.answers == was.answers
  }
}

// A guarantee is either the same one, with the same facts, or what today's table gives.
pub fn is_kept_or_fair(was: Quote, now: Quote, tables: Schedule, today: Date) -> Bool {
  // A guarantee that's accepted is right in every part, or else is the old one with its facts.
  claim if result and now.guarantee is not none {
    terms.has_todays_offer(now, tables, today)
      or now.guarantee == was.guarantee and not terms.contradicts(was, now.answers, tables, today)
  }

  // No write takes an answer away from a guarantee that goes on holding.
  claim if result and now.guarantee is some(given) and today < given.expires_on {
    every id in given.relied_on { now.answers.has(id) or not was.answers.has(id) }
  }

  given = now.guarantee else return true
  was.guarantee == some(given) and not has_changed_fact(was, now, tables, today)
    or is_on_todays_terms(given, now, tables, today)
}

fn has_changed_fact(was: Quote, now: Quote, tables: Schedule, today: Date) -> Bool {
  claim result == terms.contradicts(was, now.answers, tables, today)

  held = was.guarantee_on(today) else return false
  if held.relied_on.any(id => was.answers.has(id) and not now.answers.has(id)) { return true }

  // Most writes change none of these answers, and so needn't look up the table.
  if held.relied_on.all(id => now.answers.get(id)?.value == was.answers.get(id)?.value) {
    return false
  }

  row = tables.get(held.rate_table) else return false
  held.relied_on.any(id => {
    row.rates.question(id) is some(question)
      and was.answers.get(id) is some(saved)
      and now.answers.get(id) is some(sent)
      and not held.allows(question, saved.value, sent.value, today)
  })
}

fn is_on_todays_terms(given: Guarantee, quote: Quote, tables: Schedule, today: Date) -> Bool {
  claim if identical(quote.guarantee, some(given)) {
    result == terms.has_todays_offer(quote, tables, today)
  }

  row = tables.get(given.rate_table) else return false
  schedule.id_in_force(tables, today) == some(given.rate_table)
    and is_offered_by(row.rates, given, quote.answers, today)
}

fn is_offered_by(rates: RateTable, given: Guarantee, answers: Answers, today: Date) -> Bool {
  claim result == terms.is_fair_offer(given, rates, answers, today)

  lists = lists_in(given.relied_on, answers)
  given.issued_on == today
    and time.days_between(today, given.expires_on) == rates.guarantee_days
    and pricing.rate(rates, answers, today) == :priced(given.price)
    and given.relied_on == rated_questions(rates.questions, answers, today)
    and given.relied_on.all(id => given.lists.get(id) == lists.get(id))
}
