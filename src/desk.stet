// All that a request does to a quote, given the published tables and the date. The routes only
// find the quote and store it, so that the claims here cover a whole request.
import error
import json { RawJson }
import time { Date }
import ./answer_json
import ./calendar { is_before }
import ./forecast
import ./guarantee_rules
import ./quote { Quote }
import ./rate_table { Name, Question, RateTable }
import ./report { Price, Report }
import ./review { Answers }
import ./schedule { Schedule }
import ./terms
import ./wording

// `shown` is the id of the table that the applicant was shown, if they say.
pub type Change =
  | save(answers: Map<Name, RawJson>, shown: Text?)
  | reconfirm(names: List<Name>, shown: Text?)
  | renew

pub fn Change.shown(self) -> Str? {
  match self {
    :save(_, shown) | :reconfirm(_, shown) => shown
    :renew => none
  }
}

// The questions that it names, in the request's order.
pub fn Change.names(self) -> List<Name> {
  match self {
    :save(answers, _) => answers.keys()
    :reconfirm(names, _) => names
    :renew => []
  }
}

// A guarantee is kept unless a fact that it relied on changes while it holds, or it has expired and
// is renewed. A quote that's left with none gets today's, if it has a price.
pub spec fn has_right_guarantee(
  was: Quote,
  now: Quote,
  tables: Schedule,
  change: Change,
  today: Date,
) -> Bool {
  if was.guarantee is some(held)
      and not terms.contradicts(was, now.answers, tables, today)
      and not (change is :renew and held.expires_on <= today) {
    now.guarantee == some(held)
  } else {
    terms.has_todays_offer(now, tables, today)
  }
}

// The answers that a change names are dated today, and the others are left alone.
pub spec fn has_right_dates(was: Answers, now: Answers, change: Change, today: Date) -> Bool {
  every id: Name {
    if change is :save(answers, _) and answers.has(id)
        or change is :reconfirm(names, _) and names.has(id) {
      now.get(id)?.confirmed_on == today
    } else {
      now.get(id) == was.get(id)
    }
  }
}

// If this fails, the quote may be half changed, and mustn't be stored.
pub fn apply(edit quote: Quote, tables: Schedule, change: Change, today: Date) {
  // Reconfirming leaves a guarantee exactly as it was, even one that has expired.
  claim if change is :reconfirm(_, _) and old quote.guarantee is not none {
    quote.guarantee == old quote.guarantee
  }

  // Nor can asking for a new one extend a guarantee that holds.
  claim if change is :renew and old quote.guarantee is some(held) and today < held.expires_on {
    succeeds and quote.guarantee == some(held)
  }

  // Once a guarantee has expired, the applicant gets another only by asking.
  claim if change is not :renew and old quote.guarantee is some(held) and held.expires_on <= today {
    quote.guarantee == some(held)
  }

  claim if succeeds { has_right_guarantee(old quote, quote, tables, change, today) }
  claim if succeeds {
    has_right_dates(old quote.answers, quote.answers, change, today)
  }

  claim if change is :renew { identical(quote.answers, old quote.answers) }

  // No answer is saved or reconfirmed for a question that's put differently than it was shown.
  claim if succeeds and schedule.rates_for(tables, old quote, today) returns (_, rates) {
    wording.is_as_shown(change, tables, rates)
  }

  // Nor is one priced for such a question, by the table that the request leaves the quote with.
  claim if succeeds and schedule.rates_for(tables, quote, today) returns (_, rates) {
    wording.prices_nothing_unseen(change, quote.answers, tables, rates)
  }

  claim if succeeds and schedule.rates_for(tables, quote, today) returns (_, rates) {
    wording.sets_aside_no_other(change, quote.answers, tables, rates)
  }

  // So the checks on each write never refuse it.
  claim if succeeds {
    guarantee_rules.honors_guarantee(old quote, quote, tables, today)
      and guarantee_rules.is_kept_or_fair(old quote, quote, tables, today)
  }

  (rates_id, rates) = schedule.rates_for(tables, quote, today)
  wording.check_shown(change, tables, rates)
  match change {
    :save(answers, _) => save(edit quote, rates, answers, today)
    :reconfirm(names, _) => reconfirm(edit quote, rates, names, today)
    :renew => renew(edit quote, rates, today)
  }

  // If that ended a guarantee, the quote is now judged by today's table.
  (new_id, new_rates) = schedule.rates_for(tables, quote, today)
  if new_id != rates_id {
    wording.set_aside_unseen(edit quote, change, rates, new_rates)
  }

  quote.offer_guarantee(new_id, new_rates, today)
}

fn save(edit quote: Quote, rates: RateTable, answers: Map<Name, RawJson>, today: Date) {
  // It's accepted if each answer is one that its question takes, and then each is kept.
  claim succeeds == every name, raw in answers {
    rates.question(name) is some(question)
      and answer_json.read(question.answer, raw, today) returns _
  }

  claim if succeeds {
    every name, raw in answers {
      if rates.question(name) is some(question)
          and answer_json.read(question.answer, raw, today) returns value {
        quote.answers.get(name) is some(kept)
          and kept.value == value
          and kept.confirmed_on == today
          and not kept.must_resend
      }
    }
  }

  claim every id: Name {
    answers.has(id) or quote.answers.get(id) == (old quote.answers).get(id)
  }

  claim quote.guarantee
    == if old quote.guarantee is some(held)
        and today < held.expires_on
        and any id in held.relied_on {
          terms.is_changed_answer(held, id, rates, old quote.answers, quote.answers, today)
        } {
          none
        } else {
          old quote.guarantee
        }

  for name, raw in answers {
    field = "answers.{name}"
    question = find_question(rates, name, field)
    value = answer_json.read(question.answer, raw, today) catch e {
      fail error.with_field(e, field)
    }

    quote.save(question, value, today)
  }
}

fn reconfirm(edit quote: Quote, rates: RateTable, names: [Name], today: Date) {
  claim quote.guarantee == old quote.guarantee
  claim every id: Name {
    quote.answers.get(id)?.value == (old quote.answers).get(id)?.value
  }

  // It's accepted if each question has an answer that fits it, and only those are freshened.
  claim succeeds == every name in names { can_reconfirm(name, rates, old quote.answers) }
  claim if succeeds {
    every name in names { quote.answers.get(name)?.confirmed_on == today }
  }

  claim every id: Name {
    names.has(id) or quote.answers.get(id) == (old quote.answers).get(id)
  }

  for at, name in names {
    invariant every id: Name {
      can_reconfirm(id, rates, quote.answers) == can_reconfirm(id, rates, old quote.answers)
    }

    field = "questions[{at}]"
    if not quote.reconfirm(find_question(rates, name, field), today) {
      fail error.with_field(
        error.conflict("needs a new answer", code: "nothing_to_reconfirm"),
        field,
      )
    }
  }
}

spec fn can_reconfirm(id: Name, rates: RateTable, answers: Answers) -> Bool {
  rates.question(id) is some(question)
    and answers.get(id) is some(saved)
    and terms.fits(saved, question.answer)
}

fn renew(edit quote: Quote, rates: RateTable, today: Date) {
  if report.price_on(quote, rates, today).amount is none {
    fail error.conflict("the quote has no price to guarantee", code: "no_price")
  }

  quote.drop_expired_guarantee(today)
}

fn find_question(rates: RateTable, name: Str, field: Str) -> read Question {
  rates.question(name) else fail error.with_field(
    error.bad_request("isn't one of this quote's questions", code: "unknown_question"),
    field,
  )
}

pub fn assess(tables: Schedule, id: Str, quote: Quote, day: Date) -> Report {
  // Whatever has been published since, a guaranteed price is shown until it expires.
  claim if quote.guarantee is some(held) and day < held.expires_on {
    succeeds and result.price == Price { status: :guaranteed, amount: held.price }
  }

  // Any other price is by the table that's in force.
  claim if succeeds { terms.is_judged_by(quote, tables, result.rate_table, day) }
  claim if succeeds { is_before(day, result.next_change?.on) }

  // Before the next change, a guarantee still holds, or else the same table gives the same price.
  claim if succeeds and quote.guarantee_on(day) is some(held) {
    result.next_change?.on == some(held.expires_on)
  }

  claim if succeeds and quote.guarantee_on(day) is none {
    tables.row(result.rate_table) is some(row)
      and terms.is_right_price(result.price, row.rates, quote.answers, day)
      and terms.keeps_price_until(result.next_change?.on, row.rates, quote.answers, day)
      and every later: Date {
        if day <= later and is_before(later, result.next_change?.on) {
          every other: Text {
            schedule.start_of(tables, other) is not some(start) or start <= day or later < start
          }
        }
      }
  }

  // So what `on_day` claims of the questions holds for the table that the quote is judged by.
  claim if schedule.rates_for(tables, quote, day) returns (rates_id, rates) {
    succeeds
      and identical(
        result,
        report.on_day(id, quote, rates_id, rates, schedule.next_start(tables, day), day),
      )
  }

  // There's a report unless no table is in force.
  claim if fails {
    every rates_id: Text { is_before(day, schedule.start_of(tables, rates_id)) }
  }

  (rates_id, rates) = schedule.rates_for(tables, quote, day)
  report.on_day(id, quote, rates_id, rates, schedule.next_start(tables, day), day)
}

// If nobody does anything, a quote keeps its price on every day before the date that's given,
// whichever tables are scheduled.
pub proof fn price_holds_until_the_date_given(
  tables: Schedule,
  id: Str,
  quote: Quote,
  day: Date,
  later: Date,
) {
  require day <= later
  claim if assess(tables, id, quote, day) returns told
      and is_before(later, told.next_change?.on)
      and assess(tables, id, quote, later) returns shown {
    shown.price == told.price
  }

  if assess(tables, id, quote, day) returns told
      and is_before(later, told.next_change?.on)
      and assess(tables, id, quote, later) returns shown
      and quote.guarantee_on(day) is none {
    // That date is no later than the next table's, so both days are judged by the same one.
    schedule.stays_in_force(tables, told.rate_table, day, later)
    prove shown.rate_table == told.rate_table
  }
}
