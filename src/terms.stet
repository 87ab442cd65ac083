// The terms that the claims use, worked out from NOTES.md and README.md. They call none of the code
// that they judge, so a slip there can't change both. Keep it that way, however alike they look.
// The one ordinary function of ours that they call is `RateTable.question`, which has its own
// claims.
import big
import time { Date }
import ./answer { Answer, Value }
import ./calendar { is_before }
import ./forecast { NextChange, Reason }
import ./policy { Policy }
import ./quote { Guarantee, Quote }
import ./rate_table { Band, Kind, Name, Premium, Question, RateTable, Test }
import ./report { AskReason, Price }
import ./review { Answers }
import ./schedule { Schedule, is_in_force }

// Someone born on February 29 is a year older on March 1.
pub spec fn age_on(born: Date, day: Date) -> Int {
  has_had_birthday = born.month < day.month or born.month == day.month and born.day <= day.day
  day.year - born.year - if has_had_birthday { 0 } else { 1 }
}

// An event counts until the same day of the month, that many months later.
pub spec fn counts_on(event: Date, months: Int, day: Date) -> Bool {
  (this_month, last_month) = (day.year * 12 + day.month, event.year * 12 + event.month + months)
  this_month < last_month or this_month == last_month and day.day < event.day
}

// Whether this answers the question as it's now put.
pub spec fn fits(saved: Answer, kind: Kind) -> Bool {
  not saved.must_resend and match kind {
    :choice(choice) => saved.value is :option(name) and choice.options.has(name)
    :number(_) => saved.value is :number(_)
    :years_since(_) => saved.value is :date(_)
    :events(recent) =>
      saved.value is :dates(_) and saved.months_asked is some(asked) and asked >= recent.months
    :text => saved.value is :text(_)
  }
}

// Whether both tables have this question, with the same prompt, and take the same answers to it.
pub spec fn is_put_alike(id: Name, shown: RateTable, rates: RateTable) -> Bool {
  shown.question(id) is some(was)
    and rates.question(id) is some(now)
    and was.prompt == now.prompt
    and match (was.answer, now.answer) {
      (:choice(old_choice), :choice(choice)) => old_choice.options.keys() == choice.options.keys()
      (:events(old_recent), :events(recent)) => old_recent.months == recent.months
      (:number(_), :number(_)) | (:years_since(_), :years_since(_)) | (:text, :text) => true
      else => false
    }
}

// Whether a list of events is taken to be complete for that day.
pub spec fn accounts_for(saved: Answer, day: Date) -> Bool {
  saved.months_asked is some(months)
    and day <= saved.confirmed_on
    and counts_on(day, months, saved.confirmed_on)
}

// A list that's given today accounts only for days that the applicant was asked about, either now
// or when they gave the same list before.
pub spec fn has_no_blind_spot(was: Answer?, now: Answer, kind: Kind, today: Date) -> Bool {
  every day: Date {
    if accounts_for(now, day) {
      kind is :events(recent) and counts_on(day, recent.months, today)
        or was is some(earlier) and earlier.value == now.value and accounts_for(earlier, day)
    }
  }
}

// An answer that's repeated still answers every question that it did, in any table. The exception
// is a list of events whose question doesn't look back to when it was last confirmed.
pub spec fn answers_as_much(was: Answer?, now: Answer, kind: Kind, today: Date) -> Bool {
  earlier = was else return true
  leaves_a_gap = kind is :events(recent)
    and not (earlier.confirmed_on <= today
      and counts_on(earlier.confirmed_on, recent.months, today))
  earlier.value != now.value or not fits(now, kind) or leaves_a_gap or every other: Kind {
    if fits(earlier, other) { fits(now, other) }
  }
}

// The number, the age or the count of recent events.
pub spec fn amount_on(saved: Answer, kind: Kind, day: Date) -> Int? {
  match (saved.value, kind) {
    (:number(amount), _) => amount
    (:date(born), _) => age_on(born, day)
    (:dates(events), :events(recent)) => events.count(event => counts_on(event, recent.months, day))
    else => none
  }
}

pub spec fn is_within(amount: Int, from: Int, to: Int?) -> Bool {
  amount >= from and not (to is some(last) and amount > last)
}

// An answer meets a follow-up's condition even if it's stale.
pub spec fn meets(test: Test, question: Question, answers: Answers, day: Date) -> Bool {
  answers.get(question.id) is some(saved) and fits(saved, question.answer) and match test {
    :one_of(names) => saved.value is :option(name) and names.has(name)
    :range(range) => amount_on(saved, question.answer, day) is some(amount)
      and is_within(amount, range.from, range.to)
  }
}

// A follow-up applies only if the question that it follows does, all the way up the chain.
pub spec fn applies(questions: [Question], at: Int, answers: Answers, day: Date) -> Bool {
  decreases at

  question = questions.get(at) else return false
  condition = question.only_if else return true
  any parent in 0..at {
    questions[parent].id == condition.question
      and applies(questions, parent, answers, day)
      and meets(condition.matches, questions[parent], answers, day)
  }
}

// Whether there's an answer to the question as it's now put, which is within its life span.
pub spec fn has_fresh_answer(question: Question, answers: Answers, day: Date) -> Bool {
  answers.get(question.id) is some(saved)
    and fits(saved, question.answer)
    and time.epoch_day(day) < time.epoch_day(saved.confirmed_on) + question.life_days
}

// Whether the question at this position has to be asked.
pub spec fn is_due(questions: [Question], at: Int, answers: Answers, day: Date) -> Bool {
  applies(questions, at, answers, day) and not has_fresh_answer(questions[at], answers, day)
}

// Whether it's relevant, and needn't be asked again.
pub spec fn stands(questions: [Question], at: Int, answers: Answers, day: Date) -> Bool {
  applies(questions, at, answers, day) and has_fresh_answer(questions[at], answers, day)
}

// A question that's due, with the reason for asking it.
pub spec fn asking(question: Question, answers: Answers) -> (Name, AskReason?) {
  saved = answers.get(question.id) else return (question.id, :unanswered)
  (question.id, if fits(saved, question.answer) { :stale } else { :question_changed })
}

// An answer's factor in ten-thousandths, or 0 if it's declined or there's no answer that fits.
pub spec fn factor_of(question: Question, answers: Answers, day: Date) -> Int {
  saved = answers.get(question.id) else return 0
  if not fits(saved, question.answer) { return 0 }
  amount = amount_on(saved, question.answer, day)
  match question.answer {
    :choice(choice) => if saved.value is :option(name)
        and choice.options.get(name) is some(some(factor)) {
      factor.units
    } else {
      0
    }
    :number(banded) | :years_since(banded) => factor_in(banded.bands, amount)
    :events(recent) => factor_in(recent.bands, amount)
    :text => 10_000
  }
}

pub spec fn factor_in(bands: [Band], amount: Int?) -> Int {
  number = amount else return 0
  at = bands.find_where(band => is_within(number, band.from, band.to)) else return 0
  bands[at].factor.units
}

// One for each relevant question, and none for any other.
pub spec fn factors(questions: [Question], answers: Answers, day: Date) -> [Int] {
  range_list(0, questions.size)
    .filter(at => applies(questions, at, answers, day))
    .map(at => factor_of(questions[at], answers, day))
}

pub spec fn product(numbers: [Int]) -> Int {
  claim if every number in numbers { number > 0 } { result > 0 }

  last = numbers.last() else return 1
  product(numbers[..numbers.size - 1]) * last
}

// The base times the factors, to the nearest cent, with half a cent going up.
pub spec fn cents_for(base: Premium, units: [Int]) -> Int {
  scale = big.power(10_000, units.size)
  (2 * base.units * product(units) + scale) / (2 * scale)
}

pub spec fn needs_answers(questions: [Question], answers: Answers, day: Date) -> Bool {
  any at in 0..questions.size { is_due(questions, at, answers, day) }
}

pub spec fn has_declined_answer(questions: [Question], answers: Answers, day: Date) -> Bool {
  any at in 0..questions.size {
    applies(questions, at, answers, day) and factor_of(questions[at], answers, day) == 0
  }
}

// The premium in cents, or none if the applicant is declined or still has questions to answer.
pub spec fn premium_on(rates: RateTable, answers: Answers, day: Date) -> Int? {
  if needs_answers(rates.questions, answers, day) { return none }
  if has_declined_answer(rates.questions, answers, day) { return none }
  cents = cents_for(rates.base_premium, factors(rates.questions, answers, day))
  if cents > rates.max_premium.units { none } else { max(cents, rates.min_premium.units) }
}

// Whether the premium is the same on both days, or else the reason why there's none.
pub spec fn has_same_price(rates: RateTable, answers: Answers, day: Date, later: Date) -> Bool {
  premium_on(rates, answers, later) == premium_on(rates, answers, day)
    and needs_answers(rates.questions, answers, later)
      == needs_answers(rates.questions, answers, day)
}

// Whether this answer has a different factor on the two days. Being declined counts as one.
pub spec fn changes_factor(question: Question, answers: Answers, day: Date, later: Date) -> Bool {
  factor_of(question, answers, later) != factor_of(question, answers, day)
}

// Whether, on both days, this answer is equally fresh and meets the same follow-ups' conditions.
pub spec fn asks_the_same(
  question: Question,
  questions: [Question],
  answers: Answers,
  day: Date,
  later: Date,
) -> Bool {
  has_fresh_answer(question, answers, later) == has_fresh_answer(question, answers, day)
    and every other in questions {
      if other.only_if is some(condition) and condition.question == question.id {
        meets(condition.matches, question, answers, later)
          == meets(condition.matches, question, answers, day)
      }
    }
}

// Whether this is the reason for a birthday of this question's answer, or an event dropping out of
// it.
pub spec fn is_aging_of(reason: Reason, question: Question) -> Bool {
  reason.question == some(question.id)
    and if question.answer is :events(_) {
      reason.cause is :event_drops_out
    } else {
      reason.cause is :anniversary
    }
}

// Whether, left alone, the answers have the same price on every day before `until`.
pub spec fn keeps_price_until(until: Date?, rates: RateTable, answers: Answers, day: Date) -> Bool {
  every later: Date {
    if day <= later and is_before(later, until) { has_same_price(rates, answers, day, later) }
  }
}

// Once an answer is relevant, a change to its factor is never passed over, or left out of the
// reasons.
pub spec fn passes_over_no_factor(
  told: NextChange?,
  questions: [Question],
  answers: Answers,
  day: Date,
) -> Bool {
  every since: Date {
    every at, question in questions {
      if day <= since and applies(questions, at, answers, since) {
        every later: Date {
          if since <= later
              and is_before(since, told?.on)
              and changes_factor(question, answers, since, later) {
            told is some(next)
              and (next.on < later
                or next.on == later
                  and any reason in next.reasons { is_aging_of(reason, question) })
          }
        }
      }
    }
  }
}

// What's shown when no guarantee holds.
pub spec fn is_right_price(shown: Price, rates: RateTable, answers: Answers, day: Date) -> Bool {
  if premium_on(rates, answers, day) is some(cents) {
    shown.status is :current and shown.amount is some(amount) and amount.units == cents
  } else if needs_answers(rates.questions, answers, day) {
    shown == Price { status: :needs_answers }
  } else {
    shown == Price { status: :declined }
  }
}

// Whether `events` adds one to `original` that wasn't already too old on the day of issue.
pub spec fn adds_an_event(original: [Date], events: [Date], months: Int, issued_on: Date) -> Bool {
  any event: Date {
    events.count_of(event) > original.count_of(event) and counts_on(event, months, issued_on)
  }
}

// Whether it leaves out one that still counts.
pub spec fn omits_an_event(original: [Date], events: [Date], months: Int, today: Date) -> Bool {
  any event: Date {
    events.count_of(event) < original.count_of(event) and counts_on(event, months, today)
  }
}

// Whether a new answer changes a fact that `held` relied on. Repeating the saved one never does,
// even if the clock has been set back. A different list is compared with the one that it was given
// for.
pub spec fn is_changed(
  held: Guarantee,
  question: Question,
  was: Value,
  now: Value,
  today: Date,
) -> Bool {
  if was == now { return false }
  (:events(recent), :dates(_), :dates(events)) = (question.answer, was, now) else return true
  original = held.lists.get(question.id) else return true
  adds_an_event(original, events, recent.months, held.issued_on)
    or omits_an_event(original, events, recent.months, today)
}

// Whether this question's answer goes into the price.
pub spec fn is_rated(questions: [Question], at: Int, answers: Answers, day: Date) -> Bool {
  stands(questions, at, answers, day) and questions[at].answer is not :text
}

// Whether `lists` has each of these answers that's a list of events, and none of the others.
pub spec fn has_the_lists(lists: Map<Name, List<Date>>, ids: [Name], answers: Answers) -> Bool {
  every id in ids {
    if answers.get(id) is some(saved) and saved.value is :dates(events) {
      lists.get(id) == some(events)
    } else {
      not lists.has(id)
    }
  }
}

// A guarantee that's given on `day` is for that day's price, lasts for as long as the table says,
// relies on the answers that went into the price and no others, and keeps the lists among them.
pub spec fn is_fair_offer(given: Guarantee, rates: RateTable, answers: Answers, day: Date) -> Bool {
  premium_on(rates, answers, day) is some(cents)
    and given.price.units == cents
    and given.issued_on == day
    and time.epoch_day(given.expires_on) == time.epoch_day(day) + rates.guarantee_days
    and given.relied_on
      == range_list(0, rates.questions.size)
        .filter(at => is_rated(rates.questions, at, answers, day))
        .map(at => rates.questions[at].id)
    and has_the_lists(given.lists, given.relied_on, answers)
}

// Whether the answer to this question, as `rates` puts it, says something else than it did.
pub spec fn is_changed_answer(
  held: Guarantee,
  id: Name,
  rates: RateTable,
  was: Answers,
  now: Answers,
  today: Date,
) -> Bool {
  rates.question(id) is some(question)
    and was.get(id) is some(saved)
    and now.get(id) is some(sent)
    and is_changed(held, question, saved.value, sent.value, today)
}

// While a guarantee holds, its own table puts the questions. Otherwise the one in force does.
pub spec fn is_judged_by(quote: Quote, tables: Schedule, id: Str, day: Date) -> Bool {
  if quote.guarantee is some(held) and day < held.expires_on {
    id == held.rate_table
  } else {
    is_in_force(tables, id, day)
  }
}

// Whether the quote has a guarantee that holds, and these answers lack or change a fact that it
// relied on.
pub spec fn contradicts(quote: Quote, answers: Answers, tables: Schedule, today: Date) -> Bool {
  quote.guarantee is some(held) and today < held.expires_on and any id in held.relied_on {
    quote.answers.has(id) and not answers.has(id)
      or tables.row(held.rate_table) is some(row)
        and is_changed_answer(held, id, row.rates, quote.answers, answers, today)
  }
}

// Whether the quote has the guarantee that today's table gives, or none if that gives no price.
pub spec fn has_todays_offer(quote: Quote, tables: Schedule, today: Date) -> Bool {
  any id: Text {
    is_in_force(tables, id, today) and tables.row(id) is some(row) and match quote.guarantee {
      some(given) =>
        given.rate_table == id and is_fair_offer(given, row.rates, quote.answers, today)
      none => premium_on(row.rates, quote.answers, today) is none
    }
  }
}

// Whether the table declines a relevant answer that the guarantee didn't rely on.
pub spec fn declines_another_answer(
  held: Guarantee,
  questions: [Question],
  answers: Answers,
  day: Date,
) -> Bool {
  any at in 0..questions.size {
    applies(questions, at, answers, day)
      and not held.relied_on.has(questions[at].id)
      and factor_of(questions[at], answers, day) == 0
  }
}

// What the quote can be bought for in cents, or none if it can't be.
pub spec fn cents_to_buy(quote: Quote, rates: RateTable, day: Date) -> Int? {
  if needs_answers(rates.questions, quote.answers, day) { return none }
  if quote.guarantee is some(held) and day < held.expires_on {
    if declines_another_answer(held, rates.questions, quote.answers, day) { return none }
    return held.price.units
  }

  premium_on(rates, quote.answers, day)
}

// Whether the answer at this position stands, or a guarantee that holds relied on it.
pub spec fn goes_in_policy(questions: [Question], at: Int, quote: Quote, day: Date) -> Bool {
  stands(questions, at, quote.answers, day)
    or quote.guarantee is some(held)
      and day < held.expires_on
      and questions.get(at) is some(question)
      and held.relied_on.has(question.id)
}

// Whether `kept` has those answers, just as they were saved, and no others.
pub spec fn has_answers_sold_on(
  kept: Answers,
  questions: [Question],
  quote: Quote,
  day: Date,
) -> Bool {
  (every at in 0..questions.size {
    if goes_in_policy(questions, at, quote, day) { kept.has(questions[at].id) }
  })
    and every id, answer in kept {
      quote.answers.get(id) == some(answer) and any at in 0..questions.size {
        questions[at].id == id and goes_in_policy(questions, at, quote, day)
      }
    }
}

pub spec fn is_a_year_after(end: Date, start: Date) -> Bool {
  end.year == start.year + 1
    and if start.month == 2 and start.day == 29 {
      end.month == 3 and end.day == 1
    } else {
      end.month == start.month and end.day == start.day
    }
}

// Whether this is what the quote is sold as today, by the table that it's judged by.
pub spec fn is_sold_as(policy: Policy, quote: Quote, rates: RateTable, today: Date) -> Bool {
  cents_to_buy(quote, rates, today) is some(cents)
    and policy.amount.units == cents
    and (policy.price_was is :guaranteed)
      == (quote.guarantee is some(held) and today < held.expires_on)
    and policy.bought_on == today
    and is_a_year_after(policy.ends_on, policy.starts_on)
    and policy.cancelled_on is none
    and has_answers_sold_on(policy.answers, rates.questions, quote, today)
}

pub spec fn may_start(starts_on: Date, today: Date) -> Bool {
  time.epoch_day(today) <= time.epoch_day(starts_on) <= time.epoch_day(today) + 30
}

// The day of purchase is the first of the 14.
pub spec fn is_in_time_to_cancel(policy: Policy, today: Date) -> Bool {
  time.epoch_day(today) <= time.epoch_day(policy.bought_on) + 13
}
