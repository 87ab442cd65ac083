// One applicant's saved quote, and the only ways in which it can change.
part quote_proofs

import time { Date }
import server/store
import ./answer { Answer, Value }
import ./pricing
import ./rate_table { Name, Premium, Question, RateTable }
import ./review { Answers, Status }
import ./terms

// `expires_on` is the first day that it doesn't cover. `rate_table` is the id of the table that it
// was priced from, and `relied_on` names the questions whose answers went into that price.
// `lists` has those of the answers that are lists of events, as they were when it was given.
pub data Guarantee {
  price: Premium,
  rate_table: Text,
  issued_on: Date,
  expires_on: Date,
  relied_on: List<Name>,
  lists: Map<Name, List<Date>> = Map(),
}

pub fn Guarantee.holds_on(self, day: Date) -> Bool { day < @expires_on }

// Whether this change to an answer that it relied on leaves the facts as they were. Someone who is
// asked again for their claims rightly leaves out one that has dropped out since, but one that they
// add should have gone into the price, unless it was too old even then.
pub fn Guarantee.allows(self, question: Question, was: Value, now: Value, today: Date) -> Bool {
  claim result == not terms.is_changed(self, question, was, now, today)

  if was == now { return true }
  (:events(recent), :dates(_), :dates(events)) = (question.answer, was, now) else return false
  original = @lists.get(question.id) else return false
  not answer.has_more_recent(events, original, recent.months, @issued_on)
    and not answer.has_more_recent(original, events, recent.months, today)
}

// An expired guarantee is kept, since that's what stops the next save from starting another.
pub type Quote {
  pub readonly answers: Answers = Map(),
  pub readonly guarantee: Guarantee? = none,
  pub readonly saved_on: Date,
}

pub Quote is store.Row {
  version = 2

  // The list that's saved now stands in for the one that the guarantee was given for.
  fn upgrade(take old: QuoteV1) -> Quote {
    guarantee =
      old.guarantee.map(held => Guarantee { ..held, lists: lists_in(held.relied_on, old.answers) })
    Quote { answers: old.answers, guarantee, saved_on: old.saved_on }
  }
}

// A quote from before guarantees kept their lists.
data QuoteV1 { answers: Answers = Map(), guarantee: Guarantee? = none, saved_on: Date }
pub QuoteV1 is store.Row

pub fn Quote.new(today: Date) -> Quote { Quote { saved_on: today } }

pub fn Quote.guarantee_on(self, day: Date) -> read Guarantee? {
  if @guarantee is some(held) and held.holds_on(day) { held } else { none }
}

pub fn Quote.save(edit self, question: Question, take value: Value, today: Date) {
  // A guarantee that holds ends if a fact that it relied on changes. Any other is untouched.
  claim @guarantee
    == if old @guarantee is some(held)
        and today < held.expires_on
        and held.relied_on.has(question.id)
        and (old @answers).get(question.id) is some(saved)
        and terms.is_changed(held, question, saved.value, old value, today) {
          none
        } else {
          old @guarantee
        }

  // Sending the same answer again, or one that the price didn't use, never costs the guarantee.
  claim if (old @answers).get(question.id)?.value == some(old value) {
    @guarantee == old @guarantee
  }

  claim if old @guarantee is some(held) and not held.relied_on.has(question.id) {
    @guarantee == old @guarantee
  }

  // Nobody keeps a guarantee after changing an option, a number or a date that it relied on.
  claim if old @guarantee is some(held)
      and today < held.expires_on
      and held.relied_on.has(question.id)
      and (old @answers).get(question.id) is some(saved)
      and saved.value != old value
      and saved.value is not :dates(_) {
    @guarantee is none
  }

  // A guarantee that survives a different list has been told of nothing that it should have
  // counted.
  claim if @guarantee is some(held)
      and today < held.expires_on
      and held.relied_on.has(question.id)
      and held.lists.get(question.id) is some(original)
      and (old @answers).get(question.id) is some(saved)
      and saved.value != old value
      and question.answer is :events(recent)
      and old value is :dates(events) {
    every event in events {
      if terms.counts_on(event, recent.months, held.issued_on) {
        events.count_of(event) <= original.count_of(event)
      }
    }
  }

  // Going back to the list that it was given for, less any that have dropped out, never costs it.
  claim if old @guarantee is some(held)
      and held.lists.get(question.id) is some(original)
      and (old @answers).get(question.id)?.value is some(:dates(_))
      and question.answer is :events(recent)
      and old value is :dates(events)
      and every event: Date {
        events.count_of(event) == original.count_of(event)
          or events.count_of(event) < original.count_of(event)
            and not terms.counts_on(event, recent.months, today)
      } {
    @guarantee == old @guarantee
  }

  // The answer is kept, with today's date, and the others are left alone.
  claim @answers.get(question.id) is some(kept)
    and kept.value == old value
    and kept.confirmed_on == today
    and not kept.must_resend
  claim question.answer is not :events(recent)
    or @answers.get(question.id)?.months_asked is some(asked) and asked >= recent.months
  claim every id: Name {
    id == question.id or @answers.get(id) == (old @answers).get(id)
  }

  claim @saved_on == today

  // Repeating an answer doesn't get it asked again, nor stretch it over days that nobody asked
  // about.
  claim @answers.get(question.id) is some(kept)
    and terms.answers_as_much((old @answers).get(question.id), kept, question.answer, today)
    and terms.has_no_blind_spot((old @answers).get(question.id), kept, question.answer, today)

  if @is_contradicted(question, value, today) { @guarantee = none }
  @answers[question.id] = Answer.given(question, value, today, @answers.get(question.id))
  @saved_on = today
}

fn Quote.is_contradicted(self, question: Question, value: Value, today: Date) -> Bool {
  @guarantee_on(today) is some(held)
    and held.relied_on.has(question.id)
    and @answers.get(question.id) is some(saved)
    and not held.allows(question, saved.value, value, today)
}

// Starts an answer's life span again. Returns false if there's no answer to the question as it's
// now put.
pub fn Quote.reconfirm(edit self, question: Question, today: Date) -> Bool {
  claim @guarantee == old @guarantee
  claim every id: Name { @answers.get(id)?.value == (old @answers).get(id)?.value }
  claim every id: Name {
    id == question.id or @answers.get(id) == (old @answers).get(id)
  }

  claim result == terms.has_fresh_answer(question, @answers, today)
  claim result
    == ((old @answers).get(question.id) is some(saved) and terms.fits(saved, question.answer))
  claim if result {
    @answers.get(question.id)?.confirmed_on == today
  } else {
    identical(self, old self)
  }

  // Repeating an answer doesn't get it asked again, nor stretch it over days that nobody asked
  // about.
  claim if result {
    @answers.get(question.id) is some(kept)
      and terms.answers_as_much((old @answers).get(question.id), kept, question.answer, today)
      and terms.has_no_blind_spot((old @answers).get(question.id), kept, question.answer, today)
  }

  saved = @answers.get(question.id) else return false
  if saved.fact_on(question.answer, today) is none { return false }
  @answers[question.id] = Answer.given(question, copy saved.value, today, saved)
  @saved_on = today
  true
}

// Keeps a saved answer from fitting any question, until it's sent again.
pub fn Quote.set_aside(edit self, id: Name) {
  edit saved = @answers.get(id) else panic("only a saved answer can be set aside")
  saved.must_resend = true
}

// Makes way for a new guarantee.
pub fn Quote.drop_expired_guarantee(edit self, today: Date) {
  claim identical(@answers, old @answers) and @saved_on == old @saved_on
  claim @guarantee
    == if old @guarantee is some(held) and today < held.expires_on { old @guarantee } else { none }

  if @guarantee_on(today) is none { @guarantee = none }
}

// Guarantees today's price, if there is one and the quote has no guarantee, even an expired one.
pub fn Quote.offer_guarantee(edit self, rates_id: Str, rates: RateTable, today: Date) {
  claim if old @guarantee is not none { identical(self, old self) }
  claim identical(@answers, old @answers) and @saved_on == old @saved_on

  // A new guarantee is given exactly when there's a price, and is for that price.
  claim if old @guarantee is none {
    if @guarantee is some(given) {
      terms.is_fair_offer(given, rates, @answers, today) and given.rate_table == rates_id
    } else {
      terms.premium_on(rates, @answers, today) is none
    }
  }

  if @guarantee is not none { return }
  :priced(price) = pricing.rate(rates, @answers, today) else return
  relied_on = rated_questions(rates.questions, @answers, today)
  @guarantee = Guarantee {
    price,
    rate_table: rates_id,
    issued_on: today,
    expires_on: today.plus_days(rates.guarantee_days)
      else panic("the clock is near the year 10000"),
    relied_on,
    lists: lists_in(relied_on, @answers),
  }
}

pub fn lists_in(ids: [Name], answers: Answers) -> Map<Name, List<Date>> {
  claim terms.has_the_lists(result, ids, answers)

  var lists = Map<Name, List<Date>>()
  for id in ids {
    if answers.get(id)?.value is some(:dates(events)) { lists[id] = events }
  }

  lists
}

pub fn rated_questions(questions: [Question], answers: Answers, day: Date) -> List<Name> {
  claim result
    == range_list(0, questions.size)
      .filter(at => terms.is_rated(questions, at, answers, day))
      .map(at => questions[at].id)

  var ids = List<Name>()
  for at, status in review.statuses(questions, answers, day) {
    if status is :stands(fact) and fact is not :unrated { ids.push(questions[at].id) }
  }

  ids
}
