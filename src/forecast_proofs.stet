// The terms and lemmas behind the claims in forecast.stet.
part of forecast

// Whether a date is no later than new rates, or than any change to an answer that's relevant on
// `day`.
spec fn is_soon_enough(
  on: Date?,
  questions: [Question],
  answers: Answers,
  new_rates_on: Date?,
  day: Date,
) -> Bool {
  (new_rates_on is not some(start) or not is_before(start, on))
    and every change in changes_to_relevant(questions, answers, day) {
      not is_before(change.on, on)
    }
}

// A birthday or a dropped event has to change the factor of an answer that has been relevant.
spec fn is_warranted(
  reason: Reason,
  on: Date,
  questions: [Question],
  answers: Answers,
  day: Date,
) -> Bool {
  reason.cause is not :anniversary | :event_drops_out or any since: Date {
    day <= since < on and any at in 0..questions.size {
      terms.applies(questions, at, answers, since)
        and terms.is_aging_of(reason, questions[at])
        and terms.changes_factor(questions[at], answers, since, on)
    }
  }
}

// Whether the answer keeps the factor that it has on `day` until one of its own that's listed.
spec fn foresees(changes: [Upcoming], question: Question, answers: Answers, day: Date) -> Bool {
  every later: Date {
    if day <= later and terms.changes_factor(question, answers, day, later) {
      any change in changes {
        change.on <= later and terms.is_aging_of(change.reason, question)
      }
    }
  }
}

// Whether `changes` has what `changes_to_relevant` has to list for the question at this position.
spec fn has_changes_to(
  changes: [Upcoming],
  questions: [Question],
  at: Int,
  answers: Answers,
  day: Date,
  earlier: Date?,
) -> Bool {
  if not terms.applies(questions, at, answers, day) { return true }
  if earlier is some(since) {
    terms.applies(questions, at, answers, since) or foresees(changes, questions[at], answers, day)
  } else {
    foresees(changes, questions[at], answers, day)
      and (going_stale(questions[at], answers, day) is not some(change) or changes.has(change))
  }
}

// Whether the answer asks the same on any two days from `day` on that have no turn between them.
spec fn has_every_turn(
  turns: [Upcoming],
  question: Question,
  questions: [Question],
  answers: Answers,
  day: Date,
) -> Bool {
  every from: Date {
    every later: Date {
      if day <= from <= later
          and not terms.asks_the_same(question, questions, answers, from, later) {
        any turn in turns { from < turn.on <= later }
      }
    }
  }
}

// Whether no answer that's relevant on `from` has a turn between then and `until`.
spec fn has_no_turn(
  turns: [List<Upcoming>],
  questions: [Question],
  answers: Answers,
  from: Date,
  until: Date?,
) -> Bool {
  every at, own in turns {
    if terms.applies(questions, at, answers, from) {
      every turn in own { turn.on <= from or not is_before(turn.on, until) }
    }
  }
}

// Whether the price on `on` is still that of `day`, and `changes` foresees each answer that's then
// relevant.
spec fn is_settled_on(
  changes: [Upcoming],
  rates: RateTable,
  answers: Answers,
  day: Date,
  on: Date,
) -> Bool {
  terms.has_same_price(rates, answers, day, on) and every at, question in rates.questions {
    if terms.applies(rates.questions, at, answers, on) { foresees(changes, question, answers, on) }
  }
}

spec fn is_settled(
  changes: [Upcoming],
  rates: RateTable,
  answers: Answers,
  day: Date,
  through: Date,
) -> Bool {
  every on: Date {
    if day <= on <= through { is_settled_on(changes, rates, answers, day, on) }
  }
}

// Nothing happens before the next turn or change.
proof fn settles_until(
  changes: [Upcoming],
  turns: [List<Upcoming>],
  rates: RateTable,
  answers: Answers,
  day: Date,
  from: Date,
  until: Date?,
) {
  require day <= from, is_settled(changes, rates, answers, day, from)
  require turns.size == rates.questions.size
  require every at, question in rates.questions {
    has_every_turn(turns[at], question, rates.questions, answers, day)
  }

  require has_no_turn(turns, rates.questions, answers, from, until)
  require every change in changes { not is_before(change.on, until) }
  claim every on: Date {
    if day <= on and is_before(on, until) { is_settled_on(changes, rates, answers, day, on) }
  }

  prove is_settled_on(changes, rates, answers, day, from)
  prove every on: Date {
    if from <= on and is_before(on, until) { is_settled_on(changes, rates, answers, day, on) }
  } by {
    if from <= on and is_before(on, until) {
      relevance_lasts(rates.questions, answers, from, on, rates.questions.size)
      same_premium(rates, answers, from, on)
    }
  }
}

// A turn that leaves the price alone is settled once the answers that it brings in are foreseen.
proof fn settles_a_turn(
  before: [Upcoming],
  changes: [Upcoming],
  rates: RateTable,
  answers: Answers,
  day: Date,
  from: Date,
  turn: Date,
) {
  require day <= from < turn, terms.has_same_price(rates, answers, day, turn)
  require every on: Date {
    if day <= on < turn { is_settled_on(before, rates, answers, day, on) }
  }

  require every change in before { turn < change.on and changes.has(change) }
  require every at, question in rates.questions {
    if terms.applies(rates.questions, at, answers, turn)
        and not terms.applies(rates.questions, at, answers, from) {
      foresees(changes, question, answers, turn)
    }
  }

  claim is_settled(changes, rates, answers, day, turn)

  prove is_settled_on(before, rates, answers, day, from)
}

// If the relevant answers ask the same, no other question becomes relevant either.
proof fn relevance_lasts(
  questions: [Question],
  answers: Answers,
  day: Date,
  later: Date,
  count: Int,
) {
  require 0 <= count <= questions.size
  require every at, question in questions {
    if terms.applies(questions, at, answers, day) {
      terms.asks_the_same(question, questions, answers, day, later)
    }
  }

  claim every at in 0..count {
    terms.applies(questions, at, answers, later) == terms.applies(questions, at, answers, day)
  }

  if count > 0 { relevance_lasts(questions, answers, day, later, count - 1) }
}

proof fn same_premium(rates: RateTable, answers: Answers, day: Date, later: Date) {
  require every at in 0..rates.questions.size {
    terms.applies(rates.questions, at, answers, later)
      == terms.applies(rates.questions, at, answers, day)
  }

  require every at, question in rates.questions {
    if terms.applies(rates.questions, at, answers, day) {
      terms.has_fresh_answer(question, answers, later)
          == terms.has_fresh_answer(question, answers, day)
        and not terms.changes_factor(question, answers, day, later)
    }
  }

  claim terms.has_same_price(rates, answers, day, later)

  prove every at in 0..rates.questions.size {
    terms.is_due(rates.questions, at, answers, later)
      == terms.is_due(rates.questions, at, answers, day)
  }

  prove terms.factors(rates.questions, answers, later)
    == terms.factors(rates.questions, answers, day)
}
