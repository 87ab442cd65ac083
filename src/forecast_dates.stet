// The dates that each answer has coming, which are of two kinds. A change is always reported, as
// when the answer gets another factor. A turn is reported only if it moves the price. It's a day on
// which the answer keeps its factor, but goes stale, or has one of its follow-ups come or go.
part of forecast

// A change or a turn.
data Upcoming { on: Date, reason: Reason }

// The next day on which each relevant answer goes stale, and the next on which its factor changes.
// With an `earlier` day, it's just the factors of those that have become relevant since, as their
// going stale is only a turn.
fn changes_to_relevant(
  questions: [Question],
  answers: Answers,
  day: Date,
  earlier: Date? = none,
) -> List<Upcoming> {
  claim every change in result {
    day < change.on and is_warranted(change.reason, change.on, questions, answers, day)
  }

  claim every at in 0..questions.size {
    has_changes_to(result, questions, at, answers, day, earlier)
  }

  was = earlier.map(since => review.statuses(questions, answers, since))
  var changes = List<Upcoming>()
  for at, status in review.statuses(questions, answers, day) {
    invariant every done in 0..at {
      has_changes_to(changes, questions, done, answers, day, earlier)
    }

    if status is :irrelevant or was is some(statuses) and statuses[at] is not :irrelevant {
      continue
    }

    if earlier is none and going_stale(questions[at], answers, day) is some(change) {
      changes.push(change)
    }

    if factor_change(questions[at], answers, day) is some(change) { changes.push(change) }
  }

  changes
}

fn going_stale(question: Question, answers: Answers, day: Date) -> Upcoming? {
  claim if result is some(change) {
    day < change.on and change.reason.cause is :answer_goes_stale
  }

  claim every later: Date {
    if day <= later {
      terms.has_fresh_answer(question, answers, later)
        == (terms.has_fresh_answer(question, answers, day) and is_before(later, result?.on))
    }
  }

  saved = try answers.get(question.id)
  if saved.fact_on(question.answer, day) is none { return none }
  on = try saved.stale_on(question)
  if on <= day { return none }
  Upcoming { on, reason: Reason { cause: :answer_goes_stale, question: question.id } }
}

// A birthday, or a day on which an event drops out.
fn aging(question: Question, on: Date) -> Upcoming {
  cause: Cause = if question.answer is :events(_) { :event_drops_out } else { :anniversary }
  Upcoming { on, reason: Reason { cause, question: question.id } }
}

// The first day after `day` on which the answer gets another factor. Being in no band counts as
// one.
fn factor_change(question: Question, answers: Answers, day: Date) -> Upcoming? {
  claim if result is some(change) {
    day < change.on
      and terms.is_aging_of(change.reason, question)
      and terms.changes_factor(question, answers, day, change.on)
  }

  claim every later: Date {
    if day <= later and is_before(later, result?.on) {
      not terms.changes_factor(question, answers, day, later)
    }
  }

  saved = try answers.get(question.id)
  ranges = question.answer.bands().map(band => band.range())
  factor = factor_on(saved, question.answer, day)
  var from = day
  loop {
    invariant day <= from and every later: Date {
      if day <= later <= from { not terms.changes_factor(question, answers, day, later) }
    }

    from = try saved.next_crossing(question.answer, ranges, from)
    if factor_on(saved, question.answer, from) != factor { return aging(question, from) }
  }
}

fn factor_on(saved: Answer, kind: Kind, day: Date) -> Factor? {
  pricing.factor_for(kind, try saved.fact_on(kind, day))
}

// All of an answer's turns after `day`.
fn turns_of(
  question: Question,
  questions: [Question],
  answers: Answers,
  day: Date,
) -> List<Upcoming> {
  claim has_every_turn(result, question, questions, answers, day)

  var turns = List<Upcoming>()
  saved = answers.get(question.id) else return turns
  if going_stale(question, answers, day) is some(turn) { turns.push(turn) }
  for on in crossings(saved, question.answer, follow_up_ranges(question, questions), day) {
    turns.push(aging(question, on))
  }

  turns
}

// Each day after `day` on which the answer enters or leaves one of these ranges.
fn crossings(saved: Answer, kind: Kind, ranges: [Range], day: Date) -> List<Date> {
  claim every start: Date {
    every end: Date {
      if day <= start <= end and crosses(saved, kind, ranges, start, end) {
        any on in result { start < on <= end }
      }
    }
  }

  var days = List<Date>(), from = day
  while saved.next_crossing(kind, ranges, from) is some(next) {
    invariant day <= from and every start: Date {
      every end: Date {
        if day <= start <= end <= from and crosses(saved, kind, ranges, start, end) {
          any on in days { start < on <= end }
        }
      }
    }

    if crosses(saved, kind, ranges, from, next) { days.push(next) }
    from = next
  }

  days
}

fn crosses(saved: Answer, kind: Kind, ranges: [Range], day: Date, later: Date) -> Bool {
  ranges.any(range => saved.is_in(range, kind, later) != saved.is_in(range, kind, day))
}

// The amounts for which each of this question's follow-ups applies.
fn follow_up_ranges(question: Question, questions: [Question]) -> List<Range> {
  claim every other in questions {
    if other.only_if is some(condition)
        and condition.question == question.id
        and condition.matches is :range(range) {
      result.has(range)
    }
  }

  questions.filter_map(other => {
    condition = try other.only_if
    if condition.question == question.id and condition.matches is :range(range) {
      range
    } else {
      none
    }
  })
}

// The turns after `day` of the answers that are then relevant. `turns` has each question's.
fn turns_after(
  turns: [List<Upcoming>],
  questions: [Question],
  answers: Answers,
  day: Date,
) -> List<Upcoming> {
  require turns.size == questions.size
  claim every turn in result { day < turn.on }
  claim every at, own in turns {
    if terms.applies(questions, at, answers, day) {
      every turn in own { turn.on <= day or result.has(turn) }
    }
  }

  var upcoming = List<Upcoming>()
  for at, status in review.statuses(questions, answers, day) {
    invariant every turn in upcoming { day < turn.on }

    if status is not :irrelevant { upcoming.append(turns[at].filter(turn => day < turn.on)) }
  }

  upcoming
}

fn first_date(changes: [Upcoming], turns: [Upcoming]) -> Date? {
  claim every change in changes { not is_before(change.on, result) }
  claim every turn in turns { not is_before(turn.on, result) }
  claim if result is some(on) {
    (any change in changes { change.on == on }) or any turn in turns { turn.on == on }
  }

  (changes.map(change => change.on) + turns.map(turn => turn.on)).min()
}

fn reasons_on(upcoming: [Upcoming], on: Date) -> List<Reason> {
  claim every item in upcoming { item.on != on or result.has(item.reason) }
  claim every reason in result {
    any item in upcoming { item.on == on and item.reason == reason }
  }

  upcoming.filter(item => item.on == on).map(item => item.reason)
}
