// The lemmas about what a guarantee relies on.
part of quote

// A guarantee relies on enough. Other answers that agree on those that it names can't have come to
// a different price, so nobody keeps it by changing one that it left out.
pub proof fn relied_on_decides_the_price(
  given: Guarantee,
  rates: RateTable,
  answers: Answers,
  others: Answers,
  day: Date,
) {
  require terms.is_fair_offer(given, rates, answers, day)
  require every id in given.relied_on { others.get(id) == answers.get(id) }
  claim if terms.premium_on(rates, others, day) is some(cents) { cents == given.price.units }
  claim terms.premium_on(rates, others, day) is not none
    or terms.needs_answers(rates.questions, others, day)

  spec questions = rates.questions

  // Every answer that went into the price is relied on, so `others` has the same ones.
  prove every at in 0..questions.size {
    if terms.is_rated(questions, at, answers, day) { given.relied_on.has(questions[at].id) }
  }

  rated_answers_decide_relevance(questions, answers, others, day, questions.size)
  if not terms.needs_answers(questions, others, day) {
    prove every at in 0..questions.size {
      if terms.applies(questions, at, answers, day) {
        terms.factor_of(questions[at], others, day) == terms.factor_of(questions[at], answers, day)
      }
    }

    prove terms.factors(questions, others, day) == terms.factors(questions, answers, day)
  }
}

// No follow-up hangs on a text, so the relevant answers that are rated decide which questions
// apply.
proof fn rated_answers_decide_relevance(
  questions: [Question],
  answers: Answers,
  others: Answers,
  day: Date,
  count: Int,
) {
  require 0 <= count <= questions.size
  require every at in 0..questions.size {
    if terms.applies(questions, at, answers, day) and questions[at].answer is not :text {
      others.get(questions[at].id) == answers.get(questions[at].id)
    }
  }

  claim every at in 0..count {
    terms.applies(questions, at, others, day) == terms.applies(questions, at, answers, day)
  }

  if count > 0 {
    rated_answers_decide_relevance(questions, answers, others, day, count - 1)
  }
}
