// Decides, for a given day, which questions are relevant and which of their answers still stand.
import time { Date }
import ./answer { Answer, Fact }
import ./rate_table { Name, Question, Test }
import ./terms { applies, has_fresh_answer }

pub type Answers = Map<Name, Answer>

pub type Status = irrelevant | unanswered | question_changed | stale(Fact) | stands(Fact)

pub fn Status.must_ask(self) -> Bool {
  match self {
    :unanswered | :question_changed | :stale(_) => true
    :irrelevant | :stands(_) => false
  }
}

// A stale answer is still the best that's known, so it keeps its follow-up questions relevant.
fn Status.passes(self, test: Test) -> Bool {
  (:stale(fact) | :stands(fact)) = self else return false
  match test {
    :one_of(names) => fact is :option(name) and names.has(name)
    :range(range) => fact is :amount(amount) and range.has(amount)
  }
}

// `earlier` has the statuses of the questions before this one.
fn is_relevant(question: Question, questions: [Question], earlier: [Status]) -> Bool {
  require earlier.size <= questions.size

  condition = question.only_if else return true
  any at in 0..earlier.size {
    questions[at].id == condition.question and earlier[at].passes(condition.matches)
  }
}

pub fn status_if_relevant(question: Question, answers: Answers, day: Date) -> Status {
  status_as_of(question, answers, fact_on: day, fresh_on: day)
}

// The same, with the answer's fact and its freshness each taken from a day of its own. That's for
// `forecast.rate_without`, which holds one of them back to see whether it matters.
pub fn status_as_of(question: Question, answers: Answers, fact_on: Date, fresh_on: Date) -> Status {
  answer = answers.get(question.id) else return :unanswered
  fact = answer.fact_on(question.answer, fact_on) else return :question_changed
  if answer.is_stale(question, fresh_on) { :stale(fact) } else { :stands(fact) }
}

// Returns the status of each question, in order.
pub fn statuses(questions: [Question], answers: Answers, day: Date) -> List<Status> {
  claim result.size == questions.size

  // A question is asked exactly when it's relevant and has no fresh answer.
  claim every at, question in questions {
    result[at].must_ask()
      == (applies(questions, at, answers, day) and not has_fresh_answer(question, answers, day))
  }

  claim every at in 0..questions.size {
    (result[at] is :irrelevant) == not applies(questions, at, answers, day)
  }

  claim every at, question in questions {
    (result[at] is :irrelevant) == not is_relevant(question, questions, result[..at])
  }

  claim every at, question in questions {
    result[at] is :irrelevant or result[at] == status_if_relevant(question, answers, day)
  }

  statuses_by(questions, question => status_if_relevant(question, answers, day))
}

// `status_of` gives the status of each question that turns out to be relevant. This is apart from
// `statuses` so that `forecast.rate_without` can judge one answer by another day.
pub fn statuses_by(questions: [Question], status_of: fn(Question) -> Status) -> List<Status> {
  var found = List<Status>()
  for question in questions {
    status: Status = if is_relevant(question, questions, found) {
      status_of(question)
    } else {
      :irrelevant
    }

    found.push(status)
  }

  found
}
