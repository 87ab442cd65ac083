// One applicant's saved quote, and the only ways in which it can change.
import time { Date }
import server/store
import ./answer { Answer, Value }
import ./rate_table { Question }
import ./review { Answers }

pub type Quote { pub readonly answers: Answers = Map(), pub readonly saved_on: Date }
pub Quote is store.Row

pub fn Quote.new(today: Date) -> Quote { Quote { saved_on: today } }

pub fn Quote.save(edit self, question: Question, take value: Value, today: Date) {
  @answers[question.id] = Answer.given(question, value, today)
  @saved_on = today
}
