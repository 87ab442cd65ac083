// What several test files share.
import json
import time { Date }
import ./answer { Answer, Value }
import ./rate_table { Name, RateTable }

pub const sample_json: Str = embed "../samples/rates.json"

pub fn date(text: Str) -> Date { Date.parse(text) else panic("that isn't a date") }

// The sample table's JSON, with each of these texts replaced.
pub fn sample_with(edits: [(Str, Str)]) -> Text {
  var text: Text = sample_json
  for (before, after) in edits {
    if not text.contains(before) { panic("the sample doesn't have that text") }
    text = text.replace(before, after)
  }

  text
}

pub fn sample(edits: [(Str, Str)] = []) -> RateTable {
  json.decode_strict<RateTable>(sample_with(edits)) catch _ { panic("the table isn't valid") }
}

// Answers that complete the sample table, for a 24-year-old who turns 25 on 2027-03-10.
pub fn usual_values(overrides: [(Name, Value)] = []) -> Map<Name, Value> {
  var values = Map<Name, Value>()
  values["born"] = :date(date("2002-03-10"))
  values["claims"] = :dates([])
  values["use"] = :option("private")
  values["plate"] = :text("ANN 1")
  for (id, value) in overrides { values[id] = value }
  values
}

// Those values as answers to the sample table, given on 2027-03-01.
pub fn answered(values: Map<Name, Value>) -> Map<Name, Answer> {
  rates = sample()
  var answers = Map<Name, Answer>()
  for id, value in values {
    question = rates.question(id) else panic("the sample has no such question")
    answers[id] = Answer.given(question, value, date("2027-03-01"))
  }

  answers
}
