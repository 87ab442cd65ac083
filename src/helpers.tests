// What several test files share.
import json
import time { Date }
import ./answer { Value }
import ./quote { Quote }
import ./rate_table { Name, RateTable }

pub const sample_json: Str = embed "../samples/rates.json"

pub fn date(text: Str) -> Date { Date.parse(text) else panic("that isn't a date") }

pub fn later(start: Date, days: Int) -> Date { start.plus_days(days) else panic("that's too late") }

// The first day on which that many whole months have passed.
pub fn months_on(start: Date, months: Int) -> Date {
  end = start.plus_months(months) else panic("that's too late")
  if start.months_until(end) < months { later(end, 1) } else { end }
}

// The sample table's JSON, with each of these texts replaced.
pub fn sample_with(edits: [(Str, Str)]) -> Text {
  var text: Text = sample_json
  for (before, after) in edits {
    if not text.contains(before) { panic("the sample doesn't have that text") }
    text = text.replace(before, after)
  }

  text
}

pub fn sample(edits: [(Str, Str)] = []) -> RateTable {
  json.decode_strict<RateTable>(sample_with(edits)) catch _ { panic("the table isn't valid") }
}

pub fn say(edit quote: Quote, id: Str, value: Value, day: Str, rates: RateTable = sample()) {
  quote.save(rates.question(id) else panic("there's no such question"), value, date(day))
}

// A quote that has no guarantee, and completes the sample table for a 24-year-old who turns 25 on
// 2027-03-10. `differences` replace those answers or add to them, and the last for a question wins.
pub fn answered_quote(
  differences: [(Name, Value)] = [],
  day: Str = "2027-03-01",
  rates: RateTable = sample(),
) -> Quote {
  usual: List<(Name, Value)> = [
    ("born", :date(date("2002-03-10"))),
    ("claims", :dates([])),
    ("use", :option("private")),
    ("plate", :text("ANN 1")),
  ]

  var quote = Quote(date(day))
  for (id, value) in usual + differences { say(edit quote, id, value, day, rates) }
  quote
}
