import ./helpers { answered_quote, date, sample }
import ./rate_table { RateTable }

fn asked(rates: RateTable, answers: Answers, day: Str) -> List<Text> {
  var ids = List<Text>()
  for at, status in statuses(rates.questions, answers, date(day)) {
    if status.must_ask() { ids.push(rates.questions[at].id) }
  }

  ids
}

fn status(answers: Answers, id: Str, day: Str) -> Status {
  questions = sample().questions
  at = questions.find_where(question => question.id == id) else panic("there's no such question")
  statuses(questions, answers, date(day))[at]
}

test "a follow-up isn't asked until an answer makes it relevant" {
  expect asked(sample(), Map(), "2027-03-01") == ["born", "claims", "use", "plate"]
  expect asked(sample(), answered_quote().answers, "2027-03-01") == []
  business = answered_quote([("use", :option("business"))]).answers
  expect asked(sample(), business, "2027-03-01") == ["business_miles"]
}

test "an answer stands for exactly its life span" {
  answers = answered_quote().answers
  expect asked(sample(), answers, "2027-03-20") == []
  expect asked(sample(), answers, "2027-03-21") == ["claims"]
  expect asked(sample(), answers, "2027-05-30") == ["claims", "use"]
}

test "a stale answer to an irrelevant question isn't asked again" {
  answers = answered_quote([("business_miles", :number(100))]).answers
  expect asked(sample(), answers, "2027-05-01") == ["claims"]
}

test "a birthday can make a question relevant" {
  answers = answered_quote([("born", :date(date("1957-03-10")))]).answers
  expect asked(sample(), answers, "2027-03-09") == []
  expect asked(sample(), answers, "2027-03-10") == ["fit_to_drive"]
}

test "someone born on February 29 is a year older on March 1" {
  answers = answered_quote([("born", :date(date("2004-02-29")))]).answers
  expect status(answers, "born", "2029-02-28") == :stands(:amount(24))
  expect status(answers, "born", "2029-03-01") == :stands(:amount(25))
  expect status(answers, "born", "2028-02-29") == :stands(:amount(24))
}

test "a claim drops out when its months are up" {
  answers = answered_quote([("claims", :dates([date("2024-03-15"), date("2026-01-01")]))]).answers
  expect status(answers, "claims", "2027-03-14") == :stands(:amount(2))
  expect status(answers, "claims", "2027-03-15") == :stands(:amount(1))
}

test "a follow-up's own follow-up is irrelevant when it is" {
  chained = sample([
    (
      `"id": "plate",`,
      `"id": "plate", "only_if": {"question": "business_miles", "matches": {"range": {"from": 1}}},`,
    ),
  ])
  var answers = answered_quote([("business_miles", :number(100))]).answers
  _ = answers.swap_remove("plate")
  expect asked(chained, answers, "2027-03-01") == []
  answers["use"] = Answer { value: :option("business"), confirmed_on: date("2027-03-01") }
  expect asked(chained, answers, "2027-03-01") == ["plate"]
}

test "a new table asks again only where the old answer no longer answers the question" {
  answers = answered_quote().answers
  expect asked(sample([(`"months": 36`, `"months": 24`)]), answers, "2027-03-01") == []
  expect asked(sample([(`"months": 36`, `"months": 60`)]), answers, "2027-03-01") == ["claims"]
  expect asked(sample([(`"racing"`, `"taxi"`)]), answers, "2027-03-01") == []
  expect asked(sample([(`"private"`, `"leisure"`)]), answers, "2027-03-01") == ["use"]
}
