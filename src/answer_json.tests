import ./helpers { date, sample }

// How an answer to one of the sample's questions is shown once it's been read.
fn echo(id: Str, sent: Str) -> Text {
  rates = sample()
  question = rates.question(id) else panic("there's no such question")
  raw = RawJson.read_json(sent) else panic("that isn't JSON")
  value = read(question.answer, raw, date("2027-03-01")) catch _ { return "refused" }
  write(value).text()
}

expect echo("born", `"2027-03-01"`) == `"2027-03-01"`
expect echo("use", `"racing"`) == `"racing"`
expect echo("business_miles", "0") == "0"
expect echo("plate", `"ANN 1"`) == `"ANN 1"`

expect echo("claims", `["2026-05-01","2025-01-01","2026-05-01"]`)
  == `["2025-01-01","2026-05-01","2026-05-01"]`

test "null is never an answer" {
  expect echo(each("born", "claims", "use", "business_miles", "plate"), "null") == "refused"
}

test "a value that the question doesn't take is refused" {
  (id, sent) = each(
    ("born", `"2027-03-02"`),
    ("born", `"2001-02-29"`),
    ("claims", `["2027-03-02"]`),
    ("claims", `"2026-01-01"`),
    ("use", `"flying"`),
    ("business_miles", "-1"),
    ("business_miles", "1.5"),
    ("business_miles", "1000000001"),
    ("plate", `" "`),
  )

  expect echo(id, sent) == "refused"
}

test "an answer's size is limited" {
  expect echo("plate", json.quote("a".repeat(200))) != "refused"
  expect echo("plate", json.quote("a".repeat(201))) == "refused"
  expect echo("claims", json.encode(List.filled(50, date("2026-01-01")))) != "refused"
  expect echo("claims", json.encode(List.filled(51, date("2026-01-01")))) == "refused"
}
