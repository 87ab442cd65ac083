// Calls `next_change` directly. forecast_scenes.tests reads it from the whole server's reports.
import ./answer { Value }
import ./helpers { answered_quote, date, sample }

// The next change to a quote that was answered on 2027-03-01, and has no guarantee.
fn next(
  overrides: [(Name, Value)],
  day: Str,
  new_rates_on: Date? = none,
  rates: RateTable = sample(),
) -> Text {
  quote = answered_quote(overrides, rates: rates)
  change = next_change(quote, rates, new_rates_on, date(day)) else return "never"
  reasons = change.reasons.map(reason => "{reason.cause.name}:{reason.question else ""}")
  "{change.on} {reasons.join(" ")}"
}

test "the next change is the earliest of a birthday, a claim dropping out and an answer going stale" {
  claims: Value = :dates([date("2020-01-01"), date("2024-03-15")])
  expect next([("claims", claims)], "2027-03-09") == "2027-03-10 anniversary:born"
  expect next([("claims", claims)], "2027-03-10") == "2027-03-15 event_drops_out:claims"
  expect next([("claims", claims)], "2027-03-15") == "2027-03-21 answer_goes_stale:claims"
}

test "a claim that drops out within a band is passed over" {
  claims: Value = :dates([date("2020-01-01"), date("2024-03-15"), date("2026-01-01")])
  expect next([("claims", claims)], "2027-03-10") == "2027-03-21 answer_goes_stale:claims"
}

test "every reason for the date of the next change is given" {
  expect next([], "2027-03-01", date("2027-03-05")) == "2027-03-05 new_rates:"
  expect next([], "2027-03-01", date("2027-03-10")) == "2027-03-10 new_rates: anniversary:born"
}

test "an irrelevant answer going stale isn't a change" {
  expect next([("business_miles", :number(1))], "2027-03-21") == "2027-05-30 answer_goes_stale:use"
}

test "at the end of the calendar, nothing is left to change" {
  rates = sample([(`"from": 70, "factor"`, `"from": 70, "to": 7996, "factor"`)])
  expect next([], "9999-03-09", rates: rates) == "9999-03-10 anniversary:born"
  expect next([], "9999-03-10", rates: rates) == "never"
  expect next([], "9999-03-09") == "never"
}

test "a band that ends after the year 9999 never does" {
  last = each(7997, 9998, 9999, 1_000_000_000)
  rates = sample([(`"from": 70, "factor"`, "\"from\": 70, \"to\": {last}, \"factor\"")])
  expect next([], "2080-01-01", rates: rates) == "never"
}
