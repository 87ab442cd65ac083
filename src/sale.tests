import server/store
import ./answer { Value }
import ./helpers { answered_quote, date, sample }
import ./schedule { Published }

// Someone who turns 70 on 2027-03-10, and is guaranteed 720.00 on 2027-03-01.
fn turning_70(rates: RateTable, overrides: [(Name, Value)] = []) -> Quote {
  born: List<(Name, Value)> = [("born", :date(date("1957-03-10")))]
  var quote = answered_quote(born + overrides, rates: rates)
  quote.offer_guarantee("a", rates, date("2027-03-01"))
  quote
}

fn sold(rates: RateTable, quote: Quote, day: Str, starts_on: Str = "2027-04-01") -> Policy {
  var tables: Schedule = store.Table()
  tables.put("a", Published { rates })
  sell(tables, "q", quote, "ann", Order { amount: 720.00, starts_on: date(starts_on) }, date(day))
}

test "cover starts from today to 30 days ahead" {
  (starts_on, is_allowed) = each(
    ("0000-01-01", false),
    ("2027-03-09", false),
    ("2027-03-10", true),
    ("2027-04-09", true),
    ("2027-04-10", false),
    ("9999-12-31", false),
  )

  order = Order { amount: 720.00, starts_on: date(starts_on) }
  expect order.starts_in_range(date("2027-03-10")) == is_allowed
}

test "cover ends a year after it starts, or on March 1 for February 29" {
  (starts_on, ends_on) = each(
    ("2027-03-01", "2028-03-01"),
    ("2027-12-31", "2028-12-31"),
    ("2028-02-28", "2029-02-28"),
    ("2028-02-29", "2029-03-01"),
  )

  expect sold(sample(), turning_70(sample()), "2027-03-01", starts_on).ends_on == date(ends_on)
}

test "a guarantee isn't sold while there's a new question, or its answer is declined" {
  (rates, day) = (sample(), date("2027-03-12"))
  expect price_to_buy(turning_70(rates), rates, date("2027-03-09")) == :priced(720.00)
  expect price_to_buy(turning_70(rates), rates, day) == :needs_answers

  unfit = turning_70(rates, [("fit_to_drive", :option("no"))])
  expect price_to_buy(unfit, rates, date("2027-03-09")) == :priced(720.00)
  expect price_to_buy(unfit, rates, day) == :declined
  expect price_to_buy(unfit, rates, date("2027-03-21")) == :needs_answers
}

test "a new answer's factor doesn't matter under a guarantee, even if it's over the maximum" {
  rates = sample([(`"yes": 1`, `"yes": 100`)])
  quote = turning_70(rates, [("fit_to_drive", :option("yes"))])
  expect pricing.rate(rates, quote.answers, date("2027-03-12")) == :declined
  expect price_to_buy(quote, rates, date("2027-03-12")) == :priced(720.00)
}

test "a policy has a stale answer that its guarantee relied on, but no other irrelevant one" {
  rates = sample([
    (`{"range": {"from": 70}}`, `{"range": {"from": 60, "to": 69}}`),
    (`to drive?", "life_days": 365`, `to drive?", "life_days": 5`),
  ])

  quote = turning_70(rates, [("fit_to_drive", :option("yes")), ("business_miles", :number(1))])
  expect sold(rates, quote, "2027-03-12").answers.keys()
    == ["born", "fit_to_drive", "claims", "use", "plate"]
}

test "a guarantee that has expired adds no answers to a policy" {
  rates = sample([
    (`{"range": {"from": 70}}`, `{"range": {"from": 60, "to": 69}}`),
    (`"factor": 1.3`, `"factor": 1`),
    (`"guarantee_days": 30`, `"guarantee_days": 11`),
  ])

  policy = sold(rates, turning_70(rates, [("fit_to_drive", :option("yes"))]), "2027-03-12")
  expect policy.price_was == :current
    and policy.answers.keys() == ["born", "claims", "use", "plate"]
}
