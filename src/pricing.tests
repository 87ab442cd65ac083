import ./answer { Value }
import ./helpers { answered_quote, date, sample }
import ./rate_table { Name }

fn rating(overrides: [(Name, Value)], day: Str = "2027-03-01") -> Rating {
  rate(sample(), answered_quote(overrides).answers, date(day))
}

test "the base is multiplied by the factor of each relevant answer" {
  expect rating([]) == :priced(1296.00)  // 800 × 1.8 × 0.9
  expect rating([("business_miles", :number(5000))]) == :priced(1296.00)
  expect rating([("use", :option("business")), ("business_miles", :number(4999))])
    == :priced(1490.40)
  expect rating([("use", :option("business")), ("business_miles", :number(5000))])
    == :priced(1680.43)
}

test "a birthday and a claim dropping out each change the price on their day" {
  claims: Value = :dates([date("2024-03-15")])
  expect rating([("claims", claims)], "2027-03-09") == :priced(1800.00)
  expect rating([("claims", claims)], "2027-03-10") == :priced(1000.00)
  expect rating([("claims", claims)], "2027-03-14") == :priced(1000.00)
  expect rating([("claims", claims)], "2027-03-15") == :priced(720.00)
}

test "there's no price from a stale or missing answer" {
  expect rating([], "2027-03-21") == :needs_answers
  expect rating([("use", :option("business"))]) == :needs_answers
}

test "an option with no factor, or an amount in no band, is declined" {
  expect rating([("use", :option("racing"))]) == :declined
  expect rating([("born", :date(date("2010-03-02")))]) == :declined
  expect rating([("born", :date(date("2010-03-01")))]) == :priced(1296.00)
  expect rating([("claims", :dates(List.filled(3, date("2026-01-01"))))]) == :declined
}

test "a premium is rounded once, with half a cent going up" {
  rates = sample([("800.00", "1000.01")])
  expect premium(rates, [0.5]) == some(500.01)
  expect premium(rates, [0.5, 2]) == some(1000.01)
}

test "a premium is raised to the minimum, and declined over the maximum" {
  expect premium(sample(), List.filled(100, Factor(0.0001))) == some(300.00)
  expect premium(sample(), [11.25]) == some(9000.00)
  expect premium(sample(), [11.2501]) is none
  expect premium(sample(), List.filled(100, Factor(100))) is none
}
