import ./helpers { answered_quote, date, sample, say }

// A quote that's guaranteed from 2027-03-01, with one claim that drops out on 2027-03-15.
fn guaranteed() -> Quote {
  var quote = answered_quote([("claims", :dates([date("2024-03-15")]))])
  quote.offer_guarantee("t1", sample(), date("2027-03-01"))
  quote
}

fn survives(id: Str, value: Value, day: Str) -> Bool {
  var quote = guaranteed()
  say(edit quote, id, value, day)
  quote.guarantee == guaranteed().guarantee
}

test "a guarantee relies on the relevant answers that were rated" {
  expect guaranteed().guarantee == some(Guarantee {
    price: 1800.00,
    rate_table: "t1",
    issued_on: date("2027-03-01"),
    expires_on: date("2027-03-31"),
    relied_on: ["born", "claims", "use"],
    lists: Map.of_pairs([("claims", [date("2024-03-15")])]),
  })
}

// The guaranteed quote, as it's read from a release whose guarantees kept no lists.
fn upgraded() -> Quote {
  Quote { answers, guarantee, saved_on } = guaranteed()
  stored = guarantee.map(held => Guarantee { ..held, lists: Map() })
  Quote.upgrade(QuoteV1 { answers, guarantee: stored, saved_on })
}

test "a guarantee that was stored without its lists takes the saved ones" {
  expect upgraded() == guaranteed()
  expect Quote.upgrade(QuoteV1 { saved_on: date("2027-03-01") }) == Quote(date("2027-03-01"))
}

test "only a change to a fact that it relied on ends a guarantee" {
  expect survives("use", :option("private"), "2027-03-05")
  expect survives("plate", :text("ANN 2"), "2027-03-05")
  expect survives("business_miles", :number(9000), "2027-03-05")
  expect not survives("use", :option("business"), "2027-03-05")
  expect not survives("born", :date(date("2002-03-11")), "2027-03-05")
  expect not survives("claims", :dates([date("2024-03-15"), date("2027-03-04")]), "2027-03-05")
}

test "leaving out a claim isn't a change once it has dropped out" {
  expect not survives("claims", :dates([]), "2027-03-14")
  expect survives("claims", :dates([]), "2027-03-15")
  expect survives("claims", :dates([date("2010-01-01"), date("2024-03-15")]), "2027-03-05")
}

test "a claim that was left out can be put back, even after an upgrade or with the clock set back" {
  var quote = if each(true, false) { guaranteed() } else { upgraded() }
  say(edit quote, "claims", :dates([]), "2027-03-15")
  day = each("2027-03-16", "2027-03-14")
  say(edit quote, "claims", :dates([]), day)
  say(edit quote, "claims", :dates([date("2024-03-15")]), day)
  expect quote.guarantee == guaranteed().guarantee
}

test "one claim that has dropped out can't be swapped for another" {
  expect not survives("claims", :dates([date("2024-03-14")]), "2027-03-20")
  expect survives("claims", :dates([date("2024-03-01")]), "2027-03-20")
}

test "the order of claims isn't a change, but a second claim on the same date is" {
  (first, second) = (date("2025-01-01"), date("2026-01-01"))
  var quote = guaranteed()
  say(edit quote, "claims", :dates([first, second]), "2027-03-01")
  quote.offer_guarantee("t1", sample(), date("2027-03-01"))
  say(edit quote, "claims", :dates([second, first]), "2027-03-02")
  expect quote.guarantee is not none
  say(edit quote, "claims", :dates([first, second, second]), "2027-03-02")
  expect quote.guarantee is none
}

// Her empty list of claims was for 36 months, on 2027-03-01. Returns whether it will still do for
// that many once she has sent these, on this day, to a question that asks for one month.
fn still_goes_back(claims: List<Date>, day: Str) -> Bool {
  (long, short) = (sample().questions[2], sample([(`"months": 36`, `"months": 1`)]).questions[2])
  var quote = Quote(date("2027-03-01"))
  quote.save(long, :dates([]), date("2027-03-01"))
  quote.save(short, :dates(claims), date(day))
  quote.reconfirm(long, date(day))
}

test "a shorter look-back can't vouch for days that it leaves out, or for a different list" {
  expect still_goes_back([], "2027-03-31")
  expect not still_goes_back([], "2027-04-01")
  expect not still_goes_back([], "2027-02-28")  // The clock has been set back.
  expect not still_goes_back([date("2027-03-02")], "2027-03-02")
}

// These make the edits that no method of a Quote does, for the tests of the check on each write.
pub fn without_answer(take quote: Quote, id: Str) -> Quote {
  _ = quote.answers.swap_remove(id)
  quote
}

pub fn with_guarantee(take quote: Quote, guarantee: Guarantee?) -> Quote {
  Quote { ..quote, guarantee }
}
