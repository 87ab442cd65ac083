// Which birthdays and dropped claims a report's `next_change` gives, through the whole server.
// forecast.tests calls `next_change` directly.
import server/scenarios { Reply }
import ./scenes {
  Visit, asked, complete_quote, next_change, price, publish_sample, rows, sign_up, start_quote,
  with_server,
}

// Publishes the sample table with every answer lasting 3650 days, and with these edits.
fn publish_long_lived(edits: [(Str, Str)] = []) {
  _ = publish_sample(
    [
      (`"life_days": 365,`, `"life_days": 3650,`),
      (`"life_days": 20,`, `"life_days": 3650,`),
      (`"life_days": 90,`, `"life_days": 3650,`),
      (`"life_days": 60,`, `"life_days": 3650,`),
    ] + edits
  )
}

const middle_band = `{"from": 25, "to": 69, "factor": 1}`

// When the usual answers go stale under that table.
const all_stale = "2037-02-26 answer_goes_stale born, answer_goes_stale claims, "
  + "answer_goes_stale use, answer_goes_stale plate"

// The applicant comes back on April 1, when any guarantee has expired.
fn in_april(quote: Visit) -> Visit { quote.back_on("2027-04-01") }

// A report's price and next change.
fn outlook(reply: Reply) -> Text { "{price(reply)} until {next_change(reply)}" }

test "a birthday within a band is passed over, even on the date that's given" with scenarios {
  with_server(() => {
    _ = publish_sample()
    ann = complete_quote(sign_up("ann"), `{"born":"1990-04-10"}`)
    bob = complete_quote(sign_up("bob"), `{"born":"1990-04-21"}`)
    for quote in [ann, bob] {
      expect outlook(in_april(quote).reconfirm(["claims"]))
        == "current 720.00 until 2027-04-21 answer_goes_stale claims"
    }

    expect rows(in_april(ann).look_ahead("2027-04-12"), "changed_by_time", [
      "question", "was", "now",
    ]) == ["born 36 37"]
  })
}

test "a birthday that changes band is given, unless a guarantee holds" with scenarios {
  with_server(() => {
    _ = publish_sample()
    ann = complete_quote(sign_up("ann"), `{"born":"2002-04-10"}`)
    bob = complete_quote(sign_up("bob"), `{"born":"2002-04-21"}`)
    expect next_change(complete_quote(sign_up("cat"), `{"born":"2002-03-10"}`).show())
      == "2027-03-31 guarantee_expires"
    expect outlook(in_april(ann).reconfirm(["claims"]))
      == "current 1296.00 until 2027-04-10 anniversary born"
    expect price(in_april(ann).look_ahead("2027-04-10")) == "current 720.00"
    expect next_change(in_april(bob).reconfirm(["claims"]))
      == "2027-04-21 anniversary born, answer_goes_stale claims"
  })
}

test "birthdays are passed over for years, up to the first in another band" with scenarios {
  with_server(() => {
    publish_long_lived()
    ann = complete_quote(sign_up("ann"), `{"born":"2005-06-15"}`)
    bob = complete_quote(sign_up("bob"), `{"born":"2004-02-29"}`)
    child = complete_quote(sign_up("cat"), `{"born":"2012-06-15"}`)
    expect next_change(in_april(ann).show()) == "2030-06-15 anniversary born"
    expect price(in_april(ann).look_ahead("2030-06-14")) == "current 1296.00"
    expect price(in_april(ann).look_ahead("2030-06-15")) == "current 720.00"
    expect next_change(in_april(bob).show()) == "2029-03-01 anniversary born"
    expect outlook(in_april(child).show()) == "declined null until 2029-06-15 anniversary born"
    expect price(in_april(child).look_ahead("2029-06-15")) == "current 1296.00"
  })
}

test "dropped claims are passed over, up to the first day that changes band" with scenarios {
  with_server(() => {
    publish_long_lived()
    ann = complete_quote(sign_up("ann"), `{"claims":["2024-05-01","2024-09-01"]}`)
    bob = complete_quote(sign_up("bob"), `{"claims":["2024-05-01","2024-05-01"]}`)
    cat = complete_quote(
      sign_up("cat"),
      `{"claims":["2024-05-01","2024-06-01","2024-07-01","2024-08-01"]}`,
    )
    expect outlook(in_april(ann).show())
      == "current 1000.00 until 2027-09-01 event_drops_out claims"
    expect price(in_april(ann).look_ahead("2027-09-01")) == "current 720.00"
    expect next_change(in_april(bob).show()) == "2027-05-01 event_drops_out claims"
    expect outlook(in_april(cat).show()) == "declined null until 2027-06-01 event_drops_out claims"
    expect price(in_april(cat).look_ahead("2027-06-01")) == "current 1000.00"
  })
}

test "claims that drop out on one day are judged together" with scenarios {
  with_server(() => {
    publish_long_lived([
      (`"to": 2, "factor": 1.25}`, `"to": 1, "factor": 1.25}, {"from": 2, "factor": 0.9}`),
    ])
    quote = complete_quote(sign_up("ann"), `{"claims":["2024-05-01","2024-05-01"]}`)
    expect next_change(in_april(quote).show()) == all_stale
  })
}

test "a claim from the 31st drops out on the next 1st if its last month is shorter" with scenarios {
  with_server(() => {
    publish_long_lived([(`"months": 36`, `"months": 6`)])
    quote = in_april(complete_quote(sign_up("ann"), `{"claims":["2026-10-31"]}`))
    expect outlook(quote.show()) == "current 1000.00 until 2027-05-01 event_drops_out claims"
    expect price(quote.look_ahead("2027-04-30")) == "current 1000.00"
    expect price(quote.look_ahead("2027-05-01")) == "current 720.00"
  })
}

test "a birthday between two bands with equal factors is passed over" with scenarios {
  with_server(() => {
    publish_long_lived([
      (middle_band, `{"from": 25, "to": 39, "factor": 1}, {"from": 40, "to": 69, "factor": 1}`),
    ])
    expect next_change(in_april(complete_quote(sign_up("ann"))).show()) == all_stale
  })
}

test "a birthday between two bands with different factors is given" with scenarios {
  with_server(() => {
    publish_long_lived([
      (middle_band, `{"from": 25, "to": 39, "factor": 1}, {"from": 40, "to": 69, "factor": 0.95}`),
    ])
    quote = complete_quote(sign_up("ann"))
    expect next_change(in_april(quote).show()) == "2030-01-01 anniversary born"
    expect price(in_april(quote).look_ahead("2030-01-01")) == "current 684.00"
  })
}

test "the bands are those of the table on the report's day" with scenarios {
  with_server(() => {
    publish_long_lived()
    publish_long_lived([
      ("2027-03-01", "2027-05-01"),
      (middle_band, `{"from": 25, "to": 36, "factor": 1}, {"from": 37, "to": 69, "factor": 1.1}`),
    ])

    quote = complete_quote(sign_up("ann"), `{"born":"1990-06-15"}`)
    expect next_change(in_april(quote).show()) == "2027-05-01 new_rates"
    expect outlook(in_april(quote).look_ahead("2027-05-01"))
      == "current 720.00 until 2027-06-15 anniversary born"
    expect price(in_april(quote).look_ahead("2027-06-15")) == "current 792.00"
  })
}

test "a birthday is judged by its factor even if the quote is half finished or the answer is stale"
    with scenarios {
  with_server(() => {
    _ = publish_sample()
    (ann, bob) = (start_quote(sign_up("ann")), start_quote(sign_up("bob")))
    _ = ann.save(`{"born":"1990-01-01"}`)
    _ = bob.save(`{"born":"1950-01-01"}`)
    expect outlook(in_april(ann).show())
      == "needs_answers null until 2037-02-26 answer_goes_stale born"
    expect next_change(in_april(ann).look_ahead("2037-03-01")) == "2060-01-01 anniversary born"
    expect next_change(in_april(bob).look_ahead("2037-03-01")) == "null"
  })
}

// These have the doctor's question follow up something other than being 70.
const at_seventy = `{"question": "born", "matches": {"range": {"from": 70}}}`
const at_forty = `{"question": "born", "matches": {"range": {"from": 40}}}`
const under_forty = `{"question": "born", "matches": {"range": {"to": 39}}}`

test "a birthday within a band is given if a follow-up takes the price away" with scenarios {
  with_server(() => {
    publish_long_lived([(at_seventy, at_forty)])
    quote = complete_quote(sign_up("ann"))
    expect outlook(in_april(quote).show()) == "current 720.00 until 2030-01-01 anniversary born"
    expect price(in_april(quote).look_ahead("2030-01-01")) == "needs_answers null"
  })
}

test "a birthday within a band is given if it brings in an answer that's declined" with scenarios {
  with_server(() => {
    publish_long_lived([(at_seventy, at_forty)])
    quote = in_april(complete_quote(sign_up("ann"), `{"fit_to_drive":"no"}`))
    expect outlook(quote.show()) == "current 720.00 until 2030-01-01 anniversary born"
    at_40 = quote.look_ahead("2030-01-01")
    expect price(at_40) == "declined null" and asked(at_40) == []
  })
}

test "a birthday within a band is given if a follow-up's factor stops applying" with scenarios {
  with_server(() => {
    publish_long_lived([(at_seventy, under_forty), (`"yes": 1,`, `"yes": 1.5,`)])
    quote = complete_quote(sign_up("ann"))
    _ = quote.save(`{"fit_to_drive":"yes"}`)
    expect outlook(in_april(quote).show()) == "current 1080.00 until 2030-01-01 anniversary born"
    expect price(in_april(quote).look_ahead("2030-01-01")) == "current 720.00"
  })
}

test "a claim that drops out within a band is given if a follow-up changes the price"
    with scenarios {
  with_server(() => {
    publish_long_lived([
      (
        `{"question": "use", "matches": {"one_of": ["business"]}}`,
        `{"question": "claims", "matches": {"range": {"from": 2}}}`,
      ),
    ])

    quote = complete_quote(sign_up("ann"), `{"claims":["2024-05-01","2024-09-01"]}`)
    expect outlook(in_april(quote).show())
      == "needs_answers null until 2027-05-01 event_drops_out claims"
    expect price(in_april(quote).look_ahead("2027-05-01")) == "current 1000.00"
  })
}

test "a follow-up that leaves the price alone doesn't get its birthday given" with scenarios {
  with_server(() => {
    publish_long_lived([(at_seventy, at_forty)])
    (answered, unfinished) = (complete_quote(sign_up("ann")), start_quote(sign_up("bob")))
    _ = answered.save(`{"fit_to_drive":"yes"}`)
    _ = unfinished.save(`{"born":"1990-01-01"}`)
    expect outlook(in_april(answered).show()) == "current 720.00 until {all_stale}"
    expect price(in_april(answered).look_ahead("2037-02-25")) == "current 720.00"
    expect next_change(in_april(unfinished).show()) == "2037-02-26 answer_goes_stale born"
  })
}

test "beside new rates, a birthday is judged by the report's table" with scenarios {
  with_server(() => {
    publish_long_lived([(at_seventy, at_forty)])
    publish_long_lived([("2027-03-01", "2030-01-01")])
    (unanswered, answered) = (complete_quote(sign_up("ann")), complete_quote(sign_up("bob")))
    _ = answered.save(`{"fit_to_drive":"yes"}`)
    expect next_change(in_april(unanswered).show()) == "2030-01-01 new_rates, anniversary born"
    expect next_change(in_april(answered).show()) == "2030-01-01 new_rates"
  })
}

test "an answer that came in unannounced is given when it goes stale" with scenarios {
  with_server(() => {
    publish_long_lived([
      (at_seventy, at_forty),
      (`drive?", "life_days": 3650`, `drive?", "life_days": 1500`),
    ])
    quote = complete_quote(sign_up("ann"))
    _ = quote.save(`{"fit_to_drive":"yes"}`)
    expect next_change(in_april(quote).show()) == "2031-04-09 answer_goes_stale fit_to_drive"
    expect price(in_april(quote).look_ahead("2031-04-08")) == "current 720.00"
    expect price(in_april(quote).look_ahead("2031-04-09")) == "needs_answers null"
  })
}

test "an answer that came in unannounced is given when it leaves the factor that it came in with"
    with scenarios {
  with_server(() => {
    bands = `[{"to": 1, "factor": 2}, {"from": 2, "to": 5, "factor": 1}, {"from": 6, "factor": 2}]`
    publish_long_lived([
      (at_seventy, at_forty),
      (`"choice", "options": {"yes": 1, "no": null}`, "\"years_since\", \"bands\": {bands}"),
    ])

    (complete, unfinished) = (complete_quote(sign_up("ann")), start_quote(sign_up("bob")))
    for quote in [complete, unfinished] {
      _ = quote.save(`{"born":"1990-01-01","fit_to_drive":"2026-07-01"}`)
    }

    for quote in [complete, unfinished] {
      expect next_change(in_april(quote).show()) == "2032-07-01 anniversary fit_to_drive"
    }

    expect price(in_april(complete).look_ahead("2032-06-30")) == "current 720.00"
    expect price(in_april(complete).look_ahead("2032-07-01")) == "current 1440.00"
  })
}

// These make follow-ups of the doctor's question and the one on business miles.
fn within(question: Str, range: Str) -> Text {
  "\{\"question\": \"{question}\", \"matches\": \{\"range\": {range}}}"
}

const for_business = `{"question": "use", "matches": {"one_of": ["business"]}}`

// On May 1 she turns 37, which brings in the doctor's question, and goes from two claims to one.
fn turning_37(miles_for_claims: Str, edits: [(Str, Str)] = []) -> Visit {
  (from_37, by_claims) = (within("born", `{"from": 37}`), within("claims", miles_for_claims))
  publish_long_lived([(at_seventy, from_37[..]), (for_business, by_claims[..])] + edits)
  complete_quote(sign_up("ann"), `{"born":"1990-05-01","claims":["2024-05-01","2024-09-01"]}`)
}

test "a birthday that shares its date is given only if it plays a part" with scenarios {
  with_server(() => {
    (yes, reasons, amount) = each(
      (`"yes": 1,`, "event_drops_out claims", "1000.00"),
      (`"yes": 1.2,`, "anniversary born, event_drops_out claims", "1200.00"),
    )

    quote = turning_37(`{"from": 2}`, [(`"yes": 1,`, yes)])
    _ = quote.save(`{"fit_to_drive":"yes","business_miles":6000}`)
    expect outlook(in_april(quote).show()) == "current 1127.50 until 2027-05-01 {reasons}"
    expect price(in_april(quote).look_ahead("2027-05-01")) == "current {amount}"
  })
}

test "when a birthday or a dropped claim would each change the price alone, both are given"
    with scenarios {
  with_server(() => {
    quote = turning_37(`{"from": 0, "to": 1}`)
    expect outlook(in_april(quote).show())
      == "current 1000.00 until 2027-05-01 anniversary born, event_drops_out claims"
    expect asked(in_april(quote).look_ahead("2027-05-01"))
      == ["fit_to_drive unanswered", "business_miles unanswered"]
  })
}

// On 2031-01-01 her doctor's answer goes stale and she turns 41, which brings in her miles.
fn turning_41(doctor_for_ages: Str, miles: Int) -> Visit {
  (by_age, from_41) = (within("born", doctor_for_ages), within("born", `{"from": 41}`))
  publish_long_lived([
    (at_seventy, by_age),
    (for_business, from_41),
    (`drive?", "life_days": 3650`, `drive?", "life_days": 1402`),
  ])

  quote = complete_quote(sign_up("ann"))
  _ = quote.save("\{\"fit_to_drive\":\"yes\",\"business_miles\":{miles}}")
  quote
}

test "a birthday isn't blamed for a price that a stale answer takes away" with scenarios {
  with_server(() => {
    quote = turning_41(`{"from": 40}`, 1)
    for report in [in_april(quote).show(), in_april(quote).look_ahead("2030-12-31")] {
      expect next_change(report) == "2031-01-01 answer_goes_stale fit_to_drive"
    }

    expect price(in_april(quote).look_ahead("2031-01-01")) == "needs_answers null"
  })
}

test "an answer that's never asked again isn't blamed for going stale" with scenarios {
  with_server(() => {
    quote = turning_41(`{"from": 40, "to": 40}`, 6000)
    expect outlook(in_april(quote).show()) == "current 720.00 until 2031-01-01 anniversary born"
    expect price(in_april(quote).look_ahead("2031-01-01")) == "current 811.80"
  })
}

test "a birthday that raises the price is given beside another reason" with scenarios {
  with_server(() => {
    quote = turning_41(`{"from": 40, "to": 40}`, 6000)
    expect next_change(quote.look_ahead("2030-12-31"))
      == "2031-01-01 answer_goes_stale fit_to_drive, anniversary born"
  })
}
