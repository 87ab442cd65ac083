// Requests that say which table the applicant was shown.
import server/scenarios { kill, start }
import ./scenes {
  asked, complete_quote, older_answers, price, promise, publish_sample, refusal, rows, sign_up,
  start_quote, with_server,
}

test "an answer isn't saved for a question that has changed since it was shown" with scenarios {
  with_server(() => {
    first = publish_sample()
    second = publish_sample([("2027-03-01", "2027-03-02"), (`"months": 36`, `"months": 60`)])
    var quote = start_quote(sign_up("ann"))
    expect quote.show().text_at("rate_table") == first

    quote = quote.back_on("2027-03-02").having_seen(first)
    expect refusal(quote.save(older_answers)) == "409 question_changed answers.claims"
    expect asked(quote.show())
      == ["born unanswered", "claims unanswered", "use unanswered", "plate unanswered"]

    others = quote.save(`{"born":"1990-01-01","use":"private","plate":"A 1"}`)
    expect others.text_at("rate_table") == second and asked(others) == ["claims unanswered"]
    completed = quote.having_seen(second).save(`{"claims":[]}`)
    expect price(completed) == "guaranteed 720.00"
    expect promise(completed) == "720.00 from 2027-03-02 until 2027-04-01"
  })
}

test "the table that was shown may have other rates, but has to exist" with scenarios {
  with_server(() => {
    first = publish_sample()
    second = publish_sample([("2027-03-01", "2027-03-02"), ("800.00", "900.00")])
    quote = start_quote(sign_up("ann")).back_on("2027-03-02")
    unknown = quote.having_seen(each<Text>("nothing", "", "x".repeat(100_000)))
    for reply in [unknown.save(older_answers), unknown.save(`{}`), unknown.reconfirm([])] {
      expect refusal(reply) == "400 unknown_rate_table rate_table"
    }

    expect quote.show().int_at("standing.size") == 0
    saved = quote.having_seen(first).save(older_answers)
    expect price(saved) == "guaranteed 810.00" and saved.text_at("rate_table") == second
  })
}

test "a guarantee's own table puts the questions to reconfirm, until it expires" with scenarios {
  with_server(() => {
    first = publish_sample()
    second = publish_sample([("2027-03-01", "2027-03-10"), ("the car used for", "it used for")])
    var quote = start_quote(sign_up("ann"))
    promised = promise(quote.save(older_answers))

    quote = quote.back_on("2027-03-30")
    expect quote.show().text_at("rate_table") == first
    expect quote.look_ahead("2027-03-31").text_at("rate_table") == second
    expect quote.having_seen(first).reconfirm(["use"]).status() == 200
    expect quote.having_seen(second).reconfirm(["use"]).status() == 409

    quote = quote.back_on("2027-03-31")
    expect refusal(quote.having_seen(first).reconfirm(["use"]))
      == "409 question_changed questions[0]"
    expect promise(quote.having_seen(second).reconfirm(["use"])) == promised
  })
}

test "a changed question is the reason given, whatever else is wrong with the request"
    with scenarios {
  with_server(() => {
    first = publish_sample()
    _ = publish_sample([(`"private"`, `"social"`), (`"plate"`, `"vin"`)])
    quote = start_quote(sign_up("ann")).having_seen(first)
    expect refusal(quote.save(`{"born":5,"use":"private"}`)) == "409 question_changed answers.use"
    expect refusal(quote.save(`{"born":5}`)) == "400 bad_answer answers.born"

    // One is gone, one is new, and neither table has the third.
    name = each("plate", "vin", "pets")
    expect refusal(quote.save("\{\"{name}\":\"A\"}")) == "409 question_changed answers.{name}"
    expect refusal(quote.reconfirm(["born", name])) == "409 question_changed questions[1]"
  })
}

test "a question is put differently only if a report would show it differently" with scenarios {
  with_server(() => {
    (before, after, answers, status) = each(
      (`"months": 36`, `"months": 24`, `{"claims":[]}`, 409),
      (
        `"private": 1, "business": 1.15`,
        `"business": 1.15, "private": 1`,
        `{"use":"private"}`,
        409,
      ),
      (`"racing": null`, `"racing": null, "taxi": 2`, `{"use":"private"}`, 409),
      (`"type": "years_since"`, `"type": "number"`, `{"born":30}`, 409),
      (`"racing": null`, `"racing": 3`, `{"use":"private"}`, 200),
      (`"factor": 0.9`, `"factor": 0.8`, `{"claims":[]}`, 200),
      (`"life_days": 20`, `"life_days": 5`, `{"claims":[]}`, 200),
      (`["business"]`, `["racing"]`, `{"business_miles":1}`, 200),
    )

    first = publish_sample()
    _ = publish_sample([(before, after)])
    expect start_quote(sign_up("ann")).having_seen(first).save(answers).status() == status
  })
}

// Publishes the sample table, and one from March 10 with these edits. Returns their ids.
fn publish_with_successor(edits: [(Str, Str)]) -> (Text, Text) {
  (publish_sample(), publish_sample([("2027-03-01", "2027-03-10")] + edits))
}

test "an answer that ends a guarantee is asked again if today's table has another option"
    with scenarios {
  with_server(() => {
    (first, second) =
      publish_with_successor([(`"racing": null`, `"racing": null, "commuting": 1.4`)])
    business = `{"use":"business","business_miles":1}`
    (ann, bob) =
      (complete_quote(sign_up("ann"), business), complete_quote(sign_up("bob"), business))
    for quote in [ann, bob] { expect price(quote.show()) == "guaranteed 828.00" }

    quote = ann.back_on("2027-03-12")
    ended = quote.having_seen(first).save(`{"use":"private"}`)
    expect ended.status() == 200 and ended.text_at("rate_table") == second
    expect ended.json_at("guarantee") == "null" and price(ended) == "needs_answers null"
    expect asked(ended) == ["use question_changed"] and ended.text_at("ask.0.answer") == "private"
    expect ended.json_at("ask.0.takes.options") == `["private","business","racing","commuting"]`

    kill()
    start([])
    expect quote.show().body == ended.body
    expect refusal(quote.buy("720.00")) == "409 needs_answers"
    expect refusal(quote.having_seen(second).reconfirm(["use"]))
      == "409 nothing_to_reconfirm questions[0]"
    expect promise(quote.having_seen(second).save(`{"use":"commuting"}`))
      == "1008.00 from 2027-03-12 until 2027-04-11"

    // He doesn't say which table he was shown.
    expect price(bob.save(`{"use":"private"}`)) == "guaranteed 720.00"
  })
}

test "of the answers sent as a guarantee ends, only those put differently are asked again"
    with scenarios {
  with_server(() => {
    (first, second) = publish_with_successor([("miles a year", "miles a month")])
    (ann, bob) = (complete_quote(sign_up("ann")), complete_quote(sign_up("bob")))
    for quote in [ann, bob] { expect price(quote.show()) == "guaranteed 720.00" }

    quote = ann.back_on("2027-03-12")
    ended = quote.having_seen(first).save(`{"use":"business","business_miles":6000}`)
    expect ended.status() == 200 and ended.json_at("guarantee") == "null"
    expect rows(ended, "standing", ["question"]) == ["born", "claims", "use", "plate"]
    expect asked(ended) == ["business_miles question_changed"]
    expect price(quote.having_seen(second).save(`{"business_miles":500}`)) == "guaranteed 828.00"

    younger = bob.having_seen(first).save(`{"born":"2005-01-01"}`)
    expect price(younger) == "guaranteed 1296.00" and younger.text_at("rate_table") == second
  })
}

test "the follow-up of an answer that's set aside waits until that's sent again" with scenarios {
  with_server(() => {
    (first, second) = publish_with_successor([("the car used for", "it used for")])
    quote = complete_quote(sign_up("ann")).back_on("2027-03-12")
    ended = quote.having_seen(first).save(`{"use":"business","business_miles":6000}`)
    expect price(ended) == "needs_answers null" and asked(ended) == ["use question_changed"]
    expect rows(ended, "standing", ["question"]) == ["born", "claims", "plate"]

    resent = quote.having_seen(second).save(`{"use":"business"}`)
    expect price(resent) == "guaranteed 933.57"
    expect rows(resent, "standing", ["question"])
      == ["born", "claims", "use", "business_miles", "plate"]
  })
}

test "an answer is set aside even if it's unchanged, and never affects the price" with scenarios {
  with_server(() => {
    (first, second) = publish_with_successor([("license plate", "registration")])
    quote = complete_quote(sign_up("ann")).back_on("2027-03-12")
    ended = quote.having_seen(first).save(`{"claims":["2027-03-11"],"plate":"A 1"}`)
    expect ended.json_at("guarantee") == "null" and price(ended) == "needs_answers null"
    expect asked(ended) == ["plate question_changed"]

    resent = quote.having_seen(second).save(`{"plate":"A 1"}`)
    expect price(resent) == "guaranteed 1000.00"
    expect promise(resent) == "1000.00 from 2027-03-12 until 2027-04-11"
  })
}

test "an answer that's set aside is asked once it's relevant, under any table, until it's sent again"
    with scenarios {
  with_server(() => {
    (first, _) = publish_with_successor([("miles a year", "miles a month")])
    _ = publish_sample([("2027-03-01", "2027-03-15")])
    var quote = complete_quote(sign_up("ann"))
    expect price(quote.show()) == "guaranteed 720.00"

    quote = quote.back_on("2027-03-12")
    ended = quote.having_seen(first).save(`{"born":"2005-01-01","business_miles":6000}`)
    expect price(ended) == "guaranteed 1296.00" and asked(ended) == []

    quote = quote.back_on(each("2027-03-14", "2027-03-15"))
    expect asked(quote.save(`{"use":"business"}`)) == ["business_miles question_changed"]
    expect refusal(quote.reconfirm(["business_miles"])) == "409 nothing_to_reconfirm questions[0]"
    expect price(quote.save(`{"business_miles":6000}`)) == "guaranteed 1680.43"
  })
}

test "an answer carries over if its guarantee goes on, or today's table lacks its question"
    with scenarios {
  with_server(() => {
    (first, _) = publish_with_successor([("the car used for", "it used for"), (`"plate"`, `"vin"`)])
    _ = publish_sample([("2027-03-01", "2027-03-15")])
    var quote = complete_quote(sign_up("ann"))
    expect price(quote.show()) == "guaranteed 720.00"

    quote = quote.back_on("2027-03-12").having_seen(first)
    expect price(quote.save(`{"use":"private"}`)) == "guaranteed 720.00"
    expect asked(quote.save(`{"born":"2005-01-01","plate":"B 2"}`)) == ["vin unanswered"]
    expect price(quote.back_on("2027-03-15").show()) == "current 1296.00"
  })
}
