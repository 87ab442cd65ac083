import server/scenarios { day, kill, move_clock, start }
import ./scenes {
  asked, cancel_as, complete_quote, next_change, rows, older_answers, price, promise,
  publish_sample, sign_up, start_quote, underwriter, usual_answers, with_server, withdraw_as,
}

test "a quote can't be started before there are rates" with scenarios {
  with_server(() => {
    ann = sign_up("ann")
    expect ann.post("/quotes", "").text_at("error") == "no_rates"
    expect ann.get("/quotes").int_at("quotes.size") == 0
  })
}

test "someone who returns to a half-finished quote is asked only what's needed" with scenarios {
  with_server(() => {
    _ = publish_sample()
    quote = start_quote(sign_up("ann"))
    saved = quote.save(`{"born":"2002-03-10","claims":[],"use":"business"}`)
    expect asked(saved) == ["business_miles unanswered", "plate unanswered"]
    expect saved.text_at("standing.1.stale_on") == "2027-03-21"

    move_clock(day * 20)
    back = quote.show()
    expect asked(back) == ["claims stale", "business_miles unanswered", "plate unanswered"]
    expect back.json_at("ask.0.answer") == "[]"
    expect back.json_at("standing.1.takes")
      == `{"type":"choice","options":["private","business","racing"]}`
  })
}

test "a new table asks its new and changed questions from its date" with scenarios {
  with_server(() => {
    _ = publish_sample()
    _ = publish_sample([
      ("2027-03-01", "2027-03-02"),
      (`"plate"`, `"vin"`),
      (`"months": 36`, `"months": 60`),
    ])
    quote = start_quote(sign_up("ann"))
    expect asked(quote.save(`{"claims":[],"use":"private","plate":"A"}`)) == ["born unanswered"]
    move_clock(day)
    expect asked(quote.show()) == ["born unanswered", "claims question_changed", "vin unanswered"]
  })
}

test "if one answer is refused, none is saved" with scenarios {
  with_server(() => {
    _ = publish_sample()
    quote = start_quote(sign_up("ann"))
    expect quote.save(`{"plate":"A","use":"flying"}`).text_at("field") == "answers.use"
    expect quote.save(`{"plate":"A","pets":2}`).text_at("error") == "unknown_question"
    expect quote.show().int_at("standing.size") == 0
  })
}

test "a quote has a price once nothing is left to ask" with scenarios {
  with_server(() => {
    _ = publish_sample()
    quote = start_quote(sign_up("ann"))
    expect price(quote.show()) == "needs_answers null"
    expect price(quote.save(usual_answers)) == "guaranteed 1296.00"
    expect price(quote.save(`{"use":"racing"}`)) == "declined null"
  })
}

test "quotes are listed in the order that they were started, with the day of their last answer"
    with scenarios {
  with_server(() => {
    _ = publish_sample()
    ann = sign_up("ann")
    quotes = [complete_quote(ann), complete_quote(ann), complete_quote(ann)]
    expect quotes[0].back_on("2027-03-05").reconfirm(["claims"]).status() == 200
    expect cancel_as(ann, quotes[1].buy("720.00")).status() == 200
    expect quotes[2].save(`{"use":"flying"}`).status() == 400
    expect quotes[2].save(`{}`).status() == 200

    listed = ann.get("/quotes")
    expect rows(listed, "quotes", ["id"]) == quotes.map(quote => quote.show().text_at("id"))
    expect rows(listed, "quotes", ["saved_on"]) == ["2027-03-05", "2027-03-01", "2027-03-01"]
  })
}

test "a birthday that ends a decline brings a price, and the next save brings its guarantee"
    with scenarios {
  with_server(() => {
    _ = publish_sample()
    quote = complete_quote(sign_up("ann"), `{"born":"2010-03-10"}`)
    declined = quote.show()
    expect price(declined) == "declined null" and declined.json_at("guarantee") == "null"
    expect next_change(declined) == "2027-03-10 anniversary born"

    priced = quote.back_on("2027-03-12").show()
    expect price(priced) == "current 1296.00" and priced.json_at("guarantee") == "null"
    expect rows(priced, "changed_by_time", ["question", "was", "now"]) == ["born 16 17"]
    expect promise(quote.reconfirm(["claims"])) == "1296.00 from 2027-03-12 until 2027-04-11"
  })
}

test "a deleted quote is gone" with scenarios {
  with_server(() => {
    _ = publish_sample()
    quote = start_quote(sign_up("ann"))
    expect quote.client.delete(quote.path).status() == 204
    expect quote.show().status() == 404 and quote.save(usual_answers).status() == 404
  })
}

test "a guarantee holds through a birthday, new rates and a stale answer, until it expires"
    with scenarios {
  with_server(() => {
    _ = publish_sample()
    quote = start_quote(sign_up("ann"))
    expect quote.save(usual_answers).text_at("guarantee.expires_on") == "2027-03-31"
    _ = publish_sample([("800.00", "900.00"), (`"private"`, `"leisure"`)])

    move_clock(day * 29)
    last_day = quote.logged_in_again().show()
    expect price(last_day) == "guaranteed 1296.00" and asked(last_day) == ["claims stale"]

    move_clock(day)
    expired = quote.logged_in_again().show()
    expect price(expired) == "needs_answers null"
    expect asked(expired) == ["claims stale", "use question_changed"]
  })
}

test "a changed fact ends the guarantee for good, and today's rates apply" with scenarios {
  with_server(() => {
    _ = publish_sample()
    quote = start_quote(sign_up("ann"))
    _ = quote.save(usual_answers)
    move_clock(day * 2)
    _ = publish_sample([("2027-03-01", "2027-03-03"), ("800.00", "900.00")])
    expect price(quote.save(`{"plate":"ANN 2"}`)) == "guaranteed 1296.00"

    changed = quote.save(`{"use":"business"}`)
    expect changed.json_at("guarantee") == "null"
      and asked(changed) == ["business_miles unanswered"]
    changed_back = quote.save(`{"use":"private"}`)
    expect price(changed_back) == "guaranteed 1458.00"
    expect changed_back.text_at("guarantee.expires_on") == "2027-04-02"
  })
}

test "owning up to a claim ends a guarantee if it counted on the day of issue" with scenarios {
  with_server(() => {
    _ = publish_sample()
    _ = publish_sample([("2027-03-01", "2027-03-10"), ("800.00", "900.00")])
    ann = sign_up("ann")
    quotes = [start_quote(ann), start_quote(ann), start_quote(ann)]
    for quote in quotes {
      expect price(quote.save(older_answers)) == "guaranteed 720.00"
    }

    move_clock(day * 11)
    replaced = "810.00 from 2027-03-12 until 2027-04-11"
    expect promise(quotes[0].save(`{"claims":["2024-03-05","2024-03-06","2024-03-07"]}`))
      == replaced
    expect promise(quotes[1].save(`{"claims":["2024-03-02"]}`)) == replaced
    expect promise(quotes[2].save(`{"claims":["2024-03-01"]}`))
      == "720.00 from 2027-03-01 until 2027-03-31"
  })
}

test "a claim that has dropped out can be left out and put back, but not doubled" with scenarios {
  with_server(() => {
    _ = publish_sample()
    quote = start_quote(sign_up("ann"))
    promised = "1000.00 from 2027-03-01 until 2027-03-31"
    expect promise(quote.save(older_answers.replace("[]", `["2024-03-05"]`))) == promised
    expect promise(quote.back_on("2027-03-12").save(`{"claims":[]}`)) == promised

    kill()
    start([])
    back = quote.back_on("2027-03-13")
    expect promise(back.save(`{"claims":["2024-03-05"]}`)) == promised
    expect promise(back.save(`{"claims":["2024-03-05","2024-03-05"]}`))
      == "720.00 from 2027-03-13 until 2027-04-12"
  })
}

test "reconfirming freshens an answer, and never extends the guarantee" with scenarios {
  with_server(() => {
    _ = publish_sample()
    quote = start_quote(sign_up("ann"))
    promised = quote.save(usual_answers).json_at("guarantee")

    move_clock(day * 29)
    reconfirmed = quote.reconfirm(["claims"])
    expect asked(reconfirmed) == [] and reconfirmed.text_at("standing.1.stale_on") == "2027-04-19"
    expect reconfirmed.text_at("standing.2.confirmed_on") == "2027-03-01"
    for reply in [reconfirmed, quote.save(usual_answers), quote.renew()] {
      expect reply.json_at("guarantee") == promised
    }

    // Nor does it bring one back. She has turned 25 by now.
    move_clock(day)
    later = quote.logged_in_again()
    for reply in [later.show(), later.reconfirm(["claims"]), later.save(usual_answers)] {
      expect price(reply) == "current 720.00" and reply.json_at("guarantee") == promised
    }
  })
}

test "an expired guarantee is renewed on request, at today's price, if there is one"
    with scenarios {
  with_server(() => {
    _ = publish_sample([(`"guarantee_days": 30`, `"guarantee_days": 5`)])
    quote = start_quote(sign_up("ann"))
    _ = quote.save(usual_answers)

    move_clock(day * 20)
    expect quote.renew().text_at("error") == "no_price"
    expect price(quote.reconfirm(["claims"])) == "current 720.00"
    renewed = quote.renew()
    expect price(renewed) == "guaranteed 720.00"
    expect renewed.text_at("guarantee.expires_on") == "2027-03-26"
  })
}

test "answering a changed question after expiry brings no guarantee until one is asked for"
    with scenarios {
  with_server(() => {
    _ = publish_sample()
    _ = publish_sample([("2027-03-01", "2027-04-01"), (`"private"`, `"social"`)])
    var quote = start_quote(sign_up("ann"))
    _ = quote.save(usual_answers.replace("2002-03-10", "2002-04-10"))

    quote = quote.back_on("2027-04-05")
    _ = quote.reconfirm(["claims"])
    answered = quote.save(`{"use":"social"}`)
    expect price(answered) == "current 1296.00"
    expect promise(answered) == "1296.00 from 2027-03-01 until 2027-03-31"

    quote = quote.back_on("2027-04-10")
    expect price(quote.show()) == "current 720.00"
    expect promise(quote.renew()) == "720.00 from 2027-04-10 until 2027-05-10"
  })
}

test "a changed fact after expiry moves the price, and leaves the old guarantee" with scenarios {
  with_server(() => {
    _ = publish_sample()
    quote = complete_quote(sign_up("ann"))
    changed = quote.back_on(each("2027-04-02", "2027-04-05")).save(`{"claims":["2027-04-02"]}`)
    expect price(changed) == "current 1000.00"
    expect promise(changed) == "720.00 from 2027-03-01 until 2027-03-31"
  })
}

test "only an answer to the question as it's now put can be reconfirmed" with scenarios {
  with_server(() => {
    _ = publish_sample()
    quote = start_quote(sign_up("ann"))
    _ = quote.save(`{"claims":[],"use":"private"}`)
    _ = publish_sample([(`"months": 36`, `"months": 60`)])
    move_clock(day)
    expect quote.reconfirm(["use", each("born", "claims")]).text_at("field") == "questions[1]"
    expect quote.reconfirm(["pets"]).text_at("error") == "unknown_question"
    expect quote.show().text_at("standing.0.confirmed_on") == "2027-03-01"
  })
}

test "claims that were reconfirmed under a shorter look-back still stand once it's put back"
    with scenarios {
  with_server(() => {
    _ = publish_sample()
    quote = start_quote(sign_up("ann"))
    _ = quote.save(`{"born":"2002-03-10","claims":[],"use":"private"}`)
    _ = publish_sample([(`"months": 36`, `"months": 3`)])
    reply = if each(true, false) {
      quote.reconfirm(["claims"])
    } else {
      quote.save(`{"claims":[]}`)
    }

    expect asked(reply) == ["plate unanswered"]

    _ = publish_sample()
    expect asked(quote.show()) == ["plate unanswered"]
    expect price(quote.save(`{"plate":"ANN 1"}`)) == "guaranteed 1296.00"
  })
}

test "a request that answers one question twice is refused" with scenarios {
  with_server(() => {
    _ = publish_sample()
    quote = start_quote(sign_up("ann"))
    promised = quote.save(usual_answers).json_at("guarantee")
    move_clock(day)
    expect quote.save(`{"use":"business","use":"private"}`).status() == 400
    expect quote.show().json_at("guarantee") == promised
  })
}

test "the next change is the guarantee's expiry, and after that whatever comes first"
    with scenarios {
  with_server(() => {
    _ = publish_sample([(`"guarantee_days": 30`, `"guarantee_days": 12`)])
    _ = publish_sample([("2027-03-01", "2027-03-05")])
    _ = publish_sample([("2027-03-01", "2027-03-16"), ("800.00", "900.00")])
    withdrawn = publish_sample([("2027-03-01", "2027-03-14")])
    _ = withdraw_as(underwriter(), withdrawn)
    quote = start_quote(sign_up("ann"))
    expect quote.save(usual_answers).json_at("next_change")
      == `{"on":"2027-03-13","reasons":[{"cause":"guarantee_expires"}]}`

    move_clock(day * 12)
    expect price(quote.show()) == "current 720.00"
    expect quote.show().json_at("next_change")
      == `{"on":"2027-03-16","reasons":[{"cause":"new_rates"}]}`

    move_clock(day * 3)
    expect price(quote.show()) == "current 810.00"
    expect quote.show().text_at("next_change.on") == "2027-03-21"
  })
}

test "a report says what time has changed since the last save" with scenarios {
  with_server(() => {
    _ = publish_sample()
    quote = start_quote(sign_up("ann"))
    expect quote.save(`{"born":"2002-03-10","claims":["2024-03-15"]}`).json_at("changed_by_time")
      == "[]"
    move_clock(day * 14)
    expect quote.show().json_at("changed_by_time")
      == `[{"question":"born","was":24,"now":25},{"question":"claims","was":1,"now":0}]`
    expect quote.reconfirm(["claims"]).json_at("changed_by_time") == "[]"
  })
}

test "looking ahead shows what that day will bring, and saves nothing" with scenarios {
  with_server(() => {
    _ = publish_sample()
    quote = start_quote(sign_up("ann"))
    saved = quote.save(usual_answers)
    ahead = quote.look_ahead("2027-04-01")
    expect asked(ahead) == ["claims stale"] and quote.show().body == saved.body
    expect quote.look_ahead("2027-02-28").text_at("field") == "on"
    expect quote.look_ahead("9999-12-31").json_at("next_change") == "null"

    move_clock(day * 31)
    expect quote.logged_in_again().show().body == ahead.body
  })
}
