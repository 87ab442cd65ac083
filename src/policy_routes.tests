import tasks
import server/scenarios { Reply, anonymous, kill, start }
import ./scenes {
  asked, cancel_as, complete_quote, policy_path, older_answers, price, promise, publish_sample,
  rows, sign_up, start_quote, underwriter, refusal, with_server,
}

const turning_70 = `{"born":"1957-03-10"}`

// What was sold, as in "201 guaranteed 720.00".
fn sale_of(reply: Reply) -> Text {
  "{reply.status()} {reply.text_at("price_was")} {reply.json_at("amount")}"
}

fn ids_in(page: Reply) -> List<Text> { rows(page, "policies", ["id"]) }

test "a quote is bought once, and only at its price" with scenarios {
  with_server(() => {
    rates_id = publish_sample()
    quote = complete_quote(sign_up("ann")).back_on("2027-03-10")
    report = quote.show()
    for amount in ["719.99", "720.01"] { expect refusal(quote.buy(amount)) == "409 price_changed" }
    for on in ["2027-03-09", "2027-04-10"] {
      refused = quote.buy("720.00", on)
      expect refused.status() == 400 and refused.text_at("field") == "starts_on"
    }

    bought = quote.buy("720.00", "2027-04-09")
    expect bought.status() == 201
    expect bought.body
      == "\{\"id\":{bought.json_at("id")},\"quote\":{report.json_at("id")},"
        + `"applicant":"ann","amount":720.00,"price_was":"guaranteed",`
        + "\"rate_table\":\"{rates_id}\","
        + `"bought_on":"2027-03-10","starts_on":"2027-04-09","ends_on":"2028-04-09",`
        + "\"cancelled_on\":null,\"answers\":{report.json_at("standing")}}"
    expect rows(bought, "answers", ["question", "confirmed_on"])
      == ["born 2027-03-01", "claims 2027-03-01", "use 2027-03-01", "plate 2027-03-01"]

    kill()
    start([])
    for amount in ["720.00", "1"] { expect refusal(quote.buy(amount)) == "409 already_sold" }
    expect quote.buy("720.00", "2027-03-09").status() == 400
  })
}

test "a purchase with a missing or bad field is refused" with scenarios {
  with_server(() => {
    _ = publish_sample()
    quote = complete_quote(sign_up("ann"))
    for body in [`{}`, `{"amount":720.00}`, `{"starts_on":"2027-03-01"}`] {
      expect quote.client.post("{quote.path}/buy", body).status() == 400
    }

    for amount in ["null", "0", "-720.00", "720.001", "1e30", "true"] {
      expect quote.buy(amount).status() == 400
    }

    expect sale_of(quote.buy("720")) == "201 guaranteed 720.00"
  })
}

test "a quote is sold at its guaranteed price until that expires, and then at today's"
    with scenarios {
  with_server(() => {
    first = publish_sample()
    second = publish_sample([("2027-03-01", "2027-03-10"), ("800.00", "900.00")])
    ann = sign_up("ann")
    var early = complete_quote(ann), late = complete_quote(ann)

    early = early.back_on("2027-03-21")
    expect refusal(early.buy(each("720.00", "810.00"))) == "409 needs_answers"
    for quote in [early, late] { expect quote.reconfirm(["claims"]).status() == 200 }
    guaranteed = early.buy("720.00")
    expect sale_of(guaranteed) == "201 guaranteed 720.00"
    expect guaranteed.text_at("rate_table") == first

    late = late.back_on("2027-03-31")
    expect refusal(late.buy("720.00")) == "409 price_changed"
    current = late.buy("810.00")
    expect sale_of(current) == "201 current 810.00" and current.text_at("rate_table") == second
    expect promise(late.show()) == "720.00 from 2027-03-01 until 2027-03-31"
  })
}

test "a question that a birthday brings has to be answered, and not be declined" with scenarios {
  with_server(() => {
    _ = publish_sample()
    ann = sign_up("ann")
    (first, second) = (complete_quote(ann, turning_70), complete_quote(ann, turning_70))
    expect first.back_on("2027-03-09").buy("720.00", "2027-03-15").status() == 201

    quote = second.back_on("2027-03-12")
    expect asked(first.show()) == [] and first.show().json_at("changed_by_time") == "[]"
    expect refusal(quote.buy("720.00")) == "409 needs_answers"
    _ = quote.save(`{"fit_to_drive":"no"}`)
    for amount in ["720.00", "1"] { expect refusal(quote.buy(amount)) == "409 declined" }
    expect price(quote.show()) == "guaranteed 720.00"
    _ = quote.save(`{"fit_to_drive":"yes"}`)
    expect sale_of(quote.buy("720.00")) == "201 guaranteed 720.00"

    third = complete_quote(ann, turning_70)
    expect price(third.save(`{"fit_to_drive":"yes"}`)) == "guaranteed 936.00"
    _ = third.save(`{"use":"racing"}`)
    expect refusal(third.buy("936.00")) == "409 declined"
  })
}

test "a guarantee is sold whatever time has done to its facts, with all that it relied on"
    with scenarios {
  with_server(() => {
    _ = publish_sample([
      (",\n        \{\"from\": 70, \"factor\": 1.3}", ""),
      (`{"range": {"from": 70}}`, `{"range": {"from": 60, "to": 69}}`),
    ])

    var quote = complete_quote(sign_up("ann"), turning_70)
    expect price(quote.save(`{"fit_to_drive":"yes"}`)) == "guaranteed 720.00"

    quote = quote.back_on("2027-03-12")
    expect not quote.show().json_at("standing").contains("fit_to_drive")
    expect price(complete_quote(quote.client, turning_70).show()) == "declined null"
    bought = quote.buy("720.00")
    expect sale_of(bought) == "201 guaranteed 720.00"
    expect rows(bought, "answers", ["question"])
      == ["born", "fit_to_drive", "claims", "use", "plate"]
    expect quote.show().json_at("standing") == bought.json_at("answers")
  })
}

test "buying a quote that has never had a guarantee doesn't give it one" with scenarios {
  with_server(() => {
    _ = publish_sample([("9000.00", "700.00")])
    quote = complete_quote(sign_up("ann"))
    expect refusal(quote.buy("720.00")) == "409 declined"
    _ = publish_sample()
    expect sale_of(quote.buy("720.00")) == "201 current 720.00"
    expect quote.show().json_at("guarantee") == "null"
  })
}

test "of ten purchases at once, one is sold" with scenarios {
  with_server(() => {
    _ = publish_sample()
    quote = start_quote(sign_up("ann")).back_on("2028-02-20")
    _ = quote.save(older_answers)
    replies = simulate(only: [], () => tasks.map_index(10, _ => quote.buy("720.00", "2028-02-29")))
    expect replies.filter(it => it.status() == 201).map(it => it.text_at("ends_on"))
      == ["2029-03-01"]
    expect replies.count(it => it.status() != 201 and refusal(it) == "409 already_sold") == 9
    expect quote.client.get("/policies").int_at("policies.size") == 1
  })
}

test "a sold quote shows its policy on any day, whatever the rates" with scenarios {
  with_server(() => {
    first = publish_sample()
    _ = publish_sample([("2027-03-01", "2027-03-05"), (`"plate"`, `"vin"`)])
    quote = complete_quote(sign_up("ann")).back_on("2027-03-10")
    before = quote.show()
    expect before.json_at("policy") == "null"
    bought = quote.buy("720.00", "2027-04-09")

    kill()
    start([])
    for on in ["2027-03-10", "2027-06-01", "2028-04-09", "9999-12-31"] {
      report = quote.look_ahead(on)
      expect report.text_at("on") == on and report.text_at("policy") == bought.text_at("id")
      expect price(report) == "sold 720.00" and report.text_at("rate_table") == first
      expect report.json_at("standing") == bought.json_at("answers")
      expect asked(report) == [] and report.json_at("changed_by_time") == "[]"
      expect report.json_at("next_change") == "null"
      expect report.json_at("guarantee") == before.json_at("guarantee")
    }
  })
}

test "a sold quote can't be changed, whatever else is wrong with the request" with scenarios {
  with_server(() => {
    _ = publish_sample()
    var quote = complete_quote(sign_up("ann"))
    _ = quote.buy("720.00")
    quote = quote.back_on(each("2027-03-01", "2027-03-31"))
    sold = quote.show()
    for reply in [
      quote.save(`{"use":"business"}`),
      quote.save(`{}`),
      quote.save(`{"use":"flying","pets":2}`),
      quote.having_seen("nothing").save(`{"use":"private"}`),
      quote.reconfirm(["claims"]),
      quote.having_seen("nothing").reconfirm(["pets"]),
      quote.renew(),
    ] {
      expect refusal(reply) == "409 already_sold"
    }

    expect quote.show().body == sold.body
  })
}

test "when a changed fact races with a purchase, only one of them is accepted" with scenarios {
  with_server(() => {
    _ = publish_sample()
    quote = complete_quote(sign_up("ann"))
    replies = simulate(only: [], () => tasks.map_index(2, at => match at {
      0 => quote.buy("720.00")
      else => quote.save(`{"claims":["2027-01-01"]}`)
    }))

    outcome = (replies[0].status(), replies[1].status(), price(quote.show()))
    expect outcome == (201, 409, "sold 720.00") or outcome == (409, 200, "guaranteed 1000.00")
  })
}

test "only its buyer and the underwriters see a policy" with scenarios {
  with_server(() => {
    _ = publish_sample()
    (ann, bob, una) = (sign_up("ann"), sign_up("bob"), underwriter())
    quote = complete_quote(ann)
    (anns, bobs) = (quote.buy("720.00"), complete_quote(bob).buy("720.00"))
    for reader in [ann, una] { expect reader.get(policy_path(anns)).body == anns.body }
    expect bob.get(policy_path(anns)).status() == 404 and una.get("/policies/none").status() == 404
    expect anonymous().get(policy_path(anns)).status() == 401
    expect una.get(quote.path).status() == 404
    expect cancel_as(bob, anns).status() == 404 and cancel_as(una, anns).status() == 403
    expect ann.get(policy_path(anns)).body == anns.body

    without_answers = bobs.body.replace(",\"answers\":{bobs.json_at("answers")}", "")
    expect bob.get("/policies").body == "\{\"policies\":[{without_answers}],\"next\":null}"

    newest = una.get("/policies?limit=1")
    expect ids_in(newest) == [bobs.text_at("id")]
    rest = "/policies?limit=1&from={newest.text_at("next")}"
    expect ids_in(una.get(rest)) == [anns.text_at("id")] and una.get(rest).json_at("next") == "null"
    expect not bob.get(rest).contains(anns.text_at("id"))
  })
}

test "an applicant's policies are paged, newest first" with scenarios {
  with_server(() => {
    _ = publish_sample()
    (ann, bob) = (sign_up("ann"), sign_up("bob"))
    ids = [ann, bob, ann, ann].map(buyer => complete_quote(buyer).buy("720.00").text_at("id"))
    first = ann.get("/policies?limit=2")
    expect ids_in(first) == [ids[3], ids[2]]
    second = ann.get("/policies?limit=2&from={first.text_at("next")}")
    expect ids_in(second) == [ids[0]] and second.json_at("next") == "null"
    for limit in [0, 201] { expect ann.get("/policies?limit={limit}").status() == 400 }
  })
}

test "a policy can be cancelled for 14 days, and its quote then bought again" with scenarios {
  with_server(() => {
    _ = publish_sample()
    ann = sign_up("ann")
    (other, quote, never_sold) = (complete_quote(ann), complete_quote(ann), complete_quote(ann))
    early = other.back_on("2027-03-17").buy("720.00")
    bought = quote.back_on("2027-03-18").buy("720.00")

    var back = quote.back_on("2027-03-31")
    expect refusal(cancel_as(back.client, early)) == "409 too_late"
    expect back.client.get(policy_path(early)).body == early.body
    cancelled = cancel_as(back.client, bought)
    expect cancelled.status() == 200
    expect cancelled.body
      == bought.body.replace(`"cancelled_on":null`, `"cancelled_on":"2027-03-31"`)

    (report, twin) = (back.show(), never_sold.logged_in_again().show())
    expect report.body == twin.body.replace(twin.text_at("id"), report.text_at("id"))
    expect report.json_at("policy") == "null"
    expect promise(report) == "720.00 from 2027-03-01 until 2027-03-31"
    expect price(report) == "needs_answers null" and asked(report) == ["claims stale"]
    expect price(back.reconfirm(["claims"])) == "current 720.00"
    again = back.buy("720.00")
    expect sale_of(again) == "201 current 720.00" and again.text_at("id") != bought.text_at("id")

    back = back.back_on("2027-04-20")
    repeated = cancel_as(back.client, bought)
    expect repeated.status() == 200 and repeated.body == cancelled.body
    expect back.show().text_at("policy") == again.text_at("id")
    expect cancel_as(underwriter(), bought).status() == 403
  })
}

test "a buyer can cancel once the quote is deleted, even if they're an underwriter" with scenarios {
  with_server(() => {
    _ = publish_sample()
    quote = complete_quote(if each(true, false) { sign_up("ann") } else { underwriter() })
    bought = quote.buy("720.00")
    expect quote.client.delete(quote.path).status() == 204
    expect cancel_as(quote.client, bought).text_at("cancelled_on") == "2027-03-01"
  })
}

test "a cancelled policy keeps its answers when the quote's are changed" with scenarios {
  with_server(() => {
    _ = publish_sample()
    quote = complete_quote(sign_up("ann"))
    cancelled = cancel_as(quote.client, quote.buy("720.00"))
    _ = publish_sample([("the car used for", "it used for"), (`"life_days": 20`, `"life_days": 5`)])
    expect price(quote.save(`{"claims":["2027-01-01"],"plate":"B 2"}`)) == "guaranteed 1000.00"
    expect quote.client.get(policy_path(cancelled)).body == cancelled.body
  })
}

test "an applicant has at most 100 policies, counting cancelled ones" with scenarios {
  with_server(() => {
    _ = publish_sample()
    quote = complete_quote(sign_up("ann"))
    for _ in 0..100 {
      expect cancel_as(quote.client, quote.buy("720.00")).status() == 200
    }

    expect refusal(quote.buy("720.00")) == "409 too_many_policies"
    expect refusal(quote.buy("700.00")) == "409 price_changed"
    expect price(quote.show()) == "guaranteed 720.00"
    expect promise(quote.show()) == "720.00 from 2027-03-01 until 2027-03-31"
    expect complete_quote(sign_up("bob")).buy("720.00").status() == 201
  })
}

test "when cancelling races with buying again, at most one policy is left uncancelled"
    with scenarios {
  with_server(() => {
    _ = publish_sample()
    quote = complete_quote(sign_up("ann"))
    bought = quote.buy("720.00")
    replies = simulate(only: [], () => tasks.map_index(4, at => match at {
      0 | 2 => cancel_as(quote.client, bought)
      else => quote.buy("720.00")
    }))

    sales = replies.count(reply => reply.status() == 201)
    expect replies.count(reply => reply.status() == 200) == 2 and sales <= 1
    expect rows(quote.client.get("/policies"), "policies", ["cancelled_on"])
      == List.filled<Text>(sales, "null") + ["2027-03-01"]
  })
}

// This runs many times, with a crash, a power loss, a full disk or a failed sync at each write.
test "whatever fails, an acknowledged purchase or cancellation is kept" with scenarios {
  with_server(() => {
    _ = publish_sample()
    ann = sign_up("ann")
    quotes = [complete_quote(ann), complete_quote(ann)]
    bought = quotes[1].buy("720.00")
    replies = simulate(() => tasks.map_index(2, at => match at {
      0 => quotes[0].buy("720.00")
      else => cancel_as(ann, bought)
    }))

    for reply in replies {
      if reply.end is :status(200 | 201) { expect ann.get(policy_path(reply)).body == reply.body }
    }

    uncancelled = rows(ann.get("/policies"), "policies", ["cancelled_on"]).count(on => on == "null")
    expect quotes.count(quote => price(quote.show()) == "sold 720.00") == uncancelled
  })
}
