// These tests run the real server on a simulated network, disk and clock, which starts on
// 2027-03-01.
import tasks
import server/access_test { Customer }
import server/request_search
import server/scenarios { TestClient, anonymous, as_user, day, kill, move_clock, start }
import server/two_worlds
import ./helpers { sample_with }
import ./scenes {
  asked, cancel_as, complete_quote, promise, log_in, price, publish_sample, sign_up, start_quote,
  usual_answers, underwriter, with_server, withdraw_as,
}

test "a quote is started once for each idempotency key, and survives a crash" with scenarios {
  with_server(() => {
    _ = publish_sample()
    ann = sign_up("ann")
    for _ in 0..2 {
      expect ann.with_header("idempotency-key", "k").post("/quotes", "").status() == 201
    }

    kill()
    start([])
    expect ann.get("/quotes").int_at("quotes.size") == 1
  })
}

test "saves that race are all kept, and agree on one guarantee" with scenarios {
  with_server(() => {
    _ = publish_sample()
    quote = start_quote(sign_up("ann"))
    parts = [`{"born":"2002-03-10"}`, `{"claims":[]}`, `{"use":"private"}`, `{"plate":"A"}`]
    replies = simulate(only: [], () => tasks.map_index(4, at => quote.save(parts[at])))
    expect replies.count(reply => price(reply) == "guaranteed 1296.00") == 1
    expect price(quote.show()) == "guaranteed 1296.00"
  })
}

test "when new rates race with the last answer, the price that was told is the one that holds"
    with scenarios {
  with_server(() => {
    _ = publish_sample()
    (una, quote) = (underwriter(), start_quote(sign_up("ann")))
    replies = simulate(only: [], () => tasks.map_index(4, at => match at {
      0 => quote.save(usual_answers)
      1 => una.post("/rate-tables", sample_with([("800.00", "900.00")]))
      2 => quote.renew()
      else => quote.reconfirm(["claims"])
    }))

    told = price(replies[0])
    expect told == "guaranteed 1296.00" or told == "guaranteed 1458.00"
    expect price(quote.show()) == told
    for reply in replies[2..] { expect reply.status() == 409 or price(reply) == told }
  })
}

test "when a changed question races with its answer, the answer is only kept for the old one"
    with scenarios {
  with_server(() => {
    first = publish_sample()
    (una, quote) = (underwriter(), start_quote(sign_up("ann")).having_seen(first))
    replies = simulate(only: [], () => tasks.map_index(2, at => match at {
      0 => quote.save(`{"claims":[]}`)
      else => una.post("/rate-tables", sample_with([(`"months": 36`, `"months": 60`)]))
    }))

    outcome = (replies[0].status(), quote.show().text_at("ask.1.reason"))
    expect outcome == (200, "question_changed") or outcome == (409, "unanswered")
    expect quote.show().int_at("standing.size") == 0
  })
}

// This runs many times, with a crash, a power loss, a full disk or a failed sync at each write.
test "whatever fails, an acknowledged guarantee is kept, and no save is half done" with scenarios {
  with_server(() => {
    _ = publish_sample()
    ann = sign_up("ann")
    quotes = [start_quote(ann), start_quote(ann)]
    replies = simulate(() => tasks.map_index(2, at => quotes[at].save(usual_answers)))
    for at, reply in replies {
      now = quotes[at].show()
      if reply.end is :status(200) { expect now.body == reply.body }
      expect now.int_at("standing.size") == 0 or price(now) == "guaranteed 1296.00"
      expect price(quotes[at].save(usual_answers)) == "guaranteed 1296.00"
    }
  })
}

test "setting the clock back neither loses a guarantee's table nor breaks a quote" with scenarios {
  with_server(() => {
    _ = publish_sample()
    later = publish_sample([("2027-03-01", "2027-03-05"), ("800.00", "900.00")])
    move_clock(day * 4)
    quote = start_quote(sign_up("ann"))
    _ = quote.save(usual_answers)
    move_clock(day * -2)
    expect withdraw_as(underwriter(), later).status() == 204
    expect price(quote.reconfirm(["claims"])) == "guaranteed 1458.00"
  })
}

test "answers and a guarantee from a clock that ran ahead keep their dates" with scenarios {
  with_server(() => {
    _ = publish_sample()
    move_clock(day * 365)
    quote = complete_quote(sign_up("ann"))
    report = quote.back_on("2027-06-01").show()
    expect price(report) == "guaranteed 720.00" and asked(report) == []
    expect promise(report) == "720.00 from 2028-02-29 until 2028-03-30"
  })
}

// The next three tests find each route by themselves. If one of them can't make a request work,
// send that route one here.
fn set_up_customer(name: Str) -> Customer {
  (owner, spare, staff) = (sign_up(name), log_in(name), underwriter())
  expect staff.post("/rate-tables", sample_with([("2027-03-01", "2027-06-01")])).status() == 201
  _ = publish_sample()
  quote = start_quote(owner)
  expect quote.save(usual_answers.replace("ANN 1", name)).status() == 200
  expect quote.reconfirm(["claims"]).status() == 200
  bought = start_quote(owner)
  expect bought.save(usual_answers.replace("ANN 1", name)).status() == 200
  expect cancel_as(owner, bought.buy("1296.00")).status() == 200
  expect bought.buy("1296.00").status() == 201

  // That policy keeps the owner from deleting their account, so someone without one does.
  expect sign_up("{name}_gone").delete("/me").status() == 204
  Customer {
    people: [owner],
    staff: [staff],
    staff_only: ["/rate-tables/*"],
    leavers: [(spare, spare.new_request("POST", "/logout", ""))],
  }
}

test "each route keeps applicants apart" with scenarios {
  set_time_limit(5m)

  // A rate table isn't any one applicant's, so each of them may name it.
  access_test.run(with_server, set_up_customer, [
    :shared_input("POST /quotes/:id/answers", "rate_table"),
    :shared_input("POST /quotes/:id/reconfirm", "rate_table"),
  ])
}

test "no sequence of requests breaks a rule" (seed: request_search.Seed) with scenarios {
  set_time_limit(5m)
  request_search.run(with_server, seed, set_up_customer)
}

test "nobody else can tell that Ann has a quote" with scenarios {
  set_time_limit(5m)
  two_worlds.run(with_server, worlds => {
    (ann, bo) = (set_up_customer("ann").people[0], set_up_customer("bo").people[0])
    _ = worlds.secretly(owner: ann, outsiders: [bo, anonymous()], () => ann.post("/quotes", ""))
  })
}

test "nobody else, even an underwriter, can tell what Ann answered" with scenarios {
  set_time_limit(5m)
  two_worlds.run(with_server, worlds => {
    (ann, bo) = (set_up_customer("ann").people[0], set_up_customer("bo").people[0])
    quote = start_quote(ann)
    _ = worlds.secretly_either(
      owner: ann,
      outsiders: [bo, underwriter(), anonymous()],
      () => quote.save(usual_answers),
      () => quote.save(`{"use":"racing"}`),
    )
  })
}

test "no other applicant can tell that Ann has bought a policy" with scenarios {
  set_time_limit(5m)
  two_worlds.run(with_server, worlds => {
    (ann, bo) = (set_up_customer("ann").people[0], set_up_customer("bo").people[0])
    quote = start_quote(ann)
    _ = quote.save(usual_answers)
    _ = worlds.secretly(owner: ann, outsiders: [bo, anonymous()], () => quote.buy("1296.00"))
    worlds.also_get(["/policies?limit=1"])
  })
}
