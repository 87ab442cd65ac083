// These tests run the real server on a simulated network, disk and clock, which starts on
// 2027-03-01.
import server/access_test { Customer }
import server/request_search
import server/scenarios { TestClient, anonymous, as_user, day, kill, start, wait }
import server/two_worlds
import ./helpers { sample_with }
import ./scenes {
  log_in, publish_sample, sign_up, start_quote, usual_answers, underwriter, with_server,
}

test "a quote is started once for each idempotency key, and survives a crash" with scenarios {
  with_server(() => {
    _ = publish_sample()
    ann = sign_up("ann")
    for _ in 0..2 {
      expect ann.with_header("idempotency-key", "k").post("/quotes", "").status() == 201
    }

    kill()
    start([])
    expect ann.get("/quotes").int_at("quotes.size") == 1
  })
}

// The next three tests find each route by themselves. If one of them can't make a request work,
// send that route one here.
fn set_up_customer(name: Str) -> Customer {
  (owner, spare, staff) = (sign_up(name), log_in(name), underwriter())
  expect staff.post("/rate-tables", sample_with([("2027-03-01", "2027-06-01")])).status() == 201
  _ = publish_sample()
  quote = start_quote(owner)
  expect quote.save(usual_answers.replace("ANN 1", name)).status() == 200
  expect quote.reconfirm(["claims"]).status() == 200
  Customer {
    people: [owner],
    staff: [staff],
    staff_only: ["/rate-tables/*"],
    leavers: [(spare, spare.new_request("POST", "/logout", ""))],
  }
}

test "each route keeps applicants apart" with scenarios {
  set_time_limit(5m)
  access_test.run(with_server, set_up_customer)
}

test "no sequence of requests breaks a rule" (seed: request_search.Seed) with scenarios {
  request_search.run(with_server, seed, set_up_customer)
}

test "nobody else can tell that Ann has a quote" with scenarios {
  two_worlds.run(with_server, worlds => {
    (ann, bo) = (set_up_customer("ann").people[0], set_up_customer("bo").people[0])
    _ = worlds.secretly(owner: ann, outsiders: [bo, anonymous()], () => ann.post("/quotes", ""))
  })
}

test "an old session needs the password to delete the account" with scenarios {
  with_server(() => {
    ann = sign_up("ann")
    wait(day)
    expect ann.delete("/me").status() == 403
    expect ann.call("DELETE", "/me", `{"password":"ann password"}`).status() == 204
  })
}
