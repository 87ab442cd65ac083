// Deleting an account.
import random
import tasks
import time { Date }
import server/scenarios { Reply, day, kill, move_clock, start, wait }
import ./helpers { date, later, months_on }
import ./scenes {
  cancel_as, complete_quote, older_answers, policy_path, price, publish_sample, refusal, rows,
  sign_up, start_quote, underwriter, with_server,
}

// Deletes the account, from a new session so that it needs no password.
fn leave_as(name: Str) -> Reply { scenes.log_in(name).delete("/me") }

test "an old session needs the password to delete the account" with scenarios {
  with_server(() => {
    ann = sign_up("ann")
    wait(day)
    expect ann.delete("/me").status() == 403
    expect ann.call("DELETE", "/me", `{"password":"ann password"}`).status() == 204
  })
}

test "the password to delete an account isn't checked until ten minutes after logging in"
    with scenarios {
  with_server(() => {
    (ann, bob) = (sign_up("ann"), sign_up("bob"))
    wrong = `{"password":"a wrong guess"}`
    expect ann.call("DELETE", "/me", wrong).status() == 204

    wait(11m)
    expect refusal(bob.call("DELETE", "/me", wrong)) == "403 bad_password"
    expect refusal(bob.delete("/me")) == "403 bad_password"
    expect bob.call("DELETE", "/me", `{"password":"bob password"}`).status() == 204
  })
}

test "a policy outlasts its quote and its account, and doesn't pass to a namesake" with scenarios {
  with_server(() => {
    _ = publish_sample()
    ann = sign_up("ann")
    (quote, kept) = (complete_quote(ann), complete_quote(ann))
    bought = [quote.buy("720.00"), kept.buy("720.00")]
    expect ann.delete(quote.path).status() == 204 and quote.show().status() == 404
    expect ann.get(policy_path(bought[0])).body == bought[0].body

    expect kept.back_on("2028-03-01").client.delete("/me").status() == 204
    wait(1h)
    kill()
    start([])
    namesake = sign_up("ann")
    expect rows(namesake.get("/policies"), "policies", ["id"]) == []
    for policy in bought {
      expect underwriter().get(policy_path(policy)).body == policy.body
      expect policy.text_at("applicant") == "ann"
        and namesake.get(policy_path(policy)).status() == 404
      expect cancel_as(namesake, policy).status() == 404
    }
  })
}

test "an account can't be deleted until its policy is cancelled or over" with scenarios {
  with_server(() => {
    _ = publish_sample()
    ann = sign_up("ann")
    (quote, bobs) = (complete_quote(ann), complete_quote(sign_up("bob")))
    bought = quote.buy("720.00", "2027-03-20")
    expect bobs.buy("720.00", "2027-03-20").status() == 201

    refused = ann.delete("/me")
    expect refused.status() == 409 and refused.text_at("error") == "has_policy"
    expect price(quote.show()) == "sold 720.00" and ann.get(policy_path(bought)).body == bought.body
    expect ann.delete(quote.path).status() == 204
    expect refusal(ann.delete("/me")) == "409 has_policy"
    cancelled = cancel_as(ann, bought)
    expect ann.delete("/me").status() == 204 and ann.get("/policies").status() == 401
    expect underwriter().get(policy_path(bought)).body == cancelled.body

    expect refusal(bobs.back_on("2028-03-19").client.delete("/me")) == "409 has_policy"
    expect bobs.back_on("2028-03-20").client.delete("/me").status() == 204
  })
}

test "the password is asked for before a policy stops a deletion" with scenarios {
  with_server(() => {
    _ = publish_sample()
    ann = sign_up("ann")
    _ = complete_quote(ann).buy("720.00")
    wait(1h)
    expect ann.delete("/me").status() == 403
    expect refusal(ann.call("DELETE", "/me", `{"password":"a wrong guess"}`)) == "403 bad_password"
    expect refusal(ann.call("DELETE", "/me", `{"password":"ann password"}`)) == "409 has_policy"
  })
}

test "an underwriter's account is kept by their own policies, and nobody else's" with scenarios {
  with_server(() => {
    _ = publish_sample()
    _ = complete_quote(sign_up("ann")).buy("720.00")
    bought = complete_quote(underwriter()).buy("720.00")
    expect leave_as("una").status() == 409
    _ = cancel_as(underwriter(), bought)
    expect leave_as("una").status() == 204
  })
}

test "when a purchase races with deleting its account, just one is accepted" with scenarios {
  with_server(() => {
    _ = publish_sample()
    quote = complete_quote(sign_up("ann"))
    wait(each(0s, 1h))  // An old session's password takes time to check.
    replies = simulate(only: [], () => tasks.map_index(2, at => match at {
      0 => quote.client.call("DELETE", "/me", `{"password":"ann password"}`)
      else => quote.buy("720.00")
    }))

    policies = underwriter().get("/policies").int_at("policies.size")
    outcome = (replies[0].status(), replies[1].status(), policies)
    expect outcome is (409, 201, 1) | (204, 401 | 403, 0)
    expect quote.show().status() == if policies == 1 { 200 } else { 401 }
  })
}

// Buys, cancels and deletes quotes for over a year, and keeps trying to delete the account.
test "an account is deleted exactly when its policies are all cancelled or over" (seed: u64)
    with scenarios {
  set_time_limit(5m)
  var rng = random.new(seed), today = date("2027-03-01"), ends = List<Date>()
  with_server(() => {
    _ = publish_sample()
    _ = sign_up("ann")
    for _ in 0..1 + rng.below(4) {
      today = later(today, rng.below(200))
      quote = start_quote(scenes.log_in("ann")).back_on("{today}")
      _ = quote.save(older_answers)
      starts_on = later(today, rng.below(31))
      bought = quote.buy("720.00", "{starts_on}")
      if rng.below(2) == 0 { expect quote.client.delete(quote.path).status() == 204 }
      if rng.below(3) == 0 {
        expect cancel_as(quote.client, bought).status() == 200
      } else {
        ends.push(months_on(starts_on, 12))
      }
    }

    for on in ([today] + ends + ends.map(end => later(end, -1)))
        .filter(on => today <= on)
        .sorted() {
      move_clock(day * time.days_between(time.date(Clock.now()), on))
      if ends.all(end => end <= on) {
        expect leave_as("ann").status() == 204
        return
      }

      reply = leave_as("ann")
      expect reply.status() == 409 and reply.text_at("error") == "has_policy"
    }
  })
}
