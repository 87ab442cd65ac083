// Compares the server with the model on drawn histories of requests.
import random
import server/scenarios
import ./helpers { date, later }
import ./model { Model }
import ./model_steps {
  cancel_both, compare, publish_both, say_both, shop, take_step, withdraw_both,
}
import ./scenes { sign_up, start_quote, with_server }

// Returns the cases that it reached.
fn run_history(seed: u64) -> Set<Text> {
  today = date("2027-03-01")
  var model = Model { today, saved_on: today }, rng = random.new(seed)
  publish_both(edit model, edit rng, 0)
  var quote = start_quote(sign_up("ann"))
  var shopping = random.new(~seed)
  for step in 0..200 {
    take_step(edit model, edit quote, edit rng)
    compare(edit model, quote.show(), model.today)
    shop(edit model, edit shopping, quote)

    // A policy that's kept for 14 days ends all change to its quote, so early ones go back at once.
    if step < 150 and model.sold() is not none {
      cancel_both(edit model, quote, model.policies.size - 1)
    }
  }

  model.met
}

test "the server agrees with a plain model" (seed: u64) with scenarios {
  set_time_limit(5m)
  with_server(() => _ = run_history(seed))
}

// If a change to how steps are drawn loses a case, try other seeds before you doubt the server.
test "histories can reach each of the cases that matter" with scenarios {
  var met = Set<Text>()
  for seed in [u64(9), 10, 34, 38] { with_server(() => met.add_all(run_history(seed))) }
  expect met.keys().sorted() == [
    "already_sold",
    "anniversary",
    "answer_goes_stale",
    "cancelled on a later day",
    "chain",
    "changed once expired",
    "changed once sold",
    "current declined",
    "ended",
    "event_drops_out",
    "guarantee_expires",
    "guaranteed declined",
    "maximum",
    "minimum",
    "needs_answers",
    "new_rates",
    "owned up late",
    "price_changed",
    "put back",
    "question changed",
    "reconfirmed once expired",
    "renewed",
    "repeated",
    "same claims",
    "shown alike",
    "shown differently",
    "sold as current",
    "sold as guaranteed",
    "too_late",
    "withdrawn",
  ]
}

// Guarantees a quote, starts another table, sends some answers, and goes on from there. Whole
// histories seldom end a guarantee just when today's table differs.
fn change_under_new_rates(edit rng: random.Rng) -> Set<Text> {
  today = date("2027-03-01")
  var model = Model { today, saved_on: today }
  publish_both(edit model, edit rng, 0)
  var quote = start_quote(sign_up("ann"))
  for _ in 0..4 {
    for _ in 0..3 { say_both(edit model, edit rng, quote, model.to_ask(today)) }
    publish_both(edit model, edit rng, 0)
    say_both(edit model, edit rng, quote, model.rates(today).items.filter(_ => rng.below(2) == 0))
  }

  for _ in 0..10 {
    take_step(edit model, edit quote, edit rng)
    compare(edit model, quote.show(), model.today)
  }

  model.met
}

test "the server agrees with the model when a guarantee ends under new rates" (seed: u64)
    with scenarios {
  set_time_limit(5m)
  var rng = random.new(seed)
  with_server(() => _ = change_under_new_rates(edit rng))
}

test "those guarantees often end on an answer to a question that's now put differently"
    with scenarios {
  var reached = 0, rng = random.new(1)
  for _ in 0..20 {
    with_server(() => {
      if change_under_new_rates(edit rng).has("set aside") { reached += 1 }
    })
  }

  expect reached >= 5
}

// Whole histories seldom have several tables for one date.
test "the server agrees with the model as tables for a few dates come and go" (seed: u64)
    with scenarios {
  set_time_limit(5m)
  today = date("2027-03-01")
  var model = Model { today, saved_on: today }, rng = random.new(seed)
  with_server(() => {
    publish_both(edit model, edit rng, 0)
    quote = start_quote(sign_up("ann"))
    for _ in 0..30 {
      if rng.below(3) == 0 {
        publish_both(edit model, edit rng, rng.below(3))
      } else {
        withdraw_both(edit model, rng.below(model.tables.size))
      }

      on = later(today, rng.below(3))
      compare(edit model, quote.look_ahead("{on}"), on)
    }
  })
}
