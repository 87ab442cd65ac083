// Compares the server with the model on drawn histories of requests.
import random
import server/scenarios
import ./helpers { date, later }
import ./model_cases { Cases }
import ./model_draws { draw_answer, draw_rates, draw_shown }
import ./model_rates { Item }
import ./model_steps { Run }
import ./scenes { with_server }

fn start_run(edit rng: random.Rng) -> Run { Run.start([draw_rates(edit rng, date("2027-03-01"))]) }

// `notice` is how many days there are until the table starts.
fn publish(edit run: Run, edit rng: random.Rng, notice: Int) {
  run.publish(draw_rates(edit rng, later(run.model.today, notice)))
}

fn answer(edit run: Run, edit rng: random.Rng, items: [Item]) {
  answers = items.map(item => (item, draw_answer(edit rng, run.model, item)))
  run.save(answers, draw_shown(edit rng, run.model))
}

// One of the last two of that many things.
fn draw_recent(edit rng: random.Rng, count: Int) -> Int { max(count - 1 - rng.below(2), 0) }

// Steps are drawn evenly, and mostly keep the quote priced. Generated values lean toward the first
// choice and a single day, and so seldom reach a guarantee's expiry or a changed fact.
fn take_step(edit run: Run, edit rng: random.Rng) {
  today = run.model.today
  items = copy run.model.rates(today).items
  item = items[rng.below(items.size)]
  match rng.below(20) {
    0..=3 => run.wait(1 + rng.below(if rng.below(3) == 0 { 35 } else { 4 }))
    4..=7 => answer(edit run, edit rng, [item])
    8..=10 => answer(edit run, edit rng, run.model.to_ask(today))
    11 => run.reconfirm([item], draw_shown(edit rng, run.model))
    12 | 13 => {
      stale = run.model.to_ask(today).filter(due => run.model.answer(due) is not none)
      run.reconfirm(stale, draw_shown(edit rng, run.model))
    }
    14 => run.renew()
    15 | 16 => publish(edit run, edit rng, rng.below(11))
    17 => run.withdraw(draw_recent(edit rng, run.model.tables.size))
    else => run.look_ahead(later(today, rng.below(50)))
  }

  run.show()
}

// Sometimes tries to buy the quote, or to cancel one of its policies.
fn shop(edit run: Run, edit rng: random.Rng) {
  match rng.below(8) {
    0 | 1 => {
      cents = (run.model.cents_to_pay() else 72_000) + [0, 0, 0, 0, 1, -1][rng.below(6)]
      run.buy(cents, days_ahead: rng.below(33) - 1)
    }
    2 if not run.model.policies.is_empty() =>
      run.cancel(draw_recent(edit rng, run.model.policies.size))
    else => return
  }

  run.show()
}

fn run_history(seed: u64) -> Cases {
  var rng = random.new(seed), shopping = random.new(~seed)
  var run = start_run(edit rng)
  for step in 0..200 {
    take_step(edit run, edit rng)
    shop(edit run, edit shopping)

    // A policy that's kept for 14 days ends all change to its quote, so early ones go back at once.
    if step < 150 and run.model.sold() is not none { run.cancel(run.model.policies.size - 1) }
  }

  run.cases
}

test "the server agrees with a plain model" (seed: u64) with scenarios {
  set_time_limit(5m)
  with_server(() => _ = run_history(seed))
}

// If a change to how steps are drawn loses a case, try other seeds before you doubt the server.
test "histories can reach each of the cases that matter" with scenarios {
  var cases = Cases {}
  for seed in [u64(9), 10, 34, 38] { with_server(() => cases.add_all(run_history(seed))) }
  expect cases.about(:request) == [
    "already_sold",
    "anniversary",
    "answer_goes_stale",
    "cancelled on a later day",
    "chain",
    "changed once expired",
    "changed once sold",
    "current declined",
    "ended",
    "event_drops_out",
    "guarantee_expires",
    "guaranteed declined",
    "maximum",
    "minimum",
    "needs_answers",
    "new_rates",
    "owned up late",
    "price_changed",
    "put back",
    "question changed",
    "reconfirmed once expired",
    "renewed",
    "repeated",
    "same claims",
    "shown alike",
    "shown differently",
    "sold as current",
    "sold as guaranteed",
    "too_late",
    "withdrawn",
  ]
}

// Guarantees a quote, starts another table, sends some answers, and goes on from there. Whole
// histories seldom end a guarantee just when today's table differs.
fn change_under_new_rates(edit rng: random.Rng) -> Cases {
  var run = start_run(edit rng)
  today = run.model.today
  for _ in 0..4 {
    for _ in 0..3 { answer(edit run, edit rng, run.model.to_ask(today)) }
    publish(edit run, edit rng, 0)
    answer(edit run, edit rng, run.model.rates(today).items.filter(_ => rng.below(2) == 0))
  }

  for _ in 0..10 { take_step(edit run, edit rng) }
  run.cases
}

test "the server agrees with the model when a guarantee ends under new rates" (seed: u64)
    with scenarios {
  set_time_limit(5m)
  var rng = random.new(seed)
  with_server(() => _ = change_under_new_rates(edit rng))
}

test "the guarantees that are drawn to end under new rates often set an answer aside"
    with scenarios {
  var reached = 0, rng = random.new(1)
  for _ in 0..20 {
    with_server(() => {
      if change_under_new_rates(edit rng).about(:request).has("set aside") { reached += 1 }
    })
  }

  expect reached >= 5
}

// Whole histories seldom have several tables for one date.
test "the server agrees with the model as tables for a few dates come and go" (seed: u64)
    with scenarios {
  set_time_limit(5m)
  var rng = random.new(seed)
  with_server(() => {
    var run = start_run(edit rng)
    for _ in 0..30 {
      if rng.below(3) == 0 {
        publish(edit run, edit rng, rng.below(3))
      } else {
        run.withdraw(rng.below(run.model.tables.size))
      }

      run.look_ahead(later(run.model.today, rng.below(3)))
    }
  })
}
