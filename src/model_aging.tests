// Compares the server with the model on quotes that are left alone, and read years ahead. The two
// kinds of run differ in their tables, in the dates that they answer with, and in the days they
// read.
import random
import server/scenarios
import ./helpers { date, later, months_on }
import ./model_cases { Cases }
import ./model_draws { draw_aging_rates, draw_crowded_rates, draw_past }
import ./model_rates { Rates }
import ./model_steps { Run }
import ./scenes { with_server }

// Answers most of a table's questions with dates that often coincide, and then reads the quote on
// every eventful day.
fn watch_quote_age(edit rng: random.Rng, name: Str) -> Cases {
  today = date("2027-03-01")
  (rates, past) =
    (draw_aging_rates(edit rng, today), List.filled_by(10, at => months_on(today, -5 * at)))
  var run = Run.start([rates], name)
  for item in rates.items {
    if rng.below(10) > 0 { run.save([(item, draw_past(edit rng, item, 5, past))]) }
  }

  for on in [later(today, 3)] + run.model.eventful_days(today).first_items(20) {
    run.look_ahead(on)
    run.cases.note_follow_ups(run.model, on)
  }

  run.cases
}

test "the next change agrees with the model as ages and events move follow-ups" (seed: u64)
    with scenarios {
  set_time_limit(5m)
  var rng = random.new(seed)
  with_server(() => for at in 0..4 { _ = watch_quote_age(edit rng, "user{at}") })
}

test "the drawn tables of ages and events reach follow-ups that change each kind of price, and that don't"
    with scenarios {
  var cases = Cases {}, rng = random.new(1)
  for _ in 0..10 {
    with_server(() => for at in 0..4 { cases.add_all(watch_quote_age(edit rng, "user{at}")) })
  }

  expect cases.about(:follow_up) == [
    "current changed",
    "current kept",
    "declined changed",
    "declined kept",
    "needs_answers changed",
    "needs_answers kept",
  ]
}

// Every birthday, dropped event, stale answer and new table falls on a March 1, or on the leap day
// before it.
fn watch_crowded_dates(edit rng: random.Rng) -> Cases {
  today = date("2027-03-01")
  rates = draw_crowded_rates(edit rng, today)
  dearer = Rates { ..rates, from: months_on(today, 12 * (1 + rng.below(6))), base_cents: 81_000 }
  past = ["2027-03-01", "2026-03-01", "2025-03-01", "2024-03-01", "2024-02-29"].map(on => date(on))
  var run = Run.start([rates, dearer])
  for _ in 0..5 {
    // Half of the quotes also answer the questions that aren't yet relevant.
    answers_ahead = rng.below(2) == 0
    for item in rates.items {
      if answers_ahead or run.model.is_relevant(rates, item, today) {
        run.save([(item, draw_past(edit rng, item, 4, past))])
      }
    }

    for years in 0..4 { run.look_ahead(later(months_on(today, 12 * years), 3)) }
    run.start_another()
  }

  run.cases
}

test "the next change agrees with the model when several things share its date" (seed: u64)
    with scenarios {
  set_time_limit(5m)
  var rng = random.new(seed)
  with_server(() => _ = watch_crowded_dates(edit rng))
}

test "the crowded dates that are drawn are shared in each way that matters" with scenarios {
  set_time_limit(5m)
  var cases = Cases {}, rng = random.new(1)
  for _ in 0..20 {
    with_server(() => cases.add_all(watch_crowded_dates(edit rng)))
  }

  expect cases.about(:shared_date) == [
    "beside anniversary",
    "beside answer_goes_stale",
    "beside event_drops_out",
    "beside new_rates",
    "either would do",
    "one plays no part",
  ]
}
