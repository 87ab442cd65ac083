// Compares the server with the model on quotes that are left alone, and read years ahead.
import random
import server/scenarios
import ./helpers { date, later, months_on }
import ./model { Filed, Model, Sent }
import ./model_draws { draw_aging_rates, draw_crowded_rates }
import ./model_rates { Rates }
import ./model_steps { compare }
import ./scenes { sign_up, start_quote, underwriter, with_server }

// Answers most of a table's questions with dates that often coincide, and then reads the quote on
// every eventful day. Returns what follow-ups did to its price.
fn watch_quote_age(edit rng: random.Rng, name: Str) -> Set<Text> {
  today = date("2027-03-01")
  rates = draw_aging_rates(edit rng, today)
  id = underwriter().post("/rate-tables", rates.json()).text_at("id")
  var model = Model { today, saved_on: today, tables: [Filed { id, rates }] }
  quote = start_quote(sign_up(name))
  for item in rates.items {
    if rng.below(10) == 0 { continue }
    dates = List.filled_by(1 + rng.below(5), _ => months_on(today, -5 * rng.below(10)))
    sent: Sent = if item.sort is :events(_, _) { :dates(dates) } else { :date(dates[0]) }
    _ = quote.save("\{\"{item.topic.name}\":{sent.json()}}")
    model.say(item, sent)
    model.promise_if_due()
  }

  var met = Set<Text>()
  for on in [later(today, 3)] + model.eventful_days(today).first_items(20) {
    compare(edit model, quote.look_ahead("{on}"), on)
    eve = later(on, -1)
    relevant = model.relevant(eve)
    if relevant != model.relevant(on)
        and not relevant.any(
          item => model.changes_factor(item, eve, on) or model.goes_stale(item, eve, on)
        ) {
      met.add(
        "{model.price(eve).cut(' ').0} {if model.price(eve) == model.price(on) { "kept" } else { "changed" }}"
      )
    }
  }

  met
}

test "the next change agrees with the model as ages and events move follow-ups" (seed: u64)
    with scenarios {
  set_time_limit(5m)
  var rng = random.new(seed)
  with_server(() => for at in 0..4 { _ = watch_quote_age(edit rng, "user{at}") })
}

test "those tables reach follow-ups that change each kind of price, and that don't" with scenarios {
  var met = Set<Text>(), rng = random.new(1)
  for _ in 0..10 {
    with_server(() => for at in 0..4 { met.add_all(watch_quote_age(edit rng, "user{at}")) })
  }

  expect met.keys().sorted() == [
    "current changed",
    "current kept",
    "declined changed",
    "declined kept",
    "needs_answers changed",
    "needs_answers kept",
  ]
}

// Every birthday, dropped event, stale answer and new table falls on a March 1, or on the leap day
// before it. Returns how they shared their dates.
fn watch_crowded_dates(edit rng: random.Rng) -> Set<Text> {
  today = date("2027-03-01")
  (una, ann, rates) = (underwriter(), sign_up("ann"), draw_crowded_rates(edit rng, today))
  dearer = Rates { ..rates, from: months_on(today, 12 * (1 + rng.below(6))), base_cents: 81_000 }
  tables = [rates, dearer].map(it => {
    Filed { id: una.post("/rate-tables", it.json()).text_at("id"), rates: it }
  })

  past = ["2027-03-01", "2026-03-01", "2025-03-01", "2024-03-01", "2024-02-29"].map(on => date(on))
  var met = Set<Text>()
  for _ in 0..5 {
    var model = Model { today, saved_on: today, tables }, fields = List<Text>()
    answers_ahead = rng.below(2) == 0
    for item in rates.items {
      if not answers_ahead and not model.is_relevant(rates, item, today) { continue }
      dates = List.filled_by(1 + rng.below(4), _ => past[rng.below(past.size)])
      sent: Sent = if item.sort is :events(_, _) { :dates(dates) } else { :date(dates[0]) }
      fields.push("\"{item.topic.name}\":{sent.json()}")
      model.say(item, sent)
    }

    quote = start_quote(ann)
    _ = quote.save("\{{fields.join(",")}}")
    model.promise_if_due()
    for years in 0..4 {
      on = later(months_on(today, 12 * years), 3)
      compare(edit model, quote.look_ahead("{on}"), on)
    }

    met.add_all(model.shared_dates)
  }

  met
}

test "the next change agrees with the model when several things share its date" (seed: u64)
    with scenarios {
  set_time_limit(5m)
  var rng = random.new(seed)
  with_server(() => _ = watch_crowded_dates(edit rng))
}

test "those dates are shared in each way that matters" with scenarios {
  set_time_limit(5m)
  var met = Set<Text>(), rng = random.new(1)
  for _ in 0..20 {
    with_server(() => met.add_all(watch_crowded_dates(edit rng)))
  }

  expect met.keys().sorted() == [
    "beside anniversary",
    "beside answer_goes_stale",
    "beside event_drops_out",
    "beside new_rates",
    "either would do",
    "one plays no part",
  ]
}
