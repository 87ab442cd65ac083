// Takes each step on both the server and the model, and compares them.
import json
import random
import time { Date }
import server/scenarios { Reply, day, move_clock }
import ./helpers { later }
import ./model { Bought, Filed, Model, line_fields }
import ./model_draws { draw_answer, draw_rates }
import ./model_rates { Item, dollars }
import ./scenes { Visit, asked, next_change, price, refusal, rows, underwriter, withdraw_as }

// Often says that some table was shown. Also returns the first of these questions that it puts
// differently, if there is one.
fn draw_shown(
  edit model: Model,
  edit rng: random.Rng,
  quote: Visit,
  items: [Item],
) -> (Visit, Int?) {
  if rng.below(2) == 0 { return (quote, none) }
  current = model.table_at(model.today)
  at = if rng.below(2) == 0 { current } else { rng.below(model.tables.size) }
  changed = items.find_where(
    item => model.tables[at].rates.item(item.topic)?.wording() != some(item.wording())
  )
  if at != current and not items.is_empty() {
    model.met.add(if changed is none { "shown alike" } else { "shown differently" })
  }

  (quote.having_seen(model.tables[at].id), changed)
}

fn is_refused_as_sold(edit model: Model, reply: Reply) -> Bool {
  if model.sold() is none { return false }
  expect refusal(reply) == "409 already_sold"
  model.met.add("changed once sold")
  true
}

pub fn say_both(edit model: Model, edit rng: random.Rng, quote: Visit, items: [Item]) {
  answers = items.map(item => (item, draw_answer(edit rng, model, item)))
  fields = answers.map(((item, sent)) => "\"{item.topic.name}\":{sent.json()}")
  (sender, changed) = draw_shown(edit model, edit rng, quote, items)
  reply = sender.save("\{{fields.join(",")}}")
  if is_refused_as_sold(edit model, reply) { return }
  if changed is some(at) {
    expect refusal(reply) == "409 question_changed answers.{items[at].topic.name}"
    return
  }

  for (item, sent) in answers { model.say(item, sent) }

  // If that ended a guarantee, today's table may put these questions differently.
  if sender.shown is not none {
    for item in items {
      if model.rates(model.today).item(item.topic) is some(now)
          and now.wording() != item.wording() {
        model.said[item.topic].is_set_aside = true
        model.met.add("set aside")
      }
    }
  }

  model.promise_if_due()
  compare(edit model, reply, model.today)
}

fn reconfirm_both(edit model: Model, edit rng: random.Rng, quote: Visit, items: [Item]) {
  (sender, changed) = draw_shown(edit model, edit rng, quote, items)
  reply = sender.reconfirm(items.map(item => item.topic.name))
  if is_refused_as_sold(edit model, reply) { return }
  if changed is some(at) {
    expect refusal(reply) == "409 question_changed questions[{at}]"
    return
  }

  if items.any(item => model.answer(item) is none) {
    expect reply.status() == 409
    return
  }

  if model.promised is some(it) and it.until <= model.today {
    model.met.add("reconfirmed once expired")
  }

  for item in items { model.say(item, model.said[item.topic].sent) }
  model.promise_if_due()
  compare(edit model, reply, model.today)
}

fn renew_both(edit model: Model, quote: Visit) {
  reply = quote.renew()
  if is_refused_as_sold(edit model, reply) { return }
  is_held = model.holding(model.today) is not none
  has_price = is_held or model.cents(model.today) is not none
  expect reply.status() == if has_price { 200 } else { 409 }
  if has_price and not is_held {
    if model.promised is not none { model.met.add("renewed") }
    model.promised = none
    model.promise_if_due()
  }
}

fn buy_both(edit model: Model, edit rng: random.Rng, quote: Visit) {
  (today, held) = (model.today, model.holding(model.today))
  cents = (model.cents_to_pay() else 72_000) + [0, 0, 0, 0, 1, -1][rng.below(6)]
  days_ahead = rng.below(33) - 1
  reply = quote.buy(dollars(cents), "{later(today, days_ahead)}")
  if not 0 <= days_ahead <= 30 {
    expect refusal(reply) == "400 bad_request starts_on"
    return
  }

  kind = if held is none { "current" } else { "guaranteed" }
  if model.refusal_to_sell(cents) is some(code) {
    expect refusal(reply) == "409 {code}"
    model.met.add(if code == "declined" { "{kind} declined" } else { code })
    return
  }

  relevant = model.relevant(today)
  items = model.rates(today).items.filter(item => {
    relevant.has(item) or held is some(it) and it.relied_on.has(item.topic)
  })

  bought = Bought {
    id: reply.text_at("id"),
    cents,
    table_at: model.table_at(today),
    on: today,
    answers: items.map(item => model.line(item)),
  }

  expect reply.status() == 201 and reply.text_at("price_was") == kind
  compare_policy(model, reply, bought)
  model.met.add("sold as {kind}")
  model.policies.push(bought)
}

pub fn cancel_both(edit model: Model, quote: Visit, at: Int) {
  reply = quote.client.post("/policies/{model.policies[at].id}/cancel", "")
  if model.policies[at].cancelled_on is none {
    if later(model.policies[at].on, 13) < model.today {
      expect refusal(reply) == "409 too_late"
      model.met.add("too_late")
      return
    }

    if model.policies[at].on < model.today { model.met.add("cancelled on a later day") }
    model.policies[at].cancelled_on = model.today
  }

  compare_policy(model, reply, model.policies[at])
}

// Sometimes tries to buy the quote, or to cancel one of its last two policies.
pub fn shop(edit model: Model, edit rng: random.Rng, quote: Visit) {
  match rng.below(8) {
    0 | 1 => buy_both(edit model, edit rng, quote)
    2 if not model.policies.is_empty() =>
      cancel_both(edit model, quote, max(model.policies.size - 1 - rng.below(2), 0))
    else => return
  }

  compare(edit model, quote.show(), model.today)
}

pub fn publish_both(edit model: Model, edit rng: random.Rng, notice: Int) {
  rates = draw_rates(edit rng, later(model.today, notice))
  id = underwriter().post("/rate-tables", rates.json()).text_at("id")
  model.tables.push(Filed { id, rates })
}

pub fn withdraw_both(edit model: Model, at: Int) {
  filed = model.tables[at]
  reply = withdraw_as(underwriter(), filed.id)
  if model.refusal_to_withdraw(at) is some(code) {
    expect refusal(reply) == "409 {code}"
    return
  }

  expect reply.status() == 204
  model.tables[at].is_withdrawn = true
  model.met.add("withdrawn")
}

// Steps are drawn evenly, and mostly keep the quote priced. Generated values lean toward the first
// choice and a single day, and so seldom reach a guarantee's expiry or a changed fact.
pub fn take_step(edit model: Model, edit quote: Visit, edit rng: random.Rng) {
  today = model.today
  items = copy model.rates(today).items
  item = items[rng.below(items.size)]
  match rng.below(20) {
    0..=3 => {
      days = 1 + rng.below(if rng.below(3) == 0 { 35 } else { 4 })
      move_clock(day * days)
      model.today = later(today, days)
      quote = quote.logged_in_again()
    }
    4..=7 => say_both(edit model, edit rng, quote, [item])
    8..=10 => say_both(edit model, edit rng, quote, model.to_ask(today))
    11 => reconfirm_both(edit model, edit rng, quote, [item])
    12 | 13 => reconfirm_both(
      edit model,
      edit rng,
      quote,
      model.to_ask(today).filter(due => model.answer(due) is not none),
    )
    14 => renew_both(edit model, quote)
    15 | 16 => publish_both(edit model, edit rng, rng.below(11))
    17 => withdraw_both(edit model, max(model.tables.size - 1 - rng.below(2), 0))
    else => {
      on = later(today, rng.below(50))
      compare(edit model, quote.look_ahead("{on}"), on)
    }
  }
}

fn compare_policy(model: Model, reply: Reply, bought: Bought) {
  expect reply.text_at("id") == bought.id and reply.json_at("amount") == dollars(bought.cents)
  expect reply.text_at("rate_table") == model.tables[bought.table_at].id
  expect reply.text_at("bought_on") == "{bought.on}"
  expect reply.json_at("cancelled_on") == json.encode(bought.cancelled_on)
  expect rows(reply, "answers", line_fields) == bought.answers
}

pub fn compare(edit model: Model, reply: Reply, on: Date) {
  expect reply.json_at("guarantee")
    == if model.promised is some(it) {
      "\{\"amount\":{dollars(it.cents)},\"issued_on\":\"{it.from}\",\"expires_on\":\"{it.until}\","
        + "\"relied_on\":{json.encode(it.relied_on.map(topic => topic.name))}}"
    } else {
      "null"
    }

  bought = model.sold() else return compare_unsold(edit model, reply, on)
  expect reply.text_at("policy") == bought.id and price(reply) == "sold {dollars(bought.cents)}"
  expect reply.text_at("rate_table") == model.tables[bought.table_at].id
  expect rows(reply, "standing", line_fields) == bought.answers
  expect asked(reply) == [] and reply.json_at("changed_by_time") == "[]"
  expect reply.json_at("next_change") == "null"
}

fn compare_unsold(edit model: Model, reply: Reply, on: Date) {
  expect reply.json_at("policy") == "null"
  expect reply.text_at("rate_table") == model.tables[model.table_at(on)].id
  expect price(reply) == model.price(on)
  expect asked(reply) == model.to_ask(on).map(item => {
    reason = if not model.said.has(item.topic) {
      "unanswered"
    } else if model.answer(item) is none {
      "question_changed"
    } else {
      "stale"
    }

    "{item.topic.name} {reason}"
  })

  relevant = model.relevant(on)
  expect rows(reply, "standing", line_fields)
    == relevant.filter(item => model.is_fresh(item, on)).map(item => model.line(item))

  expect rows(reply, "changed_by_time", ["question", "was", "now"]) == relevant.filter_map(item => {
    (was, now) = (try model.amount(item, model.saved_on), try model.amount(item, on))
    if was == now { none } else { "{item.topic.name} {was} {now}" }
  })

  expected = model.next_change(on)
  expect next_change(reply)
    == (expected.map(((next, reasons)) => "{next} {reasons.join(", ")}") else "null")
  if expected is some((next, reasons)) {
    expect on < next and model.price(later(next, -1)) == model.price(on)
    model.met.extend(reasons.map(reason => Text(reason.cut(' ').0)))
  }

  note_cases(edit model, on)
}

fn note_cases(edit model: Model, on: Date) {
  if model.to_ask(on).any(item => model.said.has(item.topic) and model.answer(item) is none) {
    model.met.add("question changed")
  }

  if model.raw_cents(on) is some(cents) and model.holding(on) is none {
    if cents < model.rates(on).min_cents { model.met.add("minimum") }
    if cents > model.rates(on).max_cents { model.met.add("maximum") }
    if model.relevant(on).any(item => item.topic is :cargo) { model.met.add("chain") }
  }
}
