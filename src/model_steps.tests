// Takes each step on both the server and the model, and compares them.
import json
import time { Date }
import server/scenarios { Reply, day, move_clock }
import ./helpers { later }
import ./model { Bought, Filed, Model, Said, Sent }
import ./model_cases { Cases }
import ./model_rates { Item, Rates, dollars }
import ./scenes {
  Visit, asked, next_change, price, refusal, rows, sign_up, start_quote, underwriter, withdraw_as,
}

// One quote, as the server and the model each have it.
pub data Run { model: Model, quote: Visit, cases: Cases = Cases {} }

// Publishes these tables, the first of which starts today, and starts a new applicant's quote.
pub fn Run.start(tables: [Rates], name: Str = "ann") -> Run {
  model = blank_model(tables.map(rates => file(rates)))
  Run { model, quote: start_quote(sign_up(name)) }
}

// Goes on with a new quote of the same applicant's.
pub fn Run.start_another(edit self) {
  @model = blank_model(@model.tables)
  @quote = start_quote(@quote.client)
}

fn blank_model(tables: [Filed]) -> Model {
  today = time.date(Clock.now())
  Model { today, saved_on: today, tables }
}

fn file(rates: Rates) -> Filed {
  Filed { id: underwriter().post("/rate-tables", rates.json()).text_at("id"), rates }
}

pub fn Run.publish(edit self, rates: Rates) { @model.tables.push(file(rates)) }

pub fn Run.withdraw(edit self, at: Int) {
  reply = withdraw_as(underwriter(), @model.tables[at].id)
  if is_refused(reply, @model.refusal_to_withdraw(at)) { return }
  expect reply.status() == 204
  @model.tables[at].is_withdrawn = true
  @cases.add("withdrawn")
}

pub fn Run.wait(edit self, days: Int) {
  move_clock(day * days)
  @model.today = later(@model.today, days)
  @quote = @quote.logged_in_again()
}

pub fn Run.show(edit self) { @compare(@quote.show(), @model.today) }

pub fn Run.look_ahead(edit self, on: Date) { @compare(@quote.look_ahead("{on}"), on) }

// `shown` is the position of the table that the request says was shown.
pub fn Run.save(edit self, answers: [(Item, Sent)], shown: Int? = none) {
  items = answers.map(answer => answer.0)
  fields = answers.map(((item, sent)) => "\"{item.topic.name}\":{json_of(sent)}")
  reply = @having_seen(shown).save("\{{fields.join(",")}}")
  @cases.note_shown(@model, items, shown)
  if @is_change_refused(reply, @model.refusal_to_save(items, shown)) { return }

  @cases.note_answers(@model, answers)
  @model.save(answers, shown)
  if items.any(item => @model.said[item.topic].is_set_aside) { @cases.add("set aside") }
  @compare(reply, @model.today)
}

pub fn Run.reconfirm(edit self, items: [Item], shown: Int?) {
  reply = @having_seen(shown).reconfirm(items.map(item => item.topic.name))
  @cases.note_shown(@model, items, shown)
  if @is_change_refused(reply, @model.refusal_to_reconfirm(items, shown)) { return }

  @cases.note_if_expired(@model, "reconfirmed once expired")
  @model.reconfirm(items)
  @compare(reply, @model.today)
}

pub fn Run.renew(edit self) {
  reply = @quote.renew()
  if @is_change_refused(reply, @model.refusal_to_renew()) { return }
  expect reply.status() == 200
  @cases.note_if_expired(@model, "renewed")
  @model.renew()
}

pub fn Run.buy(edit self, cents: Int, days_ahead: Int) {
  reply = @quote.buy(dollars(cents), "{later(@model.today, days_ahead)}")
  if is_refused(reply, @model.refusal_to_sell(cents, days_ahead)) {
    return @cases.note_refused_sale(@model, refusal(reply))
  }

  expect reply.status() == 201 and reply.text_at("price_was") == @model.price_was()
  @cases.add("sold as {@model.price_was()}")
  @model.sell(reply.text_at("id"), cents)
  compare_policy(@model, reply, @model.policies[@model.policies.size - 1])
}

pub fn Run.cancel(edit self, at: Int) {
  policy = @model.policies[at]
  reply = @quote.client.post("/policies/{policy.id}/cancel", "")
  if is_refused(reply, @model.refusal_to_cancel(at)) { return @cases.add("too_late") }
  if policy.cancelled_on is none and policy.on < @model.today {
    @cases.add("cancelled on a later day")
  }

  @model.cancel(at)
  compare_policy(@model, reply, @model.policies[at])
}

fn Run.having_seen(self, shown: Int?) -> Visit {
  if shown is some(at) { @quote.having_seen(@model.tables[at].id) } else { @quote }
}

// If the model refuses a request, expects that the server did so too, and in the same words.
fn is_refused(reply: Reply, expected: Text?) -> Bool {
  why = expected else return false
  expect refusal(reply) == why
  true
}

fn Run.is_change_refused(edit self, reply: Reply, expected: Text?) -> Bool {
  if @model.sold() is not none { @cases.add("changed once sold") }
  is_refused(reply, expected)
}

fn Run.compare(edit self, reply: Reply, on: Date) {
  expect reply.json_at("guarantee")
    == if @model.promised is some(it) {
      "\{\"amount\":{dollars(it.cents)},\"issued_on\":\"{it.from}\",\"expires_on\":\"{it.until}\","
        + "\"relied_on\":{json.encode(it.relied_on.map(topic => topic.name))}}"
    } else {
      "null"
    }

  if @model.sold() is some(bought) { return compare_sold(@model, reply, bought) }
  compare_unsold(@model, reply, on)
  @cases.note_report(@model, on)

  expected = @model.next_change(on)
  expect next_change(reply)
    == (expected.map(next => "{next.on} {next.reasons().join(", ")}") else "null")
  if expected is some(next) {
    expect on < next.on and @model.price(later(next.on, -1)) == @model.price(on)
    @cases.note_next_change(next)
  }
}

fn compare_unsold(model: Model, reply: Reply, on: Date) {
  expect reply.json_at("policy") == "null"
  expect reply.text_at("rate_table") == model.tables[model.table_at(on)].id
  expect price(reply) == model.price(on)
  expect asked(reply)
    == model.to_ask(on).map(item => "{item.topic.name} {model.reason_to_ask(item)}")

  relevant = model.relevant(on)
  standing = relevant.filter(item => model.is_fresh(item, on))
  expect_entries(reply, "standing", standing.map(item => (item, model.said[item.topic])))

  expect rows(reply, "changed_by_time", ["question", "was", "now"]) == relevant.filter_map(item => {
    (was, now) = (try model.amount(item, model.saved_on), try model.amount(item, on))
    if was == now { none } else { "{item.topic.name} {was} {now}" }
  })
}

fn compare_sold(model: Model, reply: Reply, bought: Bought) {
  expect reply.text_at("policy") == bought.id and price(reply) == "sold {dollars(bought.cents)}"
  expect reply.text_at("rate_table") == model.tables[bought.table_at].id
  expect_entries(reply, "standing", bought.answers)
  expect asked(reply) == [] and reply.json_at("changed_by_time") == "[]"
  expect reply.json_at("next_change") == "null"
}

fn compare_policy(model: Model, reply: Reply, bought: Bought) {
  expect reply.text_at("id") == bought.id and reply.json_at("amount") == dollars(bought.cents)
  expect reply.text_at("rate_table") == model.tables[bought.table_at].id
  expect reply.text_at("bought_on") == "{bought.on}"
  expect reply.json_at("cancelled_on") == json.encode(bought.cancelled_on)
  expect_entries(reply, "answers", bought.answers)
}

fn expect_entries(reply: Reply, list: Str, answers: [(Item, Said)]) {
  expected = answers.map(((item, said)) => {
    shown = if said.sent is :dates(dates) { Sent.dates(dates.sorted()) } else { said.sent }
    "{item.topic.name} {json_of(shown).replace("\"", "")} {said.on} {later(said.on, item.life)}"
  })

  expect rows(reply, list, ["question", "answer", "confirmed_on", "stale_on"]) == expected
}

fn json_of(sent: Sent) -> Text {
  match sent {
    :word(text) | :text(text) => json.quote(text)
    :number(number) => "{number}"
    :date(born) => json.encode(born)
    :dates(dates) => json.encode(dates)
  }
}
