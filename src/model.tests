// Compares the whole server with a plain model of the spec, on generated tables and histories. The
// model calls none of the server's code.
import json
import random
import time { Date }
import server/scenarios { Reply, day, move_clock }
import ./helpers { date, later, months_on }
import ./model_rates {
  Item, Rates, Sort, Topic, dollars, draw_aging_rates, draw_crowded_rates, draw_rates,
}
import ./scenes {
  Visit, asked, next_change, price, refusal, rows, sign_up, start_quote, underwriter, with_server,
  withdraw_as,
}

type Sent = word(Text) | number(Int) | date(Date) | dates(List<Date>) | text(Text)

// `months` is how far back the question looked. `is_set_aside` marks one that no longer fits any
// table.
data Said { sent: Sent, on: Date, months: Int, is_set_aside: Bool = false }
data Filed { id: Text, rates: Rates, is_withdrawn: Bool = false }

data Promised {
  cents: Int,
  table_at: Int,
  from: Date,
  until: Date,
  relied_on: List<Topic>,
  said: Map<Topic, Said>,
}

// `answers` has a line for each, as `Model.line` writes it.
data Bought {
  id: Text,
  cents: Int,
  table_at: Int,
  on: Date,
  answers: List<Text>,
  cancelled_on: Date? = none,
}

type Model {
  today: Date,
  saved_on: Date,
  tables: List<Filed> = [],
  said: Map<Topic, Said> = Map(),
  promised: Promised? = none,
  policies: List<Bought> = [],
  delayed: Text? = none,  // A reason that's supposed to come a day late, to see if it matters.
  met: Set<Text> = Set(),  // The cases that this history has reached.
  shared_dates: Set<Text> = Set(),  // The same for next changes on which several things fall.
}

fn Sort.months(self) -> Int {
  if self is :events(months, _) { months } else { 0 }
}

fn Sort.recent(self, dates: [Date], on: Date) -> List<Date> {
  dates.filter(made => made.months_until(on) < @months()).sorted()
}

// Returns the saved answer, if it answers the question as it's now put.
fn Model.answer(self, item: Item) -> Said? {
  said = try @said.get(item.topic)
  fits = match (item.sort, said.sent) {
    (:choice(options), :word(word)) => options.any(((name, _)) => name == word)
    (:events(months, _), :dates(_)) => months <= said.months
    (:number(_), :number(_)) | (:years_since(_), :date(_)) | (:text, :text(_)) => true
    else => false
  }

  if fits and not said.is_set_aside { said } else { none }
}

fn Model.amount(self, item: Item, today: Date) -> Int? {
  on = if @delayed is some(reason) and reason == item.aging() { later(today, -1) } else { today }
  match (try @answer(item)).sent {
    :number(number) => number
    :date(born) => born.months_until(on) / 12
    :dates(dates) => item.sort.recent(dates, on).size
    :word(_) | :text(_) => none
  }
}

fn Model.is_fresh(self, item: Item, today: Date) -> Bool {
  on = if @delayed is some(reason) and reason == item.staling() { later(today, -1) } else { today }
  @answer(item) is some(said) and on < later(said.on, item.life)
}

fn Model.is_relevant(self, rates: Rates, item: Item, on: Date) -> Bool {
  match item.gate {
    :always => true
    :one_of(topic, names) => rates.item(topic) is some(parent)
      and @is_relevant(rates, parent, on)
      and @answer(parent)?.sent is some(:word(word))
      and names.has(word)
    :between(topic, from, to) => rates.item(topic) is some(parent)
      and @is_relevant(rates, parent, on)
      and @amount(parent, on) is some(amount)
      and from <= amount <= to
  }
}

fn Model.holding(self, on: Date) -> Promised? {
  if @promised is some(it) and on < it.until { it } else { none }
}

fn Model.table_at(self, on: Date) -> Int {
  if @holding(on) is some(it) { return it.table_at }
  var best = 0
  for at, filed in @tables {
    if not filed.is_withdrawn and @tables[best].rates.from <= filed.rates.from <= on { best = at }
  }

  best
}

fn Model.rates(self, on: Date) -> read Rates { @tables[@table_at(on)].rates }

fn Model.relevant(self, on: Date) -> List<Item> {
  rates = @rates(on)
  rates.items.filter(item => @is_relevant(rates, item, on))
}

fn Model.to_ask(self, on: Date) -> List<Item> {
  @relevant(on).filter(item => not @is_fresh(item, on))
}

// In ten-thousandths, or 0 for a risk that's declined.
fn Model.factor(self, item: Item, on: Date) -> Int {
  match item.sort {
    :choice(options) => options.sum(((name, factor)) => if @said[item.topic].sent == :word(name) {
      factor
    } else {
      0
    })
    :number(tiers) | :years_since(tiers) | :events(_, tiers) => {
      amount = @amount(item, on) else panic("it has been answered")
      tiers.sum(tier => if tier.from <= amount <= tier.to { tier.factor } else { 0 })
    }
    :text => 10_000
  }
}

// The premium before the table's limits, or none if there's something to ask or it's declined.
fn Model.raw_cents(self, on: Date) -> Int? {
  if not @to_ask(on).is_empty() { return none }
  var top = i128(@rates(on).base_cents), bottom = i128(1)
  for item in @relevant(on) {
    if item.sort is :text { continue }
    top *= i128(@factor(item, on))
    bottom *= 10_000
  }

  if top == 0 { none } else { Int((2 * top + bottom) / (2 * bottom)) }
}

fn Model.cents(self, on: Date) -> Int? {
  cents = try @raw_cents(on)
  if cents > @rates(on).max_cents { none } else { max(cents, @rates(on).min_cents) }
}

fn Model.price(self, on: Date) -> Text {
  if @holding(on) is some(it) { return "guaranteed {dollars(it.cents)}" }
  if @cents(on) is some(cents) { return "current {dollars(cents)}" }
  if @to_ask(on).is_empty() { "declined null" } else { "needs_answers null" }
}

// Each day after `on` on which anything at all happens, in order. No drawn band or follow-up tells
// ages over 100 apart.
fn Model.eventful_days(self, on: Date) -> List<Date> {
  var days = @tables.map(filed => filed.rates.from)
  for item in @rates(on).items {
    said = @answer(item) else continue
    days.push(later(said.on, item.life))
    if said.sent is :date(born) {
      days.append(List.filled_by(101, age => months_on(born, 12 * age)))
    }

    if said.sent is :dates(dates) {
      days.append(dates.map(made => months_on(made, item.sort.months())))
    }
  }

  Set.of(days.filter(next => on < next)).keys().sorted()
}

fn Item.aging(self) -> Text {
  "{if @sort is :events(_, _) { "event_drops_out" } else { "anniversary" }} {@topic.name}"
}

fn Item.staling(self) -> Text { "answer_goes_stale {@topic.name}" }

fn Model.goes_stale(self, item: Item, eve: Date, next: Date) -> Bool {
  @is_fresh(item, eve) != @is_fresh(item, next)
}

fn Model.changes_factor(self, item: Item, eve: Date, next: Date) -> Bool {
  @answer(item) is not none and @factor(item, eve) != @factor(item, next)
}

fn Model.moves_follow_up(self, item: Item, eve: Date, next: Date) -> Bool {
  (some(was), some(now)) = (@amount(item, eve), @amount(item, next)) else return false
  @rates(eve).items.any(other => {
    other.gate is :between(topic, from, to)
      and topic == item.topic
      and (from <= was <= to) != (from <= now <= to)
  })
}

// Each thing without which `next` would have another price, if that isn't the price of the day
// before. All are judged by the table of the report's day, `on`.
fn Model.deciding(self, on: Date, next: Date) -> List<Text> {
  alone = Model { ..self, tables: [@tables[@table_at(on)]] }
  eve = later(next, -1)
  if alone.price(next) == alone.price(eve) { return [] }
  alone.relevant(eve)
    .flat_map(item => [item.staling(), item.aging()])
    .filter(reason => Model { ..alone, delayed: reason }.price(next) != alone.price(next))
}

// The date that a report gives, and its reasons.
fn Model.next_change(edit self, on: Date) -> (Date, List<Text>)? {
  if @holding(on) is some(it) { return (it.until, ["guarantee_expires"]) }
  at_first = @relevant(on)
  var counted = copy at_first
  for next in @eventful_days(on) {
    eve = later(next, -1)
    for item in @relevant(eve) { _ = counted.push_unique(item) }

    var reasons = List<Text>()
    if @table_at(eve) != @table_at(next) { reasons.push("new_rates") }
    for item in counted {
      if at_first.has(item) and @goes_stale(item, eve, next) { reasons.push(item.staling()) }
      if @changes_factor(item, eve, next) { reasons.push(item.aging()) }
    }

    if reasons.is_empty() and @price(next) == @price(on) { continue }

    var turns = List<Text>()
    for item in @relevant(eve) {
      if @goes_stale(item, eve, next) { turns.push(item.staling()) }
      if @moves_follow_up(item, eve, next) { turns.push(item.aging()) }
    }

    deciding = @deciding(on, next).filter(reason => not reasons.has(reason))
    if reasons.is_empty() and deciding.is_empty() {
      @shared_dates.add("either would do")
      return (next, turns)
    }

    if reasons.is_empty() and deciding != turns { @shared_dates.add("one plays no part") }
    if not reasons.is_empty() and not deciding.is_empty() {
      @shared_dates.add("beside {reasons[0].cut(' ').0}")
    }

    return (next, reasons + deciding)
  }

  none
}

// What's left of `dates` once one has been crossed off for each of `others`.
fn beyond(dates: [Date], others: [Date]) -> List<Date> {
  var left = copy dates
  for other in others {
    if left.find(other) is some(at) { _ = left.remove(at) }
  }

  left
}

// What this answer does to a guarantee that relied on the question, and whether that ends it.
fn Model.verdict(self, it: Promised, item: Item, sent: Sent) -> (Text, Bool) {
  (first, last) = (it.said[item.topic].sent, @said[item.topic].sent)
  if sent == last { return ("repeated", false) }
  if it.until <= @today { return ("changed once expired", false) }
  (:dates(original), :dates(saved), :dates(dates)) = (first, last, sent) else return ("ended", true)

  (added, left_out) = (beyond(dates, original), beyond(original, dates))
  if not item.sort.recent(added + left_out, @today).is_empty() { return ("ended", true) }
  if not item.sort.recent(added, it.from).is_empty() { return ("owned up late", true) }
  (if left_out.size < beyond(original, saved).size { "put back" } else { "same claims" }, false)
}

fn Model.say(edit self, item: Item, sent: Sent) {
  if @promised is some(it) and it.relied_on.has(item.topic) {
    (case, is_ended) = @verdict(it, item, sent)
    @met.add(case)
    if is_ended { @promised = none }
  }

  // The same list, with no day left out since it was given, goes back as far as it did.
  var months = item.sort.months()
  if @said.get(item.topic) is some(said)
      and said.sent is :dates(old_dates)
      and sent is :dates(dates)
      and old_dates.sorted() == dates.sorted()
      and said.on.months_until(@today) < months {
    months = max(months, said.months)
  }

  @said[item.topic] = Said { sent, on: @today, months }
  @saved_on = @today
}

fn Model.promise_if_due(edit self) {
  if @promised is none and @cents(@today) is some(cents) {
    @promised = Promised {
      cents,
      table_at: @table_at(@today),
      from: @today,
      until: later(@today, @rates(@today).guarantee_days),
      relied_on: @relevant(@today).filter(item => item.sort is not :text).map(item => item.topic),
      said: @said,
    }
  }
}

fn Model.sold(self) -> Bought? { @policies.first_where(it => it.cancelled_on is none) }

// The amount that today's report shows, unless it's sold.
fn Model.cents_to_pay(self) -> Int? {
  if @holding(@today) is some(it) { it.cents } else { @cents(@today) }
}

fn Model.refusal_to_sell(self, agreed: Int) -> Text? {
  if @sold() is not none { return "already_sold" }
  if not @to_ask(@today).is_empty() { return "needs_answers" }
  cents = @cents_to_pay() else return "declined"
  if @holding(@today) is some(it) {
    unrelied = @relevant(@today).filter(item => not it.relied_on.has(item.topic))
    if unrelied.any(item => @factor(item, @today) == 0) { return "declined" }
  }

  if agreed != cents { return "price_changed" }
  if @policies.size >= 100 { "too_many_policies" } else { none }
}

const line_fields: [Str] = ["question", "answer", "confirmed_on", "stale_on"]

// Those fields of a saved answer's entry.
fn Model.line(self, item: Item) -> Text {
  said = @said[item.topic]
  shown = if said.sent is :dates(dates) { Sent.dates(dates.sorted()) } else { said.sent }
  "{item.topic.name} {shown.json().replace("\"", "")} {said.on} {later(said.on, item.life)}"
}

fn Sent.json(self) -> Text {
  match self {
    :word(text) | :text(text) => json.quote(text)
    :number(number) => "{number}"
    :date(born) => json.encode(born)
    :dates(dates) => json.encode(dates)
  }
}

// Mostly an answer that can be priced, and that's close to a birthday, a band's edge or dropping
// out.
fn Model.draw_answer(self, edit rng: random.Rng, item: Item) -> Sent {
  pick = [0, 0, 0, 1, 1, 1, 2][rng.below(7)]
  match item.sort {
    :choice(options) =>
      :word(options[if options[1].1 == 0 { pick / 2 } else { pick % options.size }].0)
    :number(_) => :number([5000, 4999, 9001][pick])
    :years_since(_) => :date(date(["2002-03-10", "1957-04-05", "2004-02-29"][pick]))
    :events(months, _) => {
      from = if @holding(@today) is some(it) and rng.below(2) == 0 { it.from } else { @today }
      edge = from.plus_months(-months) else panic("that's too early")
      before: List<Date> = if @said.get(item.topic)?.sent is some(:dates(dates)) {
        dates
      } else {
        []
      }

      // This puts back any that have been left out since the guarantee was given.
      if @promised?.said.get(item.topic)?.sent is some(:dates(original))
          and not beyond(original, before).is_empty()
          and rng.below(2) == 0 {
        return :dates(original)
      }

      counted = item.sort.recent(before, @today).reversed()
      :dates(match pick {
        0 => counted
        // This adds a claim, or moves one to another date.
        1 => counted.first_items(max(counted.size - rng.below(2), 0))
          + [later(edge, rng.below(12) - 3)]
        else => []
      })
    }
    :text => :text(["A", "B", "C"][pick])
  }
}

// All that the applicant sees of a question.
fn Item.wording(self) -> Text {
  takes: Text = match @sort {
    :choice(options) => "one of {options.map(((name, _)) => name)}"
    :number(_) => "a number"
    :years_since(_) => "a date"
    :events(months, _) => "dates in {months} months"
    :text => "text"
  }

  "{@prompt} {takes}"
}

// Often says that some table was shown. Also returns the first of these questions that it puts
// differently, if there is one.
fn Model.draw_shown(edit self, edit rng: random.Rng, quote: Visit, items: [Item]) -> (Visit, Int?) {
  if rng.below(2) == 0 { return (quote, none) }
  current = @table_at(@today)
  at = if rng.below(2) == 0 { current } else { rng.below(@tables.size) }
  changed =
    items.find_where(item => @tables[at].rates.item(item.topic)?.wording() != some(item.wording()))
  if at != current and not items.is_empty() {
    @met.add(if changed is none { "shown alike" } else { "shown differently" })
  }

  (quote.having_seen(@tables[at].id), changed)
}

fn is_refused_as_sold(edit model: Model, reply: Reply) -> Bool {
  if model.sold() is none { return false }
  expect refusal(reply) == "409 already_sold"
  model.met.add("changed once sold")
  true
}

fn say_both(edit model: Model, edit rng: random.Rng, quote: Visit, items: [Item]) {
  answers = items.map(item => (item, model.draw_answer(edit rng, item)))
  fields = answers.map(((item, sent)) => "\"{item.topic.name}\":{sent.json()}")
  (sender, changed) = model.draw_shown(edit rng, quote, items)
  reply = sender.save("\{{fields.join(",")}}")
  if is_refused_as_sold(edit model, reply) { return }
  if changed is some(at) {
    expect refusal(reply) == "409 question_changed answers.{items[at].topic.name}"
    return
  }

  for (item, sent) in answers { model.say(item, sent) }

  // If that ended a guarantee, today's table may put these questions differently.
  if sender.shown is not none {
    for item in items {
      if model.rates(model.today).item(item.topic) is some(now)
          and now.wording() != item.wording() {
        model.said[item.topic].is_set_aside = true
        model.met.add("set aside")
      }
    }
  }

  model.promise_if_due()
  compare(edit model, reply, model.today)
}

fn reconfirm_both(edit model: Model, edit rng: random.Rng, quote: Visit, items: [Item]) {
  (sender, changed) = model.draw_shown(edit rng, quote, items)
  reply = sender.reconfirm(items.map(item => item.topic.name))
  if is_refused_as_sold(edit model, reply) { return }
  if changed is some(at) {
    expect refusal(reply) == "409 question_changed questions[{at}]"
    return
  }

  if items.any(item => model.answer(item) is none) {
    expect reply.status() == 409
    return
  }

  if model.promised is some(it) and it.until <= model.today {
    model.met.add("reconfirmed once expired")
  }

  for item in items { model.say(item, model.said[item.topic].sent) }
  model.promise_if_due()
  compare(edit model, reply, model.today)
}

fn renew_both(edit model: Model, quote: Visit) {
  reply = quote.renew()
  if is_refused_as_sold(edit model, reply) { return }
  is_held = model.holding(model.today) is not none
  has_price = is_held or model.cents(model.today) is not none
  expect reply.status() == if has_price { 200 } else { 409 }
  if has_price and not is_held {
    if model.promised is not none { model.met.add("renewed") }
    model.promised = none
    model.promise_if_due()
  }
}

fn buy_both(edit model: Model, edit rng: random.Rng, quote: Visit) {
  (today, held) = (model.today, model.holding(model.today))
  cents = (model.cents_to_pay() else 72_000) + [0, 0, 0, 0, 1, -1][rng.below(6)]
  days_ahead = rng.below(33) - 1
  reply = quote.buy(dollars(cents), "{later(today, days_ahead)}")
  if not 0 <= days_ahead <= 30 {
    expect refusal(reply) == "400 bad_request starts_on"
    return
  }

  kind = if held is none { "current" } else { "guaranteed" }
  if model.refusal_to_sell(cents) is some(code) {
    expect refusal(reply) == "409 {code}"
    model.met.add(if code == "declined" { "{kind} declined" } else { code })
    return
  }

  relevant = model.relevant(today)
  items = model.rates(today).items.filter(item => {
    relevant.has(item) or held is some(it) and it.relied_on.has(item.topic)
  })

  bought = Bought {
    id: reply.text_at("id"),
    cents,
    table_at: model.table_at(today),
    on: today,
    answers: items.map(item => model.line(item)),
  }

  expect reply.status() == 201 and reply.text_at("price_was") == kind
  compare_policy(model, reply, bought)
  model.met.add("sold as {kind}")
  model.policies.push(bought)
}

fn cancel_both(edit model: Model, quote: Visit, at: Int) {
  reply = quote.client.post("/policies/{model.policies[at].id}/cancel", "")
  if model.policies[at].cancelled_on is none {
    if later(model.policies[at].on, 13) < model.today {
      expect refusal(reply) == "409 too_late"
      model.met.add("too_late")
      return
    }

    if model.policies[at].on < model.today { model.met.add("cancelled on a later day") }
    model.policies[at].cancelled_on = model.today
  }

  compare_policy(model, reply, model.policies[at])
}

// Sometimes tries to buy the quote, or to cancel one of its last two policies.
fn shop(edit model: Model, edit rng: random.Rng, quote: Visit) {
  match rng.below(8) {
    0 | 1 => buy_both(edit model, edit rng, quote)
    2 if not model.policies.is_empty() =>
      cancel_both(edit model, quote, max(model.policies.size - 1 - rng.below(2), 0))
    else => return
  }

  compare(edit model, quote.show(), model.today)
}

fn publish_both(edit model: Model, edit rng: random.Rng, notice: Int) {
  rates = draw_rates(edit rng, later(model.today, notice))
  id = underwriter().post("/rate-tables", rates.json()).text_at("id")
  model.tables.push(Filed { id, rates })
}

fn withdraw_both(edit model: Model, at: Int) {
  filed = model.tables[at]
  reply = withdraw_as(underwriter(), filed.id)
  if model.refusal_to_withdraw(at) is some(code) {
    expect refusal(reply) == "409 {code}"
    return
  }

  expect reply.status() == 204
  model.tables[at].is_withdrawn = true
  model.met.add("withdrawn")
}

fn Model.refusal_to_withdraw(self, at: Int) -> Text? {
  filed = @tables[at]
  if filed.is_withdrawn { return none }
  if filed.rates.from <= @today { return "too_late" }
  rivals = @tables.map(other => not other.is_withdrawn and other.rates.from == filed.rates.from)
  if rivals[..at].has(true) and not rivals[at + 1..].has(true) { "replaces_another" } else { none }
}

// Steps are drawn evenly, and mostly keep the quote priced. Generated values lean toward the first
// choice and a single day, and so seldom reach a guarantee's expiry or a changed fact.
fn take_step(edit model: Model, edit quote: Visit, edit rng: random.Rng) {
  today = model.today
  items = copy model.rates(today).items
  item = items[rng.below(items.size)]
  match rng.below(20) {
    0..=3 => {
      days = 1 + rng.below(if rng.below(3) == 0 { 35 } else { 4 })
      move_clock(day * days)
      model.today = later(today, days)
      quote = quote.logged_in_again()
    }
    4..=7 => say_both(edit model, edit rng, quote, [item])
    8..=10 => say_both(edit model, edit rng, quote, model.to_ask(today))
    11 => reconfirm_both(edit model, edit rng, quote, [item])
    12 | 13 => reconfirm_both(
      edit model,
      edit rng,
      quote,
      model.to_ask(today).filter(due => model.answer(due) is not none),
    )
    14 => renew_both(edit model, quote)
    15 | 16 => publish_both(edit model, edit rng, rng.below(11))
    17 => withdraw_both(edit model, max(model.tables.size - 1 - rng.below(2), 0))
    else => {
      on = later(today, rng.below(50))
      compare(edit model, quote.look_ahead("{on}"), on)
    }
  }
}

fn compare_policy(model: Model, reply: Reply, bought: Bought) {
  expect reply.text_at("id") == bought.id and reply.json_at("amount") == dollars(bought.cents)
  expect reply.text_at("rate_table") == model.tables[bought.table_at].id
  expect reply.text_at("bought_on") == "{bought.on}"
  expect reply.json_at("cancelled_on") == json.encode(bought.cancelled_on)
  expect rows(reply, "answers", line_fields) == bought.answers
}

fn compare(edit model: Model, reply: Reply, on: Date) {
  expect reply.json_at("guarantee")
    == if model.promised is some(it) {
      "\{\"amount\":{dollars(it.cents)},\"issued_on\":\"{it.from}\",\"expires_on\":\"{it.until}\","
        + "\"relied_on\":{json.encode(it.relied_on.map(topic => topic.name))}}"
    } else {
      "null"
    }

  bought = model.sold() else return compare_unsold(edit model, reply, on)
  expect reply.text_at("policy") == bought.id and price(reply) == "sold {dollars(bought.cents)}"
  expect reply.text_at("rate_table") == model.tables[bought.table_at].id
  expect rows(reply, "standing", line_fields) == bought.answers
  expect asked(reply) == [] and reply.json_at("changed_by_time") == "[]"
  expect reply.json_at("next_change") == "null"
}

fn compare_unsold(edit model: Model, reply: Reply, on: Date) {
  expect reply.json_at("policy") == "null"
  expect reply.text_at("rate_table") == model.tables[model.table_at(on)].id
  expect price(reply) == model.price(on)
  expect asked(reply) == model.to_ask(on).map(item => {
    reason = if not model.said.has(item.topic) {
      "unanswered"
    } else if model.answer(item) is none {
      "question_changed"
    } else {
      "stale"
    }

    "{item.topic.name} {reason}"
  })

  relevant = model.relevant(on)
  expect rows(reply, "standing", line_fields)
    == relevant.filter(item => model.is_fresh(item, on)).map(item => model.line(item))

  expect rows(reply, "changed_by_time", ["question", "was", "now"]) == relevant.filter_map(item => {
    (was, now) = (try model.amount(item, model.saved_on), try model.amount(item, on))
    if was == now { none } else { "{item.topic.name} {was} {now}" }
  })

  expected = model.next_change(on)
  expect next_change(reply)
    == (expected.map(((next, reasons)) => "{next} {reasons.join(", ")}") else "null")
  if expected is some((next, reasons)) {
    expect on < next and model.price(later(next, -1)) == model.price(on)
    model.met.extend(reasons.map(reason => Text(reason.cut(' ').0)))
  }

  model.note_cases(on)
}

fn Model.note_cases(edit self, on: Date) {
  if @to_ask(on).any(item => @said.has(item.topic) and @answer(item) is none) {
    @met.add("question changed")
  }

  if @raw_cents(on) is some(cents) and @holding(on) is none {
    if cents < @rates(on).min_cents { @met.add("minimum") }
    if cents > @rates(on).max_cents { @met.add("maximum") }
    if @relevant(on).any(item => item.topic is :cargo) { @met.add("chain") }
  }
}

// Returns the cases that it reached.
fn run_history(seed: u64) -> Set<Text> {
  today = date("2027-03-01")
  var model = Model { today, saved_on: today }, rng = random.new(seed)
  publish_both(edit model, edit rng, 0)
  var quote = start_quote(sign_up("ann"))
  var shopping = random.new(~seed)
  for step in 0..200 {
    take_step(edit model, edit quote, edit rng)
    compare(edit model, quote.show(), model.today)
    shop(edit model, edit shopping, quote)

    // A policy that's kept for 14 days ends all change to its quote, so early ones go back at once.
    if step < 150 and model.sold() is not none {
      cancel_both(edit model, quote, model.policies.size - 1)
    }
  }

  model.met
}

test "the server agrees with a plain model" (seed: u64) with scenarios {
  set_time_limit(5m)
  with_server(() => _ = run_history(seed))
}

// If a change to how steps are drawn loses a case, try other seeds before you doubt the server.
test "histories can reach each of the cases that matter" with scenarios {
  var met = Set<Text>()
  for seed in [u64(9), 10, 34, 38] { with_server(() => met.add_all(run_history(seed))) }
  expect met.keys().sorted() == [
    "already_sold",
    "anniversary",
    "answer_goes_stale",
    "cancelled on a later day",
    "chain",
    "changed once expired",
    "changed once sold",
    "current declined",
    "ended",
    "event_drops_out",
    "guarantee_expires",
    "guaranteed declined",
    "maximum",
    "minimum",
    "needs_answers",
    "new_rates",
    "owned up late",
    "price_changed",
    "put back",
    "question changed",
    "reconfirmed once expired",
    "renewed",
    "repeated",
    "same claims",
    "shown alike",
    "shown differently",
    "sold as current",
    "sold as guaranteed",
    "too_late",
    "withdrawn",
  ]
}

// Guarantees a quote, starts another table, sends some answers, and goes on from there. Whole
// histories seldom end a guarantee just when today's table differs.
fn change_under_new_rates(edit rng: random.Rng) -> Set<Text> {
  today = date("2027-03-01")
  var model = Model { today, saved_on: today }
  publish_both(edit model, edit rng, 0)
  var quote = start_quote(sign_up("ann"))
  for _ in 0..4 {
    for _ in 0..3 { say_both(edit model, edit rng, quote, model.to_ask(today)) }
    publish_both(edit model, edit rng, 0)
    say_both(edit model, edit rng, quote, model.rates(today).items.filter(_ => rng.below(2) == 0))
  }

  for _ in 0..10 {
    take_step(edit model, edit quote, edit rng)
    compare(edit model, quote.show(), model.today)
  }

  model.met
}

test "the server agrees with the model when a guarantee ends under new rates" (seed: u64)
    with scenarios {
  set_time_limit(5m)
  var rng = random.new(seed)
  with_server(() => _ = change_under_new_rates(edit rng))
}

test "those guarantees often end on an answer to a question that's now put differently"
    with scenarios {
  var reached = 0, rng = random.new(1)
  for _ in 0..20 {
    with_server(() => {
      if change_under_new_rates(edit rng).has("set aside") { reached += 1 }
    })
  }

  expect reached >= 5
}

// Whole histories seldom have several tables for one date.
test "the server agrees with the model as tables for a few dates come and go" (seed: u64)
    with scenarios {
  set_time_limit(5m)
  today = date("2027-03-01")
  var model = Model { today, saved_on: today }, rng = random.new(seed)
  with_server(() => {
    publish_both(edit model, edit rng, 0)
    quote = start_quote(sign_up("ann"))
    for _ in 0..30 {
      if rng.below(3) == 0 {
        publish_both(edit model, edit rng, rng.below(3))
      } else {
        withdraw_both(edit model, rng.below(model.tables.size))
      }

      on = later(today, rng.below(3))
      compare(edit model, quote.look_ahead("{on}"), on)
    }
  })
}

// Answers most of a table's questions with dates that often coincide, and then reads the quote on
// every eventful day. Returns what follow-ups did to its price.
fn watch_quote_age(edit rng: random.Rng, name: Str) -> Set<Text> {
  today = date("2027-03-01")
  rates = draw_aging_rates(edit rng, today)
  id = underwriter().post("/rate-tables", rates.json()).text_at("id")
  var model = Model { today, saved_on: today, tables: [Filed { id, rates }] }
  quote = start_quote(sign_up(name))
  for item in rates.items {
    if rng.below(10) == 0 { continue }
    dates = List.filled_by(1 + rng.below(5), _ => months_on(today, -5 * rng.below(10)))
    sent: Sent = if item.sort is :events(_, _) { :dates(dates) } else { :date(dates[0]) }
    _ = quote.save("\{\"{item.topic.name}\":{sent.json()}}")
    model.say(item, sent)
    model.promise_if_due()
  }

  var met = Set<Text>()
  for on in [later(today, 3)] + model.eventful_days(today).first_items(20) {
    compare(edit model, quote.look_ahead("{on}"), on)
    eve = later(on, -1)
    relevant = model.relevant(eve)
    if relevant != model.relevant(on)
        and not relevant.any(
          item => model.changes_factor(item, eve, on) or model.goes_stale(item, eve, on)
        ) {
      met.add(
        "{model.price(eve).cut(' ').0} {if model.price(eve) == model.price(on) { "kept" } else { "changed" }}"
      )
    }
  }

  met
}

test "the next change agrees with the model as ages and events move follow-ups" (seed: u64)
    with scenarios {
  set_time_limit(5m)
  var rng = random.new(seed)
  with_server(() => for at in 0..4 { _ = watch_quote_age(edit rng, "user{at}") })
}

test "those tables reach follow-ups that change each kind of price, and that don't" with scenarios {
  var met = Set<Text>(), rng = random.new(1)
  for _ in 0..10 {
    with_server(() => for at in 0..4 { met.add_all(watch_quote_age(edit rng, "user{at}")) })
  }

  expect met.keys().sorted() == [
    "current changed",
    "current kept",
    "declined changed",
    "declined kept",
    "needs_answers changed",
    "needs_answers kept",
  ]
}

// Every birthday, dropped event, stale answer and new table falls on a March 1, or on the leap day
// before it. Returns how they shared their dates.
fn watch_crowded_dates(edit rng: random.Rng) -> Set<Text> {
  today = date("2027-03-01")
  (una, ann, rates) = (underwriter(), sign_up("ann"), draw_crowded_rates(edit rng, today))
  dearer = Rates { ..rates, from: months_on(today, 12 * (1 + rng.below(6))), base_cents: 81_000 }
  tables = [rates, dearer].map(it => {
    Filed { id: una.post("/rate-tables", it.json()).text_at("id"), rates: it }
  })

  past = ["2027-03-01", "2026-03-01", "2025-03-01", "2024-03-01", "2024-02-29"].map(on => date(on))
  var met = Set<Text>()
  for _ in 0..5 {
    var model = Model { today, saved_on: today, tables }, fields = List<Text>()
    answers_ahead = rng.below(2) == 0
    for item in rates.items {
      if not answers_ahead and not model.is_relevant(rates, item, today) { continue }
      dates = List.filled_by(1 + rng.below(4), _ => past[rng.below(past.size)])
      sent: Sent = if item.sort is :events(_, _) { :dates(dates) } else { :date(dates[0]) }
      fields.push("\"{item.topic.name}\":{sent.json()}")
      model.say(item, sent)
    }

    quote = start_quote(ann)
    _ = quote.save("\{{fields.join(",")}}")
    model.promise_if_due()
    for years in 0..4 {
      on = later(months_on(today, 12 * years), 3)
      compare(edit model, quote.look_ahead("{on}"), on)
    }

    met.add_all(model.shared_dates)
  }

  met
}

test "the next change agrees with the model when several things share its date" (seed: u64)
    with scenarios {
  set_time_limit(5m)
  var rng = random.new(seed)
  with_server(() => _ = watch_crowded_dates(edit rng))
}

test "those dates are shared in each way that matters" with scenarios {
  set_time_limit(5m)
  var met = Set<Text>(), rng = random.new(1)
  for _ in 0..20 {
    with_server(() => met.add_all(watch_crowded_dates(edit rng)))
  }

  expect met.keys().sorted() == [
    "beside anniversary",
    "beside answer_goes_stale",
    "beside event_drops_out",
    "beside new_rates",
    "either would do",
    "one plays no part",
  ]
}
