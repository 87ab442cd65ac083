// A plain model of the rules in NOTES.md and README.md, which calls none of the server's code.
import json
import time { Date }
import ./helpers { later, months_on }
import ./model_rates { Item, Rates, Topic, dollars }

pub type Sent = word(Text) | number(Int) | date(Date) | dates(List<Date>) | text(Text)

// `months` is how far back the question looked. `is_set_aside` marks one that no longer fits any
// table.
pub data Said { sent: Sent, on: Date, months: Int, is_set_aside: Bool = false }
pub data Filed { id: Text, rates: Rates, is_withdrawn: Bool = false }

pub data Promised {
  cents: Int,
  table_at: Int,
  from: Date,
  until: Date,
  relied_on: List<Topic>,
  said: Map<Topic, Said>,
}

// `answers` has a line for each, as `Model.line` writes it.
pub data Bought {
  id: Text,
  cents: Int,
  table_at: Int,
  on: Date,
  answers: List<Text>,
  cancelled_on: Date? = none,
}

pub data Model {
  today: Date,
  saved_on: Date,
  tables: List<Filed> = [],
  said: Map<Topic, Said> = Map(),
  promised: Promised? = none,
  policies: List<Bought> = [],
  delayed: Text? = none,  // A reason that's supposed to come a day late, to see if it matters.
  met: Set<Text> = Set(),  // The cases that this history has reached.
  shared_dates: Set<Text> = Set(),  // The same for next changes on which several things fall.
}

// Returns the saved answer, if it answers the question as it's now put.
pub fn Model.answer(self, item: Item) -> Said? {
  said = try @said.get(item.topic)
  fits = match (item.sort, said.sent) {
    (:choice(options), :word(word)) => options.any(((name, _)) => name == word)
    (:events(months, _), :dates(_)) => months <= said.months
    (:number(_), :number(_)) | (:years_since(_), :date(_)) | (:text, :text(_)) => true
    else => false
  }

  if fits and not said.is_set_aside { said } else { none }
}

pub fn Model.amount(self, item: Item, today: Date) -> Int? {
  on = if @delayed is some(reason) and reason == item.aging() { later(today, -1) } else { today }
  match (try @answer(item)).sent {
    :number(number) => number
    :date(born) => born.months_until(on) / 12
    :dates(dates) => item.sort.recent(dates, on).size
    :word(_) | :text(_) => none
  }
}

pub fn Model.is_fresh(self, item: Item, today: Date) -> Bool {
  on = if @delayed is some(reason) and reason == item.staling() { later(today, -1) } else { today }
  @answer(item) is some(said) and on < later(said.on, item.life)
}

pub fn Model.is_relevant(self, rates: Rates, item: Item, on: Date) -> Bool {
  match item.gate {
    :always => true
    :one_of(topic, names) => rates.item(topic) is some(parent)
      and @is_relevant(rates, parent, on)
      and @answer(parent)?.sent is some(:word(word))
      and names.has(word)
    :between(topic, from, to) => rates.item(topic) is some(parent)
      and @is_relevant(rates, parent, on)
      and @amount(parent, on) is some(amount)
      and from <= amount <= to
  }
}

pub fn Model.holding(self, on: Date) -> Promised? {
  if @promised is some(it) and on < it.until { it } else { none }
}

pub fn Model.table_at(self, on: Date) -> Int {
  if @holding(on) is some(it) { return it.table_at }
  var best = 0
  for at, filed in @tables {
    if not filed.is_withdrawn and @tables[best].rates.from <= filed.rates.from <= on { best = at }
  }

  best
}

pub fn Model.rates(self, on: Date) -> read Rates { @tables[@table_at(on)].rates }

pub fn Model.relevant(self, on: Date) -> List<Item> {
  rates = @rates(on)
  rates.items.filter(item => @is_relevant(rates, item, on))
}

pub fn Model.to_ask(self, on: Date) -> List<Item> {
  @relevant(on).filter(item => not @is_fresh(item, on))
}

// In ten-thousandths, or 0 for a risk that's declined.
fn Model.factor(self, item: Item, on: Date) -> Int {
  match item.sort {
    :choice(options) => options.sum(((name, factor)) => if @said[item.topic].sent == :word(name) {
      factor
    } else {
      0
    })
    :number(tiers) | :years_since(tiers) | :events(_, tiers) => {
      amount = @amount(item, on) else panic("it has been answered")
      tiers.sum(tier => if tier.from <= amount <= tier.to { tier.factor } else { 0 })
    }
    :text => 10_000
  }
}

// The premium before the table's limits, or none if there's something to ask or it's declined.
pub fn Model.raw_cents(self, on: Date) -> Int? {
  if not @to_ask(on).is_empty() { return none }
  var top = i128(@rates(on).base_cents), bottom = i128(1)
  for item in @relevant(on) {
    if item.sort is :text { continue }
    top *= i128(@factor(item, on))
    bottom *= 10_000
  }

  if top == 0 { none } else { Int((2 * top + bottom) / (2 * bottom)) }
}

pub fn Model.cents(self, on: Date) -> Int? {
  cents = try @raw_cents(on)
  if cents > @rates(on).max_cents { none } else { max(cents, @rates(on).min_cents) }
}

pub fn Model.price(self, on: Date) -> Text {
  if @holding(on) is some(it) { return "guaranteed {dollars(it.cents)}" }
  if @cents(on) is some(cents) { return "current {dollars(cents)}" }
  if @to_ask(on).is_empty() { "declined null" } else { "needs_answers null" }
}

// Each day after `on` on which anything at all happens, in order. No drawn band or follow-up tells
// ages over 100 apart.
pub fn Model.eventful_days(self, on: Date) -> List<Date> {
  var days = @tables.map(filed => filed.rates.from)
  for item in @rates(on).items {
    said = @answer(item) else continue
    days.push(later(said.on, item.life))
    if said.sent is :date(born) {
      days.append(List.filled_by(101, age => months_on(born, 12 * age)))
    }

    if said.sent is :dates(dates) {
      days.append(dates.map(made => months_on(made, item.sort.months())))
    }
  }

  Set.of(days.filter(next => on < next)).keys().sorted()
}

fn Item.aging(self) -> Text {
  "{if @sort is :events(_, _) { "event_drops_out" } else { "anniversary" }} {@topic.name}"
}

fn Item.staling(self) -> Text { "answer_goes_stale {@topic.name}" }

pub fn Model.goes_stale(self, item: Item, eve: Date, next: Date) -> Bool {
  @is_fresh(item, eve) != @is_fresh(item, next)
}

pub fn Model.changes_factor(self, item: Item, eve: Date, next: Date) -> Bool {
  @answer(item) is not none and @factor(item, eve) != @factor(item, next)
}

fn Model.moves_follow_up(self, item: Item, eve: Date, next: Date) -> Bool {
  (some(was), some(now)) = (@amount(item, eve), @amount(item, next)) else return false
  @rates(eve).items.any(other => {
    other.gate is :between(topic, from, to)
      and topic == item.topic
      and (from <= was <= to) != (from <= now <= to)
  })
}

// Each thing without which `next` would have another price, if that isn't the price of the day
// before. All are judged by the table of the report's day, `on`.
fn Model.deciding(self, on: Date, next: Date) -> List<Text> {
  alone = Model { ..self, tables: [@tables[@table_at(on)]] }
  eve = later(next, -1)
  if alone.price(next) == alone.price(eve) { return [] }
  alone.relevant(eve)
    .flat_map(item => [item.staling(), item.aging()])
    .filter(reason => Model { ..alone, delayed: reason }.price(next) != alone.price(next))
}

// The date that a report gives, and its reasons.
pub fn Model.next_change(edit self, on: Date) -> (Date, List<Text>)? {
  if @holding(on) is some(it) { return (it.until, ["guarantee_expires"]) }
  at_first = @relevant(on)
  var counted = copy at_first
  for next in @eventful_days(on) {
    eve = later(next, -1)
    for item in @relevant(eve) { _ = counted.push_unique(item) }

    var reasons = List<Text>()
    if @table_at(eve) != @table_at(next) { reasons.push("new_rates") }
    for item in counted {
      if at_first.has(item) and @goes_stale(item, eve, next) { reasons.push(item.staling()) }
      if @changes_factor(item, eve, next) { reasons.push(item.aging()) }
    }

    if reasons.is_empty() and @price(next) == @price(on) { continue }

    var turns = List<Text>()
    for item in @relevant(eve) {
      if @goes_stale(item, eve, next) { turns.push(item.staling()) }
      if @moves_follow_up(item, eve, next) { turns.push(item.aging()) }
    }

    deciding = @deciding(on, next).filter(reason => not reasons.has(reason))
    if reasons.is_empty() and deciding.is_empty() {
      @shared_dates.add("either would do")
      return (next, turns)
    }

    if reasons.is_empty() and deciding != turns { @shared_dates.add("one plays no part") }
    if not reasons.is_empty() and not deciding.is_empty() {
      @shared_dates.add("beside {reasons[0].cut(' ').0}")
    }

    return (next, reasons + deciding)
  }

  none
}

// What's left of `dates` once one has been crossed off for each of `others`.
pub fn beyond(dates: [Date], others: [Date]) -> List<Date> {
  var left = copy dates
  for other in others {
    if left.find(other) is some(at) { _ = left.remove(at) }
  }

  left
}

// What this answer does to a guarantee that relied on the question, and whether that ends it.
fn Model.verdict(self, it: Promised, item: Item, sent: Sent) -> (Text, Bool) {
  (first, last) = (it.said[item.topic].sent, @said[item.topic].sent)
  if sent == last { return ("repeated", false) }
  if it.until <= @today { return ("changed once expired", false) }
  (:dates(original), :dates(saved), :dates(dates)) = (first, last, sent) else return ("ended", true)

  (added, left_out) = (beyond(dates, original), beyond(original, dates))
  if not item.sort.recent(added + left_out, @today).is_empty() { return ("ended", true) }
  if not item.sort.recent(added, it.from).is_empty() { return ("owned up late", true) }
  (if left_out.size < beyond(original, saved).size { "put back" } else { "same claims" }, false)
}

pub fn Model.say(edit self, item: Item, sent: Sent) {
  if @promised is some(it) and it.relied_on.has(item.topic) {
    (case, is_ended) = @verdict(it, item, sent)
    @met.add(case)
    if is_ended { @promised = none }
  }

  // The same list, with no day left out since it was given, goes back as far as it did.
  var months = item.sort.months()
  if @said.get(item.topic) is some(said)
      and said.sent is :dates(old_dates)
      and sent is :dates(dates)
      and old_dates.sorted() == dates.sorted()
      and said.on.months_until(@today) < months {
    months = max(months, said.months)
  }

  @said[item.topic] = Said { sent, on: @today, months }
  @saved_on = @today
}

pub fn Model.promise_if_due(edit self) {
  if @promised is none and @cents(@today) is some(cents) {
    @promised = Promised {
      cents,
      table_at: @table_at(@today),
      from: @today,
      until: later(@today, @rates(@today).guarantee_days),
      relied_on: @relevant(@today).filter(item => item.sort is not :text).map(item => item.topic),
      said: @said,
    }
  }
}

pub fn Model.sold(self) -> Bought? { @policies.first_where(it => it.cancelled_on is none) }

// The amount that today's report shows, unless it's sold.
pub fn Model.cents_to_pay(self) -> Int? {
  if @holding(@today) is some(it) { it.cents } else { @cents(@today) }
}

pub fn Model.refusal_to_sell(self, agreed: Int) -> Text? {
  if @sold() is not none { return "already_sold" }
  if not @to_ask(@today).is_empty() { return "needs_answers" }
  cents = @cents_to_pay() else return "declined"
  if @holding(@today) is some(it) {
    unrelied = @relevant(@today).filter(item => not it.relied_on.has(item.topic))
    if unrelied.any(item => @factor(item, @today) == 0) { return "declined" }
  }

  if agreed != cents { return "price_changed" }
  if @policies.size >= 100 { "too_many_policies" } else { none }
}

pub const line_fields: [Str] = ["question", "answer", "confirmed_on", "stale_on"]

// Those fields of a saved answer's entry.
pub fn Model.line(self, item: Item) -> Text {
  said = @said[item.topic]
  shown = if said.sent is :dates(dates) { Sent.dates(dates.sorted()) } else { said.sent }
  "{item.topic.name} {shown.json().replace("\"", "")} {said.on} {later(said.on, item.life)}"
}

pub fn Sent.json(self) -> Text {
  match self {
    :word(text) | :text(text) => json.quote(text)
    :number(number) => "{number}"
    :date(born) => json.encode(born)
    :dates(dates) => json.encode(dates)
  }
}

pub fn Model.refusal_to_withdraw(self, at: Int) -> Text? {
  filed = @tables[at]
  if filed.is_withdrawn { return none }
  if filed.rates.from <= @today { return "too_late" }
  rivals = @tables.map(other => not other.is_withdrawn and other.rates.from == filed.rates.from)
  if rivals[..at].has(true) and not rivals[at + 1..].has(true) { "replaces_another" } else { none }
}
