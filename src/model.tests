// A plain model of the rules in NOTES.md and README.md, which calls none of the server's code.
// model_steps.tests compares the two. A refusal is written as `scenes.refusal` writes the server's.
import time { Date }
import ./helpers { later, months_on }
import ./model_rates { Item, Rates, Topic, dollars }

pub type Sent = word(Text) | number(Int) | date(Date) | dates(List<Date>) | text(Text)

// `months` is how far back the question looked. `is_set_aside` marks one that no longer fits any
// table.
pub data Said { sent: Sent, on: Date, months: Int, is_set_aside: Bool = false }
pub data Filed { id: Text, rates: Rates, is_withdrawn: Bool = false }

pub data Promised {
  cents: Int,
  table_at: Int,
  from: Date,
  until: Date,
  relied_on: List<Topic>,
  said: Map<Topic, Said>,
}

pub data Bought {
  id: Text,
  cents: Int,
  table_at: Int,
  on: Date,
  answers: List<(Item, Said)>,
  cancelled_on: Date? = none,
}

pub data Model {
  today: Date,
  saved_on: Date,
  tables: List<Filed> = [],
  said: Map<Topic, Said> = Map(),
  promised: Promised? = none,
  policies: List<Bought> = [],
  delayed: Text? = none,  // A reason that's supposed to come a day late, to see if it matters.
}

// Which questions are asked (rule 3).

// Returns the saved answer, if it answers the question as it's now put.
pub fn Model.answer(self, item: Item) -> Said? {
  said = try @said.get(item.topic)
  fits = match (item.sort, said.sent) {
    (:choice(options), :word(word)) => options.any(((name, _)) => name == word)
    (:events(months, _), :dates(_)) => months <= said.months
    (:number(_), :number(_)) | (:years_since(_), :date(_)) | (:text, :text(_)) => true
    else => false
  }

  if fits and not said.is_set_aside { said } else { none }
}

pub fn Model.amount(self, item: Item, today: Date) -> Int? {
  on = if @delayed is some(reason) and reason == item.aging() { later(today, -1) } else { today }
  match (try @answer(item)).sent {
    :number(number) => number
    :date(born) => born.months_until(on) / 12
    :dates(dates) => item.sort.recent(dates, on).size
    :word(_) | :text(_) => none
  }
}

pub fn Model.is_fresh(self, item: Item, today: Date) -> Bool {
  on = if @delayed is some(reason) and reason == item.staling() { later(today, -1) } else { today }
  @answer(item) is some(said) and on < later(said.on, item.life)
}

pub fn Model.is_relevant(self, rates: Rates, item: Item, on: Date) -> Bool {
  match item.gate {
    :always => true
    :one_of(topic, names) => rates.item(topic) is some(parent)
      and @is_relevant(rates, parent, on)
      and @answer(parent)?.sent is some(:word(word))
      and names.has(word)
    :between(topic, from, to) => rates.item(topic) is some(parent)
      and @is_relevant(rates, parent, on)
      and @amount(parent, on) is some(amount)
      and from <= amount <= to
  }
}

pub fn Model.holding(self, on: Date) -> Promised? {
  if @promised is some(it) and on < it.until { it } else { none }
}

pub fn Model.table_at(self, on: Date) -> Int {
  if @holding(on) is some(it) { return it.table_at }
  var best = 0
  for at, filed in @tables {
    if not filed.is_withdrawn and @tables[best].rates.from <= filed.rates.from <= on { best = at }
  }

  best
}

pub fn Model.rates(self, on: Date) -> read Rates { @tables[@table_at(on)].rates }

pub fn Model.relevant(self, on: Date) -> List<Item> {
  rates = @rates(on)
  rates.items.filter(item => @is_relevant(rates, item, on))
}

pub fn Model.to_ask(self, on: Date) -> List<Item> {
  @relevant(on).filter(item => not @is_fresh(item, on))
}

pub fn Model.reason_to_ask(self, item: Item) -> Text {
  if not @said.has(item.topic) { return "unanswered" }
  if @answer(item) is none { "question_changed" } else { "stale" }
}

// The price (rules 1 and 4).

// In ten-thousandths, or 0 for a risk that's declined.
fn Model.factor(self, item: Item, on: Date) -> Int {
  match item.sort {
    :choice(options) => options.sum(((name, factor)) => if @said[item.topic].sent == :word(name) {
      factor
    } else {
      0
    })
    :number(tiers) | :years_since(tiers) | :events(_, tiers) => {
      amount = @amount(item, on) else panic("it has been answered")
      tiers.sum(tier => if tier.from <= amount <= tier.to { tier.factor } else { 0 })
    }
    :text => 10_000
  }
}

// The premium before the table's limits, or none if there's something to ask or it's declined.
pub fn Model.raw_cents(self, on: Date) -> Int? {
  if not @to_ask(on).is_empty() { return none }
  var top = i128(@rates(on).base_cents), bottom = i128(1)
  for item in @relevant(on) {
    if item.sort is :text { continue }
    top *= i128(@factor(item, on))
    bottom *= 10_000
  }

  if top == 0 { none } else { Int((2 * top + bottom) / (2 * bottom)) }
}

pub fn Model.cents(self, on: Date) -> Int? {
  cents = try @raw_cents(on)
  if cents > @rates(on).max_cents { none } else { max(cents, @rates(on).min_cents) }
}

pub fn Model.price(self, on: Date) -> Text {
  if @holding(on) is some(it) { return "guaranteed {dollars(it.cents)}" }
  if @cents(on) is some(cents) { return "current {dollars(cents)}" }
  if @to_ask(on).is_empty() { "declined null" } else { "needs_answers null" }
}

// The next change (rule 5).

// Each day after `on` on which anything at all happens, in order. No drawn band or follow-up tells
// ages over 100 apart.
pub fn Model.eventful_days(self, on: Date) -> List<Date> {
  var days = @tables.map(filed => filed.rates.from)
  for item in @rates(on).items {
    said = @answer(item) else continue
    days.push(later(said.on, item.life))
    if said.sent is :date(born) {
      days.append(List.filled_by(101, age => months_on(born, 12 * age)))
    }

    if said.sent is :dates(dates) {
      days.append(dates.map(made => months_on(made, item.sort.months())))
    }
  }

  Set.of(days.filter(next => on < next)).keys().sorted()
}

fn Item.aging(self) -> Text {
  "{if @sort is :events(_, _) { "event_drops_out" } else { "anniversary" }} {@topic.name}"
}

fn Item.staling(self) -> Text { "answer_goes_stale {@topic.name}" }

pub fn Model.goes_stale(self, item: Item, eve: Date, next: Date) -> Bool {
  @is_fresh(item, eve) != @is_fresh(item, next)
}

pub fn Model.changes_factor(self, item: Item, eve: Date, next: Date) -> Bool {
  @answer(item) is not none and @factor(item, eve) != @factor(item, next)
}

fn Model.moves_follow_up(self, item: Item, eve: Date, next: Date) -> Bool {
  (some(was), some(now)) = (@amount(item, eve), @amount(item, next)) else return false
  @rates(eve).items.any(other => {
    other.gate is :between(topic, from, to)
      and topic == item.topic
      and (from <= was <= to) != (from <= now <= to)
  })
}

fn Model.turns(self, eve: Date, next: Date) -> List<Text> {
  var turns = List<Text>()
  for item in @relevant(eve) {
    if @goes_stale(item, eve, next) { turns.push(item.staling()) }
    if @moves_follow_up(item, eve, next) { turns.push(item.aging()) }
  }

  turns
}

// Each thing without which `next` would have another price, if that isn't the price of the day
// before. All are judged by the table of the report's day, `on`.
fn Model.deciding(self, on: Date, next: Date) -> List<Text> {
  alone = Model { ..self, tables: [@tables[@table_at(on)]] }
  eve = later(next, -1)
  if alone.price(next) == alone.price(eve) { return [] }
  alone.relevant(eve)
    .flat_map(item => [item.staling(), item.aging()])
    .filter(reason => Model { ..alone, delayed: reason }.price(next) != alone.price(next))
}

// `usual` has the reasons that are given whatever the price does, and `deciding` any others that
// decide it. `turns` has every going stale and every move of a follow-up on that date.
pub data Next { on: Date, usual: List<Text>, deciding: List<Text>, turns: List<Text> }

pub fn Next.reasons(self) -> List<Text> {
  if @usual.is_empty() and @deciding.is_empty() { @turns } else { @usual + @deciding }
}

pub fn Model.next_change(self, on: Date) -> Next? {
  if @holding(on) is some(it) {
    return Next { on: it.until, usual: ["guarantee_expires"], deciding: [], turns: [] }
  }

  at_first = @relevant(on)
  var counted = copy at_first
  for next in @eventful_days(on) {
    eve = later(next, -1)
    for item in @relevant(eve) { _ = counted.push_unique(item) }

    var usual = List<Text>()
    if @table_at(eve) != @table_at(next) { usual.push("new_rates") }
    for item in counted {
      if at_first.has(item) and @goes_stale(item, eve, next) { usual.push(item.staling()) }
      if @changes_factor(item, eve, next) { usual.push(item.aging()) }
    }

    if usual.is_empty() and @price(next) == @price(on) { continue }
    deciding = @deciding(on, next).filter(reason => not usual.has(reason))
    return Next { on: next, usual, deciding, turns: @turns(eve, next) }
  }

  none
}

// Saving, reconfirming and renewing (rules 1, 2 and 8). `shown` is the position of the table that a
// request says was shown.

// What's left of `dates` once one has been crossed off for each of `others`.
pub fn beyond(dates: [Date], others: [Date]) -> List<Date> {
  var left = copy dates
  for other in others {
    if left.find(other) is some(at) { _ = left.remove(at) }
  }

  left
}

pub fn Model.ends_guarantee(self, item: Item, sent: Sent) -> Bool {
  it = @holding(@today) else return false
  if not it.relied_on.has(item.topic) or sent == @said[item.topic].sent { return false }
  (:dates(original), :dates(dates)) = (it.said[item.topic].sent, sent) else return true
  not item.sort.recent(beyond(dates, original), it.from).is_empty()
    or not item.sort.recent(beyond(original, dates), @today).is_empty()
}

fn Model.say(edit self, item: Item, sent: Sent) {
  if @ends_guarantee(item, sent) { @promised = none }

  // The same list, with no day left out since it was given, goes back as far as it did.
  var months = item.sort.months()
  if @said.get(item.topic) is some(said)
      and said.sent is :dates(old_dates)
      and sent is :dates(dates)
      and old_dates.sorted() == dates.sorted()
      and said.on.months_until(@today) < months {
    months = max(months, said.months)
  }

  @said[item.topic] = Said { sent, on: @today, months }
  @saved_on = @today
}

fn Model.promise_if_due(edit self) {
  if @promised is none and @cents(@today) is some(cents) {
    @promised = Promised {
      cents,
      table_at: @table_at(@today),
      from: @today,
      until: later(@today, @rates(@today).guarantee_days),
      relied_on: @relevant(@today).filter(item => item.sort is not :text).map(item => item.topic),
      said: @said,
    }
  }
}

// The position of the first of these questions that was shown differently.
pub fn Model.first_reworded(self, items: [Item], shown: Int?) -> Int? {
  rates = @tables[try shown].rates
  items.find_where(item => rates.item(item.topic)?.wording() != some(item.wording()))
}

pub fn Model.refusal_to_save(self, items: [Item], shown: Int?) -> Text? {
  if @sold() is not none { return "409 already_sold" }
  "409 question_changed answers.{items[try @first_reworded(items, shown)].topic.name}"
}

pub fn Model.save(edit self, answers: [(Item, Sent)], shown: Int?) {
  for (item, sent) in answers { @say(item, sent) }

  // If that ended a guarantee, today's table may put these questions differently.
  for (item, _) in answers {
    if shown is not none
        and @rates(@today).item(item.topic) is some(now)
        and now.wording() != item.wording() {
      @said[item.topic].is_set_aside = true
    }
  }

  @promise_if_due()
}

pub fn Model.refusal_to_reconfirm(self, items: [Item], shown: Int?) -> Text? {
  if @sold() is not none { return "409 already_sold" }
  if @first_reworded(items, shown) is some(at) { return "409 question_changed questions[{at}]" }
  "409 nothing_to_reconfirm questions[{try items.find_where(item => @answer(item) is none)}]"
}

pub fn Model.reconfirm(edit self, items: [Item]) {
  for item in items { @say(item, @said[item.topic].sent) }
  @promise_if_due()
}

pub fn Model.refusal_to_renew(self) -> Text? {
  if @sold() is not none { return "409 already_sold" }
  if @cents_to_pay() is none { "409 no_price" } else { none }
}

pub fn Model.renew(edit self) {
  if @holding(@today) is none { @promised = none }
  @promise_if_due()
}

// Buying and cancelling (rules 9 and 10).

pub fn Model.sold(self) -> Bought? { @policies.first_where(it => it.cancelled_on is none) }

// The amount that today's report shows, unless it's sold.
pub fn Model.cents_to_pay(self) -> Int? {
  if @holding(@today) is some(it) { it.cents } else { @cents(@today) }
}

pub fn Model.refusal_to_sell(self, agreed: Int, days_ahead: Int) -> Text? {
  if not 0 <= days_ahead <= 30 { return "400 bad_request starts_on" }
  if @sold() is not none { return "409 already_sold" }
  if not @to_ask(@today).is_empty() { return "409 needs_answers" }
  cents = @cents_to_pay() else return "409 declined"
  if @holding(@today) is some(it) {
    unrelied = @relevant(@today).filter(item => not it.relied_on.has(item.topic))
    if unrelied.any(item => @factor(item, @today) == 0) { return "409 declined" }
  }

  if agreed != cents { return "409 price_changed" }
  if @policies.size >= 100 { "409 too_many_policies" } else { none }
}

pub fn Model.price_was(self) -> Text {
  if @holding(@today) is none { "current" } else { "guaranteed" }
}

pub fn Model.sell(edit self, id: Str, cents: Int) {
  relevant = @relevant(@today)
  items = @rates(@today).items.filter(item => {
    relevant.has(item) or @holding(@today) is some(it) and it.relied_on.has(item.topic)
  })

  answers = items.map(item => (item, @said[item.topic]))
  @policies.push(Bought { id, cents, table_at: @table_at(@today), on: @today, answers })
}

pub fn Model.refusal_to_cancel(self, at: Int) -> Text? {
  policy = @policies[at]
  if policy.cancelled_on is none and later(policy.on, 13) < @today { "409 too_late" } else { none }
}

pub fn Model.cancel(edit self, at: Int) {
  if @policies[at].cancelled_on is none { @policies[at].cancelled_on = @today }
}

// Withdrawing a table (rule 6).

pub fn Model.refusal_to_withdraw(self, at: Int) -> Text? {
  filed = @tables[at]
  if filed.is_withdrawn { return none }
  if filed.rates.from <= @today { return "409 too_late" }
  rivals = @tables.map(other => not other.is_withdrawn and other.rates.from == filed.rates.from)
  if rivals[..at].has(true) and not rivals[at + 1..].has(true) {
    "409 replaces_another"
  } else {
    none
  }
}
