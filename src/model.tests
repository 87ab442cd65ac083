// Compares the whole server with a plain model of the spec, on generated histories. The model knows
// the sample table by heart, calls none of the server's code, and finds dates by trying each day.
import random
import time { Date }
import server/scenarios { Reply, day, move_clock }
import ./helpers { date }
import ./scenes { Visit, asked, price, publish_sample, sign_up, start_quote, with_server }

table Topic      | life: Int | choices: List<Text> {
  born           | 3650      | [`"2002-03-10"`, `"1957-04-05"`, `"2004-02-29"`]
  fit_to_drive   | 365       | [`"yes"`, `"yes"`, `"no"`]
  claims         | 20        | [`["2024-03-15"]`, `[]`, `["2024-03-15","2024-04-20","2026-01-01"]`]
  use            | 90        | [`"private"`, `"business"`, `"racing"`]
  business_miles | 60        | ["4999", "5000", "5001"]
  plate          | 365       | [`"A"`, `"B"`, `"C"`]
}

type Pick = Int where 0 <= it <= 2
type Gap = Int where 1 <= it <= 35
type Notice = Int where 0 <= it <= 10

type Step =
  | pass(Gap)
  | say(Topic, Pick)
  | answer_what_is_asked(Pick)
  | reconfirm(Topic)
  | renew
  | publish(Notice, Pick)

data Said { sent: Text, on: Date }
data Rates { from: Date, dollars: Int, guarantee_days: Int }
data Promised { cents: Int, until: Date, relied_on: List<Topic> }

type Model {
  today: Date,
  tables: List<Rates>,
  said: Map<Topic, Said> = Map(),
  promised: Promised? = none,
}

fn later(start: Date, days: Int) -> Date { start.plus_days(days) else panic("that's too late") }

fn years(since: Date, on: Date) -> Int {
  on.year - since.year - if (on.month, on.day) < (since.month, since.day) { 1 } else { 0 }
}

// What an answer means on a day: an age, the claims of the last three years, or just what was sent.
fn meaning(topic: Topic, sent: Str, on: Date) -> List<Text> {
  dates = sent.split('"').filter_map(part => Date.parse(part))
  match topic {
    :born => ["{years(dates[0], on)}"]
    :claims => dates.filter(made => years(made, on) < 3).map(made => "{made}")
    else => [sent]
  }
}

fn Model.age(self, on: Date) -> Int? { meaning(:born, (try @said.get(:born)).sent, on)[0].to_int() }

fn Model.relevant(self, on: Date) -> List<Topic> {
  Topic.all.filter(topic => match topic {
    :fit_to_drive => @age(on) is some(age) and age >= 70
    :business_miles => @said.get(:use) is some(use) and use.sent == `"business"`
    else => true
  })
}

fn Model.to_ask(self, on: Date) -> List<Topic> {
  @relevant(on).filter(topic => @said.get(topic) is not some(it) or later(it.on, topic.life) <= on)
}

fn Model.table_at(self, on: Date) -> Int {
  var best = 0
  for at, rates in @tables {
    if @tables[best].from <= rates.from <= on { best = at }
  }

  best
}

// In ten-thousandths, or 0 for a risk that's declined.
fn factor(topic: Topic, means: [Text]) -> Int {
  match (topic, means.first() else "") {
    (:born, age) => if age < "25" { 18_000 } else if age < "70" { 10_000 } else { 13_000 }
    (:claims, _) => [9000, 12_500, 12_500, 0][means.size]
    (_, `"no"` | `"racing"`) => 0
    (_, `"business"`) => 11_500
    (_, "5000" | "5001") => 11_275
    else => 10_000
  }
}

fn Model.cents_today(self) -> Int? {
  if not @to_ask(@today).is_empty() { return none }
  var top = i128(@tables[@table_at(@today)].dollars * 100), bottom = i128(1)
  for topic in @relevant(@today) {
    top *= i128(factor(topic, meaning(topic, @said[topic].sent, @today)))
    bottom *= 10_000
  }

  if top == 0 { none } else { Int((2 * top + bottom) / (2 * bottom)) }
}

fn Model.is_guaranteed(self) -> Bool { @promised is some(it) and @today < it.until }

fn Model.price(self) -> Text {
  if @promised is some(it) and @is_guaranteed() { return "guaranteed {dollars(it.cents)}" }
  if @cents_today() is some(cents) { return "current {dollars(cents)}" }
  if @to_ask(@today).is_empty() { "declined null" } else { "needs_answers null" }
}

fn dollars(cents: Int) -> Text { "{cents / 100}.{(cents % 100).zero_pad(2)}" }

// All that an unguaranteed price depends on.
fn Model.circumstances(self, on: Date) -> Text {
  facts = @relevant(on).filter_map(topic => meaning(topic, (try @said.get(topic)).sent, on))
  "{@table_at(on)} {@to_ask(on)} {facts}"
}

fn Model.next_change(self) -> Date? {
  if @is_guaranteed() { return @promised?.until }
  now = @circumstances(@today)
  later(@today, 1).through(later(@today, 366)).first_where(on => @circumstances(on) != now)
}

fn Model.say(edit self, topic: Topic, sent: Str) {
  if @promised is some(it) and it.relied_on.has(topic) {
    before = @said[topic].sent
    is_same = if topic is :claims {
      meaning(topic, before, @today) == meaning(topic, sent, @today)
    } else {
      before == sent
    }

    if not is_same { @promised = none }
  }

  @said[topic] = Said { sent, on: @today }
}

fn Model.promise_if_due(edit self) {
  if @promised is none and @cents_today() is some(cents) {
    until = later(@today, @tables[@table_at(@today)].guarantee_days)
    @promised = Promised {
      cents,
      until,
      relied_on: @relevant(@today).filter(topic => topic is not :plate),
    }
  }
}

fn say_both(edit model: Model, quote: Visit, topics: [Topic], pick: Pick) {
  fields = topics.map(topic => "\"{topic.name}\":{topic.choices[pick]}")
  expect quote.save("\{{fields.join(",")}}").status() == 200
  for topic in topics { model.say(topic, topic.choices[pick]) }
  model.promise_if_due()
}

fn take_step(edit model: Model, edit quote: Visit, step: Step) {
  match step {
    :pass(days) => {
      move_clock(day * days)
      model.today = later(model.today, days)
      quote = quote.logged_in_again()
    }
    :say(topic, pick) => say_both(edit model, quote, [topic], pick)
    :answer_what_is_asked(pick) => say_both(edit model, quote, model.to_ask(model.today), pick)
    :reconfirm(topic) => {
      expect quote.reconfirm([topic.name]).status() == if model.said.has(topic) { 200 } else { 409 }
      if edit model.said.get(topic) is some(said) {
        said.on = model.today
        model.promise_if_due()
      }
    }
    :renew => {
      has_price = model.is_guaranteed() or model.cents_today() is not none
      expect quote.renew().status() == if has_price { 200 } else { 409 }
      if has_price and not model.is_guaranteed() { model.promised = none }
      model.promise_if_due()
    }
    :publish(notice, pick) => {
      rates = Rates {
        from: later(model.today, notice),
        dollars: [701, 800, 933][pick],
        guarantee_days: [3, 30, 45][pick],
      }

      _ = publish_sample([
        ("2027-03-01", "{rates.from}"),
        ("800.00", "{rates.dollars}"),
        (`"guarantee_days": 30`, "\"guarantee_days\": {rates.guarantee_days}"),
      ])

      model.tables.push(rates)
    }
  }
}

fn compare(model: Model, reply: Reply) {
  expect price(reply) == model.price()
  expect asked(reply) == model.to_ask(model.today).map(topic => {
    "{topic.name} {if model.said.has(topic) { "stale" } else { "unanswered" }}"
  })

  match model.next_change() {
    some(on) => expect reply.text_at("next_change.on") == "{on}"
    none => expect reply.json_at("next_change") == "null"
  }
}

// Steps are drawn evenly, and mostly keep the quote priced. Generated values lean toward the first
// choice and a single day, and so seldom reach a guarantee's expiry or a changed fact.
fn draw_step(edit rng: random.Rng) -> Step {
  (topic, pick) = (Topic.all[rng.below(Topic.all.size)], Pick([0, 0, 1, 1, 2][rng.below(5)]))
  match rng.below(12) {
    0 | 1 => :pass(1 + rng.below(4))
    2 => :pass(1 + rng.below(35))
    3..=5 => :say(topic, pick)
    6 | 7 => :answer_what_is_asked(pick)
    8 | 9 => :reconfirm(topic)
    10 => :renew
    else => :publish(rng.below(11), pick)
  }
}

test "the server agrees with a plain model" (seed: u64) with scenarios {
  set_time_limit(5m)
  with_server(() => {
    _ = publish_sample()
    today = date("2027-03-01")
    var model = Model { today, tables: [Rates { from: today, dollars: 800, guarantee_days: 30 }] }
    var quote = start_quote(sign_up("ann")), rng = random.new(seed)
    for _ in 0..150 {
      take_step(edit model, edit quote, draw_step(edit rng))
      compare(model, quote.show())
    }
  })
}
