// The steps that the tests of the whole server share. Its simulated clock starts on 2027-03-01.
import json { RawJson }
import time
import server/scenarios { Reply, TestClient, anonymous, as_user, day, move_clock }
import ./helpers { date, sample_with }
import ./main

pub fn with_server(scene: fn()) {
  settings = ["UNDERWRITER_NAME=una", "UNDERWRITER_PASSWORD=una password"]
  scenarios.run(main.main, settings: settings, scene)
}

pub fn sign_up(name: Str) -> TestClient {
  as_user(name).with_login(anonymous().post("/join", "name={name}&password={name}+password", :form))
}

pub fn log_in(name: Str) -> TestClient {
  as_user(name)
    .with_login(anonymous().post("/login", "name={name}&password={name}+password", :form))
}

pub fn underwriter() -> TestClient { log_in("una") }

// Publishes the sample table with these edits, and returns its id.
pub fn publish_sample(edits: [(Str, Str)] = []) -> Text {
  underwriter().post("/rate-tables", sample_with(edits)).text_at("id")
}

pub fn withdraw_as(client: TestClient, rates_id: Str) -> Reply {
  client.post("/rate-tables/{rates_id}/withdraw", "")
}

// Answers that complete the sample table, for a 24-year-old who turns 25 on 2027-03-10.
pub const usual_answers = `{"born":"2002-03-10","claims":[],"use":"private","plate":"ANN 1"}`

// The same for someone whose age won't change their price, which is 720.00.
pub const older_answers = `{"born":"1990-01-01","claims":[],"use":"private","plate":"A 1"}`

// An applicant's way to one of their quotes. `shown` is the table that they say they were shown.
pub data Visit { client: TestClient, path: Text, shown: Text? = none }

pub fn start_quote(client: TestClient) -> Visit {
  Visit { client, path: "/quotes/{client.post("/quotes", "").text_at("id")}" }
}

// Starts a quote and saves `older_answers`, with any of these in their place or beside them.
pub fn complete_quote(client: TestClient, differences: Str = `{}`) -> Visit {
  var answers = json.decode<Map<Text, RawJson>>(older_answers)
  for id, answer in json.decode<Map<Text, RawJson>>(differences) { answers[id] = answer }
  quote = start_quote(client)
  expect quote.save(json.encode(answers)).status() == 200
  quote
}

// A session lasts for 30 days.
pub fn Visit.logged_in_again(self) -> Visit { Visit { ..self, client: log_in(@client.name) } }

// Moves the clock to this date, on which the applicant comes back.
pub fn Visit.back_on(self, on: Str) -> Visit {
  move_clock(day * time.days_between(time.date(Clock.now()), date(on)))
  @logged_in_again()
}

pub fn Visit.having_seen(self, rates_id: Str) -> Visit { Visit { ..self, shown: rates_id } }

pub fn Visit.show(self) -> Reply { @client.get(@path) }

// The report on a later day, without moving the clock.
pub fn Visit.look_ahead(self, on: Str) -> Reply { @client.get("{@path}?on={on}") }

fn Visit.send(self, route: Str, field: Str, value: Str) -> Reply {
  rate_table = if @shown is some(id) { ",\"rate_table\":{json.quote(id)}" } else { "" }
  @client.post("{@path}/{route}", "\{\"{field}\":{value}{rate_table}}")
}

pub fn Visit.save(self, answers: Str) -> Reply { @send("answers", "answers", answers) }

pub fn Visit.reconfirm(self, questions: [Str]) -> Reply {
  @send("reconfirm", "questions", json.encode(questions))
}

pub fn Visit.renew(self) -> Reply { @client.post("{@path}/guarantee", "") }

// Cover starts today, unless this says when.
pub fn Visit.buy(self, amount: Str, starts_on: Str? = none) -> Reply {
  start = starts_on.map(on => date(on)) else time.date(Clock.now())
  @client.post("{@path}/buy", "\{\"amount\":{amount},\"starts_on\":\"{start}\"}")
}

// `bought` is the reply to a purchase.
pub fn policy_path(bought: Reply) -> Text { "/policies/{bought.text_at("id")}" }

pub fn cancel_as(client: TestClient, bought: Reply) -> Reply {
  client.post("{policy_path(bought)}/cancel", "")
}

// One line for each item of a list in the reply, made of these fields.
pub fn rows(reply: Reply, list: Str, fields: [Str]) -> List<Text> {
  List.filled_by(reply.int_at("{list}.size"), at => {
    fields.map(field => reply.json_at("{list}.{at}.{field}").replace("\"", "")).join(" ")
  })
}

// The questions that a reply asks, each with its reason, as in "claims stale".
pub fn asked(reply: Reply) -> List<Text> {
  List.filled_by(reply.int_at("ask.size"), at => {
    "{reply.text_at("ask.{at}.question")} {reply.text_at("ask.{at}.reason")}"
  })
}

// A reply's price, as in "current 720.00".
pub fn price(reply: Reply) -> Text {
  "{reply.text_at("price.status")} {reply.json_at("price.amount")}"
}

// A reply's next change, as in "2027-04-21 new_rates, anniversary born", or "null".
pub fn next_change(reply: Reply) -> Text {
  if reply.json_at("next_change") == "null" { return "null" }
  reasons = List.filled_by(reply.int_at("next_change.reasons.size"), at => {
    reason = json.decode<Map<Text, Text>>(reply.json_at("next_change.reasons.{at}"))
    reason.values().join(" ")
  })

  "{reply.text_at("next_change.on")} {reasons.join(", ")}"
}

// A reply's guarantee, as in "720.00 from 2027-03-01 until 2027-03-31".
pub fn promise(reply: Reply) -> Text {
  (from, until) = (reply.text_at("guarantee.issued_on"), reply.text_at("guarantee.expires_on"))
  "{reply.json_at("guarantee.amount")} from {from} until {until}"
}

// Why a request was refused, with the field at fault if there is one, as in "409 already_sold" or
// "400 bad_answer answers.use".
pub fn refusal(reply: Reply) -> Text {
  why = "{reply.status()} {reply.text_at("error")}"
  if json.parse(reply.body).at("field").opt_text() is some(field) { "{why} {field}" } else { why }
}
