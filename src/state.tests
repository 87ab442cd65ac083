// These tests break each rule in `State.rules` on purpose. The routes never do, so nothing else
// would notice if a rule were weakened or removed.
import time
import ./helpers { date, sample, usual_values }
import ./schedule { Published }

// Returns whether the rules let `user_id` make this edit, starting from a State in which Ann has
// one quote.
fn is_allowed(user_id: Str, make_edit: fn(edit State)) -> Bool {
  var before = State {}
  add_quote(edit before, "ann", 0)
  var after = copy before, tx = saved_state.fake_tx(user_id, Moment.epoch())
  make_edit(edit after)
  saved_state.run_rules(before, after, edit tx)
  tx.broken_rule is none
}

fn blank_quote() -> Quote { Quote(time.date(Moment.epoch())) }

fn add_quote(edit state: State, owner: Str, number: Int) {
  state.quotes.put((owner, "{number}"), Private(owner, blank_quote()))
}

test "an applicant can change only their own quotes" {
  expect is_allowed("ann", state => state.quotes.remove(("ann", "0")))
  expect not is_allowed("bo", state => state.quotes.remove(("ann", "0")))
  expect not is_allowed("bo", state => add_quote(edit state, "ann", 1))
}

test "a quote belongs to the applicant who saved it" {
  quote = Private("ann", blank_quote())
  expect not is_allowed("bo", state => state.quotes.insert(("bo", "1"), quote))
}

test "an applicant has at most 100 quotes" {
  expect is_allowed("ann", state => for i in 1..100 { add_quote(edit state, "ann", i) })
  expect not is_allowed("ann", state => for i in 1..101 { add_quote(edit state, "ann", i) })
}

test "a removed member's quotes are deleted, and nobody else's are" {
  var state = State {}, tx = saved_state.fake_tx("ann", Moment.epoch())
  for owner in ["ann", "bo"] { add_quote(edit state, owner, 0) }
  state.remove_member(edit tx, "ann")
  expect state.quotes.size() == 1 and state.quotes.has(("bo", "0"))
}

// Returns whether the rules let someone with this role change the table that starts on 2027-03-01
// from `was` to `now`, on this day.
fn may_change_table(role: Int, day: Str, was: Published?, now: Published?) -> Bool {
  var before = State {}
  if was is some(row) { before.schedule.put("t", row) }
  var after = copy before
  if now is some(row) { after.schedule.put("t", row) } else { after.schedule.remove("t") }
  var tx = saved_state.fake_tx("una", date(day).start_of_day(), role: role)
  saved_state.run_rules(before, after, edit tx)
  tx.broken_rule is none
}

test "only underwriters set rates" {
  row = Published { rates: sample() }
  expect may_change_table(1, "2027-03-01", none, row)
  expect not may_change_table(0, "2027-03-01", none, row)
}

test "rates aren't rewritten or backdated" {
  row = Published { rates: sample() }
  withdrawn = Published { ..row, is_withdrawn: true }
  expect not may_change_table(1, "2027-03-02", none, row)
  expect may_change_table(1, "2027-02-28", row, withdrawn)
  expect not may_change_table(1, "2027-03-01", row, withdrawn)
  expect not may_change_table(1, "2027-02-28", row, none)
  expect not may_change_table(1, "2027-02-28", row, Published { rates: sample([("800", "900")]) })
}

// Ann's quote, with this use of the car, which was completed and guaranteed on this day.
fn guaranteed_quote(use: Str, day: Str) -> Private<Quote> {
  rates = sample()
  var quote = Quote(date(day))
  for id, value in usual_values([("use", :option(use)), ("business_miles", :number(1))]) {
    quote.save(rates.question(id) else panic("there's no such question"), value, date(day))
  }

  quote.offer_guarantee("t", rates, date(day))
  Private("ann", quote)
}

// Returns whether a quote that was guaranteed on 2027-03-01 may be replaced by a new one on `day`.
fn may_replace_guarantee(use: Str, day: Str) -> Bool {
  var before = State {}
  before.quotes.put(("ann", "q"), guaranteed_quote("private", "2027-03-01"))
  var after = copy before, tx = saved_state.fake_tx("ann", date(day).start_of_day())
  after.quotes.put(("ann", "q"), guaranteed_quote(use, day))
  saved_state.run_rules(before, after, edit tx)
  tx.broken_rule is none
}

test "a guarantee is neither altered nor extended while its facts stand" {
  expect not may_replace_guarantee("private", "2027-03-30")
  expect may_replace_guarantee("private", "2027-03-31")
  expect may_replace_guarantee("business", "2027-03-30")
}
