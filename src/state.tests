// These tests break each rule in `State.rules` on purpose. The routes never do, so nothing else
// would notice if a rule were weakened or removed.
import ./answer { Value }
import ./helpers { answered_quote, date, sample, say }
import ./policy { Policy }
import ./quote { Guarantee }
import ./rate_table { Name, RateTable }
import ./sale { Order }
import ./schedule { Published }

// Returns whether the rules let this user make this edit to `before`, on this day. Una is an
// underwriter.
fn may_edit(before: State, user_id: Str, day: Str, make_edit: fn(edit State)) -> Bool {
  role = if user_id == "una" { underwriter_role } else { 0 }
  var after = copy before, tx = saved_state.fake_tx(user_id, date(day).start_of_day(), role: role)
  make_edit(edit after)
  saved_state.run_rules(before, after, edit tx)
  tx.broken_rule is none
}

const any_day = "2027-03-01"

fn blank_quote() -> Quote { Quote(date(any_day)) }

fn add_quote(edit state: State, owner: Str, number: Int) {
  state.quotes.put((owner, "{number}"), Private(owner, blank_quote()))
}

// Ann has one blank quote, "0".
fn with_a_quote() -> State {
  var state = State {}
  add_quote(edit state, "ann", 0)
  state
}

test "an applicant can change only their own quotes" {
  expect may_edit(with_a_quote(), "ann", any_day, state => state.quotes.remove(("ann", "0")))
  expect not may_edit(with_a_quote(), "bo", any_day, state => state.quotes.remove(("ann", "0")))
  expect not may_edit(with_a_quote(), "bo", any_day, state => add_quote(edit state, "ann", 1))
}

test "a quote belongs to the applicant who saved it" {
  (before, quote) = (with_a_quote(), Private("ann", blank_quote()))
  expect not may_edit(before, "bo", any_day, state => state.quotes.insert(("bo", "1"), quote))
}

fn may_have_quotes(count: Int) -> Bool {
  may_edit(with_a_quote(), "ann", any_day, state => {
    for number in 1..count { add_quote(edit state, "ann", number) }
  })
}

test "an applicant has at most 100 quotes" {
  expect may_have_quotes(100) and not may_have_quotes(101)
}

test "a removed member's quotes are deleted, and nobody else's are" {
  var state = State {}, tx = saved_state.fake_tx("ann", Moment.epoch())
  for owner in ["ann", "bo"] { add_quote(edit state, owner, 0) }
  state.remove_member(edit tx, "ann")
  expect state.quotes.size() == 1 and state.quotes.has(("bo", "0"))
}

// Returns whether the rules let this user change the table that starts on 2027-03-01 from `was` to
// `now`, on this day.
fn may_change_table(user_id: Str, day: Str, was: Published?, now: Published?) -> Bool {
  var before = State {}
  if was is some(row) { before.schedule.put("t", row) }
  may_edit(before, user_id, day, state => {
    if now is some(row) { state.schedule.put("t", row) } else { state.schedule.remove("t") }
  })
}

test "only underwriters set rates" {
  row = Published { rates: sample() }
  expect may_change_table("una", "2027-03-01", none, row)
  expect not may_change_table("ann", "2027-03-01", none, row)
}

test "rates aren't rewritten or backdated" {
  row = Published { rates: sample() }
  withdrawn = Published { ..row, is_withdrawn: true }
  expect not may_change_table("una", "2027-03-02", none, row)
  expect may_change_table("una", "2027-02-28", row, withdrawn)
  expect not may_change_table("una", "2027-03-01", row, withdrawn)
  expect not may_change_table("una", "2027-02-28", row, none)
  rewritten = Published { rates: sample([("800", "900")]) }
  expect not may_change_table("una", "2027-02-28", row, rewritten)
}

// Returns whether one write may withdraw these of three tables for one date, "a", "b" and "c".
fn may_withdraw(ids: [Str]) -> Bool {
  var before = State {}
  for id in ["a", "b", "c"] { before.schedule.put(id, Published { rates: sample() }) }
  may_edit(before, "una", "2027-02-28", state => {
    for id in ids {
      state.schedule.put(id, Published { rates: sample(), is_withdrawn: true })
    }
  })
}

test "a withdrawal never brings back a table that was replaced" {
  expect may_withdraw(["a"]) and may_withdraw(["b"]) and may_withdraw(["a", "b", "c"])
  expect not may_withdraw(["c"]) and not may_withdraw([each("a", "b"), "c"])
}

// The sample table, which starts on 2027-03-01, and dearer rates from 2027-03-10.
fn with_tables() -> State {
  var state = State {}
  state.schedule.put("first", Published { rates: sample() })
  state.schedule.put("second", Published { rates: dearer() })
  state
}

fn dearer() -> RateTable { sample([("2027-03-01", "2027-03-10"), ("800.00", "900.00")]) }

// Ann's quote, answered on this day. Her one claim drops out on 2027-03-15.
fn anns_quote(overrides: [(Name, Value)], day: Str) -> Quote {
  usual: List<(Name, Value)> = [
    ("claims", :dates([date("2024-03-15")])),
    ("business_miles", :number(1)),
  ]

  answered_quote(usual + overrides, day)
}

fn guaranteed(
  take quote: Quote,
  day: Str,
  rates_id: Str = "second",
  rates: RateTable? = none,
) -> Quote {
  quote.offer_guarantee(rates_id, rates else dearer(), date(day))
  quote
}

// It expires on 2027-03-31.
fn original() -> Quote {
  guaranteed(anns_quote([], "2027-03-01"), "2027-03-01", "first", sample())
}

// Returns whether the rules let Ann's quote go from `was` to `now` on this day.
fn may_replace(was: Quote?, now: Quote, day: Str) -> Bool {
  var before = with_tables()
  if was is some(quote) { before.quotes.put(("ann", "q"), Private("ann", quote)) }
  may_edit(before, "ann", day, state => state.quotes.put(("ann", "q"), Private("ann", now)))
}

// Returns whether the original guarantee may end on this day, as she sends these answers.
fn may_end(overrides: [(Name, Value)], day: Str) -> Bool {
  dropped = may_replace(original(), anns_quote(overrides, day), day)
  expect may_replace(original(), guaranteed(anns_quote(overrides, day), day), day) == dropped
  dropped
}

test "a guarantee is neither altered nor extended while its facts stand" {
  day = each("2027-03-30", "2027-03-31")
  expect not may_end([], day)
  expect not may_end([("plate", :text("ANN 2")), ("business_miles", :number(2))], day)
  expect may_end([("use", :option("business"))], "2027-03-30")
}

test "a guarantee that has expired isn't dropped, or replaced by a write that changes an answer" {
  day = "2027-03-31"
  expect not may_end([("use", :option("business"))], day)

  var changed = original()
  say(edit changed, "use", :option("business"), day)
  expect changed.guarantee == original().guarantee and may_replace(original(), changed, day)

  var cleared = original()
  cleared.drop_expired_guarantee(date(day))
  expect not may_replace(original(), cleared, day)
}

test "a claim that has dropped out is no reason to end a guarantee" {
  expect may_end([("claims", :dates([]))], "2027-03-14")
  expect not may_end([("claims", :dates([]))], each("2027-03-15", "2027-03-31"))
  expect may_end([("claims", :dates([date("2027-03-02")]))], "2027-03-15")
}

test "a guarantee doesn't outlive a claim that it should have counted" {
  day = "2027-03-20"
  owned_up = anns_quote([("claims", :dates([date("2024-03-02"), date("2024-03-15")]))], day)
  expect not may_replace(original(), quote.with_guarantee(owned_up, original().guarantee), day)
  expect may_replace(original(), owned_up, day)
}

test "a guarantee is renewed only once it has expired, and not while reconfirming" {
  var was = original()
  claims = sample().questions[2]
  expect was.reconfirm(claims, date("2027-03-29"))
  var cleared = copy was
  cleared.drop_expired_guarantee(date("2027-03-31"))
  expect may_replace(was, guaranteed(cleared, "2027-03-31"), "2027-03-31")
  expect not may_replace(was, guaranteed(cleared, "2027-03-30"), "2027-03-30")

  expect cleared.reconfirm(claims, date("2027-03-31"))
  expect not may_replace(was, guaranteed(cleared, "2027-03-31"), "2027-03-31")
}

test "a new guarantee is on today's terms" {
  day = "2027-03-10"
  quote = anns_quote([], day)
  was: Quote? = each(none, some(quote))
  expect may_replace(was, guaranteed(quote, day), day)
  expect not may_replace(was, guaranteed(quote, day, "first", sample()), day)
  expect not may_replace(was, guaranteed(quote, day, "third"), day)
  expect not may_replace(was, guaranteed(quote, day, "second", sample()), day)
  expect not may_replace(
    was,
    guaranteed(quote, day, "second", RateTable { ..dearer(), guarantee_days: 31 }),
    day,
  )

  // This one has the right price and expiry, but is dated a day early.
  early =
    guaranteed(anns_quote([], day), day, "second", RateTable { ..dearer(), guarantee_days: 31 })
  expect not may_replace(was, early, "2027-03-11")
}

test "a guarantee doesn't outlive its facts" {
  // It was given for the same price, on the same day, but to someone with another birthday.
  other = guaranteed(
    anns_quote([("born", :date(date("2002-03-11")))], "2027-03-01"),
    "2027-03-01",
    "first",
    sample(),
  )
  expect other.guarantee == original().guarantee
  expect may_replace(original(), other, "2027-03-01")
  expect not may_replace(original(), other, "2027-03-02")
}

// It's guaranteed at 720.00 on 2027-03-01.
fn at_720() -> Quote {
  answered = anns_quote([("born", :date(date("1990-01-01"))), ("claims", :dates([]))], "2027-03-01")
  guaranteed(answered, "2027-03-01", "first", sample())
}

test "a guarantee doesn't outlive the removal of an answer that it relied on" {
  day = each("2027-03-01", "2027-03-30")
  removed = quote.without_answer(at_720(), each("use", "born", "claims"))
  expect not may_replace(at_720(), removed, day)
  expect may_replace(at_720(), quote.with_guarantee(removed, none), day)
  expect may_replace(at_720(), quote.without_answer(at_720(), "plate"), day)
}

test "a new guarantee relies on the answers that went into its price, and no others" {
  given = at_720().guarantee else panic("it has a price")
  was = quote.with_guarantee(at_720(), none)
  expect given.price == 720.00 and may_replace(was, at_720(), "2027-03-01")

  relied_on = each<List<Name>>(["born", "claims"], [], ["born", "claims", "use", "plate"])
  now = quote.with_guarantee(was, Guarantee { ..given, relied_on })
  expect not may_replace(was, now, "2027-03-01")
}

test "a guarantee keeps the lists that it was given for, and no write alters them" {
  given = original().guarantee else panic("it has a price")
  var lists = Map<Name, List<Date>>()
  if each(true, false) { lists["claims"] = [date("2024-03-15"), date("2027-02-01")] }
  now = quote.with_guarantee(original(), Guarantee { ..given, lists })
  expect not may_replace(each(none, some(original())), now, "2027-03-01")
}

// Ann's quote "q", sold at its guaranteed price on 2027-03-10.
fn bought() -> Policy {
  today = date("2027-03-10")
  order = Order { amount: 720.00, starts_on: today }
  sale.sell(with_tables().schedule, "q", at_720(), "ann", order, today) catch _ {
    panic("it can be sold")
  }
}

fn cancelled(day: Str) -> Policy { Policy { ..bought(), cancelled_on: date(day) } }

// Ann has that quote and these policies, whose ids count from 0.
fn with_policies(policies: [Policy]) -> State {
  var state = with_tables()
  state.quotes.put(("ann", "q"), Private("ann", at_720()))
  for at, policy in policies { state.policies.put("{at}", Private("ann", policy)) }
  state
}

fn may_sell(policy: Policy, day: Str = "2027-03-10", earlier: [Policy] = []) -> Bool {
  row = Private("ann", policy)
  may_edit(with_policies(earlier), "ann", day, state => state.policies.put("new", row))
}

fn may_become(was: Policy, now: Policy, day: Str) -> Bool {
  may_edit(with_policies([was]), "ann", day, state => state.policies.put("0", Private("ann", now)))
}

test "only its buyer makes or changes a policy" {
  (day, other) = ("2027-03-10", each("bo", "una"))
  (unsold, sold) = (with_policies([]), with_policies([bought()]))
  row = Private(each("ann", other), cancelled(day))
  expect not may_edit(sold, other, day, state => state.policies.put("0", row))
  for_ann = Private("ann", bought())
  expect not may_edit(unsold, other, day, state => state.policies.put("0", for_ann))
  expect not may_edit(sold, "ann", day, state => state.policies.put("0", Private(other, bought())))
}

test "a policy is sold on today's terms" {
  expect may_sell(bought())
  for wrong in [
    Policy { ..bought(), quote: "other" },
    Policy { ..bought(), amount: 719.99 },
    Policy { ..bought(), price_was: :current },
    Policy { ..bought(), rate_table: "second" },
    Policy { ..bought(), bought_on: date("2027-03-11") },
    Policy { ..bought(), starts_on: date("2027-03-09"), ends_on: date("2028-03-09") },
    Policy { ..bought(), ends_on: date("2028-03-11") },
    Policy { ..bought(), answers: at_720().answers },
    cancelled("2027-03-10"),
  ] {
    expect not may_sell(wrong)
  }

  // Her claims go stale on 2027-03-21.
  later = Policy { ..bought(), starts_on: date("2027-03-25"), ends_on: date("2028-03-25") }
  expect may_sell(Policy { ..later, bought_on: date("2027-03-20") }, "2027-03-20")
  expect not may_sell(Policy { ..later, bought_on: date("2027-03-21") }, "2027-03-21")
}

test "a quote never has two uncancelled policies, nor an applicant over 100 in all" {
  day = "2027-03-10"
  expect not may_sell(bought(), day, [bought()])
  var policies: policy.Policies = store.Table()
  policies.put("0", Private("ann", bought()))
  expect policies.has_conflict("1", Private("ann", bought()))

  expect may_sell(bought(), day, List.filled(99, cancelled(day)))
  expect not may_sell(bought(), day, List.filled(100, cancelled(day)))
}

test "a policy never changes, except to be cancelled in time" {
  day = "2027-03-23"
  expect may_become(bought(), cancelled(day), day)
  expect not may_become(bought(), cancelled("2027-03-24"), "2027-03-24")
  expect not may_become(bought(), cancelled(day), "2027-03-24")
  expect not may_become(bought(), Policy { ..cancelled(day), amount: 1.00 }, day)
  expect not may_become(bought(), Policy { ..bought(), answers: Map() }, day)
  expect not may_become(cancelled("2027-03-11"), each(bought(), cancelled(day)), day)

  kept = each(bought(), cancelled(day))
  expect not may_edit(with_policies([kept]), "ann", day, state => state.policies.remove("0"))
}

test "a sold quote can be deleted, but not changed" {
  day = "2027-03-10"
  key: (Text, Text) = ("ann", "q")
  changed = Private("ann", quote.without_answer(at_720(), "plate"))
  (sold, unsold) = (with_policies([bought()]), with_policies([cancelled(day)]))
  expect not may_edit(sold, "ann", day, state => state.quotes.put(key, changed))
  expect may_edit(unsold, "ann", day, state => state.quotes.put(key, changed))
  expect may_edit(sold, "ann", day, state => state.quotes.remove(key))
}
