// Tallies the cases that a drawn run reaches, so that tests can check that the draws still reach
// those that matter. It only looks at the model, and has no part in what the server is expected to
// do.
import time { Date }
import ./helpers { later }
import ./model { Model, Next, Promised, Sent, beyond }
import ./model_rates { Item }

// A case is about a request or its report, what a follow-up did to a price, or how several things
// shared the date of a next change.
pub type About = request | follow_up | shared_date

pub data Cases { reached: Set<(About, Text)> = Set() }

pub fn Cases.add(edit self, name: Str, about: About = :request) { @reached.add((about, name)) }

pub fn Cases.add_all(edit self, others: Cases) { @reached.add_all(others.reached) }

pub fn Cases.about(self, about: About) -> List<Text> {
  @reached.keys().filter(case => case.0 == about).map(case => case.1).sorted()
}

pub fn Cases.note_shown(edit self, model: Model, items: [Item], shown: Int?) {
  if shown is some(at) and at != model.table_at(model.today) and not items.is_empty() {
    @add(if model.first_reworded(items, at) is none { "shown alike" } else { "shown differently" })
  }
}

// What these answers are about to do to the guarantee.
pub fn Cases.note_answers(edit self, model: Model, answers: [(Item, Sent)]) {
  it = model.promised else return
  for (item, sent) in answers {
    if it.relied_on.has(item.topic) { @add(effect_on(it, model, item, sent)) }
    if model.ends_guarantee(item, sent) { return }
  }
}

fn effect_on(it: Promised, model: Model, item: Item, sent: Sent) -> Text {
  (first, last) = (it.said[item.topic].sent, model.said[item.topic].sent)
  if sent == last { return "repeated" }
  if it.until <= model.today { return "changed once expired" }
  (:dates(original), :dates(saved), :dates(dates)) = (first, last, sent) else return "ended"

  (added, left_out) = (beyond(dates, original), beyond(original, dates))
  if not item.sort.recent(added + left_out, model.today).is_empty() { return "ended" }
  if model.ends_guarantee(item, sent) { return "owned up late" }
  if left_out.size < beyond(original, saved).size { "put back" } else { "same claims" }
}

// Notes this case if the quote's guarantee has expired.
pub fn Cases.note_if_expired(edit self, model: Model, name: Str) {
  if model.promised is some(it) and it.until <= model.today { @add(name) }
}

pub fn Cases.note_refused_sale(edit self, model: Model, refusal: Str) {
  code = refusal.strip_prefix("409 ") else return
  @add(if code == "declined" { "{model.price_was()} declined" } else { code })
}

pub fn Cases.note_report(edit self, model: Model, on: Date) {
  if model.to_ask(on).any(item => model.reason_to_ask(item) == "question_changed") {
    @add("question changed")
  }

  if model.raw_cents(on) is some(cents) and model.holding(on) is none {
    if cents < model.rates(on).min_cents { @add("minimum") }
    if cents > model.rates(on).max_cents { @add("maximum") }
    if model.relevant(on).any(item => item.topic is :cargo) { @add("chain") }
  }
}

pub fn Cases.note_next_change(edit self, next: Next) {
  for reason in next.reasons() { @add(first_word(reason)) }
  if next.usual.first() is some(reason) {
    if not next.deciding.is_empty() { @add("beside {first_word(reason)}", :shared_date) }
  } else if next.deciding.is_empty() {
    @add("either would do", :shared_date)
  } else if next.deciding != next.turns {
    @add("one plays no part", :shared_date)
  }
}

// If all that happens on this day is that follow-ups come or go, notes what they do to the price.
pub fn Cases.note_follow_ups(edit self, model: Model, on: Date) {
  eve = later(on, -1)
  relevant = model.relevant(eve)
  if relevant == model.relevant(on) { return }
  if relevant.any(item => model.changes_factor(item, eve, on) or model.goes_stale(item, eve, on)) {
    return
  }

  effect = if model.price(eve) == model.price(on) { "kept" } else { "changed" }
  @add("{first_word(model.price(eve))} {effect}", :follow_up)
}

fn first_word(text: Str) -> Str { text.cut(' ').0 }
