// One saved answer, and what it amounts to on a given day.
import time { Date }
import ./calendar { is_before, months_after, whole_months }
import ./rate_table { Amount, Kind, Months, Name, Question, Range }
import ./terms

// What an applicant said. Dates are kept in order, so that the same ones always compare equal.
pub type Value = option(Name) | number(Amount) | date(Date) | dates(List<Date>) | text(Text)

// `months_asked` is how far back the applicant was asked to list events. A later table that looks
// further back can't use the answer. No table can use one that wording.stet has set aside, which is
// saved under the name `must_resend`.
pub data Answer {
  value: Value,
  confirmed_on: Date,
  months_asked: Months? = none,
  must_resend: Bool = false,
}

// `replaced` is the answer that was saved before, if there was one.
pub fn Answer.given(
  question: Question,
  take value: Value,
  today: Date,
  replaced: read Answer? = none,
) -> Answer {
  :events(recent) = question.answer else return Answer { value, confirmed_on: today }

  // The same list goes back as far as it did, if this question covers every day since it was given.
  var months_asked = recent.months
  if replaced is some(earlier)
      and earlier.value == value
      and earlier.confirmed_on <= today
      and is_recent(earlier.confirmed_on, recent.months, today)
      and earlier.months_asked is some(months) {
    months_asked = max(months_asked, months)
  }

  Answer { value, confirmed_on: today, months_asked }
}

// What bands and conditions look at. Unlike a Value, it can change as time passes.
pub type Fact = option(Name) | amount(Int) | unrated

fn whole_years(start: Date, day: Date) -> Int {
  claim result == terms.age_on(start, day)

  whole_months(start, day).floor_div(12)
}

fn is_recent(event: Date, months: Months, day: Date) -> Bool {
  claim result == terms.counts_on(event, months, day)

  whole_months(event, day) < months
}

// Returns none if the question has changed so that this is no longer an answer to it.
pub fn Answer.fact_on(self, kind: Kind, day: Date) -> Fact? {
  claim (result is not none) == terms.fits(self, kind)
  claim if result is some(fact) {
    match fact {
      :option(name) => @value == :option(name)
      :amount(amount) => terms.amount_on(self, kind, day) is some(due) and due == amount
      :unrated => kind is :text
    }
  }

  if @must_resend { return none }
  match (kind, @value) {
    (:choice(choice), :option(name)) if choice.options.has(name) => :option(name)
    (:number(_), :number(amount)) => :amount(amount)
    (:years_since(_), :date(start)) => :amount(whole_years(start, day))
    (:events(recent), :dates(events)) if @months_asked is some(asked) and recent.months <= asked =>
      :amount(events.count(event => is_recent(event, recent.months, day)))
    (:text, :text(_)) => :unrated
    else => none
  }
}

pub fn Answer.is_in(self, range: Range, kind: Kind, day: Date) -> Bool {
  @fact_on(kind, day) is some(:amount(amount)) and range.has(amount)
}

// Nobody gets older than this before the calendar ends.
const max_years = 9999

// The first day after `day` on which time alone could take the fact into or out of one of these
// ranges. That's any day on which an event drops out, but an age goes straight to the next edge,
// which may be thousands of years away.
pub fn Answer.next_crossing(self, kind: Kind, ranges: [Range], day: Date) -> Date? {
  claim is_before(day, result)
  claim every later: Date {
    if day <= later and is_before(later, result) {
      every range in ranges { @is_in(range, kind, later) == @is_in(range, kind, day) }
    }
  }

  match (kind, @value) {
    (:years_since(_), :date(start)) => {
      age = whole_years(start, day)
      edge = try ranges.filter_map(range => range.edge_above(age)).min()
      if edge > max_years { none } else { months_after(start, edge * 12) }
    }
    (:events(recent), :dates(events)) => {
      oldest = try events.filter(event => is_recent(event, recent.months, day)).min()
      months_after(oldest, recent.months)
    }
    else => none
  }
}

// Whether `events` has more than `others` does of some event that counts on this day.
pub fn has_more_recent(events: [Date], others: [Date], months: Months, day: Date) -> Bool {
  claim result == any event: Date {
    events.count_of(event) > others.count_of(event) and terms.counts_on(event, months, day)
  }

  events.any(event => {
    is_recent(event, months, day) and times_listed(event, events) > times_listed(event, others)
  })
}

fn times_listed(event: Date, events: [Date]) -> Int {
  claim result == events.count_of(event)

  events.count(other => other == event)
}

// The day that it was confirmed is the first of its life span.
pub fn Answer.is_stale(self, question: Question, day: Date) -> Bool {
  time.days_between(@confirmed_on, day) >= question.life_days
}

// The first day on which it's stale, or none if that's past the end of the calendar.
pub fn Answer.stale_on(self, question: Question) -> Date? {
  @confirmed_on.plus_days(question.life_days)
}
