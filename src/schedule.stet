// The rate tables that have been published, and which of them is in force on a day. None is ever
// edited or removed, since a guarantee may refer to it.
import error
import time { Date }
import server/store
import ./calendar { is_before }
import ./quote { Quote }
import ./rate_table { RateTable }
import ./terms

pub data Published { rates: RateTable, is_withdrawn: Bool = false }

// Ids are in the order that they were made, so of two tables for one date, the later one wins. The
// date is kept as a day's number, since proofs can't follow an index that's ordered by a Date.
pub data ByDate { start: store.Index<(Int, Text)> }

pub ByDate is store.Indexes<Text, Published> {
  fn add_keys(edit self, id: Text, row: Published) {
    if not row.is_withdrawn { @start.add((row.rates.effective_from.day_number(), id)) }
  }
}

pub type Schedule = store.Table<Text, Published, store.InMemory, ByDate>

// The date on which a table takes effect, or none if it's withdrawn or was never published.
pub spec fn start_of(schedule: Schedule, id: Str) -> Date? {
  row = try schedule.row(id)
  if row.is_withdrawn { none } else { row.rates.effective_from }
}

// Of the tables that have started by `day`, this one started last, and was published last of those.
pub spec fn is_in_force(schedule: Schedule, id: Str, day: Date) -> Bool {
  start_of(schedule, id) is some(start) and start <= day and every other: Text {
    if start_of(schedule, other) is some(rival) and rival <= day {
      (time.epoch_day(rival), other[..]) <= (time.epoch_day(start), id)
    }
  }
}

// Whether a table for the same date was published after this one, and neither is withdrawn.
pub spec fn is_replaced(schedule: Schedule, id: Str) -> Bool {
  start_of(schedule, id) is some(start)
    and any other: Text { start_of(schedule, other) == some(start) and id < other }
}

pub fn id_in_force(schedule: Schedule, day: Date) -> Text? {
  claim match result {
    some(id) => is_in_force(schedule, id, day)
    none => every id: Text { is_before(day, start_of(schedule, id)) }
  }

  last_started_by(schedule, day.day_number())
}

fn last_started_by(schedule: Schedule, day_number: Int) -> Text? {
  claim if result is some(id) {
    start_of(schedule, id) is some(start) and start.day_number() <= day_number
  }

  claim every other: Text {
    if schedule.row(other) is some(rival)
        and not rival.is_withdrawn
        and rival.rates.effective_from.day_number() <= day_number {
      result is some(id)
        and schedule.row(id) is some(row)
        and (rival.rates.effective_from.day_number(), other)
          <= (row.rates.effective_from.day_number(), id)
    }
  }

  schedule.all_by(it => it.start).through(day_number).reversed().limit(1).keys().first()
}

// If this fails, the schedule may have been changed, and mustn't be stored.
pub fn withdraw(edit schedule: Schedule, id: Str, today: Date) {
  claim schedule.differs_only_at(old schedule, id)
  claim if succeeds {
    (old schedule).row(id) is some(row)
      and (row.is_withdrawn or today < row.rates.effective_from)
      and identical(schedule.row(id), some(Published { ..row, is_withdrawn: true }))
  }

  // Before its date, it's refused only if it's the last for that date, and isn't the only one.
  claim if start_of(old schedule, id) is some(start) and today < start {
    fails
      == (not is_replaced(old schedule, id)
        and any other: Text { other != id and start_of(old schedule, other) == some(start) })
  }

  // No table that had been replaced is in force afterwards, on any day.
  claim if succeeds {
    every day: Date {
      every other: Text {
        not (is_in_force(schedule, other, day) and is_replaced(old schedule, other))
      }
    }
  }

  row = error.found(schedule.get(id))
  start = row.rates.effective_from
  if not row.is_withdrawn and start <= today {
    fail error.conflict("its date has come, so publish a new table instead", code: "too_late")
  }

  before = copy schedule
  schedule.put(id, Published { ..row, is_withdrawn: true })
  if brings_back(before, schedule, start) {
    fail error.conflict(
      "it replaces another table for its date, so withdraw the earlier ones first",
      code: "replaces_another",
    )
  }
}

// Whether the table that `now` has in force on this day is one that had been replaced in `was`.
pub fn brings_back(was: Schedule, now: Schedule, day: Date) -> Bool {
  claim result == any id: Text { is_in_force(now, id, day) and is_replaced(was, id) }

  id = id_in_force(now, day) else return false
  row = was.get(id) else return false
  not row.is_withdrawn and id_in_force(was, row.rates.effective_from) != some(id)
}

// The first date after `day` on which a table takes effect.
pub fn next_start(schedule: Schedule, day: Date) -> Date? {
  claim if result is some(next) {
    day < next and any id: Text { start_of(schedule, id) == next }
  }

  claim every id: Text {
    if start_of(schedule, id) is some(start) and day < start {
      result is some(next) and next <= start
    }
  }

  upcoming = schedule.all_by(it => it.start).after(day.day_number()).limit(1).keys()
  prove every other: Text {
    if start_of(schedule, other) is some(rival) and day.day_number() < rival.day_number() {
      upcoming.size > 0
        and start_of(schedule, upcoming[0]) is some(start)
        and start.day_number() <= rival.day_number()
    }
  }

  schedule.get(try upcoming.first())?.rates.effective_from
}

// Returns the table that a quote is judged by, with its id. While a guarantee holds, that's the one
// that it was priced from, so new rates can't disturb it by changing the questions.
pub fn rates_for(schedule: Schedule, quote: Quote, day: Date) -> (Text, RateTable) {
  claim if succeeds { identical(schedule.row(result.0)?.rates, some(result.1)) }
  claim if quote.guarantee is some(held) and day < held.expires_on {
    succeeds and result.0 == held.rate_table
  } else if succeeds {
    is_in_force(schedule, result.0, day)
  } else {
    every id: Text { is_before(day, start_of(schedule, id)) }
  }

  claim if succeeds {
    every other: Text {
      terms.is_judged_by(quote, schedule, other, day) == (other == result.0)
    }
  }

  id: Text = if quote.guarantee_on(day) is some(held) {
    held.rate_table
  } else {
    id_in_force(schedule, day)
      else fail error.conflict("no rate table is in force yet", code: "no_rates")
  }

  (id, rates_of(schedule, id))
}

// The id has to be a published table's, as a guarantee's and a policy's are.
pub fn rates_of(schedule: Schedule, id: Str) -> RateTable {
  row = schedule.get(id) else panic("a published table is never removed")
  row.rates
}

// Until another table starts, the one that's in force stays in force, and no other is.
pub proof fn stays_in_force(schedule: Schedule, id: Text, day: Date, later: Date) {
  require day <= later, is_in_force(schedule, id, day)
  require every other: Text {
    start_of(schedule, other) is not some(start) or start <= day or later < start
  }

  claim every other: Text { is_in_force(schedule, other, later) == (other == id) }
}
