// The rate tables that have been published, and which of them is in force on a day. None is ever
// edited or removed, since a guarantee may refer to it.
import error
import time { Date }
import server/store
import ./quote { Quote }
import ./rate_table { RateTable }

pub data Published { rates: RateTable, is_withdrawn: Bool = false }

// Ids are in the order that they were made, so of two tables for one date, the later one wins.
pub data ByDate { start: store.Index<(Date, Text)> }

pub ByDate is store.Indexes<Text, Published> {
  fn add_keys(edit self, id: Text, row: Published) {
    if not row.is_withdrawn { @start.add((row.rates.effective_from, id)) }
  }
}

pub type Schedule = store.Table<Text, Published, store.InMemory, ByDate>

pub fn id_in_force(schedule: Schedule, day: Date) -> Text? {
  schedule.all_by(it => it.start).through(day).reversed().limit(1).keys().first()
}

pub fn next_start(schedule: Schedule, day: Date) -> Date? {
  schedule
    .all_by(it => it.start)
    .after(day)
    .limit(1)
    .map(row => row.value().rates.effective_from)
    .first()
}

// Returns the table that a quote is judged by, with its id. While a guarantee holds, that's the one
// that it was priced from, so new rates can't disturb it by changing the questions.
pub fn rates_for(schedule: Schedule, quote: Quote, day: Date) -> (Text, RateTable) {
  id: Text = if quote.guarantee_on(day) is some(held) {
    held.rate_table
  } else {
    id_in_force(schedule, day)
      else fail error.conflict("no rate table is in force yet", code: "no_rates")
  }

  row = schedule.get(id) else panic("a published table is never removed")
  (id, row.rates)
}
