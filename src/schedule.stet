// The rate tables that have been published, and which of them is in force on a day. None is ever
// edited or removed, since a guarantee may refer to it.
import error
import time { Date }
import server/store
import ./rate_table { RateTable }

pub data Published { rates: RateTable, is_withdrawn: Bool = false }

// Ids are in the order that they were made, so of two tables for one date, the later one wins.
pub data ByDate { start: store.Index<(Date, Text)> }

pub ByDate is store.Indexes<Text, Published> {
  fn add_keys(edit self, id: Text, row: Published) {
    if not row.is_withdrawn { @start.add((row.rates.effective_from, id)) }
  }
}

pub type Schedule = store.Table<Text, Published, store.InMemory, ByDate>

pub fn id_in_force(schedule: Schedule, day: Date) -> Text? {
  schedule.all_by(it => it.start).through(day).reversed().limit(1).keys().first()
}

pub fn rates_in_force(schedule: Schedule, day: Date) -> RateTable {
  id = id_in_force(schedule, day)
    else fail error.conflict("no rate table is in force yet", code: "no_rates")
  (schedule.get(id) else panic("the index only has saved tables")).rates
}
