// One applicant's saved quote.
import time { Date }
import server/store

pub type Quote { pub readonly saved_on: Date }
pub Quote is store.Row

pub fn Quote.new(today: Date) -> Quote { Quote { saved_on: today } }
