// What an applicant bought.
import error
import time { Date }
import server/private_rows { Private }
import server/store
import ./rate_table { Premium }
import ./review { Answers }

// The day of purchase is the first of these.
const days_to_cancel = 14

pub type PriceWas = guaranteed | current

// `quote` and `rate_table` are ids, and `applicant` is the account's name. `ends_on` is the first
// day without cover. The questions aren't kept with `answers`, since their table never changes.
pub data Policy {
  quote: Text,
  applicant: Text,
  amount: Premium,
  price_was: PriceWas,
  rate_table: Text,
  bought_on: Date,
  starts_on: Date,
  ends_on: Date,
  cancelled_on: Date? = none,
  answers: Answers,
}

pub fn Policy.can_cancel(self, today: Date) -> Bool {
  @cancelled_on is none and time.days_between(@bought_on, today) < days_to_cancel
}

// Cancelling it again changes nothing, on any day.
pub fn Policy.cancel(edit self, today: Date) {
  if @cancelled_on is not none { return }
  if not @can_cancel(today) {
    fail error.conflict("the time to change your mind has passed", code: "too_late")
  }

  @cancelled_on = today
}

// `uncancelled` is by buyer and quote. It's all that marks a quote as sold, so buying and
// cancelling never have to edit one.
pub data PolicyIndexes { buyer: store.Index<Text>, uncancelled: store.Index<(Text, Text)> }

pub PolicyIndexes is store.Indexes<Text, Private<Policy>> {
  fn add_keys(edit self, _id: Text, stored: Private<Policy>) {
    @buyer.add(stored.owner)
    policy = stored.read_for_index(@uncancelled)
    if policy.cancelled_on is none { @uncancelled.add_unique((stored.owner, policy.quote)) }
  }
}

// By id. The owner of each is the id of its buyer's account, which nobody who joins later can get.
pub type Policies = store.Table<Text, Private<Policy>, store.InMemory, PolicyIndexes>
