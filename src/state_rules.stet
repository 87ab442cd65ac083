// The tests that `State.rules` makes of a write, in its order. In `all_changes`, `was` is none for
// a row that's new, and `now` is none for one that's deleted. A test that has to read a row fails
// if the writer may not see it.
part of state

fn changes_only_own_quotes(before: State, after: State, user_id: Str) -> Bool {
  after.quotes.all_changes(before.quotes, ((owner, _), _, _) => owner == user_id)
}

fn saves_quotes_as_own(before: State, after: State, user_id: Str) -> Bool {
  after.quotes.all_new_values(before.quotes, row => row.owner, id => id == user_id)
}

fn honors_guarantees(before: State, after: State, viewer: Viewer, today: Date) -> Bool {
  after.quotes.all_changes(before.quotes, (_, was, now) => match (was, now) {
    (none, _) => true  // A new quote had no guarantee.
    (_, none) => true  // Deleting a quote gives its guarantee up.
    (some(old_row), some(row)) => access.read_quote(viewer, old_row) is some(old_quote)
      and access.read_quote(viewer, row) is some(quote)
      and honors_guarantee(old_quote, quote, after.schedule, today)
  })
}

fn gives_fair_guarantees(before: State, after: State, viewer: Viewer, today: Date) -> Bool {
  after.quotes.all_changes(before.quotes, (_, was, now) => match now {
    none => true  // A deleted quote is given nothing.
    some(row) => {
      // A new quote is judged as a change to a blank one.
      old_quote = (if was is some(old_row) { access.read_quote(viewer, old_row) } else { none })
        else Quote(today)
      access.read_quote(viewer, row) is some(quote)
        and is_kept_or_fair(old_quote, quote, after.schedule, today)
    }
  })
}

fn keeps_past_rates(before: Schedule, after: Schedule, today: Date) -> Bool {
  after.all_changes(before, (_, was, now) => match (was, now) {
    (_, none) => false  // No table is ever deleted.
    (none, some(added)) => today <= added.rates.effective_from
    (some(old_row), some(row)) => row.rates == old_row.rates
      and (row.is_withdrawn == old_row.is_withdrawn or today < row.rates.effective_from)
  })
}

fn brings_none_back(before: Schedule, after: Schedule) -> Bool {
  after.all_old_rows(
    before,
    row => not schedule.brings_back(before, after, row.rates.effective_from),
  )
}

fn changes_only_own_policies(before: State, after: State, user_id: Str) -> Bool {
  after.policies.all_old_rows(before.policies, row => row.owner == user_id)
    and after.policies.all_new_values(before.policies, row => row.owner, id => id == user_id)
}

// The unique index refuses a write that sells one quote twice over.
fn sells_fairly(before: State, after: State, viewer: Viewer, today: Date) -> Bool {
  after.policies.all_changes(before.policies, (_, was, now) => match (was, now) {
    (some(_), _) | (_, none) => true  // Only a new policy is a sale.
    (none, some(row)) => access.read_policy(viewer, row) is some(policy)
      and after.quotes.get(viewer.key(policy.quote)) is some(stored)
      and access.read_quote(viewer, stored) is some(quote)
      and is_fair_sale(policy, quote, after.schedule, today)
      and before.policies.count_by(it => it.uncancelled, viewer.key(policy.quote)) == 0
  })
}

fn keeps_policies(before: State, after: State, viewer: Viewer, today: Date) -> Bool {
  after.policies.all_changes(before.policies, (_, was, now) => match (was, now) {
    (none, _) => true   // `sells_fairly` judges a new policy.
    (_, none) => false  // No policy is ever deleted.
    (some(old_row), some(row)) => access.read_policy(viewer, old_row) is some(old_policy)
      and access.read_policy(viewer, row) is some(policy)
      and is_kept_or_cancelled(old_policy, policy, today)
  })
}

fn changes_no_sold_quote(before: State, after: State) -> Bool {
  after.quotes.all_changes(before.quotes, (key, was, now) => {
    was is none or now is none or after.policies.count_by(it => it.uncancelled, key) == 0
  })
}
