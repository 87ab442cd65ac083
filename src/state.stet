// The stored data, and the rules that every change to it follows.
import time { Date }
import server/private_rows { Private }
import server/saved_state { Tx }
import server/store
import ./access
import ./guarantee_rules { honors_guarantee, is_kept_or_fair }
import ./policy { Policies }
import ./policy_rules { is_fair_sale, is_kept_or_cancelled }
import ./quote { Quote }
import ./schedule { Schedule }

pub const underwriter_role = 1
const max_quotes_each = 100
pub const max_policies_each = 100

pub type State {
  // By applicant and id.
  pub quotes: store.Table<(Text, Text), Private<Quote>> = store.Table(),
  pub schedule: Schedule = store.Table(),
  pub policies: Policies = store.Table(),
}

pub State is store.Tables

pub const database = saved_state.Database<State>.new()

// Deletes a removed member's quotes. Their policies stay on record. The library calls it as that
// member.
pub fn State.remove_member(edit self, edit tx: Tx, _member_id: Str) {
  // A new table won't compile until it's listed here.
  State { quotes: _, schedule: _, policies: _ } = self
  _ = @quotes.remove_range(:under(tx.user_id))
}

pub State is saved_state.Stored {
  keeps_members = true

  // This runs after every change, whichever route made it. If a rule is broken, nothing is saved.
  // No route can break one that has a `proved require`.
  fn rules(before: State, after: State, edit tx: Tx) {
    // A new table won't compile until it's listed here.
    State { quotes, schedule: tables, policies } = after
    today = time.date(tx.now)

    only_own = quotes.all_changes(before.quotes, ((owner, _), _, _) => owner == tx.user_id)
    kept_only_own = tx.keeps_rule("an applicant can change only their own quotes", only_own)
    proved require kept_only_own

    true_owner = quotes.all_new_values(before.quotes, row => row.owner, id => id == tx.user_id)
    kept_true_owner = tx.keeps_rule("a quote belongs to the applicant who saved it", true_owner)
    proved require kept_true_owner

    tx.guard_rule(
      "an applicant's quotes are within their quota",
      quotes.count_under(tx.user_id) <= max_quotes_each,
      message: "You have too many quotes. Delete one first.",
    )

    viewer = access.writer_for(tx)
    guarantees_stand = quotes.all_changes(before.quotes, (_, was, now) => {
      quote = access.read_quote(viewer, now else return true) else return false
      old_quote = access.read_quote(viewer, was else return true) else return false
      honors_guarantee(old_quote, quote, tables, today)
    })

    kept_guarantees_stand = tx.keeps_rule(
      "a guarantee is neither altered nor extended while its facts stand",
      guarantees_stand,
    )
    proved require kept_guarantees_stand

    offers_are_fair = quotes.all_changes(before.quotes, (_, was, now) => {
      quote = access.read_quote(viewer, now else return true) else return false
      old_quote = (if was is some(stored) { access.read_quote(viewer, stored) } else { none })
        else Quote(today)
      is_kept_or_fair(old_quote, quote, tables, today)
    })

    kept_offers_are_fair = tx.keeps_rule(
      "a new guarantee is on today's terms, and none outlives its facts",
      offers_are_fair,
    )
    proved require kept_offers_are_fair

    by_underwriter = tables.all_changes(before.schedule, (_, _, _) => tx.role >= underwriter_role)
    kept_by_underwriter = tx.keeps_rule("only underwriters set rates", by_underwriter)
    proved require kept_by_underwriter

    history_stands = tables.all_changes(before.schedule, (_, was, now) => match (was, now) {
      (_, none) => false
      (none, some(added)) => today <= added.rates.effective_from
      (some(old_row), some(row)) => row.rates == old_row.rates
        and (row.is_withdrawn == old_row.is_withdrawn or today < row.rates.effective_from)
    })

    kept_history_stands = tx.keeps_rule("rates aren't rewritten or backdated", history_stands)
    proved require kept_history_stands

    none_brought_back = tables.all_old_rows(before.schedule, row => {
      not schedule.brings_back(before.schedule, tables, row.rates.effective_from)
    })

    kept_none_brought_back =
      tx.keeps_rule("a withdrawal never brings back a table that was replaced", none_brought_back)
    proved require kept_none_brought_back

    by_buyer = policies.all_old_rows(before.policies, row => row.owner == tx.user_id)
      and policies.all_new_values(before.policies, row => row.owner, id => id == tx.user_id)
    kept_by_buyer = tx.keeps_rule("only its buyer makes or changes a policy", by_buyer)
    proved require kept_by_buyer

    // The unique index refuses a write that sells one quote twice over.
    sales_are_fair = policies.all_changes(before.policies, (_, was, now) => {
      if was is not none { return true }
      policy = access.read_policy(viewer, now else return true) else return false
      stored = quotes.get(viewer.key(policy.quote)) else return false
      quote = access.read_quote(viewer, stored) else return false
      is_fair_sale(policy, quote, tables, today)
        and before.policies.count_by(it => it.uncancelled, viewer.key(policy.quote)) == 0
    })

    kept_sales_are_fair =
      tx.keeps_rule("a policy is sold for an unsold quote, on today's terms", sales_are_fair)
    proved require kept_sales_are_fair

    policies_stand = policies.all_changes(before.policies, (_, was, now) => {
      old_policy = access.read_policy(viewer, was else return true) else return false
      policy = access.read_policy(viewer, now else return false) else return false
      is_kept_or_cancelled(old_policy, policy, today)
    })

    kept_policies_stand =
      tx.keeps_rule("a policy never changes, except to be cancelled in time", policies_stand)
    proved require kept_policies_stand

    sold_quotes_stand = quotes.all_changes(before.quotes, (key, was, now) => {
      was is none or now is none or policies.count_by(it => it.uncancelled, key) == 0
    })

    kept_sold_quotes_stand =
      tx.keeps_rule("a sold quote can be deleted, but not changed", sold_quotes_stand)
    proved require kept_sold_quotes_stand

    tx.guard_rule(
      "an applicant's policies are within their quota",
      policies.count_by(it => it.buyer, tx.user_id) <= max_policies_each,
    )
  }
}
