// The stored data, and the rules that every change to it follows.
part state_rules

import time { Date }
import server/private_rows { Private }
import server/saved_state { Tx }
import server/store
import ./access { Viewer }
import ./guarantee_rules { honors_guarantee, is_kept_or_fair }
import ./policy { Policies }
import ./policy_rules { is_fair_sale, is_kept_or_cancelled }
import ./quote { Quote }
import ./schedule { Schedule }

pub const underwriter_role = 1
const max_quotes_each = 100
pub const max_policies_each = 100

pub type State {
  // By applicant and id.
  pub quotes: store.Table<(Text, Text), Private<Quote>> = store.Table(),
  pub schedule: Schedule = store.Table(),
  pub policies: Policies = store.Table(),
}

pub State is store.Tables

pub const database = saved_state.Database<State>.new()

// Deletes a removed member's quotes. Their policies stay on record. The library calls it as that
// member.
pub fn State.remove_member(edit self, edit tx: Tx, _member_id: Str) {
  // A new table won't compile until it's listed here.
  State { quotes: _, schedule: _, policies: _ } = self
  _ = @quotes.remove_range(:under(tx.user_id))
}

pub State is saved_state.Stored {
  keeps_members = true

  // This runs after every change, whichever route made it. If a rule is broken, nothing is saved.
  // No route can break one that has a `proved require`, which has to be here and not in a helper.
  // The numbers are those in NOTES.md.
  fn rules(before: State, after: State, edit tx: Tx) {
    // A new table won't compile until it's listed here.
    State { quotes, schedule: tables, policies } = after
    (viewer, today) = (access.writer_for(tx), time.date(tx.now))

    // Quotes: rule 7, and their limit.
    only_own = changes_only_own_quotes(before, after, tx.user_id)
    kept_only_own = tx.keeps_rule("an applicant can change only their own quotes", only_own)
    proved require kept_only_own

    true_owner = saves_quotes_as_own(before, after, tx.user_id)
    kept_true_owner = tx.keeps_rule("a quote belongs to the applicant who saved it", true_owner)
    proved require kept_true_owner

    tx.guard_rule(
      "an applicant's quotes are within their quota",
      quotes.count_under(tx.user_id) <= max_quotes_each,
      message: "You have too many quotes. Delete one first.",
    )

    // Guarantees: rules 1, 2 and 4.
    guarantees_stand = honors_guarantees(before, after, viewer, today)
    kept_guarantees_stand = tx.keeps_rule(
      "a guarantee is neither altered nor extended while its facts stand",
      guarantees_stand,
    )
    proved require kept_guarantees_stand

    offers_are_fair = gives_fair_guarantees(before, after, viewer, today)
    kept_offers_are_fair = tx.keeps_rule(
      "a new guarantee is on today's terms, and none outlives its facts",
      offers_are_fair,
    )
    proved require kept_offers_are_fair

    // Tables: rule 6.
    by_underwriter = tables.all_changes(before.schedule, (_, _, _) => tx.role >= underwriter_role)
    kept_by_underwriter = tx.keeps_rule("only underwriters set rates", by_underwriter)
    proved require kept_by_underwriter

    history_stands = keeps_past_rates(before.schedule, tables, today)
    kept_history_stands = tx.keeps_rule("rates aren't rewritten or backdated", history_stands)
    proved require kept_history_stands

    none_brought_back = brings_none_back(before.schedule, tables)
    kept_none_brought_back =
      tx.keeps_rule("a withdrawal never brings back a table that was replaced", none_brought_back)
    proved require kept_none_brought_back

    // Sales: rules 9 and 10.
    by_buyer = changes_only_own_policies(before, after, tx.user_id)
    kept_by_buyer = tx.keeps_rule("only its buyer makes or changes a policy", by_buyer)
    proved require kept_by_buyer

    sales_are_fair = sells_fairly(before, after, viewer, today)
    kept_sales_are_fair =
      tx.keeps_rule("a policy is sold for an unsold quote, on today's terms", sales_are_fair)
    proved require kept_sales_are_fair

    // What was bought: rule 10, and the limit on policies.
    policies_stand = keeps_policies(before, after, viewer, today)
    kept_policies_stand =
      tx.keeps_rule("a policy never changes, except to be cancelled in time", policies_stand)
    proved require kept_policies_stand

    sold_quotes_stand = changes_no_sold_quote(before, after)
    kept_sold_quotes_stand =
      tx.keeps_rule("a sold quote can be deleted, but not changed", sold_quotes_stand)
    proved require kept_sold_quotes_stand

    tx.guard_rule(
      "an applicant's policies are within their quota",
      policies.count_by(it => it.buyer, tx.user_id) <= max_policies_each,
    )
  }
}
