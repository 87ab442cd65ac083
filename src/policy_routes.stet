// The routes for buying a quote, and for the policies that come of it.
import error
import format { Flat }
import json { Json }
import time { Date }
import server/http { Request, Response, SignedIn }
import server/private_rows { Private }
import server/verbs { Verbs }
import ./access { Viewer }
import ./paging { Paging }
import ./policy { Policy, PriceWas }
import ./policy_rules
import ./rate_table { Premium }
import ./report { Entry }
import ./sale { Order }
import ./schedule { Schedule }
import ./state { database, max_policies_each, State }
import ./terms

pub fn add_routes(edit router: http.Router<Text>) {
  router.write("POST /quotes/:id/buy", buy)
  router.read("GET /policies", list)
  router.read("GET /policies/:id", show)
  router.write("POST /policies/:id/cancel", cancel)
}

data Summary {
  id: Text,
  quote: Text,
  applicant: Text,
  amount: Premium,
  price_was: PriceWas,
  rate_table: Text,
  bought_on: Date,
  starts_on: Date,
  ends_on: Date,
  cancelled_on: Date?,
}

Summary is Json { writes_null = true }

fn summary(id: Str, policy: Policy) -> Summary {
  Summary {
    id,
    quote: policy.quote,
    applicant: policy.applicant,
    amount: policy.amount,
    price_was: policy.price_was,
    rate_table: policy.rate_table,
    bought_on: policy.bought_on,
    starts_on: policy.starts_on,
    ends_on: policy.ends_on,
    cancelled_on: policy.cancelled_on,
  }
}

data Details is Json { summary: Flat<Summary>, answers: List<Entry> }

fn details(tables: Schedule, id: Str, policy: Policy) -> Details {
  Details {
    summary: Flat(summary(id, policy)),
    answers: report.answers_in(policy, schedule.rates_of(tables, policy.rate_table)),
  }
}

data Listing { policies: List<Summary>, next: Text? }
Listing is Json { writes_null = true }

fn list(caller: SignedIn<Text>, request: Request, wanted: Paging) -> Listing {
  database.read(request, state => {
    viewer = access.viewer_for(caller)
    page = access.list_policies(state, viewer, wanted.from, wanted.limit, summary)
    Listing { policies: page.items, next: page.next }
  })
}

fn show(caller: SignedIn<Text>, request: Request, id: Str) -> Details {
  database.read(request, state => {
    details(state.schedule, id, access.find_policy(state, access.viewer_for(caller), id))
  })
}

fn buy(caller: SignedIn<Text>, request: Request, id: Str, order: Order) -> Response {
  database.write(request, caller, (state, tx) => {
    buyer = tx.members.get(tx.user_id) else panic("a removed member's writes are refused")
    (policy_id, viewer) = (tx.new_id(), access.writer_for(tx))
    policy = buy_stored(edit state, viewer, buyer.name, id, policy_id, order, time.date(tx.now))
    http.json_of(201, details(state.schedule, policy_id, policy))
  })
}

pub fn buy_stored(
  edit state: State,
  viewer: Viewer,
  name: Str,
  quote_id: Str,
  policy_id: Str,
  order: Order,
  today: Date,
) -> Policy {
  // The quote is left alone, and so is every policy that there was.
  claim identical(state.quotes, old state.quotes) and identical(state.schedule, old state.schedule)
  claim state.policies.differs_only_at(old state.policies, policy_id)
  claim if fails { identical(state.policies, old state.policies) }

  // The policy that's returned is the one that's stored, and is what the stored quote is sold as.
  claim if succeeds {
    (old state.policies).row(policy_id) is none
      and identical(state.policies.row(policy_id), some(Private(viewer.applicant(), result)))
      and access.find_quote(old state, viewer, quote_id) returns quote
      and sale.sell(state.schedule, quote_id, quote, name, order, today) returns sold
      and identical(result, sold)
  }

  // It's then the quote's only uncancelled policy.
  claim if succeeds {
    every id: Text {
      access.is_policy_of(state, viewer, quote_id, id) == (id == policy_id)
    }
  }

  // Nothing else stops a sale.
  claim succeeds
    == (terms.may_start(order.starts_on, today)
      and access.find_quote(old state, viewer, quote_id) returns quote
      and access.is_unsold(old state, viewer, quote_id)
      and sale.sell(state.schedule, quote_id, quote, name, order, today) returns _
      and (old state.policies).count_by(it => it.buyer, viewer.applicant()) < 100)

  // So the checks on each write never refuse it.
  claim if succeeds {
    state.policies.row(policy_id) is some(row)
      and access.read_policy(viewer, row) is some(policy)
      and policy.quote == quote_id
      and state.quotes.row(viewer.key(quote_id)) is some(stored)
      and access.read_quote(viewer, stored) is some(quote)
      and policy_rules.is_fair_sale(policy, quote, state.schedule, today)
  }

  claim if succeeds {
    (old state.policies).count_by(it => it.uncancelled, viewer.key(quote_id)) == 0
  }

  if not order.starts_in_range(today) {
    fail error.with_field(error.bad_request("must be from today to 30 days ahead"), "starts_on")
  }

  quote = access.find_unsold_quote(state, viewer, quote_id)
  policy = sale.sell(state.schedule, quote_id, quote, name, order, today)
  if state.policies.count_by(it => it.buyer, viewer.applicant()) >= max_policies_each {
    fail error.conflict("you have too many policies", code: "too_many_policies")
  }

  proof policy_rules.a_sale_is_fair(state.schedule, quote_id, quote, name, order, today)
  state.policies.insert(policy_id, Private(viewer.applicant(), policy))
  policy
}

fn cancel(caller: SignedIn<Text>, request: Request, id: Str) -> Response {
  database.write(request, caller, (state, tx) => {
    policy = cancel_stored(edit state, access.writer_for(tx), id, time.date(tx.now))
    http.json_of(200, details(state.schedule, id, policy))
  })
}

pub fn cancel_stored(edit state: State, viewer: Viewer, id: Str, today: Date) -> Policy {
  // The quote is left alone, so it stands as if this policy had never been sold.
  claim identical(state.quotes, old state.quotes) and identical(state.schedule, old state.schedule)
  claim state.policies.differs_only_at(old state.policies, id)

  // Its buyer can cancel it in time, or again on any day, and nobody else can.
  claim succeeds
    == ((old state.policies).row(id)?.owner == some(viewer.applicant())
      and access.find_policy(old state, viewer, id) returns was
      and (was.cancelled_on is not none or terms.is_in_time_to_cancel(was, today)))

  claim if succeeds {
    access.find_policy(old state, viewer, id) returns was
      and identical(result, Policy { ..was, cancelled_on: was.cancelled_on else today })
      and identical(state.policies.row(id), some(Private(viewer.applicant(), result)))
  }

  // So the checks on each write never refuse it.
  claim if succeeds {
    (old state.policies).row(id) is some(old_row)
      and access.read_policy(viewer, old_row) is some(was)
      and state.policies.row(id) is some(row)
      and access.read_policy(viewer, row) is some(now)
      and policy_rules.is_kept_or_cancelled(was, now, today)
  }

  var policy = access.find_own_policy(state, viewer, id)
  policy.cancel(today)
  state.policies.put(id, Private(viewer.applicant(), policy))
  policy
}
