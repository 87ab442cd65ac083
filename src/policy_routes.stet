// The routes for buying a quote, and for the policies that come of it.
import error
import format { Flat }
import json { Json }
import time { Date }
import server/http { Request, Response, SignedIn }
import server/private_rows { Private }
import server/verbs { Verbs }
import ./access { Viewer }
import ./paging { Paging }
import ./policy { Policy, PriceWas }
import ./rate_table { Premium }
import ./report { Entry }
import ./sale { Order }
import ./schedule { Schedule }
import ./state { database, max_policies_each, State }

pub fn add_routes(edit router: http.Router<Text>) {
  router.write("POST /quotes/:id/buy", buy)
  router.read("GET /policies", list)
  router.read("GET /policies/:id", show)
  router.write("POST /policies/:id/cancel", cancel)
}

data Summary {
  id: Text,
  quote: Text,
  applicant: Text,
  amount: Premium,
  price_was: PriceWas,
  rate_table: Text,
  bought_on: Date,
  starts_on: Date,
  ends_on: Date,
  cancelled_on: Date?,
}

Summary is Json { writes_null = true }

fn summary(id: Str, policy: Policy) -> Summary {
  Summary {
    id,
    quote: policy.quote,
    applicant: policy.applicant,
    amount: policy.amount,
    price_was: policy.price_was,
    rate_table: policy.rate_table,
    bought_on: policy.bought_on,
    starts_on: policy.starts_on,
    ends_on: policy.ends_on,
    cancelled_on: policy.cancelled_on,
  }
}

data Details is Json { summary: Flat<Summary>, answers: List<Entry> }

fn details(tables: Schedule, id: Str, policy: Policy) -> Details {
  Details {
    summary: Flat(summary(id, policy)),
    answers: report.answers_in(policy, schedule.rates_of(tables, policy.rate_table)),
  }
}

data Listing { policies: List<Summary>, next: Text? }
Listing is Json { writes_null = true }

fn list(caller: SignedIn<Text>, request: Request, wanted: Paging) -> Listing {
  database.read(request, state => {
    viewer = access.viewer_for(caller)
    page = access.list_policies(state, viewer, wanted.from, wanted.limit, summary)
    Listing { policies: page.items, next: page.next }
  })
}

fn show(caller: SignedIn<Text>, request: Request, id: Str) -> Details {
  database.read(request, state => {
    details(state.schedule, id, access.find_policy(state, access.viewer_for(caller), id))
  })
}

fn buy(caller: SignedIn<Text>, request: Request, id: Str, order: Order) -> Response {
  database.write(request, caller, (state, tx) => {
    buyer = tx.members.get(tx.user_id) else panic("a removed member's writes are refused")
    (policy_id, viewer) = (tx.new_id(), access.writer_for(tx))
    policy = buy_stored(edit state, viewer, buyer.name, id, policy_id, order, time.date(tx.now))
    http.json_of(201, details(state.schedule, policy_id, policy))
  })
}

pub fn buy_stored(
  edit state: State,
  viewer: Viewer,
  name: Str,
  quote_id: Str,
  policy_id: Str,
  order: Order,
  today: Date,
) -> Policy {
  if not order.starts_in_range(today) {
    fail error.with_field(error.bad_request("must be from today to 30 days ahead"), "starts_on")
  }

  quote = access.find_unsold_quote(state, viewer, quote_id)
  policy = sale.sell(state.schedule, quote_id, quote, name, order, today)
  if state.policies.count_by(it => it.buyer, viewer.applicant()) >= max_policies_each {
    fail error.conflict("you have too many policies", code: "too_many_policies")
  }

  state.policies.insert(policy_id, Private(viewer.applicant(), policy))
  policy
}

fn cancel(caller: SignedIn<Text>, request: Request, id: Str) -> Response {
  database.write(request, caller, (state, tx) => {
    policy = cancel_stored(edit state, access.writer_for(tx), id, time.date(tx.now))
    http.json_of(200, details(state.schedule, id, policy))
  })
}

pub fn cancel_stored(edit state: State, viewer: Viewer, id: Str, today: Date) -> Policy {
  var policy = access.find_own_policy(state, viewer, id)
  policy.cancel(today)
  state.policies.put(id, Private(viewer.applicant(), policy))
  policy
}
