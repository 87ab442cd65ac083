// The routes for an applicant's own quotes.
import error
import json { Json, RawJson }
import time { Date }
import server/http { Created, Reply, Request, Response, SignedIn }
import server/private_rows { Private }
import server/verbs { Verbs }
import ./access { Viewer }
import ./desk { Change }
import ./guarantee_rules
import ./quote { Quote }
import ./rate_table { Name }
import ./report { Price, Report }
import ./schedule
import ./state { database, State }
import ./wording

pub fn add_routes(edit router: http.Router<Text>) {
  router.read("GET /quotes", list)
  router.write("POST /quotes", create)
  router.read("GET /quotes/:id", show)
  router.write("DELETE /quotes/:id", delete)
  router.write("POST /quotes/:id/answers", save_answers)
  router.write("POST /quotes/:id/reconfirm", reconfirm)
  router.write("POST /quotes/:id/guarantee", renew_guarantee)
}

data Summary is Json { id: Text, saved_on: Date }
data Summaries is Json { quotes: List<Summary> }

// An applicant's quota keeps this short, so it has no pages.
fn list(caller: SignedIn<Text>, request: Request) -> Summaries {
  database.read(request, state => {
    viewer = access.viewer_for(caller)
    ids = state.quotes.all().under(viewer.applicant()).map(row => row.key().1)
    Summaries {
      quotes: ids.map(id => Summary {
        id,
        saved_on: access.find_quote(state, viewer, id).saved_on,
      }),
    }
  })
}

fn create(caller: SignedIn<Text>, request: Request) -> Response {
  database.write(request, caller, (state, tx) => {
    viewer = access.writer_for(tx)
    (id, today) = (tx.new_id(), time.date(tx.now))
    quote = Quote(today)
    state.quotes.insert(viewer.key(id), Private(tx.user_id, quote))
    Created(desk.assess(state.schedule, id, quote, today)).respond()
  })
}

// `on` looks ahead, to how the quote will stand on that day if nobody does anything.
data Wanted is http.Query { on: Date? }

fn show(caller: SignedIn<Text>, request: Request, id: Str, wanted: Wanted) -> Report {
  today = time.date(Clock.now())
  day = wanted.on else today
  if day < today {
    fail error.with_field(error.bad_request("can't be in the past"), "on")
  }

  database.read(request, state => report_on(state, access.viewer_for(caller), id, day))
}

pub fn report_on(state: State, viewer: Viewer, id: Str, day: Date) -> Report {
  // So what `desk.assess` claims holds for a quote that's unsold, or whose policies are cancelled.
  claim if access.find_quote(state, viewer, id) returns quote
      and access.is_unsold(state, viewer, id)
      and desk.assess(state.schedule, id, quote, day) returns report {
    succeeds and identical(result, report) and result.policy is none
  }

  claim if succeeds {
    access.find_quote(state, viewer, id) returns quote
      and (not access.is_unsold(state, viewer, id)
        or desk.assess(state.schedule, id, quote, day) returns _)
  }

  // On any day, a sold quote shows its policy's price and table, and asks nothing.
  claim if access.find_quote(state, viewer, id) returns _
      and not access.is_unsold(state, viewer, id) {
    succeeds
      and result.policy is some(policy_id)
      and access.is_policy_of(state, viewer, id, policy_id)
      and access.find_policy(state, viewer, policy_id) returns policy
      and result.price == Price { status: :sold, amount: policy.amount }
      and result.rate_table == policy.rate_table
      and result.ask.is_empty()
      and result.changed_by_time.is_empty()
      and result.next_change is none
  }

  quote = access.find_quote(state, viewer, id)
  (policy_id, policy) =
    access.policy_for(state, viewer, id) else return desk.assess(state.schedule, id, quote, day)
  rates = schedule.rates_of(state.schedule, policy.rate_table)
  report.once_sold(id, quote, policy_id, policy, rates, day)
}

fn delete(caller: SignedIn<Text>, request: Request, id: Str) -> Response {
  database.write(request, caller, (state, tx) => {
    viewer = access.writer_for(tx)
    _ = access.find_quote(state, viewer, id)  // This fails unless the viewer has such a quote.
    state.quotes.remove(viewer.key(id))
    http.empty(204)
  })
}

// `rate_table` is from the report whose questions the applicant was shown.
data NewAnswers is Json { answers: Map<Name, RawJson>, rate_table: Text? }

fn save_answers(caller: SignedIn<Text>, request: Request, id: Str, sent: NewAnswers) -> Response {
  change_quote(caller, request, id, :save(sent.answers, sent.rate_table))
}

data Reconfirmed is Json { questions: List<Name>, rate_table: Text? }

fn reconfirm(caller: SignedIn<Text>, request: Request, id: Str, sent: Reconfirmed) -> Response {
  change_quote(caller, request, id, :reconfirm(sent.questions, sent.rate_table))
}

fn renew_guarantee(caller: SignedIn<Text>, request: Request, id: Str) -> Response {
  change_quote(caller, request, id, :renew)
}

// Makes one change to one of the caller's quotes, and replies with how it then stands. If that
// fails, none of it is saved.
fn change_quote(caller: SignedIn<Text>, request: Request, id: Str, change: Change) -> Response {
  database.write(request, caller, (state, tx) => {
    report = change_stored(edit state, access.writer_for(tx), id, change, time.date(tx.now))
    http.json_of(200, report)
  })
}

pub fn change_stored(
  edit state: State,
  viewer: Viewer,
  id: Str,
  change: Change,
  today: Date,
) -> Report {
  claim if succeeds { access.is_unsold(old state, viewer, id) }

  // Nothing changes but that one quote.
  claim identical(state.schedule, old state.schedule)
  claim identical(state.policies, old state.policies)
  claim state.quotes.differs_only_at(old state.quotes, viewer.key(id))

  // The change is made to the stored quote, and the reply is the report on what was stored.
  spec before = access.stored_quote(old state, viewer, id)
  claim if succeeds {
    (before, access.stored_quote(state, viewer, id)) is (some(was), some(now))
      and desk.has_right_guarantee(was, now, state.schedule, change, today)
      and desk.has_right_dates(was.answers, now.answers, change, today)
      and desk.assess(state.schedule, id, now, today) returns report
      and identical(result, report)
  }

  // Reconfirming stores the same guarantee, and `State.rules` accepts whatever is stored.
  claim if succeeds and (before, access.stored_quote(state, viewer, id)) is (some(was), some(now)) {
    (change is not :reconfirm(_, _) or was.guarantee is none or now.guarantee == was.guarantee)
      and guarantee_rules.honors_guarantee(was, now, state.schedule, today)
      and guarantee_rules.is_kept_or_fair(was, now, state.schedule, today)
  }

  // Nothing is stored or priced for a question that's put differently than it was shown.
  claim if succeeds
      and before is some(was)
      and schedule.rates_for(state.schedule, was, today) returns (_, rates) {
    wording.is_as_shown(change, state.schedule, rates)
  }

  claim if succeeds
      and access.stored_quote(state, viewer, id) is some(now)
      and schedule.rates_for(state.schedule, now, today) returns (_, rates) {
    wording.prices_nothing_unseen(change, now.answers, state.schedule, rates)
  }

  var quote = access.find_unsold_quote(state, viewer, id)
  desk.apply(edit quote, state.schedule, change, today)
  state.quotes.put(viewer.key(id), Private(viewer.applicant(), quote))
  desk.assess(state.schedule, id, quote, today)
}
