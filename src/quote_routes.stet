// The routes for an applicant's own quotes.
import error
import json { Json, RawJson }
import time { Date }
import server/http { Created, Reply, Request, Response, SignedIn }
import server/private_rows { Private }
import server/verbs { Verbs }
import ./access
import ./answer_json
import ./quote { Quote }
import ./rate_table { Name, Question, RateTable }
import ./report { Report }
import ./schedule
import ./state { database, State }

pub fn add_routes(edit router: http.Router<Text>) {
  router.read("GET /quotes", list)
  router.write("POST /quotes", create)
  router.read("GET /quotes/:id", show)
  router.write("DELETE /quotes/:id", delete)
  router.write("POST /quotes/:id/answers", save_answers)
  router.write("POST /quotes/:id/reconfirm", reconfirm)
  router.write("POST /quotes/:id/guarantee", renew_guarantee)
}

data Summary is Json { id: Text, saved_on: Date }
data Summaries is Json { quotes: List<Summary> }

// An applicant's quota keeps this short, so it has no pages.
fn list(caller: SignedIn<Text>, request: Request) -> Summaries {
  database.read(request, state => {
    viewer = access.viewer_for(caller)
    ids = state.quotes.all().under(viewer.applicant()).map(row => row.key().1)
    Summaries {
      quotes: ids.map(id => Summary {
        id,
        saved_on: access.find_quote(state, viewer, id).saved_on,
      }),
    }
  })
}

fn create(caller: SignedIn<Text>, request: Request) -> Response {
  database.write(request, caller, (state, tx) => {
    viewer = access.writer_for(tx)
    (id, today) = (tx.new_id(), time.date(tx.now))
    quote = Quote(today)
    state.quotes.insert(viewer.key(id), Private(tx.user_id, quote))
    Created(assess(state, id, quote, today)).respond()
  })
}

// `on` looks ahead, to how the quote will stand on that day if nobody does anything.
data Wanted is http.Query { on: Date? }

fn show(caller: SignedIn<Text>, request: Request, id: Str, wanted: Wanted) -> Report {
  today = time.date(Clock.now())
  day = wanted.on else today
  if day < today {
    fail error.with_field(error.bad_request("can't be in the past"), "on")
  }

  database.read(request, state => {
    quote = access.find_quote(state, access.viewer_for(caller), id)
    assess(state, id, quote, day)
  })
}

fn delete(caller: SignedIn<Text>, request: Request, id: Str) -> Response {
  database.write(request, caller, (state, tx) => {
    viewer = access.writer_for(tx)
    _ = access.find_quote(state, viewer, id)  // This fails unless the viewer has such a quote.
    state.quotes.remove(viewer.key(id))
    http.empty(204)
  })
}

data NewAnswers is Json { answers: Map<Name, RawJson> }

fn save_answers(caller: SignedIn<Text>, request: Request, id: Str, sent: NewAnswers) -> Response {
  change_quote(caller, request, id, (edit quote, rates, today) => {
    for name, raw in sent.answers {
      field = "answers.{name}"
      question = find_question(rates, name, field)
      value = answer_json.read(question.answer, raw, today) catch e {
        fail error.with_field(e, field)
      }

      quote.save(question, value, today)
    }
  })
}

data Reconfirmed is Json { questions: List<Name> }

fn reconfirm(caller: SignedIn<Text>, request: Request, id: Str, sent: Reconfirmed) -> Response {
  change_quote(caller, request, id, (edit quote, rates, today) => {
    for at, name in sent.questions {
      field = "questions[{at}]"
      if not quote.reconfirm(find_question(rates, name, field), today) {
        fail error.with_field(
          error.conflict("needs a new answer", code: "nothing_to_reconfirm"),
          field,
        )
      }
    }
  })
}

// A guarantee that still holds is left as it is, so this can't be used to extend one.
fn renew_guarantee(caller: SignedIn<Text>, request: Request, id: Str) -> Response {
  change_quote(caller, request, id, (edit quote, rates, today) => {
    if report.price_on(quote, rates, today).amount is none {
      fail error.conflict("the quote has no price to guarantee", code: "no_price")
    }

    quote.drop_expired_guarantee(today)
  })
}

fn find_question(rates: RateTable, name: Str, field: Str) -> read Question {
  rates.question(name) else fail error.with_field(
    error.bad_request("isn't one of this quote's questions", code: "unknown_question"),
    field,
  )
}

// Makes one change to one of the caller's quotes, and replies with how it then stands. If `change`
// fails, none of it is saved.
fn change_quote(
  caller: SignedIn<Text>,
  request: Request,
  id: Str,
  change: pure fn(edit Quote, RateTable, Date) fails error.Error,
) -> Response {
  database.write(request, caller, (state, tx) => {
    viewer = access.writer_for(tx)
    today = time.date(tx.now)
    var quote = access.find_quote(state, viewer, id)
    change(edit quote, schedule.rates_for(state.schedule, quote, today).1, today)

    // If that ended a guarantee, the quote is now judged by today's table.
    (rates_id, rates) = schedule.rates_for(state.schedule, quote, today)
    quote.offer_guarantee(rates_id, rates, today)
    state.quotes.put(viewer.key(id), Private(tx.user_id, quote))
    http.json_of(200, assess(state, id, quote, today))
  })
}

fn assess(state: State, id: Str, quote: Quote, day: Date) -> Report {
  (_, rates) = schedule.rates_for(state.schedule, quote, day)
  report.on_day(id, quote, rates, schedule.next_start(state.schedule, day), day)
}
