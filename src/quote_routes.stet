// The routes for an applicant's own quotes.
import json { Json }
import time { Date }
import server/http { Created, Reply, Request, Response, SignedIn }
import server/private_rows { Private }
import server/verbs { Verbs }
import ./access
import ./quote { Quote }
import ./state { database }

pub fn add_routes(edit router: http.Router<Text>) {
  router.read("GET /quotes", list)
  router.write("POST /quotes", create)
}

data Summary is Json { id: Text, saved_on: Date }
data Summaries is Json { quotes: List<Summary> }

// An applicant's quota keeps this short, so it has no pages.
fn list(caller: SignedIn<Text>, request: Request) -> Summaries {
  database.read(request, state => {
    viewer = access.viewer_for(caller)
    ids = state.quotes.all().under(viewer.applicant()).map(row => row.key().1)
    Summaries {
      quotes: ids.map(id => Summary {
        id,
        saved_on: access.find_quote(state, viewer, id).saved_on,
      }),
    }
  })
}

fn create(caller: SignedIn<Text>, request: Request) -> Response {
  database.write(request, caller, (state, tx) => {
    viewer = access.writer_for(tx)
    id = tx.new_id()
    quote = Quote(time.date(tx.now))
    state.quotes.insert(viewer.key(id), Private(tx.user_id, quote))
    Created(Summary { id, saved_on: quote.saved_on }).respond()
  })
}
