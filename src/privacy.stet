// Proves that what an applicant is told about a quote doesn't depend on anyone else's. Nothing
// calls this code.
import error
import time { Date }
import server/private_rows { Private }
import ./access { Viewer }
import ./desk { Change }
import ./quote { Quote }
import ./quote_routes
import ./report { Report }
import ./state { State }

type Outcome = replied(Report) | refused(error.Error)

// Reads a quote, or with a `change` posts to it.
fn ask(edit state: State, viewer: Viewer, id: Str, change: Change?, day: Date) -> Outcome {
  if change is some(sent) {
    :replied(quote_routes.change_stored(edit state, viewer, id, sent, day) catch e {
      return :refused(e)
    })
  } else {
    :replied(quote_routes.report_on(state, viewer, id, day) catch e { return :refused(e) })
  }
}

// Adding, changing or deleting someone else's quote makes no difference to a reply or a refusal,
// even if the viewer asks for that quote's id.
pub fn keeps_quotes_apart(
  edit state: State,
  viewer: Viewer,
  id: Str,
  change: Change?,
  day: Date,
  other_key: (Text, Text),
  other_quote: Private<Quote>?,
) -> ProofOnly<Bool> fails nothing {
  claim result

  if other_key.0 == viewer.applicant() { return proof_only(true) }
  var original = copy state

  // allow(lost-edit): only the reply matters
  before = ask(edit original, viewer, id, change, day)
  if other_quote is some(stored) {
    state.quotes.put(other_key, stored)
  } else {
    state.quotes.remove(other_key)
  }

  after = ask(edit state, viewer, id, change, day)
  proof_only(identical(before, after))
}
