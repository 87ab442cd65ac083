// Who may do what. Handlers look inside quotes only through these functions, and don't test the
// caller themselves. An applicant may do anything with their own quotes, and nobody else sees them.
import error
import server/http
import server/private_rows { Private, Reader }
import server/saved_state { Tx }
import ./policy { Policy }
import ./quote { Quote }
import ./state { State }

// Who is asking. The field is private, so that handlers can't read a row themselves.
pub check Viewer { reader: Reader }

pub fn viewer_for(caller: http.SignedIn<Text>) -> Viewer {
  claim result.reader.owner == caller.id

  Viewer { reader: private_rows.read_as(caller.id) }
}

// Who a change is for, which a handler can't set.
pub fn writer_for(tx: Tx) -> Viewer {
  claim result.reader.owner == tx.user_id

  Viewer { reader: private_rows.read_as(tx.user_id) }
}

pub fn Viewer.applicant(self) -> Str { @reader.owner }

// The key of one of the viewer's quotes.
pub fn Viewer.key(self, id: Str) -> (Text, Text) { (@applicant(), id) }

// Returns none if the viewer may not see this quote.
pub fn read_quote(viewer: Viewer, stored: Private<Quote>) -> Quote? {
  claim (result is not none) == (stored.owner == viewer.reader.owner)

  stored.read(viewer.reader)
}

// Someone else's quote gets 404, as if it didn't exist.
pub fn find_quote(state: State, viewer: Viewer, id: Str) -> Quote {
  claim succeeds == (state.quotes.row(viewer.key(id))?.owner == some(viewer.reader.owner))
  claim if succeeds {
    state.quotes.row(viewer.key(id)) is some(stored)
      and identical(read_quote(viewer, stored), some(result))
  }

  stored = error.found(state.quotes.get(viewer.key(id)))
  error.found(read_quote(viewer, stored))
}

// The uncancelled policy of one of the viewer's quotes, with its id.
pub fn policy_for(state: State, viewer: Viewer, quote_id: Str) -> (Text, Policy)? {
  (id, stored) = try state.policies.find(it => it.uncancelled, viewer.key(quote_id))
  (id, stored.read(viewer.reader) else panic("it's indexed under its owner"))
}

// Also fails, with 409, if the quote has a policy that isn't cancelled.
pub fn find_unsold_quote(state: State, viewer: Viewer, id: Str) -> Quote {
  quote = find_quote(state, viewer, id)
  if policy_for(state, viewer, id) is not none {
    fail error.conflict("the quote has been bought", code: "already_sold")
  }

  quote
}
