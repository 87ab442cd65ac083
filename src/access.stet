// Who may do what. Handlers look inside quotes and policies only through these functions, and don't
// test the caller themselves. Only its applicant sees a quote, but underwriters see every policy.
import error
import time { Date }
import server/http
import server/private_rows { Private, Reader }
import server/saved_state { Tx }
import server/store { Page }
import ./policy { Policy }
import ./quote { Quote }
import ./state { State, underwriter_role }

// Who is asking. The fields are private, so that handlers can't read a row themselves.
pub check Viewer { reader: Reader, is_underwriter: Bool }

pub fn viewer_for(caller: http.SignedIn<Text>) -> Viewer {
  claim result.reader.owner == caller.id
  claim result.is_underwriter == (caller.role >= underwriter_role)

  Viewer {
    reader: private_rows.read_as(caller.id),
    is_underwriter: caller.role >= underwriter_role,
  }
}

// Who a change is for, which a handler can't set.
pub fn writer_for(tx: Tx) -> Viewer {
  claim result.reader.owner == tx.user_id
  claim result.is_underwriter == (tx.role >= underwriter_role)

  Viewer { reader: private_rows.read_as(tx.user_id), is_underwriter: tx.role >= underwriter_role }
}

pub fn Viewer.applicant(self) -> Str { @reader.owner }

// The key of one of the viewer's quotes.
pub fn Viewer.key(self, id: Str) -> (Text, Text) { (@applicant(), id) }

// Returns none if the viewer may not see this quote.
pub fn read_quote(viewer: Viewer, stored: Private<Quote>) -> Quote? {
  claim (result is not none) == (stored.owner == viewer.reader.owner)

  stored.read(viewer.reader)
}

// What's stored as one of the viewer's quotes.
pub spec fn stored_quote(state: State, viewer: Viewer, id: Str) -> Quote? {
  read_quote(viewer, try state.quotes.row(viewer.key(id)))
}

// Someone else's quote gets 404, as if it didn't exist.
pub fn find_quote(state: State, viewer: Viewer, id: Str) -> Quote {
  claim succeeds == (state.quotes.row(viewer.key(id))?.owner == some(viewer.reader.owner))
  claim if succeeds {
    state.quotes.row(viewer.key(id)) is some(stored)
      and identical(read_quote(viewer, stored), some(result))
  }

  stored = error.found(state.quotes.get(viewer.key(id)))
  error.found(read_quote(viewer, stored))
}

// Returns none if the viewer may not see this policy.
pub fn read_policy(viewer: Viewer, stored: Private<Policy>) -> Policy? {
  claim (result is not none) == (stored.owner == viewer.reader.owner or viewer.is_underwriter)

  if viewer.is_underwriter { return stored.read(private_rows.read_as(stored.owner)) }
  stored.read(viewer.reader)
}

// A policy that the viewer may not see gets 404, as if it didn't exist.
pub fn find_policy(state: State, viewer: Viewer, id: Str) -> Policy {
  claim succeeds
    == (state.policies.row(id) is some(stored)
      and (stored.owner == viewer.reader.owner or viewer.is_underwriter))

  error.found(read_policy(viewer, error.found(state.policies.get(id))))
}

// Also fails, with 403, if the viewer may see it but didn't buy it.
pub fn find_own_policy(state: State, viewer: Viewer, id: Str) -> Policy {
  stored = error.found(state.policies.get(id))
  policy = error.found(read_policy(viewer, stored))
  if stored.owner != viewer.applicant() { fail error.forbidden() }
  policy
}

// One page of the policies that the viewer may see, newest first.
pub fn list_policies<T: Owned>(
  state: State,
  viewer: Viewer,
  from: Str,
  limit: Int,
  to_item: fn(Str, Policy) -> T,
) -> Page<T> {
  if viewer.is_underwriter {
    return state.policies.all()
      .reversed()
      .page(from, limit, (id, stored) => { some(to_item(id, try read_policy(viewer, stored))) })
  }

  own = state.policies.all_with_key(it => it.buyer, viewer.applicant())
  own.reversed()
    .page(from, limit, (id, stored) => { some(to_item(id, try read_policy(viewer, stored))) })
}

// Whether the policy with this id is the viewer's, is for that quote, and isn't cancelled.
pub spec fn is_policy_of(state: State, viewer: Viewer, quote_id: Str, id: Str) -> Bool {
  state.policies.row(id) is some(stored)
    and stored.read(viewer.reader) is some(policy)
    and policy.quote == quote_id
    and policy.cancelled_on is none
}

pub spec fn is_unsold(state: State, viewer: Viewer, quote_id: Str) -> Bool {
  every id: Text { not is_policy_of(state, viewer, quote_id, id) }
}

// The uncancelled policy of one of the viewer's quotes, with its id.
pub fn policy_for(state: State, viewer: Viewer, quote_id: Str) -> (Text, Policy)? {
  claim match result {
    some((id, policy)) => is_policy_of(state, viewer, quote_id, id)
      and find_policy(state, viewer, id) returns found
      and identical(found, policy)
    none => is_unsold(state, viewer, quote_id)
  }

  (id, stored) = try state.policies.find(it => it.uncancelled, viewer.key(quote_id))
  (id, stored.read(viewer.reader) else panic("it's indexed under its owner"))
}

// Whether the viewer bought a policy that's neither cancelled nor over, even if it hasn't begun.
pub fn has_live_policy(state: State, viewer: Viewer, today: Date) -> Bool {
  claim result == any id: Text {
    state.policies.row(id) is some(stored)
      and stored.read(viewer.reader) is some(policy)
      and policy.cancelled_on is none
      and today < policy.ends_on
  }

  state.policies.all_with_key(it => it.buyer, viewer.applicant()).values().any(stored => {
    policy = stored.read(viewer.reader) else panic("it's indexed under its owner")
    policy.cancelled_on is none and today < policy.ends_on
  })
}

// Also fails, with 409, if the quote has a policy that isn't cancelled.
pub fn find_unsold_quote(state: State, viewer: Viewer, id: Str) -> Quote {
  quote = find_quote(state, viewer, id)
  if policy_for(state, viewer, id) is not none {
    fail error.conflict("the quote has been bought", code: "already_sold")
  }

  quote
}
