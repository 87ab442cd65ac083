# Insurance Quote Shelf Life

People often come back to a car insurance quote weeks after they started it. This HTTP service tells
them how much of it still stands: which questions to answer again, what the price is, and the next
date on which that could change. Underwriters publish dated rate tables. Applicants save their
answers, get a price that's guaranteed for a while, and can buy it as a policy.

NOTES.md has the rules that must always hold, and the finer rules that this page leaves out.

## Getting a quote

Build the server and start it:

    stet build
    UNDERWRITER_NAME=una UNDERWRITER_PASSWORD='a long password' tmp/main

Those two variables create an underwriter's account, once for each name. The server listens on `HOST`
(127.0.0.1) and `PORT` (8080), and keeps its data in the folder `DATA` (data).

Run the rest in another terminal, in the same folder. It needs curl, Python and GNU date. First the
underwriter publishes the sample rates, starting today, and Ann joins and starts a quote.

    api=127.0.0.1:8080
    field() { python3 -c "import json, sys; print(json.load(sys.stdin)['$1'])"; }
    una=$(curl -s $api/login --json '{"name": "una", "password": "a long password"}' | field token)
    sed "s/2027-03-01/$(date -u +%F)/" samples/rates.json |
      curl -s $api/rate-tables --oauth2-bearer $una --json @-

    ann=$(curl -s $api/join --json '{"name": "ann", "password": "another password"}' | field token)
    quote=$api/quotes/$(curl -s -X POST $api/quotes --oauth2-bearer $ann | field id)
    curl -s $quote --oauth2-bearer $ann

The last reply is the quote's report. Its `ask` has four questions, and its `price` has the status
`needs_answers`. Ann answers them, and says which rate table she was shown.

    shown=$(curl -s $quote --oauth2-bearer $ann | field rate_table)
    curl -s $quote/answers --oauth2-bearer $ann --json '{"rate_table": "'$shown'",
      "answers": {"born": "1990-06-15", "claims": [], "use": "private", "plate": "ANN 1"}}'

Now `ask` is empty, and the price is `guaranteed` at 720.00. The `next_change` is in 30 days, when the
guarantee expires. She can see how the quote will stand if she comes back in 25 days.

    curl -s "$quote?on=$(date -u -d '+25 days' +%F)" --oauth2-bearer $ann

The price is the same, but `ask` has `claims` with the reason `stale`, since that answer lasts only 20
days. On such a day she would reconfirm it, which never moves the guarantee's `expires_on`. Then she
can buy the quote.

    curl -s $quote/reconfirm --oauth2-bearer $ann \
      --json '{"rate_table": "'$shown'", "questions": ["claims"]}'
    curl -s $quote/buy --oauth2-bearer $ann \
      --json '{"amount": 720.00, "starts_on": "'$(date -u +%F)'"}'

The last reply is her policy. Its `amount` is 720.00, its `price_was` is `guaranteed`, and its
`ends_on` is a year from today.

## Routes

| Route | What it does |
|-|-|
| `POST /join`, `/login`, `/logout`, `DELETE /me` | Creates an account, signs in or out, or deletes it |
| `POST /quotes`, `GET /quotes`, `DELETE /quotes/:id` | Starts, lists or deletes your quotes |
| `GET /quotes/:id` | Reports how it stands today, or with `?on=DATE` on a later day |
| `POST /quotes/:id/answers`, `/reconfirm` | Saves or reconfirms any number of answers, all or none |
| `POST /quotes/:id/guarantee` | Guarantees today's price, unless a guarantee still holds |
| `POST /quotes/:id/buy`, `POST /policies/:id/cancel` | Buys a quote, or cancels its policy |
| `GET /policies`, `GET /policies/:id` | Lists or shows your policies, or anyone's for an underwriter |
| `POST /rate-tables`, `GET /rate-tables`, `GET /rate-tables/:id` | Publishes, lists or shows tables, for underwriters |
| `POST /rate-tables/:id/withdraw` | Withdraws a table, for underwriters |

Policies and tables are listed newest first, in pages. Pass `?limit=`, and `?from=` with a reply's
`next`.

### Reports

Reading a quote, or posting anything to it but a purchase, returns its report.

| Field | What it says |
|-|-|
| `rate_table` | The id of the table that gives the questions and their life spans. That's the guarantee's while one holds, and otherwise the one in force |
| `policy` | The id of its uncancelled policy, or null |
| `ask` | The questions to put, each with its `reason`: `unanswered`, `stale` or `question_changed` |
| `standing` | The relevant answers that still stand, each with the date that it's `stale_on` |
| `price` | The `amount`, and a `status`: `guaranteed`, `current`, `needs_answers`, `declined` or `sold` |
| `guarantee` | Its `amount`, `issued_on`, `expires_on` and the answers that it `relied_on`, even once expired |
| `next_change` | The date (`on`) when the price could next change, and its `reasons`. It's null if nothing is left to come by the end of 9999 |
| `changed_by_time` | Each age or count of claims that has changed since the last save |

While a guarantee holds, the next change is `guarantee_expires`. Otherwise it's the first of
`new_rates`, a relevant answer going stale (`answer_goes_stale`), and a birthday (`anniversary`) or a
dropped claim (`event_drops_out`) that changes its answer's factor in the report's table. That's so
whatever the price's status, and even if the answer is stale. Being in no band counts as a factor, and
events that drop out on one day are judged together. The price may stay the same on that date, as
when it's at the minimum. A table that's published later can change an unguaranteed price sooner.

Any other birthday, dropped claim or stale answer can still change the price through a follow-up
question, and such a date is never passed over. It's given after the reasons above, if its answer is
relevant the day before, the price or its status changes by the report's table, and it would differ
without this one thing. If that leaves no reason, as when either of two would be enough, `reasons` has
every such answer that then goes stale or enters or leaves a follow-up's range. Some of those may play
no part.

### Saying which table was shown

When you save or reconfirm, send the `rate_table` of the report that the applicant saw. If that table
gives a question another `prompt` or `takes` than the quote now does, nothing is saved. The reply is
409 `question_changed` with that answer's `field`, so read the quote and put the question again. An
unknown id gets 400 `unknown_rate_table`. **Without this field, an answer is taken to be for the
question as it's put when the answer arrives,** which may not be the one that was shown.

A save that ends a guarantee moves the quote to today's table. If that puts one of its questions
differently than was shown, the save is accepted, but that answer is set aside. It's asked as
`question_changed` whenever it's relevant, and has to be sent again, not reconfirmed.

### Policies and accounts

To buy a quote, send the `amount` that the applicant agreed to, and a `starts_on` from today to 30
days ahead. The first of these that applies gets 409, and nothing is saved.

| Code | When |
|-|-|
| `already_sold` | The quote has a policy that isn't cancelled |
| `needs_answers` | Today's report has something to ask, even under a guarantee |
| `declined` | The price is declined, or a guarantee holds and its table declines a relevant answer that it didn't rely on |
| `price_changed` | `amount` isn't the report's price to the cent |
| `too_many_policies` | The applicant has 100, counting cancelled ones |

Otherwise the reply is 201 with the policy. Its `ends_on` is the first day without cover, a year after
the start, or March 1 for February 29. Its `answers`, which a list of policies leaves out, are those
that stood and any others that a guarantee which held had relied on, in the table's order.

A sold quote shows its policy's amount, table and answers on any day, even after `ends_on`, with
nothing to ask and no next change. Changing it gets 409 `already_sold`. The buyer can cancel for 14
days, counting the day of purchase, and after that gets 409 `too_late`. The quote then stands as if it
had never been sold, and cancelling again changes nothing. An underwriter gets 403 for cancelling
someone else's policy, and anyone else gets 404 for it.

Deleting an account deletes its quotes, but deleting either leaves the policies on record. An account
that has an uncancelled policy whose `ends_on` is after today gets 409 `has_policy`. Deleting one needs
the `password` only from ten minutes after logging in. Before then even a wrong one is accepted. From
then on, a wrong or missing one gets 403 `bad_password`, before any policy is looked at.

### Rate tables

samples/rates.json shows each feature. The premium is `base_premium` times the factor of each relevant
answer, rounded once, with half a cent going up. It's raised to `min_premium`, and declined over
`max_premium`. Each question has a life span in `life_days`, and may apply `only_if` an earlier one's
answer is `one_of` some options or in a `range`.

| Type | The applicant sends | Its factor comes from |
|-|-|-|
| `choice` | An option's name | `options`, where null means declined |
| `number` | A whole number | `bands`, where anything in no band is declined |
| `years_since` | A date | `bands` of the whole years since then |
| `events` | A list of dates | `bands` of how many were in the last `months` |
| `text` | Text | Nothing, since it doesn't affect the price |

A table takes effect today or later. To correct one, publish another for the same date, which replaces
it. Withdrawing a table gets 409 `too_late` once its date has come. Before that it gets 409
`replaces_another` if an earlier one for its date would take its place, so withdraw those first.

## What's proved and what's tested

`stet prove` checks the proofs, and `stet test --scripts` runs the tests. The proofs compare the code
with src/terms.stet, which works out ages, relevance and prices separately. The numbers in brackets
are those of the rules in NOTES.md.

These things are proved, for any tables, answers and dates:
- An unsold quote shows its guaranteed price until that expires, however old the answers are. The
  guarantee ends early exactly when a fact that it relied on changes (1). Reconfirming never extends
  it, and an expired one is replaced only on request (2).
- Its report asks exactly the relevant questions that have no fresh answer (3). With no guarantee that
  holds, its price is the right one, from fresh answers and the table in force. So is the price of a
  new guarantee (4).
- If nobody does anything, the price stays the same until `next_change`. With no guarantee or policy,
  that never passes over a birthday or a dropped claim that changes a relevant answer's factor (5).
- Only underwriters change the tables. None is rewritten, removed or backdated, and no withdrawal
  brings back one that had been replaced (6).
- Only its owner can open or change a quote, and the reply to reading it, saving, reconfirming or
  renewing doesn't depend on anyone else's. Only its buyer and the underwriters can open a policy (7).
- If a request says which table was shown, no answer is saved or reconfirmed for a question that the
  quote puts differently. The right answers, and no others, are set aside as a guarantee ends (8).
- An applicant can buy their quote exactly when the start is in range and none of the five refusals
  applies, so only at the agreed price, which is that day's (9). The policy then never changes, except
  that its buyer can cancel it in time (10).
- An account is removed only by a write that has found its policies all cancelled or over (11).

The rules on who changes what, and on how guarantees, tables and policies may change, are proved of
every route, and checked again on each write. A withdrawal keeps to its rule by checking its own result
each time. The limits of 100 quotes and 100 policies, and that one write doesn't sell a quote twice
over, are checked on each write but not proved of every route. That check can't see whether a renewal
was asked for, which table was shown or what price was agreed to. Those are proved of today's routes,
so a new route would have to use the same code.

The proofs cover calls that don't panic. They trust the store, including that later ids sort later,
and sign-in. They trust each handler to pass on the request's own caller, id, body and date, and the
deletion of an account to look at that write's data. They also trust:
- The server's clock. If it's set back, an expired guarantee holds again and can be bought, even if its
  facts have changed since. A table that had started can be withdrawn, and a policy's 14 days can come
  round again, as can its cover once the account is deleted. A clock that runs ahead is trusted too, so
  answers and guarantees that are saved then last too long.
- The client, to say which table was shown.
- Underwriters, to give a question a new id when its meaning changes. A question that keeps its id
  keeps its saved answers, and a policy shows them under the new wording.

These things are only tested:
- Answers and tables are read from JSON correctly, and reports and policies are written correctly. That
  includes a report's `guarantee` and `changed_by_time`, the details of each answer that's shown, a
  policy's `applicant`, and the order and pages of lists.
- Each refusal has the right status, code and `field`, and the right one comes first.
- A save or a reconfirmation is accepted when it should be, and stores the values that were sent. A
  repeated answer isn't asked again, and a list of claims isn't taken to cover days that weren't asked
  about. Each is proved of one step, but not of the whole request.
- Renewing an expired guarantee, publishing a table, withdrawing one again and deleting an account are
  accepted when they should be. A purchase that races with a deletion leaves no policy behind.
- `next_change` has a reason, and its reasons are right. It's proved only that each changed factor is
  among them, and that no other birthday or dropped claim is if the price stays the same.
- Buying and the lists tell nothing of anyone else's, and only underwriters read the tables. What the
  timing of a reply might tell isn't covered.
- What was saved stays saved through racing callers, crashes and disk faults (7), and a guarantee from
  an earlier release takes the saved lists as its originals.

The tests also compare the whole server with a plain model of the rules, src/model.tests, on drawn
tables and histories. A script runs it at the largest sizes that the limits allow.
