# Insurance Quote Shelf Life

An HTTP service that decides how much of a saved car insurance quote still stands. Underwriters
publish dated rate tables, and applicants save and reconfirm their answers. Whenever someone comes
back, it tells them the questions to answer again, the price that applies and the next date on which
that could change. An applicant who likes their price can buy it as a policy. NOTES.md has the
rules, and the choices made where SPEC.md is silent.

## Running it

    stet build
    UNDERWRITER_NAME=una UNDERWRITER_PASSWORD='a long password' tmp/main

Those two variables create an underwriter's account, once for each name. It listens on `HOST`
(127.0.0.1) and `PORT` (8080), and keeps its data in the folder `DATA` (data). In another terminal:

    api=127.0.0.1:8080
    field() { python3 -c "import json, sys; print(json.load(sys.stdin)['$1'])"; }
    una=$(curl -s $api/login --json '{"name": "una", "password": "a long password"}' | field token)
    ann=$(curl -s $api/join --json '{"name": "ann", "password": "another password"}' | field token)

    # Publish the sample rates, starting today.
    sed "s/2027-03-01/$(date -u +%F)/" samples/rates.json |
      curl -s $api/rate-tables --oauth2-bearer $una --json @-

    # Complete a quote, which is then guaranteed at 720.00 for 30 days.
    quote=$api/quotes/$(curl -s -X POST $api/quotes --oauth2-bearer $ann | field id)
    shown=$(curl -s $quote --oauth2-bearer $ann | field rate_table)
    curl -s $quote/answers --oauth2-bearer $ann --json '{"rate_table": "'$shown'",
      "answers": {"born": "1990-06-15", "claims": [], "use": "private", "plate": "ANN 1"}}'

    # In 25 days the price will still hold, but the claims question will be asked again.
    curl -s "$quote?on=$(date -u -d '+25 days' +%F)" --oauth2-bearer $ann
    curl -s $quote/reconfirm --oauth2-bearer $ann \
      --json '{"rate_table": "'$shown'", "questions": ["claims"]}'

    # Buy it, with cover from today, and read the policy back.
    policy=$api/policies/$(curl -s $quote/buy --oauth2-bearer $ann \
      --json '{"amount": 720.00, "starts_on": "'$(date -u +%F)'"}' | field id)
    curl -s $policy --oauth2-bearer $ann

## Routes

| Route | What it does |
|-|-|
| `POST /join`, `/login`, `/logout`, `DELETE /me` | Accounts. Deleting one deletes its quotes, but not its policies, which have to be cancelled or over |
| `POST /quotes` | Starts an empty quote |
| `GET /quotes`, `DELETE /quotes/:id` | Lists or deletes your quotes. A deleted one's policies stay |
| `GET /quotes/:id` | Reports how it stands today, or with `?on=DATE` on a later day |
| `POST /quotes/:id/answers` | Saves any number of answers, all or none |
| `POST /quotes/:id/reconfirm` | Says that some answers are still true, all or none |
| `POST /quotes/:id/guarantee` | Guarantees today's price, unless a guarantee still holds |
| `POST /quotes/:id/buy` | Buys it as a policy |
| `GET /policies`, `GET /policies/:id` | Lists yours, or everyone's for an underwriter, paged as rate tables are, or shows one |
| `POST /policies/:id/cancel` | Cancels a policy of yours within 14 days, counting the day of purchase |
| `POST /rate-tables` | Publishes a table. This and the next two rows are for underwriters |
| `GET /rate-tables`, `GET /rate-tables/:id` | Lists them, newest first (`?limit=`, and `?from=` a reply's `next`), or shows one |
| `POST /rate-tables/:id/withdraw` | Withdraws a table whose date hasn't come, unless that would bring back one that it replaced |

Reading a quote, or posting anything to it but a purchase, returns its report:

| Field | What it says |
|-|-|
| `rate_table` | The id of the table that puts its questions |
| `policy` | The id of its uncancelled policy, or null |
| `ask` | The questions to put, each with its `reason`: `unanswered`, `stale` or `question_changed` |
| `standing` | The relevant answers that still stand, each with the date that it's `stale_on` |
| `price` | The `amount`, and a `status`: `guaranteed`, `current`, `needs_answers`, `declined` or `sold` |
| `guarantee` | Its `amount`, `issued_on`, `expires_on` and the answers that it `relied_on`, even once expired |
| `next_change` | The date (`on`) when the price could next change, and each reason's `cause`: `guarantee_expires`, `new_rates`, `answer_goes_stale`, `anniversary` or `event_drops_out` |
| `changed_by_time` | Each age or count of claims that has changed since the last save |

`next_change` gives a birthday (`anniversary`) or a dropped claim (`event_drops_out`) when that
changes its answer's factor in the report's table, whatever the price's status and even if the answer
is stale. Bands with equal factors are no change, being in no band counts as a factor of its own, and
events that drop out on one day are judged together. It also gives new rates, and the going stale of
an answer that's relevant on the report's day. If nothing is left to come by the end of 9999, it's
null. While a guarantee holds, it's the day that expires.

Any other birthday or dropped claim can still change the price, by bringing in or taking away a
follow-up question, and so can a follow-up's going stale. Such a date is never passed over. One of
these is in `reasons`, after any of those above, exactly when all of this holds, judging the price's
amount and status by the report's table:
- Its answer is relevant on the day before.
- The price changes on that date.
- That date's price would differ if this one thing didn't happen, and all the rest did.

That has one limit. If it leaves no reason at all, as when either of two would be enough, `reasons`
has every answer that was relevant the day before and that then goes stale, or enters or leaves a
follow-up's range. Some of those may play no part.

When you save or reconfirm, send the `rate_table` of the report that the applicant was shown. If
that table lacks a question that you name, or gives it another `prompt` or `takes` than the quote
now does, nothing is saved. The reply is 409 `question_changed`, with that answer's `field`, so read
the quote and put the question again. An id that no table has gets 400 `unknown_rate_table`.

A save that ends a guarantee moves the quote to today's table, and is accepted even if that puts one
of its questions differently than was shown. But that answer then fits no table until it's sent
again. Whenever it's relevant it's in `ask` as `question_changed`, and it can't be reconfirmed.

The field is optional, but **without it an answer is taken to be for the question as it's put when
the answer arrives,** which may not be the one that was shown.

## Policies

To buy a quote, send the `amount` that the applicant agreed to, and a `starts_on` from today to 30
days ahead. The first of these that applies gets 409, and nothing is saved:

| Code | When |
|-|-|
| `already_sold` | The quote has a policy that isn't cancelled |
| `needs_answers` | Today's report has something to ask, even under a guarantee |
| `declined` | The price is declined, or a guarantee holds and its table declines a relevant answer that it didn't rely on |
| `price_changed` | `amount` isn't the report's price to the cent |
| `too_many_policies` | The applicant has 100, counting cancelled ones |

Otherwise the reply is 201 with the policy:

| Field | What it says |
|-|-|
| `id`, `quote`, `applicant` | Its id, its quote's, and the name of the buyer's account |
| `amount`, `price_was`, `rate_table` | The price, whether that was `guaranteed` or `current`, and the report's table |
| `bought_on`, `starts_on`, `ends_on`, `cancelled_on` | `ends_on` is the first day without cover, a year after the start, or March 1 for February 29 |
| `answers` | The report's `standing`, and any other answer that a guarantee which held had relied on, in the table's order. A list of policies leaves these out |

While a quote is sold, its report has the policy's amount and table on any day, with the policy's
answers as `standing`, nothing to ask and no next change. Saving, reconfirming and asking for a
guarantee get 409 `already_sold`. Once the policy is cancelled, the quote stands as if it had never
been sold, and can be bought again.

Cancelling after the 14 days gets 409 `too_late`, and cancelling again changes nothing. Anyone but
the buyer and the underwriters gets 404 for a policy, and an underwriter gets 403 for cancelling
someone else's.

Deleting an account gets 409 `has_policy`, and changes nothing, while it has an uncancelled policy
whose `ends_on` is after today, even if the quote is deleted. Any password is checked first.

## Rate tables

samples/rates.json shows each feature. The premium is `base_premium` times the factor of each
relevant answer, rounded once, with half a cent going up. It's raised to `min_premium`, and declined
over `max_premium`. Each question has a life span in `life_days`, and may apply `only_if` an earlier
one's answer is `one_of` some options or in a `range`. A question that keeps its id keeps its saved
answers, so give it a new id if a new prompt changes what it means.

Of two tables for one date, the later one published replaces the other. Withdrawing a table gets 409
`too_late` once its date has come. Before that it gets 409 `replaces_another` if an earlier one for
its date would take its place, so withdraw the earlier ones first.

| Type | The applicant sends | Its factor comes from |
|-|-|-|
| `choice` | An option's name | `options`, where null means declined |
| `number` | A whole number | `bands`, where anything in no band is declined |
| `years_since` | A date | `bands` of the whole years since then |
| `events` | A list of dates | `bands` of how many were in the last `months` |
| `text` | Text | Nothing, since it doesn't affect the price |

## What's proved and what's tested

The numbers in brackets are those of the rules in NOTES.md. The proofs compare the code with
src/terms.stet, which works out ages, relevance and prices separately.

**Proved of the report on an unsold quote,** for any tables, answers and day:
- Until a guarantee expires, the report gives its price, whatever has been published since and
  however old the answers are (1).
- `ask` lists exactly the relevant questions that have no fresh answer that fits them, in order and
  each with the right reason. `standing` lists the other relevant ones (3).
- With no guarantee that holds, the price is the base times the right factor of each relevant answer,
  rounded once and raised to the minimum. There's none exactly when something is left to ask, an
  answer is declined or the price would be over the maximum (4).
- While a guarantee holds, its own table puts the questions. Otherwise it's the latest table to have
  started that isn't withdrawn, and of two for one date the later one published. `rate_table` is its
  id.
- `next_change` is in the future, and the price stays the same until then, so long as nobody changes
  the quote or the tables (5). A table that's published later can change an unguaranteed price
  sooner.
- With no guarantee that holds, `next_change` never passes over a birthday or a dropped claim that
  changes a factor, or leaves it out of `reasons` on its date (5). That covers the answers that are
  relevant on the report's day, and any that become so before the date that's given.
- If the report's table gives the same price on that date, `reasons` has no other birthday or dropped
  claim.
- Sold or not, the reply or refusal to reading a quote, saving, reconfirming or asking for a
  guarantee doesn't depend on anyone else's quotes, and a stored quote can be opened only for its
  owner (7).

**Proved of a request** that saves answers, reconfirms them or asks for a guarantee:
- A guarantee that holds stays exactly as it was unless a fact that it relied on changes, and any
  such change ends it (1).
- A different list of claims is compared with the list that the guarantee was given for. It's a
  change exactly when it adds a claim that wasn't too old on the day of issue, or leaves out one that
  still counts (1).
- An expired guarantee stays exactly as it was until the applicant asks for another (2).
- If the request says which table was shown, it's accepted only if that table exists, and gives each
  question that it names the same prompt and `takes` as the quote does (8).
- If a save says so, and the table that it leaves the quote with has one of its questions but puts it
  differently, that answer is set aside, and fits no question of any table (8). No other answer that
  it saves is. One that's set aside stays so through any request that doesn't name it.
- Reconfirming leaves a guarantee exactly as it was, even one that has expired (2).
- A quote that's left with no guarantee gets one exactly when it has a price. That's for the day's
  price, from the table in force, for that table's number of days. It relies on the answers that
  went into the price and no others, and those are enough to decide the price.
- The answers that the request names are dated today, and the others are left alone.
- Those dates and that guarantee are what's stored, and the reply is the report on the stored quote.

**Proved of one step in such a request.** That these hold of the whole request, from what's sent to
what's stored, is only tested.
- The check on which table was shown refuses only an unknown table or a question that differs.
- Answers are accepted whenever each can be read for its question, and are saved as they were read.
- Reconfirming is accepted whenever each answer still fits its question, and changes none of them.
- An answer that's sent again or reconfirmed still fits every table that it did (3). The exception is
  a list of claims whose question no longer looks back to the day that it was last confirmed. A
  later step may set the answer aside (8).
- A list of claims is never taken to cover a day that the applicant wasn't asked about (4).

**Proved of buying and cancelling:**
- A policy is sold for the amount that was sent, which is the price in that day's report, under that
  report's table, and only if the report asks nothing (9).
- A purchase is accepted exactly when the start is in range, the quote is the caller's, has a table
  to be judged by, and none of the five refusals applies. The policy that's stored is then the
  quote's only uncancelled one (10).
- A policy has the right dates, and exactly the answers that stand or that a guarantee which holds
  relied on, as they were saved.
- Cancelling is accepted exactly when the buyer does it in time, or does it again. It sets
  `cancelled_on` to today the first time, and changes nothing else (10).
- Neither changes any quote, or any other policy. A quote whose policies are all cancelled is
  reported as an unsold one is.
- On any day, a sold quote's report has its policy's id, amount and table, with nothing to ask,
  nothing changed by time and no next change. No save, reconfirmation or renewal of it is accepted.
- A stored policy can be opened for its buyer or an underwriter, and for nobody else (7).
- Whatever the route, an account is removed only by a write that has looked at its policies, and
  found each one cancelled or over (11). The route is trusted to look at that write's data and date.

**Proved of every route, and checked again on each write:**
- Only its owner changes a quote (7).
- Only underwriters change the tables. No table is ever removed, rewritten or backdated, and none is
  withdrawn once its date has come (6).
- Once a table is withdrawn, the one in force on its date isn't one that had been replaced (6).
  Today's route keeps to that by checking each withdrawal's result. It's proved to refuse one before
  its date only if the table is the last of several for that date.
- A guarantee isn't altered or dropped while its facts stand, unless the whole quote is deleted. One
  that has expired can only give way to a new one, in a write that leaves the answers alone (1, 2).
- A new guarantee has today's date, table, price and length. It relies on exactly the answers that
  went into that price, and keeps the lists among them.
- While a guarantee holds, a write that changes or removes a fact that it relied on ends it. The
  quote then has none, or the one that its new answers would be given today (1).
- A new policy belongs to whoever made the write, and is just what one of their unsold quotes would
  be sold as today (9). A sold quote can be deleted, but not changed.
- No policy is removed or altered, except that its buyer may mark it cancelled today, once, and in
  time (10).

Three things are checked on each write, and not proved of every route: the limits of 100 quotes and
100 policies, and that one write doesn't sell a quote twice over. The check on a write can't see the
request, so it doesn't know whether a renewal was asked for, which table was shown, or what price
was agreed to (2, 8, 9). Today's routes get those right, by the claims about a request, but a
new route would have to use the same code.

**Where the proofs stop.** They cover calls that don't panic, and take the store's word for what its
tables do and for later ids sorting later. They trust sign-in to find the right user and role, and
each handler to pass on the request's own caller, id, body and date. They also trust:
- The server's clock. If it's set back, an expired guarantee holds again and can be bought, even if
  its facts have changed since. A table that had started can be withdrawn, and a policy's 14 days can
  come round again, as can its cover once the account is deleted.
- The client, to say which table was shown.
- Underwriters, to give a question a new id when its meaning changes. Otherwise a saved answer
  carries over to the new wording, and a policy shows it under that.

**Only tested:**
- Reading answers and tables from JSON, and writing a report or a policy as JSON.
- The rest of a report: `guarantee`, `changed_by_time`, and each entry's answer, dates and format.
- The entries in a policy's `answers` and a sold quote's `standing`, its `applicant`, and the order
  and pages of the list of policies.
- The status, code and `field` of a refusal, and which comes first if there are several.
- That a guarantee from an earlier release takes the saved lists as its originals.
- The rest of `next_change`: that it has a reason, that the other causes are right, and which other
  birthdays, dropped claims and stale answers are listed on a date when the price does change. The
  price may also stay the same on the date that's given, as when it's at the minimum or there's
  something to ask.
- That asking for a guarantee is accepted once the last has expired and there's a price, and that
  publishing a table, or withdrawing one again, is accepted when it should be.
- That deleting an account is accepted when it should be, and that a purchase which races with it
  can't leave a policy behind (11).
- That the other routes, such as buying and the lists, tell nothing of anyone else's, and that only
  underwriters read the tables. Timing isn't covered.
- That what was saved stays saved (7), with racing callers, crashes and disk faults.

The whole server is also compared with a plain model, on generated tables and histories. Those
change questions and life spans, chain follow-ups, reach the premium's limits, withdraw tables, name
old ones, own up to claims late, look ahead, buy and cancel. Other tables have only ages and events,
whose follow-ups come and go as the quote is read years ahead, often several on one date. Shorter
histories end guarantees under new rates, withdraw tables that share a date, and delete accounts. A
script runs it at the largest sizes that the limits allow.
