# Insurance Quote Shelf Life

An HTTP service that decides how much of a saved car insurance quote still stands. Underwriters
publish dated rate tables, and applicants save and reconfirm their answers. Whenever someone comes
back, it tells them the questions to answer again, the price that applies and the next date on which
that could change. NOTES.md has the rules, and the choices made where SPEC.md is silent.

## Running it

    stet build
    UNDERWRITER_NAME=una UNDERWRITER_PASSWORD='a long password' tmp/main

Those two variables create an underwriter's account, once for each name. It listens on `HOST`
(127.0.0.1) and `PORT` (8080), and keeps its data in the folder `DATA` (data). In another terminal:

    api=127.0.0.1:8080
    field() { python3 -c "import json, sys; print(json.load(sys.stdin)['$1'])"; }
    una=$(curl -s $api/login --json '{"name": "una", "password": "a long password"}' | field token)
    ann=$(curl -s $api/join --json '{"name": "ann", "password": "another password"}' | field token)

    # Publish the sample rates, starting today.
    sed "s/2027-03-01/$(date -u +%F)/" samples/rates.json |
      curl -s $api/rate-tables --oauth2-bearer $una --json @-

    # Complete a quote, which is then guaranteed at 720.00 for 30 days.
    quote=$api/quotes/$(curl -s -X POST $api/quotes --oauth2-bearer $ann | field id)
    curl -s $quote/answers --oauth2-bearer $ann \
      --json '{"answers": {"born": "1990-06-15", "claims": [], "use": "private", "plate": "ANN 1"}}'

    # In 25 days the price will still hold, but the claims question will be asked again.
    curl -s "$quote?on=$(date -u -d '+25 days' +%F)" --oauth2-bearer $ann
    curl -s $quote/reconfirm --oauth2-bearer $ann --json '{"questions": ["claims"]}'

## Routes

| Route | What it does |
|-|-|
| `POST /join`, `/login`, `/logout`, `DELETE /me` | Accounts. Deleting one deletes its quotes |
| `POST /quotes` | Starts an empty quote |
| `GET /quotes`, `DELETE /quotes/:id` | Lists or deletes your quotes |
| `GET /quotes/:id` | Reports how it stands today, or with `?on=DATE` on a later day |
| `POST /quotes/:id/answers` | Saves any number of answers, all or none |
| `POST /quotes/:id/reconfirm` | Says that some answers are still true, all or none |
| `POST /quotes/:id/guarantee` | Guarantees today's price, unless a guarantee still holds |
| `POST /rate-tables` | Publishes a table. This and the next two rows are for underwriters |
| `GET /rate-tables`, `GET /rate-tables/:id` | Lists them, newest first (`?limit=`, and `?from=` a reply's `next`), or shows one |
| `POST /rate-tables/:id/withdraw` | Withdraws a table whose date hasn't come |

Reading or posting to a quote returns its report:

| Field | What it says |
|-|-|
| `ask` | The questions to put, each with its `reason`: `unanswered`, `stale` or `question_changed` |
| `standing` | The relevant answers that still stand, each with the date that it's `stale_on` |
| `price` | The `amount`, and a `status`: `guaranteed`, `current`, `needs_answers` or `declined` |
| `guarantee` | Its `amount`, `issued_on`, `expires_on` and the answers that it `relied_on`, even once expired |
| `next_change` | The date (`on`) when the price could next change, and each reason's `cause`: `guarantee_expires`, `new_rates`, `answer_goes_stale`, `anniversary` or `event_drops_out` |
| `changed_by_time` | Each age or count of claims that has changed since the last save |

## Rate tables

samples/rates.json shows each feature. The premium is `base_premium` times the factor of each
relevant answer, rounded once, with half a cent going up. It's raised to `min_premium`, and declined
over `max_premium`. Each question has a life span in `life_days`, and may apply `only_if` an earlier
one's answer is `one_of` some options or in a `range`.

| Type | The applicant sends | Its factor comes from |
|-|-|-|
| `choice` | An option's name | `options`, where null means declined |
| `number` | A whole number | `bands`, where anything in no band is declined |
| `years_since` | A date | `bands` of the whole years since then |
| `events` | A list of dates | `bands` of how many were in the last `months` |
| `text` | Text | Nothing, since it doesn't affect the price |

## What's proved and what's tested

These are proved of the functions that change a quote and build its report, for any rate table:
- Until a guarantee expires, the report gives its price, whatever the rates and the answers' ages.
- Reconfirming an answer, sending the same one again or changing one that the price didn't use
  leaves a guarantee exactly as it was. Asking for a guarantee never replaces one that holds.
- Changing an option, a number or a date that a guarantee relied on ends it. Whether a list of
  claims has changed is only tested.
- A new guarantee is for that day's price, and lasts for the table's number of days.
- A question is marked to be asked exactly when it's relevant and has no fresh answer that fits it.
  Deciding what's relevant and what fits, and copying the marks into the report, are only tested.
- A `current` price rests on a fresh answer to every relevant question.
- Left alone under one table, a price stays the same until `next_change`. That date is in the future,
  and without a guarantee it's no later than the next table. That it's no earlier than it needs to be
  is only tested, as is finding the right tables for a day.
- The base and the factors are multiplied exactly and rounded once, and a premium is within its
  table's limits. Looking up the factors is only tested.
- A stored quote can be opened only for its owner, given that sign-in is right.

These are checked on every write, which is refused if one fails: only its owner changes a quote,
only underwriters change the tables, no table is rewritten or backdated, and an unexpired guarantee
isn't altered unless an answer that it relied on changes.

The routes are only tested: against a plain model on generated histories, with racing callers,
crashes and disk faults, and at the largest sizes that the limits allow.
