# Notes

## Open questions about the spec
None.

## What must always hold
1. My guaranteed price holds to the cent until it expires, unless a fact that it relied on is changed
   or removed, which always ends it. Owning up to a claim that it should have counted is such a
   change. Leaving out or putting back one that had dropped out never is.
2. Reconfirming an answer never extends my guarantee, and once that has expired I get another only by
   asking.
3. I'm asked only relevant questions, and only if my answer is stale, I haven't answered them as
   they're now put, or rule 8 set my answer aside.
4. No price is worked out from a stale or missing answer.
5. If nobody does anything, my price doesn't change before the date that I was given. Unless my price
   is guaranteed or my quote is sold, `next_change` never passes over a birthday or a dropped claim
   that changes one of my factors.
6. Only underwriters set rates. They can't rewrite or backdate them, and a withdrawal never brings
   back a table that another for its date had replaced.
7. Nobody else can see or change my quote, and what I was told is saved stays saved. Only I and the
   underwriters can see my policy, with the answers that are in it.
8. If I say which table I was shown, my answer is never saved or reconfirmed for a question that's
   put differently. If I send it as my guarantee ends, and that day's table puts its question
   differently, it's set aside, and is never priced until I send it again.
9. I'm sold a policy only at the price that I agreed to, which is my quote's price that day, and
   never while there's something to ask me.
10. What I bought never changes or disappears, except to be marked cancelled by me in time, and a
    quote never has two uncancelled policies.
11. My account can't be deleted until my policies are cancelled or over.

## Other rules

### Answers
- Days are UTC days. `stale_on` and `expires_on` are the first day that isn't covered.
- A date in an answer can't be in the future.
- Someone born on February 29 is a year older on March 1, and claims drop out in the same way.
- Sending an answer again reconfirms it.
- An answer to an irrelevant question is kept, and is used if that becomes relevant.
- A stale answer keeps its follow-up questions relevant.
- A new table asks a question again, and it can't just be reconfirmed, if its type changed, the
  chosen option is gone, or it looks further back for events.
- A list of events that's reconfirmed for fewer months still goes back as far as it did, so long as
  those months cover the time since it was last confirmed. Otherwise, or if the list is different, it
  goes back only as far as it was last asked for.
- If a request names the table that was shown, its questions are compared before any answer is read,
  and the first that differs is reported. A question differs if either table lacks it, or if its
  options are in another order. The table may be withdrawn, or not yet in force.
- Any answer in a request can be set aside by rule 8, even one that's unchanged or irrelevant. One
  whose question today's table lacks carries over to later tables, as any saved answer does.

### Prices and guarantees
- Nobody is declined until there's nothing left to ask them.
- A quote's first guarantee begins with the first save that leaves it with a price.
- The facts that a guarantee relies on are what the applicant told us, such as their date of birth.
  A birthday or a claim dropping out moves the price only once the guarantee is over.
- A guarantee stands when today's price is lower. The applicant can start another quote.
- A question that a birthday makes relevant is asked at once. The guarantee didn't rely on it, and
  stands even if the answer would be declined.
- A changed fact ends a guarantee even within one band, and changing it back doesn't restore it. The
  next guarantee is automatic, and at that day's rates.
- While a guarantee holds, a list of events is compared with the list that it was given for, by the
  months of its own table. An added event ends it, unless that was already too old to count on the
  day of issue, and two on one date are two. Leaving one out ends it only if that still counts today.
  For a guarantee from before originals were kept, the list that was last saved then stands in.
- Once a guarantee has expired, no answer ends or replaces it, changed or not.
- `next_change` counts the answers that are relevant on the report's day, even if they won't be by
  then. One that becomes relevant later counts when its factor changes.

### Tables
- A quote can't be started until a table is in force.
- Looking ahead uses the tables that are scheduled, so an applicant can see a coming price.
- No route cancels the guarantees from a mistaken table, or removes an underwriter other than by
  their deleting their own account.

### Policies
- A sale is judged by the day of purchase, whenever cover starts. Under a guarantee, the factor of an
  answer that it didn't rely on can't take the price over the maximum, and nothing that time has done
  to a relied-on fact stops the sale.
- An `amount` that no price could be, such as 0 or a fraction of a cent, is a bad field. A purchase
  with a bad field gets 400 before any 409, and so does any body that can't be read, even on a quote
  that's sold.
- A policy can be cancelled even once its cover has started or its quote has been deleted.
- A policy belongs to an account and not to a name. A deleted account's policies keep its name and
  its answers, and only underwriters can read them.

### Sizes
- An applicant has at most 100 quotes. An answer has at most 50 dates or 200 bytes of text. A table
  has at most 100 questions, each with 200 options or bands, in 2 MB.
