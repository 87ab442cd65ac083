# Notes

## Open questions about the spec
None.

## What must always hold
1. My guaranteed price holds to the cent until it expires, unless I change a fact that it relied on.
2. Reconfirming an answer never extends my guarantee.
3. I'm asked only relevant questions, and only if my answer is stale or I haven't answered them as
   they're now put.
4. No price is worked out from a stale or missing answer.
5. If nobody does anything, my price doesn't change before the date that I was given.
6. Only underwriters set rates, and they can't rewrite or backdate them.
7. Nobody else can see or change my quote, and what I was told is saved stays saved.
8. Once my guarantee has expired, I get another only by asking.
9. No guarantee goes on holding once an answer that went into its price is changed or removed.
10. My guarantee ends when I own up to a claim that it should have counted, and never because I left
    out or put back one that had dropped out.
11. If I say which table I was shown, my answer is never saved or reconfirmed for a question that's
    put differently.

## Other rules
- Days are UTC days. `stale_on` and `expires_on` are the first day that isn't covered.
- A date in an answer can't be in the future.
- Someone born on February 29 is a year older on March 1, and claims drop out in the same way.
- A quote's first guarantee begins with the first save that leaves it with a price.
- The facts that a guarantee relies on are what the applicant told us, such as their date of birth.
  A birthday or a claim dropping out moves the price only once the guarantee is over.
- A guarantee stands when an answer goes stale, which is asked again, and when today's price is
  lower. The applicant can start another quote.
- A question that a birthday makes relevant is asked at once. The guarantee didn't rely on it, and
  stands even if the answer would be declined.
- While a guarantee holds, the quote keeps the questions and life spans of the table that priced it.
- Any change to a fact that was relied on ends a guarantee that holds, even within one band.
  Changing it back doesn't restore it. The next one is automatic, and at that day's rates.
- While a guarantee holds, a list of events is compared with the list that it was given for, by the
  months of its own table. An added event ends it, unless that was already too old to count on the
  day of issue, and two on one date are two. Leaving one out ends it only if that still counts
  today, and putting back one that was harmlessly left out is no change.
- For a guarantee from before originals were kept, the list that was last saved then stands in.
- Once a guarantee has expired, no answer ends or replaces it, changed or not. The report shows it
  as expired, and the price by today's table, until the applicant asks for another.
- If a request names the table that was shown, its questions are compared before any answer is read,
  and the first that differs is reported. A question differs if either table lacks it, or if its
  options are in another order. The table may be withdrawn, or not yet in force.
- Sending an answer again reconfirms it.
- An answer to an irrelevant question is kept, and is used if that becomes relevant.
- A stale answer keeps its follow-up questions relevant.
- A question that keeps its id keeps its answers in a new table. It's asked again, and can't just be
  reconfirmed, if its type changed, the chosen option is gone, or it looks further back for events.
- A list of events that's reconfirmed for fewer months still goes back as far as it did, so long as
  those months cover the time since it was last confirmed. Otherwise, or if the list is
  different, it goes back only as far as it was last asked for.
- Nobody is declined until there's nothing left to ask them.
- `next_change` counts every birthday, even within a band. A table that's published afterward can
  change an unguaranteed price sooner.
- Looking ahead uses the tables that are scheduled, so an applicant can see a coming price.
- A table takes effect today or later. Of two for one date, the later one published wins, which is
  how a mistake is corrected. A quote can't be started until one is in force.
- The operator appoints an underwriter by starting the server with a new name. No route removes one,
  other than their deleting their own account, or cancels the guarantees from a mistaken table.
- An applicant has at most 100 quotes. An answer has at most 50 dates or 200 bytes of text. A table
  has at most 100 questions, each with 200 options or bands, in 2 MB.
