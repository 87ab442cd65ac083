# Notes

## Open questions about the spec
None.

## What must always hold
1. My guaranteed price holds to the cent until it expires, unless I change a fact that it relied on.
2. Reconfirming an answer never extends my guarantee.
3. I'm asked only relevant questions, and only if my answer is stale, I haven't answered them as
   they're now put, or rule 16 set my answer aside.
4. No price is worked out from a stale or missing answer.
5. If nobody does anything, my price doesn't change before the date that I was given.
6. Only underwriters set rates, and they can't rewrite or backdate them.
7. Nobody else can see or change my quote, and what I was told is saved stays saved. If I buy it,
   underwriters see the answers that are in my policy.
8. Once my guarantee has expired, I get another only by asking.
9. No guarantee goes on holding once an answer that went into its price is changed or removed.
10. My guarantee ends when I own up to a claim that it should have counted, and never because I left
    out or put back one that had dropped out.
11. If I say which table I was shown, my answer is never saved or reconfirmed for a question that's
    put differently.
12. I'm sold a policy only at the price that I agreed to, which is my quote's price that day, and
    never while there's something to ask me.
13. What I bought never changes or disappears, except to be marked cancelled by me in time, and a
    quote never has two uncancelled policies.
14. Only I and the underwriters can see my policy.
15. Unless my price is guaranteed or my quote is sold, a birthday or a dropped claim that changes one
    of my factors is never passed over in `next_change`.
16. If I say which table I was shown, an answer that I send as my guarantee ends is never priced for
    a question that's put differently. That's judged by the day's table, and it's set aside until I
    send it again.
17. A withdrawal never brings back a table that another for its date had replaced.
18. My account can't be deleted until my policies are cancelled or over.

## Other rules
- Days are UTC days. `stale_on`, `expires_on` and `ends_on` are the first day that isn't covered.
- A date in an answer can't be in the future.
- Someone born on February 29 is a year older on March 1, and claims drop out in the same way.
- A quote's first guarantee begins with the first save that leaves it with a price.
- The facts that a guarantee relies on are what the applicant told us, such as their date of birth.
  A birthday or a claim dropping out moves the price only once the guarantee is over.
- A guarantee stands when an answer goes stale, which is asked again, and when today's price is
  lower. The applicant can start another quote.
- A question that a birthday makes relevant is asked at once. The guarantee didn't rely on it, and
  stands even if the answer would be declined, though the quote can't then be bought.
- While a guarantee holds, the quote keeps the questions and life spans of the table that priced it.
- Any change to a fact that was relied on ends a guarantee that holds, even within one band.
  Changing it back doesn't restore it. The next one is automatic, and at that day's rates.
- While a guarantee holds, a list of events is compared with the list that it was given for, by the
  months of its own table. An added event ends it, unless that was already too old to count on the
  day of issue, and two on one date are two. Leaving one out ends it only if that still counts
  today, and putting back one that was harmlessly left out is no change.
- For a guarantee from before originals were kept, the list that was last saved then stands in.
- Once a guarantee has expired, no answer ends or replaces it, changed or not. The report shows it
  as expired, and the price by today's table, until the applicant asks for another.
- If a request names the table that was shown, its questions are compared before any answer is read,
  and the first that differs is reported. A question differs if either table lacks it, or if its
  options are in another order. The table may be withdrawn, or not yet in force.
- Rule 16 covers each answer in the request, even one that's unchanged or irrelevant. One whose
  question today's table lacks carries over to later tables, as any saved answer does.
- Sending an answer again reconfirms it.
- An answer to an irrelevant question is kept, and is used if that becomes relevant.
- A stale answer keeps its follow-up questions relevant.
- A question that keeps its id keeps its answers in a new table. It's asked again, and can't just be
  reconfirmed, if its type changed, the chosen option is gone, or it looks further back for events.
- A list of events that's reconfirmed for fewer months still goes back as far as it did, so long as
  those months cover the time since it was last confirmed. Otherwise, or if the list is
  different, it goes back only as far as it was last asked for.
- Nobody is declined until there's nothing left to ask them.
- `next_change` counts the answers that are relevant on the report's day, even if they won't be by
  then. One that becomes relevant later counts when its factor changes. Any other birthday, dropped
  claim or going stale counts only if it helps to change the price, as README.md says.
- A table that's published after a report can change an unguaranteed price before its `next_change`.
- Looking ahead uses the tables that are scheduled, so an applicant can see a coming price.
- A table takes effect today or later. Of two for one date, the later one published wins, which is
  how a mistake is corrected. A quote can't be started until one is in force.
- The operator appoints an underwriter by starting the server with a new name. No route removes one,
  other than their deleting their own account, or cancels the guarantees from a mistaken table.
- A sale is judged by the day of purchase, whenever cover starts. Under a guarantee, an answer that
  it didn't rely on matters only if its table declines it. Its factor can't take the price over the
  maximum, and nothing that time has done to a relied-on fact stops the sale.
- An `amount` that no price could be, such as 0 or a fraction of a cent, is a bad field. A purchase
  with a bad field gets 400 before any 409, and so does any body that can't be read, even on a quote
  that's sold.
- Buying and cancelling leave the quote's answers, guarantee and `saved_on` alone.
- A quote stays sold until its policy is cancelled, even after `ends_on`.
- A policy can be cancelled for 14 days, counting the day of purchase, even once its cover has
  started or its quote has been deleted.
- A policy belongs to an account and not to a name. It stays on record when the quote or the account
  is deleted, with the name and the answers, and then only underwriters can read a deleted
  account's.
- An applicant has at most 100 quotes, and 100 policies counting cancelled ones. An answer has at
  most 50 dates or 200 bytes of text. A table has at most 100 questions, each with 200 options or
  bands, in 2 MB.
