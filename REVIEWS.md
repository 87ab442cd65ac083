# Reviews

## 2027-01-07, of cae13b9

I found one bug, which is small: a wrong reason in `next_change`. I found no wrong price or date, no
lost data, and nothing shown to the wrong person.

Below, A is samples/rates.json, and L is A with a `life_days` of 3650 for every question. The usual
answers are born 1990-01-01, no claims, private use and plate "A 1". They're saved on 2027-03-01,
with the differences that each case gives. Dates are in 2027 unless they say otherwise.

### What I tried
All of it was on the built server, with its clock moved where a case needed that.
- A day-by-day model of my own, written from README.md and NOTES.md, on 600 random histories of new
  tables, saves, reconfirmations, renewals, purchases and cancellations. It agreed with all 11,170
  reports. Where a follow-up decides `next_change`, it checked the date and not the reasons.
- Odd JSON in answers, tables and purchases: repeated and misspelt fields, fractions of a cent,
  control characters, and the years 0 and 9999.
- A stranger and an underwriter on someone's quote and policy, someone else's page cursor and
  idempotency key, and joining under a deleted account's name.
- 32 purchases of one quote at once, purchases that race with a changed answer, and repeats.
- A kill and a restart, each data file cut short, and data from before guarantees kept their lists.
- README.md's example, and the largest tables and answers. No request in test/largest.py took over
  60 ms.

### Bug: a birthday that changes nothing is given as a reason, if it shares its date
README.md gives a birthday that keeps its factor only if its follow-up changes the price, "and
there's no other reason to give that date". The others "are left out of `reasons` even on the date
that's given", as the ticket on birthdays asks too. In both cases here the date is right.

**With a dropped claim.** Publish L, with `fit_to_drive` only if `born` is in `{"from": 37}`, and
`business_miles` only if `claims` is in `{"from": 2}`. Save born 1990-05-01, claims on 2024-05-01 and
2024-09-01, `fit_to_drive` "yes" and `business_miles` 6000. Read it on 04-01, when it costs 1127.50.
- The right answer is 05-01, with the one reason `event_drops_out` for claims. Turning 37 keeps its
  factor, and brings in an answer whose factor is 1. Born 1990-01-01 has the same prices, 1127.50 and
  then 1000.00, and with no claims this birthday is passed over.
- The program gives 05-01, with both `anniversary` for born and `event_drops_out` for claims.

**With an answer that goes stale.** Publish L, with `fit_to_drive` only if `born` is in
`{"from": 40}` and with a `life_days` of 1402, and `business_miles` only if `born` is in
`{"from": 41}`. Save `fit_to_drive` "yes" and `business_miles` 1. Read it with `?on=2027-04-01`.
- The right answer is 2031-01-01, with the one reason `answer_goes_stale` for `fit_to_drive`. That's
  what the program itself says with `?on=2030-12-31`.
- The program gives 2031-01-01, with `anniversary` for born as well.

The model in src/model.tests lists these extra reasons too, so it can't catch this.

### For the owner to decide
README.md or NOTES.md names each of these, so none is a bug. I tried each, and each could hurt
someone. The worst come first.
1. **Should there be a way to cancel the guarantees from a mistaken table?** I published A with a
   base of 8.00, a minimum of 3.00 and 36,500 days of guarantee, saved a quote, and published the
   right table. The quote was still sold for 7.20.
2. **Should a reworded question be asked again?** A later table's `use` asked "What is your second
   car used for?". The old answer stood, the quote was sold, and the policy shows "private" under a
   prompt that its buyer was never asked.
3. **Should `rate_table` be required when saving?** Without it, "no claims" to a question about 36
   months was taken the next day for a new table's 60, and guaranteed at 720.00.
4. **Should a quote be sold when its table would now refuse it as too dear?** With a factor of 20 for
   `fit_to_drive` "yes", born 1957-03-10 answered that on 03-10 and bought for the guaranteed 720.00.
   A new quote with the same answers was declined.
5. **Should a buyer be told that today's price is lower than their guarantee?** Born 2002-03-10 paid
   1296.00 on 03-10, when a new quote with the same answers cost 720.00.
6. **Should an expired guarantee stay expired if the clock is set back?** On 03-31, the day that it
   expired, I changed `use` to "racing" and was declined. With the clock back on 03-30, I bought it
   for 720.00, and the policy says "racing".
7. **Should there be a way to remove an underwriter?** One who has left the firm can go on setting
   rates and reading every policy, until they delete their own account.
8. **Should applicants be told that new rates can come before `next_change`?** Under L, I was told
   on 04-01 that 720.00 would next change in 2037. A table published that day made it 810.00 on 04-02.
9. **Should `next_change` give an anniversary of an answer that will be irrelevant by then?** I added
   to L a licence date that's asked up to age 39, and whose factor changes after five years. Licensed
   on 2026-06-01, I was given 2031-06-01, when I'm 41 and the price stays at 720.00. That's the kind
   of warning that the ticket on birthdays set out to stop.

## 2027-01-07, a second review, of ee094a2

The code is the same as in the review above, so its bug and its questions are still open. I found
one new bug, in the check on which table was shown, and another form of the bug in `reasons`. I found
no lost data, no panic, and nothing shown to the wrong person. A, L and the usual answers are as above.

### What I tried
All of it was on the built server, with its clock moved where a case needed that.
- Requests that end a guarantee after a newer table has started, and so meet two tables at once.
- The release from before the ticket on birthdays (f2f7426) beside this one, on 88,625 reports of
  random tables with follow-ups and shared dates. Only `next_change` differed, and its date was never
  earlier. I checked its reasons too.
- Data from the first release (7086c9f), opened by this one, then changed and bought.
- Ten kills and five clean stops during 30,086 saves by eight callers, and a file that can't grow.
  A second server on the same data, data reached through a link, and data removed or replaced in use.
- Purchases across the midnight when a guarantee expires, purchases that race with deleting the
  account, 130 new quotes from 16 connections, and a repeated purchase after a cancellation and a kill.
- 205 tables of 1.9 MB, every page of 361 policies, and odd ids, queries, numbers and escapes.

### Bug 1: an answer that ends a guarantee is priced for a question that wasn't shown
Rule 11 says "If I say which table I was shown, my answer is never saved or reconfirmed for a question
that's put differently." Both cases name the table, and both get a new guarantee on such an answer.

**With a new option.** Publish A, and B from 03-10, which is A with a `use` of "commuting" at 1.4.
Save the usual answers with "business" and `business_miles` 1, which are guaranteed at 828.00. On 03-12
the report still has A's id and options. Send `{"rate_table": A, "answers": {"use": "private"}}`.
- The right answer is to put B's question before giving a price from B, since the applicant never saw
  "commuting", which costs 1008.00. On a quote with no guarantee, this request gets 409
  `question_changed`.
- The program gives 200, with B's id, nothing to ask, and a new guarantee of 720.00. "private" stands,
  confirmed on 03-12, under B's four options. I bought it, and the policy shows the same. Sending the
  same request a second time gets 409 `question_changed`.

**With a new prompt.** B instead asks "How many business miles a month?". Save the usual answers. On
03-12, send "business" and `business_miles` 6000 with A's id, whose prompt says "a year".
- The right answer is again to ask B's question.
- The program guarantees 933.57 from B, and shows 6000 as that day's answer to "a month".

README.md compares the table that was shown with the one that the quote has "now", and lets saved
answers carry over to a new table. The program keeps to both. I count it as a bug because rule 11
makes no exception for an answer that's sent in the very request that changes the table.

### Bug 2: an answer that plays no part is given as going stale
This is the bug above the other way round, and is as small. NOTES.md says of an answer that becomes
relevant later that "its going stale counts only if rule 5 needs that".

Publish L, with `fit_to_drive` only if `born` is in `{"from": 40, "to": 40}` and with a `life_days` of
1402, and `business_miles` only if `born` is in `{"from": 41}`. Save the usual answers, `fit_to_drive`
"yes" and `business_miles` 6000. Read it with `?on=2027-04-01`.
- The right answer is 2031-01-01, with the one reason `anniversary` for born. The price goes from
  720.00 to 811.80 because of that birthday alone. `fit_to_drive` is irrelevant on both days, and isn't
  asked. Reconfirming it on 03-02 gives just this answer.
- The program gives 2031-01-01, with `answer_goes_stale` for `fit_to_drive` as well.

### For the owner to decide
These go on from the nine above. None is a bug, but I tried each, and each could hurt someone. The
worst come first.

10. **Should withdrawing a correction bring back the table that it corrected?** I published a base of
    8.00 and a minimum of 3.00 for 04-01, corrected that with a second table, and withdrew the second.
    On 04-01 the mistaken one started, and I bought a policy for 7.20.
11. **Should someone be able to delete their account while they have a policy?** I did so on the day
    of purchase, before cover began. Nobody can now cancel it, not even an underwriter. Another "ann"
    then joined and bought one, and the underwriters' list gives both buyers the same name.
12. **Should a slip in an answer cost the guarantee, with no warning?** On 03-12, after a rise in
    rates, I changed born by one day and straight back. My 720.00 became 810.00 for good.
13. **Should days be UTC days, when prices are in dollars?** At 6 pm in California, cover from that
    day got 400. Someone there who bought at noon on 03-02 got `too_late` at 6 pm on 03-15, their 14th
    day. At 9 am in Sydney, a claim from that morning was refused as being in the future.
14. **Should dates from a clock that ran ahead be trusted?** I saved a quote with the clock at 2037,
    and put it right. In 2030 it was still guaranteed and asked nothing, and I bought it on a list of
    claims that lasts 20 days and was three years old. README.md warns only of a clock that's set back.
15. **Should a birthday that changes the price be left out because of another reason?** With bug 2's
    quote and `?on=2030-12-31`, the only reason given is that `fit_to_drive` goes stale. That's never
    asked again, and the birthday that raises the price to 811.80 isn't named.
16. **Should `/healthz` fail when nothing can be saved?** With the data folder removed or replaced,
    writes went on getting 503, and it went on saying "ok".
17. **Should the limit of 100 policies last for ever?** After 100 that were cancelled in 2027, I still
    couldn't buy one in 2037.
