# Reviews

## 2027-01-07, of cae13b9

I found one bug, which is small: a wrong reason in `next_change`. I found no wrong price or date, no
lost data, and nothing shown to the wrong person.

Below, A is samples/rates.json, and L is A with a `life_days` of 3650 for every question. The usual
answers are born 1990-01-01, no claims, private use and plate "A 1". They're saved on 2027-03-01,
with the differences that each case gives. Dates are in 2027 unless they say otherwise.

### What I tried
All of it was on the built server, with its clock moved where a case needed that.
- A day-by-day model of my own, written from README.md and NOTES.md, on 600 random histories of new
  tables, saves, reconfirmations, renewals, purchases and cancellations. It agreed with all 11,170
  reports. Where a follow-up decides `next_change`, it checked the date and not the reasons.
- Odd JSON in answers, tables and purchases: repeated and misspelt fields, fractions of a cent,
  control characters, and the years 0 and 9999.
- A stranger and an underwriter on someone's quote and policy, someone else's page cursor and
  idempotency key, and joining under a deleted account's name.
- 32 purchases of one quote at once, purchases that race with a changed answer, and repeats.
- A kill and a restart, each data file cut short, and data from before guarantees kept their lists.
- README.md's example, and the largest tables and answers. No request in test/largest.py took over
  60 ms.

### Bug: a birthday that changes nothing is given as a reason, if it shares its date
README.md gives a birthday that keeps its factor only if its follow-up changes the price, "and
there's no other reason to give that date". The others "are left out of `reasons` even on the date
that's given", as the ticket on birthdays asks too. In both cases here the date is right.

**With a dropped claim.** Publish L, with `fit_to_drive` only if `born` is in `{"from": 37}`, and
`business_miles` only if `claims` is in `{"from": 2}`. Save born 1990-05-01, claims on 2024-05-01 and
2024-09-01, `fit_to_drive` "yes" and `business_miles` 6000. Read it on 04-01, when it costs 1127.50.
- The right answer is 05-01, with the one reason `event_drops_out` for claims. Turning 37 keeps its
  factor, and brings in an answer whose factor is 1. Born 1990-01-01 has the same prices, 1127.50 and
  then 1000.00, and with no claims this birthday is passed over.
- The program gives 05-01, with both `anniversary` for born and `event_drops_out` for claims.

**With an answer that goes stale.** Publish L, with `fit_to_drive` only if `born` is in
`{"from": 40}` and with a `life_days` of 1402, and `business_miles` only if `born` is in
`{"from": 41}`. Save `fit_to_drive` "yes" and `business_miles` 1. Read it with `?on=2027-04-01`.
- The right answer is 2031-01-01, with the one reason `answer_goes_stale` for `fit_to_drive`. That's
  what the program itself says with `?on=2030-12-31`.
- The program gives 2031-01-01, with `anniversary` for born as well.

The model in src/model.tests lists these extra reasons too, so it can't catch this.

### For the owner to decide
README.md or NOTES.md names each of these, so none is a bug. I tried each, and each could hurt
someone. The worst come first.
1. **Should there be a way to cancel the guarantees from a mistaken table?** I published A with a
   base of 8.00, a minimum of 3.00 and 36,500 days of guarantee, saved a quote, and published the
   right table. The quote was still sold for 7.20.
2. **Should a reworded question be asked again?** A later table's `use` asked "What is your second
   car used for?". The old answer stood, the quote was sold, and the policy shows "private" under a
   prompt that its buyer was never asked.
3. **Should `rate_table` be required when saving?** Without it, "no claims" to a question about 36
   months was taken the next day for a new table's 60, and guaranteed at 720.00.
4. **Should a quote be sold when its table would now refuse it as too dear?** With a factor of 20 for
   `fit_to_drive` "yes", born 1957-03-10 answered that on 03-10 and bought for the guaranteed 720.00.
   A new quote with the same answers was declined.
5. **Should a buyer be told that today's price is lower than their guarantee?** Born 2002-03-10 paid
   1296.00 on 03-10, when a new quote with the same answers cost 720.00.
6. **Should an expired guarantee stay expired if the clock is set back?** On 03-31, the day that it
   expired, I changed `use` to "racing" and was declined. With the clock back on 03-30, I bought it
   for 720.00, and the policy says "racing".
7. **Should there be a way to remove an underwriter?** One who has left the firm can go on setting
   rates and reading every policy, until they delete their own account.
8. **Should applicants be told that new rates can come before `next_change`?** Under L, I was told
   on 04-01 that 720.00 would next change in 2037. A table published that day made it 810.00 on 04-02.
9. **Should `next_change` give an anniversary of an answer that will be irrelevant by then?** I added
   to L a licence date that's asked up to age 39, and whose factor changes after five years. Licensed
   on 2026-06-01, I was given 2031-06-01, when I'm 41 and the price stays at 720.00. That's the kind
   of warning that the ticket on birthdays set out to stop.
