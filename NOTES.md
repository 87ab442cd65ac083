# Notes

## Open questions about the spec
- **Is a birthday "a fact it relied on" changing?** We say no. The facts are what the applicant told
  us, such as their date of birth. A birthday or a claim dropping out was foreseeable when the
  guarantee was given, so it moves the price only once the guarantee is over.
- **What if the price would now be lower than the guaranteed one?** The guaranteed one still
  applies, since it "holds to the cent". The applicant can start another quote.
- **Does a stale answer suspend a guarantee?** We say no: it's asked again, and the price holds.
- **When does a guarantee begin?** With the first save that leaves the quote with a price. After one
  has expired, reconfirming doesn't bring another, since that would extend it in all but name. The
  applicant has to ask for a new one, at that day's rates.

## What must always hold
1. My guaranteed price holds to the cent until it expires, unless I change a fact that it relied on.
2. Reconfirming an answer never extends my guarantee.
3. I'm asked only what has gone stale, or what is relevant and I haven't answered yet.
4. No price is worked out from a stale or missing answer.
5. If nobody does anything, my price doesn't change before the date that I was given.
6. Only underwriters set rates, and they can't rewrite or backdate them.
7. Nobody else can see or change my quote, and what I was told is saved stays saved.
