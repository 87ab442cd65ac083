import ./helpers { date }

expect months_after(date("2004-02-29"), 12) == some(date("2005-03-01"))
expect months_after(date("2004-02-29"), 48) == some(date("2008-02-29"))
expect months_after(date("2026-12-31"), 4) == some(date("2027-05-01"))
expect months_after(date("9999-12-01"), 1) is none
expect whole_months(date("2027-03-02"), date("2027-03-01")) == -1

test "going forward, months are counted as the standard library counts them" (a: Date, b: Date) {
  if a <= b { expect whole_months(a, b) == a.months_until(b) }
}
