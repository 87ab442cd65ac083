// Works out the premium from a rate table and the facts as they stand on one day.
import big { Integer }
import ./answer { Fact }
import ./rate_table { Band, Dollars, Factor, Kind, Premium, Range, RateTable }
import ./review { Status }

pub type Rating = needs_answers | declined | priced(Premium)

// `statuses` has one for each of the table's questions.
pub fn rate(rates: RateTable, statuses: [Status]) -> Rating {
  require statuses.size == rates.questions.size

  // Nobody is priced, or declined, while there's something left to ask them.
  claim (result is :needs_answers) == statuses.any(status => status.must_ask())

  if statuses.any(status => status.must_ask()) { return :needs_answers }

  var factors = List<Factor>()
  for at, status in statuses {
    if status is :stands(fact) {
      factors.push(factor_for(rates.questions[at].answer, fact) else return :declined)
    }
  }

  :priced(premium(rates, factors) else return :declined)
}

// Returns none if this fact is declined.
fn factor_for(kind: Kind, fact: Fact) -> Factor? {
  match (kind, fact) {
    (:choice(choice), :option(name)) => choice.options[name]
    (:number(banded) | :years_since(banded), :amount(amount)) => band_factor(banded.bands, amount)
    (:events(recent), :amount(count)) => band_factor(recent.bands, count)
    (:text, :unrated) => 1
    else => panic("a fact is always of its question's kind")
  }
}

fn band_factor(bands: [Band], amount: Int) -> Factor? {
  bands.first_where(band => Range { from: band.from, to: band.to }.has(amount))?.factor
}

// Returns none if the premium would be over the table's maximum.
fn premium(rates: RateTable, factors: [Factor]) -> Premium? {
  claim if result is some(price) { rates.min_premium <= price <= rates.max_premium }

  cents = rounded_cents(rates.base_premium, factors)
  if cents.compare(Integer.from_int(rates.max_premium.units)) > 0 { return none }
  price = Dollars.units(cents.to_int() else panic("it's no more than the maximum"))
  max(price, rates.min_premium)
}

// A factor's units are ten-thousandths.
const factor_scale = 10_000

spec fn product_of_units(factors: [Factor]) -> Int {
  last = factors.last() else return 1
  product_of_units(factors[..factors.size - 1]) * last.units
}

// The product is kept exact and rounded once, so the order of the questions makes no difference.
fn rounded_cents(base: Premium, factors: [Factor]) -> Integer {
  claim big.is_rounded_quotient(
    result.value(),
    base.units * product_of_units(factors),
    big.power(factor_scale, factors.size),
    :half_up,
  )

  var exact = Integer.from_int(base.units)
  for at, factor in factors {
    invariant exact.value() == base.units * product_of_units(factors[..at])

    exact = exact.mul_int(factor.units)
  }

  scale = Integer.from_int(factor_scale).pow(factors.size)
  exact.div_rounded(scale, :half_up) else panic("a power of ten isn't zero")
}
