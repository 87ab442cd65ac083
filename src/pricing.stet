// Works out the premium from a rate table and the facts as they stand on one day.
import big { Integer }
import time { Date }
import ./answer { Fact }
import ./rate_table { Band, Dollars, Factor, Kind, Premium, RateTable }
import ./review { Answers, Status }
import ./terms

pub type Rating = needs_answers | declined | priced(Premium)

pub fn rate(rates: RateTable, answers: Answers, day: Date) -> Rating {
  // Nobody is priced, or declined, while there's something left to ask them.
  claim (result is :needs_answers) == terms.needs_answers(rates.questions, answers, day)
  claim match terms.premium_on(rates, answers, day) {
    some(cents) => result is :priced(price) and price.units == cents
    none => result is not :priced(_)
  }

  statuses = review.statuses(rates.questions, answers, day)
  if statuses.any(status => status.must_ask()) { return :needs_answers }

  var factors = List<Factor>()
  for at, status in statuses {
    invariant factors.map(factor => factor.units)
      == range_list(0, at)
        .filter(done => terms.applies(rates.questions, done, answers, day))
        .map(done => terms.factor_of(rates.questions[done], answers, day))

    invariant every done in 0..at {
      if terms.applies(rates.questions, done, answers, day) {
        terms.factor_of(rates.questions[done], answers, day) != 0
      }
    }

    if status is :stands(fact) {
      prove (factor_for(rates.questions[at].answer, fact)?.units else 0)
        == terms.factor_of(rates.questions[at], answers, day)
      factors.push(factor_for(rates.questions[at].answer, fact) else return :declined)
    }
  }

  spec units = terms.factors(rates.questions, answers, day)
  prove factors.map(factor => factor.units) == units
  prove not terms.has_declined_answer(rates.questions, answers, day)
  prove not terms.needs_answers(rates.questions, answers, day)
  :priced(premium(rates, factors) else return :declined)
}

// Returns none if this fact is declined.
pub fn factor_for(kind: Kind, fact: Fact) -> Factor? {
  match (kind, fact) {
    (:choice(choice), :option(name)) => choice.options[name]
    (:number(banded) | :years_since(banded), :amount(amount)) => band_factor(banded.bands, amount)
    (:events(recent), :amount(count)) => band_factor(recent.bands, count)
    (:text, :unrated) => 1
    else => panic("a fact is always of its question's kind")
  }
}

fn band_factor(bands: [Band], amount: Int) -> Factor? {
  claim (result?.units else 0) == terms.factor_in(bands, amount)

  bands.first_where(band => band.range().has(amount))?.factor
}

// Returns none if the premium would be over the table's maximum.
fn premium(rates: RateTable, factors: [Factor]) -> Premium? {
  claim if result is some(price) { rates.min_premium <= price <= rates.max_premium }
  spec exact = terms.cents_for(rates.base_premium, factors.map(factor => factor.units))
  claim if exact > rates.max_premium.units {
    result is none
  } else {
    result is some(price) and price.units == max(exact, rates.min_premium.units)
  }

  cents = rounded_cents(rates.base_premium, factors)
  if cents.compare(Integer.from_int(rates.max_premium.units)) > 0 { return none }
  price = Dollars.units(cents.to_int() else panic("it's no more than the maximum"))
  max(price, rates.min_premium)
}

// A factor's units are ten-thousandths.
const factor_scale = 10_000

// The product is kept exact and rounded once, so the order of the questions makes no difference.
fn rounded_cents(base: Premium, factors: [Factor]) -> Integer {
  claim result.value() == terms.cents_for(base, factors.map(factor => factor.units))

  var exact = Integer.from_int(base.units)
  for at, factor in factors {
    invariant exact.value() == base.units * terms.product(factors.map(each => each.units)[..at])

    exact = exact.mul_int(factor.units)
  }

  scale = Integer.from_int(factor_scale).pow(factors.size)
  cents = exact.div_rounded(scale, :half_up) else panic("a power of ten isn't zero")
  proof rounds_half_up(cents.value(), exact.value(), scale.value())
  cents
}

proof fn rounds_half_up(quotient: Int, dividend: Int, divisor: Int) {
  require dividend >= 0, divisor > 0, big.is_rounded_quotient(quotient, dividend, divisor, :half_up)
  claim quotient == (2 * dividend + divisor) / (2 * divisor)
}
