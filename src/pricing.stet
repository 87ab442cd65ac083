// Works out the premium from a rate table and the facts as they stand on one day.
import big { Integer }
import time { Date }
import ./answer { Fact }
import ./rate_table { Band, Dollars, Factor, Kind, Premium, Question, RateTable }
import ./review { Answers, Status }
import ./terms

pub type Rating = needs_answers | declined | priced(Premium)

pub fn rate(rates: RateTable, answers: Answers, day: Date) -> Rating {
  // Nobody is priced, or declined, while there's something left to ask them.
  claim (result is :needs_answers) == terms.needs_answers(rates.questions, answers, day)
  claim match terms.premium_on(rates, answers, day) {
    some(cents) => result is :priced(price) and price.units == cents
    none => result is not :priced(_)
  }

  statuses = review.statuses(rates.questions, answers, day)
  proof standing_answers_give_the_factors(rates.questions, answers, day, statuses)
  rate_statuses(rates, statuses)
}

// `statuses` has one for each of the table's questions. This is apart from `rate` so that
// `forecast.rate_without` can price statuses that no real day has.
pub fn rate_statuses(rates: RateTable, statuses: [Status]) -> Rating {
  require statuses.size == rates.questions.size
  spec exact =
    terms.cents_for(rates.base_premium, standing_units(rates.questions, statuses, statuses.size))
  spec has_declined = any at, status in statuses {
    status is :stands(fact) and units_for(rates.questions[at].answer, fact) == 0
  }

  claim if any status in statuses { status.must_ask() } {
    result is :needs_answers
  } else if has_declined or exact > rates.max_premium.units {
    result is :declined
  } else {
    result is :priced(price) and price.units == max(exact, rates.min_premium.units)
  }

  if statuses.any(status => status.must_ask()) { return :needs_answers }

  var factors = List<Factor>()
  for at, status in statuses {
    invariant factors.map(factor => factor.units) == standing_units(rates.questions, statuses, at)

    if status is :stands(fact) {
      factors.push(factor_for(rates.questions[at].answer, fact) else return :declined)
    }
  }

  :priced(premium(rates, factors) else return :declined)
}

// With nothing left to ask, the answers that stand are the relevant ones, with the same factors.
proof fn standing_answers_give_the_factors(
  questions: [Question],
  answers: Answers,
  day: Date,
  statuses: [Status],
) {
  require statuses == review.statuses(questions, answers, day)
  claim every at, status in statuses {
    if status is :stands(fact) {
      units_for(questions[at].answer, fact) == terms.factor_of(questions[at], answers, day)
    }
  }

  claim if not any status in statuses { status.must_ask() } {
    standing_units(questions, statuses, statuses.size) == terms.factors(questions, answers, day)
  }
}

// The factor of each answer that stands among the first `count`, or 0 for one that's declined.
spec fn standing_units(questions: [Question], statuses: [Status], count: Int) -> [Int] {
  range_list(0, count)
    .filter(at => statuses[at] is :stands(_))
    .map(at => if statuses[at] is :stands(fact) {
      units_for(questions[at].answer, fact)
    } else {
      0
    })
}

spec fn units_for(kind: Kind, fact: Fact) -> Int {
  match (kind, fact) {
    (:choice(choice), :option(name)) if choice.options.get(name) is some(some(factor)) =>
      factor.units
    (_, :amount(amount)) => terms.factor_in(kind.bands(), amount)
    (:text, :unrated) => 10_000
    else => 0
  }
}

// Returns none if this fact is declined.
pub fn factor_for(kind: Kind, fact: Fact) -> Factor? {
  match (kind, fact) {
    (:choice(choice), :option(name)) => choice.options[name]
    (:number(banded) | :years_since(banded), :amount(amount)) => band_factor(banded.bands, amount)
    (:events(recent), :amount(count)) => band_factor(recent.bands, count)
    (:text, :unrated) => 1
    else => panic("a fact is always of its question's kind")
  }
}

fn band_factor(bands: [Band], amount: Int) -> Factor? {
  claim (result?.units else 0) == terms.factor_in(bands, amount)

  bands.first_where(band => band.range().has(amount))?.factor
}

// Returns none if the premium would be over the table's maximum.
fn premium(rates: RateTable, factors: [Factor]) -> Premium? {
  claim if result is some(price) { rates.min_premium <= price <= rates.max_premium }
  spec exact = terms.cents_for(rates.base_premium, factors.map(factor => factor.units))
  claim if exact > rates.max_premium.units {
    result is none
  } else {
    result is some(price) and price.units == max(exact, rates.min_premium.units)
  }

  cents = rounded_cents(rates.base_premium, factors)
  if cents.compare(Integer.from_int(rates.max_premium.units)) > 0 { return none }
  price = Dollars.units(cents.to_int() else panic("it's no more than the maximum"))
  max(price, rates.min_premium)
}

// A factor's units are ten-thousandths.
const factor_scale = 10_000

// The product is kept exact and rounded once, so the order of the questions makes no difference.
fn rounded_cents(base: Premium, factors: [Factor]) -> Integer {
  claim result.value() == terms.cents_for(base, factors.map(factor => factor.units))

  var exact = Integer.from_int(base.units)
  for at, factor in factors {
    invariant exact.value() == base.units * terms.product(factors.map(each => each.units)[..at])

    exact = exact.mul_int(factor.units)
  }

  scale = Integer.from_int(factor_scale).pow(factors.size)
  cents = exact.div_rounded(scale, :half_up) else panic("a power of ten isn't zero")
  proof rounds_half_up(cents.value(), exact.value(), scale.value())
  cents
}

proof fn rounds_half_up(quotient: Int, dividend: Int, divisor: Int) {
  require dividend >= 0, divisor > 0, big.is_rounded_quotient(quotient, dividend, divisor, :half_up)
  claim quotient == (2 * dividend + divisor) / (2 * divisor)
}
