// Decides whether a quote can be bought today, and what its policy then says.
import error
import json { Json }
import time { Date }
import ./answer { Answer }
import ./calendar
import ./desk
import ./policy { Policy }
import ./pricing { Rating }
import ./quote { Quote }
import ./rate_table { Name, Premium, RateTable }
import ./review { Answers }
import ./schedule { Schedule }
import ./terms

const max_days_ahead = 30

// `amount` is the price that the applicant agreed to.
pub data Order { amount: Premium, starts_on: Date }
pub Order is Json

pub fn Order.starts_in_range(self, today: Date) -> Bool {
  claim result == terms.may_start(@starts_on, today)

  0 <= time.days_between(today, @starts_on) <= max_days_ahead
}

pub fn sell(
  tables: Schedule,
  quote_id: Str,
  quote: Quote,
  applicant: Str,
  order: Order,
  today: Date,
) -> Policy {
  // It's sold exactly when it has a price to buy at, and that's the one that was agreed to.
  claim succeeds
    == (schedule.rates_for(tables, quote, today) returns (_, rates)
      and terms.cents_to_buy(quote, rates, today) is some(cents)
      and cents == order.amount.units)

  claim if succeeds and schedule.rates_for(tables, quote, today) returns (rates_id, rates) {
    result.rate_table == rates_id and terms.is_sold_as(result, quote, rates, today)
  }

  claim if succeeds {
    result.quote == quote_id
      and result.applicant == applicant
      and result.amount == order.amount
      and result.starts_on == order.starts_on
  }

  (rates_id, rates) = schedule.rates_for(tables, quote, today)
  amount = match price_to_buy(quote, rates, today) {
    :needs_answers => fail error.conflict("there are questions to answer", code: "needs_answers")
    :declined => fail error.conflict("the quote is declined", code: "declined")
    :priced(price) => price
  }

  if order.amount != amount {
    fail error.conflict("that isn't the quote's price today", code: "price_changed")
  }

  Policy {
    quote: quote_id,
    applicant,
    amount,
    price_was: if quote.guarantee_on(today) is none { :current } else { :guaranteed },
    rate_table: rates_id,
    bought_on: today,
    starts_on: order.starts_on,
    ends_on: calendar.months_after(order.starts_on, 12)
      else panic("the clock is near the year 10000"),
    answers: answers_sold_on(quote, rates, today),
  }
}

// A guarantee settles the price, but not the questions that have come up since it was given.
fn price_to_buy(quote: Quote, rates: RateTable, today: Date) -> Rating {
  claim (result is :needs_answers) == terms.needs_answers(rates.questions, quote.answers, today)
  claim match terms.cents_to_buy(quote, rates, today) {
    some(cents) => result is :priced(price) and price.units == cents
    none => result is not :priced(_)
  }

  held = quote.guarantee_on(today) else return pricing.rate(rates, quote.answers, today)
  statuses = review.statuses(rates.questions, quote.answers, today)
  if statuses.any(status => status.must_ask()) { return :needs_answers }

  for at, question in rates.questions {
    if statuses[at] is :stands(fact)
        and not held.relied_on.has(question.id)
        and pricing.factor_for(question.answer, fact) is none {
      return :declined
    }
  }

  :priced(held.price)
}

// The answers that stand, and any others that went into a guaranteed price.
fn answers_sold_on(quote: Quote, rates: RateTable, today: Date) -> Answers {
  claim terms.has_answers_sold_on(result, rates.questions, quote, today)

  var answers = Map<Name, Answer>()
  for at, status in review.statuses(rates.questions, quote.answers, today) {
    id = rates.questions[at].id
    is_relied_on = quote.guarantee_on(today) is some(held) and held.relied_on.has(id)
    if status is :stands(_) or is_relied_on {
      answers[id] = quote.answers.get(id) else panic("an answer that was used is never removed")
    }
  }

  answers
}

// Nobody pays a price other than the one that their report shows that day, or buys while it asks
// them anything.
pub proof fn is_sold_as_reported(
  tables: Schedule,
  id: Str,
  quote: Quote,
  applicant: Str,
  order: Order,
  today: Date,
) {
  claim if sell(tables, id, quote, applicant, order, today) returns sold
      and desk.assess(tables, id, quote, today) returns told {
    told.price.amount == some(sold.amount)
      and (told.price.status is :guaranteed) == (sold.price_was is :guaranteed)
      and told.rate_table == sold.rate_table
      and told.ask.is_empty()
  }
}
