// What any write may do to a policy, judged only by the stored rows.
import time { Date }
import ./policy { Policy }
import ./quote { Quote }
import ./sale { Order }
import ./schedule { Schedule }
import ./terms

// A new policy is just what its quote would be sold as today.
pub fn is_fair_sale(policy: Policy, quote: Quote, tables: Schedule, today: Date) -> Bool {
  claim if result {
    terms.may_start(policy.starts_on, today)
      and schedule.rates_for(tables, quote, today) returns (rates_id, rates)
      and policy.rate_table == rates_id
      and terms.is_sold_as(policy, quote, rates, today)
  }

  order = Order { amount: policy.amount, starts_on: policy.starts_on }
  if not order.starts_in_range(today) { return false }
  due = sale.sell(tables, policy.quote, quote, policy.applicant, order, today) catch _ {
    return false
  }

  policy == due
}

pub proof fn a_sale_is_fair(
  tables: Schedule,
  id: Str,
  quote: Quote,
  applicant: Str,
  order: Order,
  today: Date,
) {
  require order.starts_in_range(today)
  claim if sale.sell(tables, id, quote, applicant, order, today) returns sold {
    is_fair_sale(sold, quote, tables, today)
  }

  if sale.sell(tables, id, quote, applicant, order, today) returns sold {
    prove Order { amount: sold.amount, starts_on: sold.starts_on } == order
    prove sold.quote == id and sold.applicant == applicant
  }
}

pub fn is_kept_or_cancelled(was: Policy, now: Policy, today: Date) -> Bool {
  claim if result { Policy { ..now, cancelled_on: was.cancelled_on } == was }
  claim if result and now.cancelled_on != was.cancelled_on {
    was.cancelled_on is none
      and now.cancelled_on == today
      and terms.is_in_time_to_cancel(was, today)
  }

  now == was or was.can_cancel(today) and now == Policy { ..was, cancelled_on: today }
}
