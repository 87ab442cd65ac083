// What any write may do to a policy, judged only by the stored rows.
import time { Date }
import ./policy { Policy }
import ./quote { Quote }
import ./sale { Order }
import ./schedule { Schedule }

// A new policy is just what its quote would be sold as today.
pub fn is_fair_sale(policy: Policy, quote: Quote, tables: Schedule, today: Date) -> Bool {
  order = Order { amount: policy.amount, starts_on: policy.starts_on }
  if not order.starts_in_range(today) { return false }
  due = sale.sell(tables, policy.quote, quote, policy.applicant, order, today) catch _ {
    return false
  }

  policy == due
}

pub fn is_kept_or_cancelled(was: Policy, now: Policy, today: Date) -> Bool {
  now == was or was.can_cancel(today) and now == Policy { ..was, cancelled_on: today }
}
