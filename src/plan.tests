// Returns a plan for that many guests, with these offers.
pub fn plan_of(guests: Headcount?, offers: [(Text, Int)] = []) -> Plan {
  var plan = Plan().with_guests(guests) else never
  for (account_id, count) in offers {
    plan = plan.with_offer(account_id, count) else panic("the offers don't fit")
  }

  plan
}

test "an offer can have the guests that are left, and those that it already has" {
  plan = plan_of(40, [("bo", 25), ("di", 10)])
  expect plan.left() == 5
  expect plan.with_offer("cy", 5)?.left() == 0 and plan.with_offer("cy", 6) is none
  expect plan.with_offer("bo", 30)?.left() == 0 and plan.with_offer("bo", 31) is none
  expect plan.with_offer("bo", 1)?.left() == 29
  expect plan.with_offer("bo", Int.max_value()) is none
  expect plan.without_offer("bo").left() == 30 and plan.without_offer("cy") == plan
}

test "the guests can't go below the offers, and there are no offers without guests" {
  plan = plan_of(40, [("bo", 25), ("di", 10)])
  expect plan.with_guests(35)?.left() == 0
  expect plan.with_guests(34) is none and plan.with_guests(none) is none
  expect plan_of(40).with_guests(none) == Plan()
  expect Plan().with_offer("bo", 1) is none
}
