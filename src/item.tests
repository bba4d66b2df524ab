// Scenes start on March 1, 2027.
pub fn day(month: Int, day_of_month: Int) -> Date {
  Date.of(2027, month, day_of_month) else panic("there's no such day")
}

pub fn request_by(parent_id: Str, until: Date) -> Request {
  Request { parent_id, until, message: "" }
}

// Ann wants her sling back by June 1. Bo has it until May 1, and is offering it on. Cy has asked.
pub fn sling_with_bo() -> Item {
  Item {
    owner_id: "ann",
    details: Details { name: "Sling", kind: :carrying, about: "" },
    terms: Terms { back_by: day(6, 1), may_pass_on: true, care: "Wash cold" },
    loans: [Loan { borrower_id: "bo", since: day(3, 1), until: day(5, 1) }],
    requests: [request_by("cy", day(4, 20))],
  }
}

test "a handover makes the asker the holder, for no longer than the last loan" {
  var sling = sling_with_bo()
  sling.hand_over(request_by("cy", day(5, 20)), day(4, 1))
  expect sling.holder_id() == "cy" and sling.due() == day(5, 1)
  expect sling.plan is :keep and sling.requests.is_empty()
}

test "a request and an offer each last through their final day, and no longer" {
  var sling = sling_with_bo()
  sling.drop_lapsed(day(4, 20))
  expect sling.requests.size == 1
  sling.drop_lapsed(day(5, 1))
  expect sling.requests.is_empty() and sling.plan is :offer
  sling.drop_lapsed(day(5, 2))
  expect sling.plan is :keep and sling.holder_id() == "bo"
}

test "when a promise lapses, the item is on offer again" {
  var sling = sling_with_bo()
  sling.accept(request_by("cy", day(4, 20)), "")
  sling.drop_lapsed(day(4, 20))
  expect sling.is_promised_to("cy")
  sling.drop_lapsed(day(4, 21))
  expect sling.plan is :offer
}
