import ./samples { day, request_by, sling_with_bo }

test "a handover makes the asker the holder, for no longer than the last loan" {
  var sling = sling_with_bo()
  sling.hand_over(request_by("cy", day(5, 20)), day(4, 1))
  expect sling.holder_id() == "cy" and sling.due() == day(5, 1)
  expect sling.plan is :keep and sling.requests.is_empty()
}

test "a request and an offer each last through their final day, and no longer" {
  var sling = sling_with_bo()
  sling.drop_lapsed(day(4, 20))
  expect sling.requests.size == 1
  sling.drop_lapsed(day(5, 1))
  expect sling.requests.is_empty() and sling.plan is :offer
  sling.drop_lapsed(day(5, 2))
  expect sling.plan is :keep and sling.holder_id() == "bo"
}

test "when a promise lapses, the item is on offer again" {
  var sling = sling_with_bo()
  sling.accept(request_by("cy", day(4, 20)), "")
  sling.drop_lapsed(day(4, 20))
  expect sling.is_promised_to("cy")
  sling.drop_lapsed(day(4, 21))
  expect sling.plan is :offer
}
