import calls { Edit, Seen }
import server/access_test { Customer }
import server/scenarios { TestClient, anonymous }
import server/two_worlds
import ./account { joined, signed_in }
import ./board
import ./borrowing
import ./cards { Ask }
import ./classes
import ./holding
import ./leaving
import ./main { play }
import ./owning
import ./people { invited }
import ./samples { day }
import ./scenes {
  Five, asks, brings_home, calls_off, card_for, class_seen_by, class_with_line, class_with_sling,
  classmate, code_of, founder, gives_more_time, hand, joins, keeps_longer, leaves, lend, quits,
  relists, removes, says_no, says_yes, seen_by, wants_back, welcomes,
}
import ./waiting

// This fails if a user can see or change what's another's, or use what's only for staff. It finds
// each export by itself. The list has those that are meant for everyone.
test "each route keeps users apart" with scenarios {
  set_time_limit(5m)
  access_test.run(play, set_up_users, [
    :shared("/_calls/account/join"),
    :shared("/_calls/reset/*"),
  ])
}

// The test above lets a `:shared` route send anything. This one plays a scene twice, changing only
// a secret, and fails if any route then sends an outsider something different.
test "only staff can tell what a member's email address is" with scenarios {
  set_time_limit(5m)
  two_worlds.run(play, worlds => {
    (admin, (bo, _)) = (signed_in("admin"), invited("bo"))
    bo.send(Server.classes.join(code_of(founder("cy"))))
    _ = worlds.secretly_either(
      owner: admin,
      outsiders: [bo, anonymous()],
      () => admin.post_call(Server.people.invite("Ann", "ann@example.com", :member)),
      () => admin.post_call(Server.people.invite("Ann", "amy@example.com", :member)),
    )
  })
}

test "neither the owner nor a classmate can tell what an asker and the holder wrote"
    with scenarios {
  set_time_limit(15m)
  two_worlds.run(play, worlds => {
    (ann, bo, cy, id) = class_with_sling()
    di = classmate(ann, "Di")
    hand(id, ann, bo, day(5, 1))
    relists(bo, id)
    seen = seen_by(cy, id)
    _ = worlds.secretly_either(
      owner: cy,
      outsiders: [copy ann, copy di],
      () => cy.post_call(Server.borrowing.ask(seen, day(4, 1), "We're at 4 Elm Road")),
      () => cy.post_call(Server.borrowing.ask(seen, day(4, 1), "We're at 9 Oak Lane")),
    )
    _ = card_for(ann, id)
    says_yes(bo, id, card_for(bo, id).item.asks[0].message)
    gives_more_time(ann, id, day(5, 2))
    wants_back(ann, id, false)
    expect calls_off(ann, id) fails e and e.kind is :forbidden
    try_other_calls(di, id)
  })
}

test "neither the owner nor a classmate can tell that someone is asking the holder" with scenarios {
  set_time_limit(15m)
  two_worlds.run(play, worlds => {
    (ann, bo, cy, id) = class_with_sling()
    di = classmate(ann, "Di")
    hand(id, ann, bo, day(5, 1))
    relists(bo, id)
    asking = Server.borrowing.ask(seen_by(cy, id), day(4, 1), "")
    _ = worlds.secretly(owner: cy, outsiders: [copy ann, copy di], () => cy.post_call(asking))
    gives_more_time(ann, id, day(5, 2))
    wants_back(ann, id, false)
    expect calls_off(ann, id) fails e and e.kind is :forbidden
    try_other_calls(di, id)
  })
}

test "nobody who has the item later can tell what its holder wrote to someone else" with scenarios {
  set_time_limit(15m)
  is_passed_on = each(true, false)
  two_worlds.run(play, worlds => {
    (ann, bo, cy, id) = class_with_sling()
    di = classmate(ann, "Di")
    hand(id, ann, bo, day(5, 1))
    relists(bo, id)
    asks(cy, id, day(4, 1))
    ask = card_for(bo, id).item.asks[0]
    _ = worlds.secretly_either(
      owner: cy,
      outsiders: [copy ann, copy di],
      () => bo.post_call(Server.holding.accept(id, Seen.of(ask), "We're at 4 Elm Road")),
      () => bo.post_call(Server.holding.accept(id, Seen.of(ask), "We're at 9 Oak Lane")),
    )
    reply = card_for(cy, id).item.handover?.reply else panic("it's promised to Cy")
    _ = (ann.send(Server.board.mine()), di.send(Server.board.all()))
    for outsider in [copy ann, copy di] {
      expect outsider.send(Server.holding.decline(id, Seen.of(ask))) fails e
        and e.kind is :forbidden
    }

    calls_off(bo, id)
    asks(cy, id, day(4, 1), reply)
    if is_passed_on { hand(id, bo, di, day(4, 1)) }
    _ = card_for(di, id)
    welcomes(ann, id)
    leaves(di)
  })
}

test "a classmate can't tell what a borrower wrote about bringing an item home" with scenarios {
  set_time_limit(15m)
  two_worlds.run(play, worlds => {
    (ann, bo, cy, id) = class_with_sling()
    hand(id, ann, bo, day(5, 1))
    seen = seen_by(bo, id)
    _ = worlds.secretly_either(
      owner: ann,
      outsiders: [copy cy],
      () => bo.post_call(Server.holding.bring_home(seen, "It's in your porch")),
      () => bo.post_call(Server.holding.bring_home(seen, "It's in your shed")),
    )
    joins(cy, id)
    quits(cy, id)
    try_other_calls(cy, id)
  })
}

test "a removed parent can't tell what the class does next" with scenarios {
  set_time_limit(15m)
  two_worlds.run(play, worlds => {
    (ann, bo, cy, id) = class_with_sling()
    (bath, cot, di) = (lend(bo, "Bath"), lend(ann, "Cot"), joined("Di"))
    hand(id, ann, bo, day(5, 1))
    hand(bath, bo, cy, day(5, 1))
    (old_cot, old_class) = (seen_by(bo, cot), class_seen_by(bo))
    removes(ann, "Bo")
    _ = worlds.secretly(owner: ann, outsiders: [copy bo], () => {
      removes(ann, "Cy")
      di.send(Server.classes.join(code_of(ann)))
      _ = lend(ann, "Pram")
      ann.post_call(Server.owning.remove(seen_by(ann, cot)))
    })

    expect bo.send(Server.borrowing.ask(old_cot, day(4, 1), "")) fails e and e.kind is :forbidden
    expect bo.send(Server.owning.welcome_home(old_cot)) fails e and e.kind is :not_found
    brings_home(bo, id)
    gives_more_time(bo, bath, day(5, 2))
    wants_back(bo, bath, true)
    _ = bo.send(Server.account.rename(Edit.of(Text("Bo"), Text("Bo"))))
    expect bo.send(Server.leaving.leave(old_class)) fails e and e.code == "settling_up"
  })
}

test "the class can't tell what becomes of a removed owner's item" with scenarios {
  set_time_limit(15m)
  two_worlds.run(play, worlds => {
    (ann, bo, cy, id) = class_with_sling()
    (di, bath) = (classmate(ann, "Di"), lend(bo, "Bath"))
    hand(bath, bo, di, day(5, 1))
    relists(di, bath)
    hand(bath, di, cy, day(5, 1))
    old_bath = seen_by(di, bath)
    removes(ann, "Bo")
    homecoming = Server.owning.welcome_home(seen_by(bo, bath))
    _ = worlds.secretly(owner: bo, outsiders: [copy ann, copy di], () => bo.post_call(homecoming))
    for outsider in [copy ann, copy di] {
      expect outsider.send(Server.holding.call_off(old_bath)) fails e and e.kind is :not_found
    }

    try_other_calls(di, id)
  })
}

test "a parent in line can't tell who is ahead of them, or whose turn it is" with scenarios {
  set_time_limit(15m)
  two_worlds.run(play, worlds => {
    (Five { bo, cy, di, ed, .. }, id) = class_with_line()
    quits(cy, id)
    quits(di, id)
    (by_cy, by_ed) = (Server.waiting.join(seen_by(cy, id)), Server.waiting.join(seen_by(ed, id)))
    _ = worlds.secretly_either(
      owner: bo,
      outsiders: [copy di],
      () => cy.post_call(by_cy),
      () => ed.post_call(by_ed),
    )
    joins(di, id)
    relists(bo, id)
    expect asks(di, id, day(4, 1)) fails e and e.kind is :forbidden
    _ = (di.send(Server.board.all()), di.send(Server.board.mine()))
    made_up = Ask { parent: card_for(di, id).item.owner, until: day(4, 1), message: "" }
    expect di.send(Server.holding.decline(id, Seen.of(made_up))) fails e and e.kind is :forbidden
    quits(di, id)
    try_other_calls(di, id)
  })
}

test "a holder who is settling up can't tell that anyone is in line" with scenarios {
  set_time_limit(15m)
  two_worlds.run(play, worlds => {
    (ann, bo, cy, id) = class_with_sling()
    hand(id, ann, bo, day(5, 1))
    old_class = class_seen_by(bo)
    removes(ann, "Bo")
    joining = Server.waiting.join(seen_by(cy, id))
    _ = worlds.secretly(owner: ann, outsiders: [copy bo], () => cy.post_call(joining))
    expect joins(bo, id) fails e and e.code == "settling_up"
    expect keeps_longer(bo, id, day(5, 2)) fails e and e.kind is :forbidden
    brings_home(bo, id)
    _ = bo.send(Server.account.rename(Edit.of(Text("Bo"), Text("Bo"))))
    expect bo.send(Server.leaving.leave(old_class)) fails e and e.code == "settling_up"
  })
}

// Makes calls whose arguments the test can't make up, and leaves the secret in place.
fn try_other_calls(onlooker: TestClient, id: Str) {
  seen = seen_by(onlooker, id)
  for call in [Server.holding.call_off(seen), Server.owning.welcome_home(seen)] {
    expect onlooker.send(call) fails e and e.kind is :forbidden
  }

  name = onlooker.send(Server.account.my_name())
  _ = onlooker.send(Server.account.rename(Edit.of(name, name)))
  code = code_of(onlooker)
  leaves(onlooker)
  onlooker.send(Server.classes.join(code))
}

test "an admin sees nothing of a class that they aren't in" with scenarios {
  play(() => {
    (_, _, _, id) = class_with_sling()
    expect card_for(signed_in("admin"), id) fails e and e.code == "no_class"
  })
}

// List what a lower role may use after `except`, so that a route that's added later is refused too.
const only_for_admins = """
  /_calls/people/* except /_calls/people/list /_calls/people/invite /_calls/people/withdraw
  /_calls/people/set_disabled
  """

// This is called for each of two users, on one server. If the test can't make an export work, it
// prints a line to add here, and a release waits for that.
fn set_up_users(name: Str) -> Customer {
  (user, signed_out, admin) = (founder(name), joined("old-{name}"), signed_in("admin"))
  expect signed_out.post("/_calls/sign_out", "").status() == 204
  ((clerk, _), (leaver, leaver_id)) =
    (invited("clerk-{name}", :staff), invited("left-{name}", :staff))
  friend = classmate(user, "friend-{name}")
  lend_things_round(name, user, friend)
  Customer {
    people: [user, friend],
    staff: [copy admin, copy clerk],  // They may see every user's data.
    staff_only: ["/_calls/people/*"],
    refused: [(signed_out, "/_calls/account/my_name"), (clerk, only_for_admins)],
    leavers: [(leaver, admin.new_call(Server.people.set_disabled(leaver_id, true)))],
  }
}

// Makes each call that only works at one stage of a loan, which the test couldn't find by itself.
fn lend_things_round(name: Str, owner: TestClient, friend: TestClient) {
  id = lend(owner, "Sling of {name}")
  asks(friend, id, day(5, 1))
  says_no(owner, id)
  asks(friend, id, day(5, 1))
  says_yes(owner, id)
  calls_off(owner, id)
  hand(id, owner, friend, day(5, 1))
  keeps_longer(friend, id, day(5, 2))
  relists(friend, id)
  gives_more_time(owner, id, day(7, 1))
  wants_back(owner, id, true)
  brings_home(friend, id, "On Tuesday")
  welcomes(owner, id)
  joins(friend, id)
  quits(friend, id)
  joins(friend, id)
  asks(friend, lend(owner, "Bath of {name}"), day(5, 1), "Message of {name}")
}
