import test_tabs { css }
import server/scenarios { TestClient, checkpoint, last_as_reply, wait }
import ./item { Stage, Terms }
import ./leaving
import ./main { play }
import ./owning
import ./samples { day }
import ./scenes {
  asks, brings_home, card_for, class_with_sling, classmate, confirms, gives_more_time, hand, lend,
  relists, says_yes, seen_by, told, wants_back, welcomes, withdraws,
}

with scenarios

test "everyone hears what concerns them as an item goes round" {
  play(() => {
    (ann, bo, cy, id) = class_with_sling()
    asks(cy, id, day(6, 1))
    hand(id, ann, bo, day(5, 1))
    relists(bo, id)
    hand(id, bo, cy, day(4, 1))
    gives_more_time(ann, id, day(4, 8))
    wants_back(ann, id, true)
    brings_home(cy, id)
    welcomes(ann, id)

    expect told(ann) == [
      "Cy would like to borrow “Sling” until June 1.",
      "Bo would like to borrow “Sling” until May 1.",
      "Bo now has “Sling”, until May 1.",
      "Bo has finished with “Sling”, and is offering it on.",
      "Cy now has “Sling”, until April 1.",
      "Cy is bringing “Sling” back.",
    ]
    expect told(bo) == [
      "Ann said yes to you for “Sling”. Confirm once it's in your hands.",
      "Cy would like to borrow “Sling” until April 1.",
      "Cy now has “Sling”, so it's no longer in your name.",
    ]
    expect told(cy) == [
      "“Sling” isn't coming to you this time.",
      "Bo said yes to you for “Sling”. Confirm once it's in your hands.",
      "Ann says you can keep “Sling” until April 8.",
      "Ann would like “Sling” back early.",
      "Ann now has “Sling”, so it's no longer in your name.",
    ]
  })
}

test "an update gives the year of a date that isn't this year's" {
  play(() => {
    (ann, bo, _, id) = class_with_sling()
    hand(id, ann, bo, day(5, 1))
    next_april = day(4, 8).plus_months(12) else panic("there's such a day")
    gives_more_time(ann, id, next_april)
    expect told(bo).last() == "Ann says you can keep “Sling” until April 8, 2028."
  })
}

test "an asker hears if the conditions change, or the item is removed" {
  play(() => {
    (ann, bo, _, id) = class_with_sling()
    asks(bo, id, day(6, 1))
    stricter = Terms { back_by: day(4, 1), may_pass_on: false, care: "" }
    ann.send(Server.owning.set_terms(seen_by(ann, id), stricter))
    ann.send(Server.owning.remove(seen_by(ann, id)))
    expect told(bo)
      == ["Ann changed the conditions for “Sling”.", "“Sling” isn't coming to you this time."]
  })
}

test "a holder hears if the parent that they've promised is removed from the class" {
  play(() => {
    (ann, bo, cy, _) = class_with_sling()
    bath = lend(bo, "Bath")
    asks(cy, bath, day(5, 1))
    cy_id = card_for(bo, bath).item.asks[0].parent.id
    says_yes(bo, bath)
    ann.send(Server.leaving.remove_parent(cy_id))
    expect told(bo)[1..] == ["Cy is no longer in the class, so won't be borrowing “Bath”."]
    expect told(cy)[1..] == ["“Bath” isn't coming to you this time."]
  })
}

test "a holder hears whose promise ended when the owner asked for the item back" {
  play(() => {
    (ann, bo, cy, id) = class_with_sling()
    di = classmate(ann, "Di")
    hand(id, ann, bo, day(4, 1))
    relists(bo, id)
    asks(di, id, day(4, 1))
    asks(cy, id, day(4, 1))
    says_yes(bo, id)
    earlier = told(bo).size
    wants_back(ann, id, true)
    expect told(bo)[earlier..] == [
      "Ann would like “Sling” back early. It's no longer promised to Cy. It's off the board, and any requests for it have ended.",
    ]
    not_coming = "“Sling” isn't coming to you this time."
    expect told(cy)[1..] == [not_coming] and told(di) == [not_coming]

    wants_back(ann, id, false)
    expect told(bo)[earlier + 1..] == ["Ann is in no hurry for “Sling” after all."]
    expect card_for(cy, id).item.stage == :in_use
    expect confirms(cy, id) fails e and e.message == "It isn't promised to you."
  })
}

test "a holder who has promised it to nobody hears that it's off the board only if it was on it" {
  stage = each(Stage.on_offer, :in_use, :going_home)
  play(() => {
    (ann, bo, _, id) = class_with_sling()
    hand(id, ann, bo, day(4, 1))
    if stage is :on_offer { relists(bo, id) }
    if stage is :going_home { brings_home(bo, id) }
    wants_back(ann, id, true)
    expect told(bo)[1..] == [
      if stage is :on_offer {
        "Ann would like “Sling” back early. It's off the board, and any requests for it have ended."
      } else {
        "Ann would like “Sling” back early."
      },
    ]
  })
}

test "a removed owner isn't told that the organiser took back a request" {
  play(() => {
    (ann, bo, _, _) = class_with_sling()
    bath = lend(bo, "Bath")
    asks(ann, bath, day(5, 1))
    ann.send(Server.leaving.remove_parent(card_for(ann, bath).item.owner.id))
    expect told(bo) == ["Ann would like to borrow “Bath” until May 1."]
  })
}

test "a parent keeps their latest 100 updates" {
  play(() => {
    (ann, bo, cy, id) = class_with_sling()
    asks(cy, id, day(6, 1))
    for number in 1..=100 { asks(bo, id, day(6, 1), "Try {number}") }
    expect told(ann).size == 100 and told(ann).all(text => text.starts_with("Bo"))
  })
}

test "updates are counted until they've been seen" with test_tabs {
  play(() => {
    (ann, bo, _, id) = class_with_sling()
    asks(bo, id, day(5, 1))
    withdraws(bo, id)
    (tab, count) = (ann.open_tab("/"), css("[href='/updates'] .count"))
    expect tab.texts(count) == ["2"]
    tab.click("Updates")
    expect tab.texts(css(".updates a"))
      == ["Bo no longer needs “Sling”.", "Bo would like to borrow “Sling” until May 1."]
    expect tab.count(css(".updates .badge")) == 2 and tab.count(count) == 0
    tab.reload()
    expect tab.count(css(".updates .badge")) == 0
  })
}

test "an update is emailed with a link to its item, until the parent turns that off"
    with test_tabs {
  play(() => {
    (ann, bo, cy, id) = class_with_sling()
    (since, to_ann) = (checkpoint(), "MAIL Ann@example.com")
    asks(bo, id, day(5, 1))
    wait(20s)
    lines = last_as_reply(since.outgoing_calls(to_ann)).body.lines().map(line => Text(line))
    expect lines[..3]
      == ["Bo would like to borrow “Sling” until May 1.", "", "https://app.example/items/{id}"]

    ann.open_tab("/account").click("Email me my updates and reminders")
    asks(cy, id, day(5, 1))
    wait(20s)
    expect since.outgoing_calls(to_ann).size == 1 and told(ann).size == 2
  })
}
