import test_tabs { css }
import server/scenarios { TestClient, wait }
import ./board
import ./main { play }
import ./samples { day }
import ./scenes {
  asks, card_for, class_with_sling, classmate, confirms, founder, gives_more_time, hand, lend,
  relists, says_yes, seen_by, wants_back,
}

with scenarios

fn terms_until(back_by: Date) -> Terms { Terms { back_by, may_pass_on: false, care: "" } }

const bath = Details { name: "Bath", kind: :bathing, about: "" }

test "a return date is from today to three years away" {
  play(() => {
    ann = founder("Ann")
    _ = ann.send(Server.owning.add(bath, terms_until(day(3, 1))))
    id = ann.send(Server.owning.add(bath, terms_until(Date { year: 2030, month: 3, day: 1 })))
    refused = terms_until(each(day(2, 28), Date { year: 2030, month: 3, day: 2 }))
    expect ann.send(Server.owning.add(bath, refused)) fails e and e.field == "back_by"
    expect ann.send(Server.owning.set_terms(seen_by(ann, id), refused)) fails e
      and e.field == "back_by"
  })
}

test "today is the day that it is where the class meets" {
  play(() => {
    ann = founder("Ann", time_zone: "Pacific/Honolulu")
    id = ann.send(Server.owning.add(bath, terms_until(day(2, 28))))
    expect card_for(ann, id).today == day(2, 28)
  })
}

test "only its owner describes an item, sets its conditions or removes it" {
  play(() => {
    ann = founder("Ann")
    (bo, id, reason) = (classmate(ann, "Bo"), lend(ann, "Sling"), "Only its owner can do that.")
    seen = seen_by(bo, id)
    expect bo.send(Server.owning.describe(id, Edit.of(seen.value.details, bath))) fails e
      and e.message == reason
    expect bo.send(Server.owning.set_terms(seen, terms_until(day(9, 1)))) fails e
      and e.message == reason
    expect bo.send(Server.owning.remove(seen)) fails e and e.message == reason
    ann.send(Server.owning.remove(seen_by(ann, id)))
    expect bo.send(Server.board.all()).is_empty()
  })
}

test "another class can't see or touch an item" {
  play(() => {
    (ann, mal) = (founder("Ann"), founder("Mal"))
    id = lend(ann, "Sling")
    expect mal.send(Server.board.all()).is_empty()
    expect mal.send(Server.board.one(id)) fails e and e.kind is :not_found
    expect mal.send(Server.owning.remove(seen_by(ann, id))) fails e and e.kind is :not_found
  })
}

test "each parent can have 50 items" {
  play(() => {
    ann = founder("Ann")
    for number in 1..=50 { _ = lend(ann, "Vest {number}") }
    expect lend(ann, "One more") fails e and e.message.contains("up to 50 things")
    _ = lend(classmate(ann, "Bo"), "Bo's first")
  })
}

test "only the owner gives more time, and every loan that would end sooner gets it" {
  play(() => {
    (ann, bo, cy, id) = class_with_sling()
    hand(id, ann, bo, day(5, 1))
    relists(bo, id)
    hand(id, bo, cy, day(4, 1))
    expect gives_more_time(cy, id, day(4, 9)) fails e and e.kind is :forbidden
    expect gives_more_time(ann, id, day(4, 1)) fails e and e.field == "back_by"

    gives_more_time(ann, id, day(4, 9))
    expect card_for(ann, id).chain.map(it => it.until) == [day(5, 1), day(4, 9)]
    expect card_for(ann, id).item.terms.back_by == day(6, 1)
    gives_more_time(ann, id, day(7, 1))
    expect card_for(ann, id).chain.map(it => it.until) == [day(7, 1), day(7, 1)]
    expect card_for(ann, id).item.terms.back_by == day(7, 1)
  })
}

test "asking for an item back stops it being passed on, but doesn't shorten the loan" {
  play(() => {
    (ann, bo, cy, id) = class_with_sling()
    hand(id, ann, bo, day(5, 1))
    relists(bo, id)
    asks(cy, id, day(5, 1))
    says_yes(bo, id)
    wants_back(ann, id, true)
    expect confirms(cy, id) fails e and e.kind is :forbidden
    expect relists(bo, id) fails e and e.message == "Its owner has asked for it back."
    expect wants_back(bo, id, false) fails e and e.kind is :forbidden
    expect card_for(bo, id).item.due == day(5, 1)

    wants_back(ann, id, false)
    relists(bo, id)
  })
}

// ## Through the page

test "an owner lends something once, whatever the network does" with test_tabs {
  play(() => {
    ann = founder("Ann")
    tab = ann.open_tab("/")
    tab.click("Lend something")
    tab.type("What is it?", "Baby bath")
    tab.click("Bath time")
    tab.click("It can be passed on")
    tab.type("How should it be looked after?", "No bleach")
    tab.type("Back with you by", "2027-02-01")
    tab.click("Put it on the board")
    expect tab.is_visible("That date has already passed.")

    tab.type("Back with you by", "2027-09-15")
    tab.set_network(each(:ok, :lost_reply(1)))
    tab.click("Put it on the board")
    wait(45s)
    expect tab.texts(css(".tag li"))
      == ["Home by September 15, 2027", "No passing on: straight home afterwards", "No bleach"]
    expect ann.send(Server.board.all()).map(card => card.item.details.kind) == [:bathing]
  })
}

test "an owner renames an item, and then removes it" with test_tabs {
  play(() => {
    ann = founder("Ann")
    tab = ann.open_tab("/items/{lend(ann, "Sling")}")
    tab.click("More")
    tab.click("Edit the description")
    tab.type("What is it?", "Ring sling")
    tab.click("Save")
    expect tab.texts(css("h1")) == ["Ring sling"]
    tab.click("More")
    tab.click("Remove")
    tab.click("Remove it")
    expect tab.address() == "/" and tab.count(css(".tile")) == 0
  })
}
