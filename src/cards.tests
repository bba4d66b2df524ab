import test_tabs { css }
import server/scenarios { wait }
import ./main { play }
import ./samples { day }
import ./scenes {
  asks, card_for, class_with_sling, confirms, expect_next_step, hand, offers_until, relists,
  says_yes, welcomes,
}

with scenarios, test_tabs

test "the owner sees the whole chain of hands, drawn to scale, and keeps it afterwards" {
  play(() => {
    (ann, bo, cy, id) = class_with_sling()
    offers_until(ann, id, day(3, 11))
    hand(id, ann, bo, day(3, 10))
    wait(48h)
    relists(bo, id)
    hand(id, bo, cy, day(3, 8))
    wait(24h)

    tab = ann.open_tab("/items/{id}")
    expect tab.texts(css(".chain strong")) == ["Lent by you", "Bo", "Cy has it now", "Home to you"]
    expect tab.texts(css(".chain small")) == [
      "on Mar 1",
      "Mar 1 to Mar 3 · lent until Mar 10",
      "since Mar 3 · lent until Mar 8",
      "by Mar 8",
    ]

    expect cy.open_tab("/items/{id}").texts(css(".chain strong"))
      == ["Lent by Ann", "Bo", "You have it now", "Home to Ann"]
    expect bo.open_tab("/items/{id}").texts(css(".chain strong"))[1..3] == ["You", "Cy has it now"]

    expect tab.is_visible("Home by March 11, 2027")
    expect tab.has_text(css(".tag small"), "This loan ends sooner, on March 8, 2027.")

    // A day is a tenth of the scale.
    bars = [
      ("li:nth-child(2) .agreed", "left: 0%; width: 90%;"),
      ("li:nth-child(2) .held", "left: 0%; width: 20%;"),
      (".current .agreed", "left: 20%; width: 50%;"),
      (".current .held", "left: 20%; width: 10%;"),
    ]
    for (bar, style) in bars { expect tab.attribute(css(bar), "style") == style }

    tab.click("It's back with me")
    tab.click("Yes, I have it")
    expect not tab.is_visible("Chain of hands")
    expect tab.texts(css(".past li")) == ["Bo (Mar 1 to Mar 3) → Cy (Mar 3 to Mar 4) → home"]
  })
}

test "the rest of the class can follow an item, but isn't told who asks or is promised it" {
  play(() => {
    (ann, bo, cy, id) = class_with_sling()
    asks(cy, id, day(4, 1))
    asks(bo, id, day(5, 1))
    expect card_for(cy, id).item.asks.map(it => it.parent.name) == ["Cy"]
    says_yes(ann, id)
    expect card_for(cy, id).item.handover is none

    tab = cy.open_tab("/items/{id}")
    expect_next_step(
      tab,
      "Promised to another parent",
      "Your request stands, in case that falls through.",
    )
    confirms(bo, id)
    expect_next_step(tab, "With Bo", "It's due home on May 1.")
    expect tab.texts(css(".next-step button")) == ["Join the line"]
    expect not tab.is_visible("Chain of hands")
    welcomes(ann, id)
    expect_next_step(tab, "At home with Ann", "It isn't on offer just now.")
  })
}
