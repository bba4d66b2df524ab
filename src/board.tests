import test_tabs { css }
import server/scenarios
import ./main { play }
import ./samples { day }
import ./scenes { asks, class_with_sling, classmate, founder, hand, lend, relists, says_yes }

with scenarios, test_tabs

test "the board lists what's on offer, newest first, and can be searched and filtered" {
  play(() => {
    ann = founder("Ann")
    bo = classmate(ann, "Bo")
    _ = (lend(ann, "Ring sling"), lend(bo, "Baby bath", may_pass_on: false, kind: :bathing))
    tab = bo.open_tab("/")
    expect tab.texts(css(".tile h3")) == ["Baby bath", "Ring sling"]
    expect tab.texts(css(".tile p")) == ["Yours · until Jun 1", "Ann's · until Jun 1"]
    expect tab.texts(css(".tile .badge"))
      == ["3 months left", "No passing on", "3 months left", "Can be passed on"]

    tab.type("Search", "ann")
    expect tab.texts(css(".tile h3")) == ["Ring sling"]
    tab.click("Bath time")
    expect tab.is_visible("Nothing like that is on offer just now.")
    tab.type("Search", "")
    expect tab.texts(css(".tile h3")) == ["Baby bath"]
  })
}

test "a tile that I've asked for gives my own date, and counts the weeks to it" {
  play(() => {
    (_, bo, cy, id) = class_with_sling()
    asks(bo, id, day(3, 22))
    parts = css(".tile p, .tile .time-left")
    expect bo.open_tab("/").texts(parts) == ["Ann's · until Mar 22", "3 weeks left"]
    expect cy.open_tab("/").texts(parts) == ["Ann's · until Jun 1", "3 months left"]
  })
}

test "each empty screen says what to do" {
  play(() => {
    tab = founder("Ann").open_tab("/")
    expect tab.is_visible("Invite the rest of your class")
    tab.click("Borrowing")
    expect tab.is_visible("See what's on the board")
    tab.click("Lending")
    expect tab.is_visible("You haven't lent anything yet.") and tab.count(css(".count")) == 0
  })
}

test "each parent's own lists say where everything goes next, with what needs them first" {
  play(() => {
    (ann, bo, cy, sling) = class_with_sling()
    (bath, cot, pram, vest) =
      (lend(ann, "Bath"), lend(ann, "Cot"), lend(bo, "Pram"), lend(ann, "Vest"))
    hand(sling, ann, bo, day(5, 1))
    relists(bo, sling)
    hand(sling, bo, cy, day(3, 5))
    hand(bath, ann, cy, day(3, 4))
    asks(cy, cot, day(4, 1))
    asks(cy, pram, day(4, 1))
    says_yes(bo, pram)
    asks(bo, vest, day(4, 1))

    borrower = cy.open_tab("/borrowing")
    expect borrower.texts(css(".gear a")) == ["Bath", "Sling", "Pram", "Cot"]
    expect borrower.texts(css(".headline")) == [
      "Next: back to Ann by Mar 4",
      "Next: back to Ann by Mar 5",
      "Bo said yes",
      "Waiting for Ann to answer",
    ]
    expect borrower.texts(css(".time-left"))
      == ["3 days left", "4 days left", "4 weeks left", "4 weeks left"]
    expect borrower.texts(css("[href='/borrowing'] .count")) == ["2"]

    owner = ann.open_tab("/lending")
    expect owner.texts(css(".gear a")) == ["Bath", "Sling", "Vest", "Cot"]
    expect owner.texts(css(".route")) == ["You → Cy", "You → Bo → Cy"]
    expect owner.texts(css("[href='/lending'] .count")) == ["2"]
    expect bo.open_tab("/borrowing").texts(css(".gear a")) == ["Vest"]
  })
}
