import test_tabs { css }
import server/scenarios
import ./classes { classmate, founder }
import ./main { play }
import ./owning { lend }

with scenarios, test_tabs

test "the board lists what's on offer, newest first, and can be searched and filtered" {
  play(() => {
    ann = founder("Ann")
    bo = classmate(ann, "Bo")
    _ = (lend(ann, "Ring sling"), lend(bo, "Baby bath", may_pass_on: false, kind: :bathing))
    tab = bo.open_tab("/")
    expect tab.texts(css(".tile h3")) == ["Baby bath", "Ring sling"]
    expect tab.texts(css(".tile p")) == ["Yours · until Jun 1", "Ann's · until Jun 1"]
    expect tab.texts(css(".tile .badge"))
      == ["3 months left", "No passing on", "3 months left", "Can be passed on"]

    tab.type("Search", "ann")
    expect tab.texts(css(".tile h3")) == ["Ring sling"]
    tab.click("Bath time")
    expect tab.is_visible("Nothing like that is on offer just now.")
    tab.type("Search", "")
    expect tab.texts(css(".tile h3")) == ["Baby bath"]
  })
}

test "an empty board says what to do" {
  play(() => {
    expect founder("Ann").open_tab("/").is_visible("Invite the rest of your class")
  })
}
