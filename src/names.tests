// How the page draws the names that parents choose. These need layout, so they run in Chromium.
import calls { Edit }
import test_tabs { BrowserTab, css }
import server/scenarios { TestClient }
import ./account
import ./borrowing { class_with_sling, hand }
import ./classes { classmate }
import ./holding { relists }
import ./item { day }
import ./main { play }
import ./owning { seen_by }

with scenarios
with test_tabs

fn renames(parent: TestClient, name: account.UserName) {
  _ = parent.send(Server.account.rename(Edit.of(parent.send(Server.account.my_name()), name)))
}

// ## The order of a chain

// Returns Ann, Bo, Cy and Di, and the id of the sling, which has gone to each in that order.
fn class_with_chain() -> (List<TestClient>, Text) {
  (ann, bo, cy, id) = class_with_sling()
  parents: List<TestClient> = [copy ann, bo, cy, classmate(ann, "Di")]
  pass_along(id, parents)
  (parents, id)
}

fn pass_along(id: Str, parents: [TestClient]) {
  for i in 1..parents.size {
    if i > 1 { relists(parents[i - 1], id) }
    hand(id, parents[i - 1], parents[i], day(5, 1))
  }
}

// The arrows point right, so each name has to be drawn to the right of the last, or below it.
fn expect_drawn_in_order(tab: BrowserTab, names: Str, count: Int) {
  boxes = tab.bounding_boxes(css(names))
  expect boxes.size == count
  for i in 1..count {
    (last, next) = (boxes[i - 1], boxes[i])
    expect next.x > last.x + last.width or next.y > last.y + last.height / 2.0
  }
}

test "the arrows lead through the hands in order when their names are written right to left" {
  play(() => {
    (parents, _) = class_with_chain()
    for i, name in ["مريم", "فاطمة", "שרה"] { renames(parents[i + 1], name) }
    lending = parents[0].open_tab("/lending")
    expect lending.texts(css(".route")) == ["You → مريم → فاطمة → שרה"]
    expect_drawn_in_order(lending, ".route > *", 4)
    borrowing = parents[3].open_tab("/borrowing")
    expect borrowing.texts(css(".route")) == ["Ann → مريم → فاطمة → You"]
    expect_drawn_in_order(borrowing, ".route > *", 4)
  })
}

// The last two have hidden marks, which turn round all that follows them if they're let out.
const scripts: List<Text> = ["Bo", "مريم", "Sara שרה", "2", "\u{202E}Bo", "\u{2069}\u{202E}Bo"]

test "every chain is drawn in order, whichever two scripts are next to each other" {
  set_time_limit(3m)
  play(() => {
    (parents, id) = class_with_chain()
    ann = parents[0]
    ann.send(Server.owning.welcome_home(seen_by(ann, id)))
    ann.send(Server.owning.set_terms(seen_by(ann, id), seen_by(ann, id).value.terms))
    pass_along(id, parents)
    renames(parents[3], "فاطمة")
    tab = ann.open_tab("/")
    for first in scripts {
      renames(parents[1], first)
      for second in scripts {
        renames(parents[2], second)
        tab.visit("/lending")
        expect_drawn_in_order(tab, ".route > *", 4)
        tab.click("Sling")
        expect_drawn_in_order(tab, ".past p > *", 3)
      }
    }
  })
}
