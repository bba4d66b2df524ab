// How the page draws the names that parents choose. These need layout, so they run in Chromium.
import calls { Edit }
import test_tabs { BrowserTab, css }
import server/scenarios { TestClient }
import ./account
import ./borrowing { class_with_sling, hand }
import ./classes { classmate }
import ./holding { relists }
import ./item { day }
import ./main { play }

with scenarios
with test_tabs

fn renames(parent: TestClient, name: account.UserName) {
  _ = parent.send(Server.account.rename(Edit.of(parent.send(Server.account.my_name()), name)))
}

// ## The order of a chain

// The sling goes from Ann to Bo, Cy and Di. Returns those four, and its id.
fn class_with_chain() -> (List<TestClient>, Text) {
  (ann, bo, cy, id) = class_with_sling()
  parents: List<TestClient> = [copy ann, bo, cy, classmate(ann, "Di")]
  for i in 1..parents.size {
    if i > 1 { relists(parents[i - 1], id) }
    hand(id, parents[i - 1], parents[i], day(5, 1))
  }

  (parents, id)
}

// The arrows point right, so each name has to be drawn to the right of the last, or below it.
fn expect_drawn_in_order(tab: BrowserTab, names: Str, count: Int) {
  boxes = tab.bounding_boxes(css(names))
  expect boxes.size == count
  for i in 1..count {
    (last, next) = (boxes[i - 1], boxes[i])
    expect next.x > last.x + last.width or next.y > last.y + last.height / 2.0
  }
}

test "the arrows lead through the hands in order when their names are written right to left" {
  play(() => {
    (parents, _) = class_with_chain()
    for i, name in ["مريم", "فاطمة", "שרה"] { renames(parents[i + 1], name) }
    lending = parents[0].open_tab("/lending")
    expect lending.texts(css(".route")) == ["You → مريم → فاطمة → שרה"]
    expect_drawn_in_order(lending, ".route > *", 4)
    borrowing = parents[3].open_tab("/borrowing")
    expect borrowing.texts(css(".route")) == ["Ann → مريم → فاطمة → You"]
    expect_drawn_in_order(borrowing, ".route > *", 4)
  })
}
