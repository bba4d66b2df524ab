// How the page draws the names that parents choose. These need layout, so they run in Chromium.
import calls { Edit }
import test_tabs { BrowserTab, css }
import server/scenarios { TestClient }
import ./account
import ./borrowing { class_with_sling, hand }
import ./classes { classmate }
import ./holding { relists }
import ./item { day }
import ./main { play }
import ./owning { lend, seen_by }
import ./waiting { joins }

with scenarios
with test_tabs

fn renames(parent: TestClient, name: account.UserName) {
  _ = parent.send(Server.account.rename(Edit.of(parent.send(Server.account.my_name()), name)))
}

fn offers_again(owner: TestClient, id: Str) {
  seen = seen_by(owner, id)
  owner.send(Server.owning.set_terms(seen, seen.value.terms))
}

// ## The order of a chain

// Returns Ann, Bo, Cy and Di, and the id of the sling, which has gone to each in that order.
fn class_with_chain() -> (List<TestClient>, Text) {
  (ann, bo, cy, id) = class_with_sling()
  parents: List<TestClient> = [copy ann, bo, cy, classmate(ann, "Di")]
  pass_along(id, parents)
  (parents, id)
}

fn pass_along(id: Str, parents: [TestClient]) {
  for i in 1..parents.size {
    if i > 1 { relists(parents[i - 1], id) }
    hand(id, parents[i - 1], parents[i], day(5, 1))
  }
}

// The arrows point right, so each name has to be drawn to the right of the last, or below it.
fn expect_drawn_in_order(tab: BrowserTab, names: Str, count: Int) {
  drawn = tab.bounding_boxes(css(names))
  expect drawn.size == count
  for i in 1..count {
    (last, next) = (drawn[i - 1], drawn[i])
    expect next.x > last.x + last.width or next.y > last.y + last.height / 2.0
  }
}

test "the arrows lead through the hands in order when their names are written right to left" {
  play(() => {
    (parents, _) = class_with_chain()
    for i, name in ["مريم", "فاطمة", "שרה"] { renames(parents[i + 1], name) }
    lending = parents[0].open_tab("/lending")
    expect lending.texts(css(".route")) == ["You → مريم → فاطمة → שרה"]
    expect_drawn_in_order(lending, ".route > *", 4)
    borrowing = parents[3].open_tab("/borrowing")
    expect borrowing.texts(css(".route")) == ["Ann → مريم → فاطمة → You"]
    expect_drawn_in_order(borrowing, ".route > *", 4)
  })
}

// The last two have hidden marks, which turn round all that follows them if they're let out.
const scripts: List<Text> = ["Bo", "مريم", "Sara שרה", "2", "\u{202E}Bo", "\u{2069}\u{202E}Bo"]

test "every chain is drawn in order, whichever two scripts are next to each other" {
  set_time_limit(3m)
  play(() => {
    (parents, id) = class_with_chain()
    ann = parents[0]
    ann.send(Server.owning.welcome_home(seen_by(ann, id)))
    offers_again(ann, id)
    pass_along(id, parents)
    renames(parents[3], "فاطمة")
    tab = ann.open_tab("/")
    for first in scripts {
      renames(parents[1], first)
      for second in scripts {
        renames(parents[2], second)
        tab.visit("/lending")
        expect_drawn_in_order(tab, ".route > *", 4)
        tab.click("Sling")
        expect_drawn_in_order(tab, ".past p > *", 3)
      }
    }
  })
}

// ## Long names

const with_spaces = "Annabel Featherstonehaugh-Cholmondeley of Upper Slaughter (mum to Ivy, Rose and Bartholomew the 3rd)"

expect with_spaces.char_count() == 100

// The board's row of kinds is left out, since it scrolls on purpose.
const holders = "html, main, dialog, form, li, aside, .card, button:not(.filters *)"
const words = "h1, h2, h3, p, .badge, .avatar"

// Nothing runs off what holds it, or is drawn past either side of the window.
fn expect_fit(tab: BrowserTab, width: Int) {
  tab.resize(width, 640)
  expect not tab.overflows_horizontally(css(holders))
  for box in tab.bounding_boxes(css("{holders}, {words}")) {
    expect 0.0 <= box.x and box.x + box.width <= F64(width)
  }
}

test "a long name fits the tile that's kept for it, and the button that gives an item back" {
  (owner, borrower) = each(
    (Text(with_spaces), "B".repeat(100)),
    (
      Text("Annabel Featherstonehaugh-Cholmondeley (Ivy and Rose's mum)"),
      Text("Charlotte Robinson (Oliver's mum)"),
    ),
  )

  play(() => {
    (ann, bo, _, sling) = class_with_sling()
    hand(sling, ann, bo, day(5, 1))
    cot = lend(ann, "Cot")
    keep_for(bo, ann, cot)
    renames(ann, owner)
    renames(bo, borrower)

    board = ann.open_tab("/")
    expect board.texts(css(".tile .muted")) == ["Yours · until Jun 1"]
    expect board.texts(css(".tile .badge"))
      == ["Kept for {borrower}", "1 waiting", "3 months left", "Can be passed on"]
    expect_fit(board, 360)
    expect_fit(board, 375)

    tab = bo.open_tab("/items/{sling}")
    tab.click("Give it back")
    expect tab.texts(css("dialog .primary")) == ["Tell {owner}"]
    expect_fit(tab, 360)
    (dialog, cancel) = (tab.bounding_box(css("dialog")), tab.bounding_box("Cancel"))
    expect cancel.y + cancel.height <= dialog.y + dialog.height
  })
}

// Makes it a parent's turn for an item that's at home.
fn keep_for(parent: TestClient, owner: TestClient, id: Str) {
  owner.send(Server.holding.keep(seen_by(owner, id)))
  joins(parent, id)
  offers_again(owner, id)
}
