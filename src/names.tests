// How the page draws the names that parents choose. These need layout, so they run in Chromium.
import calls { Edit }
import test_tabs { BrowserTab, css }
import server/scenarios { TestClient }
import ./account { joined, signed_in }
import ./classes
import ./main { play }
import ./samples { day }
import ./scenes {
  asks, brings_home, class_with_sling, classmate, hand, joins, keeps, lend, offers_until, relists,
  says_yes, welcomes,
}

with scenarios
with test_tabs

fn renames(parent: TestClient, name: account.UserName) {
  _ = parent.send(Server.account.rename(Edit.of(parent.send(Server.account.my_name()), name)))
}

// ## The order of a chain

// Returns Ann, Bo, Cy and Di, and the id of the sling, which has gone to each in that order.
fn class_with_chain() -> (List<TestClient>, Text) {
  (ann, bo, cy, id) = class_with_sling()
  parents: List<TestClient> = [copy ann, bo, cy, classmate(ann, "Di")]
  pass_along(id, parents)
  (parents, id)
}

fn pass_along(id: Str, parents: [TestClient]) {
  for i in 1..parents.size {
    if i > 1 { relists(parents[i - 1], id) }
    hand(id, parents[i - 1], parents[i], day(5, 1))
  }
}

// The arrows point right, so each name has to be drawn to the right of the last, or below it.
fn expect_drawn_in_order(tab: BrowserTab, names: Str, count: Int) {
  drawn = tab.bounding_boxes(css(names))
  expect drawn.size == count
  for i in 1..count {
    (last, next) = (drawn[i - 1], drawn[i])
    expect next.x > last.x + last.width or next.y > last.y + last.height / 2.0
  }
}

test "the arrows lead through the hands in order when their names are written right to left" {
  play(() => {
    (parents, _) = class_with_chain()
    for i, name in ["مريم", "فاطمة", "שרה"] { renames(parents[i + 1], name) }
    lending = parents[0].open_tab("/lending")
    expect lending.texts(css(".route")) == ["You → مريم → فاطمة → שרה"]
    expect_drawn_in_order(lending, ".route > *", 4)
    borrowing = parents[3].open_tab("/borrowing")
    expect borrowing.texts(css(".route")) == ["Ann → مريم → فاطمة → You"]
    expect_drawn_in_order(borrowing, ".route > *", 4)
  })
}

// The last two have hidden marks, which turn round all that follows them if they're let out.
const scripts: List<Text> = ["Bo", "مريم", "Sara שרה", "2", "\u{202E}Bo", "\u{2069}\u{202E}Bo"]

test "every chain is drawn in order, whichever two scripts are next to each other" {
  set_time_limit(3m)
  play(() => {
    (parents, id) = class_with_chain()
    ann = parents[0]
    welcomes(ann, id)
    offers_until(ann, id, day(6, 1))
    pass_along(id, parents)
    renames(parents[3], "فاطمة")
    tab = ann.open_tab("/")
    for first in scripts {
      renames(parents[1], first)
      for second in scripts {
        renames(parents[2], second)
        tab.visit("/lending")
        expect_drawn_in_order(tab, ".route > *", 4)
        tab.click("Sling")
        expect_drawn_in_order(tab, ".past p > *", 3)
      }
    }
  })
}

// ## Long names

const with_spaces = "Annabel Featherstonehaugh-Cholmondeley of Upper Slaughter (mum to Ivy, Rose and Bartholomew the 3rd)"

expect with_spaces.char_count() == 100

// The board's row of kinds is left out, since it scrolls on purpose.
const holders = "html, main, dialog, form, li, aside, .card, button:not(.filters *)"
const words = "h1, h2, h3, p, .badge, .avatar"

// Nothing runs off what holds it, or is drawn past either side of the window.
fn expect_fit(tab: BrowserTab, width: Int) {
  tab.resize(width, 640)
  expect not tab.overflows_horizontally(css(holders))
  for box in tab.bounding_boxes(css("{holders}, {words}")) {
    expect 0.0 <= box.x and box.x + box.width <= F64(width)
  }
}

test "a long name fits the tile that's kept for it, and the button that gives an item back" {
  (owner, borrower) = each(
    (Text(with_spaces), "B".repeat(100)),
    (
      Text("Annabel Featherstonehaugh-Cholmondeley (Ivy and Rose's mum)"),
      Text("Charlotte Robinson (Oliver's mum)"),
    ),
  )

  play(() => {
    (ann, bo, _, sling) = class_with_sling()
    hand(sling, ann, bo, day(5, 1))
    cot = lend(ann, "Cot")
    keep_for(bo, ann, cot)
    renames(ann, owner)
    renames(bo, borrower)

    board = ann.open_tab("/")
    expect board.texts(css(".tile .muted")) == ["Yours · until Jun 1"]
    expect board.texts(css(".tile .badge"))
      == ["Kept for {borrower}", "1 waiting", "3 months left", "Can be passed on"]
    expect_fit(board, 360)
    expect_fit(board, 375)

    tab = bo.open_tab("/items/{sling}")
    tab.click("Give it back")
    expect tab.texts(css("dialog .primary")) == ["Tell {owner}"]
    expect_fit(tab, 360)
    (dialog, cancel) = (tab.bounding_box(css("dialog")), tab.bounding_box("Cancel"))
    expect cancel.y + cancel.height <= dialog.y + dialog.height
  })
}

// Makes it a parent's turn for an item that's at home.
fn keep_for(parent: TestClient, owner: TestClient, id: Str) {
  keeps(owner, id)
  joins(parent, id)
  offers_until(owner, id, day(6, 1))
}

// A tile and an item's screen each have a layout for a phone, and one or two for a wider window.
fn expect_fit_from_360_up(tab: BrowserTab) {
  for width in [1280, 800, 600, 360] { expect_fit(tab, width) }
}

// The buttons on an item's screen that open a dialog.
const openers: List<Text> = [
  "Ask to borrow it", "Change my request", "Say yes", "I've got it", "Leave the line", "Pass it on",
  "Give it back", "Keep it longer", "Change the conditions", "It's back with me", "Give more time",
  "Ask for it back",
]

fn expect_dialog_fits(tab: BrowserTab, opener: Str) {
  tab.click(opener)
  expect tab.is_visible(css("dialog"))
  expect_fit_from_360_up(tab)
  tab.press("escape")
}

test "the longest names of parents, items and classes fit every screen and dialog" {
  set_time_limit(5m)

  // The last is one character to a browser, which can't wrap it.
  (name, title) = each(
    (Text(with_spaces), Text(with_spaces[..60])),
    ("W".repeat(100), "W".repeat(60)),
    ("👶\u{200D}".repeat(50), "👶\u{200D}".repeat(30)),
  )

  play(() => {
    (parents, ids) = busy_class(name, title)
    var opened = Set<Text>()
    for parent in parents {
      tab = parent.open_tab("/")
      expect_fit_from_360_up(tab)
      for screen in ["borrowing", "lending", "updates", "account", "class"] {
        tab.visit("/{screen}")
        expect_fit_from_360_up(tab)
      }

      for id in ids {
        tab.visit("/items/{id}")
        expect_fit_from_360_up(tab)
        for label in openers.filter(it => tab.is_visible(css("button", text: it))) {
          expect_dialog_fits(tab, css("button", text: label))
          opened.add(label)
        }
      }
    }

    expect opened.size == openers.size

    tab = parents[0].open_tab("/items/{ids[0]}")
    tab.click("More")
    expect_dialog_fits(tab, "Remove")
    tab.visit("/class")
    expect_dialog_fits(tab, css(".list li:last-child button"))
    expect_dialog_fits(tab, "Leave the class")
    tab.click("Leave the class")
    tab.click("Leave")
    expect tab.has_text(css("body"), "has to be back with its owner first.")
    expect_fit_from_360_up(tab)

    tab.click(css(".list li:last-child button"))
    tab.click("Remove them")
    removed = parents[2].open_tab("/")
    expect removed.is_visible("Still to go home")
    expect_fit_from_360_up(removed)
    expect_fit_from_360_up(signed_in("admin").open_tab("/people"))
  })
}

// Returns three parents and the ids of the first one's items, which between them show a name in
// each place that one can be. The first item is at home. `title` names the class and the items.
fn busy_class(name: Str, title: Str) -> (List<TestClient>, List<Text>) {
  ann = joined("Ann")
  ann.send(Server.classes.start("UTC", title))
  (bo, cy) = (classmate(ann, "Bo"), classmate(ann, "Cy"))
  parents: List<TestClient> = [copy ann, copy bo, copy cy]
  for parent in parents { renames(parent, name) }
  ids = List.filled_by(5, _ => lend(ann, title))
  [kept, passed_on, offered_on, promised, going_home] = ids else panic("there are five")

  keep_for(bo, ann, kept)
  joins(cy, kept)

  pass_along(passed_on, parents)
  welcomes(ann, passed_on)
  offers_until(ann, passed_on, day(6, 1))
  hand(passed_on, ann, bo, day(6, 1))
  relists(bo, passed_on)
  hand(passed_on, bo, cy, day(5, 1))

  hand(offered_on, ann, bo, day(5, 1))
  relists(bo, offered_on)
  asks(cy, offered_on, day(5, 1), "Yes please")

  asks(cy, promised, day(5, 1), "Me too")
  asks(bo, promised, day(5, 1), "Yes please")
  says_yes(ann, promised, "On Tuesday")

  hand(going_home, ann, bo, day(5, 1))
  brings_home(bo, going_home, "On Tuesday")
  (parents, ids)
}
