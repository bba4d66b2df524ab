// What scenes are written with: a class to start from, what a parent sees, and each move that they
// can make. A move is made from a screen that's up to date.
import calls { Seen }
import test_tabs { BrowserTab, css }
import time { Date }
import server/scenarios { TestClient, becomes_true, wait }
import ../share/kinds { Kind }
import ./account { joined }
import ./board
import ./borrowing
import ./cards { Ask, Card, Summary }
import ./classes
import ./holding
import ./item { Details, Terms }
import ./leaving
import ./owning
import ./samples { day }
import ./updates
import ./waiting

// ## Classes to start from

// Has someone sign up and start a class.
pub fn founder(name: Str, time_zone: Str = "UTC") -> TestClient {
  parent = joined(name)
  parent.send(Server.classes.start(time_zone, "Buggy Fit"))
  parent
}

// Has someone sign up and join `host`'s class.
pub fn classmate(host: TestClient, name: Str) -> TestClient {
  parent = joined(name)
  parent.send(Server.classes.join(code_of(host)))
  parent
}

// Returns Ann, Bo and Cy, and the id of the sling that Ann is offering until June 1.
pub fn class_with_sling(
  may_pass_on: Bool = true,
  time_zone: Str = "UTC",
) -> (TestClient, TestClient, TestClient, Text) {
  ann = founder("Ann", time_zone)
  (bo, cy) = (classmate(ann, "Bo"), classmate(ann, "Cy"))
  id = lend(ann, "Sling", may_pass_on)
  (ann, bo, cy, id)
}

pub data Five { ann: TestClient, bo: TestClient, cy: TestClient, di: TestClient, ed: TestClient }

// Ann is the organiser, and nobody has listed anything.
pub fn class_of_five() -> Five {
  ann = founder("Ann")
  (bo, cy) = (classmate(ann, "Bo"), classmate(ann, "Cy"))
  (di, ed) = (classmate(ann, "Di"), classmate(ann, "Ed"))
  Five { ann, bo, cy, di, ed }
}

// Bo has Ann's sling until May 1, and Cy and then Di have joined its line. Returns its id too.
pub fn class_with_line() -> (Five, Text) {
  five = class_of_five()
  id = lend(five.ann, "Sling")
  hand(id, five.ann, five.bo, day(5, 1))
  joins(five.cy, id)
  joins(five.di, id)
  (five, id)
}

// ## What a parent sees

pub fn card_for(parent: TestClient, id: Str) -> Card { parent.send(Server.board.one(id)) }

// The item as a parent's page would show it now.
pub fn seen_by(parent: TestClient, id: Str) -> Seen<Summary> { Seen.of(card_for(parent, id).item) }

// The class that a parent's page would show them now.
pub fn class_seen_by(parent: TestClient) -> Seen<Text> {
  Seen.of(parent.send(Server.classes.mine()).id)
}

pub fn code_of(parent: TestClient) -> Text { parent.send(Server.classes.mine()).code }

pub fn holder_name(parent: TestClient, id: Str) -> Text { card_for(parent, id).item.holder.name }

pub fn names_in_line(parent: TestClient, id: Str) -> List<Text> {
  card_for(parent, id).line.parents.map(it => it.name)
}

// A parent's place, and how many are waiting.
pub fn place(parent: TestClient, id: Str) -> (Int?, Int) {
  line = card_for(parent, id).line
  (line.my_place, line.size)
}

// What a parent has been told, oldest first.
pub fn told(parent: TestClient) -> List<Text> {
  parent.send(Server.updates.list()).reversed().map(update => update.text)
}

// Waits for an item's screen to say what happens next.
pub fn expect_next_step(tab: BrowserTab, headline: Str, detail: Str) {
  expect becomes_true(15s, () => tab.is_visible(headline))
  expect tab.texts(css(".next-step hgroup p")) == [detail]
}

// ## An owner's moves

// Puts an item on the board until June 1, and returns its id.
pub fn lend(
  owner: TestClient,
  name: Str,
  may_pass_on: Bool = true,
  kind: Kind = :carrying,
) -> Text {
  terms = Terms { back_by: day(6, 1), may_pass_on, care: "Wash cold" }
  owner.send(Server.owning.add(Details { name, kind, about: "" }, terms))
}

// Offers an item that's at home. Its other conditions stay as they were.
pub fn offers_until(owner: TestClient, id: Str, back_by: Date) {
  seen = seen_by(owner, id)
  owner.send(Server.owning.set_terms(seen, Terms { ..seen.value.terms, back_by }))
}

pub fn gives_more_time(owner: TestClient, id: Str, until: Date) {
  owner.send(Server.owning.extend(seen_by(owner, id), until))
}

pub fn wants_back(owner: TestClient, id: Str, is_wanted: Bool) {
  owner.send(Server.owning.set_wanted_back(seen_by(owner, id), is_wanted))
}

pub fn welcomes(owner: TestClient, id: Str) {
  owner.send(Server.owning.welcome_home(seen_by(owner, id)))
}

// ## An asker's moves

pub fn asks(parent: TestClient, id: Str, until: Date, message: Str = "") {
  parent.send(Server.borrowing.ask(seen_by(parent, id), until, message))
}

// Gives up a parent's request, their promise or their turn.
pub fn withdraws(parent: TestClient, id: Str) {
  parent.send(Server.borrowing.withdraw(seen_by(parent, id)))
}

pub fn confirms(parent: TestClient, id: Str) {
  parent.send(Server.borrowing.receive(seen_by(parent, id)))
}

pub fn joins(parent: TestClient, id: Str) { parent.send(Server.waiting.join(seen_by(parent, id))) }

pub fn quits(parent: TestClient, id: Str) { parent.send(Server.waiting.leave(seen_by(parent, id))) }

// ## A holder's moves

pub fn says_yes(holder: TestClient, id: Str, reply: Str = "") {
  holder.send(Server.holding.accept(id, latest_request(holder, id), reply))
}

pub fn says_no(holder: TestClient, id: Str) {
  holder.send(Server.holding.decline(id, latest_request(holder, id)))
}

fn latest_request(holder: TestClient, id: Str) -> Seen<Ask> {
  Seen.of(card_for(holder, id).item.asks.last() else panic("nobody has asked"))
}

pub fn calls_off(holder: TestClient, id: Str) {
  holder.send(Server.holding.call_off(seen_by(holder, id)))
}

// Plays a whole handover.
pub fn hand(id: Str, holder: TestClient, receiver: TestClient, until: Date) {
  asks(receiver, id, until)
  says_yes(holder, id)
  confirms(receiver, id)
}

pub fn relists(holder: TestClient, id: Str) {
  holder.send(Server.holding.pass_on(seen_by(holder, id)))
}

// Takes an item off the board, or says that it isn't going home after all.
pub fn keeps(holder: TestClient, id: Str) { holder.send(Server.holding.keep(seen_by(holder, id))) }

pub fn keeps_longer(holder: TestClient, id: Str, until: Date) {
  holder.send(Server.holding.keep_longer(seen_by(holder, id), until))
}

pub fn brings_home(holder: TestClient, id: Str, note: Str = "") {
  holder.send(Server.holding.bring_home(seen_by(holder, id), note))
}

// ## Leaving a class

pub fn leaves(parent: TestClient) { parent.send(Server.leaving.leave(class_seen_by(parent))) }

pub fn removes(organiser: TestClient, name: Str) {
  parents = organiser.send(Server.classes.mine()).parents
  parent = parents.first_where(it => it.name == name) else panic("they're in the class")
  organiser.send(Server.leaving.remove_parent(parent.id))
}

// ## Time

// Waits for a time of day in UTC.
pub fn wait_until(date: Date, hour: Duration) { wait(date.start_of_day() + hour - Clock.now()) }
