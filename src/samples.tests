// Dates, items and tables for any test to start from. None of these needs a server.
import time { Date }
import server/backend
import ./board
import ./cards { Summary }
import ./class { Class }
import ./item { Details, Item, Loan, Request, Terms }
import ./state { State }

// Scenes start on March 1, 2027.
pub fn day(month: Int, day_of_month: Int) -> Date {
  Date.of(2027, month, day_of_month) else panic("there's no such day")
}

pub fn later(date: Date, days: Int) -> Date {
  date.plus_days(days) else panic("it's only years away")
}

pub fn request_by(parent_id: Str, until: Date) -> Request {
  Request { parent_id, until, message: "" }
}

// Ann wants her sling back by June 1. Bo has it until May 1, and is offering it on. Cy has asked.
pub fn sling_with_bo() -> Item {
  Item {
    owner_id: "ann",
    details: Details { name: "Sling", kind: :carrying, about: "" },
    terms: Terms { back_by: day(6, 1), may_pass_on: true, care: "Wash cold" },
    loans: [Loan { borrower_id: "bo", since: day(3, 1), until: day(5, 1) }],
    requests: [request_by("cy", day(4, 20))],
  }
}

// Ann is offering her sling, and nobody has asked.
pub fn sling_at_home(back_by: Date) -> Item {
  terms = Terms { back_by, may_pass_on: true, care: "" }
  Item { ..sling_with_bo(), terms, loans: [], requests: [] }
}

// The first of its parents is its organiser.
pub fn yoga_class(parent_ids: List<Text>, time_zone: Str = "UTC") -> Class {
  Class { name: "Yoga", code: "CODE", time_zone, parent_ids }
}

// The class's id is "yoga", and its one item's is "sling".
pub fn yoga_state(class: Class, sling: Item) -> State {
  var db = State {}
  db.classes.insert("yoga", class)
  db.add_item("yoga", "sling", sling)
  db
}

// That sling, as a parent's page would show it.
pub fn shown(db: State, who: Str, now: Moment) -> Summary {
  board.one(backend.fake_user(who), db, now, "sling").item
}
