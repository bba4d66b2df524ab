// Who may see and do what. Queries and mutations get their rows from these functions, and don't
// test the user themselves.
import calls
import time { Date }
import ./class { Class }
import ./class_code
import ./state { State }

// A parent who is in a class. Only this module can make one, so no export can skip the check.
pub check Parent {
  pub readonly id: Text,
  pub readonly class_id: Text,
  pub readonly class: Class,
  pub readonly today: Date,
}

// The class that a parent is in, with its id.
pub fn class_of(db: State, parent_id: Str) -> (Text, Class)? {
  db.classes.find(it => it.parent, parent_id)
}

pub fn parent(db: State, id: Str, now: Moment) -> Parent {
  (class_id, class) =
    class_of(db, id) else fail calls.forbidden("Join your class first.").with_code("no_class")
  Parent { id, class_id, today: class.date_at(now), class }
}

pub fn organiser(db: State, id: Str, now: Moment) -> Parent {
  me = parent(db, id, now)
  if not me.class.is_organiser(id) {
    fail calls.forbidden("Only the class's organiser can do that.")
  }

  me
}

pub fn class_with_code(db: State, typed: Str) -> (Text, Class) {
  db.classes.find(it => it.code, class_code.tidy(typed)) else fail calls.invalid(
    "No class has that code. Ask a classmate for the latest one.",
    field: "code",
  )
}
