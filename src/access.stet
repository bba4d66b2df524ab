// Who may see and do what. Queries and mutations get their rows from these functions, and don't
// test the user themselves.
import ./class { Class }
import ./state { State }

// The class that a parent is in, with its id.
pub fn class_of(db: State, parent_id: Str) -> (Text, Class)? {
  db.classes.find(it => it.parent, parent_id)
}
