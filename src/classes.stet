// Starting a class and joining one.
import calls
import tzdata
import server/backend { Tx, User }
import ./access
import ./class { Class, ClassName }
import ./class_code
import ./state { State }

// This is none until the user has started a class or joined one.
export query my_class_name(user: User, db: State) -> Text? {
  (_, class) = try access.class_of(db, user.id)
  class.name
}

export mutation start(user: User, edit db: State, edit tx: Tx, time_zone: Text, name: ClassName) {
  check_has_no_class(db, user)
  class = Class {
    name,
    code: class_code.from_secret(tx.new_id()),
    time_zone: if tzdata.load(time_zone) is none { "UTC" } else { time_zone },
    parent_ids: [user.id],
  }

  db.classes.insert(tx.new_id(), class)
}

fn check_has_no_class(db: State, user: User) {
  if access.class_of(db, user.id) is some((_, class)) {
    fail calls.invalid("You're already in {class.name}.")
  }
}
