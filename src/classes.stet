// Starting a class, joining one, and who is in it.
import calls { Seen }
import time { Date }
import tzdata
import server/backend { Now, Tx, User }
import ./access
import ./account
import ./class { Class, ClassName, max_parents }
import ./class_code
import ./state { State }

pub data Classmate { key id: Text, name: Text, is_me: Bool, is_organiser: Bool }
pub data MyClass { id: Text, name: Text, code: Text, am_organiser: Bool, parents: List<Classmate> }

export query mine(user: User, db: State, now: Now) -> MyClass {
  me = access.parent(db, user.id, now)
  class = me.class
  parents = class.parent_ids.map(id => Classmate {
    id,
    name: account.name_of(db, id),
    is_me: id == me.id,
    is_organiser: class.is_organiser(id),
  })

  MyClass {
    id: me.class_id,
    name: class.name,
    code: class.code,
    am_organiser: class.is_organiser(me.id),
    parents,
  }
}

// This is none until the user has started a class or joined one.
export query my_class_name(user: User, db: State) -> Text? {
  (_, class) = try access.class_of(db, user.id)
  class.name
}

export query am_settling_up(user: User, db: State) -> Bool {
  access.class_of(db, user.id) is some((_, class)) and class.settling_ids.has(user.id)
}

export query today(user: User, db: State, now: Now) -> Date {
  access.parent(db, user.id, now).today
}

export mutation start(user: User, edit db: State, edit tx: Tx, time_zone: Text, name: ClassName) {
  check_has_no_class(db, user)
  class = Class {
    name,
    code: class_code.from_secret(tx.new_id()),
    time_zone: if tzdata.load(time_zone) is none { "UTC" } else { time_zone },
    parent_ids: [user.id],
  }

  db.classes.insert(tx.new_id(), class)
}

export mutation join(user: User, edit db: State, code: Text) {
  check_has_no_class(db, user)
  (id, class) = access.class_with_code(db, code)
  if class.parent_ids.size >= max_parents {
    fail calls.invalid("That class is full. A class can have up to {max_parents} parents.")
  }

  db.classes.put(id, Class { ..class, parent_ids: class.parent_ids + [user.id] })
}

export mutation renew_code(user: User, edit db: State, edit tx: Tx, class_id: Seen<Text>) {
  me = access.organiser(db, user.id, tx.now)
  class_id.check_unchanged(me.class_id)
  db.classes.put(me.class_id, Class { ..me.class, code: class_code.from_secret(tx.new_id()) })
}

fn check_has_no_class(db: State, user: User) {
  (_, class) = access.class_of(db, user.id) else return
  if class.settling_ids.has(user.id) {
    fail calls.invalid("You have still to settle up with {class.name}.")
  }

  fail calls.invalid("You're already in {class.name}.")
}
