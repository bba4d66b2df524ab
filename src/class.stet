// An exercise class. Its parents share one lending board, which nobody else can see.
import time { Date }
import tzdata
import server/store

// A form shows the message that follows each `where`.
pub type ClassName = Text
  where not it.is_blank() and it.char_count() <= 60, "Enter a name of up to 60 characters."

pub const max_parents = 100

pub data Class {
  name: ClassName,
  code: Text,  // Whoever has this can join.
  time_zone: Text,
  parent_ids: List<Text>,  // in the order that they joined

  // The parents who were removed while they had an item out, until the last of those is home.
  settling_ids: List<Text> = [],
}

// The organiser is whoever has been in the class longest, so it has one while it has a parent.
pub fn Class.is_organiser(self, parent_id: Str) -> Bool { @parent_ids.first() == parent_id }

pub fn Class.without(self, parent_id: Str) -> Class {
  Class { ..self, parent_ids: @parent_ids.filter(id => id != parent_id) }
}

// The day that it is where the class meets.
pub fn Class.date_at(self, now: Moment) -> Date {
  tzdata.load(@time_zone)?.to_local(now).date else time.date(now)
}

pub fn Class.start_of(self, day: Date) -> Moment {
  tzdata.load(@time_zone)?.start_of_day(day) else day.start_of_day()
}

pub data ClassIndexes { code: store.Index<Text>, parent: store.Index<Text> }

pub ClassIndexes is store.Indexes<Text, Class> {
  fn add_keys(edit self, _id: Text, class: Class) {
    claim every id: Text {
      @parent.has(id)
        == ((old @parent).has(id) or class.parent_ids.has(id) or class.settling_ids.has(id))
    }

    @code.add_unique(class.code)
    for parent_id in class.parent_ids { @parent.add_unique(parent_id) }
    for parent_id in class.settling_ids { @parent.add_unique(parent_id) }
  }
}
