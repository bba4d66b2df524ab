// The parents who are waiting for an item, and the turns that they take when it's offered.
import time { Date }

// A parent has until the end of this many days after the one on which they're told.
const days_to_ask = 2

pub data Turn { parent_id: Text, told_on: Date }

// The last day on which its parent can ask, for an offer that ends on `due`.
pub fn Turn.last_day(self, due: Date) -> Date {
  if @told_on.plus_days(days_to_ask) is some(day) and day < due { day } else { due }
}

pub data Line {
  parent_ids: List<Text> = [],  // in the order that they joined

  // This is none while the item is off the board, and once its offer is open to all.
  turn: Turn? = none,

  // Those whose turn in this offer is over. Leaving the line and joining it again earns no other.
  served_ids: List<Text> = [],
}

pub fn Line.has(self, parent_id: Str) -> Bool { @parent_ids.has(parent_id) }

// The parent at the front has place 1.
pub fn Line.place_of(self, parent_id: Str) -> Int? { 1 + try @parent_ids.find(parent_id) }

pub fn Line.is_turn_of(self, parent_id: Str) -> Bool {
  @turn is some(turn) and turn.parent_id == parent_id
}

// ## Steps

pub fn Line.join(edit self, parent_id: Str) {
  claim identical(self, Line { ..old self, parent_ids: @parent_ids })
  claim @parent_ids == old @parent_ids + [Text(parent_id)]

  @parent_ids.push(parent_id)
}

pub fn Line.remove(edit self, parent_id: Str) {
  claim identical(self, Line { ..old self, parent_ids: @parent_ids })
  claim @parent_ids == (old @parent_ids).filter(id => id != parent_id)
  claim every id: Text {
    @parent_ids.has(id) == ((old @parent_ids).has(id) and id != parent_id)
  }

  @parent_ids.retain(id => id != parent_id)
}

pub fn Line.start_turns(edit self, today: Date) {
  claim identical(@parent_ids, old @parent_ids)
  claim is_next(@turn, @parent_ids, [], today)

  @served_ids.clear()
  @give_next_turn(today)
}

pub fn Line.stop_turns(edit self) {
  @turn = none
  @served_ids.clear()
}

// This does nothing unless it's that parent's turn.
pub fn Line.end_turn_of(edit self, parent_id: Str, today: Date) {
  claim identical(@parent_ids, old @parent_ids)
  spec served = old @served_ids + [Text(parent_id)]
  claim if old @is_turn_of(parent_id) {
    is_next(@turn, @parent_ids, served, today) and (@turn is none or @served_ids == served)
  } else {
    identical(self, old self)
  }

  claim not @is_turn_of(parent_id)
  claim if old @is_turn_of(parent_id) and @turn is some(turn) { turn.told_on == today }

  if not @is_turn_of(parent_id) { return }
  @served_ids.push(parent_id)
  @give_next_turn(today)
}

fn Line.give_next_turn(edit self, today: Date) {
  parent_id = copy @parent_ids.first_where(id => not @served_ids.has(id)) else return @stop_turns()
  @turn = Turn { parent_id, told_on: today }
}

// Whether a turn begins today, for a parent who hasn't had one and is behind only those who have.
// There's no turn only once everyone has had theirs.
spec fn is_next(next: Turn?, parent_ids: [Text], served_ids: [Text], today: Date) -> Bool {
  turn = next else return every id in parent_ids { served_ids.has(id) }
  turn.told_on == today and not served_ids.has(turn.parent_id) and any place in 0..parent_ids.size {
    parent_ids[place] == turn.parent_id and every i in 0..place { served_ids.has(parent_ids[i]) }
  }
}
