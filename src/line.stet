// The parents who are waiting for an item, and the turns that they take when it's offered.
import time { Date }

// A parent has until the end of this many days after the one on which they're told.
const days_to_ask = 2

pub data Turn { parent_id: Text, told_on: Date }

// The last day on which its parent can ask, for an offer that ends on `due`.
pub fn Turn.last_day(self, due: Date) -> Date {
  if @told_on.plus_days(days_to_ask) is some(day) and day < due { day } else { due }
}

pub data Line {
  parent_ids: List<Text> = [],  // in the order that they joined

  // This is none while the item is off the board, and once its offer is open to all.
  turn: Turn? = none,

  // Those whose turn in this offer is over. Leaving the line and joining it again earns no other.
  served_ids: List<Text> = [],
}

pub fn Line.has(self, parent_id: Str) -> Bool { @parent_ids.has(parent_id) }

// The parent at the front has place 1.
pub fn Line.place_of(self, parent_id: Str) -> Int? { 1 + try @parent_ids.find(parent_id) }

pub fn Line.is_turn_of(self, parent_id: Str) -> Bool {
  @turn is some(turn) and turn.parent_id == parent_id
}

// ## Steps

pub fn Line.join(edit self, parent_id: Str) { @parent_ids.push(parent_id) }

pub fn Line.remove(edit self, parent_id: Str) { @parent_ids.retain(id => id != parent_id) }

pub fn Line.start_turns(edit self, today: Date) {
  @served_ids.clear()
  @give_next_turn(today)
}

pub fn Line.stop_turns(edit self) {
  @turn = none
  @served_ids.clear()
}

// This does nothing unless it's that parent's turn.
pub fn Line.end_turn_of(edit self, parent_id: Str, today: Date) {
  if not @is_turn_of(parent_id) { return }
  @served_ids.push(parent_id)
  @give_next_turn(today)
}

fn Line.give_next_turn(edit self, today: Date) {
  parent_id = copy @parent_ids.first_where(id => not @served_ids.has(id)) else return @stop_turns()
  @turn = Turn { parent_id, told_on: today }
}
