// The parents who are waiting for an item.

pub data Line {
  parent_ids: List<Text> = [],  // in the order that they joined
}

pub fn Line.has(self, parent_id: Str) -> Bool { @parent_ids.has(parent_id) }

// The parent at the front has place 1.
pub fn Line.place_of(self, parent_id: Str) -> Int? { 1 + try @parent_ids.find(parent_id) }

pub fn Line.join(edit self, parent_id: Str) { @parent_ids.push(parent_id) }

pub fn Line.remove(edit self, parent_id: Str) { @parent_ids.retain(id => id != parent_id) }
