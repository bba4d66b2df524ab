// Removing a parent who has an item out, and how they then settle up.
import server/scenarios { TestClient }
import ./borrowing { hand }
import ./classes { classmate, founder }
import ./item { day }
import ./leaving
import ./main { play }
import ./owning { lend }

with scenarios

// Returns Ann, who is the organiser, and then Bo, Cy, Xan and Yul.
fn class_of_five() -> (TestClient, TestClient, TestClient, TestClient, TestClient) {
  ann = founder("Ann")
  (bo, cy) = (classmate(ann, "Bo"), classmate(ann, "Cy"))
  (xan, yul) = (classmate(ann, "Xan"), classmate(ann, "Yul"))
  (ann, bo, cy, xan, yul)
}

fn removes(organiser: TestClient, name: Str) {
  parents = organiser.send(Server.classes.mine()).parents
  parent = parents.first_where(it => it.name == name) else panic("they're in the class")
  organiser.send(Server.leaving.remove_parent(parent.id))
}

fn parent_names(parent: TestClient) -> List<Text> {
  parent.send(Server.classes.mine()).parents.map(it => it.name)
}

test "two strangers who lend each other something can both be removed" {
  play(() => {
    (ann, _, _, xan, yul) = class_of_five()
    hand(lend(xan, "Junk"), xan, yul, day(5, 1))
    removes(ann, "Xan")
    removes(ann, "Yul")
    expect parent_names(ann) == ["Ann", "Bo", "Cy"]
  })
}
