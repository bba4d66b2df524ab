import server/scenarios { TestClient, kill, start, wait }
import ./borrowing { class_with_sling, hand }
import ./holding { relists }
import ./item { day }
import ./main { play }
import ./owning { seen_by }
import ./updates { told }

with scenarios

fn reminded(parent: TestClient) -> List<Text> {
  told(parent).filter(text => text.contains("due back"))
}

test "whoever has the item is reminded once before their date and once after, across a restart" {
  play(() => {
    (ann, bo, cy, id) = class_with_sling()
    hand(id, ann, bo, day(3, 5))
    relists(bo, id)
    hand(id, bo, cy, day(3, 5))
    wait(23h)
    expect reminded(cy).is_empty()
    wait(2h)
    expect reminded(cy) == ["“Sling” is due back with Ann by March 5."]
    kill()
    start([])
    wait(94h)
    expect reminded(ann).is_empty()
    wait(50h)
    expect reminded(cy)[1..] == ["“Sling” was due back with Ann on March 5."]
    expect reminded(ann) == ["“Sling” was due back on March 5, and is still with Cy."]
    expect reminded(bo).is_empty()
  })
}

test "nobody is reminded once the item is home, or its date has moved" {
  play(() => {
    (ann, bo, _, id) = class_with_sling()
    hand(id, ann, bo, day(3, 5))
    seen = seen_by(ann, id)
    ann.send(
      if each(true, false) {
        Server.owning.welcome_home(seen)
      } else {
        Server.owning.extend(seen, day(4, 1))
      }
    )
    wait(130h)
    expect reminded(bo).is_empty() and reminded(ann).is_empty()
  })
}
