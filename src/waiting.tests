import tasks
import server/scenarios { TestClient, wait }
import ./borrowing { asks, hand, says_yes }
import ./classes { class_seen_by, classmate, founder }
import ./item { day }
import ./main { play }
import ./owning { card_for, lend, seen_by }
import ./settling { removes }
import ./updates { told }
import ./board
import ./leaving
import ./holding

with scenarios

pub data Five { ann: TestClient, bo: TestClient, cy: TestClient, di: TestClient, ed: TestClient }

// Bo has Ann's sling until May 1, and Cy and then Di have joined its line. Returns its id too.
pub fn class_with_line() -> (Five, Text) {
  ann = founder("Ann")
  (bo, cy) = (classmate(ann, "Bo"), classmate(ann, "Cy"))
  (di, ed) = (classmate(ann, "Di"), classmate(ann, "Ed"))
  id = lend(ann, "Sling")
  hand(id, ann, bo, day(5, 1))
  joins(cy, id)
  joins(di, id)
  (Five { ann, bo, cy, di, ed }, id)
}

pub fn joins(parent: TestClient, id: Str) { parent.send(Server.waiting.join(seen_by(parent, id))) }

pub fn quits(parent: TestClient, id: Str) { parent.send(Server.waiting.leave(seen_by(parent, id))) }

pub fn names_in_line(parent: TestClient, id: Str) -> List<Text> {
  card_for(parent, id).line.parents.map(it => it.name)
}

// A parent's place, and how many are waiting.
pub fn place(parent: TestClient, id: Str) -> (Int?, Int) {
  line = card_for(parent, id).line
  (line.my_place, line.size)
}

test "the owner and the holder see who is waiting, and the others only how many" {
  play(() => {
    (Five { ann, bo, cy, di, ed }, id) = class_with_line()
    expect told(bo)[1..] == ["Cy is waiting for “Sling”."]
    for parent in [copy ann, copy bo] {
      expect names_in_line(parent, id) == ["Cy", "Di"]
      expect joins(parent, id) fails e and e.kind is :forbidden
    }

    expect place(di, id) == (some(2), 2) and place(ed, id) == (none, 2)
    for parent in [copy di, copy ed] {
      expect not parent.post_call(Server.board.one(id)).contains("\"Cy\"")
    }

    expect di.send(Server.board.mine()).in_line.map(card => card.id) == [id]
    expect joins(cy, id) fails e and e.message == "You're already in its line."
    expect quits(ed, id) fails e and e.message == "You aren't in its line."
    quits(cy, id)
    joins(cy, id)
    expect names_in_line(ann, id) == ["Di", "Cy"] and told(bo).size == 2
  })
}

test "nobody joins the line for what they could ask for" {
  play(() => {
    (Five { ann, cy, .. }, _) = class_with_line()
    expect joins(cy, lend(ann, "Cot")) fails e and e.message == "You can ask for it now."
  })
}

test "a line outlasts a homecoming and a leaver, and closes when its item goes" {
  owner_leaves = each(true, false)
  play(() => {
    (Five { ann, cy, di, .. }, id) = class_with_line()
    ann.send(Server.owning.welcome_home(seen_by(ann, id)))
    cy.send(Server.leaving.leave(class_seen_by(cy)))
    expect names_in_line(ann, id) == ["Di"]
    ann.send(
      if owner_leaves {
        Server.leaving.leave(class_seen_by(ann))
      } else {
        Server.owning.remove(seen_by(ann, id))
      }
    )
    expect told(di) == ["The line for “Sling” has closed."] and told(cy).is_empty()
  })
}

test "a holder who is settling up sees no line, and isn't told when one starts" {
  play(() => {
    (Five { ann, bo, cy, di, ed }, id) = class_with_line()
    removes(ann, "Bo")
    (updates, card) = (told(bo), card_for(bo, id))
    quits(cy, id)
    quits(di, id)
    joins(ed, id)
    expect told(bo) == updates and card_for(bo, id) == card and card.line == cards.ShownLine {}
    expect names_in_line(ann, id) == ["Ed"]
  })
}

test "parents who join at once each get one place, and the holder is told once" {
  play(() => {
    (Five { bo, cy, di, ed, .. }, id) = class_with_line()
    quits(cy, id)
    quits(di, id)
    joiners = [copy cy, copy di, copy ed, copy ed]
    calls = joiners.map(parent => Server.waiting.join(seen_by(parent, id)))
    simulate(only: [], () => {
      replies = tasks.map_index(4, i => joiners[i].post_call(calls[i]))
      expect replies.map(reply => reply.status()).sorted() == [200, 200, 200, 403]
      names = names_in_line(bo, id)
      expect names.sorted() == ["Cy", "Di", "Ed"]
      expect told(bo)[2..] == ["{names[0]} is waiting for “Sling”."]
    })
  })
}

test "a parent can have 20 open requests, counting promises, and 20 places in lines" {
  set_time_limit(2m)
  play(() => {
    (Five { ann, cy, ed, .. }, sling) = class_with_line()
    var offered = List<Text>(), kept = List<Text>()
    for number in 1..=20 {
      offered.push(lend(ann, "Vest {number}"))
      asks(ed, offered[number - 1], day(3, number))
      kept.push(lend(ann, "Hat {number}"))
      ann.send(Server.holding.keep(seen_by(ann, kept[number - 1])))
      joins(ed, kept[number - 1])
    }

    says_yes(ann, offered[5])
    (cot, pram) = (lend(cy, "Cot"), lend(cy, "Pram"))
    expect asks(ed, cot, day(4, 1)) fails e and e.message.contains("up to 20 open requests")
    expect joins(ed, sling) fails e and e.message.contains("up to 20 lines")
    asks(ed, offered[1], day(4, 1))
    ed.send(Server.borrowing.withdraw(seen_by(ed, offered[2])))
    asks(ed, cot, day(4, 1))
    expect asks(ed, pram, day(4, 1)) fails e and e.kind is :invalid
    wait(15h)  // His first request lapses.
    asks(ed, pram, day(4, 1))
    quits(ed, kept[0])
    joins(ed, sling)
  })
}
