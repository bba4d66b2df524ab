// Compares the actions that a card lists as allowed with those that the server takes. Three parents
// do things to one item at random, and a plain list keeps track of where it is.
import calls { Edit, Seen }
import random
import server/scenarios { TestClient }
import ./access { Action }
import ./borrowing
import ./cards { Ask, Card }
import ./holding
import ./item { Terms }
import ./main { play }
import ./owning
import ./samples { day }
import ./scenes { card_for, class_with_sling }
import ./waiting

test "the server takes just what the page offers, and the chain follows the confirmations"
    with scenarios {
  set_time_limit(3m)
  seed = each(1, 2)
  play(() => {
    (ann, bo, cy, id) = class_with_sling()
    parents = [("Ann", copy ann), ("Bo", bo), ("Cy", cy)]
    var rng = random.new(u64(seed)), chain = List<Text>(), longest = 0
    for _ in 0..150 {
      (name, parent) = parents[rng.below(3)]
      card = card_for(parent, id)
      for action in Action.all.filter(it => not card.allowed.has(it)) {
        expect attempt(parent, card, action, true) fails e and e.kind is :forbidden
      }

      action = choose(edit rng, card)
      attempt(parent, card, action, rng.below(4) > 0)
      if action is :receive { chain.push(name) }
      if action is :welcome_home { chain.clear() }
      longest = max(longest, chain.size)

      now = card_for(ann, id)
      expect now.chain.map(it => it.parent.name) == chain
      expect now.item.holder.name == (chain.last() else "Ann")
      expect now.chain.map(it => it.until).reversed().is_sorted()
      expect now.item.terms.may_pass_on or chain.size <= 1
    }

    expect longest >= 2
  })
}

// Leans towards moving the item along, so that chains get a chance to grow.
fn choose(edit rng: random.Rng, card: Card) -> Action {
  has_asker = not card.item.asks.is_empty()
  possible = card.allowed.filter(it => match it {
    :remove => false
    :accept | :decline => has_asker
    :keep_longer => card.latest_due != card.item.due
    else => true
  })

  if rng.below(5) == 0 { return possible[rng.below(possible.size)] }
  is_at_an_end = card.item.is_wanted_back or not card.item.terms.may_pass_on
  if is_at_an_end and possible.has(:welcome_home) { return :welcome_home }
  onward: List<Action> = [:receive, :accept, :ask, :pass_on, :set_terms]
  onward.first_where(it => possible.has(it)) else :look
}

// Sends an action's call, with arguments that are in order.
fn attempt(parent: TestClient, card: Card, action: Action, may_pass_on: Bool) {
  (id, item, seen) = (card.id, card.item, Seen.of(card.item))
  ask = card.item.asks.first() else Ask { parent: item.owner, until: item.due, message: "" }
  match action {
    :look => _ = card_for(parent, id)
    :describe => _ = parent.send(Server.owning.describe(id, Edit.of(item.details, item.details)))
    :remove => parent.send(Server.owning.remove(seen))
    :set_terms => parent.send(Server.owning.set_terms(seen, Terms {
      back_by: day(6, 1),
      may_pass_on,
      care: "",
    }))
    :keep => parent.send(Server.holding.keep(seen))
    :ask => parent.send(Server.borrowing.ask(seen, item.due.plus_days(-1) else never, ""))
    :accept => parent.send(Server.holding.accept(id, Seen.of(ask), ""))
    :decline => parent.send(Server.holding.decline(id, Seen.of(ask)))
    :receive => parent.send(Server.borrowing.receive(seen))
    :keep_longer => parent.send(Server.holding.keep_longer(seen, item.due.plus_days(1) else never))
    :pass_on => parent.send(Server.holding.pass_on(seen))
    :bring_home => parent.send(Server.holding.bring_home(seen, ""))
    :welcome_home => parent.send(Server.owning.welcome_home(seen))
    :extend => parent.send(Server.owning.extend(seen, item.due.plus_days(2) else never))
    :recall => parent.send(Server.owning.set_wanted_back(seen, not item.is_wanted_back))
    :join_line => parent.send(Server.waiting.join(seen))
    :leave_line => parent.send(Server.waiting.leave(seen))
  }
}
