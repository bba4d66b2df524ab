// Says what happens to an item next, from the point of view of whoever is looking.
import ../../src/cards { Card }
import ./my_part { my_request }
import ./wording

pub data NextStep { headline: Text, detail: Text }

fn NextStep.new(headline: Text, detail: Text) -> NextStep { NextStep { headline, detail } }

pub fn of(card: Card) -> NextStep {
  item = card.item
  if item.holder.is_me and item.handover is some(handover) {
    name = handover.receiver.name
    return NextStep("Next: hand it to {name}", "It stays in your name until {name} confirms.")
  }

  match (item.owner.is_me, item.holder.is_me) {
    (true, true) => for_owner_at_home(card)
    (true, false) => for_waiting_owner(card)
    (false, true) => for_borrower(card)
    (false, false) => for_classmate(card)
  }
}

fn due(card: Card) -> Text { wording.day(card.item.due, card.today) }

fn asking(card: Card) -> Text {
  "{card.item.asks.size.with_noun("parent is", "parents are")} asking for it"
}

fn for_owner_at_home(card: Card) -> NextStep {
  if card.item.stage == :at_home {
    NextStep("At home with you", "It isn't on the board.")
  } else if card.item.asks.is_empty() and card.line.kept_for is some(parent) {
    NextStep("On the board until {due(card)}", "It's {parent.name}'s turn to ask for it.")
  } else if card.item.asks.is_empty() {
    NextStep("On the board until {due(card)}", "Nobody has asked for it yet.")
  } else {
    NextStep(asking(card), "You choose who has it next.")
  }
}

fn for_waiting_owner(card: Card) -> NextStep {
  (item, holder) = (card.item, card.item.holder.name)
  if item.stage == :going_home {
    NextStep("{holder} is bringing it back", "Confirm once it's in your hands.")
  } else if item.due < card.today {
    NextStep("Still with {holder}", "It was due back on {due(card)}.")
  } else if item.is_wanted_back {
    NextStep("You've asked {holder} for it back", "Their loan runs until {due(card)}.")
  } else if item.handover is some(handover) {
    until = wording.day(handover.until, card.today)
    NextStep(
      "{holder} is passing it to {handover.receiver.name}",
      "It will then be due on {until}.",
    )
  } else if item.stage == :on_offer {
    NextStep("{holder} is offering it on", "Whoever has it, it's due back by {due(card)}.")
  } else {
    NextStep("With {holder} until {due(card)}", "It comes back to you after that.")
  }
}

fn for_borrower(card: Card) -> NextStep {
  (item, owner) = (card.item, card.item.owner.name)
  if item.stage == :going_home {
    NextStep("Next: hand it back to {owner}", "It stays in your name until {owner} confirms.")
  } else if item.due < card.today {
    NextStep("Next: back to {owner}, as soon as you can", "It was due on {due(card)}.")
  } else if item.is_wanted_back {
    NextStep("Next: back to {owner}, who would like it early", "Your loan runs until {due(card)}.")
  } else if not item.asks.is_empty() {
    NextStep(asking(card), "Choose who has it next, or take it back to {owner} by {due(card)}.")
  } else if item.stage == :on_offer {
    detail: Text = if card.line.kept_for is some(parent) {
      "It's {parent.name}'s turn to ask for it."
    } else {
      "It's on the board."
    }

    NextStep("Next: another parent, or back to {owner} by {due(card)}", detail)
  } else if card.allowed.has(:pass_on) {
    NextStep("Next: back to {owner} by {due(card)}", "If you finish early, you can pass it on.")
  } else if item.terms.may_pass_on {
    NextStep("Next: back to {owner} by {due(card)}", "It can only go home now.")
  } else {
    NextStep("Next: back to {owner} by {due(card)}", "It can't be passed on.")
  }
}

fn for_classmate(card: Card) -> NextStep {
  holder = card.item.holder.name
  if card.item.handover is some(handover) {
    until = wording.day(handover.until, card.today)
    return NextStep(
      "{holder} said yes",
      "Confirm once it's in your hands. It's then yours until {until}.",
    )
  }

  if my_request(card) is some(ask) {
    until = wording.day(ask.until, card.today)
    return if card.item.stage == :promised {
      NextStep("Promised to another parent", "Your request stands, in case that falls through.")
    } else {
      NextStep("Waiting for {holder} to answer", "You've asked for it until {until}.")
    }
  }

  if card.item.ask_by is some(last_day) {
    until = wording.day(last_day, card.today)
    return NextStep("It's your turn", "Ask by {until}, or say “Not this time” to keep your place.")
  }

  match card.item.stage {
    :on_offer if card.line.is_kept =>
      NextStep("Being kept for someone", "Those in its line each get a turn first.")
    :on_offer => NextStep("Free to borrow until {due(card)}", "You'd collect it from {holder}.")
    :promised => NextStep("Promised to another parent", "It may come round again.")
    :in_use => NextStep("With {holder}", "It's due home on {due(card)}.")
    :going_home => NextStep("On its way home", "{holder} has finished with it.")
    :at_home => NextStep("At home with {holder}", "It isn't on offer just now.")
  }
}
