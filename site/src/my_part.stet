// What a card says of the part that its viewer has in the item.
import time { Date }
import ../../src/cards { Ask, Card }

pub fn my_request(card: Card) -> Ask? { card.item.asks.first_where(ask => ask.parent.is_me) }

// Someone who has asked for a shorter loan counts down to their own date.
pub fn date_for_me(card: Card) -> Date {
  if card.item.handover is some(handover) and handover.receiver.is_me { return handover.until }
  my_request(card)?.until else card.item.due
}

// Whether they're borrowing it, and their date is sooner than it need be.
pub fn has_time_to_gain(card: Card) -> Bool {
  card.latest_due is some(latest) and card.item.due < latest
}
