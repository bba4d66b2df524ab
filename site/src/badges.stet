// The small labels that go with an item wherever it's listed.
import icons { Icon }
import time
import ../../src/cards { Card }
import ./my_part { date_for_me }
import ./wording

// A parent whose turn it is counts down to their last day for asking, until they ask.
pub view TimeLeftBadge(card: Card) {
  live due = card.item.ask_by else date_for_me(card)
  live days = time.days_between(card.today, @due)

  <span class="badge time-left" class.danger={@days < 0} class.warning={0 <= @days <= 7}>
    {wording.time_left(@due, card.today)}
    if card.item.ask_by is not none { " to ask" }
  </span>
}

// How many are waiting, if anyone is.
pub view LineBadge(card: Card) {
  if card.line.my_place is some(place) {
    <span class="badge waiting">"You're {wording.ordinal(place)} of {card.line.size} waiting"</span>
  } else if card.line.size > 0 {
    <span class="badge waiting">"{card.line.size} waiting"</span>
  }
}

pub view TurnBadge(card: Card) {
  if card.line.kept_for?.is_me == true {
    <span class="badge primary">"Your turn"</span>
  } else if card.line.is_kept {
    <span class="badge warning kept">"Kept for {card.line.kept_for?.name else "someone"}"</span>
  }
}

pub view PassingOnBadge(may_pass_on: Bool) {
  if may_pass_on {
    <span class="badge success"><Icon name={icons.repeat}/>"Can be passed on"</span>
  } else {
    <span class="badge"><Icon name={icons.house}/>"No passing on"</span>
  }
}
