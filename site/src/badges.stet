// The small labels that go with an item wherever it's listed.
import icons { Icon }
import time
import ../../src/cards { Card }
import ./wording

pub view TimeLeftBadge(card: Card) {
  live days = time.days_between(card.today, card.item.due)

  <span class="badge time-left" class.danger={@days < 0} class.warning={0 <= @days <= 7}>
    {wording.time_left(card.item.due, card.today)}
  </span>
}

pub view PassingOnBadge(may_pass_on: Bool) {
  if may_pass_on {
    <span class="badge success"><Icon name={icons.repeat}/>"Can be passed on"</span>
  } else {
    <span class="badge"><Icon name={icons.house}/>"No passing on"</span>
  }
}
