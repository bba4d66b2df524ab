// The parents that an item has been through, each with a bar for their loan. The bars share one
// scale, so it's plain that each loan fits inside the one above it.
import avatar { Avatar }
import icons { Icon }
import time { Date }
import ../../src/cards { Card, Hand }
import ./wording

// The days that the bars span.
data Scale { first: Date, last: Date }

// Where a day falls, as a percentage of the way along.
fn Scale.place(self, day: Date) -> Int {
  100 * time.days_between(@first, day) / max(1, time.days_between(@first, @last))
}

pub view ChainOfHands(card: Card) {
  live item = card.item

  first = card.chain.first() else return
  last = if card.today > @item.terms.back_by { card.today } else { @item.terms.back_by }
  scale = Scale { first: first.since, last }

  <section class="card stack">
    <header class="row">
      <h2>"Chain of hands"</h2>
      <small class="legend end">
        <i class="held"></i>"Had it" <i class="agreed"></i>"Lent until"
      </small>
    </header>
    <ol class="chain">
      <HomeLink
        title="Lent by {wording.name_or_you(@item.owner)}"
        detail="on {wording.day(first.since, card.today)}"
      />
      for i, hand in card.chain key i {
        <HandLink hand={hand} scale={scale} today={card.today}/>
      }
      <HomeLink
        title="Home to {wording.name_or_you(@item.owner)}"
        detail="by {wording.day(@item.due, card.today)}"
      />
    </ol>
  </section>
}

view HomeLink(title: Str, detail: Str) {
  <li>
    <span class="home"><Icon name={icons.house}/></span>
    <div class="who"><strong>{title}</strong><small>{detail}</small></div>
  </li>
}

view HandLink(hand: Hand, scale: Scale, today: Date) {
  live start = scale.place(hand.since)
  live held_to = hand.gave_up_on else today

  <li class.current={hand.gave_up_on is none}>
    <Avatar name={hand.parent.name}/>
    <div class="who">
      <strong>{title_of(hand)}</strong>
      <small>"{time_held(hand, today)} · lent until {wording.day(hand.until, today)}"</small>
    </div>
    <div class="track" aria-hidden="true">
      <i
        class="agreed"
        style.left="{@start}%"
        style.width="{scale.place(hand.until) - @start}%"
      ></i>
      <i
        class="held"
        class.late={@held_to > hand.until}
        style.left="{@start}%"
        style.width="{scale.place(@held_to) - @start}%"
      ></i>
    </div>
  </li>
}

fn title_of(hand: Hand) -> Text {
  match (hand.parent.is_me, hand.gave_up_on is none) {
    (true, true) => "You have it now"
    (true, false) => "You"
    (false, true) => "{hand.parent.name} has it now"
    (false, false) => hand.parent.name
  }
}

fn time_held(hand: Hand, today: Date) -> Text {
  since = wording.day(hand.since, today)
  if hand.gave_up_on is some(end) {
    "{since} to {wording.day(end, today)}"
  } else {
    "since {since}"
  }
}

pub view PastChains(card: Card) {
  if card.past_chains.is_empty() { return }
  <section class="card stack">
    <h2>"Earlier trips"</h2>
    <ul class="list past">
      for i, chain in card.past_chains key i {
        <li>
          <p>
            for place, hand in chain key place {
              <bdi>{hand.parent.name}</bdi>" ({time_held(hand, card.today)}) → "
            }
            "home"
          </p>
        </li>
      }
    </ul>
  </section>
}
