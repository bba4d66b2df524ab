// What a parent is borrowing, and what they're lending.
import icons { Icon }
import ../../src/board
import ../../src/cards { Card }
import ../../src/classes
import ./badges { LineBadge, TimeLeftBadge }
import ./drawings { Drawing }
import ./layout { Shell }
import ./next_step

view BorrowingScreen() at "/borrowing" in Shell {
  live gear = await Server.board.mine()
  live am_settling_up = await Server.classes.am_settling_up()

  <title>"Borrowing"</title>
  <main class="flow">
    <h1>"What you're borrowing"</h1>
    if @gear.holding.is_empty() and @gear.asked_for.is_empty() and @gear.in_line.is_empty() {
      <div class="empty">
        <p>"You aren't borrowing anything."</p>
        if not @am_settling_up { <a href="/">"See what's on the board"</a> }
      </div>
    }
    <GearGroup title="With you now" cards={@gear.holding}/>
    <GearGroup title="Asked for" cards={@gear.asked_for}/>
    <GearGroup title="In line for" cards={@gear.in_line}/>
  </main>
}

view LendingScreen() at "/lending" in Shell {
  live gear = await Server.board.mine()
  live am_settling_up = await Server.classes.am_settling_up()

  <title>"Lending"</title>
  <main class="flow">
    <header>
      <h1>"What you're lending"</h1>
      if not @am_settling_up {
        <a class="button primary" href="/lend"><Icon name={icons.plus}/>"Lend something"</a>
      }
    </header>
    if @gear.own.is_empty() { <p class="empty">"You haven't lent anything yet."</p> }
    <GearGroup title="Out with the class" cards={@gear.own.filter(card => not card.item.is_home)}/>
    <GearGroup title="At home" cards={@gear.own.filter(card => card.item.is_home)}/>
  </main>
}

pub view GearGroup(title: Str, cards: List<Card>) {
  if cards.is_empty() { return }
  <div class="stack">
    <h2>{title}</h2>
    <ul class="gear">
      for card in cards { <GearRow card={card}/> }
    </ul>
  </div>
}

view GearRow(card: Card) {
  live step = next_step.of(card)

  <li class="card thumbnail-row" class.needs-me={card.needs_me}>
    <Drawing kind={card.item.details.kind}/>
    <div class="parts">
      <div>
        <h3><a class="covering" href="/items/{card.id}">{card.item.details.name}</a></h3>
        if not card.chain.is_empty() { <Route card={card}/> }
      </div>
      <div><p class="headline">{@step.headline}</p><p class="muted">{@step.detail}</p></div>
      <div class="row">
        if card.needs_me { <span class="badge primary">"Your move"</span> }
        if card.item.stage != :at_home { <TimeLeftBadge card={card}/> }
        <LineBadge card={card}/>
      </div>
    </div>
  </li>
}

// Such as "You → Bo → Cy".
view Route(card: Card) {
  people = [card.item.owner].list() + card.chain.map(hand => hand.parent)

  <p class="muted route">
    for i, person in people key i {
      if i > 0 { " → " }
      <bdi>
        if person.is_me { "You" } else { "{person.name}" }
      </bdi>
    }
  </p>
}
