// The first screen: what the class has on offer, and what's out on loan.
import icons { Icon }
import text_search
import ../../share/kinds { Kind }
import ../../src/board
import ../../src/cards { Card }
import ../../src/classes
import ./badges { LineBadge, PassingOnBadge, TimeLeftBadge, TurnBadge }
import ./drawings { Drawing }
import ./layout { Shell }
import ./my_part { date_for_me, my_request }
import ./wording

view BoardScreen(edit search: Text = "", edit kind: Kind? = none) at "/" in Shell {
  live class_name = await Server.classes.my_class_name()
  live everything = await Server.board.all()
  live shown = @everything.filter(card => matches(card, @search, @kind))
  live on_offer = @shown.filter(card => card.item.stage == :on_offer)
  live taken = @shown.filter(card => card.item.stage != :on_offer)

  <main class="flow">
    <header>
      <hgroup><h1>"Ready to borrow"</h1><p>{@class_name else ""}</p></hgroup>
      <a class="button primary" href="/lend"><Icon name={icons.plus}/>"Lend something"</a>
    </header>
    if not @everything.is_empty() { <Filters search={edit @search} kind={edit @kind}/> }
    if not @on_offer.is_empty() {
      <ul class="tiles">
        for card in @on_offer { <Tile card={card}/> }
      </ul>
    } else if @shown.size < @everything.size {
      <p class="empty">"Nothing like that is on offer just now."</p>
    } else {
      <div class="empty">
        <p>"Nothing is on offer just now. Has your baby outgrown something?"</p>
        <a href="/class">"Invite the rest of your class"</a>
      </div>
    }
    if not @taken.is_empty() {
      <section>
        <h2>"Spoken for"</h2>
        <ul class="taken">
          for card in @taken { <TakenRow card={card}/> }
        </ul>
      </section>
    }
  </main>
}

fn matches(card: Card, search: Str, kind: Kind?) -> Bool {
  item = card.item
  words: Text = "{item.details.name} {item.details.about} {item.owner.name} {item.holder.name}"
  (kind is none or kind == item.details.kind) and text_search.contains(words, search.trim())
}

view Filters(edit search: Text, edit kind: Kind?) {
  <div class="filters">
    <input type="search" aria-label="Search" placeholder="Search" value={edit @search}/>
    <div class="kinds" role="group" aria-label="Kind of gear">
      <button class="small" aria-pressed={@kind is none} on.click={@kind = none}>"All"</button>
      for choice in Kind.all {
        <button class="small" aria-pressed={@kind == choice} on.click={@kind = choice}>
          {choice.label}
        </button>
      }
    </div>
  </div>
}

view Tile(card: Card) {
  live item = card.item

  <li class="card tile">
    <Drawing kind={@item.details.kind}/>
    <div class="words">
      <h3><a class="covering" href="/items/{card.id}">{@item.details.name}</a></h3>
      <p class="muted">
        "{wording.whose(card)} · until {wording.day(date_for_me(card), card.today)}"
      </p>
      <div class="row">
        if my_request(card) is not none {
          <span class="badge primary">"You've asked"</span>
        } else {
          <TurnBadge card={card}/>
        }
        <LineBadge card={card}/>
        <TimeLeftBadge card={card}/>
        <PassingOnBadge may_pass_on={@item.terms.may_pass_on}/>
      </div>
    </div>
  </li>
}

view TakenRow(card: Card) {
  live item = card.item

  <li class="thumbnail-row">
    <Drawing kind={@item.details.kind}/>
    <div>
      <a class="covering" href="/items/{card.id}">{@item.details.name}</a>
      <p class="muted">
        "{wording.whose(card)} · "
        if @item.stage == :promised {
          "promised"
        } else {
          "due {wording.day(@item.due, card.today)}"
        }
      </p>
      <LineBadge card={card}/>
    </div>
  </li>
}
