// One item: where it goes next, its owner's conditions, and the hands that it has been through.
import icons { Icon }
import locale
import ../../src/board
import ../../src/cards { Card, Person, Summary }
import ./asker_buttons { AskerButtons }
import ./badges { TimeLeftBadge }
import ./chain_of_hands { ChainOfHands, PastChains }
import ./drawings { Drawing }
import ./holder_buttons { HolderButtons }
import ./layout { Shell }
import ./line_panel { LinePanel }
import ./next_step
import ./owner_buttons { OwnerButtons }
import ./owner_menu { OwnerMenu }
import ./request_list { RequestList }
import ./wording

view ItemScreen(id: Text) at "/items/{id}" in Shell {
  live card = await Server.board.one(id)
  live details = @card.item.details

  <title>{@details.name}</title>
  <main class="flow">
    <div class="heading">
      <Drawing kind={@details.kind}/>
      <div class="words">
        <h1>{@details.name}</h1>
        <p class="muted">{wording.whose(@card)}</p>
        if not @details.about.is_blank() { <p class="typed">{@details.about}</p> }
      </div>
      if @card.allowed.has(:describe) { <OwnerMenu card={@card}/> }
    </div>
    <div class="panels">
      <NextStepPanel card={@card}/>
      <ConditionsTag item={@card.item} is_unsettled={@card.is_unsettled}/>
      <LinePanel card={@card}/>
      <ChainOfHands card={@card}/>
      <PastChains card={@card}/>
    </div>
  </main>
}

view NextStepPanel(card: Card) {
  live step = next_step.of(card)

  <div class="card stack next-step">
    <div class="row">
      <hgroup><h2>{@step.headline}</h2><p>{@step.detail}</p></hgroup>
      if card.item.stage != :at_home { <TimeLeftBadge card={card}/> }
    </div>
    if card.item.handover is some(handover) {
      <Message from={handover.receiver} text={handover.message}/>
      <Message from={card.item.holder} text={handover.reply}/>
    }
    <Message from={card.item.holder} text={card.return_note}/>
    if card.item.holder.is_me and not card.item.asks.is_empty() { <RequestList card={card}/> }
    <div class="row buttons">
      if card.item.owner.is_me { <OwnerButtons card={card}/> }
      if card.item.holder.is_me { <HolderButtons card={card}/> }
      <AskerButtons card={card}/>
    </div>
  </div>
}

view Message(from: Person, text: Str) {
  if not text.is_blank() {
    <p class="message typed" class.mine={from.is_me}><strong>"{from.name}: "</strong>{text}</p>
  }
}

// This looks like a luggage tag, since it goes wherever the item does.
view ConditionsTag(item: Summary, is_unsettled: Bool) {
  <aside class="tag">
    <h2>
      if item.owner.is_me { "Your conditions" } else { "{item.owner.name}'s conditions" }
    </h2>
    <ul>
      <li><Icon name={icons.calendar_heart}/>"Home by {locale.date(item.terms.back_by, :long)}"</li>
      if item.terms.may_pass_on and is_unsettled {
        <li><Icon name={icons.house}/>"No passing on for now: it can only go home"</li>
      } else if item.terms.may_pass_on {
        <li><Icon name={icons.repeat}/>"Can be passed on within the class"</li>
      } else {
        <li><Icon name={icons.house}/>"No passing on: straight home afterwards"</li>
      }
      if not item.terms.care.is_blank() {
        <li class="typed"><Icon name={icons.hand_heart}/>{item.terms.care}</li>
      }
    </ul>
    <small>
      "These travel with it, whoever has it."
      if item.due < item.terms.back_by {
        " This loan ends sooner, on {locale.date(item.due, :long)}."
      }
    </small>
  </aside>
}
