// One item: where it goes next, its owner's conditions, and the hands that it has been through.
import icons { Icon }
import locale
import ../../src/board
import ../../src/cards { Summary }
import ./drawings { Drawing }
import ./layout { Shell }
import ./owner_menu { OwnerMenu }
import ./wording

view ItemScreen(id: Text) at "/items/{id}" in Shell {
  live card = await Server.board.one(id)
  live details = @card.item.details

  <title>{@details.name}</title>
  <main class="flow">
    <div class="heading">
      <Drawing kind={@details.kind}/>
      <div class="words">
        <h1>{@details.name}</h1>
        <p class="muted">{wording.whose(@card)}</p>
        if not @details.about.is_blank() { <p class="typed">{@details.about}</p> }
      </div>
      if @card.allowed.has(:describe) { <OwnerMenu card={@card}/> }
    </div>
    <div class="panels">
      <ConditionsTag item={@card.item}/>
    </div>
  </main>
}

// This looks like a luggage tag, since it goes wherever the item does.
view ConditionsTag(item: Summary) {
  <aside class="tag">
    <h2>
      if item.owner.is_me { "Your conditions" } else { "{item.owner.name}'s conditions" }
    </h2>
    <ul>
      <li><Icon name={icons.calendar_heart}/>"Home by {locale.date(item.terms.back_by, :long)}"</li>
      if item.terms.may_pass_on {
        <li><Icon name={icons.repeat}/>"Can be passed on within the class"</li>
      } else {
        <li><Icon name={icons.house}/>"No passing on: straight home afterwards"</li>
      }
      if not item.terms.care.is_blank() {
        <li class="typed"><Icon name={icons.hand_heart}/>{item.terms.care}</li>
      }
    </ul>
    <small>"These travel with it, whoever has it."</small>
  </aside>
}
