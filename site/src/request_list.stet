// The parents who are asking for an item, for its holder to choose from.
import avatar { Avatar }
import calls
import ../../src/cards { Ask, Card }
import ../../src/holding
import ./form_dialog { FormButtons, FormDialog }
import ./loan_fields { HandoverField }
import ./wording

pub view RequestList(card: Card) {
  if card.item.handover is not none { <h3>"Also asking"</h3> }
  <ul class="list requests">
    for ask in card.item.asks key ask.parent.id { <RequestRow card={card} ask={ask}/> }
  </ul>
}

view RequestRow(card: Card, ask: Ask) {
  live name = ask.parent.name
  live decision = calls.deciding_on(ask)
  var is_accepting = false

  <li>
    <Avatar name={@name}/>
    <div>
      <strong>"{@name}, until {wording.day(ask.until, card.today)}"</strong>
      if not ask.message.is_blank() { <p class="muted typed">{ask.message}</p> }
    </div>
    <span class="row">
      if card.allowed.has(:accept) {
        <button
          class="small primary"
          aria-label="Say yes to {@name}"
          on.click={@is_accepting = true}
        >
          "Say yes"
        </button>
      }
      <button
        class="small ghost"
        aria-label="Not this time, {@name}"
        on.click={await Server.holding.decline(card.id, @decision.seen)}
      >
        "Not this time"
      </button>
    </span>
    if @is_accepting {
      <FormDialog title="Promise it to {@name}" on.close={@is_accepting = false}>
        <form on.submit={await Server.holding.accept(card.id, @decision.seen, form)}>
          <HandoverField name="reply"/>
          <FormButtons submit="Promise it" on.cancel={@is_accepting = false}/>
        </form>
      </FormDialog>
    }
  </li>
}
