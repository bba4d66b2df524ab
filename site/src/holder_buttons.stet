// What the parent who has an item can do: pass it on, keep it, bring it home, or think again.
import calls
import icons { Icon }
import widgets/dialog
import ../../src/cards { Card }
import ../../src/holding
import ./form_dialog { FormButtons, FormDialog }
import ./loan_fields { HandoverField, UntilField }
import ./my_part { has_time_to_gain }
import ./wording

pub view HolderButtons(card: Card) {
  live item = card.item
  live decision = calls.deciding_on(card.item)
  var is_returning = false

  action pass_on() {
    skip if running

    due = wording.day(@item.due, card.today)
    who_next = if card.line.size > 0 {
      "Those in its line each get a turn to ask, and you say yes or no."
    } else {
      "You choose who has it next."
    }

    detail: Text =
      "It goes on the board until {due}, on {@item.owner.name}'s conditions. {who_next}"
    if await dialog.confirm("Finished with it?", detail: detail, accept: "Put it on the board") {
      await Server.holding.pass_on(@decision.seen)
    }
  }

  action keep() {
    skip if running

    if @item.asks.is_empty()
        or await dialog.confirm("Say no to everyone who has asked?", accept: "Take it off") {
      await Server.holding.keep(@decision.seen)
    }
  }

  if @item.stage == :in_use and card.allowed.has(:pass_on) {
    <button class="primary" on.click={pass_on()}><Icon name={icons.repeat}/>"Pass it on"</button>
  }
  if @item.stage != :going_home and card.allowed.has(:bring_home) {
    <button on.click={@is_returning = true}><Icon name={icons.house}/>"Give it back"</button>
  }
  <KeepLongerButton card={card}/>
  if @item.stage == :on_offer { <button on.click={keep()}>"Take it off the board"</button> }
  if @item.stage == :going_home { <button on.click={keep()}>"I still need it"</button> }
  if @item.stage == :promised {
    <button on.click={await Server.holding.call_off(@decision.seen)}>"Call it off"</button>
  }
  if @is_returning {
    <FormDialog title="Give it back to {@item.owner.name}" on.close={@is_returning = false}>
      <form
        on.submit={
          await Server.holding.bring_home(@decision.seen, form)
          @is_returning = false
        }
      >
        <HandoverField name="note"/>
        <FormButtons submit="Tell {@item.owner.name}" on.cancel={@is_returning = false}/>
      </form>
    </FormDialog>
  }
}

// An open form outlasts its button, so that the server can say why it's refused.
view KeepLongerButton(card: Card) {
  live decision = calls.deciding_on(card.item)
  var is_open = false

  latest = card.latest_due else return

  if card.allowed.has(:keep_longer) and has_time_to_gain(card) {
    <button on.click={@is_open = true}><Icon name={icons.calendar_plus}/>"Keep it longer"</button>
  }
  if @is_open {
    <FormDialog title="Keep it longer" on.close={@is_open = false}>
      <form
        on.submit={
          await Server.holding.keep_longer(@decision.seen, form)
          @is_open = false
        }
      >
        <p>
          "Your date is {wording.day(card.item.due, card.today)}. It moves at once, and we'll tell {card.item.owner.name}."
        </p>
        <UntilField latest={latest} today={card.today}/>
        <FormButtons submit="Move the date" on.cancel={@is_open = false}/>
      </form>
    </FormDialog>
  }
}
