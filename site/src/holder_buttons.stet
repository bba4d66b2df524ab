// What the parent who has an item can do: pass it on, keep it, bring it home, or think again.
import calls { Seen }
import icons { Icon }
import widgets/dialog
import ../../src/cards { Card, Summary }
import ../../src/holding
import ./form_dialog { FormButtons, FormDialog }
import ./loan_fields { HandoverField, UntilField }
import ./my_part { has_time_to_gain }
import ./wording

// These are arranged as `AskerButtons` are, and for the same reasons.
pub view HolderButtons(card: Card) {
  live decision = calls.deciding_on(card.item)

  <PassOnButton card={card} seen={@decision.seen}/>
  <GiveBackButton card={card} seen={@decision.seen}/>
  <KeepLongerButton card={card}/>
  <KeepButton card={card} seen={@decision.seen}/>
  <CallOffButton card={card} seen={@decision.seen}/>
}

view PassOnButton(card: Card, seen: Seen<Summary>) {
  action pass_on() {
    skip if running

    due = wording.day(card.item.due, card.today)
    who_next = if card.line.size > 0 {
      "Those in its line each get a turn to ask, and you say yes or no."
    } else {
      "You choose who has it next."
    }

    detail: Text =
      "It goes on the board until {due}, on {card.item.owner.name}'s conditions. {who_next}"
    if await dialog.confirm("Finished with it?", detail: detail, accept: "Put it on the board") {
      await Server.holding.pass_on(seen)
    }
  }

  if card.item.stage == :in_use and card.allowed.has(:pass_on) {
    <button class="primary" on.click={pass_on()}><Icon name={icons.repeat}/>"Pass it on"</button>
  }
}

view GiveBackButton(card: Card, seen: Seen<Summary>) {
  var is_open = false

  if card.item.stage != :going_home and card.allowed.has(:bring_home) {
    <button on.click={@is_open = true}><Icon name={icons.house}/>"Give it back"</button>
  }
  if @is_open {
    <FormDialog title="Give it back to {card.item.owner.name}" on.close={@is_open = false}>
      <form
        on.submit={
          await Server.holding.bring_home(seen, form)
          @is_open = false
        }
      >
        <HandoverField name="note"/>
        <FormButtons submit="Tell {card.item.owner.name}" on.cancel={@is_open = false}/>
      </form>
    </FormDialog>
  }
}

// This has a decision of its own, so a change stops it even after stopping another button.
view KeepLongerButton(card: Card) {
  live decision = calls.deciding_on(card.item)
  var is_open = false

  latest = card.latest_due else return

  if card.allowed.has(:keep_longer) and has_time_to_gain(card) {
    <button on.click={@is_open = true}><Icon name={icons.calendar_plus}/>"Keep it longer"</button>
  }
  if @is_open {
    <FormDialog title="Keep it longer" on.close={@is_open = false}>
      <form
        on.submit={
          await Server.holding.keep_longer(@decision.seen, form)
          @is_open = false
        }
      >
        <p>
          "Your date is {wording.day(card.item.due, card.today)}. It moves at once, and we'll tell {card.item.owner.name}."
        </p>
        <UntilField latest={latest} today={card.today}/>
        <FormButtons submit="Move the date" on.cancel={@is_open = false}/>
      </form>
    </FormDialog>
  }
}

view KeepButton(card: Card, seen: Seen<Summary>) {
  action keep() {
    skip if running

    if card.item.asks.is_empty()
        or await dialog.confirm("Say no to everyone who has asked?", accept: "Take it off") {
      await Server.holding.keep(seen)
    }
  }

  if card.item.stage == :on_offer { <button on.click={keep()}>"Take it off the board"</button> }
  if card.item.stage == :going_home { <button on.click={keep()}>"I still need it"</button> }
}

view CallOffButton(card: Card, seen: Seen<Summary>) {
  if card.item.stage == :promised {
    <button on.click={await Server.holding.call_off(seen)}>"Call it off"</button>
  }
}
