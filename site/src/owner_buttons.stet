// What an owner can do: set the conditions, give more time, ask for an item, and welcome it home.
import calls
import router
import widgets/dialog
import ../../src/cards { Card }
import ../../src/owning
import ./form_dialog { FormButtons, FormDialog }
import ./item_fields { TermsFields }
import ./layout { Field }
import ./wording

pub view OwnerButtons(card: Card) {
  if card.allowed.has(:set_terms) { <SetTermsButton card={card}/> }
  if card.allowed.has(:welcome_home) { <WelcomeHomeButton card={card}/> }
  if card.allowed.has(:extend) { <ExtendButton card={card}/> }
  if card.allowed.has(:recall) and card.item.stage != :going_home { <RecallButton card={card}/> }
}

view SetTermsButton(card: Card) {
  live decision = calls.deciding_on(card.item)
  live is_offered = card.item.stage == :on_offer
  var is_open = false

  <button class.primary={not @is_offered} on.click={@is_open = true}>
    if @is_offered { "Change the conditions" } else { "Lend it again" }
  </button>
  if @is_open {
    <FormDialog title="Your conditions" on.close={@is_open = false}>
      <form
        on.submit={
          await Server.owning.set_terms(@decision.seen, form)
          @is_open = false
        }
      >
        <TermsFields today={card.today} last={card.item.terms}/>
        <FormButtons submit="Offer it" on.cancel={@is_open = false}/>
      </form>
    </FormDialog>
  }
}

view WelcomeHomeButton(card: Card) {
  live decision = calls.deciding_on(card.item)

  action welcome_home() {
    skip if running

    var detail: Text = "This ends {card.item.holder.name}'s loan."
    if card.item.goes_once_home {
      detail.add(" The item and its history will then be removed.")
    }

    if await dialog.confirm(
      "Is it back in your hands?",
      detail: detail,
      accept: "Yes, I have it",
      decline: "Not yet",
    ) {
      goes = card.item.goes_once_home
      await Server.owning.welcome_home(@decision.seen)
      if goes { router.replace("/") }
    }
  }

  <button class.primary={card.item.stage == :going_home} on.click={welcome_home()}>
    "It's back with me"
  </button>
}

view ExtendButton(card: Card) {
  live decision = calls.deciding_on(card.item)
  var is_open = false

  <button class="ghost" on.click={@is_open = true}>"Give more time"</button>
  if @is_open {
    <FormDialog title="Give {card.item.holder.name} more time" on.close={@is_open = false}>
      <form
        on.submit={
          await Server.owning.extend(@decision.seen, form)
          @is_open = false
        }
      >
        <p>
          "Their date is {wording.day(card.item.due, card.today)}. Once you've moved it, you can't move it back."
        </p>
        <Field label="New date" name="back_by" type="date" required/>
        <FormButtons submit="Move the date" on.cancel={@is_open = false}/>
      </form>
    </FormDialog>
  }
}

view RecallButton(card: Card) {
  live decision = calls.deciding_on(card.item)

  action recall() {
    skip if running

    detail: Text = "We'll tell {card.item.holder.name}, and it won't be passed on any further."
    if await dialog.confirm("Need it sooner?", detail: detail, accept: "Ask for it") {
      await Server.owning.set_wanted_back(@decision.seen, true)
    }
  }

  if card.item.is_wanted_back {
    <button class="ghost" on.click={await Server.owning.set_wanted_back(@decision.seen, false)}>
      "No hurry after all"
    </button>
  } else {
    <button class="ghost" on.click={recall()}>"Ask for it back"</button>
  }
}
