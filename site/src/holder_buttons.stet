// What the parent who has an item can do: pass it on, bring it home, or change their mind.
import calls
import icons { Icon }
import widgets/dialog
import ../../src/cards { Card }
import ../../src/holding
import ./form_dialog { FormButtons, FormDialog }
import ./wording

pub view HolderButtons(card: Card) {
  live item = card.item
  live decision = calls.deciding_on(card.item)
  var is_returning = false

  action pass_on() {
    skip if running

    due = wording.day(@item.due, card.today)
    who_next = if card.line.size > 0 {
      "Those in its line each get a turn to ask, and you say yes or no."
    } else {
      "You choose who has it next."
    }

    detail: Text =
      "It goes on the board until {due}, on {@item.owner.name}'s conditions. {who_next}"
    if await dialog.confirm("Finished with it?", detail: detail, accept: "Put it on the board") {
      await Server.holding.pass_on(@decision.seen)
    }
  }

  action keep() {
    skip if running

    if @item.asks.is_empty()
        or await dialog.confirm("Say no to everyone who has asked?", accept: "Take it off") {
      await Server.holding.keep(@decision.seen)
    }
  }

  if @item.stage == :in_use and card.allowed.has(:pass_on) {
    <button class="primary" on.click={pass_on()}><Icon name={icons.repeat}/>"Pass it on"</button>
  }
  if @item.stage != :going_home and card.allowed.has(:bring_home) {
    <button on.click={@is_returning = true}><Icon name={icons.house}/>"Give it back"</button>
  }
  if @item.stage == :on_offer { <button on.click={keep()}>"Take it off the board"</button> }
  if @item.stage == :going_home { <button on.click={keep()}>"I still need it"</button> }
  if @item.stage == :promised {
    <button on.click={await Server.holding.call_off(@decision.seen)}>"Call it off"</button>
  }
  if @is_returning {
    <FormDialog title="Give it back to {@item.owner.name}" on.close={@is_returning = false}>
      <form
        on.submit={
          await Server.holding.bring_home(@decision.seen, form)
          @is_returning = false
        }
      >
        <div>
          <label>
            "When will you hand it over?"
            <textarea name="note" placeholder="I'll bring it to the next class"></textarea>
          </label>
        </div>
        <FormButtons submit="Tell {@item.owner.name}" on.cancel={@is_returning = false}/>
      </form>
    </FormDialog>
  }
}
