// What a parent who wants an item can do: wait, ask, think again, and confirm that they have it.
import calls
import widgets/dialog
import ../../src/borrowing
import ../../src/cards { Card }
import ../../src/waiting
import ./form_dialog { FormButtons, FormDialog }
import ./loan_fields { MessageField, UntilField }
import ./my_part { my_request }

pub view AskerButtons(card: Card) {
  live item = card.item
  live decision = calls.deciding_on(card.item)
  live my_ask = my_request(card)
  var is_asking = false

  action receive() {
    skip if running

    question: Text = "Has {@item.holder.name} handed it to you?"
    detail: Text = "From now on it's in your name, on {@item.owner.name}'s conditions."
    if await dialog.confirm(
      question,
      detail: detail,
      accept: "Yes, I have it",
      decline: "Not yet",
    ) {
      await Server.borrowing.receive(@decision.seen)
    }
  }

  action leave_line() {
    skip if running

    detail = if card.line.kept_for?.is_me == true {
      "You'll lose your place and your turn, with any request or promise."
    } else {
      "You'll lose your place."
    }

    if await dialog.confirm("Leave the line?", detail: detail, accept: "Leave it") {
      await Server.waiting.leave(@decision.seen)
    }
  }

  if card.allowed.has(:receive) {
    <button class="primary" on.click={receive()}>"I've got it"</button>
  } else if card.allowed.has(:ask) {
    <button class.primary={@my_ask is none} on.click={@is_asking = true}>
      if @my_ask is none { "Ask to borrow it" } else { "Change my request" }
    </button>
  } else if card.allowed.has(:join_line) {
    <button class="primary" on.click={await Server.waiting.join(@decision.seen)}>
      "Join the line"
    </button>
  }
  if card.allowed.has(:receive) or @my_ask is not none {
    <button on.click={await Server.borrowing.withdraw(@decision.seen)}>
      "I don't need it now"
    </button>
  } else if @item.ask_by is not none {
    <button on.click={await Server.borrowing.withdraw(@decision.seen)}>"Not this time"</button>
  }
  if card.allowed.has(:leave_line) {
    <button class="ghost" on.click={leave_line()}>"Leave the line"</button>
  }
  if @is_asking {
    <FormDialog title="Ask {@item.holder.name} for it" on.close={@is_asking = false}>
      // allow(unchecked-edit): The date is only a suggestion, and a request replaces the last.
      <form
        on.submit={
          await Server.borrowing.ask(@decision.seen, form)
          @is_asking = false
        }
      >
        <UntilField latest={@item.due} today={card.today} value="{@my_ask?.until else @item.due}"/>
        <MessageField
          label="A message, if you like"
          name="message"
          value={@my_ask?.message else ""}
        />
        <FormButtons submit="Send my request" on.cancel={@is_asking = false}/>
      </form>
    </FormDialog>
  }
}
