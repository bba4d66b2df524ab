// What a parent who wants an item can do: wait, ask, think again, and confirm that they have it.
import calls { Seen }
import widgets/dialog
import ../../src/borrowing
import ../../src/cards { Card, Summary }
import ../../src/waiting
import ./form_dialog { FormButtons, FormDialog }
import ./loan_fields { MessageField, UntilField }
import ./my_part { my_request }

// Each view decides whether to show its button, so that an open dialog outlasts that, and the
// server can say why it's too late. They share a decision, so that one change stops only one press.
pub view AskerButtons(card: Card) {
  live decision = calls.deciding_on(card.item)

  <ReceiveButton card={card} seen={@decision.seen}/>
  <AskButton card={card} seen={@decision.seen}/>
  <JoinLineButton card={card} seen={@decision.seen}/>
  <WithdrawButton card={card} seen={@decision.seen}/>
  <LeaveLineButton card={card} seen={@decision.seen}/>
}

view ReceiveButton(card: Card, seen: Seen<Summary>) {
  action receive() {
    skip if running

    question: Text = "Has {card.item.holder.name} handed it to you?"
    detail: Text = "From now on it's in your name, on {card.item.owner.name}'s conditions."
    if await dialog.confirm(
      question,
      detail: detail,
      accept: "Yes, I have it",
      decline: "Not yet",
    ) {
      await Server.borrowing.receive(seen)
    }
  }

  if card.allowed.has(:receive) {
    <button class="primary" on.click={receive()}>"I've got it"</button>
  }
}

view AskButton(card: Card, seen: Seen<Summary>) {
  live my_ask = my_request(card)
  var is_open = false

  if card.allowed.has(:ask) {
    <button class.primary={@my_ask is none} on.click={@is_open = true}>
      if @my_ask is none { "Ask to borrow it" } else { "Change my request" }
    </button>
  }
  if @is_open {
    <FormDialog title="Ask {card.item.holder.name} for it" on.close={@is_open = false}>
      // allow(unchecked-edit): The date is only a suggestion, and a request replaces the last.
      <form
        on.submit={
          await Server.borrowing.ask(seen, form)
          @is_open = false
        }
      >
        <UntilField
          latest={card.item.due}
          today={card.today}
          value="{@my_ask?.until else card.item.due}"
        />
        <MessageField
          label="A message, if you like"
          name="message"
          value={@my_ask?.message else ""}
        />
        <FormButtons submit="Send my request" on.cancel={@is_open = false}/>
      </form>
    </FormDialog>
  }
}

view JoinLineButton(card: Card, seen: Seen<Summary>) {
  // The parent that it's promised to may join, but has no need to.
  if card.allowed.has(:join_line) and not card.allowed.has(:receive) {
    <button class="primary" on.click={await Server.waiting.join(seen)}>"Join the line"</button>
  }
}

view WithdrawButton(card: Card, seen: Seen<Summary>) {
  if card.allowed.has(:receive) or my_request(card) is not none {
    <button on.click={await Server.borrowing.withdraw(seen)}>"I don't need it now"</button>
  } else if card.item.ask_by is not none {
    <button on.click={await Server.borrowing.withdraw(seen)}>"Not this time"</button>
  }
}

view LeaveLineButton(card: Card, seen: Seen<Summary>) {
  action leave_line() {
    skip if running

    detail = if card.line.kept_for?.is_me == true {
      "You'll lose your place and your turn, with any request or promise."
    } else {
      "You'll lose your place."
    }

    if await dialog.confirm("Leave the line?", detail: detail, accept: "Leave it") {
      await Server.waiting.leave(seen)
    }
  }

  if card.allowed.has(:leave_line) {
    <button class="ghost" on.click={leave_line()}>"Leave the line"</button>
  }
}
