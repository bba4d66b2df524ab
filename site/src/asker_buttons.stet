// What a parent who wants an item can do: ask, think again, and confirm that they have it.
import calls
import widgets/dialog
import ../../src/borrowing
import ../../src/cards { Card }
import ./form_dialog { FormButtons, FormDialog }
import ./wording

pub view AskerButtons(card: Card) {
  live item = card.item
  live decision = calls.deciding_on(card.item)
  var is_asking = false

  action receive() {
    skip if running

    question: Text = "Has {@item.holder.name} handed it to you?"
    detail: Text = "From now on it's in your name, on {@item.owner.name}'s conditions."
    if await dialog.confirm(
      question,
      detail: detail,
      accept: "Yes, I have it",
      decline: "Not yet",
    ) {
      await Server.borrowing.receive(@decision.seen)
    }
  }

  if card.allowed.has(:receive) {
    <button class="primary" on.click={receive()}>"I've got it"</button>
  } else if card.allowed.has(:ask) and @item.asks.is_empty() {
    <button class="primary" on.click={@is_asking = true}>"Ask to borrow it"</button>
  }
  if card.allowed.has(:receive) or @item.asks.any(ask => ask.parent.is_me) {
    <button on.click={await Server.borrowing.withdraw(@decision.seen)}>
      "I don't need it now"
    </button>
  }
  if @is_asking {
    <FormDialog title="Ask {@item.holder.name} for it" on.close={@is_asking = false}>
      // allow(unchecked-edit): The date is only a suggestion for a new request.
      <form
        on.submit={
          await Server.borrowing.ask(@decision.seen, form)
          @is_asking = false
        }
      >
        <div>
          <label>
            "Until when?"
            <input name="until" type="date" value="{@item.due}" required/>
          </label>
          <small class="muted">
            "The latest you can have is {wording.day(@item.due, card.today)}."
          </small>
        </div>
        <div>
          <label>"A message, if you like" <textarea name="message"></textarea></label>
        </div>
        <FormButtons submit="Send my request" on.cancel={@is_asking = false}/>
      </form>
    </FormDialog>
  }
}
