// The menu with which an owner describes an item or removes it.
import calls
import editing { Draft }
import icons { Icon }
import router
import widgets/dialog
import widgets/menus
import ../../src/cards { Card }
import ../../src/owning
import ./form_dialog { FormButtons, FormDialog }
import ./item_fields { DetailsFields }

pub view OwnerMenu(card: Card) {
  live decision = calls.deciding_on(card.item)
  var is_describing = false

  action remove() {
    skip if running

    detail = "Its history goes too, with its line and any requests for it."
    if await dialog.confirm(
      "Remove {card.item.details.name}?",
      detail: detail,
      accept: "Remove it",
      is_destructive: true,
    ) {
      await Server.owning.remove(@decision.seen)
      router.replace("/")
    }
  }

  <menus.Menu aria-label="More" class="icon">
    view label() { <Icon name={icons.ellipsis}/> }
    <menus.MenuItem on.click={@is_describing = true}>"Edit the description"</menus.MenuItem>
    if card.allowed.has(:remove) {
      <menus.MenuItem on.click={remove()}>"Remove"</menus.MenuItem>
    }
  </menus.Menu>
  if @is_describing {
    <DescribeDialog card={card} on.close={@is_describing = false}/>
  }
}

view DescribeDialog(card: Card, on.close) {
  var draft = Draft.of(card.item.details)

  <FormDialog title="Edit the description" on.close={on.close()}>
    <form
      edits={edit @draft}
      key={card.id}
      on.submit={
        await Server.owning.describe(card.id, form)
        on.close()
      }
    >
      <DetailsFields details={edit @draft}/>
      <FormButtons submit="Save" on.cancel={on.close()}/>
    </form>
  </FormDialog>
}
