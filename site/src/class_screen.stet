// The class's code, and the parents who are in it.
import avatar { Avatar }
import browser
import calls
import icons { Icon }
import widgets/dialog
import widgets/toasts
import ../../src/classes { Classmate, MyClass }
import ../../src/leaving
import ./layout { Shell }

view ClassScreen() at "/class" in Shell {
  live my_class = await Server.classes.mine()
  live decision = calls.deciding_on(@my_class.id)

  action leave() {
    skip if running

    detail = "Your items, their history, your requests and your places in lines will be removed."
    if await dialog.confirm(
      "Leave {@my_class.name}?",
      detail: detail,
      accept: "Leave",
      is_destructive: true,
    ) {
      await Server.leaving.leave(@decision.seen)
    }
  }

  <title>{@my_class.name}</title>
  <main class="flow narrow">
    <header>
      <hgroup>
        <h1>{@my_class.name}</h1>
        <p>{@my_class.parents.size.with_noun("parent", "parents")}</p>
      </hgroup>
    </header>
    <Invitation my_class={@my_class}/>
    <ul class="list">
      for parent in @my_class.parents {
        <ClassmateRow parent={parent} may_remove={@my_class.am_organiser and not parent.is_me}/>
      }
    </ul>
    <p><button on.click={leave()}>"Leave the class"</button></p>
  </main>
}

view Invitation(my_class: MyClass) {
  live decision = calls.deciding_on(my_class.id)

  action copy_link() {
    skip if running

    if await Clipboard.write("{window.origin}/join#{my_class.code}") {
      toasts.show("Copied. Paste it into your class's group chat.", kind: :success)
    } else {
      toasts.show("Your browser wouldn't copy it. Share the code instead.", kind: :warning)
    }
  }

  action renew_code() {
    skip if running

    detail = "The old code and its links will stop working. Everyone who has joined stays."
    if await dialog.confirm("Change the code?", detail: detail, accept: "Change it") {
      await Server.classes.renew_code(@decision.seen)
    }
  }

  <div class="card stack">
    <h2>"Invite the others"</h2>
    <p class="muted">
      "Anyone with this code can join and see the board, so keep it within the class."
    </p>
    <p class="class-code">{my_class.code}</p>
    <div class="row">
      <button class="primary" on.click={copy_link()}>
        <Icon name={icons.link}/>"Copy an invitation link"
      </button>
      if my_class.am_organiser {
        <button class="ghost" on.click={renew_code()}>"Change the code"</button>
      }
    </div>
  </div>
}

view ClassmateRow(parent: Classmate, may_remove: Bool) {
  action remove() {
    skip if running

    detail = "Their requests, their places in lines and their items at home will be removed, and the class will get a new code. Anything out on loan has still to go home."
    if await dialog.confirm(
      "Remove {parent.name}?",
      detail: detail,
      accept: "Remove them",
      is_destructive: true,
    ) {
      await Server.leaving.remove_parent(parent.id)
    }
  }

  <li>
    <Avatar name={parent.name}/>
    <div class="classmate">
      {parent.name}
      if parent.is_me { " (you)" }
    </div>
    if parent.is_organiser { <span class="badge">"Organiser"</span> }
    if may_remove {
      <button class="small ghost" aria-label="Remove {parent.name}" on.click={remove()}>
        "Remove"
      </button>
    }
  </li>
}
