// The class's code, and the parents who are in it.
import avatar { Avatar }
import browser
import icons { Icon }
import widgets/dialog
import widgets/toasts
import ../../src/classes { Classmate, MyClass }
import ./layout { Shell }

view ClassScreen() at "/class" in Shell {
  live my_class = await Server.classes.mine()

  <title>{@my_class.name}</title>
  <main class="flow narrow">
    <header>
      <hgroup>
        <h1>{@my_class.name}</h1>
        <p>{@my_class.parents.size.with_noun("parent", "parents")}</p>
      </hgroup>
    </header>
    <Invitation my_class={@my_class}/>
    <ul class="list">
      for parent in @my_class.parents { <ClassmateRow parent={parent}/> }
    </ul>
  </main>
}

view Invitation(my_class: MyClass) {
  action copy_link() {
    skip if running

    if await Clipboard.write("{window.origin}/join#{my_class.code}") {
      toasts.show("Copied. Paste it into your class's group chat.", kind: :success)
    } else {
      toasts.show("Your browser wouldn't copy it. Share the code instead.", kind: :warning)
    }
  }

  action renew_code() {
    skip if running

    detail = "The old code and its links will stop working. Everyone who has joined stays."
    if await dialog.confirm("Change the code?", detail: detail, accept: "Change it") {
      await Server.classes.renew_code()
    }
  }

  <div class="card stack">
    <h2>"Invite the others"</h2>
    <p class="muted">
      "Anyone with this code can join and see the board, so keep it within the class."
    </p>
    <p class="class-code">{my_class.code}</p>
    <div class="row">
      <button class="primary" on.click={copy_link()}>
        <Icon name={icons.link}/>"Copy an invitation link"
      </button>
      if my_class.am_organiser {
        <button class="ghost" on.click={renew_code()}>"Change the code"</button>
      }
    </div>
  </div>
}

view ClassmateRow(parent: Classmate) {
  <li>
    <Avatar name={parent.name}/>
    <div class="classmate">
      {parent.name}
      if parent.is_me { " (you)" }
    </div>
    if parent.is_organiser { <span class="badge">"Organiser"</span> }
  </li>
}
