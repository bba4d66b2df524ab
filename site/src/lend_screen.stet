// The form for putting something new on the board.
import editing { Draft }
import router
import ../../src/classes
import ../../src/item { Details }
import ../../src/owning
import ./item_fields { DetailsFields, TermsFields }
import ./layout { Shell }

view LendScreen() at "/lend" in Shell {
  live today = await Server.classes.today()
  var draft = Draft<Details>.blank()

  <title>"Lend something"</title>
  <main class="flow narrow">
    <h1>"Lend something"</h1>
    <form
      class="card"
      edits={edit @draft}
      key={1}
      on.submit={
        id = await Server.owning.add(form)
        router.push("/items/{id}")
      }
    >
      <DetailsFields details={edit @draft}/>
      <h2>"Your conditions"</h2>
      <TermsFields today={@today}/>
      <footer>
        <button class="primary">"Put it on the board"</button>
        <button type="button" class="ghost" on.click={router.push("/")}>"Cancel"</button>
      </footer>
    </form>
  </main>
}
