// Where a parent with no class joins one or starts one.
import locale
import router
import ../../src/classes
import ./layout { Field, Layout }

// An invitation is /join#CODE. A browser doesn't send what follows the #, so it stays out of logs.
view JoinScreen() at "/join" in Layout {
  live class_name = await Server.classes.my_class_name()

  task leave_once_joined {
    run while @class_name is not none

    router.replace("/")
  }

  if @class_name is none { <FindYourClass/> }
}

pub view FindYourClass() {
  <title>"Find your class"</title>
  <main class="flow narrow">
    <header>
      <hgroup>
        <h1>"Find your class"</h1>
        <p>"Each class has its own board, which only its parents can see."</p>
      </hgroup>
    </header>
    // allow(unchecked-edit): The code comes from the invitation link, and replaces nothing.
    <form class="card" on.submit={await Server.classes.join(form)}>
      <h2>"Someone gave me a code"</h2>
      <Field
        label="Class code"
        name="code"
        value={router.fragment()}
        placeholder="XXXX-XXXX-XXXX"
        required
        autocomplete="off"
      />
      <footer><button class="primary">"Join the class"</button></footer>
    </form>
    <form class="card" on.submit={await Server.classes.start(locale.zone_name() else "UTC", form)}>
      <h2>"I'm the first one here"</h2>
      <Field label="Class name" name="name" placeholder="Tuesday Buggy Fit" required/>
      <footer><button>"Start the class"</button></footer>
    </form>
    <p><button class="link" on.click={Server.sign_out("/")}>"Sign out"</button></p>
  </main>
}
