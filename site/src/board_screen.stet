// The first screen, which is the class's board.
import locale
import ../../src/classes
import ./layout { Field, Layout }

view BoardScreen() at "/" in Layout {
  live class_name = await Server.classes.my_class_name()

  if @class_name is some(name) {
    <h1>{name}</h1>
  } else {
    <form on.submit={await Server.classes.start(locale.zone_name() else "UTC", form)}>
      <Field label="Class name" name="name" required/>
      <button>"Start the class"</button>
    </form>
  }
  <button on.click={Server.sign_out("/")}>"Sign out"</button>
}
