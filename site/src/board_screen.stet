// The first screen, which is the class's board.
import ../../src/classes
import ./layout { Shell }

view BoardScreen() at "/" in Shell {
  live my_class = await Server.classes.mine()

  <main class="flow"><h1>{@my_class.name}</h1></main>
}
