// What a removed parent sees in place of the class, until their last item is home.
import ../../src/board
import ./my_gear_screens { GearGroup }

pub view SettlingUp(reason: Str) {
  live gear = Server.board.mine()

  <title>"Settling up"</title>
  <main class="flow">
    <header>
      <hgroup>
        <h1>{reason}</h1>
        <p>"Once everything here is back with its owner, you can start or join a class."</p>
      </hgroup>
    </header>
    if @gear is some(unsettled) {
      <GearGroup title="Still to go home" cards={unsettled.holding + unsettled.own}/>
    }
  </main>
}
