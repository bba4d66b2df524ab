// What a visitor sees: what the app is for, beside the form for signing in.
import icons { Icon }
import ../../share/kinds { Kind }
import ./drawings { Drawing }
import ./sign_in { SignInForm }

pub view Welcome() {
  <main class="welcome">
    <div class="stack">
      <div class="gear">
        for kind in [Kind.carrying, Kind.bathing, Kind.wheels, Kind.sleeping] {
          <Drawing kind={kind}/>
        }
      </div>
      <h1>"Back Before the Next Baby"</h1>
      <p class="lead">
        "Babies outgrow things in weeks. Lend yours round the class, and know that it's coming home."
      </p>
    </div>
    <SignInForm/>
    <ul class="promises">
      <li>
        <Icon name={icons.calendar_heart}/>
        "You set the return date, and whether it can be passed on."
      </li>
      <li><Icon name={icons.repeat}/>"Finished early? Hand it straight to the next parent."</li>
      <li><Icon name={icons.route}/>"See every pair of hands that it has been through."</li>
    </ul>
  </main>
}
