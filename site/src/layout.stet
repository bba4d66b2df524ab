// What the screens share.
import avatar { Avatar }
import icons { Icon }
import router
import widgets/dialog
import widgets/menus
import widgets/toasts
import ../../src/account
import ../../src/board
import ../../src/classes
import ../../src/updates
import ./sign_in { SignInAgain }

// Goes around every screen.
pub view Layout(children: view()) {
  <title>"Back Before the Next Baby"</title>
  if Server.session_ended { <SignInAgain/> }

  // An invisible screen keeps its typing and its scroll position.
  <div class.signed-out={Server.session_ended}>children()</div>
  <dialog.ConfirmDialog/>
  <toasts.ToastList/>

  // The last title wins, and the screen's may be private.
  if Server.session_ended { <title>"Sign in again"</title> }
}

// Goes around the screens that need an account.
pub view Shell(children: view()) in Layout {
  live name = await Server.account.my_name()
  live is_staff = await Server.account.is_staff()
  live am_settling_up = await Server.classes.am_settling_up()
  live to_do = await Server.board.to_do()
  live unread = await Server.updates.unread()

  // Shows what the rest of the class has done meanwhile.
  task live { await Server.follow_changes() }

  // "Due tomorrow" goes out of date without anyone changing anything.
  task follow_the_date {
    loop {
      await sleep(15m)
      Server.refresh()
    }
  }

  <div class="shell">
    <header>
      <a class="brand" href="/" aria-label="Back Before the Next Baby">
        <Icon name={icons.baby}/><span>"Back Before the Next Baby"</span>
      </a>
      <nav>
        <NavLink to="" icon={icons.layout_grid}>
          if @am_settling_up { "Settling up" } else { "Board" }
        </NavLink>
        <NavLink to="borrowing" icon={icons.hand_heart} count={@to_do.borrowing}>
          "Borrowing"
        </NavLink>
        <NavLink to="lending" icon={icons.tag} count={@to_do.lending}>"Lending"</NavLink>
        <NavLink to="updates" icon={icons.bell} count={@unread}>"Updates"</NavLink>
        if not @am_settling_up { <NavLink to="class" icon={icons.users}>"Class"</NavLink> }
      </nav>
      <div class="row">
        <menus.Menu aria-label="Account menu" class="plain">
          view label() { <Avatar name={@name}/> }
          <menus.MenuLink href="/account">"Your account"</menus.MenuLink>
          if @is_staff { <menus.MenuLink href="/people">"People"</menus.MenuLink> }
          <menus.MenuItem on.click={Server.sign_out("/")}>"Sign out"</menus.MenuItem>
        </menus.Menu>
      </div>
    </header>
    children()
  </div>
}

view NavLink(to: Str, icon: icons.Drawing, count: Int = 0, children: view()) {
  live is_current = (router.segments().first() else "") == to

  <a
    href={if to.is_empty() { "/" } else { "/{to}" }}
    aria-current={if @is_current { "page" }}
    title={if count > 0 { "{count} for you to look at" }}
  >
    <Icon name={icon}/>
    children()
    if count > 0 { <span class="count" aria-hidden="true">"{count}"</span> }
  </a>
}

// Goes around the small screens that a visitor can open.
pub view Plain(children: view()) in Layout { <main class="flow narrow">children()</main> }

// An input and its label. If what's typed is refused, Stet puts the reason after the label, inside
// the div.
pub view Field(label: Str, ...input) {<div><label>{label} <input .../></label></div>}
