// What the screens share.
import avatar { Avatar }
import icons { Icon }
import router
import widgets/dialog
import widgets/menus
import widgets/toasts
import widgets/tooltips
import ../../src/account { Me }
import ./sign_in { SignInAgain }

// Goes around every screen, including the sign-in form.
pub view Layout(children: view()) {
  <title>"Rest After Night Pages"</title>
  if Server.session_ended { <SignInAgain/> }

  // An invisible screen keeps its typing and its scroll position.
  <div class.signed-out={Server.session_ended}>children()</div>

  // The last title wins, and the screen's may be private.
  if Server.session_ended { <title>"Sign in again"</title> }
}

// Goes around the screens that need no account.
pub view LobbyLayout(children: view()) in Layout { <Lobby>children()</Lobby> }

pub view Lobby(children: view()) {
  <div class="lobby">
    <aside>
      <Icon name={icons.moon_star}/>
      <p class="name">"Rest After Night Pages"</p>
      <p>
        "Log the night's pages, get the rest that you're owed, and let a rested colleague take the morning."
      </p>
    </aside>
    <main class="stack">children()</main>
  </div>
}

// Goes around the screens that need an account.
pub view Shell(children: view()) in Layout {
  live me = await Server.account.me()

  task live { await Server.follow_changes() }

  // Rests end and nights begin as time passes, with nothing being saved.
  task keep_time {
    loop {
      await sleep(20s)
      Server.refresh()
    }
  }

  <div class="shell">
    <header>
      <a class="brand" href="/"><Icon name={icons.moon_star}/>"Rest After Night Pages"</a>
      <nav>
        <NavLink to="/" segment=""><Icon name={icons.sunrise}/>"Today"</NavLink>
        if not @me.is_manager {
          <NavLink to="/log/{@me.id}" segment="log">
            <Icon name={icons.notebook_pen}/>"My log"
          </NavLink>
        }
        <NavLink to="/shifts" segment="shifts"><Icon name={icons.calendar_days}/>"Shifts"</NavLink>
        if @me.is_manager {
          <NavLink to="/trends" segment="trends"><Icon name={icons.chart_column}/>"Trends"</NavLink>
          <NavLink to="/people" segment="people"><Icon name={icons.users}/>"People"</NavLink>
          <NavLink to="/rest-rule" segment="rest-rule"><Icon name={icons.bed}/>"Rest rule"</NavLink>
        }
      </nav>
      <AccountMenu me={@me}/>
    </header>
    <main class="flow">children()</main>
  </div>
  <dialog.ConfirmDialog/>
  <toasts.ToastList/>
  <tooltips.Tooltips/>
}

view NavLink(to: Href, segment: Str, children: view()) {
  live is_current = (router.segments().first() else "") == segment

  <a href={to} aria-current={if @is_current { "page" }}>
    children()
  </a>
}

view AccountMenu(me: Me) {
  <menus.Menu class="ghost" aria-label="Your account">
    view label() {
      <Avatar name={me.name}/><span class="wide-only">{me.name}</span>
    }
    <menus.MenuLink href="/account">"Change password"</menus.MenuLink>
    <menus.MenuItem on.click={Server.sign_out("/")}>"Sign out"</menus.MenuItem>
  </menus.Menu>
}

// An input and its label. If what's typed is refused, Stet puts the reason after the label, inside
// the div.
pub view Field(label: Str, ...input) {<div><label>{label} <input .../></label></div>}
