// What the screens share.
import avatar { Avatar }
import drafts
import icons { Icon }
import router
import widgets/dialog
import widgets/menus
import widgets/toasts
import ../../src/account
import ./sign_in { SignInAgain }

// Goes around every screen, including the sign-in form.
pub view Layout(children: view()) {
  <title>"Two Scorebooks"</title>
  if Server.session_ended { <SignInAgain/> }

  // An invisible screen keeps its typing and its scroll position.
  <div class.signed-out={Server.session_ended}>
    children()
    <dialog.ConfirmDialog/>
    <toasts.ToastList/>
  </div>

  // The last title wins, and the screen's may be private.
  if Server.session_ended { <title>"Sign in again"</title> }
}

// Goes around the screens that need an account.
pub view Shell(children: view()) in Layout {
  live me = await Server.account.me()

  task live { await Server.follow_changes() }

  <div class="shell">
    <header>
      <a class="brand" href="/"><Icon name={icons.book_open}/>"Two Scorebooks"</a>
      <nav>
        <NavLink href="/" section=""><Icon name={icons.trophy}/>"Standings"</NavLink>
        <NavLink href="/games" section="games"><Icon name={icons.calendar_days}/>"Games"</NavLink>
        if @me.is_commissioner {
          <NavLink href="/league" section="league"><Icon name={icons.shield}/>"Teams"</NavLink>
          <NavLink href="/people" section="people"><Icon name={icons.users}/>"People"</NavLink>
        }
      </nav>
      <menus.Menu aria-label="Account menu" class="ghost">
        view label() {
          <Avatar name={@me.name}/>
          <span class="wide-only">{@me.name}</span>
        }
        <menus.MenuLink href="/account">"Your account"</menus.MenuLink>
        <menus.MenuItem on.click={Server.sign_out("/")}>"Sign out"</menus.MenuItem>
      </menus.Menu>
    </header>
    <main class="flow">
      children()
      <drafts.UnsavedDrafts/>
    </main>
  </div>
}

// Goes around the screens that a visitor can use.
pub view Lobby(children: view()) in Layout { <main class="flow narrow">children()</main> }

view NavLink(section: Str, children: view(), ...a) {
  live current = router.segments().first() else ""

  <a aria-current={if @current == section { "page" }} ...>
    children()
  </a>
}

// An input and its label. If what's typed is refused, Stet puts the reason after the label, inside
// the div.
pub view Field(label: Str, ...input) {<div><label>{label} <input .../></label></div>}

// The "Why" box of a decision, which its form sends as `reason`.
pub view ReasonField(is_optional: Bool = false, ...textarea) {
  <div>
    <label>
      "Why"
      <textarea
        name="reason"
        placeholder="{if is_optional { "Optional. " } else { "" }}The whole league sees this."
        required={not is_optional}
        ...
      ></textarea>
    </label>
  </div>
}

// The end of a dialog's form. If `accept` is none, there's only Cancel.
pub view DialogButtons(accept: Str?, is_ready: Bool = true, on.cancel) {
  <footer>
    <button type="button" on.click={on.cancel()}>"Cancel"</button>
    if accept is some(label) {
      <button class="primary" disabled={not is_ready}>{label}</button>
    }
  </footer>
}
