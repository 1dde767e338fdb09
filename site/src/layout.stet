// The frames that go around the screens.
import avatar { Avatar }
import drafts
import icons { Icon }
import router
import widgets/dialog
import widgets/toasts
import widgets/tooltips
import ../../src/account
import ../../src/copies
import ../../src/survey { Tally }
import ./sign_in { SignInAgain }

// Goes around every screen.
pub view Layout(children: view()) {
  <title>"Handbook"</title>
  if Server.session_ended { <SignInAgain/> }

  // An invisible screen keeps its typing and its scroll position.
  <div class.signed-out={Server.session_ended}>
    <drafts.UnsavedDrafts/>
    children()
  </div>

  // The last title wins, and the screen's may be private.
  if Server.session_ended { <title>"Sign in again"</title> }
}

// Goes around the screens that a visitor may see.
pub view Lobby(children: view()) in Layout { <LobbyFrame>children()</LobbyFrame> }

// The error page draws this itself, since it's put in the layouts of the screen that it replaces.
pub view LobbyFrame(children: view()) {
  <main class="lobby stack">
    <Icon name={icons.book_open_check} class="emblem"/>
    children()
  </main>
}

// Goes around the screens that need an account.
pub view Shell(children: view()) in Layout {
  live me = await Server.account.me()

  // This is what shows a fact's new value to someone who already has the page open.
  task live { await Server.follow_changes() }

  <div class="shell side">
    <header>
      <a class="brand" href="/"><Icon name={icons.book_open_check}/>"Handbook"</a>
      <nav aria-label="Main">
        <NavLink area="pages" href="/"><Icon name={icons.book_text}/>"Pages"</NavLink>
        <NavLink area="facts" href="/facts"><Icon name={icons.tags}/>"Facts"</NavLink>
        if @me.may_write {
          <NavLink area="finder" href="/finder">
            <Icon name={icons.scan_search}/>"Finder"<CopyCount/>
          </NavLink>
        }
        if @me.is_admin {
          <NavLink area="people" href="/people"><Icon name={icons.users}/>"People"</NavLink>
        }
      </nav>
      <div class="row whoami">
        <a href="/account" aria-label="Your account">
          <Avatar name={@me.name}/>
          <span class="wide-only">{@me.name} <small>{@me.role.name}</small></span>
        </a>
        <button
          class="ghost icon"
          aria-label="Sign out"
          data-tip="Sign out"
          on.click={Server.sign_out("/")}
        >
          <Icon name={icons.log_out}/>
        </button>
      </div>
    </header>
    <main class="flow">children()</main>
  </div>
  <dialog.ConfirmDialog/>
  <toasts.ToastList/>
  <tooltips.Tooltips/>
}

// `area` is the first part of the addresses for which the link is marked as current.
view NavLink(area: Str, children: view(), ...a) {
  live is_current = (router.segments().first() else "pages") == area

  <a aria-current={if @is_current { "page" }} ...>
    children()
  </a>
}

// A tally can take seconds. If it were a live query, no form could be sent until it had come, and
// every save would wait for the next.
view CopyCount() {
  live stamp = Server.copies.stamp()
  var tally: Tally? = none

  task recount {
    restart on @stamp

    if @stamp is none { return }
    @tally = some(await Server.copies.tally()) catch _ { none }
  }

  if @tally is some(tally) and tally.pages > 0 {
    <span class="badge count" class.danger={tally.outdated > 0}>
      "{tally.outdated + tally.current}"
    </span>
  }
}

// An input and its label. If what's typed is refused, Stet puts the reason after the label, inside
// the div.
pub view Field(label: Str, ...input) {<div><label>{label} <input .../></label></div>}

pub view DialogButtons(accept: Str, on.cancel) {
  <footer>
    <button type="button" on.click={on.cancel()}>"Cancel"</button>
    <button class="primary">{accept}</button>
  </footer>
}
