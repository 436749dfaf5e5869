// The frames that go around the screens.
import avatar { Avatar }
import icons { Icon }
import router
import widgets/dialog
import widgets/toasts
import ../../src/account
import ./sign_in { SignInAgain }

// Goes around every screen, including the sign-in form.
pub view Layout(children: view()) {
  <title>"Who Checks Our Books"</title>
  if Server.session_ended { <SignInAgain/> }

  // An invisible screen keeps its typing and its scroll position.
  <div class.signed-out={Server.session_ended}>children()</div>
  <dialog.ConfirmDialog/>
  <toasts.ToastList/>

  // The last title wins, and the screen's may be private.
  if Server.session_ended { <title>"Sign in again"</title> }
}

// Goes around the screens that need no account.
pub view Plain(children: view()) in Layout { <main class="flow narrow">children()</main> }

// Goes around the screens that need one.
pub view Shell(children: view()) in Layout {
  live me = await Server.account.me()

  // Shows what other people have done meanwhile.
  task live { await Server.follow_changes() }

  <div class="shell side">
    <header>
      <a class="brand" href="/"><Icon name={icons.book_open_check}/>"Who Checks Our Books"</a>
      <nav>
        if @me.parish_id is not none {
          <NavLink href="/" section=""><Icon name={icons.clipboard_check}/>"My reviews"</NavLink>
        } else if not @me.is_secretary {
          <NavLink href="/join" section="join"><Icon name={icons.door_open}/>"Join"</NavLink>
        }
        if @me.parish_id is some(id) and @me.is_serving and not @me.is_secretary {
          <NavLink href="/parishes/{id}" section="parishes">
            <Icon name={icons.church}/>"My parish"
          </NavLink>
        }
        if @me.is_secretary {
          <NavLink href="/parishes" section="parishes"><Icon name={icons.map}/>"Parishes"</NavLink>
          <NavLink href="/outlook" section="outlook">
            <Icon name={icons.telescope}/>"Next year"
          </NavLink>
          <NavLink href="/treasurers" section="treasurers">
            <Icon name={icons.users}/>
            "Treasurers"
            if @me.applicants > 0 { <span class="badge primary count">"{@me.applicants}"</span> }
          </NavLink>
          <NavLink href="/settings" section="settings">
            <Icon name={icons.settings}/>"Settings"
          </NavLink>
        }
      </nav>
      <div class="row account">
        <a class="row" href="/account" aria-label="Your account">
          <Avatar name={@me.name}/>
          <span class="wide-only">{@me.name}</span>
        </a>
        <button class="ghost small" on.click={Server.sign_out("/")}>"Sign out"</button>
      </div>
    </header>
    <main class="flow">children()</main>
  </div>
}

// It's marked as current on every screen whose path starts with `section`.
view NavLink(section: Str, children: view(), ...a) {
  live is_current = (router.segments().first() else "") == section

  <a aria-current={if @is_current { "page" }} ...>
    children()
  </a>
}

// An input and its label. If what's typed is refused, Stet puts the reason after the label, inside
// the div.
pub view Field(label: Str, ...input) {<div><label>{label} <input .../></label></div>}
