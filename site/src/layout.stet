// The frames that go around the screens, and the parts that every form uses.
import avatar { Avatar }
import drafts
import icons { Icon }
import router
import widgets/dialog
import widgets/toasts
import ../../src/account
import ./sign_in { SignInAgain }

// Goes around every screen, including those for visitors.
pub view Layout(children: view()) {
  <title>"Seed Packets"</title>
  if Server.session_ended { <SignInAgain/> }

  // An invisible screen keeps its typing and its scroll position.
  <div class.signed-out={Server.session_ended}>
    children()
    <dialog.ConfirmDialog/>
    <toasts.ToastList/>
  </div>

  // The last title wins, and the screen's may be private.
  if Server.session_ended { <title>"Sign in again"</title> }
}

// Goes around the screens that need an account.
pub view Shell(children: view()) in Layout {
  live me = await Server.account.me()

  // This keeps every screen up to date with what other people do.
  task live { await Server.follow_changes() }

  <div class="shell side">
    <header>
      <a class="brand" href="/"><Icon name={icons.sprout}/>"Seed Packets"</a>
      <nav>
        <NavLink to="/" section="orders"><Icon name={icons.clipboard_list}/>"Orders"</NavLink>
        <NavLink to="/lots" section="lots"><Icon name={icons.warehouse}/>"Seed lots"</NavLink>
        <NavLink to="/varieties" section="varieties"><Icon name={icons.leaf}/>"Varieties"</NavLink>
        if @me.is_technician {
          <NavLink to="/people" section="people"><Icon name={icons.users}/>"People"</NavLink>
        }
      </nav>
      <div class="row who">
        <a href="/account" aria-label="Your account">
          <Avatar name={@me.name}/>
          <span class="wide-only">{@me.name}<small>{@me.role.name}</small></span>
        </a>
        <button class="ghost icon" aria-label="Sign out" on.click={Server.sign_out("/")}>
          <Icon name={icons.log_out}/>
        </button>
      </div>
    </header>
    <main class="flow">children() <drafts.UnsavedDrafts/></main>
  </div>
}

view NavLink(to: Href, section: Str, children: view()) {
  live is_current = (router.segments().first() else "orders") == section

  <a href={to} aria-current={if @is_current { "page" }}>
    children()
  </a>
}

// Goes around a visitor's short forms.
pub view NarrowPage(children: view()) in Layout { <main class="flow narrow">children()</main> }

pub view Welcome(children: view()) {
  <main class="welcome">
    <div class="pitch">
      <Icon name={icons.sprout}/>
      <h1>"Seed Packets"</h1>
      <p>"Order seed by the plot. Every packet is weighed for how well its lot really sprouts."</p>
    </div>
    <div class="stack">
      children()
      <p class="muted">"New here? Ask a technician to invite you."</p>
    </div>
  </main>
}

// An input and its label. If what's typed is refused, Stet puts the reason after the label, inside
// the div.
pub view Field(label: Str, ...input) {<div><label>{label} <input .../></label></div>}

// The end of a form that's in a dialog.
pub view DialogButtons(accept: Str, on.cancel) {
  <footer>
    <button type="button" on.click={on.cancel()}>"Cancel"</button>
    <button class="primary">{accept}</button>
  </footer>
}
