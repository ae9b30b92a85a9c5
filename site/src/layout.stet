// What the screens share.
import avatar { Avatar }
import icons { Icon }
import router
import widgets/dialog
import widgets/toasts
import widgets/tooltips
import ../../src/account
import ../../src/questions
import ./sign_in { SignInAgain }

// Goes around every screen, including the sign-in form.
pub view Layout(children: view()) {
  <title>"What Our Sloop Can Do"</title>
  if Server.session_ended { <SignInAgain/> }

  // An invisible screen keeps its typing and its scroll position.
  <div class.signed-out={Server.session_ended}>
    children()
    <dialog.ConfirmDialog/>
    <toasts.ToastList/>
    <tooltips.Tooltips/>
  </div>

  // The last title wins, and the screen's may be private.
  if Server.session_ended { <title>"Sign in again"</title> }
}

// Goes around the short forms that need no account.
pub view Narrow(children: view()) in Layout { <main class="flow narrow">children()</main> }

// Goes around the screens that need an account.
pub view Shell(children: view()) in Layout {
  live me = await Server.account.me()

  // Shows what the rest of the crew has done meanwhile.
  task live { await Server.follow_changes() }

  <div class="shell">
    <header>
      <a class="brand" href="/"><Icon name={icons.sailboat}/>"Our Sloop"</a>
      <nav>
        <NavLink section="" href="/"><Icon name={icons.compass}/>"Diagram"</NavLink>
        <NavLink section="outings" href="/outings">
          <Icon name={icons.notebook_pen}/>"Outings"
        </NavLink>
        <NavLink section="questions" href="/questions">
          <Icon name={icons.message_circle}/>
          "Questions"
          if @me.role is not :ashore { <WaitingCount/> }
        </NavLink>
        <NavLink section="card" href="/card"><Icon name={icons.clipboard_list}/>"Card"</NavLink>
        <NavLink section="sails" href="/sails"><Icon name={icons.wind}/>"Sails"</NavLink>
      </nav>
      <div class="row">
        if @me.role is :owner {
          <a class="button ghost" href="/crew"><Icon name={icons.users}/>"Crew"</a>
        }
        <a class="account-link" href="/account" aria-label="Your account">
          <Avatar name={@me.name}/>
        </a>
        <button
          class="ghost icon"
          aria-label="Sign out"
          title="Sign out"
          on.click={Server.sign_out("/")}
        >
          <Icon name={icons.log_out}/>
        </button>
      </div>
    </header>
    <main class="flow">children()</main>
  </div>
}

// The link is marked as current while the path begins with `section`.
view NavLink(section: Str, children: view(), ...a) {
  <a aria-current={if (router.segments().first() else "") == section { "page" }} ...>
    children()
  </a>
}

view WaitingCount() {
  live count = Server.questions.waiting_count()

  if @count is some(count) and count > 0 {
    <span class="waiting" title="Waiting for you">"{count}"</span>
  }
}

// An input and its label. If what's typed is refused, Stet puts the reason after the label, inside
// the div.
pub view Field(label: Str, ...input) {<div><label>{label} <input .../></label></div>}
