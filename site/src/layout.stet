// What the screens share.
import avatar { Avatar }
import drafts
import icons { Icon }
import router
import widgets/dialog
import widgets/toasts
import ../../src/account
import ../../src/family
import ../../src/requests
import ./sign_in { SignInAgain }

// Goes around every screen.
pub view Layout(children: view()) {
  <title>"Funeral Day"</title>
  if Server.session_ended { <SignInAgain/> }

  // An invisible screen keeps its typing and its scroll position.
  <div class.signed-out={Server.session_ended}>
    children()
    <dialog.ConfirmDialog/>
    <toasts.ToastList/>
  </div>

  // The last title wins, and the screen's may be private.
  if Server.session_ended { <title>"Sign in again"</title> }
}

// Goes around the screens that need an account.
pub view Shell(children: view()) in Layout {
  live me = await Server.account.me()
  live own_requests = await Server.requests.mine()
  live own_funerals = await Server.family.funerals()
  live to_answer = @own_requests.count(it => it.phase is :unanswered)

  task live { await Server.follow_changes() }

  <div class="shell">
    <header>
      <a class="brand" href="/"><Icon name={icons.flower_2}/>"Funeral Day"</a>
      <nav>
        if @me.is_director {
          <a href="/funerals" aria-current={current("funerals")}>
            <Icon name={icons.calendar_days}/>"Funerals"
          </a>
          <a href="/people" aria-current={current("people")}><Icon name={icons.users}/>"People"</a>
        }
        if @me.role is :provider or not @own_requests.is_empty() {
          <a href="/requests" aria-current={current("requests")}>
            <Icon name={icons.inbox}/>
            "Your requests"
            if @to_answer > 0 { <span class="badge warning">"{@to_answer}"</span> }
          </a>
        }
        if @me.role is :family or not @own_funerals.is_empty() {
          <a href="/schedule" aria-current={current("schedule")}>
            <Icon name={icons.book_open}/>"Your schedule"
          </a>
        }
      </nav>
      <div class="row">
        <a class="account-link" href="/account" aria-label="Your account">
          <Avatar name={@me.contact.name}/>
          <span class="wide-only">{@me.contact.name}</span>
        </a>
        <button class="ghost small" on.click={Server.sign_out("/")}>"Sign out"</button>
      </div>
    </header>
    <drafts.UnsavedDrafts/>
    children()
  </div>
}

fn current(section: Str) -> Literal? {
  if router.segments().first() == section { "page" } else { none }
}

// Goes around what a visitor sees.
pub view Porch(children: view()) {
  <main class="porch stack">
    <p class="porch-name"><Icon name={icons.flower_2}/>"Funeral Day"</p>
    children()
  </main>
}

// An input and its label. If what's typed is refused, Stet puts the reason after the label, inside
// the div.
pub view Field(label: Str, ...input) {<div><label>{label} <input .../></label></div>}
