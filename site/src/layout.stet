// What the screens share.
import icons { Icon }
import router
import widgets/dialog
import widgets/toasts
import ../../src/account
import ../../src/inbox
import ./marks { Sheep, SheepShape }
import ./sign_in { SignInAgain }

// Goes around every screen.
pub view Layout(children: view()) {
  <title>"Whose Sheep Were Those"</title>
  if Server.session_ended { <SignInAgain/> }

  // An invisible screen keeps its typing and its scroll position.
  <div class.signed-out={Server.session_ended}>children()</div>
  <SheepShape/>
  <dialog.ConfirmDialog/>
  <toasts.ToastList/>

  // The last title wins, and the screen's may be private.
  if Server.session_ended { <title>"Sign in again"</title> }
}

// Goes around the forms that need no account.
pub view Narrow(children: view()) in Layout { <main class="flow narrow">children()</main> }

// Goes around the screens that need an account.
pub view Shell(children: view()) in Layout {
  live me = await Server.account.me()
  live waiting = await Server.inbox.count()

  // Shows what the rest of the gang has done meanwhile.
  task live { await Server.follow_changes() }

  <div class="shell">
    <header>
      <a class="brand" href="/"><Sheep class="emblem"/>"Whose Sheep Were Those"</a>
      <Sections me={@me} waiting={@waiting}/>
      <div class="row">
        <a href="/account" class="button ghost small" aria-label="Your account">
          <Icon name={icons.user_round}/>
          <span class="my-name">"{@me.name}"</span>
        </a>
        <button class="ghost small" on.click={Server.sign_out("/")}>"Sign out"</button>
      </div>
    </header>
    <main class="flow">children()</main>
  </div>
}

// `waiting` is how many claims and recounts are this person's to answer.
view Sections(me: account.Me, waiting: Int) {
  <nav>
    if me.is_contractor or me.is_shearer {
      <a href="/" aria-current={current("")}><Icon name={icons.tally_5}/>"Tally"</a>
      <a href="/claims" aria-current={current("claims")}>
        <Icon name={icons.scale}/>
        "Claims"
        if waiting > 0 {
          <span class="waiting" title="Waiting for you">"{waiting}"</span>
        }
      </a>
      <a href="/days" aria-current={current("days")}><Icon name={icons.calendar}/>"Days"</a>
    }
    if me.is_contractor {
      <a href="/wages" aria-current={current("wages")}><Icon name={icons.banknote}/>"Wages"</a>
      <a href="/gang" aria-current={current("gang")}><Icon name={icons.users}/>"Gang"</a>
    } else if me.is_shearer {
      <a href="/pay" aria-current={current("pay")}><Icon name={icons.banknote}/>"My pay"</a>
    }
  </nav>
}

// A link's `aria-current`, if it leads to the part of the app whose addresses begin with `section`.
fn current(section: Str) -> Literal? {
  if (router.segments().first() else "") == section { "page" } else { none }
}

// An input and its label. If what's typed is refused, Stet puts the reason after the label, inside
// the div.
pub view Field(label: Str, ...input) {<div><label>{label} <input .../></label></div>}

// The foot of a form that's in a dialog.
pub view FormButtons(label: Str, on.cancel) {
  <footer>
    <button type="button" on.click={on.cancel()}>"Cancel"</button>
    <button class="primary">{label}</button>
  </footer>
}
