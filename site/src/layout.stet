// What the screens share.
import avatar { Avatar }
import icons { Icon }
import router
import time { Date }
import widgets/dialog
import widgets/toasts
import widgets/tooltips
import ../../src/account
import ../../src/center
import ../../src/roles { Role }
import ./sign_in { SignInAgain }

// Goes around every screen.
pub view Layout(children: view()) {
  <title>"Was It Down for Everyone"</title>
  if Server.session_ended { <SignInAgain/> }

  // An invisible screen keeps its typing and its scroll position.
  <div class.signed-out={Server.session_ended}>children()</div>
  <dialog.ConfirmDialog/>
  <toasts.ToastList/>
  <tooltips.Tooltips popup_class="tip"/>

  // The last title wins, and the screen's may be private.
  if Server.session_ended { <title>"Sign in again"</title> }
}

// Goes around the screens that work without an account.
pub view Doorway(children: view()) in Layout { <main class="flow narrow">children()</main> }

// Goes around the screens that need one.
pub view Shell(children: view()) in Layout {
  live me = await Server.account.me()
  live today = await Server.center.today()

  task live { await Server.follow_changes() }

  <div class="shell">
    <header>
      <a class="brand" href="/"><Icon name={icons.phone_off}/>"Was It Down"</a>
      <Sections role={@me.role} today={@today}/>
      <div class="row">
        <a class="me" href="/account" aria-label="Your account">
          <Avatar name={@me.name}/>
          <span class="wide-only">{@me.name}</span>
        </a>
        <button class="ghost small" on.click={Server.sign_out("/")}>"Sign out"</button>
      </div>
    </header>
    <main class="flow">children()</main>
  </div>
}

view Sections(role: Role, today: Date) {
  <nav>
    if role is :agent {
      <a href="/claims" aria-current={current("claims")}><Icon name={icons.clock}/>"My claims"</a>
    } else {
      <a href="/review" aria-current={current("review")}>
        <Icon name={icons.list_checks}/>"Review"
      </a>
      <a href="/report/{today.year_month()}" aria-current={current("report")}>
        <Icon name={icons.chart_bar}/>"Report"
      </a>
      <a href="/people" aria-current={current("people")}><Icon name={icons.users}/>"People"</a>
    }
    if role is :admin {
      <a href="/settings" aria-current={current("settings")}>
        <Icon name={icons.settings}/>"Settings"
      </a>
    }
  </nav>
}

fn current(section: Str) -> Literal? {
  if router.segments().first() == section { "page" } else { none }
}

// An input and its label. If what's typed is refused, Stet puts the reason after the label, inside
// the div.
pub view Field(label: Str, ...input) {<div><label>{label} <input .../></label></div>}
