// What the screens share.
import avatar { Avatar }
import icons { Icon }
import router
import widgets/dialog
import widgets/toasts
import widgets/tooltips
import ../../share/years { Year }
import ../../src/account
import ./sign_in { SignInAgain }

// Goes around every screen.
pub view Layout(children: view()) {
  <title>"Where Did You Work"</title>
  if Server.session_ended { <SignInAgain/> }

  // An invisible screen keeps its typing and its scroll position.
  <div class.signed-out={Server.session_ended}>children()</div>
  <dialog.ConfirmDialog/>
  <toasts.ToastList/>
  <tooltips.Tooltips popup_class="tip"/>

  // The last title wins, and the screen's may be private.
  if Server.session_ended { <title>"Sign in again"</title> }
}

// Goes around the screens that a visitor can see.
pub view Doorway(children: view()) in Layout {
  <main class="stack doorway">children()</main>
}

// Goes around the screens that need an account.
pub view Shell(children: view()) in Layout {
  live me = await Server.account.me()

  // A year is the second part of an address, and the links keep to it.
  live year = router.segments().get(1)?.to_int() else @me.usual_year

  task live { await Server.follow_changes() }

  <div class="shell">
    <header>
      <a class="brand" href="/"><Icon name={icons.calendar_check}/>"Where Did You Work"</a>
      <nav>
        <a href="/years/{@year}" aria-current={current_in("years")}>
          <Icon name={icons.calendar_days}/>"My year"
        </a>
        if @me.is_clerk {
          <a href="/team/{@year}" aria-current={current_in("team")}>
            <Icon name={icons.users}/>"Team"
          </a>
          <a href="/limits/{@year}" aria-current={current_in("limits")}>
            <Icon name={icons.gauge}/>"Limits"
          </a>
          <a href="/people" aria-current={current_in("people")}>
            <Icon name={icons.user_plus}/>"People"
          </a>
        }
      </nav>
      <div class="row">
        <a class="own-account" href="/account" aria-label="Your account">
          <Avatar name={@me.name}/><span class="wide-only">{@me.name}</span>
        </a>
        <button class="ghost small" on.click={Server.sign_out("/")}>"Sign out"</button>
      </div>
    </header>
    <main class="flow">children()</main>
  </div>
}

fn current_in(section: Str) -> Str? {
  if router.segments().first() == section { "page" } else { none }
}

// Links to the same screen for the years before and after.
pub view YearSwitch(year: Year, earlier: Href, later: Href) {
  <div class="year-switch" role="group" aria-label="Year">
    if Year.of(year - 1) is some(before) {
      <a class="button ghost icon" href={earlier} aria-label="Go to {before}">
        <Icon name={icons.chevron_left}/>
      </a>
    }
    <strong>"{year}"</strong>
    if Year.of(year + 1) is some(after) {
      <a class="button ghost icon" href={later} aria-label="Go to {after}">
        <Icon name={icons.chevron_right}/>
      </a>
    }
  </div>
}

// An input and its label. If what's typed is refused, Stet puts the reason after the label, inside
// the div.
pub view Field(label: Str, ...input) {<div><label>{label} <input .../></label></div>}
