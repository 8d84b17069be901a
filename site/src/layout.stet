// What the screens share.
import avatar { Avatar }
import icons { Icon }
import router
import widgets/dialog
import widgets/toasts
import widgets/tooltips
import ../../src/account
import ./low_report_notices { LowReportNotices }
import ./sign_in { SignInAgain }

// Goes around every screen, including the sign-in form.
pub view Layout(children: view()) {
  <title>"Shallowest Point Today"</title>
  if Server.session_ended { <SignInAgain/> }

  // An invisible screen keeps its typing and its scroll position.
  <div class.signed-out={Server.session_ended}>children()</div>
  <dialog.ConfirmDialog/>
  <toasts.ToastList/>
  <tooltips.Tooltips/>

  // The last title wins, and the screen's may be private.
  if Server.session_ended { <title>"Sign in again"</title> }
}

// Goes around a form that a visitor may use.
pub view Narrow(children: view()) in Layout { <main class="flow narrow">children()</main> }

// Goes around the screens that need an account.
pub view Shell(children: view()) in Layout {
  live name = await Server.account.my_name()
  live is_officer = await Server.account.is_officer()

  // A new report or level reaches every open screen.
  task live { await Server.follow_changes() }

  <div class="shell">
    <header>
      <a class="brand" href="/"><Icon name={icons.ship}/>"Shallowest Point"</a>
      <nav>
        <NavLink href="/" sections={["", "spots"]}><Icon name={icons.route}/>"Today"</NavLink>
        <NavLink href="/reports" sections={["reports", "report"]}>
          <Icon name={icons.notebook_pen}/>"Reports"
        </NavLink>
        <NavLink href="/gauge" sections={["gauge"]}><Icon name={icons.ruler}/>"Gauge"</NavLink>
        if @is_officer {
          <NavLink href="/river" sections={["river"]}><Icon name={icons.map_pin}/>"River"</NavLink>
          <NavLink href="/people" sections={["people"]}><Icon name={icons.users}/>"People"</NavLink>
        }
      </nav>
      <div class="row">
        <a class="me" href="/account" aria-label="Your account">
          <Avatar name={@name}/>
          <span class="wide-only">{@name}</span>
        </a>
        <button class="ghost small" on.click={Server.sign_out("/")}>"Sign out"</button>
      </div>
    </header>
    <main class="flow">children()</main>
  </div>
  <LowReportNotices/>
}

// `sections` has the first segment of each address that the link stands for.
view NavLink(sections: [Str], children: view(), ...a) {
  is_current = sections.has(router.segments().first() else "")
  <a aria-current={if is_current { "page" }} ...>
    children()
  </a>
}

// An input and its label. If what's typed is refused, Stet puts the reason after the label, inside
// the div.
pub view Field(label: Str, ...input) {<div><label>{label} <input .../></label></div>}
