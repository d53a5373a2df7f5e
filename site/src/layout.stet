// What the screens share.
import avatar { Avatar }
import icons { Icon }
import router
import widgets/dialog
import widgets/menus
import widgets/toasts
import ../../src/account { Me }
import ./sign_in { SignInAgain }

// Goes around every screen.
pub view Layout(children: view()) {
  <title>"Strongest Safeguard First"</title>
  if Server.session_ended { <SignInAgain/> }

  // An invisible screen keeps its typing and its scroll position.
  <div class.signed-out={Server.session_ended}>
    children()
    <dialog.ConfirmDialog/>
    <toasts.ToastList/>
  </div>

  // The last title wins, and the screen's may be private.
  if Server.session_ended { <title>"Sign in again"</title> }
}

// Goes around the screens that need an account.
pub view Shell(children: view()) in Layout {
  live me = await Server.account.me()

  // Shows what the rest of the crew has done meanwhile.
  task live { await Server.follow_changes() }

  <div class="shell">
    <header>
      <a class="brand" href="/" aria-label="Strongest Safeguard First">
        <Icon name={icons.hard_hat}/><span>"Strongest Safeguard First"</span>
      </a>
      <nav>
        <a href="/" aria-current={current_if(["", "hazards"])}>
          <Icon name={icons.triangle_alert}/>"Hazards"
        </a>
        <a href="/decisions" aria-current={current_if(["decisions"])}>
          <Icon name={icons.shield_check}/>"Decisions"
        </a>
        <a href="/leaders" aria-current={current_if(["leaders"])}>
          <Icon name={icons.users}/>"Leaders"
        </a>
        if @me.role is :manager {
          <a href="/people" aria-current={current_if(["people"])}>
            <Icon name={icons.user_cog}/>"People"
          </a>
        }
      </nav>
      <div class="row"><AccountMenu me={@me}/></div>
    </header>
    children()
  </div>
}

fn current_if(sections: [Str]) -> Literal? {
  if sections.has(router.segments().first() else "") { "page" } else { none }
}

view AccountMenu(me: Me) {
  <menus.Menu class="ghost account" aria-label="Your account">
    view label() {
      <Avatar name={me.name}/>
      <span class="wide-only">{me.name} <small>{me.role.label}</small></span>
    }
    <menus.MenuLink href="/account">"Change password"</menus.MenuLink>
    <menus.MenuItem on.click={Server.sign_out("/")}>"Sign out"</menus.MenuItem>
  </menus.Menu>
}

// Goes around a form that a visitor can reach.
pub view FormPage(children: view()) in Layout { <main class="flow narrow">children()</main> }

// A screen that has just one thing to say. Its children are the buttons.
pub view Notice(title: Str, children: view()) {
  <main class="notice">
    <Icon name={icons.hard_hat}/>
    <h1>{title}</h1>
    <div class="row">children()</div>
  </main>
}

// An input and its label. If what's typed is refused, Stet puts the reason after the label, inside
// the div.
pub view Field(label: Str, ...input) {<div><label>{label} <input .../></label></div>}
