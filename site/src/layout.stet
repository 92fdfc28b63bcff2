// What the screens share.
import avatar { Avatar }
import icons { Icon }
import router
import widgets/dialog
import widgets/menus
import widgets/toasts
import widgets/tooltips
import ../../share/typed_text { undirected }
import ../../src/account
import ./sign_in { SignInAgain }
import ./typed { Typed }

// Goes around every screen.
pub view Layout(children: view()) {
  <title>"Makegood"</title>
  if Server.session_ended { <SignInAgain/> }

  // An invisible screen keeps its typing and its scroll position.
  <div class.signed-out={Server.session_ended}>children()</div>

  // The last title wins, and the screen's may be private.
  if Server.session_ended { <title>"Sign in again"</title> }
}

// Goes around the screens that need an account.
pub view Shell(children: view()) in Layout {
  live name = await Server.account.my_name()
  live role = await Server.account.my_role()
  live section = router.segments().first() else ""

  task live { await Server.follow_changes() }

  <div class="shell">
    <header>
      <Brand/>
      <nav>
        <a href="/" aria-current={if @section is "" | "claims" | "mine" | "report" { "page" }}>
          <Icon name={icons.folder_open}/>"Claims"
        </a>
        <a href="/terms" aria-current={if @section == "terms" { "page" }}>
          <Icon name={icons.scale}/>"Terms"
        </a>
        if @role is :manager {
          <a href="/people" aria-current={if @section == "people" { "page" }}>
            <Icon name={icons.users}/>"People"
          </a>
          <a href="/record" aria-current={if @section == "record" { "page" }}>
            <Icon name={icons.scroll_text}/>"Record"
          </a>
        }
      </nav>
      <div class="row">
        <menus.Menu class="ghost" aria-label="Account menu">
          view label() {
            <Avatar name={undirected(@name)}/> <span class="wide-only"><Typed text={@name}/></span>
          }
          <menus.MenuLink href="/account">"Your account"</menus.MenuLink>
          if @role is not :policyholder {
            <menus.MenuLink href="/mine">"Your own claims"</menus.MenuLink>
          }
          <menus.MenuItem on.click={Server.sign_out("/")}>"Sign out"</menus.MenuItem>
        </menus.Menu>
      </div>
    </header>
    children()
  </div>
  <dialog.ConfirmDialog/>
  <toasts.ToastList/>
  <tooltips.Tooltips/>
}

// Goes around the screens that a visitor can open.
pub view Porch(children: view()) in Layout { <main class="flow narrow">children()</main> }

pub view Brand() {
  <a class="brand" href="/"><Icon name={icons.house_heart}/>"Makegood"</a>
}

// An input and its label. If what's typed is refused, Stet puts the reason after the label, inside
// the div.
pub view Field(label: Str, ...input) {<div><label>{label} <input .../></label></div>}
