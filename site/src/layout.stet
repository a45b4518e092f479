// What the screens share.
import avatar { Avatar }
import icons { Icon }
import widgets/dialog
import widgets/menus
import widgets/toasts
import widgets/tooltips
import ../../share/direction
import ../../src/account
import ./sign_in { SignInAgain }

// Goes around every screen.
pub view Layout(children: view()) {
  <title>"The Topics Students Can Skip"</title>
  if Server.session_ended { <SignInAgain/> }

  // An invisible screen keeps its typing and its scroll position.
  <div class.signed-out={Server.session_ended}>children()</div>
  <dialog.ConfirmDialog/>
  <toasts.ToastList/>
  <tooltips.Tooltips/>

  // The last title wins, and the screen's may be private.
  if Server.session_ended { <title>"Sign in again"</title> }
}

// Goes around the screens that aren't about one paper.
pub view Shell(children: view()) in Layout {
  live name = await Server.account.my_name()

  task live { await Server.follow_changes() }

  <div class="shell">
    <header>
      <Brand/>
      <AccountMenu name={@name}/>
    </header>
    <main class="flow">children()</main>
  </div>
}

pub view Brand() {
  <a class="brand" href="/" aria-label="Topics to Skip">
    <Icon name={icons.list_checks}/><span class="wide-only">"Topics to Skip"</span>
  </a>
}

pub view AccountMenu(name: Str) {
  live is_staff = Server.account.is_staff()

  <div class="row account">
    <menus.Menu aria-label="Account" class="ghost">
      view label() {
        <Avatar name={name}/>
        <span class="wide-only"><Isolated name={name}/></span>
      }
      <menus.MenuLink href="/">"Your papers"</menus.MenuLink>
      <menus.MenuLink href="/account">"Your account"</menus.MenuLink>
      if @is_staff == true { <menus.MenuLink href="/people">"People"</menus.MenuLink> }
      <menus.MenuItem on.click={Server.sign_out("/")}>"Sign out"</menus.MenuItem>
    </menus.Menu>
  </div>
}

// An input and its label. If what's typed is refused, Stet puts the reason after the label, inside
// the div.
pub view Field(label: Str, ...input) {<div><label>{label} <input dir="auto" .../></label></div>}

// A name or a title among other words. It runs the way of its first letter, and leaves them in
// order.
pub view Isolated(name: Str) { <bdi>{direction.contained(name)}</bdi> }

// `about` is a name to end the label with. Only the tooltip is drawn, so only that isolates it.
pub view IconButton(icon: icons.Drawing, label: Str, about: Str? = none, ...button) {
  (spoken, tip) = if about is some(name) {
    ("{label} {name}", "{label} {direction.isolated(name)}")
  } else {
    (Text(label), Text(label))
  }

  <button type="button" class="ghost icon small" aria-label={spoken} data-tip={tip} ...>
    <Icon name={icon}/>
  </button>
}
