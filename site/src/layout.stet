// What the screens share.
import avatar { Avatar }
import icons { Icon }
import widgets/dialog
import widgets/menus
import widgets/toasts
import ../../share/links { href_of }
import ../../src/account
import ./sign_in { SignInAgain }

// Goes around every screen.
pub view Layout(children: view()) {
  <title>"Swap Battle"</title>
  if Server.session_ended { <SignInAgain/> }

  // An invisible screen keeps its typing and its scroll position.
  <div class.signed-out={Server.session_ended}>children()</div>

  // The last title wins, and the screen's may be private.
  if Server.session_ended { <title>"Sign in again"</title> }
}

// Goes around the screens that need an account.
pub view Shell(children: view()) in Layout {
  live name = await Server.account.my_name()
  live is_staff = await Server.account.is_staff()

  task live { await Server.follow_changes() }

  <div class="shell">
    <header>
      <a class="brand" href="/"><Icon name={icons.brush}/>"Swap Battle"</a>
      <div class="row end">
        <menus.Menu class="ghost" aria-label="Your menu">
          view label() {
            <Avatar name={@name}/> <span class="wide-only">{@name}</span>
          }
          <menus.MenuLink href="/">"All battles"</menus.MenuLink>
          <menus.MenuLink href="/account">"Your account"</menus.MenuLink>
          if @is_staff { <menus.MenuLink href="/people">"People"</menus.MenuLink> }
          <menus.MenuItem on.click={Server.sign_out("/")}>"Sign out"</menus.MenuItem>
        </menus.Menu>
      </div>
    </header>
    <main class="flow">children()</main>
  </div>
  <dialog.ConfirmDialog/>
  <toasts.ToastList/>
}

// Stands in for a list that has nothing in it.
pub view Empty(title: Str, children: view()) {
  <div class="empty"><strong>{title}</strong><p>children()</p></div>
}

// A link that someone typed, which opens in a tab of its own.
pub view OutsideLink(link: Str, children: view(), ...a) {
  <a href={href_of(link)} target="_blank" rel="noopener noreferrer" ...>
    children() <Icon name={icons.external_link}/>
  </a>
}

// An input and its label. If what's typed is refused, Stet puts the reason after the label, inside
// the div.
pub view Field(label: Str, ...input) {<div><label>{label} <input .../></label></div>}

// This isn't `type="url"`, since a browser then refuses most kinds of space around the link.
pub view LinkField(label: Str, ...input) {
  <Field
    label={label}
    inputmode="url"
    autocapitalize="none"
    spellcheck="false"
    placeholder="https://"
    ...
  />
}

pub view TextArea(label: Str, ...textarea) {
  <div><label>{label} <textarea ...></textarea></label></div>
}
