// What the screens share.
import avatar { Avatar }
import icons { Icon }
import router
import widgets/dialog
import widgets/toasts
import ../../src/account
import ./sign_in { SignInAgain }

// Goes around every screen.
pub view Layout(children: view()) {
  <title>"Spacers for the Telescope"</title>
  if Server.session_ended { <SignInAgain/> }

  // An invisible screen keeps its typing and its scroll position.
  <div class.signed-out={Server.session_ended}>children()</div>

  // The last title wins, and the screen's may be private.
  if Server.session_ended { <title>"Sign in again"</title> }
}

// Goes around the screens for choosing a password, which a visitor can see.
pub view Porch(children: view()) in Layout {
  <main class="flow narrow">children()</main>
}

// Goes around the screens that need an account.
pub view Shell(children: view()) in Layout {
  live name = await Server.account.my_name()
  live is_staff = await Server.account.is_staff()

  task live { await Server.follow_changes() }

  <div class="shell">
    <header class="dark">
      <a class="brand" href="/"><Icon name={icons.moon_star}/>"Spacers"</a>
      <nav>
        if @is_staff {
          <NavLink section="" label="To fit" icon={icons.wrench}/>
          <NavLink section="customers" label="Customers" icon={icons.archive}/>
        } else {
          <NavLink section="" label="My telescopes" icon={icons.telescope}/>
          <NavLink section="rings" label="My rings" icon={icons.archive}/>
        }
        <NavLink section="loaners" label="Loaners" icon={icons.circle_dot}/>
        if @is_staff {
          <NavLink section="people" label="People" icon={icons.users}/>
        }
      </nav>
      <div class="row">
        <a href="/account" aria-label="Your account"><Avatar name={@name}/></a>
        <button class="ghost" on.click={Server.sign_out("/")}>"Sign out"</button>
      </div>
    </header>
    <main class="flow">children()</main>
  </div>
  <dialog.ConfirmDialog/>
  <toasts.ToastList/>
}

view NavLink(section: Str, label: Str, icon: icons.Drawing) {
  live is_current = (router.segments().first() else "") == section

  // A hole in a path can't be empty.
  address: Href = if section.is_empty() { "/" } else { "/{section}" }

  <a href={address} aria-current={if @is_current { "page" }}>
    <Icon name={icon}/>{label}
  </a>
}

// The top of a screen. Its children are the screen's buttons.
pub view Heading(title: Str, detail: Str, children: view()) {
  <title>"{title} · Spacers"</title>
  <header>
    <hgroup><h1>{title}</h1><p>{detail}</p></hgroup>
    children()
  </header>
}

// An input and its label. If what's typed is refused, Stet puts the reason after the label, inside
// the div.
pub view Field(label: Str, ...input) {<div><label>{label} <input .../></label></div>}
