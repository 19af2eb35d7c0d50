// What the screens share.
import avatar { Avatar }
import icons { Icon }
import router
import widgets/dialog
import widgets/toasts
import ../../src/account
import ./sign_in { SignInAgain }

// Goes around every screen, including the sign-in form.
pub view Layout(children: view()) {
  <title>"Room in the Sauna"</title>
  if Server.session_ended { <SignInAgain/> }

  // An invisible screen keeps its typing and its scroll position.
  <div class.signed-out={Server.session_ended}>children()</div>
  <dialog.ConfirmDialog/>
  <toasts.ToastList/>

  // The last title wins, and the screen's may be private.
  if Server.session_ended { <title>"Sign in again"</title> }
}

// Goes around the screens that need an account.
pub view Shell(children: view()) in Layout {
  live name = await Server.account.my_name()
  live is_secretary = await Server.account.is_staff()

  task live { await Server.follow_changes() }

  <div class="shell">
    <header>
      <a class="brand" href="/"><Icon name={icons.flame}/>"Room in the Sauna"</a>
      <nav>
        <NavLink href="/" label="Home" icon={icons.house}/>
        <NavLink href="/week" label="The week" icon={icons.chart_column}/>
        if @is_secretary {
          <NavLink href="/offers" label="Offers" icon={icons.send}/>
          <NavLink href="/waiting" label="Waiting" icon={icons.list_ordered}/>
          <NavLink href="/members" label="Members" icon={icons.users}/>
        }
      </nav>
      <div class="row">
        <a class="account-link" href="/account" aria-label="Your account"><Avatar name={@name}/></a>
        <button class="ghost small" on.click={Server.sign_out("/")}>"Sign out"</button>
      </div>
    </header>
    <main class="flow">children()</main>
  </div>
}

view NavLink(href: Href, label: Str, icon: icons.Drawing) {
  live is_here = "/{router.segments().first() else ""}" == "{href}"

  <a href={href} aria-current={if @is_here { "page" }}>
    <Icon name={icon}/>{label}
  </a>
}

// A narrow page with no navigation, for someone who may not be signed in.
pub view Notice(children: view()) { <main class="flow narrow">children()</main> }

// A screen's title, what it's for, and any buttons.
pub view Heading(title: Str, about: Str, children: view()) {
  <title>"{title} · Room in the Sauna"</title>
  <header>
    <hgroup><h1>{title}</h1><p>{about}</p></hgroup>
    children()
  </header>
}

// An input and its label. If what's typed is refused, Stet puts the reason after the label, inside
// the div.
pub view Field(label: Str, ...input) {<div><label>{label} <input .../></label></div>}
