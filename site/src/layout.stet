// The frames that go around the screens.
import avatar { Avatar }
import browser
import icons { Icon }
import router
import widgets/dialog
import widgets/menus
import widgets/toasts
import ../../src/account { Me }
import ../../src/daycare
import ./sign_in { SignInAgain }

// Goes around every screen, including those for signing in.
pub view Layout(children: view()) {
  <title>"One Note, Every Child"</title>
  if Server.session_ended { <SignInAgain/> }

  // An invisible screen keeps its typing and its scroll position.
  <div class.signed-out={Server.session_ended}>children()</div>

  // The last title wins, and the screen's may be private.
  if Server.session_ended { <title>"Sign in again"</title> }
}

// Goes around the screens that need no account.
pub view Doorstep(children: view()) in Layout { <main class="flow narrow">children()</main> }

// Goes around the screens that need an account.
pub view Shell(children: view()) in Layout {
  live me = await Server.account.me()
  live place = await Server.daycare.get()

  task live { await Server.follow_changes() }

  // Screens get the date and the time from the server, and those move on though nothing is saved.
  task follow_the_clock {
    loop {
      await sleep(1m)
      Server.refresh()
    }
  }

  // Turning a screen can leave the field that's being typed in below its edge.
  task keep_field_in_view {
    loop {
      width = Window.size().0
      await Window.wait_for(["resize"])
      field = document.query_selector("form :focus:not(button)") else continue
      if Window.size().0 != width { field.scroll_into_view(block: :center) }
    }
  }

  <div class="shell">
    <header>
      <a class="brand" href="/"><Icon name={icons.sprout}/>{@place.name}</a>
      <Navigation me={@me}/>
      <div class="row"><AccountMenu name={@me.name}/></div>
    </header>
    children()
  </div>
  <dialog.ConfirmDialog/>
  <toasts.ToastList/>
}

view Navigation(me: Me) {
  <nav>
    if me.role is :parent {
      <NavLink href="/" icon={icons.heart} sections={[""]}>"My family"</NavLink>
    } else {
      <NavLink href="/" icon={icons.blocks} sections={["", "rooms"]}>"Rooms"</NavLink>
      <NavLink href="/reports" icon={icons.book_open_check} sections={["reports"]}>
        "Reports"
      </NavLink>
      if me.has_children {
        <NavLink href="/family" icon={icons.heart} sections={["family"]}>"My family"</NavLink>
      }
    }
    if me.role is :director {
      <NavLink href="/children" icon={icons.baby} sections={["children"]}>"Children"</NavLink>
      <NavLink href="/people" icon={icons.users} sections={["people"]}>"People"</NavLink>
      <NavLink href="/settings" icon={icons.settings} sections={["settings"]}>"Settings"</NavLink>
    }
  </nav>
}

// The link is marked as current if the address begins with one of `sections`.
view NavLink(icon: icons.Drawing, sections: [Text], children: view(), ...a) {
  <a aria-current={if sections.has(router.segments().first() else "") { "page" }} ...>
    <Icon name={icon}/>
    children()
  </a>
}

view AccountMenu(name: Str) {
  <menus.Menu class="ghost" aria-label="Your account">
    view label() {
      <Avatar name={name}/> <span class="wide-only">{name}</span>
    }
    <menus.MenuLink href="/account">"Name and password"</menus.MenuLink>
    <menus.MenuItem on.click={Server.sign_out("/")}>"Sign out"</menus.MenuItem>
  </menus.Menu>
}
