// The frame around the screens that need an account.
import avatar { Avatar }
import icons { Icon }
import router
import widgets/menus
import ../../src/account
import ../../src/people
import ../../src/settling
import ./layout { Layout }
import ./people_screen { is_newcomer }

pub view Shell(children: view()) in Layout {
  live me = await Server.account.me()
  live section = router.segments().first() else ""

  task live { await Server.follow_changes() }

  <div class="shell">
    <header class="dark">
      <a class="brand" href="/">
        <span class="logo" aria-hidden="true">"ẹ́"</span>"Correct Me a Little"
      </a>
      <nav>
        <NavLink href="/" is_current={@section is "" | "messages"}>
          <Icon name={icons.messages_square}/>
          "Chat"
        </NavLink>
        <NavLink href="/desk" class="desk-link" is_current={@section == "desk"}>
          <Icon name={icons.lock}/>
          "For you"
        </NavLink>
        if @me.part is :learner {
          <NavLink href="/notebook" is_current={@section == "notebook"}>
            <Icon name={icons.notebook_pen}/>
            "Notebook"
          </NavLink>
        }
        if @me.part is :elder {
          <NavLink href="/settle" is_current={@section == "settle"}>
            <Icon name={icons.scale}/>
            "Settle"
            <WordsWaiting/>
          </NavLink>
        }
        if @me.is_organizer {
          <NavLink href="/people" is_current={@section == "people"}>
            <Icon name={icons.users}/>
            "People"
            <NewcomersWaiting/>
          </NavLink>
        }
      </nav>
      <div class="row">
        <menus.Menu class="ghost" aria-label="Your account">
          view label() {
            <Avatar name={@me.name}/> <span class="wide-only">{@me.name}</span>
          }
          <menus.MenuLink href="/account">"Name and password"</menus.MenuLink>
          <menus.MenuItem on.click={Server.sign_out("/")}>"Sign out"</menus.MenuItem>
        </menus.Menu>
      </div>
    </header>
    children()
  </div>
}

view NavLink(is_current: Bool, children: view(), ...a) {
  <a aria-current={if is_current { "page" }} ...>
    children()
  </a>
}

view WordsWaiting() {
  live count = Server.settling.open_count()

  <Count count={@count else 0}/>
}

view NewcomersWaiting() {
  live everyone = Server.people.list()

  <Count count={(@everyone else []).count(is_newcomer)}/>
}

view Count(count: Int) {
  if count > 0 { <span class="count">"{count}"</span> }
}
