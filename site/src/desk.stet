// What the pane shows while no message is open.
import avatar { Avatar }
import ../../src/chat
import ./chat_room { ChatRoom }
import ./pane { Pane }

view Home() at "/" in ChatRoom { <Desk is_open={false}/> }

// A narrow screen has no room for the pane beside the chat, so it links to this.
view OpenDesk() at "/desk" in ChatRoom { <Desk is_open={true}/> }

view Desk(is_open: Bool) {
  <Pane title="For you" is_open={is_open}><Family/></Pane>
}

view Family() {
  live family = Server.chat.family()

  <section class="stack">
    <h3>"The family"</h3>
    <ul class="family">
      for member in @family else [] {
        <li>
          <Avatar name={member.name}/> <span>{member.name}</span> <small>{member.part.label}</small>
        </li>
      }
    </ul>
  </section>
}
