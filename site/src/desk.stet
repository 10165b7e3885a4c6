// What the pane shows while no message is open.
import avatar { Avatar }
import icons { Icon }
import ../../src/account
import ../../src/chat
import ../../src/prompts { Prompt }
import ./chat_room { ChatRoom, page_size }
import ./pane { Pane }
import ./prompt_link { address_of }
import ./usual_picker { UsualPicker }

view Home() at "/" in ChatRoom { <Desk is_open={false}/> }

// A narrow screen has no room for the pane beside the chat, so it links to this.
view OpenDesk() at "/desk" in ChatRoom { <Desk is_open={true}/> }

view Desk(is_open: Bool) {
  live me = Server.account.me()
  live recent = Server.prompts.latest(page_size)

  <Pane title="For you" is_open={is_open}>
    if @me is some(me) and me.part is :learner { <UsualPicker usual={me.usual}/> }
    if @recent is some(all) {
      <Errands title="Corrections are ready" prompts={all.filter(prompt => prompt.kind is :ready)}/>
      <Errands
        title="Would you say it this way?"
        prompts={all.filter(prompt => prompt.kind is :retype)}
      />
    }
    <Family/>
  </Pane>
}

// This lists only the newest few, since nobody is expected to answer them all.
view Errands(title: Str, prompts: List<Prompt>) {
  if not prompts.is_empty() {
    <section class="stack">
      <h3>{title}</h3>
      <ul class="errands">
        for prompt in prompts[..min(prompts.size, 4)] {
          <li>
            <a href={address_of(prompt)}>
              <span lang="yo">{prompt.message}</span>
              <Icon name={icons.chevron_right}/>
            </a>
          </li>
        }
      </ul>
    </section>
  }
}

view Family() {
  live family = Server.chat.family()

  <section class="stack">
    <h3>"The family"</h3>
    <ul class="family">
      for member in @family else [] {
        <li>
          <Avatar name={member.name}/> <span>{member.name}</span> <small>{member.part.label}</small>
        </li>
      }
    </ul>
  </section>
}
