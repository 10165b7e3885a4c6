// What the pane shows while no message is open.
import avatar { Avatar }
import icons { Icon }
import ../../src/account
import ../../src/chat { Member }
import ../../src/prompts { Prompt }
import ./chat_room { ChatRoom, page_size }
import ./pane { Pane }
import ./prompt_link { address_of }
import ./usual_picker { UsualPicker }

view Home() at "/" in ChatRoom { <Desk is_open={false}/> }

// A narrow screen has no room for the pane beside the chat, so it links to this.
view OpenDesk() at "/desk" in ChatRoom { <Desk is_open={true}/> }

view Desk(is_open: Bool) {
  live me = Server.account.me()
  live recent = Server.prompts.latest(page_size)

  <Pane title="For you" is_open={is_open}>
    if @me is some(me) {
      if me.part is :learner {
        <UsualPicker usual={me.usual}/>
      } else {
        <p class="note">
          "Answer in the chat as you always would. To help, press “Say it your way” under a learner's message. Your version stays out of the chat."
        </p>
      }
    }
    if @recent is some(all) {
      <Errands title="Corrections are ready" prompts={all.filter(prompt => prompt.kind is :ready)}/>
      <Errands
        title="Would you say it this way?"
        prompts={all.filter(prompt => prompt.kind is :retype)}
      />
    }
    <Family is_organizer={@me?.is_organizer == true}/>
  </Pane>
}

// This lists only the newest few, since nobody is expected to answer them all.
view Errands(title: Str, prompts: List<Prompt>) {
  if not prompts.is_empty() {
    <section class="stack">
      <h3>{title}</h3>
      <ul class="errands">
        for prompt in prompts[..min(prompts.size, 4)] {
          <li>
            <a href={address_of(prompt)}>
              <span lang="yo">{prompt.message}</span>
              <Icon name={icons.chevron_right}/>
            </a>
          </li>
        }
      </ul>
    </section>
  }
}

view Family(is_organizer: Bool) {
  live family = Server.chat.family()

  <section class="stack">
    <h3>"The family"</h3>
    <ul class="family">
      for member in @family else [] {
        <li>
          <Avatar name={member.name}/> <span>{member.name}</span> <small>{member.part.label}</small>
        </li>
      }
    </ul>
    if @family is some(members) and gap_in(members) is some(gap) {
      <p class="alert note">
        <span>
          {gap} if is_organizer { " " <a href="/people">"Invite them"</a> }
        </span>
      </p>
    }
  </section>
}

// Says who is missing, if the app can't do its job without them.
fn gap_in(members: [Member]) -> Str? {
  if not members.any(member => member.part is :learner) { return "There's no learner here yet." }
  if members.any(member => member.part is :elder) { return none }
  "There's no elder here yet, so any word that relatives differ on will wait."
}
