// What someone sees after joining, until they have a part in the family.
import icons { Icon }
import ../../src/account
import ../../src/people
import ./layout { Field }
import ./people_screen { PartField }

pub view Waiting() {
  live me = Server.account.me()

  // This opens the chat as soon as they're let in.
  task live { await Server.follow_changes() }

  if @me is some(me) {
    <div class="stack">
      if me.is_organizer {
        <Introduction/>
      } else {
        <Icon name={icons.door_open} class="emblem"/>
        <h1>"Ẹ káàbọ̀, {me.name}"</h1>
        <p>"The family's organizer hasn't let you in yet. The chat will open here when they do."</p>
      }
      <button class="ghost" on.click={Server.sign_out("/")}>"Sign out"</button>
    </div>
  }
}

// The first organizer's account comes from the server's settings, which have no name or part.
view Introduction() {
  <h1>"First, who are you?"</h1>
  <p>"You look after this family's chat. Say what your own part is, and then invite the others."</p>
  <form on.submit={await Server.people.introduce_myself(form)}>
    <Field label="Your name" name="name" required autocomplete="name"/>
    <PartField label="Your part"/>
    <button class="primary">"Continue"</button>
  </form>
}
