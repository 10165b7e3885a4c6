// The chat that the whole family shares.
import ../../src/chat
import ./layout { Layout }

view ChatScreen() at "/" in Layout {
  live latest = await Server.chat.latest(50)

  task live { await Server.follow_changes() }

  <button on.click={Server.sign_out("/")}>"Sign out"</button>
  <ul class="list">
    for message in @latest.messages { <li>"{message.author}: {message.text}"</li> }
  </ul>
  <form
    class="row"
    on.submit={
      _ = await Server.chat.send(form)
      form.reset()
    }
  >
    <div><input name="text" aria-label="Message" required/></div>
    <button class="primary">"Send"</button>
  </form>
}
