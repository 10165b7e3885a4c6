// The chat that the whole family shares. Each screen inside this layout is a private pane beside
// it.
import avatar { Avatar }
import calls
import icons { Icon }
import locale
import widgets/dialog
import ../../src/chat { ChatMessage, MessageText }
import ../../src/prompts { Prompt }
import ./prompt_link { PromptLink }
import ./shell { Shell }
import ./yoruba_box { YorubaBox }

pub const page_size = 50

pub view ChatRoom(children: view()) in Shell {
  live first_page = await Server.chat.latest(page_size)
  live family = await Server.chat.family()
  var count: Size = page_size
  var sent_count = 0
  live requested = Server.chat.latest(@count)
  live loaded = calls.keep_previous(@requested)
  live shown = @loaded.value else @first_page
  live requested_prompts = Server.prompts.latest(@count)
  live loaded_prompts = calls.keep_previous(@requested_prompts)

  <main class="room">
    <section class="chat" aria-label="Family chat">
      <header>
        <hgroup>
          <h1>"Family chat"</h1>
          <p>{locale.list(@family.map(member => member.name))}</p>
        </hgroup>
      </header>
      <div class="history" role="group" aria-label="Messages" follow={@sent_count} tabindex="0">
        if @shown.has_earlier {
          <button class="small" on.click={@count += page_size}>"Show earlier messages"</button>
        }
        <Messages messages={@shown.messages} prompts={@loaded_prompts.value else []}/>
      </div>
      <Composer on.sent={@sent_count += 1}/>
    </section>
    children()
  </main>
}

view Messages(messages: List<ChatMessage>, prompts: List<Prompt>) {
  if messages.is_empty() {
    <div class="empty">
      <h2 lang="yo">"Ẹ káàbọ̀"</h2>
      <p>"Welcome. Nobody has written yet, and a greeting is a good way to start."</p>
    </div>
  }
  <ol>
    for i, message in messages {
      day = locale.local_date(message.sent_at)
      is_new_day = i == 0 or locale.local_date(messages[i - 1].sent_at) != day
      if is_new_day {
        <li class="day">{locale.moment_date(message.sent_at, :full)}</li>
      }
      <MessageRow
        message={message}
        prompt={prompts.first_where(prompt => prompt.message_id == message.id)}
      />
    }
  </ol>
}

view MessageRow(message: ChatMessage, prompt: Prompt?) {
  action delete() {
    skip if running

    if await dialog.confirm(
      "Delete this for everyone?",
      message.text,
      "Delete",
      is_destructive: true,
    ) {
      await Server.chat.delete(message.id)
    }
  }

  <li class="message" class.mine={message.is_mine}>
    if not message.is_mine { <Avatar name={message.author}/> }
    <div>
      <div class="byline">
        <b>
          if message.is_mine { "You" } else { {message.author} }
        </b>
        <span>{locale.moment_time(message.sent_at)}</span>
        if message.is_mine {
          <button class="plain delete" aria-label="Delete {message.text}" on.click={delete()}>
            <Icon name={icons.trash_2}/>
          </button>
        }
      </div>
      <p class="bubble" lang="yo">{message.text}</p>
      if prompt is some(own) { <PromptLink prompt={own}/> }
    </div>
  </li>
}

view Composer(on.sent) {
  var text = ""

  action send() {
    skip if running

    message = MessageText.of(copy @text)
      else fail calls.invalid("Write a message of up to 1,000 characters.")
    _ = await Server.chat.send(message)

    // On a slow connection they may have begun their next message.
    @text = Text(@text.strip_prefix(message) else @text)
    on.sent()
  }

  <form class="composer" key={1} on.submit={send()}>
    <YorubaBox
      box_id="message"
      label="Message"
      value={edit @text}
      placeholder="Write a message"
      on.keydown.enter.prevent={if not @text.is_empty() { send() }}
    />
    <button class="primary"><Icon name={icons.send_horizontal}/>"Send"</button>
  </form>
}
