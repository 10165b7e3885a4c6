// Where a relative retypes one of the learner's messages.
import calls
import editing { Draft }
import router
import widgets/toasts
import ../../share/placing
import ../../share/placing { Placed }
import ../../share/unmarked
import ../../share/wording
import ../../share/wording { Highlight }
import ../../share/words { Reading }
import ../../src/versions { Answer, Retyping }
import ./change_views { NeedsMarks, Quoted, Rewording }
import ./chat_room { ChatRoom }
import ./pane { Pane }
import ./yoruba_box { YorubaBox }

view VersionPane(id: Text) at "/messages/{id}/version" in ChatRoom {
  live retyping = await Server.versions.retyping(id)

  <title>"Say it your way"</title>
  <Pane title="Say it your way"><VersionForm key={@retyping.id} retyping={@retyping}/></Pane>
}

view VersionForm(retyping: Retyping) {
  var draft = Draft.of(retyping.my_version else Answer { text: retyping.message })
    .preset((edit new) => {
      if retyping.my_version is none { new.leaves_marks.set(retyping.last_left_marks) }
    })

  live leaves_marks = @draft.leaves_marks.value() == true
  live found =
    unmarked.changes_in(retyping.message, @draft.text.text(), retyping.reading, @leaves_marks)
  live changes = placing.in_version(retyping.message, @draft.text.text(), retyping.reading, @found)
  live decision = calls.deciding_on(retyping.my_version)

  fn finish(notice: Str) {
    toasts.show(notice, kind: :success, duration: 3s)
    router.push("/")
  }

  <section class="stack">
    <h3>"{retyping.learner} wrote"</h3>
    <Quoted
      message={retyping.message}
      reading={retyping.reading}
      highlights={@changes.map(placed => Highlight.of(placed))}
    />
  </section>
  <form
    edits={edit @draft}
    key={retyping.id}
    on.submit={
      await Server.versions.save(retyping.id, form)
      finish("Ẹ ṣé! Your version is in.")
    }
  >
    <h3>"You would say"</h3>
    <YorubaBox box_id="version" label="Your version" value={edit @draft.text}/>
    <label>
      <input type="checkbox" checked={edit @draft.leaves_marks}/>
      "Leave the marks to others"
    </label>
    if not @changes.is_empty() {
      <ChangeList message={retyping.message} reading={retyping.reading} changes={@changes}/>
    } else if @leaves_marks {
      <p class="muted note">"No words changed yet. Marks, capitals and punctuation don't count."</p>
    } else {
      <p class="muted note">"No words changed yet. Capitals and punctuation don't count."</p>
    }
    <div class="row">
      <button class="primary">
        if @changes.is_empty() { "It's right as it is" } else { "Send my version" }
      </button>
      if retyping.my_version is not none {
        <button
          type="button"
          class="ghost"
          on.click={
            await Server.versions.take_back(retyping.id, @decision.seen)
            finish("Your version has been taken back.")
          }
        >
          "Take mine back"
        </button>
      }
    </div>
  </form>
  <p class="muted note">
    "Change as much as you like. {retyping.learner} sees only the few changes that the most relatives made, with no names."
  </p>
}

view ChangeList(message: Str, reading: Reading, changes: List<Placed>) {
  <ul class="changes" aria-label="Your changes">
    for placed in changes key placed.change.first {
      <li>
        <Rewording change={wording.describe(message, reading, placed)}/>
        if placed.change.needs_marks { " " <NeedsMarks/> }
      </li>
    }
  </ul>
}
