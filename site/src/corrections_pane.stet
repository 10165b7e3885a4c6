// Where the learner opens the corrections to one of his messages.
import icons { Icon }
import ../../share/cards { Correction, Standing }
import ../../share/wording
import ../../share/wording { Highlight, Wording }
import ../../src/corrections
import ../../src/feedback { Feedback }
import ./change_views { Corrected, Quoted, Rewording, Votes }
import ./chat_room { ChatRoom }
import ./pane { Pane }
import ./tune { Tune }

view CorrectionsPane(id: Text) at "/messages/{id}/corrections" in ChatRoom {
  live practice = await Server.corrections.of_message(id)
  live feedback = @practice.feedback
  live standing = @feedback.corrections.filter(shown => shown.standing.stands())

  <title>"Your corrections"</title>
  <Pane title="Your corrections">
    <section class="stack wrote">
      <h3>"You wrote"</h3>
      <Quoted
        message={@practice.message}
        reading={@practice.reading}
        highlights={@standing.map(shown => Highlight.of(shown.placed()))}
      />
      <p class="muted note answers">{answers_so_far(@feedback)}</p>
    </section>
    if not @feedback.corrections.is_empty() {
      <ol class="corrections">
        for i, correction in @feedback.corrections key i {
          <CorrectionCard
            change={wording.describe(@practice.message, @practice.reading, correction.placed())}
            correction={correction}
            version_count={@feedback.version_count}
          />
        }
      </ol>
    }
    if @practice.to_say is some(sentence) {
      <section class="stack to-say">
        <h3>"Now say it"</h3>
        <Corrected sentence={sentence}/>
      </section>
    }
    <section class="stack next" tabindex="-1">
      <NextStep feedback={@feedback} on.ask={await Server.corrections.open(id, value)}/>
    </section>
  </Pane>
}

fn answers_so_far(feedback: Feedback) -> Text {
  if feedback.version_count == 0 { return "Nobody has answered yet." }
  answered = "{feedback.version_count.with_noun("relative has", "relatives have")} answered"
  alike = if feedback.unchanged_count == 0 {
    ""
  } else {
    ", and {feedback.unchanged_count} would say it just as you did"
  }

  if feedback.unchecked_count == 0 { return "{answered}{alike}." }
  unchecked = feedback.unchecked_count.with_noun("relative", "relatives")
  "{answered}{alike}. {unchecked} found the words right and didn't check the marks."
}

table remark_on(standing: Standing, relatives_differed: Bool) -> Str? {
  :agreed    | _     => none
  :chosen    | true  => "Relatives differed on this, and an elder chose it."
  :chosen    | false => "An elder chose this."
  :disputed  | true  => "Relatives have differed on this. Wait for an elder to settle it."
  :disputed  | false => "This is waiting for an elder to settle it."
  :unmarked  | _     => "This has lost its marks, so it's waiting for an elder."
  :overruled | _     => "Forget this one. An elder has since settled it another way."
  :withdrawn | _     => "Forget this one. It has been taken back."
}

view CorrectionCard(change: Wording, correction: Correction, version_count: Int) {
  live stands = correction.standing.stands()

  <li class="card" class.lapsed={not @stands}>
    <p class="words"><Rewording change={change}/></p>
    if @stands {
      <Tune words={change.now}/>
      <div class="facts">
        <span class="badge">{change.kind.label}</span>
        <Votes votes={correction.votes} out_of={version_count}/>
      </div>
    }
    if remark_on(correction.standing, correction.relatives_differed) is some(remark) {
      <p class="note remark">{remark}</p>
    }
  </li>
}

// `on.ask` is given the number of corrections that he wants in all.
view NextStep(feedback: Feedback, on.ask: Size) {
  live count = feedback.corrections.size
  live room = feedback.allowance - @count

  if not feedback.has_more {
    <NothingMore feedback={feedback}/>
  } else if @room > 0 {
    <button class="primary" on.click={await on.ask(feedback.allowance)}>
      <Icon name={icons.eye}/>
      if @count > 0 {
        "Show me what's new"
      } else if @room == 1 {
        "Show me the top correction"
      } else {
        "Show me up to {@room} corrections"
      }
    </button>
    <p class="muted note">
      "You'll get the ones that the most relatives agree on now. They won't be swapped for others later, so it can pay to wait for more answers."
    </p>
  } else {
    <p>
      if @count == 0 {
        "You asked for no corrections."
      } else {
        "That's the {@count} that you asked for."
      }
      if feedback.is_overtaken { " More relatives have since agreed on another." }
    </p>
    <button on.click={await on.ask(@count + 1)}>
      <Icon name={icons.plus}/>
      "One more on this message"
    </button>
  }
  if feedback.allowance > feedback.usual {
    <button class="link" on.click={await on.ask(feedback.usual)}>
      "Go back to my usual {feedback.usual}"
    </button>
  }
}

view NothingMore(feedback: Feedback) {
  if feedback.relatives_differed {
    <p>"Relatives put a word in different ways, so it's waiting for an elder."</p>
  } else if feedback.waits_for_elder {
    <p>"A word is waiting for an elder."</p>
  } else if feedback.is_praised {
    <p class="praise"><b lang="yo">"O káre!"</b> " Well done. There's nothing to correct."</p>
  } else {
    <p class="muted">"There's nothing else to see for now."</p>
  }
}
