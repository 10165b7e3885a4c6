// Where an elder settles the words that relatives changed differently or left unmarked.
import calls
import icons { Icon }
import widgets/relative_time { RelativeTime }
import widgets/tabs
import widgets/toasts
import ../../share/changes { Change, is_gap }
import ../../share/wording
import ../../share/wording { Highlight }
import ../../src/dispute { Decision, Dispute, Hearing }
import ../../src/settling { Case }
import ./change_views { NeedsMarks, Quoted, Rewording, Votes }
import ./shell { Shell }
import ./yoruba_box { YorubaBox }

type Pile = open | settled

const batch_size = 10

view SettleScreen(
  edit pile: Pile = :open,
  edit limit: Size = batch_size,
  edit open_limit: Size = batch_size,
) at "/settle" in Shell {
  live cases = await Server.settling.cases(@limit, @open_limit)
  live listed = if @pile is :open { @cases.open } else { @cases.settled }
  live count = if @pile is :open { @cases.open_count } else { @cases.settled_count }

  fn show_more() {
    if @pile is :open { @open_limit += batch_size } else { @limit += batch_size }
  }

  <title>"Words to settle"</title>
  <main class="flow narrow">
    <hgroup>
      <h1>"Words to settle"</h1>
      <p>
        if not @listed.is_empty() and @listed.all(case => case.hearing.relatives_differed) {
          "Relatives put these words in different ways."
        } else {
          "These words are yours to decide."
        }
        " The learner gets none of them until you choose."
      </p>
    </hgroup>
    <tabs.Tabs
      id="piles"
      aria-label="Words"
      items={Pile.all}
      selected={@pile}
      on.select={@pile = value}
    >
      view label(tab) {
        match tab {
          :open => "Waiting ({@cases.open_count})"
          :settled => "Settled ({@cases.settled_count})"
        }
      }
    </tabs.Tabs>
    <tabs.Panel id="piles" class="stack">
      if @listed.is_empty() { <EmptyPile pile={@pile}/> }
      for case in @listed { <CaseCard case={case}/> }
      if @listed.size < @count {
        <button on.click={show_more()}>"Show earlier ones"</button>
      }
    </tabs.Panel>
  </main>
}

view EmptyPile(pile: Pile) {
  <div class="empty">
    <Icon name={icons.scale}/>
    match pile {
      :open => <p>"Nothing is waiting for you. The family agrees, for now."</p>
      :settled => <p>
        "The words that you settle will be kept here, in case you change your mind."
      </p>
    }
  </div>
}

view CaseCard(case: Case) {
  live dispute = case.hearing.dispute
  live decision = calls.deciding_on(@dispute)
  live highlight = highlight_for(case.hearing)
  live his_words = @highlight.text_in(case.message, case.reading)
  live chosen = if @dispute.decision is :choose(change) { some(change) } else { none }
  live markable = @dispute.options.filter(option => {
    option.needs_marks or (option == @chosen and case.hearing.marked_here.has(option))
  })

  var marking: Change? = none

  fn decide(made: Decision) {
    await Server.settling.decide(case.message_id, @decision.seen, made)
    @marking = none
    toasts.show(if made is :undecided { "Reopened." } else { "Settled." }, kind: :success)
  }

  fn choose(change: Change) {
    if change.needs_marks { @marking = change } else { await decide(:choose(change)) }
  }

  fn give_marks(change: Change, typed: Str) {
    await Server.settling.give_marks(case.message_id, @decision.seen, change, typed)
    @marking = none
    toasts.show("Settled.", kind: :success)
  }

  <article class="card stack">
    <p class="muted note">"{case.learner} · " <RelativeTime at={case.sent_at} is_past={true}/></p>
    <Quoted message={case.message} reading={case.reading} highlights={[@highlight]}/>
    <div class="options" role="group" aria-label="Which is right?">
      for option in case.hearing.options
          key (
            option.change.first,
            option.change.last,
            option.change.words,
            option.change.needs_marks,
          ) {
        <Option is_chosen={option.change == @chosen} on.choose={await choose(option.change)}>
          <Rewording change={wording.describe(case.message, case.reading, option.placed())}/>
          if option.change.needs_marks { <NeedsMarks/> }
          <Votes votes={option.votes} out_of={case.hearing.version_count}/>
        </Option>
        if option.change == @marking and @markable.has(option.change) {
          <MarksForm
            case_id={case.id}
            words={option.change.words}
            on.give={await give_marks(option.change, value)}
            on.cancel={@marking = none}
          />
        }
      }
      <Option is_chosen={@dispute.decision is :keep_his} on.choose={await decide(:keep_his)}>
        <span class="keep">
          if @his_words.is_empty() { "Add nothing" } else { "Keep “{@his_words}”" }
        </span>
        <small class="muted">"It's right as {case.learner} wrote it"</small>
      </Option>
    </div>
    if @dispute.decision is not :undecided {
      <div class="row">
        if @chosen is some(change) and @markable.has(change) {
          <button class="link" on.click={@marking = change}>"Change the marks"</button>
        }
        <button class="link" on.click={await decide(:undecided)}>"Reopen"</button>
      </div>
    }
  </article>
}

view MarksForm(case_id: Str, words: Str, on.give: Text, on.cancel) {
  var typed = Text(words)

  <form class="marks" key="{case_id}/{words}" on.submit={await on.give(@typed)}>
    <p class="muted note">"Add the tone marks and underdots that it needs, if any."</p>
    <YorubaBox box_id="marks-{case_id}" label="With its marks" value={edit @typed} autofocus/>
    <div class="row">
      <button class="primary">"Choose this"</button>
      <button type="button" class="ghost" on.click={on.cancel()}>"Cancel"</button>
    </div>
  </form>
}

fn highlight_for(hearing: Hearing) -> Highlight {
  Dispute { first, last, options, .. } = hearing.dispute

  // At a gap where nobody adds a word, the question is really about the words on either side.
  if first == last and is_gap(first) and options.all(option => option.first < first) {
    return Highlight { first: first - 1, last: last + 1, is_late: false }
  }

  Highlight { first, last, is_late: hearing.options.all(option => option.placed().is_all_late()) }
}

view Option(is_chosen: Bool, on.choose, children: view()) {
  <button class="plain option" aria-pressed={is_chosen} on.click={await on.choose()}>
    <Icon name={if is_chosen { icons.circle_check } else { icons.circle }}/>
    children()
  </button>
}
