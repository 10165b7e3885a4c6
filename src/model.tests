// Compares the exports with a slow, plain model of NOTES.md, which shares no code with them.
import calls { Edit, Seen }
import server/backend { fake_user }
import ../share/cards { Correction, Standing }
import ../share/changes { Change, across, at }
import ../share/parts { Part }
import ../share/sentence { bracketed }
import ./corrections
import ./dispute { Decision, Dispute }
import ./notebook
import ./prompts
import ./prompts { PromptKind }
import ./settling
import ./state { Message, Person, State, Usual, VersionText, empty_state }
import ./versions
import ./versions { Answer }

// Dan has written this twice, so that one message's rows can be mistaken for the other's.
const message = "oko si oja"

type Sent = earlier | later
type Relative = bisi | tunde | mama | baba
type Elder = mama | baba

table Way       | text: VersionText | is_ticked: Bool {
  same          | "Oko si oja!"     | false
  car           | "ọkọ̀ si oja"      | false
  car_market    | "ọkọ̀ si ọjà"      | false
  husband       | "ọkọ sí oja"      | false
  hoe           | "ọkọ́ si ọjà"      | false
  market        | "oko sí ọjà"      | false
  joined        | "oko sọ́jà"        | false
  misjoined     | "oko sójà"        | false
  went          | "oko lọ si ọjà"   | false
  which         | "oko si èwo oja"  | false
  used          | "oko lò si oja"   | false
  ticked_same   | "ọkọ si oja"      | true
  ticked_went   | "oko lò si ọjà"   | true
  ticked_joined | "oko soja"        | true
  ticked_which  | "si ewo oja"      | true
}

fn Way.answer(self) -> Answer { Answer { text: @text, leaves_marks: @is_ticked } }

fn Way.changes(self) -> List<Change> {
  match self {
    :same => []
    :car => [at(1, "ọkọ̀")]
    :car_market => [at(1, "ọkọ̀"), at(5, "ọjà")]
    :husband => [at(1, "ọkọ"), at(3, "sí")]
    :hoe => [at(1, "ọkọ́"), at(5, "ọjà")]
    :market => [at(3, "sí"), at(5, "ọjà")]
    :joined => [across(3, 5, "sọ́jà")]
    :misjoined => [across(3, 5, "sójà")]
    :went => [at(2, "lọ"), at(5, "ọjà")]
    :which => [at(4, "èwo")]
    :used => [at(2, "lò")]
    :ticked_same => []
    :ticked_went => [bare(at(2, "lo"))]
    :ticked_joined => [bare(across(3, 5, "soja"))]
    :ticked_which => [at(1, ""), bare(at(4, "ewo"))]
  }
}

// All the ways that these tests mark each word that a ticked version has.
const markings: List<List<Text>> = [["lo", "lọ", "lò"], ["soja", "sọ́jà", "sójà"], ["ewo", "èwo"]]

// Two changes match if this gives the same for both.
fn bare(change: Change) -> Change {
  words = markings.first_where(ways => ways.has(change.words))?.first() else change.words
  Change { first: change.first, last: change.last, words, needs_marks: true }
}

// ## The model of one message

data Verdict { options: List<Change>, decision: Decision, differed: Bool }

data Model {
  versions: Map<Relative, Way> = Map(),
  verdicts: Map<Int, Verdict> = Map(),  // by spot
  opened: List<Change> = [],
  asked: Size = 0,
}

fn Model.suggested(self) -> List<Change> { @versions.values().flat_map(way => way.changes()) }

// The first of a change's spots where an elder chose a match for it, and that match.
fn Model.elders_marks(self, change: Change) -> (Int, Change)? {
  for spot in change.first..=change.last {
    if @verdicts.get(spot)?.decision is some(:choose(chosen)) and bare(chosen) == bare(change) {
      return (spot, chosen)
    }
  }

  none
}

fn Model.becomes(self, change: Change) -> Change {
  if not change.needs_marks { return change }
  if @elders_marks(change) is some((_, chosen)) { return chosen }
  unticked = @versions.values().filter(way => not way.is_ticked).flat_map(way => way.changes())
  matches = unticked.filter(other => bare(other) == change)
  if Set.of(matches).size == 1 { matches[0] } else { change }
}

fn Model.votes(self, change: Change) -> Size {
  @versions.values().count(way => way.changes().any(own => @becomes(own) == change))
}

// Every change that someone has made, in the order of their words.
fn Model.offered(self) -> List<Change> {
  var found = List<Change>()
  for change in @suggested().map(own => @becomes(own)) {
    if not found.has(change) { found.push(change) }
  }

  found.sorted_by(change => (change.words[..], change.needs_marks))
}

fn Model.options(self, spot: Int) -> List<Change> {
  @offered().filter(change => change.first <= spot <= change.last)
}

fn Verdict.saw(self, change: Change) -> Bool {
  @options.has(change)
    or @decision == :choose(change)
    or @options.any(option => bare(option) == change)
}

fn Model.decision(self, spot: Int) -> Decision {
  verdict = @verdicts.get(spot) else return :undecided
  if @options(spot).any(option => not verdict.saw(option)) { return :undecided }
  if verdict.decision is :choose(change) and @votes(change) == 0 { return :undecided }
  verdict.decision
}

// The changes here that the latest verdict saw and didn't choose, and the markings of an unmarked
// one that it didn't mark.
fn Model.turned_down(self, spot: Int) -> List<Change> {
  verdict = @verdicts.get(spot) else return []
  if verdict.decision is :undecided { return [] }
  @options(spot).filter(option => {
    was_marked = verdict.decision is :choose(chosen) and bare(chosen) == bare(option)
    (verdict.options.has(option) and verdict.decision != :choose(option))
      or (verdict.options.has(bare(option)) and not was_marked)
  })
}

fn Model.differed(self, spot: Int) -> Bool {
  here = @suggested().filter(change => change.first <= spot <= change.last)
  Set.of(here.map(change => bare(change))).size > 1
    or Set.of(here.filter(change => not change.needs_marks)).size > 1
    or (@verdicts.get(spot) is some(verdict)
      and verdict.decision is not :undecided
      and verdict.differed
      and @options(spot).any(option => verdict.saw(option)))
}

fn Model.differed_on(self, change: Change) -> Bool {
  List.filled_by(7, spot => change.first <= spot <= change.last and @differed(spot)).has(true)
}

// The options whose marks a ticked version has from a verdict on this dispute's words.
fn Model.marked_in(self, dispute: Dispute) -> List<Change> {
  dispute.options.filter(option => {
    (spot, chosen) = @elders_marks(option) else return false
    chosen == option and dispute.first <= spot <= dispute.last and @suggested().has(bare(option))
  })
}

// His three words, and each gap where someone adds a word or an elder's decision is in force.
fn Model.places(self) -> List<Int> {
  List.filled_by(7, spot => Int(spot)).filter(spot => {
    spot is 1 | 3 | 5
      or @offered().any(change => change.first == spot and change.last == spot)
      or @decision(spot) is not :undecided
  })
}

fn Model.standing(self, change: Change) -> Standing {
  spots = @places().filter(spot => change.first <= spot <= change.last)
  (open, settled) = (
    spots.filter(spot => @decision(spot) is :undecided),
    spots.filter(spot => @decision(spot) is not :undecided),
  )

  if @votes(change) == 0 {
    if not @suggested().has(bare(change)) { return :withdrawn }
    if not settled.is_empty() or @elders_marks(change) is not none { return :overruled }
    return if @offered().has(bare(change)) { :unmarked } else { :withdrawn }
  }

  if settled.any(spot => @decision(spot) != :choose(change)) { return :overruled }
  if change.needs_marks or open.any(spot => @options(spot).size > 1) { return :disputed }
  if List.filled_by(7, spot => @turned_down(spot)).any(lost => lost.has(change)) {
    return :disputed
  }

  if settled.is_empty() { :agreed } else { :chosen }
}

fn Model.best_unopened(self) -> Change? {
  @offered()
    .filter(change => @standing(change) is :agreed | :chosen and not @opened.has(change))
    .min_by(change => (-@votes(change), change.first))
}

fn Model.open(edit self, usual: Size, count: Size) {
  @asked = if count > usual { count } else { 0 }
  while @opened.size < count { @opened.push(@best_unopened() else break) }
}

fn Model.shown(self, usual: Size) -> List<Correction> {
  @opened[..min(@opened.size, max(usual, @asked))].map(change => Correction {
    change,
    late: 0,  // His message has no punctuation.
    votes: @votes(change),
    standing: @standing(change),
    relatives_differed: @standing(change) is :chosen | :disputed and @differed_on(change),
  })
}

// "Now say it", with square brackets round what's highlighted.
fn Model.to_say(self, usual: Size) -> Text? {
  standing = @shown(usual).filter(it => it.standing is :agreed | :chosen)
  if standing.is_empty() { return none }

  var spots: List<Text> = ["", "oko", "", "si", "", "oja", ""]
  for Correction { change, .. } in standing {
    for spot in change.first..=change.last { spots[spot] = "" }
    if not change.words.is_empty() { spots[change.first] = "[{change.words}]" }
  }

  spots.filter(words => not words.is_empty()).join(" ")
}

fn Model.prompt(self, usual: Size) -> PromptKind? {
  shown = @shown(usual).size
  if shown < max(usual, @asked) and @best_unopened() is not none { return :ready }
  if shown > 0 { return :opened }
  if @versions.is_empty() { return none }
  if @offered().is_empty() and @versions.values().has(:same) { :praised } else { :answered }
}

// Neighboring places with the same options and the same decision are one dispute. A change that was
// turned down goes back to the elder at the same spot.
fn Model.disputes(self) -> List<Dispute> {
  var found = List<Dispute>()
  places = List
    .filled_by(7, spot => Int(spot))
    .filter(spot => @places().has(spot) or not @turned_down(spot).is_empty())
  for index, spot in places {
    (options, decision) = (@options(spot), @decision(spot))
    is_agreed = options is [only]
      and not only.needs_marks
      and decision is :undecided
      and @turned_down(spot).is_empty()
    if options.is_empty() or is_agreed { continue }
    joins = index > 0
      and found.last()?.last == places[index - 1]
      and options == @options(places[index - 1])
      and decision == @decision(places[index - 1])
    first = if joins { found.pop()?.first else panic("it was added") } else { spot }
    found.push(Dispute { first, last: spot, options, decision })
  }

  found
}

// ## Doing the same to both

type Few = Size where it <= 4

type Action =
  | retype(Sent, Relative, Way)
  | take_back(Sent, Relative)
  | look(Sent, Elder, dispute: Few)  // What's on an elder's screen may then fall behind.
  | decide(Elder, choice: Few)
  | mark(Elder, choice: Few, marking: Few)
  | open(Sent, count: Few)
  | set_usual(Usual)

type World {
  db: State,
  models: List<Model> = [Model {}, Model {}],
  usual: Size = 2,
  screens: Map<Elder, (Sent, Dispute)> = Map(),
}

fn World.new() -> World {
  var db = empty_state()
  db.people.put("dan", Person { name: "Dan", part: :learner })
  for relative in Relative.all {
    part: Part = if relative is :mama | :baba { :elder } else { :relative }
    db.people.put(relative.name, Person { name: "Someone", part })
  }

  written = Message { author_id: "dan", text: message, sent_at: Moment.epoch(), is_practice: true }
  for id in Sent.all { db.messages.put(id.name, written) }
  World { db }
}

fn World.act(edit self, action: Action) {
  match action {
    :retype(id, relative, way) => {
      was = @models[Int(id)].versions.get(relative)?.answer() else Answer { text: message }
      _ = versions.save(fake_user(relative.name), edit @db, id.name, Edit.of(was, way.answer()))
      @models[Int(id)].versions[relative] = way
    }
    :take_back(id, relative) => {
      was = @models[Int(id)].versions.swap_remove(relative)?.answer()
      versions.take_back(fake_user(relative.name), edit @db, id.name, Seen.of(was))
    }
    :look(id, elder, pick) => {
      disputes = @models[Int(id)].disputes()
      if not disputes.is_empty() { @screens[elder] = (id, disputes[pick % disputes.size]) }
    }
    :decide(elder, pick) => @decide(elder, pick)
    :mark(elder, pick, marking) => @mark(elder, pick, marking)
    :open(id, count) => {
      corrections.open(fake_user("dan"), edit @db, id.name, count)
      @models[Int(id)].open(@usual, count)
    }
    :set_usual(usual) => {
      corrections.set_usual(fake_user("dan"), edit @db, usual)
      @usual = usual
    }
  }

  @check()
}

fn World.decide(edit self, elder: Elder, pick: Few) {
  (id, seen) = copy @screens.get(elder) else return
  choices = seen.options.map(option => Decision.choose(option)) + [Decision.keep_his, :undecided]
  decision = choices[pick % choices.size]
  user = fake_user(elder.name)
  if not @models[Int(id)].disputes().has(seen) or (decision is :choose(it) and it.needs_marks) {
    expect settling.decide(user, edit @db, id.name, Seen.of(seen), decision) fails calls.CallError(
      e
    ) and e.kind is :invalid
    return
  }

  settling.decide(user, edit @db, id.name, Seen.of(seen), decision)
  @models[Int(id)].decide(seen, decision)
}

fn World.mark(edit self, elder: Elder, pick: Few, marking: Few) {
  (id, seen) = copy @screens.get(elder) else return
  (model, change) = (copy @models[Int(id)], seen.options[pick % seen.options.size])
  ways = markings.first_where(ways => ways.has(change.words)) else [change.words]
  (user, words) = (fake_user(elder.name), ways[marking % ways.size])
  is_remarking = seen.decision == :choose(change) and model.marked_in(seen).has(change)
  if not model.disputes().has(seen) or not (change.needs_marks or is_remarking) {
    expect settling.give_marks(
      user,
      edit @db,
      id.name,
      Seen.of(seen),
      change,
      words,
    ) fails calls.CallError(e) and e.kind is :invalid
    return
  }

  settling.give_marks(user, edit @db, id.name, Seen.of(seen), change, words)
  marked = Change { first: change.first, last: change.last, words, needs_marks: false }
  @models[Int(id)].decide(seen, :choose(marked))

  // Her marks take effect at once.
  expect @models[Int(id)].disputes().any(it => it.decision == :choose(marked))
}

fn Model.decide(edit self, seen: Dispute, decision: Decision) {
  options = seen.options + @marked_in(seen).map(option => bare(option))
  differed = @differed(seen.first)
  for spot in seen.first..=seen.last {
    is_between_words = seen.first < seen.last and spot is 2 | 4
    @verdicts[spot] = Verdict {
      options,
      decision: if is_between_words { :undecided } else { decision },
      differed,
    }
  }
}

fn World.check(self) {
  (dan, cases) = (fake_user("dan"), settling.cases(fake_user("mama"), @db, 99, 99))
  prompted = prompts.latest(dan, @db, 9)
  var times = Map<Text, Int>()
  for id in Sent.all {
    model = @models[Int(id)]
    practice = corrections.of_message(dan, @db, id.name)
    (told, shown) = (practice.feedback, model.shown(@usual))
    best = model.best_unopened()
    expect told.corrections == shown
    expect practice.to_say.map(it => bracketed(it)) == model.to_say(@usual)
    expect told.has_more == (model.opened.size > shown.size or best is not none)
    expect told.is_overtaken == (best is some(it) and shown.any(had => had.votes < model.votes(it)))
    expect told.waits_for_elder == model.offered().any(it => model.standing(it) is :disputed)
    expect told.unchanged_count == model.versions.values().count(way => way is :same)
    expect told.unchecked_count == model.versions.values().count(way => way is :ticked_same)
    expect told.relatives_differed
      == model.offered().any(it => model.standing(it) is :disputed and model.differed_on(it))
    expect prompted.first_where(it => it.message_id == id.name)?.kind == model.prompt(@usual)

    heard =
      (cases.open + cases.settled).filter(it => it.message_id == id.name).map(it => it.hearing)
    expect heard.map(it => it.dispute).sorted_by(it => it.first) == model.disputes()
    expect heard.all(it => it.options.all(option => option.votes == model.votes(option.change)))
    expect heard.all(it => it.marked_here == model.marked_in(it.dispute))
    expect heard.all(it => it.relatives_differed == model.differed(it.dispute.first))

    for correction in shown.filter(it => it.standing is :agreed | :chosen) {
      times.get_or_insert(correction.change.words, 0) += 1
    }
  }

  // The elder's lists have the later message first, and the counts don't stop where they do.
  listed =
    [Sent.later, Sent.earlier].flat_map(id => @models[Int(id)].disputes().map(it => (id, it)))
  waiting =
    listed.filter(((_, it)) => it.decision is :undecided).map(((id, it)) => "{id.name}/{it.first}")
  few = settling.cases(fake_user("mama"), @db, 0, 2)
  expect few.open.map(it => it.id) == waiting[..min(2, waiting.size)]
  expect few.open_count == waiting.size and few.settled_count == listed.size - waiting.size

  expect Map.of(notebook.entries(dan, @db), entry => (entry.now, entry.times)) == times
}

type Actions = List<Action> where it.size <= 40

test "the pane, the notebook, the prompts and the disputes agree with a plain model" (
  first_ways: [Way; 4],
  actions: Actions,
) {
  var world = World()
  for relative in Relative.all {
    world.act(:retype(:later, relative, first_ways[Int(relative)]))
  }

  for elder in Elder.all { world.act(:look(:later, elder, 0)) }
  for action in actions { world.act(action) }
}

const unticked_ways = Way.all.filter(way => not way.is_ticked)

// Random actions seldom take back just the change that was chosen.
test "they agree when a relative changes their mind after a ruling" {
  set_time_limit(2m)
  var ruled = World()
  ruled.act(:retype(:later, :bisi, each(unticked_ways)))
  ruled.act(:retype(:later, :tunde, each(unticked_ways)))
  ruled.act(:look(:later, :mama, each(0, 1)))
  ruled.act(:decide(:mama, each(0, 1, 2)))
  for way in unticked_ways {
    var world = copy ruled
    world.act(:retype(:later, :bisi, way))
    for action in [Action.open(:later, 4), :look(:later, :mama, 0), :decide(:mama, 0)] {
      world.act(action)
    }
  }
}

// These ways are all about the same words, so that an unmarked change has matches and rivals.
const at_the_gap: List<Way> = [:ticked_went, :went, :used, :ticked_same]

const at_the_join: List<Way> = [
  :ticked_joined, :joined, :misjoined, :market, :which, :ticked_which, :same,
]

type Turn = retype(Relative, u8) | decide(Few, choice: Few) | mark(Few, choice: Few, marking: Few)
type Turns = List<Turn> where it.size <= 20

fn World.take_turn(edit self, ways: [Way], turn: Turn) {
  actions: List<Action> = match turn {
    :retype(relative, way) => [:retype(:later, relative, ways[Int(way) % ways.size])]
    :decide(word, pick) => [:look(:later, :mama, word), :decide(:mama, pick)]
    :mark(word, pick, marking) => [:look(:later, :mama, word), :mark(:mama, pick, marking)]
  }

  for action in actions { @act(action) }
  @act(:open(:later, 4))
}

test "they agree as an unmarked change is marked, turned down and marked again" (
  is_join: Bool,
  turns: Turns,
) {
  ways = if is_join { at_the_join } else { at_the_gap }
  var world = World()
  world.act(:retype(:later, :tunde, ways[0]))
  for turn in turns { world.take_turn(ways, turn) }
}

// ## Races
// The store runs one mutation at a time, so calls that are sent together take effect in some order.
// The races in corrections.tests and settling.tests show that, and these try every such order.

// Returns the world at the end of each order.
fn in_every_order(world: World, actions: [Action]) -> List<World> {
  if actions.is_empty() { return [copy world] }

  var endings = List<World>()
  for first, action in actions {
    var next = copy world
    next.act(action)
    endings.append(in_every_order(next, actions[..first] + actions[first + 1..]))
  }

  endings
}

test "he gets one correction, in whatever order two devices ask and the relatives answer" {
  var world = World()
  world.act(:retype(:later, :bisi, :car))
  endings = in_every_order(world, [
    :open(:later, 1),
    :open(:later, 1),
    :retype(:later, :tunde, :market),
    :retype(:later, :mama, :went),
    :retype(:later, :baba, :car_market),
    :set_usual(5),
  ])

  expect endings.size == 720
  given = endings
    .map(ending => corrections.of_message(fake_user("dan"), ending.db, "later"))
    .map(practice => practice.feedback.corrections.map(shown => shown.change.words).join(", "))
  expect Set.of(given) == Set.of<Text>(["ọkọ̀", "ọjà"])
}

test "two elders who saw the same dispute never both settle it, in whatever order" {
  var world = World()
  world.act(:retype(:later, :bisi, :car))
  world.act(:retype(:later, :tunde, :husband))
  for elder in Elder.all { world.act(:look(:later, elder, 0)) }

  // Each step checks whether the elder is refused, and what Dan is then shown.
  endings = in_every_order(world, [
    :decide(:mama, 0),
    :decide(:baba, 1),
    :retype(:later, :mama, :hoe),
    :take_back(:later, :mama),
    :retype(:later, :baba, :car),
    :open(:later, 2),
  ])

  expect endings.size == 720
  given = endings.map(ending => ending.models[Int(Sent.later)].opened)
  expect given.all(opened => opened.count(change => change.first == 1) <= 1)
  expect ["ọkọ̀", "ọkọ"].all(words => given.any(opened => opened.has(at(1, words))))
}
