// A family for the scenes to share.
import calls { Edit, Seen }
import random
import sim
import server/scenarios { TestClient, wait }
import ./chat
import ./chat { MessageText }
import ./dispute { Decision }
import ./people { invited }
import ./versions
import ./versions { Answer, VersionText }
import ./corrections
import ./settling

// Dan is learning, and Mama is the elder.
pub data Family { dan: TestClient, bisi: TestClient, tunde: TestClient, mama: TestClient }

pub fn gather() -> Family {
  Family {
    dan: invited("Dan", :learner),
    bisi: invited("Bisi", :relative),
    tunde: invited("Tunde", :relative),
    mama: invited("Mama", :elder),
  }
}

// Returns the message's id.
pub fn write(author: TestClient, text: MessageText) -> Text { author.send(Server.chat.send(text)) }

pub fn retype(relative: TestClient, id: Str, text: VersionText, leaves_marks: Bool = false) {
  shown = relative.send(Server.versions.retyping(id))
  was = shown.my_version else Answer { text: shown.message }
  _ = relative.send(Server.versions.save(id, Edit.of(was, Answer { text, leaves_marks })))
}

// A relative's first version of a message, as the page would send it.
pub fn first_version(
  message: VersionText,
  text: VersionText,
  leaves_marks: Bool = false,
) -> Edit<Answer> {
  Edit.of(Answer { text: message }, Answer { text, leaves_marks })
}

pub fn withdraw(relative: TestClient, id: Str) {
  shown = relative.send(Server.versions.retyping(id))
  relative.send(Server.versions.take_back(id, Seen.of(shown.my_version)))
}

// He asks for `count` corrections, and this returns the words and the votes of those that he gets.
pub fn opened(learner: TestClient, id: Str, count: Size) -> List<(Text, Int)> {
  learner.send(Server.corrections.open(id, count))
  shown(learner, id)
}

pub fn shown(learner: TestClient, id: Str) -> List<(Text, Int)> {
  corrections = learner.send(Server.corrections.of_message(id)).feedback.corrections
  corrections.map(correction => (correction.change.words, Int(correction.votes)))
}

// Dan writes a message, and the three relatives change "lana", two change "oja" and one changes
// "lo".
pub fn market_trip(family: Family) -> Text {
  id = write(family.dan, "Mo lo oja lana")
  retype(family.bisi, id, "Mo lọ ọjà lánàá")
  retype(family.tunde, id, "mo lo ọjà lánàá!")
  retype(family.mama, id, "Mo lo oja lánàá")
  id
}

// Dan means that his car has come. Bisi and Tunde agree on "dé", but Tunde makes it "husband".
pub fn car_or_husband(family: Family) -> Text {
  id = write(family.dan, "Oko mi ti de")
  retype(family.bisi, id, "Ọkọ̀ mi ti dé")
  retype(family.tunde, id, "Ọkọ mi ti dé")
  id
}

// The elder settles the first open word, and keeps the learner's own if `words` is none.
pub fn settle(elder: TestClient, words: Str?) {
  case = copy elder.send(Server.settling.cases(0)).open[0]
  choice = case.hearing.dispute.options.first_where(option => option.words == words)
  decision: Decision = if choice is some(change) { :choose(change) } else { :keep_his }
  elder.send(Server.settling.decide(case.message_id, Seen.of(case.hearing.dispute), decision))
}

// The elder gives these marks to the unmarked change at the first open word.
pub fn mark(elder: TestClient, typed: Str) {
  case = copy elder.send(Server.settling.cases(0)).open[0]
  dispute = case.hearing.dispute
  change = dispute.options.first_where(option => option.needs_marks) else panic("one needs marks")
  elder.send(Server.settling.give_marks(case.message_id, Seen.of(dispute), change, typed))
}

// Tunde adds "si", and leaves the marks to others.
pub fn unmarked_si(family: Family) -> Text {
  id = write(family.dan, "Mo fẹ́ lọ ọjà")
  retype(family.tunde, id, "Mo fe lo si oja", leaves_marks: true)
  id
}

// A scene is too long for `simulate` to try many orders of it. So a race takes a seed as well, by
// which each caller sets off at once, or part of the way through another's call.
pub fn stagger(seed: sim.Seed, caller: Int) {
  var rng = random.new(u64(8 * Int(seed) + caller))
  if rng.below(2) == 0 { wait(1ms * rng.below(12)) }
}
