// What the scenes read and press on the learner's and the elder's screens. Each reading first gives
// the screen time to follow what others have done.
import test_tabs { BrowserTab, css }
import server/scenarios { TestClient, wait }
import ../share/sentence { bracketed }
import ./chat { MessageText }
import ./corrections
import ./helpers { Family, opened, retype, write }
import ./settling
import ./versions { VersionText }

// ## The learner's pane

// Each card's change, and then its count and its remark, if it has those.
pub fn cards(dan: BrowserTab) -> List<Text> {
  wait(5s)
  dan.texts(css(".corrections .rewording, .corrections .votes, .corrections .remark"))
}

pub const both = "2 of 2 relatives"
pub const one = "1 of 2 relatives"
pub const alone = "1 of 1 relative"

pub fn next_step(dan: BrowserTab) -> List<Text> {
  wait(5s)
  dan.texts(css(".next"))
}

// Returns the cards that he then has.
pub fn open_corrections(dan: BrowserTab) -> List<Text> {
  wait(5s)
  dan.click(css(".next .primary"))
  cards(dan)
}

// "Now say it", with square brackets round what's highlighted. This checks that the page in `tab`
// shows what the server sent.
pub fn said(learner: TestClient, tab: BrowserTab, id: Str) -> Text? {
  wait(5s)
  sent = learner.send(Server.corrections.of_message(id)).to_say
  expect tab.is_visible("Now say it") == (sent is not none)

  sentence = try sent
  text = bracketed(sentence)
  expect tab.texts(css(".to-say blockquote"))
    == [text.replace("[", "").replace("]", "").replace("\n", " ")]
  expect tab.texts(css(".to-say mark"))
    == sentence.phrases.filter(it => it.is_new).map(it => it.text)
  text
}

// Dan opens all his corrections, and nothing waits for Mama. This returns his cards, and then "Now
// say it".
pub fn taught(family: Family, id: Str) -> List<Text> {
  _ = opened(family.dan, id, 9)
  tab = family.dan.open_tab("/messages/{id}/corrections")
  lines = cards(tab) + [said(family.dan, tab, id) else panic("a card stands")]
  expect family.mama.send(Server.settling.open_count()) == 0
  expect tab.is_visible("There's nothing else to see for now.")
  tab.close()
  lines
}

// The same for a new message. The first version is Bisi's, and any second is Tunde's.
pub fn taught_from(family: Family, message: MessageText, sent: [VersionText]) -> List<Text> {
  id = write(family.dan, message)
  for at, text in sent {
    retype(if at == 0 { family.bisi } else { family.tunde }, id, text)
  }

  taught(family, id)
}

// ## The elder's words to settle

pub fn choices(mama: BrowserTab) -> List<Text> {
  wait(5s)
  mama.texts(css(".option .rewording, .option .badge, .option .votes"))
}

// She gives these marks to the change that needs them.
pub fn give(mama: BrowserTab, typed: Str) {
  if not mama.is_visible("Choose this") { mama.click(css(".option", showing: "Needs marks")) }
  mama.type("With its marks", typed)
  mama.click("Choose this")
}
