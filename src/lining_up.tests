// Which word each of Dan's corrections lands on, and in which sentence.
import calls { Edit }
import test_tabs { css }
import server/backend { fake_user }
import server/private_rows { Private }
import server/scenarios { wait }
import ../share/changes { Change, at }
import ../share/marks
import ../share/sentence { bracketed }
import ../share/words
import ../share/words { Reading }
import ./chat { MessageText }
import ./corrections
import ./corrections { Practice }
import ./feedback { Correction }
import ./helpers { Family, gather, opened, retype, write }
import ./main { play }
import ./review { Ruling }
import ./screens { alone, both, one, taught, taught_from }
import ./settling
import ./state { Message, Person, State, Version, empty_state, saved_with }
import ./versions
import ./versions { Answer, VersionText }

test "two neighbors that each change by a letter are two corrections" with scenarios, test_tabs {
  play(() => {
    family = gather()
    expect taught_from(family, "Mo kò mọ̀", ["Mi ò mọ̀", "Mi kò mọ̀"])
      == ["Mo becomes Mi", both, "kò becomes ò", one, "[Mi] [ò] mọ̀"]
    expect taught_from(family, "Mi ò mọ̀", ["Mo kò mọ̀"])
      == ["Mi becomes Mo", alone, "ò becomes kò", alone, "[Mo] [kò] mọ̀"]
    expect taught_from(family, "Mo lọ si oja", ["Mo lọ sọ́jà o"])
      == ["si oja becomes sọ́jà", alone, "Add o after “oja”", alone, "Mo lọ [sọ́jà] [o]"]
  })
}

test "a word is paired with the nearest in length of those in its place" with scenarios, test_tabs {
  play(() => {
    family = gather()
    expect taught_from(family, "Mo lọ market", ["Mo lọ sí ọjà", "Mo lọ sí market"])
      == ["Add sí after “lọ”", both, "market becomes ọjà", one, "Mo lọ [sí] [ọjà]"]
    expect taught_from(family, "Mo lọ school", ["Mo lọ sí ilé-ìwé"])
      == ["Add sí after “lọ”", alone, "school becomes ilé-ìwé", alone, "Mo lọ [sí] [ilé-ìwé]"]
    expect taught_from(family, "Mo dé home", ["Mo dé ilé o"])
      == ["home becomes ilé", alone, "Add o after “home”", alone, "Mo dé [ilé] [o]"]
    expect taught_from(family, "O dé", ["Ẹ ti dé"])
      == ["O becomes Ẹ", alone, "Add ti after “O”", alone, "[Ẹ] [ti] dé"]
    expect taught_from(family, "Mo ra shoes", ["Mo ra bàtà tuntun"])
      == ["shoes becomes bàtà", alone, "Add tuntun after “shoes”", alone, "Mo ra [bàtà] [tuntun]"]
  })
}

test "punctuation decides which of two like words is meant" with scenarios, test_tabs {
  play(() => {
    family = gather()
    expect taught_from(family, "Mo ti dé. O dàbọ̀", ["Mo ti dé o. Ó dàbọ̀", "Mo ti dé. Ó dàbọ̀"])
      == ["O becomes Ó", both, "Add o after “dé”", one, "Mo ti dé [o]. [Ó] dàbọ̀"]
    expect taught_from(family, "Mo dé ilé. Ilé mi dára", ["Mo dé. Ilé mi dára"])
      == ["Leave out ilé", alone, "Mo dé. Ilé mi dára"]
  })
}

test "added words go on the relative's side of his punctuation" with scenarios, test_tabs {
  play(() => {
    family = gather()
    expect taught_from(family, "Mama, káàárọ̀", ["Mama, ẹ káàárọ̀", "Mama ẹ káàárọ̀"])
      == ["Add ẹ before “káàárọ̀”", both, "Mama, [ẹ] káàárọ̀"]
    expect taught_from(family, "Mama, káàárọ̀", ["Mama ẹ káàárọ̀", "Mama ẹ, káàárọ̀"])
      == ["Add ẹ after “Mama”", both, "Mama [ẹ], káàárọ̀"]
    expect taught_from(family, "Mo dé. Ṣé gan", ["Mo dé. Ẹ ṣé gan"])
      == ["Add ẹ before “Ṣé”", alone, "Mo dé. [Ẹ] Ṣé gan"]
    expect taught_from(family, "Mo dé. Ṣé gan", ["Mo dé o. Ẹ ṣé gan"])
      == ["Add o ẹ after “dé”", alone, "Mo dé [o]. [Ẹ] Ṣé gan"]
    expect taught_from(family, "Báwo ni?\nKú iṣẹ́", ["Báwo ni?\nẸ kú iṣẹ́"])
      == ["Add ẹ before “Kú”", alone, "Báwo ni?\n[Ẹ] Kú iṣẹ́"]
  })
}

test "the relative and the elder are shown the same side as he is" with scenarios, test_tabs {
  play(() => {
    Family { dan, bisi, tunde, mama } = gather()
    id = write(dan, "Mama, káàárọ̀")
    tab = bisi.open_tab("/messages/{id}/version")
    tab.type("Your version", "Mama, ẹ káàárọ̀")
    expect tab.texts(css(".pane blockquote, .changes li"))
      == ["Mama, ‸káàárọ̀", "Add ẹ before “káàárọ̀”"]
    tab.click("Send my version")

    retype(tunde, id, "Mama mi, káàárọ̀")
    hers = mama.open_tab("/settle")
    expect hers.texts(css("blockquote, .rewording"))
      == ["Mama‸, káàárọ̀", "Add mi after “Mama”", "Add ẹ before “káàárọ̀”"]

    retype(tunde, id, "Mama, o káàárọ̀")
    hers.reload()
    expect hers.texts(css("blockquote, .rewording"))
      == ["Mama, ‸káàárọ̀", "Add o before “káàárọ̀”", "Add ẹ before “káàárọ̀”"]

    hers.click(css(".option", showing: "ẹ"))
    wait(5s)
    _ = opened(dan, id, 1)
    expect dan.open_tab("/messages/{id}/corrections").texts(css(".pane blockquote"))
      == ["Mama, ‸káàárọ̀", "Mama, ẹ káàárọ̀"]
  })
}

test "relatives who typed the same words are counted together" with scenarios, test_tabs {
  set_time_limit(2m)
  play(() => {
    family = gather()
    cases: List<(MessageText, VersionText, VersionText, List<Text>)> = [
      ("Mo kí ọ o", "Mo kí ọ", "Mo ki o", ["Leave out o", both, "Mo kí ọ"]),
      ("Mo kí ọ o", "Mo kí o", "Mo ki o", ["Leave out ọ", both, "Mo kí o"]),
      ("Mo kí ọ́ o", "Mo kí ọ", "Mo ki o", ["Leave out o", both, "ọ́ becomes ọ", one, "Mo kí [ọ]"]),
      ("Mo rí o", "Mo rí ọ o", "Mo ri o o", ["Add ọ after “rí”", both, "Mo rí [ọ] o"]),
    ]

    for is_bisi_first in [true, false] {
      for (message, unticked, ticked, expected) in cases {
        id = write(family.dan, message)
        if is_bisi_first { retype(family.bisi, id, unticked) }
        retype(family.tunde, id, ticked, leaves_marks: true)
        if not is_bisi_first { retype(family.bisi, id, unticked) }
        expect taught(family, id) == expected
      }
    }
  })
}

test "that's so if only one of them typed the full stop" with scenarios, test_tabs {
  play(() => {
    family = gather()
    sent: List<VersionText> = ["Mo ti dé o. Ó dàbọ̀", "Mo ti dé o ó dàbọ̀"]
    for in_order in [sent, sent.reversed()] {
      expect taught_from(family, "Mo ti dé. O dàbọ̀", in_order)
        == ["Add o after “dé”", both, "O becomes Ó", both, "Mo ti dé [o]. [Ó] dàbọ̀"]
    }
  })
}

test "a word that's left out doesn't strand its punctuation" with scenarios, test_tabs {
  play(() => {
    family = gather()
    cases: List<(MessageText, Text, VersionText)> = [
      ("Mo dé. Hello, mo lọ", "Hello", "Mo dé. mo lọ"),
      ("Mo dé\nHello, mo lọ", "Hello", "Mo dé\nmo lọ"),
      ("Mo lọ, well, sí ọjà", "well", "Mo lọ, sí ọjà"),
      ("Mo dé, Mama. Ó dára", "Mama", "Mo dé. Ó dára"),
      ("Mo lọ sí ọjà (market) lánàá", "market", "Mo lọ sí ọjà lánàá"),
      ("Ó ní “hello mo dé”", "hello", "Ó ní “mo dé”"),
    ]

    for (message, word, without) in cases {
      expect taught_from(family, message, [without]) == ["Leave out {word}", alone, without]
    }
  })
}

// ## Without the page

// Dan has written this, and Mama is the elder.
fn with_message(message: Str, reading: Reading = :revised) -> State {
  var db = empty_state()
  db.people.put("dan", Person { name: "Dan", part: :learner })
  db.people.put("mama", Person { name: "Mama", part: :elder })
  text = MessageText.of(message) else panic("it has words")
  db.messages.put("1", Message {
    author_id: "dan",
    text,
    sent_at: Moment.epoch(),
    is_practice: true,
    reading,
  })

  db
}

fn new_relative(edit db: State) -> Text {
  id = "{db.people.size()}"
  db.people.put(id, Person { name: "Someone", part: :relative })
  id
}

fn send(edit db: State, text: VersionText, leaves_marks: Bool = false) {
  (user, message) =
    (fake_user(new_relative(edit db)), db.messages.get("1")?.text else panic("it's there"))
  _ = versions.save(
    user,
    edit db,
    "1",
    Edit.of(Answer { text: message }, Answer { text, leaves_marks }),
  )
}

fn keep_from_earlier_release(edit db: State, version: Version) {
  id = new_relative(edit db)
  db.versions.put(("1", id), Private(id, version))
}

// Dan's pane, once he has opened all his corrections.
fn all_opened(edit db: State) -> Practice {
  corrections.open(fake_user("dan"), edit db, "1", 99)
  corrections.of_message(fake_user("dan"), db, "1")
}

test "a version from an earlier release is counted with a new one that has its words" {
  cases: List<(Text, Reading, VersionText, List<Change>, List<Change>, Text)> = [
    (
      "Mo lọ market",
      :revised,
      "Mo lọ sí ọjà",
      [at(5, "sí"), at(6, "ọjà")],
      [at(4, "sí"), at(5, "ọjà")],
      "Mo lọ [sí] [ọjà]",
    ),
    ("Mo rii", :original, "Mo rí i", [at(3, "rí"), at(4, "i")], [at(3, "rí i")], "Mo [rí i]"),
  ]

  for (message, reading, text, earlier, afresh, said) in cases {
    var db = with_message(message, reading)
    keep_from_earlier_release(edit db, saved_with(text, earlier))
    send(edit db, text)
    practice = all_opened(edit db)
    expect practice.feedback.corrections.map(it => (it.change, Int(it.votes)))
      == afresh.map(it => (it, 2))
    expect practice.to_say.map(it => bracketed(it)) == said
    expect settling.open_count(fake_user("mama"), db) == 0
  }
}

test "he isn't told that they differed because an earlier release put that to the elder" {
  var db = with_message("Mo rii", :original)
  keep_from_earlier_release(edit db, saved_with("Mo rí i", [at(3, "rí"), at(4, "i")]))
  send(edit db, "Mo rí i")
  ruling = Ruling { spot: 3, options: [at(3, "rí"), at(3, "rí i")], choice: at(3, "rí i") }
  db.rulings.put(("1", 3), Private("mama", ruling))

  expect all_opened(edit db).feedback.corrections == [
    Correction { change: at(3, "rí i"), votes: 2, standing: :chosen, relatives_differed: false },
  ]
  expect settling.cases(fake_user("mama"), db, 9).settled.map(it => it.hearing.relatives_differed)
    == [false]
}

// ## Added words, however they're punctuated

table Sign | text: Str {
  space    | " "
  comma    | ", "
  stop     | ". "
  line     | "\n"
  bracket  | " ("
  emoji    | " 🎉 "
}

fn Sign.is_punctuation(self) -> Bool { self is not :space | :emoji }

// A version that adds three words, with these signs around and between them.
data Addition { signs: [Sign; 4], is_ticked: Bool, changes_more: Bool }
type Additions = List<Addition> where 1 <= it.size <= 3

fn Addition.text(self) -> VersionText {
  (a, b, c, d) = (@signs[0].text, @signs[1].text, @signs[2].text, @signs[3].text)
  first = if @changes_more { "Mo ti dé" } else { "Mo dé" }
  VersionText.of("{first}{a}o{b}àmọ́{c}ẹ{d}ṣé gan") else panic("it's short")
}

// How many of the words follow its last punctuation.
fn Addition.late(self) -> Int {
  3 - (@signs.find_last_where(it => it.is_punctuation()) else 3)
}

test "added words are one correction, placed by the version with most after his punctuation" (
  his: Sign,
  is_capital: Bool,
  additions: Additions,
) {
  // Somebody has to give the marks.
  sent = [Addition { ..additions[0], is_ticked: false }] + additions[1..]
  next = if is_capital { "Ṣé" } else { "ṣé" }
  var db = with_message("Mo dé{his.text}{next} gan")
  for it in sent { send(edit db, it.text(), it.is_ticked) }
  practice = all_opened(edit db)
  cards = practice.feedback.corrections.filter(it => it.change.first == 4)
  expect cards.map(it => (it.change.words, it.votes)) == [("o àmọ́ ẹ", sent.size)]

  late = if his.is_punctuation() { sent.map(it => it.late()).max() else 0 } else { 0 }
  expected = match (late, is_capital) {
    (0, _) => " [o àmọ́ ẹ]{his.text}"
    (1, false) => " [o àmọ́]{his.text}[ẹ] "
    (1, true) => " [o àmọ́]{his.text}[Ẹ] "
    (2, false) => " [o]{his.text}[àmọ́ ẹ] "
    (2, true) => " [o]{his.text}[Àmọ́ ẹ] "
    (_, false) => "{his.text}[o àmọ́ ẹ] "
    (_, true) => "{his.text}[O àmọ́ ẹ] "
  }

  said = practice.to_say.map(it => bracketed(it).replace(" [ti]", ""))
  expect said == "Mo dé{expected}{next} gan"
}

// ## The same words, however they were sent

// These are alike enough to be lined up in several ways.
table Word | marked: Text | bare: Text {
  o        | "o"          | "o"
  high_o   | "ó"          | "o"
  dotted_o | "ọ"          | "o"
  ki       | "kí"         | "ki"
  ko       | "kò"         | "ko"
  koo      | "kọ́ọ"        | "koo"
  oja      | "ọjà"        | "oja"
}

type Words = List<Word> where 1 <= it.size <= 5

// How one relative sends the words. If they tick the box, they may type any of the marks.
data Sending { signs: [Sign; 5], is_ticked: Bool, types_marks: [Bool; 5], is_earlier: Bool }
type Sendings = List<Sending> where 2 <= it.size <= 4

fn Sending.text(self, typed: [Word]) -> VersionText {
  var text = ""
  for n, word in typed {
    text.add(if @is_ticked and not @types_marks[n] { word.bare } else { word.marked })
    text.add(@signs[n].text)
  }

  VersionText.of(text) else panic("it's short")
}

// This stands in for an earlier release, which paired the words in order.
fn paired_in_order(his: [Word], theirs: [Word], is_ticked: Bool) -> List<Change> {
  var found = List<Change>()
  for n, word in his {
    other = theirs.get(n)
    is_kept = if is_ticked { other?.bare == word.bare } else { other == word }
    if not is_kept { found.push(at(2 * n + 1, other?.marked else "")) }
  }

  if theirs.size > his.size {
    found.push(at(2 * his.size, theirs[his.size..].map(it => it.marked).join(" ")))
  }

  found.map(it => if is_ticked and it.words != "" { it.unmarked() } else { it })
}

fn after_sending(message: Str, his: [Word], theirs: [Word], sendings: [Sending]) -> State {
  var db = with_message(message)
  for sending in sendings {
    (text, is_ticked) = (sending.text(theirs), sending.is_ticked)
    if sending.is_earlier {
      keep_from_earlier_release(
        edit db,
        saved_with(text, paired_in_order(his, theirs, is_ticked), is_ticked),
      )
    } else {
      send(edit db, text, is_ticked)
    }
  }

  db
}

test "whoever typed the same words counts toward the same changes, and is never said to differ" (
  his: Words,
  his_signs: [Sign; 5],
  theirs: Words,
  sendings: Sendings,
) {
  message = List.filled_by(his.size, n => his[n].marked + his_signs[n].text).join("")
  var db = after_sending(message, his, theirs, sendings)
  (practice, cases) = (all_opened(edit db), settling.cases(fake_user("mama"), db, 99, 99).open)
  expect not practice.feedback.relatives_differed

  // Only a change of marks alone lacks those who ticked the box.
  unticked = sendings.count(it => not it.is_ticked)
  for card in practice.feedback.corrections {
    replaced = his[card.change.first / 2..(card.change.last + 1) / 2].map(it => it.bare).join(" ")
    is_marks_alone = marks.set_aside(card.change.words) == replaced
    expect card.votes == if is_marks_alone { unticked } else { sendings.size }
  }

  if unticked > 0 {
    said = practice.to_say.map(it => bracketed(it)) else message
    expect words.keys(said) == theirs.map(it => it.marked) and cases.is_empty()
  }

  for case in cases {
    expect not case.hearing.relatives_differed
    expect case.hearing.options.map(it => it.votes) == [sendings.size]
  }

  var other_way = after_sending(message, his, theirs, sendings.reversed())
  expect all_opened(edit other_way) == practice
}

test "ticked versions are lined up by themselves if their words are marked in several ways" {
  var db = with_message("Mo kí ọ o")
  send(edit db, "Mo kí ọ")
  send(edit db, "Mo kí o")
  send(edit db, "Mo ki o", true)
  send(edit db, "Mo ki ọ", true)
  cards = all_opened(edit db).feedback.corrections
  expect cards.map(it => (it.change, Int(it.votes))) == [(at(5, ""), 3), (at(7, ""), 1)]
}
