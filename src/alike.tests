import test_tabs { css }
import server/backend { fake_user }
import server/scenarios
import ../share/changes { at }
import ../share/sentence { bracketed }
import ./helpers { Family, gather, retype, write }
import ./main { play }
import ./one_message { Sign, all_opened, keep_from_earlier_release, send, with_message }
import ./screens { alone, both, cards, one, open_corrections, said, taught, taught_from }
import ./settling
import ./state { MessageText, State, VersionText, saved_with }

test "relatives who typed the same words are counted together" with scenarios, test_tabs {
  set_time_limit(2m)
  play(() => {
    family = gather()
    cases: List<(MessageText, VersionText, VersionText, List<Text>)> = [
      ("Mo kí ọ o", "Mo kí ọ", "Mo ki o", ["Leave out o", both, "Mo kí ọ"]),
      ("Mo kí ọ o", "Mo kí o", "Mo ki o", ["Leave out ọ", both, "Mo kí o"]),
      ("Mo kí ọ́ o", "Mo kí ọ", "Mo ki o", ["Leave out o", both, "ọ́ becomes ọ", one, "Mo kí [ọ]"]),
      ("Mo rí o", "Mo rí ọ o", "Mo ri o o", ["Add ọ after “rí”", both, "Mo rí [ọ] o"]),
    ]

    for is_bisi_first in [true, false] {
      for (message, unticked, ticked, expected) in cases {
        id = write(family.dan, message)
        if is_bisi_first { retype(family.bisi, id, unticked) }
        retype(family.tunde, id, ticked, leaves_marks: true)
        if not is_bisi_first { retype(family.bisi, id, unticked) }
        expect taught(family, id) == expected
      }
    }
  })
}

test "that's so if only one of them typed the full stop" with scenarios, test_tabs {
  play(() => {
    family = gather()
    sent: List<VersionText> = ["Mo ti dé o. Ó dàbọ̀", "Mo ti dé o ó dàbọ̀"]
    for in_order in [sent, sent.reversed()] {
      expect taught_from(family, "Mo ti dé. O dàbọ̀", in_order)
        == ["Add o after “dé”", both, "O becomes Ó", both, "Mo ti dé [o]. [Ó] dàbọ̀"]
    }
  })
}

test "a card is taken back when its version is lined up afresh" with scenarios, test_tabs {
  play(() => {
    Family { dan, bisi, tunde, .. } = gather()
    id = write(dan, "Mo ti dé. O dàbọ̀")
    retype(tunde, id, "Mo ti dé o ó dàbọ̀")
    tab = dan.open_tab("/messages/{id}/corrections")
    expect open_corrections(tab) == ["Add ó after “O”", alone]

    retype(bisi, id, "Mo ti dé o. Ó dàbọ̀")
    taken_back: List<Text> = ["Add ó after “O”", "Forget this one. It has been taken back."]
    expect cards(tab) == taken_back and said(dan, tab, id) is none

    tab.click("Show me what's new")
    expect cards(tab) == taken_back + ["Add o after “dé”", both]
    expect said(dan, tab, id) == "Mo ti dé [o]. O dàbọ̀"
    expect tunde.open_tab("/messages/{id}/version").texts(css(".changes li")) == ["Add ó after “O”"]
  })
}

// ## The same words, however they were sent

// These are alike enough to be lined up in several ways.
table Word | marked: Text | bare: Text {
  o        | "o"          | "o"
  high_o   | "ó"          | "o"
  dotted_o | "ọ"          | "o"
  ki       | "kí"         | "ki"
  ko       | "kò"         | "ko"
  koo      | "kọ́ọ"        | "koo"
  oja      | "ọjà"        | "oja"
}

type Words = List<Word> where 1 <= it.size <= 5

// How one relative sends the words. If they tick the box, they may type any of the marks.
data Sending { signs: [Sign; 5], is_ticked: Bool, types_marks: [Bool; 5], is_earlier: Bool }
type Sendings = List<Sending> where 2 <= it.size <= 4

fn Sending.text(self, theirs: [Word]) -> VersionText {
  var text = ""
  for n, word in theirs {
    text.add(if @is_ticked and not @types_marks[n] { word.bare } else { word.marked })
    text.add(@signs[n].text)
  }

  VersionText.of(text) else panic("it's short")
}

// This stands in for an earlier release, which paired the words in order.
fn paired_in_order(his: [Word], theirs: [Word], is_ticked: Bool) -> List<Change> {
  var found = List<Change>()
  for n, word in his {
    other = theirs.get(n)
    is_kept = if is_ticked { other?.bare == word.bare } else { other == word }
    if not is_kept { found.push(at(2 * n + 1, other?.marked else "")) }
  }

  if theirs.size > his.size {
    found.push(at(2 * his.size, theirs[his.size..].map(it => it.marked).join(" ")))
  }

  found.map(it => if is_ticked and it.words != "" { it.unmarked() } else { it })
}

fn after_sending(message: Str, his: [Word], theirs: [Word], sendings: [Sending]) -> State {
  var db = with_message(message)
  for sending in sendings {
    (text, is_ticked) = (sending.text(theirs), sending.is_ticked)
    if sending.is_earlier {
      keep_from_earlier_release(
        edit db,
        saved_with(text, paired_in_order(his, theirs, is_ticked), is_ticked),
      )
    } else {
      send(edit db, text, is_ticked)
    }
  }

  db
}

test "whoever typed the same words counts toward the same changes, and is never said to differ" (
  his: Words,
  his_signs: [Sign; 5],
  theirs: Words,
  sendings: Sendings,
) {
  message = List.filled_by(his.size, n => his[n].marked + his_signs[n].text).join("")
  var db = after_sending(message, his, theirs, sendings)
  (practice, cases) = (all_opened(edit db), settling.cases(fake_user("mama"), db, 99, 99).open)
  expect not practice.feedback.relatives_differed

  // Only a change of marks alone lacks those who ticked the box.
  unticked = sendings.count(it => not it.is_ticked)
  for card in practice.feedback.corrections {
    replaced = his[card.change.first / 2..(card.change.last + 1) / 2].map(it => it.bare).join(" ")
    is_marks_alone = marks.set_aside(card.change.words) == replaced
    expect card.votes == if is_marks_alone { unticked } else { sendings.size }
  }

  if unticked > 0 {
    said = practice.to_say.map(it => bracketed(it)) else message
    expect words.keys(said) == theirs.map(it => it.marked) and cases.is_empty()
  }

  for case in cases {
    expect not case.hearing.relatives_differed
    expect case.hearing.options.map(it => it.votes) == [sendings.size]
  }

  var other_way = after_sending(message, his, theirs, sendings.reversed())
  expect all_opened(edit other_way) == practice
}

test "ticked versions are lined up by themselves if their words are marked in several ways" {
  var db = with_message("Mo kí ọ o")
  send(edit db, "Mo kí ọ")
  send(edit db, "Mo kí o")
  send(edit db, "Mo ki o", true)
  send(edit db, "Mo ki ọ", true)
  cards = all_opened(edit db).feedback.corrections
  expect cards.map(it => (it.change, Int(it.votes))) == [(at(5, ""), 3), (at(7, ""), 1)]
}
