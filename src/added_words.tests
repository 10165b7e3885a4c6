// Which side of Dan's punctuation added words go on.
import test_tabs { css }
import server/scenarios { wait }
import ../share/sentence { bracketed }
import ./helpers { Family, gather, opened, retype, withdraw, write }
import ./main { play }
import ./one_message { Sign, all_opened, send, with_message }
import ./screens {
  alone, both, cards, choices, give, one, open_corrections, said, taught, taught_from,
}
import ./versions { VersionText }

test "added words go on the relative's side of his punctuation" with scenarios, test_tabs {
  play(() => {
    family = gather()
    expect taught_from(family, "Mama, káàárọ̀", ["Mama, ẹ káàárọ̀", "Mama ẹ káàárọ̀"])
      == ["Add ẹ before “káàárọ̀”", both, "Mama, [ẹ] káàárọ̀"]
    expect taught_from(family, "Mama, káàárọ̀", ["Mama ẹ káàárọ̀", "Mama ẹ, káàárọ̀"])
      == ["Add ẹ after “Mama”", both, "Mama [ẹ], káàárọ̀"]
    expect taught_from(family, "Mo dé. Ṣé gan", ["Mo dé. Ẹ ṣé gan"])
      == ["Add ẹ before “Ṣé”", alone, "Mo dé. [Ẹ] Ṣé gan"]
    expect taught_from(family, "Mo dé. Ṣé gan", ["Mo dé o. Ẹ ṣé gan"])
      == ["Add o ẹ after “dé”", alone, "Mo dé [o]. [Ẹ] Ṣé gan"]
    expect taught_from(family, "Báwo ni?\nKú iṣẹ́", ["Báwo ni?\nẸ kú iṣẹ́"])
      == ["Add ẹ before “Kú”", alone, "Báwo ni?\n[Ẹ] Kú iṣẹ́"]
  })
}

test "the relative and the elder are shown the same side as he is" with scenarios, test_tabs {
  play(() => {
    Family { dan, bisi, tunde, mama } = gather()
    id = write(dan, "Mama, káàárọ̀")
    tab = bisi.open_tab("/messages/{id}/version")
    tab.type("Your version", "Mama, ẹ káàárọ̀")
    expect tab.texts(css(".pane blockquote, .changes li"))
      == ["Mama, ‸káàárọ̀", "Add ẹ before “káàárọ̀”"]
    tab.click("Send my version")

    retype(tunde, id, "Mama mi, káàárọ̀")
    hers = mama.open_tab("/settle")
    expect hers.texts(css("blockquote, .rewording"))
      == ["Mama‸, káàárọ̀", "Add mi after “Mama”", "Add ẹ before “káàárọ̀”"]

    retype(tunde, id, "Mama, o káàárọ̀")
    hers.reload()
    expect hers.texts(css("blockquote, .rewording"))
      == ["Mama, ‸káàárọ̀", "Add o before “káàárọ̀”", "Add ẹ before “káàárọ̀”"]

    hers.click(css(".option", showing: "ẹ"))
    wait(5s)
    _ = opened(dan, id, 1)
    expect dan.open_tab("/messages/{id}/corrections").texts(css(".pane blockquote"))
      == ["Mama, ‸káàárọ̀", "Mama, ẹ káàárọ̀"]
  })
}

test "a card that he has opened changes sides as a version comes and goes"
    with scenarios, test_tabs {
  play(() => {
    Family { dan, bisi, tunde, .. } = gather()
    id = write(dan, "Mama, káàárọ̀")
    retype(tunde, id, "Mama ẹ káàárọ̀")
    tab = dan.open_tab("/messages/{id}/corrections")
    expect open_corrections(tab) == ["Add ẹ after “Mama”", alone]
    expect said(dan, tab, id) == "Mama [ẹ], káàárọ̀"

    retype(bisi, id, "Mama, ẹ káàárọ̀")
    expect cards(tab) == ["Add ẹ before “káàárọ̀”", both]
    expect said(dan, tab, id) == "Mama, [ẹ] káàárọ̀"

    withdraw(bisi, id)
    expect cards(tab) == ["Add ẹ after “Mama”", alone]
    expect said(dan, tab, id) == "Mama [ẹ], káàárọ̀"
  })
}

test "an unmarked word keeps its side when the elder marks it" with scenarios, test_tabs {
  play(() => {
    family = gather()
    id = write(family.dan, "Mo dé. Ṣé gan")
    retype(family.tunde, id, "Mo de. E se gan", leaves_marks: true)
    mama = family.mama.open_tab("/settle")
    expect choices(mama) == ["Add e before “Ṣé”", "Needs marks", alone]
    give(mama, "ẹ")
    expect taught(family, id)
      == ["Add ẹ before “Ṣé”", alone, "An elder chose this.", "Mo dé. [Ẹ] Ṣé gan"]
  })
}

test "a word keeps its side when the one before it is left out" with scenarios, test_tabs {
  play(() => {
    expect taught_from(gather(), "Mo lọ, well, ọjà", ["Mo lọ ọjà", "Mo lọ, well, sí ọjà"])
      == ["Leave out well", one, "Add sí before “ọjà”", one, "Mo lọ, [sí] ọjà"]
  })
}

// ## However they're punctuated

// A version that adds three words, with these signs around and between them.
data Addition { signs: [Sign; 4], is_ticked: Bool, changes_more: Bool }
type Additions = List<Addition> where 1 <= it.size <= 3

fn Addition.text(self) -> VersionText {
  (a, b, c, d) = (@signs[0].text, @signs[1].text, @signs[2].text, @signs[3].text)
  first = if @changes_more { "Mo ti dé" } else { "Mo dé" }
  VersionText.of("{first}{a}o{b}àmọ́{c}ẹ{d}ṣé gan") else panic("it's short")
}

// How many of the words follow its last punctuation.
fn Addition.late(self) -> Int {
  3 - (@signs.find_last_where(it => it.is_punctuation()) else 3)
}

test "added words are one correction, placed by the version with most after his punctuation" (
  his: Sign,
  is_capital: Bool,
  additions: Additions,
) {
  // Somebody has to give the marks.
  sent = [Addition { ..additions[0], is_ticked: false }] + additions[1..]
  next = if is_capital { "Ṣé" } else { "ṣé" }
  var db = with_message("Mo dé{his.text}{next} gan")
  for it in sent { send(edit db, it.text(), it.is_ticked) }
  practice = all_opened(edit db)
  cards = practice.feedback.corrections.filter(it => it.change.first == 4)
  expect cards.map(it => (it.change.words, it.votes)) == [("o àmọ́ ẹ", sent.size)]

  late = if his.is_punctuation() { sent.map(it => it.late()).max() else 0 } else { 0 }
  expected = match (late, is_capital) {
    (0, _) => " [o àmọ́ ẹ]{his.text}"
    (1, false) => " [o àmọ́]{his.text}[ẹ] "
    (1, true) => " [o àmọ́]{his.text}[Ẹ] "
    (2, false) => " [o]{his.text}[àmọ́ ẹ] "
    (2, true) => " [o]{his.text}[Àmọ́ ẹ] "
    (_, false) => "{his.text}[o àmọ́ ẹ] "
    (_, true) => "{his.text}[O àmọ́ ẹ] "
  }

  said = practice.to_say.map(it => bracketed(it).replace(" [ti]", ""))
  expect said == "Mo dé{expected}{next} gan"
}
