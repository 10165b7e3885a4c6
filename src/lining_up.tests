// Which word each of Dan's corrections lands on, and in which sentence.
import test_tabs { css }
import server/scenarios { wait }
import ../share/sentence { bracketed }
import ./chat { MessageText }
import ./helpers { Family, gather, opened, retype, write }
import ./main { play }
import ./versions { VersionText }
import ./corrections
import ./settling

// Dan opens all his corrections. This returns each card and its count, and then "Now say it".
fn taught(family: Family, id: Str) -> List<Text> {
  _ = opened(family.dan, id, 9)
  tab = family.dan.open_tab("/messages/{id}/corrections")
  wait(5s)
  expect family.mama.send(Server.settling.open_count()) == 0
  expect tab.is_visible("There's nothing else to see for now.")

  sentence = family.dan.send(Server.corrections.of_message(id)).to_say else panic("a card stands")
  said = bracketed(sentence)
  on_page = tab.texts(css(".to-say blockquote"))
  expect on_page == [said.replace("[", "").replace("]", "").replace("\n", " ")]

  cards = tab.texts(css(".corrections .rewording, .corrections .votes, .corrections .remark"))
  tab.close()
  cards + [said]
}

// The first version is Bisi's, and any second is Tunde's.
fn corrected(family: Family, message: MessageText, versions: [VersionText]) -> List<Text> {
  id = write(family.dan, message)
  for at, text in versions {
    retype(if at == 0 { family.bisi } else { family.tunde }, id, text)
  }

  taught(family, id)
}

const both = "2 of 2 relatives"
const one = "1 of 2 relatives"
const alone = "1 of 1 relative"

test "two neighbors that each change by a letter are two corrections" with scenarios, test_tabs {
  play(() => {
    family = gather()
    expect corrected(family, "Mo kò mọ̀", ["Mi ò mọ̀", "Mi kò mọ̀"])
      == ["Mo becomes Mi", both, "kò becomes ò", one, "[Mi] [ò] mọ̀"]
    expect corrected(family, "Mi ò mọ̀", ["Mo kò mọ̀"])
      == ["Mi becomes Mo", alone, "ò becomes kò", alone, "[Mo] [kò] mọ̀"]
    expect corrected(family, "Mo lọ si oja", ["Mo lọ sọ́jà o"])
      == ["si oja becomes sọ́jà", alone, "Add o after “oja”", alone, "Mo lọ [sọ́jà] [o]"]
  })
}

test "a word is paired with the nearest in length of those in its place" with scenarios, test_tabs {
  play(() => {
    family = gather()
    expect corrected(family, "Mo lọ market", ["Mo lọ sí ọjà", "Mo lọ sí market"])
      == ["Add sí after “lọ”", both, "market becomes ọjà", one, "Mo lọ [sí] [ọjà]"]
    expect corrected(family, "Mo lọ school", ["Mo lọ sí ilé-ìwé"])
      == ["Add sí after “lọ”", alone, "school becomes ilé-ìwé", alone, "Mo lọ [sí] [ilé-ìwé]"]
    expect corrected(family, "Mo dé home", ["Mo dé ilé o"])
      == ["home becomes ilé", alone, "Add o after “home”", alone, "Mo dé [ilé] [o]"]
    expect corrected(family, "O dé", ["Ẹ ti dé"])
      == ["O becomes Ẹ", alone, "Add ti after “O”", alone, "[Ẹ] [ti] dé"]
    expect corrected(family, "Mo ra shoes", ["Mo ra bàtà tuntun"])
      == ["shoes becomes bàtà", alone, "Add tuntun after “shoes”", alone, "Mo ra [bàtà] [tuntun]"]
  })
}

test "punctuation decides which of two like words is meant" with scenarios, test_tabs {
  play(() => {
    family = gather()
    expect corrected(family, "Mo ti dé. O dàbọ̀", ["Mo ti dé o. Ó dàbọ̀", "Mo ti dé. Ó dàbọ̀"])
      == ["O becomes Ó", both, "Add o after “dé”", one, "Mo ti dé [o]. [Ó] dàbọ̀"]
    expect corrected(family, "Mo dé ilé. Ilé mi dára", ["Mo dé. Ilé mi dára"])
      == ["Leave out ilé", alone, "Mo dé. Ilé mi dára"]
  })
}

test "added words go on the relative's side of his punctuation" with scenarios, test_tabs {
  play(() => {
    family = gather()
    expect corrected(family, "Mama, káàárọ̀", ["Mama, ẹ káàárọ̀", "Mama ẹ káàárọ̀"])
      == ["Add ẹ before “káàárọ̀”", both, "Mama, [ẹ] káàárọ̀"]
    expect corrected(family, "Mama, káàárọ̀", ["Mama ẹ káàárọ̀", "Mama ẹ, káàárọ̀"])
      == ["Add ẹ after “Mama”", both, "Mama [ẹ], káàárọ̀"]
    expect corrected(family, "Mo dé. Ṣé gan", ["Mo dé. Ẹ ṣé gan"])
      == ["Add ẹ before “Ṣé”", alone, "Mo dé. [Ẹ] Ṣé gan"]
    expect corrected(family, "Mo dé. Ṣé gan", ["Mo dé o. Ẹ ṣé gan"])
      == ["Add o ẹ after “dé”", alone, "Mo dé [o]. [Ẹ] Ṣé gan"]
    expect corrected(family, "Báwo ni?\nKú iṣẹ́", ["Báwo ni?\nẸ kú iṣẹ́"])
      == ["Add ẹ before “Kú”", alone, "Báwo ni?\n[Ẹ] Kú iṣẹ́"]
  })
}
