// What Dan sees under "Now say it".
import test_tabs { BrowserTab, css }
import server/scenarios { wait }
import ./chat { MessageText }
import ./helpers { Family, gather, mark, market_trip, retype, settle, unmarked_si, withdraw, write }
import ./main { play }
import ./screens { alone, open_corrections, taught_from }
import ./versions { VersionText }
import ./corrections

// The sentence, and then each thing that's highlighted in it. This gives the screen time to follow
// what others have done.
fn to_say(tab: BrowserTab) -> List<Text> {
  wait(5s)
  found = tab.texts(css(".to-say blockquote, .to-say mark"))
  expect tab.is_visible("Now say it") == not found.is_empty()
  found
}

// Dan's page, once he has opened the corrections in Bisi's version.
fn pane_after(message: MessageText, version: VersionText) -> BrowserTab {
  Family { dan, bisi, .. } = gather()
  id = write(dan, message)
  tab = dan.open_tab("/messages/{id}/corrections")
  expect to_say(tab).is_empty()
  retype(bisi, id, version)
  expect to_say(tab).is_empty()
  _ = open_corrections(tab)
  tab
}

fn reopen(family: Family) {
  tab = family.mama.open_tab("/settle")
  tab.click("Settled (1)")
  tab.click("Reopen")
}

test "an added word and a changed one go in among his punctuation" with scenarios, test_tabs {
  play(() => {
    tab = pane_after("Mo lọ oja, Bisi! 🙏🏾", "Mo lọ sí ọjà Bisi")
    expect to_say(tab) == ["Mo lọ sí ọjà, Bisi! 🙏🏾", "sí", "ọjà"]
    expect tab.texts(css(".wrote blockquote")) == ["Mo lọ‸ oja, Bisi! 🙏🏾"]
  })
}

test "a split word keeps his capital, and one that's left out takes its space"
    with scenarios, test_tabs {
  play(() => {
    tab = pane_after("Ekaaro, mo ti ń dé.", "Ẹ káàrọ̀, mo ti dé")
    expect to_say(tab) == ["Ẹ káàrọ̀, mo ti dé.", "Ẹ káàrọ̀"]
  })
}

test "swapped words lose what was between them, and a line break stays" with scenarios, test_tabs {
  play(() => {
    tab = pane_after("Mo ra pupa, aso.\nO dára!", "Mo ra aṣọ pupa. Ó dára")
    expect to_say(tab) == ["Mo ra aṣọ pupa. Ó dára!", "aṣọ pupa", "Ó"]

    [swapped, next_line] = tab.bounding_boxes(css(".to-say mark")) else panic("there are two")
    expect next_line.y > swapped.y and next_line.x < swapped.x
  })
}

test "words that are added at either end go inside his quotes" with scenarios, test_tabs {
  play(() => {
    tab = pane_after("“Ṣé gan!”", "Ẹ ṣé gan o")
    expect to_say(tab) == ["“Ẹ Ṣé gan o!”", "Ẹ", "o"]
  })
}

test "his first word takes its comma with it, and nothing is highlighted"
    with scenarios, test_tabs {
  play(() => {
    tab = pane_after("Hello, mo ti dé", "Mo ti dé")
    expect to_say(tab) == ["mo ti dé"]
  })
}

test "a word that's left out doesn't strand its punctuation" with scenarios, test_tabs {
  play(() => {
    family = gather()
    cases: List<(MessageText, Text, VersionText)> = [
      ("Mo dé. Hello, mo lọ", "Hello", "Mo dé. mo lọ"),
      ("Mo dé\nHello, mo lọ", "Hello", "Mo dé\nmo lọ"),
      ("Mo lọ, well, sí ọjà", "well", "Mo lọ, sí ọjà"),
      ("Mo dé, Mama. Ó dára", "Mama", "Mo dé. Ó dára"),
      ("Mo lọ sí ọjà (market) lánàá", "market", "Mo lọ sí ọjà lánàá"),
      ("Ó ní “hello mo dé”", "hello", "Ó ní “mo dé”"),
    ]

    for (message, word, without) in cases {
      expect taught_from(family, message, [without]) == ["Leave out {word}", alone, without]
    }
  })
}

// README.md lists this as a limit.
test "his first word takes an opening quote with it too" with scenarios, test_tabs {
  play(() => {
    expect taught_from(gather(), "Hello, “mo dé”", ["mo dé"])
      == ["Leave out Hello", alone, "mo dé”"]
  })
}

test "it follows versions and rulings while his page is open" with scenarios, test_tabs {
  play(() => {
    Family { dan, bisi, tunde, mama } = gather()
    id = write(dan, "Oko mi ti de")
    retype(bisi, id, "Ọkọ̀ mi ti dé")
    tab = dan.open_tab("/messages/{id}/corrections")
    _ = open_corrections(tab)
    expect to_say(tab) == ["Ọkọ̀ mi ti dé", "Ọkọ̀", "dé"]
    retype(tunde, id, "Ọkọ mi ti dé")
    expect to_say(tab) == ["Oko mi ti dé", "dé"]
    settle(mama, "ọkọ̀")
    expect to_say(tab) == ["Ọkọ̀ mi ti dé", "Ọkọ̀", "dé"]
    withdraw(bisi, id)
    expect to_say(tab) == ["Oko mi ti dé", "dé"]
    withdraw(tunde, id)
    expect to_say(tab).is_empty() and tab.count(css(".corrections .card")) == 2
  })
}

test "it has an elder's marks until she reopens the word" with scenarios, test_tabs {
  play(() => {
    family = gather()
    tab = family.dan.open_tab("/messages/{unmarked_si(family)}/corrections")
    mark(family.mama, "sí")
    _ = open_corrections(tab)
    expect to_say(tab) == ["Mo fẹ́ lọ sí ọjà", "sí"]
    reopen(family)
    expect to_say(tab).is_empty()
  })
}

test "it has no correction that he hasn't opened, or has hidden" with scenarios, test_tabs {
  play(() => {
    family = gather()
    tab = family.dan.open_tab("/messages/{market_trip(family)}/corrections")
    _ = open_corrections(tab)
    expect to_say(tab) == ["Mo lo ọjà lánàá", "ọjà", "lánàá"]
    tab.click("One more on this message")
    expect to_say(tab) == ["Mo lọ ọjà lánàá", "lọ", "ọjà", "lánàá"]
    tab.click("Go back to my usual 2")
    expect to_say(tab) == ["Mo lo ọjà lánàá", "ọjà", "lánàá"]
    family.dan.send(Server.corrections.set_usual(0))
    expect to_say(tab).is_empty()
  })
}

test "it's below the cards and fits a phone, however long a word is" with scenarios, test_tabs {
  play(() => {
    long = "ha".repeat(100)
    tab = pane_after("Mo lo oja {long}", "Mo lọ sí oja {long}")
    tab.resize(320, 700)
    expect to_say(tab) == ["Mo lọ sí oja {long}", "lọ", "sí"]

    (cards, section) = (tab.bounding_box(css(".corrections")), tab.bounding_box(css(".to-say")))
    expect section.y >= cards.y + cards.height
    expect not tab.overflows_horizontally(css("html, .pane, .to-say blockquote"))
  })
}
