// What Dan and Mama see, from start to finish, when Tunde leaves the marks to others.
import test_tabs { BrowserTab, css }
import server/scenarios
import ./helpers { Family, gather, retype, unmarked_si, withdraw, write }
import ./main { play }
import ./people { invited }
import ./screens { cards, choices, give, next_step, open_corrections }
import ./notebook

// Their screens: his corrections on one message, and her words to settle.
data Screens { dan: BrowserTab, mama: BrowserTab }

fn open_screens(family: Family, id: Str) -> Screens {
  Screens {
    dan: family.dan.open_tab("/messages/{id}/corrections"),
    mama: family.mama.open_tab("/settle"),
  }
}

fn in_notebook(family: Family) -> List<Text> {
  family.dan.send(Server.notebook.entries()).map(entry => entry.now)
}

fn says_they_differed(tab: BrowserTab) -> Bool { tab.screen().contains("differ") }

const add_si = "Add si after “lọ”"
const add_marked_si = "Add sí after “lọ”"
const a_word_waits = "A word is waiting for an elder."
const nothing_else = "There's nothing else to see for now."
const lost_marks = "This has lost its marks, so it's waiting for an elder."
const chosen = "An elder chose this."
const chosen_over_others = "Relatives differed on this, and an elder chose it."

test "a word that nobody has marked waits for the elder's marks" with scenarios, test_tabs {
  play(() => {
    family = gather()
    Screens { dan, mama } = open_screens(family, unmarked_si(family))
    expect next_step(dan) == [a_word_waits]
    expect mama.texts(css("[role=tab]")) == ["Waiting (1)", "Settled (0)"]
    expect choices(mama) == [add_si, "Needs marks", "1 of 1 relative"]
    expect mama.texts(css(".keep")) == ["Add nothing"] and not says_they_differed(mama)

    for wrong in ["ní", "sí i"] {
      give(mama, wrong)
      expect mama.has_text(css("form"), "Add only tone marks and underdots.")
    }

    give(mama, "sí")
    expect open_corrections(dan) == [add_marked_si, "1 of 1 relative", chosen]
    expect next_step(dan) == [nothing_else]
    mama.click("Settled (1)")
    expect not says_they_differed(mama) and not says_they_differed(dan)
  })
}

test "a correction loses another relative's marks, and gets the elder's" with scenarios, test_tabs {
  play(() => {
    family = gather()
    id = unmarked_si(family)
    retype(family.bisi, id, "Mo fẹ́ lọ sí ọjà")
    Screens { dan, mama } = open_screens(family, id)
    expect choices(mama).is_empty()
    expect open_corrections(dan) == [add_marked_si, "2 of 2 relatives"]
    tunde = family.tunde.open_tab("/messages/{id}/version")
    expect tunde.texts(css(".changes li")) == ["{add_si} Needs marks"]

    withdraw(family.bisi, id)
    expect cards(dan) == [add_marked_si, lost_marks] and in_notebook(family).is_empty()
    give(mama, "sí")
    expect cards(dan) == [add_marked_si, "1 of 1 relative", chosen]
      and in_notebook(family) == ["sí"]
    expect next_step(dan) == [nothing_else]
  })
}

test "a word with two markings counts toward the one that's chosen" with scenarios, test_tabs {
  play(() => {
    family = gather()
    id = write(family.dan, "Mo ra car")
    retype(family.bisi, id, "Mo ra ọkọ̀")
    retype(invited("Kemi", :relative), id, "Mo ra ọkọ́")
    retype(family.tunde, id, "Mo ra ọko", leaves_marks: true)
    Screens { dan, mama } = open_screens(family, id)
    expect mama.is_visible("Waiting (1)") and says_they_differed(mama) and says_they_differed(dan)
    expect choices(mama) == [
      "car becomes oko", "Needs marks", "1 of 3 relatives",
      "car becomes ọkọ̀", "1 of 3 relatives",
      "car becomes ọkọ́", "1 of 3 relatives",
    ]

    mama.click(css(".option", showing: "ọkọ̀"))
    expect open_corrections(dan) == ["car becomes ọkọ̀", "2 of 3 relatives", chosen_over_others]
    withdraw(family.bisi, id)
    expect cards(dan) == ["car becomes ọkọ̀", "1 of 2 relatives", chosen_over_others]
    expect choices(mama).is_empty()
  })
}

test "an unticked word with no marks disputes with the elder's" with scenarios, test_tabs {
  play(() => {
    (family, kemi) = (gather(), invited("Kemi", :relative))
    id = unmarked_si(family)
    Screens { dan, mama } = open_screens(family, id)
    give(mama, "sí")
    retype(kemi, id, "Mo fẹ́ lọ si ọjà")
    expect choices(mama) == [add_si, "1 of 2 relatives", add_marked_si, "1 of 2 relatives"]
    expect next_step(dan) == [a_word_waits]

    retype(kemi, id, "Mo fẹ́ lọ sí ọjà")
    expect choices(mama).is_empty()
    expect open_corrections(dan) == [add_marked_si, "2 of 2 relatives", chosen]
  })
}

test "a marking of a word that was turned down waits for the elder" with scenarios, test_tabs {
  play(() => {
    family = gather()
    id = unmarked_si(family)
    Screens { dan, mama } = open_screens(family, id)
    mama.click(css(".option", showing: "Add nothing"))
    retype(family.bisi, id, "Mo fẹ́ lọ sí ọjà")
    expect next_step(dan) == [a_word_waits]
    expect choices(mama) == [add_marked_si, "2 of 2 relatives"] and not says_they_differed(mama)

    withdraw(family.bisi, id)
    expect choices(mama).is_empty() and next_step(dan) == [nothing_else]

    // They still haven't differed when only Bisi's is left, and it's chosen.
    retype(family.bisi, id, "Mo fẹ́ lọ sí ọjà")
    withdraw(family.tunde, id)
    expect choices(mama) == [add_marked_si, "1 of 1 relative"]
    mama.click(css(".option", showing: "sí"))
    expect open_corrections(dan) == [add_marked_si, "1 of 1 relative", chosen]
  })
}

test "a ruling doesn't lapse when a word that it turned down loses its marks"
    with scenarios, test_tabs {
  play(() => {
    (family, kemi) = (gather(), invited("Kemi", :relative))
    id = write(family.dan, "Mo lọ ọjà")
    retype(family.bisi, id, "Mo lọ sí ọjà")
    retype(kemi, id, "Mo lọ ní ọjà")
    retype(family.tunde, id, "Mo lo ni oja", leaves_marks: true)
    Screens { dan, mama } = open_screens(family, id)
    expect choices(mama)
      == ["Add ní after “lọ”", "2 of 3 relatives", add_marked_si, "1 of 3 relatives"]

    mama.click(css(".option", showing: "sí"))
    withdraw(kemi, id)
    expect choices(mama).is_empty()
    expect open_corrections(dan) == [add_marked_si, "1 of 2 relatives", chosen_over_others]
  })
}

test "he's only praised once someone has checked his marks" with scenarios, test_tabs {
  play(() => {
    family = gather()
    id = write(family.dan, "Mo ti dé")
    retype(family.tunde, id, "Mo ti de", leaves_marks: true)
    dan = open_screens(family, id).dan
    unchecked = "1 relative found the words right and didn't check the marks."
    expect dan.texts(css(".answers")) == ["1 relative has answered. {unchecked}"]
    expect next_step(dan) == [nothing_else] and dan.is_visible("Answered: Mo ti dé")

    retype(family.bisi, id, "Mo ti dé")
    expect next_step(dan)[0].starts_with("O káre!") and dan.is_visible("Well said: Mo ti dé")
    expect dan.texts(css(".answers"))
      == ["2 relatives have answered, and 1 would say it just as you did. {unchecked}"]
  })
}

test "leaving a word out needs no marks, and reopening a word forgets them"
    with scenarios, test_tabs {
  play(() => {
    family = gather()
    id = write(family.dan, "Ekaaro, mo ti ń dé")
    retype(family.tunde, id, "E kaaro, mo ti de", leaves_marks: true)
    Screens { dan, mama } = open_screens(family, id)
    left_out: List<Text> = ["Leave out ń", "1 of 1 relative"]
    unmarked: List<Text> = ["Ekaaro becomes E kaaro", "Needs marks", "1 of 1 relative"]
    expect open_corrections(dan) == left_out and choices(mama) == unmarked

    give(mama, "Ẹ káàrọ̀!")
    expect open_corrections(dan)[2..] == ["Ekaaro becomes Ẹ káàrọ̀", "1 of 1 relative", chosen]
    mama.click("Settled (1)")
    mama.click("Reopen")
    expect cards(dan)[2..] == ["Ekaaro becomes Ẹ káàrọ̀", lost_marks]
    mama.click("Waiting (1)")
    expect choices(mama) == unmarked
    mama.click(css(".option", showing: "Needs marks"))
    expect mama.value("With its marks") == "e kaaro"
  })
}
