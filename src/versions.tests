import test_tabs { css }
import server/scenarios { TestClient, becomes_true }
import ./account { joined, signed_in }
import ./helpers { Family, first_version, gather, retype, withdraw, write }
import ./main { play }
import ./people { id_of, invited }
import ./chat

fn own_text(relative: TestClient, id: Str) -> Text? {
  relative.send(Server.versions.retyping(id)).my_version?.text
}

test "each relative sees only their own version, which they can replace or take back"
    with scenarios {
  play(() => {
    Family { dan, bisi, mama, .. } = gather()
    id = write(dan, "Mo lo oja")
    retype(bisi, id, "Mo lọ oja")
    retype(bisi, id, "Mo lọ sí ọjà")
    expect own_text(bisi, id) == "Mo lọ sí ọjà" and own_text(mama, id) is none

    mama.send(Server.versions.take_back(id, Seen.of(some(Answer { text: "Mo lọ sí ọjà" }))))
    expect bisi.send(Server.versions.take_back(id, Seen.of(some(Answer {
      text: "Mo lọ oja",
    })))) fails e and e.code == "changed_elsewhere"

    bisi.send(Server.versions.take_back(id, Seen.of(some(Answer { text: "Mo lọ sí ọjà" }))))
    expect own_text(bisi, id) is none
  })
}

test "only a relative retypes, and only a learner's message" with scenarios {
  play(() => {
    Family { dan, bisi, mama, .. } = gather()
    (practice, reply, wave) = (write(dan, "oja"), write(bisi, "oja"), write(dan, "👋"))
    refusals = [
      (copy dan, practice, "You can't retype your own message."),
      (copy mama, reply, "Only what a learner has written can be retyped."),
      (copy mama, wave, "Only what a learner has written can be retyped."),
      (invited("Eve", :learner), practice, "Only relatives can retype a message."),
      (joined("Mal"), practice, "The family's organizer hasn't let you in yet."),
    ]

    for (caller, id, reason) in refusals {
      expect caller.send(Server.versions.save(id, first_version("oja", "ọjà"))) fails e
        and e.message == reason
    }
  })
}

test "a learner who is made a relative still can't retype what he wrote" with scenarios {
  play(() => {
    dan = gather().dan
    id = write(dan, "oja")
    signed_in("admin").send(Server.people.set_part(id_of("Dan"), :relative))
    expect retype(dan, id, "ọjà") fails e and e.message == "You can't retype your own message."
  })
}

test "a version with no words isn't taken to remove all of his" with scenarios {
  play(() => {
    Family { dan, bisi, .. } = gather()
    id = write(dan, "oja")
    expect retype(bisi, id, "👍") fails e and e.message.contains("the whole message")
    expect retype(bisi, id, "1️⃣") fails e and e.message.contains("the whole message")
  })
}

test "a message can be deleted with its versions, and a late one is refused" with scenarios {
  play(() => {
    Family { dan, bisi, tunde, .. } = gather()
    id = write(dan, "oja")
    retype(bisi, id, "ọjà")
    dan.send(Server.chat.delete(id))
    expect tunde.send(Server.versions.save(id, first_version("oja", "ọjà"))) fails e
      and e.message == "That message has been deleted."
  })
}

// ## Through the page

test "a relative sees their changes as they type, and sends them" with scenarios, test_tabs {
  play(() => {
    Family { dan, bisi, mama, .. } = gather()
    (_, _, id) = (write(dan, "E kaaro"), write(mama, "Káàárọ̀"), write(dan, "Mo ti lo oja"))
    tab = bisi.open_tab("/")
    expect tab.texts(css(".errands a")) == ["Mo ti lo oja", "E kaaro"]
    expect tab.count(css(".prompt")) == 2

    tab.click("Say it your way: Mo ti lo oja")
    tab.type("Your version", "mo lo sí ọja")
    tab.click(css(".pane [aria-label='Low tone']"))
    expect tab.texts(css(".changes li")) == ["Leave out ti", "Add sí after “lo”", "oja becomes ọjà"]
    expect tab.texts(css("mark")) == ["ti", "‸", "oja"]

    tab.click("Send my version")
    expect own_text(bisi, id) == "mo lo sí ọjà"
    expect tab.is_visible("Your version is in: Mo ti lo oja")
    expect tab.texts(css(".errands a")) == ["E kaaro"]
    expect not tab.has_text(css("body"), "ọjà")
  })
}

test "marks that a relative has added are still there when they come back"
    with scenarios, test_tabs {
  play(() => {
    Family { dan, bisi, .. } = gather()
    id = write(dan, "oja")
    tab = bisi.open_tab("/messages/{id}/version")
    tab.click(css(".pane [aria-label='Low tone']"))
    tab.reload()
    expect tab.value("Your version") == "ojà"
  })
}

test "a relative's list has one change for a split or a join" with scenarios, test_tabs {
  play(() => {
    Family { dan, bisi, .. } = gather()
    tab = bisi.open_tab("/")
    for (message, version, listed) in [
      ("Mo jee", "Mo jẹ ẹ́", "jee becomes jẹ ẹ́"),
      ("Mo gboo", "Mo gbọ́ ọ", "gboo becomes gbọ́ ọ"),
      ("Iwe yi i", "Iwe yìí", "yi i becomes yìí"),
      ("Oo ni lo", "O ò ni lo", "Oo becomes O ò"),
    ] {
      tab.visit("/messages/{write(dan, message)}/version")
      tab.type("Your version", version)
      expect tab.texts(css(".changes li")) == [listed]
    }
  })
}

test "a last \"o\" is only listed as added if he didn't type it" with scenarios, test_tabs {
  play(() => {
    Family { dan, bisi, .. } = gather()
    tab = bisi.open_tab("/")
    cases: List<(Text, Text, List<Text>)> = [
      ("Ekaaroo", "Ẹ káàárọ̀ o", ["Ekaaroo becomes Ẹ káàárọ̀ o"]),
      ("Odaroo", "Ó dàárọ̀ o", ["Odaroo becomes Ó dàárọ̀ o"]),
      ("Kaaroo", "Káàárọ̀ o", ["Kaaroo becomes Káàárọ̀ o"]),
      ("Ẹ káàárọ̀ o", "Ẹkáàrọ̀o", ["Ẹ káàárọ̀ o becomes Ẹkáàrọ̀o"]),
      ("Ekaaro", "Ẹ káàárọ̀ o", ["Ekaaro becomes Ẹ káàárọ̀", "Add o after “Ekaaro”"]),
      ("Odabo", "Ó dàbọ̀ o", ["Odabo becomes Ó dàbọ̀", "Add o after “Odabo”"]),
      ("Kaaro", "Káàárọ̀ o", ["Kaaro becomes Káàárọ̀", "Add o after “Kaaro”"]),
    ]

    for (message, version, listed) in cases {
      tab.visit("/messages/{write(dan, message)}/version")
      tab.type("Your version", version)
      expect tab.texts(css(".changes li")) == listed
    }
  })
}

test "a relative says that a message is right, and then takes that back" with scenarios, test_tabs {
  play(() => {
    Family { dan, bisi, .. } = gather()
    id = write(dan, "Mo dé")
    tab = bisi.open_tab("/messages/{id}/version")
    tab.click("It's right as it is")
    expect own_text(bisi, id) == "Mo dé"
    tab.click("Your version is in: Mo dé")
    tab.click("Take mine back")
    expect own_text(bisi, id) is none
  })
}

test "a version doesn't replace one from another device until they say so"
    with scenarios, test_tabs {
  play(() => {
    Family { dan, bisi, .. } = gather()
    id = write(dan, "oko")
    tab = bisi.open_tab("/messages/{id}/version")
    tab.type("Your version", "ọkọ")
    retype(bisi, id, "ọkọ̀")
    tab.click("Send my version")
    expect own_text(bisi, id) == "ọkọ̀"
    tab.click("Keep mine")
    tab.click("Send my version")
    expect own_text(bisi, id) == "ọkọ"
  })
}

test "a relative is told if the message is deleted while they retype it" with scenarios, test_tabs {
  play(() => {
    Family { dan, bisi, .. } = gather()
    id = write(dan, "oko")
    tab = bisi.open_tab("/messages/{id}/version")
    dan.send(Server.chat.delete(id))
    expect becomes_true(5s, () => tab.is_visible("That message has been deleted."))
  })
}

test "a relative is asked about only the newest four messages" with scenarios, test_tabs {
  play(() => {
    Family { dan, bisi, .. } = gather()
    for number in 1..=5 { _ = write(dan, "oko {number}") }
    expect bisi.open_tab("/").texts(css(".errands a")) == ["oko 5", "oko 4", "oko 3", "oko 2"]
  })
}

// ## Leaving the marks to others

const box = "Leave the marks to others"

test "the list follows the box, and shows which changes need marks" with scenarios, test_tabs {
  play(() => {
    Family { dan, tunde, .. } = gather()
    id = write(dan, "Mo fẹ́ lọ ọjà")
    tab = tunde.open_tab("/messages/{id}/version")
    tab.type("Your version", "Mo fe lo si oja")
    expect not tab.is_checked(box) and tab.count(css(".changes li")) == 4
    expect not tab.is_visible("Needs marks")

    tab.click(box)
    expect tab.texts(css(".changes li")) == ["Add si after “lọ” Needs marks"]
    expect tab.texts(css("mark")) == ["‸"]
    tab.type("Your version", "Mo lo sí oja")
    tab.reload()
    expect tab.texts(css(".changes li")) == ["Leave out fẹ́", "Add si after “lọ” Needs marks"]

    tab.click("Send my version")
    expect tunde.send(Server.versions.retyping(id)).my_version
      == Answer { text: "Mo lo sí oja", leaves_marks: true }
  })
}

test "a new version's box starts as that relative last sent it, and a saved one keeps its own"
    with scenarios, test_tabs {
  play(() => {
    Family { dan, bisi, tunde, .. } = gather()
    (first, second, third) = (write(dan, "ilé"), write(dan, "ọjà"), write(dan, "ọkọ̀"))
    retype(tunde, first, "ilé")
    retype(tunde, second, "oja", leaves_marks: true)
    withdraw(tunde, second)
    dan.send(Server.chat.delete(second))
    expect not bisi.open_tab("/messages/{third}/version").is_checked(box)
    expect not tunde.open_tab("/messages/{first}/version").is_checked(box)

    tab = signed_in("Tunde").open_tab("/messages/{third}/version")
    expect tab.is_checked(box)
    tab.click("It's right as it is")
    expect tunde.send(Server.versions.retyping(third)).my_version?.leaves_marks == true

    retype(tunde, first, "ilé")
    tab.visit("/messages/{write(dan, "omi")}/version")
    expect not tab.is_checked(box)
    tab.visit("/messages/{third}/version")
    expect tab.is_checked(box)
  })
}

test "an organizer's box is remembered when they give their name and part again" with scenarios {
  play(() => {
    (id, organizer) = (write(gather().dan, "ọjà"), signed_in("admin"))
    organizer.send(Server.people.introduce_myself("Kemi", :relative))
    retype(organizer, id, "oja", leaves_marks: true)
    organizer.send(Server.people.introduce_myself("Kemi", :elder))
    expect organizer.send(Server.versions.retyping(id)).last_left_marks
  })
}

test "a device that hasn't seen the tick can't undo it" with scenarios {
  play(() => {
    Family { dan, tunde, .. } = gather()
    id = write(dan, "ọjà")
    retype(tunde, id, "oja", leaves_marks: true)
    expect tunde.send(Server.versions.save(id, first_version("oja", "si oja"))) fails e
      and e.code == "changed_elsewhere"
  })
}
