import sim
import tasks
import test_tabs { BrowserTab, css }
import server/scenarios { becomes_true, kill, start, wait }
import ./account { signed_in }
import ./helpers {
  Family, car_or_husband, gather, market_trip, opened, retype, shown, stagger, write,
}
import ./main { play }
import ./people { id_of }
import ./screens { both, open_corrections }
import ./chat
import ./prompts

test "he sees nothing until he asks, and then the most agreed, even after a restart"
    with scenarios {
  play(() => {
    family = gather()
    id = market_trip(family)
    expect shown(family.dan, id).is_empty()
    expect opened(family.dan, id, 2) == [("lánàá", 3), ("ọjà", 2)]
    kill()
    start([])
    expect shown(family.dan, id) == [("lánàá", 3), ("ọjà", 2)]
    family.dan.send(Server.corrections.set_usual(1))
    expect shown(family.dan, id) == [("lánàá", 3)]
  })
}

test "a relative who answers again and again counts once" with scenarios {
  play(() => {
    Family { dan, bisi, tunde, mama } = gather()
    id = write(dan, "Mo lo oja")
    for text in ["Mo lọ oja", "mo lọ oja", "Mo lọ oja!"] { retype(bisi, id, text) }
    for relative in [tunde, mama] { retype(relative, id, "Mo lo ọjà") }
    expect opened(dan, id, 2) == [("ọjà", 2), ("lọ", 1)]
  })
}

test "a change in the ranking doesn't show him another correction" with scenarios {
  play(() => {
    Family { dan, bisi, tunde, mama } = gather()
    dan.send(Server.corrections.set_usual(1))
    id = write(dan, "Mo lo oja")
    retype(bisi, id, "Mo lọ oja")
    expect opened(dan, id, 1) == [("lọ", 1)]
    for relative in [bisi, tunde, mama] { retype(relative, id, "Mo lo ọjà") }
    expect opened(dan, id, 1) == [("lọ", 0)]
    expect opened(dan, id, 2) == [("lọ", 0), ("ọjà", 3)]
  })
}

test "his corrections are refused to everyone else, whatever their part" with scenarios {
  play(() => {
    family = gather()
    id = market_trip(family)
    _ = opened(family.dan, id, 1)
    signed_in("admin").send(Server.people.set_part(id_of("Tunde"), :learner))
    for other in [copy family.bisi, copy family.mama, copy family.tunde] {
      expect shown(other, id) fails e and e.kind is :forbidden
      expect other.send(Server.corrections.open(id, 3)) fails e and e.kind is :forbidden
    }

    family.dan.send(Server.chat.delete(id))
    expect shown(family.dan, id) fails e and e.kind is :not_found
  })
}

test "he gets one correction when two devices ask as the relatives answer" (seed: sim.Seed)
    with scenarios {
  play(() => {
    Family { dan, bisi, tunde, mama } = gather()
    id = write(dan, "Mo lo oja lana")
    retype(bisi, id, "Mo lo oja lánàá")
    simulate(only: [], () => {
      seen = tasks.map_index(4, turn => {
        stagger(seed, turn)
        if turn == 0 { retype(tunde, id, "Mo lọ oja lana") }
        if turn == 2 { retype(mama, id, "Mo lọ ọjà lana") }
        opened(dan, id, 1).map(correction => correction.0)
      })

      expect seen[0].size == 1 and seen.all(words => words == seen[0])
    })
  })
}

// ## Through the page

fn rewordings(tab: BrowserTab) -> List<Text> { tab.texts(css(".corrections .rewording")) }

test "he opens two corrections, asks for a third, and goes back to two" with scenarios, test_tabs {
  play(() => {
    family = gather()
    _ = market_trip(family)
    tab = family.dan.open_tab("/")
    tab.click("Corrections are ready: Mo lo oja lana")
    expect tab.is_visible("3 relatives have answered.") and tab.count(css("mark")) == 0

    tab.click("Show me up to 2 corrections")
    expect rewordings(tab) == ["lana becomes lánàá", "oja becomes ọjà"]
    expect tab.texts(css(".votes")) == ["3 of 3 relatives", "2 of 3 relatives"]
    expect tab.count(css(".dots i")) == 6 and tab.count(css(".dots .filled")) == 5
    expect tab.texts(css(".corrections .badge")) == ["Spelling", "Tones and underdot"]
    expect tab.texts(css(".wrote mark")) == ["oja", "lana"]
    expect tab.texts(css("mark")) == ["oja", "lana", "ọjà", "lánàá"]
    expect tab.texts(css(".tune small")) == ["mi", "do", "mi", "re", "do"]
    expect tab.texts(css(".tune .low b")) == ["nà", "jà"]
    expect not tab.has_text(css("body"), "lọ") and not tab.has_text(css(".chat"), "ọjà")

    tab.click("One more on this message")
    expect rewordings(tab).last() == "lo becomes lọ"
      and not tab.is_visible("One more on this message")
    tab.click("Go back to my usual 2")
    expect rewordings(tab).size == 2 and tab.is_visible("Look again: Mo lo oja lana")
  })
}

test "he chooses no corrections, and later one" with scenarios, test_tabs {
  play(() => {
    family = gather()
    _ = market_trip(family)
    tab = family.dan.open_tab("/")
    expect tab.attribute("2 per message", "aria-pressed") == "true"
    tab.click("0 per message")
    expect tab.count(css(".errands a")) == 0
    tab.click("Answered: Mo lo oja lana")
    expect tab.is_visible("You asked for no corrections.") and rewordings(tab).is_empty()

    tab.click("Back to the chat")
    tab.click("1 per message")
    tab.click(css(".errands a"))
    tab.set_network(:lost_reply(1))
    tab.click("Show me the top correction")
    wait(45s)
    expect rewordings(tab) == ["lana becomes lánàá"]
  })
}

test "he's told that he was right, and that a correction was taken back" with scenarios, test_tabs {
  play(() => {
    Family { dan, bisi, tunde, .. } = gather()
    id = write(dan, "Mo dé")
    tab = dan.open_tab("/messages/{id}/corrections")
    expect tab.is_visible("Nobody has answered yet.") and tab.count(css(".prompt")) == 0
    retype(bisi, id, "mo dé!")
    expect becomes_true(5s, () => tab.is_visible("Well said: Mo dé"))
    expect tab.has_text(css(".pane"), "There's nothing to correct.")

    retype(tunde, id, "Mo ti dé")
    wait(5s)
    expect tab.is_visible("2 relatives have answered, and 1 would say it just as you did.")
    tab.click("Show me up to 2 corrections")
    expect rewordings(tab) == ["Add ti after “Mo”"] and tab.count(css(".tune")) == 0
    retype(tunde, id, "Mo dé")
    expect becomes_true(5s, () => tab.is_visible("Forget this one. It has been taken back."))
    expect tab.count(css("mark")) == 0
  })
}

test "he's told when he has been overtaken, and one more is just one" with scenarios, test_tabs {
  play(() => {
    Family { dan, bisi, tunde, mama } = gather()
    dan.send(Server.corrections.set_usual(1))
    id = write(dan, "Mo lo oja lana")
    retype(bisi, id, "Mo lọ oja lana")
    _ = opened(dan, id, 1)
    for relative in [tunde, mama] { retype(relative, id, "Mo lo ọjà lánàá") }

    tab = dan.open_tab("/messages/{id}/corrections")
    expect tab.has_text(css(".next"), "More relatives have since agreed on another.")
    tab.click("One more on this message")
    expect rewordings(tab) == ["lo becomes lọ", "oja becomes ọjà"]
  })
}

test "a message isn't called well said while any relative would change it" with scenarios {
  play(() => {
    family = gather()
    id = car_or_husband(family)
    retype(family.mama, id, "Oko mi ti de")
    family.dan.send(Server.corrections.set_usual(0))
    expect family.dan.send(Server.prompts.latest(1))[0].kind is :answered
  })
}

test "a version still counts once its writer is removed or is a learner" with scenarios, test_tabs {
  play(() => {
    (Family { dan, bisi, tunde, .. }, organizer) = (gather(), signed_in("admin"))
    id = write(dan, "Mo de")
    for relative in [bisi, tunde] { retype(relative, id, "Mo dé") }
    organizer.send(Server.people.remove(id_of("Tunde")))
    organizer.send(Server.people.set_part(id_of("Bisi"), :learner))
    expect open_corrections(dan.open_tab("/messages/{id}/corrections")) == ["de becomes dé", both]
  })
}

test "a split word is one correction, in his pane and his notebook" with scenarios, test_tabs {
  play(() => {
    Family { dan, bisi, tunde, .. } = gather()
    id = write(dan, "Mo lo si oja, mo rii")
    for relative in [bisi, tunde] { retype(relative, id, "Mo lọ si oja, mo rí i") }
    tab = dan.open_tab("/messages/{id}/corrections")
    tab.click("Show me up to 2 corrections")
    expect rewordings(tab) == ["lo becomes lọ", "rii becomes rí i"]
    expect tab.texts(css(".votes")) == ["2 of 2 relatives", "2 of 2 relatives"]
    expect not tab.is_visible("One more on this message")

    tab.visit("/notebook")
    expect tab.texts(css(".was")) == ["lo", "rii"] and tab.texts(css(".now")) == ["lọ", "rí i"]
    expect tab.texts(css("td .badge")) == ["Underdot", "Where the words divide"]
  })
}

test "two words that are joined are one correction" with scenarios, test_tabs {
  play(() => {
    Family { dan, bisi, tunde, .. } = gather()
    id = write(dan, "Mo ma a lo")
    for relative in [bisi, tunde] { retype(relative, id, "Mo máa lo") }
    tab = dan.open_tab("/messages/{id}/corrections")
    tab.click("Show me up to 2 corrections")
    expect rewordings(tab) == ["ma a becomes máa"]
      and tab.texts(css(".votes")) == ["2 of 2 relatives"]
    expect tab.is_visible("There's nothing else to see for now.")
  })
}
