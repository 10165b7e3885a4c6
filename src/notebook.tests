import test_tabs { css }
import server/scenarios { becomes_true }
import ./corrections
import ./helpers { Family, gather, market_trip, opened, retype, write }
import ./main { play }
import ./people { invited }
import ./screens { open_corrections, said }

test "the notebook has what he has opened and still stands, the most frequent first"
    with scenarios, test_tabs {
  play(() => {
    family = gather()
    tab = family.dan.open_tab("/notebook")
    trip = market_trip(family)
    expect tab.has_text(css(".empty"), "Nothing here yet")

    (again, taken_back) = (write(family.dan, "Oja dun"), write(family.dan, "Mo de"))
    retype(family.bisi, again, "Ọjà dùn")
    retype(family.bisi, taken_back, "Mo dé")
    for id in [trip, again, taken_back] { _ = opened(family.dan, id, 2) }
    retype(family.bisi, taken_back, "Mo de")
    expect becomes_true(5s, () => tab.texts(css(".now")) == ["ọjà", "dùn", "lánàá"])
    expect tab.texts(css(".was")) == ["oja", "dun", "lana"]
    expect tab.texts(css(".times")) == ["2", "1", "1"]
    expect tab.texts(css("td a")) == ["Oja dun", "Oja dun", "Mo lo oja lana"]
    expect family.bisi.send(Server.notebook.entries()).is_empty()

    // With one for each message, he keeps "ọjà" from the later one and "lánàá" from the earlier.
    family.dan.send(Server.corrections.set_usual(1))
    expect becomes_true(5s, () => tab.texts(css(".now")) == ["ọjà", "lánàá"])
    expect tab.texts(css(".times")) == ["1", "1"]
    tab.click("Mo lo oja lana")
    expect tab.texts(css(".rewording")) == ["lana becomes lánàá"]
  })
}

test "each learner has their own number and their own notebook" with scenarios, test_tabs {
  play(() => {
    (Family { dan, bisi, .. }, eve) = (gather(), invited("Eve", :learner))
    dan.send(Server.corrections.set_usual(1))
    (his, hers) = (write(dan, "Mo lo oja"), write(eve, "Mo lo oja"))
    for id in [his, hers] { retype(bisi, id, "Mo lọ ọjà") }

    (his_tab, her_tab) =
      (dan.open_tab("/messages/{his}/corrections"), eve.open_tab("/messages/{hers}/corrections"))
    (_, _) = (open_corrections(his_tab), open_corrections(her_tab))
    expect said(dan, his_tab, his) == "Mo [lọ] oja"
    expect said(eve, her_tab, hers) == "Mo [lọ] [ọjà]"

    entries = css(".now, .was, .times")
    expect dan.open_tab("/notebook").texts(entries) == ["lọ", "lo", "1"]
    expect eve.open_tab("/notebook").texts(entries) == ["lọ", "lo", "1", "ọjà", "oja", "1"]
  })
}

test "a word that's added or left out has a dash on its other side" with scenarios, test_tabs {
  play(() => {
    Family { dan, bisi, .. } = gather()
    id = write(dan, "Mo ti lọ ọjà")
    retype(bisi, id, "Mo lọ sí ọjà")
    _ = opened(dan, id, 2)
    tab = dan.open_tab("/notebook")
    expect tab.texts(css("td .badge")) == ["A word to leave out", "A word to add"]
    expect tab.texts(css(".was")) == ["ti", "—"] and tab.texts(css(".now")) == ["—", "sí"]
  })
}
