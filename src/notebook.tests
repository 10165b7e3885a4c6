import test_tabs { css }
import server/scenarios { becomes_true }
import ./corrections
import ./helpers { gather, market_trip, opened, retype, write }
import ./main { play }

test "the notebook has what he has opened and still stands, the most frequent first"
    with scenarios, test_tabs {
  play(() => {
    family = gather()
    tab = family.dan.open_tab("/notebook")
    trip = market_trip(family)
    expect tab.has_text(css(".empty"), "Nothing here yet")

    (again, taken_back) = (write(family.dan, "Oja dun"), write(family.dan, "Mo de"))
    retype(family.bisi, again, "Ọjà dùn")
    retype(family.bisi, taken_back, "Mo dé")
    for id in [trip, again, taken_back] { _ = opened(family.dan, id, 2) }
    retype(family.bisi, taken_back, "Mo de")
    expect becomes_true(5s, () => tab.texts(css(".now")) == ["ọjà", "dùn", "lánàá"])
    expect tab.texts(css(".was")) == ["oja", "dun", "lana"]
    expect tab.texts(css(".times")) == ["2", "1", "1"]
    expect tab.texts(css("td a")) == ["Oja dun", "Oja dun", "Mo lo oja lana"]
    expect family.bisi.send(Server.notebook.entries()).is_empty()

    // With one for each message, he keeps "ọjà" from the later one and "lánàá" from the earlier.
    family.dan.send(Server.corrections.set_usual(1))
    expect becomes_true(5s, () => tab.texts(css(".now")) == ["ọjà", "lánàá"])
    expect tab.texts(css(".times")) == ["1", "1"]
    tab.click("Mo lo oja lana")
    expect tab.texts(css(".rewording")) == ["lana becomes lánàá"]
  })
}
