import sim
import tasks
import test_tabs { css }
import server/scenarios { TestClient, becomes_true, wait }
import ../share/changes { across, at }
import ./account { signed_in }
import ./helpers {
  Family, car_or_husband, gather, mark, opened, retype, settle, stagger, unmarked_si, withdraw,
  write,
}
import ./main { play }
import ./people { id_of, invited }
import ./chat
import ./notebook

fn first_dispute(elder: TestClient) -> Seen<Dispute> {
  Seen.of(elder.send(Server.settling.cases(0)).open[0].hearing.dispute)
}

test "he gets a disputed word only once the elder has settled it" with scenarios {
  play(() => {
    family = gather()
    id = car_or_husband(family)
    expect opened(family.dan, id, 2) == [("dé", 2)]
    settle(family.mama, "ọkọ̀")
    expect opened(family.dan, id, 5) == [("dé", 2), ("ọkọ̀", 1)]
    family.dan.send(Server.chat.delete(id))
    expect family.mama.send(Server.settling.cases(9)).settled.is_empty()
  })
}

test "one decision settles two ways of joining the same words" with scenarios {
  play(() => {
    Family { dan, bisi, tunde, mama } = gather()
    id = write(dan, "si oja")
    retype(bisi, id, "sọ́jà")
    retype(tunde, id, "sójà")
    settle(mama, "sọ́jà")
    expect opened(dan, id, 2) == [("sọ́jà", 1)]
    expect mama.send(Server.settling.open_count()) == 0
  })
}

test "a join that's chosen at both its words stands, with no question about the gap"
    with scenarios {
  was_settled_before = each(false, true)
  play(() => {
    Family { dan, bisi, tunde, mama } = gather()
    id = write(dan, "si oja")
    retype(bisi, id, "sọ́jà")
    retype(tunde, id, "sójà")
    if was_settled_before { settle(mama, "sójà") }
    retype(mama, id, "sí ọjà")
    waiting = mama.send(Server.settling.open_count())
    for _ in 0..2 { settle(mama, "sọ́jà") }

    expect waiting == 2 and mama.send(Server.settling.open_count()) == 0
    expect opened(dan, id, 2) == [("sọ́jà", 1)]
  })
}

test "a word that's added inside a join is still put to the elder" with scenarios {
  play(() => {
    Family { dan, bisi, tunde, mama } = gather()
    id = write(dan, "si oja")
    retype(bisi, id, "sọ́jà")
    retype(tunde, id, "si èwo oja")
    expect opened(dan, id, 2).is_empty()
    settle(mama, none)
    retype(tunde, id, "si oja")
    expect opened(dan, id, 2).is_empty() and mama.send(Server.settling.cases(9)).settled_count == 1
  })
}

test "only an elder sees or settles a dispute, and not in their own message" with scenarios {
  play(() => {
    family = gather()
    id = car_or_husband(family)
    deciding = Server.settling.decide(id, first_dispute(family.mama), :keep_his)
    for other in [copy family.dan, copy family.bisi] {
      expect other.send(Server.settling.cases(9)) fails e and e.kind is :forbidden
      expect other.send(deciding) fails e and e.message == "Only an elder settles words."
    }

    signed_in("admin").send(Server.people.set_part(id_of("Dan"), :elder))
    expect family.dan.send(Server.settling.cases(9)).open.is_empty()
    expect family.dan.send(deciding) fails e and e.message == "You can't settle your own message."
  })
}

test "an elder can't choose what no relative wrote" with scenarios {
  play(() => {
    family = gather()
    id = car_or_husband(family)
    invented = Decision.choose(at(1, "ọkọ́"))
    expect family.mama.send(
      Server.settling.decide(id, first_dispute(family.mama), invented)
    ) fails e and e.message.contains("Choose one of")
  })
}

test "a screen that's behind can settle after more votes, but not after a new option"
    with scenarios {
  play(() => {
    family = gather()
    id = car_or_husband(family)
    deciding = Server.settling.decide(id, first_dispute(family.mama), :keep_his)
    retype(family.mama, id, "Ọkọ́ mi ti dé")
    expect family.mama.send(deciding) fails e and e.code == "changed_elsewhere"

    retype(family.mama, id, "Ọkọ̀ mi ti dé")
    retype(family.tunde, id, "Ọkọ̀ mi ti dé")
    expect family.mama.send(deciding) fails e and e.message.contains("no longer needs settling")

    retype(family.tunde, id, "Ọkọ mi ti dé")
    family.mama.send(deciding)
    expect opened(family.dan, id, 5) == [("dé", 3)]
  })
}

test "a ruling that a new change made lapse comes back when that's withdrawn" with scenarios {
  chosen: Str? = each(some("ọkọ̀"), none)
  play(() => {
    Family { dan, bisi, tunde, mama } = gather()
    id = write(dan, "oko")
    retype(bisi, id, "ọkọ̀")
    retype(tunde, id, "ọkọ")
    settle(mama, chosen)
    settled = mama.send(Server.settling.cases(9))

    retype(mama, id, "ọkọ́")
    expect mama.send(Server.settling.open_count()) == 1 and opened(dan, id, 2).is_empty()
    withdraw(mama, id)
    expect mama.send(Server.settling.cases(9)) == settled
    expect opened(dan, id, 2).first()?.0 == chosen
  })
}

test "a ruling comes back with its choice, unless an elder has since decided again" with scenarios {
  decides_again = each(false, true)
  play(() => {
    Family { dan, bisi, tunde, mama } = gather()
    id = write(dan, "oko")
    for (relative, text) in [(copy bisi, "ọkọ̀"), (copy tunde, "ọkọ"), (copy mama, "ọkọ́")] {
      retype(relative, id, text)
    }

    settle(mama, "ọkọ̀")
    retype(bisi, id, "oko")
    expect mama.send(Server.settling.open_count()) == 1
    if decides_again { settle(mama, "ọkọ") }
    retype(bisi, id, "ọkọ̀")
    expect opened(dan, id, 2).first()?.0 == if decides_again { none } else { some("ọkọ̀") }
  })
}

test "of two elders who settle a word at once, one is told that it has changed" (seed: sim.Seed)
    with scenarios {
  play(() => {
    family = gather()
    elders = [copy family.mama, invited("Baba", :elder)]
    (id, seen) = (car_or_husband(family), first_dispute(family.mama))
    simulate(only: [], () => {
      replies = tasks.map_index(2, i => {
        stagger(seed, i)
        elders[i].post_call(Server.settling.decide(id, seen, :choose(seen.value.options[i])))
      })

      expect replies.count(reply => reply.contains("changed_elsewhere")) == 1
      winner = replies.find_where(reply => reply.status() < 300) else panic("neither was saved")
      expect opened(family.dan, id, 5) == [("dé", 2), (seen.value.options[winner].words, 1)]
    })
  })
}

// ## Through the page

test "the elder sees the options and their votes, and chooses one" with scenarios, test_tabs {
  play(() => {
    family = gather()
    id = car_or_husband(family)
    retype(family.mama, id, "Ọkọ̀ mi ti de")
    dan = family.dan.open_tab("/messages/{id}/corrections")
    dan.click("Show me up to 2 corrections")
    expect dan.has_text(css(".pane"), "waiting for an elder") and not dan.is_visible("Settle")

    mama = family.mama.open_tab("/settle")
    expect mama.texts(css("nav .count")) == ["1"] and mama.texts(css("mark")) == ["Oko"]
    expect mama.texts(css(".option .rewording")) == ["Oko becomes Ọkọ̀", "Oko becomes Ọkọ"]
    expect mama.texts(css(".votes")) == ["2 of 3 relatives", "1 of 3 relatives"]
    expect not mama.has_text(css("main"), "Bisi")

    mama.click(css(".option", showing: "1 of 3"))
    expect mama.texts(css("[role=tab]")) == ["Waiting (0)", "Settled (1)"]
    expect mama.count(css("nav .count")) == 0
    wait(5s)
    dan.click("Show me what's new")
    expect dan.texts(css(".rewording")) == ["de becomes dé", "Oko becomes Ọkọ"]
    expect dan.is_visible("Relatives differed on this, and an elder chose it.")
  })
}

test "the elder settles a split word whole" with scenarios, test_tabs {
  play(() => {
    family = gather()
    id = write(family.dan, "Mo rii")
    retype(family.bisi, id, "Mo rí i")
    retype(family.tunde, id, "Mo rí")
    dan = family.dan.open_tab("/messages/{id}/corrections")
    expect dan.has_text(css(".pane"), "waiting for an elder")
    expect not dan.is_visible("Show me up to 2 corrections")

    mama = family.mama.open_tab("/settle")
    expect mama.texts(css("mark")) == ["rii"]
    expect mama.texts(css(".option .rewording")) == ["rii becomes rí", "rii becomes rí i"]
    expect mama.texts(css(".votes")) == ["1 of 2 relatives", "1 of 2 relatives"]
    mama.click(css(".option", showing: "rí i"))
    wait(5s)
    dan.click("Show me up to 2 corrections")
    expect dan.texts(css(".rewording")) == ["rii becomes rí i"]
  })
}

test "relatives who differ only in their hyphen agree" with scenarios, test_tabs {
  play(() => {
    Family { dan, bisi, tunde, mama } = gather()
    id = write(dan, "Mo lo ile-iwe")
    retype(bisi, id, "Mo lo ilé\u{2011}ìwé")
    retype(tunde, id, "Mo lo ilé\u{2010}ìwé")
    retype(invited("Kemi", :relative), id, "Mo lo ilé-ìwé")
    expect mama.send(Server.settling.open_count()) == 0

    tab = dan.open_tab("/messages/{id}/corrections")
    tab.click("Show me up to 2 corrections")
    expect tab.texts(css(".rewording")) == ["ile-iwe becomes ilé-ìwé"]
    expect tab.texts(css(".votes")) == ["3 of 3 relatives"]
  })
}

test "the elder changes their mind, and then reopens the word" with scenarios, test_tabs {
  play(() => {
    family = gather()
    id = car_or_husband(family)
    settle(family.mama, "ọkọ̀")
    _ = opened(family.dan, id, 2)
    (dan, mama) =
      (family.dan.open_tab("/messages/{id}/corrections"), family.mama.open_tab("/settle"))
    expect mama.has_text(css(".empty"), "Nothing is waiting")
    mama.click("Settled (1)")
    expect mama.texts(css("[aria-pressed=true] .rewording")) == ["Oko becomes Ọkọ̀"]

    mama.click(css(".option", showing: "Keep “Oko”"))
    expect becomes_true(5s, () => dan.has_text(css(".lapsed"), "settled it another way"))
    mama.click("Reopen")
    expect becomes_true(5s, () => dan.has_text(css(".lapsed"), "Wait for an elder"))
    expect mama.texts(css("[role=tab]")) == ["Waiting (1)", "Settled (0)"]
  })
}

test "earlier settled words are shown on request, newest first" with scenarios, test_tabs {
  play(() => {
    family = gather()
    for number in 1..=11 {
      id = write(family.dan, "oko {number}")
      retype(family.bisi, id, "ọkọ {number}")
      retype(family.tunde, id, "ọkọ̀ {number}")
      settle(family.mama, none)
    }

    tab = family.mama.open_tab("/settle?pile=settled")
    expect tab.texts(css("blockquote")) == List.filled_by(10, i => "oko {11 - i}")
    tab.click("Show earlier ones")
    expect tab.count(css("blockquote")) == 11 and not tab.is_visible("Show earlier ones")

    // That doesn't lengthen the other list.
    for _ in 1..=11 { _ = car_or_husband(family) }
    wait(5s)
    tab.click("Waiting (11)")
    expect tab.count(css("blockquote")) == 10
  })
}

test "waiting words are shown ten at a time, newest first, and are all counted"
    with scenarios, test_tabs {
  play(() => {
    family = gather()
    for number in 1..=25 {
      id = write(family.dan, "oko {number}")
      retype(family.bisi, id, "ọkọ {number}")
      retype(family.tunde, id, "ọkọ̀ {number}")
    }

    tab = family.mama.open_tab("/settle")
    expect tab.texts(css("[role=tab]")) == ["Waiting (25)", "Settled (0)"]
    expect tab.texts(css("blockquote")) == List.filled_by(10, i => "oko {25 - i}")

    tab.click(css("article:first-of-type .option", showing: "Keep"))
    expect tab.texts(css("[role=tab]")) == ["Waiting (24)", "Settled (1)"]
    expect tab.texts(css("nav .count")) == ["24"]
    for shown in [10, 20, 24] {
      if shown > 10 { tab.click("Show earlier ones") }
      expect tab.texts(css("blockquote")) == List.filled_by(shown, i => "oko {24 - i}")
    }

    expect not tab.is_visible("Show earlier ones")
  })
}

// ## A change that an elder turned down

// Mama chooses Bisi's "car" over Tunde's "hoe", and Bisi then takes hers back.
fn only_the_hoe_is_left(family: Family) -> Text {
  id = write(family.dan, "Mo ri oko")
  retype(family.bisi, id, "Mo ri ọkọ̀")
  retype(family.tunde, id, "Mo ri ọkọ́")
  settle(family.mama, "ọkọ̀")
  withdraw(family.bisi, id)
  id
}

test "a change that was turned down waits, until the chosen one is made again"
    with scenarios, test_tabs {
  play(() => {
    family = gather()
    id = only_the_hoe_is_left(family)
    expect opened(family.dan, id, 2).is_empty()
    (dan, mama) =
      (family.dan.open_tab("/messages/{id}/corrections"), family.mama.open_tab("/settle"))
    expect dan.has_text(css(".pane"), "waiting for an elder")
    expect mama.texts(css("[role=tab]")) == ["Waiting (1)", "Settled (0)"]
    expect mama.texts(css(".option .rewording")) == ["oko becomes ọkọ́"]
    expect mama.texts(css(".votes")) == ["1 of 1 relative"]
    expect mama.texts(css(".keep")) == ["Keep “oko”"]

    retype(invited("Kemi", :relative), id, "Mo ri ọkọ̀")
    wait(5s)
    expect mama.texts(css("[role=tab]")) == ["Waiting (0)", "Settled (1)"]
    dan.click("Show me up to 2 corrections")
    expect dan.texts(css(".rewording")) == ["oko becomes ọkọ̀"]
    expect dan.texts(css(".votes")) == ["1 of 2 relatives"]
  })
}

test "one that he had opened stays out of his notebook until the elder chooses it"
    with scenarios, test_tabs {
  play(() => {
    Family { dan, bisi, tunde, mama } = gather()
    id = write(dan, "Mo ri oko")
    retype(tunde, id, "Mo ri ọkọ́")
    expect opened(dan, id, 2) == [("ọkọ́", 1)]
    retype(bisi, id, "Mo ri ọkọ̀")
    settle(mama, "ọkọ̀")
    retype(bisi, id, "Mo ri ọkọ́")
    expect dan.send(Server.notebook.entries()).is_empty()
    (his, hers) = (dan.open_tab("/messages/{id}/corrections"), mama.open_tab("/settle"))
    expect his.has_text(css(".lapsed"), "Wait for an elder")
    expect hers.texts(css(".votes")) == ["2 of 2 relatives"]

    hers.click(css(".option", showing: "ọkọ́"))
    expect becomes_true(
      5s,
      () => his.is_visible("Relatives differed on this, and an elder chose it."),
    )
    expect dan.send(Server.notebook.entries()).map(entry => entry.now) == ["ọkọ́"]
    retype(tunde, id, "Mo rí ọkọ́")
    expect opened(dan, id, 2) == [("ọkọ́", 2), ("rí", 1)]
  })
}

test "a lone change that the elder never saw still stands" with scenarios {
  play(() => {
    family = gather()
    id = only_the_hoe_is_left(family)
    retype(family.tunde, id, "Mo ri òkò")
    expect family.mama.send(Server.settling.open_count()) == 0
    expect opened(family.dan, id, 2) == [("òkò", 1)]

    retype(invited("Kemi", :relative), id, "Mo ri ọkọ́")
    expect first_dispute(family.mama).value.options.map(option => option.words) == ["òkò", "ọkọ́"]
  })
}

test "only the latest ruling counts, and reopening forgets it" with scenarios {
  play(() => {
    family = gather()
    id = only_the_hoe_is_left(family)
    settle(family.mama, none)
    expect opened(family.dan, id, 2).is_empty()
    kept = family.mama.send(Server.settling.cases(9)).settled[0].hearing.dispute

    // Her second ruling never saw the car.
    retype(family.tunde, id, "Mo ri ọkọ̀")
    expect opened(family.dan, id, 2) == [("ọkọ̀", 1)]

    retype(family.tunde, id, "Mo ri ọkọ́")
    family.mama.send(Server.settling.decide(id, Seen.of(kept), :undecided))
    expect opened(family.dan, id, 2) == [("ọkọ̀", 0), ("ọkọ́", 1)]
  })
}

test "a join that was turned down for a word inside it waits too" with scenarios, test_tabs {
  play(() => {
    Family { dan, bisi, tunde, mama } = gather()
    id = write(dan, "si oja")
    retype(bisi, id, "sọ́jà")
    retype(tunde, id, "si èwo oja")
    settle(mama, "èwo")
    withdraw(tunde, id)
    expect opened(dan, id, 2).is_empty()

    tab = mama.open_tab("/settle")
    expect tab.texts(css("mark")) == ["si", "oja"] and tab.texts(css(".keep")) == ["Keep “si oja”"]
    tab.click(css(".option", showing: "sọ́jà"))
    expect opened(dan, id, 2) == [("sọ́jà", 1)]
  })
}

// ## Giving marks

fn first_settled(elder: TestClient) -> Seen<Dispute> {
  Seen.of(elder.send(Server.settling.cases(1)).settled[0].hearing.dispute)
}

test "the server takes marks, or none, and nothing else" with scenarios {
  (typed, saved) = each(("Sí!", "sí"), ("si", "si"), (" s\u{329}i\u{341} ", "ṣí"))
  play(() => {
    family = gather()
    id = unmarked_si(family)
    for wrong in ["ní", "sí i", "s í", "síí", "sī", "", "👍"] {
      expect mark(family.mama, wrong) fails e and e.message == "Add only tone marks and underdots."
    }

    expect settle(family.mama, "si") fails e and e.message.contains("needs marks")
    mark(family.mama, typed)
    expect opened(family.dan, id, 2) == [(saved, 1)]
  })
}

test "only an elder gives marks, and only to a change that was left without them" with scenarios {
  play(() => {
    family = gather()
    id = unmarked_si(family)
    retype(family.bisi, id, "Mo fẹ́ lọ ní ọjà")
    seen = first_dispute(family.mama)
    [ni, si] = seen.value.options else panic("there are two")
    for other in [copy family.dan, copy family.tunde] {
      expect other.send(Server.settling.give_marks(id, seen, si, "sí")) fails e
        and e.kind is :forbidden
    }

    for change in [copy ni, ni.unmarked()] {
      expect family.mama.send(Server.settling.give_marks(id, seen, change, "nì")) fails e
        and e.message.contains("Choose one of")
    }

    settle(family.mama, "ní")
    expect family.mama.send(
      Server.settling.give_marks(id, first_settled(family.mama), ni, "nì")
    ) fails e and e.message.contains("Choose one of")
  })
}

test "keeping his word after marking a change turns down its other markings too" with scenarios {
  play(() => {
    family = gather()
    id = unmarked_si(family)
    mark(family.mama, "sí")
    family.mama.send(Server.settling.decide(id, first_settled(family.mama), :keep_his))
    expect family.mama.send(Server.settling.open_count()) == 0

    retype(family.bisi, id, "Mo fẹ́ lọ sì ọjà")
    expect opened(family.dan, id, 2).is_empty()
    expect first_dispute(family.mama).value.options.map(option => option.words) == ["sì"]
  })
}

test "of two elders who mark a word at once, one is told that it has changed" (seed: sim.Seed)
    with scenarios {
  play(() => {
    family = gather()
    (elders, typed) = ([copy family.mama, invited("Baba", :elder)], ["sí", "sì"])
    (id, seen) = (unmarked_si(family), first_dispute(family.mama))
    simulate(only: [], () => {
      replies = tasks.map_index(2, i => {
        stagger(seed, i)
        elders[i].post_call(Server.settling.give_marks(id, seen, seen.value.options[0], typed[i]))
      })

      expect replies.count(reply => reply.contains("changed_elsewhere")) == 1
      winner = replies.find_where(reply => reply.status() < 300) else panic("neither was saved")
      expect opened(family.dan, id, 2) == [(typed[winner], 1)]
    })
  })
}

test "an elder marks a word with the keys, and another changes the marks"
    with scenarios, test_tabs {
  play(() => {
    family = gather()
    (id, _) = (unmarked_si(family), car_or_husband(family))
    mama = family.mama.open_tab("/settle")
    mama.click(css(".option", showing: "Needs marks"))
    mama.click("Cancel")
    mama.click(css(".option", showing: "Needs marks"))
    expect mama.is_focused("With its marks")
    mama.click("High tone")
    expect mama.value("With its marks") == "sí"
    mama.click("Choose this")
    expect mama.texts(css("[role=tab]")) == ["Waiting (1)", "Settled (1)"]

    settle(family.mama, "ọkọ̀")
    baba = invited("Baba", :elder).open_tab("/settle?pile=settled")
    baba.click("Change the marks")
    expect baba.value("With its marks") == "sí"
    baba.click("Low tone")
    baba.click("Choose this")
    expect baba.texts(css("[aria-pressed=true] b")) == ["Ọkọ̀", "sì"]
      and baba.count(css("form")) == 0
    expect opened(family.dan, id, 2) == [("sì", 1)]
  })
}

test "a join that was chosen on two cards has its marks changed on the earlier" with scenarios {
  play(() => {
    Family { dan, bisi, tunde, mama } = gather()
    id = write(dan, "si oja")
    retype(bisi, id, "sí ọjà")
    retype(tunde, id, "soja", leaves_marks: true)
    mark(mama, "sójà")
    settle(mama, "sójà")
    [earlier, later] = mama.send(Server.settling.cases(9)).settled.map(case => case.hearing)
      else panic("each word has a card")
    join = across(1, 3, "sójà")
    expect earlier.marked_here == [join] and later.marked_here.is_empty()
    expect mama.send(Server.settling.give_marks(id, Seen.of(later.dispute), join, "sọ́jà")) fails _

    mama.send(Server.settling.give_marks(id, Seen.of(earlier.dispute), join, "sọ́jà"))
    expect opened(dan, id, 2).is_empty()
    settle(mama, "sọ́jà")
    expect opened(dan, id, 2) == [("sọ́jà", 1)]
  })
}
