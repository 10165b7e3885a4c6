import test_tabs { css, open_tab }
import server/scenarios { TestClient, anonymous, becomes_true, checkpoint, wait }
import ./account { join_by_form, joined, mailed_code, signed_in }
import ./main { play }
import ./reset
import ./chat

// Returns someone whom the organizer has invited.
pub fn invited(name: Str, part: Part) -> TestClient {
  since = checkpoint()
  signed_in("admin").send(Server.people.invite(name, "{name.lower_ascii()}@example.com", part))
  anonymous().send(Server.reset.set_password(mailed_code(name, since), "a-password"))
  signed_in(name)
}

pub fn id_of(name: Str) -> Text {
  everyone = signed_in("admin").send(Server.people.list())
  copy (everyone.first_where(account => account.name == name) else panic("not listed")).id
}

test "the first organizer gives their name and part, and is then in the chat"
    with scenarios, test_tabs {
  play(() => {
    organizer = signed_in("admin")
    tab = organizer.open_tab("/")
    tab.type("Your name", "Dan")
    tab.click("Learner")
    tab.click("Continue")
    expect becomes_true(2s, () => tab.is_visible("Send"))
    me = organizer.send(Server.account.me())
    expect me.name == "Dan" and me.part is :learner
  })
}

test "a newcomer sees the chat once the organizer gives them a part" with scenarios, test_tabs {
  play(() => {
    _ = invited("Dan", :learner).send(Server.chat.send("E kaaro"))
    newcomer = open_tab("/")
    join_by_form(newcomer, "Bisi")
    expect newcomer.has_text(css("body"), "hasn't let you in yet")
    expect not newcomer.has_text(css("body"), "E kaaro")

    signed_in("admin").open_tab("/people").click("Let Bisi in as relative")
    expect becomes_true(15s, () => newcomer.has_text(css("body"), "E kaaro"))
  })
}

test "the organizer invites an elder, changes their part, and removes them"
    with scenarios, test_tabs {
  play(() => {
    (office, since) = (signed_in("admin").open_tab("/people"), checkpoint())
    office.type("Their name", "Bisi")
    office.type("Their email", "bisi@example.com")
    office.click("Elder")
    office.click("Invite")
    anonymous().send(Server.reset.set_password(mailed_code("bisi", since), "a-password"))
    bisi = signed_in("bisi")
    expect bisi.send(Server.account.me()).part is :elder

    office.click("Change Bisi")
    office.click(css("[role=menuitemradio]", text: "Relative"))
    expect bisi.send(Server.account.me()).part is :relative

    office.click("Change Bisi")
    office.click("Remove from the family")
    office.click("Remove")
    expect bisi.send(Server.chat.latest(1)) fails e and e.kind is :signed_out
  })
}

test "someone who was removed gets no part until they're restored" with scenarios {
  play(() => {
    (organizer, _, id) = (signed_in("admin"), invited("Bisi", :elder), id_of("Bisi"))
    organizer.send(Server.people.remove(id))
    expect organizer.send(Server.people.set_part(id, :elder)) fails e
      and e.message.contains("Restore them first")
    organizer.send(Server.people.restore(id))
    expect signed_in("Bisi").send(Server.chat.latest(1)) fails e and e.code == "waiting"
  })
}

test "an organizer who is restored waits to be let in, like anyone else" with scenarios {
  play(() => {
    (organizer, _, id) = (signed_in("admin"), invited("Bisi", :relative), id_of("Bisi"))
    organizer.send(Server.people.set_role(id, :organizer))
    organizer.send(Server.people.remove(id))
    organizer.send(Server.people.restore(id))
    expect signed_in("Bisi").send(Server.people.introduce_myself("Bisi", :elder)) fails e
      and e.kind is :forbidden

    // A late second press of Restore doesn't take the role away again.
    organizer.send(Server.people.set_role(id, :organizer))
    organizer.send(Server.people.restore(id))
    expect signed_in("Bisi").send(Server.account.me()).is_organizer
  })
}

test "nobody but an organizer gives out parts" with scenarios {
  play(() => {
    for caller in [invited("Bisi", :elder), joined("Mal")] {
      promoting = Server.people.set_part(id_of("Mal"), :elder)
      expect caller.send(promoting) fails e and e.kind is :forbidden
    }
  })
}

test "an organizer can remove another, even the first, but not themselves" with scenarios {
  play(() => {
    (first, dan, dan_id) = (signed_in("admin"), invited("Dan", :learner), id_of("Dan"))
    first.send(Server.people.set_role(dan_id, :organizer))
    dan.send(Server.people.remove(id_of("Organizer")))
    expect first.send(Server.people.list()) fails e and e.kind is :signed_out
    expect dan.send(Server.people.remove(dan_id)) fails e and e.kind is :forbidden
  })
}

test "the organizer is told who is missing, and who is waiting" with scenarios, test_tabs {
  play(() => {
    organizer = signed_in("admin")
    organizer.send(Server.people.introduce_myself("Fola", :relative))
    (_, _) = (joined("Dan"), joined("Mal"))
    tab = organizer.open_tab("/")
    expect tab.has_text(css(".pane"), "no learner here yet")
      and tab.texts(css("nav .count")) == ["2"]

    tab.click("Invite them")
    tab.click("Turn Mal away")
    wait(1s)
    tab.click("Let Dan in as learner")
    tab.click("Chat")
    expect tab.has_text(css(".pane"), "no elder here yet") and tab.count(css("nav .count")) == 0
  })
}

test "a withdrawn invitation no longer works" with scenarios, test_tabs {
  play(() => {
    (organizer, since) = (signed_in("admin"), checkpoint())
    organizer.send(Server.people.invite("Bisi", "bisi@example.com", :elder))
    code = mailed_code("bisi", since)
    tab = organizer.open_tab("/people")
    tab.click("Change Bisi")
    tab.click("Withdraw the invitation")
    expect not tab.has_text(css("main"), "Bisi")
    expect anonymous().send(Server.reset.set_password(code, "a-password")) fails _
  })
}
