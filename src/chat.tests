import test_tabs { css }
import server/scenarios { anonymous, becomes_true, kill, start, wait }
import ./account { joined }
import ./main { play }
import ./people { invited }

test "a message is saved once, even if it's sent again after the server is killed" with scenarios {
  play(() => {
    dan = invited("Dan", :learner)
    same_call = dan.with_header("idempotency-key", "k1")
    _ = same_call.send(Server.chat.send("E kaaro"))
    kill()
    start([])
    _ = same_call.send(Server.chat.send("E kaaro"))
    expect dan.send(Server.chat.latest(50)).messages.map(message => message.text) == ["E kaaro"]
    expect anonymous().send(Server.chat.latest(50)) fails e and e.kind is :signed_out
  })
}

test "a reply shows on the other person's screen" with scenarios, test_tabs {
  play(() => {
    (dan, bisi) = (invited("Dan", :learner).open_tab("/"), invited("Bisi", :relative).open_tab("/"))
    dan.type("Message", "E kaaro")
    dan.click("Send")
    bisi.type("Message", "Káàárọ̀ o")
    bisi.click("Send")
    expect becomes_true(2s, () => dan.texts(css(".bubble")) == ["E kaaro", "Káàárọ̀ o"])
    expect dan.texts(css(".byline b")) == ["You", "Bisi"] and dan.value("Message") == ""
  })
}

test "only its author can delete a message" with scenarios, test_tabs {
  play(() => {
    (dan, mama) = (invited("Dan", :learner), invited("Mama", :elder))
    id = dan.send(Server.chat.send("E kaaro"))
    expect not mama.open_tab("/").is_visible("Delete E kaaro")
    expect mama.send(Server.chat.delete(id)) fails e and e.kind is :forbidden

    tab = dan.open_tab("/")
    tab.click("Delete E kaaro")
    tab.click("Delete")
    expect tab.has_text(css(".empty"), "Nobody has written yet")
    expect dan.send(Server.chat.delete(id)) fails e
      and e.message == "That message has been deleted."
  })
}

test "earlier messages are shown on request, under their own day" with scenarios, test_tabs {
  play(() => {
    dan = invited("Dan", :learner)
    for number in 1..=52 {
      _ = dan.send(Server.chat.send("{number}"))
      if number == 1 { wait(24h) }
    }

    tab = dan.open_tab("/")
    expect tab.texts(css(".bubble")) == List.filled_by(50, i => "{i + 3}")
    tab.click("Show earlier messages")
    expect tab.texts(css(".bubble")) == List.filled_by(52, i => "{i + 1}")
    expect tab.texts(css(".day")) == ["Monday, March 1, 2027", "Tuesday, March 2, 2027"]
    expect not tab.is_visible("Show earlier messages")
  })
}

test "the keyboard alone scrolls back through the chat" with scenarios, test_tabs {
  play(() => {
    bisi = invited("Bisi", :relative)
    for number in 1..=30 { _ = bisi.send(Server.chat.send("hello {number}")) }

    // Dan hasn't written yet, so none of these has a button that he could tab to.
    (tab, oldest) = (invited("Dan", :learner).open_tab("/"), css(".bubble", text: "hello 1"))
    expect tab.bounding_box(oldest).y < 0
    tab.press_in("Message", "shift+tab")
    tab.press("home")
    expect becomes_true(5s, () => tab.bounding_box(oldest).y > 0)
  })
}

test "the family is listed by the names that they choose, without those who are waiting"
    with scenarios, test_tabs {
  play(() => {
    (dan, mama, _) = (invited("Dan", :learner), invited("Mama", :elder), joined("Mal"))
    account = mama.open_tab("/account")
    account.type("What the family calls you", "Ìyá Àgbà")
    account.click("Save name")
    tab = dan.open_tab("/")
    expect tab.texts(css(".family li > span:not(.avatar)")) == ["Dan", "Ìyá Àgbà"]
    expect tab.texts(css(".family small")) == ["Learner", "Elder"]
  })
}

test "the keys mark the letter before the cursor, and Enter sends" with scenarios, test_tabs {
  play(() => {
    tab = invited("Dan", :learner).open_tab("/")
    tab.type("Message", "👋 oja")
    tab.click("Low tone")
    tab.press_in("Message", "left")
    tab.press_in("Message", "left")
    tab.click("Underdot")
    expect tab.value("Message") == "👋 ọjà"
    tab.press_in("Message", "enter")
    expect tab.texts(css(".bubble")) == ["👋 ọjà"] and tab.value("Message") == ""

    // The page keeps unsent typing through a reload, and has to know that this was sent.
    tab.reload()
    expect tab.value("Message") == "" and tab.count(css("[role=alert]", showing: "ọjà")) == 0
  })
}

test "each box keeps its text through a reload or Back, whether it was typed or marked"
    with scenarios, test_tabs {
  set_time_limit(120s)
  (label, is_typed_first, is_reload) =
    (each("Message", "Your version"), each(false, true), each(false, true))
  play(() => {
    id = invited("Dan", :learner).send(Server.chat.send("oja"))
    tab = invited("Mama", :elder).open_tab("/messages/{id}/version")
    if is_typed_first or label == "Message" { tab.type(label, "👋 lo oja") }
    tab.click(css("[aria-label='Marks for {label}'] [aria-label='Low tone']"))
    marked = tab.value(label)
    if is_reload {
      tab.reload()
    } else {
      tab.click("Settle")
      tab.back()
    }

    expect marked.ends_with("ojà") and tab.value(label) == marked
  })
}

test "a blank or overlong message is explained, and what was typed stays"
    with scenarios, test_tabs {
  set_time_limit(120s)
  play(() => {
    (tab, text) = (invited("Dan", :learner).open_tab("/"), each(Text(" "), "a".repeat(1_001)))
    tab.paste("Message", text)
    tab.click("Send")
    expect tab.is_visible("Write a message of up to 1,000 characters.")
    expect tab.value("Message") == text and tab.count(css(".bubble")) == 0
  })
}

test "a message is sent once, whatever the network does" with scenarios, test_tabs {
  play(() => {
    tab = invited("Dan", :learner).open_tab("/")
    tab.type("Message", "E kaaro")
    tab.set_network(each(:lost_request(1), :lost_reply(1), :repeat(5s)))
    tab.click("Send")
    wait(45s)
    expect tab.texts(css(".bubble")) == ["E kaaro"] and tab.value("Message") == ""
  })
}

test "what's typed while a message is on its way isn't lost" with scenarios, test_tabs {
  play(() => {
    tab = invited("Dan", :learner).open_tab("/")
    tab.set_network(:late_request(3s))
    tab.type("Message", "E kaaro")
    tab.press_in("Message", "enter")
    tab.press_in("Message", "S")
    wait(10s)
    expect tab.value("Message") == "S" and tab.texts(css(".bubble")) == ["E kaaro"]
  })
}
