import test_tabs { css }
import server/scenarios { anonymous, becomes_true, kill, start }
import ./account { joined }
import ./main { play }

test "a message is saved once, even if it's sent again after the server is killed" with scenarios {
  play(() => {
    dan = joined("Dan")
    same_call = dan.with_header("idempotency-key", "k1")
    _ = same_call.send(Server.chat.send("E kaaro"))
    kill()
    start([])
    _ = same_call.send(Server.chat.send("E kaaro"))
    expect dan.send(Server.chat.latest(50)).messages.map(message => message.text) == ["E kaaro"]
    expect anonymous().send(Server.chat.latest(50)) fails e and e.kind is :signed_out
  })
}

test "a reply shows on the other person's screen" with scenarios, test_tabs {
  play(() => {
    (dan, bisi) = (joined("Dan").open_tab("/"), joined("Bisi").open_tab("/"))
    dan.type("Message", "E kaaro")
    dan.click("Send")
    bisi.type("Message", "Káàárọ̀ o")
    bisi.click("Send")
    expect becomes_true(2s, () => dan.texts(css("li")) == ["Dan: E kaaro", "Bisi: Káàárọ̀ o"])
  })
}
