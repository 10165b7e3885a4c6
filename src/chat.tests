import test_tabs { css }
import server/scenarios { anonymous, becomes_true, kill, start }
import ./main { play }
import ./people { invited }

test "a message is saved once, even if it's sent again after the server is killed" with scenarios {
  play(() => {
    dan = invited("Dan", :learner)
    same_call = dan.with_header("idempotency-key", "k1")
    _ = same_call.send(Server.chat.send("E kaaro"))
    kill()
    start([])
    _ = same_call.send(Server.chat.send("E kaaro"))
    expect dan.send(Server.chat.latest(50)).messages.map(message => message.text) == ["E kaaro"]
    expect anonymous().send(Server.chat.latest(50)) fails e and e.kind is :signed_out
  })
}

test "a reply shows on the other person's screen" with scenarios, test_tabs {
  play(() => {
    (dan, bisi) = (invited("Dan", :learner).open_tab("/"), invited("Bisi", :relative).open_tab("/"))
    dan.type("Message", "E kaaro")
    dan.click("Send")
    bisi.type("Message", "Káàárọ̀ o")
    bisi.click("Send")
    expect becomes_true(2s, () => dan.texts(css("li")) == ["Dan: E kaaro", "Bisi: Káàárọ̀ o"])
  })
}
