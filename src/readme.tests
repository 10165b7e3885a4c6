// The example in README.md, step by step.
import test_tabs { BrowserTab, css, open_tab }
import server/scenarios { checkpoint, wait }
import ./account { mailed_code }
import ./main { play }
import ./screens { alone, cards }

fn sign_in(tab: BrowserTab, email: Str) {
  tab.type("Email", email)
  tab.type("Password", "a-password")
  tab.click("Sign in")
}

test "a new family gets from a first start to a first correction" with scenarios, test_tabs {
  play(() => {
    (dan, since) = (open_tab("/"), checkpoint())
    sign_in(dan, "admin@example.com")
    dan.type("Your name", "Dan")
    dan.click("Learner")
    dan.click("Continue")
    wait(5s)

    dan.click("People")
    dan.type("Their name", "Bisi")
    dan.type("Their email", "bisi@example.com")
    dan.click("Invite")

    bisi = open_tab("/reset#{mailed_code("bisi", since)}", browser: "private")
    bisi.type("Password", "a-password")
    bisi.click("Set password")
    bisi.click("Sign in with it")
    sign_in(bisi, "bisi@example.com")

    dan.click("Chat")
    dan.type("Message", "Mo lo oja")
    dan.click("Send")
    wait(5s)

    bisi.click("Say it your way: Mo lo oja")
    bisi.type("Your version", "Mo lọ sí ọjà")
    bisi.click("Send my version")
    wait(5s)

    dan.click("Corrections are ready: Mo lo oja")
    dan.click("Show me up to 2 corrections")
    expect cards(dan) == ["lo becomes lọ", alone, "Add sí after “lo”", alone]
    expect dan.texts(css(".to-say blockquote, .to-say mark")) == ["Mo lọ sí oja", "lọ", "sí"]

    dan.click("One more on this message")
    expect dan.texts(css(".to-say blockquote")) == ["Mo lọ sí ọjà"]
    expect dan.texts(css(".bubble")) == ["Mo lo oja"]
      and bisi.texts(css(".bubble")) == ["Mo lo oja"]
  })
}
