// Messages that were sent before the reading of words was revised. Their saved changes count words
// in the original way.
import test_tabs { css }
import server/backend
import server/http
import server/saved_state
import server/scenarios { kill, start }
import server/verbs { Verbs }
import ../share/changes { Change }
import ./helpers { Family, gather, opened, retype }
import ./main
import ./routes
import ./state
import ./state { Message, database }
import ./corrections
import ./notebook
import ./settling

const id = "0"

// This stands in for the last release. Its one route saves a message as that did, with no reading.
fn earlier_main() {
  with saved_state.Store = database.open(state.store_options) {
    http.serve(
      "127.0.0.1",
      scenarios.port,
      routes.config(),
      routes.identify,
      backend.error_response,
      store: database.upkeep(),
      router => router.write("POST /earlier", save_earlier),
    )
  }
}

fn save_earlier(caller: http.SignedIn<Text>, request: http.Request) -> http.Response {
  text = "{Env.get("EARLIER") else panic("it's what starts this server")}"
  database.write(request, caller, (db, tx) => {
    db.messages.put(id, Message { author_id: tx.user_id, text, sent_at: tx.now, is_practice: true })
    http.empty(204)
  })
}

fn either_main() -> u8 {
  if Env.get("EARLIER") is some(text) and not text.is_empty() {
    earlier_main() catch _ { return 1 }
    return 0
  }

  main.main()
}

// The scene begins once Dan has sent this text to the last release, and this one has started.
fn play_after(text: Str, scene: fn(Family)) {
  scenarios.run(either_main, settings: main.scene_settings(), () => {
    family = gather()
    kill()
    start(["EARLIER={text}"])
    expect family.dan.post("/earlier", "").status() == 204
    kill()
    start(["EARLIER="])
    scene(family)
  })
}

test "a correction stays on its word, and a new version agrees with it" with scenarios, test_tabs {
  // Each of these has "lana" at another spot under the revised reading.
  (before, spot) =
    each(("Mo lo ile\u{2011}iwe", 9), ("Mo wa n‘ile", 9), ("Mo lo1️⃣oja", 5), ("Mo ʼ lo", 7))

  play_after("{before} lana", family => {
    Family { dan, bisi, tunde, mama } = family
    retype(bisi, id, "{before} lánàá")
    _ = opened(dan, id, 2)
    told = dan.send(Server.corrections.of_message(id)).feedback.corrections
    expect told.map(it => it.change) == [Change { first: spot, last: spot, words: "lánàá" }]
    expect dan.send(Server.notebook.entries()).map(it => (it.was, it.now)) == [("lana", "lánàá")]

    tab = tunde.open_tab("/messages/{id}/version")
    tab.type("Your version", "{before} lánàá")
    expect tab.texts(css(".changes li")) == ["lana becomes lánàá"]
    expect tab.texts(css("mark")) == ["lana"]
    tab.click("Send my version")

    his = dan.open_tab("/messages/{id}/corrections")
    expect his.texts(css(".rewording")) == ["lana becomes lánàá"]
    expect his.texts(css(".wrote mark")) == ["lana"]
    expect his.texts(css(".votes")) == ["2 of 2 relatives"]
    expect his.texts(css(".to-say blockquote, .to-say mark")) == ["{before} lánàá", "lánàá"]
    expect his.is_visible("There's nothing else to see for now.")
    expect mama.send(Server.settling.open_count()) == 0
  })
}

test "the elder is shown the word that a dispute was about" with scenarios, test_tabs {
  play_after("ile\u{2011}iwe oko mi", family => {
    retype(family.bisi, id, "ile\u{2011}iwe ọkọ̀ mi")
    retype(family.tunde, id, "ile\u{2011}iwe ọkọ mi")
    tab = family.mama.open_tab("/settle")
    expect tab.texts(css("mark")) == ["oko"] and tab.texts(css(".keep")) == ["Keep “oko”"]
    expect tab.texts(css(".option .rewording")) == ["oko becomes ọkọ", "oko becomes ọkọ̀"]
  })
}
