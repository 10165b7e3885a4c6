// Data that an earlier release saved.
import test_tabs { css }
import server/backend
import server/backend { fake_user }
import server/http
import server/private_rows { Private }
import server/saved_state
import server/scenarios { kill, start }
import server/verbs { Verbs }
import ../share/cards { Correction }
import ../share/changes { Change, at }
import ../share/sentence { bracketed }
import ../share/words { Reading }
import ./helpers { Family, gather, opened, retype }
import ./main
import ./one_message { all_opened, keep_from_earlier_release, send, with_message }
import ./ruling { Ruling }
import ./routes
import ./state
import ./state { Message, VersionText, database, saved_with }
import ./corrections
import ./notebook
import ./settling

// ## A message from before the reading of words was revised
// Its saved changes count words in the original way.

const id = "0"

// This stands in for a release that had only the original reading. Its one route saves a message as
// that did.
fn earlier_main() {
  with saved_state.Store = database.open(state.store_options) {
    http.serve(
      "127.0.0.1",
      scenarios.port,
      routes.config(),
      routes.identify,
      backend.error_response,
      store: database.upkeep(),
      router => router.write("POST /earlier", save_earlier),
    )
  }
}

fn save_earlier(caller: http.SignedIn<Text>, request: http.Request) -> http.Response {
  text = "{Env.get("EARLIER") else panic("it's what starts this server")}"
  database.write(request, caller, (db, tx) => {
    db.messages.put(id, Message { author_id: tx.user_id, text, sent_at: tx.now, is_practice: true })
    http.empty(204)
  })
}

fn either_main() -> u8 {
  if Env.get("EARLIER") is some(text) and not text.is_empty() {
    earlier_main() catch _ { return 1 }
    return 0
  }

  main.main()
}

// The scene begins once Dan has sent this text to that release, and today's has started.
fn play_after(text: Str, scene: fn(Family)) {
  scenarios.run(either_main, settings: main.scene_settings(), () => {
    family = gather()
    kill()
    start(["EARLIER={text}"])
    expect family.dan.post("/earlier", "").status() == 204
    kill()
    start(["EARLIER="])
    scene(family)
  })
}

test "a correction stays on its word, and a new version agrees with it" with scenarios, test_tabs {
  // Each of these has "lana" at another spot under the revised reading.
  (before, spot) =
    each(("Mo lo ile\u{2011}iwe", 9), ("Mo wa n‘ile", 9), ("Mo lo1️⃣oja", 5), ("Mo ʼ lo", 7))

  play_after("{before} lana", family => {
    Family { dan, bisi, tunde, mama } = family
    retype(bisi, id, "{before} lánàá")
    _ = opened(dan, id, 2)
    told = dan.send(Server.corrections.of_message(id)).feedback.corrections
    expect told.map(it => it.change) == [at(spot, "lánàá")]
    expect dan.send(Server.notebook.entries()).map(it => (it.was, it.now)) == [("lana", "lánàá")]

    tab = tunde.open_tab("/messages/{id}/version")
    tab.type("Your version", "{before} lánàá")
    expect tab.texts(css(".changes li")) == ["lana becomes lánàá"]
    expect tab.texts(css("mark")) == ["lana"]
    tab.click("Send my version")

    his = dan.open_tab("/messages/{id}/corrections")
    expect his.texts(css(".rewording")) == ["lana becomes lánàá"]
    expect his.texts(css(".wrote mark")) == ["lana"]
    expect his.texts(css(".votes")) == ["2 of 2 relatives"]
    expect his.texts(css(".to-say blockquote, .to-say mark")) == ["{before} lánàá", "lánàá"]
    expect his.is_visible("There's nothing else to see for now.")
    expect mama.send(Server.settling.open_count()) == 0
  })
}

test "the elder is shown the word that a dispute was about" with scenarios, test_tabs {
  play_after("ile\u{2011}iwe oko mi", family => {
    retype(family.bisi, id, "ile\u{2011}iwe ọkọ̀ mi")
    retype(family.tunde, id, "ile\u{2011}iwe ọkọ mi")
    tab = family.mama.open_tab("/settle")
    expect tab.texts(css("mark")) == ["oko"] and tab.texts(css(".keep")) == ["Keep “oko”"]
    expect tab.texts(css(".option .rewording")) == ["oko becomes ọkọ", "oko becomes ọkọ̀"]
  })
}

// ## A version that was lined up in an earlier way

test "a version from an earlier release is counted with a new one that has its words" {
  cases: List<(Text, Reading, VersionText, List<Change>, List<Change>, Text)> = [
    (
      "Mo lọ market",
      :revised,
      "Mo lọ sí ọjà",
      [at(5, "sí"), at(6, "ọjà")],
      [at(4, "sí"), at(5, "ọjà")],
      "Mo lọ [sí] [ọjà]",
    ),
    ("Mo rii", :original, "Mo rí i", [at(3, "rí"), at(4, "i")], [at(3, "rí i")], "Mo [rí i]"),
  ]

  for (message, reading, text, earlier, afresh, said) in cases {
    var db = with_message(message, reading)
    keep_from_earlier_release(edit db, saved_with(text, earlier))
    send(edit db, text)
    practice = all_opened(edit db)
    expect practice.feedback.corrections.map(it => (it.change, Int(it.votes)))
      == afresh.map(it => (it, 2))
    expect practice.to_say.map(it => bracketed(it)) == said
    expect settling.open_count(fake_user("mama"), db) == 0
  }
}

test "he isn't told that they differed because an earlier release put that to the elder" {
  var db = with_message("Mo rii", :original)
  keep_from_earlier_release(edit db, saved_with("Mo rí i", [at(3, "rí"), at(4, "i")]))
  send(edit db, "Mo rí i")
  ruling = Ruling { spot: 3, options: [at(3, "rí"), at(3, "rí i")], choice: at(3, "rí i") }
  db.rulings.put(("1", 3), Private("mama", ruling))

  expect all_opened(edit db).feedback.corrections == [
    Correction {
      change: at(3, "rí i"),
      late: 0,
      votes: 2,
      standing: :chosen,
      relatives_differed: false,
    },
  ]
  expect settling.cases(fake_user("mama"), db, 9).settled.map(it => it.hearing.relatives_differed)
    == [false]
}
