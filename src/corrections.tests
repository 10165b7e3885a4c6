import tasks
import server/scenarios { kill, start }
import ./account { signed_in }
import ./helpers { Family, gather, market_trip, opened, retype, shown, write }
import ./main { play }
import ./people { id_of }
import ./chat

test "he sees nothing until he asks, and then the most agreed, even after a restart"
    with scenarios {
  play(() => {
    family = gather()
    id = market_trip(family)
    expect shown(family.dan, id).is_empty()
    expect opened(family.dan, id, 2) == [("lánàá", 3), ("ọjà", 2)]
    kill()
    start([])
    expect shown(family.dan, id) == [("lánàá", 3), ("ọjà", 2)]
    family.dan.send(Server.corrections.set_usual(1))
    expect shown(family.dan, id) == [("lánàá", 3)]
  })
}

test "a relative who answers again and again counts once" with scenarios {
  play(() => {
    Family { dan, bisi, tunde, mama } = gather()
    id = write(dan, "Mo lo oja")
    for text in ["Mo lọ oja", "mo lọ oja", "Mo lọ oja!"] { retype(bisi, id, text) }
    for relative in [tunde, mama] { retype(relative, id, "Mo lo ọjà") }
    expect opened(dan, id, 2) == [("ọjà", 2), ("lọ", 1)]
  })
}

test "a change in the ranking doesn't show him another correction" with scenarios {
  play(() => {
    Family { dan, bisi, tunde, mama } = gather()
    dan.send(Server.corrections.set_usual(1))
    id = write(dan, "Mo lo oja")
    retype(bisi, id, "Mo lọ oja")
    expect opened(dan, id, 1) == [("lọ", 1)]
    for relative in [bisi, tunde, mama] { retype(relative, id, "Mo lo ọjà") }
    expect opened(dan, id, 1) == [("lọ", 0)]
    expect opened(dan, id, 2) == [("lọ", 0), ("ọjà", 3)]
  })
}

test "his corrections are refused to everyone else, whatever their part" with scenarios {
  play(() => {
    family = gather()
    id = market_trip(family)
    _ = opened(family.dan, id, 1)
    signed_in("admin").send(Server.people.set_part(id_of("Tunde"), :learner))
    for other in [copy family.bisi, copy family.mama, copy family.tunde] {
      expect shown(other, id) fails e and e.kind is :forbidden
      expect other.send(Server.corrections.open(id, 3)) fails e and e.kind is :forbidden
    }

    family.dan.send(Server.chat.delete(id))
    expect shown(family.dan, id) fails e and e.kind is :not_found
  })
}

test "he gets one correction when two devices ask as the relatives answer" with scenarios {
  play(() => {
    simulate(only: [], () => {
      Family { dan, bisi, tunde, mama } = gather()
      id = write(dan, "Mo lo oja lana")
      retype(bisi, id, "Mo lo oja lánàá")
      seen = tasks.map_index(4, turn => {
        if turn == 0 { retype(tunde, id, "Mo lọ oja lana") }
        if turn == 2 { retype(mama, id, "Mo lọ ọjà lana") }
        opened(dan, id, 1).map(correction => correction.0)
      })

      expect seen[0].size == 1 and seen.all(words => words == seen[0])
    })
  })
}
