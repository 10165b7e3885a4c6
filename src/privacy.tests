// Each of these plays a scene twice, changing only a secret, and fails if any route then sends an
// outsider something different.
import server/scenarios { Reply, TestClient, anonymous }
import server/two_worlds
import ./account { joined }
import ./helpers { Family, first_version, gather, opened, retype, write }
import ./main { play }
import ./versions
import ./versions { VersionText }

const message = "Mo lo oja"

fn post_version(
  relative: TestClient,
  id: Str,
  text: VersionText,
  leaves_marks: Bool = false,
) -> Reply {
  relative.post_call(
    Server.versions.save(id, first_version(message, text, leaves_marks: leaves_marks))
  )
}

test "a relative can't tell that another has retyped a message" with scenarios {
  set_time_limit(5m)
  two_worlds.run(play, worlds => {
    (Family { dan, bisi, tunde, .. }, stranger) = (gather(), joined("Mal"))
    id = write(dan, message)
    retype(tunde, id, "Mo lò oja")
    _ = worlds.secretly(
      owner: bisi,
      outsiders: [tunde, stranger, anonymous()],
      () => post_version(bisi, id, "Mo lọ ọjà"),
    )
  })
}

test "nor can one who ticks the box, though their change takes the other's marks" with scenarios {
  set_time_limit(5m)
  two_worlds.run(play, worlds => {
    Family { dan, bisi, tunde, .. } = gather()
    id = write(dan, message)
    retype(tunde, id, "Mo lo si oja", leaves_marks: true)
    _ = worlds.secretly(
      owner: bisi,
      outsiders: [tunde],
      () => post_version(bisi, id, "Mo lo sí oja"),
    )
  })
}

test "a relative can't tell that another has ticked the box" with scenarios {
  set_time_limit(5m)
  two_worlds.run(play, worlds => {
    Family { dan, bisi, tunde, .. } = gather()
    id = write(dan, message)
    retype(bisi, id, "Mo lo sí oja")
    _ = worlds.secretly(
      owner: tunde,
      outsiders: [bisi],
      () => post_version(tunde, id, "Mo lo si oja", leaves_marks: true),
    )
  })
}

test "the learner and the elder can't tell what an unopened, undisputed change is" with scenarios {
  set_time_limit(5m)

  // Asking for more is meant to tell him.
  two_worlds.run(play, except: ["POST /_calls/corrections/open"], worlds => {
    Family { dan, bisi, tunde, mama } = gather()
    id = write(dan, message)
    retype(tunde, id, "Mo lọ oja")
    _ = opened(dan, id, 1)
    _ = worlds.secretly_either(
      owner: bisi,
      outsiders: [dan, mama],
      () => post_version(bisi, id, "Mo lọ ọjà"),
      () => post_version(bisi, id, "Èmi lọ sí oja"),
    )
  })
}

test "the learner and the elder can't tell who made a change" with scenarios {
  set_time_limit(5m)
  two_worlds.run(play, worlds => {
    Family { dan, bisi, tunde, mama } = gather()
    id = write(dan, message)
    retype(mama, id, "Mo lò oja")
    _ = worlds.secretly_either(
      owner: bisi,
      outsiders: [dan, mama],
      () => post_version(bisi, id, "Mo lọ ọjà"),
      () => post_version(tunde, id, "Mo lọ ọjà"),
    )

    _ = opened(dan, id, 2)
  })
}
