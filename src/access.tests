import server/access_test { Customer }
import server/request_search
import server/scenarios { anonymous, checkpoint }
import server/two_worlds
import ./account { joined, mailed_code, signed_in }
import ./helpers { mark, retype, settle, write }
import ./main { play }
import ./people { id_of, invited }
import ./corrections
import ./chat
import ./reset

// This finds each export by itself, and fails if someone who hasn't been let in can see or change
// anything of another's, or if anyone uses what isn't for their part.
test "each route keeps users apart" with scenarios {
  set_time_limit(5m)
  access_test.run(play, set_up_users, [
    :shared("/_calls/account/join"),
    :shared("/_calls/reset/*"),
  ])
}

// This plays a scene twice, changing only a secret, and fails if any route then sends an outsider
// something different.
test "only an organizer can tell what someone's email address is" with scenarios {
  set_time_limit(5m)
  two_worlds.run(play, worlds => {
    (admin, bo) = (signed_in("admin"), invited("bo", :elder))
    _ = worlds.secretly_either(
      owner: admin,
      outsiders: [bo, anonymous()],
      () => admin.post_call(Server.people.invite("Ann", "ann@example.com", :relative)),
      () => admin.post_call(Server.people.invite("Ann", "amy@example.com", :relative)),
    )
  })
}

test "no request breaks a rule or panics" (seed: request_search.Seed) with scenarios {
  set_time_limit(10m)
  request_search.run(play, seed, set_up_users)
}

// To these tests, each customer is a stranger who has joined and is waiting, and the family are the
// staff, who share the chat.
fn set_up_users(name: Str) -> Customer {
  (stranger, signed_out, organizer) = (joined(name), joined("old-{name}"), signed_in("admin"))
  expect signed_out.post("/_calls/sign_out", "").status() == 204
  (learner, leaver) = (invited("learner-{name}", :learner), invited("left-{name}", :elder))
  organizer.send(Server.people.introduce_myself("Organizer", :elder))
  relative = invited("relative-{name}", :relative)
  learner.send(Server.chat.delete(write(learner, "E kaaro {name}")))
  id = write(learner, "Mo lo oja {name}")
  retype(relative, id, "Mo lọ ọjà {name}")
  retype(organizer, id, "Mo lò òjà {name}")
  learner.send(Server.corrections.open(id, 1))
  retype(relative, write(learner, "Mo ra car {name}"), "Mo ra oko {name}", leaves_marks: true)
  organizer.send(Server.people.set_role(id_of("old-{name}"), :organizer))
  since = checkpoint()
  organizer.send(Server.people.invite("late-{name}", "late-{name}@example.com", :relative))

  // A link works once, so this shows the search one that it can still use.
  expect anonymous()
    .send(Server.reset.set_password(mailed_code("late-{name}", since), "short")) fails _
  (_, restored_id) = (invited("back-{name}", :elder), id_of("back-{name}"))
  organizer.send(Server.people.set_role(restored_id, :organizer))
  organizer.send(Server.people.remove(restored_id))
  organizer.send(Server.people.restore(restored_id))
  restored = signed_in("back-{name}")
  removing = organizer.new_call(Server.people.remove(id_of("left-{name}")))
  mark(organizer, "ọkọ̀")
  settle(organizer, "lọ")
  family_only: List<Text> = [
    "/_calls/people/*", "/_calls/chat/*", "/_calls/corrections/*", "/_calls/notebook/*",
    "/_calls/prompts/*", "/_calls/settling/*", "/_calls/versions/*",
  ]

  Customer {
    people: [stranger],
    staff: [copy organizer, copy learner, copy relative],
    staff_only: family_only,
    refused: [
      (signed_out, "/_calls/account/me"),
      (restored, family_only.join(" ")),
      (learner, "/_calls/people/* /_calls/settling/*"),
      (relative, "/_calls/people/* /_calls/settling/*"),
    ],
    leavers: [(leaver, removing)],
  }
}
