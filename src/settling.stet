// The elder's side: settling the words that relatives changed differently or left unmarked.
import calls { Seen }
import server/backend { User }
import server/private_rows { Private }
import ../share/changes { Change, Spot, is_gap }
import ../share/words
import ../share/words { Reading }
import ./access
import ./access { Viewer }
import ./dispute { Decision, Dispute, Hearing }
import ./review { Review, Ruling }
import ./state { State }

pub data Case {
  key id: Text,
  message_id: Text,
  learner: Text,
  message: Text,
  reading: Reading,
  sent_at: Moment,
  hearing: Hearing,
}

pub data Cases { open: List<Case>, settled: List<Case>, open_count: Size, settled_count: Size }

// Each list has the newest message first, and stops at its limit. The counts cover them all. A page
// from before there was an `open_limit` doesn't send one.
export query cases(user: User, db: State, settled_limit: Size, open_limit: Size = 10) -> Cases {
  claim if succeeds {
    result.open.size == min(result.open_count, open_limit)
      and result.settled.size == min(result.settled_count, settled_limit)
  }

  viewer = access.viewer(db, user)
  access.check_is_elder(viewer)
  all = all_cases(db, viewer)
  (open, settled) = (all.filter(is_open), all.filter(case => not is_open(case)))
  Cases {
    open: open[..min(open.size, open_limit)],
    settled: settled[..min(settled.size, settled_limit)],
    open_count: open.size,
    settled_count: settled.size,
  }
}

export query open_count(user: User, db: State) -> Size {
  viewer = access.viewer(db, user)
  access.check_is_elder(viewer)
  all_cases(db, viewer).count(is_open)
}

fn is_open(case: Case) -> Bool { case.hearing.dispute.decision is :undecided }

fn all_cases(db: State, viewer: Viewer) -> List<Case> {
  var found = List<Case>()
  for (message_id, message) in access.newest_messages(db, viewer, db.messages.size()) {
    if access.refusal_to_settle(viewer, message) is not none { continue }
    for hearing in access.hearings(db, viewer, message_id) {
      found.push(Case {
        id: "{message_id}/{hearing.dispute.first}",
        message_id,
        learner: access.name_of(db, viewer, message.author_id),
        message: message.text,
        reading: message.reading,
        sent_at: message.sent_at,
        hearing,
      })
    }
  }

  found
}

// Deciding `:undecided` reopens a word.
export mutation decide(
  user: User,
  edit db: State,
  message_id: Text,
  seen: Seen<Dispute>,
  decision: Decision,
) {
  // The decision takes effect at each word that the elder was shown.
  claim if succeeds {
    if access.saved_review(db, message_id) returns review {
      every spot in seen.value.first..=seen.value.last {
        if seen.value.first == seen.value.last or spot % 2 == 1 {
          is_in_effect(decision, review, spot)
        }
      }
    }
  }

  // It leaves no ruling between those words, which could outlast theirs and overrule a later one.
  claim if succeeds {
    every spot in seen.value.first + 1..seen.value.last {
      if is_gap(spot) { access.saved_ruling(db, message_id, spot) is none }
    }
  }

  // No other word's ruling changes.
  claim every key: (Text, Int) {
    (key.0 == message_id and seen.value.first <= key.1 <= seen.value.last)
      or identical(db.rulings.row(key), (old db).rulings.row(key))
  }

  viewer = access.viewer(db, user)
  hearing = current_hearing(access.hearings(db, viewer, message_id), seen)
  if decision is :choose(change) {
    if not hearing.dispute.options.has(change) { fail calls.invalid(not_on_offer) }
    if change.needs_marks {
      fail calls.invalid("That needs marks before it can be chosen.")
    }
  }

  record(edit db, viewer, message_id, hearing, decision)
}

// Chooses an unmarked change with the marks in `typed`, or changes those that it was given.
export mutation give_marks(
  user: User,
  edit db: State,
  message_id: Text,
  seen: Seen<Dispute>,
  change: Change,
  typed: Text,
) {
  viewer = access.viewer(db, user)
  hearing = current_hearing(access.hearings(db, viewer, message_id), seen)
  if not hearing.lets_mark(change) { fail calls.invalid(not_on_offer) }

  marked = with_words(change, typed, access.message(db, viewer, message_id).reading)
  if not marked.matches(change) { fail calls.invalid("Add only tone marks and underdots.") }
  record(edit db, viewer, message_id, hearing, :choose(marked))
}

const not_on_offer = "Choose one of the ways that relatives have put it."

fn with_words(change: Change, typed: Str, reading: Reading) -> Change {
  Change { ..change, words: words.keys(typed, reading).join(" "), needs_marks: false }
}

fn record(edit db: State, elder: Viewer, message_id: Str, hearing: Hearing, decision: Decision) {
  (current, relatives_differed) = (hearing.dispute, hearing.relatives_differed)
  Dispute { first, last, .. } = current
  choice: Change? = if decision is :choose(change) { change } else { none }

  // This replaces the marks that were given here, so what had them is decided on as unmarked too.
  var options = current.options + hearing.marked_here.map(option => option.unmarked())
  if choice is some(change) and not options.has(change) { options.push(change) }

  spec earlier = db.rulings
  for spot in first..last + 1 {
    invariant every key: (Text, Int) {
      (key.0 == message_id and first <= key.1 < spot)
        or identical(db.rulings.row(key), earlier.row(key))
    }

    invariant every done in first..spot {
      access.saved_ruling(db, message_id, done)
        == if decision is :undecided or not current.is_settled_at(done) {
          none
        } else {
          some(Ruling { spot: done, options, choice, relatives_differed })
        }
    }

    if decision is :undecided or not current.is_settled_at(spot) {
      db.rulings.remove((message_id, spot))
    } else {
      ruling = Ruling { spot, options, choice, relatives_differed }
      db.rulings.put((message_id, spot), Private(elder.id, ruling))
    }
  }
}

spec fn is_in_effect(decision: Decision, review: Review, spot: Spot) -> Bool {
  match decision {
    :undecided => review.ruling_at(spot) is none
    :keep_his => review.ruling_at(spot) is some(ruling) and ruling.choice is none
    :choose(change) => review.ruling_at(spot) is some(ruling) and ruling.choice == change
  }
}

fn current_hearing(hearings: [Hearing], seen: Seen<Dispute>) -> Hearing {
  claim if succeeds { result.dispute == seen.value and hearings.has(result) }

  hearing = hearings.first_where(it => it.dispute.first <= seen.value.first <= it.dispute.last)
    else fail calls.invalid("That word no longer needs settling.")

  seen.check_unchanged(hearing.dispute)
  hearing
}
