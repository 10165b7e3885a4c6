// The elder's side: settling the words that relatives changed differently or left unmarked.
import calls { Seen }
import server/backend { User }
import server/private_rows { Private }
import ../share/changes { Change, Spot, are_matching, is_gap }
import ../share/words
import ../share/words { Reading }
import ./access
import ./access { Viewer }
import ./dispute { Decision, Dispute, Hearing, are_options_at, has_marks_from, is_complete }
import ./marking
import ./review { Review }
import ./ruling { Ruling, is_known_to }
import ./state { State }

part proofs/settling

pub data Case {
  key id: Text,
  message_id: Text,
  learner: Text,
  message: Text,
  reading: Reading,
  sent_at: Moment,
  hearing: Hearing,
}

pub data Cases { open: List<Case>, settled: List<Case>, open_count: Size, settled_count: Size }

// Each list has the newest message first, and stops at its limit. The counts cover them all. A page
// from before there was an `open_limit` doesn't send one.
export query cases(user: User, db: State, settled_limit: Size, open_limit: Size = 10) -> Cases {
  claim if succeeds {
    result.open.size == min(result.open_count, open_limit)
      and result.settled.size == min(result.settled_count, settled_limit)
  }

  viewer = access.viewer(db, user)
  access.check_is_elder(viewer)
  all = all_cases(db, viewer)
  (open, settled) = (all.filter(is_open), all.filter(case => not is_open(case)))
  Cases {
    open: open[..min(open.size, open_limit)],
    settled: settled[..min(settled.size, settled_limit)],
    open_count: open.size,
    settled_count: settled.size,
  }
}

export query open_count(user: User, db: State) -> Size {
  viewer = access.viewer(db, user)
  access.check_is_elder(viewer)
  all_cases(db, viewer).count(is_open)
}

fn is_open(case: Case) -> Bool { case.hearing.dispute.decision is :undecided }

fn all_cases(db: State, viewer: Viewer) -> List<Case> {
  var found = List<Case>()
  for (message_id, message) in access.newest_messages(db, viewer, db.messages.size()) {
    if access.refusal_to_settle(viewer, message) is not none { continue }
    for hearing in access.hearings(db, viewer, message_id) {
      found.push(Case {
        id: "{message_id}/{hearing.dispute.first}",
        message_id,
        learner: access.name_of(db, viewer, message.author_id),
        message: message.text,
        reading: message.reading,
        sent_at: message.sent_at,
        hearing,
      })
    }
  }

  found
}

// Deciding `:undecided` reopens a word.
export mutation decide(
  user: User,
  edit db: State,
  message_id: Text,
  seen: Seen<Dispute>,
  decision: Decision,
) {
  claim if succeeds { is_decided(decision, db, message_id, seen.value) }
  claim changes_only(seen.value, db, old db, message_id)

  viewer = access.viewer(db, user)
  hearing = current_hearing(access.hearings(db, viewer, message_id), seen)
  if decision is :choose(change) {
    if not hearing.dispute.options.has(change) { fail calls.invalid(not_on_offer) }
    if change.needs_marks {
      fail calls.invalid("That needs marks before it can be chosen.")
    }

    proof option_can_be_chosen(change, hearing.dispute, access.saved_review(db, message_id))
  }

  record(edit db, viewer, message_id, hearing, decision)
}

// Chooses an unmarked change with the marks in `typed`, or changes those that it was given.
export mutation give_marks(
  user: User,
  edit db: State,
  message_id: Text,
  seen: Seen<Dispute>,
  change: Change,
  typed: Text,
) {
  // What's chosen has the words that she typed, and matches a change that she was shown.
  claim if succeeds {
    db.messages.row(message_id) is some(written)
      and seen.value.options.has(change)
      and are_matching(with_words(change, typed, written.reading), change)
      and is_decided(
        :choose(with_words(change, typed, written.reading)),
        db,
        message_id,
        seen.value,
      )
  }

  claim changes_only(seen.value, db, old db, message_id)

  viewer = access.viewer(db, user)
  hearing = current_hearing(access.hearings(db, viewer, message_id), seen)
  if not hearing.lets_mark(change) { fail calls.invalid(not_on_offer) }

  marked = with_words(change, typed, access.message(db, viewer, message_id).reading)
  if not marked.matches(change) { fail calls.invalid("Add only tone marks and underdots.") }

  proof marking_can_be_chosen(change, marked, hearing.dispute, access.saved_review(db, message_id))
  record(edit db, viewer, message_id, hearing, :choose(marked))
}

const not_on_offer = "Choose one of the ways that relatives have put it."

fn with_words(change: Change, typed: Str, reading: Reading) -> Change {
  Change { ..change, words: words.keys(typed, reading).join(" "), needs_marks: false }
}

fn record(edit db: State, elder: Viewer, message_id: Str, hearing: Hearing, decision: Decision) {
  proved require any review: Review {
    is_open_to(decision, hearing.dispute, review, db, message_id)
  }

  claim is_decided(decision, db, message_id, hearing.dispute)
  claim changes_only(hearing.dispute, db, old db, message_id)

  (current, relatives_differed) = (hearing.dispute, hearing.relatives_differed)
  Dispute { first, last, .. } = current
  choice = decision.choice()

  // This replaces the marks that were given here, so what had them is decided on as unmarked too.
  var options = current.options + hearing.marked_here.map(option => option.unmarked())
  if choice is some(change) and not options.has(change) { options.push(change) }

  spec earlier = db
  for spot in first..last + 1 {
    invariant every key: (Text, Int) {
      (key.0 == message_id and first <= key.1 < spot)
        or identical(db.rulings.row(key), earlier.rulings.row(key))
    }

    invariant every done in first..spot {
      access.saved_ruling(db, message_id, done)
        == if decision is :undecided or not current.is_settled_at(done) {
          none
        } else {
          some(Ruling { spot: done, options, choice, relatives_differed })
        }
    }

    if decision is :undecided or not current.is_settled_at(spot) {
      db.rulings.remove((message_id, spot))
    } else {
      ruling = Ruling { spot, options, choice, relatives_differed }
      db.rulings.put((message_id, spot), Private(elder.id, ruling))
    }
  }

  prove every before: Review {
    if is_open_to(decision, current, before, earlier, message_id) {
      is_decided(decision, db, message_id, current)
    }
  } by {
    saved_takes_effect(before, earlier, db, message_id, current, decision)
  }
}

spec fn is_decided(decision: Decision, db: State, message_id: Str, seen: Dispute) -> Bool {
  // The decision takes effect at each word that the elder was shown.
  (every review: Review {
    every spot in seen.first..=seen.last {
      if access.is_review_of(review, db, message_id)
          and (seen.first == seen.last or spot % 2 == 1) {
        is_in_effect(decision, review, spot)
          or (decision is not :undecided and brings_other_marks(review, seen, spot))
      }
    }
  })
    // It leaves no ruling between those words, which could outlast theirs and overrule a later one.
    and every spot in seen.first + 1..seen.last {
      if is_gap(spot) { access.saved_ruling(db, message_id, spot) is none }
    }
}

// An unmarked change to several words may fall back on the marks that were chosen at another of
// them. If the elder wasn't shown those here, this word waits for her again.
spec fn brings_other_marks(review: Review, seen: Dispute, spot: Spot) -> Bool {
  any ruling in review.rulings {
    not seen.has(ruling.spot)
      and ruling.choice is some(chosen)
      and chosen.covers(spot)
      and review.has_unmarked_match(chosen)
      and not seen.options.has(chosen)
  }
}

// No other word's ruling changes, and nor does any version or message.
spec fn changes_only(seen: Dispute, db: State, earlier: State, message_id: Str) -> Bool {
  identical(db.versions, earlier.versions)
    and identical(db.messages, earlier.messages)
    and every key: (Text, Int) {
      (key.0 == message_id and seen.first <= key.1 <= seen.last)
        or identical(db.rulings.row(key), earlier.rulings.row(key))
    }
}

spec fn is_in_effect(decision: Decision, review: Review, spot: Spot) -> Bool {
  match decision {
    :undecided => every ruling in review.rulings { ruling.spot != spot }
    :keep_his => any ruling in review.rulings {
      ruling.spot == spot and review.is_in_force(ruling) and ruling.choice is none
    }
    :choose(change) => review.is_chosen_at(change, spot)
  }
}

fn current_hearing(hearings: [Hearing], seen: Seen<Dispute>) -> Hearing {
  claim if succeeds { result.dispute == seen.value and hearings.has(result) }

  hearing = hearings.first_where(it => it.dispute.first <= seen.value.first <= it.dispute.last)
    else fail calls.invalid("That word no longer needs settling.")

  seen.check_unchanged(hearing.dispute)
  hearing
}
