// The words in one message that relatives changed differently or left unmarked, as an elder sees
// them.
import ../share/cards { Offer }
import ../share/changes { Change, Spot, is_gap }
import ./marking
import ./review { Review }

pub type Decision = undecided | keep_his | choose(Change)

pub fn Decision.choice(self) -> Change? {
  if self is :choose(change) { change } else { none }
}

// This covers one spot, unless all the options span several words. An elder's decision depends on
// just these fields, so another vote for an option doesn't make their screen out of date.
pub data Dispute { first: Spot, last: Spot, options: List<Change>, decision: Decision }
  where first <= last

pub fn Dispute.has(self, spot: Spot) -> Bool { @first <= spot <= @last }

// A dispute over several words is settled at each of those, and not in the gaps between them.
pub fn Dispute.is_settled_at(self, spot: Spot) -> Bool { @first == @last or not is_gap(spot) }

// A dispute with its votes.
pub data Hearing {
  dispute: Dispute,
  options: List<Offer>,  // with the most agreed first
  version_count: Size,
  relatives_differed: Bool,
  // the options that an unmarked change became, by a ruling on these words
  marked_here: List<Change>,
}

// An elder marks an option that needs it, or changes the marks that the chosen one was given here.
pub fn Hearing.lets_mark(self, change: Change) -> Bool {
  (change.needs_marks and @dispute.options.has(change))
    or (@dispute.decision == :choose(change) and @marked_here.has(change))
}

pub fn hearings(review: Review) -> List<Hearing> {
  claim every hearing in result { is_true(hearing, review) }

  // An elder is only asked about a word that relatives changed differently, or a gap where they
  // differ on what to add, or a change that was turned down or needs marks.
  claim every hearing in result { is_called_for(hearing.dispute, review) }

  // A word that relatives changed differently is always put to the elder.
  claim every spot: Spot {
    if is_contested(review, spot) {
      any hearing in result { hearing.dispute.first <= spot <= hearing.dispute.last }
    }
  }

  // A change that was turned down or needs marks isn't held back for ever, since it's put to the
  // elder even if it's alone.
  claim every spot: Spot {
    if review.ruling_at(spot) is none and has_held_back(review, spot) {
      any hearing in result { is_waiting_at(hearing.dispute, spot) }
    }
  }

  all_in(review).map(dispute => Hearing {
    dispute,
    options: review.options_at(dispute.first).map(option => Offer {
      change: option.change,
      late: review.placed(option.change).late,
      votes: option.votes,
    }),
    version_count: review.version_count,
    relatives_differed: review.relatives_differed_at(dispute.first),
    marked_here: dispute.options.filter(option => is_marked_in(dispute, option, review)),
  })
}

pub spec fn has_marks_from(dispute: Dispute, option: Change, review: Review) -> Bool {
  review.has_unmarked_match(option) and any source in review.rulings {
    marking.is_source(source, option, review.rulings) and dispute.has(source.spot)
  }
}

fn is_marked_in(dispute: Dispute, option: Change, review: Review) -> Bool {
  claim if result { has_marks_from(dispute, option, review) }

  source = marking.source_of(option, review.rulings) else return false
  dispute.has(source.spot) and source.choice == option and review.is_left_unmarked(option)
}

pub spec fn is_true(hearing: Hearing, review: Review) -> Bool {
  is_complete(hearing.dispute, review) and every option in hearing.marked_here {
    hearing.dispute.options.has(option) and has_marks_from(hearing.dispute, option, review)
  }
}

// Its options are all the changes that relatives have made to each of its words, and no others.
pub spec fn is_complete(dispute: Dispute, review: Review) -> Bool {
  every spot in dispute.first..=dispute.last { are_options_at(dispute.options, review, spot) }
}

pub spec fn are_options_at(options: [Change], review: Review, spot: Spot) -> Bool {
  (every option in options { review.offers(option) and option.covers(spot) })
    and every tally in review.tallies {
      if tally.change.covers(spot) { options.has(tally.change) }
    }
}

spec fn is_called_for(dispute: Dispute, review: Review) -> Bool {
  if dispute.decision is :undecided {
    (dispute.options.size >= 2 and not review.is_bare_gap(dispute.first))
      or has_held_back(review, dispute.first)
  } else {
    review.ruling_at(dispute.first) is not none
  }
}

spec fn is_contested(review: Review, spot: Spot) -> Bool {
  not review.is_bare_gap(spot) and any one in review.tallies {
    any other in review.tallies {
      one.change != other.change and one.change.covers(spot) and other.change.covers(spot)
    }
  }
}

// Someone makes a change here that the latest ruling here turned down, or that needs marks.
spec fn has_held_back(review: Review, spot: Spot) -> Bool {
  any tally in review.tallies {
    tally.change.covers(spot)
      and (review.is_turned_down_at(tally.change, spot)
        or (tally.change.needs_marks and not review.is_bare_gap(spot)))
  }
}

spec fn is_waiting_at(dispute: Dispute, spot: Spot) -> Bool {
  dispute.first <= spot <= dispute.last and dispute.decision is :undecided
}

// These are in the message's order, and include those that are settled.
fn all_in(review: Review) -> List<Dispute> {
  claim every dispute in result {
    is_complete(dispute, review) and is_called_for(dispute, review)
  }

  claim every spot: Spot {
    if is_contested(review, spot) {
      any dispute in result { dispute.first <= spot <= dispute.last }
    }
  }

  claim every spot: Spot {
    if review.ruling_at(spot) is none and has_held_back(review, spot) {
      any dispute in result { is_waiting_at(dispute, spot) }
    }
  }

  var disputes = List<Dispute>()
  last_spot = review.tallies.map(tally => tally.change.last).max() else return []
  for spot in 0..=last_spot {
    found = at_spot(review, spot) else continue
    if disputes.last() is some(previous) and continues(previous, found, review) {
      disputes[disputes.size - 1].last = spot
    } else {
      disputes.push(found)
    }
  }

  disputes
}

fn at_spot(review: Review, spot: Spot) -> Dispute? {
  claim if result is some(found) { is_called_for(found, review) }
  claim if result is some(found) {
    found.first == spot and found.last == spot and are_options_at(found.options, review, spot)
  }

  claim if is_contested(review, spot) { result is not none }
  claim if review.ruling_at(spot) is none and has_held_back(review, spot) {
    result is some(found) and found.decision is :undecided
  }

  options = review.options_at(spot)
    .map(tally => tally.change)
    .sorted_by(option => (option.words[..], option.first, option.last, option.needs_marks))
  decision: Decision = match review.ruling_at(spot) {
    some(ruling) => if ruling.choice is some(change) { :choose(change) } else { :keep_his }
    none if options.any(option => review.is_turned_down_at(option, spot)) => :undecided
    none if options.size < 2 and not options.any(option => option.needs_marks) => return none
    none if review.is_bare_gap(spot) => return none
    none => :undecided
  }

  if options.is_empty() { none } else { Dispute { first: spot, last: spot, options, decision } }
}

fn continues(previous: Dispute, next: Dispute, review: Review) -> Bool {
  is_next_word = previous.last + 2 == next.first and review.is_bare_gap(previous.last + 1)
  (previous.last + 1 == next.first or is_next_word)
    and previous.options == next.options
    and previous.decision == next.decision
}
