// The words in one message that relatives changed differently, as an elder sees them.
import ../share/changes { Change, Spot }
import ./review { Review }
import ./tally { Tally }

pub type Decision = undecided | keep_his | choose(Change)

// This covers one spot, unless all the options span several words. An elder's decision depends on
// just these fields, so another vote for an option doesn't make their screen out of date.
pub data Dispute { first: Spot, last: Spot, options: List<Change>, decision: Decision }
  where first <= last

// A dispute with its votes. `options` has the most agreed first.
pub data Hearing { dispute: Dispute, options: List<Tally>, version_count: Size }

pub fn hearings(review: Review) -> List<Hearing> {
  all_in(review).map(dispute => Hearing {
    dispute,
    options: review.options_at(dispute.first),
    version_count: review.version_count,
  })
}

// These are in the message's order, and include those that are settled.
fn all_in(review: Review) -> List<Dispute> {
  var disputes = List<Dispute>()
  last_spot = review.tallies.map(tally => tally.change.last).max() else return []
  for spot in 0..=last_spot {
    found = at_spot(review, spot) else continue
    if disputes.last() is some(previous) and continues(previous, found) {
      disputes[disputes.size - 1].last = spot
    } else {
      disputes.push(found)
    }
  }

  disputes
}

fn at_spot(review: Review, spot: Spot) -> Dispute? {
  // An elder is never shown a change that nobody has opposed.
  claim if result is some(found) {
    found.options.size >= 2 or review.rulings.any(ruling => ruling.spot == spot)
  }

  options = review.options_at(spot)
    .map(tally => tally.change)
    .sorted_by(option => (option.words[..], option.first))
  decision: Decision = match review.ruling_at(spot) {
    some(ruling) => if ruling.choice is some(change) { :choose(change) } else { :keep_his }
    none => :undecided
  }

  least = if decision is :undecided { 2 } else { 1 }
  if options.size < least { none } else { Dispute { first: spot, last: spot, options, decision } }
}

fn continues(previous: Dispute, next: Dispute) -> Bool {
  previous.last + 1 == next.first
    and previous.options == next.options
    and previous.decision == next.decision
}
