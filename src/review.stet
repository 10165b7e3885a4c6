// What the family makes of one message: which changes stand as corrections, and which wait for an
// elder. This file counts the changes, and each part answers one question about them.
import ../share/cards { Standing }
import ../share/changes { Change, Spot, are_matching, is_gap }
import ../share/placing
import ../share/placing { Placed }
import ./alike
import ./alike { LinedUp }
import ./marking
import ./ruling { Ruling, has_one_for_each_spot, is_known_to, is_turned_down_by }
import ./state { Message, Version }
import ./tally
import ./tally { Tally }

part review/lapsing, review/winning, review/standing, review/differing
part proofs/review

pub type Review {
  pub readonly suggested: List<Change>,  // all the versions' changes, before any is given its marks
  pub readonly tallies: List<Tally>,
  pub readonly rulings: List<Ruling>,
  pub readonly version_count: Size,
  pub readonly unchanged_count: Size,  // how many relatives would say it just as he did
  pub readonly unchecked_count: Size,  // how many found his words right, and left the marks
  late_additions: List<Placed>,  // from all the versions, under the changes that they count toward
  superseded: List<Change>,  // saved changes that have given way to some that were found afresh
}
  claim tally.is_ranked(@tallies)
  claim every tally in @tallies { tally.votes > 0 }
  claim has_one_for_each_spot(@rulings)
  claim every own in @suggested {
    any tally in @tallies { marking.becomes(own, tally.change, @rulings, @suggested) }
  }
  claim every tally in @tallies {
    any own in @suggested { marking.becomes(own, tally.change, @rulings, @suggested) }
  }

// Lines the saved versions up, gives their unmarked changes marks, and counts them.
pub fn Review.new(
  written: Message,
  take saved: List<Version>,
  take rulings: List<Ruling>,
) -> Review {
  proved require has_one_for_each_spot(rulings)

  spec lined = alike.lined_up(written, old saved).versions
  claim result.tallies == tally.ranked(marking.all_marked(lined, rulings, result.suggested))
  claim result.rulings == rulings
  claim every change: Change {
    result.suggested.has(change) == any version in lined { version.changes.has(change) }
  }

  claim every tally in result.tallies { tally.votes == result.makers(lined, tally.change) }
  claim every change: Change { result.offers(change) == (result.makers(lined, change) > 0) }

  claim result.version_count == lined.size
  claim result.unchanged_count == lined.count(it => it.changes.is_empty() and not it.leaves_marks)
  claim result.unchecked_count == lined.count(it => it.changes.is_empty() and it.leaves_marks)

  LinedUp { versions, superseded } = take alike.lined_up(written, saved)
  suggested = versions.flat_map(version => version.changes)
  counted = marking.all_marked(versions, rulings, suggested)
  prove every change: Change {
    counted.count(changes => changes.has(change))
      == marking.makers(versions, change, rulings, suggested)
  } by {
    marking.counted_alike(versions, counted, change, rulings, suggested)
  }

  late_additions = versions
    .flat_map(it => placing.late_additions(written.text, it.text, written.reading, it.changes))
    .map(it => Placed { ..it, change: marking.marked(it.change, rulings, suggested) })

  Review {
    suggested,
    tallies: tally.ranked(counted),
    late_additions,
    superseded,
    rulings,
    version_count: versions.size,
    unchanged_count: versions.count(it => it.changes.is_empty() and not it.leaves_marks),
    unchecked_count: versions.count(it => it.changes.is_empty() and it.leaves_marks),
  }
}

// A relative whose version has `own` counts as making `change`.
pub spec fn Review.counts_as(self, own: Change, change: Change) -> Bool {
  marking.becomes(own, change, @rulings, @suggested)
}

// How many of these versions have this change, or an unmarked one that has become it.
pub spec fn Review.makers(self, versions: [Version], change: Change) -> Int {
  marking.makers(versions, change, @rulings, @suggested)
}

pub fn Review.placed(self, change: Change) -> Placed { placing.among(change, @late_additions) }

// The different changes that relatives have made in this spot.
pub fn Review.options_at(self, spot: Spot) -> List<Tally> {
  @tallies.filter(tally => tally.change.covers(spot))
}

// Some version has an unmarked change that matches this one, whatever marks it has been given.
pub fn Review.is_left_unmarked(self, change: Change) -> Bool {
  claim result == @has_unmarked_match(change)

  @suggested.any(other => other.needs_marks and other.matches(change))
}

pub spec fn Review.has_unmarked_match(self, change: Change) -> Bool {
  any own in @suggested { own.needs_marks and are_matching(own, change) }
}

// Some relative has made this change.
pub spec fn Review.offers(self, change: Change) -> Bool {
  any tally in @tallies { tally.change == change }
}

// Nobody adds a word in this gap. A change that covers it covers the words on both sides too, and
// is settled at those.
pub fn Review.is_bare_gap(self, spot: Spot) -> Bool {
  claim result == (spot % 2 == 0 and every tally in @tallies { tally.change.first != spot })

  is_gap(spot) and not @tallies.any(tally => tally.change.first == spot)
}

pub fn Review.votes_for(self, change: Change) -> Size {
  claim if @offers(change) { @tallies.has(Tally { change, votes: result }) } else { result == 0 }

  @tallies.first_where(tally => tally.change == change)?.votes else 0
}
