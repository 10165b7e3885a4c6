// What the family makes of one message: which changes stand as corrections, and which wait for an
// elder.
import ../share/changes { Change, Spot }
import ./tally
import ./tally { Tally }

// An elder's decision between `options`. `choice` is none if the learner's own word is to stay.
pub data Ruling { spot: Spot, options: List<Change>, choice: Change? }

pub type Review {
  pub readonly tallies: List<Tally>,
  pub readonly rulings: List<Ruling>,
  pub readonly version_count: Size,
  pub readonly unchanged_count: Size,  // how many relatives would say it just as he did
}
  claim tally.is_ranked(@tallies)

pub fn Review.new(versions: [List<Change>], take rulings: List<Ruling>) -> Review {
  claim result.tallies == tally.ranked(versions) and result.rulings == rulings

  Review {
    tallies: tally.ranked(versions),
    rulings,
    version_count: versions.size,
    unchanged_count: versions.count(version => version.is_empty()),
  }
}

// The different changes that relatives have made in this spot.
pub fn Review.options_at(self, spot: Spot) -> List<Tally> {
  @tallies.filter(tally => tally.change.covers(spot))
}

// A ruling lapses if a relative offers something that the elder hasn't seen, or if nobody offers
// the elder's choice any longer.
pub fn Review.ruling_at(self, spot: Spot) -> Ruling? {
  claim if result is some(found) {
    @rulings.has(found) and found.spot == spot and every tally in @tallies {
      if tally.change.first <= spot <= tally.change.last { found.options.has(tally.change) }
    }
  }

  ruling = try @rulings.first_where(ruling => ruling.spot == spot)
  has_seen_all =
    @tallies.all(tally => not tally.change.covers(spot) or ruling.options.has(tally.change))
  is_still_offered = ruling.choice is none or @tallies.any(tally => tally.change == ruling.choice)
  if has_seen_all and is_still_offered { ruling } else { none }
}

fn Review.wins_at(self, change: Change, spot: Spot) -> Bool {
  match @ruling_at(spot) {
    some(ruling) => ruling.choice == change
    none => @tallies.all(rival => rival.change == change or not rival.change.covers(spot))
  }
}

fn Review.wins(self, change: Change) -> Bool {
  claim result == every spot in change.first..=change.last { @wins_at(change, spot) }

  for spot in change.first..=change.last {
    if not @wins_at(change, spot) { return false }
  }

  true
}

// The changes that the learner may be given, with the most agreed first.
pub fn Review.corrections(self) -> List<Tally> {
  claim every correction in result { @tallies.has(correction) }
  claim tally.is_ranked(result)

  // If relatives changed a word differently, a change to it stands only if an elder chose it.
  claim every correction in result {
    every rival in @tallies {
      every spot in correction.change.first..=correction.change.last {
        if rival.change != correction.change and rival.change.first <= spot <= rival.change.last {
          any ruling in @rulings {
            ruling.spot == spot
              and ruling.choice == correction.change
              and ruling.options.has(rival.change)
          }
        }
      }
    }
  }

  // He's never told two different things about one word.
  claim every one in result {
    every other in result {
      one.change == other.change
        or one.change.last < other.change.first
        or other.change.last < one.change.first
    }
  }

  // A change that no relative opposes and no elder has ruled on isn't held back.
  claim every tally in @tallies {
    if @is_unopposed(tally.change) { result.has(tally) }
  }

  @tallies.filter(tally => @wins(tally.change))
}

spec fn Review.is_unopposed(self, change: Change) -> Bool {
  (every ruling in @rulings { ruling.spot < change.first or change.last < ruling.spot })
    and every rival in @tallies {
      rival.change == change or rival.change.last < change.first or change.last < rival.change.first
    }
}

pub fn Review.votes_for(self, change: Change) -> Size {
  @tallies.first_where(tally => tally.change == change)?.votes else 0
}

// What has become of a change. One that's `agreed` or `chosen` stands as a correction.
pub type Standing = agreed | chosen | disputed | overruled | withdrawn

pub fn Review.standing_of(self, change: Change) -> Standing {
  if @votes_for(change) == 0 { return :withdrawn }

  var standing = Standing.agreed
  for spot in change.first..=change.last {
    match (@wins_at(change, spot), @ruling_at(spot) is not none) {
      (false, true) => return :overruled
      (false, false) => standing = :disputed
      (true, true) if standing is :agreed => standing = :chosen
      else => {}
    }
  }

  standing
}
