// Which changes stand as corrections.
part of review

fn Review.wins_at(self, change: Change, spot: Spot) -> Bool {
  if change.needs_marks { return false }
  match @ruling_at(spot) {
    some(ruling) => ruling.choice == change
    none if @is_turned_down_at(change, spot) => false
    none => @is_bare_gap(spot)
      or @tallies.all(rival => rival.change == change or not rival.change.covers(spot))
  }
}

fn Review.wins(self, change: Change) -> Bool {
  claim result == every spot in change.first..=change.last { @wins_at(change, spot) }

  for spot in change.first..=change.last {
    if not @wins_at(change, spot) { return false }
  }

  true
}

// The changes that the learner may be given, with the most agreed first.
pub fn Review.corrections(self) -> List<Tally> {
  claim every correction in result { @tallies.has(correction) }
  claim every tally in @tallies { result.has(tally) == @wins(tally.change) }
  claim tally.is_ranked(result)

  // He's never given a change that's still unmarked, or marks that nobody typed or chose.
  claim every correction in result {
    not correction.change.needs_marks
      and (@suggested.has(correction.change)
        or any ruling in @rulings { ruling.choice == correction.change })
  }

  // If relatives changed a word differently, a change to it stands only if an elder chose it.
  claim every correction in result {
    every rival in @tallies {
      every spot in correction.change.first..=correction.change.last {
        if rival.change != correction.change and rival.change.first <= spot <= rival.change.last {
          @is_bare_gap(spot) or any ruling in @rulings {
            ruling.spot == spot
              and @is_in_force(ruling)
              and ruling.choice == correction.change
              and is_known_to(ruling, rival.change)
          }
        }
      }
    }
  }

  // He's never given a change that an elder saw and didn't choose, or any marking of an unmarked
  // one that she turned down, even if that ruling has lapsed.
  claim every ruling in @rulings {
    every correction in result {
      if correction.change.covers(ruling.spot) { not is_turned_down_by(ruling, correction.change) }
    }
  }

  // He's never told two different things about one word.
  claim every one in result {
    every other in result {
      one.change == other.change
        or one.change.last < other.change.first
        or other.change.last < one.change.first
    }
  }

  // A change that has its marks, that no relative opposes and that no elder has ruled on isn't held
  // back.
  claim every tally in @tallies {
    if not tally.change.needs_marks and @is_unopposed(tally.change) { result.has(tally) }
  }

  // The change that an elder chose does stand, if it wins at its other words too. A ruling that has
  // lapsed holds back only what it turned down, and so does a gap where nobody adds a word.
  claim every tally in @tallies {
    if not tally.change.needs_marks and every spot in tally.change.first..=tally.change.last {
      @is_chosen_at(tally.change, spot)
        or (not @is_turned_down_at(tally.change, spot)
          and (@is_alone_at(tally.change, spot)
            or (@is_bare_gap(spot) and @ruling_at(spot) is none)))
    } {
      result.has(tally)
    }
  }

  // Nothing else stands where an elder has ruled. So if they kept his own word, no change to it
  // stands, even one that nobody opposes any longer.
  claim every ruling in @rulings {
    every correction in result {
      if @is_in_force(ruling) and correction.change.first <= ruling.spot <= correction.change.last {
        ruling.choice == correction.change
      }
    }
  }

  winners = @tallies.filter(tally => @wins(tally.change))
  prove every winner in winners {
    every ruling in @rulings {
      if winner.change.covers(ruling.spot)
          and (@is_in_force(ruling) or is_turned_down_by(ruling, winner.change)) {
        ruling.choice == winner.change
      }
    }
  } by {
    @winner_obeys(winner.change)
  }

  prove every one in winners {
    every other in winners {
      one.change == other.change
        or one.change.last < other.change.first
        or other.change.last < one.change.first
    }
  } by {
    @one_winner(one, other, max(one.change.first, other.change.first))
  }

  winners
}

pub spec fn Review.is_chosen_at(self, change: Change, spot: Spot) -> Bool {
  any ruling in @rulings {
    ruling.spot == spot and @is_in_force(ruling) and ruling.choice == change
  }
}

// No other change covers this spot, and no ruling is in force there.
pub spec fn Review.is_alone_at(self, change: Change, spot: Spot) -> Bool {
  (every ruling in @rulings { ruling.spot != spot or not @is_in_force(ruling) })
    and every rival in @tallies {
      rival.change == change or spot < rival.change.first or rival.change.last < spot
    }
}

pub spec fn Review.stands(self, change: Change) -> Bool {
  any correction in @corrections() { correction.change == change }
}

spec fn Review.is_unopposed(self, change: Change) -> Bool {
  (every ruling in @rulings { ruling.spot < change.first or change.last < ruling.spot })
    and every rival in @tallies {
      rival.change == change or rival.change.last < change.first or change.last < rival.change.first
    }
}
