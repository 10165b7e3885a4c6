// Which rulings are in force, and what the latest ones turned down.
part of review

// A ruling lapses while a relative offers something that the elder hasn't seen, or while nobody
// offers the elder's choice. That goes by today's versions alone, so a lapsed ruling can come back.
pub spec fn Review.is_in_force(self, ruling: Ruling) -> Bool {
  @rulings.has(ruling)
    and (if ruling.choice is some(chosen) { @offers(chosen) })
    and every tally in @tallies {
      if tally.change.first <= ruling.spot <= tally.change.last {
        is_known_to(ruling, tally.change)
      }
    }
}

// The ruling that's in force in this spot.
pub fn Review.ruling_at(self, spot: Spot) -> Ruling? {
  claim if result is some(found) { found.spot == spot and @is_in_force(found) }
  claim every ruling in @rulings {
    if ruling.spot == spot and @is_in_force(ruling) { result == ruling }
  }

  ruling = try @rulings.first_where(ruling => ruling.spot == spot)
  has_seen_all =
    @tallies.all(tally => not tally.change.covers(spot) or ruling.has_seen(tally.change))
  is_still_offered = ruling.choice is none or @tallies.any(tally => tally.change == ruling.choice)
  if has_seen_all and is_still_offered { ruling } else { none }
}

// Whatever was offered in between, a ruling is in force again once the relatives' changes to that
// word are all ones that were there before, and the elder's choice is among them.
pub proof fn lapsed_ruling_comes_back(ruling: Ruling, earlier: Review, later: Review) {
  require earlier.ruling_at(ruling.spot) == ruling, later.rulings.has(ruling)
  require every tally in later.tallies {
    if tally.change.covers(ruling.spot) { earlier.offers(tally.change) }
  }

  require if ruling.choice is some(chosen) { later.offers(chosen) }

  claim later.ruling_at(ruling.spot) == ruling
}

// The latest ruling in this spot turned the change down. It may since have lapsed.
pub fn Review.is_turned_down_at(self, change: Change, spot: Spot) -> Bool {
  claim result
    == any ruling in @rulings { ruling.spot == spot and is_turned_down_by(ruling, change) }

  @rulings.any(ruling => ruling.spot == spot and ruling.turns_down(change))
}
