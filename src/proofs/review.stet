// The lemmas for review/winning.stet's claims.
part of review

proof fn Review.winner_obeys(self, change: Change) {
  require @wins(change)

  claim every ruling in @rulings {
    if change.covers(ruling.spot) and (@is_in_force(ruling) or is_turned_down_by(ruling, change)) {
      ruling.choice == change
    }
  } by {
    prove @wins_at(change, ruling.spot)
  }
}

proof fn Review.one_winner(self, one: Tally, other: Tally, spot: Spot) {
  require @tallies.has(one), @tallies.has(other), @wins(one.change), @wins(other.change)
  require spot == one.change.first or spot == other.change.first

  claim if one.change.covers(spot) and other.change.covers(spot) { one.change == other.change }
}
