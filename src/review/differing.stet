// Whether a screen may say that relatives differed.
part of review

// Two versions differ here, or did when an elder ruled on a change that someone still makes.
pub fn Review.relatives_differed_at(self, spot: Spot) -> Bool {
  here = @suggested.filter(change => change.covers(spot))
  if here.any(one => here.any(other => one.contradicts(other))) { return true }

  ruling = @rulings.first_where(ruling => ruling.spot == spot) else return false

  // What she was shown may have been the same words, lined up in two ways.
  if @superseded.any(earlier => ruling.has_seen(earlier)) { return false }

  ruling.relatives_differed and @options_at(spot).any(tally => ruling.has_seen(tally.change))
}

pub fn Review.relatives_differed_on(self, change: Change) -> Bool {
  for spot in change.first..=change.last {
    if @relatives_differed_at(spot) { return true }
  }

  false
}
