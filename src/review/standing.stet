// What a card says has become of its change.
part of review

pub fn Review.standing_of(self, change: Change) -> Standing {
  // He's told to rely on a correction just when it still stands.
  claim (result is :agreed | :chosen) == @stands(change)
  claim if not @is_left_unmarked(change) {
    (result is :withdrawn) == not @offers(change) and result is not :unmarked
  }

  claim if @offers(change) { result is not :withdrawn | :unmarked }

  // If it has lost its marks, and no ruling is in force on its words, he's told that it's waiting.
  claim (result is :unmarked)
    == (not @offers(change)
      and @is_left_unmarked(change)
      and @offers(change.unmarked())
      and every spot in change.first..=change.last { @ruling_at(spot) is none })

  if @votes_for(change) == 0 { return @standing_once_gone(change) }

  var standing = Standing.agreed
  for spot in change.first..=change.last {
    invariant standing is :agreed | :chosen | :disputed
    invariant (standing is not :disputed)
      == every done in change.first..spot { @wins_at(change, done) }

    match (@wins_at(change, spot), @ruling_at(spot) is not none) {
      (false, true) => return :overruled
      (false, false) => standing = :disputed
      (true, true) if standing is :agreed => standing = :chosen
      else => {}
    }
  }

  standing
}

// Nobody makes this change now, but an unmarked one may still give its words.
fn Review.standing_once_gone(self, change: Change) -> Standing {
  if not @is_left_unmarked(change) { return :withdrawn }

  is_settled = @rulings.any(it => change.covers(it.spot) and @ruling_at(it.spot) is not none)
  if is_settled { return :overruled }
  if @votes_for(change.unmarked()) > 0 { return :unmarked }
  if marking.source_of(change, @rulings) is none { :withdrawn } else { :overruled }
}
