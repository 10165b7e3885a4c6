// What the family makes of one message: which changes stand as corrections, and which wait for an
// elder.
import ../share/cards { Standing }
import ../share/changes { Change, Spot, are_matching, is_gap }
import ../share/placing
import ../share/placing { Placed }
import ./alike
import ./alike { LinedUp }
import ./marking
import ./state { Message, Version }
import ./tally
import ./tally { Tally }

// An elder's decision between `options`. `choice` is none if the learner's own word is to stay.
pub data Ruling {
  spot: Spot,
  options: List<Change>,
  choice: Change?,
  relatives_differed: Bool = true,  // They always had, before a change could need marks.
} where choice?.needs_marks != true

// An unmarked change isn't new to an elder who was shown a matching one.
pub spec fn is_known_to(ruling: Ruling, change: Change) -> Bool {
  ruling.options.has(change)
    or (change.needs_marks and any option in ruling.options { are_matching(option, change) })
}

fn Ruling.has_seen(self, change: Change) -> Bool {
  claim result == is_known_to(self, change)

  @options.any(option => option == change or (change.needs_marks and option.matches(change)))
}

// The elder saw this change and didn't choose it, or it's a marking of an unmarked one that she saw
// and didn't mark.
pub spec fn is_turned_down_by(ruling: Ruling, change: Change) -> Bool {
  (ruling.options.has(change) and ruling.choice != change)
    or (not has_matching_choice(ruling, change)
      and any option in ruling.options { option.needs_marks and are_matching(option, change) })
}

fn Ruling.turns_down(self, change: Change) -> Bool {
  claim result == is_turned_down_by(self, change)

  if @options.has(change) { return @choice != change }
  @options.any(option => option.needs_marks and option.matches(change))
    and not @chose_match_of(change)
}

pub spec fn has_matching_choice(ruling: Ruling, change: Change) -> Bool {
  ruling.choice is some(chosen) and are_matching(chosen, change)
}

pub fn Ruling.chose_match_of(self, change: Change) -> Bool {
  claim result == has_matching_choice(self, change)

  @choice is some(chosen) and chosen.matches(change)
}

pub type Review {
  pub readonly suggested: List<Change>,  // all the versions' changes, before any is given its marks
  pub readonly tallies: List<Tally>,
  pub readonly rulings: List<Ruling>,
  pub readonly version_count: Size,
  pub readonly unchanged_count: Size,  // how many relatives would say it just as he did
  pub readonly unchecked_count: Size,  // how many found his words right, and left the marks
  late_additions: List<Placed>,  // from all the versions, under the changes that they count toward
  superseded: List<Change>,  // saved changes that have given way to some that were found afresh
}
  claim tally.is_ranked(@tallies)
  claim every tally in @tallies { tally.votes > 0 }
  claim has_one_for_each_spot(@rulings)
  claim every own in @suggested {
    any tally in @tallies { marking.becomes(own, tally.change, @rulings, @suggested) }
  }
  claim every tally in @tallies {
    any own in @suggested { marking.becomes(own, tally.change, @rulings, @suggested) }
  }

pub spec fn has_one_for_each_spot(rulings: [Ruling]) -> Bool {
  every one in rulings {
    every other in rulings { one.spot != other.spot or one == other }
  }
}

// Lines the saved versions up, gives their unmarked changes marks, and counts them.
pub fn Review.new(
  written: Message,
  take saved: List<Version>,
  take rulings: List<Ruling>,
) -> Review {
  proved require has_one_for_each_spot(rulings)

  spec lined = alike.lined_up(written, old saved).versions
  claim result.tallies == tally.ranked(marking.all_marked(lined, rulings, result.suggested))
  claim result.rulings == rulings
  claim every change: Change {
    result.suggested.has(change) == any version in lined { version.changes.has(change) }
  }

  claim every tally in result.tallies { tally.votes == result.makers(lined, tally.change) }
  claim every change: Change { result.offers(change) == (result.makers(lined, change) > 0) }

  claim result.version_count == lined.size
  claim result.unchanged_count == lined.count(it => it.changes.is_empty() and not it.leaves_marks)
  claim result.unchecked_count == lined.count(it => it.changes.is_empty() and it.leaves_marks)

  LinedUp { versions, superseded } = take alike.lined_up(written, saved)
  suggested = versions.flat_map(version => version.changes)
  counted = marking.all_marked(versions, rulings, suggested)
  prove every change: Change {
    counted.count(changes => changes.has(change))
      == marking.makers(versions, change, rulings, suggested)
  } by {
    marking.counted_alike(versions, counted, change, rulings, suggested)
  }

  late_additions = versions
    .flat_map(it => placing.late_additions(written.text, it.text, written.reading, it.changes))
    .map(it => Placed { ..it, change: marking.marked(it.change, rulings, suggested) })

  Review {
    suggested,
    tallies: tally.ranked(counted),
    late_additions,
    superseded,
    rulings,
    version_count: versions.size,
    unchanged_count: versions.count(it => it.changes.is_empty() and not it.leaves_marks),
    unchecked_count: versions.count(it => it.changes.is_empty() and it.leaves_marks),
  }
}

// A relative whose version has `own` counts as making `change`.
pub spec fn Review.counts_as(self, own: Change, change: Change) -> Bool {
  marking.becomes(own, change, @rulings, @suggested)
}

// How many of these versions have this change, or an unmarked one that has become it.
pub spec fn Review.makers(self, versions: [Version], change: Change) -> Int {
  marking.makers(versions, change, @rulings, @suggested)
}

pub fn Review.placed(self, change: Change) -> Placed { placing.among(change, @late_additions) }

// The different changes that relatives have made in this spot.
pub fn Review.options_at(self, spot: Spot) -> List<Tally> {
  @tallies.filter(tally => tally.change.covers(spot))
}

// Some version has an unmarked change that matches this one, whatever marks it has been given.
pub fn Review.is_left_unmarked(self, change: Change) -> Bool {
  claim result == @has_unmarked_match(change)

  @suggested.any(other => other.needs_marks and other.matches(change))
}

pub spec fn Review.has_unmarked_match(self, change: Change) -> Bool {
  any own in @suggested { own.needs_marks and are_matching(own, change) }
}

// Some relative has made this change.
pub spec fn Review.offers(self, change: Change) -> Bool {
  any tally in @tallies { tally.change == change }
}

// Nobody adds a word in this gap. A change that covers it covers the words on both sides too, and
// is settled at those.
pub fn Review.is_bare_gap(self, spot: Spot) -> Bool {
  claim result == (spot % 2 == 0 and every tally in @tallies { tally.change.first != spot })

  is_gap(spot) and not @tallies.any(tally => tally.change.first == spot)
}

// Two versions differ here, or did when an elder ruled on a change that someone still makes.
pub fn Review.relatives_differed_at(self, spot: Spot) -> Bool {
  here = @suggested.filter(change => change.covers(spot))
  if here.any(one => here.any(other => one.contradicts(other))) { return true }

  ruling = @rulings.first_where(ruling => ruling.spot == spot) else return false

  // What she was shown may have been the same words, lined up in two ways.
  if @superseded.any(earlier => ruling.has_seen(earlier)) { return false }

  ruling.relatives_differed and @options_at(spot).any(tally => ruling.has_seen(tally.change))
}

pub fn Review.relatives_differed_on(self, change: Change) -> Bool {
  for spot in change.first..=change.last {
    if @relatives_differed_at(spot) { return true }
  }

  false
}

// A ruling lapses while a relative offers something that the elder hasn't seen, or while nobody
// offers the elder's choice. That goes by today's versions alone, so a lapsed ruling can come back.
pub spec fn Review.is_in_force(self, ruling: Ruling) -> Bool {
  @rulings.has(ruling)
    and (if ruling.choice is some(chosen) { @offers(chosen) })
    and every tally in @tallies {
      if tally.change.first <= ruling.spot <= tally.change.last {
        is_known_to(ruling, tally.change)
      }
    }
}

// The ruling that's in force in this spot.
pub fn Review.ruling_at(self, spot: Spot) -> Ruling? {
  claim if result is some(found) { found.spot == spot and @is_in_force(found) }
  claim every ruling in @rulings {
    if ruling.spot == spot and @is_in_force(ruling) { result == ruling }
  }

  ruling = try @rulings.first_where(ruling => ruling.spot == spot)
  has_seen_all =
    @tallies.all(tally => not tally.change.covers(spot) or ruling.has_seen(tally.change))
  is_still_offered = ruling.choice is none or @tallies.any(tally => tally.change == ruling.choice)
  if has_seen_all and is_still_offered { ruling } else { none }
}

// Whatever was offered in between, a ruling is in force again once the relatives' changes to that
// word are all ones that were there before, and the elder's choice is among them.
pub proof fn lapsed_ruling_comes_back(ruling: Ruling, earlier: Review, later: Review) {
  require earlier.ruling_at(ruling.spot) == ruling, later.rulings.has(ruling)
  require every tally in later.tallies {
    if tally.change.covers(ruling.spot) { earlier.offers(tally.change) }
  }

  require if ruling.choice is some(chosen) { later.offers(chosen) }

  claim later.ruling_at(ruling.spot) == ruling
}

// The latest ruling in this spot turned the change down. It may since have lapsed.
pub fn Review.is_turned_down_at(self, change: Change, spot: Spot) -> Bool {
  claim result
    == any ruling in @rulings { ruling.spot == spot and is_turned_down_by(ruling, change) }

  @rulings.any(ruling => ruling.spot == spot and ruling.turns_down(change))
}

fn Review.wins_at(self, change: Change, spot: Spot) -> Bool {
  if change.needs_marks { return false }
  match @ruling_at(spot) {
    some(ruling) => ruling.choice == change
    none if @is_turned_down_at(change, spot) => false
    none => @is_bare_gap(spot)
      or @tallies.all(rival => rival.change == change or not rival.change.covers(spot))
  }
}

fn Review.wins(self, change: Change) -> Bool {
  claim result == every spot in change.first..=change.last { @wins_at(change, spot) }

  for spot in change.first..=change.last {
    if not @wins_at(change, spot) { return false }
  }

  true
}

// The changes that the learner may be given, with the most agreed first.
pub fn Review.corrections(self) -> List<Tally> {
  claim every correction in result { @tallies.has(correction) }
  claim every tally in @tallies { result.has(tally) == @wins(tally.change) }
  claim tally.is_ranked(result)

  // He's never given a change that's still unmarked, or marks that nobody typed or chose.
  claim every correction in result {
    not correction.change.needs_marks
      and (@suggested.has(correction.change)
        or any ruling in @rulings { ruling.choice == correction.change })
  }

  // If relatives changed a word differently, a change to it stands only if an elder chose it.
  claim every correction in result {
    every rival in @tallies {
      every spot in correction.change.first..=correction.change.last {
        if rival.change != correction.change and rival.change.first <= spot <= rival.change.last {
          @is_bare_gap(spot) or any ruling in @rulings {
            ruling.spot == spot
              and @is_in_force(ruling)
              and ruling.choice == correction.change
              and is_known_to(ruling, rival.change)
          }
        }
      }
    }
  }

  // He's never given a change that an elder saw and didn't choose, even if that ruling has lapsed.
  claim every ruling in @rulings {
    every correction in result {
      if correction.change.covers(ruling.spot) and ruling.options.has(correction.change) {
        ruling.choice == correction.change
      }
    }
  }

  // Nor is he given any marking of an unmarked change that she turned down.
  claim every ruling in @rulings {
    every correction in result {
      if correction.change.covers(ruling.spot) { not is_turned_down_by(ruling, correction.change) }
    }
  }

  // He's never told two different things about one word.
  claim every one in result {
    every other in result {
      one.change == other.change
        or one.change.last < other.change.first
        or other.change.last < one.change.first
    }
  }

  // A change that has its marks, that no relative opposes and that no elder has ruled on isn't held
  // back.
  claim every tally in @tallies {
    if not tally.change.needs_marks and @is_unopposed(tally.change) { result.has(tally) }
  }

  // The change that an elder chose does stand, if it wins at its other words too. A ruling that has
  // lapsed holds back only what it turned down, and so does a gap where nobody adds a word.
  claim every tally in @tallies {
    if not tally.change.needs_marks and every spot in tally.change.first..=tally.change.last {
      @is_chosen_at(tally.change, spot)
        or (not @is_turned_down_at(tally.change, spot)
          and (@is_alone_at(tally.change, spot)
            or (@is_bare_gap(spot) and @ruling_at(spot) is none)))
    } {
      result.has(tally)
    }
  }

  // Nothing else stands where an elder has ruled. So if they kept his own word, no change to it
  // stands, even one that nobody opposes any longer.
  claim every ruling in @rulings {
    every correction in result {
      if @is_in_force(ruling) and correction.change.first <= ruling.spot <= correction.change.last {
        ruling.choice == correction.change
      }
    }
  }

  winners = @tallies.filter(tally => @wins(tally.change))
  prove every winner in winners {
    every ruling in @rulings {
      if winner.change.covers(ruling.spot)
          and (@is_in_force(ruling) or is_turned_down_by(ruling, winner.change)) {
        ruling.choice == winner.change
      }
    }
  } by {
    @winner_obeys(winner.change)
  }

  prove every one in winners {
    every other in winners {
      one.change == other.change
        or one.change.last < other.change.first
        or other.change.last < one.change.first
    }
  } by {
    @one_winner(one, other, max(one.change.first, other.change.first))
  }

  winners
}

proof fn Review.winner_obeys(self, change: Change) {
  require @wins(change)

  claim every ruling in @rulings {
    if change.covers(ruling.spot) and (@is_in_force(ruling) or is_turned_down_by(ruling, change)) {
      ruling.choice == change
    }
  } by {
    prove @wins_at(change, ruling.spot)
  }
}

proof fn Review.one_winner(self, one: Tally, other: Tally, spot: Spot) {
  require @tallies.has(one), @tallies.has(other), @wins(one.change), @wins(other.change)
  require spot == one.change.first or spot == other.change.first

  claim if one.change.covers(spot) and other.change.covers(spot) { one.change == other.change }
}

pub spec fn Review.is_chosen_at(self, change: Change, spot: Spot) -> Bool {
  any ruling in @rulings {
    ruling.spot == spot and @is_in_force(ruling) and ruling.choice == change
  }
}

// No other change covers this spot, and no ruling is in force there.
pub spec fn Review.is_alone_at(self, change: Change, spot: Spot) -> Bool {
  (every ruling in @rulings { ruling.spot != spot or not @is_in_force(ruling) })
    and every rival in @tallies {
      rival.change == change or spot < rival.change.first or rival.change.last < spot
    }
}

pub spec fn Review.stands(self, change: Change) -> Bool {
  any correction in @corrections() { correction.change == change }
}

spec fn Review.is_unopposed(self, change: Change) -> Bool {
  (every ruling in @rulings { ruling.spot < change.first or change.last < ruling.spot })
    and every rival in @tallies {
      rival.change == change or rival.change.last < change.first or change.last < rival.change.first
    }
}

pub fn Review.votes_for(self, change: Change) -> Size {
  claim if @offers(change) { @tallies.has(Tally { change, votes: result }) } else { result == 0 }

  @tallies.first_where(tally => tally.change == change)?.votes else 0
}

pub fn Review.standing_of(self, change: Change) -> Standing {
  // He's told to rely on a correction just when it still stands.
  claim (result is :agreed | :chosen) == @stands(change)
  claim if not @is_left_unmarked(change) {
    (result is :withdrawn) == not @offers(change) and result is not :unmarked
  }

  claim if @offers(change) { result is not :withdrawn | :unmarked }

  // If it has lost its marks, and no ruling is in force on its words, he's told that it's waiting.
  claim (result is :unmarked)
    == (not @offers(change)
      and @is_left_unmarked(change)
      and @offers(change.unmarked())
      and every spot in change.first..=change.last { @ruling_at(spot) is none })

  if @votes_for(change) == 0 { return @standing_once_gone(change) }

  var standing = Standing.agreed
  for spot in change.first..=change.last {
    invariant standing is :agreed | :chosen | :disputed
    invariant (standing is not :disputed)
      == every done in change.first..spot { @wins_at(change, done) }

    match (@wins_at(change, spot), @ruling_at(spot) is not none) {
      (false, true) => return :overruled
      (false, false) => standing = :disputed
      (true, true) if standing is :agreed => standing = :chosen
      else => {}
    }
  }

  standing
}

// Nobody makes this change now, but an unmarked one may still give its words.
fn Review.standing_once_gone(self, change: Change) -> Standing {
  if not @is_left_unmarked(change) { return :withdrawn }

  is_settled = @rulings.any(it => change.covers(it.spot) and @ruling_at(it.spot) is not none)
  if is_settled { return :overruled }
  if @votes_for(change.unmarked()) > 0 { return :unmarked }
  if marking.source_of(change, @rulings) is none { :withdrawn } else { :overruled }
}
