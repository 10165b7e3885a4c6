// Where an unmarked change gets its marks. That's worked out from today's versions and rulings each
// time, and is never saved.
import ../share/changes { Change, Spot, are_matching }
import ./ruling { Ruling, has_matching_choice, has_one_for_each_spot }
import ./state { Version }

part proofs/marking

// The changes that each relative counts as making. `suggested` has the changes in all the versions.
pub fn all_marked(
  versions: [Version],
  rulings: [Ruling],
  suggested: [Change],
) -> List<List<Change>> {
  versions.map(version => version.changes.map(own => marked(own, rulings, suggested)))
}

pub fn marked(own: Change, rulings: [Ruling], suggested: [Change]) -> Change {
  claim becomes(own, result, rulings, suggested)

  if not own.needs_marks { return own }
  if source_of(own, rulings) is some(ruling) and ruling.choice is some(chosen) { return chosen }

  markings = suggested.filter(other => not other.needs_marks and other.matches(own))
  one = markings.first() else return own
  if markings.all(other => other == one) { one } else { own }
}

// The ruling that an unmarked change takes its marks from. It may have lapsed.
pub fn source_of(own: Change, rulings: [Ruling]) -> Ruling? {
  claim match result {
    some(source) => is_source(source, own, rulings)
    none => every ruling in rulings { not gives_marks(ruling, own) }
  }

  rulings.filter(it => own.covers(it.spot) and it.chose_match_of(own)).min_by(it => it.spot)
}

// An elder's marks come first. Failing those, an unmarked change takes the unticked versions' marks
// just if they all agree.
pub spec fn becomes(own: Change, change: Change, rulings: [Ruling], suggested: [Change]) -> Bool {
  are_matching(own, change)
    and if not own.needs_marks {
      change == own
    } else if any ruling in rulings { gives_marks(ruling, own) } {
      any source in rulings { is_source(source, own, rulings) and source.choice == change }
    } else {
      is_only_marking(change, suggested)
        or (change == own and every other in suggested {
          not (are_matching(own, other) and is_only_marking(other, suggested))
        })
    }
}

pub spec fn gives_marks(ruling: Ruling, own: Change) -> Bool {
  own.covers(ruling.spot) and has_matching_choice(ruling, own)
}

// Of the rulings that chose a match, it's the earliest in the message.
pub spec fn is_source(source: Ruling, own: Change, rulings: [Ruling]) -> Bool {
  rulings.has(source) and gives_marks(source, own) and every ruling in rulings {
    if gives_marks(ruling, own) { source.spot <= ruling.spot }
  }
}

spec fn is_only_marking(marking: Change, suggested: [Change]) -> Bool {
  suggested.has(marking) and not marking.needs_marks and every other in suggested {
    other.needs_marks or not are_matching(other, marking) or other == marking
  }
}

pub spec fn makers(
  versions: [Version],
  change: Change,
  rulings: [Ruling],
  suggested: [Change],
) -> Int {
  versions.count(version => any own in version.changes { becomes(own, change, rulings, suggested) })
}

// A relative who ticks the box counts toward just one change at any word.
pub proof fn counts_once(
  version: Version,
  rulings: [Ruling],
  suggested: [Change],
  one: Change,
  other: Change,
  spot: Spot,
) {
  require version.leaves_marks, has_one_for_each_spot(rulings), one.covers(spot), other.covers(spot)
  require any own in version.changes { becomes(own, one, rulings, suggested) }
  require any own in version.changes { becomes(own, other, rulings, suggested) }

  claim one == other
}
