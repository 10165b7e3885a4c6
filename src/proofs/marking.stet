// The lemmas about marking.stet that other proofs use.
part of marking

pub proof fn becomes_just_one(own: Change, rulings: [Ruling], suggested: [Change]) {
  require has_one_for_each_spot(rulings)

  claim every one: Change {
    every other: Change {
      if becomes(own, one, rulings, suggested) and becomes(own, other, rulings, suggested) {
        one == other
      }
    }
  }
}

// Counting the marked changes gives the number of relatives who count as making each.
pub proof fn counted_alike(
  versions: [Version],
  counted: [List<Change>],
  change: Change,
  rulings: [Ruling],
  suggested: [Change],
) {
  require has_one_for_each_spot(rulings), counted.size == versions.size
  require every at, version in versions {
    counted[at].size == version.changes.size
      and every n, own in version.changes { becomes(own, counted[at][n], rulings, suggested) }
  }

  decreases versions.size

  claim counted.count(changes => changes.has(change))
    == makers(versions, change, rulings, suggested)

  version = versions.last() else return
  rest = versions.size - 1
  counted_alike(versions[..rest], counted[..rest], change, rulings, suggested)
  prove every n, own in version.changes {
    becomes(own, change, rulings, suggested) == (counted[rest][n] == change)
  } by {
    becomes_just_one(own, rulings, suggested)
  }
}
