// Counts how many relatives made each change.
import ../share/changes { Change }

pub data Tally { change: Change, votes: Size }

// More relatives made it, or as many did and it's no later in the message.
pub spec fn Tally.may_precede(self, other: Tally) -> Bool {
  @votes > other.votes or (@votes == other.votes and @change.first <= other.change.first)
}

pub spec fn is_ranked(tallies: [Tally]) -> Bool {
  every j in 0..tallies.size {
    every i in 0..j { tallies[i].may_precede(tallies[j]) }
  }
}

// `versions` has one list of changes for each relative.
pub fn ranked(versions: [List<Change>]) -> List<Tally> {
  // Each relative counts once toward a change, even if their version should list it twice.
  claim every tally in result {
    tally.votes == versions.count(version => version.has(tally.change))
  }

  // Every change that someone made is there once, and nothing else is.
  claim every version in versions {
    every change in version {
      any tally in result { tally.change == change }
    }
  }

  claim every tally in result {
    any version in versions { version.has(tally.change) }
  }

  claim every j in 0..result.size {
    every i in 0..j { result[i].change != result[j].change }
  }

  claim is_ranked(result)
  claim every at in 1..result.size { result[at - 1].rank() < result[at].rank() }

  var tallies = List<Tally>()
  for version in versions {
    for change in version {
      if tallies.any(tally => tally.change == change) { continue }
      tallies.push(Tally { change, votes: versions.count(other => other.has(change)) })
    }
  }

  tallies.sort_by(tally => tally.rank())
  tallies
}

// No two changes tie on this, so the order doesn't tell whose version came first.
fn Tally.rank(self) -> (Int, Int, Str, Int, Bool) {
  (-@votes, @change.first, @change.words[..], @change.last, @change.needs_marks)
}

// The ranking is the same whichever relative wrote which version.
pub proof fn ranking_hides_who(versions: [List<Change>], swapped: [List<Change>]) {
  require is_permutation(versions, swapped)

  claim ranked(versions) == ranked(swapped)

  prove every tally in ranked(versions) { ranked(swapped).has(tally) }
  prove every tally in ranked(swapped) { ranked(versions).has(tally) }

  same_members_sorted(ranked(versions), ranked(swapped), (a, b) => a.rank() < b.rank())
}
