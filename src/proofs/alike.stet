// The lemmas for alike.stet's claims.
part of alike

// Any two versions that have to be lined up alike have the same leader.
proof fn led_together(one: VersionWords, other: VersionWords, all: [VersionWords]) {
  require all.has(one), all.has(other), one.leaves_marks, bare_words(one) == bare_words(other)
  require leader_of(one, all) returns _, leader_of(other, all) returns _
  require other.leaves_marks or every rival in all {
    if not rival.leaves_marks and bare_words(rival) == bare_words(one) { rival == other }
  }

  claim leader_of(one, all) == leader_of(other, all)
}

spec fn bare_words(own: VersionWords) -> [Int] { marks.bare_signs_spec(own.keys.join(" ")) }

spec fn are_leaders(leaders: [Int], versions: [Version], written: Message) -> Bool {
  leaders.size == versions.size
    and (every at, leader in leaders {
      0 <= leader < versions.size
        and bare(versions[leader], written) == bare(versions[at], written)
        and (versions[at].leaves_marks
          or (not versions[leader].leaves_marks
            and keys_of(versions[leader], written) == keys_of(versions[at], written)))
    })
    and every i, one in versions {
      every j, other in versions {
        if go_together(one, other, versions, written) { leaders[i] == leaders[j] }
      }
    }
}

// Versions are alike if any two with the same leader are.
proof fn alike_if_led(versions: [Version], lined: [Version], leaders: [Int], written: Message) {
  require are_leaders(leaders, versions, written), lined.size == versions.size
  require every at, version in versions {
    lined[at].text == version.text and lined[at].leaves_marks == version.leaves_marks
  }

  require every i, one in lined {
    every j, other in lined {
      if leaders[i] == leaders[j] and (one.leaves_marks or not other.leaves_marks) {
        has_changes_of(one, other, written)
      }
    }
  }

  claim are_alike(lined, written)

  prove every i, one in lined {
    every j, other in lined {
      if go_together(one, other, lined, written) {
        go_together(versions[i], versions[j], versions, written)
      }
    }
  }
}
