// Where an unmarked change gets its marks. That's worked out from today's versions and rulings each
// time, and is never saved.
import ../share/changes { Change }
import ./review { Ruling }

// The change that a relative counts as making. `typed` has the changes in all the versions.
pub fn marked(change: Change, rulings: [Ruling], typed: [Change]) -> Change {
  claim result.matches(change)
  claim if not change.needs_marks { result == change }

  // An elder's marks come first, and the earliest word's if there are several.
  claim every ruling in rulings {
    if change.needs_marks and ruling.gives_marks_to(change) {
      any earliest in rulings {
        earliest.gives_marks_to(change)
          and earliest.spot <= ruling.spot
          and earliest.choice == result
      }
    }
  }

  // Failing those, it takes the unticked versions' marks just if they all agree.
  claim if change.needs_marks and not rulings.any(ruling => ruling.gives_marks_to(change)) {
    (result == change or is_only_marking(result, change, typed)) and every other in typed {
      if is_only_marking(other, change, typed) { result == other }
    }
  }

  if not change.needs_marks { return change }
  if source_of(change, rulings) is some(ruling) and ruling.choice is some(chosen) { return chosen }

  markings = typed.filter(other => not other.needs_marks and other.matches(change))
  one = markings.first() else return change
  if markings.all(other => other == one) { one } else { change }
}

// The ruling that an unmarked change takes its marks from. It may have lapsed.
pub fn source_of(change: Change, rulings: [Ruling]) -> Ruling? {
  rulings.filter(ruling => ruling.gives_marks_to(change)).min_by(ruling => ruling.spot)
}

spec fn is_only_marking(marking: Change, change: Change, typed: [Change]) -> Bool {
  typed.has(marking)
    and not marking.needs_marks
    and marking.matches(change)
    and every other in typed {
      other.needs_marks or not other.matches(change) or other == marking
    }
}
