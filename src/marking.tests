import ../share/changes { across, at, needing_marks }
import ./dispute
import ./review { Review, what_stands }
import ./state { VersionText, practice_message, saved_with }

// Each relative has made one change, and has ticked the box if that's unmarked. No two have the
// same text, so none is lined up afresh.
fn one_each(changes: [Change], rulings: List<Ruling> = []) -> Review {
  versions = List.filled_by(changes.size, n => {
    saved_with(VersionText.of("{n}") else panic("it's short"), [changes[n]], changes[n].needs_marks)
  })

  Review(practice_message("si oja"), versions, rulings)
}

fn waiting(review: Review) -> List<List<Change>> {
  disputes = dispute.hearings(review).map(hearing => hearing.dispute)
  disputes.filter(it => it.decision is :undecided).map(it => it.options)
}

const si = needing_marks(at(2, "si"))

test "an unmarked change waits, even if it's alone and however many make it" {
  review = one_each(List.filled(each(1, 3), si))
  expect what_stands(review).is_empty() and waiting(review) == [[si]]
  expect waiting(one_each([needing_marks(across(1, 3, "soja"))]))
    == [[needing_marks(across(1, 3, "soja"))]]
}

test "it takes the one marking that others have, in any order" {
  words = each("sí", "si")
  changes = [si, at(2, words), at(2, words)]
  review = one_each(if each(false, true) { changes.reversed() } else { changes.map(it => it) })
  expect what_stands(review) == [(words, 3)] and waiting(review).is_empty()
}

test "it takes neither of two markings, nor one from another place" {
  expect waiting(one_each([si, at(2, "sí"), at(2, "si")])) == [[at(2, "si"), si, at(2, "sí")]]
  expect what_stands(one_each([si, at(4, "sí")])) == [("sí", 1)]
  expect marked(needing_marks(at(1, "soja")), [], [across(1, 3, "sọ́jà")]).needs_marks
}

test "a ruling's marks come first, even if it has lapsed or nobody else has them" {
  ruling = Ruling { spot: 2, options: [si, at(2, "sí")], choice: at(2, "sí") }
  expect what_stands(one_each([si], [ruling])) == [("sí", 1)]
  expect waiting(one_each([si, at(2, "sì")], [ruling])) == [[at(2, "sì"), at(2, "sí")]]
}

test "of several rulings, it takes the earliest that chose a match" {
  options: List<Change> = [across(1, 3, "sọ́jà"), across(1, 3, "sójà"), at(1, "sí")]
  later = Ruling { spot: 3, options, choice: across(1, 3, "sójà") }
  for (choice, expected) in [(across(1, 3, "sọ́jà"), "sọ́jà"), (at(1, "sí"), "sójà")] {
    earlier = Ruling { spot: 1, options, choice }
    expect marked(needing_marks(across(1, 3, "soja")), [later, earlier], [])
      == across(1, 3, expected)
  }
}

test "a ruling lapses for an unmarked change only if the elder saw nothing that matches it" {
  ruling = Ruling { spot: 2, options: [at(2, "ní"), at(2, "sí")], choice: at(2, "sí") }
  expect what_stands(one_each([at(2, "sí"), needing_marks(at(2, "ni"))], [ruling])) == [("sí", 1)]
  expect what_stands(one_each([at(2, "sí"), needing_marks(at(2, "ti"))], [ruling])).is_empty()
}

test "every marking of one that was turned down waits for the elder again" {
  choice: Change? = each(none, some(at(2, "ní")))
  review = one_each([si, at(2, "sí")], [Ruling { spot: 2, options: [at(2, "ní"), si], choice }])
  expect what_stands(review).is_empty() and waiting(review) == [[at(2, "sí")]]
}

test "giving it marks doesn't turn down a marking that she never saw" {
  ruling = Ruling { spot: 2, options: [si, at(2, "sí")], choice: at(2, "sí") }
  expect what_stands(one_each([at(2, "sì")], [ruling])) == [("sì", 1)]
}
