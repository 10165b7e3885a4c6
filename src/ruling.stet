// An elder's decision on one word, and what it says about each change there.
import ../share/changes { Change, Spot, are_matching }

// She decided between `options`. `choice` is none if the learner's own word is to stay.
pub data Ruling {
  spot: Spot,
  options: List<Change>,
  choice: Change?,
  relatives_differed: Bool = true,  // They always had, before a change could need marks.
} where choice?.needs_marks != true

// An unmarked change isn't new to an elder who was shown a matching one.
pub spec fn is_known_to(ruling: Ruling, change: Change) -> Bool {
  ruling.options.has(change)
    or (change.needs_marks and any option in ruling.options { are_matching(option, change) })
}

pub fn Ruling.has_seen(self, change: Change) -> Bool {
  claim result == is_known_to(self, change)

  @options.any(option => option == change or (change.needs_marks and option.matches(change)))
}

// The elder saw this change and didn't choose it, or it's a marking of an unmarked one that she saw
// and didn't mark.
pub spec fn is_turned_down_by(ruling: Ruling, change: Change) -> Bool {
  (ruling.options.has(change) and ruling.choice != change)
    or (not has_matching_choice(ruling, change)
      and any option in ruling.options { option.needs_marks and are_matching(option, change) })
}

pub fn Ruling.turns_down(self, change: Change) -> Bool {
  claim result == is_turned_down_by(self, change)

  if @options.has(change) { return @choice != change }
  @options.any(option => option.needs_marks and option.matches(change))
    and not @chose_match_of(change)
}

pub spec fn has_matching_choice(ruling: Ruling, change: Change) -> Bool {
  ruling.choice is some(chosen) and are_matching(chosen, change)
}

pub fn Ruling.chose_match_of(self, change: Change) -> Bool {
  claim result == has_matching_choice(self, change)

  @choice is some(chosen) and chosen.matches(change)
}

pub spec fn has_one_for_each_spot(rulings: [Ruling]) -> Bool {
  every one in rulings {
    every other in rulings { one.spot != other.spot or one == other }
  }
}
