// The lemmas for settling.stet's claims.
part of settling

// `after` differs from `before` only in having this decision saved at the dispute's words.
spec fn is_recorded(before: Review, after: Review, dispute: Dispute, choice: Change?) -> Bool {
  (every own in before.suggested { after.suggested.has(own) })
    and (every own in after.suggested { before.suggested.has(own) })
    and (every ruling in before.rulings { dispute.has(ruling.spot) or after.rulings.has(ruling) })
    and (every ruling in after.rulings {
      if dispute.has(ruling.spot) {
        is_on(ruling, dispute, choice)
      } else {
        before.rulings.has(ruling)
      }
    })
}

// The ruling makes this choice, and has seen it and all the dispute's options.
spec fn is_on(ruling: Ruling, dispute: Dispute, choice: Change?) -> Bool {
  ruling.choice == choice
    and (if choice is some(chosen) { ruling.options.has(chosen) })
    and every option in dispute.options { ruling.options.has(option) }
}

// Someone makes this change, or an unmarked one that will become it once it's chosen here.
spec fn can_choose(change: Change, dispute: Dispute, review: Review) -> Bool {
  change.first <= dispute.first
    and dispute.last <= change.last
    and any own in review.suggested { will_become(own, change, dispute, review) }
}

spec fn will_become(own: Change, change: Change, dispute: Dispute, review: Review) -> Bool {
  review.counts_as(own, change)
    or (own.needs_marks and are_matching(own, change) and every ruling in review.rulings {
      ruling.spot >= dispute.first or not marking.gives_marks(ruling, own)
    })
}

proof fn option_can_be_chosen(change: Change, dispute: Dispute, review: Review) {
  require is_complete(dispute, review), dispute.options.has(change)

  claim can_choose(change, dispute, review)

  prove are_options_at(dispute.options, review, dispute.first)
  prove are_options_at(dispute.options, review, dispute.last)
}

proof fn marking_can_be_chosen(change: Change, marked: Change, dispute: Dispute, review: Review) {
  require is_complete(dispute, review), dispute.options.has(change), are_matching(marked, change)
  require change.needs_marks or has_marks_from(dispute, change, review)

  claim can_choose(marked, dispute, review)

  option_can_be_chosen(change, dispute, review)
}

proof fn choice_is_offered(
  before: Review,
  after: Review,
  dispute: Dispute,
  chosen: Change,
  ruling: Ruling,
) {
  require is_recorded(before, after, dispute, some(chosen)), can_choose(chosen, dispute, before)
  require after.rulings.has(ruling), dispute.has(ruling.spot)

  claim after.offers(chosen)

  prove every own in before.suggested {
    if will_become(own, chosen, dispute, before) { after.counts_as(own, chosen) }
  } by {
    becomes_choice(before, after, dispute, chosen, ruling, own)
  }

  prove every own in after.suggested {
    if after.counts_as(own, chosen) { after.offers(chosen) }
  } by {
    marking.becomes_just_one(own, after.rulings, after.suggested)
  }
}

proof fn becomes_choice(
  before: Review,
  after: Review,
  dispute: Dispute,
  chosen: Change,
  ruling: Ruling,
  own: Change,
) {
  require is_recorded(before, after, dispute, some(chosen)),
    will_become(own, chosen, dispute, before)
  require after.rulings.has(ruling), dispute.has(ruling.spot), chosen.covers(ruling.spot)

  claim after.counts_as(own, chosen)

  if not own.needs_marks { return }
  prove marking.gives_marks(ruling, own)
  source =
    after.rulings.filter(it => marking.gives_marks(it, own)).min_by(it => it.spot) else return
  prove marking.is_source(source, own, after.rulings)
  if dispute.has(source.spot) { return }
  prove source.spot < dispute.first
  prove marking.is_source(source, own, before.rulings)
}

proof fn nothing_is_new(
  before: Review,
  after: Review,
  dispute: Dispute,
  choice: Change?,
  ruling: Ruling,
  own: Change,
) {
  require is_recorded(before, after, dispute, choice), is_complete(dispute, before)
  require after.rulings.has(ruling),
    dispute.has(ruling.spot),
    not brings_other_marks(after, dispute, ruling.spot)
  require after.suggested.has(own), own.covers(ruling.spot)

  claim every change: Change {
    if after.counts_as(own, change) { is_known_to(ruling, change) }
  }

  prove are_options_at(dispute.options, before, ruling.spot)
  prove any option in dispute.options { before.counts_as(own, option) }
  prove every change: Change {
    if after.counts_as(own, change) and after.suggested.has(change) {
      dispute.options.has(change) or change.needs_marks
    }
  }

  prove every source in after.rulings {
    if own.needs_marks and marking.gives_marks(source, own) and source.choice is some(chosen) {
      ruling.options.has(chosen)
    }
  }
}

spec fn is_in_force_at(dispute: Dispute, review: Review) -> Bool {
  every ruling in review.rulings {
    if dispute.has(ruling.spot) and not brings_other_marks(review, dispute, ruling.spot) {
      review.is_in_force(ruling)
    }
  }
}

proof fn takes_effect(before: Review, after: Review, dispute: Dispute, choice: Change?) {
  require is_recorded(before, after, dispute, choice), is_complete(dispute, before)
  require if choice is some(chosen) { can_choose(chosen, dispute, before) }

  claim is_in_force_at(dispute, after)

  prove every ruling in after.rulings {
    if dispute.has(ruling.spot) and not brings_other_marks(after, dispute, ruling.spot) {
      after.is_in_force(ruling)
    }
  } by {
    if choice is some(chosen) { choice_is_offered(before, after, dispute, chosen, ruling) }
    prove every own in after.suggested {
      if own.covers(ruling.spot) {
        every change: Change {
          if after.counts_as(own, change) { is_known_to(ruling, change) }
        }
      }
    } by {
      nothing_is_new(before, after, dispute, choice, ruling, own)
    }
  }
}

spec fn is_open_to(
  decision: Decision,
  dispute: Dispute,
  review: Review,
  db: State,
  message_id: Str,
) -> Bool {
  access.is_review_of(review, db, message_id)
    and is_complete(dispute, review)
    and if decision is :choose(change) {
      not change.needs_marks and can_choose(change, dispute, review)
    }
}

proof fn saved_takes_effect(
  before: Review,
  earlier: State,
  db: State,
  message_id: Str,
  dispute: Dispute,
  decision: Decision,
) {
  require is_open_to(decision, dispute, before, earlier, message_id)
  require changes_only(dispute, db, earlier, message_id)
  require every spot in dispute.first..=dispute.last {
    match access.saved_ruling(db, message_id, spot) {
      none => decision is :undecided or not dispute.is_settled_at(spot)
      some(ruling) => decision is not :undecided
        and dispute.is_settled_at(spot)
        and is_on(ruling, dispute, decision.choice())
    }
  }

  claim is_decided(decision, db, message_id, dispute)

  prove every after: Review {
    if access.is_review_of(after, db, message_id) { is_in_force_at(dispute, after) }
  } by {
    prove is_recorded(before, after, dispute, decision.choice())
    takes_effect(before, after, dispute, decision.choice())
  }
}
