// Proves that an undo takes back its slip and nothing else, and leaves no mark on the records.
import ../lineage
import ../observations { Observation, Stamp }
import ../records { Record, records_of }
import ../relations { Relations, is_split_by, relations_of }
import ../slips { one_more_undo }
import ../standing { is_contested, is_shown, stands }
import ../survey { Survey }
import ../undo_step { UndoStep, can_undo }

// They have the same IDs, and show the very same observations.
spec fn are_alike(record: Record, other: Record) -> Bool {
  other.building == record.building
    and other.other_ids == record.other_ids
    and other.disputed_ids == record.disputed_ids
    and every each: Observation { other.shown.has(each) == record.shown.has(each) }
}

// The survey has the slip, and may have anything else. That no other has its id, or that of one
// before it, rests on the hash.
spec fn is_in(step: UndoStep, survey: Survey) -> Bool {
  can_undo(step.field())
    and survey.observations.has(step.slip)
    and every other in survey.observations { other.id != step.slip.id or other == step.slip }
    and every other in survey.observations {
      if step.older_ids.has(other.id) {
        other.building == step.slip.building and other.fact.field() == step.field()
      }
    }
}

// An entry that's undone straight away changes no record, whatever else the survey comes to hold.
pub proof fn undone_slip_changes_nothing(
  step: UndoStep,
  stamp: Stamp,
  without: Survey,
  slipped: Survey,
) {
  spec was = relations_of(without)
  spec now = relations_of(slipped)

  require can_undo(step.field()), not step.slip.is_undo()
  require every each in without.observations {
    each.id != step.slip.id and not each.saw.has(step.slip.id)
  }

  require slipped == without.merged([step.slip, step.observation(stamp)])

  claim identical(now.identities, was.identities)
  claim every record in records_of(without) {
    any other in records_of(slipped) { are_alike(record, other) }
  }

  claim every record in records_of(slipped) {
    any other in records_of(without) { are_alike(record, other) }
  }

  same_entries_count(step.slip, step.observation(stamp), without, slipped)
  prove every record in records_of(without) {
    any other in records_of(slipped) { are_alike(record, other) }
  } by {
    record_carries_over(record, without, slipped)
  }

  prove every record in records_of(slipped) {
    any other in records_of(without) { are_alike(record, other) }
  } by {
    record_carries_over(record, slipped, without)
  }
}

// An undo joins and separates nothing, and makes no entry lapse. Only one that the slip had made
// lapse applies again.
pub proof fn undo_changes_no_join(step: UndoStep, stamp: Stamp, survey: Survey, after: Survey) {
  spec was = relations_of(survey)
  spec now = relations_of(after)

  require is_in(step, survey), after == survey.merged([step.observation(stamp)])

  claim identical(now.identities, was.identities)
  claim every each in survey.observations {
    now.has_lapsed(each) == was.has_lapsed(each)
      or (was.has_lapsed(each) and is_split_by(each, step.slip))
  }

  relations.identities_stay(survey, after)
  one_more_undo(
    step.observation(stamp),
    survey.observations,
    was.slips,
    after.observations,
    now.slips,
  )

  relations.one_less_counts(step.slip, survey.observations, was, after.observations, now)
}

// Whatever has come in since the slip, an undo changes no other field, and no building that has
// none of its IDs. Nor does it change anything but the slip and what came before it, unless it
// makes an entry on a joined building apply again.
pub proof fn undo_leaves_the_rest(
  step: UndoStep,
  stamp: Stamp,
  survey: Survey,
  after: Survey,
  other: Observation,
) {
  spec was = relations_of(survey)
  spec now = relations_of(after)

  require is_in(step, survey), after == survey.merged([step.observation(stamp)])
  require other.fact.field() != step.field()
    or every id: Text {
      not step.slip.was_made_on(id) or was.name(id) != was.building_of(other)
    }
    or (other != step.slip
      and not was.slips.has_seen(step.slip, other.id)
      and not step.older_ids.has(other.id)
      and every each in survey.observations { now.has_lapsed(each) == was.has_lapsed(each) })

  claim stands(other, after.observations, now) == stands(other, survey.observations, was)

  undo_changes_no_join(step, stamp, survey, after)
  one_more_undo(
    step.observation(stamp),
    survey.observations,
    was.slips,
    after.observations,
    now.slips,
  )
  prove every id: Text { now.name(id) == was.name(id) }
  if survey.observations.has(other) {
    prove now.slips.counts(other) == was.slips.counts(other)

    prove every later in survey.observations {
      now.replaces(later, other) == was.replaces(later, other)
    }
  }
}

// Whatever has come in since, or comes later, the slip isn't shown, and it replaces nothing. Nor
// does its undo.
pub proof fn slip_and_undo_count_for_nothing(step: UndoStep, stamp: Stamp, after: Survey) {
  spec now = relations_of(after)

  require after.observations.has(step.observation(stamp))

  claim not is_shown(step.slip, after.observations, now)
  claim every other: Observation {
    not now.replaces(step.slip, other) and not now.replaces(step.observation(stamp), other)
  }
}

// ---- Lemmas, which only the proofs above rely on.

// The same entries count in both lists, and they replace each other in the same way.
spec fn count_alike(
  these: [Observation],
  ours: Relations,
  those: [Observation],
  theirs: Relations,
) -> Bool {
  identical(ours.identities, theirs.identities)
    and every each: Observation {
      (these.has(each) and ours.slips.counts(each))
        == (those.has(each) and theirs.slips.counts(each))
    }
    and every later: Observation {
      every earlier: Observation {
        if these.has(earlier) and ours.slips.counts(earlier) {
          (these.has(later) and ours.replaces(later, earlier))
            == (those.has(later) and theirs.replaces(later, earlier))
        }
      }
    }
}

// The second survey is the first with an entry and its undo, and nothing else had seen that entry.
spec fn is_undone_at_once(
  slip: Observation,
  undo: Observation,
  without: Survey,
  slipped: Survey,
) -> Bool {
  can_undo(slip.fact.field())
    and not slip.is_undo()
    and undo.fact == :undone(slip.fact.field())
    and undo.undoes(slip.id)
    and every each in without.observations { each.id != slip.id and not each.saw.has(slip.id) }
    and every each: Observation {
      slipped.observations.has(each)
        == (without.observations.has(each) or each == slip or each == undo)
    }
}

proof fn same_entries_count(
  slip: Observation,
  undo: Observation,
  without: Survey,
  slipped: Survey,
) {
  spec was = relations_of(without)
  spec now = relations_of(slipped)

  require is_undone_at_once(slip, undo, without, slipped)

  claim count_alike(without.observations, was, slipped.observations, now)
  claim count_alike(slipped.observations, now, without.observations, was)

  relations.identities_stay(without, slipped)
  prove identical(now.identities, was.identities)
  prove every id: Text { now.name(id) == was.name(id) }
  one_more_undo(undo, without.observations, was.slips, slipped.observations, now.slips)
  prove every each: Observation {
    (without.observations.has(each) and was.slips.counts(each))
      == (slipped.observations.has(each) and now.slips.counts(each))
  }

  prove every each in without.observations { now.has_lapsed(each) == was.has_lapsed(each) }
}

proof fn record_carries_over(record: Record, first: Survey, second: Survey) {
  spec ours = relations_of(first)
  spec theirs = relations_of(second)

  require count_alike(first.observations, ours, second.observations, theirs)
  require count_alike(second.observations, theirs, first.observations, ours)
  require records_of(first).has(record)

  claim any other in records_of(second) { are_alike(record, other) }

  prove every each: Observation {
    is_shown(each, first.observations, ours) == is_shown(each, second.observations, theirs)
  } by {
    is_shown_in_both(each, first.observations, ours, second.observations, theirs)
    is_shown_in_both(each, second.observations, theirs, first.observations, ours)
  }

  prove every each: Observation { ours.building_of(each) == theirs.building_of(each) }
  prove record.shown.has(record.shown[0])
  is_shown_in_both(record.shown[0], first.observations, ours, second.observations, theirs)
  prove any each in second.observations {
    stands(each, second.observations, theirs) and theirs.building_of(each) == record.building
  }

  prove every other in records_of(second) {
    if other.building == record.building { are_alike(record, other) }
  } by {
    prove every each: Observation { other.shown.has(each) == record.shown.has(each) }
  }
}

proof fn is_shown_in_both(
  shown: Observation,
  these: [Observation],
  ours: Relations,
  those: [Observation],
  theirs: Relations,
) {
  require count_alike(these, ours, those, theirs)

  claim if is_shown(shown, these, ours) { is_shown(shown, those, theirs) }

  prove every each: Observation {
    if stands(each, these, ours) { stands(each, those, theirs) }
  }

  if is_contested(shown, these, ours) {
    lineage.followers_are_closed(shown, these, ours)
    lineage.has_every_follower(lineage.followers(shown, these, ours), shown, those, theirs)
    prove every each: Observation { ours.building_of(each) == theirs.building_of(each) }
    prove is_contested(shown, those, theirs)
  }
}
