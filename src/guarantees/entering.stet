// Proves what an entry or a removal does to the records.
import ../edits { entries_for, is_entry, is_replaced_for_good }
import ../facts { Fact }
import ../identities
import ../lineage { follows, has_no_loops }
import ../observations { Observation, Stamp }
import ../records { Record, records_of }
import ../relations { Relations, relations_of }
import ../slips { counts_in }
import ../standing { is_contested, is_replaced, is_shown, stands }
import ../survey { Survey }

// The hash is what makes this true of an entry, so the proofs assume it.
spec fn has_new_id(entry: Observation, all: [Observation]) -> Bool {
  not entry.saw.has(entry.id) and every other in all { not other.saw.has(entry.id) }
}

// It isn't a decision, an undo or a slip. If it's on a joined building, its id is new.
spec fn is_ordinary(entry: Observation, all: [Observation]) -> Bool {
  not entry.is_decision()
    and counts_in(entry, all)
    and (entry.other_ids.is_empty() or has_new_id(entry, all))
}

// After an entry, nothing older stands in its field, and no other field or building has changed.
pub proof fn entry_replaces_its_field(
  survey: Survey,
  building: Str,
  fact: Fact,
  stamp: Stamp,
  entry: Observation,
  earlier: Observation,
) {
  spec was = relations_of(survey)
  spec after = survey.merged([entry])

  require was.name(building) == building, stands(earlier, survey.observations, was)
  require entries_for(survey, building, [fact], stamp) == [entry],
    is_ordinary(entry, survey.observations)

  claim stands(earlier, after.observations, relations_of(after))
    == (was.building_of(earlier) != building
      or earlier.fact.field() != fact.field()
      or fact is :note(_))

  entries_are_added(survey, building, [entry], after)
  only_its_field_is_replaced(
    entry,
    building,
    survey.observations,
    after.observations,
    relations_of(after),
    earlier,
  )
}

// The entry itself then stands, and its building's record gives it as an answer.
pub proof fn entry_stands(
  survey: Survey,
  building: Str,
  fact: Fact,
  stamp: Stamp,
  entry: Observation,
  after: Survey,
) {
  spec now = relations_of(after)

  require fact.is_finding(), relations_of(survey).name(building) == building
  require entries_for(survey, building, [fact], stamp) == [entry],
    has_new_id(entry, survey.observations)
  require after == survey.merged([entry])

  claim stands(entry, after.observations, now)
  claim any record in records_of(after) { record.building == building }
  claim every record in records_of(after) {
    if record.building == building { record.answers(fact.field()).has(fact) }
  }

  entries_are_added(survey, building, [entry], after)
  prove now.building_of(entry) == building
  prove every later in after.observations { not later.saw.has(entry.id) }
  prove stands(entry, after.observations, now)
  if fact is not :note(_) | :damage(_) {
    entry_settles(survey, building, fact, stamp, entry, after)
  }

  prove every record in records_of(after) {
    if record.building == building { record.answers(fact.field()).has(fact) }
  } by {
    prove record.shown.has(entry)
    prove fact is :note(_)
      or record.is_disputed(fact.field())
      or record.answers(fact.field())[0] == fact
  }
}

// Any entry settles its field, and leaves no other answer there. Clearing it leaves none at all.
pub proof fn entry_settles(
  survey: Survey,
  building: Str,
  fact: Fact,
  stamp: Stamp,
  entry: Observation,
  after: Survey,
) {
  spec now = relations_of(after)

  require fact is not :note(_), relations_of(survey).name(building) == building
  require if fact is :damage(_) { has_no_loops(survey.observations, now) }
  require entries_for(survey, building, [fact], stamp) == [entry],
    is_ordinary(entry, survey.observations)
  require after == survey.merged([entry])

  claim every record in records_of(after) {
    if record.building == building {
      not record.is_disputed(fact.field()) and every answer in record.answers(fact.field()) {
        answer == fact and fact is not :cleared(_)
      }
    }
  }

  entries_are_added(survey, building, [entry], after)
  only_the_entry_is_shown(entry, building, survey.observations, after.observations, now)
  prove every record in records_of(after) {
    if record.building == building {
      every each in record.shown {
        if each.fact.field() == fact.field() { each.fact == fact and fact is not :cleared(_) }
      }
    }
  }
}

// A removed building has no record, and nothing changes for any other.
pub proof fn removal_leaves_no_record(
  survey: Survey,
  removed: Record,
  stamp: Stamp,
  made: [Observation],
  after: Survey,
) {
  spec was = relations_of(survey)
  spec now = relations_of(after)

  require records_of(survey).has(removed)
  require made == entries_for(survey, removed.building, removed.removal(), stamp)
  require every entry in made { is_ordinary(entry, survey.observations) }
  require after == survey.merged(made)

  claim every each: Observation {
    stands(each, after.observations, now)
      == (stands(each, survey.observations, was) and was.building_of(each) != removed.building)
  }

  claim every record in records_of(after) { record.building != removed.building }

  identities.names_are_kept(was.identities, removed.shown[0].building)
  entries_are_added(survey, removed.building, made, after)
  prove every entry in made { entry.fact is :cleared(_) }
  prove every each in removed.shown {
    any entry in made { entry.fact.field() == each.fact.field() }
  }

  clearings_leave_nothing(made, removed.building, survey.observations, after.observations, now)
  prove every record in records_of(after) { record.building != removed.building } by {
    prove record.shown.has(record.shown[0])
  }
}

// ---- Lemmas, which only the proofs above rely on.

// The second list is the first with these entries, which are all in force on this building.
spec fn are_added(
  made: [Observation],
  building: Str,
  all: [Observation],
  more: [Observation],
  relations: Relations,
) -> Bool {
  relations.name(building) == building
    and every each: Observation { more.has(each) == (all.has(each) or made.has(each)) }
    and every entry in made {
      is_entry(entry, building, all, relations)
        and relations.slips.counts(entry)
        and not relations.has_lapsed(entry)
    }
}

proof fn entries_are_added(survey: Survey, building: Str, made: [Observation], after: Survey) {
  spec was = relations_of(survey)
  spec now = relations_of(after)

  require was.name(building) == building
  require every entry in made {
    is_ordinary(entry, survey.observations) and is_entry(entry, building, survey.observations, was)
  }

  require after == survey.merged(made)

  claim are_added(made, building, survey.observations, after.observations, now)
  claim every each: Observation {
    now.building_of(each) == was.building_of(each)
      and stands(each, survey.observations, now) == stands(each, survey.observations, was)
  }

  prove every entry in made { relations.fits(entry, survey, was) }
  relations.entries_change_no_join(survey, after)
  prove every id: Text { now.name(id) == was.name(id) }
  prove every later: Observation {
    every earlier: Observation { now.replaces(later, earlier) == was.replaces(later, earlier) }
  }

  prove every each: Observation {
    is_replaced_for_good(each, survey.observations, now)
      == is_replaced_for_good(each, survey.observations, was)
  }

  prove every entry in made { is_entry(entry, building, survey.observations, now) }
  prove every entry in made { not was.has_lapsed(entry) }
}

proof fn only_its_field_is_replaced(
  entry: Observation,
  building: Str,
  all: [Observation],
  more: [Observation],
  relations: Relations,
  earlier: Observation,
) {
  require are_added([entry], building, all, more, relations), stands(earlier, all, relations)

  claim stands(earlier, more, relations)
    == (relations.building_of(earlier) != building
      or earlier.fact.field() != entry.fact.field()
      or entry.fact is :note(_))

  prove stands(earlier, more, relations) == not relations.replaces(entry, earlier)
}

proof fn only_the_entry_is_shown(
  entry: Observation,
  building: Str,
  all: [Observation],
  more: [Observation],
  relations: Relations,
) {
  require are_added([entry], building, all, more, relations), entry.fact is not :note(_)
  require if entry.fact is :damage(_) { has_no_loops(all, relations) }

  claim every each: Observation {
    if is_shown(each, more, relations)
        and relations.building_of(each) == building
        and each.fact.field() == entry.fact.field() {
      each == entry and entry.fact is not :cleared(_)
    }
  }

  prove every each in more {
    if stands(each, more, relations)
        and relations.building_of(each) == building
        and each.fact.field() == entry.fact.field() {
      each == entry
    }
  }

  prove every each in more {
    if relations.building_of(each) == building and entry.fact.field() == :damage {
      not is_contested(each, more, relations)
    }
  } by {
    if entry.fact is :damage(_)
        and each.fact is :damage(_)
        and each != entry
        and relations.slips.counts(each) {
      rating_follows_the_rest(entry, building, all, more, relations, each)
    }
  }
}

proof fn rating_follows_the_rest(
  entry: Observation,
  building: Str,
  all: [Observation],
  more: [Observation],
  relations: Relations,
  earlier: Observation,
) {
  require are_added([entry], building, all, more, relations),
    entry.fact is :damage(_),
    has_no_loops(all, relations)
  require all.has(earlier), relations.building_of(earlier) == building, earlier.fact is :damage(_)
  require relations.slips.counts(earlier)

  claim follows(entry, earlier, more, relations)

  prove every latest in all {
    if relations.slips.counts(latest)
        and lineage.is_same_field(latest, earlier, relations)
        and not is_replaced(latest, all, relations) {
      relations.replaces(entry, latest)
    }
  }

  if all.first_where(each => relations.replaces(each, earlier)) is some(next) {
    lineage.ends_in_the_latest(earlier, next, all, relations)
    lineage.follows_in_more(earlier, all, more, relations)
    prove every latest in all {
      if follows(latest, earlier, all, relations)
          and lineage.is_same_field(latest, earlier, relations)
          and not is_replaced(latest, all, relations) {
        follows(entry, earlier, more, relations)
      }
    } by {
      lineage.follows_indirectly(entry, latest, earlier, more, relations)
    }
  }
}

proof fn clearings_leave_nothing(
  made: [Observation],
  building: Str,
  all: [Observation],
  more: [Observation],
  relations: Relations,
) {
  require are_added(made, building, all, more, relations)
  require every entry in made { entry.fact is :cleared(_) }
  require every each in all {
    if stands(each, all, relations) and relations.building_of(each) == building {
      any entry in made { entry.fact.field() == each.fact.field() }
    }
  }

  claim every each: Observation {
    stands(each, more, relations)
      == (stands(each, all, relations) and relations.building_of(each) != building)
  }

  claim every each: Observation {
    if is_shown(each, more, relations) { relations.building_of(each) != building }
  }

  prove every each in all {
    if stands(each, all, relations) and relations.building_of(each) == building {
      is_replaced(each, more, relations)
    }
  } by {
    prove not is_replaced_for_good(each, all, relations)
    prove every entry in made {
      if entry.fact.field() == each.fact.field() { relations.replaces(entry, each) }
    }
  }

  prove every entry in made {
    every each: Observation {
      if relations.replaces(entry, each) { relations.building_of(each) == building }
    }
  }
}
