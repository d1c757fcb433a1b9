// Proves that a wrong clock decides nothing. A clock is part of an observation's id, and so of the
// order of a survey, which is why that doesn't go without saying.
import ../clearings { is_set_aside }
import ../decisions { Pair, has_join, has_mark, join_stands, mark_stands }
import ../facts { Fact, Field }
import ../identities
import ../lineage { follows, follows_through }
import ../observations { Observation }
import ../records { Record, records_of }
import ../relations { Relations, is_split_by, lapses, relations_of }
import ../slips { counts_in, has_seen_in }
import ../standing { is_contested, is_shown, stands }
import ../survey { Survey }

// The two lists have the same entries, and each had seen the same others and has the same author.
// Each undo is of the same one of them. Their clocks, ids and salts may all differ.
spec fn are_same_entries(these: [Observation], those: [Observation]) -> Bool {
  these.size == those.size and every i in 0..these.size {
    these[i].building == those[i].building
      and these[i].other_ids == those[i].other_ids
      and these[i].fact == those[i].fact
      and these[i].stamp.author == those[i].stamp.author
      and (these[i].fact is not :undone(_)
        or any j in 0..these.size { these[i].undoes(these[j].id) })
      and every j in 0..these.size {
        these[i].saw.has(these[j].id) == those[i].saw.has(those[j].id)
          and these[i].undoes(these[j].id) == those[i].undoes(those[j].id)
      }
  }
}

spec fn holds(survey: Survey, entries: [Observation]) -> Bool {
  every each: Observation { survey.observations.has(each) == entries.has(each) }
}

// Whatever the clocks said, the same buildings have records, with the same IDs, the same disputes,
// the same worst damage and the same answers in the same order.
pub proof fn clocks_decide_nothing(
  first: Survey,
  these: [Observation],
  second: Survey,
  those: [Observation],
  record: Record,
  field: Field,
) {
  spec ours = relations_of(first)
  spec theirs = relations_of(second)

  require holds(first, these), holds(second, those), are_same_entries(these, those)
  require records_of(first).has(record)

  claim any other in records_of(second) { other.building == record.building }
  claim every other in records_of(second) {
    if other.building == record.building {
      other.other_ids == record.other_ids and other.disputed_ids == record.disputed_ids
    }
  }

  claim every other in records_of(second) {
    if other.building == record.building {
      other.is_disputed(field) == record.is_disputed(field)
        and other.answers(field) == record.answers(field)
        and other.worst_damage() == record.worst_damage()
    }
  }

  joins_agree(first, these, second, those)

  // Something stands for the building in the second survey too.
  prove record.shown.has(record.shown[0])
  counterpart_is_shown(first, these, ours, second, those, theirs, record.shown[0])
  prove any counterpart in second.observations {
    stands(counterpart, second.observations, theirs)
      and theirs.building_of(counterpart) == record.building
  }

  prove every other in records_of(second) {
    if other.building == record.building {
      other.is_disputed(field) == record.is_disputed(field)
        and other.answers(field) == record.answers(field)
        and other.worst_damage() == record.worst_damage()
    }
  } by {
    // Each record has all of the other's facts.
    facts_carry_over(first, these, ours, second, those, theirs, record, other)
    facts_carry_over(second, those, theirs, first, these, ours, other, record)
    only_facts_matter(record, other, field)
  }
}

// ---- Lemmas, which only the proofs above rely on.

// An entry's counterpart is the same entry under another clock. This says that the survey shows the
// same fact for the same building.
spec fn has_counterpart(survey: Survey, relations: Relations, each: Observation) -> Bool {
  any counterpart in survey.observations {
    counterpart.building == each.building
      and counterpart.fact == each.fact
      and is_shown(counterpart, survey.observations, relations)
  }
}

// The same IDs are one building, and the same entries count and replace each other.
spec fn have_same_effect(
  these: [Observation],
  ours: Relations,
  those: [Observation],
  theirs: Relations,
) -> Bool {
  identical(ours.identities, theirs.identities)
    and these.size == those.size
    and every i in 0..these.size { ours.slips.counts(these[i]) == theirs.slips.counts(those[i]) }
    and every i in 0..these.size {
      every j in 0..these.size {
        ours.replaces(these[i], these[j]) == theirs.replaces(those[i], those[j])
      }
    }
}

spec fn has_what_is_shown(record: Record, survey: Survey, relations: Relations) -> Bool {
  every each: Observation {
    record.shown.has(each)
      == (relations.building_of(each) == record.building
        and is_shown(each, survey.observations, relations))
  }
}

spec fn has_facts_of(record: Record, other: Record) -> Bool {
  every theirs in other.shown {
    any ours in record.shown { ours.fact == theirs.fact }
  }
}

proof fn joins_agree(first: Survey, these: [Observation], second: Survey, those: [Observation]) {
  spec ours = relations_of(first)
  spec theirs = relations_of(second)

  require holds(first, these), holds(second, those), are_same_entries(these, those)

  claim have_same_effect(these, ours, those, theirs)

  decisions_carry_over(first, these, second, those)
  decisions_carry_over(second, those, first, these)
  identities.only_decisions_matter(first.observations, second.observations)
  undos_carry_over(first, these, second, those)
  undos_carry_over(second, those, first, these)
  prove every i in 0..these.size { ours.has_lapsed(these[i]) == theirs.has_lapsed(those[i]) } by {
    counterpart_lapses(first, these, ours, second, those, theirs, i)
    counterpart_lapses(second, those, theirs, first, these, ours, i)
  }
}

proof fn decisions_carry_over(
  first: Survey,
  these: [Observation],
  second: Survey,
  those: [Observation],
) {
  require holds(first, these), holds(second, those), are_same_entries(these, those)

  claim every fact: Fact {
    if has_join(first.observations, fact) { has_join(second.observations, fact) }
  }

  claim every pair: Pair {
    if has_mark(first.observations, pair) { has_mark(second.observations, pair) }
  }

  prove every j in 0..these.size {
    first.observations.has(these[j]) and second.observations.has(those[j])
  }

  prove every each in second.observations { those.has(each) }
  prove every i in 0..these.size {
    if join_stands(these[i], first.observations) { join_stands(those[i], second.observations) }
  }

  prove every i in 0..these.size {
    every pair: Pair {
      if mark_stands(these[i], pair, first.observations) {
        mark_stands(those[i], pair, second.observations)
      }
    }
  }
}

proof fn counterpart_lapses(
  first: Survey,
  these: [Observation],
  ours: Relations,
  second: Survey,
  those: [Observation],
  theirs: Relations,
  i: Int,
) {
  require holds(first, these), holds(second, those), are_same_entries(these, those)
  require identical(ours.identities, theirs.identities)
  require every j in 0..these.size { ours.slips.counts(these[j]) == theirs.slips.counts(those[j]) }
  require 0 <= i < these.size

  claim if lapses(these[i], first.observations, ours.identities, ours.slips) {
    lapses(those[i], second.observations, theirs.identities, theirs.slips)
  }

  prove every j in 0..these.size { second.observations.has(those[j]) }
  prove every later in first.observations { these.has(later) }
  prove every j in 0..these.size {
    if is_split_by(these[i], these[j]) { is_split_by(those[i], those[j]) }
  }
}

proof fn undos_carry_over(
  first: Survey,
  these: [Observation],
  second: Survey,
  those: [Observation],
) {
  require holds(first, these), holds(second, those), are_same_entries(these, those)

  claim every i in 0..these.size {
    counts_in(these[i], first.observations) == counts_in(those[i], second.observations)
  }

  claim every i in 0..these.size {
    every j in 0..these.size {
      if has_seen_in(these[i], these[j].id, first.observations) {
        has_seen_in(those[i], those[j].id, second.observations)
      }
    }
  }

  prove every j in 0..these.size {
    first.observations.has(these[j]) and second.observations.has(those[j])
  }

  prove every undo in first.observations { these.has(undo) }
  prove every undo in second.observations { those.has(undo) }
}

proof fn facts_carry_over(
  first: Survey,
  these: [Observation],
  ours: Relations,
  second: Survey,
  those: [Observation],
  theirs: Relations,
  record: Record,
  other: Record,
) {
  require holds(first, these), holds(second, those), are_same_entries(these, those)
  require have_same_effect(these, ours, those, theirs)
  require has_what_is_shown(record, first, ours), has_what_is_shown(other, second, theirs)
  require record.building == other.building

  claim has_facts_of(other, record)

  prove every each in record.shown {
    any counterpart in other.shown { counterpart.fact == each.fact }
  } by {
    counterpart_is_shown(first, these, ours, second, those, theirs, each)
  }
}

proof fn counterpart_is_shown(
  first: Survey,
  these: [Observation],
  ours: Relations,
  second: Survey,
  those: [Observation],
  theirs: Relations,
  each: Observation,
) {
  require holds(first, these), holds(second, those), are_same_entries(these, those)
  require have_same_effect(these, ours, those, theirs)
  require is_shown(each, first.observations, ours)

  claim has_counterpart(second, theirs, each)

  if these.find_where(entry => entry == each) is some(i) {
    prove second.observations.has(those[i])
    if stands(each, first.observations, ours) {
      counterpart_stands(first, these, ours, second, those, theirs, i)
    } else {
      counterpart_is_set_aside(first, these, ours, second, those, theirs, i)
      prove every j in 0..these.size {
        if stands(these[j], first.observations, ours) {
          stands(those[j], second.observations, theirs)
        }
      } by {
        counterpart_stands(first, these, ours, second, those, theirs, j)
      }

      prove every j in 0..these.size { ours.building_of(these[j]) == theirs.building_of(those[j]) }
      prove every other in first.observations { these.has(other) }
      prove is_contested(those[i], second.observations, theirs)
    }
  }
}

proof fn counterpart_stands(
  first: Survey,
  these: [Observation],
  ours: Relations,
  second: Survey,
  those: [Observation],
  theirs: Relations,
  i: Int,
) {
  require holds(first, these), holds(second, those), are_same_entries(these, those)
  require have_same_effect(these, ours, those, theirs)
  require 0 <= i < these.size, stands(these[i], first.observations, ours)

  claim stands(those[i], second.observations, theirs)

  prove every j in 0..these.size { first.observations.has(these[j]) }
}

proof fn counterpart_is_set_aside(
  first: Survey,
  these: [Observation],
  ours: Relations,
  second: Survey,
  those: [Observation],
  theirs: Relations,
  i: Int,
) {
  require holds(first, these), holds(second, those), are_same_entries(these, those)
  require have_same_effect(these, ours, those, theirs)
  require 0 <= i < these.size, is_set_aside(these[i], first.observations, ours)

  claim is_set_aside(those[i], second.observations, theirs)

  prove every j in 0..these.size { second.observations.has(those[j]) }
  prove every later in first.observations { these.has(later) }
  prove every j in 0..these.size {
    every steps: lineage.Steps {
      if follows_through(those[j], those[i], second.observations, steps.count, theirs) {
        follows(these[j], these[i], first.observations, ours)
      }
    }
  } by {
    counterpart_follows(first, these, ours, second, those, theirs, i, j, steps.count)
  }
}

proof fn counterpart_follows(
  first: Survey,
  these: [Observation],
  ours: Relations,
  second: Survey,
  those: [Observation],
  theirs: Relations,
  i: Int,
  j: Int,
  count: Int,
) {
  require holds(first, these), holds(second, those), are_same_entries(these, those)
  require have_same_effect(these, ours, those, theirs)
  require 0 <= i < these.size, 0 <= j < these.size
  require follows_through(those[j], those[i], second.observations, count, theirs)
  decreases max(count, 0)

  claim follows(these[j], these[i], first.observations, ours)

  if count <= 0 {
    // This is the base of the induction.
    lineage.follows_directly(these[j], these[i], first.observations, ours)
  } else {
    prove every between in second.observations { those.has(between) }
    prove every k in 0..these.size {
      if theirs.replaces(those[j], those[k])
          and follows_through(those[k], those[i], second.observations, count - 1, theirs) {
        follows(these[j], these[i], first.observations, ours)
      }
    } by {
      counterpart_follows(first, these, ours, second, those, theirs, i, k, count - 1)
      lineage.follows_indirectly(these[j], these[k], these[i], first.observations, ours)
    }
  }
}

proof fn only_facts_matter(record: Record, other: Record, field: Field) {
  require has_facts_of(record, other), has_facts_of(other, record)
  require record.disputed_ids == other.disputed_ids

  claim other.is_disputed(field) == record.is_disputed(field)
  claim other.answers(field) == record.answers(field)
  claim other.worst_damage() == record.worst_damage()

  prove other.is_disputed(field) == record.is_disputed(field)

  if field == :notes or record.is_disputed(field) {
    prove every fact in record.answers(field) { other.answers(field).has(fact) }
    prove every fact in other.answers(field) { record.answers(field).has(fact) }
    same_members_sorted(
      other.answers(field),
      record.answers(field),
      (a, b) => a.sort_key() < b.sort_key(),
    )
  } else if other.answers(field).first() is some(a) and record.answers(field).first() is some(b) {
    // Each record gives the first of the facts that agree, and only equal facts tie.
    facts.keys_are_unique(a, b)
  }
}
