// Proves that a wrong clock decides nothing. A clock is part of an observation's id, and so of the
// order of a survey, which is why that doesn't go without saying.
import ./clearings { is_set_aside, survives }
import ./facts { Fact, Field }
import ./joins { joins_of }
import ./lineage { follows, follows_through }
import ./observations { Observation }
import ./records { Record, is_contested, is_replaced, is_shown, records_of, stands }
import ./survey { Survey }

// The two lists have the same entries, and each had seen the same others and has the same author.
// Their clocks, ids and salts may all differ.
pub spec fn are_same_entries(these: [Observation], those: [Observation]) -> Bool {
  these.size == those.size and every i in 0..these.size {
    these[i].building == those[i].building
      and these[i].other_ids == those[i].other_ids
      and these[i].fact == those[i].fact
      and these[i].stamp.author == those[i].stamp.author
      and every j in 0..these.size {
        these[i].saw.has(these[j].id) == those[i].saw.has(those[j].id)
      }
  }
}

pub spec fn holds(survey: Survey, entries: [Observation]) -> Bool {
  every each: Observation { survey.observations.has(each) == entries.has(each) }
}

// The same fact is shown for the same building in the survey.
spec fn has_twin(survey: Survey, each: Observation) -> Bool {
  any twin in survey.observations {
    twin.building == each.building
      and twin.fact == each.fact
      and is_shown(twin, survey.observations, joins_of(survey))
  }
}

spec fn has_facts_of(record: Record, other: Record) -> Bool {
  every theirs in other.shown {
    any ours in record.shown { ours.fact == theirs.fact }
  }
}

// Whatever the clocks said, the same buildings have records, with the same disputes, the same worst
// damage and the same answers in the same order.
pub proof fn clocks_decide_nothing(
  first: Survey,
  these: [Observation],
  second: Survey,
  those: [Observation],
  record: Record,
  field: Field,
) {
  require holds(first, these), holds(second, those), are_same_entries(these, those)
  require records_of(first).has(record)

  claim any other in records_of(second) { other.building == record.building }
  claim every other in records_of(second) {
    if other.building == record.building {
      other.is_disputed(field) == record.is_disputed(field)
        and other.answers(field) == record.answers(field)
        and other.worst_damage() == record.worst_damage()
    }
  }

  prove every each in record.shown { has_twin(second, each) } by {
    twin_is_shown(first, these, second, those, each)
  }

  prove every other in records_of(second) {
    if other.building == record.building {
      other.is_disputed(field) == record.is_disputed(field)
        and other.answers(field) == record.answers(field)
        and other.worst_damage() == record.worst_damage()
    }
  } by {
    // Each record has all of the other's facts.
    facts_carry_over(first, these, second, those, record, other)
    facts_carry_over(second, those, first, these, other, record)
    only_facts_matter(record, other, field)
  }
}

proof fn facts_carry_over(
  first: Survey,
  these: [Observation],
  second: Survey,
  those: [Observation],
  record: Record,
  other: Record,
) {
  require holds(first, these), holds(second, those), are_same_entries(these, those)
  require records_of(first).has(record), records_of(second).has(other)
  require record.building == other.building

  claim has_facts_of(other, record)

  prove every each in record.shown {
    any ours in other.shown { ours.fact == each.fact }
  } by {
    twin_is_shown(first, these, second, those, each)
    prove every twin in second.observations {
      if twin.building == each.building and is_shown(twin, second.observations, joins_of(second)) {
        other.shown.has(twin)
      }
    }
  }
}

proof fn twin_is_shown(
  first: Survey,
  these: [Observation],
  second: Survey,
  those: [Observation],
  each: Observation,
) {
  require holds(first, these), holds(second, those), are_same_entries(these, those)
  require is_shown(each, first.observations, joins_of(first))

  claim has_twin(second, each)

  if these.find_where(entry => entry == each) is some(i) {
    prove second.observations.has(those[i])
    if stands(each, first.observations, joins_of(first)) {
      twin_stands(first, these, second, those, i)
    } else {
      twin_is_set_aside(first, these, second, those, i)
      prove every j in 0..these.size {
        if stands(these[j], first.observations, joins_of(first)) {
          stands(those[j], second.observations, joins_of(second))
        }
      }

      prove is_contested(those[i], second.observations, joins_of(second))
    }
  }
}

proof fn twin_stands(
  first: Survey,
  these: [Observation],
  second: Survey,
  those: [Observation],
  i: Int,
) {
  require holds(first, these), holds(second, those), are_same_entries(these, those)
  require 0 <= i < these.size, stands(these[i], first.observations, joins_of(first))

  claim stands(those[i], second.observations, joins_of(second))

  prove every j in 0..these.size { first.observations.has(these[j]) }
  prove every later in second.observations { those.has(later) }
}

proof fn twin_is_set_aside(
  first: Survey,
  these: [Observation],
  second: Survey,
  those: [Observation],
  i: Int,
) {
  require holds(first, these), holds(second, those), are_same_entries(these, those)
  require 0 <= i < these.size, is_set_aside(these[i], first.observations, joins_of(first))

  claim is_set_aside(those[i], second.observations, joins_of(second))

  prove every j in 0..these.size { second.observations.has(those[j]) }
  prove every later in first.observations { these.has(later) }
  prove every j in 0..these.size {
    every steps: lineage.Steps {
      if follows_through(those[j], those[i], second.observations, steps.count, joins_of(second)) {
        follows(these[j], these[i], first.observations, joins_of(first))
      }
    }
  } by {
    twin_follows(first, these, second, those, i, j, steps.count)
  }
}

proof fn twin_follows(
  first: Survey,
  these: [Observation],
  second: Survey,
  those: [Observation],
  i: Int,
  j: Int,
  count: Int,
) {
  require holds(first, these), holds(second, those), are_same_entries(these, those)
  require 0 <= i < these.size, 0 <= j < these.size
  require follows_through(those[j], those[i], second.observations, count, joins_of(second))
  decreases max(count, 0)

  claim follows(these[j], these[i], first.observations, joins_of(first))

  if count <= 0 {
    lineage.follows_directly(these[j], these[i], first.observations, joins_of(first))
  } else {
    prove every between in second.observations { those.has(between) }
    prove every k in 0..these.size {
      if joins_of(second).replaces(those[j], those[k])
          and follows_through(
            those[k],
            those[i],
            second.observations,
            count - 1,
            joins_of(second),
          ) {
        follows(these[j], these[i], first.observations, joins_of(first))
      }
    } by {
      twin_follows(first, these, second, those, i, k, count - 1)
      lineage.follows_indirectly(these[j], these[k], these[i], first.observations, joins_of(first))
    }
  }
}

proof fn only_facts_matter(record: Record, other: Record, field: Field) {
  require has_facts_of(record, other), has_facts_of(other, record)

  claim other.is_disputed(field) == record.is_disputed(field)
  claim other.answers(field) == record.answers(field)
  claim other.worst_damage() == record.worst_damage()

  prove other.is_disputed(field) == record.is_disputed(field)

  if field == :notes or record.is_disputed(field) {
    same_members_sorted(
      other.answers(field),
      record.answers(field),
      (a, b) => a.sort_key() < b.sort_key(),
    )
  } else if other.answers(field).first() is some(a) and record.answers(field).first() is some(b) {
    // Each record gives the first of the facts that agree, and only equal facts tie.
    facts.keys_are_unique(a, b)
  }
}
