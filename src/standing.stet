// Works out which of a survey's observations stand, and which are shown.
import ./clearings { clearings_of, is_set_aside }
import ./facts { Field, conflict }
import ./lineage
import ./observations { Id, Observation }
import ./relations { Relations }

// Unless it's undone, this is the only way that an observation stops standing. The clock has no
// part in it.
pub spec fn is_replaced(earlier: Observation, all: [Observation], relations: Relations) -> Bool {
  any later in all { relations.replaces(later, earlier) }
}

pub spec fn stands(observation: Observation, all: [Observation], relations: Relations) -> Bool {
  all.has(observation)
    and observation.fact.is_finding()
    and relations.slips.counts(observation)
    and not is_replaced(observation, all, relations)
}

// A rating that's set aside is contested while a differing one stands.
pub spec fn is_contested(rating: Observation, all: [Observation], relations: Relations) -> Bool {
  all.has(rating)
    and rating.fact is :damage(_)
    and relations.slips.counts(rating)
    and is_set_aside(rating, all, relations)
    and any other in all {
      stands(other, all, relations)
        and relations.building_of(other) == relations.building_of(rating)
        and conflict(rating.fact, other.fact)
    }
}

pub spec fn is_shown(observation: Observation, all: [Observation], relations: Relations) -> Bool {
  stands(observation, all, relations) or is_contested(observation, all, relations)
}

pub fn shown_in(all: [Observation], relations: Relations) -> List<Observation> {
  claim every each: Observation { result.has(each) == is_shown(each, all, relations) }

  var shown = unreplaced(all, relations)
  shown.retain(each => each.fact.is_finding() and relations.slips.counts(each))
  shown.append(contested(all, relations))
  shown
}

// Returns the observations that none of the others replaces.
pub fn unreplaced(all: [Observation], relations: Relations) -> List<Observation> {
  claim every observation: Observation {
    result.has(observation)
      == (all.has(observation) and not is_replaced(observation, all, relations))
  }

  // One set is by the ID that a building goes by now, and the other by the one in the entry.
  var seen = Set<(Text, Field, Id)>(), seen_by_lapsed = Set<(Text, Field, Id)>()
  for at, later in all {
    invariant every each: Observation {
      is_replaced(each, all[..at], relations)
        == (seen.has((relations.building_of(each), each.fact.field(), each.id))
          or (relations.has_lapsed(each)
            and seen_by_lapsed.has((each.building, each.fact.field(), each.id))))
    }

    named = relations.slips.seen_by(later)
    if relations.has_lapsed(later) {
      seen_by_lapsed.extend(named.map(id => (copy later.building, later.fact.field(), copy id)))
    } else {
      seen.extend(named.map(id => (copy relations.building_of(later), later.fact.field(), copy id)))
    }
  }

  all.filter(
    each => not seen.has((relations.building_of(each), each.fact.field(), each.id))
      and not (relations.has_lapsed(each)
        and seen_by_lapsed.has((each.building, each.fact.field(), each.id)))
  )
}

fn contested(all: [Observation], relations: Relations) -> List<Observation> {
  claim every each: Observation { result.has(each) == is_contested(each, all, relations) }

  // Few buildings have had their damage cleared, so it's much quicker to look at only those.
  cleared = Set.of(
    all.filter(each => each.fact == :cleared(:damage)).map(each => copy relations.building_of(each))
  )
  groups = by_building(
    all.filter(each => each.fact.field() == :damage and cleared.has(relations.building_of(each))),
    relations,
  )
  var found = List<Observation>()
  for building, entries in groups {
    invariant every each: Observation {
      found.has(each)
        == (is_contested(each, all, relations)
          and groups.has(relations.building_of(each))
          and not _rest.has(relations.building_of(each)))
    }

    prove every each: Observation {
      entries.has(each)
        == (all.has(each)
          and relations.building_of(each) == building
          and each.fact.field() == :damage)
    }

    prove every each: Observation {
      is_contested(each, entries, relations)
        == (is_contested(each, all, relations) and relations.building_of(each) == building)
    } by {
      contested_in_its_field(each, building, entries, all, relations)
    }

    found.append(contested_among(entries, relations))
  }

  prove every each: Observation {
    if is_contested(each, all, relations) { groups.has(relations.building_of(each)) }
  } by {
    // Whatever had seen a rating that's set aside is a clearing, so no building was missed.
    prove every later in all {
      if relations.replaces(later, each) {
        later.fact == :cleared(:damage) and cleared.has(relations.building_of(each))
      }
    } by {
      lineage.follows_directly(later, each, all, relations)
    }
  }

  found
}

// This is slow on a long list, so it's given one building's damage at a time.
fn contested_among(all: [Observation], relations: Relations) -> List<Observation> {
  claim every each: Observation { result.has(each) == is_contested(each, all, relations) }

  standing = unreplaced(all, relations)
    .filter(each => each.fact.is_finding() and relations.slips.counts(each))
  prove every other: Observation { standing.has(other) == stands(other, all, relations) }
  all.filter(
    each => each.fact is :damage(_)
      and relations.slips.counts(each)
      and standing.any(
        other => relations.building_of(other) == relations.building_of(each)
          and conflict(each.fact, other.fact)
      )
      and not clearings_of(each, all, relations).is_empty()
  )
}

pub fn by_building(all: [Observation], relations: Relations) -> Map<Text, List<Observation>> {
  claim every each in all { result.has(relations.building_of(each)) }
  claim every building, group in result {
    not group.is_empty() and every each: Observation {
      group.has(each) == (all.has(each) and relations.building_of(each) == building)
    }
  }

  all.group_by(each => copy relations.building_of(each))
}

proof fn contested_in_its_field(
  rating: Observation,
  building: Str,
  entries: [Observation],
  all: [Observation],
  relations: Relations,
) {
  require every each: Observation {
    entries.has(each)
      == (all.has(each)
        and relations.building_of(each) == building
        and each.fact.field() == :damage)
  }

  claim is_contested(rating, entries, relations)
    == (is_contested(rating, all, relations) and relations.building_of(rating) == building)

  if relations.building_of(rating) == building and rating.fact is :damage(_) {
    lineage.field_is_enough(rating, entries, all, relations)

    prove every other in entries {
      stands(other, entries, relations) == stands(other, all, relations)
    }
  }
}
