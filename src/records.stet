// Works out from a survey what's currently known about each building.
import ./clearings { clearings_of, is_set_aside }
import ./facts { Damage, Fact, Field, conflict }
import ./identities { identities_of }
import ./ids
import ./lineage
import ./observations { Id, Observation }
import ./relations { Relations, relations_of }
import ./survey { Survey }

pub data Record {
  // The ID that it goes by.
  building: Text,
  other_ids: List<Text>,
  // If its identity is disputed, all the IDs in that dispute.
  disputed_ids: List<Text>,
  // The observations that stand, and any cleared rating that one of those differs from.
  shown: List<Observation>,
}

// Unless it's undone, this is the only way that an observation stops standing. The clock has no
// part in it.
pub spec fn is_replaced(earlier: Observation, all: [Observation], relations: Relations) -> Bool {
  any later in all { relations.replaces(later, earlier) }
}

pub spec fn stands(observation: Observation, all: [Observation], relations: Relations) -> Bool {
  all.has(observation)
    and observation.fact.is_finding()
    and relations.slips.counts(observation)
    and not is_replaced(observation, all, relations)
}

// A rating that's set aside is contested while a differing one stands.
pub spec fn is_contested(rating: Observation, all: [Observation], relations: Relations) -> Bool {
  all.has(rating)
    and rating.fact is :damage(_)
    and relations.slips.counts(rating)
    and is_set_aside(rating, all, relations)
    and any other in all {
      stands(other, all, relations)
        and relations.building_of(other) == relations.building_of(rating)
        and conflict(rating.fact, other.fact)
    }
}

pub spec fn is_shown(observation: Observation, all: [Observation], relations: Relations) -> Bool {
  stands(observation, all, relations) or is_contested(observation, all, relations)
}

// Returns the observations that none of the others replaces.
pub fn unreplaced(all: [Observation], relations: Relations) -> List<Observation> {
  claim every observation: Observation {
    result.has(observation)
      == (all.has(observation) and not is_replaced(observation, all, relations))
  }

  // One set is by the ID that a building goes by now, and the other by the one in the entry.
  var seen = Set<(Text, Field, Id)>(), seen_by_lapsed = Set<(Text, Field, Id)>()
  for at, later in all {
    invariant every each: Observation {
      is_replaced(each, all[..at], relations)
        == (seen.has((relations.building_of(each), each.fact.field(), each.id))
          or (relations.has_lapsed(each)
            and seen_by_lapsed.has((each.building, each.fact.field(), each.id))))
    }

    named = relations.slips.seen_by(later)
    if relations.has_lapsed(later) {
      seen_by_lapsed.extend(named.map(id => (copy later.building, later.fact.field(), copy id)))
    } else {
      seen.extend(named.map(id => (copy relations.building_of(later), later.fact.field(), copy id)))
    }
  }

  all.filter(
    each => not seen.has((relations.building_of(each), each.fact.field(), each.id))
      and not (relations.has_lapsed(each)
        and seen_by_lapsed.has((each.building, each.fact.field(), each.id)))
  )
}

fn contested(all: [Observation], relations: Relations) -> List<Observation> {
  claim every each: Observation { result.has(each) == is_contested(each, all, relations) }

  // Few buildings have had their damage cleared, so it's much quicker to look at only those.
  cleared = Set.of(
    all.filter(each => each.fact == :cleared(:damage)).map(each => copy relations.building_of(each))
  )
  groups = by_building(
    all.filter(each => each.fact.field() == :damage and cleared.has(relations.building_of(each))),
    relations,
  )
  var found = List<Observation>()
  for building, entries in groups {
    invariant every each: Observation {
      found.has(each)
        == (is_contested(each, all, relations)
          and groups.has(relations.building_of(each))
          and not _rest.has(relations.building_of(each)))
    }

    prove every each: Observation {
      entries.has(each)
        == (all.has(each)
          and relations.building_of(each) == building
          and each.fact.field() == :damage)
    }

    prove every each: Observation {
      is_contested(each, entries, relations)
        == (is_contested(each, all, relations) and relations.building_of(each) == building)
    } by {
      contested_in_its_field(each, building, entries, all, relations)
    }

    found.append(contested_among(entries, relations))
  }

  prove every each: Observation {
    if is_contested(each, all, relations) { groups.has(relations.building_of(each)) }
  } by {
    // Whatever had seen a rating that's set aside is a clearing, so no building was missed.
    prove every later in all {
      if relations.replaces(later, each) {
        later.fact == :cleared(:damage) and cleared.has(relations.building_of(each))
      }
    } by {
      lineage.follows_directly(later, each, all, relations)
    }
  }

  found
}

// This is slow on a long list, so it's given one building's damage at a time.
fn contested_among(all: [Observation], relations: Relations) -> List<Observation> {
  claim every each: Observation { result.has(each) == is_contested(each, all, relations) }

  standing = unreplaced(all, relations)
    .filter(each => each.fact.is_finding() and relations.slips.counts(each))
  prove every other: Observation { standing.has(other) == stands(other, all, relations) }
  all.filter(
    each => each.fact is :damage(_)
      and relations.slips.counts(each)
      and standing.any(
        other => relations.building_of(other) == relations.building_of(each)
          and conflict(each.fact, other.fact)
      )
      and not clearings_of(each, all, relations).is_empty()
  )
}

proof fn contested_in_its_field(
  rating: Observation,
  building: Str,
  entries: [Observation],
  all: [Observation],
  relations: Relations,
) {
  require every each: Observation {
    entries.has(each)
      == (all.has(each)
        and relations.building_of(each) == building
        and each.fact.field() == :damage)
  }

  claim is_contested(rating, entries, relations)
    == (is_contested(rating, all, relations) and relations.building_of(rating) == building)

  if relations.building_of(rating) == building and rating.fact is :damage(_) {
    lineage.field_is_enough(rating, entries, all, relations)

    prove every other in entries {
      stands(other, entries, relations) == stands(other, all, relations)
    }
  }
}

// Returns a record for each building that anything stands for, in the order of their IDs.
pub fn records_of(survey: Survey) -> List<Record> {
  spec now = relations_of(survey)

  // No building has two records, and one that nothing stands for has none.
  claim every i in 0..result.size {
    every j in 0..i { result[j].building != result[i].building }
  }

  claim every record in result { not record.shown.is_empty() }

  claim every observation in survey.observations {
    if stands(observation, survey.observations, now) {
      any record in result { record.building == now.building_of(observation) }
    }
  }

  claim every record in result {
    every observation: Observation {
      record.shown.has(observation)
        == (now.building_of(observation) == record.building
          and is_shown(observation, survey.observations, now))
    }
  }

  claim every record in result {
    record.other_ids == now.identities.other_ids(record.building)
      and record.disputed_ids == now.identities.disputed_ids(record.building)
  }

  relations = relations_of(survey)
  in_order(gathered(shown_in(survey.observations, relations), relations))
}

fn shown_in(all: [Observation], relations: Relations) -> List<Observation> {
  claim every each: Observation { result.has(each) == is_shown(each, all, relations) }

  var shown = unreplaced(all, relations)
  shown.retain(each => each.fact.is_finding() and relations.slips.counts(each))
  shown.append(contested(all, relations))
  shown
}

fn by_building(all: [Observation], relations: Relations) -> Map<Text, List<Observation>> {
  claim every each in all { result.has(relations.building_of(each)) }
  claim every building, group in result {
    not group.is_empty() and every each: Observation {
      group.has(each) == (all.has(each) and relations.building_of(each) == building)
    }
  }

  all.group_by(each => copy relations.building_of(each))
}

fn gathered(all: [Observation], relations: Relations) -> List<Record> {
  claim result.all_distinct(record => record.building)
  claim every each in all {
    any record in result { record.building == relations.building_of(each) }
  }

  claim every record in result {
    not record.shown.is_empty()
      and record.other_ids == relations.identities.other_ids(record.building)
      and record.disputed_ids == relations.identities.disputed_ids(record.building)
      and every each: Observation {
        record.shown.has(each) == (all.has(each) and relations.building_of(each) == record.building)
      }
  }

  var groups = by_building(all, relations)
  var records = List<Record>()
  for building, shown in take groups {
    other_ids = relations.identities.other_ids(building)
    disputed_ids = relations.identities.disputed_ids(building)
    records.push(Record { building, other_ids, disputed_ids, shown })
  }

  records
}

fn in_order(take all: List<Record>) -> List<Record> {
  claim every record: Record { result.has(record) == (old all).has(record) }
  claim result.all_distinct(record => record.building)
    == (old all).all_distinct(record => record.building)

  all.sort_by(record => ids.sort_key(record.building))
  all
}

// Returns the form of a building that nothing stands for.
pub fn blank(building: Str, relations: Relations) -> Record {
  Record {
    building,
    other_ids: relations.identities.other_ids(building),
    disputed_ids: relations.identities.disputed_ids(building),
    shown: [],
  }
}

pub fn Record.is_listed(self) -> Bool { not @shown.is_empty() }

// Returns all of the building's IDs, starting with the one that it goes by.
pub fn Record.ids(self) -> List<Text> { [copy @building] + @other_ids }

pub fn Record.in_field(self, field: Field) -> List<Observation> {
  @shown.filter(observation => observation.fact.field() == field)
}

pub fn Record.has(self, field: Field) -> Bool {
  @shown.any(observation => observation.fact.field() == field)
}

spec fn severity(rating: Damage) -> Int {
  match rating {
    :undamaged => 0
    :light => 1
    :moderate => 2
    :severe => 3
    :collapsed => 4
  }
}

pub fn Record.worst_damage(self) -> Damage? {
  // It's a rating that somebody gave, and the map never makes a building look safer than another.
  claim if result is some(worst) {
    any each in @shown { each.fact == :damage(worst) }
  }

  claim every each in @shown {
    if each.fact is :damage(rating) {
      result is some(worst) and severity(rating) <= severity(worst)
    }
  }

  @shown
    .filter_map(observation => if observation.fact is :damage(rating) { rating } else { none })
    .max_by(rating => Int(rating))
}

pub fn Record.is_disputed(self, field: Field) -> Bool {
  claim result
    == if field == :identity {
      not @disputed_ids.is_empty()
    } else {
      any a in @shown {
        any b in @shown { a.fact.field() == field and conflict(a.fact, b.fact) }
      }
    }

  if field == :identity { return not @disputed_ids.is_empty() }
  @shown.any(a => a.fact.field() == field and @shown.any(b => conflict(a.fact, b.fact)))
}

pub spec fn Record.has_conflict(self) -> Bool {
  not @disputed_ids.is_empty() or any a in @shown {
    any b in @shown { conflict(a.fact, b.fact) }
  }
}

pub fn Record.first_dispute(self) -> Field? {
  claim (result is not none) == @has_conflict()
  claim if result is some(first) {
    @is_disputed(first) and every field: Field {
      if @is_disputed(field) { Int(first) <= Int(field) }
    }
  }

  Field.all.first_where(field => @is_disputed(field))
}

// Returns what the form and the exports give for a field: each side of a dispute, every note, or
// else one of the facts that agree.
pub fn Record.answers(self, field: Field) -> List<Fact> {
  claim every fact in result {
    fact.field() == field and any observation in @shown { observation.fact == fact }
  }

  claim result.is_empty() == every observation in @shown { observation.fact.field() != field }
  claim every observation in @shown {
    if observation.fact.field() == field and (field == :notes or @is_disputed(field)) {
      result.has(observation.fact)
    }
  }

  // The order, and the choice among facts that agree, depend only on the facts themselves.
  claim result.strictly_sorted((a, b) => a.sort_key() < b.sort_key())
  claim if field != :notes and not @is_disputed(field) {
    result.size <= 1 and every fact in result {
      every each in @shown {
        if each.fact.field() == field { fact.sort_key() <= each.fact.sort_key() }
      }
    }
  }

  var answers = facts.in_order(@in_field(field).map(observation => copy observation.fact))
  if field != :notes and not @is_disputed(field) { answers.truncate(1) }
  answers
}

pub fn Record.answer_text(self, field: Field) -> Text {
  if field == :identity { return @disputed_ids.join(" / ") }
  @answers(field).map(fact => fact.label()).join(" / ")
}

// Returns all of a building's observations, and the decisions about its IDs, each one ahead of
// those that it had seen.
pub fn history(survey: Survey, building: Str) -> List<Observation> {
  identities = identities_of(survey.observations)
  var left = survey.observations.filter(
    each => identities.name(each.building) == building
      or each.fact.ids().any(id => identities.name(id) == building)
  )
  var listed = List<Observation>()
  while not left.is_empty() {
    seen = Set.of(left.flat_map(each => copy each.saw))
    newest = left.filter(each => not seen.has(each.id))
    if newest.is_empty() {
      panic("ids are hashes, so observations can't have seen each other")
    }

    left.retain(each => seen.has(each.id))
    listed.append(newest)
  }

  listed
}

// Returns the facts that clear every field of a building.
pub fn Record.removal(self) -> List<Fact> {
  claim every fact in result { fact is :cleared(_) }
  claim every each in @shown { result.has(:cleared(each.fact.field())) }

  Field.all.filter(field => @has(field)).map(field => Fact.cleared(field))
}
