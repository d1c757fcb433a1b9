// A record is what's currently known about a building, as its form and the exports give it.
import ./facts { Damage, Fact, Field, conflict }
import ./ids
import ./observations { Observation }
import ./relations { Relations, relations_of }
import ./standing { by_building, is_shown, shown_in, stands }
import ./survey { Survey }

pub data Record {
  // The ID that it goes by.
  building: Text,
  other_ids: List<Text>,
  // If its identity is disputed, all the IDs in that dispute.
  disputed_ids: List<Text>,
  // The observations that stand, and any cleared rating that one of those differs from.
  shown: List<Observation>,
}

// Returns a record for each building that anything stands for, in the order of their IDs.
pub fn records_of(survey: Survey) -> List<Record> {
  spec now = relations_of(survey)

  // No building has two records, and one that nothing stands for has none.
  claim every i in 0..result.size {
    every j in 0..i { result[j].building != result[i].building }
  }

  claim every record in result { not record.shown.is_empty() }

  claim every observation in survey.observations {
    if stands(observation, survey.observations, now) {
      any record in result { record.building == now.building_of(observation) }
    }
  }

  claim every record in result {
    every observation: Observation {
      record.shown.has(observation)
        == (now.building_of(observation) == record.building
          and is_shown(observation, survey.observations, now))
    }
  }

  claim every record in result {
    record.other_ids == now.identities.other_ids(record.building)
      and record.disputed_ids == now.identities.disputed_ids(record.building)
  }

  relations = relations_of(survey)
  in_order(gathered(shown_in(survey.observations, relations), relations))
}

fn gathered(all: [Observation], relations: Relations) -> List<Record> {
  claim result.all_distinct(record => record.building)
  claim every each in all {
    any record in result { record.building == relations.building_of(each) }
  }

  claim every record in result {
    not record.shown.is_empty()
      and record.other_ids == relations.identities.other_ids(record.building)
      and record.disputed_ids == relations.identities.disputed_ids(record.building)
      and every each: Observation {
        record.shown.has(each) == (all.has(each) and relations.building_of(each) == record.building)
      }
  }

  var groups = by_building(all, relations)
  var records = List<Record>()
  for building, shown in take groups {
    other_ids = relations.identities.other_ids(building)
    disputed_ids = relations.identities.disputed_ids(building)
    records.push(Record { building, other_ids, disputed_ids, shown })
  }

  records
}

fn in_order(take all: List<Record>) -> List<Record> {
  claim every record: Record { result.has(record) == (old all).has(record) }
  claim result.all_distinct(record => record.building)
    == (old all).all_distinct(record => record.building)

  all.sort_by(record => ids.sort_key(record.building))
  all
}

// Returns the form of a building that nothing stands for.
pub fn blank(building: Str, relations: Relations) -> Record {
  Record {
    building,
    other_ids: relations.identities.other_ids(building),
    disputed_ids: relations.identities.disputed_ids(building),
    shown: [],
  }
}

pub fn Record.is_listed(self) -> Bool { not @shown.is_empty() }

// Returns all of the building's IDs, starting with the one that it goes by.
pub fn Record.ids(self) -> List<Text> { [copy @building] + @other_ids }

pub fn Record.in_field(self, field: Field) -> List<Observation> {
  @shown.filter(observation => observation.fact.field() == field)
}

pub fn Record.has(self, field: Field) -> Bool {
  @shown.any(observation => observation.fact.field() == field)
}

spec fn severity(rating: Damage) -> Int {
  match rating {
    :undamaged => 0
    :light => 1
    :moderate => 2
    :severe => 3
    :collapsed => 4
  }
}

pub fn Record.worst_damage(self) -> Damage? {
  // It's a rating that somebody gave, and the map never makes a building look safer than another.
  claim if result is some(worst) {
    any each in @shown { each.fact == :damage(worst) }
  }

  claim every each in @shown {
    if each.fact is :damage(rating) {
      result is some(worst) and severity(rating) <= severity(worst)
    }
  }

  @shown
    .filter_map(observation => if observation.fact is :damage(rating) { rating } else { none })
    .max_by(rating => Int(rating))
}

pub fn Record.is_disputed(self, field: Field) -> Bool {
  claim result
    == if field == :identity {
      not @disputed_ids.is_empty()
    } else {
      any a in @shown {
        any b in @shown { a.fact.field() == field and conflict(a.fact, b.fact) }
      }
    }

  if field == :identity { return not @disputed_ids.is_empty() }
  @shown.any(a => a.fact.field() == field and @shown.any(b => conflict(a.fact, b.fact)))
}

pub spec fn Record.has_conflict(self) -> Bool {
  not @disputed_ids.is_empty() or any a in @shown {
    any b in @shown { conflict(a.fact, b.fact) }
  }
}

pub fn Record.first_dispute(self) -> Field? {
  claim (result is not none) == @has_conflict()
  claim if result is some(first) {
    @is_disputed(first) and every field: Field {
      if @is_disputed(field) { Int(first) <= Int(field) }
    }
  }

  Field.all.first_where(field => @is_disputed(field))
}

// Returns what the form and the exports give for a field: each side of a dispute, every note, or
// else one of the facts that agree.
pub fn Record.answers(self, field: Field) -> List<Fact> {
  claim every fact in result {
    fact.field() == field and any observation in @shown { observation.fact == fact }
  }

  claim result.is_empty() == every observation in @shown { observation.fact.field() != field }
  claim every observation in @shown {
    if observation.fact.field() == field and (field == :notes or @is_disputed(field)) {
      result.has(observation.fact)
    }
  }

  // The order, and the choice among facts that agree, depend only on the facts themselves.
  claim result.strictly_sorted((a, b) => a.sort_key() < b.sort_key())
  claim if field != :notes and not @is_disputed(field) {
    result.size <= 1 and every fact in result {
      every each in @shown {
        if each.fact.field() == field { fact.sort_key() <= each.fact.sort_key() }
      }
    }
  }

  var answers = facts.in_order(@in_field(field).map(observation => copy observation.fact))
  if field != :notes and not @is_disputed(field) { answers.truncate(1) }
  answers
}

pub fn Record.answer_text(self, field: Field) -> Text {
  if field == :identity { return @disputed_ids.join(" / ") }
  @answers(field).map(fact => fact.label()).join(" / ")
}

// Returns the facts that clear every field of a building.
pub fn Record.removal(self) -> List<Fact> {
  claim every fact in result { fact is :cleared(_) }
  claim every each in @shown { result.has(:cleared(each.fact.field())) }

  Field.all.filter(field => @has(field)).map(field => Fact.cleared(field))
}
