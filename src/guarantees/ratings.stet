// Proves that a damage rating is never lost unseen.
import ../clearings { survives }
import ../facts { conflict }
import ../observations { Observation }
import ../records { Record, records_of }
import ../relations { relations_of }
import ../slips { has_seen_in, is_undone }
import ../standing { is_shown, stands }
import ../survey { Survey }

// It hasn't been undone, and any entry that had seen it has.
spec fn is_unseen(rating: Observation, all: [Observation]) -> Bool {
  not is_undone(rating, all) and every later in all { not has_seen_in(later, rating.id, all) }
}

// Two independent, differing damage ratings are both given, as a dispute.
pub proof fn differing_ratings_stay(survey: Survey, first: Observation, second: Observation) {
  spec relations = relations_of(survey)

  require survey.observations.has(first), survey.observations.has(second)
  require relations.building_of(first) == relations.building_of(second)
  require first.fact is :damage(a) and second.fact is :damage(b) and a != b
  require is_unseen(first, survey.observations), is_unseen(second, survey.observations)

  claim any record in records_of(survey) { record.building == relations.building_of(first) }
  claim every record in records_of(survey) {
    if record.building == relations.building_of(first) {
      record.is_disputed(:damage)
        and record.answers(:damage).has(first.fact)
        and record.answers(:damage).has(second.fact)
    }
  }

  prove stands(first, survey.observations, relations)
    and stands(second, survey.observations, relations)
  prove conflict(first.fact, second.fact)
}

// Other people's clearings never leave one quiet answer in place of two differing ratings. While
// either of them stands, both are given.
pub proof fn clearings_settle_nothing(
  survey: Survey,
  first: Observation,
  second: Observation,
  record: Record,
) {
  spec relations = relations_of(survey)

  require survey.observations.has(first), survey.observations.has(second)
  require first.fact is :damage(a) and second.fact is :damage(b) and a != b
  require relations.slips.counts(first), relations.slips.counts(second)
  require survives(first, survey.observations, relations),
    survives(second, survey.observations, relations)
  require records_of(survey).has(record)
  require relations.building_of(first) == record.building,
    relations.building_of(second) == record.building

  claim record.is_disputed(:damage) or not record.has(:damage)
  claim if stands(first, survey.observations, relations) {
    record.answers(:damage).has(first.fact) and record.answers(:damage).has(second.fact)
  }

  prove every other in survey.observations {
    if stands(other, survey.observations, relations)
        and relations.building_of(other) == record.building
        and other.fact is :damage(_) {
      record.is_disputed(:damage)
    }
  } by {
    rival = if other.fact == first.fact { second } else { first }
    prove conflict(rival.fact, other.fact)
    prove is_shown(rival, survey.observations, relations)
  }

  // A rating is shown only if one stands.
  prove every each in record.shown {
    if each.fact.field() == :damage { record.is_disputed(:damage) }
  } by {
    prove is_shown(each, survey.observations, relations)
      and relations.building_of(each) == record.building
    prove any other in survey.observations {
      stands(other, survey.observations, relations)
        and relations.building_of(other) == record.building
        and other.fact is :damage(_)
    }
  }

  prove if stands(first, survey.observations, relations) {
    record.shown.has(second) and record.shown.has(first) and record.is_disputed(:damage)
  } by {
    prove conflict(second.fact, first.fact)
    prove is_shown(second, survey.observations, relations)
  }
}

// Whatever is joined, separated or undone, a rating that no entry has seen is given for its
// building.
pub proof fn unseen_rating_stays(survey: Survey, rating: Observation) {
  spec relations = relations_of(survey)

  require survey.observations.has(rating), rating.fact is :damage(_)
  require is_unseen(rating, survey.observations)

  claim any record in records_of(survey) { record.building == relations.building_of(rating) }
  claim every record in records_of(survey) {
    if record.building == relations.building_of(rating) { record.answers(:damage).has(rating.fact) }
  }

  prove stands(rating, survey.observations, relations)
  prove every record in records_of(survey) {
    if record.building == relations.building_of(rating) { record.answers(:damage).has(rating.fact) }
  } by {
    prove record.shown.has(rating)
    prove record.is_disputed(:damage) or record.answers(:damage)[0] == rating.fact
  }
}
