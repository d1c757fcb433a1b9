// Makes the observations for what someone enters. guarantees/entering.stet proves what they do to
// the records.
import ./decisions
import ./facts { Fact, Field }
import ./observations { Id, Observation, Stamp }
import ./relations { Relations, relations_of }
import ./standing { unreplaced }
import ./survey { Survey }

// Neither entry was made on a joined building, so no later decision can come between them.
pub spec fn is_replaced_for_good(
  earlier: Observation,
  all: [Observation],
  relations: Relations,
) -> Bool {
  earlier.other_ids.is_empty() and any later in all {
    later.other_ids.is_empty() and relations.replaces(later, earlier)
  }
}

// The entry is on all of the building's IDs, and names what the survey has in that field under any
// of them. A note names nothing.
pub spec fn is_entry(
  entry: Observation,
  building: Str,
  all: [Observation],
  relations: Relations,
) -> Bool {
  entry.building == building
    and every id: Text {
      entry.other_ids.has(id) == (id != building and relations.name(id) == building)
    }
    and every id: Id {
      entry.saw.has(id)
        == (entry.fact is not :note(_) and any shown in all {
          shown.id == id
            and relations.slips.counts(shown)
            and relations.building_of(shown) == building
            and shown.fact.field() == entry.fact.field()
            and not is_replaced_for_good(shown, all, relations)
        })
    }
}

// Returns the entries of these facts about a building, by someone who's looking at this survey.
pub fn entries_for(
  survey: Survey,
  building: Str,
  entered: [Fact],
  stamp: Stamp,
) -> List<Observation> {
  spec now = relations_of(survey)
  claim result.size == entered.size
  claim every i, entry in result {
    entry.fact == entered[i]
      and (entry.is_decision() or is_entry(entry, now.name(building), survey.observations, now))
  }

  relations = relations_of(survey)
  entered.map(fact => if fact.field() == :identity {
    decide(survey, building, fact, stamp)
  } else {
    observe(survey, relations, building, fact, stamp)
  })
}

// Returns an observation of this fact by someone who's looking at this survey. It replaces what
// the survey has in that field, so it settles any dispute there.
fn observe(survey: Survey, relations: Relations, id: Str, fact: Fact, stamp: Stamp) -> Observation {
  claim result.fact == fact and is_entry(result, relations.name(id), survey.observations, relations)

  building = relations.name(id)
  saw = if fact is :note(_) {
    []
  } else {
    to_replace(survey.observations, relations, building, fact.field())
  }

  Observation(
    building,
    fact,
    saw.map(each => copy each.id),
    stamp,
    relations.identities.other_ids(id),
  )
}

// An entry on a joined building may lapse, and so isn't relied on as a link to older ones.
fn to_replace(
  all: [Observation],
  relations: Relations,
  building: Str,
  field: Field,
) -> List<Observation> {
  claim every each: Observation {
    result.has(each)
      == (all.has(each)
        and relations.slips.counts(each)
        and relations.building_of(each) == building
        and each.fact.field() == field
        and not is_replaced_for_good(each, all, relations))
  }

  earlier = all.filter(
    each => each.fact.field() == field
      and relations.building_of(each) == building
      and relations.slips.counts(each)
  )
  alone = earlier.filter(each => each.other_ids.is_empty())
  unreplaced(alone, relations) + earlier.filter(each => not each.other_ids.is_empty())
}

// Returns a decision by someone who's looking at this survey, and at one of the IDs in it.
fn decide(survey: Survey, building: Str, decided: Fact, stamp: Stamp) -> Observation {
  claim result.fact == decided

  saw = decisions.contradicted(survey.observations, decided).map(each => copy each.id)
  Observation(building, decided, saw, stamp)
}
