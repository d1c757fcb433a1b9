// Proves that a wrong join hides nothing once its IDs are apart.
import ../decisions
import ../edits { entries_for }
import ../facts { Fact }
import ../identities
import ../observations { Observation, Stamp }
import ../records { records_of }
import ../relations { relations_of }
import ../slips { counts_in, has_seen_in, is_undone }
import ../standing { stands }
import ../survey { Survey }

// After a separation, what was entered on one ID alone is shown, whatever was entered over it while
// the IDs were joined.
pub proof fn wrong_join_is_undone(
  survey: Survey,
  separation: Observation,
  apart: [Text],
  alone: Observation,
) {
  spec relations = relations_of(survey)

  require survey.observations.has(separation), separation.fact == :separated(apart)
  require every later in survey.observations { not later.saw.has(separation.id) }
  require survey.observations.has(alone), alone.fact.is_finding(), alone.other_ids.is_empty()
  require not is_undone(alone, survey.observations)
  require every later in survey.observations {
    if has_seen_in(later, alone.id, survey.observations) {
      apart.has(later.building)
        and any id in later.other_ids { id != later.building and apart.has(id) }
    }
  }

  claim any record in records_of(survey) { record.shown.has(alone) }

  prove every first in apart {
    every second in apart {
      if first != second { relations.name(first) != relations.name(second) }
    }
  } by {
    prove decisions.mark_stands(separation, (first, second), survey.observations)
  }

  prove every later in survey.observations {
    if relations.slips.has_seen(later, alone.id) { relations.has_lapsed(later) }
  }

  prove stands(alone, survey.observations, relations)
}

// An entry that's replaced while its IDs are apart never again hides what was entered on one of
// them alone, whatever is joined, separated or entered afterwards.
pub proof fn replaced_while_apart(
  apart: Survey,
  joined: Observation,
  fact: Fact,
  stamp: Stamp,
  replacement: Observation,
  after: Survey,
) {
  spec was = relations_of(apart)

  require apart.observations.has(joined), fact.field() == joined.fact.field()
  require any id in joined.other_ids { was.name(id) != was.building_of(joined) }
  require fact is not :note(_), fact.field() != :identity
  require entries_for(apart, joined.building, [fact], stamp) == [replacement]
  require after.observations.has(joined), after.observations.has(replacement)
  require was.slips.counts(joined), counts_in(replacement, after.observations)

  claim every alone: Observation {
    if alone.other_ids.is_empty() { not relations_of(after).replaces(joined, alone) }
  }

  identities.names_are_kept(was.identities, joined.building)
  prove replacement.saw.has(joined.id) and replacement.was_made_on(joined.building)
  prove not joined.other_ids.all(id => replacement.was_made_on(id))
}
