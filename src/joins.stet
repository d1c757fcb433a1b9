// What joins do to entries: which building each belongs to, and which others it replaces.
import ./identities { Identities, identities_of }
import ./observations { Observation }
import ./survey { Survey }

pub type Joins {
  pub readonly identities: Identities,
  // The entries that were made on a joined building, and no longer speak for all of it.
  lapsed: Set<Observation>,
}

// The IDs that it was made on are still one building.
pub fn is_whole(entry: Observation, identities: Identities) -> Bool {
  entry.other_ids.all(id => identities.name(id) == identities.name(entry.building))
}

// The later entry replaced this one while its IDs were apart, and so hadn't seen the facts of them
// all. Those would be lost unseen if this one hid them again after another join.
pub fn is_split_by(entry: Observation, later: Observation, identities: Identities) -> Bool {
  later.saw.has(entry.id)
    and identities.name(later.building) == identities.name(entry.building)
    and is_whole(later, identities)
    and not entry.other_ids.all(id => later.was_made_on(id))
}

pub spec fn lapses(entry: Observation, all: [Observation], identities: Identities) -> Bool {
  not is_whole(entry, identities) or any later in all { is_split_by(entry, later, identities) }
}

pub fn joins_of(survey: Survey) -> Joins {
  claim identical(result.identities, identities_of(survey.observations))
  claim every each: Observation {
    result.has_lapsed(each)
      == (survey.observations.has(each) and lapses(each, survey.observations, result.identities))
  }

  all = survey.observations
  identities = identities_of(all)
  on_joined = all.filter(each => not each.other_ids.is_empty())
  buildings = Set.of(on_joined.map(each => copy identities.name(each.building)))
  updates = all
    .filter(each => not each.saw.is_empty() and buildings.has(identities.name(each.building)))
    .group_by(each => copy identities.name(each.building))
  lapsed = on_joined.filter(entry => {
    later = updates.get(identities.name(entry.building)) else []
    not is_whole(entry, identities) or later.any(each => is_split_by(entry, each, identities))
  })

  Joins { identities, lapsed: Set.of(lapsed) }
}

pub fn Joins.has_lapsed(self, entry: Observation) -> Bool {
  not entry.other_ids.is_empty() and @lapsed.has(entry)
}

pub fn Joins.name(self, id: Str) -> Str { @identities.name(id) }

// Returns the ID that the entry's building goes by now.
pub fn Joins.building_of(self, entry: Observation) -> Str { @name(entry.building) }

// Entries that have lapsed stay with the ID that their building went by, and replace only each
// other.
pub fn Joins.replaces(self, later: Observation, earlier: Observation) -> Bool {
  later.saw.has(earlier.id)
    and later.fact.field() == earlier.fact.field()
    and if @has_lapsed(later) {
      @has_lapsed(earlier) and later.building == earlier.building
    } else {
      @building_of(later) == @building_of(earlier)
    }
}
