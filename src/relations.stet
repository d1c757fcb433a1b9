// How a survey's entries relate, given its decisions and undos: which building each belongs to,
// whether it counts, and which others it replaces.
import ./identities { Identities, identities_of }
import ./observations { Id, Observation }
import ./slips { Slips, entries_undo_nothing }
import ./survey { Survey }

pub type Relations {
  pub readonly identities: Identities,
  pub readonly slips: Slips,
  // The entries that were made on a joined building, and no longer speak for all of it.
  lapsed: Set<Observation>,
}

// The IDs that it was made on are still one building.
pub fn is_whole(entry: Observation, identities: Identities) -> Bool {
  entry.other_ids.all(id => identities.name(id) == identities.name(entry.building))
}

// The later entry replaced this one while its IDs were apart, and so hadn't seen the facts of them
// all. Those would be lost unseen if this one hid them again after another join. That stays true
// whatever becomes of the later entry's own IDs.
pub fn is_split_by(entry: Observation, later: Observation) -> Bool {
  later.saw.has(entry.id)
    and later.fact.field() == entry.fact.field()
    and later.was_made_on(entry.building)
    and not entry.other_ids.all(id => later.was_made_on(id))
}

pub spec fn lapses(
  entry: Observation,
  all: [Observation],
  identities: Identities,
  slips: Slips,
) -> Bool {
  not is_whole(entry, identities)
    or any later in all { slips.counts(later) and is_split_by(entry, later) }
}

pub fn relations_of(survey: Survey) -> Relations {
  claim identical(result.identities, identities_of(survey.observations))
  claim result.slips.are_those_in(survey.observations)
  claim every each: Observation {
    result.has_lapsed(each)
      == (survey.observations.has(each)
        and lapses(each, survey.observations, result.identities, result.slips))
  }

  identities = identities_of(survey.observations)
  slips = Slips(survey.observations)
  Relations { lapsed: Set.of(lapsed_in(survey.observations, identities, slips)), identities, slips }
}

fn lapsed_in(all: [Observation], identities: Identities, slips: Slips) -> List<Observation> {
  claim every each: Observation {
    result.has(each) == (all.has(each) and lapses(each, all, identities, slips))
  }

  // Only the entries that name one of these can split it.
  on_joined = all.filter(each => not each.other_ids.is_empty())
  by_id = on_joined.group_by(each => copy each.id)
  var lapsed = on_joined.filter(each => not is_whole(each, identities))
  for at, later in all {
    invariant every each: Observation {
      lapsed.has(each) == (all.has(each) and lapses(each, all[..at], identities, slips))
    }

    split = if slips.counts(later) { split_by(later, by_id) } else { [] }
    prove every each: Observation {
      split.has(each) == (all.has(each) and slips.counts(later) and is_split_by(each, later))
    }

    lapsed.append(split)
  }

  lapsed
}

fn split_by(later: Observation, by_id: Map<Id, List<Observation>>) -> List<Observation> {
  claim every each: Observation {
    result.has(each)
      == (is_split_by(each, later)
        and any id in later.saw { by_id.has(id) and by_id[id].has(each) })
  }

  var split = List<Observation>()
  for id in later.saw {
    if by_id.get(id) is some(named) { split.append(named.filter(each => is_split_by(each, later))) }
  }

  split
}

pub fn Relations.has_lapsed(self, entry: Observation) -> Bool {
  not entry.other_ids.is_empty() and @lapsed.has(entry)
}

pub fn Relations.name(self, id: Str) -> Str { @identities.name(id) }

// Returns the ID that the entry's building goes by now.
pub fn Relations.building_of(self, entry: Observation) -> Str { @name(entry.building) }

// Entries that have lapsed stay with the ID that their building went by, and replace only each
// other.
pub inline fn Relations.replaces(self, later: Observation, earlier: Observation) -> Bool {
  @slips.has_seen(later, earlier.id)
    and later.fact.field() == earlier.fact.field()
    and if @has_lapsed(later) {
      @has_lapsed(earlier) and later.building == earlier.building
    } else {
      @building_of(later) == @building_of(earlier)
    }
}

// It's an entry on a building as this survey has it. If that's a joined one, no other entry names
// it, which rests on the hash.
pub spec fn fits(entry: Observation, survey: Survey, relations: Relations) -> Bool {
  not entry.is_decision()
    and not entry.is_undo()
    and relations.name(entry.building) == entry.building
    and every id: Text {
      entry.other_ids.has(id) == (id != entry.building and relations.name(id) == entry.building)
    }
    and (entry.other_ids.is_empty()
      or every other in survey.observations { not other.saw.has(entry.id) })
}

// Entries that aren't decisions join and separate nothing.
pub proof fn identities_stay(survey: Survey, after: Survey) {
  require every each in survey.observations { after.observations.has(each) }
  require every each in after.observations {
    survey.observations.has(each) or not each.is_decision()
  }

  claim identical(identities_of(after.observations), identities_of(survey.observations))

  identities.only_decisions_matter(survey.observations, after.observations)
}

// No entry that fits lapses, or makes another lapse.
pub proof fn entries_change_no_join(survey: Survey, after: Survey) {
  spec was = relations_of(survey)
  spec now = relations_of(after)

  require every each in survey.observations { after.observations.has(each) }
  require every each in after.observations {
    survey.observations.has(each) or fits(each, survey, was)
  }

  claim identical(now.identities, was.identities)
  claim every each: Observation { now.has_lapsed(each) == was.has_lapsed(each) }
  claim every each: Observation { now.slips.counts(each) == was.slips.counts(each) }
  claim every each: Observation {
    every id: Id { now.slips.has_seen(each, id) == was.slips.has_seen(each, id) }
  }

  identities_stay(survey, after)
  entries_undo_nothing(survey.observations, was.slips, after.observations, now.slips)

  prove every entry: Observation {
    if fits(entry, survey, was) { is_whole(entry, was.identities) }
  }

  prove every entry: Observation {
    every each: Observation {
      if fits(entry, survey, was) and is_whole(each, was.identities) {
        not is_split_by(each, entry)
      }
    }
  }
}

// If all that counted still does but the slip, the same entries lapse, apart from those it split.
pub proof fn one_less_counts(
  slip: Observation,
  all: [Observation],
  was: Relations,
  more: [Observation],
  now: Relations,
) {
  require identical(now.identities, was.identities)
  require every later in more {
    if now.slips.counts(later) { all.has(later) and was.slips.counts(later) }
  }

  require every later in all {
    if was.slips.counts(later) and later != slip { more.has(later) and now.slips.counts(later) }
  }

  claim every each: Observation {
    if lapses(each, more, now.identities, now.slips) {
      lapses(each, all, was.identities, was.slips)
    }
  }

  claim every each: Observation {
    if lapses(each, all, was.identities, was.slips) and not is_split_by(each, slip) {
      lapses(each, more, now.identities, now.slips)
    }
  }
}
