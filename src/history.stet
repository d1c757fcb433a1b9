// Puts a building's observations in order, for its history.
import ./identities { identities_of }
import ./observations { Observation }
import ./survey { Survey }

// Returns all of a building's observations, and the decisions about its IDs, each one ahead of
// those that it had seen.
pub fn newest_first(survey: Survey, building: Str) -> List<Observation> {
  identities = identities_of(survey.observations)
  var left = survey.observations.filter(
    each => identities.name(each.building) == building
      or each.fact.ids().any(id => identities.name(id) == building)
  )
  var ordered = List<Observation>()
  while not left.is_empty() {
    seen = Set.of(left.flat_map(each => copy each.saw))
    newest = left.filter(each => not seen.has(each.id))
    if newest.is_empty() {
      panic("ids are hashes, so observations can't have seen each other")
    }

    left.retain(each => seen.has(each.id))
    ordered.append(newest)
  }

  ordered
}
