// What a clearing does to a damage rating. Only its own author's takes it back for good. Anyone
// else's sets it aside, and it's a side of a dispute again whenever a differing rating stands.
import ./facts { conflict, match_key }
import ./observations { Observation }

pub spec data Steps { count: Int }

// The later one had seen the earlier, directly or through other entries.
pub spec fn follows(later: Observation, earlier: Observation, all: [Observation]) -> Bool {
  any steps: Steps { follows_through(later, earlier, all, steps.count) }
}

pub spec fn follows_through(
  later: Observation,
  earlier: Observation,
  all: [Observation],
  count: Int,
) -> Bool {
  decreases max(count, 0)

  all.has(later)
    and if count <= 0 {
      later.had_seen(earlier)
    } else {
      any between in all {
        later.had_seen(between) and follows_through(between, earlier, all, count - 1)
      }
    }
}

// No rating follows it, and no clearing in its own author's name.
pub spec fn survives(rating: Observation, all: [Observation]) -> Bool {
  all.has(rating) and rating.fact is :damage(_) and every later in all {
    if follows(later, rating, all) {
      later.fact == :cleared(:damage) and not later.has_author_of(rating)
    }
  }
}

pub spec fn is_set_aside(rating: Observation, all: [Observation]) -> Bool {
  survives(rating, all) and any later in all { later.had_seen(rating) }
}

// Returns the clearings that have set this rating aside. There are none if it stands or is gone.
fn clearings_of(rating: Observation, all: [Observation]) -> List<Observation> {
  var found = all.filter(later => later.had_seen(rating)), done = 0
  while done < found.size {
    next = found[done]
    if next.fact is not :cleared(_) or next.has_author_of(rating) { return [] }
    found.append(all.filter(later => later.had_seen(next) and not found.has(later)))
    done += 1
  }

  found
}

// Returns the names of those who have set this rating aside.
pub fn cleared_by(rating: Observation, all: [Observation]) -> List<Text> {
  var names = clearings_of(rating, all).map(clearing => copy clearing.stamp.author)
  names.sort_by(name => (match_key(name), copy name))
  names.dedup_by(name => match_key(name))
  names
}

// Returns the ratings that are set aside, and that differ from one of those that stand.
pub fn contested(all: [Observation], standing: [Observation]) -> List<Observation> {
  cleared =
    Set.of(all.filter(each => each.fact == :cleared(:damage)).map(each => copy each.building))
  entries = damage_entries(all, cleared)
  var found = List<Observation>()
  for building, ratings in damage_entries(standing, cleared) {
    of_building = entries.get(building) else panic("what stands is in the survey")
    differing = of_building.filter(each => ratings.any(other => conflict(each.fact, other.fact)))
    found.append(differing.filter(rating => not clearings_of(rating, of_building).is_empty()))
  }

  found
}

fn damage_entries(all: [Observation], buildings: Set<Text>) -> Map<Text, List<Observation>> {
  all
    .filter(each => each.fact.field() == :damage and buildings.has(each.building))
    .group_by(each => copy each.building)
}
