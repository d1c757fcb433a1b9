// What a clearing does to a damage rating. Only its own author's takes it back for good. Anyone
// else's sets it aside, and it's a side of a dispute again whenever a differing rating stands.
import ./facts { match_key }
import ./lineage { follows }
import ./observations { Observation }
import ./relations { Relations }

// No rating follows it, and no clearing in its own author's name.
pub spec fn survives(rating: Observation, all: [Observation], relations: Relations) -> Bool {
  every later in all {
    if follows(later, rating, all, relations) {
      later.fact == :cleared(:damage) and not later.has_author_of(rating)
    }
  }
}

pub spec fn is_set_aside(rating: Observation, all: [Observation], relations: Relations) -> Bool {
  survives(rating, all, relations) and any later in all { relations.replaces(later, rating) }
}

// Returns the clearings that have set this rating aside. There are none if it stands or is gone.
pub fn clearings_of(
  rating: Observation,
  all: [Observation],
  relations: Relations,
) -> List<Observation> {
  claim result.is_empty() != is_set_aside(rating, all, relations)
  claim every later: Observation {
    result.has(later)
      == (is_set_aside(rating, all, relations) and follows(later, rating, all, relations))
  }

  var found = all.filter(later => relations.replaces(later, rating)), done = 0
  prove every later in found { follows(later, rating, all, relations) }

  while done < found.size {
    invariant every later in found { all.has(later) and follows(later, rating, all, relations) }

    invariant found.is_empty() or any later in all { relations.replaces(later, rating) }
    invariant every i in 0..done {
      found[i].fact == :cleared(:damage) and not found[i].has_author_of(rating)
    }

    invariant every i in 0..done {
      every later in all {
        if relations.replaces(later, found[i]) { found.has(later) }
      }
    }

    next = found[done]
    if next.fact != :cleared(:damage) or next.has_author_of(rating) { return [] }
    more = all.filter(later => relations.replaces(later, next) and not found.has(later))
    prove every later in more { follows(later, rating, all, relations) } by {
      lineage.follows_indirectly(later, next, rating, all, relations)
    }

    found.append(more)
    done += 1
  }

  proof lineage.has_every_follower(found, rating, all, relations)
  found
}

// Returns the names of those who have set this rating aside.
pub fn cleared_by(rating: Observation, all: [Observation], relations: Relations) -> List<Text> {
  var names = clearings_of(rating, all, relations).map(clearing => copy clearing.stamp.author)
  names.sort_by(name => (match_key(name), copy name))
  names.dedup_by(name => match_key(name))
  names
}
