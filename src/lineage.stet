// Says what it is for one entry to follow another, and proves what the claims need of that. Nothing
// here runs.
import ./observations { Observation }
import ./relations { Relations }

pub spec data Steps { count: Int }

// The later one had seen the earlier, directly or through other entries.
pub spec fn follows(
  later: Observation,
  earlier: Observation,
  all: [Observation],
  relations: Relations,
) -> Bool {
  claim if result { all.has(later) and relations.slips.counts(later) }

  any steps: Steps { follows_through(later, earlier, all, steps.count, relations) }
}

pub spec fn follows_through(
  later: Observation,
  earlier: Observation,
  all: [Observation],
  count: Int,
  relations: Relations,
) -> Bool {
  decreases max(count, 0)
  claim if result { relations.slips.counts(later) }

  all.has(later)
    and if count <= 0 {
      relations.replaces(later, earlier)
    } else {
      any between in all {
        relations.replaces(later, between)
          and follows_through(between, earlier, all, count - 1, relations)
      }
    }
}

// An id is a hash of what its entry had seen, so the proofs that need this assume it.
pub spec fn has_no_loops(all: [Observation], relations: Relations) -> Bool {
  every each in all { not follows(each, each, all, relations) }
}

proof fn follows_by_steps(
  later: Observation,
  earlier: Observation,
  all: [Observation],
  steps: Steps,
  relations: Relations,
) {
  require follows_through(later, earlier, all, steps.count, relations)
  claim follows(later, earlier, all, relations)
}

pub proof fn follows_directly(
  later: Observation,
  earlier: Observation,
  all: [Observation],
  relations: Relations,
) {
  require all.has(later), relations.replaces(later, earlier)
  claim follows(later, earlier, all, relations)
}

pub proof fn follows_indirectly(
  later: Observation,
  between: Observation,
  earlier: Observation,
  all: [Observation],
  relations: Relations,
) {
  require all.has(later),
    relations.replaces(later, between),
    follows(between, earlier, all, relations)
  claim follows(later, earlier, all, relations)

  prove every steps: Steps {
    if follows_through(between, earlier, all, steps.count, relations) {
      follows(later, earlier, all, relations)
    }
  } by {
    prove follows_through(between, earlier, all, max(steps.count, 0), relations)
    follows_by_steps(later, earlier, all, Steps { count: max(steps.count, 0) + 1 }, relations)
  }
}

// What's found includes every entry that had seen the earlier one, or anything that's found.
pub spec fn is_closed(
  found: [Observation],
  earlier: Observation,
  all: [Observation],
  relations: Relations,
) -> Bool {
  every later in all {
    if relations.replaces(later, earlier) or any each in found { relations.replaces(later, each) } {
      found.has(later)
    }
  }
}

// This is induction on `follows`.
pub proof fn has_every_follower(
  found: [Observation],
  earlier: Observation,
  all: [Observation],
  relations: Relations,
) {
  require is_closed(found, earlier, all, relations)
  claim every later: Observation {
    if follows(later, earlier, all, relations) { found.has(later) }
  }

  prove every later: Observation {
    every steps: Steps {
      if follows_through(later, earlier, all, steps.count, relations) { found.has(later) }
    }
  } by {
    has_follower(found, later, earlier, all, steps.count, relations)
  }
}

proof fn has_follower(
  found: [Observation],
  later: Observation,
  earlier: Observation,
  all: [Observation],
  count: Int,
  relations: Relations,
) {
  require is_closed(found, earlier, all, relations),
    follows_through(later, earlier, all, count, relations)
  decreases max(count, 0)

  claim found.has(later)

  if count > 0 {
    prove every between in all {
      if follows_through(between, earlier, all, count - 1, relations) { found.has(between) }
    } by {
      has_follower(found, between, earlier, all, count - 1, relations)
    }
  }
}

pub spec fn followers(
  earlier: Observation,
  all: [Observation],
  relations: Relations,
) -> [Observation] {
  claim every each: Observation { result.has(each) == follows(each, earlier, all, relations) }

  all.filter(each => follows(each, earlier, all, relations))
}

pub proof fn followers_are_closed(earlier: Observation, all: [Observation], relations: Relations) {
  claim is_closed(followers(earlier, all, relations), earlier, all, relations)

  prove every later in all {
    if relations.replaces(later, earlier) { follows(later, earlier, all, relations) }
  }

  prove every later in all {
    every each in followers(earlier, all, relations) {
      if relations.replaces(later, each) { follows(later, earlier, all, relations) }
    }
  } by {
    follows_indirectly(later, each, earlier, all, relations)
  }
}

pub proof fn follows_in_more(
  earlier: Observation,
  fewer: [Observation],
  all: [Observation],
  relations: Relations,
) {
  require every each in fewer { all.has(each) }
  claim every later: Observation {
    if follows(later, earlier, fewer, relations) { follows(later, earlier, all, relations) }
  }

  followers_are_closed(earlier, all, relations)
  has_every_follower(followers(earlier, all, relations), earlier, fewer, relations)
}

pub spec fn is_same_field(first: Observation, second: Observation, relations: Relations) -> Bool {
  relations.building_of(first) == relations.building_of(second)
    and first.fact.field() == second.fact.field()
}

// Only the entries in an observation's own field of its own building can follow it.
pub proof fn field_is_enough(
  earlier: Observation,
  entries: [Observation],
  all: [Observation],
  relations: Relations,
) {
  require every each: Observation {
    entries.has(each) == (all.has(each) and is_same_field(each, earlier, relations))
  }

  claim every later: Observation {
    follows(later, earlier, entries, relations) == follows(later, earlier, all, relations)
  }

  followers_are_closed(earlier, entries, relations)
  has_every_follower(followers(earlier, entries, relations), earlier, all, relations)
  follows_in_more(earlier, entries, all, relations)
}

// Whatever has been seen is followed by an entry that hasn't.
pub proof fn ends_in_the_latest(
  earlier: Observation,
  next: Observation,
  all: [Observation],
  relations: Relations,
) {
  require has_no_loops(all, relations),
    follows(next, earlier, all, relations),
    is_same_field(next, earlier, relations)
  decreases all.count(each => follows(each, next, all, relations))

  claim any latest in all {
    follows(latest, earlier, all, relations)
      and is_same_field(latest, earlier, relations)
      and every each in all { not relations.replaces(each, latest) }
  }

  if all.first_where(each => relations.replaces(each, next)) is some(later) {
    follows_indirectly(later, next, earlier, all, relations)
    followers_are_closed(next, all, relations)
    has_every_follower(followers(next, all, relations), later, all, relations)

    // With no loops, the later one follows `next` but not itself, so this comes to an end.
    prove all.count(each => follows(each, later, all, relations))
      < all.count(each => follows(each, next, all, relations))
    ends_in_the_latest(earlier, later, all, relations)
  }
}
