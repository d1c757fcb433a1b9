// Says what it is for one entry to follow another, and proves what the claims need of that. Nothing
// here runs.
import ./joins { Joins }
import ./observations { Observation }

pub spec data Steps { count: Int }

// The later one had seen the earlier, directly or through other entries.
pub spec fn follows(
  later: Observation,
  earlier: Observation,
  all: [Observation],
  joins: Joins,
) -> Bool {
  claim if result { all.has(later) and joins.slips.counts(later) }

  any steps: Steps { follows_through(later, earlier, all, steps.count, joins) }
}

pub spec fn follows_through(
  later: Observation,
  earlier: Observation,
  all: [Observation],
  count: Int,
  joins: Joins,
) -> Bool {
  decreases max(count, 0)
  claim if result { joins.slips.counts(later) }

  all.has(later)
    and if count <= 0 {
      joins.replaces(later, earlier)
    } else {
      any between in all {
        joins.replaces(later, between) and follows_through(between, earlier, all, count - 1, joins)
      }
    }
}

// An id is a hash of what its entry had seen, so the proofs that need this assume it.
pub spec fn has_no_loops(all: [Observation], joins: Joins) -> Bool {
  every each in all { not follows(each, each, all, joins) }
}

proof fn follows_by_steps(
  later: Observation,
  earlier: Observation,
  all: [Observation],
  steps: Steps,
  joins: Joins,
) {
  require follows_through(later, earlier, all, steps.count, joins)
  claim follows(later, earlier, all, joins)
}

pub proof fn follows_directly(
  later: Observation,
  earlier: Observation,
  all: [Observation],
  joins: Joins,
) {
  require all.has(later), joins.replaces(later, earlier)
  claim follows(later, earlier, all, joins)
}

pub proof fn follows_indirectly(
  later: Observation,
  between: Observation,
  earlier: Observation,
  all: [Observation],
  joins: Joins,
) {
  require all.has(later), joins.replaces(later, between), follows(between, earlier, all, joins)
  claim follows(later, earlier, all, joins)

  prove every steps: Steps {
    if follows_through(between, earlier, all, steps.count, joins) {
      follows(later, earlier, all, joins)
    }
  } by {
    prove follows_through(between, earlier, all, max(steps.count, 0), joins)
    follows_by_steps(later, earlier, all, Steps { count: max(steps.count, 0) + 1 }, joins)
  }
}

// What's found includes every entry that had seen the earlier one, or anything that's found.
pub spec fn is_closed(
  found: [Observation],
  earlier: Observation,
  all: [Observation],
  joins: Joins,
) -> Bool {
  every later in all {
    if joins.replaces(later, earlier) or any each in found { joins.replaces(later, each) } {
      found.has(later)
    }
  }
}

// This is induction on `follows`.
pub proof fn has_every_follower(
  found: [Observation],
  earlier: Observation,
  all: [Observation],
  joins: Joins,
) {
  require is_closed(found, earlier, all, joins)
  claim every later: Observation {
    if follows(later, earlier, all, joins) { found.has(later) }
  }

  prove every later: Observation {
    every steps: Steps {
      if follows_through(later, earlier, all, steps.count, joins) { found.has(later) }
    }
  } by {
    has_follower(found, later, earlier, all, steps.count, joins)
  }
}

proof fn has_follower(
  found: [Observation],
  later: Observation,
  earlier: Observation,
  all: [Observation],
  count: Int,
  joins: Joins,
) {
  require is_closed(found, earlier, all, joins), follows_through(later, earlier, all, count, joins)
  decreases max(count, 0)

  claim found.has(later)

  if count > 0 {
    prove every between in all {
      if follows_through(between, earlier, all, count - 1, joins) { found.has(between) }
    } by {
      has_follower(found, between, earlier, all, count - 1, joins)
    }
  }
}

pub spec fn followers(earlier: Observation, all: [Observation], joins: Joins) -> [Observation] {
  claim every each: Observation { result.has(each) == follows(each, earlier, all, joins) }

  all.filter(each => follows(each, earlier, all, joins))
}

pub proof fn followers_are_closed(earlier: Observation, all: [Observation], joins: Joins) {
  claim is_closed(followers(earlier, all, joins), earlier, all, joins)

  prove every later in all {
    if joins.replaces(later, earlier) { follows(later, earlier, all, joins) }
  }

  prove every later in all {
    every each in followers(earlier, all, joins) {
      if joins.replaces(later, each) { follows(later, earlier, all, joins) }
    }
  } by {
    follows_indirectly(later, each, earlier, all, joins)
  }
}

pub proof fn follows_in_more(
  earlier: Observation,
  fewer: [Observation],
  all: [Observation],
  joins: Joins,
) {
  require every each in fewer { all.has(each) }
  claim every later: Observation {
    if follows(later, earlier, fewer, joins) { follows(later, earlier, all, joins) }
  }

  followers_are_closed(earlier, all, joins)
  has_every_follower(followers(earlier, all, joins), earlier, fewer, joins)
}

pub spec fn is_same_field(first: Observation, second: Observation, joins: Joins) -> Bool {
  joins.building_of(first) == joins.building_of(second)
    and first.fact.field() == second.fact.field()
}

// Only the entries in an observation's own field of its own building can follow it.
pub proof fn field_is_enough(
  earlier: Observation,
  entries: [Observation],
  all: [Observation],
  joins: Joins,
) {
  require every each: Observation {
    entries.has(each) == (all.has(each) and is_same_field(each, earlier, joins))
  }

  claim every later: Observation {
    follows(later, earlier, entries, joins) == follows(later, earlier, all, joins)
  }

  followers_are_closed(earlier, entries, joins)
  has_every_follower(followers(earlier, entries, joins), earlier, all, joins)
  follows_in_more(earlier, entries, all, joins)
}

// Whatever has been seen is followed by an entry that hasn't.
pub proof fn ends_in_the_latest(
  earlier: Observation,
  next: Observation,
  all: [Observation],
  joins: Joins,
) {
  require has_no_loops(all, joins),
    follows(next, earlier, all, joins),
    is_same_field(next, earlier, joins)
  decreases all.count(each => follows(each, next, all, joins))

  claim any latest in all {
    follows(latest, earlier, all, joins)
      and is_same_field(latest, earlier, joins)
      and every each in all { not joins.replaces(each, latest) }
  }

  if all.first_where(each => joins.replaces(each, next)) is some(later) {
    follows_indirectly(later, next, earlier, all, joins)
    followers_are_closed(next, all, joins)
    has_every_follower(followers(next, all, joins), later, all, joins)

    // With no loops, the later one follows `next` but not itself, so this comes to an end.
    prove all.count(each => follows(each, later, all, joins))
      < all.count(each => follows(each, next, all, joins))
    ends_in_the_latest(earlier, later, all, joins)
  }
}
