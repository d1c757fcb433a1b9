// Says what it is for one entry to follow another, and proves what the claims need of that. Nothing
// here runs.
import ./observations { Observation }

pub spec data Steps { count: Int }

// The later one had seen the earlier, directly or through other entries.
pub spec fn follows(later: Observation, earlier: Observation, all: [Observation]) -> Bool {
  claim if result { all.has(later) }

  any steps: Steps { follows_through(later, earlier, all, steps.count) }
}

pub spec fn follows_through(
  later: Observation,
  earlier: Observation,
  all: [Observation],
  count: Int,
) -> Bool {
  decreases max(count, 0)

  all.has(later)
    and if count <= 0 {
      later.had_seen(earlier)
    } else {
      any between in all {
        later.had_seen(between) and follows_through(between, earlier, all, count - 1)
      }
    }
}

// An id is a hash of what its entry had seen, so the proofs that need this assume it.
pub spec fn has_no_loops(all: [Observation]) -> Bool {
  every each in all { not follows(each, each, all) }
}

proof fn follows_by_steps(
  later: Observation,
  earlier: Observation,
  all: [Observation],
  steps: Steps,
) {
  require follows_through(later, earlier, all, steps.count)
  claim follows(later, earlier, all)
}

pub proof fn follows_directly(later: Observation, earlier: Observation, all: [Observation]) {
  require all.has(later), later.had_seen(earlier)
  claim follows(later, earlier, all)
}

pub proof fn follows_indirectly(
  later: Observation,
  between: Observation,
  earlier: Observation,
  all: [Observation],
) {
  require all.has(later), later.had_seen(between), follows(between, earlier, all)
  claim follows(later, earlier, all)

  prove every steps: Steps {
    if follows_through(between, earlier, all, steps.count) { follows(later, earlier, all) }
  } by {
    prove follows_through(between, earlier, all, max(steps.count, 0))
    follows_by_steps(later, earlier, all, Steps { count: max(steps.count, 0) + 1 })
  }
}

// What's found includes every entry that had seen the earlier one, or anything that's found.
pub spec fn is_closed(found: [Observation], earlier: Observation, all: [Observation]) -> Bool {
  every later in all {
    if later.had_seen(earlier) or any each in found { later.had_seen(each) } { found.has(later) }
  }
}

// This is induction on `follows`.
pub proof fn has_every_follower(found: [Observation], earlier: Observation, all: [Observation]) {
  require is_closed(found, earlier, all)
  claim every later: Observation {
    if follows(later, earlier, all) { found.has(later) }
  }

  prove every later: Observation {
    every steps: Steps {
      if follows_through(later, earlier, all, steps.count) { found.has(later) }
    }
  } by {
    has_follower(found, later, earlier, all, steps.count)
  }
}

proof fn has_follower(
  found: [Observation],
  later: Observation,
  earlier: Observation,
  all: [Observation],
  count: Int,
) {
  require is_closed(found, earlier, all), follows_through(later, earlier, all, count)
  decreases max(count, 0)

  claim found.has(later)

  if count > 0 {
    prove every between in all {
      if follows_through(between, earlier, all, count - 1) { found.has(between) }
    } by {
      has_follower(found, between, earlier, all, count - 1)
    }
  }
}

pub spec fn followers(earlier: Observation, all: [Observation]) -> [Observation] {
  claim every each: Observation { result.has(each) == follows(each, earlier, all) }

  all.filter(each => follows(each, earlier, all))
}

pub proof fn followers_are_closed(earlier: Observation, all: [Observation]) {
  claim is_closed(followers(earlier, all), earlier, all)

  prove every later in all {
    if later.had_seen(earlier) { follows(later, earlier, all) }
  }

  prove every later in all {
    every each in followers(earlier, all) {
      if later.had_seen(each) { follows(later, earlier, all) }
    }
  } by {
    follows_indirectly(later, each, earlier, all)
  }
}

pub proof fn follows_in_more(earlier: Observation, fewer: [Observation], all: [Observation]) {
  require every each in fewer { all.has(each) }
  claim every later: Observation {
    if follows(later, earlier, fewer) { follows(later, earlier, all) }
  }

  followers_are_closed(earlier, all)
  has_every_follower(followers(earlier, all), earlier, fewer)
}

pub spec fn is_same_field(first: Observation, second: Observation) -> Bool {
  first.building == second.building and first.fact.field() == second.fact.field()
}

// Only the entries in an observation's own field of its own building can follow it.
pub proof fn field_is_enough(earlier: Observation, entries: [Observation], all: [Observation]) {
  require every each: Observation {
    entries.has(each) == (all.has(each) and is_same_field(each, earlier))
  }

  claim every later: Observation {
    follows(later, earlier, entries) == follows(later, earlier, all)
  }

  followers_are_closed(earlier, entries)
  has_every_follower(followers(earlier, entries), earlier, all)
  follows_in_more(earlier, entries, all)
}

// Whatever has been seen is followed by an entry that hasn't.
pub proof fn ends_in_the_latest(earlier: Observation, next: Observation, all: [Observation]) {
  require has_no_loops(all), follows(next, earlier, all), is_same_field(next, earlier)
  decreases all.count(each => follows(each, next, all))

  claim any latest in all {
    follows(latest, earlier, all)
      and is_same_field(latest, earlier)
      and every each in all { not each.had_seen(latest) }
  }

  if all.first_where(each => each.had_seen(next)) is some(later) {
    follows_indirectly(later, next, earlier, all)
    followers_are_closed(next, all)
    has_every_follower(followers(next, all), later, all)

    // With no loops, the later one follows `next` but not itself, so this comes to an end.
    prove all.count(each => follows(each, later, all)) < all.count(each => follows(each, next, all))
    ends_in_the_latest(earlier, later, all)
  }
}
