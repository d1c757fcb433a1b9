// Which decisions about identity still stand. A join is replaced whole, but a mark only for the
// pairs of IDs that a later join has, since that says nothing of the others.
import ./facts { Fact }
import ./observations { Id, Observation }

// Two IDs. A mark is kept in both orders.
pub type Pair = (Text, Text)

pub spec fn join_stands(decision: Observation, all: [Observation]) -> Bool {
  all.has(decision)
    and decision.fact is :joined(_)
    and every later in all { not (later.is_decision() and later.saw.has(decision.id)) }
}

pub spec fn mark_stands(decision: Observation, pair: Pair, all: [Observation]) -> Bool {
  decision.fact.keeps_apart(pair.0, pair.1)
    and every later in all { not lifts(later, decision, pair) }
}

pub spec fn has_join(all: [Observation], fact: Fact) -> Bool {
  any each in all { each.fact == fact and join_stands(each, all) }
}

pub spec fn has_mark(all: [Observation], pair: Pair) -> Bool {
  any each in all { mark_stands(each, pair, all) }
}

fn lifts(later: Observation, mark: Observation, pair: Pair) -> Bool {
  later.saw.has(mark.id) and later.fact is :joined(join) and join.has(pair.0) and join.has(pair.1)
}

fn standing_joins(all: [Observation]) -> List<Observation> {
  claim every each: Observation { result.has(each) == join_stands(each, all) }

  var seen = Set<Id>()
  for at, later in all {
    invariant every id: Id {
      seen.has(id) == any each in all[..at] { each.is_decision() and each.saw.has(id) }
    }

    if later.is_decision() { seen.extend(later.saw) }
  }

  all.filter(each => each.fact is :joined(_) and not seen.has(each.id))
}

// Only these can lift a mark, and there are few.
fn rejoins_in(all: [Observation]) -> List<Observation> {
  all.filter(each => each.fact is :joined(_) and not each.saw.is_empty())
}

// Returns the pairs that this decision still marks different.
fn still_marked(decision: Observation, rejoins: [Observation]) -> List<Pair> {
  claim every pair: Pair { result.has(pair) == mark_stands(decision, pair, rejoins) }

  marked_by(decision.fact).filter(pair => not rejoins.any(later => lifts(later, decision, pair)))
}

fn marked_by(fact: Fact) -> List<Pair> {
  claim every pair: Pair { result.has(pair) == fact.keeps_apart(pair.0, pair.1) }

  match fact {
    :different(sides) => pairs_of(sides.these, sides.those) + pairs_of(sides.those, sides.these)
    :separated(ids) => pairs_of(ids, ids).filter(pair => pair.0 != pair.1)
    else => []
  }
}

fn pairs_of(firsts: [Text], seconds: [Text]) -> List<Pair> {
  claim every pair: Pair {
    result.has(pair) == (firsts.has(pair.0) and seconds.has(pair.1))
  }

  var pairs = List<Pair>()
  for first in firsts {
    pairs.append(seconds.map(second => (copy first, copy second)))
  }

  pairs
}

// These two return what stands without its stamps, and sorted, so that no clock can affect it.
pub fn joins_in(all: [Observation]) -> List<Fact> {
  claim every fact: Fact { result.has(fact) == has_join(all, fact) }

  claim result.strictly_sorted((a, b) => a.sort_key() < b.sort_key())

  facts.in_order(standing_joins(all).map(each => copy each.fact))
}

pub fn marks_in(all: [Observation]) -> List<Pair> {
  claim every pair: Pair { result.has(pair) == has_mark(all, pair) }

  claim result.strictly_sorted((a, b) => a < b)

  rejoins = rejoins_in(all)
  var pairs = List<Pair>()
  for at, decision in all {
    invariant every pair: Pair {
      pairs.has(pair) == any each in all[..at] { mark_stands(each, pair, all) }
    }

    pairs.append(still_marked(decision, rejoins))
  }

  pairs.sort()
  pairs.dedup()
  pairs
}

// Returns the decisions that still mark two of these IDs different.
fn marks_among(all: [Observation], ids: [Text]) -> List<Observation> {
  rejoins = rejoins_in(all)
  all.filter(each => still_marked(each, rejoins).any(pair => ids.has(pair.0) and ids.has(pair.1)))
}

// Returns the standing decisions that say otherwise than this new one. A join that kept another ID
// does, so that the ID that's kept now wins.
pub fn contradicted(all: [Observation], decided: Fact) -> List<Observation> {
  joins = standing_joins(all)
  :joined(join) = decided else return joins.filter(each => {
    ids = each.fact.ids()
    ids.any(first => ids.any(second => decided.keeps_apart(first, second)))
  })

  joins.filter(each => each.building != join.kept and join.has(each.building))
    + marks_among(all, decided.ids())
}

// Returns the standing decisions that join some of these IDs, or mark two of them different.
pub fn in_dispute(all: [Observation], ids: [Text]) -> List<Observation> {
  standing_joins(all).filter(each => ids.has(each.building)) + marks_among(all, ids)
}

// Returns true if nothing of this decision stands any longer.
pub fn is_replaced(decision: Observation, all: [Observation]) -> Bool {
  all.any(later => later.saw.has(decision.id))
    and still_marked(decision, rejoins_in(all)).is_empty()
}
