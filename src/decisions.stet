// Which decisions about identity still stand. A join is replaced whole, but a mark only for the
// pairs of IDs that a later join has, since that says nothing of the others.
import ./facts { Fact, Join }
import ./observations { Observation }

// Two IDs, the one whose characters sort first ahead of the other.
pub type Pair = (Text, Text)

pub fn pair(first: Str, second: Str) -> Pair {
  if first <= second { (first, second) } else { (second, first) }
}

// Returns the pairs of IDs that this fact marks different.
pub fn marked_by(fact: Fact) -> List<Pair> {
  :different(sides) = fact else return []
  var pairs = List<Pair>(), earlier = List<Text>()
  for side in sides {
    for id in side { pairs.append(earlier.map(other => pair(other, id))) }
    earlier.extend(side)
  }

  pairs
}

pub fn has_both(fact: Fact, marked: Pair) -> Bool {
  fact is :joined(join) and join.has(marked.0) and join.has(marked.1)
}

pub spec fn join_stands(decision: Observation, all: [Observation]) -> Bool {
  all.has(decision)
    and decision.fact is :joined(_)
    and every later in all { not (later.is_decision() and later.saw.has(decision.id)) }
}

pub spec fn mark_stands(decision: Observation, marked: Pair, all: [Observation]) -> Bool {
  all.has(decision) and marked_by(decision.fact).has(marked) and every later in all {
    not (later.saw.has(decision.id) and has_both(later.fact, marked))
  }
}

pub fn standing_joins(all: [Observation]) -> List<Observation> {
  claim every each: Observation { result.has(each) == join_stands(each, all) }

  decisions = all.filter(each => each.is_decision())
  seen = Set.of(decisions.flat_map(each => copy each.saw))
  decisions.filter(each => each.fact is :joined(_) and not seen.has(each.id))
}

// A decision, and the pairs that it still marks different.
pub data Mark { decision: Observation, pairs: List<Pair> }

pub fn standing_marks(all: [Observation]) -> List<Mark> {
  rejoins = all.filter(each => each.fact is :joined(_) and not each.saw.is_empty())
  all.filter(each => each.fact is :different(_)).map(decision => {
    later = rejoins.filter(each => each.saw.has(decision.id))
    pairs =
      marked_by(decision.fact).filter(marked => not later.any(each => has_both(each.fact, marked)))
    Mark { decision, pairs }
  })
}

// Returns the standing decisions that say otherwise than this new one. A join that kept another ID
// does, so that the ID that's kept now wins.
pub fn contradicted(all: [Observation], decided: Fact) -> List<Observation> {
  joins = standing_joins(all).filter(each => match (decided, each.fact) {
    (:joined(ours), :joined(theirs)) => theirs.kept != ours.kept and ours.has(theirs.kept)
    (:different(sides), :joined(theirs)) => sides.count(side => side.any(id => theirs.has(id))) > 1
    else => false
  })

  marks = standing_marks(all).filter(mark => mark.pairs.any(apart => has_both(decided, apart)))
  joins + marks.map(mark => copy mark.decision)
}

// Returns the standing decisions that join some of these IDs, or mark two of them different.
pub fn in_dispute(all: [Observation], ids: [Text]) -> List<Observation> {
  joins = standing_joins(all).filter(each => ids.has(each.building))
  marks = standing_marks(all)
    .filter(mark => mark.pairs.any(apart => ids.has(apart.0) and ids.has(apart.1)))
  joins + marks.map(mark => copy mark.decision)
}

// Returns true if nothing of this decision stands any longer.
pub fn is_replaced(decision: Observation, all: [Observation]) -> Bool {
  later = all.filter(each => each.saw.has(decision.id))
  not later.is_empty()
    and marked_by(decision.fact).all(apart => later.any(each => has_both(each.fact, apart)))
}
