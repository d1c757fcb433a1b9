// Works out from the decisions that stand which IDs are one building, and which are in dispute.
import graph
import ./decisions { Pair, join_stands, mark_stands }
import ./facts { Fact }
import ./ids
import ./observations { Observation }

pub type Identities {
  // The IDs that joins connect are a group, led by the first in list order of those that were kept.
  leaders: Map<Text, Text>,
  // Each leader's group, in list order.
  groups: Map<Text, List<Text>>,
  // The leaders of the groups that have two IDs that are marked different.
  disputed: Set<Text>,
  marks: Set<Pair>,
}
  claim every id: Text {
    leader_in(@leaders, leader_in(@leaders, id)) == leader_in(@leaders, id)
  }
  claim every id, leader in @leaders { @groups.has(leader) and @groups[leader].has(id) }
  claim every leader, group in @groups {
    every id in group { leader_in(@leaders, id) == leader }
  }

pub fn identities_of(all: [Observation]) -> Identities {
  // Two IDs that are marked different are never one building.
  claim every mark in all {
    every pair: Pair {
      if mark_stands(mark, pair, all) and pair.0 != pair.1 {
        result.name(pair.0) != result.name(pair.1)
      }
    }
  }

  // A join is never passed over in silence.
  claim every decision in all {
    if join_stands(decision, all) and decision.fact is :joined(join) {
      every id in join.others {
        result.name(id) == result.name(join.kept) or result.disputed_ids(join.kept).has(id)
      }
    }
  }

  Identities(decisions.joins_in(all), decisions.marks_in(all))
}

fn Identities.new(joins: [Fact], marks: [Pair]) -> Identities {
  claim every pair in marks {
    if pair.0 != pair.1 { result.name(pair.0) != result.name(pair.1) }
  }

  claim every fact in joins {
    if fact is :joined(join) {
      every id in join.others {
        result.name(id) == result.name(join.kept) or result.disputed_ids(join.kept).has(id)
      }
    }
  }

  leaders = leaders_of(links_of(joins))
  disputed = marks
    .filter(pair => leader_in(leaders, pair.0) == leader_in(leaders, pair.1))
    .map(pair => Text(leader_in(leaders, pair.0)))
  Identities {
    leaders,
    groups: groups_of(leaders),
    disputed: Set.of(disputed),
    marks: Set.of(marks),
  }
}

fn leader_in(leaders: Map<Text, Text>, id: Str) -> Str {
  if leaders.get(id) is some(leader) { leader[..] } else { id }
}

fn groups_of(leaders: Map<Text, Text>) -> Map<Text, List<Text>> {
  claim every id, leader in leaders { result.has(leader) and result[leader].has(id) }
  claim every leader, group in result {
    every id in group { leader_in(leaders, id) == leader }
  }

  ids.in_order(leaders.keys()).group_by(id => Text(leader_in(leaders, id)))
}

// A link has an ID that a join kept, and another of its IDs.
fn links_of(joins: [Fact]) -> List<Pair> {
  claim every fact in joins {
    if fact is :joined(join) {
      every id in join.others { result.has((join.kept, id)) }
    }
  }

  var links = List<Pair>()
  for fact in joins {
    if fact is :joined(join) {
      links.append(join.others.map(id => (copy join.kept, copy id)))
    }
  }

  links
}

fn leaders_of(links: [Pair]) -> Map<Text, Text> {
  claim every id: Text {
    leader_in(result, leader_in(result, id)) == leader_in(result, id)
  }

  claim every link in links {
    result.has(link.1) and leader_in(result, link.0) == leader_in(result, link.1)
  }

  // A set's root is its smallest number, so the IDs that were kept are numbered first.
  kept = ids.in_order(links.map(link => copy link.0))
  numbered = Set.of(kept + links.map(link => copy link.1)).keys()
  numbers = positions(numbered)
  roots = roots_of(links.map(link => (numbers[link.0], numbers[link.1])), numbered.size)
  Map.of(numbered, id => (copy id, copy numbered[roots[numbers[id]]]))
}

fn positions(all: [Text]) -> Map<Text, Size> {
  claim every id, at in result { at < all.size and all[at] == id }
  claim every id in all { result.has(id) }

  var found = Map<Text, Size>()
  for at, id in all { found[id] = at }
  found
}

// Returns, for each number, the smallest one that the links connect it with.
fn roots_of(links: [(Size, Size)], count: Size) -> List<Size> {
  claim result.size == count
  claim every root in result { root < count and result[root] == root }
  claim every link in links {
    if link.0 < count and link.1 < count { result[link.0] == result[link.1] }
  }

  var sets = graph.UnionFind()
  for at, (first, second) in links {
    // A root is its own root, which is why a leader leads itself.
    invariant every k: Size {
      0 <= sets.smallest_in_set(k) <= k
        and sets.smallest_in_set(sets.smallest_in_set(k)) == sets.smallest_in_set(k)
    }

    invariant every link in links[..at] {
      sets.smallest_in_set(link.0) == sets.smallest_in_set(link.1)
    }

    _ = sets.union(first, second)
  }

  sets.labels(count)
}

// Returns the ID that the building with this one goes by.
pub fn Identities.name(self, id: Str) -> Str {
  leader = leader_in(@leaders, id)
  if @disputed.has(leader) { id } else { leader }
}

pub proof fn names_are_kept(identities: Identities, id: Str) {
  claim identities.name(identities.name(id)) == identities.name(id)
}

// Returns the building's IDs apart from the one that it goes by, in list order.
pub fn Identities.other_ids(self, id: Str) -> List<Text> {
  claim every other: Text {
    result.has(other) == (other != @name(id) and @name(other) == @name(id))
  }

  leader = leader_in(@leaders, id)
  group = @groups.get(leader) else return []
  if @disputed.has(leader) { [] } else { group.filter(each => each != leader) }
}

// If this ID's identity is disputed, returns all the IDs in the dispute, in list order.
pub fn Identities.disputed_ids(self, id: Str) -> List<Text> {
  leader = leader_in(@leaders, id)
  if @disputed.has(leader) { @groups.get(leader) else [] } else { [] }
}

// Returns true if any of these IDs is marked different from any of those.
pub fn Identities.are_marked(self, these: [Text], those: [Text]) -> Bool {
  these.any(first => those.any(second => @marks.has((first, second))))
}

// Nothing but the decisions that stand has a part in which IDs are one building.
pub proof fn only_decisions_matter(these: [Observation], those: [Observation]) {
  require every fact: Fact {
    decisions.has_join(these, fact) == decisions.has_join(those, fact)
  }

  require every pair: Pair {
    decisions.has_mark(these, pair) == decisions.has_mark(those, pair)
  }

  claim identical(identities_of(these), identities_of(those))

  same_members_sorted(
    decisions.joins_in(these),
    decisions.joins_in(those),
    (a, b) => a.sort_key() < b.sort_key(),
  )
  same_members_sorted(decisions.marks_in(these), decisions.marks_in(those), (a, b) => a < b)
}
