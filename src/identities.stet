// Works out from the decisions that stand which IDs are one building, and which are in dispute.
import graph
import ./decisions { Pair }
import ./facts { Fact }
import ./ids
import ./observations { Observation }

pub type Identities {
  // The IDs that joins connect are a group, led by the first in list order of those that were kept.
  leaders: Map<Text, Text>,
  // Each leader's group, in list order.
  groups: Map<Text, List<Text>>,
  // The leaders of the groups that have two IDs that are marked different.
  disputed: Set<Text>,
  marks: Set<Pair>,
}

pub fn identities_of(all: [Observation]) -> Identities {
  Identities(decisions.joins_in(all), decisions.marks_in(all))
}

fn Identities.new(joins: [Fact], marks: [Pair]) -> Identities {
  leaders = leaders_of(joins)
  groups = ids.in_order(leaders.keys()).group_by(id => Text(leader_in(leaders, id)))
  disputed = marks
    .filter(marked => leader_in(leaders, marked.0) == leader_in(leaders, marked.1))
    .map(marked => Text(leader_in(leaders, marked.0)))
  Identities { leaders, groups, disputed: Set.of(disputed), marks: Set.of(marks) }
}

fn leader_in(leaders: Map<Text, Text>, id: Str) -> Str {
  if leaders.get(id) is some(leader) { leader[..] } else { id }
}

fn leaders_of(joins: [Fact]) -> Map<Text, Text> {
  // A set's root is its smallest number, so the IDs that were kept are numbered first.
  kept =
    ids.in_order(joins.filter_map(fact => if fact is :joined(join) { join.kept } else { none }))
  numbered = Set.of(kept + joins.flat_map(fact => fact.ids())).keys()
  var numbers = Map<Text, Size>()
  for number, id in numbered { numbers[id] = number }

  var sets = graph.UnionFind()
  for fact in joins {
    :joined(join) = fact else continue
    for other in join.others { _ = sets.union(numbers[join.kept], numbers[other]) }
  }

  roots = sets.labels(numbered.size)
  Map.of(numbered, id => (copy id, copy numbered[roots[numbers[id]]]))
}

// Returns the ID that the building with this one goes by.
pub fn Identities.name(self, id: Str) -> Str {
  leader = leader_in(@leaders, id)
  if @disputed.has(leader) { id } else { leader }
}

// Returns the building's IDs apart from the one that it goes by, in list order.
pub fn Identities.other_ids(self, id: Str) -> List<Text> {
  leader = leader_in(@leaders, id)
  group = @groups.get(leader) else return []
  if @disputed.has(leader) { [] } else { group.filter(each => each != leader) }
}

// If this ID's identity is disputed, returns all the IDs in the dispute, in list order.
pub fn Identities.disputed_ids(self, id: Str) -> List<Text> {
  leader = leader_in(@leaders, id)
  if @disputed.has(leader) { @groups.get(leader) else [] } else { [] }
}

// Returns true if any of these IDs is marked different from any of those.
pub fn Identities.are_marked(self, these: [Text], those: [Text]) -> Bool {
  these.any(first => those.any(second => @marks.has((first, second))))
}
