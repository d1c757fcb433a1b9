// An observation is one person's entry in one field of one building. It's never changed. A later
// entry replaces it by naming it as seen.
import codec
import json { Json }
import sha256
import ./facts { Fact }

pub type Id = Text

// Who made an entry, and when.
pub data Stamp {
  author: Text,
  // What the laptop's clock said. It may be wrong, so it's only text for people to read.
  clock: Text,
  // A random number, so that an entry that's made twice has two ids even if the clock has stopped.
  salt: u32,
}

pub data Observation {
  // A hash of the other fields. So laptops need no numbers of their own, damage to a file shows,
  // and no two observations can each claim to have seen the other.
  id: Id,
  building: Text,
  fact: Fact,
  // The observations of this field that were current on the author's laptop, and any older ones
  // that a separation could bring back. An undo has its slip first, and then what came before that.
  saw: List<Id>,
  stamp: Stamp,
  // The other IDs of the building, if it was a joined one on the author's laptop.
  other_ids: List<Text> = [],
}

pub Observation is Json { omits_defaults = true }

pub fn Observation.new(
  building: Str,
  fact: Fact,
  saw: [Id],
  stamp: Stamp,
  other_ids: [Text] = [],
) -> Observation {
  var observation = Observation { id: "", building, fact, saw, stamp, other_ids }
  observation.id = observation.content_hash()
  observation
}

pub fn Observation.is_intact(self) -> Bool { @id == @content_hash() }

pub fn Observation.is_decision(self) -> Bool { @fact.field() == :identity }

pub fn Observation.is_undo(self) -> Bool { @fact is :undone(_) and not @saw.is_empty() }

// Returns the id of the entry that this undo takes back.
pub fn Observation.slip_id(self) -> read Id {
  require @is_undo()

  @saw[0]
}

pub fn Observation.undoes(self, id: Id) -> Bool { @is_undo() and @slip_id() == id }

pub fn Observation.was_made_on(self, id: Str) -> Bool { @building == id or @other_ids.has(id) }

// There are no accounts, so two volunteers with one name count as one.
pub fn Observation.has_author_of(self, other: Observation) -> Bool {
  facts.match_key(@stamp.author) == facts.match_key(other.stamp.author)
}

// Saved files depend on these exact bytes.
fn Observation.content_hash(self) -> Id {
  content = if @other_ids.is_empty() {
    json.encode((@building, @fact, @saw, @stamp.author, @stamp.clock, @stamp.salt))
  } else {
    json.encode((@building, @fact, @saw, @stamp.author, @stamp.clock, @stamp.salt, @other_ids))
  }

  codec.hex(sha256.sha256(content)[..16])
}

// An order for listing observations, which is the same on every laptop. It doesn't say which one is
// newer.
pub fn Observation.sort_key(
  self,
) -> (Str, (Int, Int, Int, Str, [Text], [Text]), Str, Str, [Id], Str, u32, [Text]) {
  (
    @building[..],
    @fact.sort_key(),
    @stamp.author[..],
    @id[..],
    @saw[..],
    @stamp.clock[..],
    @stamp.salt,
    @other_ids[..],
  )
}

pub proof fn keys_are_unique(first: Observation, second: Observation) {
  claim if first.sort_key() == second.sort_key() { identical(first, second) }
}
