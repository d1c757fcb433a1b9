// An observation is one person's entry in one field of one building. It's never changed. A later
// entry replaces it by naming it as seen.
import codec
import json { Json }
import sha256
import ./facts { Fact }

pub type Id = Text

// Who made an entry, and when.
pub data Stamp {
  author: Text,
  // What the laptop's clock said. It may be wrong, so it's only text for people to read.
  clock: Text,
  // A random number, so that an entry that's made twice has two ids even if the clock has stopped.
  salt: u32,
}

pub data Observation is Json {
  // A hash of the other fields. So laptops need no numbers of their own, damage to a file shows,
  // and no two observations can each claim to have seen the other.
  id: Id,
  building: Text,
  fact: Fact,
  // The observations of this field that were current on the author's laptop.
  saw: List<Id>,
  stamp: Stamp,
}

pub fn Observation.new(building: Str, fact: Fact, saw: [Id], stamp: Stamp) -> Observation {
  var observation = Observation { id: "", building, fact, saw, stamp }
  observation.id = observation.content_hash()
  observation
}

pub fn Observation.is_intact(self) -> Bool { @id == @content_hash() }

pub fn Observation.is_decision(self) -> Bool { @fact.field() == :identity }

pub fn Observation.had_seen(self, earlier: Observation) -> Bool {
  @saw.has(earlier.id) and @building == earlier.building and @fact.field() == earlier.fact.field()
}

// There are no accounts, so two volunteers with one name count as one.
pub fn Observation.has_author_of(self, other: Observation) -> Bool {
  facts.match_key(@stamp.author) == facts.match_key(other.stamp.author)
}

// Saved files depend on these exact bytes.
fn Observation.content_hash(self) -> Id {
  content = json.encode((@building, @fact, @saw, @stamp.author, @stamp.clock, @stamp.salt))
  codec.hex(sha256.sha256(content)[..16])
}

// An order for listing observations, which is the same on every laptop. It doesn't say which one is
// newer.
pub fn Observation.sort_key(
  self,
) -> (Str, (Int, Int, Int, Str, [Text], [List<Text>]), Str, Str, [Id], Str, u32) {
  (
    @building[..],
    @fact.sort_key(),
    @stamp.author[..],
    @id[..],
    @saw[..],
    @stamp.clock[..],
    @stamp.salt,
  )
}

pub proof fn keys_are_unique(first: Observation, second: Observation) {
  claim if first.sort_key() == second.sort_key() { identical(first, second) }
}
