// The fields of the form, the facts that they can hold, and when two facts conflict.
import json { Json }
import unicode

pub table Field | label: Str {
  // Not shown on the form. It keeps a building in the survey before anything is known about it.
  listing       | "Listing"
  // It has the decisions about which IDs are one building.
  identity      | "Identity"
  damage        | "Damage"
  access        | "Access"
  use           | "Use"
  location      | "Location"
  address       | "Address"
  notes         | "Notes"
}

// These go from the best to the worst.
pub type Damage = undamaged | light | moderate | severe | collapsed

pub type Access = open | restricted | blocked
pub type Use = home | business | school | medical | civic | mixed | vacant | other

pub type Degrees = Decimal(6)
pub type Latitude = Degrees where -90 <= it <= 90
pub type Longitude = Degrees where -180 <= it <= 180
pub data Point { latitude: Latitude, longitude: Longitude }

// These IDs are one building, which goes by the one that's kept.
pub data Join { kept: Text, others: List<Text> }

pub fn Join.has(self, id: Str) -> Bool { @kept == id or @others.has(id) }

// The IDs of two buildings.
pub data Sides { these: List<Text>, those: List<Text> }

pub type Fact =
  | listed
  | damage(Damage)
  | access(Access)
  | use(Use)
  | location(Point)
  | address(Text)
  | note(Text)
  // Takes back earlier facts, and says nothing in their place.
  | cleared(Field)
  | joined(Join)
  | different(Sides)
  // Each of these IDs is different from all the rest.
  | separated(List<Text>)
  // Takes back one entry, as if it had never been made.
  | undone(Field)

pub Fact is Json

pub fn Fact.field(self) -> Field {
  // A field has only its own kind of fact, so an entry can't replace one of another kind.
  claim (result == :listing) == (self is :listed | :cleared(:listing) | :undone(:listing))
  claim (result == :identity)
    == (self is :joined(_)
      | :different(_)
      | :separated(_)
      | :cleared(:identity)
      | :undone(:identity))
  claim (result == :damage) == (self is :damage(_) | :cleared(:damage) | :undone(:damage))
  claim (result == :access) == (self is :access(_) | :cleared(:access) | :undone(:access))
  claim (result == :use) == (self is :use(_) | :cleared(:use) | :undone(:use))
  claim (result == :location) == (self is :location(_) | :cleared(:location) | :undone(:location))
  claim (result == :address) == (self is :address(_) | :cleared(:address) | :undone(:address))
  claim (result == :notes) == (self is :note(_) | :cleared(:notes) | :undone(:notes))

  match self {
    :listed => :listing
    :damage(_) => :damage
    :access(_) => :access
    :use(_) => :use
    :location(_) => :location
    :address(_) => :address
    :note(_) => :notes
    :cleared(field) | :undone(field) => field
    :joined(_) | :different(_) | :separated(_) => :identity
  }
}

// Only a finding is shown on a building's form, and keeps it listed.
pub fn Fact.is_finding(self) -> Bool {
  self is not :cleared(_) | :undone(_) and @field() != :identity
}

// Returns the IDs that a decision is about. Other facts have none.
pub fn Fact.ids(self) -> List<Text> {
  match self {
    :joined(join) => [copy join.kept] + join.others
    :different(sides) => sides.these + sides.those
    :separated(ids) => ids
    else => []
  }
}

// Returns true if this fact marks the two IDs different.
pub fn Fact.keeps_apart(self, first: Str, second: Str) -> Bool {
  match self {
    :different(sides) => (sides.these.has(first) and sides.those.has(second))
      or (sides.those.has(first) and sides.these.has(second))
    :separated(ids) => first != second and ids.has(first) and ids.has(second)
    else => false
  }
}

pub fn Fact.label(self) -> Text {
  match self {
    :listed => "listed"
    :damage(damage) => damage.name
    :access(access) => access.name
    :use(use) => use.name
    :location(point) => "{point.latitude}, {point.longitude}"
    :address(text) | :note(text) => text
    :cleared(_) => "(cleared)"
    :undone(_) => "(undone)"
    :joined(join) => "joined {@ids().join(", ")}, keeping {join.kept}"
    :different(sides) => "marked {sides.these.join(", ")} different from {sides.those.join(", ")}"
    :separated(ids) => "separated {ids.join(", ")}"
  }
}

// Returns the facts to choose from, or an empty list for a field that's typed.
pub fn Field.choices(self) -> List<Fact> {
  claim every fact: Fact {
    result.has(fact) == (fact.field() == self and fact is :damage(_) | :access(_) | :use(_))
  }

  match self {
    :damage => Damage.all.map(damage => Fact.damage(damage))
    :access => Access.all.map(access => Fact.access(access))
    :use => Use.all.map(use => Fact.use(use))
    :listing | :identity | :location | :address | :notes => []
  }
}

// Each fact has a key of its own. Ratings sort from the best to the worst.
pub fn Fact.sort_key(self) -> (Int, Int, Int, Str, [Text], [Text]) {
  match self {
    :listed => (0, 0, 0, "", [], [])
    :damage(damage) => (1, Int(damage), 0, "", [], [])
    :access(access) => (2, Int(access), 0, "", [], [])
    :use(use) => (3, Int(use), 0, "", [], [])
    :location(point) => (4, point.latitude.units, point.longitude.units, "", [], [])
    :address(text) => (5, 0, 0, text[..], [], [])
    :note(text) => (6, 0, 0, text[..], [], [])
    :cleared(field) => (7, Int(field), 0, "", [], [])
    :joined(join) => (8, 0, 0, join.kept[..], join.others[..], [])
    :different(sides) => (9, 0, 0, "", sides.these[..], sides.those[..])
    :separated(ids) => (10, 0, 0, "", ids[..], [])
    :undone(field) => (11, Int(field), 0, "", [], [])
  }
}

pub proof fn keys_are_unique(first: Fact, second: Fact) {
  claim if first.sort_key() == second.sort_key() { first == second }
}

// Returns the facts in the order of their keys, without repeats.
pub fn in_order(take all: List<Fact>) -> List<Fact> {
  claim every fact: Fact { result.has(fact) == (old all).has(fact) }
  claim result.strictly_sorted((a, b) => a.sort_key() < b.sort_key())

  all.sort_by(fact => fact.sort_key())
  prove all.sorted((a, b) => a.sort_key() < b.sort_key())
  all.dedup()
  prove all.sorted((a, b) => a.sort_key() < b.sort_key())
  proof order_is_strict(all)
  all
}

proof fn order_is_strict(all: [Fact]) {
  require all.sorted((a, b) => a.sort_key() < b.sort_key())
  require every i in 1..all.size { all[i - 1] != all[i] }

  claim all.strictly_sorted((a, b) => a.sort_key() < b.sort_key())

  prove every i in 1..all.size { all[i - 1].sort_key() < all[i].sort_key() } by {
    // Only equal facts tie, and the repeats are gone.
    keys_are_unique(all[i - 1], all[i])
  }
}

// Returns true if both facts can't be right. Notes add to each other, so they never conflict.
pub fn conflict(first: Fact, second: Fact) -> Bool {
  claim if first == second or first.field() != second.field() { not result }
  claim if first is :cleared(_) or second is :cleared(_) or first is :note(_) { not result }
  claim if (first, second) is (:damage(_), :damage(_))
      | (:access(_), :access(_))
      | (:use(_), :use(_)) {
    result == (first != second)
  }

  // The units are millionths of a degree, and longitudes meet at 180°.
  claim if (first, second) is (:location(a), :location(b)) {
    result
      == ((a.latitude.units - b.latitude.units).abs() > 200
        or 200 < (a.longitude.units - b.longitude.units).abs() < 360_000_000 - 200)
  }

  claim if (first, second) is (:address(a), :address(b)) {
    result == (match_key(a) != match_key(b))
  }

  match (first, second) {
    (:damage(a), :damage(b)) => a != b
    (:access(a), :access(b)) => a != b
    (:use(a), :use(b)) => a != b
    (:location(a), :location(b)) => not a.is_near(b)
    (:address(a), :address(b)) => a != b and match_key(a) != match_key(b)
    else => false
  }
}

// About 22 m of latitude. Two GPS readings of one building are never exactly the same.
pub const gps_tolerance: Degrees = 0.0002
pub const full_circle: Degrees = 360

pub fn Point.is_near(self, other: Point) -> Bool {
  east_west = (@longitude - other.longitude).abs()
  (@latitude - other.latitude).abs() <= gps_tolerance
    and min(east_west, full_circle - east_west) <= gps_tolerance
}

// Reads a latitude and a longitude, as in "37.5753, 36.9228".
pub fn parse_point(typed: Str) -> Point? {
  spaced = typed.replace(",", " ")
  [first, second] = spaced.words().list() else return none
  Point {
    latitude: try Latitude.of(try parse_degrees(first)),
    longitude: try Longitude.of(try parse_degrees(second)),
  }
}

// The point is required. Otherwise "37,57", which is one number with a decimal comma, would be read
// as a place in another country.
fn parse_degrees(word: Str) -> Degrees? {
  if not word.has('.') { return none }
  Degrees.from_float(try word.to_float(), :half_even)
}

// Returns the text with single spaces between its words, and none at its ends.
pub fn tidy(typed: Str) -> Text {
  var spaced = ""
  for char in typed.chars {
    spaced.push_char(if char.is_space() { ' ' } else { char })
  }

  spaced.words().list().join(" ")
}

const dot_above: Char = '\u{307}'

// Texts have the same key if they differ only in case, in spacing, in invisible characters or in
// how an accent was typed. The capital of i is İ in Turkish and I elsewhere, so those two have to
// match.
pub fn match_key(text: Str) -> Text {
  visible = unicode.split_where(text, char => unicode.is_default_ignorable(char)).join("")
  capitals = unicode.nfd(unicode.upper(unicode.name_key(tidy(visible))))
  var key = ""
  for char in capitals.chars {
    if char != dot_above or not key.ends_with("I") { key.push_char(char) }
  }

  unicode.nfc(key)
}

// Laptops have to arrive at the same ID for a building, however it was typed on each.
pub fn building_id(typed: Str) -> Text { match_key(typed) }

// Returns true if the form could have made this ID.
pub fn is_building_id(text: Str) -> Bool { not text.is_empty() and building_id(text) == text }
