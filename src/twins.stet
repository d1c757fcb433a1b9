// Finds the listed buildings that are likely to be one. Comparing every pair would be too slow, so
// each building is filed under the clues that could lead to it.
import ./facts { Point }
import ./identities { Identities }
import ./ids
import ./records { Record }

// A square of the map, whose side is as long as two locations that agree can be apart.
type Cell = (Int, Int)

type Clue = spelling(Text) | address(Text) | address_with_no_location(Text) | address_in(Text, Cell)

// What's compared of a building.
data Profile { ids: List<Text>, spellings: List<Text>, addresses: List<Text>, points: List<Point> }

// A building is known here by its position in the records.
pub type Twins { identities: Identities, profiles: List<Profile>, filed: Map<Clue, List<Size>> }

pub fn Twins.new(records: [Record], identities: Identities) -> Twins {
  profiles = records.map(record => profile_of(record))
  var filed = Map<Clue, List<Size>>()
  for position, profile in profiles {
    for clue in profile.clues() { filed.get_or_insert(clue, []).push(position) }
  }

  Twins { identities, profiles, filed }
}

pub fn Twins.has_any(self, position: Size) -> Bool { not @search(position, 1).is_empty() }

// Returns the building's likely twins, in list order.
pub fn Twins.of(self, position: Size) -> List<Size> {
  @search(position, @profiles.size).keys().sorted()
}

// It stops when it has enough, since thousands of buildings may share an address.
fn Twins.search(self, position: Size, enough: Size) -> Set<Size> {
  own = @profiles[position]
  var found = Set<Size>()
  for clue in own.leads() {
    for candidate in @filed.get(clue) else continue {
      other = @profiles[candidate]
      if candidate == position or (clue is :address_in(_, _) and not own.is_near(other)) {
        continue
      }

      if @identities.are_marked(own.ids, other.ids) { continue }
      found.add(candidate)
      if found.size == enough { return found }
    }
  }

  found
}

// Facts that agree need not be equal, so this takes all that are shown, and not just the answers.
fn profile_of(record: Record) -> Profile {
  var addresses = List<Text>(), points = List<Point>()
  for observation in record.shown {
    if observation.fact is :address(text) { addresses.push_unique(facts.match_key(text)) }
    if observation.fact is :location(point) { points.push_unique(point) }
  }

  all = record.ids()
  Profile { spellings: all.map(id => ids.letters_and_numbers(id)), ids: all, addresses, points }
}

fn Profile.is_near(self, other: Profile) -> Bool {
  @points.any(a => other.points.any(b => a.is_near(b)))
}

// Returns the clues that this building is filed under.
fn Profile.clues(self) -> List<Clue> {
  var clues = @spellings.map(spelling => Clue.spelling(spelling))
  for address in @addresses {
    clues.push(:address(address))
    if @points.is_empty() { clues.push(:address_with_no_location(address)) }
    for point in @points { clues.push(:address_in(address, cell(point, 0, 0))) }
  }

  clues
}

// Returns the clues that its twins are filed under.
fn Profile.leads(self) -> List<Clue> {
  var leads = @spellings.map(spelling => Clue.spelling(spelling))
  for address in @addresses {
    leads.push(
      if @points.is_empty() { :address(address) } else { :address_with_no_location(address) }
    )
    for point in @points {
      // Its own cell comes first, since every location there agrees with it.
      for north in [0, -1, 1] {
        for east in [0, -1, 1] { leads.push(:address_in(address, cell(point, north, east))) }
      }
    }
  }

  leads
}

// Returns the cell that's this many north and east of the point's own. Longitudes meet at 180°.
fn cell(point: Point, north: Int, east: Int) -> Cell {
  side = facts.gps_tolerance.units
  column = point.longitude.units.floor_div(side) + east
  (point.latitude.units.floor_div(side) + north, column.floor_mod(facts.full_circle.units / side))
}
