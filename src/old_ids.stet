// Reports before version 3 kept İ and invisible characters in a building's ID. This moves their
// observations to the ID that the form makes today.
import unicode
import ./facts
import ./history
import ./observations { Id, Observation }
import ./survey { Survey }

// Returns true if the builds that wrote those reports could have made this ID.
pub fn is_valid(text: Str) -> Bool {
  not text.is_empty() and unicode.nfc(unicode.upper(unicode.name_key(facts.tidy(text)))) == text
}

// Every laptop gets the same observations from this, so an old report can be imported again.
pub fn upgraded(all: [Observation]) -> List<Observation> {
  var current = List<Observation>()
  for old_id, of_building in all.group_by(each => copy each.building) {
    building = current_id(old_id)
    if building == old_id {
      current.extend(of_building)
    } else {
      current.append(moved(history.newest_first(Survey().merged(of_building), old_id), building))
    }
  }

  current
}

fn current_id(old_id: Str) -> Text {
  building = facts.building_id(old_id)
  if building.is_empty() { "(BLANK)" } else { building }
}

// An observation's id is a hash of its building and of what it saw, so the oldest go first.
fn moved(newest_first: [Observation], building: Str) -> List<Observation> {
  var new_ids = Map<Id, Id>(), all = List<Observation>()
  for original in reverse newest_first {
    saw = original.saw.map(id => copy new_ids.get(id) else panic("what it saw is older"))
    observation = Observation(building, original.fact, saw, original.stamp)
    new_ids[original.id] = observation.id
    all.push(observation)
  }

  all
}
