import ./facts { Fact }
import ./helpers { at, both, entered, with_entries }
import ./observations { Stamp }
import ./records { records_of }
import ./survey { Survey }

// A is complete, B is disputed, C is only listed, and D and E lack some facts.
fn sample() -> List<Record> {
  var ann =
    entered(Survey(), "Ann", "A", [:damage(:light), :access(:open), :use(:home), at("-43.5 172.6")])
  ann = entered(ann, "Ann", "B", [:damage(:severe), :access(:open), :use(:school), at("1.0 2.0")])
  ann = entered(ann, "Ann", "C", [:listed])
  ann = entered(ann, "Ann", "D", [:damage(:light), :address("1, Süd St"), at("-1.0 -2.0")])
  ann = entered(ann, "Ann", "E", [:damage(:collapsed), :note("=1+1")])
  records_of(both(ann, entered(Survey(), "Bo", "B", [:damage(:light), at("1.5 2.5")])))
}

test "the map has every building, and both sides of a dispute" {
  expect map_records(sample()[..3]).lines() == [
    `{"type":"FeatureCollection","features":[`,
    `{"type":"Feature","geometry":{"type":"Point","coordinates":[172.600000,-43.500000]},`
      + `"properties":{"building":"A","also_known_as":[],`
      + `"address":null,"damage":"light","worst_damage":"light",`
      + `"access":"open","use":"home","notes":null,"disputed":[],"revisit":false}},`,
    `{"type":"Feature","geometry":{"type":"MultiPoint",`
      + `"coordinates":[[2.000000,1.000000],[2.500000,1.500000]]},`
      + `"properties":{"building":"B","also_known_as":[],`
      + `"address":null,"damage":"DISPUTED: light / severe",`
      + `"worst_damage":"severe","access":"open","use":"school","notes":null,`
      + `"disputed":["damage","location"],"revisit":true}},`,
    `{"type":"Feature","geometry":null,`
      + `"properties":{"building":"C","also_known_as":[],`
      + `"address":null,"damage":null,"worst_damage":null,`
      + `"access":null,"use":null,"notes":null,"disputed":[],"revisit":true}}`,
    "]}",
  ]
}

test "the revisit list says why, with uncertain damage first and then the worst" {
  list = revisit_list(sample())
  expect list.starts_with("\u{feff}")
  expect csv.rows(list, ',').map(row => row.join("|")) == [
    "building|address|latitude|longitude|damage|access|why|notes|also_known_as",
    "B||||DISPUTED: light / severe|open|damage is disputed (light / severe); "
      + "location is disputed (1.000000, 2.000000 / 1.500000, 2.500000)||",
    "C||||||damage is missing; access is missing; use is missing; location is missing||",
    "E||||collapsed||access is missing; use is missing; location is missing|'=1+1|",
    "D|1, Süd St|-1.000000|-2.000000|light||access is missing; use is missing||",
  ]
}

test "an empty survey gives an empty map and list" {
  expect json.parse(map_records([])).at("features").items().count() == 0
  expect revisit_list([]).lines().size == 1
}

// Each entry is made on one of two laptops, which may first import the other's file.
data Entry { laptop: Int where 0 <= it <= 1, imports_first: Bool, fact: Fact, clock: Moment }

fn exported(entries: [Entry], has_stopped_clocks: Bool) -> Text {
  var surveys = List.filled(2, Survey())
  for number, entry in entries {
    own = if entry.imports_first { both(surveys[0], surveys[1]) } else { surveys[entry.laptop] }
    clock = if has_stopped_clocks { Moment.epoch() } else { entry.clock }
    stamp = Stamp { author: "Ann", clock: "{clock}", salt: u32(number) }
    surveys[entry.laptop] = with_entries(own, "A", [entry.fact], stamp)
  }

  all = records_of(both(surveys[0], surveys[1]))
  map_records(all) + revisit_list(all)
}

test "the exports are the same whatever the clocks said" (entries: List<Entry>) {
  expect exported(entries, true) == exported(entries, false)
}
