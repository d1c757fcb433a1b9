import ../exports
import ../helpers { at, both, with_entries }
import ../observations { Stamp }

// There are few of each, so that entries often meet. Some of the facts agree without being equal.
type Laptop = Int where 0 <= it <= 2
type Building = north | south
type Author = ann | bo
type Choice = Int where 0 <= it < 12

fn fact_for(choice: Choice) -> Fact {
  all: List<Fact> = [
    :damage(:light),
    :damage(:severe),
    :cleared(:damage),
    :access(:open),
    :address("1 Oak St"),
    :address("1 OAK ST"),
    :address("2 Elm St"),
    at("1.0 2.0"),
    at("1.0001 2.0"),
    at("1.5 2.0"),
    :note("gas"),
    :note("dog"),
  ]
  all[choice]
}

// An entry on a laptop, which may first import another's file.
data Entry { laptop: Laptop, imports: Laptop?, author: Author, building: Building, choice: Choice }

// Returns all that the base's laptop would show and export, apart from the stamps.
fn outcome(entries: [(Entry, Text)]) -> List<Text> {
  var surveys = List.filled(3, Survey())
  for number, (entry, clock) in entries {
    own = both(surveys[entry.laptop], surveys[entry.imports else entry.laptop])
    stamp = Stamp { author: entry.author.name, clock, salt: u32(number) }
    surveys[entry.laptop] = with_entries(own, entry.building.name, [fact_for(entry.choice)], stamp)
  }

  all = records_of(both(both(surveys[0], surveys[1]), surveys[2]))
  shown = all.map(record => {
    seen = record.shown.map(each => "{each.fact.label()} ({each.stamp.author})")
    "{record.building} {seen} {Field.all.map(field => record.answer_text(field))}"
  })

  shown + [exports.map_records(all), exports.revisit_list(all)]
}

test "three laptops' records are the same whatever their clocks said" (
  entries: List<(Entry, Moment)>,
) {
  stopped = entries.map(((entry, _)) => (entry, "{Moment.epoch()}"))
  expect outcome(entries.map(((entry, clock)) => (entry, "{clock}"))) == outcome(stopped)
}
