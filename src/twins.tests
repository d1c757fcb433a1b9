import ./facts { Fact }
import ./helpers { at, both, entered, joined, separated }
import ./identities { identities_of }
import ./records { records_of }
import ./survey { Survey }

// The IDs in a row match, and those in different rows don't.
const spellings: List<List<Text>> = [
  ["B-12", "B12", "B 012"],
  ["B-1-2", "B01.2"],
  ["AB-0", "A B/00"],
  ["AB"],
  ["12B"],
]

const addresses: List<Text> = ["1 Oak St", "1 OAK st", "2 Elm St"]

// These lie on both sides of the cells' edges, the equator and the 180th meridian.
const latitudes: List<Text> = ["-0.000201", "-0.000001", "0.0", "0.000199", "0.0002", "0.0004"]
const longitudes: List<Text> = ["179.9998", "180.0", "-180.0", "-179.9998", "-179.999799", "0.0"]

type Step = address(u8, u8) | location(u8, u8, u8) | join(u8, u8) | mark(u8, u8)

fn pick(from: [Text], choice: u8) -> Text { from[choice % from.size] }

fn surveyed(steps: [Step]) -> Survey {
  all = spellings.flat_map(row => copy row)
  var survey = Survey()
  for id in all { survey = entered(survey, "Ann", id, [:listed]) }
  for step in steps.first_items(40) {
    made = match step {
      :address(id, address) =>
        entered(Survey(), "Bo", pick(all, id), [:address(pick(addresses, address))])
      :location(id, north, east) => entered(Survey(), "Bo", pick(all, id), [
        at("{pick(latitudes, north)} {pick(longitudes, east)}"),
      ])
      :join(a, b) | :mark(a, b) if pick(all, a) == pick(all, b) => Survey()
      :join(a, b) => joined(Survey(), "Bo", [pick(all, a), pick(all, b)])
      :mark(a, b) => separated(Survey(), "Bo", [pick(all, a), pick(all, b)])
    }

    survey = both(survey, made)
  }

  survey
}

fn any_agree(first: Record, second: Record, field: facts.Field) -> Bool {
  first.in_field(field)
    .any(a => second.in_field(field).any(b => not facts.conflict(a.fact, b.fact)))
}

fn are_twins(survey: Survey, first: Record, second: Record) -> Bool {
  is_marked = survey.observations.any(
    each => each.fact is :separated(_)
      and first.ids().any(id => each.fact.ids().has(id))
      and second.ids().any(id => each.fact.ids().has(id))
  )
  ids_match =
    spellings.any(row => first.ids().any(id => row.has(id)) and second.ids().any(id => row.has(id)))
  are_far_apart =
    first.has(:location) and second.has(:location) and not any_agree(first, second, :location)
  first != second
    and not is_marked
    and (ids_match or (any_agree(first, second, :address) and not are_far_apart))
}

fn compare_every_pair(survey: Survey) {
  records = records_of(survey)
  twins = Twins(records, identities_of(survey.observations))
  for position, record in records {
    expected = records.filter(other => are_twins(survey, record, other))
    expect twins.of(position).map(twin => copy records[twin]) == expected
    expect twins.has_any(position) == not expected.is_empty()
  }
}

test "the twins that are found are those that comparing every pair gives" (steps: List<Step>) {
  compare_every_pair(surveyed(steps))
}

test "two buildings at one address are twins exactly when their locations agree" {
  var survey = Survey()
  for north in latitudes {
    for east in longitudes {
      facts: List<Fact> = [:address("Oak"), at("{north} {east}")]
      survey = entered(survey, "Ann", "P{survey.observations.size}", facts)
    }
  }

  compare_every_pair(survey)
}
