import ./helpers { at, both, entered }

fn by(author: Str, survey: Survey, fact: Fact) -> Survey { entered(survey, author, "B-1", [fact]) }

// Returns a field of the survey's one building, with a ! in front if it's disputed.
fn shown(survey: Survey, field: Field) -> Text {
  [record] = records_of(survey) else panic("there's one building")
  mark = if record.is_disputed(field) { "! " } else { "" }
  mark + record.answer_text(field)
}

fn disputed() -> Survey {
  both(by("Ann", Survey(), :damage(:severe)), by("Bo", Survey(), :damage(:light)))
}

test "an update replaces what it had seen, however many laptops it went through" {
  ann = by("Ann", Survey(), :damage(:light))
  cy = by("Cy", by("Bo", ann, :damage(:severe)), :damage(:moderate))
  expect shown(both(ann, cy), :damage) == "moderate"
}

test "independent ratings both stay, even after edits to other fields" {
  expect shown(by("Cy", disputed(), :use(:home)), :damage) == "! light / severe"
}

test "blanks, matching answers and notes merge quietly" {
  ann = entered(Survey(), "Ann", "B-1", [:damage(:light), at("1.0001 2.0"), :note("gas")])
  bo = entered(Survey(), "Bo", "B-1", [:damage(:light), at("1.0 2.0"), :use(:home), :note("dog")])
  merged = both(ann, bo)
  expect shown(merged, :damage) == "light" and shown(merged, :use) == "home"
  expect shown(merged, :location) == "1.000000, 2.000000"
  expect shown(merged, :notes) == "dog / gas" and shown(merged, :access) == ""
}

test "a settled dispute stays settled when the old files come again" {
  expect shown(both(by("Cy", disputed(), :damage(:light)), disputed()), :damage) == "light"
}

test "a decision doesn't cover a rating that it hadn't seen" {
  late = by("Di", Survey(), :damage(:collapsed))
  expect shown(both(by("Cy", disputed(), :damage(:light)), late), :damage) == "! light / collapsed"
}

test "two coordinators conflict only if they decide differently" {
  cy = by("Cy", disputed(), :damage(:light))
  expect shown(both(cy, by("Di", disputed(), :damage(:light))), :damage) == "light"
  expect shown(both(cy, by("Di", disputed(), :damage(:severe))), :damage) == "! light / severe"
}

test "one person on two laptops can disagree with themselves" {
  base = by("Ann", Survey(), :access(:open))
  merged = both(by("Ann", base, :access(:blocked)), by("Ann", base, :access(:restricted)))
  expect shown(merged, :access) == "! restricted / blocked"
}

test "clearing takes back only what it had seen" {
  base = by("Ann", Survey(), :damage(:light))
  cleared = by("Ann", base, :cleared(:damage))
  expect records_of(both(base, cleared)).is_empty()
  expect shown(both(cleared, by("Bo", base, :damage(:severe))), :damage) == "severe"
}

type Laptop = Int where 0 <= it <= 2
type Building = north | south
type Step = rate(Laptop, Building, facts.Damage?) | copy_to(Laptop, Laptop)

// The model numbers the ratings, and keeps with each one all that its laptop knew at the time.
data Rating { building: Building, damage: facts.Damage?, knew: Set<Int> }

fn expected_answers(ratings: [Rating], known: Set<Int>, building: Building) -> List<Fact> {
  latest = known.filter(n => not known.any(other => ratings[other].knew.has(n)))
  facts.Damage.all
    .filter(
      damage => latest.any(n => ratings[n].building == building and ratings[n].damage == damage)
    )
    .map(damage => Fact.damage(damage))
}

test "three laptops agree with a model that has no clocks" (steps: List<(Step, Moment)>) {
  var surveys = List.filled(3, Survey()), known = List.filled(3, Set<Int>())
  var ratings = List<Rating>()
  for (step, clock) in steps {
    match step {
      :rate(laptop, building, damage) => {
        fact: Fact = if damage is some(rating) { :damage(rating) } else { :cleared(:damage) }
        stamp = Stamp { author: "Ann", clock: "{clock}", salt: u32(ratings.size) }
        surveys[laptop] =
          surveys[laptop].merged([observe(surveys[laptop], building.name, fact, stamp)])
        knew = known[laptop].filter(n => ratings[n].building == building)
        known[laptop].add(ratings.size)
        ratings.push(Rating { building, damage, knew })
      }
      :copy_to(from, to) => {
        surveys[to] = both(surveys[to], surveys[from])
        known[to] = known[to].union(known[from])
      }
    }

    for laptop, survey in surveys {
      records = records_of(survey)
      for building in Building.all {
        expected = expected_answers(ratings, known[laptop], building)
        record = records.first_where(each => each.building == building.name)
        expect records.count(each => each.building == building.name) == min(expected.size, 1)
        expect record?.worst_damage().map(worst => Fact.damage(worst)) == expected.last()
        expect (record?.answers(:damage) else []) == expected
        expect (record?.is_disputed(:damage) else false) == (expected.size > 1)
      }
    }
  }
}
