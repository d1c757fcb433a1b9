import ./helpers { at, both, entered, with_entries }

fn by(author: Str, survey: Survey, fact: Fact) -> Survey { entered(survey, author, "B-1", [fact]) }

// Returns a field of the survey's one building, with a ! in front if it's disputed.
fn shown(survey: Survey, field: Field) -> Text {
  [record] = records_of(survey) else panic("there's one building")
  mark = if record.is_disputed(field) { "! " } else { "" }
  mark + record.answer_text(field)
}

fn disputed() -> Survey {
  both(by("Ann", Survey(), :damage(:severe)), by("Bo", Survey(), :damage(:light)))
}

test "an update replaces what it had seen, however many laptops it went through" {
  ann = by("Ann", Survey(), :damage(:light))
  cy = by("Cy", by("Bo", ann, :damage(:severe)), :damage(:moderate))
  expect shown(both(ann, cy), :damage) == "moderate"
}

test "independent ratings both stay, even after edits to other fields" {
  expect shown(by("Cy", disputed(), :use(:home)), :damage) == "! light / severe"
}

test "blanks, matching answers and notes merge quietly" {
  ann = entered(Survey(), "Ann", "B-1", [:damage(:light), at("1.0001 2.0"), :note("gas")])
  bo = entered(Survey(), "Bo", "B-1", [:damage(:light), at("1.0 2.0"), :use(:home), :note("dog")])
  merged = both(ann, bo)
  expect shown(merged, :damage) == "light" and shown(merged, :use) == "home"
  expect shown(merged, :location) == "1.000000, 2.000000"
  expect shown(merged, :notes) == "dog / gas" and shown(merged, :access) == ""
}

test "a settled dispute stays settled when the old files come again" {
  expect shown(both(by("Cy", disputed(), :damage(:light)), disputed()), :damage) == "light"
}

test "a decision doesn't cover a rating that it hadn't seen" {
  late = by("Di", Survey(), :damage(:collapsed))
  expect shown(both(by("Cy", disputed(), :damage(:light)), late), :damage) == "! light / collapsed"
}

test "two coordinators conflict only if they decide differently" {
  cy = by("Cy", disputed(), :damage(:light))
  expect shown(both(cy, by("Di", disputed(), :damage(:light))), :damage) == "light"
  expect shown(both(cy, by("Di", disputed(), :damage(:severe))), :damage) == "! light / severe"
}

test "one person on two laptops can disagree with themselves" {
  base = by("Ann", Survey(), :access(:open))
  merged = both(by("Ann", base, :access(:blocked)), by("Ann", base, :access(:restricted)))
  expect shown(merged, :access) == "! restricted / blocked"
}

test "clearing takes back only what it had seen" {
  base = by("Ann", Survey(), :damage(:light))
  cleared = by("Ann", base, :cleared(:damage))
  expect records_of(both(base, cleared)).is_empty()
  expect shown(both(cleared, by("Bo", base, :damage(:severe))), :damage) == "severe"
}

type Laptop = Int where 0 <= it <= 2
type Building = north | south
type Person = ann | ipek | bo
data Name { person: Person, is_in_capitals: Bool }
type Step = rate(Laptop, Name, Building, facts.Damage?) | copy_to(Laptop, Laptop)

table spelled(person: Person, is_in_capitals: Bool) -> Str {
  :ann  | false => "Ann Lee"
  :ann  | true  => " ANN \u{a0}LEE"
  :ipek | false => "ipek"
  :ipek | true  => "İPEK"
  :bo   | false => "Bo"
  :bo   | true  => "BO"
}

// The model numbers the ratings, and keeps with each one all that its laptop knew at the time. One
// with no damage is a clearing.
data Rating { building: Building, person: Person, damage: facts.Damage?, knew: Set<Int> }

fn expected_answers(ratings: [Rating], known: Set<Int>, building: Building) -> List<Fact> {
  var standing = List<facts.Damage>(), set_aside = List<facts.Damage>()
  for n in known {
    rating = ratings[n]
    damage = rating.damage else continue
    if rating.building != building { continue }
    later = known.map(other => copy ratings[other]).filter(other => other.knew.has(n))
    if later.is_empty() {
      standing.push(damage)
    } else if later.all(other => other.damage is none and other.person != rating.person) {
      set_aside.push(damage)
    }
  }

  sides = standing + set_aside.filter(damage => standing.any(other => other != damage))
  facts.Damage.all.filter(damage => sides.has(damage)).map(damage => Fact.damage(damage))
}

fn compare_with_model(steps: [(Step, Moment)]) {
  var surveys = List.filled(3, Survey()), known = List.filled(3, Set<Int>())
  var ratings = List<Rating>()
  for (step, clock) in steps {
    match step {
      :rate(laptop, name, building, damage) => {
        fact: Fact = if damage is some(rating) { :damage(rating) } else { :cleared(:damage) }
        author = spelled(name.person, name.is_in_capitals)
        stamp = observations.Stamp { author, clock: "{clock}", salt: u32(ratings.size) }
        surveys[laptop] = with_entries(surveys[laptop], building.name, [fact], stamp)
        knew = known[laptop].filter(n => ratings[n].building == building)
        known[laptop].add(ratings.size)
        ratings.push(Rating { building, person: name.person, damage, knew })
      }
      :copy_to(from, to) => {
        surveys[to] = both(surveys[to], surveys[from])
        known[to] = known[to].union(known[from])
      }
    }

    for laptop, survey in surveys {
      records = records_of(survey)
      for building in Building.all {
        expected = expected_answers(ratings, known[laptop], building)
        record = records.first_where(each => each.building == building.name)
        expect records.count(each => each.building == building.name) == min(expected.size, 1)
        expect record?.worst_damage().map(worst => Fact.damage(worst)) == expected.last()
        expect (record?.answers(:damage) else []) == expected
        expect (record?.is_disputed(:damage) else false) == (expected.size > 1)
      }
    }
  }
}

test "three laptops agree with a model that has no clocks" (steps: List<(Step, Moment)>) {
  compare_with_model(steps)
}

// Random steps seldom put several clearings in a row, so this tries them all.
test "whoever follows a rating with whatever entries, it meets an independent one as in the model" {
  ann = Name { person: :ann, is_in_capitals: false }
  var steps: List<Step> = [:rate(0, ann, :north, :severe), :copy_to(0, 1)]
  for _ in 0..each(1..=3) {
    name = Name { person: each(Person.ann, Person.ipek), is_in_capitals: true }
    steps.push(:rate(each(0, 1), name, :north, each(none, some(facts.Damage.moderate))))
  }

  steps.push(:rate(2, Name { ..ann, person: :bo }, :north, each(facts.Damage.light, :severe)))
  steps.append([:copy_to(0, 2), :copy_to(1, 2)])
  compare_with_model(steps.map(step => (step, Moment.epoch())))
}
