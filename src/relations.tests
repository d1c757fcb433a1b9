import ./edits { entries_for }
import ./exports
import ./facts { Damage, Fact, Join, Sides }
import ./helpers { both, entered, joined, separated }
import ./observations { Observation, Stamp }
import ./records { Record, records_of }
import ./report
import ./undo_step { UndoStep }

// Returns each building's IDs and its damage.
fn ratings(survey: Survey) -> List<Text> {
  records_of(survey).map(record => "{record.ids().join(" ")}: {record.answer_text(:damage)}")
}

fn rated(survey: Survey, author: Str, building: Str, damage: Damage) -> Survey {
  entered(survey, author, building, [:damage(damage)])
}

fn twins() -> Survey {
  both(rated(Survey(), "Ann", "A", :light), rated(Survey(), "Bo", "B", :collapsed))
}

fn settled() -> Survey { rated(joined(twins(), "Cy", ["A", "B"]), "Cy", "A", :severe) }

test "joining settles nothing, even between one author's ratings" {
  survey = rated(rated(Survey(), "Ann", "A", :light), "Ann", "B", :severe)
  expect ratings(joined(survey, "Ann", ["B", "A"])) == ["B A: light / severe"]
}

test "a rating that was set aside under one ID meets one under another" {
  cleared = entered(twins(), "Di", "B", [:cleared(:damage)])
  expect ratings(cleared) == ["A: light"]
  expect ratings(joined(cleared, "Cy", ["A", "B"])) == ["A B: light / collapsed"]
}

test "an entry on a joined building replaces the others only while its IDs are together" {
  expect ratings(settled()) == ["A B: severe"]
  apart = separated(settled(), "Cy", ["A", "B"])
  expect ratings(apart) == ["A: light / severe", "B: collapsed"]
  expect ratings(joined(apart, "Cy", ["B", "A"])) == ["B A: severe"]
}

test "a second join doesn't hide a rating from one that was made while the IDs were apart" {
  apart = rated(separated(settled(), "Cy", ["A", "B"]), "Cy", "A", :light)
  expect ratings(apart) == ["A: light", "B: collapsed"]
  expect ratings(joined(apart, "Cy", ["A", "B"])) == ["A B: light / collapsed"]
}

test "entries on a joined building replace each other, whatever it went by in between" {
  var survey = settled()
  for kept in ["B", "A"] {
    survey = separated(survey, "Cy", ["A", "B"])
    survey = joined(survey, "Cy", if kept == "A" { ["A", "B"] } else { ["B", "A"] })
    survey = rated(survey, "Cy", kept, if kept == "A" { :moderate } else { :undamaged })
  }

  expect ratings(separated(survey, "Cy", ["A", "B"]))
    == ["A: light / moderate", "B: undamaged / collapsed"]
}

// Returns the survey after a rating, and the undo of that rating.
fn slipped(survey: Survey, author: Str, building: Str, damage: Damage) -> (Survey, Observation) {
  stamp = Stamp { author, clock: "", salt: 0 }
  made = entries_for(survey, building, [:damage(damage)], stamp)
  (survey.merged(made), UndoStep(made[0], survey, []).observation(stamp))
}

test "an undo applies after a second join, even if its entry was replaced while the IDs were apart" {
  (survey, undo) = slipped(settled(), "Cy", "A", :moderate)
  apart = rated(separated(survey, "Di", ["A", "B"]), "Di", "A", :severe)

  // Without the slip, Di would have replaced Cy's settlement while the IDs were apart.
  expect ratings(joined(apart, "Di", ["A", "B"]).merged([undo])) == ["A B: severe / collapsed"]
}

test "a slip while the IDs were apart doesn't stop an entry from applying again" {
  (survey, undo) = slipped(separated(settled(), "Cy", ["A", "B"]), "Cy", "A", :moderate)
  expect ratings(joined(survey.merged([undo]), "Cy", ["A", "B"])) == ["A B: severe"]
}

test "an entry on top of several slips follows what came before them, whichever are undone" {
  (first, cys_undo) = slipped(twins(), "Cy", "B", :moderate)
  (second, dis_undo) = slipped(first, "Di", "B", :severe)
  undos = [cys_undo, dis_undo].filter(_ => each(true, false))
  expect ratings(rated(second, "Ed", "B", :light).merged(undos)) == ["A: light", "B: light"]

  // Ed's clearing sets Bo's rating aside, and Bo's own takes it back for good.
  (author, damage) = each(("Ed", "B: light / collapsed"), ("Bo", "B: light"))
  cleared = entered(second, author, "B", [:cleared(:damage)]).merged([cys_undo, dis_undo])
  expect ratings(cleared) == ["A: light"]
  expect ratings(both(cleared, rated(Survey(), "Flo", "B", :light)))[1] == damage
}

// These are in list order.
const all_ids: List<Text> = ["K-2", "K-9", "K-10", "K-11"]

type Laptop = Int where 0 <= it <= 2
type Choice = Int where 0 <= it <= 3
type Author = ann | bo

// A rating with no damage is a clearing. A join keeps the first building's ID. An undo is of the
// laptop's last entry, whatever the building.
type Action = rate(Author, Damage?) | join(Choice) | mark(Choice) | separate | undo

// What's done to a building on a laptop, which may first import another's file.
data Step { laptop: Laptop, imports: Laptop?, id: Choice, action: Action }

// The model numbers the entries, and keeps with each one all that its laptop knew at the time.
data Entry { went_by: Text, ids: Set<Text>, fact: Fact, author: Author, knew: Set<Int> }

// What one laptop knows. An entry that's undone is simply deleted.
data Model { entries: Map<Int, Entry>, undone: Set<Int> = Set() }

fn Model.learn(edit self, other: Model) {
  for number, entry in other.entries { @entries[number] = entry }
  @undone.add_all(other.undone)
  for number in @undone { _ = @entries.swap_remove(number) }
}

fn Model.later(self, number: Int) -> List<Entry> {
  @entries.values().filter(entry => entry.knew.has(number))
}

fn keeps_apart(fact: Fact, first: Str, second: Str) -> Bool {
  sides: List<List<Text>> = match fact {
    :different(two) => [two.these, two.those]
    :separated(ids) => ids.map(id => List.filled(1, id))
    else => []
  }

  sides.any(side => side.has(first) and not side.has(second))
    and sides.any(side => side.has(second))
}

fn Model.joins(self) -> List<Entry> {
  standing = @entries.filter(
    (number, join) => join.fact is :joined(_)
      and not @later(number).any(
        later => (later.fact is :joined(_)
            and later.ids.has_all(join.ids)
            and later.went_by != join.went_by)
          or join.ids.any(a => join.ids.any(b => keeps_apart(later.fact, a, b)))
      )
  )
  standing.values()
}

fn Model.are_marked(self, first: Str, second: Str) -> Bool {
  @entries.any(
    (number, mark) => keeps_apart(mark.fact, first, second)
      and not @later(number)
        .any(later => later.fact is :joined(_) and later.ids.has(first) and later.ids.has(second))
  )
}

fn Model.connected(self, id: Str) -> List<Text> {
  var found = Set.of([Text(id)])
  joins = @joins()
  for _ in all_ids {
    for join in joins {
      if join.ids.has_any(found) { found.add_all(join.ids) }
    }
  }

  all_ids.filter(each => found.has(each))
}

// Returns the building that has this ID, without its observations.
fn Model.building(self, id: Str) -> Record {
  connected = @connected(id)
  if connected.any(a => connected.any(b => @are_marked(a, b))) {
    return Record { building: id, other_ids: [], disputed_ids: connected, shown: [] }
  }

  building = connected.first_where(each => @joins().any(join => join.went_by == each)) else id
  Record {
    building,
    other_ids: connected.filter(each => each != building),
    disputed_ids: [],
    shown: [],
  }
}

// All the entry's IDs are among these, and nobody replaced it while any of them were apart.
fn Model.is_in_force(self, number: Int, ids: Set<Text>) -> Bool {
  entry = @entries[number]
  ids.has_all(entry.ids)
    and not @later(number).any(
      later => later.fact.field() == :damage
        and later.ids.has(entry.went_by)
        and not later.ids.has_all(entry.ids)
    )
}

fn Model.ratings(self, ids: Set<Text>) -> List<Fact> {
  own = Model {
    entries: @entries.filter((_, each) => each.fact.field() == :damage and ids.has(each.went_by)),
  }

  var standing = List<Fact>(), set_aside = List<Fact>()
  for number, rating in own.entries {
    if rating.fact is not :damage(_) { continue }
    after = own.entries.filter(
      (other, later) => later.knew.has(number)
        and later.ids.has(rating.went_by)
        and (@is_in_force(other, ids)
          or (not @is_in_force(number, ids) and later.went_by == rating.went_by))
    )
    if after.is_empty() {
      standing.push(rating.fact)
    } else if after.all((_, later) => later.fact is :cleared(_) and later.author != rating.author) {
      set_aside.push(rating.fact)
    }
  }

  facts.in_order(standing + set_aside.filter(fact => standing.any(other => other != fact)))
}

// Returns what the form would save, or none if it doesn't offer that.
fn offered(model: Model, own: Record, action: Action) -> Fact? {
  is_disputed = not own.disputed_ids.is_empty()
  ids = if is_disputed { copy own.disputed_ids } else { own.ids() }
  match action {
    :rate(_, some(damage)) => :damage(damage)
    :rate(_, none) => :cleared(:damage)
    :undo => none
    :separate => if ids.size > 1 { :separated(ids) } else { none }
    :join(_) if is_disputed =>
      :joined(Join { kept: own.building, others: ids.filter(id => id != own.building) })
    :join(choice) | :mark(choice) => {
      other = model.building(all_ids[choice])
      if is_disputed or other == own { return none }
      if action is :mark(_) { return :different(Sides { these: ids, those: other.ids() }) }
      if not other.disputed_ids.is_empty() { return none }
      :joined(Join { kept: own.building, others: own.other_ids + other.ids() })
    }
  }
}

fn compare(survey: Survey, model: Model) {
  expected = all_ids
    .map(id => model.building(id))
    .filter(building => not model.ratings(Set.of(building.ids())).is_empty())
  records = records_of(survey)
  expect records.map(record => copy record.building)
    == all_ids.filter(id => expected.any(each => each.building == id))
  for record in records {
    expect Record { ..record, shown: [] } == model.building(record.building)
    expect record.answers(:damage) == model.ratings(Set.of(record.ids()))
  }
}

// A laptop's last rating or clearing, with its number in the model.
data LastEntry { undo: UndoStep, number: Int }

// Returns false if that would take a rating out of any building's dispute.
fn Model.undo(edit self, number: Int) -> Bool {
  var after = copy self
  after.learn(Model { entries: Map(), undone: Set.of([number]) })
  for id in all_ids {
    ids = Set.of(@building(id).ids())
    sides = @ratings(ids)
    if sides.size > 1 and sides.any(side => not after.ratings(ids).has(side)) { return false }
  }

  self = after
  true
}

// Checks each laptop against the model as it goes, and returns what the base would export.
fn play(steps: [(Step, Moment)]) -> Text {
  var surveys = List.filled(3, Survey()), models = List.filled(3, Model { entries: Map() })
  var last_entries: List<LastEntry?> = [none, none, none]
  for number, (step, clock) in steps {
    var survey = both(surveys[step.laptop], surveys[step.imports else step.laptop])
    var model = copy models[step.laptop]
    model.learn(models[step.imports else step.laptop])
    compare(survey, model)

    own = model.building(all_ids[step.id])
    if offered(model, own, step.action) is some(fact) {
      author: Author = if step.action is :rate(name, _) { name } else { :ann }
      stamp = Stamp { author: author.name, clock: "{clock}", salt: u32(number) }
      made = entries_for(survey, own.building, [fact], stamp)
      ids = Set.of(own.ids() + fact.ids())
      last_entries[step.laptop] = if fact.field() == :damage {
        LastEntry { undo: UndoStep(made[0], survey, model.ratings(ids)), number }
      } else {
        none
      }

      survey = survey.merged(made)
      model.entries[number] = Entry {
        went_by: own.building,
        ids,
        fact,
        author,
        knew: Set.of(model.entries.keys()),
      }

      compare(survey, model)
    } else if step.action == :undo and last_entries[step.laptop] is some(last) {
      stamp = Stamp { ..last.undo.slip.stamp, clock: "{clock}", salt: u32(number) }
      is_refused = last.undo.blocking_dispute(records_of(survey), survey, stamp) is not none
      is_undone = model.undo(last.number)
      expect is_refused != is_undone
      if is_undone {
        survey = survey.merged([last.undo.observation(stamp)])
        last_entries[step.laptop] = none
        compare(survey, model)
      }
    }

    (surveys[step.laptop], models[step.laptop]) = (survey, model)
  }

  all = both(both(surveys[0], surveys[1]), surveys[2])
  expect report.decode(report.encode(all)) == all.observations
  exports.map_records(records_of(all)) + exports.revisit_list(records_of(all))
}

type Steps = List<(Step, Moment)> where it.size <= 30

test "three laptops that join and separate agree with a model, whatever their clocks said" (
  steps: Steps,
) {
  expect play(steps) == play(steps.map(((step, _)) => (step, Moment.epoch())))
}

// Random steps seldom join, separate and join again with entries in between, so this does.
test "whatever is entered around two joins and separations, the laptops agree with the model" (
  ratings: [(Laptop, Laptop?, Choice, Author, Damage?); 16],
  decided: [(Laptop, Laptop?, Choice, Choice); 4],
  undone: [(Laptop, Laptop?)?; 16],
) {
  var steps = List<Step>()
  for at, (laptop, imports, id, author, damage) in ratings {
    steps.push(Step { laptop: laptop % 2, imports, id: id % 3, action: :rate(author, damage) })
    if at % 3 == 2 and decided.get(at / 3) is some((decider, from, first, second)) {
      action: Action = if at % 2 == 0 { :join((first + 1 + second % 2) % 3) } else { :separate }
      for own in 0..if action == :separate { 3 } else { 1 } {
        steps.push(Step { laptop: decider % 2, imports: from, id: (first + own) % 3, action })
      }
    }

    if undone[at] is some((undoer, from)) {
      steps.push(Step { laptop: undoer % 2, imports: from, id: 0, action: :undo })
    }
  }

  _ = play(steps.map(step => (step, Moment.epoch())))
  _ = play(steps.filter(step => step.action != :undo).map(step => (step, Moment.epoch())))
}

test "whichever pairs are joined in turn, and whichever ID is kept, a laptop agrees with the model" {
  var actions: List<(Choice, Action)> = [(1, :rate(:bo, :collapsed))]
  pairs: List<(Choice, Choice)> = [(0, 1), (1, 0), (0, 2), (2, 0), (1, 2), (2, 1)]
  for rating in [Damage.light, :undamaged] {
    (kept, other) = each(pairs)
    actions.push((kept, :join(other)))
    actions.push((kept, :rate(:ann, each(none, some(rating)))))
    actions.push((kept, :separate))
  }

  (kept, other) = each(pairs)
  actions.push((kept, :join(other)))
  steps = actions.map(((id, action)) => Step { laptop: 0, imports: none, id, action })
  _ = play(steps.map(step => (step, Moment.epoch())))
}
