// Makes the user's entries. Each is saved before it's shown, so there's never unsaved work. An
// entry has seen the survey that's on the screen, and not what the file may hold by now. But
// whether it's refused depends on the file, where another window may have saved a dispute.
import time
import ./app { App, offered_text, save_problem, settle_before_removing }
import ./edits { entries_for }
import ./facts { Fact, Field, Join, Sides }
import ./ids
import ./observations { Observation, Stamp }
import ./records { Record }
import ./store
import ./survey { Survey }
import ./undo_step { UndoStep, can_undo }

// Why an entry isn't made, and the building to show in its place.
pub data Refusal { building: Text, message: Text }

pub fn add_building(edit app: App) {
  id = facts.building_id(app.typed)
  if not facts.is_building_id(id) { return app.close() }
  building = Text(app.relations.name(id))
  described = if building == id { id } else { "{id} (joined to {building})" }
  if app.record_of(id) is none {
    made = new_entries(app, building, [:listed])
    if save(edit app, building, made) { app.notice = :done("Added {described}.") }
    return
  }

  app.close()
  app.select(building)
  app.notice = :done("{described} is already listed, so here's its form.")
}

pub fn remove_building(edit app: App, record: Record) {
  made = new_entries(app, record.building, record.removal())
  if save(
    edit app,
    record.building,
    made,
    objection: (shown, held) => refusal_to_remove(shown, held, record),
  ) {
    app.rows.drop_unlisted()
    app.notice = :done("Removed {record.building}.")
  }
}

fn refusal_to_remove(app: App, held: Survey, removed: Record) -> Refusal? {
  all = removed.ids()
  current = app.records_in(held)
  disputed = try current.first_where(
    record => record.ids().any(id => all.has(id)) and record.first_dispute() is not none
  )
  Refusal { building: disputed.building, message: settle_before_removing(disputed) }
}

pub fn enter(edit app: App, building: Str, fact: Fact) {
  field = fact.field()
  made = new_entries(app, building, [fact])
  step: UndoStep? = if can_undo(field) {
    UndoStep(made[0], app.survey.value, app.answers(building, field))
  } else {
    none
  }

  if save(edit app, building, made, undo: step) {
    app.notice = :done("Saved the {field.name} of {building}.{undo_hint(app)}")
  }
}

// An undo that would be refused isn't offered. The save may have brought in another window's
// rating.
fn undo_hint(app: App) -> Str {
  step = app.undo else return ""
  dispute = step.blocking_dispute(app.records.value, app.survey.value, step.slip.stamp)
  if dispute is none { " Press z to undo." } else { "" }
}

pub fn undo_last(edit app: App) {
  claim app.notice is not none
  claim every each in (old app).survey.observations { app.survey.observations.has(each) }

  // There's one step, and only an undo that's saved uses it up.
  claim if (old app).undo is none { store.add_unless never called }
  claim app.undo == if store.add_unless<Refusal> returned (_, none) { none } else { (old app).undo }

  step = app.undo else {
    app.notice = :done("Nothing to undo.")
    return
  }

  stamp = new_stamp(app)
  made = [step.observation(stamp)]
  if save(
    edit app,
    step.slip.building,
    made,
    objection: (shown, held) => refusal_to_undo(shown, held, step, stamp),
  ) {
    app.notice = :done(undo_message(app, app.relations.building_of(step.slip), step))
  }
}

fn refusal_to_undo(app: App, held: Survey, step: UndoStep, stamp: Stamp) -> Refusal? {
  building = try step.blocking_dispute(app.records_in(held), held, stamp)
  message = "Not undone, since the damage of {building} is now disputed. Press d to settle it."
  Refusal { building, message }
}

fn undo_message(app: App, building: Str, step: UndoStep) -> Text {
  subject = "{step.field().name} of {building}"
  answers = app.answers(building, step.field())
  done = if answers == step.previous {
    "Put the {subject} back to {in_words(answers)}."
  } else {
    "Undid your entry, but kept what has come in since. The {subject} is now {in_words(answers)}."
  }

  record = app.record_of(building) else return "{done} It has nothing else, so it isn't listed."
  if record.is_disputed(step.field()) { "{done} It's disputed." } else { done }
}

fn in_words(answers: [Fact]) -> Text {
  if answers.is_empty() { "blank" } else { answers.map(fact => fact.label()).join(" / ") }
}

pub fn join(edit app: App, kept: Str, all: [Text]) {
  others = ids.in_order(all.filter(id => id != kept))
  made = new_entries(app, kept, [:joined(Join { kept, others })])
  if not save(edit app, kept, made) { return }
  app.notice = :done(
    if app.record_of(kept) is none {
      "Joined them. {kept} was removed when they were last joined, so it isn't listed."
    } else {
      "Joined {others.join(", ")} to {kept}."
    }
  )
}

pub fn mark_different(edit app: App, record: Record, other: Record) {
  sides = Sides { these: record.ids(), those: other.ids() }
  made = new_entries(app, record.building, [:different(sides)])
  if save(edit app, record.building, made) {
    app.notice = :done("Marked {record.building} and {other.building} different.")
  }
}

pub fn separate(edit app: App, building: Str, all: [Text]) {
  made = new_entries(app, building, [:separated(all)])
  if save(edit app, building, made) { app.notice = :done("Separated {all.join(", ")}.") }
}

// Text that's blank, or that was left as it was, isn't a new observation.
pub fn enter_typed(edit app: App, record: Record, field: Field) {
  text = facts.tidy(app.typed)
  if text.is_empty() or text == offered_text(record, field) { return app.close() }

  fact: Fact = match field {
    :address => :address(text)
    :notes => :note(text)
    :location => :location(facts.parse_point(text) else {
      app.notice = :problem("That isn't a latitude and a longitude, such as 37.5753, 36.9228.")
      return
    })
    :listing | :identity | :damage | :access | :use => panic("that field isn't typed")
  }

  enter(edit app, record.building, fact)
}

// Saves the entries, and then shows their building. `undo` is what z may take back after that, and
// `objection` may refuse them, given all that the file holds.
//
// Returns false, with a notice that says why, if they're refused or the save fails. After a failure
// the dialog stays open, so that the user can try again.
fn save(
  edit app: App,
  building: Str,
  made: [Observation],
  undo: UndoStep? = none,
  objection: readonly fn(App, Survey) -> Refusal? = no_objection,
) -> Bool {
  claim every each in (old app).survey.observations { app.survey.observations.has(each) }

  (saved, refusal) = store.add_unless(
    app.setup.file,
    app.survey.value,
    made,
    held => objection(app, held),
  ) catch e {
    app.notice = save_problem("Not saved in your file", e)
    return false
  }

  app.close()
  if refusal is some(refused) {
    app.show_survey(saved, refused.building)
    app.notice = :problem(refused.message)
    return false
  }

  app.show_survey(saved, building)
  app.undo = undo
  true
}

fn no_objection(_shown: App, _held: Survey) -> Refusal? { none }

fn new_entries(app: App, building: Str, entered: [Fact]) -> List<Observation> {
  entries_for(app.survey.value, building, entered, new_stamp(app))
}

fn new_stamp(app: App) -> Stamp {
  Stamp {
    author: app.setup.author,
    clock: clock_text(Clock.now()),
    salt: u32(Random.below(1 << 32)),
  }
}

fn clock_text(now: Moment) -> Text {
  full = time.format(now)
  "{full[..10]} {full[11..16]} UTC"
}

expect clock_text(Moment.epoch() + 90m) == "1970-01-01 01:30 UTC"
