// Makes the user's entries. Each is saved before it's shown, so there's never unsaved work.
import time
import ./app { App, offered_text }
import ./edits { with_entries }
import ./facts { Fact, Field, Join, Sides }
import ./ids
import ./observations { Stamp }
import ./records { Record }
import ./store

pub fn add_building(edit app: App) {
  id = facts.building_id(app.typed)
  if not facts.is_building_id(id) { return app.close() }
  building = Text(app.joins.name(id))
  described = if building == id { id } else { "{id} (joined to {building})" }
  if app.record_of(id) is none {
    return save(edit app, building, [:listed], "Added {described}.")
  }

  app.close()
  app.select(building)
  app.notice = :done("{described} is already listed, so here's its form.")
}

pub fn remove_building(edit app: App, record: Record) {
  save(edit app, record.building, record.removal(), "Removed {record.building}.")
}

pub fn enter(edit app: App, building: Str, fact: Fact) {
  save(edit app, building, [fact], "Saved the {fact.field().name} of {building}.")
}

pub fn join(edit app: App, kept: Str, all: [Text]) {
  others = ids.in_order(all.filter(id => id != kept))
  save(edit app, kept, [:joined(Join { kept, others })], "Joined {others.join(", ")} to {kept}.")
  if app.dialog is none and app.record_of(kept) is none {
    app.notice =
      :done("Joined them. {kept} was removed when they were last joined, so it isn't listed.")
  }
}

pub fn mark_different(edit app: App, record: Record, other: Record) {
  fact = Fact.different(Sides { these: record.ids(), those: other.ids() })
  save(
    edit app,
    record.building,
    [fact],
    "Marked {record.building} and {other.building} different.",
  )
}

pub fn separate(edit app: App, building: Str, all: [Text]) {
  save(edit app, building, [:separated(all)], "Separated {all.join(", ")}.")
}

// Text that's blank, or that was left as it was, isn't a new observation.
pub fn enter_typed(edit app: App, record: Record, field: Field) {
  text = facts.tidy(app.typed)
  if text.is_empty() or text == offered_text(record, field) { return app.close() }

  fact: Fact = match field {
    :address => :address(text)
    :notes => :note(text)
    :location => :location(facts.parse_point(text) else {
      app.notice = :problem("That isn't a latitude and a longitude, such as 37.5753, 36.9228.")
      return
    })
    :listing | :identity | :damage | :access | :use => panic("that field isn't typed")
  }

  enter(edit app, record.building, fact)
}

// If the save fails, the dialog stays open, so that the user can try again.
fn save(edit app: App, building: Str, entered: [Fact], confirmation: Str) {
  stamp = Stamp {
    author: app.setup.author,
    clock: clock_text(Clock.now()),
    salt: u32(Random.below(1 << 32)),
  }

  // An entry has seen the survey that's on the screen, and not what the file may hold by now.
  edited = with_entries(app.survey.value, building, entered, stamp)
  saved = store.add_to(app.setup.file, edited) catch e {
    app.notice =
      :problem(if e is store.Unconfirmed(_) { "{e}" } else { "Not saved in your file: {e}" })
    return
  }

  app.close()
  app.show_survey(saved, building)
  app.notice = :done(confirmation)
}

fn clock_text(now: Moment) -> Text {
  full = time.format(now)
  "{full[..10]} {full[11..16]} UTC"
}

expect clock_text(Moment.epoch() + 90m) == "1970-01-01 01:30 UTC"
