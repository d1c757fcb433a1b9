// The dialogs that open over the main screen.
import extra/term_ui as ui
import ./app { App }
import ./entries
import ./evidence { Evidence }
import ./facts { Fact, Field }
import ./history
import ./identity_dialogs
import ./records { Record }
import ./styles { accented }
import ./swap
import ./widgets {
  above_choices, choice_keys, frame, is_chosen, show_evidence, show_notice, show_sides,
}

// In this many, the longest scale leaves four rows for the observations.
const roomy_rows = 20

// Volunteers who read the same words are likelier to give the same answer.
table meaning(fact: Fact) -> Str {
  :damage(:undamaged)  => "nothing to see"
  :damage(:light)      => "hairline cracks, fallen plaster"
  :damage(:moderate)   => "cracks in many walls, fallen chimneys"
  :damage(:severe)     => "failed walls or columns, or leaning"
  :damage(:collapsed)  => "wholly or partly down"
  :access(:open)       => "a vehicle can reach it"
  :access(:restricted) => "on foot or with an escort only"
  :access(:blocked)    => "it can't be reached"
  else                 => ""
}

table hint(field: Field) -> Str {
  :location => "Latitude and longitude, such as 37.5753, 36.9228"
  :notes    => "A note to add to the others"
  else      => ""
}

// `rows` is the height of the screen.
pub fn show(edit app: App, rows: Size) {
  dialog = app.dialog else return
  has_room = rows >= roomy_rows
  match dialog {
    :new_building => new_building(edit app)
    :pick(:identity) => identity_dialogs.settle(edit app, selected(app), has_room)
    :pick(field) => pick(edit app, selected(app), field, has_room)
    :write(:identity) => identity_dialogs.type_kept_id(edit app, selected(app))
    :write(field) => write(edit app, selected(app), field)
    :compare(other) => identity_dialogs.compare(edit app, selected(app), other, has_room)
    :type_other_id => identity_dialogs.type_other_id(edit app, selected(app))
    :remove => remove(edit app, selected(app))
    :sources => sources(edit app)
    :find => find(edit app)
    :history => show_history(edit app, selected(app))
  }

  // This goes on top, since a dialog may fill the screen.
  if app.dialog is not none and app.notice is some(notice) {
    ui.overlay(:bottom_left, width: :fill, () => show_notice(notice))
  }
}

fn selected(app: App) -> Record { app.selected_record() else panic("a building is selected") }

fn new_building(edit state: App) {
  frame(edit state, "new", "New building", (edit app) => {
    ui.text("Type the ID that every volunteer uses for it, such as its parcel number.")
    if ui.text_input("id", edit app.typed) { entries.add_building(edit app) }
  })
}

// No choice is selected in advance, so a stray Enter decides nothing.
fn pick(edit state: App, record: Record, field: Field, has_room: Bool) {
  is_disputed = record.is_disputed(field)
  is_typed = field.choices().is_empty()
  title = if is_disputed { "Settle the {field.name}" } else { "{field.label}" }
  frame(edit state, "pick", "{title} of {record.building}", (edit app) => {
    if is_disputed {
      ui.column(() => {
        show_sides(record, field)
        ui.text("These were entered without seeing each other. Which is right?")
      })
    }

    if record.has(field) {
      above_choices(has_room and not is_typed, () => {
        for each in record.in_field(field) {
          show_evidence(
            record,
            Evidence(each, record, app.survey.observations, app.relations.value),
          )
        }
      })
    }

    choices = if is_typed { record.answers(field) } else { field.choices() }
    ui.column(
      () => for number, fact in choices.first_items(choice_keys.size) {
        explanation: Str? = if is_typed { none } else { meaning(fact) }
        if is_chosen(choice_keys[number], fact.label(), explanation) {
          entries.enter(edit app, record.building, fact)
        }
      }
    )

    if is_typed and ui.is_pressed(:char('t'), help: "type another") { app.open(:write(field)) }
    if record.has(field) and ui.is_pressed(:char('0'), help: "clear the field") {
      entries.enter(edit app, record.building, :cleared(field))
    }
  })
}

fn write(edit state: App, record: Record, field: Field) {
  frame(edit state, "write", "{field.label} of {record.building}", (edit app) => {
    if ui.text_input("text", edit app.typed, placeholder: hint(field)) {
      entries.enter_typed(edit app, record, field)
    }

    if record.has(field) and ui.is_pressed(:char('x'), mods: :ctrl, help: "clear the field") {
      entries.enter(edit app, record.building, :cleared(field))
    }
  })
}

fn remove(edit state: App, record: Record) {
  frame(edit state, "remove", "Remove {record.building}?", (edit app) => {
    ui.text(
      "This clears its whole form, on every laptop that imports your file. It's meant for an ID that was entered by mistake."
    )
    if ui.is_pressed(:char('y'), help: "remove") { entries.remove_building(edit app, record) }
  })
}

fn sources(edit state: App) {
  frame(edit state, "import", "Import reports", (edit app) => {
    count = app.sources.size
    app.selected_source = ui.list(
      "files",
      count,
      app.selected_source,
      height: :fixed(10),
      position => {
        source = app.sources[position]
        ui.row(gap: 1, () => {
          ui.text(source.name, width: :fixed(24))
          ui.column(width: :fill, () => if source.outcome is some(outcome) { show_notice(outcome) })
        })
      },
    )

    if ui.is_pressed(:enter, help: "import this one") {
      swap.import_files(edit app, [app.selected_source])
    }

    if ui.is_pressed(:char('a'), help: "import all") {
      swap.import_files(edit app, List.filled_by(count, position => Size(position)))
    }
  })
}

fn find(edit state: App) {
  frame(edit state, "find", "Find", (edit app) => {
    if ui.text_input("search", edit app.typed, placeholder: "Part of an ID or an address") {
      app.find(app.typed)
      app.close()
    }
  })
}

fn show_history(edit state: App, record: Record) {
  all = history.newest_first(state.survey.value, record.building)
  frame(edit state, "history", "History of {record.building}", (edit app) => {
    for field in Field.all {
      in_field = all.filter(each => each.fact.field() == field)
      if in_field.is_empty() { continue }
      ui.column(() => {
        ui.label(field.label, style: accented)
        for each in in_field {
          show_evidence(record, Evidence(each, record, all, app.relations.value))
        }
      })
    }
  })
}
