// Draws whichever dialog is open. The larger ones are in field_dialogs.stet and
// identity_dialogs.stet.
import extra/term_ui as ui
import ./app { App }
import ./entries
import ./evidence { Evidence }
import ./facts { Field }
import ./field_dialogs
import ./history
import ./identity_dialogs
import ./records { Record }
import ./styles { accented }
import ./swap
import ./widgets { frame, show_evidence, show_notice }

// In this many, the longest scale leaves four rows for the observations.
const roomy_rows = 20

// `rows` is the height of the screen.
pub fn show(edit app: App, rows: Size) {
  dialog = app.dialog else return
  has_room = rows >= roomy_rows
  match dialog {
    :new_building => new_building(edit app)
    :pick(field) => field_dialogs.pick(edit app, selected(app), field, has_room)
    :write(field) => field_dialogs.write(edit app, selected(app), field)
    :settle(:identity) => identity_dialogs.settle(edit app, selected(app), has_room)
    :settle(field) => field_dialogs.settle(edit app, selected(app), field, has_room)
    :type_kept_id => identity_dialogs.type_kept_id(edit app, selected(app))
    :compare(other) => identity_dialogs.compare(edit app, selected(app), other, has_room)
    :type_other_id => identity_dialogs.type_other_id(edit app, selected(app))
    :remove => remove(edit app, selected(app))
    :sources => sources(edit app)
    :find => find(edit app)
    :history => show_history(edit app, selected(app))
  }

  // This goes on top, since a dialog may fill the screen.
  if app.dialog is not none and app.notice is some(notice) {
    ui.overlay(:bottom_left, width: :fill, () => show_notice(notice))
  }
}

fn selected(app: App) -> Record { app.selected_record() else panic("a building is selected") }

fn new_building(edit state: App) {
  frame(edit state, "new", "New building", (edit app) => {
    ui.text("Type the ID that every volunteer uses for it, such as its parcel number.")
    if ui.text_input("id", edit app.typed) { entries.add_building(edit app) }
  })
}

fn remove(edit state: App, record: Record) {
  frame(edit state, "remove", "Remove {record.building}?", (edit app) => {
    ui.text(
      "This clears its whole form, on every laptop that imports your file. It's meant for an ID that was entered by mistake."
    )
    if ui.is_pressed(:char('y'), help: "remove") { entries.remove_building(edit app, record) }
  })
}

fn sources(edit state: App) {
  frame(edit state, "import", "Import reports", (edit app) => {
    count = app.sources.size
    app.selected_source = ui.list(
      "files",
      count,
      app.selected_source,
      height: :fixed(10),
      position => {
        source = app.sources[position]
        ui.row(gap: 1, () => {
          ui.text(source.name, width: :fixed(24))
          ui.column(width: :fill, () => if source.outcome is some(outcome) { show_notice(outcome) })
        })
      },
    )

    if ui.is_pressed(:enter, help: "import this one") {
      swap.import_files(edit app, [app.selected_source])
    }

    if ui.is_pressed(:char('a'), help: "import all") {
      swap.import_files(edit app, List.filled_by(count, position => Size(position)))
    }
  })
}

fn find(edit state: App) {
  frame(edit state, "find", "Find", (edit app) => {
    if ui.text_input("search", edit app.typed, placeholder: "Part of an ID or an address") {
      app.find(app.typed)
      app.close()
    }
  })
}

fn show_history(edit state: App, record: Record) {
  all = history.newest_first(state.survey.value, record.building)
  frame(edit state, "history", "History of {record.building}", (edit app) => {
    for field in Field.all {
      in_field = all.filter(each => each.fact.field() == field)
      if in_field.is_empty() { continue }
      ui.column(() => {
        ui.label(field.label, style: accented)
        for each in in_field {
          show_evidence(record, Evidence(each, record, all, app.relations.value))
        }
      })
    }
  })
}
