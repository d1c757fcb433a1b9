// The main screen: the list of buildings, and the form for the one that's selected.
import extra/term_ui as ui
import extra/tui { Run, Style }
import ./app { App }
import ./dialogs
import ./entries
import ./evidence
import ./facts { Damage, Field }
import ./layout { Layout }
import ./records { Record }
import ./revisits
import ./styles { alarming, muted }
import ./swap
import ./tabs { Tab }
import ./widgets { beside_key, show_notice, show_sides, show_who_cleared }

// The fields of the form, each with the key that edits it.
const form_fields: List<(Char, Field)> = [
  ('d', :damage),
  ('a', :access),
  ('u', :use),
  ('l', :location),
  ('t', :address),
  ('o', :notes),
]

table ListColumn | title: Str | width: ui.Length {
  id             | "ID"       | :fill
  damage         | "Damage"   | :fixed(layout.damage_width)
  to_do          | "To do"    | :fixed(layout.to_do_width)
}

table damage_color(damage: Damage) -> tui.Color {
  :undamaged or :light  => :green
  :moderate             => :yellow
  :severe or :collapsed => :red
}

// This runs again after every key, so it changes the state only inside a handler.
pub fn show(edit app: App) {
  ui.with_size((columns, rows) => screen(edit app, columns, rows))
}

fn screen(edit app: App, columns: Size, rows: Size) {
  header(edit app, columns)
  list_and_form(edit app, Layout(columns, app.wanted_id_width))

  if app.dialog is none and app.notice is some(notice) { show_notice(notice) } else { ui.label("") }

  shortcuts(edit app)
  if app.dialog is none { ui.key_help() } else { ui.label("") }
  dialogs.show(edit app, rows)
}

fn shortcuts(edit app: App) {
  for (key, field) in form_fields {
    if ui.is_pressed(:char(key)) { app.open_field(field) }
  }

  if ui.is_pressed(:char('j')) { app.open_comparison() }
  if ui.is_pressed(:char('z')) { entries.undo_last(edit app) }

  has_building = app.selected_record() is not none
  is_listed = app.selected_record()?.is_listed() else false
  if ui.is_pressed(:char('n'), help: "new") { app.open(:new_building) }
  if ui.is_pressed(:char('c'), help: "settle") { app.open_next_dispute() }
  if ui.is_pressed(:char('/'), help: "find") { app.open(:find) }
  if not app.search.is_empty() and ui.is_pressed(:escape) { app.find("") }
  if ui.is_pressed(:char('i'), help: "import") { swap.list_sources(edit app) }
  if ui.is_pressed(:char('s'), help: "share") { swap.share(edit app) }
  if ui.is_pressed(:char('e'), help: "export") { swap.export(edit app) }
  if has_building and ui.is_pressed(:char('h'), help: "edits") { app.open(:history) }
  if is_listed and ui.is_pressed(:char('x'), help: "remove") { app.open_removal() }
  if ui.is_pressed(:char('q'), help: "quit") { ui.quit() }
}

fn header(edit app: App, columns: Size) {
  var chosen = Size(Int(app.tab))
  ui.row(gap: 1, () => {
    ui.label("←→", style: muted)
    ui.tabs(
      "tabs",
      layout.fitted_tabs(app.tab_titles, chosen, columns),
      edit chosen,
      takes_focus: false,
    )
    ui.label(
      "Damage form · {app.setup.author}",
      style: Style { bold: true },
      align: :right,
      width: :fill,
    )
  })

  if chosen != Int(app.tab) { app.show_tab(Tab.all[chosen]) }
}

fn list_and_form(edit app: App, widths: Layout) {
  ui.row(height: :fill, () => {
    title = if app.search.is_empty() {
      "Buildings"
    } else {
      "Buildings with {app.search} (Esc: all)"
    }

    ui.panel(title, width: :fixed(widths.list_width), () => building_list(edit app, widths))
    if app.selected_record() is some(record) {
      form_title = layout.fitted(record.building, widths.title_width)
      ui.component(record.building, () => form(form_title, app, record))
    } else {
      ui.panel(
        "",
        width: :fill,
        padding: (1, 0),
        () => ui.text("No buildings to show. Press n to add one."),
      )
    }
  })
}

fn building_list(edit app: App, widths: Layout) {
  columns = ListColumn.all.filter(column => column != :damage or widths.has_damage_column)
  chosen = ui.table_list(
    "buildings",
    columns.map(column => ui.TableColumn { title: column.title, width: column.width }),
    app.rows.count(),
    app.rows.selected,
    (row, column) => {
      record = app.record_at(row)
      match columns[column] {
        :id => ui.text(layout.fitted(record.building, widths.id_width))
        :damage if record.is_disputed(:damage) => ui.label("disputed", style: alarming)
        :damage => if record.worst_damage() is some(damage) {
          ui.label(damage.name, style: Style { color: damage_color(damage) })
        }
        :to_do if not record.is_listed() => {}
        :to_do if record.first_dispute() is not none => ui.label("settle", style: alarming)
        :to_do => ui.label(if revisits.is_needed(record) { "revisit" } else { "" })
      }
    },
  )
  app.rows.move_to(chosen)
}

fn form(title: Str, app: App, record: Record) {
  ui.panel(title, width: :fill, padding: (1, 0), () => ui.scroll("form", () => {
    if not record.is_listed() {
      ui.text("It's no longer listed. Any entry lists it again.", style: alarming)
    }

    for (key, field) in form_fields {
      form_row(key, field, () => field_contents(app, record, field))
    }

    form_row('j', :identity, () => identity(record, app.selected_twins()))
  }))
}

fn form_row(key: Char, field: Field, contents: fn()) {
  beside_key(key, () => {
    ui.label(field.label, width: :fixed(8))
    ui.column(width: :fill, contents)
  })

  ui.label("")
}

fn identity(record: Record, twins: [Text]) {
  if record.is_disputed(:identity) { show_sides(record, :identity) }
  if not record.other_ids.is_empty() { ui.text("also known as {record.other_ids.join(", ")}") }
  if not twins.is_empty() { ui.text("may be the same as {twins.join(", ")}") }
  if twins.is_empty() and record.other_ids.is_empty() and not record.is_disputed(:identity) {
    ui.label("no likely twin", style: muted)
  }
}

fn field_contents(app: App, record: Record, field: Field) {
  if not record.has(field) { return ui.label("not recorded", style: muted) }
  if record.is_disputed(field) { show_sides(record, field) }
  for observation in record.in_field(field) {
    color: tui.Color = if observation.fact is :damage(damage) {
      damage_color(damage)
    } else {
      :usual
    }

    ui.styled_text([
      Run { text: observation.fact.label(), style: Style { color } },
      Run { text: " · {observation.stamp.author}", style: muted },
    ])
    names = evidence.who_cleared(observation, record, app.survey.observations, app.relations.value)
    show_who_cleared(names)
  }
}
