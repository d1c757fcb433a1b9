// The dialogs that fill in one field of a building. No choice is selected in advance, so a stray
// Enter decides nothing.
import extra/term_ui as ui
import ./app { App }
import ./entries
import ./evidence { Evidence }
import ./facts { Fact, Field }
import ./records { Record }
import ./widgets { above_choices, choice_keys, frame, is_chosen, show_evidence, show_sides }

// Volunteers who read the same words are likelier to give the same answer.
table meaning(fact: Fact) -> Str {
  :damage(:undamaged)  => "nothing to see"
  :damage(:light)      => "hairline cracks, fallen plaster"
  :damage(:moderate)   => "cracks in many walls, fallen chimneys"
  :damage(:severe)     => "failed walls or columns, or leaning"
  :damage(:collapsed)  => "wholly or partly down"
  :access(:open)       => "a vehicle can reach it"
  :access(:restricted) => "on foot or with an escort only"
  :access(:blocked)    => "it can't be reached"
  else                 => ""
}

table hint(field: Field) -> Str {
  :location => "Latitude and longitude, such as 37.5753, 36.9228"
  :notes    => "A note to add to the others"
  else      => ""
}

// This is for an undisputed field that has a scale.
pub fn pick(edit state: App, record: Record, field: Field, has_room: Bool) {
  frame(edit state, "field", "{field.label} of {record.building}", (edit app) => {
    if record.has(field) {
      above_choices(has_room, () => show_observations(app, record, field))
    }

    offer_scale(edit app, record, field)
    offer_clearing(edit app, record, field)
  })
}

pub fn settle(edit state: App, record: Record, field: Field, has_room: Bool) {
  has_scale = not field.choices().is_empty()
  frame(edit state, "field", "Settle the {field.name} of {record.building}", (edit app) => {
    ui.column(() => {
      show_sides(record, field)
      ui.text("These were entered without seeing each other. Which is right?")
    })

    above_choices(has_room and has_scale, () => show_observations(app, record, field))
    if has_scale {
      offer_scale(edit app, record, field)
    } else {
      offer_sides(edit app, record, field)
    }

    offer_clearing(edit app, record, field)
  })
}

pub fn write(edit state: App, record: Record, field: Field) {
  frame(edit state, "write", "{field.label} of {record.building}", (edit app) => {
    if ui.text_input("text", edit app.typed, placeholder: hint(field)) {
      entries.enter_typed(edit app, record, field)
    }

    if record.has(field) and ui.is_pressed(:char('x'), mods: :ctrl, help: "clear the field") {
      entries.enter(edit app, record.building, :cleared(field))
    }
  })
}

fn show_observations(app: App, record: Record, field: Field) {
  for each in record.in_field(field) {
    show_evidence(record, Evidence(each, record, app.survey.observations, app.relations.value))
  }
}

fn offer_scale(edit app: App, record: Record, field: Field) {
  ui.column(
    () => for number, fact in field.choices() {
      if is_chosen(choice_keys[number], fact.label(), meaning(fact)) {
        entries.enter(edit app, record.building, fact)
      }
    }
  )
}

fn offer_sides(edit app: App, record: Record, field: Field) {
  sides = record.answers(field)
  ui.column(
    () => for number, fact in sides.first_items(choice_keys.size) {
      if is_chosen(choice_keys[number], fact.label()) {
        entries.enter(edit app, record.building, fact)
      }
    }
  )

  if ui.is_pressed(:char('t'), help: "type another") { app.open(:write(field)) }
}

fn offer_clearing(edit app: App, record: Record, field: Field) {
  if record.has(field) and ui.is_pressed(:char('0'), help: "clear the field") {
    entries.enter(edit app, record.building, :cleared(field))
  }
}
