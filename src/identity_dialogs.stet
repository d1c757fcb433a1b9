// The dialogs for deciding which IDs are one building.
import extra/term_ui as ui
import extra/tui
import ./app { App }
import ./decisions
import ./entries
import ./facts { Field }
import ./records { Record }
import ./styles { alarming, muted }
import ./widgets { above_choices, choice_keys, frame, is_chosen, show_sides, show_stamped }

// No choice is selected in advance, so a stray Enter decides nothing.
pub fn compare(edit state: App, record: Record, other_id: Text?, has_room: Bool) {
  twins = state.selected_twins()
  frame(edit state, "compare", "Identity of {record.building}", (edit app) => {
    if other_id is some(id) {
      other = copy app.record_of(id) else panic("only a listed building is compared")
      ui.text(question(app, record, other, twins))
      above_choices(has_room, () => side_by_side(record, other))
      ui.column(() => {
        pair_choices(edit app, record, other)
        separation_choice(edit app, record)
      })
    } else {
      ui.text("It has no likely twin. To compare it with another building, press t.")
      separation_choice(edit app, record)
    }

    if twins.any(twin => other_id != some(twin)) {
      at = twins.find_where(twin => other_id == some(twin))
      if ui.is_pressed(:left) {
        app.open(:compare(twins[((at else 0) - 1).floor_mod(twins.size)]))
      }

      if ui.is_pressed(:right, help: "next twin") {
        app.open(:compare(twins[((at else -1) + 1) % twins.size]))
      }
    }

    if ui.is_pressed(:char('t'), help: "type an ID") { app.open(:type_other_id) }
  })
}

fn question(app: App, record: Record, other: Record, twins: [Text]) -> Text {
  asked = "Is {other.building} the same building?"
  if twins.find(other.building) is some(at) {
    return "{asked} It's likely twin {at + 1} of {twins.size}."
  }

  is_marked = app.relations.identities.are_marked(record.ids(), other.ids())
  if is_marked { "{asked} They've been marked different." } else { asked }
}

fn side_by_side(record: Record, other: Record) {
  for field in [Field.identity, :damage, :access, :use, :location, :address, :notes] {
    ui.row(gap: 1, () => {
      ui.label(field.label, style: muted, width: :fixed(8))
      for side in [record, other] { ui.column(width: :fill, () => answers(side, field)) }
    })
  }
}

fn answers(record: Record, field: Field) {
  if field == :identity {
    ui.text(record.ids().join(", "), style: tui.Style { bold: true })
  }

  if record.is_disputed(field) {
    show_sides(record, field)
  } else if record.has(field) {
    ui.text(record.answer_text(field))
  }
}

fn pair_choices(edit app: App, record: Record, other: Record) {
  if other.is_disputed(:identity) {
    ui.text("Settle the identity of {other.building} before you join it.", style: alarming)
  } else {
    for number, kept in [record.building, other.building] {
      if is_chosen(choice_keys[number], "Join them, keeping {kept}") {
        entries.join(edit app, kept, record.ids() + other.ids())
      }
    }
  }

  if is_chosen('3', "Mark them different") { entries.mark_different(edit app, record, other) }
}

fn separation_choice(edit app: App, record: Record) {
  if record.other_ids.is_empty() { return }
  if is_chosen('0', "Separate {record.building} from {record.other_ids.join(", ")}") {
    entries.separate(edit app, record.building, record.ids())
  }
}

pub fn type_other_id(edit state: App, record: Record) {
  ask_for_id(
    edit state,
    "Compare {record.building}",
    "Type the ID of a listed building.",
    (edit app, id) => {
      match app.record_of(id)?.building {
        none => app.notice = :problem("{id} isn't listed.")
        some(other) if other == record.building => app.notice = :problem("{id} is this building.")
        some(other) => app.open(:compare(other))
      }
    },
  )
}

pub fn settle(edit state: App, record: Record, has_room: Bool) {
  ids = record.disputed_ids
  frame(edit state, "identity", "Settle the identity of {record.building}", (edit app) => {
    ui.column(() => {
      show_sides(record, :identity)
      ui.text("These were decided without seeing each other. Which is right?")
    })

    above_choices(has_room, () => {
      for each in decisions.in_dispute(app.survey.observations, ids) { show_stamped(each, false) }
    })

    ui.column(() => {
      for number, id in ids.first_items(choice_keys.size) {
        if is_chosen(choice_keys[number], "Join them all, keeping {id}") {
          entries.join(edit app, id, ids)
        }
      }

      if is_chosen('0', "Separate them all") { entries.separate(edit app, record.building, ids) }
    })

    if ids.size > choice_keys.size and ui.is_pressed(:char('t'), help: "type the ID to keep") {
      app.open(:type_kept_id)
    }
  })
}

// This is for a dispute that has more IDs than there are keys.
pub fn type_kept_id(edit state: App, record: Record) {
  ask_for_id(edit state, "Join them all", "Type the ID to keep.", (edit app, id) => {
    if record.disputed_ids.has(id) {
      entries.join(edit app, id, record.disputed_ids)
    } else {
      app.notice = :problem("{id} isn't one of the IDs in this dispute.")
    }
  })
}

fn ask_for_id(edit state: App, title: Str, prompt: Str, use_id: fn(edit App, Str)) {
  frame(edit state, "id", title, (edit app) => {
    ui.text(prompt)
    if ui.text_input("id", edit app.typed) {
      id = facts.building_id(app.typed)
      if id.is_empty() { app.close() } else { use_id(edit app, id) }
    }
  })
}
