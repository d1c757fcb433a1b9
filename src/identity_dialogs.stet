// The dialogs for deciding which IDs are one building.
import extra/term_ui as ui
import ./app { App }
import ./decisions
import ./dialogs { above_choices, alarming, choice_keys, frame, is_chosen }
import ./entries
import ./facts
import ./records { Record }

pub fn settle(edit state: App, record: Record, has_room: Bool) {
  ids = record.disputed_ids
  frame(edit state, "identity", "Settle the identity of {record.building}", (edit app) => {
    ui.column(() => {
      dialogs.show_sides(record, :identity)
      ui.text("These were decided without seeing each other. Which is right?")
    })

    above_choices(has_room, () => {
      for each in decisions.in_dispute(app.survey.observations, ids) {
        dialogs.show_stamped(each, false)
      }
    })

    ui.column(() => {
      for number, id in ids.first_items(choice_keys.size) {
        if is_chosen(choice_keys[number], "Join them all, keeping {id}") {
          entries.join(edit app, id, ids)
        }
      }

      if is_chosen('0', "Separate them all") { entries.separate(edit app, record.building, ids) }
    })

    if ids.size > choice_keys.size and ui.is_pressed(:char('t'), help: "type the ID to keep") {
      app.open(:write(:identity))
    }
  })
}

// This is for a dispute that has more IDs than there are keys.
pub fn type_kept_id(edit state: App, record: Record) {
  frame(edit state, "keep", "Join them all", (edit app) => {
    ui.text("Type the ID to keep.")
    if ui.text_input("id", edit app.typed) {
      id = facts.building_id(app.typed)
      if id.is_empty() {
        app.close()
      } else if record.disputed_ids.has(id) {
        entries.join(edit app, id, record.disputed_ids)
      } else {
        app.notice = :problem("{id} isn't one of the IDs in this dispute.")
      }
    }
  })
}
