// The parts that the dialogs share with each other, and with the main screen.
import extra/term_ui as ui
import extra/tui { Run, Style }
import ./app { App, Notice }
import ./evidence { Evidence }
import ./facts { Field }
import ./observations { Observation }
import ./records { Record }
import ./styles { accented, alarming, muted }

pub const choice_keys: List<Char> = ['1', '2', '3', '4', '5', '6', '7', '8', '9']

// Draws a dialog that Escape closes.
pub fn frame(edit app: App, name: Str, title: Str, contents: fn(edit App)) {
  ui.dialog(name, title, width: :fixed(70), gap: 1, () => {
    contents(edit app)
    if ui.is_pressed(:escape, help: "close") { app.close() }
    ui.key_help()
  })
}

// If there's room, this part scrolls by itself, and the choices below it stay in view. Otherwise
// the whole dialog scrolls.
pub fn above_choices(has_room: Bool, contents: fn()) {
  if has_room { ui.scroll("observations", contents) } else { ui.column(contents) }
}

pub fn beside_key(key: Char, contents: fn()) {
  ui.row(gap: 1, () => {
    ui.label("{key}", style: accented)
    contents()
  })
}

// Shows a choice beside its key, and returns true if that's pressed. The choices on a scale have a
// meaning, which goes in a column of its own.
pub fn is_chosen(key: Char, text: Str, meaning: Str? = none) -> Bool {
  beside_key(key, () => if meaning is some(explanation) {
    ui.label(text.pad_end(10))
    ui.label(explanation, style: muted)
  } else {
    ui.text(text, width: :fill)
  })

  ui.is_pressed(:char(key))
}

pub fn show_notice(notice: Notice) {
  match notice {
    :done(message) => ui.text(message, style: Style { color: :green })
    :problem(message) => ui.text(message, style: Style { color: :red, bold: true })
  }
}

// This goes above a dispute's observations, since many that agree could fill the screen.
pub fn show_sides(record: Record, field: Field) {
  ui.text("DISPUTED: {record.answer_text(field)}", style: alarming)
}

// Shows what someone observed, when their laptop thought it was, and what they'd seen before.
pub fn show_evidence(record: Record, evidence: Evidence) {
  observation = evidence.observation
  show_stamped(observation, evidence.is_struck_out)
  if not observation.other_ids.is_empty() {
    ui.text(
      "  on {observation.building}, joined with {observation.other_ids.join(", ")}",
      style: muted,
    )
  } else if not record.other_ids.is_empty() and not observation.is_decision() {
    ui.text("  on {observation.building}", style: muted)
  }

  verb = if observation.is_undo() { "undid" } else { "had seen" }
  named = evidence.named.map(each => "{each.fact.label()} ({each.stamp.author})")
  if not named.is_empty() { ui.text("  {verb} {named.join(", ")}", style: muted) }
  show_who_cleared(evidence.cleared_by)
}

pub fn show_who_cleared(names: [Text]) {
  if not names.is_empty() { ui.text("  cleared by {names.join(", ")}") }
}

pub fn show_stamped(observation: Observation, is_struck_out: Bool) {
  ui.styled_text([
    Run {
      text: observation.fact.label(),
      style: Style { bold: not is_struck_out, strike: is_struck_out },
    },
    Run { text: " · {observation.stamp.author}" },
    Run { text: " · laptop's clock {observation.stamp.clock}", style: muted },
  ])
}
