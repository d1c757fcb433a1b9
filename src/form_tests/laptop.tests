// A laptop that runs the form with no terminal, and the ways to read back what it has.
import csv
import io
import json
import system { FakeDisk }
import extra/term_ui as ui
import extra/tui
import ../app { App, Setup }
import ../facts { Field }
import ../records { Record, records_of }
import ../store
import ../survey { Survey }
import ../view
import ./key_codes { down, escape }

// Every laptop in a test swaps its reports in this one folder.
pub fn disk_with_stick() -> FakeDisk {
  var disk = FakeDisk.new()
  disk.folders["stick"] = true
  disk
}

pub data Laptop { app: App, session: ui.Session }

// It starts with this survey on show, whatever its file holds.
pub fn Laptop.new(author: Str, survey: Survey = Survey()) -> Laptop {
  setup = Setup { author, file: "./{author}.json", swap_folder: "stick", export_folder: "export" }
  Laptop { app: App(setup, survey), session: ui.Session.new((80, 24)) }
}

// Types the keys, and returns the text on the screen.
pub fn Laptop.press(edit self, keys: Str) -> ignorable Text {
  @session.send_keys(keys)
  @draw().text()
}

// Imports the files at these positions on the stick, one after another.
pub fn Laptop.import_each(edit self, positions: [Int]) {
  for position in positions { @press("i{down.repeat(position)}\r{escape}") }
}

fn Laptop.draw(edit self) -> tui.Frame {
  @session.render((edit provider) => with ui.View = edit provider { view.show(edit @app) })
}

// Reading from the map exports it first. That leaves out the identity and the location.
pub type Source = on_show | file | map

// A building's IDs, and the answer in each field that has one. A dispute has a ! in front.
data Form { ids: List<Text>, answers: Map<Field, Text> }

// Returns a line for each listed building, such as "B-12 = B12: !light / severe, open".
pub fn Laptop.forms(edit self, source: Source = :on_show) -> List<Text> {
  @read(source).map(form => {
    answers = form.answers.filter((field, _) => field != :listing).values()
    "{form.ids.join(" = ")}: {answers.join(", ")}"
  })
}

// Returns just one field of the selected building, as it is in the laptop's file.
pub fn Laptop.saved(edit self, field: Field) -> Text {
  selected = @app.selected_building() else panic("a building is selected")
  form = @read(:file).first_where(each => each.ids[0] == selected) else return "unsaved"
  form.answers.get(field) else ""
}

fn Laptop.read(edit self, source: Source) -> List<Form> {
  match source {
    :on_show => @app.records.map(record => form_of_record(record))
    :file => records_of(store.load(@app.setup.file)).map(record => form_of_record(record))
    :map => {
      expect @press("e").contains("Wrote map.geojson")
      exported = json.parse(io.read("export/map.geojson"))
      exported.at("features").list(feature => form_of_feature(feature.at("properties")))
    }
  }
}

fn form_of_record(record: Record) -> Form {
  var answers = Map<Field, Text>()
  for field in Field.all {
    answer = record.answer_text(field)
    if answer != "" {
      answers[field] = if record.is_disputed(field) { "!{answer}" } else { answer }
    }
  }

  Form { ids: record.ids(), answers }
}

fn form_of_feature(properties: json.Node) -> Form {
  var answers = Map<Field, Text>()
  for field in [Field.damage, :access, :use, :address, :notes] {
    answer = properties.at(field.name).opt_text() else continue
    answers[field] = answer.replace("DISPUTED: ", "!")
  }

  other_ids = properties.at("also_known_as").list(id => id.text())
  Form { ids: [properties.at("building").text()] + other_ids, answers }
}

// Returns a column of the revisit.csv that was last exported.
pub fn revisit_column(heading: Str) -> List<Text> {
  rows = csv.rows(io.read_text("export/revisit.csv").trim_prefix("\u{feff}"), ',').list()
  column = rows[0].find_where(each => each == heading) else panic("it has that column")
  rows[1..].map(row => copy row[column])
}

// Returns the building in each row of the list, whether or not it's in view.
pub fn Laptop.rows(self) -> List<Text> {
  List.filled_by(@app.rows.count(), row => copy @app.record_at(Size(row)).building)
}

pub fn Laptop.message(self) -> Text {
  match @app.notice else panic("it says what happened") {
    :done(message) | :problem(message) => message
  }
}

pub fn Laptop.struck_out(edit self) -> List<Text> {
  @draw().runs().flat_map(row => row.filter(run => run.style.strike)).map(run => copy run.text)
}

// Returns the text of the list's rows on this screen, below its heading.
pub fn drawn_rows(screen: Str) -> List<Text> {
  rows = screen.lines().filter_map(line => line.split_text("│").get(1))
  rows[1..].map(row => copy row.replace("┃", "").trim()).filter(row => not row.is_empty())
}

pub fn has_in_order(screen: Str, texts: [Text]) -> Bool {
  var rest = screen
  for text in texts { rest = rest.cut_text(text).1 else return false }
  true
}

// This finds text on the screen wherever its lines were broken.
pub fn without_spaces(text: Str) -> Text { text.words().list().join("") }
