// Sharing a laptop's report on the stick.
import io
import sim
import tasks
import ../exports
import ../helpers { both, entered }
import ../records { records_of }
import ../report
import ../store
import ../survey { Survey }
import ../swap
import ./key_codes { left }
import ./laptop { Laptop, disk_with_stick }
import ./setups { damaged_report, fill_stick, town }

with Fs, Disk, FileInfo, FileControl = disk_with_stick()

type CopyState = missing | sound | damaged

test "two volunteers with one name don't overwrite each other's copy" {
  fill_stick()
  var other_ann = Laptop("ANN", town())
  other_ann.press("s")
  expect store.load("stick/ann.json") == both(store.load("Ann.json"), town())
  expect other_ann.app.survey.value == town()
}

test "sharing and exporting include what another window has saved" {
  var first = Laptop("Ann")
  first.press("nA\rd2")
  var second = Laptop("Ann", store.load("Ann.json"))
  second.press("d5e")
  (key, file) = each(("s", "stick/ann.json"), ("e", "export/revisit.csv"))
  first.press(key)
  expect Fs.files[file].contains("collapsed")
}

test "whatever two windows have done, what leaves the laptop is all that its file holds" {
  fill_stick()
  var first = Laptop("Cy", store.add_to("Cy.json", town())), second = Laptop("Cy", town())
  first.press(each("", "d1"))
  second.press(each("", "d5", "a0", "nD-4\r", "oGas\r", "xy", "c1", "ia"))
  held = store.load("Cy.json")
  first.press(each("se", "es"))
  expect store.load("stick/cy.json") == held
  expect io.read_text("export/map.geojson") == exports.map_records(records_of(held))
  expect io.read_text("export/revisit.csv") == exports.revisit_list(records_of(held))
}

test "what's on show still goes out, with a warning, if the laptop's file is damaged" {
  io.save("Cy.json", "shopping list")
  var laptop = Laptop("Cy", town())
  for key in ["s", "e"] {
    expect laptop.press(key).contains("Your own file can't be used")
  }

  expect store.load("stick/cy.json") == town() and io.read_text("Cy.json") == "shopping list"
  expect io.read_text("export/revisit.csv").contains("DISPUTED: light / severe")
}

test "saving or sharing doesn't write over a damaged report, which would hide the damage" {
  damaged = damaged_report()
  io.save("stick/cy.json", damaged)
  io.save("Cy.json", damaged)
  var laptop = Laptop("Cy", town())
  expect laptop.press("s").contains("Shared as cy-2.json")
    and laptop.press("d5").contains("Not saved")
  expect io.read_text("stick/cy.json") == damaged and io.read_text("Cy.json") == damaged
  expect laptop.app.survey.value == town()
}

test "a damaged copy on the stick doesn't stop me from handing in my work" {
  var ann = Laptop("Ann"), bo = Laptop("Bo")
  ann.press("nB-12\rd4s")
  cut_short = io.read_text("stick/ann.json")[..100]
  io.save("stick/ann.json", cut_short)
  for keys in ["s", "nB-13\rs"] {
    ann.press(keys)
    expect ann.message()
      == "Shared as ann-2.json in the swap folder. ann.json is damaged, and was left as it is."
  }

  expect io.read_text("stick/ann.json") == cut_short and not io.exists("stick/ann-3.json")
  expect bo.press("ia").contains("1 file refused. 1 file imported")
  expect bo.rows() == ["B-12", "B-13"] and bo.app.survey.value == ann.app.survey.value

  io.save("stick/ann-2.json", cut_short)
  expect ann.press("s").contains("Shared as ann-3.json")
  expect store.load("stick/ann-3.json") == ann.app.survey.value
}

test "a share names every damaged copy that it passed over" {
  for name in ["ann.json", "ann-2.json"] { io.save("stick/{name}", "cut short") }
  var ann = Laptop("Ann")
  ann.press("s")
  expect ann.message()
    == "Shared as ann-3.json in the swap folder. ann.json, ann-2.json are damaged, and were left as they are."
}

test "whatever is on the stick, a share adds to the first usable copy and changes no other" {
  damaged = damaged_report()
  theirs = entered(Survey(), "CY", "Z-9", [:damage(:light)])
  names: List<Text> = ["cy.json", "cy-2.json", "cy-3.json", "cy-4.json"]
  states = [each(CopyState.all), each(CopyState.all), each(CopyState.all), CopyState.missing]
  for at, name in names {
    if states[at] == :sound { io.save("stick/{name}", report.encode(theirs)) }
    if states[at] == :damaged { io.save("stick/{name}", damaged) }
  }

  before = copy Fs.files
  var laptop = Laptop("Cy", town())
  laptop.press("s")
  usable = states.find_where(state => state != :damaged) else panic("the last is missing")
  expect laptop.message().starts_with("Shared as {names[usable]} ")
  expect store.load("stick/{names[usable]}")
    == if states[usable] == :sound { both(town(), theirs) } else { town() }
  for at, name in names {
    expect laptop.message().contains(name) == (at <= usable)
    if at != usable {
      expect Fs.files.get("stick/{name}") == before.get("stick/{name}")
    }
  }
}

test "a failing disk isn't taken for a damaged copy, and a share that's confirmed is whole" {
  io.save("stick/cy.json", "cut short")
  var laptop = Laptop("Cy", store.add_to("Cy.json", town()))
  failing = each(0..=24)
  Disk.failing_changes = [failing]
  laptop.press("s")
  expect Fs.files["stick/cy.json"] == "cut short" and not Fs.files.has("stick/cy-3.json")
  if failing == 24 { expect laptop.message().starts_with("Shared") }
  if laptop.message().starts_with("Shared") { expect store.load("stick/cy-2.json") == town() }
  if laptop.message().starts_with("Not ") { expect not Fs.files.has("stick/cy-2.json") }
}

test "namesakes who share past a damaged copy at the same time lose nothing" {
  io.save("stick/ann.json", "cut short")
  authors: List<Text> = ["Ann", "ANN"]
  laptops = simulate(() => tasks.map(authors, author => {
    var laptop = Laptop(author, entered(Survey(), author, "B-1", [:damage(:light)]))
    swap.share(edit laptop.app)
    laptop
  }))

  expect Fs.files["stick/ann.json"] == "cut short" and not Fs.files.has("stick/ann-3.json")
  for laptop in laptops {
    if not laptop.message().starts_with("Shared as ann-2.json") { continue }
    held = store.load("stick/ann-2.json")
    expect both(held, laptop.app.survey.value) == held
  }
}
