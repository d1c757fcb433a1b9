// Importing reports from the stick.
import file_details
import io
import ../store
import ../survey { Survey }
import ./key_codes { down, up }
import ./laptop { Laptop, disk_with_stick }
import ./setups { damaged_report, fill_stick, town }

with Fs, Disk, FileInfo, FileControl = disk_with_stick()

test "imports fill in blanks quietly, and leave the disputes" {
  fill_stick()
  var base = Laptop("Cy")
  screen = base.press("ia")
  expect screen.count("3 new observations") == 2 and screen.contains("1 building to settle")
  expect base.forms(:file) == ["B-1: !light / severe, open, home"]
}

test "ratings meet if an ID was typed in Turkish capitals, or pasted with an invisible mark" {
  (anns_id, bos_id) = each(("İzmir-1", "izmir-1"), ("\u{200e}B-12", "B-12"))
  var ann = Laptop("Ann"), bo = Laptop("Bo")
  ann.press("n\x1b[200~{anns_id}\x1b[201~\rd2s")
  bo.press("n{bos_id}\rd4ia")
  expect bo.saved(:damage) == "!light / severe"
}

test "importing in another order, or twice, gives the same file" {
  fill_stick()
  var first = Laptop("Cy"), second = Laptop("Di")
  first.press("i\r{down}\r")
  expect second.press("i{down}\r{up}\ra").count("nothing new") == 2
  expect io.read_text("Cy.json") == io.read_text("Di.json")
}

test "a damaged file is refused, and the others are still imported" {
  fill_stick()
  io.save("stick/ann.json", io.read_text("stick/ann.json").replace("light", "severe"))
  for ignored in ["._bo.json", "photo.jpg"] { io.save("stick/{ignored}", "x") }
  var base = Laptop("Cy")
  screen = base.press("ia")
  expect screen.contains("refused: an observation") and screen.contains("1 file refused")
  expect base.app.sources.size == 2 and base.app.survey.value == store.load("Bo.json")
}

test "a report that's reached through a link is imported" {
  fill_stick()
  io.make_folders("stick/monday")
  io.rename("stick/bo.json", "stick/monday/bo.json")
  file_details.make_symlink("monday/bo.json", "stick/bo.json")
  var base = Laptop("Cy")
  base.press("ia")
  expect base.saved(:damage) == "!light / severe"
}

test "no part of a damaged report is imported" {
  io.save("stick/ann.json", damaged_report())
  var base = Laptop("Cy", store.add_to("Cy.json", town()))
  own_file = io.read_text("Cy.json")
  expect base.press("ia").contains("1 file refused. 0 files imported")
  expect base.app.survey.value == town() and io.read_text("Cy.json") == own_file
}

test "an import that can't be saved changes nothing" {
  fill_stick()
  Fs.free_bytes = 0
  var base = Laptop("Cy")
  screen = base.press("ia")
  expect screen.contains("Not saved") and not screen.contains("new observations")
  expect base.app.survey.value == Survey()
}

test "a stick that's missing or empty is reported" {
  io.remove("stick")
  var laptop = Laptop("Cy", town())
  expect laptop.press("i").contains("Can't read the swap folder")
  expect laptop.press("s").contains("Not shared") and not io.exists("stick")
  io.make_folders("stick")
  expect laptop.press("i").contains("no reports") and laptop.app.dialog is none
}
