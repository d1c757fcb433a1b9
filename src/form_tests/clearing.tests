// What clearing a rating, or removing its building, does to a dispute.
import io
import ./key_codes { import_all, right }
import ./laptop { Laptop, disk_with_stick, without_spaces }
import ./setups { bo_rates, clear_anns_rating }

with Fs, Disk, FileInfo, FileControl = disk_with_stick()

test "a clearing doesn't end a dispute that its author never saw" {
  clear_anns_rating(each("xy", "d0"))
  bo_rates("2")
  var base = Laptop("Cy")
  base.import_each(each([0, 1, 2], [0, 2, 1], [1, 0, 2], [1, 2, 0], [2, 0, 1], [2, 1, 0]))
  expect base.app.tab_titles == ["All 1", "To settle 1", "To revisit 1", "Duplicates 0"]

  form = without_spaces(base.press("e"))
  expect form.contains("light·Bo") and form.contains("severe·Ann") and form.contains("clearedbyDi")
  map = io.read_text("export/map.geojson")
  expect map.contains(`"damage":"DISPUTED: light / severe","worst_damage":"severe"`)
  expect io.read_text("export/revisit.csv").contains("damage is disputed (light / severe)")
  expect base.press("xy").contains("Settle the disputes about B-12 before")

  (_, some(dialog)) = base.press("c").cut_text("Which is right?") else panic("it asks")
  expect dialog.contains("severe · Ann") and dialog.count("cleared by Di") == 1
}

test "a dispute with a cleared rating stays settled, by a rating or by clearing the field" {
  clear_anns_rating("xy")
  bo_rates("2")
  (key, damage) = each(("2", "light"), ("0", ""))
  var base = Laptop("Cy")
  expect base.press("{import_all}c").contains("Settle the damage of B-12")
  for keys in [key, import_all] {
    base.press("{keys}e")
    expect base.saved(:damage) == damage and base.app.tab_titles[1] == "To settle 0"
    expect io.read_text("export/revisit.csv").contains("damage is missing") == (damage == "")
  }
}

test "a cleared rating is quiet if nobody differs" {
  clear_anns_rating("xy")
  var base = Laptop("Cy")
  expect base.press(import_all).contains("No buildings")
  bo_rates("4")
  screen = base.press(import_all)
  expect base.saved(:damage) == "severe" and screen.contains("To settle 0")
  expect not screen.contains("Ann")
}

test "a rating that comes after a clearing replaces what was cleared" {
  (key, damage) = each(("3", "!light / moderate"), ("2", "light"))
  clear_anns_rating("xynB-12\rd{key}")
  bo_rates("2")
  var base = Laptop("Cy")
  expect base.press(import_all).contains("DISPUTED") == (damage != "light")
  expect base.saved(:damage) == damage
}

test "I can take back my own rating for good" {
  var ann = Laptop("Ann"), base = Laptop("Cy")
  ann.press("nB-12\rd4xys")
  bo_rates("2")
  expect base.press(import_all).contains("To settle 0") and base.saved(:damage) == "light"
}
