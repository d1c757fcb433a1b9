// Finding likely twins, and comparing them.
import ../helpers { entered }
import ../survey { Survey }
import ./key_codes { down, erase_line, escape, import_all, left, right }
import ./laptop { Laptop, disk_with_stick }
import ./setups { required_facts, with_lookalikes }

with Fs, Disk, FileInfo, FileControl = disk_with_stick()

test "the buildings with a likely twin have a row and are counted, and the form names the twins" {
  var laptop = with_lookalikes()
  screen = laptop.press(right.repeat(3))
  expect screen.contains("Duplicates 5") and screen.contains("To settle 0")
  expect laptop.rows() == ["B 012", "B-12", "B12", "C-1", "C-2"]
  expect screen.contains("may be the same as B-12, B12")

  // C-1 keeps its row while it's being edited.
  expect laptop.press("{down.repeat(3)}t{erase_line}Ash\r").contains("Duplicates 3")
  expect laptop.rows() == ["B 012", "B-12", "B12", "C-1"]
}

test "IDs are likely twins only if their digits make the same numbers" {
  var ann = Laptop("Ann")
  screen = ann.press("n1234-567\rn1234567\rn1234 0567\r")
  expect ann.app.selected_building() == "1234 0567" and ann.app.tab_titles[3] == "Duplicates 2"
  expect screen.contains("may be the same as 1234-567 ")
}

test "a likely twin is no reason to revisit" {
  survey = entered(entered(Survey(), "Ann", "B-1", required_facts()), "Ann", "B1", required_facts())
  expect Laptop("Cy", survey).app.tab_titles
    == ["All 2", "To settle 0", "To revisit 0", "Duplicates 2"]
}

test "two buildings that are marked different aren't twins, on any laptop" {
  var ann = with_lookalikes(), bo = Laptop("Bo")
  expect ann.press("nC-1\rj").contains("Is C-2 the same building?")
  expect ann.press("3s").contains("Duplicates 3") and bo.press(import_all).contains("Duplicates 3")
  expect ann.press("jtc-2\r").contains("They've been marked different")
  expect ann.press("{escape}nD-2\rl{erase_line}37.500200, 36.900000\r").contains("Duplicates 5")
}

test "j compares a building with each of its twins, or with a listed ID, and Enter decides nothing" {
  var laptop = with_lookalikes()
  before = laptop.app.survey
  expect laptop.press("j").contains("It has no likely twin")
  expect laptop.press("123\r0tZ-9\r").contains("Z-9 isn't listed")
  expect laptop.press("{erase_line}f-1\r").contains("F-1 is this building")
  screen = laptop.press("{erase_line}d-1\r\r ")
  expect screen.contains("Is D-1 the same building?") and screen.contains("3 Elm St")

  expect laptop.press("{escape}nB12\rj").contains("Is B 012 the same")
  expect laptop.press(right).contains("Is B-12 the same building? It's likely twin 2 of 2.")
  expect laptop.press("{right}{left}\r0").contains("Is B-12 the same")
  expect laptop.app.survey.value == before.value

  expect laptop.press("2").contains("Joined B12 to B-12.")
  expect laptop.app.selected_building() == "B-12"
}
