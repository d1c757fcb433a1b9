// Adding and removing buildings, filling in their forms, and the history of that.
import ../facts { Fact }
import ../helpers { at, entered }
import ../history
import ../store
import ../survey { Survey }
import ./key_codes { clear_field, down, erase_line, escape, import_all, page_down }
import ./laptop { Laptop, disk_with_stick, has_in_order }
import ./setups { town }

with Fs, Disk, FileInfo, FileControl = disk_with_stick()

test "a new building's form is filled in, and each entry is saved at once" {
  var laptop = Laptop("Ann")
  laptop.press("n b-7 \rd4")
  expect laptop.saved(:damage) == "severe"
  screen = laptop.press("a2u3l37.5, 36.9\rt4  Elm St\roGas\roDog\r")
  expect laptop.forms(:file)
    == ["B-7: severe, restricted, school, 37.500000, 36.900000, 4 Elm St, Dog / Gas"]
  expect screen.contains("B-7") and screen.contains("To revisit 0")
}

test "an ID that's already listed goes to that building" {
  var laptop = Laptop("Cy", town())
  expect laptop.press("nb-2\r").contains("B-2 is already listed")
  expect laptop.app.rows.selected == 1 and laptop.app.survey.value == town()
}

test "Escape, a blank and an unchanged text record nothing" {
  var laptop = Laptop("Cy", town())
  laptop.press(
    each("d{escape}", "n \r", "o\r", "l\r", "l{erase_line}\r", "tElm{escape}", "x{escape}")
  )
  expect laptop.app.dialog is none and laptop.app.survey.value == town()
}

test "a note that repeats someone else's stays when they take theirs back" {
  ann = entered(Survey(), "Ann", "A", [:listed, :note("Gas leak")])
  var bo = Laptop("Bo", ann)
  bo.press("oGas leak\r")
  _ = store.add_to("Bo.json", entered(ann, "Ann", "A", [:cleared(:notes)]))
  expect bo.saved(:notes) == "Gas leak"
}

test "clearing the notes clears everyone's, with no undo, and the history keeps them" {
  var ann = Laptop("Ann"), bo = Laptop("Bo")
  bo.press("nB-12\roGas leak\rs")
  ann.press("{import_all}oDog inside\r")
  expect ann.forms(:map) == ["B-12: Dog inside / Gas leak"]
  ann.press("o{clear_field}")
  expect ann.forms(:map) == ["B-12: "]
  ann.press("z")
  expect ann.message() == "Nothing to undo."
  expect has_in_order(ann.press("h"), [
    "Notes",
    "(cleared) · Ann",
    "had seen Dog inside (Ann), Gas leak (Bo)",
    "Dog inside · Ann",
    "Gas leak · Bo",
  ])
}

test "whatever a field held, what's picked or typed is saved in my name unless the dialog offered it" {
  entries: List<(Text, Fact)> = [
    ("d2", :damage(:light)),
    ("a1", :access(:open)),
    ("u1", :use(:home)),
    ("l{erase_line}1.500000, 2.500000\r", at("1.5 2.5")),
    ("t{erase_line}Elm\r", :address("Elm")),
    ("t{erase_line}Oak\r", :address("Oak")),
    ("oDog\r", :note("Dog")),
    ("oGas\r", :note("Gas")),
    ("oDog / Gas\r", :note("Dog / Gas")),
  ]
  held = entries[..each(0..=entries.size)].map(((_, fact)) => copy fact)
  (keys, fact) = each(entries)
  var bo = Laptop("Bo", entered(Survey(), "Ann", "A", [Fact.listed] + held))
  bo.press(keys[..1])
  was_offered = bo.app.typed == fact.label()
  bo.press(keys[1..])
  bos = store.load("Bo.json").observations.filter(each => each.stamp.author == "Bo")
  expect bos.map(each => copy each.fact) == if was_offered { [] } else { [fact] }
}

test "a location that can't be read stays in the dialog, to be corrected" {
  var laptop = Laptop("Ann")
  expect laptop.press("nA\rl37.5\r").contains("isn't a latitude and a longitude")
  laptop.press(" 36.9\r")
  expect laptop.saved(:location) == "37.500000, 36.900000"
}

test "fields can be cleared, and a building removed" {
  var laptop = Laptop("Cy", town())
  laptop.press("d0l{clear_field}")
  expect laptop.saved(:damage) == "" and laptop.saved(:location) == ""
  expect laptop.press("{down}xy").contains("Settle the disputes about B-2 before")
  expect laptop.press("c2c1xy").contains("Removed B-2")
  expect laptop.app.records.map(record => copy record.building) == ["A-1", "C-3"]

  laptop.press("nB-2\r")
  expect laptop.saved(:listing) == "listed" and laptop.saved(:notes) == ""
}

test "the history keeps the ratings that were replaced, newest first" {
  var laptop = Laptop("Cy", town())
  screen = laptop.press("c5h")
  ratings =
    history.newest_first(laptop.app.survey.value, "B-2").filter(each => each.fact is :damage(_))
  expect ratings.map(each => each.fact.label()) == ["collapsed", "light", "severe", "moderate"]
  expect screen.contains("had seen light (Ann), severe (Bo)")
}

test "Page Down scrolls a long history" {
  var ann = Laptop("Ann")
  expect not ann.press("nA\rd5{"d1".repeat(14)}h").contains("collapsed")
  expect ann.press(page_down).contains("collapsed · Ann")
}
