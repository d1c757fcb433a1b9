// Which buildings have a row in the list, and which one is selected.
import io
import ../store
import ./key_codes { clear_field, down, end_key, escape, import_all, left, moves, right, up }
import ./laptop { Laptop, disk_with_stick, drawn_rows, without_spaces }
import ./setups { join_twins, town }

with Fs, Disk, FileInfo, FileControl = disk_with_stick()

// Ann has added B-1 and B-2, and has B-1 selected. Bo has removed it, and shared that.
fn before_bos_removal() -> Laptop {
  var ann = Laptop("Ann"), bo = Laptop("Bo")
  ann.press("nB-1\rnB-2\rd1s{up}")
  expect bo.press("{import_all}xys").contains("Shared")
  ann
}

// None of these keys asks for another building.
const keys_that_stay: List<Text> = [
  "d2",
  "d0",
  "a0",
  "u0",
  "l{clear_field}",
  "t{clear_field}",
  "o{clear_field}",
  "oGas\r",
  "j1",
  "j2",
  "j3",
  "j0",
  "jtC-3\r2",
  "ia",
  "s",
  "e",
  "h",
  "",
  "/",
  "/\r",
  "n",
  "x",
]

// What Bo or Ann's second window does, where Ann then looks, and what she presses there.
data Turn { is_bo: Bool, removes: Bool, move: u8, look: u8?, keys: u8 }

type Turns = List<Turn> where it.size <= 12

test "the tabs count and list the buildings to settle and to revisit" {
  var laptop = Laptop("Cy", town())
  expect laptop.app.tab_titles == ["All 3", "To settle 1", "To revisit 2", "Duplicates 0"]
  to_settle = laptop.press(right)
  expect to_settle.contains("B-2")
    and not to_settle.contains("A-1")
    and not to_settle.contains("C-3")
  to_revisit = laptop.press(right)
  expect to_revisit.contains("B-2")
    and to_revisit.contains("C-3")
    and not to_revisit.contains("A-1")
}

test "buildings are found by part of an ID or an address" {
  var laptop = Laptop("Cy", town())
  laptop.press("/c-\r")
  expect laptop.rows() == ["C-3"]
  laptop.press("/21 OAK\r")
  expect laptop.rows() == ["B-2"]
  expect laptop.press("/zz\rdxh").contains("No buildings") and laptop.app.dialog is none
  laptop.press(escape)
  expect laptop.rows() == ["A-1", "B-2", "C-3"]
}

test "the building that was found stays selected when the search ends" {
  var ann = Laptop("Ann")
  ann.press("nB-77\rnB-1\r/B-77\r{each(escape, "/\r")}d5")
  expect ann.rows() == ["B-1", "B-77"] and ann.forms(:map) == ["B-1: ", "B-77: collapsed"]
}

test "the form stays on a building that no longer belongs in the tab" {
  var laptop = Laptop("Cy", town())
  laptop.press("{right}{right}{down}d1a1u1l1.0 2.0\roDone\r")
  expect laptop.app.selected_record()?.building == "C-3" and laptop.saved(:notes) == "Done"
}

test "the form stays on a building when an import gives it another ID" {
  _ = join_twins()
  var bo = Laptop("Bo", store.load("Bo.json"))
  bo.press("nB-13\rnA-1\rnB12\r{import_all}")
  expect bo.app.selected_building() == "B-12"
}

test "a building that's no longer listed stays selected, and gets the next rating" {
  var ann = before_bos_removal()
  screen = ann.press(each("d4{import_all}d0", import_all))
  expect ann.app.selected_building() == "B-1" and ann.rows() == ["B-1", "B-2"]
  expect screen.contains("no longer listed") and screen.count("not recorded") == 6
  expect ann.app.tab_titles == ["All 1", "To settle 0", "To revisit 1", "Duplicates 0"]
  expect ann.forms(:map) == ["B-2: undamaged"]
  expect not io.read_text("export/revisit.csv").contains("B-1")

  expect not ann.press("d5").contains("no longer listed")
  expect ann.forms(:map) == ["B-1: collapsed", "B-2: undamaged"]
}

test "an unlisted building keeps its place in the list until I move away" {
  var ann = before_bos_removal()
  screen = ann.press("nA-1\rnB-10\rnB-1\r{import_all}")
  expect drawn_rows(screen).map(row => without_spaces(row))
    == ["A-1revisit", "B-1", "B-2undamagedrevisit", "B-10revisit"]

  leavings: List<(Text, Text)> = [
    (up, "A-1"),
    (down, "B-2"),
    (end_key, "B-10"),
    (right + left, "A-1"),
    ("/-\r", "A-1"),
    ("nB-10\r", "B-10"),
  ]
  (keys, next) = each(leavings)
  expect not ann.press(keys).contains("no longer listed")
  expect ann.rows() == ["A-1", "B-2", "B-10"] and ann.app.selected_building() == next
}

test "an unlisted building has a history but nothing to remove, and my own x leaves no row" {
  var ann = before_bos_removal()
  expect ann.press("{import_all}h").contains("(cleared) · Bo")
  ann.session.resize((50, 12))
  expect ann.press("{escape}x{up}").contains("no longer listed") and ann.app.dialog is none
  ann.press("nB-1\rxy")
  expect ann.rows() == ["B-2"] and ann.app.selected_building() == "B-2"
}

test "after my own x, the next building is selected, or else the last" {
  var ann = Laptop("Ann")
  (removed, next) = each(("A", "B"), ("B", "C"), ("C", "B"))
  ann.press("nA\rnB\rnC\rn{removed}\rxy")
  expect ann.rows().size == 2 and ann.app.selected_building() == next
}

test "whatever others do, the form stays on the building that I chose" (turns: Turns) {
  var ann = Laptop("Ann", town()), window = Laptop("Ann", town()), bo = Laptop("Bo", town())
  looks: List<Text> = [up, down, right, "/B\r", "/C\r", "nA1\r", "nC-3\r"]
  for turn in turns {
    if turn.look is some(look) { ann.press(looks[look % looks.size]) }
    chosen = ann.app.selected_building() else continue
    edit other = if turn.is_bo { bo } else { window }
    move = if turn.removes { "xy" } else { moves[turn.move % moves.size][..] }
    other.press("s{import_all}n{chosen}\r{move}{escape}s")

    ann.press(keys_that_stay[turn.keys % keys_that_stay.size] + escape)
    building = Text(ann.app.relations.name(chosen))
    expect ann.press("d").lower_ascii().contains("damage of {building.lower_ascii()} ")
    expect ann.press(escape).contains("no longer listed") == (ann.app.record_of(chosen) is none)
    expect ann.rows()[ann.app.rows.selected] == building
  }
}
