// Joining IDs, separating them, and disputes about their identity.
import csv
import io
import sim
import tasks
import ../entries
import ../helpers { both, entered, joined, separated }
import ../records { records_of }
import ../store
import ../survey { Survey }
import ./key_codes { down, erase_line, escape, import_all }
import ./laptop { Laptop, disk_with_stick }
import ./setups { join_twins, town, with_lookalikes }

with Fs, Disk, FileInfo, FileControl = disk_with_stick()

// The base has joined the twins, and Cy has marked them different.
fn disagree() {
  _ = join_twins()
  var cy = Laptop("Cy")
  cy.import_each([0, 2])
  expect cy.press("j3s").contains("Shared")
}

test "a joined building has one row, form, feature and row to revisit, and is found by either ID" {
  var base = join_twins()
  screen = base.press("e")
  expect base.forms() == ["B-12 = B12: !light / collapsed, open, home"] and base.rows() == ["B-12"]
  expect screen.contains("also known as B12") and screen.contains("Duplicates 0")
  map = io.read_text("export/map.geojson")
  expect map.count(`"Feature"`) == 1 and map.contains(`"building":"B-12","also_known_as":["B12"]`)
  expect map.contains(`"DISPUTED: light / collapsed","worst_damage":"collapsed"`)
  expect map.contains(`"access":"open","use":"home"`)
  [_, row] = csv.rows(io.read_text("export/revisit.csv"), ',').list() else panic("it has one row")
  expect row[0] == "B-12" and row.last() == "B12"

  expect base.press("nb12\r").contains("B12 (joined to B-12) is already listed")
  expect base.press("xy").contains("Settle the disputes about B-12 before")
  base.press("/b12\r")
  expect base.rows() == ["B-12"]
  history = base.press("h")
  expect history.contains("joined B-12, B12, keeping B-12 · Base") and history.contains("· Bo")
}

test "a removal under one ID doesn't end a joined building's dispute" {
  var base = join_twins(), di = Laptop("Di")
  di.import_each([2])
  expect di.press("xys").contains("Shared")
  expect base.press(import_all).contains("cleared by Di")
  expect base.saved(:damage) == "!light / collapsed"
}

test "a joined building takes in what's entered later under any of its IDs" {
  var base = join_twins(), bo = Laptop("Bo", store.load("Bo.json"))
  base.press("c5")
  bo.press("a3s")
  base.press(import_all)
  expect base.forms() == ["B-12 = B12: collapsed, !open / blocked, home"]
  bo.press("d4s")
  base.press(import_all)
  expect base.forms() == ["B-12 = B12: !severe / collapsed, !open / blocked, home"]
}

test "independent joins chain, and a mark across the chain disputes all of it" {
  ids: List<Text> = ["K-2", "K-9", "K-10"]
  var survey = Survey()
  for id in ids { survey = entered(survey, "Ann", id, [:damage(:light)]) }
  for (author, keys) in [("A", "jtK-9\r2s"), ("B", "{down}jtK-10\r2s"), ("C", "jtK-10\r3s")] {
    var laptop = Laptop(author, survey)
    expect laptop.rows() == ids and laptop.press(keys).contains("Shared")
  }

  var base = Laptop("Base")
  base.import_each(each([0, 1], [1, 0]))
  base.press("e")
  expect base.forms() == ["K-9 = K-2 = K-10: light"]
  expect io.read_text("export/map.geojson").contains(`"also_known_as":["K-2","K-10"]`)
  expect csv.rows(io.read_text("export/revisit.csv"), ',').list()[1].last() == "K-2 / K-10"

  base.import_each([2])
  expect base.forms() == ids.map(id => "{id}: !K-2 / K-9 / K-10, light")
}

test "a wrong join is undone, and can be made again" {
  var base = join_twins()
  expect base.press("c3d4j0").contains("Duplicates 0")
  expect base.forms() == ["B-12: !light / severe, open", "B12: collapsed, home"]
  base.press("jtB12\r2")
  expect base.forms() == ["B12 = B-12: severe, open, home"]
}

test "a separation that had seen the join leaves nothing to settle" {
  var base = join_twins(), cy = Laptop("Cy")
  cy.press("{import_all}j0s")
  expect base.press(import_all).contains("To settle 0")
  expect base.forms() == ["B-12: light, open", "B12: collapsed, home"]
}

test "removing a joined building takes all its IDs off the list, until they're separated" {
  var base = join_twins()
  expect base.press("c2xy").contains("No buildings")
  base.press("nB12\r")
  expect base.forms() == ["B-12 = B12: "]
  base.press("j0")
  expect base.forms() == ["B-12: light, open", "B12: collapsed, home"]
}

test "joining again says so if it brings back a removal" {
  var base = join_twins(), cy = Laptop("Cy")
  cy.press("{import_all}j0s")
  expect base.press("c2xy{import_all}jtB12\r1").contains("no longer listed")
  expect base.rows() == ["B-12"]
    and base.forms().is_empty()
    and base.message().contains("B-12 was removed")
}

test "a removal that applies again can blank a listed building's form, until it's separated" {
  var base = join_twins()
  base.press("c2xynB12\rj0jtB12\r1")
  expect base.forms() == ["B-12 = B12: "]
  base.press("j0")
  expect base.forms() == ["B-12: light, open", "B12: collapsed, home"]
}

test "taking one ID out of three can make a dispute of an update" {
  var ann = Laptop("Ann")
  ann.press("nB\rnC\rnA\rjtB\r1d3jtC\r1d5j0jtB\r1")
  expect ann.forms() == ["A = B: !moderate / collapsed", "C: "]
}

test "joining again doesn't bring back an entry that was replaced during another join" {
  var ann = Laptop("Ann")
  ann.press("nB\rd5nC\rnA\rjtB\r1d{each("2", "0")}j0jtC\r1d1j0jtB\r1")
  expect ann.forms(:map) == ["A = B: !undamaged / collapsed", "C: "]
  expect io.read_text("export/map.geojson").contains(`"worst_damage":"collapsed"`)
}

test "a join and a mark that didn't see each other keep the IDs apart, and in dispute" {
  disagree()
  var files: List<Int> = [0, 1, 2, 3], laptop = Laptop("Ed")
  while not files.is_empty() { laptop.import_each([files.remove(each(0..files.size))]) }
  expect laptop.forms() == ["B-12: !B-12 / B12, light, open", "B12: !B-12 / B12, collapsed, home"]

  screen = laptop.press("e")
  expect screen.contains("To settle 2") and screen.contains("Identity DISPUTED: B-12 / B12")
  expect io.read_text("export/map.geojson").count(`"disputed":["identity"]`) == 2
  expect io.read_text("export/revisit.csv").count("identity is disputed (B-12 / B12)") == 2
  expect laptop.press("xy").contains("Settle the disputes about")

  settling = laptop.press(each("c", "j"))
  expect settling.contains("joined B-12, B12, keeping B-12 · Base")
  expect settling.contains("marked B-12 different from B12 · Cy")
}

test "a disputed identity stays settled, whether it's joined or separated" {
  disagree()
  outcomes: List<(Text, List<Text>)> = [
    ("1", ["B-12 = B12: !light / collapsed, open, home"]),
    ("2", ["B12 = B-12: !light / collapsed, open, home"]),
    ("0", ["B-12: light, open", "B12: collapsed, home"]),
    ("\r {escape}", ["B-12: !B-12 / B12, light, open", "B12: !B-12 / B12, collapsed, home"]),
  ]
  (keys, forms) = each(outcomes)
  var laptop = Laptop("Ed")
  laptop.press("{import_all}c{keys}")
  expect laptop.forms() == forms
  laptop.press(import_all)
  expect laptop.forms() == forms
}

test "any of a dispute's IDs can be kept, however many it has" {
  all = List.filled_by(12, number => "K-{number + 1}")
  listed = entered(Survey(), "Ann", "K-3", [:listed])
  var laptop = Laptop("Ed", both(joined(listed, "Bo", all), separated(listed, "Cy", all[..2])))
  screen = laptop.press("c")
  expect laptop.rows() == ["K-3"] and screen.contains("type the ID to keep")
  expect screen.contains("· Bo") and screen.contains("· Cy")
  expect laptop.press("tK-13\r").contains("K-13 isn't one of the IDs")
  laptop.press("{erase_line}k-11\r")
  expect laptop.rows() == ["K-11"] and laptop.app.records[0].other_ids.size == 11
}

test "a building can't be joined to one whose identity is disputed, but can be marked different" {
  disagree()
  var laptop = Laptop("Ed")
  laptop.press("{import_all}nB 12\r")
  before = laptop.app.survey
  expect laptop.press("j12").contains("Settle the identity of B-12 before you join it.")
  expect laptop.app.survey.value == before.value
  expect laptop.press("3").contains("Marked B 12 and B-12 different.")
}

test "a decision that can't be saved isn't made, and can be tried again" {
  var laptop = with_lookalikes()
  Fs.free_bytes = 0
  expect laptop.press("nC-1\rj1").contains("Not saved") and laptop.rows().size == 9
  Fs.free_bytes = 1 << 20
  expect laptop.press("1").contains("Joined C-2 to C-1.") and laptop.rows().size == 8
}

test "two windows that decide differently at the same time make a dispute, and lose nothing" {
  survey = store.add_to("Cy.json", both(town(), entered(Survey(), "Bo", "A1", [:damage(:severe)])))
  messages = simulate(() => tasks.map([true, false], is_joining => {
    var laptop = Laptop("Cy", survey)
    if is_joining {
      entries.join(edit laptop.app, "A-1", ["A-1", "A1"])
    } else {
      entries.separate(edit laptop.app, "A-1", ["A-1", "A1"])
    }

    laptop.message()
  }))

  held = store.load("Cy.json")
  expect both(held, survey) == held
  if messages == ["Joined A1 to A-1.", "Separated A-1, A1."] {
    expect records_of(held).count(record => record.is_disputed(:identity)) == 2
  }
}
