// Exporting the map and the revisit list.
import csv
import io
import ../app { App, Setup }
import ../facts { Fact, Field }
import ../helpers { at, both, entered }
import ../survey { Survey }
import ./key_codes { down, right }
import ./laptop { Laptop, disk_with_stick, revisit_column }
import ./setups { required_facts, town }

with Fs, Disk, FileInfo, FileControl = disk_with_stick()

// Checks the tab's title, the tab's rows and revisit.csv against these buildings.
fn check_revisits(survey: Survey, expected: [Text]) {
  var laptop = Laptop("Cy", survey)
  expect laptop.press("e{right}{right}").contains("To revisit {expected.size} ")
  expect laptop.rows() == expected

  // The file has 'E-5, since a spreadsheet could read E-5 as a number.
  expect revisit_column("building").map(id => copy csv.unescape_formula(id)).sorted() == expected
}

test "the exports have every building, whichever tab is showing" {
  var laptop = Laptop("Cy", town())
  expect laptop.press("{right}e").contains("Wrote map.geojson and revisit.csv")
  expect io.read_text("export/map.geojson").count(`"Feature"`) == 3
  expect io.read_text("export/revisit.csv").contains("DISPUTED: light / severe")

  Fs.free_bytes = 0
  expect laptop.press("e").contains("The export didn't finish")
}

test "an export never overwrites the laptop's own file" {
  io.make_folders("export")
  var laptop = Laptop("Cy")
  laptop.app = App(Setup { ..laptop.app.setup, file: "export/map.geojson" }, Survey())
  expect laptop.press("nA\rd2e").contains("didn't finish") and laptop.saved(:damage) == "light"
}

test "each reason alone puts a building in the tab to revisit, and in revisit.csv" {
  var survey = Survey()
  lacks: List<(Text, Field?)> = [
    ("A-1", none),
    ("B-2", :location),
    ("C-3", :damage),
    ("D-4", :access),
    ("E-5", :use),
    ("F-6", none),
  ]
  for (building, missing) in lacks {
    survey =
      entered(survey, "Ann", building, required_facts().filter(fact => fact.field() != missing))
  }

  survey = entered(survey, "Ann", "F-6", [:address("12 Oak St")])
  survey = both(survey, entered(Survey(), "Bo", "F-6", [:address("21 Oak St")]))
  check_revisits(survey, ["B-2", "C-3", "D-4", "E-5", "F-6"])
}

test "whatever a building lacks or has in dispute, the tab and revisit.csv agree on it" {
  rivals: List<Fact> = [
    :damage(:severe),
    :access(:blocked),
    :use(:school),
    at("3.5 4.5"),
    :address("Oak"),
  ]
  rival = each(rivals + [Fact.note("Dog")])
  known = required_facts().filter(_ => each(true, false)) + [Fact.address("Elm")]
  survey = both(entered(Survey(), "Ann", "A", known), entered(Survey(), "Bo", "A", [rival]))
  is_disputed = known.any(fact => fact.field() == rival.field())
  is_complete = required_facts().all(fact => known.has(fact) or fact.field() == rival.field())
  check_revisits(survey, if is_disputed or not is_complete { ["A"] } else { [] })
}

test "the list, the exports and the search for a dispute go by the numbers in IDs" {
  ordered: List<Text> = ["B-2", "B-12", "B-100"]
  var survey = Survey()
  for id in ordered {
    survey = entered(survey, "Ann", id, [:damage(:light)])
    survey = both(survey, entered(Survey(), "Bo", id, [:damage(:severe)]))
  }

  var laptop = Laptop("Cy", survey)
  expect laptop.press("e{down}c").contains("Settle the damage of B-12")
  expect laptop.rows() == ordered
  expect revisit_column("building") == ordered
  map = io.read_text("export/map.geojson")
  expect ordered.sorted_by(id => map.find_bytes("\"{id}\"") else panic("it's there")) == ordered
  expect laptop.press("2c").contains("Settle the damage of B-100")
}

test "revisit.csv keeps a building's ID from being read as a number, but not its other IDs" {
  var ann = Laptop("Ann")
  ann.press("n007\rn7\re")
  expect revisit_column("building") == ["'007", "7"]
  ann.press("j1e")
  expect revisit_column("building") == ["7"] and revisit_column("also_known_as") == ["007"]
}
