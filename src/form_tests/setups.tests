// The surveys, laptops and reports that tests of several subjects start from.
import json
import ../facts { Damage, Fact }
import ../helpers { at, both, entered }
import ../report
import ../survey { Survey }
import ./key_codes { import_all }
import ./laptop { Laptop }

// A-1 is complete, B-2 has disputes about its damage and address, and C-3 is only listed.
pub fn town() -> Survey {
  var ann =
    entered(Survey(), "Ann", "A-1", [:damage(:light), :access(:open), :use(:home), at("1.5 2.5")])
  ann = entered(ann, "Ann", "B-2", [:damage(:moderate)])
  bo = entered(ann, "Bo", "B-2", [:damage(:severe), :address("21 Oak St"), :note("Smell of gas")])
  ann = entered(ann, "Ann", "B-2", [:damage(:light), :address("12 Oak St")])
  both(entered(ann, "Ann", "C-3", [:listed]), bo)
}

// Each rating is made on a laptop of its own.
pub fn rated(ratings: [Damage], name: Str) -> Survey {
  var survey = Survey()
  for number, rating in ratings {
    survey = both(survey, entered(Survey(), "{name} {number}", "B-1", [:damage(rating)]))
  }

  survey
}

pub fn required_facts() -> List<Fact> {
  [:damage(:light), :access(:open), :use(:home), at("1.5 2.5")]
}

// Five of these buildings have a likely twin.
pub fn with_lookalikes() -> Laptop {
  var laptop = Laptop("Ann")
  laptop.press("nB-12\rnB12\rnB 012\rnB-1-2\rnC-1\rt12 Oak St\rnC-2\rt12 OAK st\r")
  laptop.press("nD-1\rt3 Elm St\rl37.500000, 36.900000\rnD-2\rt3 Elm St\rl37.500201, 36.900000\r")
  laptop.press("nF-1\rl37.500000, 36.900000\r")
  laptop
}

// Ann and Bo have each rated B-1, and shared their files.
pub fn fill_stick() {
  for (author, keys) in [("Ann", "nB-1\rd2a1s"), ("Bo", "nb-1\rd4u1s")] {
    var laptop = Laptop(author)
    expect laptop.press(keys).contains("Shared")
  }
}

// Bo has imported nothing.
pub fn bo_rates(key: Str) {
  var bo = Laptop("Bo")
  expect bo.press("nB-12\rd{key}s").contains("Shared")
}

// Ann rates B-12 severe, and Di imports that and presses these keys. Both share.
pub fn clear_anns_rating(keys: Str) {
  var ann = Laptop("Ann"), di = Laptop("Di")
  expect ann.press("nB-12\rd4s").contains("Shared")
  expect di.press("{import_all}{keys}s").contains("Shared")
}

// Ann and Bo each rate the same house, under IDs of their own. The base joins them, and all share.
pub fn join_twins() -> Laptop {
  for (author, keys) in [("Ann", "nB-12\rd2a1s"), ("Bo", "nB12\rd5u1s")] {
    var laptop = Laptop(author)
    expect laptop.press(keys).contains("Shared")
  }

  var base = Laptop("Base")
  expect base.press("{import_all}j1s").contains("Shared")
  base
}

// Returns a report that has been damaged in one of the ways that are refused.
pub fn damaged_report() -> Text {
  ann = entered(Survey(), "Ann", "B-12", [:damage(:light)])
  bo = entered(Survey(), "Bo", "B-12", [:damage(:severe)])
  whole = report.encode(both(ann, bo))
  each(
    whole.replace("," + json.encode(bo.observations[0]), ""),
    whole.replace("severe", "light"),
    whole.replace("]}\n", ""),
    report.encode(entered(ann, "Ann", "b-12", [:damage(:severe)])),
    "",
  )
}
