import ./facts { Fact }
import ./helpers { both, entered, joined, separated }
import ./records { records_of }

// Returns each building's IDs and its damage.
fn ratings(survey: Survey) -> List<Text> {
  records_of(survey).map(record => "{record.ids().join(" ")}: {record.answer_text(:damage)}")
}

fn rated(survey: Survey, author: Str, building: Str, damage: facts.Damage) -> Survey {
  entered(survey, author, building, [:damage(damage)])
}

fn twins() -> Survey {
  both(rated(Survey(), "Ann", "A", :light), rated(Survey(), "Bo", "B", :collapsed))
}

fn settled() -> Survey { rated(joined(twins(), "Cy", ["A", "B"]), "Cy", "A", :severe) }

test "joining settles nothing, even between one author's ratings" {
  survey = rated(rated(Survey(), "Ann", "A", :light), "Ann", "B", :severe)
  expect ratings(joined(survey, "Ann", ["B", "A"])) == ["B A: light / severe"]
}

test "a rating that was set aside under one ID meets one under another" {
  cleared = entered(twins(), "Di", "B", [:cleared(:damage)])
  expect ratings(cleared) == ["A: light"]
  expect ratings(joined(cleared, "Cy", ["A", "B"])) == ["A B: light / collapsed"]
}

test "an entry on a joined building replaces the others only while its IDs are together" {
  expect ratings(settled()) == ["A B: severe"]
  apart = separated(settled(), "Cy", ["A", "B"])
  expect ratings(apart) == ["A: light / severe", "B: collapsed"]
  expect ratings(joined(apart, "Cy", ["B", "A"])) == ["B A: severe"]
}

test "a second join doesn't hide a rating from one that was made while the IDs were apart" {
  apart = rated(separated(settled(), "Cy", ["A", "B"]), "Cy", "A", :light)
  expect ratings(apart) == ["A: light", "B: collapsed"]
  expect ratings(joined(apart, "Cy", ["A", "B"])) == ["A B: light / collapsed"]
}

test "entries on a joined building replace each other, whatever it went by in between" {
  var survey = settled()
  for kept in ["B", "A"] {
    survey = separated(survey, "Cy", ["A", "B"])
    survey = joined(survey, "Cy", if kept == "A" { ["A", "B"] } else { ["B", "A"] })
    survey = rated(survey, "Cy", kept, if kept == "A" { :moderate } else { :undamaged })
  }

  expect ratings(separated(survey, "Cy", ["A", "B"]))
    == ["A: light / moderate", "B: undamaged / collapsed"]
}
