import ./helpers { both, joined, separated }
import ./records
import ./survey { Survey }

// Returns who made the joins that stand, and the pairs that are still marked different.
fn standing(survey: Survey) -> (List<Text>, List<Pair>) {
  joins = standing_joins(survey.observations).map(each => copy each.stamp.author)
  (joins.sorted(), marks_in(survey.observations).filter(pair => pair.0 < pair.1))
}

test "a decision replaces those that it had seen, if they say otherwise" {
  ann = joined(Survey(), "Ann", ["A", "B"])
  bo = separated(ann, "Bo", ["A", "B"])
  expect standing(bo) == ([], [("A", "B")])
  expect standing(joined(bo, "Cy", ["B", "A"])) == (["Cy"], [])
  expect standing(joined(ann, "Cy", ["C", "A", "B"])) == (["Cy"], [])
  expect standing(joined(ann, "Cy", ["A", "B", "C"])) == (["Ann", "Cy"], [])
  expect standing(separated(ann, "Cy", ["A", "C"])) == (["Ann"], [("A", "C")])
}

test "a decision doesn't replace one that it hadn't seen" {
  survey = both(joined(Survey(), "Ann", ["A", "B"]), separated(Survey(), "Bo", ["A", "B"]))
  expect standing(survey) == (["Ann"], [("A", "B")])
}

test "joining two of three separated IDs leaves the third marked different from both" {
  survey = joined(separated(Survey(), "Ann", ["A", "B", "C"]), "Bo", ["A", "B"])
  expect standing(survey) == (["Bo"], [("A", "C"), ("B", "C")])
}

test "a decision lists no building" {
  survey = both(joined(Survey(), "Ann", ["A", "B"]), separated(Survey(), "Bo", ["C", "D"]))
  expect records.records_of(survey).is_empty()
}
