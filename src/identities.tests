import ./helpers { both, joined, separated }
import ./survey { Survey }

fn chain() -> Survey {
  both(joined(Survey(), "Ann", ["K-9", "K-2"]), joined(Survey(), "Bo", ["K-10", "K-9"]))
}

test "joins chain, and the first in list order of the IDs that were kept wins" {
  identities = identities_of(chain().observations)
  id = each("K-2", "K-9", "K-10")
  expect identities.name(id) == "K-9" and identities.other_ids(id) == ["K-2", "K-10"]
  expect identities.disputed_ids(id).is_empty()
  expect identities.name("K-1") == "K-1" and identities.other_ids("K-1").is_empty()
}

test "a join that had seen the others decides which ID is kept" {
  survey = joined(chain(), "Cy", ["K-20", "K-2", "K-9", "K-10"])
  expect identities_of(survey.observations).name("K-2") == "K-20"
}

test "a mark between two connected IDs keeps them all apart" {
  identities = identities_of(both(chain(), separated(Survey(), "Cy", ["K-2", "K-10"])).observations)
  id = each("K-2", "K-9", "K-10")
  expect identities.name(id) == id and identities.other_ids(id).is_empty()
  expect identities.disputed_ids(id) == ["K-2", "K-9", "K-10"]
}

test "a mark between a joined building and another is no dispute" {
  identities = identities_of(separated(chain(), "Cy", ["K-2", "K-1"]).observations)
  expect identities.name("K-2") == "K-9" and identities.disputed_ids("K-1").is_empty()
  expect identities.are_marked(["K-1"], ["K-2"]) and identities.are_marked(["K-2"], ["K-1"])
}
