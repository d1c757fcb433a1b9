const ann = Stamp { author: "Ann", clock: "2027-01-07 09:00 UTC", salt: 7 }

test "ids stay as saved files have them" {
  // This is the start of the SHA-256 of
  // ["B-12",{"damage":"severe"},["a"],"Ann","2027-01-07 09:00 UTC",7].
  expect Observation("B-12", :damage(:severe), ["a"], ann).id == "f59c32c8c4fbf89f71c86eba2115284d"

  // This one has ["B12"] after the 7.
  expect Observation("B-12", :damage(:severe), ["a"], ann, ["B12"]).id
    == "77a9d4ebc9dcb4a315bf5899f61abf36"
}

test "a change to any part of an observation shows" {
  original = Observation("B-12", :damage(:severe), [], ann)
  expect original.is_intact()
  expect not Observation { ..original, building: "B-13" }.is_intact()
  expect not Observation { ..original, fact: :damage(:light) }.is_intact()
  expect not Observation { ..original, saw: ["a"] }.is_intact()
  expect not Observation { ..original, other_ids: ["B12"] }.is_intact()
  expect not Observation { ..original, stamp: Stamp { ..ann, author: "Bo" } }.is_intact()
  expect not Observation { ..original, stamp: Stamp { ..ann, clock: "" } }.is_intact()
  expect not Observation { ..original, stamp: Stamp { ..ann, salt: 8 } }.is_intact()
}
