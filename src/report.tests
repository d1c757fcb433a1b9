import ./edits { entries_for }
import ./facts { Fact, Join, Sides }
import ./helpers { at, both, entered, joined, separated }
import ./observations { Stamp }
import ./records
import ./undo_step { UndoStep }

fn sample() -> Survey {
  entered(Survey(), "Ann", "B-1", [
    :listed,
    :damage(:light),
    :damage(:severe),
    at("1.5 -2.5"),
    :note("é"),
  ])
}

// A decision has IDs inside it, and an undo needs its slip, so those have tests of their own.
type Entry = Fact where it.field() != :identity and it is not :undone(_)

test "a report reads back as it was written" (author: Text, typed: Text, entries: List<Entry>) {
  survey = entered(Survey(), author, facts.building_id("B{typed}"), entries)
  expect decode(encode(survey)) == survey.observations
}

test "a report is read only if its IDs are as the form writes them" (building: Text, fact: Entry) {
  survey = entered(Survey(), "Ann", building, [fact])
  if building != "" and building == facts.building_id(building) {
    expect decode(encode(survey)) == survey.observations
  } else {
    expect decode(encode(survey)) fails :bad_building(_)
  }
}

test "another spelling of an ID can't hide a dispute" {
  spelling = each("b-1", "B-1 ", " B-1", "B  1", "B\u{a0}1", "SU\u{308}D", "", " ")
  ann = entered(Survey(), "Ann", spelling, [:damage(:light)])
  survey = both(ann, entered(Survey(), "Bo", "B-1", [:damage(:severe)]))
  expect decode(each(encode(survey), as_version_2(survey))) fails :bad_building(_)
}

fn as_version_2(survey: Survey) -> Text {
  json.encode(Report { ..json.decode_saved<Report>(encode(survey)), damage_form: 2 })
}

// Names each entry by its salt in place of its id, which depends on the order of what it saw.
fn without_ids(survey: Survey) -> Map<u32, (Text, Fact, Stamp, Set<u32>)> {
  salts = Map.of(survey.observations, each => (copy each.id, each.stamp.salt))
  Map.of(survey.observations, each => {
    saw = Set.of(each.saw.map(id => salts.get(id) else panic("what it saw is there")))
    (each.stamp.salt, (copy each.building, copy each.fact, copy each.stamp, saw))
  })
}

test "an old report reads as if its entries had been made under today's ID" (entries: List<Entry>) {
  (old_id, building) =
    each(("B-1", "B-1"), ("İZMIR-1", "IZMIR-1"), ("\u{200e}B-1", "B-1"), ("\u{200e}", "(BLANK)"))
  upgraded = Survey().merged(decode(as_version_2(entered(Survey(), "Ann", old_id, entries))))
  expect without_ids(upgraded) == without_ids(entered(Survey(), "Ann", building, entries))
  expect decode(encode(upgraded)) == upgraded.observations
}

test "a building that an old report has twice becomes one, and only what stood is disputed" {
  ann = entered(Survey(), "Ann", "İZMIR-1", [:damage(:undamaged)])
  bo = entered(Survey(), "Bo", "İZMIR-1", [:damage(:moderate)])
  settled = entered(both(ann, bo), "Cy", "İZMIR-1", [:damage(:light)])
  all = entered(settled, "Di", "IZMIR-1", [:damage(:severe)])
  upgraded = Survey().merged(decode(as_version_2(all))).merged(decode(as_version_2(ann)))
  expect records.records_of(upgraded).map(record => record.answer_text(:damage))
    == ["light / severe"]
}

test "an observation can't have seen one of another field or building" {
  rated = entered(Survey(), "Ann", "B-1", [:damage(:severe)])
  [rating] = rated.observations else panic("there's one entry")
  (building, fact) = each(("B-1", Fact.use(:home)), ("B-2", Fact.damage(:light)))
  stray = Observation(building, fact, [copy rating.id], rating.stamp)
  expect decode(encode(rated.merged([stray]))) fails :incomplete
}

test "a report with decisions reads back, and has a version that older builds refuse" {
  rated = entered(joined(sample(), "Cy", ["B1", "B-1"]), "Cy", "B1", [:damage(:light)])
  survey = separated(rated, "Cy", ["B-1", "B1"])
  expect decode(encode(survey)) == survey.observations
  expect encode(survey).starts_with(`{"damage_form":4,`)
  older = encode(survey).replace(`"damage_form":4`, `"damage_form":` + each("2", "3"))
  expect decode(older) fails :bad_decision
}

test "a decision that the form wouldn't write is refused" {
  wrong: List<Fact> = [
    :cleared(:identity),
    :joined(Join { kept: "B-1", others: [] }),
    :joined(Join { kept: "B-1", others: ["B-1"] }),
    :joined(Join { kept: "B-1", others: ["b1"] }),
    :joined(Join { kept: "B-2", others: ["B2"] }),
    :joined(Join { kept: "B1", others: ["B-1"] }),
    :different(Sides { these: ["B-1", "B1"], those: [] }),
    :different(Sides { these: [], those: ["B-1", "B1"] }),
    :different(Sides { these: ["B-1"], those: [""] }),
    :different(Sides { these: ["B-1"], those: ["B1", "B-1"] }),
    :separated(["B-1"]),
    :separated(["B-2", "B2"]),
  ]
  expect decode(encode(entered(sample(), "Cy", "B-1", [each(wrong)]))) fails :bad_decision
}

test "an entry's other IDs are checked as its own is" {
  wrong: List<List<Text>> = [["b1"], [""], ["B-1"], ["B1", "B1"]]
  stray = Observation("B-1", :listed, [], sample().observations[0].stamp, each(wrong))
  expect decode(encode(sample().merged([stray]))) fails :bad_decision
}

test "a report can't do without a decision that another had seen" {
  survey = separated(joined(Survey(), "Cy", ["B1", "B-1"]), "Cy", ["B-1", "B1"])
  rest = survey.observations.filter(each => each.fact is :separated(_))
  expect decode(encode(Survey().merged(rest))) fails :incomplete
}

// Returns the survey after Cy has rated B-1 and undone that.
fn with_undo(survey: Survey) -> Survey {
  stamp = Stamp { author: "Cy", clock: "", salt: 0 }
  [slip] = entries_for(survey, "B-1", [:damage(:undamaged)], stamp) else panic("it's one entry")
  survey.merged([slip, UndoStep(slip, survey, []).observation(stamp)])
}

test "a report with an undo reads back, and has a version that older builds refuse" {
  survey = with_undo(each(Survey(), sample(), joined(sample(), "Cy", ["B1", "B-1"])))
  expect decode(encode(survey)) == survey.observations
  expect encode(survey).starts_with(`{"damage_form":5,`)
  expect decode(encode(survey).replace(`"damage_form":5`, `"damage_form":4`)) fails :bad_undo

  rest = survey.observations.filter(each => each.fact != :damage(:undamaged))
  expect decode(encode(Survey().merged(rest))) fails :incomplete
}

test "an undo that the form wouldn't write is refused" {
  note = sample().observations.first_where(each => each.fact is :note(_)) else panic("it has one")
  wrong: List<(Field, List<Text>)> = [(:notes, [copy note.id]), (:damage, [])]
  (field, saw) = each(wrong)
  stray = Observation("B-1", :undone(field), saw, note.stamp)
  expect decode(encode(sample().merged([stray]))) fails :bad_undo

  misplaced = Observation("B-1", :undone(:damage), [copy note.id], note.stamp)
  expect decode(encode(sample().merged([misplaced]))) fails :incomplete
}

test "an undo that an older build wrote is still an entry in its author's name" {
  // Ann rated Bo's severe building undamaged, and pressed z.
  older = `{"damage_form":3,"checksum":"7fc4d5e055568170dad914140c345631","observations":[`
    + `{"id":"dc3b40d29f5765f27c21e2b35cff60cf","building":"B-1","fact":{"damage":"undamaged"},`
    + `"saw":["0eaf4ed142b7f52c7361252f9104dbf0"],`
    + `"stamp":{"author":"Ann","clock":"2027-01-08 02:57 UTC","salt":1434678189}},`
    + `{"id":"cd3dafbc19708be248b06378d8f865d6","building":"B-1","fact":{"damage":"severe"},`
    + `"saw":["dc3b40d29f5765f27c21e2b35cff60cf"],`
    + `"stamp":{"author":"Ann","clock":"2027-01-08 02:57 UTC","salt":3489413625}},`
    + `{"id":"0eaf4ed142b7f52c7361252f9104dbf0","building":"B-1","fact":{"damage":"severe"},`
    + `"saw":[],"stamp":{"author":"Bo","clock":"2027-01-07 09:00 UTC","salt":1}}]}`
  survey = Survey().merged(decode(older))
  [record] = records.records_of(survey) else panic("there's one building")
  expect record.shown.map(each => "{each.fact.label()} {each.stamp.author}") == ["severe Ann"]
  expect encode(survey) == "{older}\n"
}

test "a report that's cut short is refused" {
  whole = encode(sample()).trim_end().bytes
  for size in 0..whole.size { expect decode(whole[..size]) fails :unreadable(_) }
}

fn is_misread(contents: [u8]) -> Bool {
  read_back = decode(contents) catch _ { return false }
  read_back != sample().observations
}

test "a changed byte never changes what's read" (position: u16, byte: u8) {
  var contents = encode(sample()).into_bytes()
  contents[position % contents.size] = byte
  expect not is_misread(contents)
}

test "a rating that was edited by hand is refused" {
  expect decode(encode(sample()).replace("severe", "moderate")) fails :altered
}

test "a report without an observation that another had seen is refused" {
  rest = sample().observations.filter(observation => observation.fact != :damage(:light))
  expect decode(encode(Survey().merged(rest))) fails :incomplete
}

// Returns the report as it would be after someone had edited its list of observations.
fn with_observations(contents: Str, observations: [Observation]) -> Text {
  json.encode(Report { ..json.decode_saved<Report>(contents), observations })
}

test "a report that has lost one side of a dispute is refused" {
  ann = entered(Survey(), "Ann", "B-12", [:damage(:light)])
  shared = encode(both(ann, entered(Survey(), "Bo", "B-12", [:damage(:severe)])))
  expect decode(with_observations(shared, ann.observations)) fails :wrong_checksum
}

test "a report that has lost any of its observations is refused" {
  all = sample().observations
  for kept in 0..(1 << all.size) - 1 {
    rest = all.filter(each => ((kept >> (all.find(each) else 0)) & 1) == 1)
    expect decode(with_observations(encode(sample()), rest)) fails :incomplete | :wrong_checksum
  }
}

test "another observation can't take the place of one that's lost" {
  var edited = copy sample().observations
  note = edited.find_where(each => each.fact is :note(_)) else panic("there's a note")
  edited[note] = each(edited[0], entered(Survey(), "Bo", "B-1", [:use(:home)]).observations[0])
  expect decode(with_observations(encode(sample()), edited)) fails :wrong_checksum
}

test "a report can't do without its checksum" {
  report = json.decode_saved<Report>(encode(sample()))
  expect decode(json.encode(Report { ..report, checksum: none })) fails :wrong_checksum
  expect decode(json.encode(Report { ..report, damage_form: 1 })) fails :wrong_checksum
}

test "a report of version 1 is still read, and is written again with a checksum" {
  observations = `"observations":[{"id":"e9d90270fe347ed03c26e30eda5d1634","building":"B-12",`
    + `"fact":{"damage":"severe"},"saw":[],`
    + `"stamp":{"author":"Ann","clock":"2027-01-07 09:00 UTC","salt":0}}]}`
  survey = entered(Survey(), "Ann", "B-12", [:damage(:severe)])
  expect decode(`{"damage_form":1,` + observations) == survey.observations
  expect encode(survey)
    == `{"damage_form":3,"checksum":"eae5548a924eeeeaa3cd243243aa2f02",` + "{observations}\n"
}

test "other JSON, and a later version's report, are refused" {
  other = each(
    "\{}",
    "[]",
    `{"damage_form":6,"observations":[]}`,
    `{"damage_form":1,"observations":[],"photos":[]}`,
  )
  expect decode(other) fails :unreadable(_)
}
