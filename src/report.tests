import ./facts { Fact }
import ./helpers { at, entered }

fn sample() -> Survey {
  entered(Survey(), "Ann", "B-1", [
    :listed,
    :damage(:light),
    :damage(:severe),
    at("1.5 -2.5"),
    :note("é"),
  ])
}

test "a report reads back as it was written" (author: Text, building: Text, entries: List<Fact>) {
  survey = entered(Survey(), author, building, entries)
  expect decode(encode(survey)) == survey.observations
}

test "a report that's cut short is refused" {
  whole = encode(sample()).trim_end().bytes
  for size in 0..whole.size { expect decode(whole[..size]) fails :unreadable(_) }
}

test "a changed byte never changes what's read" (position: u16, byte: u8) {
  var contents = encode(sample()).into_bytes()
  contents[position % contents.size] = byte
  read_back = decode(contents) catch _ { return }
  expect read_back == sample().observations
}

test "a rating that was edited by hand is refused" {
  expect decode(encode(sample()).replace("severe", "moderate")) fails :altered
}

test "a report without an observation that another had seen is refused" {
  rest = sample().observations.filter(observation => observation.fact != :damage(:light))
  expect decode(encode(Survey().merged(rest))) fails :incomplete
}

test "other JSON, and a later version's report, are refused" {
  other = each(
    "\{}",
    "[]",
    `{"damage_form":2,"observations":[]}`,
    `{"damage_form":1,"observations":[],"photos":[]}`,
  )
  expect decode(other) fails :unreadable(_)
}
