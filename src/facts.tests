import ./helpers { at }

test "different choices conflict, and equal ones don't" {
  expect conflict(:damage(:light), :damage(:severe))
  expect conflict(:access(:open), :access(:blocked))
  expect conflict(:use(:home), :use(:school))
  expect not conflict(:use(:home), :use(:home))
}

test "addresses conflict unless they differ only in case or spacing" {
  expect not conflict(:address("12 Rue Émile"), :address(" 12  rue e\u{301}mile"))
  expect conflict(:address("12 Oak St"), :address("21 Oak St"))
}

test "Turkish addresses that differ only in case agree" {
  expect not conflict(:address("Işık Sokak 3"), :address("IŞIK SOKAK 3"))
  expect not conflict(:address("İnönü Cd 4"), :address("inönü cd 4"))
}

test "GPS readings conflict only when they're far apart" {
  expect not conflict(at("37.5753 36.9228"), at("37.5755 36.9226"))
  expect conflict(at("37.5753 36.9228"), at("37.575501 36.9228"))
  expect conflict(at("37.5753 36.9228"), at("37.5753 36.922599"))
}

test "GPS readings on either side of the 180th meridian can agree" {
  expect not conflict(at("-16.8 179.9999"), at("-16.8 -179.9999"))
  expect conflict(at("-16.8 179.9999"), at("-16.8 -179.999899"))
}

test "it doesn't matter which fact comes first" (first: Fact, second: Fact) {
  expect conflict(first, second) == conflict(second, first)
}

test "a point is read as a map or a phone shows it" {
  expect at("-43.53205412345678,172.6362254").label() == "-43.532054, 172.636225"
  expect at(" 90.0  -180.0 ").label() == "90.000000, -180.000000"
}

test "what isn't a point on Earth is refused" {
  typed = each("", "37.5", "37,57", "37,5 36,9", "90.1 0.0", "0.0 -180.1", "1.0 2.0 3.0", "N.1 E.2")
  expect parse_point(typed) is none
  expect parse_point("1.0e999 0.0") is none
}

test "a point reads back from its label" (point: Point) {
  expect parse_point(Fact.location(point).label()) == point
}

test "a building has one ID, however it's typed" {
  expect building_id(each("b-12 süd", " B-12\u{a0} SU\u{308}D\t")) == "B-12 SÜD"
  expect building_id(each("ışık 3", "IŞIK 3", "Işık 3")) == "IŞIK 3"
}

// Each row has the ways to type one thing, which is different from every other row's.
const spellings: List<List<Text>> = [
  ["i", "I", "ı", "İ", "I\u{307}", "i\u{307}"],
  ["î", "Î", "i\u{302}"],
  ["e", "E"],
  ["é", "É", "e\u{301}", "E\u{301}"],
  ["ė", "Ė", "E\u{307}"],
  ["ş", "Ş", "s\u{327}"],
  ["ß", "ẞ", "ss", "SS"],
  ["σ", "ς", "Σ"],
  ["д", "Д"],
  ["町"],
  ["1"],
  ["-"],
  ["a b", "A  B", "a\u{a0}b", "a\tB", "a\u{3000}b", "a \u{200b} b"],
  ["ab", "AB"],
]

// These come along when text is copied from a chat, a spreadsheet or a web page.
const invisibles: List<Text> = [
  "",
  "\u{200b}",
  "\u{200e}",
  "\u{200f}",
  "\u{202a}",
  "\u{2066}",
  "\u{feff}",
  "\u{ad}",
]

data Typing { row: u8, spelling: u8, invisible: u8 }

fn spelled(typings: [Typing]) -> Text {
  typings
    .map(typing => {
      row = spellings[typing.row % spellings.size]
      invisibles[typing.invisible % invisibles.size] + row[typing.spelling % row.size]
    })
    .join("")
}

test "IDs and addresses match exactly when they read the same" (
  pairs: List<(Typing, Typing)>,
  free_at: u8?,
) {
  var anns = List<Typing>(), bos = List<Typing>(), read_the_same = true
  for at, (ann, bo) in pairs {
    // Bo types what Ann did, in his own way, apart from one place at most.
    row = if free_at is some(free) and free % pairs.size == at { bo.row } else { ann.row }
    if row % spellings.size != ann.row % spellings.size { read_the_same = false }
    anns.push(ann)
    bos.push(Typing { ..bo, row })
  }

  expect (building_id(spelled(anns)) == building_id(spelled(bos))) == read_the_same
  expect conflict(:address(spelled(anns)), :address(spelled(bos))) != read_the_same
}

test "typing an ID as it's shown finds the same building" (typed: Text) {
  expect building_id(building_id(typed)) == building_id(typed)
}

// A report is refused for any other ID, so the form has to write only those that it would read.
test "every character with a case or an accent gives an ID that a report may hold" {
  for code in 0x21..0x2200 {
    char = Char.of(u32(code)) else continue
    for accent in ["", "\u{301}", "\u{307}", "\u{345}"] {
      expect is_building_id(building_id("b{char}{accent}"))
    }
  }
}
