// A Session runs the view with no terminal.
import io
import sim
import system { FakeDisk }
import tasks
import ./form_tests/key_codes {
  clear_field, down, end_key, erase_line, escape, import_all, left, moves, page_down, right, slips,
  up,
}
import ./form_tests/laptop { Laptop, disk_with_stick, drawn_rows, without_spaces }
import ./form_tests/setups {
  bo_rates, clear_anns_rating, damaged_report, fill_stick, join_twins, rated, required_facts, town,
  with_lookalikes,
}
import ./helpers { at, both, entered, joined, separated, with_entries }
import ./report
import ./store
import ./survey { Survey }

with Fs, Disk, FileInfo, FileControl = disk_with_stick()

test "many who agree don't push the one who differs off the screen" {
  var laptop = Laptop("Cy", rated(List.filled(24, Damage.light) + [Damage.severe], "Ann"))
  expect laptop.press("").contains("Damage   DISPUTED: light / severe")
  settling = laptop.press("c")
  expect settling.contains("Settle the damage") and settling.contains("DISPUTED: light / severe")
}

test "at 80 by 24, a rating's choices and keys stay in view while its observations scroll" {
  var laptop =
    Laptop("Cy", rated(List.filled(each(1, 25, 60), Damage.light) + [Damage.severe], "Ann"))
  for keys in ["c", down.repeat(60)] {
    screen = laptop.press(keys)
    for number, rating in Damage.all { expect screen.contains("{number + 1} {rating.name}") }
    expect screen.contains("0 clear the field") and screen.contains("escape close")
    expect screen.contains("DISPUTED: light / severe")
  }

  (_, some(observations)) = laptop.press("").cut_text("Which is right?") else panic("it asks")
  expect observations.contains("│ severe · Ann")
}

type Columns = Int where 50 <= it <= 250
type Rows = Int where 12 <= it <= 70
type Ratings = List<Damage> where 2 <= it.size <= 30

test "every rating in a dispute is on the form, above the choices and in the exports" (
  ratings: Ratings,
  name_length: u8,
  columns: Columns,
  rows: Rows,
) {
  sides = Damage.all.filter(rating => ratings.has(rating))
  var laptop = Laptop("Cy", rated(ratings, "N".repeat(name_length)))
  laptop.session.resize((columns, rows))
  form = laptop.press("")
  expect Damage.all.filter(rating => form.contains(rating.name)) == sides
  expect form.contains("DISPUTED") == (sides.size > 1)
  if sides.size == 1 { return }

  (heading, some(_)) = laptop.press("c").cut_text("These were") else panic("it asks which is right")
  expect Damage.all.filter(rating => heading.contains(rating.name)) == sides

  laptop.press("{escape}e")
  for file in ["map.geojson", "revisit.csv"] {
    exported = io.read_text("export/{file}")
    expect exported.contains("DISPUTED: " + sides.map(rating => rating.name).join(" / "))
  }
}

test "the tabs count and list the buildings to settle and to revisit" {
  var laptop = Laptop("Cy", town())
  expect laptop.app.tab_titles == ["All 3", "To settle 1", "To revisit 2", "Duplicates 0"]
  to_settle = laptop.press(right)
  expect to_settle.contains("B-2")
    and not to_settle.contains("A-1")
    and not to_settle.contains("C-3")
  to_revisit = laptop.press(right)
  expect to_revisit.contains("B-2")
    and to_revisit.contains("C-3")
    and not to_revisit.contains("A-1")
}

test "a screen of any size can be drawn" (columns: u8, rows: u8) {
  var laptop = Laptop("Cy", town())
  laptop.session.resize((Int(columns), Int(rows)))
  laptop.press(down)
}

test "the form stays on a building that no longer belongs in the tab" {
  var laptop = Laptop("Cy", town())
  laptop.press("{right}{right}{down}d1a1u1l1.0 2.0\roDone\r")
  expect laptop.app.selected_record()?.building == "C-3" and laptop.saved(:notes) == "Done"
}

test "a tall dialog doesn't hide that a decision wasn't saved" {
  var laptop = Laptop("Cy", rated(List.filled(8, Damage.light) + [Damage.severe], "Ann"))
  Fs.free_bytes = 0
  expect laptop.press("c4").contains("Not saved")
}

test "the whole of a problem is shown once, whatever is open and however it's scrolled" {
  fill_stick()
  var laptop =
    Laptop("Cy", both(town(), rated(List.filled(20, Damage.light) + [Damage.severe], "Ann")))
  laptop.session.resize(each((50, 12), (80, 24), (250, 12)))
  Fs.free_bytes = 0
  screen =
    laptop.press(each("nZ\r", "u2", "c4", "c{page_down}4", "oGas\r", "lx\r", "xy", "ia", "s", "e"))
  some(:problem(message)) = laptop.app.notice else panic("it didn't work")
  expect without_spaces(screen).count(without_spaces(message)) == 1
}

test "choices that differ only at their ends can be told apart" {
  street = "Yeni Mahalle, Mustafa Kemal Atatürk Bulvarı, Güneş Sitesi, Blok No"
  ann = entered(Survey(), "Ann", "A", [:address("{street} 12")])
  var laptop = Laptop("Cy", both(ann, entered(Survey(), "Bo", "A", [:address("{street} 21")])))
  laptop.session.resize((each(50, 80), 70))
  (_, some(choices)) = laptop.press("c").cut_text("1 Yeni") else panic("there's a first choice")
  (first, some(second)) = choices.cut_text("2 Yeni") else panic("there's a second choice")
  expect first.contains(" 12") and second.contains(" 21")

  for surname in ["garcia", "lopez"] {
    io.save("stick/maria_del_carmen_fernandez_{surname}.json", "")
  }

  files = laptop.press("{escape}i")
  expect files.contains("garcia") and files.contains("lopez")
}

test "buildings are found by part of an ID or an address" {
  var laptop = Laptop("Cy", town())
  laptop.press("/c-\r")
  expect laptop.rows() == ["C-3"]
  laptop.press("/21 OAK\r")
  expect laptop.rows() == ["B-2"]
  expect laptop.press("/zz\rdxh").contains("No buildings") and laptop.app.dialog is none
  laptop.press(escape)
  expect laptop.rows() == ["A-1", "B-2", "C-3"]
}

test "the list tells apart IDs that differ only at their ends" {
  var laptop = Laptop("Ann")
  wide = drawn_rows(laptop.press("nPARCEL-2027-000123\rnPARCEL-2027-000124\rnB-12\r"))
  expect wide.map(row => copy row.cut(' ').0)
    == ["B-12", "PARCEL-2027-000123", "PARCEL-2027-000124"]
  laptop.session.resize((50, 12))
  narrow = drawn_rows(laptop.press(""))
  expect narrow.map(row => copy row.cut(' ').0) == ["B-12", "PAR…000123", "PAR…000124"]
}

// Some letters take two columns, and an accent may be a code of its own.
type Letter = digit(Digit) | hyphen | accented | wide
type Letters = List<Letter> where 1 <= it.size <= 45
type Digit = Int where 0 <= it <= 9

fn letter_text(letter: Letter) -> Text {
  match letter {
    :digit(digit) => "{digit}"
    :hyphen => "-"
    :accented => "Q\u{303}"
    :wide => "町"
  }
}

// The building sorts ahead of the others, which are enough to make the list scroll.
fn check_first_row(letters: [Letter], dispute: Field?, columns: Columns, rows: Rows) {
  typed = letters.map(letter => letter_text(letter))
  id = typed.join("")
  var survey = entered(Survey(), "Ann", id, [:damage(:light), :access(:open), :address("Elm")])
  rivals: List<facts.Fact> = [:damage(:severe), :access(:blocked), :address("Oak")]
  survey = both(survey, entered(Survey(), "Bo", id, rivals.filter(fact => fact.field() == dispute)))
  for number in 0..8 { survey = entered(survey, "Ann", "雨{number}", [:listed]) }

  var laptop = Laptop("Cy", survey)
  laptop.session.resize((columns, rows))
  screen = laptop.press("")
  (row, some(_)) = drawn_rows(screen).join(" ").cut_text("雨0") else panic("the next is in view")
  expect row.contains("settle") == (dispute is not none)

  // What's left of the row is its ID, which has no small letters.
  shown = row.words().filter(word => word.upper_ascii() == word).join("")
  if letters.size <= if columns >= 80 { 20 } else { 10 } { expect shown == id }
  if shown != id {
    (start, some(end)) = shown.cut_text("…") else panic("it shows where the ID was cut")
    expect not start.is_empty() and id.starts_with(start) and id.ends_with(end)
    expect end.ends_with(typed.last_items(6).join(""))
  }

  // The form's title has it too.
  expect screen.lines()[1].contains("{typed.last_items(6).join("")} ")
}

test "a row has its whole ID or both of its ends, and shows a dispute, on any screen" (
  letters: Letters,
  columns: Columns,
  rows: Rows,
) {
  check_first_row(letters, each(none, some(Field.damage), some(Field.address)), columns, rows)
}

test "IDs at the limits are shown on the smallest screens that allow them" {
  letters = List.filled(each(1, 10, 11, 20, 21, 45), each(Letter.digit(7), :accented, :wide))
  check_first_row(letters, each(none, some(Field.access)), each(50, 59, 60, 79, 80), 12)
}

test "on a narrow screen, the form scrolls to who cleared a rating" {
  clear_anns_rating("xy")
  bo_rates("2")
  var base = Laptop("Cy")
  base.session.resize((50, 12))
  expect base.press("{import_all}nNORTH LOT 7A BLOCK 9\r{up}").contains("│NOR…LOCK 9 revisit")
  expect base.press("\t{down}{down}").contains(" Di ")
}

test "the tab that's chosen keeps its count on a narrow screen, and so does To settle" {
  var laptop = with_lookalikes()
  laptop.session.resize((each(50..=60), 12))
  for title in copy laptop.app.tab_titles {
    screen = laptop.press("")
    expect screen.contains(title) and screen.contains("To settle 0")
    laptop.press(right)
  }
}

test "the form stays on a building when an import gives it another ID" {
  _ = join_twins()
  var bo = Laptop("Bo", store.load("Bo.json"))
  bo.press("nB-13\rnA-1\rnB12\r{import_all}")
  expect bo.app.selected_building() == "B-12"
}

test "at 80 by 24, j shows its choices and keys however much there is to compare" {
  var survey = Survey()
  for number in 0..40 {
    survey = entered(survey, "Ann", "U-{number}", [:address("unknown"), :note("Gas. ".repeat(200))])
  }

  var laptop = Laptop("Cy", survey)
  screen = laptop.press("j1j")
  for text in [
    "1 Join", "2 Join", "3 Mark", "0 Separate", "next twin", "type an ID", "escape close",
  ] {
    expect screen.contains(text)
  }
}

test "z puts a rating back, once, and not after a restart" {
  var ann = Laptop("Ann")
  expect ann.press("z").contains("Nothing to undo.")
  expect ann.press("nB-12\rd4d2").contains("Saved the damage of B-12. Press z to undo.")
  form = ann.press("z")
  expect ann.message() == "Put the damage of B-12 back to severe."
  expect form.contains("severe · Ann")
    and form.contains("To settle 0")
    and not form.contains("light")
  ann.press("e")
  expect io.read_text("export/map.geojson").contains(`"damage":"severe"`)
  expect ann.press("h").contains("light · Ann") and ann.struck_out() == ["light"]
  expect ann.press("{escape}z").contains("Nothing to undo.") and ann.saved(:damage) == "severe"

  ann.press("d3")
  var restarted = Laptop("Ann", store.load("Ann.json"))
  expect restarted.press("z").contains("Nothing to undo.")
    and restarted.saved(:damage) == "moderate"
}

test "z brings back a blank, a cleared address and a location that was barely moved" {
  var ann = Laptop("Ann")
  ann.press("nB-1\rt12 Oak St\rl37.500000, 36.900000\ra3e")
  expect not io.read_text("export/revisit.csv").contains("access is missing")
  expect ann.press("z").contains("Put the access of B-1 back to blank.")
  ann.press("e")
  expect io.read_text("export/revisit.csv").contains("access is missing")

  expect ann.press("t{clear_field}").contains("Press z to undo.") and ann.saved(:address) == ""
  expect ann.press("z").contains("Put the address of B-1 back to 12 Oak St.")
  expect ann.saved(:address) == "12 Oak St"
  expect ann.press("l{erase_line}37.500100, 36.900000\r").contains("37.500100")
  expect not ann.press("z").contains("37.500100") and ann.saved(:location) == "37.500000, 36.900000"
}

test "what z brings back has its own author on every laptop, and can be updated quietly" {
  var ann = Laptop("Ann"), bo = Laptop("Bo"), cy = Laptop("Cy")
  bo.press("nB-12\ru1s")
  ann.press("{import_all}u3s")
  expect cy.press(import_all).contains("school · Ann")
  bo.press("{each("", import_all)}u2")
  for form in [ann.press("zs"), cy.press(import_all)] {
    expect form.contains("home · Bo") and form.contains("To settle 0")
    expect not form.contains("school") and not form.contains("home · Ann")
  }

  for form in [bo.press("s{import_all}"), ann.press(import_all), cy.press(import_all)] {
    expect form.contains("business · Bo") and form.contains("To settle 0")
    expect not form.contains("home")
  }
}

test "an undone slip neither takes over a rating nor buries one that was set aside" {
  bo_rates("4")
  var ann = Laptop("Ann"), cy = Laptop("Cy")
  ann.press(import_all)
  if each(true, false) {
    expect ann.press("d1z").contains("severe · Bo")
    expect ann.press("h").contains("(undone) · Ann") and ann.struck_out() == ["undamaged"]
    ann.press("{escape}d0s")
  } else {
    ann.press("d0d1zs")
  }

  form = cy.press("nB-12\rd2{import_all}")
  expect form.contains("severe · Bo") and form.contains("cleared by Ann")
  expect cy.forms(:map) == ["B-12: !light / severe"]
}

test "a slip that's undone on a joined building leaves each rating with its own ID" {
  (anns_keys, anns_rating) = each(("d2", "light"), ("", ""))
  var ann = Laptop("Ann"), bo = Laptop("Bo"), cy = Laptop("Cy")
  ann.press("nB-12\r{anns_keys}s")
  bo.press("nB12\rd5s")
  form = cy.press("{import_all}j1d1z")
  expect form.contains("collapsed · Bo") and form.contains("light · Ann") == (anns_keys != "")
  expect cy.press("j0").contains("To settle 0")
  expect cy.forms(:map) == ["B-12: {anns_rating}", "B12: collapsed"]
}

test "z selects its building after anything that isn't an entry, whatever the tab or search" {
  io.save("stick/bo.json", report.encode(entered(Survey(), "Bo", "D-4", [:use(:home)])))
  var ann = Laptop("Ann")
  ann.press("nC-7\rtElm\rnB-1\rd2d5/C-7\r{import_all}ed{escape}")
  expect ann.app.selected_building() == "C-7"
  ann.press(each("", right, "s", "t\r", "o\r", "nD-4\r", "lx\r{escape}", "x{escape}", "j{escape}"))
  expect ann.press("z").contains("light · Ann") and ann.app.selected_building() == "B-1"
  expect ann.forms() == ["B-1: light", "C-7: Elm", "D-4: home"]
}

test "there's nothing to undo after any other kind of entry" {
  var ann = Laptop("Ann")
  ann.press("nC-7\rnC7\rj1nD-4\rnB-1\roGas\rd2")
  rated = ann.app.survey
  ann.press(
    each(
      "oby the plaza\r",
      "o{clear_field}",
      "nB-2\r",
      "nD-4\rxy",
      "jtD-4\r3",
      "jtD-4\r1",
      "nC7\rj0",
    )
  )
  before = ann.app.survey
  expect before.value != rated.value and not ann.message().contains("undo")
  expect ann.press("z").contains("Nothing to undo.") and store.load("Ann.json") == before.value
  expect ann.app.answers("B-1", :damage) == [:damage(:light)]
}

test "in a dialog, z is a letter or does nothing" {
  fill_stick()
  var laptop = Laptop("Cy", town())
  laptop.press("d5")
  before = laptop.app.survey
  for key in ["n", "t", "l", "o", "/", "d", "a", "u", "c", "j", "i", "h", "x"] {
    laptop.press("nA-1\r{key}z")
    expect laptop.app.dialog is not none and laptop.app.notice is none
    expect laptop.app.typed.ends_with("z") == "ntlo/".contains(key)
    expect laptop.app.survey.value == before.value
    laptop.press(escape)
  }

  laptop.press("oby the plaza\r")
  expect laptop.saved(:notes) == "by the plaza" and laptop.saved(:damage) == "collapsed"
}

test "z brings back what a joined building had under its other ID" {
  var base = Laptop("Base")
  base.press("nB12\ru1nB-12\rj1u3")
  expect base.press("z").contains("Put the use of B-12 back to home.")
  expect base.forms() == ["B-12 = B12: home"] and base.saved(:use) == "home"
}

test "an undo that can't be saved isn't made, and no failed save uses it up" {
  var ann = Laptop("Ann")
  ann.press("nB-1\rd4d2")
  Fs.free_bytes = 0
  expect ann.press(each("z", "d5", "a1", "oGas\r", "nB-2\r", "xy")).contains("Not saved")
  expect ann.press(escape).contains("light · Ann") and ann.saved(:damage) == "light"
  Fs.free_bytes = 1 << 20
  expect ann.press("z").contains("Put the damage of B-1 back to severe.")
  expect ann.saved(:damage) == "severe"
}

test "undoing a settlement brings back every side of the dispute" {
  var laptop = Laptop("Cy", town())
  before = laptop.forms()
  (keys, restored) = each(
    ("c2", "damage of B-2 back to light / severe"),
    ("c3", "damage of B-2 back to light / severe"),
    ("c0", "damage of B-2 back to light / severe"),
    ("nB-2\rt2", "address of B-2 back to 12 Oak St / 21 Oak St"),
  )
  laptop.press("{keys}z")
  expect laptop.app.records.value == records.records_of(town())
  expect laptop.message() == "Put the {restored}. It's disputed." and laptop.forms() == before
  expect laptop.press("c4c1c").contains("nothing to settle")
}

test "undoing a settlement brings back a side that someone had cleared" {
  clear_anns_rating("xy")
  bo_rates("2")
  var base = Laptop("Cy")
  expect base.press("{import_all}c{each(0..=5)}z").contains("cleared by Di")
  expect base.saved(:damage) == "!light / severe"
}

test "z takes no rating out of a dispute that has come in since, and shows the dispute" {
  bo_rates(each("4", "5"))
  var ann = Laptop("Ann")
  ann.press("nC-7\rnB-12\r{each("", "d4")}d2{import_all}/C-7\r")
  before = ann.app.survey
  expect ann.press(each("z", "zz")).contains("DISPUTED: light / ")
  expect ann.message()
    == "Not undone, since the damage of B-12 is now disputed. Press d to settle it."
  expect store.load("Ann.json") == before.value
}

test "z and x don't end a dispute that another window has saved" {
  bo_rates("2")
  var first = Laptop("Ann")
  first.press("nB-12\rd5")
  var second = Laptop("Ann", store.load("Ann.json"))
  second.press(import_all)

  (keys, refusal) = each(("z", "Not undone"), ("xy", "Settle the disputes about B-12"))
  screen = first.press(keys)
  expect screen.contains(refusal) and screen.contains("DISPUTED: light / collapsed")
  for map in [first.forms(:map), second.forms(:map)] { expect map == ["B-12: !light / collapsed"] }

  // The refusal hasn't used up the step, and the dispute may be settled in the other window.
  second.press("c3")
  first.press("z")
  expect first.message().ends_with("The damage of B-12 is now moderate.")
}

test "z works on a disputed field if no rating leaves the dispute" {
  bo_rates("2")
  var di = Laptop("Di", entered(Survey(), "Ann", "B-12", [:damage(:severe)]))
  expect di.press("d0{import_all}").contains("cleared by Di")
  expect di.press("z").contains("severe · Ann") and di.saved(:damage) == "!light / severe"
  expect di.press("a1z").contains("Put the access of B-12 back to blank.")
}

test "z keeps an entry that has come in since, and says what the field has now" {
  (anns, bos, now) = each(
    ("a3", "nB-1\ra1", "access of B-1 is now open."),
    ("a2a3", "nB-1\ra1", "access of B-1 is now open / restricted. It's disputed."),
    ("d4d2", "nB-1\rd2", "damage of B-1 is now light / severe. It's disputed."),
    ("d4d2", "{import_all}d5", "damage of B-1 is now collapsed."),
    ("d2", "{import_all}d5", "damage of B-1 is now collapsed."),
  )
  var ann = Laptop("Ann"), bo = Laptop("Bo")
  ann.press("nB-1\r{anns}s")
  bo.press("{bos}s")
  ann.press("{import_all}z")
  expect ann.message() == "Undid your entry, but kept what has come in since. The {now}"
}

test "each window undoes its own entry, and isn't offered an undo that would be refused" {
  var first = Laptop("Cy", town()), second = Laptop("Cy", town())
  first.press("d5")
  second.press("d4")
  expect second.message() == "Saved the damage of A-1."
  first.press("a3")
  second.press("u3")
  expect first.press("ez").contains("Put the access of A-1 back to open.")
  expect first.saved(:use) == "school"
  expect second.press("z").contains("Put the use of A-1 back to home.")
}

test "z lists a building again, or says that it's no longer listed" {
  var ann = Laptop("Ann"), bo = Laptop("Bo")
  ann.press("nB-1\rsd4")
  bo.press("{import_all}xys")
  ann.press(import_all)
  if each(true, false) {
    expect ann.press("d0").contains("no longer listed") and ann.press("z").contains("severe · Ann")
  } else {
    expect ann.press("z").contains("no longer listed") and ann.forms().is_empty()
    expect ann.message()
      == "Put the damage of B-1 back to blank. It has nothing else, so it isn't listed."
  }
}

test "z follows its building into a join, and leaves the other ID's facts" {
  var base = join_twins(), bo = Laptop("Bo", store.load("Bo.json"))
  bo.press("nA-1\rnB12\ra3{import_all}nA-1\rz")
  expect bo.app.selected_building() == "B-12" and bo.message().ends_with("B-12 is now open.")
  bo.press("s")
  base.press("{import_all}nB12\rj0")
  expect base.forms() == ["A-1: ", "B-12: light, open", "B12: collapsed, home"]
}

test "an undo on a joined building hides nothing once its IDs are apart" {
  var base = join_twins(), cy = Laptop("Cy")
  cy.press("{import_all}j0s")
  outcomes: List<(Text, Text)> = [
    ("u3z{import_all}", "light, open"),
    ("u3{import_all}z", "light, open"),
    ("c3z{import_all}", "light, open"),
    // The separation has put this rating in a dispute, so it isn't undone.
    ("c3{import_all}z", "!light / moderate, open"),
  ]
  (keys, form) = each(outcomes)
  base.press(keys)
  expect base.forms() == ["B-12: {form}", "B12: collapsed, home"]
}

test "an undo that may not have been kept can be tried again" {
  var ann = Laptop("Ann")
  ann.press("nB-1\rd4d2")
  Disk.syncs_before_failure = 1
  expect ann.press("z").contains("may not be kept. Try again.")
  Disk.syncs_before_failure = none
  expect ann.press("z").contains("back to severe.") and ann.saved(:damage) == "severe"
}

test "an undo and another window's rating at the same time both stay" {
  var undoing = Laptop("Cy", town())
  undoing.press("d3")
  shown = copy undoing.app
  notices = simulate(() => tasks.map([true, false], is_undoing => {
    var app = copy shown
    if is_undoing {
      entries.undo_last(edit app)
    } else {
      entries.enter(edit app, "A-1", :damage(:collapsed))
    }

    app.notice
  }))

  held = store.load("Cy.json")
  expect both(held, shown.survey.value) == held
  is_undone = held.observations.any(each => each.is_undo())
  is_rated = held.observations.any(each => each.fact == :damage(:collapsed))
  for at, is_held in [is_undone, is_rated] {
    if notices[at] is some(:done(_)) { expect is_held }
  }

  expect undoing.saved(:damage)
    == if is_rated { "collapsed" } else if is_undone { "light" } else { "moderate" }
}

type Moves = List<(Bool, u8, Bool)> where it.size <= 15

test "whatever two laptops have done, z straight after an entry leaves every form as it was" (
  played: Moves,
  slip: u8,
) {
  var ann = Laptop("Ann", town()), bo = Laptop("Bo", town())
  for (is_ann, move, swaps) in played {
    edit laptop = if is_ann { ann } else { bo }
    laptop.press(moves[move % moves.size] + escape + if swaps { "s{import_all}" } else { "" })
  }

  ann.press("{import_all}n{["A-1", "A1", "B-2"][slip % 3]}\r")
  shown = ann.app.records
  for keys in slips {
    before = ann.app.survey
    ann.press(keys + escape)
    slipped = ann.app.survey
    if slipped.value == before.value { continue }
    ann.press("z")
    expect ann.message().starts_with("Put the ") and ann.app.records.value == shown.value
    expect both(ann.app.survey.value, slipped.value) == store.load("Ann.json")
  }
}

// Ann has added B-1 and B-2, and has B-1 selected. Bo has removed it, and shared that.
fn before_bos_removal() -> Laptop {
  var ann = Laptop("Ann"), bo = Laptop("Bo")
  ann.press("nB-1\rnB-2\rd1s{up}")
  expect bo.press("{import_all}xys").contains("Shared")
  ann
}

test "a building that's no longer listed stays selected, and gets the next rating" {
  var ann = before_bos_removal()
  screen = ann.press(each("d4{import_all}d0", import_all))
  expect ann.app.selected_building() == "B-1" and ann.rows() == ["B-1", "B-2"]
  expect screen.contains("no longer listed") and screen.count("not recorded") == 6
  expect ann.app.tab_titles == ["All 1", "To settle 0", "To revisit 1", "Duplicates 0"]
  expect ann.forms(:map) == ["B-2: undamaged"]
  expect not io.read_text("export/revisit.csv").contains("B-1")

  expect not ann.press("d5").contains("no longer listed")
  expect ann.forms(:map) == ["B-1: collapsed", "B-2: undamaged"]
}

test "an unlisted building keeps its place in the list until I move away" {
  var ann = before_bos_removal()
  screen = ann.press("nA-1\rnB-10\rnB-1\r{import_all}")
  expect drawn_rows(screen).map(row => without_spaces(row))
    == ["A-1revisit", "B-1", "B-2undamagedrevisit", "B-10revisit"]

  leavings: List<(Text, Text)> = [
    (up, "A-1"),
    (down, "B-2"),
    (end_key, "B-10"),
    (right + left, "A-1"),
    ("/-\r", "A-1"),
    ("nB-10\r", "B-10"),
  ]
  (keys, next) = each(leavings)
  expect not ann.press(keys).contains("no longer listed")
  expect ann.rows() == ["A-1", "B-2", "B-10"] and ann.app.selected_building() == next
}

test "an unlisted building has a history but nothing to remove, and my own x leaves no row" {
  var ann = before_bos_removal()
  expect ann.press("{import_all}h").contains("(cleared) · Bo")
  ann.session.resize((50, 12))
  expect ann.press("{escape}x{up}").contains("no longer listed") and ann.app.dialog is none
  ann.press("nB-1\rxy")
  expect ann.rows() == ["B-2"] and ann.app.selected_building() == "B-2"
}

test "the building that was found stays selected when the search ends" {
  var ann = Laptop("Ann")
  ann.press("nB-77\rnB-1\r/B-77\r{each(escape, "/\r")}d5")
  expect ann.rows() == ["B-1", "B-77"] and ann.forms(:map) == ["B-1: ", "B-77: collapsed"]
}

test "if z and another window's import come at the same time, a dispute that was shown stays" {
  _ = store.add_to("stick/bo.json", entered(Survey(), "Bo", "B-12", [:damage(:light)]))
  var laptop = Laptop("Ann")
  entries.enter(edit laptop.app, "B-12", :damage(:collapsed))
  swap.list_sources(edit laptop.app)
  shown = copy laptop.app
  delay = each(0ms, 10ms, 1s)
  saw_dispute = simulate(() => tasks.map([true, false], is_undoing => {
    var app = copy shown
    if is_undoing { _ = tasks.sleep(delay) }
    if is_undoing { entries.undo_last(edit app) } else { swap.import_files(edit app, [0]) }
    app.answers("B-12", :damage).size == 2
  }))

  if saw_dispute.has(true) { expect laptop.saved(:damage) == "!light / collapsed" }
}

type Volunteer = ann | bo | cy

// A volunteer goes to a building and may make a slip there, which they may share before they undo
// it. Then they make a move, and may swap files.
data Visit { by: Volunteer, id: u8, slip: u8?, shares_slip: Bool, move: u8, swaps: Bool }

// Returns what the laptop shows after each visit, with every entry's author and ID, and last what
// a base would show.
fn shown_after(visits: [Visit]) -> List<List<Text>> {
  for file in ["stick", "ann.json", "bo.json", "cy.json", "base.json"] {
    io.remove_tree("./{file}")
  }

  io.make_folders("stick")
  start = entered(town(), "Bo", "A1", [:damage(:collapsed), :use(:school)])
  var laptops = Volunteer.all.map(volunteer => Laptop(volunteer.name, start))
  var shown = List<List<Text>>()
  for visit in visits {
    edit laptop = laptops[Int(visit.by)]
    laptop.press("n{["A-1", "A1", "B-2"][visit.id % 3]}\r")

    // The salts are generated here, so it's the clock that tells a repeated entry from the first.
    _ = tasks.sleep(1m)
    if visit.slip is some(slip) {
      laptop.press(slips[slip % slips.size])
      if laptop.app.dialog is none and laptop.press("").contains("Press z to undo.") {
        laptop.press(if visit.shares_slip { "szs" } else { "z" })
      }
    }

    _ = tasks.sleep(1m)
    laptop.press(escape + if visit.shares_slip { "s" } else { "" })
    move = later_moves[visit.move % later_moves.size]
    laptop.press(move + escape + if visit.swaps { "s{import_all}" } else { "" })
    shown.push(with_authors(edit laptop))
  }

  for edit laptop in laptops { laptop.press("s") }
  var base = Laptop("base")
  base.press("ia")
  shown + [with_authors(edit base)]
}

fn with_authors(edit laptop: Laptop) -> List<Text> {
  laptop.forms() + laptop.app.records.flat_map(
    record => record.shown.map(each => "{each.building}: {each.fact.label()} · {each.stamp.author}")
  )
}

const later_moves: List<Text> = slips + ["d0", "d5", "c1", "xy", "j1", "j2", "j0"]

test "whatever three laptops do afterwards, slips that were undone at once change nothing" (
  visits: [Visit; 10],
) {
  set_time_limit(120s)
  expect shown_after(visits) == shown_after(visits.map(visit => Visit { ..visit, slip: none }))
}

// None of these keys asks for another building.
const keys_that_stay: List<Text> = [
  "d2",
  "d0",
  "a0",
  "u0",
  "l{clear_field}",
  "t{clear_field}",
  "o{clear_field}",
  "oGas\r",
  "j1",
  "j2",
  "j3",
  "j0",
  "jtC-3\r2",
  "ia",
  "s",
  "e",
  "h",
  "",
  "/",
  "/\r",
  "n",
  "x",
]

// What Bo or Ann's second window does, where Ann then looks, and what she presses there.
data Turn { is_bo: Bool, removes: Bool, move: u8, look: u8?, keys: u8 }
type Turns = List<Turn> where it.size <= 12

test "whatever others do, the form stays on the building that I chose" (turns: Turns) {
  var ann = Laptop("Ann", town()), window = Laptop("Ann", town()), bo = Laptop("Bo", town())
  looks: List<Text> = [up, down, right, "/B\r", "/C\r", "nA1\r", "nC-3\r"]
  for turn in turns {
    if turn.look is some(look) { ann.press(looks[look % looks.size]) }
    chosen = ann.app.selected_building() else continue
    edit other = if turn.is_bo { bo } else { window }
    move = if turn.removes { "xy" } else { moves[turn.move % moves.size][..] }
    other.press("s{import_all}n{chosen}\r{move}{escape}s")

    ann.press(keys_that_stay[turn.keys % keys_that_stay.size] + escape)
    building = Text(ann.app.joins.name(chosen))
    expect ann.press("d").lower_ascii().contains("damage of {building.lower_ascii()} ")
    expect ann.press(escape).contains("no longer listed") == (ann.app.record_of(chosen) is none)
    expect ann.rows()[ann.app.selected] == building
  }
}
