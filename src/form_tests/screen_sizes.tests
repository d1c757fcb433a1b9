// What has to stay in view, on screens of every size.
import io
import ../facts { Damage, Fact, Field }
import ../helpers { both, entered }
import ../survey { Survey }
import ./key_codes { down, escape, import_all, page_down, right, up }
import ./laptop { Laptop, disk_with_stick, drawn_rows, without_spaces }
import ./setups { bo_rates, clear_anns_rating, fill_stick, rated, town, with_lookalikes }

with Fs, Disk, FileInfo, FileControl = disk_with_stick()

type Columns = Int where 50 <= it <= 250

type Rows = Int where 12 <= it <= 70

type Ratings = List<Damage> where 2 <= it.size <= 30

// Some letters take two columns, and an accent may be a code of its own.
type Letter = digit(Digit) | hyphen | accented | wide

type Letters = List<Letter> where 1 <= it.size <= 45

type Digit = Int where 0 <= it <= 9

fn letter_text(letter: Letter) -> Text {
  match letter {
    :digit(digit) => "{digit}"
    :hyphen => "-"
    :accented => "Q\u{303}"
    :wide => "町"
  }
}

// The building sorts ahead of the others, which are enough to make the list scroll.
fn check_first_row(letters: [Letter], dispute: Field?, columns: Columns, rows: Rows) {
  typed = letters.map(letter => letter_text(letter))
  id = typed.join("")
  var survey = entered(Survey(), "Ann", id, [:damage(:light), :access(:open), :address("Elm")])
  rivals: List<Fact> = [:damage(:severe), :access(:blocked), :address("Oak")]
  survey = both(survey, entered(Survey(), "Bo", id, rivals.filter(fact => fact.field() == dispute)))
  for number in 0..8 { survey = entered(survey, "Ann", "雨{number}", [:listed]) }

  var laptop = Laptop("Cy", survey)
  laptop.session.resize((columns, rows))
  screen = laptop.press("")
  (row, some(_)) = drawn_rows(screen).join(" ").cut_text("雨0") else panic("the next is in view")
  expect row.contains("settle") == (dispute is not none)

  // What's left of the row is its ID, which has no small letters.
  shown = row.words().filter(word => word.upper_ascii() == word).join("")
  if letters.size <= if columns >= 80 { 20 } else { 10 } { expect shown == id }
  if shown != id {
    (start, some(end)) = shown.cut_text("…") else panic("it shows where the ID was cut")
    expect not start.is_empty() and id.starts_with(start) and id.ends_with(end)
    expect end.ends_with(typed.last_items(6).join(""))
  }

  // The form's title has it too.
  expect screen.lines()[1].contains("{typed.last_items(6).join("")} ")
}

test "a screen of any size can be drawn" (columns: u8, rows: u8) {
  var laptop = Laptop("Cy", town())
  laptop.session.resize((Int(columns), Int(rows)))
  laptop.press(down)
}

test "the tab that's chosen keeps its count on a narrow screen, and so does To settle" {
  var laptop = with_lookalikes()
  laptop.session.resize((each(50..=60), 12))
  for title in copy laptop.app.tab_titles {
    screen = laptop.press("")
    expect screen.contains(title) and screen.contains("To settle 0")
    laptop.press(right)
  }
}

test "the list tells apart IDs that differ only at their ends" {
  var laptop = Laptop("Ann")
  wide = drawn_rows(laptop.press("nPARCEL-2027-000123\rnPARCEL-2027-000124\rnB-12\r"))
  expect wide.map(row => copy row.cut(' ').0)
    == ["B-12", "PARCEL-2027-000123", "PARCEL-2027-000124"]
  laptop.session.resize((50, 12))
  narrow = drawn_rows(laptop.press(""))
  expect narrow.map(row => copy row.cut(' ').0) == ["B-12", "PAR…000123", "PAR…000124"]
}

test "a row has its whole ID or both of its ends, and shows a dispute, on any screen" (
  letters: Letters,
  columns: Columns,
  rows: Rows,
) {
  check_first_row(letters, each(none, some(Field.damage), some(Field.address)), columns, rows)
}

test "IDs at the limits are shown on the smallest screens that allow them" {
  letters = List.filled(each(1, 10, 11, 20, 21, 45), each(Letter.digit(7), :accented, :wide))
  check_first_row(letters, each(none, some(Field.access)), each(50, 59, 60, 79, 80), 12)
}

test "many who agree don't push the one who differs off the screen" {
  var laptop = Laptop("Cy", rated(List.filled(24, Damage.light) + [Damage.severe], "Ann"))
  expect laptop.press("").contains("Damage   DISPUTED: light / severe")
  settling = laptop.press("c")
  expect settling.contains("Settle the damage") and settling.contains("DISPUTED: light / severe")
}

test "every rating in a dispute is on the form, above the choices and in the exports" (
  ratings: Ratings,
  name_length: u8,
  columns: Columns,
  rows: Rows,
) {
  sides = Damage.all.filter(rating => ratings.has(rating))
  var laptop = Laptop("Cy", rated(ratings, "N".repeat(name_length)))
  laptop.session.resize((columns, rows))
  form = laptop.press("")
  expect Damage.all.filter(rating => form.contains(rating.name)) == sides
  expect form.contains("DISPUTED") == (sides.size > 1)
  if sides.size == 1 { return }

  (heading, some(_)) = laptop.press("c").cut_text("These were") else panic("it asks which is right")
  expect Damage.all.filter(rating => heading.contains(rating.name)) == sides

  laptop.press("{escape}e")
  for file in ["map.geojson", "revisit.csv"] {
    exported = io.read_text("export/{file}")
    expect exported.contains("DISPUTED: " + sides.map(rating => rating.name).join(" / "))
  }
}

test "at 80 by 24, a rating's choices and keys stay in view while its observations scroll" {
  var laptop =
    Laptop("Cy", rated(List.filled(each(1, 25, 60), Damage.light) + [Damage.severe], "Ann"))
  for keys in ["c", down.repeat(60)] {
    screen = laptop.press(keys)
    for number, rating in Damage.all { expect screen.contains("{number + 1} {rating.name}") }
    expect screen.contains("0 clear the field") and screen.contains("escape close")
    expect screen.contains("DISPUTED: light / severe")
  }

  (_, some(observations)) = laptop.press("").cut_text("Which is right?") else panic("it asks")
  expect observations.contains("│ severe · Ann")
}

test "on a narrow screen, the form scrolls to who cleared a rating" {
  clear_anns_rating("xy")
  bo_rates("2")
  var base = Laptop("Cy")
  base.session.resize((50, 12))
  expect base.press("{import_all}nNORTH LOT 7A BLOCK 9\r{up}").contains("│NOR…LOCK 9 revisit")
  expect base.press("\t{down}{down}").contains(" Di ")
}

test "choices that differ only at their ends can be told apart" {
  street = "Yeni Mahalle, Mustafa Kemal Atatürk Bulvarı, Güneş Sitesi, Blok No"
  ann = entered(Survey(), "Ann", "A", [:address("{street} 12")])
  var laptop = Laptop("Cy", both(ann, entered(Survey(), "Bo", "A", [:address("{street} 21")])))
  laptop.session.resize((each(50, 80), 70))
  (_, some(choices)) = laptop.press("c").cut_text("1 Yeni") else panic("there's a first choice")
  (first, some(second)) = choices.cut_text("2 Yeni") else panic("there's a second choice")
  expect first.contains(" 12") and second.contains(" 21")

  for surname in ["garcia", "lopez"] {
    io.save("stick/maria_del_carmen_fernandez_{surname}.json", "")
  }

  files = laptop.press("{escape}i")
  expect files.contains("garcia") and files.contains("lopez")
}

test "at 80 by 24, j shows its choices and keys however much there is to compare" {
  var survey = Survey()
  for number in 0..40 {
    survey = entered(survey, "Ann", "U-{number}", [:address("unknown"), :note("Gas. ".repeat(200))])
  }

  var laptop = Laptop("Cy", survey)
  screen = laptop.press("j1j")
  for text in [
    "1 Join", "2 Join", "3 Mark", "0 Separate", "next twin", "type an ID", "escape close",
  ] {
    expect screen.contains(text)
  }
}

test "a tall dialog doesn't hide that a decision wasn't saved" {
  var laptop = Laptop("Cy", rated(List.filled(8, Damage.light) + [Damage.severe], "Ann"))
  Fs.free_bytes = 0
  expect laptop.press("c4").contains("Not saved")
}

test "the whole of a problem is shown once, whatever is open and however it's scrolled" {
  fill_stick()
  var laptop =
    Laptop("Cy", both(town(), rated(List.filled(20, Damage.light) + [Damage.severe], "Ann")))
  laptop.session.resize(each((50, 12), (80, 24), (250, 12)))
  Fs.free_bytes = 0
  screen =
    laptop.press(each("nZ\r", "u2", "c4", "c{page_down}4", "oGas\r", "lx\r", "xy", "ia", "s", "e"))
  some(:problem(message)) = laptop.app.notice else panic("it didn't work")
  expect without_spaces(screen).count(without_spaces(message)) == 1
}
