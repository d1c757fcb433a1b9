// A Session runs the view with no terminal.
import system { FakeDisk }
import ./app { Setup }
import ./helpers { at, both, entered }
import ./survey { Survey }

with Fs, Disk, FileInfo, FileControl = FakeDisk.new()

const down = "\x1b[B"
const right = "\x1b[C"

type Laptop { app: App, session: ui.Session }

fn Laptop.new(author: Str, survey: Survey = Survey()) -> Laptop {
  setup = Setup { author, file: "./{author}.json" }
  Laptop { app: App(setup, survey), session: ui.Session.new((80, 24)) }
}

// Types the keys, and returns the text on the screen.
fn Laptop.press(edit self, keys: Str) -> ignorable Text {
  @session.send_keys(keys, uses_alt: false)
  @session.render((edit provider) => with ui.View = edit provider { show(edit @app) }).text()
}

// A-1 is complete, B-2 has disputes about its damage and address, and C-3 is only listed.
fn town() -> Survey {
  var ann =
    entered(Survey(), "Ann", "A-1", [:damage(:light), :access(:open), :use(:home), at("1.5 2.5")])
  ann = entered(ann, "Ann", "B-2", [:damage(:moderate)])
  bo = entered(ann, "Bo", "B-2", [:damage(:severe), :address("21 Oak St"), :note("Smell of gas")])
  ann = entered(ann, "Ann", "B-2", [:damage(:light), :address("12 Oak St")])
  both(entered(ann, "Ann", "C-3", [:listed]), bo)
}

test "the form shows both sides of a dispute, and who saw what" {
  var laptop = Laptop("Cy", town())
  screen = laptop.press(down)
  expect screen.contains("Damage   DISPUTED")
  expect screen.contains("light · Ann") and screen.contains("severe · Bo")
  expect not screen.contains("moderate")
}

test "the tabs count and list the buildings to settle and to revisit" {
  var laptop = Laptop("Cy", town())
  expect laptop.app.tab_titles == ["All 3", "To settle 1", "To revisit 2"]
  to_settle = laptop.press(right)
  expect to_settle.contains("B-2")
    and not to_settle.contains("A-1")
    and not to_settle.contains("C-3")
  to_revisit = laptop.press(right)
  expect to_revisit.contains("B-2")
    and to_revisit.contains("C-3")
    and not to_revisit.contains("A-1")
}

test "a screen of any size can be drawn" (columns: u8, rows: u8) {
  var laptop = Laptop("Cy", town())
  laptop.session.resize((Int(columns), Int(rows)))
  laptop.press(down)
}
