// These tests run the real main on a fake terminal. Time is simulated, so waiting takes no time.
import sockets { FakeSignals }
import system { FakeDisk, FakeEnv, FakeLog, FakeStdin, FakeStdout }
import unix { FakeTerminal }
import ./helpers { entered }
import ./records { Record, records_of }
import ./survey { Survey }

with Env = FakeEnv { vars: Map(), arguments: ["ann.json", "--name", "Ann", "--swap", "stick"] },
  Fs, Disk, FileInfo, FileControl = FakeDisk.new(),
  Log = FakeLog.new(),
  Signals = FakeSignals.new(),
  Stdin = FakeStdin { input: [], stays_open: true },
  Stdout, Console = FakeStdout.new(),
  Terminal = FakeTerminal.new()

test "q quits, and the terminal is put back" {
  // If the q were lost, the program would rightly keep running.
  run_as_written()
  Stdin.after(2s, "q")
  expect main() == 0 and Terminal.mode is :normal
  expect Stdout.out.contains("No buildings")
}

test "Ctrl-C isn't a success" {
  run_as_written()
  Stdin.after(1s, "\x03")
  expect main() == 130
}

test "the terminal is put back after SIGTERM" {
  run_as_written()  // If the signal were lost, the program would rightly keep running.
  Signals.after(1s, :term)
  _ = main()
  expect Terminal.mode is :normal and Signals.exit_signal == :term
}

test "it says so if there's no terminal" {
  Terminal.attached = false
  expect main() == 1 and Log.lines.any(line => line.contains("can't use the terminal"))
}

test "a file that isn't a report is left alone" {
  Fs.files["ann.json"] = copy "shopping list".bytes
  Stdin.after(1s, "q")
  expect main() == 1 and Fs.files["ann.json"] == "shopping list"
  expect Log.lines.any(line => line.contains("isn't a report"))
}

test "a blank name or a missing swap folder is refused, and makes no file" {
  mistakes: List<(List<Text>, Text)> = [
    (["ann.json", "--name", " ", "--swap", "stick"], "--name: can't be blank"),
    (["ann.json", "--name", "", "--swap", "stick"], "--name: can't be blank"),
    (["ann.json", "--name", "Ann"], "--swap is needed"),
  ]
  (arguments, problem) = each(mistakes)
  Env.arguments = arguments
  expect main() == 2 and Log.lines == ["damage-form: {problem} (see --help)"]
  expect Stdout.out.is_empty() and Fs.files.is_empty()
}

const alt = "\x1b"
const escape = "\x1b"
const down = "\x1b[B"
const home = "\x1b[H"

// Runs the program, with a pause after each group of keys, and returns the records that it saved.
fn type_in(groups: [Text]) -> List<Record> {
  run_as_written()  // Keys that were lost or cut in two would rightly mean something else.
  for at, keys in groups { Stdin.after(1s * (at + 1), keys) }
  Stdin.after(1s * (groups.size + 1), "q")
  expect main() == 0
  records_of(store.load("ann.json"))
}

test "correcting a typo with Alt changes only the text" {
  saved = type_in([
    "nB-1\rd5t13 Oak St\r",
    "t{home}{alt}d",
    "12\r",
    "oRear exti{alt}\x7f",
    "exit stairway\r",
  ])
  expect saved.map(record => record.answer_text(:damage)) == ["collapsed"]
  expect saved[0].answer_text(:address) == "12 Oak St"
  expect saved[0].answers(:notes) == [:note("Rear exit stairway")]
  expect not io.exists("export")
}

test "Alt-B leaves the dialogs of n and / open, and Esc alone closes them" {
  saved = type_in(["nB-1\r", "{each("n", "/")}{alt}b", "d5", escape, "u1"])
  expect saved.map(record => record.answer_text(:damage) + record.answer_text(:use)) == ["home"]
}

// Returns every way that a terminal sends a key with Alt.
fn keys_with_alt() -> List<Text> {
  var all = List.filled_by(128, code => "{alt}{Char(u8(code))}")
  all.push("{alt}ş")

  // The arrows, End, Home and Shift-Tab, and then Insert, Delete, Page Up and Page Down.
  for letter in "ABCDFHZ".chars { all.append(["\x1b[1;3{letter}", "{alt}\x1b[{letter}"]) }
  for number in [2, 3, 5, 6] { all.append(["\x1b[{number};3~", "{alt}\x1b[{number}~"]) }
  all
}

test "wherever a key is pressed with Alt, the keys after it do what they would have done" {
  set_time_limit(120s)

  // These are the keys before it, the keys after it, and what they enter.
  places: List<(Text, Text, Text)> = [
    ("", "d5", "B: collapsed"),
    ("d", "5", "B: collapsed"),
    ("t", "Oak\r", "B: Oak"),
    ("o", "exit\r", "B: exit"),
    ("n", "D\r", "D: listed"),
    ("/", "C\rd5", "C: collapsed"),
    ("j", "tA\r3", "B: marked B different from A"),
    ("jt", "A\r3", "B: marked B different from A"),
    ("jtA\r", "3", "B: marked B different from A"),
    ("x", "d5", ""),
    ("h", "d5", ""),
    ("i", "d5", ""),
  ]
  (before, after, expected) = each(places)
  var listed = Survey()
  for id in ["A", "B", "C"] { listed = entered(listed, "Bo", id, [:listed]) }
  io.make_folders("stick")
  _ = store.add_to("ann.json", listed)
  _ = store.add_to("stick/bo.json", entered(listed, "Bo", "E", [:listed]))

  _ = type_in([down + before, each(keys_with_alt()), after, escape])
  added = store.load("ann.json").observations.filter(each => not listed.observations.has(each))
  expect added.map(each => "{each.building}: {each.fact.label()}").join(", ") == expected
  expect Fs.files.keys().sorted() == ["ann.json", "stick/bo.json"]
}
