// These tests run the real main on a fake terminal. Time is simulated, so waiting takes no time.
import sockets { FakeSignals }
import system { FakeDisk, FakeEnv, FakeLog, FakeStdin, FakeStdout }
import unix { FakeTerminal }
import ./records { Record, records_of }

with Env = FakeEnv { vars: Map(), arguments: ["ann.json", "--name", "Ann", "--swap", "stick"] },
  Fs, Disk, FileInfo, FileControl = FakeDisk.new(),
  Log = FakeLog.new(),
  Signals = FakeSignals.new(),
  Stdin = FakeStdin { input: [], stays_open: true },
  Stdout, Console = FakeStdout.new(),
  Terminal = FakeTerminal.new()

test "q quits, and the terminal is put back" {
  // If the q were lost, the program would rightly keep running.
  run_as_written()
  Stdin.after(2s, "q")
  expect main() == 0 and Terminal.mode is :normal
  expect Stdout.out.contains("No buildings")
}

test "Ctrl-C isn't a success" {
  run_as_written()
  Stdin.after(1s, "\x03")
  expect main() == 130
}

test "the terminal is put back after SIGTERM" {
  run_as_written()  // If the signal were lost, the program would rightly keep running.
  Signals.after(1s, :term)
  _ = main()
  expect Terminal.mode is :normal and Signals.exit_signal == :term
}

test "it says so if there's no terminal" {
  Terminal.attached = false
  expect main() == 1 and Log.lines.any(line => line.contains("can't use the terminal"))
}

test "a file that isn't a report is left alone" {
  Fs.files["ann.json"] = copy "shopping list".bytes
  Stdin.after(1s, "q")
  expect main() == 1 and Fs.files["ann.json"] == "shopping list"
  expect Log.lines.any(line => line.contains("isn't a report"))
}

const alt = "\x1b"
const escape = "\x1b"
const home = "\x1b[H"

// Runs the program, with a pause after each group of keys, and returns the records that it saved.
fn type_in(groups: [Text]) -> List<Record> {
  run_as_written()  // Keys that were lost or cut in two would rightly mean something else.
  for at, keys in groups { Stdin.after(1s * (at + 1), keys) }
  Stdin.after(1s * (groups.size + 1), "q")
  expect main() == 0
  records_of(store.load("ann.json"))
}

test "correcting a typo with Alt changes only the text" {
  saved = type_in([
    "nB-1\rd5t13 Oak St\r",
    "t{home}{alt}d",
    "12\r",
    "oRear exti{alt}\x7f",
    "exit stairway\r",
  ])
  expect saved.map(record => record.answer_text(:damage)) == ["collapsed"]
  expect saved[0].answer_text(:address) == "12 Oak St"
  expect saved[0].answers(:notes) == [:note("Rear exit stairway")]
  expect not io.exists("export")
}

test "Alt-B leaves the dialogs of n and / open, and Esc alone closes them" {
  saved = type_in(["nB-1\r", "{each("n", "/")}{alt}b", "d5", escape, "u1"])
  expect saved.map(record => record.answer_text(:damage) + record.answer_text(:use)) == ["home"]
}
