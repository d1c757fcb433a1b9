// Each entry is in the laptop's file before it's shown, or the form says that it isn't.
import ../helpers { both }
import ../store
import ./key_codes { up }
import ./laptop { Laptop, disk_with_stick }
import ./setups { fill_stick, town }

with Fs, Disk, FileInfo, FileControl = disk_with_stick()

test "an entry that can't be saved isn't shown as made, and can be tried again" {
  var laptop = Laptop("Cy", town())
  Fs.free_bytes = 0
  expect laptop.press("oGas\r").contains("Not saved") and laptop.app.survey.value == town()
  Fs.free_bytes = 1 << 20
  laptop.press("\r")
  expect laptop.saved(:notes) == "Gas"
}

test "an entry that reached the file isn't called unsaved" {
  var laptop = Laptop("Cy", store.add_to("Cy.json", town()))
  Disk.syncs_before_failure = 1
  screen = laptop.press("d5")
  expect laptop.saved(:damage) == "collapsed" and not screen.contains("Not saved")
  expect screen.contains("may not be kept. Try again.")
  Disk.syncs_before_failure = none
  expect laptop.press("5").contains("Saved") and laptop.saved(:damage) == "collapsed"
}

test "wherever the disk fails, what the form says of a file is true" {
  fill_stick()
  var laptop = Laptop("Cy", store.add_to("Cy.json", town()))
  (keys, path) = each(("d5", "Cy.json"), ("ia", "Cy.json"), ("s", "stick/cy.json"))
  before = copy Fs.files.get(path)
  Disk.failing_changes = [each(0..12)]
  laptop.press(keys)
  has_changed = Fs.files.get(path) != before
  match laptop.app.notice else panic("it says what happened") {
    :done(_) => expect has_changed
    :problem(message) => if message.starts_with("Not ") { expect not has_changed }
  }
}

test "an entry doesn't replace what another window saved unseen" {
  var first = Laptop("Ann"), second = Laptop("Ann")
  first.press("nA\r")
  second.press("nB\r{up}")
  first.press("d2")
  expect second.press("d4").contains("DISPUTED") and second.saved(:damage) == "!light / severe"
}

test "whatever the form showed is still there after a power cut" {
  fill_stick()
  var laptop = Laptop("Cy", store.add_to("Cy.json", town()))
  cut_after = each(0..=24)
  Disk.power_loss_after = cut_after
  laptop.press(each("d5", "c4", "xy", "ia"))
  was_made = laptop.app.survey.value != town()
  if cut_after == 0 or cut_after == 24 { expect was_made == (cut_after == 24) }

  Disk.restart(each(0..3))
  held = store.load("Cy.json")
  expect both(held, laptop.app.survey.value) == held
}

test "whatever keys are pressed, the screen matches the file and nothing is lost" (
  choices: List<u8>,
) {
  fill_stick()
  var laptop = Laptop("Cy", store.add_to("Cy.json", town()))
  laptop.press("")
  for choice in choices.first_items(60) {
    before = laptop.app.survey
    events = laptop.session.active_events()
    laptop.session.send_event(events[choice % events.size])
    laptop.press("")
    expect laptop.app.survey.value == store.load("Cy.json")
    expect before.observations.all(observation => laptop.app.survey.observations.has(observation))
  }
}
