// Seeing a dispute and settling it.
import ../facts { Damage }
import ../helpers { both, with_entries }
import ../observations { Stamp }
import ../records { records_of }
import ../store
import ../survey { Survey }
import ./key_codes { down, escape, import_all, moves }
import ./laptop { Laptop, disk_with_stick }
import ./setups { fill_stick, town }

with Fs, Disk, FileInfo, FileControl = disk_with_stick()

test "the form shows both sides of a dispute, and who saw what" {
  var laptop = Laptop("Cy", town())
  screen = laptop.press(down)
  expect screen.contains("Damage   DISPUTED")
  expect screen.contains("light · Ann") and screen.contains("severe · Bo")
  expect not screen.contains("moderate")
}

test "a coordinator sees both observations, and settles one dispute after another" {
  var laptop = Laptop("Cy", town())
  screen = laptop.press("c")
  expect screen.contains("Settle the damage of B-2")
    and screen.count("had seen moderate (Ann)") == 2
  expect screen.contains("light · Ann · laptop's") and screen.contains("severe · Bo · laptop's")

  expect laptop.press("4c").contains("Settle the address of B-2")
  expect laptop.press("2c").contains("nothing to settle")
  expect laptop.saved(:damage) == "severe" and laptop.saved(:address) == "21 Oak St"
}

test "a dispute can be settled by an answer that neither side gave" {
  var laptop = Laptop("Cy", town())
  laptop.press("c3ct12a Oak St\r")
  expect laptop.saved(:damage) == "moderate" and laptop.saved(:address) == "12a Oak St"
}

test "a number settles for the same answer whatever the clocks said" (clocks: [Moment; 3]) {
  addresses: List<Text> = ["1 Ash St", "2 Elm St", "3 Oak St"]
  var survey = Survey()
  for number, address in addresses {
    stamp = Stamp { author: "Ann", clock: "{clocks[number]}", salt: 0 }
    survey = both(survey, with_entries(Survey(), "B-1", [:address(address)], stamp))
  }

  for number, address in addresses {
    var laptop = Laptop("Cy{number}", survey)
    expect laptop.press("c").contains("{number + 1} {address}")
    laptop.press("{number + 1}")
    expect laptop.saved(:address) == address
  }
}

test "a disputed field can't be edited without seeing the dispute" {
  var laptop = Laptop("Cy", town())
  expect laptop.press("{down}t").contains("Settle the address")
  expect laptop.press("{escape}d").contains("Settle the damage")
}

test "Enter and Escape settle nothing" {
  var laptop = Laptop("Cy", town())
  laptop.press("c\r {escape}tt\r")
  expect laptop.app.dialog is none and laptop.app.survey.value == town()
}

test "the search for a dispute goes round to the top" {
  var laptop = Laptop("Cy", town())
  expect laptop.press("{down}{down}c").contains("Settle the damage of B-2")
}

test "whatever keys are pressed, a disputed rating goes only while the dispute is shown" (
  choices: List<u8>,
) {
  fill_stick()
  var laptop = Laptop("Cy", town())
  var screen = laptop.press(down)
  for choice in choices.first_items(60) {
    disputed = laptop.app.records.filter(record => record.is_disputed(:damage))
    was_shown = copy screen
    events = laptop.session.active_events()
    laptop.session.send_event(events[choice % events.size])
    screen = laptop.press("")
    for before in disputed {
      after = before.ids().flat_map(id => laptop.app.record_of(id)?.answers(:damage) else [])
      if before.answers(:damage).all(rating => after.has(rating)) { continue }

      expect was_shown.contains("Settle the damage of {before.building}")
      expect was_shown.contains("DISPUTED: {before.answer_text(:damage)}")
    }
  }
}

test "whatever another window has saved, a rating leaves the file's dispute only by d, c or j" {
  set_time_limit(120s)
  var bo = Laptop("Bo", town())
  bo.press("d5nA1\rd1s")
  var first = Laptop("Ann", town())
  first.press(each("d4", "d0", "a3", "nA1\rj2d3"))
  var second = Laptop("Ann", each(town(), store.load("Ann.json")))
  second.press(each("d1", "ia", "{import_all}j1", "{import_all}j0", "nA1\rd2j1"))
  disputed = records_of(store.load("Ann.json")).filter(each => each.is_disputed(:damage))

  first.press(each(moves.filter(keys => not "dcj".has(keys[0]))))
  after = records_of(store.load("Ann.json"))
  for before in disputed {
    ratings = after.first_where(each => each.building == before.building)?.answers(:damage) else []
    expect before.answers(:damage).all(rating => ratings.has(rating))
  }
}
