// Undoing a slip with z.
import io
import sim
import tasks
import ../entries
import ../facts { Damage }
import ../helpers { both, entered }
import ../records { records_of }
import ../report
import ../store
import ../survey { Survey }
import ../swap
import ./key_codes { clear_field, erase_line, escape, import_all, right }
import ./laptop { Laptop, disk_with_stick, has_in_order, revisit_column }
import ./setups { bo_rates, clear_anns_rating, fill_stick, join_twins, town }

with Fs, Disk, FileInfo, FileControl = disk_with_stick()

test "z puts a rating back, once, and not after a restart" {
  var ann = Laptop("Ann")
  expect ann.press("z").contains("Nothing to undo.")
  expect ann.press("nB-12\rd4d2").contains("Saved the damage of B-12. Press z to undo.")
  form = ann.press("z")
  expect ann.message() == "Put the damage of B-12 back to severe."
  expect form.contains("severe · Ann")
    and form.contains("To settle 0")
    and not form.contains("light")
  ann.press("e")
  expect io.read_text("export/map.geojson").contains(`"damage":"severe"`)
  expect ann.press("h").contains("light · Ann") and ann.struck_out() == ["light"]
  expect ann.press("{escape}z").contains("Nothing to undo.") and ann.saved(:damage) == "severe"

  ann.press("d3")
  var restarted = Laptop("Ann", store.load("Ann.json"))
  expect restarted.press("z").contains("Nothing to undo.")
    and restarted.saved(:damage) == "moderate"
}

test "z brings back a blank, a cleared address and a location that was barely moved" {
  var ann = Laptop("Ann")
  ann.press("nB-1\rt12 Oak St\rl37.500000, 36.900000\ra3e")
  expect not io.read_text("export/revisit.csv").contains("access is missing")
  expect ann.press("z").contains("Put the access of B-1 back to blank.")
  ann.press("e")
  expect io.read_text("export/revisit.csv").contains("access is missing")

  expect ann.press("t{clear_field}").contains("Press z to undo.") and ann.saved(:address) == ""
  expect ann.press("z").contains("Put the address of B-1 back to 12 Oak St.")
  expect ann.saved(:address) == "12 Oak St"
  expect ann.press("l{erase_line}37.500100, 36.900000\r").contains("37.500100")
  expect not ann.press("z").contains("37.500100") and ann.saved(:location) == "37.500000, 36.900000"
}

test "the history has the undo, then its slip, and then what came before" {
  bo_rates("4")
  var ann = Laptop("Ann")
  expect has_in_order(ann.press("{import_all}d1zh"), [
    "│ Damage",
    "(undone) · Ann",
    "undid undamaged (Ann)",
    "undamaged · Ann",
    "had seen severe (Bo)",
    "severe · Bo",
  ])
}

test "z selects its building after anything that isn't an entry, whatever the tab or search" {
  io.save("stick/bo.json", report.encode(entered(Survey(), "Bo", "D-4", [:use(:home)])))
  var ann = Laptop("Ann")
  ann.press("nC-7\rtElm\rnB-1\rd2d5/C-7\r{import_all}ed{escape}")
  expect ann.app.selected_building() == "C-7"
  ann.press(each("", right, "s", "t\r", "o\r", "nD-4\r", "lx\r{escape}", "x{escape}", "j{escape}"))
  expect ann.press("z").contains("light · Ann") and ann.app.selected_building() == "B-1"
  expect ann.forms() == ["B-1: light", "C-7: Elm", "D-4: home"]
}

test "there's nothing to undo after any other kind of entry" {
  var ann = Laptop("Ann")
  ann.press("nC-7\rnC7\rj1nD-4\rnB-1\roGas\rd2")
  rated = ann.app.survey
  ann.press(
    each(
      "oby the plaza\r",
      "o{clear_field}",
      "nB-2\r",
      "nD-4\rxy",
      "jtD-4\r3",
      "jtD-4\r1",
      "nC7\rj0",
    )
  )
  before = ann.app.survey
  expect before.value != rated.value and not ann.message().contains("undo")
  expect ann.press("z").contains("Nothing to undo.") and store.load("Ann.json") == before.value
  expect ann.app.answers("B-1", :damage) == [:damage(:light)]
}

test "in a dialog, z is a letter or does nothing" {
  fill_stick()
  var laptop = Laptop("Cy", town())
  laptop.press("d5")
  before = laptop.app.survey
  for key in ["n", "t", "l", "o", "/", "d", "a", "u", "c", "j", "i", "h", "x"] {
    laptop.press("nA-1\r{key}z")
    expect laptop.app.dialog is not none and laptop.app.notice is none
    expect laptop.app.typed.ends_with("z") == "ntlo/".contains(key)
    expect laptop.app.survey.value == before.value
    laptop.press(escape)
  }

  laptop.press("oby the plaza\r")
  expect laptop.saved(:notes) == "by the plaza" and laptop.saved(:damage) == "collapsed"
}

test "undoing a settlement brings back every side of the dispute" {
  var laptop = Laptop("Cy", town())
  before = laptop.forms()
  (keys, restored) = each(
    ("c2", "damage of B-2 back to light / severe"),
    ("c3", "damage of B-2 back to light / severe"),
    ("c0", "damage of B-2 back to light / severe"),
    ("nB-2\rt2", "address of B-2 back to 12 Oak St / 21 Oak St"),
  )
  laptop.press("{keys}z")
  expect laptop.app.records.value == records_of(town())
  expect laptop.message() == "Put the {restored}. It's disputed." and laptop.forms() == before
  expect laptop.press("c4c1c").contains("nothing to settle")
}

test "undoing a settlement brings back a side that someone had cleared" {
  clear_anns_rating("xy")
  bo_rates("2")
  var base = Laptop("Cy")
  expect base.press("{import_all}c{each(0..=5)}z").contains("cleared by Di")
  expect base.saved(:damage) == "!light / severe"
}

test "undoing a settled location takes it out of revisit.csv again" {
  var ann = Laptop("Ann"), bo = Laptop("Bo")
  ann.press("nB-12\rl37.5, 36.9\rs")
  expect bo.press("nB-12\rl37.6, 36.9\r{import_all}l").contains("Settle the location of B-12")
  bo.press("2e")
  expect revisit_column("latitude") == ["37.600000"]
  bo.press("z")
  expect bo.message()
    == "Put the location of B-12 back to 37.500000, 36.900000 / 37.600000, 36.900000. It's disputed."
  bo.press("e")
  expect revisit_column("latitude") == [""] and revisit_column("longitude") == [""]
}

test "an undo that can't be saved isn't made, and no failed save uses it up" {
  var ann = Laptop("Ann")
  ann.press("nB-1\rd4d2")
  Fs.free_bytes = 0
  expect ann.press(each("z", "d5", "a1", "oGas\r", "nB-2\r", "xy")).contains("Not saved")
  expect ann.press(escape).contains("light · Ann") and ann.saved(:damage) == "light"
  Fs.free_bytes = 1 << 20
  expect ann.press("z").contains("Put the damage of B-1 back to severe.")
  expect ann.saved(:damage) == "severe"
}

test "an undo that may not have been kept can be tried again" {
  var ann = Laptop("Ann")
  ann.press("nB-1\rd4d2")
  Disk.syncs_before_failure = 1
  expect ann.press("z").contains("may not be kept. Try again.")
  Disk.syncs_before_failure = none
  expect ann.press("z").contains("back to severe.") and ann.saved(:damage) == "severe"
}

test "what z brings back has its own author on every laptop, and can be updated quietly" {
  var ann = Laptop("Ann"), bo = Laptop("Bo"), cy = Laptop("Cy")
  bo.press("nB-12\ru1s")
  ann.press("{import_all}u3s")
  expect cy.press(import_all).contains("school · Ann")
  bo.press("{each("", import_all)}u2")
  for form in [ann.press("zs"), cy.press(import_all)] {
    expect form.contains("home · Bo") and form.contains("To settle 0")
    expect not form.contains("school") and not form.contains("home · Ann")
  }

  for form in [bo.press("s{import_all}"), ann.press(import_all), cy.press(import_all)] {
    expect form.contains("business · Bo") and form.contains("To settle 0")
    expect not form.contains("home")
  }
}

test "an undone slip neither takes over a rating nor buries one that was set aside" {
  bo_rates("4")
  var ann = Laptop("Ann"), cy = Laptop("Cy")
  ann.press(import_all)
  if each(true, false) {
    expect ann.press("d1z").contains("severe · Bo")
    expect ann.press("h").contains("(undone) · Ann") and ann.struck_out() == ["undamaged"]
    ann.press("{escape}d0s")
  } else {
    ann.press("d0d1zs")
  }

  form = cy.press("nB-12\rd2{import_all}")
  expect form.contains("severe · Bo") and form.contains("cleared by Ann")
  expect cy.forms(:map) == ["B-12: !light / severe"]
}

test "z keeps an entry that has come in since, and says what the field has now" {
  (anns, bos, now) = each(
    ("a3", "nB-1\ra1", "access of B-1 is now open."),
    ("a2a3", "nB-1\ra1", "access of B-1 is now open / restricted. It's disputed."),
    ("d4d2", "nB-1\rd2", "damage of B-1 is now light / severe. It's disputed."),
    ("d4d2", "{import_all}d5", "damage of B-1 is now collapsed."),
    ("d2", "{import_all}d5", "damage of B-1 is now collapsed."),
  )
  var ann = Laptop("Ann"), bo = Laptop("Bo")
  ann.press("nB-1\r{anns}s")
  bo.press("{bos}s")
  ann.press("{import_all}z")
  expect ann.message() == "Undid your entry, but kept what has come in since. The {now}"
}

test "z lists a building again, or says that it's no longer listed" {
  var ann = Laptop("Ann"), bo = Laptop("Bo")
  ann.press("nB-1\rsd4")
  bo.press("{import_all}xys")
  ann.press(import_all)
  if each(true, false) {
    expect ann.press("d0").contains("no longer listed") and ann.press("z").contains("severe · Ann")
  } else {
    expect ann.press("z").contains("no longer listed") and ann.forms().is_empty()
    expect ann.message()
      == "Put the damage of B-1 back to blank. It has nothing else, so it isn't listed."
  }
}

test "what an undo brings back outlasts a removal that hadn't seen it" {
  var ann = Laptop("Ann"), bo = Laptop("Bo")
  ann.press("nB-12\rd4a1d0s")
  expect bo.press("{import_all}xys").contains("No buildings")
  ann.press("zs")
  ann.press(import_all)
  bo.press(import_all)
  for map in [ann.forms(:map), bo.forms(:map)] { expect map == ["B-12: severe"] }
}

test "z takes no rating out of a dispute that has come in since, and shows the dispute" {
  bo_rates(each("4", "5"))
  var ann = Laptop("Ann")
  ann.press("nC-7\rnB-12\r{each("", "d4")}d2{import_all}/C-7\r")
  before = ann.app.survey
  expect ann.press(each("z", "zz")).contains("DISPUTED: light / ")
  expect ann.message()
    == "Not undone, since the damage of B-12 is now disputed. Press d to settle it."
  expect store.load("Ann.json") == before.value
}

test "z works on a disputed field if no rating leaves the dispute" {
  bo_rates("2")
  var di = Laptop("Di", entered(Survey(), "Ann", "B-12", [:damage(:severe)]))
  expect di.press("d0{import_all}").contains("cleared by Di")
  expect di.press("z").contains("severe · Ann") and di.saved(:damage) == "!light / severe"
  expect di.press("a1z").contains("Put the access of B-12 back to blank.")
}

test "z and x don't end a dispute that another window has saved" {
  bo_rates("2")
  var first = Laptop("Ann")
  first.press("nB-12\rd5")
  var second = Laptop("Ann", store.load("Ann.json"))
  second.press(import_all)

  (keys, refusal) = each(("z", "Not undone"), ("xy", "Settle the disputes about B-12"))
  screen = first.press(keys)
  expect screen.contains(refusal) and screen.contains("DISPUTED: light / collapsed")
  for map in [first.forms(:map), second.forms(:map)] { expect map == ["B-12: !light / collapsed"] }

  // The refusal hasn't used up the step, and the dispute may be settled in the other window.
  second.press("c3")
  first.press("z")
  expect first.message().ends_with("The damage of B-12 is now moderate.")
}

test "each window undoes its own entry, and isn't offered an undo that would be refused" {
  var first = Laptop("Cy", town()), second = Laptop("Cy", town())
  first.press("d5")
  second.press("d4")
  expect second.message() == "Saved the damage of A-1."
  first.press("a3")
  second.press("u3")
  expect first.press("ez").contains("Put the access of A-1 back to open.")
  expect first.saved(:use) == "school"
  expect second.press("z").contains("Put the use of A-1 back to home.")
}

test "an undo and another window's rating at the same time both stay" {
  var undoing = Laptop("Cy", town())
  undoing.press("d3")
  shown = copy undoing.app
  notices = simulate(() => tasks.map([true, false], is_undoing => {
    var app = copy shown
    if is_undoing {
      entries.undo_last(edit app)
    } else {
      entries.enter(edit app, "A-1", :damage(:collapsed))
    }

    app.notice
  }))

  held = store.load("Cy.json")
  expect both(held, shown.survey.value) == held
  is_undone = held.observations.any(each => each.is_undo())
  is_rated = held.observations.any(each => each.fact == :damage(:collapsed))
  for at, is_held in [is_undone, is_rated] {
    if notices[at] is some(:done(_)) { expect is_held }
  }

  expect undoing.saved(:damage)
    == if is_rated { "collapsed" } else if is_undone { "light" } else { "moderate" }
}

test "if z and another window's import come at the same time, a dispute that was shown stays" {
  _ = store.add_to("stick/bo.json", entered(Survey(), "Bo", "B-12", [:damage(:light)]))
  var laptop = Laptop("Ann")
  entries.enter(edit laptop.app, "B-12", :damage(:collapsed))
  swap.list_sources(edit laptop.app)
  shown = copy laptop.app
  delay = each(0ms, 10ms, 1s)
  saw_dispute = simulate(() => tasks.map([true, false], is_undoing => {
    var app = copy shown
    if is_undoing { _ = tasks.sleep(delay) }
    if is_undoing { entries.undo_last(edit app) } else { swap.import_files(edit app, [0]) }
    app.answers("B-12", :damage).size == 2
  }))

  if saw_dispute.has(true) { expect laptop.saved(:damage) == "!light / collapsed" }
}

test "z brings back what a joined building had under its other ID" {
  var base = Laptop("Base")
  base.press("nB12\ru1nB-12\rj1u3")
  expect base.press("z").contains("Put the use of B-12 back to home.")
  expect base.forms() == ["B-12 = B12: home"] and base.saved(:use) == "home"
}

test "a slip that's undone on a joined building leaves each rating with its own ID" {
  (anns_keys, anns_rating) = each(("d2", "light"), ("", ""))
  var ann = Laptop("Ann"), bo = Laptop("Bo"), cy = Laptop("Cy")
  ann.press("nB-12\r{anns_keys}s")
  bo.press("nB12\rd5s")
  form = cy.press("{import_all}j1d1z")
  expect form.contains("collapsed · Bo") and form.contains("light · Ann") == (anns_keys != "")
  expect cy.press("j0").contains("To settle 0")
  expect cy.forms(:map) == ["B-12: {anns_rating}", "B12: collapsed"]
}

test "z follows its building into a join, and leaves the other ID's facts" {
  var base = join_twins(), bo = Laptop("Bo", store.load("Bo.json"))
  bo.press("nA-1\rnB12\ra3{import_all}nA-1\rz")
  expect bo.app.selected_building() == "B-12" and bo.message().ends_with("B-12 is now open.")
  bo.press("s")
  base.press("{import_all}nB12\rj0")
  expect base.forms() == ["A-1: ", "B-12: light, open", "B12: collapsed, home"]
}

test "an undo on a joined building hides nothing once its IDs are apart" {
  var base = join_twins(), cy = Laptop("Cy")
  cy.press("{import_all}j0s")
  outcomes: List<(Text, Text)> = [
    ("u3z{import_all}", "light, open"),
    ("u3{import_all}z", "light, open"),
    ("c3z{import_all}", "light, open"),
    // The separation has put this rating in a dispute, so it isn't undone.
    ("c3{import_all}z", "!light / moderate, open"),
  ]
  (keys, form) = each(outcomes)
  base.press(keys)
  expect base.forms() == ["B-12: {form}", "B12: collapsed, home"]
}
