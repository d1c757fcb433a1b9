// Whatever else is done, a slip that's undone straight away leaves no mark.
import io
import tasks
import ../helpers { both, entered }
import ../store
import ./key_codes { escape, import_all, moves, slips }
import ./laptop { Laptop, disk_with_stick }
import ./setups { town }

with Fs, Disk, FileInfo, FileControl = disk_with_stick()

type Moves = List<(Bool, u8, Bool)> where it.size <= 15

type Volunteer = ann | bo | cy

// A volunteer goes to a building and may make a slip there, which they may share before they undo
// it. Then they make a move, and may swap files.
data Visit { by: Volunteer, id: u8, slip: u8?, shares_slip: Bool, move: u8, swaps: Bool }

const later_moves: List<Text> = slips + ["d0", "d5", "c1", "xy", "j1", "j2", "j0"]

fn with_authors(edit laptop: Laptop) -> List<Text> {
  laptop.forms() + laptop.app.records.flat_map(
    record => record.shown.map(each => "{each.building}: {each.fact.label()} · {each.stamp.author}")
  )
}

// Returns what the laptop shows after each visit, with every entry's author and ID, and last what
// a base would show.
fn shown_after(visits: [Visit]) -> List<List<Text>> {
  for file in ["stick", "ann.json", "bo.json", "cy.json", "base.json"] {
    io.remove_tree("./{file}")
  }

  io.make_folders("stick")
  start = entered(town(), "Bo", "A1", [:damage(:collapsed), :use(:school)])
  var laptops = Volunteer.all.map(volunteer => Laptop(volunteer.name, start))
  var shown = List<List<Text>>()
  for visit in visits {
    edit laptop = laptops[Int(visit.by)]
    laptop.press("n{["A-1", "A1", "B-2"][visit.id % 3]}\r")

    // The salts are generated here, so it's the clock that tells a repeated entry from the first.
    _ = tasks.sleep(1m)
    if visit.slip is some(slip) {
      laptop.press(slips[slip % slips.size])
      if laptop.app.dialog is none and laptop.press("").contains("Press z to undo.") {
        laptop.press(if visit.shares_slip { "szs" } else { "z" })
      }
    }

    _ = tasks.sleep(1m)
    laptop.press(escape + if visit.shares_slip { "s" } else { "" })
    move = later_moves[visit.move % later_moves.size]
    laptop.press(move + escape + if visit.swaps { "s{import_all}" } else { "" })
    shown.push(with_authors(edit laptop))
  }

  for edit laptop in laptops { laptop.press("s") }
  var base = Laptop("base")
  base.press("ia")
  shown + [with_authors(edit base)]
}

test "whatever two laptops have done, z straight after an entry leaves every form as it was" (
  played: Moves,
  slip: u8,
) {
  var ann = Laptop("Ann", town()), bo = Laptop("Bo", town())
  for (is_ann, move, swaps) in played {
    edit laptop = if is_ann { ann } else { bo }
    laptop.press(moves[move % moves.size] + escape + if swaps { "s{import_all}" } else { "" })
  }

  ann.press("{import_all}n{["A-1", "A1", "B-2"][slip % 3]}\r")
  shown = ann.app.records
  for keys in slips {
    before = ann.app.survey
    ann.press(keys + escape)
    slipped = ann.app.survey
    if slipped.value == before.value { continue }
    ann.press("z")
    expect ann.message().starts_with("Put the ") and ann.app.records.value == shown.value
    expect both(ann.app.survey.value, slipped.value) == store.load("Ann.json")
  }
}

test "whatever three laptops do afterwards, slips that were undone at once change nothing" (
  visits: [Visit; 10],
) {
  set_time_limit(120s)
  expect shown_after(visits) == shown_after(visits.map(visit => Visit { ..visit, slip: none }))
}
