import sim
import system { FakeDisk }
import tasks
import ./helpers { both, entered }

with Fs, Disk, FileInfo, FileControl = FakeDisk.new()

fn rated_by(author: Str) -> Survey { entered(Survey(), author, "B-1", [:damage(:light)]) }

test "a save keeps what someone else put in the file" {
  expect load("a.json") == Survey()
  _ = add_to("a.json", rated_by("Ann"))
  expect add_to("a.json", rated_by("Bo")) == both(rated_by("Ann"), rated_by("Bo"))
  expect load("a.json") == both(rated_by("Ann"), rated_by("Bo"))
}

test "a file that isn't a report is left alone" {
  io.save("a.json", "shopping list")
  expect load("a.json") fails :unreadable(_)
  expect add_to("a.json", rated_by("Ann")) fails :damaged(:unreadable(_))
  expect io.read_text("a.json") == "shopping list"
}

test "a power cut leaves the old survey or the new, and the new if the save returned" {
  before = add_to("a.json", rated_by("Ann"))
  Disk.power_loss_after = each(0..12)
  var was_saved = true
  _ = add_to("a.json", rated_by("Bo")) catch _ { was_saved = false }
  Disk.restart(each(0..10))
  after = load("a.json")
  expect after == both(before, rated_by("Bo")) or (after == before and not was_saved)
}

test "windows that save at the same time lose nothing that they were told was saved" {
  authors: List<Text> = ["Ann", "Bo", "Cy"]
  were_saved = simulate(() => tasks.map(authors, author => {
    _ = add_to("a.json", rated_by(author)) catch _ { return false }
    true
  }))

  held = load("a.json")
  for position, author in authors {
    if were_saved[position] { expect both(held, rated_by(author)) == held }
  }
}
