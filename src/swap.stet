// Moves files in and out: other laptops' reports, this one's copy and the exports.
import io
import unicode
import ./app { App, Notice, Source, save_problem }
import ./exports
import ./report
import ./store

pub fn list_sources(edit app: App) {
  found = io.list(app.setup.swap_folder) catch e {
    app.notice = :problem("Can't read the swap folder: {e}")
    return
  }

  app.sources = found
    .filter(entry => entry.stat.kind is :file | :link and is_report_name(entry.name))
    .map(entry => Source { name: entry.name })
  app.selected_source = 0
  if app.sources.is_empty() {
    app.notice = :problem("There are no reports in the swap folder.")
  } else {
    app.open(:sources)
  }
}

// A Mac leaves a hidden ._NAME.json beside each file on a stick.
fn is_report_name(name: Str) -> Bool {
  name.lower_ascii().ends_with(".json") and not name.starts_with(".")
}

// Imports the files at these positions in `app.sources`. One that's refused doesn't stop the
// others.
pub fn import_files(edit app: App, positions: [Size]) {
  var merged = copy app.survey.value, sources = copy app.sources, refused = 0
  for position in positions {
    edit source = sources[position]
    incoming = report.decode(io.read("{app.setup.swap_folder}/{source.name}")) catch e {
      source.outcome = :problem("refused: {e}")
      refused += 1
      continue
    }

    size_before = merged.observations.size
    merged = merged.merged(incoming)
    source.outcome = :done(describe_news(merged.observations.size - size_before))
  }

  saved = store.add_to(app.setup.file, merged) catch e {
    app.notice = save_problem("Not saved in your file, so nothing was imported", e)
    return
  }

  app.sources = sources
  app.show_survey(saved, app.selected_building())
  app.notice = summary(app, positions.size - refused, refused)
}

fn describe_news(count: Int) -> Text {
  if count == 0 { "nothing new" } else { count.with_noun("new observation", "new observations") }
}

fn summary(app: App, imported: Int, refused: Int) -> Notice {
  disputed = app.records.count(record => record.first_dispute() is not none)
  message = "{imported.with_noun("file", "files")} imported, "
    + "{disputed.with_noun("building", "buildings")} to settle."
  if refused == 0 { return :done(message) }
  :problem("{refused.with_noun("file", "files")} refused. {message}")
}

// Takes in what another window has saved, and returns false if it can't. What's on show should go
// out even then, since it may be the only good copy.
fn catch_up(edit app: App) -> Bool {
  saved = store.add_to(app.setup.file, app.survey.value) catch _ { return false }
  app.show_survey(saved, app.selected_building())
  true
}

fn sent(message: Str, is_current: Bool) -> Notice {
  if is_current { return :done(message) }
  :problem("{message} Your own file can't be used, so another window's entries may be missing.")
}

// The folder isn't created, because a stick that isn't plugged in would then seem to work.
pub fn share(edit app: App) {
  is_current = catch_up(edit app)
  var damaged = List<Text>()
  loop {
    name = shared_name(app.setup.author, damaged.size + 1)
    _ = store.add_to("{app.setup.swap_folder}/{name}", app.survey.value) catch e {
      if e is :damaged(_) {
        damaged.push(name)
        continue
      }

      app.notice = save_problem("Not shared as {name}", e)
      return
    }

    app.notice = sent("Shared as {name} in the swap folder.{left_alone(damaged)}", is_current)
    return
  }
}

fn left_alone(damaged: [Text]) -> Text {
  match damaged {
    [] => ""
    [name] => " {name} is damaged, and was left as it is."
    else => " {damaged.join(", ")} are damaged, and were left as they are."
  }
}

// Sticks don't allow every character in a name, and ignore case.
fn shared_name(author: Str, number: Int) -> Text {
  var name = ""
  for char in unicode.name_key(author).chars {
    name.push_char(if unicode.is_letter(char) or unicode.is_digit(char) { char } else { '_' })
  }

  if number == 1 { "{name}.json" } else { "{name}-{number}.json" }
}

expect shared_name("../Zoë O'Neil 2", 1) == "___zoë_o_neil_2.json"

// A spare copy never takes another volunteer's name.
expect shared_name("Ann", 2) != shared_name("Ann-2", 1)

pub fn export(edit app: App) {
  is_current = catch_up(edit app)
  folder = app.setup.export_folder
  {
    io.make_folders(folder)
    save_export("{folder}/map.geojson", exports.map_records(app.records.value), app.setup.file)
    save_export("{folder}/revisit.csv", exports.revisit_list(app.records.value), app.setup.file)
  } catch e {
    app.notice = :problem("The export didn't finish: {e}")
    return
  }

  app.notice = sent("Wrote map.geojson and revisit.csv in {folder.display()}.", is_current)
}

fn save_export(path: Path, contents: Str, own_file: Path) {
  if io.is_same_file(path, own_file) { fail io.error(path, :exists) }
  io.save(path, contents)
}
