// Reads and writes report files.
import io
import ./report
import ./survey { Survey }

// Returns an empty survey if there's no file yet.
pub fn load(path: Path) -> Survey {
  contents = io.read(path) catch io.Error { reason: :missing, .. } { return Survey() }
  Survey().merged(report.decode(contents))
}

// Adds the survey to the file, and returns all that the file then holds. It never just overwrites,
// because another window or another laptop may have written there.
pub fn add_to(path: Path, survey: Survey) -> Survey {
  claim if succeeds { io.update returned _ }
  claim if succeeds {
    every each in survey.observations { result.observations.has(each) }
  }

  var saved = Survey()
  io.update(path, wait: 5s, contents => {
    saved = survey.merged(if contents is some(held) { report.decode(held) } else { [] })
    report.encode(saved).into_bytes()
  })

  saved
}
