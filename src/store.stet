// Reads and writes report files.
import io
import ./report
import ./survey { Survey }

// The file has the survey, but the disk failed before that was sure to last.
pub data Unconfirmed {}

pub Unconfirmed is Shown {
  fn text(self) -> Text {
    "The disk failed as it finished, so this may not be kept. Try again."
  }
}

// Returns an empty survey if there's no file yet.
pub fn load(path: Path) -> Survey {
  contents = io.read(path) catch io.Error { reason: :missing, .. } { return Survey() }
  Survey().merged(report.decode(contents))
}

// Adds the survey to the file, and returns all that the file then holds. It never just overwrites,
// because another window or another laptop may have written there.
pub fn add_to(path: Path, survey: Survey) -> Survey {
  claim if succeeds { io.update returned _ }
  claim if succeeds {
    every each in survey.observations { result.observations.has(each) }
  }

  var saved = Survey()
  io.update(path, wait: 5s, contents => {
    saved = survey.merged(if contents is some(held) { report.decode(held) } else { [] })
    report.encode(saved).into_bytes()
  }) catch io.Error(e) {
    if holds(path, saved) { fail Unconfirmed {} }
    fail e
  }

  saved
}

fn holds(path: Path, survey: Survey) -> Bool {
  contents = io.read_text(path) catch _ { return false }
  contents == report.encode(survey)
}
