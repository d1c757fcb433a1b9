// Reads and writes report files.
import io
import ./observations { Observation }
import ./report
import ./survey { Survey }

pub type SaveError =
  | damaged(report.Damaged)
  | file_error(io.Error)
  // The file has the survey, but the disk failed before that was sure to last.
  | unconfirmed

// Returns an empty survey if there's no file yet.
pub fn load(path: Path) -> Survey {
  contents = io.read(path) catch io.Error { reason: :missing, .. } { return Survey() }
  Survey().merged(report.decode(contents))
}

// Adds the survey to the file, and returns all that the file then holds. It never just overwrites,
// because another window or another laptop may have written there.
pub fn add_to(path: Path, survey: Survey) -> Survey {
  claim if succeeds { io.update returned _ }
  claim if succeeds {
    every each in survey.observations { result.observations.has(each) }
  }

  add_unless<()>(path, survey, [], _ => none).0
}

// Adds the entries as well, unless `objection` returns a reason not to, which is returned too.
// It's given all that the survey and the file hold, at a time when no other window can save.
pub fn add_unless<Reason: Owned>(
  path: Path,
  survey: Survey,
  made: [Observation],
  objection: readonly fn(Survey) -> Reason?,
) -> (Survey, Reason?) {
  claim if succeeds { io.update returned _ }
  claim if succeeds {
    every each in survey.observations { result.0.observations.has(each) }
  }

  claim if succeeds and result.1 is none {
    every each in made { result.0.observations.has(each) }
  }

  var saved = Survey(), refusal: Reason? = none
  io.update(path, wait: 5s, contents => {
    saved = survey.merged(if contents is some(held) { report.decode(held) } else { [] })
    refusal = objection(saved)
    if refusal is none and not made.is_empty() { saved = saved.merged(made) }
    report.encode(saved).into_bytes()
  }) catch e {
    match e {
      report.Damaged(damage) => fail SaveError.damaged(damage)
      io.Error(_) if holds(path, saved) => fail SaveError.unconfirmed
      io.Error(error) => fail SaveError.file_error(error)
    }
  }

  (saved, refusal)
}

fn holds(path: Path, survey: Survey) -> Bool {
  contents = io.read_text(path) catch _ { return false }
  contents == report.encode(survey)
}
