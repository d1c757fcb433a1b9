// The format of a report file. A laptop's own file and the copies that are swapped are alike.
import json { Json }
import ./observations { Observation }
import ./survey { Survey }

data Report { damage_form: Version, observations: List<Observation> }
Report is Json { is_saved = true }

type Version = Int where it == 1

pub type Damaged = unreadable(Text) | altered | incomplete

pub Damaged is Shown {
  fn text(self) -> Text {
    match self {
      :unreadable(reason) => "it's cut short, or isn't a report ({reason})"
      :altered => "an observation in it has been altered"
      :incomplete => "observations are missing from it"
    }
  }
}

pub fn encode(survey: Survey) -> Text {
  json.encode(Report { damage_form: 1, observations: survey.observations }) + "\n"
}

pub fn decode(contents: [u8]) -> List<Observation> {
  report = json.decode_saved<Report>(contents) catch e { fail Damaged.unreadable("{e}") }
  if not report.observations.all(observation => observation.is_intact()) { fail Damaged.altered }

  // With a link of the chain missing, an old observation would come back as a dispute.
  ids = Set.of(report.observations.map(observation => copy observation.id))
  if not report.observations.all(observation => observation.saw.all(id => ids.has(id))) {
    fail Damaged.incomplete
  }

  report.observations
}
