// The format of a report file. A laptop's own file and the copies that are swapped are alike.
import codec
import json { Json }
import sha256
import ./facts { Field }
import ./observations { Observation }
import ./old_ids
import ./survey { Survey }

data Report { damage_form: Version, checksum: Text? = none, observations: List<Observation> }
Report is Json { is_saved = true }

// Version 1 had no checksum, and versions 1 and 2 had another rule for IDs. They're still read,
// since one may be the only copy of someone's work.
type Version = Int where 1 <= it <= 3

pub type Damaged = unreadable(Text) | altered | incomplete | wrong_checksum | bad_building(Text)

pub Damaged is Shown {
  fn text(self) -> Text {
    match self {
      :unreadable(reason) => "it's cut short, or isn't a report ({reason})"
      :altered => "an observation in it has been altered"
      :incomplete => "observations are missing from it"
      :wrong_checksum => "its checksum is wrong, so observations may be missing"
      :bad_building(id) => "\"{id}\" isn't an ID as the form writes them"
    }
  }
}

pub fn encode(survey: Survey) -> Text {
  checksum = checksum_of(survey.observations)
  json.encode(Report { damage_form: 3, checksum, observations: survey.observations }) + "\n"
}

// Each id covers its own observation, and this covers which ones there are. Saved files depend on
// these exact bytes.
fn checksum_of(observations: [Observation]) -> Text {
  ids = observations.map(observation => observation.id[..]).join("")
  codec.hex(sha256.sha256(ids)[..16])
}

pub fn decode(contents: [u8]) -> List<Observation> {
  report = json.decode_saved<Report>(contents) catch e { fail Damaged.unreadable("{e}") }
  if not report.observations.all(observation => observation.is_intact()) { fail Damaged.altered }

  // Otherwise b-1 and B-1 would be two buildings, and their ratings would never meet.
  has_old_ids = report.damage_form < 3
  for run in report.observations.chunks_by(observation => observation.building[..]) {
    building = run[0].building
    is_valid = if has_old_ids { old_ids.is_valid(building) } else { facts.is_building_id(building) }
    if not is_valid { fail Damaged.bad_building(building) }
  }

  if not has_all_that_was_seen(report.observations) { fail Damaged.incomplete }

  expected: Text? = if report.damage_form == 1 { none } else { checksum_of(report.observations) }
  if report.checksum != expected { fail Damaged.wrong_checksum }

  if has_old_ids { old_ids.upgraded(report.observations) } else { report.observations }
}

// With a link of the chain missing, an old observation would come back as a dispute. A link has to
// stay in its own field, or the history would strike out an observation that still stands.
fn has_all_that_was_seen(all: [Observation]) -> Bool {
  seen = Set.of(all.flat_map(each => copy each.saw))
  places = Map.of(all.filter(each => seen.has(each.id)), each => (copy each.id, place(each)))
  all.all(each => each.saw.all(id => places.get(id) == some(place(each))))
}

fn place(observation: Observation) -> (Text, Field) {
  (observation.building, observation.fact.field())
}
