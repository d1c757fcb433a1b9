// The format of a report file. A laptop's own file and the copies that are swapped are alike.
import codec
import json { Json }
import sha256
import ./facts { Field }
import ./observations { Observation }
import ./old_ids
import ./survey { Survey }
import ./undo_step { can_undo }

data Report { damage_form: Version, checksum: Text? = none, observations: List<Observation> }
Report is Json { is_saved = true }

// Version 1 had no checksum, and versions 1 and 2 had another rule for IDs. They're still read,
// since one may be the only copy of someone's work. Version 4 has decisions about identity, and
// version 5 has undos.
type Version = Int where 1 <= it <= 5

pub type Damaged =
  | unreadable(Text)
  | altered
  | incomplete
  | wrong_checksum
  | bad_building(Text)
  | bad_decision
  | bad_undo

pub Damaged is Shown {
  fn text(self) -> Text {
    match self {
      :unreadable(reason) => "it's cut short, or isn't a report ({reason})"
      :altered => "an observation in it has been altered"
      :incomplete => "observations are missing from it"
      :wrong_checksum => "its checksum is wrong, so observations may be missing"
      :bad_building(id) => "\"{id}\" isn't an ID as the form writes them"
      :bad_decision => "it joins or separates IDs in a way that the form never would"
      :bad_undo => "it undoes something that the form never would"
    }
  }
}

pub fn encode(survey: Survey) -> Text {
  checksum = checksum_of(survey.observations)
  damage_form = version_for(survey.observations)
  json.encode(Report { damage_form, checksum, observations: survey.observations }) + "\n"
}

// An older build can read a report for as long as it has nothing new in it.
fn version_for(observations: [Observation]) -> Version {
  if observations.any(each => each.is_undo()) { return 5 }
  if observations.any(each => is_about_identity(each)) { 4 } else { 3 }
}

// Each id covers its own observation, and this covers which ones there are. Saved files depend on
// these exact bytes.
fn checksum_of(observations: [Observation]) -> Text {
  ids = observations.map(observation => observation.id[..]).join("")
  codec.hex(sha256.sha256(ids)[..16])
}

pub fn decode(contents: [u8]) -> List<Observation> {
  report = json.decode_saved<Report>(contents) catch e { fail Damaged.unreadable("{e}") }
  if not report.observations.all(observation => observation.is_intact()) { fail Damaged.altered }

  // Otherwise b-1 and B-1 would be two buildings, and their ratings would never meet.
  has_old_ids = report.damage_form < 3
  for run in report.observations.chunks_by(observation => observation.building[..]) {
    building = run[0].building
    is_valid = if has_old_ids { old_ids.is_valid(building) } else { facts.is_building_id(building) }
    if not is_valid { fail Damaged.bad_building(building) }
  }

  for each in report.observations {
    if is_about_identity(each) and (report.damage_form < 4 or not has_valid_ids(each)) {
      fail Damaged.bad_decision
    }

    if each.fact is :undone(field)
        and (report.damage_form < 5 or each.saw.is_empty() or not can_undo(field)) {
      fail Damaged.bad_undo
    }
  }

  if not has_all_that_was_seen(report.observations) { fail Damaged.incomplete }

  expected: Text? = if report.damage_form == 1 { none } else { checksum_of(report.observations) }
  if report.checksum != expected { fail Damaged.wrong_checksum }

  if has_old_ids { old_ids.upgraded(report.observations) } else { report.observations }
}

fn is_about_identity(observation: Observation) -> Bool {
  observation.is_decision() or not observation.other_ids.is_empty()
}

fn has_valid_ids(observation: Observation) -> Bool {
  if not observation.is_decision() {
    return are_several_ids([copy observation.building] + observation.other_ids)
  }

  ids = observation.fact.ids()
  is_in_its_place = match observation.fact {
    :joined(join) => join.kept == observation.building
    :different(sides) => sides.these.has(observation.building) and not sides.those.is_empty()
    else => ids.has(observation.building)
  }

  is_in_its_place and observation.other_ids.is_empty() and are_several_ids(ids)
}

fn are_several_ids(ids: [Text]) -> Bool {
  ids.size >= 2 and Set.of(ids).size == ids.size and ids.all(id => facts.is_building_id(id))
}

// With a link of the chain missing, an old observation would come back as a dispute. A link has to
// stay in its own field, or the history would strike out an observation that still stands.
fn has_all_that_was_seen(all: [Observation]) -> Bool {
  seen = Set.of(all.flat_map(each => copy each.saw))
  places = Map.of(all.filter(each => seen.has(each.id)), each => (copy each.id, place(each)))
  all.all(
    each => each.saw.all(id => places.get(id) is some(earlier) and may_have_seen(each, earlier))
  )
}

fn may_have_seen(later: Observation, earlier: (Text, Field)) -> Bool {
  (building, field) = earlier
  field == later.fact.field() and (later.is_decision() or later.was_made_on(building))
}

fn place(observation: Observation) -> (Text, Field) {
  (observation.building, observation.fact.field())
}
