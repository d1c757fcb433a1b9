// Works out what the history and the dialogs say of an observation.
import ./clearings
import ./decisions
import ./observations { Observation }
import ./records { Record }
import ./relations { Relations }

pub data Evidence {
  observation: Observation,
  // It's been replaced or undone, and isn't shown in the record.
  is_struck_out: Bool,
  // What it had seen, or the slip if it's an undo.
  named: List<Observation>,
  cleared_by: List<Text>,
}

// `all` has at least the building's own observations and decisions.
pub fn Evidence.new(
  observation: Observation,
  record: Record,
  all: [Observation],
  relations: Relations,
) -> Evidence {
  is_shown = record.shown.has(observation)
  Evidence {
    observation,
    is_struck_out: not is_shown and is_superseded(observation, all, relations),
    named: if observation.is_undo() {
      all.filter(each => observation.undoes(each.id))
    } else {
      all.filter(each => observation.saw.has(each.id))
    },
    cleared_by: if is_shown { who_cleared(observation, record, all, relations) } else { [] },
  }
}

fn is_superseded(observation: Observation, all: [Observation], relations: Relations) -> Bool {
  if observation.is_decision() { return decisions.is_replaced(observation, all) }
  relations.slips.has(observation) or all.any(later => relations.replaces(later, observation))
}

// Returns the names of those who have set aside an observation that the record shows.
pub fn who_cleared(
  shown: Observation,
  record: Record,
  all: [Observation],
  relations: Relations,
) -> List<Text> {
  // Only a side of a dispute about damage can be set aside, and looking takes a pass over the
  // survey.
  if shown.fact is not :damage(_) or not record.is_disputed(:damage) { return [] }
  clearings.cleared_by(shown, all, relations)
}
