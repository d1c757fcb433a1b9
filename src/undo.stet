// Takes back an entry, by entering again what its field had before.
import ./edits { has_new_id }
import ./facts { Fact, Field }
import ./joins { joins_of }
import ./observations { Observation, Stamp }
import ./records { Record, records_of, stands }
import ./survey { Survey }

// `previous` has the answers that the entry's field had just before it.
pub data Undo { entry: Observation, previous: List<Fact> }
  where previous.all(fact => fact.field() == entry.fact.field())

pub table can_undo(field: Field) -> Bool {
  :damage or :access or :use or :location or :address => true
  :listing or :identity or :notes                     => false
}

pub fn Undo.field(self) -> Field { @entry.fact.field() }

// It's in the entry's field and on its IDs. It has seen the entry, and nothing else that the entry
// hadn't.
spec fn Undo.is_done_by(self, made: Observation) -> Bool {
  made.fact.field() == @entry.fact.field()
    and made.building == @entry.building
    and made.other_ids == @entry.other_ids
    and made.saw.has(@entry.id)
    and every id in made.saw { id == @entry.id or @entry.saw.has(id) }
}

// Returns a clearing, the old answer, or each side of the old dispute. They're made as if straight
// after the entry, so they replace nothing that has come in since.
pub fn Undo.entries(self, stamp: Stamp) -> List<Observation> {
  claim every made in result { @is_done_by(made) and made.stamp == stamp }
  claim if @previous.is_empty() {
    result.size == 1 and result[0].fact == :cleared(@entry.fact.field())
  } else {
    result.size == @previous.size and every i, made in result { made.fact == @previous[i] }
  }

  // An entry on a joined building may lapse, and so isn't relied on as a link to older ones.
  saw = [copy @entry.id] + if @entry.other_ids.is_empty() { [] } else { @entry.saw }
  restored: List<Fact> = if @previous.is_empty() { [:cleared(@field())] } else { @previous }
  restored.map(fact => Observation(@entry.building, fact, saw, stamp, @entry.other_ids))
}

// Undoing shows no dispute, so it mustn't be a way to take a rating out of one. The record is that
// of the entry's building in this survey.
pub fn Undo.drops_a_disputed_rating(self, record: Record, survey: Survey, stamp: Stamp) -> Bool {
  if @field() != :damage or not record.is_disputed(:damage) { return false }
  ratings = record.answers(:damage)
  not records_of(survey.merged(@entries(stamp))).any(
    after => after.building == record.building
      and ratings.all(rating => after.answers(:damage).has(rating))
  )
}

// The survey has the entry, and may have anything else. That no other has its id rests on the hash.
spec fn Undo.is_in(self, survey: Survey) -> Bool {
  can_undo(@field())
    and survey.observations.has(@entry)
    and every other in survey.observations { other.id != @entry.id or other == @entry }
}

// An undo joins and separates nothing, and makes no entry lapse.
pub proof fn undo_changes_no_join(undo: Undo, stamp: Stamp, survey: Survey, after: Survey) {
  spec was = joins_of(survey)
  spec now = joins_of(after)

  require undo.is_in(survey), after == survey.merged(undo.entries(stamp))

  claim identical(now.identities, was.identities)
  claim every each in survey.observations { now.has_lapsed(each) == was.has_lapsed(each) }

  joins.identities_stay(survey, after)
  prove identical(now.identities, was.identities)
  prove every made: Observation {
    every each in survey.observations {
      if undo.is_done_by(made) and joins.is_split_by(each, made) {
        joins.is_split_by(each, undo.entry)
      }
    }
  }
}

// Whatever has come in since the entry, an undo changes no other field or building. Nor does it
// replace anything but the entry and what that had seen.
pub proof fn undo_leaves_the_rest(
  undo: Undo,
  stamp: Stamp,
  survey: Survey,
  after: Survey,
  other: Observation,
) {
  spec was = joins_of(survey)
  spec now = joins_of(after)

  require undo.is_in(survey), after == survey.merged(undo.entries(stamp))
  require other.fact.field() != undo.field()
    or was.building_of(other) != was.building_of(undo.entry)
    or (survey.observations.has(other) and other != undo.entry and not undo.entry.saw.has(other.id))

  claim stands(other, after.observations, now) == stands(other, survey.observations, was)

  undo_changes_no_join(undo, stamp, survey, after)
  prove every id: Text { now.name(id) == was.name(id) }
  prove every each in after.observations { survey.observations.has(each) or undo.is_done_by(each) }
  if survey.observations.has(other) {
    prove every later in survey.observations {
      now.replaces(later, other) == was.replaces(later, other)
    }

    prove every made: Observation {
      if undo.is_done_by(made) { not now.replaces(made, other) }
    }
  }
}

// Whatever has come in since, the entry no longer stands, and each answer that's put back does.
pub proof fn undo_stands(
  undo: Undo,
  stamp: Stamp,
  survey: Survey,
  after: Survey,
  made: Observation,
) {
  spec now = joins_of(after)

  require undo.is_in(survey), after == survey.merged(undo.entries(stamp))
  require undo.entries(stamp).has(made), has_new_id(made, after.observations)

  claim not stands(undo.entry, after.observations, now)
  claim if made.fact.is_finding() { stands(made, after.observations, now) }

  prove undo.is_done_by(made)
    and after.observations.has(made)
    and after.observations.has(undo.entry)

  // They're on the same IDs, so if the undo has lapsed, the entry has too, and is still replaced.
  prove joins.is_whole(made, now.identities) == joins.is_whole(undo.entry, now.identities)
}
