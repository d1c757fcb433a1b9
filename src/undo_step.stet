// What a window remembers of its last entry, so that z can make the observation that undoes it.
// slips.stet has what that observation then does to a survey.
import ./facts { Fact, Field }
import ./relations { is_split_by, relations_of }
import ./observations { Id, Observation, Stamp }
import ./records { Record, is_shown, records_of, stands }
import ./slips { Slips, one_more_undo }
import ./survey { Survey }

pub data UndoStep {
  slip: Observation,
  // An entry names only the latest ones that it had seen, and relies on those to replace the rest.
  // If Bo rates on top of Ann's slip and she undoes it, the rating before the slip would come back
  // to dispute his. So the undo lists the older entries, and whatever had seen the slip replaces
  // them.
  older_ids: List<Id>,
  // The answers that the field had just before the slip.
  previous: List<Fact>,
}

// `before` is the survey that the slip was made on.
pub fn UndoStep.new(slip: Observation, before: Survey, previous: [Fact]) -> UndoStep {
  claim result.slip == slip
  claim every id in result.older_ids {
    any each in before.observations {
      each.id == id and each.building == slip.building and each.fact.field() == slip.fact.field()
    }
  }

  // An entry on top of one that was made on a joined building names the older ones itself.
  if not slip.other_ids.is_empty() { return UndoStep { slip, older_ids: [], previous } }

  // This takes all of them, since those that the slip names may turn out to be slips too.
  slips = Slips(before.observations)
  older = before.observations.filter(
    each => each.building == slip.building
      and each.other_ids.is_empty()
      and each.fact.field() == slip.fact.field()
      and slips.counts(each)
  )
  UndoStep { slip, older_ids: older.map(each => copy each.id), previous }
}

pub table can_undo(field: Field) -> Bool {
  :damage or :access or :use or :location or :address => true
  :listing or :identity or :notes                     => false
}

pub fn UndoStep.field(self) -> Field { @slip.fact.field() }

pub fn UndoStep.observation(self, stamp: Stamp) -> Observation {
  claim result.fact == :undone(@field()) and result.undoes(@slip.id) and result.stamp == stamp
  claim result.building == @slip.building and result.other_ids == @slip.other_ids
  claim every id: Id { result.saw.has(id) == (id == @slip.id or @older_ids.has(id)) }

  Observation(
    @slip.building,
    :undone(@field()),
    [copy @slip.id] + @older_ids,
    stamp,
    @slip.other_ids,
  )
}

// Undoing shows no dispute, so it mustn't be a way to take a rating out of one. Returns the
// building where it would. That may be any that has one of the slip's IDs. `shown` has the
// survey's records.
pub fn UndoStep.blocking_dispute(self, shown: [Record], survey: Survey, stamp: Stamp) -> Text? {
  if @field() != :damage { return none }
  disputed = shown.filter(
    record => record.is_disputed(:damage) and record.ids().any(id => @slip.was_made_on(id))
  )
  if disputed.is_empty() { return none }

  undone = records_of(survey.merged([@observation(stamp)]))
  disputed.first_where(record => not keeps_ratings(undone, record))?.building
}

fn keeps_ratings(all: [Record], before: Record) -> Bool {
  all.any(
    after => after.building == before.building
      and before.answers(:damage).all(rating => after.answers(:damage).has(rating))
  )
}

// The survey has the entry, and may have anything else. That no other has its id, or that of one
// before it, rests on the hash.
spec fn UndoStep.is_in(self, survey: Survey) -> Bool {
  can_undo(@field())
    and survey.observations.has(@slip)
    and every other in survey.observations { other.id != @slip.id or other == @slip }
    and every other in survey.observations {
      if @older_ids.has(other.id) {
        other.building == @slip.building and other.fact.field() == @field()
      }
    }
}

// An undo joins and separates nothing, and makes no entry lapse. Only one that the slip had made
// lapse applies again.
pub proof fn undo_changes_no_join(undo: UndoStep, stamp: Stamp, survey: Survey, after: Survey) {
  spec was = relations_of(survey)
  spec now = relations_of(after)

  require undo.is_in(survey), after == survey.merged([undo.observation(stamp)])

  claim identical(now.identities, was.identities)
  claim every each in survey.observations {
    now.has_lapsed(each) == was.has_lapsed(each)
      or (was.has_lapsed(each) and is_split_by(each, undo.slip))
  }

  relations.identities_stay(survey, after)
  one_more_undo(
    undo.observation(stamp),
    survey.observations,
    was.slips,
    after.observations,
    now.slips,
  )

  relations.one_less_counts(undo.slip, survey.observations, was, after.observations, now)
}

// Whatever has come in since the entry, an undo changes no other field, and no building that has
// none of its IDs. Nor does it change anything but the entry and what came before it, unless it
// makes an entry on a joined building apply again.
pub proof fn undo_leaves_the_rest(
  undo: UndoStep,
  stamp: Stamp,
  survey: Survey,
  after: Survey,
  other: Observation,
) {
  spec was = relations_of(survey)
  spec now = relations_of(after)

  require undo.is_in(survey), after == survey.merged([undo.observation(stamp)])
  require other.fact.field() != undo.field()
    or every id: Text {
      not undo.slip.was_made_on(id) or was.name(id) != was.building_of(other)
    }
    or (other != undo.slip
      and not was.slips.has_seen(undo.slip, other.id)
      and not undo.older_ids.has(other.id)
      and every each in survey.observations { now.has_lapsed(each) == was.has_lapsed(each) })

  claim stands(other, after.observations, now) == stands(other, survey.observations, was)

  undo_changes_no_join(undo, stamp, survey, after)
  one_more_undo(
    undo.observation(stamp),
    survey.observations,
    was.slips,
    after.observations,
    now.slips,
  )
  prove every id: Text { now.name(id) == was.name(id) }
  if survey.observations.has(other) {
    prove now.slips.counts(other) == was.slips.counts(other)

    prove every later in survey.observations {
      now.replaces(later, other) == was.replaces(later, other)
    }
  }
}

// Whatever has come in since, or comes later, the entry isn't shown, and it replaces nothing. Nor
// does its undo.
pub proof fn slip_and_undo_count_for_nothing(undo: UndoStep, stamp: Stamp, after: Survey) {
  spec now = relations_of(after)

  require after.observations.has(undo.observation(stamp))

  claim not is_shown(undo.slip, after.observations, now)
  claim every other: Observation {
    not now.replaces(undo.slip, other) and not now.replaces(undo.observation(stamp), other)
  }
}
