// What a window remembers of its last entry, so that z can make the observation that undoes it.
// slips.stet has what that observation then does to a survey.
import ./facts { Fact, Field }
import ./observations { Id, Observation, Stamp }
import ./records { Record, records_of }
import ./slips { Slips }
import ./survey { Survey }

pub data UndoStep {
  slip: Observation,
  // An entry names only the latest ones that it had seen, and relies on those to replace the rest.
  // If Bo rates on top of Ann's slip and she undoes it, the rating before the slip would come back
  // to dispute his. So the undo lists the older entries, and whatever had seen the slip replaces
  // them.
  older_ids: List<Id>,
  // The answers that the field had just before the slip.
  previous: List<Fact>,
}

// `before` is the survey that the slip was made on.
pub fn UndoStep.new(slip: Observation, before: Survey, previous: [Fact]) -> UndoStep {
  claim result.slip == slip
  claim every id in result.older_ids {
    any each in before.observations {
      each.id == id and each.building == slip.building and each.fact.field() == slip.fact.field()
    }
  }

  // An entry on top of one that was made on a joined building names the older ones itself.
  if not slip.other_ids.is_empty() { return UndoStep { slip, older_ids: [], previous } }

  // This takes all of them, since those that the slip names may turn out to be slips too.
  slips = Slips(before.observations)
  older = before.observations.filter(
    each => each.building == slip.building
      and each.other_ids.is_empty()
      and each.fact.field() == slip.fact.field()
      and slips.counts(each)
  )
  UndoStep { slip, older_ids: older.map(each => copy each.id), previous }
}

pub table can_undo(field: Field) -> Bool {
  :damage or :access or :use or :location or :address => true
  :listing or :identity or :notes                     => false
}

pub fn UndoStep.field(self) -> Field { @slip.fact.field() }

pub fn UndoStep.observation(self, stamp: Stamp) -> Observation {
  claim result.fact == :undone(@field()) and result.undoes(@slip.id) and result.stamp == stamp
  claim result.building == @slip.building and result.other_ids == @slip.other_ids
  claim every id: Id { result.saw.has(id) == (id == @slip.id or @older_ids.has(id)) }

  Observation(
    @slip.building,
    :undone(@field()),
    [copy @slip.id] + @older_ids,
    stamp,
    @slip.other_ids,
  )
}

// Undoing shows no dispute, so it mustn't be a way to take a rating out of one. Returns the
// building where it would. That may be any that has one of the slip's IDs. `shown` has the
// survey's records.
pub fn UndoStep.blocking_dispute(self, shown: [Record], survey: Survey, stamp: Stamp) -> Text? {
  if @field() != :damage { return none }
  disputed = shown.filter(
    record => record.is_disputed(:damage) and record.ids().any(id => @slip.was_made_on(id))
  )
  if disputed.is_empty() { return none }

  undone = records_of(survey.merged([@observation(stamp)]))
  disputed.first_where(record => not keeps_ratings(undone, record))?.building
}

fn keeps_ratings(all: [Record], before: Record) -> Bool {
  all.any(
    after => after.building == before.building
      and before.answers(:damage).all(rating => after.answers(:damage).has(rating))
  )
}
