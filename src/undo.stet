// Takes back an entry, by entering again what its field had before.
import ./facts { Fact, Field }
import ./observations { Observation, Stamp }
import ./records { Record, records_of }
import ./survey { Survey }

// `previous` has the answers that the entry's field had just before it.
pub data Undo { entry: Observation, previous: List<Fact> }
  where previous.all(fact => fact.field() == entry.fact.field())

pub table can_undo(field: Field) -> Bool {
  :damage or :access or :use or :location or :address => true
  :listing or :identity or :notes                     => false
}

pub fn Undo.field(self) -> Field { @entry.fact.field() }

// Returns a clearing, the old answer, or each side of the old dispute. They're made as if straight
// after the entry, so they replace nothing that has come in since.
pub fn Undo.entries(self, stamp: Stamp) -> List<Observation> {
  // An entry on a joined building may lapse, and so isn't relied on as a link to older ones.
  saw = [copy @entry.id] + if @entry.other_ids.is_empty() { [] } else { @entry.saw }
  restored: List<Fact> = if @previous.is_empty() { [:cleared(@field())] } else { @previous }
  restored.map(fact => Observation(@entry.building, fact, saw, stamp, @entry.other_ids))
}

// Undoing shows no dispute, so it mustn't be a way to take a rating out of one. The record is that
// of the entry's building in this survey.
pub fn Undo.drops_a_disputed_rating(self, record: Record, survey: Survey, stamp: Stamp) -> Bool {
  if @field() != :damage or not record.is_disputed(:damage) { return false }
  ratings = record.answers(:damage)
  not records_of(survey.merged(@entries(stamp))).any(
    after => after.building == record.building
      and ratings.all(rating => after.answers(:damage).has(rating))
  )
}
