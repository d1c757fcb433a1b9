// Takes back an entry, so that the records are as if it had never been made.
import ./facts { Fact, Field }
import ./relations { is_split_by, relations_of }
import ./observations { Id, Observation, Stamp }
import ./records { Record, is_shown, records_of, stands }
import ./slips { Slips, one_more_undo }
import ./survey { Survey }

pub data Undo {
  entry: Observation,
  // The older entries that a later one may replace by naming only this one.
  earlier: List<Id>,
  // The answers that the entry's field had just before it.
  previous: List<Fact>,
}

// `before` is the survey that the entry was made on.
pub fn Undo.new(entry: Observation, before: Survey, previous: [Fact]) -> Undo {
  claim result.entry == entry
  claim every id in result.earlier {
    any each in before.observations {
      each.id == id and each.building == entry.building and each.fact.field() == entry.fact.field()
    }
  }

  // An entry on a joined building may lapse, and so isn't relied on as a link to older ones.
  if not entry.other_ids.is_empty() { return Undo { entry, earlier: [], previous } }

  // Those that the entry names wouldn't be enough, since other laptops may undo them too.
  slips = Slips(before.observations)
  earlier = before.observations.filter(
    each => each.building == entry.building
      and each.other_ids.is_empty()
      and each.fact.field() == entry.fact.field()
      and slips.counts(each)
  )
  Undo { entry, earlier: earlier.map(each => copy each.id), previous }
}

pub table can_undo(field: Field) -> Bool {
  :damage or :access or :use or :location or :address => true
  :listing or :identity or :notes                     => false
}

pub fn Undo.field(self) -> Field { @entry.fact.field() }

pub fn Undo.observation(self, stamp: Stamp) -> Observation {
  claim result.fact == :undone(@field()) and result.undoes(@entry.id) and result.stamp == stamp
  claim result.building == @entry.building and result.other_ids == @entry.other_ids
  claim every id: Id { result.saw.has(id) == (id == @entry.id or @earlier.has(id)) }

  Observation(
    @entry.building,
    :undone(@field()),
    [copy @entry.id] + @earlier,
    stamp,
    @entry.other_ids,
  )
}

// Undoing shows no dispute, so it mustn't be a way to take a rating out of one. Returns the
// building where it would. That may be any that has one of the entry's IDs. `shown` has the
// survey's records.
pub fn Undo.blocking_dispute(self, shown: [Record], survey: Survey, stamp: Stamp) -> Text? {
  if @field() != :damage { return none }
  disputed = shown.filter(
    record => record.is_disputed(:damage) and record.ids().any(id => @entry.was_made_on(id))
  )
  if disputed.is_empty() { return none }

  undone = records_of(survey.merged([@observation(stamp)]))
  disputed.first_where(record => not keeps_ratings(undone, record))?.building
}

fn keeps_ratings(all: [Record], before: Record) -> Bool {
  all.any(
    after => after.building == before.building
      and before.answers(:damage).all(rating => after.answers(:damage).has(rating))
  )
}

// The survey has the entry, and may have anything else. That no other has its id, or that of one
// before it, rests on the hash.
spec fn Undo.is_in(self, survey: Survey) -> Bool {
  can_undo(@field())
    and survey.observations.has(@entry)
    and every other in survey.observations { other.id != @entry.id or other == @entry }
    and every other in survey.observations {
      if @earlier.has(other.id) {
        other.building == @entry.building and other.fact.field() == @field()
      }
    }
}

// An undo joins and separates nothing, and makes no entry lapse. Only one that the slip had made
// lapse applies again.
pub proof fn undo_changes_no_join(undo: Undo, stamp: Stamp, survey: Survey, after: Survey) {
  spec was = relations_of(survey)
  spec now = relations_of(after)

  require undo.is_in(survey), after == survey.merged([undo.observation(stamp)])

  claim identical(now.identities, was.identities)
  claim every each in survey.observations {
    now.has_lapsed(each) == was.has_lapsed(each)
      or (was.has_lapsed(each) and is_split_by(each, undo.entry))
  }

  relations.identities_stay(survey, after)
  one_more_undo(
    undo.observation(stamp),
    survey.observations,
    was.slips,
    after.observations,
    now.slips,
  )

  relations.one_less_counts(undo.entry, survey.observations, was, after.observations, now)
}

// Whatever has come in since the entry, an undo changes no other field, and no building that has
// none of its IDs. Nor does it change anything but the entry and what came before it, unless it
// makes an entry on a joined building apply again.
pub proof fn undo_leaves_the_rest(
  undo: Undo,
  stamp: Stamp,
  survey: Survey,
  after: Survey,
  other: Observation,
) {
  spec was = relations_of(survey)
  spec now = relations_of(after)

  require undo.is_in(survey), after == survey.merged([undo.observation(stamp)])
  require other.fact.field() != undo.field()
    or every id: Text {
      not undo.entry.was_made_on(id) or was.name(id) != was.building_of(other)
    }
    or (other != undo.entry
      and not was.slips.has_seen(undo.entry, other.id)
      and not undo.earlier.has(other.id)
      and every each in survey.observations { now.has_lapsed(each) == was.has_lapsed(each) })

  claim stands(other, after.observations, now) == stands(other, survey.observations, was)

  undo_changes_no_join(undo, stamp, survey, after)
  one_more_undo(
    undo.observation(stamp),
    survey.observations,
    was.slips,
    after.observations,
    now.slips,
  )
  prove every id: Text { now.name(id) == was.name(id) }
  if survey.observations.has(other) {
    prove now.slips.counts(other) == was.slips.counts(other)

    prove every later in survey.observations {
      now.replaces(later, other) == was.replaces(later, other)
    }
  }
}

// Whatever has come in since, or comes later, the entry isn't shown, and it replaces nothing. Nor
// does its undo.
pub proof fn undo_stands(undo: Undo, stamp: Stamp, after: Survey) {
  spec now = relations_of(after)

  require after.observations.has(undo.observation(stamp))

  claim not is_shown(undo.entry, after.observations, now)
  claim every other: Observation {
    not now.replaces(undo.entry, other) and not now.replaces(undo.observation(stamp), other)
  }
}
