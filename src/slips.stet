// A slip is an entry that has been undone. It stays in the survey, but no longer counts. An entry
// that had seen it replaces what came before it, as it would have if there had been no slip.
import ./observations { Id, Observation }

// The undos, by the id of their slip.
pub type Slips { undos: Map<Id, List<Observation>> }

pub spec fn is_undone(entry: Observation, all: [Observation]) -> Bool {
  any undo in all { undo.undoes(entry.id) }
}

pub spec fn counts_in(entry: Observation, all: [Observation]) -> Bool {
  not entry.is_undo() and not is_undone(entry, all)
}

// The entry counts, and names this id or a slip that came after it.
pub spec fn has_seen_in(entry: Observation, id: Id, all: [Observation]) -> Bool {
  counts_in(entry, all)
    and (entry.saw.has(id) or any undo in all {
      undo.is_undo() and entry.saw.has(undo.slip_id()) and undo.saw.has(id)
    })
}

pub spec fn Slips.are_those_in(self, all: [Observation]) -> Bool {
  every entry: Observation { @counts(entry) == counts_in(entry, all) }
    and every entry: Observation {
      every id: Id { @has_seen(entry, id) == has_seen_in(entry, id, all) }
    }
}

pub fn Slips.new(all: [Observation]) -> Slips {
  claim result.are_those_in(all)

  Slips { undos: all.filter(each => each.is_undo()).group_by(undo => copy undo.slip_id()) }
}

pub fn Slips.has(self, entry: Observation) -> Bool { @undos.has(entry.id) }

pub fn Slips.counts(self, entry: Observation) -> Bool { not entry.is_undo() and not @has(entry) }

pub fn Slips.has_seen(self, entry: Observation, id: Id) -> Bool {
  entry.saw.any(
    named => named == id
      or (@undos.get(named) is some(undos) and undos.any(undo => undo.saw.has(id)))
  ) and @counts(entry)
}

pub fn Slips.seen_by(self, entry: Observation) -> List<Id> {
  claim every id: Id { result.has(id) == @has_seen(entry, id) }

  if not @counts(entry) { return [] }
  entry.saw
    + entry.saw.flat_map(named => copy @undos.get(named) else []).flat_map(undo => copy undo.saw)
}

pub proof fn entries_undo_nothing(all: [Observation], was: Slips, more: [Observation], now: Slips) {
  require was.are_those_in(all), now.are_those_in(more)
  require every each in all { more.has(each) }
  require every each in more { all.has(each) or not each.is_undo() }

  claim every each: Observation { now.counts(each) == was.counts(each) }
  claim every each: Observation {
    every id: Id { now.has_seen(each, id) == was.has_seen(each, id) }
  }
}

// An undo changes nothing but its own slip, and what an entry on top of that has seen.
pub proof fn one_more_undo(
  undo: Observation,
  all: [Observation],
  was: Slips,
  more: [Observation],
  now: Slips,
) {
  require was.are_those_in(all), now.are_those_in(more), undo.is_undo()
  require every each: Observation {
    if each.is_undo() { more.has(each) == (all.has(each) or each == undo) }
  }

  claim every each: Observation {
    now.counts(each) == (was.counts(each) and not undo.undoes(each.id))
  }

  claim every each: Observation {
    every id: Id {
      now.has_seen(each, id)
        == (now.counts(each)
          and (was.has_seen(each, id) or (each.saw.has(undo.slip_id()) and undo.saw.has(id))))
    }
  }
}
