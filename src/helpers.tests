import ./edits { entries_for }
import ./facts { Fact, Join }
import ./observations { Stamp }
import ./survey { Survey }

// Returns the survey after someone who's looking at it has entered these facts about a building.
pub fn with_entries(survey: Survey, building: Str, entered: [Fact], stamp: Stamp) -> Survey {
  survey.merged(entries_for(survey, building, entered, stamp))
}

// Returns the survey after someone has entered these facts in it, one after another.
pub fn entered(survey: Survey, author: Str, building: Str, entries: [Fact]) -> Survey {
  var edited = copy survey
  for fact in entries {
    stamp = Stamp { author, clock: "2027-01-07 09:00 UTC", salt: u32(edited.observations.size) }
    edited = with_entries(edited, building, [fact], stamp)
  }

  edited
}

// These return the survey after a decision about the IDs. A join keeps the first.
pub fn joined(survey: Survey, author: Str, ids: [Text]) -> Survey {
  entered(survey, author, ids[0], [:joined(Join { kept: ids[0], others: ids[1..] })])
}

pub fn separated(survey: Survey, author: Str, ids: [Text]) -> Survey {
  entered(survey, author, ids[0], [:separated(ids)])
}

pub fn both(first: Survey, second: Survey) -> Survey { first.merged(second.observations) }

pub fn at(typed: Str) -> Fact {
  :location(facts.parse_point(typed) else panic("that's a point"))
}
