import ./facts { Fact }
import ./observations { Stamp }
import ./records { observe }
import ./survey { Survey }

// Returns the survey after someone has entered these facts in it, one after another.
pub fn entered(survey: Survey, author: Str, building: Str, entries: [Fact]) -> Survey {
  var edited = copy survey
  for fact in entries {
    stamp = Stamp { author, clock: "2027-01-07 09:00 UTC", salt: u32(edited.observations.size) }
    edited = edited.merged([observe(edited, building, fact, stamp)])
  }

  edited
}

pub fn both(first: Survey, second: Survey) -> Survey { first.merged(second.observations) }

pub fn at(typed: Str) -> Fact {
  :location(facts.parse_point(typed) else panic("that's a point"))
}
