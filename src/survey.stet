// A survey is every observation that a laptop has made or imported.
import ./observations { Observation }

pub type Survey { pub readonly observations: List<Observation> }
  // The order depends only on what's there, and not on how it arrived.
  claim @observations.strictly_sorted((a, b) => a.sort_key() < b.sort_key())

pub fn Survey.new() -> Survey { Survey { observations: [] } }

pub fn Survey.merged(take self, incoming: [Observation]) -> Survey {
  // Nothing is lost, and nothing is made up.
  claim every observation: Observation {
    result.observations.has(observation)
      == (@observations.has(observation) or incoming.has(observation))
  }

  var all = @observations + incoming

  // The keys are too large for the prover to see by itself that they can be sorted.
  prove every a in all {
    every b in all {
      every c in all {
        if a.sort_key() < b.sort_key() {
          not (b.sort_key() < a.sort_key())
            and (a.sort_key() < c.sort_key() or c.sort_key() < b.sort_key())
        }
      }
    }
  }

  // Most of it is in order already, so this is quicker than `sort_by`, which would store every key.
  all.sort_with((a, b) => a.sort_key() < b.sort_key())

  // Only equal observations tie, so once the repeats are gone, the order is strict.
  prove all.sorted((a, b) => a.sort_key() < b.sort_key())
  prove every a in all {
    every b in all {
      if a.sort_key() == b.sort_key() { a == b }
    }
  } by {
    observations.keys_are_unique(a, b)
  }

  all.dedup()
  prove all.sorted((a, b) => a.sort_key() < b.sort_key())
  proof order_is_strict(all)
  Survey { observations: all }
}

proof fn order_is_strict(all: [Observation]) {
  require all.sorted((a, b) => a.sort_key() < b.sort_key())
  require every i in 1..all.size { all[i - 1] != all[i] }

  claim all.strictly_sorted((a, b) => a.sort_key() < b.sort_key())

  prove every i in 1..all.size { all[i - 1].sort_key() < all[i].sort_key() } by {
    // Only equal observations tie, and the repeats are gone.
    observations.keys_are_unique(all[i - 1], all[i])
  }
}
