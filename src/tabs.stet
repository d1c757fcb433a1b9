// Which buildings belong in each tab, and which match a search.
import ./facts
import ./records { Record }
import ./revisits

pub table Tab | title: Str {
  buildings   | "All"
  to_settle   | "To settle"
  to_revisit  | "To revisit"
  duplicates  | "Duplicates"
}

pub fn Tab.includes(self, record: Record, with_twins: Set<Text>) -> Bool {
  claim if self == :to_settle { result == record.has_conflict() }

  // These are the buildings that `revisits.in_order` gives for revisit.csv.
  claim if self == :to_revisit { result == not revisits.reasons(record).is_empty() }

  match self {
    :buildings => true
    :to_settle => record.first_dispute() is not none
    :to_revisit => revisits.is_needed(record)
    :duplicates => with_twins.has(record.building)
  }
}

// The tab that's chosen, and the search, written as an ID would be.
pub data Filter { tab: Tab, search_id: Text, with_twins: Frozen<Set<Text>> }

pub fn Filter.includes(self, record: Record) -> Bool {
  @tab.includes(record, @with_twins.value) and matches(record, @search_id)
}

pub fn matches(record: Record, search_id: Str) -> Bool {
  search_id.is_empty()
    or record.ids().any(id => id.contains(search_id))
    or facts.building_id(record.answer_text(:address)).contains(search_id)
}
