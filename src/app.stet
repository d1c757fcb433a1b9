// The state of the interface: the survey, the buildings that are listed, and what's open.
import ./facts { Fact, Field }
import ./identities
import ./ids
import ./relations { Relations, relations_of }
import ./layout
import ./records { Record, records_of }
import ./revisits
import ./store { SaveError }
import ./survey { Survey }
import ./twins { Twins }
import ./undo_step { UndoStep }

// What the command line gave.
pub data Setup { author: Text, file: Path, swap_folder: Path, export_folder: Path }

pub table Tab | title: Str {
  buildings   | "All"
  to_settle   | "To settle"
  to_revisit  | "To revisit"
  duplicates  | "Duplicates"
}

fn Tab.includes(self, record: Record, with_twins: Set<Text>) -> Bool {
  claim if self == :to_settle { result == record.has_conflict() }

  // These are the buildings that `revisits.in_order` gives for revisit.csv.
  claim if self == :to_revisit { result == not revisits.reasons(record).is_empty() }

  match self {
    :buildings => true
    :to_settle => record.first_dispute() is not none
    :to_revisit => revisits.is_needed(record)
    :duplicates => with_twins.has(record.building)
  }
}

// A dialog about a field is for the selected building.
pub type Dialog =
  | new_building
  | pick(Field)
  | write(Field)
  // This has the ID of the other building, if one has been chosen.
  | compare(Text?)
  | type_other_id
  | remove
  | sources
  | find
  | history

pub type Notice = done(Text) | problem(Text)

// `not_done` begins the message, such as "Not saved", unless the change may have been kept.
pub fn save_problem(not_done: Str, error: SaveError) -> Notice {
  :problem(match error {
    :damaged(reason) => "{not_done}: {reason}"
    :file_error(reason) => "{not_done}: {reason}"
    :unconfirmed => "The disk failed as it finished, so this may not be kept. Try again."
  })
}

// A file in the swap folder, and what came of importing it.
pub data Source { name: Text, outcome: Notice? = none }

// The state is copied for each key, so its large parts are frozen.
pub type App {
  pub readonly setup: Setup,
  pub readonly survey: Frozen<Survey> = Frozen.of(Survey()),
  pub readonly records: Frozen<List<Record>> = Frozen.of(records_of(Survey())),
  pub readonly relations: Frozen<Relations> = Frozen.of(relations_of(Survey())),
  twins: Frozen<Twins> = Frozen.of(Twins([], identities.identities_of([]))),
  // The buildings that have a likely twin.
  with_twins: Frozen<Set<Text>> = Frozen.of(Set()),
  pub readonly tab_titles: List<Text> = [],
  // The room that the list would like for its IDs. It's the same in every tab.
  pub readonly wanted_id_width: Size = 0,
  pub readonly tab: Tab = :buildings,
  // Only buildings that have this in an ID or their address are listed.
  pub readonly search: Text = "",
  // The position in `records` of each building that's listed.
  rows: Frozen<List<Size>> = Frozen.of([]),
  // The blank form of the selected building, if it's no longer listed. It has an extra row.
  unlisted: Record? = none,
  pub readonly selected: Size = 0,
  pub dialog: Dialog? = none,
  // The text in the dialog's input.
  pub typed: Text = "",
  pub notice: Notice? = none,
  pub sources: List<Source> = [],
  pub selected_source: Size = 0,
  // This window's last entry, if it's of a kind that can be undone.
  pub undo: UndoStep? = none,
}
  // The records that are shown and exported are never out of date.
  claim @records.value == records_of(@survey.value)

pub fn App.new(setup: Setup, take survey: Survey) -> App {
  var app = App { setup }
  app.show_survey(survey, none)
  app
}

pub fn App.row_count(self) -> Size {
  @rows.size + if @unlisted is none { 0 } else { 1 }
}

pub fn App.record_at(self, row: Size) -> read Record {
  if @unlisted is some(blank) {
    if row == @selected { return blank }
    if row > @selected { return @records[@rows[row - 1]] }
  }

  @records[@rows[row]]
}

// Returns the listed building that has this ID, whether or not it goes by it.
pub fn App.record_of(self, id: Str) -> read Record? {
  building = @relations.name(id)
  @records.first_where(record => record.building == building)
}

// Returns the records of a survey, which is usually the one on show.
pub fn App.records_in(self, survey: Survey) -> Frozen<List<Record>> {
  if survey == @survey.value { @records } else { Frozen.of(records_of(survey)) }
}

// A building that isn't listed has no answers.
pub fn App.answers(self, id: Str, field: Field) -> List<Fact> {
  @record_of(id)?.answers(field) else []
}

pub fn App.selected_record(self) -> read Record? {
  if @unlisted is not none or @selected < @rows.size { @record_at(@selected) } else { none }
}

// Returns the IDs of the selected building's likely twins, in list order.
pub fn App.selected_twins(self) -> List<Text> {
  if @unlisted is not none { return [] }
  @twins.of(@rows[@selected]).map(position => copy @records[position].building)
}

pub fn App.open(edit self, dialog: Dialog, typed: Str = "") {
  (@dialog, @typed, @notice) = (dialog, typed, none)
}

pub fn App.close(edit self) { (@dialog, @notice) = (none, none) }

// A disputed field always opens with its observations, so nobody can type over them unseen.
pub fn App.open_field(edit self, field: Field) {
  claim if (old self).selected_record() is some(record) and record.is_disputed(field) {
    @dialog == :pick(field) and @selected_record() == record
  }

  record = @selected_record() else return
  if record.is_disputed(field) or not field.choices().is_empty() { return @open(:pick(field)) }
  @open(:write(field), offered_text(record, field))
}

// Returns the text that a field's input starts with.
pub fn offered_text(record: Record, field: Field) -> Text {
  if field == :notes or record.is_disputed(field) { "" } else { record.answer_text(field) }
}

// A building whose identity is disputed can't be joined to another, so this opens its dispute.
pub fn App.open_comparison(edit self) {
  claim if (old self).selected_record() is some(record) and record.is_disputed(:identity) {
    @dialog == :pick(:identity)
  }

  record = @selected_record() else return
  if record.is_disputed(:identity) { return @open_field(:identity) }
  @open(:compare(@selected_twins().first()))
}

// Removing a building mustn't be a way to lose a dispute that nobody has looked at.
pub fn App.open_removal(edit self) {
  claim if @selected_record() is some(record) {
    @dialog == if record.has_conflict() { old @dialog } else { some(Dialog.remove) }
  }

  record = @selected_record() else return
  if record.first_dispute() is none { return @open(:remove) }
  @notice = :problem(settle_before_removing(record))
}

pub fn settle_before_removing(record: Record) -> Text {
  "Settle the disputes about {record.building} before you remove it."
}

// Opens the first dispute at or after the selected building, going round to the top.
pub fn App.open_next_dispute(edit self) {
  claim if any record in @records.value { record.has_conflict() } {
    @dialog is some(:pick(field))
      and @selected_record() is some(record)
      and record.is_disputed(field)
  } else {
    @dialog == old @dialog
  }

  from = ids.sort_key(@selected_building() else "")
  disputed = @records.filter(record => Tab.to_settle.includes(record, @with_twins.value))
  next = disputed.first_where(record => ids.sort_key(record.building) >= from)
    else disputed.first() else {
      @notice = :done("There's nothing to settle.")
      return
    }

  @select(next.building)
  prove @selected_record() == next
  @open_field(next.first_dispute() else panic("it has a dispute"))
}

pub fn App.show_survey(edit self, take survey: Survey, selecting: Text?) {
  claim identical(@survey.value, old survey)
  claim if selecting is some(id) { @selected_building() == some(@relations.name(id)) }

  records = records_of(survey)
  @relations = Frozen.of(relations_of(survey))
  @twins = Frozen.of(Twins(records, @relations.identities))
  var with_twins = Set<Text>()
  for position, record in records {
    if @twins.has_any(position) { with_twins.add(record.building) }
  }

  @tab_titles =
    Tab.all.map(tab => "{tab.title} {records.count(record => tab.includes(record, with_twins))}")
  @with_twins = Frozen.of(with_twins)
  @wanted_id_width = records.map(record => layout.wanted_width(record.building)).max() else 0
  @records = Frozen.of(records)
  @survey = Frozen.of(survey)

  // A join may have given the building another ID.
  @list_rows(selecting.map(building => copy @relations.name(building)))
}

pub fn App.selected_building(self) -> Text? { @selected_record()?.building }

pub fn App.select(edit self, building: Str) {
  claim every record in @records.value {
    if record.building == building { @selected_record() == record }
  }

  @list_rows(building)
}

pub fn App.move_to(edit self, row: Size) {
  if row == @selected { return }
  @selected = if @unlisted is not none and row > @selected { row - 1 } else { row }
  @unlisted = none
}

// If the selected building is no longer listed, this gives its row to the next one.
pub fn App.drop_unlisted(edit self) {
  if @unlisted is not none { @list_rows(none) }
}

pub fn App.show_tab(edit self, tab: Tab) {
  @tab = tab
  @selected = 0
  @list_rows(none)
}

// A blank ends the search, and keeps the selection.
pub fn App.find(edit self, typed: Str) {
  @search = facts.tidy(typed)
  if @search.is_empty() { @list_rows(@selected_building()) } else { @show_tab(@tab) }
}

fn matches(record: Record, search_id: Str) -> Bool {
  search_id.is_empty()
    or record.ids().any(id => id.contains(search_id))
    or facts.building_id(record.answer_text(:address)).contains(search_id)
}

// The building to select has a row even if it no longer belongs in the tab, or has no record.
// Otherwise the form would move to another building, which would get the next entry.
fn App.list_rows(edit self, selecting: Text?) {
  claim every position, record in @records.value {
    @rows.has(position)
      == (selecting == some(record.building)
        or (@tab.includes(record, @with_twins.value)
          and matches(record, facts.building_id(@search))))
  }

  claim if any record in @records.value { selecting == some(record.building) } {
    @selected < @rows.size and selecting == some(@records[@rows[@selected]].building)
  }

  claim if selecting is not none { @selected_building() == selecting }
  claim (@unlisted is none)
    == (selecting is none or any record in @records.value { selecting == some(record.building) })

  search_id = facts.building_id(@search)
  var rows = List<Size>()
  for position, record in @records.value {
    // The prover doesn't always find these by itself.
    invariant every at, each in @records.value {
      rows.has(at)
        == (at < position
          and (selecting == some(each.building)
            or (@tab.includes(each, @with_twins.value) and matches(each, search_id))))
    }

    invariant every at in 0..position {
      if selecting == some(@records[at].building) {
        @selected < rows.size
          and rows[@selected] < position
          and selecting == some(@records[rows[@selected]].building)
      }
    }

    is_selected = selecting == some(record.building)
    if is_selected { @selected = rows.size }
    if is_selected or (@tab.includes(record, @with_twins.value) and matches(record, search_id)) {
      rows.push(position)
    }
  }

  if selecting is some(building) and not @records.any(record => record.building == building) {
    @unlisted = records.blank(building, @relations.value)
    key = ids.sort_key(building)
    @selected = rows.partition_point(position => ids.sort_key(@records[position].building) < key)
  } else {
    @unlisted = none
    @selected = min(@selected, max(rows.size - 1, 0))
  }

  @rows = Frozen.of(rows)
}
