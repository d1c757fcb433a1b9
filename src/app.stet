// The state of the interface: the survey, the rows of the list, and what's open.
import ./facts { Fact, Field }
import ./identities
import ./ids
import ./layout
import ./records { Record, records_of }
import ./relations { Relations, relations_of }
import ./rows { Rows }
import ./store { SaveError }
import ./survey { Survey }
import ./tabs { Filter, Tab }
import ./twins { Twins }
import ./undo_step { UndoStep }

// What the command line gave.
pub data Setup { author: Text, file: Path, swap_folder: Path, export_folder: Path }

// A dialog about a field is for the selected building.
pub type Dialog =
  | new_building
  | pick(Field)
  | write(Field)
  | settle(Field)
  // This settles an identity that has more IDs than there are keys.
  | type_kept_id
  // This has the ID of the other building, if one has been chosen.
  | compare(Text?)
  | type_other_id
  | remove
  | sources
  | find
  | history

pub type Notice = done(Text) | problem(Text)

// `not_done` begins the message, such as "Not saved", unless the change may have been kept.
pub fn save_problem(not_done: Str, error: SaveError) -> Notice {
  :problem(match error {
    :damaged(reason) => "{not_done}: {reason}"
    :file_error(reason) => "{not_done}: {reason}"
    :unconfirmed => "The disk failed as it finished, so this may not be kept. Try again."
  })
}

// A file in the swap folder, and what came of importing it.
pub data Source { name: Text, outcome: Notice? = none }

// The state is copied for each key, so its large parts are frozen.
pub type App {
  pub readonly setup: Setup,
  pub readonly survey: Frozen<Survey> = Frozen.of(Survey()),
  pub readonly records: Frozen<List<Record>> = Frozen.of(records_of(Survey())),
  pub readonly relations: Frozen<Relations> = Frozen.of(relations_of(Survey())),
  twins: Frozen<Twins> = Frozen.of(Twins([], identities.identities_of([]))),
  // The buildings that have a likely twin.
  with_twins: Frozen<Set<Text>> = Frozen.of(Set()),
  pub readonly tab_titles: List<Text> = [],
  // The room that the list would like for its IDs. It's the same in every tab.
  pub readonly wanted_id_width: Size = 0,
  pub readonly tab: Tab = :buildings,
  // Only buildings that have this in an ID or their address have a row.
  pub readonly search: Text = "",
  pub rows: Rows = Rows(),
  pub dialog: Dialog? = none,
  // The text in the dialog's input.
  pub typed: Text = "",
  pub notice: Notice? = none,
  pub sources: List<Source> = [],
  pub selected_source: Size = 0,
  // This window's last entry, if it's of a kind that can be undone.
  pub undo: UndoStep? = none,
}
  // The records that are shown and exported are never out of date.
  claim @records.value == records_of(@survey.value)

pub fn App.new(setup: Setup, take survey: Survey) -> App {
  var app = App { setup }
  app.show_survey(survey, none)
  app
}

pub fn App.show_survey(edit self, take survey: Survey, selecting: Text?) {
  claim identical(@survey.value, old survey)
  claim if selecting is some(id) { @selected_building() == some(@relations.name(id)) }

  records = records_of(survey)
  @relations = Frozen.of(relations_of(survey))
  @twins = Frozen.of(Twins(records, @relations.identities))
  var with_twins = Set<Text>()
  for position, record in records {
    if @twins.has_any(position) { with_twins.add(record.building) }
  }

  @tab_titles =
    Tab.all.map(tab => "{tab.title} {records.count(record => tab.includes(record, with_twins))}")
  @with_twins = Frozen.of(with_twins)
  @wanted_id_width = records.map(record => layout.wanted_width(record.building)).max() else 0
  @records = Frozen.of(records)
  @survey = Frozen.of(survey)

  // A join may have given the building another ID.
  @rebuild_rows(selecting.map(building => copy @relations.name(building)))
}

// Returns the listed building that has this ID, whether or not it goes by it.
pub fn App.record_of(self, id: Str) -> read Record? {
  building = @relations.name(id)
  @records.first_where(record => record.building == building)
}

// Returns the records of a survey, which is usually the one on show.
pub fn App.records_in(self, survey: Survey) -> Frozen<List<Record>> {
  if survey == @survey.value { @records } else { Frozen.of(records_of(survey)) }
}

// A building that isn't listed has no answers.
pub fn App.answers(self, id: Str, field: Field) -> List<Fact> {
  @record_of(id)?.answers(field) else []
}

pub fn App.record_at(self, row: Size) -> read Record { @rows.record_at(row, @records.value) }

pub fn App.selected_record(self) -> read Record? { @rows.selected_record(@records.value) }

pub fn App.selected_building(self) -> Text? { @selected_record()?.building }

// Returns the IDs of the selected building's likely twins, in list order.
pub fn App.selected_twins(self) -> List<Text> {
  selected = @rows.selected_position() else return []
  @twins.of(selected).map(position => copy @records[position].building)
}

pub fn App.select(edit self, building: Str) {
  claim every record in @records.value {
    if record.building == building { @selected_record() == record }
  }

  @rebuild_rows(building)
}

pub fn App.show_tab(edit self, tab: Tab) {
  @tab = tab
  @rows = Rows()
  @rebuild_rows(none)
}

// A blank ends the search, and keeps the selection.
pub fn App.find(edit self, typed: Str) {
  @search = facts.tidy(typed)
  if @search.is_empty() { @rebuild_rows(@selected_building()) } else { @show_tab(@tab) }
}

fn App.rebuild_rows(edit self, selecting: Text?) {
  claim every position, record in @records.value {
    @rows.has(position)
      == (selecting == some(record.building)
        or (@tab.includes(record, @with_twins.value)
          and tabs.matches(record, facts.building_id(@search))))
  }

  claim if selecting is not none { @selected_building() == selecting }

  filter = Filter { tab: @tab, search_id: facts.building_id(@search), with_twins: @with_twins }
  @rows.rebuild(@records.value, @relations.value, filter, selecting)
}

pub fn App.open(edit self, dialog: Dialog, typed: Str = "") {
  (@dialog, @typed, @notice) = (dialog, typed, none)
}

pub fn App.close(edit self) { (@dialog, @notice) = (none, none) }

// A disputed field always opens with its observations, so nobody can type over them unseen.
pub fn App.open_field(edit self, field: Field) {
  claim if (old self).selected_record() is some(record) and record.is_disputed(field) {
    @dialog == :settle(field) and @selected_record() == record
  }

  record = @selected_record() else return
  if record.is_disputed(field) { return @open(:settle(field)) }
  if not field.choices().is_empty() { return @open(:pick(field)) }
  @open(:write(field), offered_text(record, field))
}

// Returns the text that a field's input starts with.
pub fn offered_text(record: Record, field: Field) -> Text {
  if field == :notes or record.is_disputed(field) { "" } else { record.answer_text(field) }
}

// A building whose identity is disputed can't be joined to another, so this opens its dispute.
pub fn App.open_comparison(edit self) {
  claim if (old self).selected_record() is some(record) and record.is_disputed(:identity) {
    @dialog == :settle(:identity)
  }

  record = @selected_record() else return
  if record.is_disputed(:identity) { return @open_field(:identity) }
  @open(:compare(@selected_twins().first()))
}

// Removing a building mustn't be a way to lose a dispute that nobody has looked at.
pub fn App.open_removal(edit self) {
  claim if @selected_record() is some(record) {
    @dialog == if record.has_conflict() { old @dialog } else { some(Dialog.remove) }
  }

  record = @selected_record() else return
  if record.first_dispute() is none { return @open(:remove) }
  @notice = :problem(settle_before_removing(record))
}

pub fn settle_before_removing(record: Record) -> Text {
  "Settle the disputes about {record.building} before you remove it."
}

// Opens the first dispute at or after the selected building, going round to the top.
pub fn App.open_next_dispute(edit self) {
  claim if any record in @records.value { record.has_conflict() } {
    @dialog is some(:settle(field))
      and @selected_record() is some(record)
      and record.is_disputed(field)
  } else {
    @dialog == old @dialog
  }

  from = ids.sort_key(@selected_building() else "")
  disputed = @records.filter(record => Tab.to_settle.includes(record, @with_twins.value))
  next = disputed.first_where(record => ids.sort_key(record.building) >= from)
    else disputed.first() else {
      @notice = :done("There's nothing to settle.")
      return
    }

  @select(next.building)
  prove @selected_record() == next
  @open_field(next.first_dispute() else panic("it has a dispute"))
}
