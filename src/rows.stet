// The rows of the list, and which one is selected.
//
// A building is *listed* if it has a record. Whether it has a *row* depends on the tab and the
// search. The selected building always has one, even if it isn't listed. Otherwise the form would
// move to another building, which would get the next entry.
import ./ids
import ./records { Record, blank }
import ./relations { Relations }
import ./tabs { Filter }

type Row =
  // The building's position in the records.
  | listed(Size)
  // The blank form of a building that's no longer listed.
  | unlisted(Frozen<Record>)

// Its methods are given the records that it was last rebuilt from.
pub type Rows { all: Frozen<List<Row>>, pub readonly selected: Size }

pub fn Rows.new() -> Rows { Rows { all: Frozen.of([]), selected: 0 } }

// If there's no building to select, the selection keeps its place as nearly as it can.
pub fn Rows.rebuild(
  edit self,
  records: [Record],
  relations: Relations,
  filter: Filter,
  selecting: Text?,
) {
  claim every position, record in records {
    @has(position) == (selecting == some(record.building) or filter.includes(record))
  }

  claim if selecting is not none { @selected_record(records)?.building == selecting }
  claim if any record in records { selecting == some(record.building) } {
    @selected_position() is some(position)
      and position < records.size
      and selecting == some(records[position].building)
  }

  claim @all.any(row => row is :unlisted(_))
    == (selecting is not none and every record in records { selecting != some(record.building) })

  every_position = List.filled_by(records.size, position => Size(position))
  positions = every_position.filter(
    position => selecting == some(records[position].building) or filter.includes(records[position])
  )
  var all = positions.map(position => Row.listed(position))
  if positions.find_where(position => selecting == some(records[position].building)) is some(row) {
    @selected = row
  } else if selecting is some(building) {
    key = ids.sort_key(building)
    @selected =
      positions.partition_point(position => ids.sort_key(records[position].building) < key)
    all.insert(@selected, :unlisted(Frozen.of(blank(building, relations))))
  } else {
    @selected = min(@selected, max(all.size - 1, 0))
  }

  @all = Frozen.of(all)
}

pub fn Rows.count(self) -> Size { @all.size }

// The building at this position in the records has a row.
pub spec fn Rows.has(self, position: Size) -> Bool { @all.has(:listed(position)) }

pub fn Rows.record_at(self, row: Size, records: [Record]) -> read Record {
  match @all[row] {
    :listed(position) => records[position]
    :unlisted(form) => form.value
  }
}

pub fn Rows.selected_record(self, records: [Record]) -> read Record? {
  if @selected < @all.size { @record_at(@selected, records) } else { none }
}

// Returns the selected building's position in the records, if it's listed.
pub fn Rows.selected_position(self) -> Size? {
  if @all.get(@selected) is some(:listed(position)) { position } else { none }
}

pub fn Rows.move_to(edit self, row: Size) {
  if row != @selected { @drop_if_unlisted(replace(edit @selected, row)) }
}

// If the selected building is no longer listed, this gives its row to the next one.
pub fn Rows.drop_unlisted(edit self) { @drop_if_unlisted(@selected) }

fn Rows.drop_if_unlisted(edit self, row: Size) {
  if @all.get(row) is not some(:unlisted(_)) { return }
  _ = @all.edit_value(all => all.remove(row))
  if @selected > row or @selected == @all.size { @selected = max(@selected - 1, 0) }
}
