// How the screen's width is shared between the list and the form, and how an ID is fitted in.
import unicode

// The list grows to show this many characters of an ID, if the form can spare the room.
const wanted_id_characters = 20

// An ID of up to this many is never cut. If they're wide ones, it may take two lines.
const uncut_id_characters = 10

// An ID that's cut keeps at least this many at its end.
const kept_id_characters = 6

pub const damage_width = 9
pub const to_do_width = 7

// The list's borders, its scroll bar, and its "To do" column with a gap.
const list_trim = 2 + 1 + to_do_width + 1

// A panel's corners, and a space on each side of its title.
const title_trim = 4

// In this, every rating of a dispute is still in view.
const narrowest_form = 29

pub data Layout { list_width: Size, id_width: Size, has_damage_column: Bool, title_width: Size }

pub fn wanted_width(id: Str) -> Size {
  Size(unicode.display_width(unicode.first_graphemes(id, wanted_id_characters)))
}

// The IDs come before the damage column, since the form shows the damage too.
pub fn Layout.new(columns: Size, wanted_id_width: Size) -> Layout {
  wanted = max(wanted_id_width, "ID".size) + damage_width + 1 + list_trim
  list_width = max(columns * 42 / 100, min(wanted, columns - narrowest_form))
  has_damage_column = list_width >= wanted
  Layout {
    list_width,
    id_width: max(list_width - list_trim - if has_damage_column { damage_width + 1 } else { 0 }, 0),
    has_damage_column,
    title_width: max(columns - list_width - title_trim, 0),
  }
}

// The arrows and the gaps beside the tabs, and the spaces around each title.
const header_trim = 4
const tab_trim = 3

// The tabs that don't fit lose their titles, from the last, so that the others keep their counts.
pub fn fitted_tabs(titles: [Text], chosen: Size, columns: Size) -> List<Text> {
  var shown = copy titles
  for at in reverse 0..shown.size {
    width = header_trim + shown.sum(title => title.char_count() + tab_trim)
    if width > columns and at != chosen { shown[at] = "…" }
  }

  shown
}

// An ID that doesn't fit loses its middle, since IDs in a series differ at their ends.
pub fn fitted(id: Str, width: Size) -> Text {
  characters = unicode.graphemes(id).list()
  if characters.size <= uncut_id_characters or unicode.display_width(id) <= width { return id }
  half = unicode.truncate_start(id, width / 2, ellipsis: "")
  end = characters.last_items(max(unicode.grapheme_count(half), kept_id_characters)).join("")
  start = unicode.truncate(id, max(width - unicode.display_width(end) - 1, 0), ellipsis: "")
  "{if start.is_empty() { characters[0] } else { start[..] }}…{end}"
}

expect fitted("DISTRICT-7-PARCEL-2027-000123", 20) == "DISTRICT-…027-000123"
