// The map records, as GeoJSON, and the list of buildings to revisit, as CSV.
import csv
import json { Json }
import ./facts { Damage, Degrees, Field, Point }
import ./records { Record }
import ./revisits

data Feature { kind: Text = "Feature", geometry: Geometry?, properties: Properties }

Feature is Json {
  kind as "type"
  writes_null = true
}

// A position is a longitude and then a latitude.
type Position = (Degrees, Degrees)
type Geometry = point(OnePlace) | multi_point(SeveralPlaces)
data OnePlace { coordinates: Position }
data SeveralPlaces { coordinates: List<Position> }

Geometry is Json {
  tag = :member("type")
  point as "Point"
  multi_point as "MultiPoint"
}

data Properties {
  building: Text,
  also_known_as: List<Text>,
  address: Text?,
  damage: Text?,
  // This is always one rating, so a map can be colored by it while the damage is disputed.
  worst_damage: Damage?,
  access: Text?,
  use: Text?,
  notes: Text?,
  disputed: List<Field>,
  revisit: Bool,
}

Properties is Json { writes_null = true }

pub fn map_records(records: [Record]) -> Text {
  features = records.map(record => json.encode(feature(record))).join(",\n")
  `{"type":"FeatureCollection","features":[` + "\n{features}\n]}\n"
}

fn feature(record: Record) -> Feature {
  positions = points(record).map(point => (Degrees(point.longitude), Degrees(point.latitude)))
  Feature {
    geometry: match positions {
      [] => none
      [only] => :point(OnePlace { coordinates: only })
      else => :multi_point(SeveralPlaces { coordinates: positions })
    },
    properties: Properties {
      building: record.building,
      also_known_as: record.other_ids,
      address: cell(record, :address),
      damage: cell(record, :damage),
      worst_damage: record.worst_damage(),
      access: cell(record, :access),
      use: cell(record, :use),
      notes: cell(record, :notes),
      disputed: Field.all.filter(field => record.is_disputed(field)),
      revisit: revisits.is_needed(record),
    },
  }
}

pub fn revisit_list(records: [Record]) -> Text {
  var out = csv.Writer.for_people(',', [:words, :words])
  out.write_row([
    "building", "address", "latitude", "longitude", "damage", "access", "why", "notes",
    "also_known_as",
  ])
  for record in revisits.in_order(records) {
    (latitude, longitude) = match points(record) {
      [only] => ("{only.latitude}", "{only.longitude}")
      else => ("", "")
    }

    out.write_row([
      record.building,
      cell(record, :address) else "",
      latitude,
      longitude,
      cell(record, :damage) else "",
      cell(record, :access) else "",
      revisits.reasons(record).map(reason => explain(record, reason)).join("; "),
      cell(record, :notes) else "",
      record.other_ids.join(" / "),
    ])
  }

  // Without this mark, Excel misreads accents.
  "\u{feff}{out.take_text()}"
}

fn explain(record: Record, reason: revisits.Reason) -> Text {
  match reason {
    :disputed(field) => "{field.name} is disputed ({record.answer_text(field)})"
    :missing(field) => "{field.name} is missing"
  }
}

fn cell(record: Record, field: Field) -> Text? {
  if not record.has(field) { return none }
  mark = if record.is_disputed(field) { "DISPUTED: " } else { "" }
  mark + record.answer_text(field)
}

fn points(record: Record) -> List<Point> {
  record.answers(:location).filter_map(fact => if fact is :location(point) { point } else { none })
}
