// Which buildings someone should go back to, and why.
import ./facts { Damage, Field }
import ./records { Record }

pub type Reason = disputed(Field) | missing(Field)

table is_required(field: Field) -> Bool {
  :damage or :access or :use or :location     => true
  :listing or :identity or :address or :notes => false
}

pub fn reasons(record: Record) -> List<Reason> {
  claim every field: Field { result.has(:disputed(field)) == record.is_disputed(field) }
  claim every field: Field {
    result.has(:missing(field))
      == (field is :damage | :access | :use | :location
        and every observation in record.shown { observation.fact.field() != field })
  }

  disputed = Field.all.filter(field => record.is_disputed(field))
  missing = Field.all.filter(field => is_required(field) and not record.has(field))
  all = disputed.map(field => Reason.disputed(field)) + missing.map(field => Reason.missing(field))
  prove every field: Field { all.has(:disputed(field)) == disputed.has(field) }
  prove every field: Field { all.has(:missing(field)) == missing.has(field) }
  all
}

pub fn is_needed(record: Record) -> Bool { not reasons(record).is_empty() }

// Buildings whose damage is unknown or disputed come first, and then the worst damaged.
pub fn in_order(records: [Record]) -> List<Record> {
  claim every record: Record {
    result.has(record) == (records.has(record) and not reasons(record).is_empty())
  }

  records.filter(record => is_needed(record)).sorted_by(record => urgency(record))
}

fn urgency(record: Record) -> (Bool, Int) {
  worst = record.worst_damage() else Damage.undamaged
  (record.has(:damage) and not record.is_disputed(:damage), -Int(worst))
}
