// The truckers' pooled notes on when lots are full.
import csv
import unicode
import ./daily { Period }

type LotName = Text where not it.is_blank(), "can't be blank"

data Note { lot: LotName, full: Period }

Note is csv.Csv

pub type LotNotes { full_by_lot: Map<Text, List<Period>> = Map() }

pub fn LotNotes.new() -> LotNotes { LotNotes {} }

// Many people type and paste these names, so case, spacing and invisible characters don't count.
fn lot_key(name: Str) -> Text {
  var visible = ""
  for char in name.chars {
    if not char.is_space() and not unicode.is_default_ignorable(char) { visible.push_char(char) }
  }

  unicode.name_key(visible)
}

// Adds the notes in a CSV file. Where notes disagree, a lot is full if any of them says so.
pub fn LotNotes.add_file(edit self, text: Str) {
  for note in csv.decode<Note>(text, ',', csv.RecordOptions { trim_cells: true }) {
    @full_by_lot.get_or_insert(lot_key(note.lot), []).push_unique(note.full)
  }
}

pub fn LotNotes.full_hours(self, lot: Str) -> List<Period> {
  @full_by_lot.get(lot_key(lot)) else []
}
