// The truckers' pooled notes on when lots are full.
import ./lot_names { lot_key }
import ./notes_file { Note }
import ./periods { Period }

pub type LotNotes { full_by_lot: Map<Text, List<Period>> = Map() }

pub fn LotNotes.new() -> LotNotes { LotNotes {} }

// One of these notes says that the lot with this key is full in this period.
pub spec fn is_noted(notes: [Note], key: Text, period: Period) -> Bool {
  any note in notes { lot_key(note.lot) == key and note.full == period }
}

// The period that a noted one stands for on a trip. Its days only count if the trip has one.
pub spec fn counts_as(noted: Period, period: Period, has_weekday: Bool) -> Bool {
  period.start == noted.start
    and period.length == noted.length
    and if has_weekday { period.days == noted.days } else { period.days is none }
}

pub spec fn LotNotes.lists(self, key: Text, period: Period) -> Bool {
  @full_by_lot.get(key) is some(full) and full.has(period)
}

// Where notes disagree, a lot is full if any of them says so.
pub fn LotNotes.add(edit self, notes: [Note]) {
  claim every key: Text {
    every period: Period {
      @lists(key, period) == ((old self).lists(key, period) or is_noted(notes, key, period))
    }
  }

  for at, note in notes {
    invariant every key: Text {
      every period: Period {
        @lists(key, period) == ((old self).lists(key, period) or is_noted(notes[..at], key, period))
      }
    }

    @full_by_lot.get_or_insert(lot_key(note.lot), []).push_unique(note.full)
  }
}

pub fn LotNotes.full_hours(self, lot: Str) -> List<Period> {
  claim every period: Period { result.has(period) == @lists(lot_key(lot), period) }

  @full_by_lot.get(lot_key(lot)) else []
}
