// The truckers' pooled notes on when lots are full.
import csv
import unicode
import ./periods { Period }

pub type LotName = Text
  where not it.is_blank(), "can't be blank",
    not it.chars.all(char => is_left_out(char)),
    "must be the lot's name, written out in place of any ditto mark or dash"

pub data Note { lot: LotName, full: Period }

pub Note is csv.Csv

pub type LotNotes { full_by_lot: Map<Text, List<Period>> = Map() }

pub fn LotNotes.new() -> LotNotes { LotNotes {} }

fn is_invisible(char: Char) -> Bool {
  char.is_space() or unicode.is_default_ignorable(char) or unicode.category(char) is :control
}

fn is_ignored(char: Char) -> Bool {
  is_invisible(char) or unicode.category(char).label.starts_with("P")  // any kind of punctuation
}

// Unicode calls these letters, symbols or accents, but they stand in for punctuation.
fn looks_like_punctuation(char: Char) -> Bool {
  match char {
    '\u{2bb}' | '\u{2bc}' | '`' | '\u{b4}' => true  // for an apostrophe
    '\u{2212}' => true                              // the minus sign, for a dash
    '\u{305}' | '\u{333}' => true                   // for an overline and a double underline
    else => false
  }
}

fn is_left_out(char: Char) -> Bool { is_ignored(char) or looks_like_punctuation(char) }

fn without(text: Str, is_dropped: fn(Char) -> Bool) -> Text {
  var kept = ""
  for char in text.chars {
    if not is_dropped(char) { kept.push_char(char) }
  }

  kept
}

// Many people type and paste these names, so case, spacing, punctuation, invisible characters and
// the style of a character don't count.
pub fn lot_key(name: Str) -> Text {
  // Characters are dropped on both sides of NFKC, since it hides some punctuation (´ becomes an
  // accent) and brings out more (⑴ becomes (1), and ŉ becomes U+02BC and n).
  typed = without(name, is_left_out)
  plain = without(unicode.nfkc(typed), char => is_ignored(char) or char == '\u{2bc}')
  unicode.name_key(plain)
}

// A row that may hide a note, by the line on which it begins.
pub type HiddenNote = line_break(line: Size) | stray_period(line: Size)

pub HiddenNote is Shown {
  fn text(self) -> Text {
    match self {
      :line_break(line) => "the row that begins on line {line} has a line break inside quotes"
        + " (remove any ditto marks, and keep each note on one line)"
      :stray_period(line) => "line {line} has a period outside the full column"
        + " (give each period a line of its own, under a header that names lot and full)"
    }
  }
}

// What `trim_cells` removes before a cell is decoded.
const padding = ascii_set(" \t")

// Counting colons first spares most rows from being read twice.
fn has_more_periods(row: [Text], most: Int) -> Bool {
  row.count(cell => cell.has(':')) > most
    and row.count(cell => periods.looks_like_period(cell.trim_chars(padding))) > most
}

// CSV reads all that's between two stray quotes, such as ditto marks, as one cell. That may take in
// other notes, so each row has to be one line. Decoding takes one period from each row under the
// header, so any other would be lost.
fn refuse_hidden_notes(text: Str) {
  var rows = csv.reader(text, ','), most_periods = 0
  loop {
    has_row = rows.next() catch e {
      if e.line > rows.line { fail HiddenNote.line_break(rows.line) }
      return  // Decoding tells of any other mistake in the CSV.
    }

    if not has_row { return }
    if rows.row.any(cell => cell.has('\n') or cell.has('\r')) {
      fail HiddenNote.line_break(rows.line)
    }

    if has_more_periods(rows.row, most_periods) { fail HiddenNote.stray_period(rows.line) }
    most_periods = 1
  }
}

// The notes in a CSV file.
pub fn parse(text: Str) -> List<Note> {
  refuse_hidden_notes(text)
  csv.decode<Note>(text, ',', csv.RecordOptions { trim_cells: true })
}

// One of these notes says that the lot with this key is full in this period.
pub spec fn is_noted(notes: [Note], key: Text, period: Period) -> Bool {
  any note in notes { lot_key(note.lot) == key and note.full == period }
}

// The period that a noted one stands for on a trip. Its days only count if the trip has one.
pub spec fn counts_as(noted: Period, period: Period, has_weekday: Bool) -> Bool {
  period.start == noted.start
    and period.length == noted.length
    and if has_weekday { period.days == noted.days } else { period.days is none }
}

pub spec fn LotNotes.lists(self, key: Text, period: Period) -> Bool {
  @full_by_lot.get(key) is some(full) and full.has(period)
}

// Where notes disagree, a lot is full if any of them says so.
pub fn LotNotes.add(edit self, notes: [Note]) {
  claim every key: Text {
    every period: Period {
      @lists(key, period) == ((old self).lists(key, period) or is_noted(notes, key, period))
    }
  }

  for at, note in notes {
    invariant every key: Text {
      every period: Period {
        @lists(key, period) == ((old self).lists(key, period) or is_noted(notes[..at], key, period))
      }
    }

    @full_by_lot.get_or_insert(lot_key(note.lot), []).push_unique(note.full)
  }
}

pub fn LotNotes.full_hours(self, lot: Str) -> List<Period> {
  claim every period: Period { result.has(period) == @lists(lot_key(lot), period) }

  @full_by_lot.get(lot_key(lot)) else []
}
