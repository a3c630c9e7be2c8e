// Reads notes from a CSV file, and refuses one in which a note could be lost.
import csv
import ./lot_names { LotName }
import ./periods { Period }

pub data Note { lot: LotName, full: Period }

pub Note is csv.Csv

// A row that may hide a note, by the line on which it begins.
pub type HiddenNote = line_break(line: Size) | stray_period(line: Size)

pub HiddenNote is Shown {
  fn text(self) -> Text {
    match self {
      :line_break(line) => "the row that begins on line {line} has a line break inside quotes"
        + " (remove any ditto marks, and keep each note on one line)"
      :stray_period(line) => "line {line} has a period outside the full column"
        + " (give each period a line of its own, under a header that names lot and full)"
    }
  }
}

// What `trim_cells` removes before a cell is decoded.
const padding = ascii_set(" \t")

// Decoding takes no period from the header and one from each other row, so any more would be lost.
fn has_stray_period(row: [Text], is_header: Bool) -> Bool {
  periods_taken = if is_header { 0 } else { 1 }

  // Counting colons first spares most rows from being read twice.
  row.count(cell => cell.has(':')) > periods_taken
    and row.count(cell => periods.looks_like_period(cell.trim_chars(padding))) > periods_taken
}

// CSV reads all that's between two stray quotes, such as ditto marks, as one cell. That may take in
// other notes, so each row has to be one line.
fn has_line_break(row: [Text]) -> Bool { row.any(cell => cell.has('\n') or cell.has('\r')) }

fn refuse_hidden_notes(text: Str) {
  var rows = csv.reader(text, ','), is_header = true
  loop {
    has_row = rows.next() catch e {
      if e.line > rows.line { fail HiddenNote.line_break(rows.line) }
      return  // Decoding tells of any other mistake in the CSV.
    }

    if not has_row { return }
    if has_line_break(rows.row) { fail HiddenNote.line_break(rows.line) }
    if has_stray_period(rows.row, is_header) { fail HiddenNote.stray_period(rows.line) }
    is_header = false
  }
}

// The notes in a CSV file.
pub fn parse(text: Str) -> List<Note> {
  refuse_hidden_notes(text)
  csv.decode<Note>(text, ',', csv.RecordOptions { trim_cells: true })
}
