import random
import ./sample_files { csv_text, quoted }

const sample_rows: List<List<Text>> = [
  ["by", "lot", " full ", ""],
  ["Ann", "Elm", "18:00-05:00", ""],
  ["Bo", "Oak", "Sat 19:00-05:00", "tight"],
]

// Reads the sample, with this typed over one of its cells. Line 1 is blank.
fn parse_with(cell: Str, row: Int, column: Int, ending: Str = "\n") -> List<Note> {
  var rows = copy sample_rows
  rows[row][column] = cell
  parse("\n" + csv_text(rows, ending))
}

// What people type in a column that's ignored. The careless ones give no thought to CSV.
const careful_remarks: List<Text> = [
  "",
  "Ann",
  `"tight, dark"`,
  `"tight, dark, loud"`,
  `"under 13'6"""`,
]

const careless_remarks: List<Text> = [`"`, `"no room`, `under 13'6"`]

// How many columns of remarks there are before `lot`, between it and `full`, and after that.
data Layout { before: Int, between: Int, after: Int }

fn each_layout() -> Layout {
  Layout { before: each(0..=2), between: each(0..=1), after: each(0..=3) }
}

// About half of a careless typist's remarks are ditto marks.
fn random_remarks(edit rng: random.Rng, count: Int, is_careless: Bool) -> List<Text> {
  choices = if is_careless { careful_remarks + careless_remarks } else { careful_remarks }
  var cells = List<Text>()
  for _ in 0..count {
    is_ditto = is_careless and rng.below(2) == 0
    cells.push(if is_ditto { `"` } else { choices[rng.below(choices.size)] })
  }

  cells
}

// A careless typist gives a third of the rows any number of cells after `full`.
fn Layout.random_row(
  self,
  edit rng: random.Rng,
  lot: Str,
  full: Str,
  is_careless: Bool,
) -> List<Text> {
  after = if is_careless and rng.below(3) == 0 { rng.below(@after + 2) } else { @after }
  random_remarks(edit rng, @before, is_careless)
    + [lot]
    + random_remarks(edit rng, @between, is_careless)
    + [full]
    + random_remarks(edit rng, after, is_careless)
}

// A file of up to four notes with this ending between them, and their lots. Most headers are typed
// with care, since a careless one usually has the file refused before its notes are reached.
fn Layout.random_file(self, seed: Int, ending: Str, is_careless: Bool) -> (Text, List<Text>) {
  var rng = random.new(u64(seed)), notes = List<List<Text>>()
  var header = @random_row(edit rng, "lot", "full", is_careless and seed % 4 == 0)

  // Two columns can't share a heading, unless it's blank.
  for at in 0..header.size {
    if header[..at].has(header[at]) { header[at] = "" }
  }

  lots = List.filled_by(seed % 5, at => "Lot {at}")
  for lot in lots {
    notes.push(@random_row(edit rng, lot, "18:00-05:00", is_careless))
  }

  last_ending = if seed % 3 == 0 { ending } else { "" }
  (csv_text([header]) + "\n" + csv_text(notes, ending) + last_ending, lots)
}

test "every line gives its note, if its remarks are quoted as a spreadsheet would" {
  (layout, ending) = (each_layout(), each("\n", "\r\n", "\n\n"))
  for seed in 0..100 {
    (text, lots) = layout.random_file(seed, ending, is_careless: false)
    expect (text, parse(text).map(note => "{note.lot} {note.full}"))
      == (text, lots.map(lot => "{lot} 18:00-05:00"))
  }
}

test "no line is lost, whatever its length, its ending and the quotes in it" {
  set_time_limit(120s)
  (layout, ending) = (each_layout(), each("\n", "\r\n", "\r", "\n\n"))
  for seed in 0..2000 {
    (text, lots) = layout.random_file(seed, ending, is_careless: true)
    notes = parse(text) catch _ { continue }
    expect (text, notes.map(note => "{note.lot}")) == (text, lots)
  }
}

test "a line break is refused in any cell, even in an honest remark" {
  (row, column) = (each(0..3), each(0..4))
  cell = quoted(sample_rows[row][column] + each("\n", "\r", "\r\n"))
  expect parse_with(cell, row, column, "\n\n") fails HiddenNote.line_break(line)
    and line == 2 * row + 2
}

test "any other mistake in the CSV is refused by its own line" {
  row = each(
    `Oak,19:00-05:00,13'6"`,
    `Oak,19:00-05:00,"`,
    "Oak,19:00-05:00,a\rb",
    "Oak,19:00-05:00",
  )
  expect parse(
    "lot,full,remark\nElm,18:00-05:00,\n{row}\nAsh,20:00-05:00,\n"
  ) fails csv.ParseError { line: 3, .. }
}

test "two columns with the same heading are refused" {
  expect parse("lot,full,by,by\nElm,18:00-05:00,Ann,Bo\n") fails csv.ParseError { line: 1, .. }
}

test "a note that can't be read is refused, since skipping it could hide a full lot" {
  row = each("Elm,evenings", "Elm,", "Elm,18:00", ",18:00-05:00")
  expect parse("lot,full\n{row}\n") fails csv.RecordError { line: 2, .. }
}

test "a period in any cell is read as a note's, or its line is refused" (period: Period) {
  (row, column) = (each(0..3), each(0..4))
  typed = each("{period}", " {period}\t", quoted("{period}"), "{period}".lower_ascii())
  notes = parse_with(typed, row, column) catch e {
    expect row == 0 or column != 2
    expect "{e}".contains("line {row + 2}")
    return
  }

  expect row > 0 and column == 2 and notes[row - 1].full == period
}

test "a period in another column is refused even if it's on a 12-hour clock" {
  expect parse_with("4:00-2:00", 1, 3) fails HiddenNote.stray_period(3)
}

test "a remark or a heading that only mentions hours is ignored" (period: Period) {
  remark = each("diner open {period}", "{period} diner", "{period}?")
  expect parse_with(remark, each(0..3), each(0, 3)) == parse_with("", 0, 0)
}
