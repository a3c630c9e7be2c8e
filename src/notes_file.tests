import random

test "a note that can't be read is refused, since skipping it could hide a full lot" {
  row = each("Elm,evenings", "Elm,", "Elm,18:00", ",18:00-05:00")
  expect parse("lot,full\n{row}\n") fails csv.RecordError { line: 2, .. }
}

// What people type in a column that's ignored, with no thought for CSV.
table Remark | typed: Str {
  blank      | ""
  name       | "Ann"
  ditto      | `"`
  quoted     | `"tight, dark"`
  opens      | `"no room`
  closes     | `under 13'6"`
}

type RemarkColumn = Int where 0 <= it <= 2
type Remarks = List<Remark> where it.size <= 4

fn line_with(remark: Str, column: RemarkColumn, lot: Str, full: Str) -> Text {
  var cells: List<Text> = [lot, full]
  cells.insert(column, remark)
  cells.join(",") + "\n"
}

test "every line gives its note, or the file is refused" (
  heading: Remark,
  remarks: Remarks,
  column: RemarkColumn,
) {
  var text = line_with(heading.typed, column, "lot", "full")
  for at, remark in remarks {
    text.add(line_with(remark.typed, column, "Lot {at}", "18:00-05:00"))
  }

  notes = parse(text) catch _ {
    expect ([heading] + remarks).any(remark => remark is :ditto | :opens | :closes)
    return
  }

  expect notes.map(note => note.lot) == List.filled_by(remarks.size, at => "Lot {at}")
}

// So many cells, of which about half are ditto marks.
fn typed_remarks(edit rng: random.Rng, count: Int) -> List<Text> {
  var cells = List<Text>()
  for _ in 0..count {
    remark = if rng.below(2) == 0 { Remark.ditto } else { Remark.all[rng.below(Remark.all.size)] }
    cells.push(remark.typed)
  }

  cells
}

test "no line is lost, whatever its length, its ending and the quotes in it" {
  (before, after) = (each(0..=2), each(0..=3))
  ending = each("\n", "\r\n", "\r", "\n\n")
  header = List.filled(before, "") + ["lot", "full"] + List.filled(after, "")
  for seed in 0..500 {
    var rng = random.new(u64(seed)), text = header.join(",") + "\n", lots = List<Text>()
    for at in 0..2 + seed % 2 {
      count = if rng.below(3) == 0 { rng.below(after + 2) } else { after }
      cells = typed_remarks(edit rng, before)
        + ["Lot {at}", "18:00-05:00"]
        + typed_remarks(edit rng, count)
      if at > 0 { text.add(ending) }
      text.add(cells.join(","))
      lots.push("Lot {at}")
    }

    notes = parse(text) catch _ { continue }
    expect (text, notes.map(note => "{note.lot}")) == (text, lots)
  }
}

test "a spreadsheet's quoted remark may have commas and quotes" {
  remark = each(`"tight, dark, loud"`, `"under 13'6"""`)
  column = each(0, 1, 2)
  text =
    line_with("remark", column, "lot", "full") + line_with(remark, column, "Elm", "18:00-05:00")
  expect parse(text).map(note => "{note.lot} {note.full}") == ["Elm 18:00-05:00"]
}

test "a line break is refused in any cell, even in an honest remark" {
  (row, column) = (each(0..3), each(0..3))
  var rows: List<List<Text>> = [
    ["lot", "full", "remark"],
    ["Elm", "18:00-05:00", "Tight."],
    ["Oak", "19:00-05:00", ""],
  ]
  rows[row][column] = "\"{rows[row][column]}{each("\n", "\r", "\r\n")}\""
  text = rows.map(cells => cells.join(",")).join("\n\n")
  expect parse(text) fails HiddenNote.line_break(line) and line == 2 * row + 1
}

test "any other mistake in the CSV is refused by its own line" {
  row = each(
    `Oak,19:00-05:00,13'6"`,
    `Oak,19:00-05:00,"`,
    "Oak,19:00-05:00,a\rb",
    "Oak,19:00-05:00",
  )
  expect parse(
    "lot,full,remark\nElm,18:00-05:00,\n{row}\nAsh,20:00-05:00,\n"
  ) fails csv.ParseError { line: 3, .. }
}

// A header and two notes, with this typed over one of the cells. Line 1 is blank.
fn notes_with(cell: Str, row: Int, column: Int) -> Text {
  var rows: List<List<Text>> = [
    ["by", "lot", " full ", ""],
    ["Ann", "Elm", "18:00-05:00", ""],
    ["Bo", "Oak", "Sat 19:00-05:00", "tight"],
  ]

  rows[row][column] = cell
  "\n" + rows.map(cells => cells.join(",")).join("\n")
}

test "a period in any cell is read as a note's, or its line is refused" (period: Period) {
  (row, column) = (each(0..3), each(0..4))
  typed = each("{period}", " {period}\t", "\"{period}\"", "{period}".lower_ascii())
  notes = parse(notes_with(typed, row, column)) catch e {
    expect row == 0 or column != 2
    expect "{e}".contains("line {row + 2}")
    return
  }

  expect row > 0 and column == 2 and notes[row - 1].full == period
}

test "a period in another column is refused even if it's on a 12-hour clock" {
  expect parse(notes_with("4:00-2:00", 1, 3)) fails HiddenNote.stray_period(3)
}

test "a remark or a heading that only mentions hours is ignored" (period: Period) {
  remark = each("diner open {period}", "{period} diner", "{period}?")
  expect parse(notes_with(remark, each(0..3), each(0, 3))) == parse(notes_with("", 0, 0))
}
