import random

fn hours(notes: LotNotes, lot: Str) -> Text {
  notes.full_hours(lot).map(period => "{period}").join(" ")
}

test "notes on one lot are pooled, however its name is typed" {
  var notes = LotNotes()
  notes.add(parse("lot,full\nBig Oak,18:00-05:00\nElm,20:00-04:00\n"))
  notes.add(parse("by,full,lot\nAnn, 17:00-23:00 , big  OAK\nBo,18:00-05:00,Big Oak\n"))
  expect hours(notes, "BIG OAK") == "18:00-05:00 17:00-23:00"
  expect hours(notes, "Pine") == ""
}

test "a note that can't be read is refused, since skipping it could hide a full lot" {
  row = each("Elm,evenings", "Elm,", "Elm,18:00", ",18:00-05:00")
  expect parse("lot,full\n{row}\n") fails csv.RecordError { line: 2, .. }
}

test "a name matches across any spacing, and characters that can't be seen" {
  name = each("BigOak", "Big\tOak", "Big\u{a0}Oak", "Big \u{200b}Oak", "\u{feff}Big Oak")
  var typed_oddly = LotNotes(), typed_plainly = LotNotes()
  typed_oddly.add(parse("lot,full\n{name},18:00-05:00\n"))
  typed_plainly.add(parse("lot,full\nBig Oak,18:00-05:00\n"))
  expect hours(typed_oddly, "Big Oak") == "18:00-05:00"
  expect hours(typed_plainly, name) == "18:00-05:00"
  expect hours(typed_oddly, each("Big Oak 2", "Big Oaks", "Oak")) == ""
}

// What people type in a column that's ignored, with no thought for CSV.
table Remark | typed: Str {
  blank      | ""
  name       | "Ann"
  ditto      | `"`
  quoted     | `"tight, dark"`
  opens      | `"no room`
  closes     | `under 13'6"`
}

type RemarkColumn = Int where 0 <= it <= 2
type Remarks = List<Remark> where it.size <= 4

fn line_with(remark: Str, column: RemarkColumn, lot: Str, full: Str) -> Text {
  var cells: List<Text> = [lot, full]
  cells.insert(column, remark)
  cells.join(",") + "\n"
}

test "every line gives its note, or the file is refused" (
  heading: Remark,
  remarks: Remarks,
  column: RemarkColumn,
) {
  var text = line_with(heading.typed, column, "lot", "full")
  for at, remark in remarks {
    text.add(line_with(remark.typed, column, "Lot {at}", "18:00-05:00"))
  }

  notes = parse(text) catch _ {
    expect ([heading] + remarks).any(remark => remark is :ditto | :opens | :closes)
    return
  }

  expect notes.map(note => note.lot) == List.filled_by(remarks.size, at => "Lot {at}")
}

test "a spreadsheet's quoted remark may have commas, quotes or several lines" {
  remark = each(`"tight, dark, loud"`, `"under 13'6"""`, "\"Tight, dark.\nCome early.\"")
  column = each(0, 1, 2)
  text =
    line_with("remark", column, "lot", "full") + line_with(remark, column, "Elm", "18:00-05:00")
  expect parse(text).map(note => "{note.lot} {note.full}") == ["Elm 18:00-05:00"]
}

// Each row has ways of typing one thing that look alike. No two rows do.
const lookalikes: List<List<Text>> = [
  ["a", "A", "\u{ff21}"],
  ["\u{e9}", "e\u{301}", "\u{c9}"],
  ["fi", "\u{fb01}"],
  ["1", "\u{ff11}"],
  ["2"],
  ["'", "\u{2018}", "\u{2019}", "\u{2bb}", "\u{2bc}", "\u{2032}", "`", "\u{b4}", "\u{ff07}"],
  [`"`, "\u{201c}", "\u{201d}", "\u{2033}"],
  ["-", "\u{2010}", "\u{2011}", "\u{2012}", "\u{2013}", "\u{2014}", "\u{2212}"],
  ["#", "\u{ff03}"],
  ["...", "\u{2026}"],
]

const gaps: List<Text> = [
  "",
  " ",
  "\t",
  "\u{a0}",
  "\u{200b}",
  "\u{ad}",
  "\u{0}",
  "\u{1a}",
  "\u{7f}",
]

type Parts = List<u8> where 1 <= it.size <= 4

// A name with one of the rows for each part, typed in a way that the seed picks.
fn typed_name(parts: Parts, seed: u64) -> Text {
  var rng = random.new(seed), name = ""
  for part in parts {
    ways = lookalikes[Int(part) % lookalikes.size]
    name.add(ways[rng.below(ways.size)] + gaps[rng.below(gaps.size)])
  }

  name
}

fn note_reaches(noted: Str, on_route: Str) -> Bool {
  var notes = LotNotes()
  notes.add(parse("lot,full\n\"{noted.replace(`"`, `""`)}\",18:00-05:00\n"))
  hours(notes, on_route) == "18:00-05:00"
}

test "a note reaches a lot whose name looks the same" (parts: Parts, ours: u64, theirs: u64) {
  expect note_reaches(typed_name(parts, theirs), typed_name(parts, ours))
}

test "a note reaches no lot whose name looks different" (ours: Parts, theirs: Parts, seed: u64) {
  rows = [ours, theirs].map(parts => parts.map(part => Int(part) % lookalikes.size))
  expect note_reaches(typed_name(theirs, seed), typed_name(ours, seed)) == (rows[0] == rows[1])
}
