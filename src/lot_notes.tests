import random

fn hours(notes: LotNotes, lot: Str) -> Text {
  notes.full_hours(lot).map(period => "{period}").join(" ")
}

test "notes on one lot are pooled, however its name is typed" {
  var notes = LotNotes()
  notes.add(parse("lot,full\nBig Oak,18:00-05:00\nElm,20:00-04:00\n"))
  notes.add(parse("by,full,lot\nAnn, 17:00-23:00 , big  OAK\nBo,18:00-05:00,Big Oak\n"))
  expect hours(notes, "BIG OAK") == "18:00-05:00 17:00-23:00"
  expect hours(notes, "Pine") == ""
}

test "a note that can't be read is refused, since skipping it could hide a full lot" {
  row = each("Elm,evenings", "Elm,", "Elm,18:00", ",18:00-05:00")
  expect parse("lot,full\n{row}\n") fails csv.RecordError { line: 2, .. }
}

test "a name matches across any spacing, and characters that can't be seen" {
  name = each("BigOak", "Big\tOak", "Big\u{a0}Oak", "Big \u{200b}Oak", "\u{feff}Big Oak")
  var typed_oddly = LotNotes(), typed_plainly = LotNotes()
  typed_oddly.add(parse("lot,full\n{name},18:00-05:00\n"))
  typed_plainly.add(parse("lot,full\nBig Oak,18:00-05:00\n"))
  expect hours(typed_oddly, "Big Oak") == "18:00-05:00"
  expect hours(typed_plainly, name) == "18:00-05:00"
  expect hours(typed_oddly, each("Big Oak 2", "Big Oaks", "Oak")) == ""
}

// What people type in a column that's ignored, with no thought for CSV.
table Remark | typed: Str {
  blank      | ""
  name       | "Ann"
  ditto      | `"`
  quoted     | `"tight, dark"`
  opens      | `"no room`
  closes     | `under 13'6"`
}

type RemarkColumn = Int where 0 <= it <= 2
type Remarks = List<Remark> where it.size <= 4

fn line_with(remark: Str, column: RemarkColumn, lot: Str, full: Str) -> Text {
  var cells: List<Text> = [lot, full]
  cells.insert(column, remark)
  cells.join(",") + "\n"
}

test "every line gives its note, or the file is refused" (
  heading: Remark,
  remarks: Remarks,
  column: RemarkColumn,
) {
  var text = line_with(heading.typed, column, "lot", "full")
  for at, remark in remarks {
    text.add(line_with(remark.typed, column, "Lot {at}", "18:00-05:00"))
  }

  notes = parse(text) catch _ {
    expect ([heading] + remarks).any(remark => remark is :ditto | :opens | :closes)
    return
  }

  expect notes.map(note => note.lot) == List.filled_by(remarks.size, at => "Lot {at}")
}

// So many cells, of which about half are ditto marks.
fn typed_remarks(edit rng: random.Rng, count: Int) -> List<Text> {
  var cells = List<Text>()
  for _ in 0..count {
    remark = if rng.below(2) == 0 { Remark.ditto } else { Remark.all[rng.below(Remark.all.size)] }
    cells.push(remark.typed)
  }

  cells
}

test "no line is lost, whatever its length, its ending and the quotes in it" {
  (before, after) = (each(0..=2), each(0..=3))
  ending = each("\n", "\r\n", "\r", "\n\n")
  header = List.filled(before, "") + ["lot", "full"] + List.filled(after, "")
  for seed in 0..500 {
    var rng = random.new(u64(seed)), text = header.join(",") + "\n", lots = List<Text>()
    for at in 0..2 + seed % 2 {
      count = if rng.below(3) == 0 { rng.below(after + 2) } else { after }
      cells = typed_remarks(edit rng, before)
        + ["Lot {at}", "18:00-05:00"]
        + typed_remarks(edit rng, count)
      if at > 0 { text.add(ending) }
      text.add(cells.join(","))
      lots.push("Lot {at}")
    }

    notes = parse(text) catch _ { continue }
    expect (text, notes.map(note => "{note.lot}")) == (text, lots)
  }
}

test "a spreadsheet's quoted remark may have commas and quotes" {
  remark = each(`"tight, dark, loud"`, `"under 13'6"""`)
  column = each(0, 1, 2)
  text =
    line_with("remark", column, "lot", "full") + line_with(remark, column, "Elm", "18:00-05:00")
  expect parse(text).map(note => "{note.lot} {note.full}") == ["Elm 18:00-05:00"]
}

test "a line break is refused in any cell, even in an honest remark" {
  (row, column) = (each(0..3), each(0..3))
  var rows: List<List<Text>> = [
    ["lot", "full", "remark"],
    ["Elm", "18:00-05:00", "Tight."],
    ["Oak", "19:00-05:00", ""],
  ]
  rows[row][column] = "\"{rows[row][column]}{each("\n", "\r", "\r\n")}\""
  text = rows.map(cells => cells.join(",")).join("\n\n")
  expect parse(text) fails HiddenNote.line_break(line) and line == 2 * row + 1
}

test "any other mistake in the CSV is refused by its own line" {
  row = each(
    `Oak,19:00-05:00,13'6"`,
    `Oak,19:00-05:00,"`,
    "Oak,19:00-05:00,a\rb",
    "Oak,19:00-05:00",
  )
  expect parse(
    "lot,full,remark\nElm,18:00-05:00,\n{row}\nAsh,20:00-05:00,\n"
  ) fails csv.ParseError { line: 3, .. }
}

// A header and two notes, with this typed over one of the cells. Line 1 is blank.
fn notes_with(cell: Str, row: Int, column: Int) -> Text {
  var rows: List<List<Text>> = [
    ["by", "lot", " full ", ""],
    ["Ann", "Elm", "18:00-05:00", ""],
    ["Bo", "Oak", "Sat 19:00-05:00", "tight"],
  ]

  rows[row][column] = cell
  "\n" + rows.map(cells => cells.join(",")).join("\n")
}

test "a period in any cell is read as a note's, or its line is refused" (period: Period) {
  (row, column) = (each(0..3), each(0..4))
  typed = each("{period}", " {period}\t", "\"{period}\"", "{period}".lower_ascii())
  notes = parse(notes_with(typed, row, column)) catch e {
    expect row == 0 or column != 2
    expect "{e}".contains("line {row + 2}")
    return
  }

  expect row > 0 and column == 2 and notes[row - 1].full == period
}

test "a period in another column is refused even if it's on a 12-hour clock" {
  expect parse(notes_with("4:00-2:00", 1, 3)) fails HiddenNote.stray_period(3)
}

test "a remark or a heading that only mentions hours is ignored" (period: Period) {
  remark = each("diner open {period}", "{period} diner", "{period}?")
  expect parse(notes_with(remark, each(0..3), each(0, 3))) == parse(notes_with("", 0, 0))
}

// Each row has ways of typing one letter, digit or symbol. No two rows match.
const lookalikes: List<List<Text>> = [
  ["a", "A", "\u{ff21}"],
  ["\u{e9}", "e\u{301}", "\u{c9}"],
  ["fi", "\u{fb01}"],
  ["1", "\u{ff11}", "(1)", "\u{2474}", "\u{2488}"],
  ["2"],
  ["+", "\u{ff0b}"],
  ["$", "\u{ff04}"],
]

// Each row has ways of typing one mark, which may be left out like any other punctuation.
const marks: List<List<Text>> = [
  ["'", "\u{2018}", "\u{2019}", "\u{2bb}", "\u{2bc}", "\u{2032}", "`", "\u{b4}", "\u{ff07}"],
  [`"`, "\u{201c}", "\u{201d}", "\u{2033}"],
  ["-", "\u{2010}", "\u{2011}", "\u{2012}", "\u{2013}", "\u{2014}", "\u{2212}"],
  ["#", "\u{ff03}"],
  ["...", "\u{2026}"],
  ["\u{203e}", "\u{305}"],
  ["\u{2017}", "\u{333}"],
]

const gaps: List<Text> = [
  "",
  " ",
  "\t",
  "\u{a0}",
  "\u{200b}",
  "\u{ad}",
  "\u{0}",
  "\u{1a}",
  "\u{7f}",
]

type Parts = List<u8> where 1 <= it.size <= 4

// A name with one of the lookalikes for each part. The seed picks how it's typed and punctuated.
fn typed_name(parts: Parts, seed: u64) -> Text {
  var rng = random.new(seed), name = ""
  for part in parts {
    ways = lookalikes[Int(part) % lookalikes.size]
    name.add(ways[rng.below(ways.size)] + gaps[rng.below(gaps.size)])
    for _ in 0..rng.below(3) {
      mark = marks[rng.below(marks.size)]
      name.add(mark[rng.below(mark.size)])
    }
  }

  name
}

fn notes_on(lot: Str) -> Text { "lot,full\n\"{lot.replace(`"`, `""`)}\",18:00-05:00\n" }

fn note_reaches(noted: Str, on_route: Str) -> Bool {
  var notes = LotNotes()
  notes.add(parse(notes_on(noted)))
  hours(notes, on_route) == "18:00-05:00"
}

test "a note reaches a lot whose name looks the same" (parts: Parts, ours: u64, theirs: u64) {
  expect note_reaches(typed_name(parts, theirs), typed_name(parts, ours))
}

test "a note reaches no lot whose name looks different" (ours: Parts, theirs: Parts, seed: u64) {
  rows = [ours, theirs].map(parts => parts.map(part => Int(part) % lookalikes.size))
  expect note_reaches(typed_name(theirs, seed), typed_name(ours, seed)) == (rows[0] == rows[1])
}

// Every character in these general categories of Unicode.
fn chars_in(categories: Str) -> List<Char> {
  var chars = List<Char>()
  for category in categories.words() {
    ranges = unicode.category_ranges(category) else panic("not a category")
    for range in ranges.chunks(2) {
      for code in range[0]..=range[1] { chars.push(Char.of(u32(code)) else panic("a surrogate")) }
    }
  }

  chars
}

test "no punctuation counts, wherever it is in a name" {
  punctuation = chars_in("P").map(char => "{char}") + marks.flat_map(ways => ways)
  for mark in punctuation {
    for name in ["{mark}Caf\u{e9} 12", "Cafe{mark}\u{301} 1{mark}2", "Caf\u{e9} 12 {mark}{mark}"] {
      expect note_reaches(name, "Caf\u{e9} 12") and note_reaches("Caf\u{e9} 12", name)
    }
  }
}

test "every other letter, accent, digit and symbol that can be seen counts" {
  set_time_limit(120s)
  plain = lot_key("Lot 12")
  for char in chars_in("L M N S") {
    if unicode.is_default_ignorable(char) or marks.any(ways => ways.has("{char}")) { continue }
    expect lot_key("Lot {char} 12") != plain
  }
}

test "no letter's case counts" {
  for char in chars_in("Lu Ll Lt") {
    // Unicode's default rules pair I with i, and not with the Turkish dotless i.
    if char == '\u{131}' { continue }
    name = "Lot {char}"
    expect lot_key(unicode.upper(name)) == lot_key(name)
    expect lot_key(unicode.lower(name)) == lot_key(name)
  }
}

fn is_read(lot: Str) -> Bool {
  _ = parse(notes_on(lot)) catch _ { return false }
  true
}

test "a note is read just when something is left of its lot's name to match" {
  set_time_limit(120s)
  for char in chars_in("L M N S P Z Cc Cf") {
    name = "{char}"
    expect (name, is_read(name)) == (name, lot_key(name) != "")
  }
}

test "no mix of spacing, punctuation and invisible characters is a lot's name" (seed: u64) {
  var rng = random.new(seed), name = ""
  nothings = gaps + marks.flat_map(ways => ways)
  for _ in 0..rng.below(6) { name.add(nothings[rng.below(nothings.size)]) }
  expect parse(notes_on(name)) fails csv.RecordError { column: "lot", line: 2, .. }
  expect is_read("{name}+{name}")
}

// How names were matched while punctuation counted. Pooled notes rely on all of these matches.
fn punctuated_key(name: Str) -> Text {
  var visible = ""
  for char in name.chars {
    category = unicode.category(char)
    if char.is_space() or unicode.is_default_ignorable(char) or category is :control { continue }
    visible.push_char(match char {
      '\u{2018}' | '\u{2019}' | '\u{2bb}' | '\u{2bc}' | '\u{2032}' | '`' | '\u{b4}' => '\''
      '\u{201c}' | '\u{201d}' | '\u{2033}' => '"'
      '\u{2212}' => '-'
      else => if category is :dash_punctuation { '-' } else { char }
    })
  }

  unicode.name_key(unicode.nfkc(visible))
}

test "names that match with their punctuation also match without it" {
  set_time_limit(120s)
  (before, after) = each(("", ""), ("Lot ", " 12"))
  var keys = Map<Text, Text>()
  for char in chars_in("L M N S P Z Cc Cf") {
    for typed in ["{char}", unicode.nfkd("{char}")] {
      name = before + typed + after
      key = lot_key(name)
      expect keys.get_or_insert(punctuated_key(name), key) == key
    }
  }
}
