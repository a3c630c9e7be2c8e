import csv
import random
import ./lot_notes { LotNotes }
import ./notes_file { Note, parse }
import ./sample_files { csv_text, quoted }
import ./samples { period }

fn parse_note_on(lot: Str) -> List<Note> {
  parse(csv_text([["lot", "full"], [quoted(lot), "18:00-05:00"]]))
}

fn note_reaches(noted: Str, on_route: Str) -> Bool {
  var notes = LotNotes()
  notes.add(parse_note_on(noted))
  notes.full_hours(on_route) == [period("18:00-05:00")]
}

fn is_read(lot: Str) -> Bool {
  _ = parse_note_on(lot) catch _ { return false }
  true
}

// Each row has ways of typing one letter, digit or symbol. No two rows match.
const lookalikes: List<List<Text>> = [
  ["a", "A", "\u{ff21}"],
  ["\u{e9}", "e\u{301}", "\u{c9}"],
  ["fi", "\u{fb01}"],
  ["1", "\u{ff11}", "(1)", "\u{2474}", "\u{2488}"],
  ["2"],
  ["+", "\u{ff0b}"],
  ["$", "\u{ff04}"],
]

// Each row has ways of typing one mark, which may be left out like any other punctuation.
const marks: List<List<Text>> = [
  ["'", "\u{2018}", "\u{2019}", "\u{2bb}", "\u{2bc}", "\u{2032}", "`", "\u{b4}", "\u{ff07}"],
  [`"`, "\u{201c}", "\u{201d}", "\u{2033}"],
  ["-", "\u{2010}", "\u{2011}", "\u{2012}", "\u{2013}", "\u{2014}", "\u{2212}"],
  ["#", "\u{ff03}"],
  ["...", "\u{2026}"],
  ["\u{203e}", "\u{305}"],
  ["\u{2017}", "\u{333}"],
]

const gaps: List<Text> = [
  "",
  " ",
  "\t",
  "\u{a0}",
  "\u{200b}",
  "\u{ad}",
  "\u{0}",
  "\u{1a}",
  "\u{7f}",
]

type Parts = List<u8> where 1 <= it.size <= 4

// A name with one of the lookalikes for each part. The seed picks how it's typed and punctuated.
fn typed_name(parts: Parts, seed: u64) -> Text {
  var rng = random.new(seed), name = ""
  for part in parts {
    ways = lookalikes[Int(part) % lookalikes.size]
    name.add(ways[rng.below(ways.size)] + gaps[rng.below(gaps.size)])
    for _ in 0..rng.below(3) {
      mark = marks[rng.below(marks.size)]
      name.add(mark[rng.below(mark.size)])
    }
  }

  name
}

test "a note reaches a lot whose name looks the same" (parts: Parts, ours: u64, theirs: u64) {
  expect note_reaches(typed_name(parts, theirs), typed_name(parts, ours))
}

test "a note reaches no lot whose name looks different" (ours: Parts, theirs: Parts, seed: u64) {
  rows = [ours, theirs].map(parts => parts.map(part => Int(part) % lookalikes.size))
  expect note_reaches(typed_name(theirs, seed), typed_name(ours, seed)) == (rows[0] == rows[1])
}

// Every character in these general categories of Unicode.
fn chars_in(categories: Str) -> List<Char> {
  var chars = List<Char>()
  for category in categories.words() {
    ranges = unicode.category_ranges(category) else panic("not a category")
    for range in ranges.chunks(2) {
      for code in range[0]..=range[1] { chars.push(Char.of(u32(code)) else panic("a surrogate")) }
    }
  }

  chars
}

test "no punctuation counts, wherever it is in a name" {
  punctuation = chars_in("P").map(char => "{char}") + marks.flat_map(ways => ways)
  for mark in punctuation {
    for name in ["{mark}Caf\u{e9} 12", "Cafe{mark}\u{301} 1{mark}2", "Caf\u{e9} 12 {mark}{mark}"] {
      expect note_reaches(name, "Caf\u{e9} 12") and note_reaches("Caf\u{e9} 12", name)
    }
  }
}

test "every other letter, accent, digit and symbol that can be seen counts" {
  set_time_limit(120s)
  plain = lot_key("Lot 12")
  for char in chars_in("L M N S") {
    if unicode.is_default_ignorable(char) or marks.any(ways => ways.has("{char}")) { continue }
    expect lot_key("Lot {char} 12") != plain
  }
}

test "no letter's case counts" {
  for char in chars_in("Lu Ll Lt") {
    // Unicode's default rules pair I with i, and not with the Turkish dotless i.
    if char == '\u{131}' { continue }
    name = "Lot {char}"
    expect lot_key(unicode.upper(name)) == lot_key(name)
    expect lot_key(unicode.lower(name)) == lot_key(name)
  }
}

test "a note is read just when something is left of its lot's name to match" {
  set_time_limit(120s)
  for char in chars_in("L M N S P Z Cc Cf") {
    name = "{char}"
    expect (name, is_read(name)) == (name, lot_key(name) != "")
  }
}

test "no mix of spacing, punctuation and invisible characters is a lot's name" (seed: u64) {
  var rng = random.new(seed), name = ""
  nothings = gaps + marks.flat_map(ways => ways)
  for _ in 0..rng.below(6) { name.add(nothings[rng.below(nothings.size)]) }
  expect parse_note_on(name) fails csv.RecordError { column: "lot", line: 2, .. }
  expect is_read("{name}+{name}")
}

// How names were matched while punctuation counted. Pooled notes rely on all of these matches.
fn punctuated_key(name: Str) -> Text {
  var visible = ""
  for char in name.chars {
    category = unicode.category(char)
    if char.is_space() or unicode.is_default_ignorable(char) or category is :control { continue }
    visible.push_char(match char {
      '\u{2018}' | '\u{2019}' | '\u{2bb}' | '\u{2bc}' | '\u{2032}' | '`' | '\u{b4}' => '\''
      '\u{201c}' | '\u{201d}' | '\u{2033}' => '"'
      '\u{2212}' => '-'
      else => if category is :dash_punctuation { '-' } else { char }
    })
  }

  unicode.name_key(unicode.nfkc(visible))
}

test "names that match with their punctuation also match without it" {
  set_time_limit(120s)
  (before, after) = each(("", ""), ("Lot ", " 12"))
  var keys = Map<Text, Text>()
  for char in chars_in("L M N S P Z Cc Cf") {
    for typed in ["{char}", unicode.nfkd("{char}")] {
      name = before + typed + after
      key = lot_key(name)
      expect keys.get_or_insert(punctuated_key(name), key) == key
    }
  }
}
