// Decides which names are the same lot's.
import unicode

pub type LotName = Text
  where not it.is_blank(), "can't be blank",
    not it.chars.all(char => is_dropped_as_typed(char)),
    "must be the lot's name, written out in place of any ditto mark or dash"

fn is_spacing_or_invisible(char: Char) -> Bool {
  char.is_space() or unicode.is_default_ignorable(char) or unicode.category(char) is :control
}

fn is_punctuation(char: Char) -> Bool { unicode.category(char).label.starts_with("P") }

// Unicode calls these letters, symbols or accents, but they stand in for punctuation.
fn looks_like_punctuation(char: Char) -> Bool {
  match char {
    '\u{2bb}' | '\u{2bc}' | '`' | '\u{b4}' => true  // for an apostrophe
    '\u{2212}' => true                              // the minus sign, for a dash
    '\u{305}' | '\u{333}' => true                   // for an overline and a double underline
    else => false
  }
}

// A name loses these first, as it was typed, since NFKC would hide some (´ becomes an accent). This
// and the next are inline, or a million notes take about 5% longer to read.
inline fn is_dropped_as_typed(char: Char) -> Bool {
  is_spacing_or_invisible(char) or is_punctuation(char) or looks_like_punctuation(char)
}

// It then loses the ones that NFKC brings out (⑴ becomes (1), and ŉ becomes U+02BC and n). Any
// other look-alike that appears then came from a symbol that counts, such as a superscript minus.
inline fn is_dropped_after_nfkc(char: Char) -> Bool {
  is_spacing_or_invisible(char) or is_punctuation(char) or char == '\u{2bc}'
}

fn without(text: Str, is_dropped: fn(Char) -> Bool) -> Text {
  var kept = ""
  for char in text.chars {
    if not is_dropped(char) { kept.push_char(char) }
  }

  kept
}

// Many people type and paste these names, so case, spacing, punctuation, invisible characters and
// the style of a character don't count.
pub fn lot_key(name: Str) -> Text {
  typed = without(name, is_dropped_as_typed)
  plain = without(unicode.nfkc(typed), is_dropped_after_nfkc)
  unicode.name_key(plain)
}
