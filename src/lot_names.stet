// Decides which names are the same lot's.
import unicode

pub type LotName = Text
  where not it.is_blank(), "can't be blank",
    not it.chars.all(char => is_left_out(char)),
    "must be the lot's name, written out in place of any ditto mark or dash"

fn is_invisible(char: Char) -> Bool {
  char.is_space() or unicode.is_default_ignorable(char) or unicode.category(char) is :control
}

fn is_ignored(char: Char) -> Bool {
  is_invisible(char) or unicode.category(char).label.starts_with("P")  // any kind of punctuation
}

// Unicode calls these letters, symbols or accents, but they stand in for punctuation.
fn looks_like_punctuation(char: Char) -> Bool {
  match char {
    '\u{2bb}' | '\u{2bc}' | '`' | '\u{b4}' => true  // for an apostrophe
    '\u{2212}' => true                              // the minus sign, for a dash
    '\u{305}' | '\u{333}' => true                   // for an overline and a double underline
    else => false
  }
}

fn is_left_out(char: Char) -> Bool { is_ignored(char) or looks_like_punctuation(char) }

fn without(text: Str, is_dropped: fn(Char) -> Bool) -> Text {
  var kept = ""
  for char in text.chars {
    if not is_dropped(char) { kept.push_char(char) }
  }

  kept
}

// Many people type and paste these names, so case, spacing, punctuation, invisible characters and
// the style of a character don't count.
pub fn lot_key(name: Str) -> Text {
  // Characters are dropped on both sides of NFKC, since it hides some punctuation (´ becomes an
  // accent) and brings out more (⑴ becomes (1), and ŉ becomes U+02BC and n).
  typed = without(name, is_left_out)
  plain = without(unicode.nfkc(typed), char => is_ignored(char) or char == '\u{2bc}')
  unicode.name_key(plain)
}
