// Which characters a script's lines and names may have, so that a line means what its reader sees.

part specs/characters

pub type LineError = not_utf8 | line_break

pub LineError is Shown {
  fn text(self) -> Text {
    match self {
      :not_utf8 => "the line isn't UTF-8"
      :line_break => "a line break must be LF or CR LF"
    }
  }
}

pub type NameError = bad_name | unprintable_name | invisible_in_name(Char)

pub NameError is Shown {
  fn text(self) -> Text {
    match self {
      :bad_name => "a name is one word, with no /, |, comma, leading # or final :"
      :unprintable_name => "a name can't have a control character or a direction mark"
      :invisible_in_name(char) => {
        code = Int(char).hex(4).upper_ascii()
        "a name can't have an unusual space or an invisible character (U+{code})"
      }
    }
  }
}

pub inline fn decode_line(bytes: [u8]) -> Str {
  text = bytes.utf8() else fail LineError.not_utf8
  if has_inner_break(text) { fail LineError.line_break }
  text
}

// An editor may show what follows such a break as a line of its own.
fn has_inner_break(text: Str) -> Bool {
  claim result == looks_like_several_lines(text.chars.remaining())

  // Nearly every line stops here, without being copied.
  if not text.chars.any(is_line_break) { return false }

  chars = text.char_list()
  first = chars.find_where(char => not char.is_space()) else return false
  last = chars.find_last_where(char => not char.is_space()) else return false
  chars[first..last].any(is_line_break)
}

fn is_line_break(char: Char) -> Bool {
  char is '\r' | '\u{b}' | '\u{c}' | '\u{85}' | '\u{2028}' | '\u{2029}'
}

// Returns the word, if it can be the name of a laptop, a result or a label.
pub fn name(word: Str) -> Text {
  claim if succeeds { is_visible(result) }

  chars = word.char_list()
  has_separator = chars.any(char => char is ' ' | '\t' | '\n' | '\u{c}' | '\r' | '/' | '|' | ',')
  if word.is_empty() or has_separator or word.starts_with("#") or word.ends_with(":") {
    fail NameError.bad_name
  }

  // A report would print such a name with U+FFFD, so a plan's line wouldn't run as printed.
  if chars.any(char => char.is_unsafe_to_print()) { fail NameError.unprintable_name }
  if chars.first_where(is_invisible) is some(char) { fail NameError.invisible_in_name(char) }
  word
}

// These would let a name pass for another, or for several words. The joiners U+200C and U+200D
// aren't among them, since some languages spell with those.
fn is_invisible(char: Char) -> Bool {
  char is '\u{a0}' | '\u{ad}' | '\u{1680}' | '\u{180e}' | '\u{2000}'..='\u{200b}' | '\u{202f}'
    | '\u{205f}'..='\u{2064}' | '\u{3000}' | '\u{feff}'
}
