import printf
import ./samples { state }
import ./script { parse }
import ./session { Mistake, Session }

// Each place that a name can have in a command, marked by @.
fn each_place_for_a_name() -> Str {
  each(
    "laptops ann @",
    "show @",
    "crash @",
    "restart @",
    "split ann | @",
    "explain @ a",
    "explain ann @",
    "explain @ a by bob/p",
    "explain ann @ by p",
    "explain ann a by @",
    "explain ann a by @/p",
    "@: state a: A",
    "ann: state @: A",
    "ann: assume @: A",
    "ann: prove @ by p",
    "ann: prove a by @",
    "ann: prove a by p from b, @",
    "ann: recheck @ by p",
    "ann: recheck a by @/p",
    "ann: retract a by bob/@",
  )
}

test "no command takes a name with a control character or a direction mark" {
  line = each_place_for_a_name()
  mark = each("\u{0}", "\u{1b}", "\u{7f}", "\u{200f}", "\u{202e}")
  expect parse(line.replace("@", "x{mark}y")) fails :unprintable_name
}

const invisible_codes = "00A0 00AD 1680 180E 2000 2001 2002 2003 2004 2005 2006 2007 2008 2009 "
  + "200A 200B 202F 205F 2060 2061 2062 2063 2064 3000 FEFF"

fn char_of(code: Str) -> Char {
  number = code.parse_digits(16) else panic("the code is hexadecimal")
  Char.of(u32(number)) else panic("the code is a character's")
}

test "no command takes a name with an unusual space or an invisible character" {
  line = each_place_for_a_name()
  for code in invisible_codes.words() {
    char = char_of(code)
    for word in ["{char}", "{char}x", "x{char}", "é{char}y\u{2060}"] {
      // A side of a split that's blank has no name at all.
      expected = if line.starts_with("split") and word.is_blank() {
        "expected `split LAPTOP... | LAPTOP...`, with no laptop named twice"
      } else {
        "a name can't have an unusual space or an invisible character (U+{code})"
      }

      var session = Session()
      expect session.run_line(line.replace("@", word)) fails Mistake { message }
        and message == expected
    }
  }
}

test "a wording or a comment may have any of those" {
  char = char_of(each(invisible_codes.words().list()))
  text = "{char}A{char}B{char}"
  expect parse("ann: state a: {text}") == :write("ann", state("a", text))
  expect parse("#{text}") is none
}

test "a name is checked for being one word, then for control characters, then for invisible ones" {
  expect parse(each("ann: state a\tb: c", "laptops #\u{1b}", "show a/\u{200f}")) fails :bad_name
  expect parse(each("ann: state a\u{a0} b: c", "laptops #\u{ad}", "show \u{feff}:")) fails :bad_name
  expect parse("show a\u{a0}b\u{200f}") fails :unprintable_name
}

test "names are refused for just the characters that are invisible, or that a report replaces" {
  invisible = Set.of(invisible_codes.words().map(char_of))
  for code in 0..=0xffff {
    char = Char.of(u32(code)) else continue
    word = "a{char}b"
    if char is ' ' | '\t' | '\n' | '\u{c}' | '\r' | '/' | '|' | ',' {
      expect name(word) fails :bad_name
    } else if invisible.has(char) {
      expect name(word) fails :invisible_in_name(found) and found == char
    } else if printf.replace_control_chars(word) == word {
      expect name(word) == word
    } else {
      expect name(word) fails :unprintable_name
    }
  }
}

fn each_line_break() -> Str {
  each("\r", "\u{b}", "\u{c}", "\u{85}", "\u{2028}", "\u{2029}")
}

test "a break inside a line comes before any mistake but invalid UTF-8" {
  line = each(
    "#@#",
    "@# a \u{a0}@@\u{3000} sync@",
    "# a@\u{200b}",
    "ann: state a: A@sync",
    "show@ann",
    "show a@b",
    "laptops a/b @ c",
    "laptops a\u{a0}b @ c",
    "dance@sync",
  ).replace("@", each_line_break())
  expect parse(line) fails :line_break
  expect parse(concat([line, [0xff]])) fails :not_utf8
}

test "no command takes a name with a line break" {
  expect parse(each_place_for_a_name().replace("@", "x{each_line_break()}y")) fails :line_break
}

test "a break that ends both a name and its line is a control character" {
  expect parse("show ann{each("\u{b}", "\u{85}", "\u{2028}", "\u{2029}")}") fails :unprintable_name
}

test "a break with only white space on one side of it hides nothing" {
  mark = each_line_break()
  expect parse("\r\u{c}# a{mark}\u{a0} {mark}") is none
  expect parse("ann: state a: A{mark}\u{a0}") == :write("ann", state("a", "A{mark}\u{a0}"))
}
