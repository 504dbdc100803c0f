import printf
import ./samples { assume, state }
import ./session { Mistake, Session }

expect parse("  ") is none
expect parse(" # ann: state x: y") is none
expect parse("laptops ann, bob cat") == :laptops(["ann", "bob", "cat"])
expect parse("split ann|bob cat") == :split([["ann"], ["bob", "cat"]])
expect parse("explain ann lem:zorn") == :explain("ann", :about("lem:zorn"))
expect parse("heal") == :split([])
expect parse("\ttick  12 ") == :tick(12)

expect parse("network loss 99 repeat 100 delay 0")
  == :faults(Faults { loss: 99, repeat: 100, delay: 0 })

test "a wording is the rest of its line, whatever that holds" {
  expect parse("ann: assume ax:1:   f: ℕ → ℕ has #fixed | 2 ")
    == :write("ann", assume("ax:1", "f: ℕ → ℕ has #fixed | 2"))
  expect parse("sync: state Erdős: by from") == :write("sync", state("Erdős", "by from"))
}

test "a statement's name ends at the first colon that has a space after it" {
  expect parse("ann: assume ax: f: X -> Y") == :write("ann", assume("ax", "f: X -> Y"))
  expect parse("ann: assume ax:f: X -> Y") == :write("ann", assume("ax:f", "X -> Y"))
}

test "a proof is the author's own unless another is named" {
  expect parse("ann: prove a by p") == :write("ann", :write_proof("a", "p", []))
  expect parse("ann: prove a by p from b, c") == :write("ann", :write_proof("a", "p", ["b", "c"]))
  id = ProofId { name: "a", author: "ann", label: "p" }
  expect parse("ann: recheck a by p") == :write("ann", :recheck(id))
  expect parse("bob: retract a by ann/p") == :write("bob", :retract(id))
  expect parse("explain\tann  a by p") == :explain("ann", :by_proof(id))
  expect parse("explain bob a by ann/p") == :explain("bob", :by_proof(id))
}

fn each_awkward_name() -> Str { each("a", "by", "from", "lem:zorn", "Erdős") }

test "a proof's printed name reads back as that proof" {
  id = ProofId {
    name: each_awkward_name(),
    author: each_awkward_name(),
    label: each_awkward_name(),
  }

  expect parse("ann: recheck {id}") == :write("ann", :recheck(id))
  expect parse("ann: retract {id}") == :write("ann", :retract(id))
  expect parse("explain ann {id}") == :explain("ann", :by_proof(id))
}

// Each mistake gets its own message.
test parse {
  [0xff]                              => fails :not_utf8
  "dance"                             => fails :command
  "show"                              => fails :command
  "show ann bob"                      => fails :command
  "laptops"                           => fails :command
  "sync now"                          => fails :command
  "explain"                           => fails :command
  "explain ann"                       => fails :command
  "explain ann lem thm"               => fails :command
  "ann:"                              => fails :request
  "ann: guess a"                      => fails :request
  "ann: state a"                      => fails :declaration
  "ann: assume a: "                   => fails :declaration
  "ann: prove a from b"               => fails :new_proof
  "ann: prove a by p from"            => fails :new_proof
  "ann: recheck a"                    => fails :old_proof
  "ann: state a b: c"                 => fails :bad_name
  "ann: prove a by p from ,"          => fails :bad_name
  "ann: prove a by bob/p"             => fails :bad_name
  "laptops #1"                        => fails :bad_name
  "split"                             => fails :split
  "split ann |"                       => fails :split
  "split ann | ann"                   => fails :split
  "network loss 5"                    => fails :faults
  "network loss 100 repeat 0 delay 0" => fails :faults
  "network loss 0 repeat 101 delay 0" => fails :faults
  "tick -1"                           => fails :number
  "seed x"                            => fails :number
  "tick 99999999999999999999"         => fails :number
}

test "explain takes just one proof, after by" {
  expect parse("explain ann a {each("by", "by p q", "from p")}") fails :command
  expect parse("explain ann a by {each("/p", "bob/", "bob/p/q")}") fails :bad_name
}

// Each place that a name can have in a command, marked by @.
fn each_place_for_a_name() -> Str {
  each(
    "laptops ann @",
    "show @",
    "crash @",
    "restart @",
    "split ann | @",
    "explain @ a",
    "explain ann @",
    "explain @ a by bob/p",
    "explain ann @ by p",
    "explain ann a by @",
    "explain ann a by @/p",
    "@: state a: A",
    "ann: state @: A",
    "ann: assume @: A",
    "ann: prove @ by p",
    "ann: prove a by @",
    "ann: prove a by p from b, @",
    "ann: recheck @ by p",
    "ann: recheck a by @/p",
    "ann: retract a by bob/@",
  )
}

test "no command takes a name with a control character or a direction mark" {
  line = each_place_for_a_name()
  mark = each("\u{0}", "\u{1b}", "\u{7f}", "\u{200f}", "\u{202e}")
  expect parse(line.replace("@", "x{mark}y")) fails :unprintable_name
}

const invisible_codes = "00A0 00AD 1680 180E 2000 2001 2002 2003 2004 2005 2006 2007 2008 2009 "
  + "200A 200B 202F 205F 2060 2061 2062 2063 2064 3000 FEFF"

fn char_of(code: Str) -> Char {
  number = code.parse_digits(16) else panic("the code is hexadecimal")
  Char.of(u32(number)) else panic("the code is a character's")
}

test "no command takes a name with an unusual space or an invisible character" {
  line = each_place_for_a_name()
  for code in invisible_codes.words() {
    char = char_of(code)
    for word in ["{char}", "{char}x", "x{char}", "é{char}y\u{2060}"] {
      // A side of a split that's blank has no name at all.
      expected = if line.starts_with("split") and word.is_blank() {
        "expected `split LAPTOP... | LAPTOP...`, with no laptop named twice"
      } else {
        "a name can't have an unusual space or an invisible character (U+{code})"
      }

      var session = Session()
      expect session.run_line(line.replace("@", word)) fails Mistake { message }
        and message == expected
    }
  }
}

test "a wording or a comment may have any of those" {
  char = char_of(each(invisible_codes.words().list()))
  text = "{char}A{char}B{char}"
  expect parse("ann: state a: {text}") == :write("ann", state("a", text))
  expect parse("#{text}") is none
}

test "a name is checked for being one word, then for control characters, then for invisible ones" {
  expect parse(each("ann: state a\tb: c", "laptops #\u{1b}", "show a/\u{200f}")) fails :bad_name
  expect parse(each("ann: state a\u{a0} b: c", "laptops #\u{ad}", "show \u{feff}:")) fails :bad_name
  expect parse("show a\u{a0}b\u{200f}") fails :unprintable_name
}

test "names are refused for just the characters that are invisible, or that a report replaces" {
  invisible = Set.of(invisible_codes.words().map(char_of))
  for code in 0..=0xffff {
    char = Char.of(u32(code)) else continue
    word = "a{char}b"
    if char is ' ' | '\t' | '\n' | '\u{c}' | '\r' | '/' | '|' | ',' {
      expect name(word) fails :bad_name
    } else if invisible.has(char) {
      expect name(word) fails :invisible_in_name(found) and found == char
    } else if printf.replace_control_chars(word) == word {
      expect name(word) == word
    } else {
      expect name(word) fails :unprintable_name
    }
  }
}

fn each_line_break() -> Str {
  each("\r", "\u{b}", "\u{c}", "\u{85}", "\u{2028}", "\u{2029}")
}

test "a break inside a line comes before any mistake but invalid UTF-8" {
  line = each(
    "#@#",
    "@# a \u{a0}@@\u{3000} sync@",
    "# a@\u{200b}",
    "ann: state a: A@sync",
    "show@ann",
    "show a@b",
    "laptops a/b @ c",
    "laptops a\u{a0}b @ c",
    "dance@sync",
  ).replace("@", each_line_break())
  expect parse(line) fails :line_break
  expect parse(concat([line, [0xff]])) fails :not_utf8
}

test "no command takes a name with a line break" {
  expect parse(each_place_for_a_name().replace("@", "x{each_line_break()}y")) fails :line_break
}

test "a break that ends both a name and its line is a control character" {
  expect parse("show ann{each("\u{b}", "\u{85}", "\u{2028}", "\u{2029}")}") fails :unprintable_name
}

test "a break with only white space on one side of it hides nothing" {
  mark = each_line_break()
  expect parse("\r\u{c}# a{mark}\u{a0} {mark}") is none
  expect parse("ann: state a: A{mark}\u{a0}") == :write("ann", state("a", "A{mark}\u{a0}"))
}

test "the most delay is 100 ticks" {
  start = "network loss 20 repeat 10 delay"
  expect parse("{start} 100") == :faults(Faults { loss: 20, repeat: 10, delay: 100 })
  too_long = each("101", "1000000000000", "99999999999999999999", "+99999999999999999999")
  expect parse("{start} {too_long}") fails :faults
  expect parse("{start} {each("-1", "+", "soon")}") fails :number
}

test "no line causes a panic" (rest: Text) {
  start =
    each("", "ann: ", "ann: state ", "ann: prove a by p from ", "ann: retract a by ", "split ")
  _ = parse("{start}{rest}") catch _ { none }
}
